import test_tabs { css }
import server/scenarios { served_routes, stored_rows, wait }
import ./account { joined }
import ./calendars
import ./main { play }
import ./offices { Staffed, staffed_office }
import ./scenes { march, take_off, volunteered }

with scenarios

test "time off is listed by date with its reason, until it's removed" with test_tabs {
  play(() => {
    ann = volunteered("Ann", [:monday])
    take_off(ann, 15, 19)
    tab = ann.open_tab("/schedule")
    tab.type("First day away", "2027-03-09")
    tab.type("Reason, which only you can see", "Dentist")
    tab.click("Add time off")
    tab.click("Fri")
    tab.click("Save")
    expect tab.texts(css("#coming b")) == ["Mar 9, 2027", "Mar 15 – Mar 19, 2027"]
    expect tab.texts(css("#coming small")) == ["Dentist", "Surgery"]

    tab.click("Remove Mar 9, 2027")
    expect tab.texts(css("#coming small")) == ["Surgery"]
  })
}

test "time off can't be backward or over, but it can be under way" {
  play(() => {
    ann = volunteered("Ann", [:monday])
    wait(48h)
    expect take_off(ann, 9, 8) fails e and e.message == "The last day can't be before the first."
    expect take_off(ann, 1, 2) fails e and e.message == "That time has already passed."
    take_off(ann, 1, 3)
    expect not ann.send(Server.time_off.list())[0].is_over
    wait(24h)
    expect ann.send(Server.time_off.list())[0].is_over
  })
}

test "only a volunteer has time off, and only they can remove it" {
  play(() => {
    (ann, bo) = (volunteered("Ann", [:monday]), volunteered("Bo", [:monday]))
    expect take_off(joined("Eve"), 8, 9) fails e and e.message == "Enter your office days first."
    take_off(ann, 8, 9)
    removing = Server.time_off.remove(ann.send(Server.time_off.list())[0].id)
    expect bo.send(removing) fails e and e.kind is :not_found
    expect ann.send(Server.time_off.list()).map(entry => entry.reason) == ["Surgery"]
  })
}

// The claims in main.stet let an export read the list first, and make its change afterward. This
// finds each export by itself, but only gets into those that need no more than the entry's id.
test "no call copies a reason to where a new hire could see it" {
  play(() => {
    Staffed { ann, maya, .. } = staffed_office()
    take_off(ann.client, 15, 16)
    for (_, path) in served_routes() {
      if not path.starts_with("/_calls/time_off/") { continue }
      take_off(ann.client, 22, 22)
      id = copy ann.client.send(Server.time_off.list())[1].id
      for body in ["\{}", "\{\"id\": \"{id}\"}"] { _ = ann.client.post(path, body) }
    }

    expect not maya.client.post_call(Server.calendars.mine()).contains("Surgery")
    for table in ["contacts", "volunteers", "hires", "approvals", "arrangements"] {
      expect stored_rows(table).all(row => not row.value.contains("Surgery"))
    }
  })
}

test "time off is added once, whatever the network does" with test_tabs {
  play(() => {
    ann = volunteered("Ann", [:monday])
    tab = ann.open_tab("/schedule")
    tab.type("First day away", "2027-03-09")
    tab.set_network(each(:lost_request(1), :lost_reply(1), :repeat(5s)))
    tab.click("Add time off")
    wait(45s)
    expect ann.send(Server.time_off.list()).map(entry => entry.span.last) == [march(9)]
  })
}

test "a full list takes no more" {
  play(() => {
    ann = volunteered("Ann", [:monday])
    for _ in 0..200 { take_off(ann, 8, 9) }
    expect take_off(ann, 8, 9) fails e and e.message.contains("is full")
  })
}
