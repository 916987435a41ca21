import calls { Edit }
import test_tabs { css }
import server/scenarios { wait }
import ./account { signed_in }
import ./board
import ./main { play }
import ./people { id_of }
import ./scenes { add_hire, buddy, pause, take_off, volunteered }

with scenarios

test "a volunteer only counts once they're approved, and not while on a break" with test_tabs {
  play(() => {
    admin = signed_in("admin")
    tab = admin.open_tab("/buddies")
    expect tab.has_text(css("main"), "Nobody has volunteered yet.")

    _ = buddy(admin, "Ann", [:tuesday, :monday])
    pause(buddy(admin, "Bo", [:monday]).client)
    _ = volunteered("Eve", [:tuesday, :saturday])
    tab.reload()
    expect tab.texts(css("tbody .person b")) == ["Eve", "Ann", "Bo"]
    expect tab.texts(css(".weekdays")) == ["Tue, Sat", "Mon, Tue", "Mon"]
    expect tab.texts(css("tbody .status")) == ["Waiting", "Available", "On a break"]
    expect tab.texts(css(".stats dd")) == ["1", "1", "0", "0", "0"]

    tab.click("Approve Eve")
    expect tab.texts(css(".stats dd")) == ["1", "2", "0", "0", "0", "1"]
  })
}

test "the menu calls the list Volunteers" with test_tabs {
  play(() => {
    tab = signed_in("admin").open_tab("/hires")
    expect tab.texts(css("nav a"))
      == ["New hires", "Volunteers", "People", "Buddying", "My schedule"]
    tab.click("Volunteers")
    expect tab.texts(css("h1")) == ["Volunteers"]
  })
}

test "a coordinator sees the dates of time off that's still to come, but not why" with test_tabs {
  play(() => {
    ann = volunteered("Ann", [:monday])
    take_off(ann, 15, 19)
    take_off(ann, 1, 1)
    take_off(ann, 2, 2)
    wait(24h)
    tab = signed_in("admin").open_tab("/buddies")
    expect tab.texts(css(".time-off")) == ["Mar 2, 2027", "Mar 15 – Mar 19, 2027"]
    expect not tab.screen().contains("Surgery")
  })
}

test "a member can't approve themselves, and nobody approves someone who has left" {
  play(() => {
    (admin, ann) = (signed_in("admin"), volunteered("Ann", [:monday]))
    id = id_of(admin, "Ann")
    expect ann.send(Server.pool.approve(id)) fails e and e.kind is :forbidden

    admin.send(Server.pool.approve(id))
    admin.send(Server.people.set_disabled(id, true))
    expect admin.send(Server.pool.list()).is_empty()
    expect admin.send(Server.pool.approve(id)) fails e and e.kind is :not_found
    admin.send(Server.people.set_disabled(id, false))
    expect admin.send(Server.pool.list())[0].standing is :waiting
  })
}

test "the volunteers and the board are in alphabetical order, whatever a name's case" {
  play(() => {
    admin = signed_in("admin")
    for name in ["Zoe", "ann"] { _ = (volunteered(name, [:monday]), add_hire(admin, name, 8)) }
    expect admin.send(Server.pool.list()).map(it => it.name) == ["ann", "Zoe"]
    expect admin.send(Server.board.list()).map(it => it.name) == ["ann", "Zoe"]
  })
}
