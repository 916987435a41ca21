import test_tabs { css }
import server/scenarios { wait }
import ./account { signed_in }
import ./main { play }
import ./scenes { add_hire, asking, buddy, move_start, pair, pause, take_off }
import ./people

with scenarios

test "the board shows where each new hire stands, and adds them up" with test_tabs {
  play(() => {
    admin = signed_in("admin")
    tab = admin.open_tab("/hires")
    expect tab.is_visible("There's nobody here yet.")

    (ann, bo) = (buddy(admin, "Ann", [:monday]), buddy(admin, "Bo", [:monday, :tuesday]))
    admin.send(asking(admin, add_hire(admin, "Noor", 9), ann.id))
    pair(admin, add_hire(admin, "Maya", 8), ann)
    admin.send(asking(admin, add_hire(admin, "Omar", 30), ann.id))
    pair(admin, add_hire(admin, "Pia", 15), bo)
    take_off(bo.client, 15, 15)
    _ = add_hire(admin, "Quinn", 2)
    tab.reload()
    expect tab.texts(css(".person b")) == ["Quinn", "Maya", "Noor", "Pia", "Omar"]
    expect tab.texts(css(".start > *"))[..4]
      == ["Tue, Mar 2", "tomorrow", "Mon, Mar 8", "in 7 days"]
    expect tab.texts(css(".buddy div")) == ["Ann", "Ann", "Bo", "Ann"]
    expect tab.texts(css(".buddy small")) == [4, 3, 6, 3].map(n => "In on {n} of 10 days")
    expect tab.texts(css("td .status")) == [
      "Needs a buddy",
      "Ready",
      "Buddy is taken",
      "Buddy is away on day one",
      "Waiting for an answer",
    ]
    expect tab.texts(css(".stats dd")) == ["3", "1", "1", "0"]
  })
}

fn totals(admin: scenarios.TestClient) -> List<Text> {
  tab = admin.open_tab("/hires")
  shown = tab.texts(css(".stats dd"))
  tab.close()
  shown
}

test "a new hire is under way after day one, and finished after day ten" with test_tabs {
  play(() => {
    admin = signed_in("admin")
    maya = add_hire(admin, "Maya", 1)
    pair(admin, maya, buddy(admin, "Ann", [:monday]))
    expect totals(admin) == ["0", "0", "1", "0"]
    for days in [1, 20] {
      wait(24h * days)
      expect totals(admin) == ["0", "0", "0", "1"]
    }

    wait(24h)
    tab = admin.open_tab("/hires")
    expect tab.count(css(".person")) == 0
    tab.click("Finished")
    expect tab.texts(css(".person b")) == ["Maya"] and tab.is_visible("22 days ago")
  })
}

test "when a buddy leaves the company, their new hire needs another" {
  play(() => {
    admin = signed_in("admin")
    (ann, maya) = (buddy(admin, "Ann", [:monday]), add_hire(admin, "Maya", 8))
    pair(admin, maya, ann)
    wait(24h * each(0, 28))  // The later one is Maya's tenth day.
    admin.send(Server.people.set_disabled(ann.id, true))
    expect admin.send(Server.board.one(maya)).status is :needs_buddy
  })
}

test "a start that's put off isn't offered to a buddy who has left since" {
  play(() => {
    admin = signed_in("admin")
    (ann, maya) = (buddy(admin, "Ann", [:monday]), add_hire(admin, "Maya", 1))
    pair(admin, maya, ann)
    wait(24h * 22)
    admin.send(Server.people.set_disabled(ann.id, true))
    move_start(admin, maya, 29)
    expect admin.send(Server.board.one(maya)).status is :needs_buddy
  })
}

test "a buddy on a break is asked about new days only if the old ones aren't over" {
  play(() => {
    admin = signed_in("admin")
    (ann, maya) = (buddy(admin, "Ann", [:monday]), add_hire(admin, "Maya", 1))
    pair(admin, maya, ann)
    pause(ann.client)
    (days, expected) = each((21, Status.asked), (22, Status.needs_buddy))
    wait(24h * days)
    move_start(admin, maya, 29)
    expect admin.send(Server.board.one(maya)).status == expected
  })
}
