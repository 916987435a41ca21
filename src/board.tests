import test_tabs { css }
import server/scenarios { wait }
import ./account { signed_in }
import ./cover
import ./main { play }
import ./offices { Intake, intake }
import ./people
import ./scenes {
  accepting, add_hire, ask_stand_in, asking, buddy, confirm, declining, march, move_start, on_board,
  pair, pause, skip_day, take_off,
}

with scenarios

const totals: Literal = ".stats dd"
const warnings: Literal = "td small.warning"

test "the board shows where each new hire stands, and adds them up" with test_tabs {
  play(() => {
    admin = signed_in("admin")
    tab = admin.open_tab("/hires")
    expect tab.is_visible("There's nobody here yet.")

    (ann, bo) = (buddy(admin, "Ann", [:monday]), buddy(admin, "Bo", [:monday, :tuesday]))
    admin.send(asking(admin, add_hire(admin, "Noor", 9), ann.id))
    pair(admin, add_hire(admin, "Maya", 8), ann)
    admin.send(asking(admin, add_hire(admin, "Omar", 30), ann.id))
    pair(admin, add_hire(admin, "Pia", 15), bo)
    take_off(bo.client, 15, 15)
    _ = add_hire(admin, "Quinn", 2)
    _ = buddy(admin, "Eve", [:tuesday, :thursday])  // so that every gap has somebody
    tab.reload()
    expect tab.texts(css(".person b")) == ["Quinn", "Maya", "Noor", "Pia", "Omar"]
    expect tab.texts(css(".start > *"))[..4]
      == ["Tue, Mar 2", "tomorrow", "Mon, Mar 8", "in 7 days"]
    expect tab.texts(css(".buddy div")) == ["Ann", "Ann", "Bo", "Ann"]
    expect tab.texts(css(".buddy small")) == [4, 3, 6, 3].map(n => "In on {n} of 10 days")
    expect tab.texts(css("td .status")) == [
      "Needs a buddy",
      "Ready",
      "Buddy is taken",
      "Buddy is away on day one",
      "Waiting for an answer",
    ]
    expect tab.texts(css(totals)) == ["3", "1", "1", "0"]
  })
}

test "a new hire is under way after day one, and finished after day ten" with test_tabs {
  play(() => {
    admin = signed_in("admin")
    maya = add_hire(admin, "Maya", 1)
    pair(admin, maya, buddy(admin, "Ann", [:monday]))
    _ = buddy(admin, "Bo", [:tuesday, :thursday])  // so that every gap has somebody
    expect on_board(admin, totals) == ["0", "0", "1", "0"]
    for days in [1, 20] {
      wait(24h * days)
      expect on_board(admin, totals) == ["0", "0", "0", "1"]
    }

    wait(24h)
    tab = admin.open_tab("/hires")
    expect tab.count(css(".person")) == 0
    tab.click("Finished")
    expect tab.texts(css(".person b")) == ["Maya"] and tab.is_visible("22 days ago")
  })
}

test "when a buddy leaves the company, their new hire needs another" {
  play(() => {
    admin = signed_in("admin")
    (ann, maya) = (buddy(admin, "Ann", [:monday]), add_hire(admin, "Maya", 8))
    pair(admin, maya, ann)
    wait(24h * each(0, 28))  // The later one is Maya's tenth day.
    admin.send(Server.people.set_disabled(ann.id, true))
    expect admin.send(Server.board.one(maya)).status is :needs_buddy
  })
}

test "a start that's put off isn't offered to a buddy who has left since" {
  play(() => {
    admin = signed_in("admin")
    (ann, maya) = (buddy(admin, "Ann", [:monday]), add_hire(admin, "Maya", 1))
    pair(admin, maya, ann)
    wait(24h * 22)
    admin.send(Server.people.set_disabled(ann.id, true))
    move_start(admin, maya, 29)
    expect admin.send(Server.board.one(maya)).status is :needs_buddy
  })
}

test "a buddy on a break is asked about new days only if the old ones aren't over" {
  play(() => {
    admin = signed_in("admin")
    (ann, maya) = (buddy(admin, "Ann", [:monday]), add_hire(admin, "Maya", 1))
    pair(admin, maya, ann)
    pause(ann.client)
    (days, expected) = each((21, Status.asked), (22, Status.needs_buddy))
    wait(24h * days)
    move_start(admin, maya, 29)
    expect admin.send(Server.board.one(maya)).status == expected
  })
}

// ## Gaps

test "a row counts its coming gaps, those that are booked, and those with nobody" with test_tabs {
  play(() => {
    Intake { cy, ann, bo, eve, maya, noor, .. } = intake()
    confirm(bo, maya, 11)
    expect on_board(cy.client, ".gaps div")[0] == "1 of 3 gaps booked"
    expect on_board(cy.client, "td .status")[0] == "Ready"
    ask_stand_in(cy.client, eve, maya, 25)
    tab = cy.client.open_tab("/hires")
    expect tab.texts(css(".gaps > *"))
      == ["1 of 3 gaps booked", "0 with nobody", "0 of 3 gaps booked", "0 with nobody"]
    expect tab.texts(css(totals)) == ["0", "0", "2", "0"]

    // Eve has passed on the 18th, and is still booked for Maya.
    bo.client.send(Server.cover.pass(march(18)))
    confirm(eve, maya, 18)
    eve.client.send(Server.cover.pass(march(18)))
    tab.reload()
    expect tab.texts(css(".gaps > *"))
      == ["2 of 3 gaps booked", "0 with nobody", "0 of 3 gaps booked", "1 with nobody"]
    expect tab.texts(css("td .status")) == ["Ready", "Ready"]
    expect tab.texts(css(totals)) == ["1", "0", "2", "0"]
    tab.close()

    wait(24h * 17)
    expect cy.client.send(Server.board.one(noor.id)).gaps
      == GapCounts { coming: 2, booked: 0, nobody: 1 }
    ann.client.send(declining(ann, maya.id))
    wait(24h)
    later = cy.client.open_tab("/hires")
    expect later.texts(css(".gaps > *")) == ["No coming gaps", "0 of 1 gap booked", "0 with nobody"]
    expect later.texts(css(totals)) == ["1", "0", "0", "1"]
  })
}

test "each new hire needs attention once, however many days have nobody" with test_tabs {
  play(() => {
    Intake { admin, ann, gus, .. } = intake()
    for volunteer in [ann, gus] { take_off(volunteer.client, 15, 15) }
    expect on_board(admin, totals) == ["2", "0", "2", "0"]
    expect on_board(admin, "td .status") == ["Ready", "Ready"]
    for volunteer in [ann, gus] { take_off(volunteer.client, 8, 9) }
    expect on_board(admin, totals) == ["2", "0", "0", "0"]
  })
}

test "until day one, a row warns if a buddy who has yet to answer will be away then"
    with test_tabs {
  play(() => {
    Intake { cy, ann, gus, eve, maya, noor, .. } = intake()
    ann.client.send(declining(ann, maya.id))
    cy.client.send(asking(cy.client, maya.id, eve.id))
    skip_day(cy.client, noor.id, 18)
    expect on_board(cy.client, warnings) == ["Eve is away on day one"]
    take_off(gus.client, 8, 8)
    wait(24h * 7)
    expect on_board(cy.client, warnings) == ["Eve is away on day one", "Gus is away on day one"]
    eve.client.send(accepting(eve, maya.id))
    expect on_board(cy.client, warnings) == ["Gus is away on day one"]
    wait(24h)
    expect on_board(cy.client, warnings).is_empty()
  })
}
