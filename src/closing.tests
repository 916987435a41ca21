import calls { Edit }
import tasks
import test_tabs { BrowserTab, css }
import server/scenarios { TestClient, kill, start, wait }
import ./account { signed_in }
import ./board
import ./calendars
import ./hires { Details }
import ./mailbox {
  ann_is_asked, asked_as_buddy, mail_after, maya_has_no_buddy, no_longer, told_of_new_days,
}
import ./main { play }
import ./offices { Intake, Staffed, Unpaired, back_to_back, intake, staffed_office, unpaired }
import ./people
import ./picking
import ./scenes {
  Actor, accepting, add_hire, ask_stand_in, asking, close_office, companions, confirm, day_of,
  details_from, edit_plan, march, move_start, on_board, pair, pause, reopen_office, skip_day,
  thursdays,
}
import ./cover

with scenarios

fn in_short(days: [Date]) -> Text { days.map(day => "{day.day}").join(" ") }

fn days_of(staff: TestClient, hire_id: Str) -> Text {
  in_short(staff.send(Server.calendars.of_hire(hire_id)).days.map(day => day.date))
}

fn listed(staff: TestClient) -> Text { in_short(staff.send(Server.closing.coming())) }

test "each closed day is listed once, in order, and moves the days of everyone who had it" {
  play(() => {
    Unpaired { cy, maya, noor, .. } = unpaired()
    for day in [29, 26, 29] { close_office(cy, day) }
    expect listed(cy) == "26 29"
    expect days_of(cy, maya.id) == "8 9 11 15 16 18 22 23 25 30"
    expect days_of(cy, noor.id) == "15 17 19 22 24 31 2 5 7 9"

    for day in [29, 29] { reopen_office(cy, day) }
    expect listed(cy) == "26" and days_of(cy, maya.id) == "8 9 11 15 16 18 22 23 25 29"
  })
}

test "the ranking counts the days that are open" {
  play(() => {
    Unpaired { cy, maya, .. } = unpaired()
    before = cy.send(Server.picking.candidates(maya.id))
    expect shared(cy, maya) == ["Ann 7", "Bo 7"]
    close_office(cy, 29)
    expect shared(cy, maya) == ["Bo 7", "Ann 6"]
    reopen_office(cy, 29)
    expect cy.send(Server.picking.candidates(maya.id)) == before
  })
}

fn shared(staff: TestClient, hire: Actor) -> List<Text> {
  ranked = staff.send(Server.picking.candidates(hire.id))
  ranked.map(it => "{it.name} {it.offer.presence.count(day => day.is_in)}")
}

test "days that were added or skipped by hand stay as they were entered" {
  play(() => {
    Unpaired { cy, maya, .. } = unpaired()
    edit_plan(cy, maya.id, plan => plan.added.push(march(10)))
    skip_day(cy, maya.id, 18)
    entered = cy.send(Server.hires.one(maya.id))
    for day in [10, 18] { close_office(cy, day) }
    expect days_of(cy, maya.id) == "8 9 11 15 16 22 23 25 29 30"
    expect cy.send(Server.hires.one(maya.id)) == entered
    for day in [10, 18] { reopen_office(cy, day) }
    expect days_of(cy, maya.id) == "8 9 10 11 15 16 22 23 25 29"
  })
}

test "a first day, a past day, a closed start and the wrong person are refused" {
  play(() => {
    Unpaired { cy, ann, maya, noor } = unpaired()
    close_office(cy, 29)
    expect close_office(cy, 8) fails e and e.message.contains("day one for Maya.")
    expect cy.send(Server.closing.losing_buddy(march(8))) fails e
      and e.message.contains("day one for Maya.")
    february_26 = Date.of(2027, 2, 26) else never
    expect cy.send(Server.closing.close(february_26, [])) fails e and e.message.contains("passed")
    expect add_hire(cy, "Omar", 29) fails e and e.message.contains("office is closed")
    expect move_start(cy, noor.id, 29) fails e and e.message.contains("office is closed")
    expect close_office(ann.client, 11) fails e and e.kind is :forbidden
    expect ann.client.send(Server.closing.losing_buddy(march(11))) fails e and e.kind is :forbidden
    expect reopen_office(maya.client, 29) fails e and e.kind is :forbidden

    expect listed(cy) == "29"
    expect cy.send(Server.board.list()).map(row => row.name) == ["Maya", "Noor"]
    expect not cy.send(Server.people.list()).any(person => person.name == "Omar")
    expect days_of(cy, maya.id) == "8 9 11 15 16 18 22 23 25 30"
    expect days_of(cy, noor.id) == "15 17 19 22 24 26 31 2 5 7"
  })
}

test "a closed day that has passed stays closed, even after a restart" {
  play(() => {
    Unpaired { cy, maya, .. } = unpaired()
    close_office(cy, 11)
    wait(24h * 11)
    kill()
    start([])
    expect listed(cy) == ""
    expect reopen_office(cy, 11) fails e and e.message.contains("passed")
    expect days_of(cy, maya.id) == "8 9 15 16 18 22 23 25 29 30"

    // That goes for someone who is added later too.
    expect days_of(cy, add_hire(cy, "Omar", 9)) == "9 15 16 18 22 23 25 29 30 1"
    expect add_hire(cy, "Pia", 11) fails e and e.message.contains("office is closed")
  })
}

test "everyone who starts on the day is named" {
  play(() => {
    admin = signed_in("admin")
    for (name, day) in [("Zoe", 8), ("Omar", 9), ("Maya", 8)] { _ = add_hire(admin, name, day) }
    expect close_office(admin, 8) fails e
      and e.message == "That's day one for Maya, Zoe. Move their start date first."
  })
}

test "today can be closed and reopened, and a new hire whose last day it was isn't over" {
  play(() => {
    admin = signed_in("admin")
    maya = add_hire(admin, "Maya", 1)
    wait(24h * 21)
    close_office(admin, 22)
    expect listed(admin) == "22" and days_of(admin, maya) == "1 2 4 8 9 11 15 16 18 23"
    reopen_office(admin, 22)
    expect listed(admin) == "" and days_of(admin, maya) == "1 2 4 8 9 11 15 16 18 22"
  })
}

test "closed days use up none of the 40 that can be skipped" {
  play(() => {
    admin = signed_in("admin")
    maya = add_hire(admin, "Maya", 1)
    for day in 2..=46 { close_office(admin, day) }
    edit_plan(admin, maya, plan => { plan.skipped = List.filled_by(40, n => day_of(47 + n)) })
    expect days_of(admin, maya) == "1 27 31 1 3 7 8 10 14 15"
  })
}

test "if a day is closed as someone is given it as their start, just one of the two is saved" {
  play(() => {
    admin = signed_in("admin")
    requests = [
      admin.new_call(Server.closing.close(march(8), [])),
      admin.new_call(Server.hires.add("Maya", "maya@example.com", details_from(8))),
      admin.new_call(Server.closing.close(march(9), [])),
    ]

    simulate(only: [], () => {
      statuses = tasks.map_index(requests.size, i => requests[i].send().status())
      expect statuses.sorted() == [200, 200, 400]
    })

    expect (listed(admin), admin.send(Server.board.list()).size) is ("8 9", 0) | ("9", 1)
  })
}

// ## Buddies, stand-ins and mail

test "a day that nobody has changes no days, and nobody is mailed" {
  play(() => {
    Staffed { cy, maya, .. } = staffed_office()
    before = cy.client.send(Server.board.list())
    expect mail_after(() => {
      for day in [12, 37] { close_office(cy.client, day) }
      reopen_office(cy.client, 12)
    }).is_empty()

    expect cy.client.send(Server.board.list()) == before
    expect companions(maya) == "buddy buddy Bo buddy buddy Bo buddy buddy Bo buddy"
  })
}

test "a buddy is kept on and asked again each time that the days change, even on a break" {
  play(() => {
    Staffed { cy, ann, maya, .. } = staffed_office()
    pause(ann.client)
    expect mail_after(() => close_office(cy.client, 15)) == [ann_is_asked]
    expect companions(maya) == "buddy buddy Bo buddy Bo buddy buddy Bo buddy unconfirmed"
    expect mail_after(() => close_office(cy.client, 15)).is_empty()

    // Her row is the same after each of these, and only the closed days differ.
    expect mail_after(() => close_office(cy.client, 16)) == [ann_is_asked]
    expect mail_after(() => reopen_office(cy.client, 16)) == [ann_is_asked]

    ann.client.send(accepting(ann, maya.id))
    wait(1m)
    expect mail_after(() => reopen_office(cy.client, 15)) == [ann_is_asked]
    expect companions(maya) == "buddy buddy Bo unconfirmed buddy Bo buddy buddy Bo buddy"
  })
}

test "a buddy who has yet to answer is asked again, and can't accept the days that she saw" {
  play(() => {
    Unpaired { cy, ann, maya, .. } = unpaired()
    cy.send(asking(cy, maya.id, ann.id))
    old_answer = accepting(ann, maya.id)
    wait(1m)
    expect mail_after(() => close_office(cy, 11)) == [ann_is_asked]
    expect ann.client.send(old_answer) fails e and e.code == "changed_elsewhere"
  })
}

test "a buddy isn't kept on if the extra day overlaps her next new hire" {
  play(() => {
    Staffed { cy, ann, maya, .. } = staffed_office()
    noor = add_hire(cy.client, "Noor", 30)
    pair(cy.client, noor, ann)
    wait(1m)
    expect mail_after(() => close_office(cy.client, 11)) == [ann_is_asked, maya_has_no_buddy]
    expect cy.client.send(Server.board.list()).map(it => it.status) == [:cannot_accept, :ready]
    reopen_office(cy.client, 11)
    expect cy.client.send(Server.board.list()).map(it => it.status) == [:asked, :ready]
    expect companions(maya) == "? ? ? ? ? ? ? ? ? ?"
  })
}

test "if a day is closed as she accepts someone who then overlaps, she has just one of them" {
  play(() => {
    Staffed { cy, ann, maya, .. } = staffed_office()
    noor = add_hire(cy.client, "Noor", 30)
    cy.client.send(asking(cy.client, noor, ann.id))
    requests = [
      cy.client.new_call(Server.closing.close(march(11), [maya.id])),
      ann.client.new_call(accepting(ann, noor)),
    ]

    simulate(only: [], () => { _ = tasks.map_index(requests.size, i => requests[i].send()) })
    expect cy.client.send(Server.board.list()).map(it => it.status) is [:asked, :cannot_accept]
      | [:cannot_accept, :ready]
  })
}

test "a request or a booking for a closed day ends for good, and the others stay" {
  play(() => {
    Intake { cy, bo, eve, maya, noor, .. } = intake()
    for day in [11, 18] { confirm(bo, maya, day) }
    ask_stand_in(cy.client, eve, noor, 18)

    // With both buddies already kept on, the next change edits no new hire's row.
    if each(false, true) { close_office(cy.client, 29) }
    wait(1m)
    expect mail_after(() => close_office(cy.client, 18)) == [
      ann_is_asked,
      no_longer("booked", "Bo", 18),
      "Eve: You're no longer asked to stand in for Noor on Thursday, March 18",
      asked_as_buddy("Gus", "Noor"),
    ]

    reopen_office(cy.client, 18)
    expect thursdays(maya) == "Bo! Bo Bo"
    expect eve.client.send(Server.cover.mine()).duties.all(duty => duty.stage is :suggested)
  })
}

test "reopening ends a booking for the extra day" {
  play(() => {
    Staffed { cy, ann, bo, maya, .. } = staffed_office()
    for day in [15, 16] { close_office(cy.client, day) }
    ann.client.send(accepting(ann, maya.id))
    confirm(bo, maya, 32)
    wait(1m)
    expect mail_after(() => reopen_office(cy.client, 16))
      == [ann_is_asked, "Bo: You're no longer booked to stand in for Maya on Thursday, April 1"]
    close_office(cy.client, 16)
    expect companions(maya) == "buddy buddy Bo Bo buddy buddy Bo buddy buddy Bo"
  })
}

// ## Through the page

test "a coordinator goes from the board to the closed days, and closes and reopens some"
    with test_tabs {
  play(() => {
    Unpaired { cy, maya, .. } = unpaired()
    tab = cy.open_tab("/hires")
    tab.click("Closed days")
    expect tab.is_visible("There are no closed days coming up.")
    for day in ["2028-01-03", "2027-03-29", "2027-03-26", "2027-03-29", "2027-03-08"] {
      tab.type("Day to close", day)
      tab.click("Close the office")
    }

    expect tab.has_text(css("form"), "That's day one for Maya.")
    expect tab.texts(css("#coming b"))
      == ["Fri, Mar 26, 2027", "Mon, Mar 29, 2027", "Mon, Jan 3, 2028"]
    tab.click("Reopen Fri, Mar 26, 2027")
    expect tab.texts(css("#coming b")) == ["Mon, Mar 29, 2027", "Mon, Jan 3, 2028"]

    tab.visit("/hires/{maya.id}")
    expect tab.is_visible("Mar 8 – Mar 30, 2027")
    expect not maya.client.open_tab("/hires/closed-days").screen().contains("Mar 29")
  })
}

test "the last year that there is can't be closed" with test_tabs {
  play(() => {
    tab = signed_in("admin").open_tab("/hires/closed-days")
    for day in ["9998-12-31", "9999-01-01"] {
      tab.type("Day to close", day)
      tab.click("Close the office")
    }

    expect tab.has_text(css("form"), "Check the year.")
    expect tab.texts(css("#coming b")) == ["Thu, Dec 31, 9998"]
  })
}

// ## When closing costs a new hire their buddy

fn go_to_close(staff: Actor, day: Int) -> BrowserTab {
  tab = staff.client.open_tab("/hires/closed-days")
  tab.type("Day to close", "{march(day)}")
  tab.click("Close the office")
  tab
}

test "a coordinator is told who would lose their buddy, and cancels, and then goes on"
    with test_tabs {
  play(() => {
    Staffed { cy, di, ann, maya, .. } = back_to_back()
    closer = each("di", "cy")
    tab = go_to_close(if closer == "di" { di } else { cy }, 11)
    expect tab.has_text(css("dialog"), "Maya would lose their buddy.")
    expect not tab.has_text(css("dialog"), "Noor")
    expect mail_after(() => tab.click("Cancel")).is_empty() and listed(cy.client) == ""
    expect cy.client.send(Server.board.one(maya.id)).pairing == :accepted(ann.id)

    sent = mail_after(() => for step in ["Close the office", "Close anyway"] { tab.click(step) })
    expect tab.texts(css("#coming b")) == ["Thu, Mar 11, 2027"]
    if closer == "di" {
      expect sent == [ann_is_asked, told_of_new_days("cy"), maya_has_no_buddy]
    } else {
      expect sent == [ann_is_asked, maya_has_no_buddy]
    }
  })
}

test "the coordinator who asked is told when someone else's edit costs a new hire their buddy" {
  play(() => {
    Staffed { di, maya, .. } = back_to_back()
    expect mail_after(() => skip_day(di.client, maya.id, 11))
      == [ann_is_asked, told_of_new_days("cy"), maya_has_no_buddy]
  })
}

test "nothing is asked first if nobody would lose their buddy" with test_tabs {
  play(() => {
    Staffed { cy, di, maya, .. } = staffed_office()
    _ = add_hire(cy.client, "Noor", 30)
    wait(1m)
    sent = mail_after(() => {
      tab = go_to_close(di, 11)
      expect tab.count(css("dialog")) == 0 and tab.texts(css("#coming b")) == ["Thu, Mar 11, 2027"]
    })

    expect sent == [ann_is_asked]
    expect cy.client.send(Server.board.one(maya.id)).pairing is :kept_on(_, _)
  })
}

test "a buddy who is kept on is only lost to a closing that changes the ten days" with test_tabs {
  play(() => {
    Staffed { cy, di, ann, maya, .. } = staffed_office()
    skip_day(cy.client, maya.id, 18)
    april_1 = 32
    pair(cy.client, add_hire(cy.client, "Noor", april_1), ann)
    wait(1m)
    expect mail_after(() => go_to_close(di, 18).close()).is_empty() and listed(di.client) == "18"

    tab = go_to_close(di, 11)
    expect tab.texts(css("dialog p")) == ["Maya would lose their buddy."]
    expect mail_after(() => tab.click("Close anyway"))
      == [ann_is_asked, told_of_new_days("cy"), maya_has_no_buddy]
    expect on_board(di.client, "td .status") == ["Buddy is taken", "Buddy is away on day one"]
  })
}

test "everyone who would lose their buddy is named, even if that changes while the page asks"
    with test_tabs {
  play(() => {
    Staffed { cy, di, bo, .. } = back_to_back()
    (gil, zoe) = (add_hire(cy.client, "Gil", 8), add_hire(cy.client, "Zoe", 30))
    pair(cy.client, gil, bo)
    tab = go_to_close(di, 11)
    expect tab.texts(css("dialog p")) == ["Maya would lose their buddy."]
    pair(cy.client, zoe, bo)
    tab.click("Close anyway")
    expect tab.has_text(css("form"), "Someone else would now lose their buddy.")
    expect listed(cy.client) == ""

    tab.click("Close the office")
    expect tab.texts(css("dialog p")) == ["Gil and Maya would lose their buddy."]
    tab.click("Close anyway")
    expect cy.client.send(Server.board.list()).map(it => it.status)
      == [:cannot_accept, :cannot_accept, :ready, :away_on_day_one]
  })
}

test "a day that's closed with nobody named costs nobody a buddy, whoever accepts meanwhile" {
  play(() => {
    Staffed { cy, ann, maya, .. } = staffed_office()
    noor = add_hire(cy.client, "Noor", 30)
    cy.client.send(asking(cy.client, noor, ann.id))
    requests = [
      cy.client.new_call(Server.closing.close(march(11), [])),
      ann.client.new_call(accepting(ann, noor)),
    ]

    simulate(only: [], () => {
      statuses = tasks.map_index(requests.size, i => requests[i].send().status())
      expect statuses.sorted() == [200, 400]
    })

    expect cy.client.send(Server.board.one(maya.id)).pairing.committed_id() == ann.id
  })
}
