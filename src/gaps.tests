import test_tabs { css }
import server/scenarios { wait }
import ./cover
import ./main { play }
import ./offices { Intake, intake }
import ./scenes {
  ask_stand_in, asking_stand_in, cancel_time_off, confirm, declining, edit_profile, march, pair,
  pause, set_weekdays, take_off, taking_back, thursdays,
}

with scenarios

const cannot_be_asked = "They can't be asked to stand in on that day."

test "whoever is asked becomes the suggestion, until they pass" {
  play(() => {
    Intake { cy, bo, eve, maya, noor, .. } = intake()
    ask_stand_in(cy.client, bo, noor, 18)
    expect thursdays(maya) == "Bo Eve Bo" and thursdays(noor) == "Eve Bo Eve"
    expect confirm(eve, noor, 18) fails e and e.kind is :invalid

    bo.client.send(Server.cover.pass(march(18)))
    expect thursdays(maya) == "Bo Eve Bo" and thursdays(noor) == "Eve Eve Eve"
    confirm(eve, maya, 18)
    expect cy.client.send(Server.gaps.list(noor.id)).map(gap => gap.choices.size) == [2, 0, 2]
    expect ask_stand_in(cy.client, each(bo, eve), noor, 18) fails e
      and e.kind is :invalid
      and e.message == cannot_be_asked
  })
}

test "a request that has ended doesn't come back when the cause is undone" {
  play(() => {
    Intake { cy, gus, bo, maya, noor, .. } = intake()
    ask_stand_in(cy.client, bo, noor, 18)
    match each("pass", "break", "time off", "booked", "buddy in", "buddy lost", "day over") {
      "pass" => {
        bo.client.send(Server.cover.pass(march(18)))
        bo.client.send(Server.cover.undo_pass(march(18)))
      }
      "break" => {
        pause(bo.client)
        edit_profile(bo.client, profile => { profile.is_paused = false })
      }
      "time off" => {
        take_off(bo.client, 18, 18)
        cancel_time_off(bo.client)
      }
      "booked" => {
        ask_stand_in(cy.client, bo, maya, 18)
        confirm(bo, maya, 18)
        cy.client.send(taking_back(cy.client, maya, 18))
      }
      "buddy in" => {
        set_weekdays(gus.client, [:thursday])
        set_weekdays(gus.client, [:monday, :tuesday])
      }
      "buddy lost" => {
        gus.client.send(declining(gus, noor.id))
        pair(cy.client, noor.id, gus)
      }
      else => wait(24h * 18)
    }

    expect thursdays(maya) == "Bo Bo Bo" and thursdays(noor) == "Eve Eve Eve"
  })
}

test "only a coordinator asks, and only for a coming, unbooked gap that the volunteer can cover" {
  play(() => {
    Intake { cy, gus, bo, eve, maya, noor, .. } = intake()
    for day in [11, 25] { confirm(bo, maya, day) }
    (too_late, taking_too_late) =
      (asking_stand_in(cy.client, eve, noor, 11), taking_back(cy.client, maya, 11))
    wait(24h * 11)
    for call in [too_late, taking_too_late] {
      expect cy.client.send(call) fails e and e.message == "That day has already passed."
    }

    for call in [asking_stand_in(cy.client, eve, maya, 18), taking_back(cy.client, maya, 25)] {
      expect bo.client.send(call) fails e and e.kind is :forbidden
    }

    for day in [16, 17, 18] {
      expect ask_stand_in(cy.client, gus, maya, day) fails e
        and e.kind is :invalid
        and e.message == cannot_be_asked
    }

    expect ask_stand_in(cy.client, eve, maya, 25) fails e and e.message.contains("already booked")
    expect thursdays(maya) == "Bo! Bo Bo!"
  })
}

test "a screen that's out of date can't replace a request, or take back what's now a booking" {
  play(() => {
    Intake { admin, cy, bo, eve, maya, .. } = intake()
    (asking_bo, asking_eve) =
      (asking_stand_in(cy.client, bo, maya, 11), asking_stand_in(cy.client, eve, maya, 11))
    for _ in 0..2 { cy.client.send(asking_eve) }
    expect admin.send(asking_bo) fails e and e.code == "changed_elsewhere"

    taking = taking_back(cy.client, maya, 11)
    confirm(eve, maya, 11)
    expect admin.send(taking) fails e and e.code == "changed_elsewhere"
    expect thursdays(maya) == "Eve! Bo Bo"
  })
}

// ## Through the page

test "a coordinator sees who could be asked, asks, and takes back" with test_tabs {
  play(() => {
    Intake { cy, ann, gus, bo, eve, maya, .. } = intake()
    for volunteer in [ann, gus] { take_off(volunteer.client, 15, 15) }
    tab = cy.client.open_tab("/hires/{maya.id}")
    expect tab.texts(css("#gaps .day"))
      == ["Thu, Mar 11", "Mon, Mar 15", "Thu, Mar 18", "Thu, Mar 25"]
    expect tab.is_visible("Nobody is free to ask")
    tab.click("Ask someone for Thu, Mar 11")
    expect tab.texts(css("[role=menuitem] b")) == ["Bo", "Eve"]
    tab.click("Ask Eve for Thu, Mar 11")
    expect tab.texts(css("#gaps td > .person b")) == ["Eve", "Bo", "Bo"]
    expect tab.texts(css("#gaps .status")) == ["Asked", "Uncovered", "Suggested", "Suggested"]

    asked = eve.client.open_tab("/buddying")
    expect asked.texts(css("#cover .status")) == ["Asked", "Suggested", "Suggested"]
    expect not asked.is_visible("You have no requests right now.")

    tab.click("Ask someone for Thu, Mar 11")
    tab.click("Ask Bo for Thu, Mar 11")
    expect tab.texts(css("#gaps td > .person b")) == ["Bo", "Bo", "Bo"]
    tab.click("Take back Thu, Mar 11")
    expect tab.texts(css("#gaps .status"))[0] == "Suggested"

    // A booking can be taken back even once there's no buddy.
    confirm(bo, maya, 18)
    ann.client.send(declining(ann, maya.id))
    tab.reload()
    expect tab.texts(css("#gaps .status")) == ["Booked"]
    tab.click("Take back Thu, Mar 18")
    tab.click("Take back")
    expect thursdays(maya) == "? ? ?" and tab.count(css("#gaps")) == 0
  })
}
