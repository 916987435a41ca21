import tasks
import test_tabs { css }
import server/scenarios { wait }
import ./main { play }
import ./offices { Intake, PatchyCover, intake, patchy_cover }
import ./scenes {
  add_hire, ask_stand_in, buddy, companions, confirm, declining, march, pair, pause, take_off,
  thursdays,
}

with scenarios

test "a stand-in sees their days, and passing on one hands it to the next best" with test_tabs {
  play(() => {
    PatchyCover { maya, bo, .. } = patchy_cover()
    tab = bo.client.open_tab("/buddying")
    expect tab.texts(css("#cover .person b")) == ["Maya", "Maya", "Maya"]
    expect tab.texts(css("#cover .person small")) == ["Thu, Mar 11", "Tue, Mar 16", "Thu, Mar 18"]

    tab.click("Pass on Thu, Mar 11")
    tab.click("Pass on Tue, Mar 16")
    expect companions(maya) == "buddy buddy Eve nobody nobody Bo buddy buddy Eve buddy"
    tab.click("Undo Thu, Mar 11")
    expect companions(maya) == "buddy buddy Bo nobody nobody Bo buddy buddy Eve buddy"
  })
}

test "nobody passes on a day that's over, or that isn't theirs" {
  play(() => {
    PatchyCover { bo, .. } = patchy_cover()
    wait(24h * 15)
    expect bo.client.send(Server.cover.mine()).duties.map(duty => duty.day)
      == [march(16), march(18)]
    for day in [11, 25] {
      expect bo.client.send(Server.cover.pass(march(day))) fails e
        and e.message == "You're no longer the stand-in on that day."
    }
  })
}

test "a stand-in passes on the day that they chose, though an earlier one has just been added"
    with test_tabs {
  play(() => {
    PatchyCover { ann, bo, .. } = patchy_cover()
    tab = bo.client.open_tab("/buddying")
    tab.press_in("Pass on Thu, Mar 11", "shift")
    take_off(ann.client, 9, 9)
    wait(15s)
    tab.press("enter")
    expect bo.client.send(Server.cover.mine()).passed == [march(11)]
  })
}

test "two new hires on one day share a row, and a pass" with test_tabs {
  play(() => {
    PatchyCover { admin, bo, eve, .. } = patchy_cover()
    take_off(eve.client, 18, 18)
    pair(admin, add_hire(admin, "Noor", 18), buddy(admin, "Gus", [:monday]))
    tab = bo.client.open_tab("/buddying")
    expect tab.texts(css("#cover .person b"))[..5] == ["Maya", "Maya", "Maya", "Noor", "Noor"]
    expect tab.texts(css("#cover li:nth-child(3) .person b")) == ["Maya", "Noor"]
    tab.click("Pass on Thu, Mar 18")
    expect not tab.texts(css("#cover .person small")).has("Thu, Mar 18")
  })
}

// ## Booking

test "a stand-in confirms a day, and withdrawing passes on it" with test_tabs {
  play(() => {
    Intake { bo, maya, noor, .. } = intake()
    expect thursdays(maya) == "Bo Bo Bo" and thursdays(noor) == "Eve Eve Eve"
    tab = bo.client.open_tab("/buddying")
    tab.click("Confirm Maya on Thu, Mar 11")
    expect tab.texts(css("#cover .status")) == ["Booked", "Suggested", "Suggested"]
    expect not tab.is_visible("Pass on Thu, Mar 11")

    calendar = maya.client.open_tab("/")
    expect calendar.texts(css(".gap .person b")) == ["Bo", "Bo", "Bo"]
    expect calendar.texts(css(".gap .person small"))
      == ["Confirmed stand-in", "Suggested stand-in", "Suggested stand-in"]
    expect calendar.texts(css(".booked .when b")) == ["Thu, Mar 11"]

    tab.click("Withdraw from Maya on Thu, Mar 11")
    tab.click("Stop")
    expect thursdays(maya) == "Eve Bo Bo" and thursdays(noor) == "Eve Eve Eve"
    tab.click("Undo Thu, Mar 11")
    expect thursdays(maya) == "Bo Bo Bo"
  })
}

test "someone who is booked is suggested as a last resort, and can pass but not confirm"
    with test_tabs {
  play(() => {
    Intake { bo, eve, maya, noor, .. } = intake()
    bo.client.send(Server.cover.pass(march(18)))
    confirm(eve, maya, 18)
    expect thursdays(maya) == "Bo Eve! Bo" and thursdays(noor) == "Eve Eve Eve"
    expect confirm(eve, noor, 18) fails e
      and e.kind is :invalid
      and e.message == "You're already booked for another new hire on that day."

    tab = eve.client.open_tab("/buddying")
    expect tab.is_visible("You're booked for Maya, so you can't confirm.")
    expect not tab.is_visible("Confirm Noor on Thu, Mar 18")
    tab.click("Pass on Thu, Mar 18")
    expect thursdays(maya) == "Bo Eve! Bo" and thursdays(noor) == "Eve nobody Eve"
    expect noor.client.open_tab("/").texts(css(".nobody .when b")) == ["Thu, Mar 18"]

    eve.client.send(Server.cover.withdraw(maya.id, march(18)))
    expect eve.client.send(Server.cover.mine()).passed == [march(18)]
  })
}

test "a booking is counted before an earlier turn" {
  play(() => {
    Intake { admin, bo, eve, maya, noor, .. } = intake()
    confirm(eve, noor, 11)

    // That leaves Eve and Zed, and Eve comes first by name.
    pause(bo.client)
    _ = buddy(admin, "Zed", [:thursday])
    expect thursdays(maya) == "Zed Eve Eve" and thursdays(noor) == "Eve! Zed Zed"
  })
}

test "a booking outlasts the buddy and a break" with test_tabs {
  play(() => {
    Intake { cy, ann, bo, maya, .. } = intake()
    confirm(bo, maya, 11)
    ann.client.send(declining(ann, maya.id))
    expect companions(maya) == "? ? Bo! ? ? ? ? ? ? ?"
    pause(bo.client)
    expect companions(maya) == "? ? Bo! ? ? ? ? ? ? ?"
    expect bo.client.send(Server.cover.mine()).duties.map(it => (it.day, it.stage))
      == [(march(11), Stage.booked)]

    tab = maya.client.open_tab("/")
    expect tab.texts(css(".office-day .person b")) == ["Bo"] and tab.count(css(".absence")) == 0
    expect tab.has_text(css("#stand-ins"), "Bo's desk")
    expect cy.client.open_tab("/hires/{maya.id}").texts(css(".office-day"))
      == tab.texts(css(".office-day"))
  })
}

test "only the suggested stand-in confirms, only they withdraw, and neither once the day is over" {
  play(() => {
    Intake { cy, bo, eve, maya, noor, .. } = intake()
    wait(24h * 10)
    confirm(bo, maya, 11)
    for other in [cy, eve, maya] {
      expect confirm(other, maya, 18) fails e
        and e.kind is :invalid
        and e.message == "You're no longer the stand-in on that day."
      expect other.client.send(Server.cover.withdraw(maya.id, march(11))) fails e
        and e.message == "You're no longer booked for that day."
    }

    wait(24h)
    too_late = "That day has already passed."
    expect bo.client.send(Server.cover.withdraw(maya.id, march(11))) fails e
      and e.kind is :invalid
      and e.message == too_late
    expect confirm(eve, noor, 11) fails e and e.kind is :invalid and e.message == too_late
    expect thursdays(maya) == "Bo! Bo Bo" and thursdays(noor) == "Eve Eve Eve"
  })
}

test "of two requests for one day that are confirmed at once, exactly one is booked" {
  play(() => {
    Intake { cy, bo, maya, noor, .. } = intake()
    hires = [maya, noor]
    for hire in hires { ask_stand_in(cy.client, bo, hire, 25) }
    simulate(only: [], () => {
      replies =
        tasks.map_index(2, i => bo.client.post_call(Server.cover.confirm(hires[i].id, march(25))))
      expect replies.map(reply => reply.status()).sorted() == [200, 400]
      expect replies.any(reply => reply.contains("You're already booked"))
    })

    expect [thursdays(maya), thursdays(noor)] is ["Bo Bo Bo!", "Eve Eve Eve"]
      | ["Bo Bo Eve", "Eve Eve Bo!"]
  })
}

test "if a stand-in confirms two new hires from two tabs, the later tab says why not"
    with test_tabs {
  play(() => {
    Intake { cy, bo, maya, noor, .. } = intake()
    for hire in [maya, noor] { ask_stand_in(cy.client, bo, hire, 25) }
    (slow, quick) = (bo.client.open_tab("/buddying"), bo.client.open_tab("/buddying"))
    slow.set_network(:late_request(2s))
    slow.click("Confirm Maya on Thu, Mar 25")
    quick.click("Confirm Noor on Thu, Mar 25")
    wait(3s)
    expect slow.screen().contains("You're already booked for another new hire on that day.")
    expect thursdays(maya) == "Bo Bo Eve" and thursdays(noor) == "Eve Eve Bo!"
  })
}
