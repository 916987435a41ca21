// The owner's eight cases of booking a stand-in, each played from start to end.
import test_tabs { css }
import server/scenarios { wait }
import ./cover
import ./mailbox { ann_is_asked, mail_after, no_longer }
import ./main { play }
import ./offices { Intake, intake }
import ./scenes {
  accepting, ask_stand_in, asking, asking_stand_in, cancel_time_off, companions, confirm, declining,
  march, on_board, pause, set_weekdays, skip_day, take_off, taking_back, thursdays,
}

with scenarios, test_tabs

test "Bo confirms one of Maya's three gaps" {
  play(() => {
    Intake { cy, bo, maya, noor, .. } = intake()
    expect thursdays(maya) == "Bo Bo Bo" and thursdays(noor) == "Eve Eve Eve"
    expect mail_after(() => confirm(bo, maya, 11)).is_empty()
    expect thursdays(maya) == "Bo! Bo Bo"
    expect on_board(cy.client, "td .status")[0] == "Ready"
    expect on_board(cy.client, ".gaps div")[0] == "1 of 3 gaps booked"
  })
}

test "Bo is asked and passes, and Eve can only be booked once" {
  play(() => {
    Intake { cy, bo, eve, maya, noor, .. } = intake()
    expect mail_after(() => ask_stand_in(cy.client, bo, noor, 18))
      == ["Bo: You've been asked to stand in for Noor on Thursday, March 18"]
    expect thursdays(maya) == "Bo Eve Bo" and thursdays(noor) == "Eve Bo Eve"
    bo.client.send(Server.cover.pass(march(18)))
    expect thursdays(maya) == "Bo Eve Bo" and thursdays(noor) == "Eve Eve Eve"

    confirm(eve, maya, 18)
    expect thursdays(noor) == "Eve Eve Eve"
    expect confirm(eve, noor, 18) fails e and e.kind is :invalid
    expect ask_stand_in(cy.client, eve, noor, 18) fails e and e.kind is :invalid
    eve.client.send(Server.cover.pass(march(18)))
    expect thursdays(maya) == "Bo Eve! Bo" and thursdays(noor) == "Eve nobody Eve"
    expect on_board(cy.client, ".stats dd")[0] == "1"
  })
}

// gaps.tests tries the two calls in each order.
test "Bo confirms two new hires from two tabs, and one tab says why not" {
  play(() => {
    Intake { cy, bo, maya, noor, .. } = intake()
    for hire in [maya, noor] { ask_stand_in(cy.client, bo, hire, 25) }
    (slow, quick) = (bo.client.open_tab("/buddying"), bo.client.open_tab("/buddying"))
    slow.set_network(:late_request(2s))
    slow.click("Confirm Maya on Thu, Mar 25")
    quick.click("Confirm Noor on Thu, Mar 25")
    wait(3s)
    expect slow.screen().contains("You're already booked for another new hire on that day.")
    expect thursdays(maya) == "Bo Bo Eve" and thursdays(noor) == "Eve Eve Bo!"
  })
}

test "Bo takes a booked day off, and then doesn't" {
  play(() => {
    Intake { bo, maya, noor, .. } = intake()
    confirm(bo, maya, 11)
    expect mail_after(() => take_off(bo.client, 11, 11)) == [
      "cy: Maya no longer has a confirmed stand-in on Thursday, March 11",
      "maya: You no longer have a confirmed stand-in on Thursday, March 11",
    ]

    // Eve now covers more of the gaps than Bo does, so Maya, whose turn is first, gets her for all.
    expect thursdays(maya) == "Eve Eve Eve" and thursdays(noor) == "Eve Bo Bo"
    cancel_time_off(bo.client)
    expect thursdays(maya) == "Bo Bo Bo"
  })
}

test "a booked day is skipped, and Ann comes in on the other" {
  play(() => {
    Intake { cy, ann, bo, maya, .. } = intake()
    for day in [11, 18] { confirm(bo, maya, day) }
    expect mail_after(() => skip_day(cy.client, maya.id, 18))
      == [ann_is_asked, no_longer("booked", "Bo", 18)]
    expect companions(maya) == "buddy buddy Bo! buddy buddy buddy buddy Bo buddy unconfirmed"
    expect mail_after(() => set_weekdays(ann.client, [:monday, :tuesday, :thursday]))
      == [no_longer("booked", "Bo", 11)]
    expect companions(maya) == "buddy buddy buddy buddy buddy buddy buddy buddy buddy unconfirmed"
  })
}

test "Bo stays booked when Ann steps down, until Eve takes her place" {
  play(() => {
    Intake { cy, ann, bo, eve, maya, .. } = intake()
    confirm(bo, maya, 11)
    ann.client.send(declining(ann, maya.id))
    expect companions(maya) == "? ? Bo! ? ? ? ? ? ? ?"
    pause(bo.client)
    cy.client.send(asking(cy.client, maya.id, eve.id))
    expect companions(maya) == "? ? Bo! ? ? ? ? ? ? ?"
    expect on_board(cy.client, "td small.warning") == ["Eve is away on day one"]

    wait(1m)
    expect mail_after(() => eve.client.send(accepting(eve, maya.id)))
      .has(no_longer("booked", "Bo", 11))
    expect thursdays(maya) == "buddy buddy buddy"
  })
}

test "Gus stands in though he has Noor, and then nobody can" {
  play(() => {
    Intake { cy, ann, gus, maya, noor, .. } = intake()
    take_off(ann.client, 15, 15)
    expect companions(maya) == "buddy buddy Bo Gus buddy Bo buddy buddy Bo buddy"
    confirm(gus, maya, 15)
    sent = mail_after(() => cy.client.send(taking_back(cy.client, maya, 15)))
    expect sent.map(line => Text(line.cut(':').0)) == ["Gus", "maya"]

    take_off(gus.client, 15, 15)
    expect companions(maya) == "buddy buddy Bo nobody buddy Bo buddy buddy Bo buddy"
    expect companions(noor) == "buddy buddy Eve nobody buddy Eve buddy buddy Eve buddy"
    expect on_board(cy.client, "td .status") == ["Ready", "Ready"]
      and on_board(cy.client, ".stats dd")[0] == "2"
  })
}

test "on March 12, calls that are too late or from the wrong person are refused" {
  play(() => {
    Intake { cy, gus, bo, eve, maya, noor, .. } = intake()
    confirm(bo, maya, 11)
    wait(24h * 11)
    for (sender, call) in [
      (bo, Server.cover.withdraw(maya.id, march(11))),
      (eve, Server.cover.confirm(noor.id, march(11))),
      (eve, Server.cover.confirm(maya.id, march(18))),
      (cy, Server.cover.confirm(maya.id, march(18))),
      (bo, asking_stand_in(cy.client, eve, maya, 18)),
      (cy, asking_stand_in(cy.client, gus, maya, 18)),
      (cy, asking_stand_in(cy.client, gus, maya, 16)),
    ] {
      expect sender.client.send(call) fails e and e.kind is :invalid | :forbidden
    }

    expect thursdays(maya) == "Bo! Bo Bo"
  })
}
