import calls { Seen }
import server/scenarios { checkpoint, wait }
import ./cover
import ./mailbox {
  ann_is_asked, ann_is_released, asked_as_buddy, asked_to_stand_in, link, mail_after,
  mail_after_outage, maya_has_a_buddy, maya_has_no_stand_in, no_longer, told_of_no_stand_in,
}
import ./main { play }
import ./offices { Intake, Staffed, intake, staffed_office }
import ./people
import ./scenes {
  accepting, add_hire, ask_stand_in, asking, confirm, day_of, declining, march, pair, pause,
  remove_hire, set_weekdays, skip_day, take_off, taking_back, thursdays,
}

with scenarios

test "a volunteer is mailed when they're asked, and when somebody else ends the request" {
  play(() => {
    Intake { cy, ann, bo, eve, maya, noor, .. } = intake()
    expect mail_after(() => ask_stand_in(cy.client, bo, noor, 18))
      == [asked_to_stand_in("Bo", "Noor", 18)]
    expect mail_after(() => ask_stand_in(cy.client, bo, noor, 18)).is_empty()
    expect mail_after(() => ask_stand_in(cy.client, bo, maya, 11))
      == [asked_to_stand_in("Bo", "Maya", 11)]
    expect mail_after(() => ask_stand_in(cy.client, eve, maya, 11))
      == [no_longer("asked", "Bo", 11), asked_to_stand_in("Eve", "Maya", 11)]
    sent = mail_after(() => if each(true, false) {
      cy.client.send(taking_back(cy.client, maya, 11))
    } else {
      set_weekdays(ann.client, [:thursday])
    })

    expect sent == [no_longer("asked", "Eve", 11)]
  })
}

test "nobody is mailed when a volunteer confirms, or ends their own request" {
  play(() => {
    Intake { cy, bo, eve, maya, noor, .. } = intake()
    for hire in [maya, noor] { ask_stand_in(cy.client, bo, hire, 11) }
    wait(1m)
    sent = mail_after(() => match each("confirms", "passes", "break", "unasked") {
      "confirms" => confirm(bo, maya, 11)
      "passes" => bo.client.send(Server.cover.pass(march(11)))
      "break" => pause(bo.client)
      else => confirm(eve, noor, 18)
    })

    expect sent.is_empty()
  })
}

test "whatever ended a booking, the new hire and the coordinator are sent the same words" {
  play(() => {
    Intake { admin, cy, bo, maya, .. } = intake()
    confirm(bo, maya, 11)
    (since, cause) = (checkpoint(), each("withdraws", "time off", "leaves", "taken back"))
    match cause {
      "withdraws" => bo.client.send(Server.cover.withdraw(maya.id, march(11)))
      "time off" => take_off(bo.client, 11, 11)
      "leaves" => admin.send(Server.people.set_disabled(bo.id, true))
      else => admin.send(taking_back(cy.client, maya, 11))
    }

    wait(1m)
    expect since.outgoing_calls("MAIL maya@example.com").map(it => it.body) == [
      "You no longer have a confirmed stand-in on Thursday, March 11. See who will be there:{link}",
    ]
    expect since.outgoing_calls("MAIL cy@example.com").map(it => it.body)
      == ["Maya no longer has a confirmed stand-in on Thursday, March 11. Ask someone here:{link}"]
    expect since.outgoing_calls("MAIL Bo@example.com").size == Int(cause == "taken back")
    expect since.outgoing_calls("MAIL").size == 2 + Int(cause == "taken back")
  })
}

test "a stand-in who is added as a new hire is away until he starts, so his booking ends" {
  play(() => {
    Staffed { di, bo, maya, .. } = staffed_office()
    confirm(bo, maya, 11)
    april_5 = 36
    expect mail_after(() => _ = add_hire(di.client, "Bo", april_5))
      == [no_longer("booked", "Bo", 11), told_of_no_stand_in("cy"), maya_has_no_stand_in]
    expect thursdays(maya) == "nobody nobody nobody"
  })
}

test "a coordinator who takes a booking back isn't mailed" {
  play(() => {
    Intake { cy, ann, gus, maya, .. } = intake()
    take_off(ann.client, 15, 15)
    confirm(gus, maya, 15)
    expect mail_after(() => cy.client.send(taking_back(cy.client, maya, 15))) == [
      "Gus: You're no longer booked to stand in for Maya on Monday, March 15",
      "maya: You no longer have a confirmed stand-in on Monday, March 15",
    ]
  })
}

test "only the stand-in is mailed if the day no longer needs one" {
  play(() => {
    Intake { admin, cy, ann, bo, maya, .. } = intake()
    for day in [11, 18, 25] { confirm(bo, maya, day) }
    expect mail_after(() => skip_day(cy.client, maya.id, 18))
      == [ann_is_asked, no_longer("booked", "Bo", 18)]
    take_off(ann.client, 25, 25)
    expect mail_after(() => set_weekdays(ann.client, [:monday, :tuesday, :thursday]))
      == [no_longer("booked", "Bo", 11)]
    expect mail_after(() => remove_hire(admin, maya.id))
      == [ann_is_released, no_longer("booked", "Bo", 25)]
  })
}

test "a booking that has outlasted the buddy is mailed about when it ends" {
  play(() => {
    Intake { cy, ann, bo, eve, maya, .. } = intake()
    confirm(bo, maya, 11)
    ann.client.send(declining(ann, maya.id))
    if each(false, true) { pause(bo.client) }
    cy.client.send(asking(cy.client, maya.id, eve.id))
    wait(1m)
    if each(true, false) {
      expect mail_after(() => take_off(bo.client, 11, 11))
        == [told_of_no_stand_in("cy"), maya_has_no_stand_in]
    } else {
      expect mail_after(() => eve.client.send(accepting(eve, maya.id)))
        == [no_longer("booked", "Bo", 11), maya_has_a_buddy]
    }
  })
}

test "a stand-in is told when a new hire's invitation is withdrawn" {
  play(() => {
    Intake { admin, ann, bo, .. } = intake()
    omar = add_hire(admin, "Omar", 36)
    pair(admin, omar, ann)
    bo.client.send(Server.cover.confirm(omar, day_of(39)))
    wait(1m)
    expect mail_after(() => admin.send(Server.people.withdraw(omar)))
      .has("Bo: You're no longer booked to stand in for Omar on Thursday, April 8")
  })
}

test "the others hear of a lost booking if the coordinator is gone, then or by the time it's sent" {
  play(() => {
    Intake { admin, cy, bo, maya, .. } = intake()
    confirm(bo, maya, 11)
    demoting = Server.people.set_role(cy.id, :member)
    if each(true, false) { admin.send(demoting) }
    sent = mail_after_outage(() => {
      take_off(bo.client, 11, 11)
      admin.send(demoting)
    })

    expect sent == [told_of_no_stand_in("admin"), maya_has_no_stand_in]
  })
}

test "nobody is mailed about a past day, even if the day passes while the mail is held up" {
  play(() => {
    Intake { cy, bo, eve, maya, noor, .. } = intake()
    confirm(bo, maya, 11)
    ask_stand_in(cy.client, eve, noor, 11)

    // It's now ten minutes before the end of the 11th.
    wait(march(12).start_of_day() - Clock.now() - 10m)
    is_held_up = each(true, false)
    sent = mail_after_outage(() => {
      if not is_held_up { wait(20m) }
      set_weekdays(bo.client, [:friday])
      skip_day(cy.client, noor.id, 11)
      wait(20m)
    })

    expect sent == [asked_as_buddy("Gus", "Noor")]
  })
}

test "late mail is dropped if it's no longer true" {
  play(() => {
    Intake { admin, cy, ann, bo, eve, maya, .. } = intake()
    confirm(bo, maya, 11)
    outcome = each("booked again", "other booked", "other asked", "buddy in")
    sent = mail_after_outage(() => {
      admin.send(taking_back(cy.client, maya, 11))
      ask_stand_in(cy.client, if outcome == "booked again" { bo } else { eve }, maya, 11)
      match outcome {
        "booked again" => confirm(bo, maya, 11)
        "other booked" => confirm(eve, maya, 11)
        "other asked" => {}
        else => set_weekdays(ann.client, [:thursday])
      }
    })

    expect sent == match outcome {
      "booked again" => []
      "other booked" => [no_longer("booked", "Bo", 11)]
      "other asked" => [
        no_longer("booked", "Bo", 11),
        told_of_no_stand_in("cy"),
        asked_to_stand_in("Eve", "Maya", 11),
        maya_has_no_stand_in,
      ]
      else => [no_longer("booked", "Bo", 11), no_longer("asked", "Eve", 11)]
    }
  })
}
