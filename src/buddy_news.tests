import calls { Seen }
import server/scenarios { TestClient, checkpoint, wait }
import ../share/plan { Plan }
import ../share/weekdays { Weekday }
import ./account { signed_in }
import ./board
import ./hires
import ./mailbox {
  ann_is_asked, ann_is_released, asked_as_buddy, mail_after, mail_after_outage, maya_has_a_buddy,
  maya_has_no_buddy, no_buddy_mail, told_of_new_days, told_of_no, told_of_no_in_place_of_asker,
}
import ./main { play }
import ./offices { Staffed, staffed_office }
import ./people { invited }
import ./picking
import ./scenes {
  accepting, add_hire, asking, buddy, close_office, day_of, declining, edit_plan, march, move_start,
  new_hire, pair, remove_hire, reopen_office, skip_day,
}

with scenarios

test "each change to a pairing is mailed to whoever has to know" {
  play(() => {
    admin = signed_in("admin")
    (ann, maya) = (buddy(admin, "Ann", [:monday]), new_hire(admin, "Maya", 8).id)
    expect mail_after(() => admin.send(asking(admin, maya, ann.id))) == [ann_is_asked]
    expect mail_after(() => ann.client.send(accepting(ann, maya))) == [maya_has_a_buddy]
    expect mail_after(() => move_start(admin, maya, 15)) == [ann_is_asked]
    expect mail_after(() => ann.client.send(declining(ann, maya)))
      == [told_of_no("admin"), maya_has_no_buddy]
  })
}

test "a buddy is told when their new hire is removed, unless the ten days are over" {
  play(() => {
    admin = signed_in("admin")
    maya = new_hire(admin, "Maya", 1).id
    pair(admin, maya, buddy(admin, "Ann", [:monday]))
    days = each(21, 22)
    wait(24h * days)
    sent = mail_after(() => remove_hire(admin, maya))
    expect sent.join("") == if days == 21 { ann_is_released } else { "" }
  })
}

test "a buddy who let a request run out is mailed when it comes back with new days" {
  play(() => {
    admin = signed_in("admin")
    (ann, maya) = (buddy(admin, "Ann", [:monday]), new_hire(admin, "Maya", 1).id)
    admin.send(asking(admin, maya, ann.id))
    wait(24h * 22)
    expect mail_after(() => move_start(admin, maya, 29)) == [ann_is_asked]
  })
}

test "someone who is no longer a coordinator isn't told what became of their request" {
  play(() => {
    (admin, (cy, cy_id)) = (signed_in("admin"), invited("cy", :coordinator))
    (ann, maya) = (buddy(admin, "Ann", [:monday]), new_hire(admin, "Maya", 8).id)
    pair(cy, maya, ann)
    admin.send(Server.people.set_role(cy_id, :member))

    since = checkpoint()
    ann.client.send(declining(ann, maya))
    wait(1m)
    expect since.outgoing_calls("MAIL cy@example.com").is_empty()
  })
}

// ## When a buddy drops out

test "if the coordinator who asked is gone, the others hear that a buddy has dropped out" {
  play(() => {
    Staffed { admin, cy, di, ann, bo, maya } = staffed_office()
    admin.send(
      each(Server.people.set_disabled(cy.id, true), Server.people.set_role(cy.id, :member))
    )
    expect mail_after(() => ann.client.send(declining(ann, maya.id))) == [
      told_of_no_in_place_of_asker("admin"),
      told_of_no_in_place_of_asker("di"),
      maya_has_no_buddy,
    ]

    di.client.send(asking(di.client, maya.id, bo.id))
    wait(1m)
    expect mail_after(() => bo.client.send(declining(bo, maya.id))) == [told_of_no("di")]
  })
}

test "whatever took their buddy, a new hire is sent the same words" {
  play(() => {
    Staffed { cy, ann, bo, maya, .. } = staffed_office()
    if each(false, true) { skip_day(cy.client, maya.id, 18) }
    (since, seen) = (checkpoint(), Seen.of(cy.client.send(Server.board.one(maya.id)).pairing))
    match each("steps down", "released", "replaced", "leaves", "put off") {
      "steps down" => ann.client.send(declining(ann, maya.id))
      "released" => cy.client.send(Server.picking.release(maya.id, seen))
      "replaced" => {
        offer = cy.client.send(Server.picking.candidates(maya.id))[1].offer
        expect offer.buddy_id == bo.id
        cy.client.send(Server.picking.ask(maya.id, seen, Seen.of(offer)))
      }
      "leaves" => cy.client.send(Server.people.set_disabled(ann.id, true))
      else => move_start(cy.client, maya.id, 36)
    }

    wait(1m)
    expect since.outgoing_calls("MAIL maya@example.com").map(it => it.body) == [no_buddy_mail]
  })
}

test "a new hire isn't told that they have no buddy if they're removed, or their days were over" {
  play(() => {
    Staffed { cy, maya, .. } = staffed_office()
    since = checkpoint()
    match each("removed", "over") {
      "removed" => remove_hire(cy.client, maya.id)
      else => {
        wait(24h * 29)
        move_start(cy.client, maya.id, 29)
      }
    }

    wait(1m)
    expect since.outgoing_calls("MAIL").size == 1
    expect since.outgoing_calls("MAIL Ann@example.com").size == 1
  })
}

test "whoever releases a buddy isn't mailed in the asker's place, or as the new hire" {
  play(() => {
    Staffed { admin, cy, di, ann, maya, .. } = staffed_office()
    admin.send(Server.people.set_disabled(cy.id, true))
    releasing = Server.picking.release(maya.id, Seen.of(:accepted(ann.id)))
    if each(true, false) {
      expect mail_after(() => di.client.send(releasing))
        == [told_of_no_in_place_of_asker("admin"), ann_is_released, maya_has_no_buddy]
    } else {
      admin.send(Server.people.set_role(maya.id, :coordinator))
      expect mail_after(() => signed_in("Maya").send(releasing)) == [
        told_of_no_in_place_of_asker("admin"),
        ann_is_released,
        told_of_no_in_place_of_asker("di"),
      ]
    }
  })
}

test "the others hear when a buddy steps down who asked herself, and is now just a member" {
  play(() => {
    admin = signed_in("admin")
    (ann, maya) = (buddy(admin, "Ann", [:monday]), new_hire(admin, "Maya", 8).id)
    admin.send(Server.people.set_role(ann.id, :coordinator))
    pair(ann.client, maya, ann)
    admin.send(Server.people.set_role(ann.id, :member))
    wait(1m)
    expect mail_after(() => ann.client.send(declining(ann, maya)))
      == [told_of_no_in_place_of_asker("admin"), maya_has_no_buddy]
  })
}

test "the others hear if the coordinator who asked goes while their mail is held up" {
  play(() => {
    Staffed { admin, cy, di, ann, maya, .. } = staffed_office()
    sent = mail_after_outage(() => {
      di.client.send(Server.picking.release(maya.id, Seen.of(:accepted(ann.id))))
      wait(1m)
      admin.send(Server.people.set_disabled(cy.id, true))
    })

    expect sent == [told_of_no_in_place_of_asker("admin"), ann_is_released, maya_has_no_buddy]
  })
}

// ## When changed days cost a new hire their buddy

type Cause = closing | reopening | skipping | putting_off

// Gets ready, and then has `staff` make that change.
fn mail_when_days_cost_maya_ann(staffed: Staffed, staff: TestClient, cause: Cause) -> List<Text> {
  Staffed { admin, ann, maya, .. } = staffed
  if cause is :reopening {
    // Ann is then kept on for just one day that she accepted, which is Maya's tenth.
    move_start(admin, maya.id, 30)
    ann.client.send(accepting(ann, maya.id))
    close_office(admin, 11)
    move_start(admin, maya.id, 8)
  } else {
    pair(admin, add_hire(admin, "Noor", 30), ann)
  }

  wait(1m)
  mail_after(() => match cause {
    :closing => close_office(staff, 11)
    :reopening => reopen_office(staff, 11)
    :skipping => skip_day(staff, maya.id, 11)
    :putting_off => move_start(staff, maya.id, 64)
  })
}

test "however the days changed, whoever asked is told, or else the others, but not who did it" {
  set_time_limit(5m)
  play(() => {
    staffed = staffed_office()
    Staffed { admin, cy, di, .. } = staffed
    (cause, situation) = (each(Cause.all), each("by Di", "by Cy", "Cy left", "Cy is a member"))
    if situation == "Cy left" { admin.send(Server.people.set_disabled(cy.id, true)) }
    if situation == "Cy is a member" { admin.send(Server.people.set_role(cy.id, :member)) }
    staff = if situation == "by Cy" { cy.client } else { di.client }
    expected: List<Text> = match situation {
      "by Di" => [ann_is_asked, told_of_new_days("cy"), maya_has_no_buddy]
      "by Cy" => [ann_is_asked, maya_has_no_buddy]
      else => [told_of_new_days("admin"), ann_is_asked, maya_has_no_buddy]
    }

    expect mail_when_days_cost_maya_ann(staffed, staff, cause) == expected
  })
}

test "that mail is dropped once it's untrue, and goes to the others if whoever asked has gone" {
  play(() => {
    Staffed { admin, cy, di, ann, maya, .. } = staffed_office()
    meanwhile = each("Ann accepts", "Maya is removed", "Cy leaves")
    sent = mail_after_outage(() => {
      move_start(di.client, maya.id, 36)
      wait(1m)
      match meanwhile {
        "Ann accepts" => ann.client.send(accepting(ann, maya.id))
        "Cy leaves" => admin.send(Server.people.set_disabled(cy.id, true))
        else => remove_hire(admin, maya.id)
      }
    })

    expect sent.filter(it => it.contains("Maya has no buddy")).join("")
      == if meanwhile == "Cy leaves" { told_of_new_days("admin") } else { "" }
  })
}

test "no coordinator is told if the buddy had yet to accept, or the old days were over" {
  play(() => {
    Staffed { cy, di, ann, bo, maya, .. } = staffed_office()
    has_yet_to_accept = each(true, false)
    if has_yet_to_accept {
      cy.client.send(Server.picking.release(maya.id, Seen.of(:accepted(ann.id))))
      cy.client.send(asking(cy.client, maya.id, bo.id))
      wait(1m)
    } else {
      wait(24h * 29)
    }

    sent = mail_after(() => move_start(di.client, maya.id, 36))
    expect sent == [asked_as_buddy(if has_yet_to_accept { "Bo" } else { "Ann" }, "Maya")]
  })
}

// ## Mail that's no longer true

test "a buddy who has accepted again isn't told afterward that they're no longer needed" {
  play(() => {
    admin = signed_in("admin")
    (ann, maya) = (buddy(admin, "Ann", [:monday]), new_hire(admin, "Maya", 8).id)
    pair(admin, maya, ann)
    wait(1m)
    sent = mail_after_outage(() => {
      admin.send(Server.picking.release(maya, Seen.of(:accepted(ann.id))))
      wait(30m)
      pair(admin, maya, ann)
    })

    expect sent == [maya_has_a_buddy]
  })
}

// Mail goes down at 23:00 on this day of March, just before `act`, and is back two hours later.
fn mail_after_night_outage(day: Int, act: fn()) -> List<Text> {
  wait(march(day).start_of_day() + 23h - Clock.now())
  mail_after_outage(() => {
    act()
    wait(2h)
  })
}

test "nobody is told after the tenth day that a buddy has stepped down" {
  play(() => {
    Staffed { ann, maya, .. } = staffed_office()
    day = each(28, 29)
    sent = mail_after_night_outage(day, () => ann.client.send(declining(ann, maya.id)))
    if day == 28 {
      expect sent == [told_of_no("cy"), maya_has_no_buddy]
    } else {
      expect sent.is_empty()
    }
  })
}

type Event = asking | accepting | releasing | asker_gone | removing | buddy_leaving | new_days

// These end on March 29 too, but overlap Noor's, which end on March 7.
const other_days = Plan {
  start: march(7),
  weekdays: [:monday, :tuesday, :thursday],
  skipped: [march(8)],
}

fn add_noor_until_march_7(staff: TestClient) -> Text {
  plan = Plan { start: day_of(-2), weekdays: Weekday.all }
  staff.send(Server.hires.add("Noor", "noor@example.com", hires.Details { plan }))
}

// Each kind of mail about a buddy comes of one of these. Maya's tenth day is March 29 after each.
test "whoever it's for, waiting mail about a buddy is sent on the tenth day, and not after it" {
  set_time_limit(5m)
  play(() => {
    Staffed { admin, cy, di, ann, bo, maya } = staffed_office()
    (event, day) = (each(Event.all), each(28, 29))
    releasing = Server.picking.release(maya.id, Seen.of(:accepted(ann.id)))
    if event is :asking | :accepting { di.client.send(releasing) }
    if event is :accepting { cy.client.send(asking(cy.client, maya.id, bo.id)) }
    if event is :new_days { pair(cy.client, add_noor_until_march_7(cy.client), ann) }
    if event is :asker_gone { admin.send(Server.people.set_disabled(cy.id, true)) }
    sent = mail_after_night_outage(day, () => match event {
      :asking => cy.client.send(asking(cy.client, maya.id, bo.id))
      :accepting => bo.client.send(accepting(bo, maya.id))
      :releasing | :asker_gone => di.client.send(releasing)
      :removing => remove_hire(admin, maya.id)
      :buddy_leaving => admin.send(Server.people.set_disabled(ann.id, true))
      :new_days => edit_plan(di.client, maya.id, plan => { plan = other_days })
    })

    expect sent.is_empty() == (day == 29)
  })
}

test "waiting mail goes by the tenth day as it is when the mail can be sent" {
  play(() => {
    Staffed { di, ann, maya, .. } = staffed_office()
    sent = mail_after_night_outage(29, () => {
      ann.client.send(declining(ann, maya.id))
      close_office(di.client, 29)
    })

    expect sent == [told_of_no("cy"), maya_has_no_buddy]
  })
}
