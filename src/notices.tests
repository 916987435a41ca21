import calls { Seen }
import json
import test_tabs
import time
import server/scenarios { TestClient, checkpoint, kill, last_as_reply, set_peer, start, wait }
import ../share/plan { Plan }
import ../share/weekdays { Weekday }
import ./account { signed_in }
import ./board { Progress }
import ./hires
import ./mailbox {
  ann_is_asked, ann_is_released, asked_as_buddy, let_mail_through, mail_after, mail_after_outage,
  maya_has_a_buddy, maya_has_no_buddy, no_buddy_mail, stop_mail, told_of_new_days, told_of_no,
  told_of_no_in_place_of_asker,
}
import ./main { play }
import ./offices { Staffed, staffed_office }
import ./people { invited }
import ./picking
import ./pool
import ./scenes {
  Actor, accepting, add_hire, asking, buddy, close_office, coordinator, day_of, declining,
  edit_plan, march, move_start, new_hire, on_board, pair, remove_hire, reopen_office, skip_day,
}

with scenarios

test "each change to a pairing is mailed to whoever has to know" {
  play(() => {
    admin = signed_in("admin")
    (ann, maya) = (buddy(admin, "Ann", [:monday]), new_hire(admin, "Maya", 8).id)
    expect mail_after(() => admin.send(asking(admin, maya, ann.id))) == [ann_is_asked]
    expect mail_after(() => ann.client.send(accepting(ann, maya))) == [maya_has_a_buddy]
    expect mail_after(() => move_start(admin, maya, 15)) == [ann_is_asked]
    expect mail_after(() => ann.client.send(declining(ann, maya)))
      == [told_of_no("admin"), maya_has_no_buddy]
  })
}

test "a buddy is told when their new hire is removed, unless the ten days are over" {
  play(() => {
    admin = signed_in("admin")
    maya = new_hire(admin, "Maya", 1).id
    pair(admin, maya, buddy(admin, "Ann", [:monday]))
    days = each(21, 22)
    wait(24h * days)
    sent = mail_after(() => remove_hire(admin, maya))
    expect sent.join("") == if days == 21 { ann_is_released } else { "" }
  })
}

test "a buddy who let a request run out is mailed when it comes back with new days" {
  play(() => {
    admin = signed_in("admin")
    (ann, maya) = (buddy(admin, "Ann", [:monday]), new_hire(admin, "Maya", 1).id)
    admin.send(asking(admin, maya, ann.id))
    wait(24h * 22)
    expect mail_after(() => move_start(admin, maya, 29)) == [ann_is_asked]
  })
}

test "a buddy who has accepted again isn't told afterward that they're no longer needed" {
  play(() => {
    admin = signed_in("admin")
    (ann, maya) = (buddy(admin, "Ann", [:monday]), new_hire(admin, "Maya", 8).id)
    pair(admin, maya, ann)
    wait(1m)
    sent = mail_after_outage(() => {
      admin.send(Server.picking.release(maya, Seen.of(:accepted(ann.id))))
      wait(30m)
      pair(admin, maya, ann)
    })

    expect sent == [maya_has_a_buddy]
  })
}

test "a slow mail isn't overtaken by the one that corrects it" {
  play(() => {
    admin = signed_in("admin")
    (ann, maya) = (buddy(admin, "Ann", [:monday]), new_hire(admin, "Maya", 8).id)
    pair(admin, maya, ann)
    wait(1m)

    since = checkpoint()
    set_peer("smtp", :slow(5s))
    admin.send(Server.picking.release(maya, Seen.of(:accepted(ann.id))))
    wait(1s)
    set_peer("smtp", :ok)
    admin.send(asking(admin, maya, ann.id))
    wait(1s)
    expect not since.outgoing_calls("MAIL").any(sent => sent.body.contains("You've been asked"))
    wait(1m)
    expect last_as_reply(since.outgoing_calls("MAIL")).contains("You've been asked")
  })
}

test "someone who is no longer a coordinator isn't told what became of their request" {
  play(() => {
    (admin, (cy, cy_id)) = (signed_in("admin"), invited("cy", :coordinator))
    (ann, maya) = (buddy(admin, "Ann", [:monday]), new_hire(admin, "Maya", 8).id)
    pair(cy, maya, ann)
    admin.send(Server.people.set_role(cy_id, :member))

    since = checkpoint()
    ann.client.send(declining(ann, maya))
    wait(1m)
    expect since.outgoing_calls("MAIL cy@example.com").is_empty()
  })
}

fn all_topics(tenth_day: time.Date? = none) -> List<Topic> {
  BuddyNews.all.map(news => Topic.buddy(news, tenth_day))
    + CoverNews.all.map(news => Topic.cover(news, march(11)))
}

// Each of `all_topics`, as earlier releases have queued it.
const saved_news = [
  `"asked"`,
  `"released"`,
  `"accepted"`,
  `"buddy_lost"`,
  `"declined"`,
  `"declined_unheard"`,
  `"days_cost_buddy"`,
  `"days_cost_buddy_unheard"`,
  `{"cover":["asked","2027-03-11"]}`,
  `{"cover":["request_ended","2027-03-11"]}`,
  `{"cover":["booking_ended","2027-03-11"]}`,
  `{"cover":["lost","2027-03-11"]}`,
  `{"cover":["uncovered","2027-03-11"]}`,
  `{"cover":["uncovered_unheard","2027-03-11"]}`,
]

test "every kind of mail that's already queued still opens" {
  expect all_topics().size == saved_news.size
  for index, topic in all_topics() {
    oldest = `{"to_id":"ann","news":` + saved_news[index] + `,"hire_name":"Maya"`
    notice = Notice { to_id: "ann", topic, hire_name: "Maya" }
    expect json.decode_saved<Notice>(oldest + `}`) == notice

    newest = oldest + `,"hire_id":"maya","by_id":"cy","tenth_day":"2027-03-29"}`
    dated = all_topics(tenth_day: march(29))[index]
    expect json.decode_saved<Notice>(newest)
      == Notice { ..notice, topic: dated, hire_id: "maya", by_id: "cy" }
  }
}

test "every mail shows each control character in a name as a space" (first: Text, last: Text) {
  for code in List.filled_by(33, n => 0x7f + n) + List.filled_by(32, n => n) + [0x2028, 0x2029] {
    char = Char.of(u32(code)) else panic("those are all characters")
    for topic in all_topics() {
      notice = Notice { to_id: "ann", topic, hire_name: "{first}{char}{char}{last}" }
      (subject, text) = notice.wording()
      expect (subject, text) == Notice { ..notice, hire_name: "{first}  {last}" }.wording()
      expect not subject.has_controls() and not text.has_controls()
    }
  }
}

// ## When a buddy drops out

test "if the coordinator who asked is gone, the others hear that a buddy has dropped out" {
  play(() => {
    Staffed { admin, cy, di, ann, bo, maya } = staffed_office()
    admin.send(
      each(Server.people.set_disabled(cy.id, true), Server.people.set_role(cy.id, :member))
    )
    expect mail_after(() => ann.client.send(declining(ann, maya.id))) == [
      told_of_no_in_place_of_asker("admin"),
      told_of_no_in_place_of_asker("di"),
      maya_has_no_buddy,
    ]

    di.client.send(asking(di.client, maya.id, bo.id))
    wait(1m)
    expect mail_after(() => bo.client.send(declining(bo, maya.id))) == [told_of_no("di")]
  })
}

test "whatever took their buddy, a new hire is sent the same words" {
  play(() => {
    Staffed { cy, ann, bo, maya, .. } = staffed_office()
    if each(false, true) { skip_day(cy.client, maya.id, 18) }
    (since, seen) = (checkpoint(), Seen.of(cy.client.send(Server.board.one(maya.id)).pairing))
    match each("steps down", "released", "replaced", "leaves", "put off") {
      "steps down" => ann.client.send(declining(ann, maya.id))
      "released" => cy.client.send(Server.picking.release(maya.id, seen))
      "replaced" => {
        offer = cy.client.send(Server.picking.candidates(maya.id))[1].offer
        expect offer.buddy_id == bo.id
        cy.client.send(Server.picking.ask(maya.id, seen, Seen.of(offer)))
      }
      "leaves" => cy.client.send(Server.people.set_disabled(ann.id, true))
      else => move_start(cy.client, maya.id, 36)
    }

    wait(1m)
    expect since.outgoing_calls("MAIL maya@example.com").map(it => it.body) == [no_buddy_mail]
  })
}

test "a new hire isn't told that they have no buddy if they're removed, or their days were over" {
  play(() => {
    Staffed { cy, maya, .. } = staffed_office()
    since = checkpoint()
    match each("removed", "over") {
      "removed" => remove_hire(cy.client, maya.id)
      else => {
        wait(24h * 29)
        move_start(cy.client, maya.id, 29)
      }
    }

    wait(1m)
    expect since.outgoing_calls("MAIL").size == 1
    expect since.outgoing_calls("MAIL Ann@example.com").size == 1
  })
}

test "whoever releases a buddy isn't mailed in the asker's place, or as the new hire" {
  play(() => {
    Staffed { admin, cy, di, ann, maya, .. } = staffed_office()
    admin.send(Server.people.set_disabled(cy.id, true))
    releasing = Server.picking.release(maya.id, Seen.of(:accepted(ann.id)))
    if each(true, false) {
      expect mail_after(() => di.client.send(releasing))
        == [told_of_no_in_place_of_asker("admin"), ann_is_released, maya_has_no_buddy]
    } else {
      admin.send(Server.people.set_role(maya.id, :coordinator))
      expect mail_after(() => signed_in("Maya").send(releasing)) == [
        told_of_no_in_place_of_asker("admin"),
        ann_is_released,
        told_of_no_in_place_of_asker("di"),
      ]
    }
  })
}

test "the others hear when a buddy steps down who asked herself, and is now just a member" {
  play(() => {
    admin = signed_in("admin")
    (ann, maya) = (buddy(admin, "Ann", [:monday]), new_hire(admin, "Maya", 8).id)
    admin.send(Server.people.set_role(ann.id, :coordinator))
    pair(ann.client, maya, ann)
    admin.send(Server.people.set_role(ann.id, :member))
    wait(1m)
    expect mail_after(() => ann.client.send(declining(ann, maya)))
      == [told_of_no_in_place_of_asker("admin"), maya_has_no_buddy]
  })
}

test "the others hear if the coordinator who asked goes while their mail is held up" {
  play(() => {
    Staffed { admin, cy, di, ann, maya, .. } = staffed_office()
    sent = mail_after_outage(() => {
      di.client.send(Server.picking.release(maya.id, Seen.of(:accepted(ann.id))))
      wait(1m)
      admin.send(Server.people.set_disabled(cy.id, true))
    })

    expect sent == [told_of_no_in_place_of_asker("admin"), ann_is_released, maya_has_no_buddy]
  })
}

// ## When changed days cost a new hire their buddy

type Cause = closing | reopening | skipping | putting_off

// Gets ready, and then has `staff` make that change.
fn mail_when_days_cost_maya_ann(staffed: Staffed, staff: TestClient, cause: Cause) -> List<Text> {
  Staffed { admin, ann, maya, .. } = staffed
  if cause is :reopening {
    // Ann is then kept on for just one day that she accepted, which is Maya's tenth.
    move_start(admin, maya.id, 30)
    ann.client.send(accepting(ann, maya.id))
    close_office(admin, 11)
    move_start(admin, maya.id, 8)
  } else {
    pair(admin, add_hire(admin, "Noor", 30), ann)
  }

  wait(1m)
  mail_after(() => match cause {
    :closing => close_office(staff, 11)
    :reopening => reopen_office(staff, 11)
    :skipping => skip_day(staff, maya.id, 11)
    :putting_off => move_start(staff, maya.id, 64)
  })
}

test "however the days changed, whoever asked is told, or else the others, but not who did it" {
  set_time_limit(5m)
  play(() => {
    staffed = staffed_office()
    Staffed { admin, cy, di, .. } = staffed
    (cause, situation) = (each(Cause.all), each("by Di", "by Cy", "Cy left", "Cy is a member"))
    if situation == "Cy left" { admin.send(Server.people.set_disabled(cy.id, true)) }
    if situation == "Cy is a member" { admin.send(Server.people.set_role(cy.id, :member)) }
    staff = if situation == "by Cy" { cy.client } else { di.client }
    expected: List<Text> = match situation {
      "by Di" => [ann_is_asked, told_of_new_days("cy"), maya_has_no_buddy]
      "by Cy" => [ann_is_asked, maya_has_no_buddy]
      else => [told_of_new_days("admin"), ann_is_asked, maya_has_no_buddy]
    }

    expect mail_when_days_cost_maya_ann(staffed, staff, cause) == expected
  })
}

test "that mail is dropped once it's untrue, and goes to the others if whoever asked has gone" {
  play(() => {
    Staffed { admin, cy, di, ann, maya, .. } = staffed_office()
    meanwhile = each("Ann accepts", "Maya is removed", "Cy leaves")
    sent = mail_after_outage(() => {
      move_start(di.client, maya.id, 36)
      wait(1m)
      match meanwhile {
        "Ann accepts" => ann.client.send(accepting(ann, maya.id))
        "Cy leaves" => admin.send(Server.people.set_disabled(cy.id, true))
        else => remove_hire(admin, maya.id)
      }
    })

    expect sent.filter(it => it.contains("Maya has no buddy")).join("")
      == if meanwhile == "Cy leaves" { told_of_new_days("admin") } else { "" }
  })
}

test "no coordinator is told if the buddy had yet to accept, or the old days were over" {
  play(() => {
    Staffed { cy, di, ann, bo, maya, .. } = staffed_office()
    has_yet_to_accept = each(true, false)
    if has_yet_to_accept {
      cy.client.send(Server.picking.release(maya.id, Seen.of(:accepted(ann.id))))
      cy.client.send(asking(cy.client, maya.id, bo.id))
      wait(1m)
    } else {
      wait(24h * 29)
    }

    sent = mail_after(() => move_start(di.client, maya.id, 36))
    expect sent == [asked_as_buddy(if has_yet_to_accept { "Bo" } else { "Ann" }, "Maya")]
  })
}

// ## Mail that's late

test "mail that's held up outlasts a kill, and is sent once" {
  play(() => {
    Staffed { ann, maya, .. } = staffed_office()
    sent = mail_after_outage(() => {
      ann.client.send(declining(ann, maya.id))
      kill()
      start([])
    })

    expect sent == [told_of_no("cy"), maya_has_no_buddy]
  })
}

test "mail is given up after three days, and the board still says what's needed" with test_tabs {
  play(() => {
    Staffed { cy, ann, maya, .. } = staffed_office()
    hours = each(60, 80)
    sent = mail_after_outage(() => {
      ann.client.send(declining(ann, maya.id))
      wait(1h * hours)
    })

    if hours == 60 {
      expect sent == [told_of_no("cy"), maya_has_no_buddy]
    } else {
      expect sent.is_empty()
    }

    expect on_board(cy.client, "td .status") == ["Needs a buddy"]
  })
}

// Mail goes down at 23:00 on this day of March, just before `act`, and is back two hours later.
fn mail_after_night_outage(day: Int, act: fn()) -> List<Text> {
  wait(march(day).start_of_day() + 23h - Clock.now())
  mail_after_outage(() => {
    act()
    wait(2h)
  })
}

test "nobody is told after the tenth day that a buddy has stepped down" {
  play(() => {
    Staffed { ann, maya, .. } = staffed_office()
    day = each(28, 29)
    sent = mail_after_night_outage(day, () => ann.client.send(declining(ann, maya.id)))
    if day == 28 {
      expect sent == [told_of_no("cy"), maya_has_no_buddy]
    } else {
      expect sent.is_empty()
    }
  })
}

type Event = asking | accepting | releasing | asker_gone | removing | buddy_leaving | new_days

// These end on March 29 too, but overlap Noor's, which end on March 7.
const other_days = Plan {
  start: march(7),
  weekdays: [:monday, :tuesday, :thursday],
  skipped: [march(8)],
}

fn add_noor_until_march_7(staff: TestClient) -> Text {
  plan = Plan { start: day_of(-2), weekdays: Weekday.all }
  staff.send(Server.hires.add("Noor", "noor@example.com", hires.Details { plan }))
}

// Each kind of mail about a buddy comes of one of these. Maya's tenth day is March 29 after each.
test "whoever it's for, waiting mail about a buddy is sent on the tenth day, and not after it" {
  set_time_limit(5m)
  play(() => {
    Staffed { admin, cy, di, ann, bo, maya } = staffed_office()
    (event, day) = (each(Event.all), each(28, 29))
    releasing = Server.picking.release(maya.id, Seen.of(:accepted(ann.id)))
    if event is :asking | :accepting { di.client.send(releasing) }
    if event is :accepting { cy.client.send(asking(cy.client, maya.id, bo.id)) }
    if event is :new_days { pair(cy.client, add_noor_until_march_7(cy.client), ann) }
    if event is :asker_gone { admin.send(Server.people.set_disabled(cy.id, true)) }
    sent = mail_after_night_outage(day, () => match event {
      :asking => cy.client.send(asking(cy.client, maya.id, bo.id))
      :accepting => bo.client.send(accepting(bo, maya.id))
      :releasing | :asker_gone => di.client.send(releasing)
      :removing => remove_hire(admin, maya.id)
      :buddy_leaving => admin.send(Server.people.set_disabled(ann.id, true))
      :new_days => edit_plan(di.client, maya.id, plan => { plan = other_days })
    })

    expect sent.is_empty() == (day == 29)
  })
}

test "waiting mail goes by the tenth day as it is when the mail can be sent" {
  play(() => {
    Staffed { di, ann, maya, .. } = staffed_office()
    sent = mail_after_night_outage(29, () => {
      ann.client.send(declining(ann, maya.id))
      close_office(di.client, 29)
    })

    expect sent == [told_of_no("cy"), maya_has_no_buddy]
  })
}

type Buddy = ann | bo

type Step =
  | ask(Buddy)
  | accept
  | decline
  | release
  | move_start
  | put_off
  | buddy_leaves
  | remove_and_add
  | set_coordinator(Bool)
  | let_mail_through

type Steps = List<Step> where 4 <= it.size <= 12

// Cy does the asking for Maya, for as long as she's a coordinator.
// The last two say what Maya and the coordinators have yet to hear.
data LateMail {
  admin: TestClient,
  cy: Actor,
  buddies: List<Actor>,
  maya: Text,
  has_lost_buddy: Bool = false,
  has_been_declined: Bool = false,
}

test "however late the mail is, it's true when it arrives, and nobody is left out" (
  is_accepted: Bool,
  steps: Steps,
) {
  set_time_limit(5m)
  play(() => {
    (admin, cy) = (signed_in("admin"), coordinator("cy"))
    var scene = LateMail {
      admin,
      cy,
      buddies: Buddy.all.map(who => buddy(admin, who.name, [:monday])),
      maya: new_hire(admin, "Maya", 8).id,
    }

    var known = scene.progress()
    stop_mail()
    opening: List<Step> = if is_accepted { [:ask(:ann), :accept] } else { [:ask(:ann)] }
    for step in opening + steps + [Step.let_mail_through] {
      was = scene.progress()
      scene.apply(step, edit known)
      scene.note_news(step, was)
    }
  })
}

fn LateMail.progress(self) -> Progress { @admin.send(Server.board.one(@maya)) }

fn days_of(hire: Progress) -> List<time.Date> { hire.presence.map(it => it.day) }

fn LateMail.is_cy_coordinator(self) -> Bool { @cy.client.send(Server.account.is_coordinator()) }

fn has_buddy(hire: Progress) -> Bool { hire.pairing is :accepted(_) | :kept_on(_, _) }

fn LateMail.note_news(edit self, step: Step, was: Progress) {
  now = @progress()
  is_settled = step is :remove_and_add | :let_mail_through
  @has_lost_buddy = (@has_lost_buddy or has_buddy(was)) and not has_buddy(now) and not is_settled
  is_declining = step is :decline and was.pairing is not :open
  @has_been_declined =
    (@has_been_declined or is_declining) and now.pairing is :open and not is_settled
}

// `known` is how things stood when mail last got through.
fn LateMail.check_mail_since(self, known: Progress) {
  since = checkpoint()
  let_mail_through()
  stop_mail()

  now = @progress()
  has_changed = known.pairing != now.pairing or days_of(known) != days_of(now)
  for who in Buddy.all {
    (id, sent) = (@buddies[Int(who)].id, since.outgoing_calls("MAIL {who.name}@example.com"))
    is_asked = sent.any(it => it.body.contains("You've been asked"))
    is_released = sent.any(it => it.body.contains("no longer needed"))
    if is_asked { expect now.pairing.asked_id() == id }
    if is_released { expect now.pairing.buddy_id() != id }
    if now.pairing.asked_id() == id and has_changed { expect is_asked }
    if known.pairing.buddy_id() == id and now.pairing.buddy_id() != id { expect is_released }
  }

  to_maya = since.outgoing_calls("MAIL maya@example.com")
  expect to_maya.all(it => (it.body == no_buddy_mail) == not has_buddy(now))
  if @has_lost_buddy or (now.pairing is :accepted(_) and has_changed) {
    expect not to_maya.is_empty()
  }

  is_admin_told = not since.outgoing_calls("MAIL admin@example.com").is_empty()
  to_cy = since.outgoing_calls("MAIL cy@example.com")
  is_cy_told = to_cy.any(it => not it.body.contains("days have changed"))
  if to_cy.any(it => it.body.contains("days have changed")) {
    expect not has_buddy(now) and @is_cy_coordinator()
  }

  if is_admin_told { expect now.pairing is :open }
  if is_cy_told { expect now.pairing is :open and @is_cy_coordinator() }
  if @has_been_declined { expect is_admin_told or is_cy_told }
}

fn LateMail.apply(edit self, step: Step, edit known: Progress) {
  now = @progress()
  first_day = time.days_between(march(1), now.start) + 1
  match step {
    :ask(who) => {
      asker = if @is_cy_coordinator() { @cy.client } else { @admin }
      ranked = asker.send(Server.picking.candidates(@maya))
      chosen = ranked.first_where(it => it.name == who.name) else panic("both are available")
      asker.send(Server.picking.ask(@maya, Seen.of(now.pairing), Seen.of(chosen.offer)))
    }
    :accept | :decline => {
      asked = @buddies.first_where(it => it.id == now.pairing.buddy_id()) else return
      asked.client.send(
        if step is :accept { accepting(asked, @maya) } else { declining(asked, @maya) }
      )

      // Nobody is mailed about what they did themselves.
      if step is :decline and known.pairing.buddy_id() == asked.id { known.pairing = :open }
    }
    :release => @admin.send(Server.picking.release(@maya, Seen.of(now.pairing)))
    :move_start => move_start(@admin, @maya, first_day + 1)
    :put_off => move_start(@admin, @maya, first_day + 28)
    :buddy_leaves => {
      index = @buddies.find_where(it => it.id == now.pairing.buddy_id()) else return
      id = copy @buddies[index].id
      for is_gone in [true, false] { @admin.send(Server.people.set_disabled(id, is_gone)) }
      @admin.send(Server.pool.approve(id))
      @buddies[index].client = signed_in(Buddy.all[index].name)

      // Nobody is mailed while their account is disabled.
      if known.pairing.buddy_id() == id { known.pairing = :open }
    }
    :remove_and_add => {
      remove_hire(@admin, @maya)
      _ = add_hire(@admin, "Maya", first_day)
    }
    :set_coordinator(is_on) =>
      @admin.send(Server.people.set_role(@cy.id, if is_on { :coordinator } else { :member }))
    :let_mail_through => {
      @check_mail_since(known)
      known = now
    }
  }
}
