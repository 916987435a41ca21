import calls { Seen }
import json
import test_tabs
import time
import server/scenarios { TestClient, checkpoint, kill, last_as_reply, set_peer, start, wait }
import ./account { signed_in }
import ./board { Progress }
import ./mailbox {
  let_mail_through, mail_after_outage, maya_has_no_buddy, no_buddy_mail, stop_mail, told_of_no,
}
import ./main { play }
import ./offices { Staffed, staffed_office }
import ./people
import ./picking
import ./pool
import ./scenes {
  Actor, accepting, add_hire, asking, buddy, coordinator, declining, march, move_start, new_hire,
  on_board, pair, remove_hire,
}

with scenarios

fn all_topics(tenth_day: time.Date? = none) -> List<Topic> {
  BuddyNews.all.map(news => Topic.buddy(news, tenth_day))
    + CoverNews.all.map(news => Topic.cover(news, march(11)))
}

// Each of `all_topics`, as earlier releases have queued it.
const saved_news = [
  `"asked"`,
  `"released"`,
  `"accepted"`,
  `"buddy_lost"`,
  `"declined"`,
  `"declined_unheard"`,
  `"days_cost_buddy"`,
  `"days_cost_buddy_unheard"`,
  `{"cover":["asked","2027-03-11"]}`,
  `{"cover":["request_ended","2027-03-11"]}`,
  `{"cover":["booking_ended","2027-03-11"]}`,
  `{"cover":["lost","2027-03-11"]}`,
  `{"cover":["uncovered","2027-03-11"]}`,
  `{"cover":["uncovered_unheard","2027-03-11"]}`,
]

test "every kind of mail that's already queued still opens" {
  expect all_topics().size == saved_news.size
  for index, topic in all_topics() {
    oldest = `{"to_id":"ann","news":` + saved_news[index] + `,"hire_name":"Maya"`
    notice = Notice { to_id: "ann", topic, hire_name: "Maya" }
    expect json.decode_saved<Notice>(oldest + `}`) == notice

    newest = oldest + `,"hire_id":"maya","by_id":"cy","tenth_day":"2027-03-29"}`
    dated = all_topics(tenth_day: march(29))[index]
    expect json.decode_saved<Notice>(newest)
      == Notice { ..notice, topic: dated, hire_id: "maya", by_id: "cy" }
  }
}

test "every mail shows each control character in a name as a space" (first: Text, last: Text) {
  for code in List.filled_by(33, n => 0x7f + n) + List.filled_by(32, n => n) + [0x2028, 0x2029] {
    char = Char.of(u32(code)) else panic("those are all characters")
    for topic in all_topics() {
      notice = Notice { to_id: "ann", topic, hire_name: "{first}{char}{char}{last}" }
      (subject, text) = notice.wording()
      expect (subject, text) == Notice { ..notice, hire_name: "{first}  {last}" }.wording()
      expect not subject.has_controls() and not text.has_controls()
    }
  }
}

// ## Mail that's late

test "mail that's held up outlasts a kill, and is sent once" {
  play(() => {
    Staffed { ann, maya, .. } = staffed_office()
    sent = mail_after_outage(() => {
      ann.client.send(declining(ann, maya.id))
      kill()
      start([])
    })

    expect sent == [told_of_no("cy"), maya_has_no_buddy]
  })
}

test "mail is given up after three days, and the board still says what's needed" with test_tabs {
  play(() => {
    Staffed { cy, ann, maya, .. } = staffed_office()
    hours = each(60, 80)
    sent = mail_after_outage(() => {
      ann.client.send(declining(ann, maya.id))
      wait(1h * hours)
    })

    if hours == 60 {
      expect sent == [told_of_no("cy"), maya_has_no_buddy]
    } else {
      expect sent.is_empty()
    }

    expect on_board(cy.client, "td .status") == ["Needs a buddy"]
  })
}

test "a slow mail isn't overtaken by the one that corrects it" {
  play(() => {
    admin = signed_in("admin")
    (ann, maya) = (buddy(admin, "Ann", [:monday]), new_hire(admin, "Maya", 8).id)
    pair(admin, maya, ann)
    wait(1m)

    since = checkpoint()
    set_peer("smtp", :slow(5s))
    admin.send(Server.picking.release(maya, Seen.of(:accepted(ann.id))))
    wait(1s)
    set_peer("smtp", :ok)
    admin.send(asking(admin, maya, ann.id))
    wait(1s)
    expect not since.outgoing_calls("MAIL").any(sent => sent.body.contains("You've been asked"))
    wait(1m)
    expect last_as_reply(since.outgoing_calls("MAIL")).contains("You've been asked")
  })
}

type Buddy = ann | bo

type Step =
  | ask(Buddy)
  | accept
  | decline
  | release
  | move_start
  | put_off
  | buddy_leaves
  | remove_and_add
  | set_coordinator(Bool)
  | let_mail_through

type Steps = List<Step> where 4 <= it.size <= 12

// Cy does the asking for Maya, for as long as she's a coordinator.
// The last two say what Maya and the coordinators have yet to hear.
data LateMail {
  admin: TestClient,
  cy: Actor,
  buddies: List<Actor>,
  maya: Text,
  has_lost_buddy: Bool = false,
  has_been_declined: Bool = false,
}

test "however late the mail is, it's true when it arrives, and nobody is left out" (
  is_accepted: Bool,
  steps: Steps,
) {
  set_time_limit(5m)
  play(() => {
    (admin, cy) = (signed_in("admin"), coordinator("cy"))
    var scene = LateMail {
      admin,
      cy,
      buddies: Buddy.all.map(who => buddy(admin, who.name, [:monday])),
      maya: new_hire(admin, "Maya", 8).id,
    }

    var known = scene.progress()
    stop_mail()
    opening: List<Step> = if is_accepted { [:ask(:ann), :accept] } else { [:ask(:ann)] }
    for step in opening + steps + [Step.let_mail_through] {
      was = scene.progress()
      scene.apply(step, edit known)
      scene.note_news(step, was)
    }
  })
}

fn LateMail.progress(self) -> Progress { @admin.send(Server.board.one(@maya)) }

fn days_of(hire: Progress) -> List<time.Date> { hire.presence.map(it => it.day) }

fn LateMail.is_cy_coordinator(self) -> Bool { @cy.client.send(Server.account.is_coordinator()) }

fn has_buddy(hire: Progress) -> Bool { hire.pairing is :accepted(_) | :kept_on(_, _) }

fn LateMail.note_news(edit self, step: Step, was: Progress) {
  now = @progress()
  is_settled = step is :remove_and_add | :let_mail_through
  @has_lost_buddy = (@has_lost_buddy or has_buddy(was)) and not has_buddy(now) and not is_settled
  is_declining = step is :decline and was.pairing is not :open
  @has_been_declined =
    (@has_been_declined or is_declining) and now.pairing is :open and not is_settled
}

// `known` is how things stood when mail last got through.
fn LateMail.check_mail_since(self, known: Progress) {
  since = checkpoint()
  let_mail_through()
  stop_mail()

  now = @progress()
  has_changed = known.pairing != now.pairing or days_of(known) != days_of(now)
  for who in Buddy.all {
    (id, sent) = (@buddies[Int(who)].id, since.outgoing_calls("MAIL {who.name}@example.com"))
    is_asked = sent.any(it => it.body.contains("You've been asked"))
    is_released = sent.any(it => it.body.contains("no longer needed"))
    if is_asked { expect now.pairing.asked_id() == id }
    if is_released { expect now.pairing.buddy_id() != id }
    if now.pairing.asked_id() == id and has_changed { expect is_asked }
    if known.pairing.buddy_id() == id and now.pairing.buddy_id() != id { expect is_released }
  }

  to_maya = since.outgoing_calls("MAIL maya@example.com")
  expect to_maya.all(it => (it.body == no_buddy_mail) == not has_buddy(now))
  if @has_lost_buddy or (now.pairing is :accepted(_) and has_changed) {
    expect not to_maya.is_empty()
  }

  is_admin_told = not since.outgoing_calls("MAIL admin@example.com").is_empty()
  to_cy = since.outgoing_calls("MAIL cy@example.com")
  is_cy_told = to_cy.any(it => not it.body.contains("days have changed"))
  if to_cy.any(it => it.body.contains("days have changed")) {
    expect not has_buddy(now) and @is_cy_coordinator()
  }

  if is_admin_told { expect now.pairing is :open }
  if is_cy_told { expect now.pairing is :open and @is_cy_coordinator() }
  if @has_been_declined { expect is_admin_told or is_cy_told }
}

fn LateMail.apply(edit self, step: Step, edit known: Progress) {
  now = @progress()
  first_day = time.days_between(march(1), now.start) + 1
  match step {
    :ask(who) => {
      asker = if @is_cy_coordinator() { @cy.client } else { @admin }
      ranked = asker.send(Server.picking.candidates(@maya))
      chosen = ranked.first_where(it => it.name == who.name) else panic("both are available")
      asker.send(Server.picking.ask(@maya, Seen.of(now.pairing), Seen.of(chosen.offer)))
    }
    :accept | :decline => {
      asked = @buddies.first_where(it => it.id == now.pairing.buddy_id()) else return
      asked.client.send(
        if step is :accept { accepting(asked, @maya) } else { declining(asked, @maya) }
      )

      // Nobody is mailed about what they did themselves.
      if step is :decline and known.pairing.buddy_id() == asked.id { known.pairing = :open }
    }
    :release => @admin.send(Server.picking.release(@maya, Seen.of(now.pairing)))
    :move_start => move_start(@admin, @maya, first_day + 1)
    :put_off => move_start(@admin, @maya, first_day + 28)
    :buddy_leaves => {
      index = @buddies.find_where(it => it.id == now.pairing.buddy_id()) else return
      id = copy @buddies[index].id
      for is_gone in [true, false] { @admin.send(Server.people.set_disabled(id, is_gone)) }
      @admin.send(Server.pool.approve(id))
      @buddies[index].client = signed_in(Buddy.all[index].name)

      // Nobody is mailed while their account is disabled.
      if known.pairing.buddy_id() == id { known.pairing = :open }
    }
    :remove_and_add => {
      remove_hire(@admin, @maya)
      _ = add_hire(@admin, "Maya", first_day)
    }
    :set_coordinator(is_on) =>
      @admin.send(Server.people.set_role(@cy.id, if is_on { :coordinator } else { :member }))
    :let_mail_through => {
      @check_mail_since(known)
      known = now
    }
  }
}
