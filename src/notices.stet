// Emails people when a pairing or a booking changes, since few of them will open the app every day.
import error
import json { Json }
import smtp
import time { Date }
import server/jobs
import server/mail
import server/members { Member }
import server/saved_state { Tx }
import ./cover_news { CoverNews }
import ./mail_settings { Mailer }
import ./names
import ./office
import ./roles { Role }
import ./state { buddy_of, Hire, State, database }

// `declined` and `days_cost_buddy` are for the coordinator who asked, and their `_unheard` cases
// for the others in that one's place.
pub type News =
  | asked
  | released
  | accepted
  | buddy_lost
  | declined
  | declined_unheard
  | cover(CoverNews, Date)
  | days_cost_buddy
  | days_cost_buddy_unheard

pub News is Json { is_saved = true }

// `by_id` is whoever made the change. News of a buddy has the `tenth_day`, in case the new hire has
// been removed when it's sent. A notice that an earlier release queued may lack the last three.
data Notice {
  to_id: Text,
  news: News,
  hire_name: Text,
  hire_id: Text? = none,
  by_id: Text? = none,
  tenth_day: Date? = none,
}

Notice is Json { is_saved = true }

data Notices {}

Notices is jobs.Queue {
  name = "notices"
  Value = Notice
}

// This is part of every change, so no mutation can forget to tell someone.
pub fn queue(before: State, after: State, edit tx: Tx) {
  _ = after.all_hire_changes(before, (id, was, now) => {
    previous = was else return true
    was_over = previous.span(before.closed).last < office.today(before, tx.now)
    if now is none and was_over { return true }
    has_new_days = now?.days(after.closed) != previous.days(before.closed)
    for (to_id, news) in who_to_tell(id, previous, now, was_over, has_new_days) {
      hire_name = before.contact(id).name
      tenth_day = (now?.span(after.closed) else previous.span(before.closed)).last
      add(edit tx, Notice { to_id, news, hire_name, hire_id: id, by_id: tx.user_id, tenth_day })
    }

    true
  })

  _ = after.arrangements.all_changes(before.arrangements, ((id, day), was, now) => {
    if day < office.today(before, tx.now) { return true }
    for (to_id, about_day) in cover_news.who_to_tell(after, id, day, was, now) {
      (news, hire_name) = (News.cover(about_day, day), before.contact(id).name)
      add(edit tx, Notice { to_id, news, hire_name, hire_id: id, by_id: tx.user_id })
    }

    true
  })
}

// If the coordinator who asked is no longer one, this tells all of the others.
fn add(edit tx: Tx, notice: Notice) {
  if notice.for_the_others(tx.members.get(notice.to_id)) is some(news) {
    for member in tx.members.list().items.filter(it => may_hear(it, news)) {
      add_unless_own(edit tx, Notice { ..notice, to_id: member.id, news })
    }
  } else {
    add_unless_own(edit tx, notice)
  }
}

fn add_unless_own(edit tx: Tx, notice: Notice) {
  if notice.to_id != notice.by_id { Notices {}.add(edit tx, notice.to_id, notice) }
}

fn who_to_tell(
  hire_id: Text,
  was: Hire,
  now: Hire?,
  was_over: Bool,
  has_new_days: Bool,
) -> List<(Text, News)> {
  // When new days cost a new hire their buddy, the coordinator who asked is told.
  claim if has_new_days
      and not was_over
      and buddy_of(was) is not none
      and now is some(hire)
      and buddy_of(hire) is none {
    result.any(it => it.0 == was.asked_by and least_role_for(it.1) is :coordinator)
  }

  var told = List<(Text, News)>()
  pairing = now?.pairing else :open
  is_asked_again = pairing.asked_id() is not none and has_new_days
  if pairing == was.pairing and not is_asked_again { return told }

  if was.pairing.buddy_id() is some(id) and pairing.buddy_id() != id { told.push((id, :released)) }
  is_lost = was.pairing.committed_id() is not none and pairing.committed_id() is none
  if is_lost and now is not none and not was_over {
    told.push((hire_id, :buddy_lost))
    if has_new_days { told.push((was.asked_by, :days_cost_buddy)) }
  }

  match pairing {
    :asked(id) | :kept_on(id, _) => told.push((id, :asked))
    :accepted(_) => told.push((hire_id, :accepted))
    :open => if now is not none { told.push((was.asked_by, :declined)) }
  }

  told
}

// A mail can be days late, and can be overtaken by a later one. So each try asks this again.
fn Notice.is_still_true(self, db: State, now: Moment) -> Bool {
  // Nothing about a new hire's buddy is true after their tenth day.
  claim if result
      and @news is not :cover(_, _)
      and @hire_id is some(id)
      and db.hires.row(id) is some(hire)
      and office.today(db, now) returns date {
    date <= hire.details.plan.days(db.closed)[9]
  }

  hire_id = @hire_id else return true
  (current, today) = (db.hires.get(hire_id), office.today(db, now))
  tenth_day = if current is some(it) { some(it.span(db.closed).last) } else { @tenth_day }
  if @news is not :cover(_, _) and tenth_day is some(last) and last < today { return false }

  pairing = current?.pairing else :open
  match @news {
    :asked => pairing.asked_id() == @to_id
    :released => pairing.buddy_id() != @to_id
    :accepted => pairing.committed_id() is not none
    :buddy_lost | :days_cost_buddy | :days_cost_buddy_unheard =>
      pairing.committed_id() is none and db.hires.has(hire_id)
    :declined | :declined_unheard => pairing is :open and db.hires.has(hire_id)
    :cover(news, day) => news.is_still_true(db, @to_id, hire_id, day, today)
  }
}

table least_role_for(news: News) -> Role {
  :declined or :declined_unheard                              => :coordinator
  :days_cost_buddy or :days_cost_buddy_unheard                => :coordinator
  :cover(:uncovered | :uncovered_unheard, _)                  => :coordinator
  :asked or :released or :accepted or :buddy_lost             => :member
  :cover(:asked | :request_ended | :booking_ended | :lost, _) => :member
}

fn may_hear(member: Member, news: News) -> Bool {
  not member.disabled and member.role >= least_role_for(news).rank()
}

// What the other coordinators are told, if this is for one who has gone.
fn Notice.for_the_others(self, recipient: Member?) -> News? {
  if recipient is some(member) and may_hear(member, @news) { return none }
  match @news {
    :declined => :declined_unheard
    :days_cost_buddy => :days_cost_buddy_unheard
    :cover(:uncovered, day) => :cover(:uncovered_unheard, day)
    else => none
  }
}

// Returns the subject, and the text that goes above the link.
fn Notice.wording(self) -> (Text, Text) {
  name = names.on_one_line(@hire_name)
  match @news {
    :asked => (
      "Can you be a buddy?",
      "You've been asked to be {name}'s buddy. Check the days, and answer here:",
    )
    :released => ("A change of plan", "You're no longer needed as {name}'s buddy. Thank you!")
    :accepted =>
      ("You have a buddy", "See who will be there on each of your first ten office days:")
    :buddy_lost =>
      ("A change of plan", "You have no buddy for now. Once you have one, they'll appear here:")
    :declined_unheard => (
      "A new hire needs a buddy",
      "The person who was asked won't be {name}'s buddy. Ask someone else here:",
    )
    :declined => (
      "A new hire needs a buddy",
      "The person you asked won't be {name}'s buddy. Ask someone else here:",
    )
    :days_cost_buddy | :days_cost_buddy_unheard => (
      "A new hire needs a buddy",
      "{name} has no buddy for now, since their days have changed. See who can take them here:",
    )
    :cover(news, day) => news.wording(name, day)
  }
}

// Sends them until the server stops. account_mail logs what's wrong with the settings.
pub fn send_queued() {
  (mailer, site_url) = (mail_settings.mailer(), mail_settings.site_url()) catch _ { return }

  // Otherwise a slow mail that was true when it left could arrive after the one that corrects it.
  one_at_a_time = jobs.Options { max_concurrent_per_owner: 1 }
  Notices {}.run(
    database,
    :one_peer,
    job => {
      // The coordinator who asked may have gone while their mail was held up.
      recipient = database.members().get(job.value.to_id)
      if recipient is some(member) { send(mailer, site_url, member, job) }
      job.value.for_the_others(recipient) is not none
    },
    (_, tx, notice, is_unheard) => if is_unheard { add(edit tx, notice) },
    options: one_at_a_time,
  )
}

fn send(mailer: Mailer, site_url: Href, member: Member, job: jobs.Job<Notice>) {
  claim before mail.try_send_smtp { last Notice.is_still_true returned true }

  notice = job.value
  if not may_hear(member, notice.news) { return }
  if not notice.is_still_true(database.state(), Clock.now()) { return }

  address =
    smtp.Address.parse_international(member.name) else fail jobs.give_up(error.other("bad address"))
  (subject, text) = notice.wording()
  message = smtp.Mail {
    sender: smtp.Mailbox { name: "There on Day One", address: mailer.sender },
    to: [smtp.Mailbox { name: "", address }],
    subject,
    text: "{text}\n\n{site_url}\n",
  }

  jobs.require_sent(mail.try_send_smtp(mailer.relay, job.idempotency_key, message))
}
