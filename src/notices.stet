// Emails people when a pairing or a booking changes, since few of them will open the app every day.
// This queues and sends the mail. buddy_news.stet and cover_news.stet say who is told what.
import error
import json { Json }
import smtp
import time { Date }
import server/jobs
import server/mail
import server/members { Member }
import server/saved_state { Tx }
import ./buddy_news { BuddyNews }
import ./cover_news { CoverNews }
import ./earlier_notices { NoticeV1 }
import ./mail_settings { Mailer }
import ./names
import ./office
import ./state { State, database }

// News of a buddy has the tenth day, in case the new hire has been removed when it's sent.
pub type Topic = buddy(BuddyNews, tenth_day: Date?) | cover(CoverNews, day: Date)

pub Topic is Json { is_saved = true }

// `by_id` is whoever made the change. Only mail that an earlier release queued can lack that, the
// new hire's id or the tenth day.
data Notice {
  to_id: Text,
  topic: Topic,
  hire_name: Text,
  hire_id: Text? = none,
  by_id: Text? = none,
}

Notice is Json {
  is_saved = true
  version = 2

  fn upgrade(take old: NoticeV1) -> Notice {
    NoticeV1 { to_id, hire_name, hire_id, by_id, news, tenth_day } = take old
    Notice { to_id, topic: news.upgraded(tenth_day), hire_name, hire_id, by_id }
  }
}

data Notices {}

Notices is jobs.Queue {
  name = "notices"
  Value = Notice
}

// This is part of every change, so no mutation can forget to tell someone.
pub fn queue(before: State, after: State, edit tx: Tx) {
  _ = after.all_hire_changes(before, (id, was, now) => {
    previous = was else return true
    was_over = previous.span(before.closed).last < office.today(before, tx.now)
    if now is none and was_over { return true }
    has_new_days = now?.days(after.closed) != previous.days(before.closed)
    for (to_id, news) in buddy_news.who_to_tell(id, previous, now, was_over, has_new_days) {
      tenth_day = (now?.span(after.closed) else previous.span(before.closed)).last
      (topic, hire_name) = (Topic.buddy(news, tenth_day), before.contact(id).name)
      add(edit tx, Notice { to_id, topic, hire_name, hire_id: id, by_id: tx.user_id })
    }

    true
  })

  _ = after.arrangements.all_changes(before.arrangements, ((id, day), was, now) => {
    if day < office.today(before, tx.now) { return true }
    for (to_id, news) in cover_news.who_to_tell(after, id, day, was, now) {
      (topic, hire_name) = (Topic.cover(news, day), before.contact(id).name)
      add(edit tx, Notice { to_id, topic, hire_name, hire_id: id, by_id: tx.user_id })
    }

    true
  })
}

// If the coordinator who asked is no longer one, this tells all of the others.
fn add(edit tx: Tx, notice: Notice) {
  if notice.for_others(tx.members.get(notice.to_id)) is some(topic) {
    for member in tx.members.list().items.filter(it => may_hear(it, topic)) {
      add_unless_own(edit tx, Notice { ..notice, to_id: member.id, topic })
    }
  } else {
    add_unless_own(edit tx, notice)
  }
}

fn add_unless_own(edit tx: Tx, notice: Notice) {
  if notice.to_id != notice.by_id { Notices {}.add(edit tx, notice.to_id, notice) }
}

// A mail can be days late, and can be overtaken by a later one. So each try asks this again.
fn Notice.is_still_true(self, db: State, now: Moment) -> Bool {
  // Nothing about a new hire's buddy is true after their tenth day.
  claim if result
      and @topic is :buddy(_, _)
      and @hire_id is some(id)
      and db.hires.row(id) is some(hire)
      and office.today(db, now) returns date {
    date <= hire.details.plan.days(db.closed)[9]
  }

  hire_id = @hire_id else return true
  today = office.today(db, now)
  match @topic {
    :buddy(news, tenth_day) => news.is_still_true(db, @to_id, hire_id, tenth_day, today)
    :cover(news, day) => news.is_still_true(db, @to_id, hire_id, day, today)
  }
}

fn may_hear(member: Member, topic: Topic) -> Bool {
  least_role = match topic {
    :buddy(news, _) => news.least_role()
    :cover(news, _) => news.least_role()
  }

  not member.disabled and member.role >= least_role.rank()
}

// What the other coordinators are told, if this is for one who has gone.
fn Notice.for_others(self, recipient: Member?) -> Topic? {
  if recipient is some(member) and may_hear(member, @topic) { return none }
  match @topic {
    :buddy(news, tenth_day) => :buddy(try news.for_others(), tenth_day)
    :cover(news, day) => :cover(try news.for_others(), day)
  }
}

// Returns the subject, and the text that goes above the link.
fn Notice.wording(self) -> (Text, Text) {
  name = names.on_one_line(@hire_name)
  match @topic {
    :buddy(news, _) => news.wording(name)
    :cover(news, day) => news.wording(name, day)
  }
}

// Sends them until the server stops. account_mail logs what's wrong with the settings.
pub fn send_queued() {
  (mailer, site_url) = (mail_settings.mailer(), mail_settings.site_url()) catch _ { return }

  // Otherwise a slow mail that was true when it left could arrive after the one that corrects it.
  one_at_a_time = jobs.Options { max_concurrent_per_owner: 1 }
  Notices {}.run(
    database,
    :one_peer,
    job => {
      // The coordinator who asked may have gone while their mail was held up.
      recipient = database.members().get(job.value.to_id)
      if recipient is some(member) { send(mailer, site_url, member, job) }
      job.value.for_others(recipient) is not none
    },
    (_, tx, notice, is_for_others) => if is_for_others { add(edit tx, notice) },
    options: one_at_a_time,
  )
}

fn send(mailer: Mailer, site_url: Href, member: Member, job: jobs.Job<Notice>) {
  claim before mail.try_send_smtp { last Notice.is_still_true returned true }

  notice = job.value
  if not may_hear(member, notice.topic) { return }
  if not notice.is_still_true(database.state(), Clock.now()) { return }

  address =
    smtp.Address.parse_international(member.name) else fail jobs.give_up(error.other("bad address"))
  (subject, text) = notice.wording()
  message = smtp.Mail {
    sender: smtp.Mailbox { name: "There on Day One", address: mailer.sender },
    to: [smtp.Mailbox { name: "", address }],
    subject,
    text: "{text}\n\n{site_url}\n",
  }

  jobs.require_sent(mail.try_send_smtp(mailer.relay, job.idempotency_key, message))
}
