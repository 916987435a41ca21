// Emails people when a pairing changes, since few of them will open the app every day.
import error
import json { Json }
import smtp
import server/jobs
import server/mail
import server/saved_state { Tx }
import ./mail_settings { Mailer }
import ./office
import ./roles { Role }
import ./state { Hire, State, database }

pub type News = asked | released | accepted | declined

pub News is Json { is_saved = true }

// `hire_id` is none in a notice that an earlier release queued.
data Notice { to_id: Text, news: News, hire_name: Text, hire_id: Text? = none }

Notice is Json { is_saved = true }

data Notices {}

Notices is jobs.Queue {
  name = "notices"
  Value = Notice
}

// This is part of every change, so no mutation can forget to tell someone.
pub fn queue(before: State, after: State, edit tx: Tx) {
  _ = after.hires.all_changes(before.hires, (id, was, now) => {
    previous = was else return true
    if now is none and previous.span().last < office.today(before, tx.now) { return true }
    for (to_id, news) in who_to_tell(id, previous, now) {
      if to_id == tx.user_id { continue }
      notice = Notice { to_id, news, hire_name: before.contact(id).name, hire_id: id }
      Notices {}.add(edit tx, to_id, notice)
    }

    true
  })
}

fn who_to_tell(hire_id: Text, was: Hire, now: Hire?) -> List<(Text, News)> {
  var told = List<(Text, News)>()
  pairing = now?.pairing else :open
  is_asked_again = pairing.asked_id() is not none and now?.days() != was.days()
  if pairing == was.pairing and not is_asked_again { return told }

  if was.pairing.buddy_id() is some(id) and pairing.buddy_id() != id { told.push((id, :released)) }
  match pairing {
    :asked(id) | :kept_on(id, _) => told.push((id, :asked))
    :accepted(_) => told.push((hire_id, :accepted))
    :open => if now is not none { told.push((was.asked_by, :declined)) }
  }

  told
}

// A mail can be days late, and can be overtaken by a later one. So each try asks this again.
fn Notice.is_still_true(self, db: State) -> Bool {
  hire_id = @hire_id else return true
  pairing = db.hires.get(hire_id)?.pairing else :open
  match @news {
    :asked => pairing.asked_id() == @to_id
    :released => pairing.buddy_id() != @to_id
    :accepted => pairing.committed_id() is not none
    :declined => pairing is :open and db.hires.has(hire_id)
  }
}

table least_role_for(news: News) -> Role {
  :declined                        => :coordinator
  :asked or :released or :accepted => :member
}

// Returns the subject, and the text that goes above the link.
fn Notice.wording(self) -> (Text, Text) {
  match @news {
    :asked => (
      "Can you be a buddy?",
      "You've been asked to be {@hire_name}'s buddy. Check the days, and answer here:",
    )
    :released => ("A change of plan", "You're no longer needed as {@hire_name}'s buddy. Thank you!")
    :accepted =>
      ("You have a buddy", "See who will be there on each of your first ten office days:")
    :declined => (
      "A new hire needs a buddy",
      "The person you asked won't be {@hire_name}'s buddy. Ask someone else here:",
    )
  }
}

// Sends them until the server stops. account_mail logs what's wrong with the settings.
pub fn send_queued() {
  (mailer, site_url) = (mail_settings.mailer(), mail_settings.site_url()) catch _ { return }

  // Otherwise a slow mail that was true when it left could arrive after the one that corrects it.
  one_at_a_time = jobs.Options { max_concurrent_per_owner: 1 }
  Notices {}.run_calls(
    database,
    :one_peer,
    job => send(mailer, site_url, job),
    options: one_at_a_time,
  )
}

fn send(mailer: Mailer, site_url: Href, job: jobs.Job<Notice>) {
  notice = job.value
  member = database.members().get(notice.to_id) else return
  if member.disabled or member.role < least_role_for(notice.news).rank() { return }
  if not notice.is_still_true(database.state()) { return }

  address =
    smtp.Address.parse_international(member.name) else fail jobs.give_up(error.other("bad address"))
  (subject, text) = notice.wording()
  message = smtp.Mail {
    sender: smtp.Mailbox { name: "There on Day One", address: mailer.sender },
    to: [smtp.Mailbox { name: "", address }],
    subject,
    text: "{text}\n\n{site_url}\n",
  }

  jobs.require_sent(mail.try_send_smtp(mailer.relay, job.idempotency_key, message))
}
