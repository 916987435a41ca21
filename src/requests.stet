// The new hires that a buddy has been asked to take, and their answers.
import calls { Seen }
import time { Date }
import server/backend { Now, Tx, User }
import ../share/span { Span }
import ./access
import ./availability { Presence }
import ./hires
import ./office
import ./roster
import ./state { Hire, State }

// What an answer is about.
pub data Terms { hire_id: Text, days: List<Date>, is_accepted: Bool }

// `email` is none until the buddy accepts. `busy_with` names the new hire who keeps them from it.
pub data Request {
  terms: Terms,
  name: Text,
  email: Text?,
  job: Text,
  note: Text,
  span: Span,
  presence: List<Presence>,
  busy_with: Text?,
  is_over: Bool,
}

fn terms_of(hire_id: Str, hire: Hire) -> Terms {
  Terms { hire_id, days: hire.days(), is_accepted: hire.pairing is :accepted(_) }
}

// The earliest start comes first.
export query mine(user: User, db: State, now: Now) -> List<Request> {
  today = office.today(db, now)
  var requests = List<Request>()
  for id, hire in access.hires_of_buddy(db, user) {
    (contact, terms) = (db.contact(id), terms_of(id, hire))
    requests.push(Request {
      terms,
      name: contact.name,
      email: if terms.is_accepted { contact.email } else { none },
      job: hire.details.job,
      note: hire.details.note,
      span: hire.span(),
      presence: roster.one(db, user.id, id).presence(terms.days),
      busy_with: db.clash_name(user.id, id, hire.span()),
      is_over: hire.span().last < today,
    })
  }

  requests.sorted_by(request => request.span.first)
}

export mutation accept(_user: User, edit db: State, edit tx: Tx, seen: Seen<Terms>) {
  hire_id = seen.value.hire_id
  var hire = hire_to_answer(db, tx, seen)
  if db.clash_name(tx.user_id, hire_id, hire.span()) is some(name) {
    fail calls.invalid("You've accepted {name}, whose first ten days overlap these.")
  }

  hire.pairing = :accepted(tx.user_id)
  db.hires.put(hire_id, hire)
}

// Says no to a request, or steps down after accepting it.
export mutation decline(_user: User, edit db: State, edit tx: Tx, seen: Seen<Terms>) {
  var hire = hire_to_answer(db, tx, seen)
  hire.pairing = :open
  hire.declined_by.push(tx.user_id)
  db.hires.put(seen.value.hire_id, hire)
}

fn hire_to_answer(db: State, tx: Tx, seen: Seen<Terms>) -> Hire {
  hire_id = seen.value.hire_id
  hire = access.hire_of_buddy(db, tx, hire_id)
  seen.check_unchanged(terms_of(hire_id, hire))
  hires.check_not_over(hire.details.plan, office.today(db, tx.now))
  hire
}
