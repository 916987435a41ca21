// The new hires that a buddy has been asked to take, and their answers.
import calls { Seen }
import time { Date }
import server/backend { Now, Tx, User }
import ../share/span { Span }
import ./access
import ./availability { Presence }
import ./hires
import ./office
import ./roster
import ./saved_facts { buddy_of, is_free, is_presence_of }
import ./state { Hire, State }

// What an answer is about.
pub data Terms { hire_id: Text, days: List<Date>, is_accepted: Bool }

// `email` is none until the buddy first accepts. `busy_with` names the new hire who keeps them from
// it.
pub data Request {
  terms: Terms,
  is_kept_on: Bool,
  name: Text,
  email: Text?,
  job: Text,
  note: Text,
  span: Span,
  presence: List<Presence>,
  busy_with: Text?,
  is_over: Bool,
}

fn terms_of(db: State, hire_id: Str, hire: Hire) -> Terms {
  Terms { hire_id, days: hire.days(db.closed), is_accepted: hire.pairing is :accepted(_) }
}

// The earliest start comes first.
export query mine(user: User, db: State, now: Now) -> List<Request> {
  claim succeeds and every request in result { is_request_to(db, user.id, request) }
  claim succeeds and every id: Text {
    if db.hires.row(id) is some(hire)
        and (hire.pairing == :asked(user.id) or buddy_of(hire) == user.id) {
      result.any(request => request.terms.hire_id == id)
    }
  }

  today = office.today(db, now)
  requests =
    access.hires_of_buddy(db, user).map((id, hire) => request_for(db, user.id, id, hire, today))
  requests.sorted_by(request => request.span.first)
}

fn request_for(db: State, buddy_id: Str, hire_id: Str, hire: Hire, today: Date) -> Request {
  claim result.terms.hire_id == hire_id
  claim if db.hires.row(hire_id) == hire and hire.pairing.buddy_id() == buddy_id {
    is_request_to(db, buddy_id, result)
  }

  (contact, terms) = (db.contact(hire_id), terms_of(db, hire_id, hire))
  Request {
    terms,
    is_kept_on: hire.pairing is :kept_on(_, _),
    name: contact.name,
    email: if hire.pairing.committed_id() is not none { contact.email } else { none },
    job: hire.details.job,
    note: hire.details.note,
    span: hire.span(db.closed),
    presence: roster.schedule(db, buddy_id).presence(terms.days),
    busy_with: db.clash_name(buddy_id, hire_id, hire.span(db.closed)),
    is_over: hire.span(db.closed).last < today,
  }
}

// It's for this buddy, it's true to the saved rows, and it has no address until they've accepted.
spec fn is_request_to(db: State, buddy_id: Text, request: Request) -> Bool {
  terms = request.terms
  hire = db.hires.row(terms.hire_id) else return false
  plan = hire.details.plan
  (hire.pairing == :asked(buddy_id) or buddy_of(hire) == buddy_id)
    and terms.is_accepted == (hire.pairing is :accepted(_))
    and request.is_kept_on == (hire.pairing is :kept_on(_, _))
    and (terms.is_accepted or request.is_kept_on or request.email is none)
    and terms.days == plan.days(db.closed)
    and is_presence_of(db, buddy_id, plan, request.presence)
    and (request.busy_with is none) == is_free(db, buddy_id, terms.hire_id, plan)
}

export mutation accept(_user: User, edit db: State, edit tx: Tx, seen: Seen<Terms>) {
  // A buddy can accept if they were asked, have seen the days and are free, and not otherwise.
  claim if office.today(old db, old tx.now) returns today and not seen.value.is_accepted {
    succeeds == may_accept(old db, old tx.user_id, seen.value, today)
  }

  claim if succeeds {
    db.hires.row(seen.value.hire_id)?.pairing == :accepted(tx.user_id)
  }

  hire_id = seen.value.hire_id
  var hire = hire_to_answer(db, tx, seen)
  if db.clash_name(tx.user_id, hire_id, hire.span(db.closed)) is some(name) {
    fail calls.invalid("You've accepted {name}, whose first ten days overlap these.")
  }

  hire.pairing = :accepted(tx.user_id)
  db.hires.put(hire_id, hire)
}

// Says no to a request, or steps down after accepting it or being kept on.
export mutation decline(_user: User, edit db: State, edit tx: Tx, seen: Seen<Terms>) {
  claim if succeeds {
    db.hires.row(seen.value.hire_id) is some(saved)
      and saved.pairing == :open
      and saved.declined_by.has(tx.user_id)
  }

  var hire = hire_to_answer(db, tx, seen)
  hire.pairing = :open
  hire.declined_by.push(tx.user_id)
  db.hires.put(seen.value.hire_id, hire)
}

fn hire_to_answer(db: State, tx: Tx, seen: Seen<Terms>) -> Hire {
  hire_id = seen.value.hire_id
  hire = access.hire_of_buddy(db, tx, hire_id)
  seen.check_unchanged(terms_of(db, hire_id, hire))
  hires.check_not_over(db, hire.details.plan, office.today(db, tx.now))
  hire
}

spec fn may_accept(db: State, buddy_id: Text, seen: Terms, today: Date) -> Bool {
  hire = db.hires.row(seen.hire_id) else return false
  plan = hire.details.plan
  (hire.pairing == :asked(buddy_id) or (hire.pairing is :kept_on(id, _) and id == buddy_id))
    and seen.days == plan.days(db.closed)
    and today <= plan.days(db.closed)[9]
    and is_free(db, buddy_id, seen.hire_id, plan)
}
