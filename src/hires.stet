// Adding, changing and removing new hires.
import calls { Edit, Seen }
import time { Date }
import server/backend { After, Staff, Tx }
import ../share/closed_days { ClosedDays }
import ../share/plan { Plan }
import ./access
import ./account { UserName }
import ./account_mail
import ./names
import ./office
import ./people
import ./roster
import ./saved_facts { is_available, is_free }
import ./state { buddy_of, Hire, Pairing, State }

pub type Details = state.Details
pub data NewHire { id: Text, name: Text, email: Text, details: Details }

pub fn shown(db: State, id: Str, hire: Hire) -> NewHire {
  contact = db.contact(id)
  NewHire { id, name: contact.name, email: contact.email, details: hire.details }
}

export query one(staff: Staff, db: State, id: Text) -> NewHire {
  shown(db, id, access.hire(db, staff, id))
}

// Returns the new hire's id. They're invited by mail, unless they can sign in already.
export mutation add(
  _: Staff,
  name: UserName,
  email: Text,
  details: Details,
) -> After<Arrival, Text> {
  names.check_entered(name)
  account_mail.check_can_send()
  After(Arrival { name, email, details })
}

data Arrival { name: UserName, email: Text, details: Details }

Arrival is backend.Change {
  fn save(self, staff: Staff, edit db: State, edit tx: Tx) -> Text {
    check_start_is_open(db, @details.plan)
    check_not_over(db, @details.plan, office.today(db, tx.now))
    id = people.find_or_invite(staff, edit db, edit tx, @name, @email)
    if db.hires.has(id) {
      fail calls.invalid("{db.contact(id).name} is already a new hire.", field: "email")
    }

    db.hires.insert(id, Hire { details: @details })
    id
  }
}

export mutation update(
  staff: Staff,
  edit db: State,
  edit tx: Tx,
  id: Text,
  change: Edit<Details>,
) -> Details {
  // New days keep a buddy on exactly when the rule allows it.
  claim if succeeds
      and office.today(old db, old tx.now) returns date
      and (old db).hires.row(id) is some(was)
      and result.plan.days(db.closed) != was.details.plan.days(db.closed) {
    db.hires.row(id) is some(now)
      and buddy_of(now)
        == (if is_to_be_kept_on(old db, id, was, db.closed, result.plan, date) {
          buddy_of(was)
        } else {
          none
        })
  }

  var hire = access.hire(db, staff, id)
  details = change.over(hire.details)
  if details.plan.days(db.closed) != hire.days(db.closed) {
    today = office.today(db, tx.now)
    check_start_is_open(db, details.plan)
    check_not_over(db, details.plan, today)
    hire.pairing = asked_again(db, id, hire, db.closed, details.plan, today)
  }

  hire.details = details
  db.hires.put(id, hire)
  details
}

// Saves the closed days. Each buddy whose new hire gets other days is asked again, as after an
// edit.
pub fn follow_closed_days(edit db: State, closed: ClosedDays, today: Date) {
  claim identical(db, State { ..old db, closed, hires: db.hires })
  claim have_followed(old db, db, today)

  // It keeps the rules about buddies. Their proofs can't follow the loop, so they need it said.
  claim every id: Text {
    state.stays_apart(old db, db, id, (old db).hires.row(id), db.hires.row(id))
  }

  claim if (old db).has_no_overlap() { db.has_no_overlap() }
  claim every id: Text {
    every user_id: Text {
      state.is_agreed(old db, db, user_id, (old db).hires.row(id), db.hires.row(id))
    }
  }

  claim every id: Text {
    every now: Moment {
      if office.today(db, now) returns date and date == today {
        state.may_be_asked(old db, db, (old db).hires.row(id), db.hires.row(id), now)
      }
    }
  }

  was_closed = replace(edit db.closed, closed)
  unasked = copy db
  for row in unasked.hires.all() {
    invariant every id: Text {
      if _rest.rows_left().has(id) {
        db.hires.row(id) == unasked.hires.row(id)
      } else {
        has_followed(unasked, was_closed, id, db.hires.row(id), today)
      }
    }

    hire = followed(unasked, was_closed, row.key(), row.value(), today)
    if hire != row.value() { db.hires.put(row.key(), hire) }
  }
}

// The new hires who would lose their buddy if these were the closed days.
pub fn losing_buddy(db: State, closed: ClosedDays, today: Date) -> List<Text> {
  claim every id: Text { result.has(id) == would_lose_buddy(db, closed, id, today) }

  var unasked = copy db
  unasked.closed = closed
  db.hires.all().keys().filter(id => {
    hire = db.hires.get(id) else return false
    hire.pairing.committed_id() is not none
      and followed(unasked, db.closed, id, hire, today).pairing.committed_id() is none
  })
}

pub spec fn would_lose_buddy(db: State, closed: ClosedDays, id: Text, today: Date) -> Bool {
  hire = db.hires.row(id) else return false
  plan = hire.details.plan
  buddy_of(hire) is not none
    and plan.days(closed) != plan.days(db.closed)
    and not is_to_be_kept_on(State { ..db, closed }, id, hire, db.closed, plan, today)
}

fn followed(db: State, was_closed: ClosedDays, id: Text, hire: Hire, today: Date) -> Hire {
  claim if db.hires.row(id) == hire { has_followed(db, was_closed, id, result, today) }

  if hire.days(db.closed) == hire.days(was_closed) { return hire }
  Hire { ..hire, pairing: asked_again(db, id, hire, was_closed, hire.details.plan, today) }
}

pub spec fn have_followed(before: State, after: State, today: Date) -> Bool {
  unasked = State { ..before, closed: after.closed }
  every id: Text {
    has_followed(unasked, before.closed, id, after.hires.row(id), today)
  }
}

// `db` has the new closed days, and the old rows. Only the pairing can change, and only if the ten
// days do. The buddy is then kept on exactly when the rule allows it, and otherwise asked again if
// they may be.
spec fn has_followed(db: State, was_closed: ClosedDays, id: Text, row: Hire?, today: Date) -> Bool {
  opaque
  was = db.hires.row(id) else return row is none
  now = row else return false
  plan = was.details.plan
  if plan.days(db.closed) == plan.days(was_closed) { return now == was }
  buddy_id = was.pairing.buddy_id() else return now == was
  was_current = today <= plan.days(was_closed)[9] and db.approvals.row(buddy_id) is not none
  pairing: Pairing = if is_to_be_kept_on(db, id, was, was_closed, plan, today) {
    :kept_on(buddy_id, was.accepted_days(was_closed))
  } else if was_current or is_available(db, buddy_id, id) {
    :asked(buddy_id)
  } else {
    :open
  }

  now == Hire { ..was, pairing }
}

// The buddy agreed to other days, and may have someone else on the new ones. If the old days were
// over, this is a new request, and they may have left or gone on a break since. The old days
// come from `hire` and `was_closed`, and the new ones from `plan` and `db`.
fn asked_again(
  db: State,
  hire_id: Str,
  hire: Hire,
  was_closed: ClosedDays,
  plan: Plan,
  today: Date,
) -> Pairing {
  id = hire.pairing.buddy_id() else return :open
  is_still_theirs = today <= hire.span(was_closed).last and db.approvals.has(id)
  (accepted_days, days) = (hire.accepted_days(was_closed), plan.days(db.closed))
  if is_still_theirs
      and accepted_days.any(day => days.has(day))
      and db.clash(id, hire_id, plan.span(db.closed)) is none {
    return :kept_on(id, accepted_days)
  }

  if is_still_theirs or roster.is_candidate(db, id, hire_id) { :asked(id) } else { :open }
}

// The old days weren't over, a day that the buddy last accepted is among the new ten, and they're
// free for those. A buddy only loses their approval by leaving, which releases them.
spec fn is_to_be_kept_on(
  db: State,
  hire_id: Text,
  was: Hire,
  was_closed: ClosedDays,
  plan: Plan,
  today: Date,
) -> Bool {
  buddy_id = buddy_of(was) else return false
  last_accepted = if was.pairing is :kept_on(_, days) {
    days
  } else {
    was.details.plan.days(was_closed)
  }

  today <= was.details.plan.days(was_closed)[9]
    and last_accepted.any(day => plan.days(db.closed).has(day))
    and is_free(db, buddy_id, hire_id, plan)
    and db.approvals.row(buddy_id) is not none
}

// Their account stays.
export mutation remove(staff: Staff, edit db: State, seen: Seen<NewHire>) {
  id = seen.value.id
  hire = access.hire(db, staff, id)
  seen.check_unchanged(shown(db, id, hire))
  db.hires.remove(id)
}

fn check_start_is_open(db: State, plan: Plan) {
  if db.closed.has(plan.start) {
    fail calls.invalid("The office is closed on that start date. Choose another.")
  }
}

pub fn check_not_over(db: State, plan: Plan, today: Date) {
  if plan.span(db.closed).last < today {
    fail calls.invalid("Those ten office days have already passed.")
  }
}
