// What becomes of a new hire's buddy when their ten days change, by an edit, a closing or a
// reopening. `db` and `hire` are always as they were before the change, so they give the old days.
// The new days come from `plan` and `closed`.
import time { Date }
import ../share/closed_days { ClosedDays }
import ../share/plan { Plan }
import ./roster
import ./saved_facts { buddy_of, is_available_for, is_free_if_closed }
import ./state { Hire, Pairing, State }

// The buddy agreed to other days, and may have someone else on the new ones. If the old days were
// over, this is a new request, and they may have left or gone on a break since.
pub fn asked_again(
  db: State,
  hire_id: Str,
  hire: Hire,
  plan: Plan,
  closed: ClosedDays,
  today: Date,
) -> Pairing {
  id = hire.pairing.buddy_id() else return :open
  is_still_theirs = today <= hire.span(db.closed).last and db.approvals.has(id)
  (accepted_days, days) = (hire.accepted_days(db.closed), plan.days(closed))
  if is_still_theirs
      and accepted_days.any(day => days.has(day))
      and db.clash_if_closed(closed, id, hire_id, plan.span(closed)) is none {
    return :kept_on(id, accepted_days)
  }

  if is_still_theirs or roster.is_available_for(db, id, hire_id) { :asked(id) } else { :open }
}

// The row that a new hire would have if these were the closed days.
pub fn asked_again_if_moved(
  db: State,
  hire_id: Text,
  hire: Hire,
  closed: ClosedDays,
  today: Date,
) -> Hire {
  claim if db.hires.row(hire_id) == hire { is_right_new_row(db, hire_id, closed, today, result) }

  if hire.days(closed) == hire.days(db.closed) { return hire }
  Hire { ..hire, pairing: asked_again(db, hire_id, hire, hire.details.plan, closed, today) }
}

// ## What the claims about new days mean

// The old days weren't over, a day that the buddy last accepted is among the new ten, and they're
// free for those. A buddy only loses their approval by leaving, which releases them.
pub spec fn is_to_be_kept_on(
  db: State,
  hire_id: Text,
  hire: Hire,
  plan: Plan,
  closed: ClosedDays,
  today: Date,
) -> Bool {
  buddy_id = buddy_of(hire) else return false
  old_days = hire.details.plan.days(db.closed)
  last_accepted = if hire.pairing is :kept_on(_, days) { days } else { old_days }
  today <= old_days[9]
    and last_accepted.any(day => plan.days(closed).has(day))
    and is_free_if_closed(db, closed, buddy_id, hire_id, plan)
    and db.approvals.row(buddy_id) is not none
}

// Whether `row` is what the new hire should have once these are the closed days. Only the pairing
// can change, and only if the ten days do. The buddy is then kept on exactly when the rule allows
// it, and otherwise asked again if they may be.
pub spec fn is_right_new_row(
  db: State,
  hire_id: Text,
  closed: ClosedDays,
  today: Date,
  row: Hire?,
) -> Bool {
  opaque
  was = db.hires.row(hire_id) else return row is none
  now = row else return false
  plan = was.details.plan
  if plan.days(closed) == plan.days(db.closed) { return now == was }
  buddy_id = was.pairing.buddy_id() else return now == was
  was_current = today <= plan.days(db.closed)[9] and db.approvals.row(buddy_id) is not none
  pairing: Pairing = if is_to_be_kept_on(db, hire_id, was, plan, closed, today) {
    :kept_on(buddy_id, was.accepted_days(db.closed))
  } else if was_current or is_available_for(db, buddy_id, hire_id) {
    :asked(buddy_id)
  } else {
    :open
  }

  now == Hire { ..was, pairing }
}
