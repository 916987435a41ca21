// How long a stand-in's request or booking lasts.
import time { Date }
import ./roster
import ./saved_facts { could_be_asked, has_no_buddy_in, is_in_force }
import ./state { Arrangement, State }

// The request or the booking for this day, unless it has ended.
pub fn current(db: State, hire_id: Text, day: Date, today: Date) -> Arrangement? {
  claim result
    == (if is_in_force(db, hire_id, day, today) {
      db.arrangements.row((hire_id, day))
    } else {
      none
    })

  arranged = try db.arrangements.get((hire_id, day))
  id = arranged.stand_in_id
  holds = if arranged.is_booked {
    db.approvals.has(id) and roster.schedule(db, id).is_in(day) and lacks_buddy(db, hire_id, day)
  } else {
    may_ask(db, id, hire_id, day, today)
  }

  if holds { arranged } else { none }
}

// Whether it's one of the new hire's ten days, and no buddy who has accepted it is in.
pub fn lacks_buddy(db: State, hire_id: Str, day: Date) -> Bool {
  claim result == has_no_buddy_in(db, hire_id, day)

  hire = db.hires.get(hire_id) else return false
  if hire.has_accepted(day) { roster.is_gap(db, hire, day) } else { hire.days().has(day) }
}

// Whether it's a coming gap that the volunteer can cover, and they aren't booked for anyone else.
pub fn may_ask(db: State, id: Text, hire_id: Str, day: Date, today: Date) -> Bool {
  claim result == could_be_asked(db, id, hire_id, day, today)

  hire = db.hires.get(hire_id) else return false
  today <= day
    and roster.is_candidate(db, id, hire_id)
    and roster.schedule(db, id).can_cover(hire_id, day)
    and not db.is_booked_elsewhere(id, hire_id, day)
    and roster.is_gap(db, hire, day)
}
