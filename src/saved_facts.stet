// What the saved rows mean, in the words of NOTES.md. The claims about replies are written in these
// terms. None of this is built, and it mustn't call the matching code, or a slip would change both.
import time { Date }
import ../share/closed_days { ClosedDays }
import ../share/plan { Plan }
import ../share/weekdays { weekday_of }
import ./availability { Presence }
import ./state { Hire, State }

// It's one of their usual days, they haven't taken it off, and they've started at the company.
pub spec fn is_in_office(db: State, id: Text, day: Date) -> Bool {
  volunteer = db.volunteers.row(id) else return false
  if db.hires.row(id) is some(own) and day < own.details.plan.start { return false }
  volunteer.profile.weekdays.has(weekday_of(day))
    and every absence in volunteer.absences { day < absence.span.first or absence.span.last < day }
}

// They're an approved volunteer who isn't on a break.
pub spec fn is_available(db: State, id: Text) -> Bool {
  volunteer = db.volunteers.row(id) else return false
  db.approvals.row(id) is not none and not volunteer.profile.is_paused
}

// They're available, and aren't this new hire.
pub spec fn is_available_for(db: State, id: Text, hire_id: Text) -> Bool {
  is_available(db, id) and id != hire_id
}

pub spec fn has_passed_on(db: State, id: Text, day: Date) -> Bool {
  db.volunteers.row(id) is some(volunteer) and volunteer.passes.has(day)
}

// Whoever has accepted, or is kept on.
pub spec fn buddy_of(hire: Hire) -> Text? {
  match hire.pairing {
    :accepted(id) | :kept_on(id, _) => id
    :open | :asked(_) => none
  }
}

// It's one of the new hire's ten days, and their buddy has accepted that very day.
pub spec fn is_accepted_day(db: State, hire: Hire, day: Date) -> Bool {
  hire.details.plan.days(db.closed).has(day)
    and (hire.pairing is :accepted(_) or (hire.pairing is :kept_on(_, days) and days.has(day)))
}

// The buddy has accepted this one of the ten days, and isn't in.
pub spec fn is_gap(db: State, hire: Hire, day: Date) -> Bool {
  buddy_id = buddy_of(hire) else return false
  is_accepted_day(db, hire, day) and not is_in_office(db, buddy_id, day)
}

// The same, for whichever new hire is saved under this id.
pub spec fn has_gap(db: State, hire_id: Text, day: Date) -> Bool {
  db.hires.row(hire_id) is some(hire) and is_gap(db, hire, day)
}

pub spec fn can_stand_in(db: State, id: Text, hire_id: Text, day: Date) -> Bool {
  is_available_for(db, id, hire_id) and is_in_office(db, id, day) and not has_passed_on(db, id, day)
}

// It's one of the new hire's ten days, and no buddy who has accepted it is in.
pub spec fn has_no_buddy_in(db: State, hire_id: Text, day: Date) -> Bool {
  hire = db.hires.row(hire_id) else return false
  hire.details.plan.days(db.closed).has(day)
    and not (buddy_of(hire) is some(id)
      and is_accepted_day(db, hire, day)
      and is_in_office(db, id, day))
}

// Whoever is saved as having confirmed this day for this new hire.
pub spec fn booked_id(db: State, hire_id: Text, day: Date) -> Text? {
  arranged = try db.arrangements.row((hire_id, day))
  if arranged.is_booked { arranged.stand_in_id } else { none }
}

// It's a gap, today or later, that they can cover, and they aren't booked for anyone else then.
pub spec fn may_ask_stand_in(db: State, id: Text, hire_id: Text, day: Date, today: Date) -> Bool {
  today <= day
    and has_gap(db, hire_id, day)
    and can_stand_in(db, id, hire_id, day)
    and every other_id: Text { other_id == hire_id or booked_id(db, other_id, day) != id }
}

// They confirmed this day for this new hire, who still has no buddy in. They're in the office on
// it, and haven't been disabled, which is all that takes an approval away.
pub spec fn is_booked(db: State, id: Text, hire_id: Text, day: Date) -> Bool {
  booked_id(db, hire_id, day) == id
    and has_no_buddy_in(db, hire_id, day)
    and is_in_office(db, id, day)
    and db.approvals.row(id) is not none
}

// Somebody is booked for this new hire on this day.
pub spec fn has_booking(db: State, hire_id: Text, day: Date) -> Bool {
  booked_id(db, hire_id, day) is some(id) and is_booked(db, id, hire_id, day)
}

// A request or a booking is saved for this day, and nothing has ended it.
pub spec fn is_in_force(db: State, hire_id: Text, day: Date, today: Date) -> Bool {
  arranged = db.arrangements.row((hire_id, day)) else return false
  if arranged.is_booked {
    is_booked(db, arranged.stand_in_id, hire_id, day)
  } else {
    may_ask_stand_in(db, arranged.stand_in_id, hire_id, day, today)
  }
}

// How many of the plan's ten days they're in the office.
pub spec fn shared_days(db: State, id: Text, plan: Plan) -> Int {
  plan.days(db.closed).count(day => is_in_office(db, id, day))
}

// Whether this lists the plan's ten days, and says truly of each whether they're in the office.
pub spec fn is_presence_of(db: State, id: Text, plan: Plan, presence: [Presence]) -> Bool {
  presence.map(told => told.day) == plan.days(db.closed)
    and every told in presence { told.is_in == is_in_office(db, id, told.day) }
}

// One has had their tenth day before the other starts.
pub spec fn are_apart(one: Plan, other: Plan, closed: ClosedDays) -> Bool {
  one.days(closed)[9] < other.start or other.days(closed)[9] < one.start
}

// They're the buddy of no other new hire whose first ten days overlap the plan's.
pub spec fn is_free(db: State, id: Text, hire_id: Text, plan: Plan) -> Bool {
  is_free_if_closed(db, db.closed, id, hire_id, plan)
}

// The same, if these were the closed days.
pub spec fn is_free_if_closed(
  db: State,
  closed: ClosedDays,
  id: Text,
  hire_id: Text,
  plan: Plan,
) -> Bool {
  every other_id: Text {
    if other_id != hire_id and db.hires.row(other_id) is some(other) and buddy_of(other) == id {
      are_apart(other.details.plan, plan, closed)
    }
  }
}
