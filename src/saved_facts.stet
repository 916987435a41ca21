// What the saved rows mean, in the words of NOTES.md. The claims about replies are written in these
// terms. None of this is built, and it mustn't call the matching code, or a slip would change both.
import time { Date }
import ../share/plan { Plan }
import ../share/weekdays { weekday_of }
import ./availability { Presence }
import ./state { are_apart, buddy_of, Hire, State }

// It's one of their usual days, they haven't taken it off, and they've started at the company.
pub spec fn is_in_office(db: State, id: Text, day: Date) -> Bool {
  volunteer = db.volunteers.row(id) else return false
  if db.hires.row(id) is some(own) and day < own.details.plan.start { return false }
  volunteer.profile.weekdays.has(weekday_of(day))
    and every absence in volunteer.absences { day < absence.span.first or absence.span.last < day }
}

// They're an approved volunteer who isn't on a break.
pub spec fn is_active(db: State, id: Text) -> Bool {
  volunteer = db.volunteers.row(id) else return false
  db.approvals.row(id) is not none and not volunteer.profile.is_paused
}

pub spec fn is_available(db: State, id: Text, hire_id: Text) -> Bool {
  is_active(db, id) and id != hire_id
}

pub spec fn has_passed_on(db: State, id: Text, day: Date) -> Bool {
  db.volunteers.row(id) is some(volunteer) and volunteer.passes.has(day)
}

// It's one of the new hire's ten days, and their buddy has accepted that very day.
pub spec fn is_accepted_day(hire: Hire, day: Date) -> Bool {
  hire.details.plan.days().has(day)
    and (hire.pairing is :accepted(_) or (hire.pairing is :kept_on(_, days) and days.has(day)))
}

// The buddy has accepted this one of the ten days, and isn't in.
pub spec fn is_day_away(db: State, hire: Hire, day: Date) -> Bool {
  buddy_id = buddy_of(hire) else return false
  is_accepted_day(hire, day) and not is_in_office(db, buddy_id, day)
}

pub spec fn can_stand_in(db: State, id: Text, hire_id: Text, day: Date) -> Bool {
  is_available(db, id, hire_id) and is_in_office(db, id, day) and not has_passed_on(db, id, day)
}

// They can stand in for a new hire of this name, whose buddy is away on this one of the ten days.
pub spec fn may_cover(db: State, id: Text, day: Date, hire_name: Text) -> Bool {
  any hire_id: Text {
    db.hires.row(hire_id) is some(hire)
      and db.contacts.row(hire_id)?.name == hire_name
      and is_day_away(db, hire, day)
      and can_stand_in(db, id, hire_id, day)
  }
}

// How many of the plan's ten days they're in the office.
pub spec fn shared_days(db: State, id: Text, plan: Plan) -> Int {
  plan.days().count(day => is_in_office(db, id, day))
}

// Whether this lists the plan's ten days, and says truly of each whether they're in the office.
pub spec fn is_presence_of(db: State, id: Text, plan: Plan, presence: [Presence]) -> Bool {
  presence.map(told => told.day) == plan.days()
    and every told in presence { told.is_in == is_in_office(db, id, told.day) }
}

// They're the buddy of no other new hire whose first ten days overlap the plan's.
pub spec fn is_free(db: State, id: Text, hire_id: Text, plan: Plan) -> Bool {
  every other_id: Text {
    if other_id != hire_id and db.hires.row(other_id) is some(other) and buddy_of(other) == id {
      are_apart(other.details.plan, plan)
    }
  }
}
