// Reads from the saved rows what matching needs to know.
import time { Date }
import ../share/span { Span }
import ./availability { Availability }
import ./pool
import ./stand_in
import ./state { Hire, State }

// A volunteer's availability for one new hire, who is therefore not among their commitments.
pub fn one(db: State, buddy_id: Str, hire_id: Str) -> Availability {
  volunteer = db.volunteer(buddy_id)
  var buddy = Availability {
    id: buddy_id,
    name: db.contact(buddy_id).name,
    weekdays: volunteer.profile.weekdays,
    time_off: volunteer.absences.map(absence => absence.span),
    passes: volunteer.passes,
  }

  // A volunteer who is a new hire too isn't in the building before their own start.
  if db.hires.get(buddy_id) is some(own) and own.details.plan.start.plus_days(-1) is some(eve) {
    buddy.time_off.push(Span { first: time.date(Moment.epoch()), last: eve })
  }

  for row in db.hires.all_with_key(it => it.buddy, buddy_id) {
    hire = row.value()
    if row.key() != hire_id and hire.pairing is :accepted(_) { buddy.commitments.push(hire.span()) }
  }

  buddy
}

// Everyone who could be this new hire's buddy or stand-in.
pub fn all(db: State, hire_id: Str) -> List<Availability> {
  ids = db.approvals.all().keys().filter(id => is_candidate(db, id, hire_id))
  ids.map(id => one(db, id, hire_id))
}

pub fn is_candidate(db: State, buddy_id: Str, hire_id: Str) -> Bool {
  volunteer = db.volunteers.get(buddy_id) else return false
  buddy_id != hire_id and pool.standing(db, buddy_id, volunteer.profile) is :available
}

// A day on which the buddy is away.
pub data Gap { day: Date, stand_in_id: Text? }

// These aren't saved, so they follow everyone's schedules. There are none until a buddy accepts.
pub fn gaps(db: State, hire_id: Str, hire: Hire) -> List<Gap> {
  :accepted(buddy_id) = hire.pairing else return []
  buddy = one(db, buddy_id, hire_id)
  days_away = hire.days().filter(day => not buddy.is_in(day))
  everyone = all(db, hire_id)
  days_away.map(day => Gap { day, stand_in_id: stand_in.suggest(everyone, day, days_away)?.id })
}
