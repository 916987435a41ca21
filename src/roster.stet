// Reads from the saved rows what matching needs to know.
import time { Date }
import ../share/span { Span }
import ./availability { Availability }
import ./pool
import ./saved_facts { has_passed_on, is_in_office }
import ./state { Hire, State }

// Whether this says what the saved rows do about a volunteer's name and days.
pub spec fn is_as_saved(db: State, buddy: Availability) -> Bool {
  db.contacts.row(buddy.id)?.name == buddy.name
    and every day: Date { buddy.is_in(day) == is_in_office(db, buddy.id, day) }
    and every day: Date { buddy.passes.has(day) == has_passed_on(db, buddy.id, day) }
}

// A volunteer's availability, without their commitments, which take far longer to read.
pub fn schedule(db: State, buddy_id: Str) -> Availability {
  claim result.id == buddy_id and is_as_saved(db, result)

  volunteer = db.volunteer(buddy_id)
  var buddy = Availability {
    id: buddy_id,
    name: db.contact(buddy_id).name,
    weekdays: volunteer.profile.weekdays,
    time_off: volunteer.absences.map(absence => absence.span),
    passes: volunteer.passes,
  }

  // A volunteer who is a new hire too isn't in the building before their own start.
  if db.hires.get(buddy_id) is some(own) and own.details.plan.start.plus_days(-1) is some(eve) {
    buddy.time_off.push(Span { first: Date { year: 0, month: 1, day: 1 }, last: eve })
  }

  buddy
}

// Only ranking and suggesting need the commitments. `hire_id` is a new hire to leave out of them.
fn schedule_with_commitments(db: State, buddy_id: Str, hire_id: Str?) -> Availability {
  claim result.id == buddy_id and is_as_saved(db, result)

  var buddy = schedule(db, buddy_id)
  for row in db.hires.all_with_key(it => it.buddy, buddy_id) {
    hire = row.value()
    if row.key() != hire_id and hire.pairing.committed_id() is not none {
      buddy.commitments.push(hire.span(db.closed))
    }
  }

  buddy
}

// Everyone who could be this new hire's buddy.
pub fn candidates(db: State, hire_id: Str) -> List<Availability> {
  claim every buddy in result {
    saved_facts.is_available_for(db, buddy.id, hire_id) and is_as_saved(db, buddy)
  }

  claim every id: Text {
    if saved_facts.is_available_for(db, id, hire_id) {
      any buddy in result { buddy.id == id }
    }
  }

  claim result.all_distinct(buddy => buddy.id)

  ids = db.approvals.all().keys().filter(id => is_available_for(db, id, hire_id))
  ids.map(id => schedule_with_commitments(db, id, hire_id))
}

// Everyone who could stand in. This reads every pairing, so call it once for all of the new hires.
pub fn stand_ins(db: State) -> List<Availability> {
  claim are_stand_ins(db, result)

  ids = db.approvals.all().keys().filter(id => is_available(db, id))
  ids.map(id => schedule_with_commitments(db, id, none))
}

pub spec fn are_stand_ins(db: State, everyone: [Availability]) -> Bool {
  everyone.all(buddy => saved_facts.is_available(db, buddy.id) and is_as_saved(db, buddy))
    and every id: Text {
      if saved_facts.is_available(db, id) {
        any buddy in everyone { buddy.id == id }
      }
    }
}

pub fn is_available_for(db: State, buddy_id: Str, hire_id: Str) -> Bool {
  claim result == saved_facts.is_available_for(db, buddy_id, hire_id)

  buddy_id != hire_id and is_available(db, buddy_id)
}

fn is_available(db: State, id: Str) -> Bool {
  volunteer = db.volunteers.get(id) else return false
  pool.standing(db, id, volunteer.profile) is :available
}

pub fn is_gap(db: State, hire: Hire, day: Date) -> Bool {
  claim result == saved_facts.is_gap(db, hire, day)

  buddy_id = hire.pairing.committed_id() else return false
  not schedule(db, buddy_id).is_in(day) and hire.has_accepted(day, db.closed)
}

// The gaps from `today` on. This reads the buddy's schedule once for them all.
pub fn gaps_from(db: State, hire: Hire, today: Date) -> List<Date> {
  claim result
    == hire.days(db.closed).filter(day => today <= day and saved_facts.is_gap(db, hire, day))

  buddy = schedule(db, hire.pairing.committed_id() else return [])
  accepted_days = hire.accepted_days(db.closed)
  hire.days(db.closed)
    .filter(day => today <= day and accepted_days.has(day) and not buddy.is_in(day))
}
