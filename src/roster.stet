// Reads from the saved rows what matching needs to know.
import ./availability { Availability }
import ./pool
import ./state { State }

// A volunteer's availability for one new hire, who is therefore not among their commitments.
pub fn one(db: State, buddy_id: Str, hire_id: Str) -> Availability {
  volunteer = db.volunteer(buddy_id)
  var buddy = Availability {
    id: buddy_id,
    name: db.contact(buddy_id).name,
    weekdays: volunteer.profile.weekdays,
    time_off: volunteer.absences.map(absence => absence.span),
  }

  for row in db.hires.all_with_key(it => it.buddy, buddy_id) {
    hire = row.value()
    if row.key() != hire_id and hire.pairing is :accepted(_) { buddy.commitments.push(hire.span()) }
  }

  buddy
}

// Everyone who could be this new hire's buddy or stand-in.
pub fn all(db: State, hire_id: Str) -> List<Availability> {
  ids = db.approvals.all().keys().filter(id => is_candidate(db, id, hire_id))
  ids.map(id => one(db, id, hire_id))
}

pub fn is_candidate(db: State, buddy_id: Str, hire_id: Str) -> Bool {
  volunteer = db.volunteers.get(buddy_id) else return false
  buddy_id != hire_id and pool.standing(db, buddy_id, volunteer.profile) is :available
}
