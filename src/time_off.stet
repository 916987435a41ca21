// A volunteer's own time off. This is the only place where its reasons are shown.
import calls
import time { Date }
import server/backend { Now, Tx, User }
import server/private_rows { Private }
import ../share/span { Span }
import ./access
import ./office
import ./saved_facts { is_in_office }
import ./state { Absence, Line, State }

pub type Reason = Line
pub data TimeOff { key id: Text, span: Span, reason: Text, is_over: Bool }

// Every ranking reads all of them, so one person can't be allowed to add them without end.
const max_absences = 200

export query list(user: User, db: State, now: Now) -> List<TimeOff> {
  today = office.today(db, now)
  access.own_absences(db, user).sorted_by(absence => absence.span.first).map(absence => TimeOff {
    id: absence.id,
    span: absence.span,
    reason: access.own_reason(db, user, absence.id) else panic("time off is saved with its reason"),
    is_over: absence.span.last < today,
  })
}

export mutation add(
  user: User,
  edit db: State,
  edit tx: Tx,
  first: Date,
  last: Date?,
  reason: Reason,
) {
  claim never uses access.own_reason
  claim if succeeds {
    access.own_absences(db, user).map(absence => absence.span)
      == access.own_absences(old db, user).map(absence => absence.span)
        + [Span { first, last: last else first }]
  }

  // The user is then away on each of those days, and their other days are as they were.
  claim if succeeds {
    every day: Date {
      is_in_office(db, user.id, day)
        == (is_in_office(old db, user.id, day) and (day < first or (last else first) < day))
    }
  }

  var volunteer = access.own_volunteer(db, user)
  span = Span { first, last: last else first }
  check_span(span, office.today(db, tx.now))
  if volunteer.absences.size >= max_absences {
    fail calls.invalid("Your list of time off is full. Remove some that's over.")
  }

  id = tx.new_id()
  volunteer.absences.push(Absence { id, span })
  db.volunteers.put(user.id, volunteer)
  db.reasons.insert(id, Private(user.id, reason))
}

fn check_span(span: Span, today: Date) {
  if span.last < span.first {
    fail calls.invalid("The last day can't be before the first.", field: "last")
  }

  if span.last < today {
    fail calls.invalid("That time has already passed.", field: "first")
  }
}

// Time off is never edited, so its id says all that the user saw.
export mutation remove(user: User, edit db: State, id: Text) {
  claim never uses access.own_reason
  claim if succeeds {
    access.own_absences(db, user)
      == access.own_absences(old db, user).filter(absence => absence.id != id)
  }

  if not access.owns_reason(db, user, id) {
    fail calls.not_found("That time off has already been removed.")
  }

  var volunteer = access.own_volunteer(db, user)
  volunteer.absences.retain(absence => absence.id != id)
  db.volunteers.put(user.id, volunteer)
  db.reasons.remove(id)
}
