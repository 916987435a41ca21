// Who may see and do what. Every test of who the user is belongs here. An export that takes `Staff`
// is only for coordinators and admins, who may read every row but the reasons for time off.
import calls
import time { Date }
import server/backend { Staff, Tx, User }
import server/private_rows
import ./rota
import ./saved_facts { may_cover }
import ./state { Absence, Hire, Profile, State, Volunteer }

// ## Your own schedule

// This is none until the user has volunteered.
pub fn own_profile(db: State, user: User) -> Profile? { db.volunteers.get(user.id)?.profile }

pub fn own_volunteer(db: State, user: User) -> Volunteer {
  db.volunteers.get(user.id) else fail calls.invalid("Enter your office days first.")
}

pub fn own_absences(db: State, user: User) -> List<Absence> {
  db.volunteers.get(user.id)?.absences else []
}

pub fn own_passes(db: State, user: User) -> List<Date> {
  db.volunteers.get(user.id)?.passes else []
}

pub fn owns_reason(db: State, user: User, absence_id: Str) -> Bool {
  db.reasons.get(absence_id)?.owner == user.id
}

// No other function can look inside a reason, which main.stet claims.
pub fn own_reason(db: State, user: User, absence_id: Str) -> Text? {
  claim if result is not none { db.reasons.row(absence_id)?.owner == user.id }

  stored = try db.reasons.get(absence_id)
  Text(try stored.read(private_rows.read_as(user.id)))
}

// ## New hires

pub fn hire(db: State, _staff: Staff, id: Str) -> Hire {
  db.hires.get(id) else fail calls.not_found("That new hire has been removed.")
}

pub fn own_hire(db: State, user: User) -> Hire? { db.hires.get(user.id) }

// The new hires whom the user has been asked to take, or has accepted, by id.
pub fn hires_of_buddy(db: State, user: User) -> Map<Text, Hire> {
  claim every _, found in result { found.pairing.buddy_id() == user.id }
  claim every id, found in result { db.hires.row(id) == found }
  claim every id: Text {
    if db.hires.row(id)?.pairing.buddy_id() == user.id { result.has(id) }
  }

  db.hires.all_with_key(it => it.buddy, user.id).to_map()
}

// One of those, for the user that the change is made for.
pub fn hire_of_buddy(db: State, tx: Tx, id: Str) -> Hire {
  if db.hires.get(id) is some(found) and found.pairing.buddy_id() == tx.user_id { return found }
  fail calls.not_found("That request is no longer open.")
}

// A stand-in is only told the coming days that they're suggested for, and each new hire's name.
pub fn stand_in_days(db: State, user: User, today: Date) -> List<(Date, Text)> {
  claim every duty in result { today <= duty.0 and may_cover(db, user.id, duty.0, duty.1) }
  claim every day: Date {
    if today <= day and rota.load(db) returns loaded and loaded.on(db, day) returns chosen {
      every _, id in chosen { id != user.id or result.any(duty => duty.0 == day) }
    }
  }

  var days = List<(Date, Text)>()
  if not db.approvals.has(user.id) { return days }
  office_rota = rota.load(db)
  for day in office_rota.days_from(today) {
    for hire_id, id in office_rota.on(db, day) {
      if id == user.id { days.push((day, db.contact(hire_id).name)) }
    }
  }

  days
}
