// Who may see and do what. Every test of who the user is belongs here. An export that takes `Staff`
// is only for coordinators and admins, who may read every row but the reasons for time off.
import calls
import time { Date }
import server/backend { Staff, Tx, User }
import server/private_rows
import ./availability { Availability }
import ./roster
import ./saved_facts { can_stand_in, is_day_away, may_cover }
import ./state { Absence, Hire, Profile, State, Volunteer }

// ## Your own schedule

// This is none until the user has volunteered.
pub fn own_profile(db: State, user: User) -> Profile? { db.volunteers.get(user.id)?.profile }

pub fn own_volunteer(db: State, user: User) -> Volunteer {
  db.volunteers.get(user.id) else fail calls.invalid("Enter your office days first.")
}

pub fn own_absences(db: State, user: User) -> List<Absence> {
  db.volunteers.get(user.id)?.absences else []
}

pub fn own_passes(db: State, user: User) -> List<Date> {
  db.volunteers.get(user.id)?.passes else []
}

pub fn owns_reason(db: State, user: User, absence_id: Str) -> Bool {
  db.reasons.get(absence_id)?.owner == user.id
}

// No other function can look inside a reason, which main.stet claims.
pub fn own_reason(db: State, user: User, absence_id: Str) -> Text? {
  claim if result is not none { db.reasons.row(absence_id)?.owner == user.id }

  stored = try db.reasons.get(absence_id)
  Text(try stored.read(private_rows.read_as(user.id)))
}

// ## New hires

pub fn hire(db: State, _staff: Staff, id: Str) -> Hire {
  db.hires.get(id) else fail calls.not_found("That new hire has been removed.")
}

pub fn own_hire(db: State, user: User) -> Hire? { db.hires.get(user.id) }

// The new hires whom the user has been asked to take, or has accepted, by id.
pub fn hires_of_buddy(db: State, user: User) -> Map<Text, Hire> {
  claim every _, found in result { found.pairing.buddy_id() == user.id }
  claim every id, found in result { db.hires.row(id) == found }
  claim every id: Text {
    if db.hires.row(id)?.pairing.buddy_id() == user.id { result.has(id) }
  }

  db.hires.all_with_key(it => it.buddy, user.id).to_map()
}

// One of those, for the user that the change is made for.
pub fn hire_of_buddy(db: State, tx: Tx, id: Str) -> Hire {
  if db.hires.get(id) is some(found) and found.pairing.buddy_id() == tx.user_id { return found }
  fail calls.not_found("That request is no longer open.")
}

// A stand-in is only told the coming days that they're suggested for, and each new hire's name.
pub fn stand_in_days(db: State, user: User, today: Date) -> List<(Date, Text)> {
  claim every duty in result { today <= duty.0 and may_cover(db, user.id, duty.0, duty.1) }
  claim if roster.stand_ins(db) returns all {
    every id: Text { has_each_suggestion(db, all, user.id, id, today, result) }
  }

  var days = List<(Date, Text)>()
  if not db.approvals.has(user.id) { return days }
  everyone = roster.stand_ins(db)
  for row in db.hires.all() {
    invariant every duty in days { today <= duty.0 and may_cover(db, user.id, duty.0, duty.1) }
    invariant every done: Text {
      _rest.rows_left().has(done) or has_each_suggestion(db, everyone, user.id, done, today, days)
    }

    id = row.key()
    found = days_with(db, everyone, user.id, id, row.value(), today)
    days += found.map(day => (day, db.contact(id).name))
  }

  days
}

fn days_with(
  db: State,
  everyone: [Availability],
  user_id: Str,
  hire_id: Str,
  new_hire: Hire,
  today: Date,
) -> List<Date> {
  proved require roster.are_stand_ins(db, everyone)
  claim every day in result {
    today <= day and is_day_away(db, new_hire, day) and can_stand_in(db, user_id, hire_id, day)
  }

  claim if roster.gaps(db, everyone, hire_id, new_hire) returns gaps {
    every gap in gaps {
      if today <= gap.day and gap.stand_in_id == user_id { result.has(gap.day) }
    }
  }

  if new_hire.span().last < today { return [] }
  roster.gaps(db, everyone, hire_id, new_hire)
    .filter(gap => today <= gap.day and gap.stand_in_id == user_id)
    .map(gap => gap.day)
}

// Whether `told` has each coming day on which this new hire's calendar suggests the user.
spec fn has_each_suggestion(
  db: State,
  everyone: [Availability],
  user_id: Text,
  hire_id: Text,
  today: Date,
  told: [(Date, Text)],
) -> Bool {
  if db.hires.row(hire_id) is some(saved)
      and roster.gaps(db, everyone, hire_id, saved) returns gaps {
    every gap in gaps {
      if today <= gap.day and gap.stand_in_id == user_id { told.any(duty => duty.0 == gap.day) }
    }
  }
}
