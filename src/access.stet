// Who may see and do what. Every test of who the user is belongs here. An export that takes `Staff`
// is only for coordinators and admins, who may read every row but the reasons for time off.
import calls
import time { Date }
import server/backend { Staff, Tx, User }
import server/private_rows
import ./rota { Stage, StandIn }
import ./state { Absence, Arrangement, Hire, Profile, State, Volunteer }

// ## Your own schedule

// This is none until the user has volunteered.
pub fn own_profile(db: State, user: User) -> Profile? { db.volunteers.get(user.id)?.profile }

pub fn own_volunteer(db: State, user: User) -> Volunteer {
  db.volunteers.get(user.id) else fail calls.invalid("Enter your office days first.")
}

pub fn own_absences(db: State, user: User) -> List<Absence> {
  db.volunteers.get(user.id)?.absences else []
}

pub fn own_passes(db: State, user: User) -> List<Date> {
  db.volunteers.get(user.id)?.passes else []
}

pub fn owns_reason(db: State, user: User, absence_id: Str) -> Bool {
  db.reasons.get(absence_id)?.owner == user.id
}

// No other function can look inside a reason, which main.stet claims.
pub fn own_reason(db: State, user: User, absence_id: Str) -> Text? {
  claim if result is not none { db.reasons.row(absence_id)?.owner == user.id }

  stored = try db.reasons.get(absence_id)
  Text(try stored.read(private_rows.read_as(user.id)))
}

// ## New hires

pub fn hire(db: State, _staff: Staff, id: Str) -> Hire {
  db.hires.get(id) else fail calls.not_found("That new hire has been removed.")
}

pub fn own_hire(db: State, user: User) -> Hire? { db.hires.get(user.id) }

// The new hires whom the user has been asked to take, or has accepted, by id.
pub fn hires_of_buddy(db: State, user: User) -> Map<Text, Hire> {
  claim every _, found in result { found.pairing.buddy_id() == user.id }
  claim every id, found in result { db.hires.row(id) == found }
  claim every id: Text {
    if db.hires.row(id)?.pairing.buddy_id() == user.id { result.has(id) }
  }

  db.hires.all_with_key(it => it.buddy, user.id).to_map()
}

// One of those, for the user that the change is made for.
pub fn hire_of_buddy(db: State, tx: Tx, id: Str) -> Hire {
  if db.hires.get(id) is some(found) and found.pairing.buddy_id() == tx.user_id { return found }
  fail calls.not_found("That request is no longer open.")
}

// ## Standing in

pub data Duty { day: Date, hire_id: Text, hire_name: Text, stage: Stage }

// A stand-in is only told their own coming days, and each new hire's name.
pub fn stand_in_days(db: State, user: User, today: Date) -> List<Duty> {
  claim every duty in result { is_duty_of(db, user.id, today, duty) }
  claim every day: Date { is_told(db, user.id, today, day, result) }

  var duties = List<Duty>()
  if not db.approvals.has(user.id) { return duties }
  office_rota = rota.load(db, today)
  days = office_rota.coming_days()
  for done, day in days {
    invariant every duty in duties { is_duty_of(db, user.id, today, duty) }
    invariant every earlier in days[..done] { is_told(db, user.id, today, earlier, duties) }

    duties += duties_on(db, user.id, day, today, office_rota.on(db, day))
  }

  duties
}

fn duties_on(
  db: State,
  user_id: Text,
  day: Date,
  today: Date,
  all: Map<Text, StandIn>,
) -> List<Duty> {
  proved require today <= day
  proved require every id: Text { rota.is_right_stand_in(db, id, day, today, all.get(id)) }
  claim every duty in result { is_duty_of(db, user_id, today, duty) }
  claim every hire_id, chosen in all {
    chosen.id != user_id or result.any(duty => duty.day == day and duty.hire_id == hire_id)
  }

  hire_ids = all.keys().filter(id => all[id].id == user_id)
  hire_ids.map(id => Duty {
    day,
    hire_id: id,
    hire_name: db.contact(id).name,
    stage: all[id].stage,
  })
}

// Whether the rota has the user that the change is made for as this new hire's stand-in.
pub fn is_stand_in(db: State, tx: Tx, hire_id: Str, day: Date, today: Date) -> Bool {
  rota.load(db, today).on(db, day).get(hire_id)?.id == tx.user_id
}

pub fn owns_booking(db: State, tx: Tx, hire_id: Text, day: Date) -> Bool {
  db.arrangements.get((hire_id, day)) == Arrangement { stand_in_id: tx.user_id, is_booked: true }
}

// It's today or later, and they really are booked, asked or able to cover it, as its stage says.
pub spec fn is_duty_of(db: State, user_id: Text, today: Date, duty: Duty) -> Bool {
  told = StandIn { id: user_id, stage: duty.stage }
  today <= duty.day
    and db.contacts.row(duty.hire_id)?.name == duty.hire_name
    and rota.is_right_stand_in(db, duty.hire_id, duty.day, today, told)
}

// Whether `told` has each new hire whose calendar names the user as this coming day's stand-in.
pub spec fn is_told(db: State, user_id: Text, today: Date, day: Date, told: [Duty]) -> Bool {
  if today <= day and rota.load(db, today) returns loaded and loaded.on(db, day) returns all {
    every hire_id, chosen in all {
      chosen.id != user_id or told.any(duty => duty.day == day and duty.hire_id == hire_id)
    }
  }
}
