// The days on which a volunteer is suggested, asked or booked as a stand-in, and their answers.
import calls
import time { Date }
import server/backend { Now, Tx, User }
import ./access
import ./office
import ./rota
import ./saved_facts { booked_id, has_passed_on, is_booked, may_ask_stand_in }
import ./state { Arrangement, State }

pub type Duty = access.Duty
pub type Stage = rota.Stage

// `passed` has the coming days on which they've said that they can't stand in.
pub data Cover { duties: List<Duty>, passed: List<Date> }

export query mine(user: User, db: State, now: Now) -> Cover {
  claim succeeds
  claim if succeeds and office.today(db, now) returns date {
    (every duty in result.duties { access.is_duty_of(db, user.id, date, duty) })
      and every day: Date { access.is_told(db, user.id, date, day, result.duties) }
  }

  today = office.today(db, now)
  Cover {
    duties: access.stand_in_days(db, user, today).sorted_by(duty => (duty.day, duty.hire_name)),
    passed: access.own_passes(db, user).filter(day => today <= day).sorted(),
  }
}

// Books the user, if they're the one who is suggested or was asked.
export mutation confirm(_user: User, edit db: State, edit tx: Tx, hire_id: Text, day: Date) {
  claim if succeeds { is_booked(db, tx.user_id, hire_id, day) }

  // A new booking is for a coming gap that they can cover, and takes nobody else's away.
  claim if succeeds
      and office.today(old db, old tx.now) returns date
      and booked_id(old db, hire_id, day) != tx.user_id {
    may_ask_stand_in(old db, tx.user_id, hire_id, day, date)
      and every id: Text { not is_booked(old db, id, hire_id, day) }
  }

  today = office.today(db, tx.now)
  office.check_not_past(day, today)
  if db.is_booked_elsewhere(tx.user_id, hire_id, day) {
    fail calls.invalid("You're already booked for another new hire on that day.")
  }

  if not access.is_stand_in(db, tx, hire_id, day, today) {
    fail calls.invalid("You're no longer the stand-in on that day.")
  }

  db.arrangements.put((hire_id, day), Arrangement { stand_in_id: tx.user_id, is_booked: true })
}

// Ends the user's booking, and passes on its day.
export mutation withdraw(user: User, edit db: State, edit tx: Tx, hire_id: Text, day: Date) {
  claim if succeeds {
    booked_id(old db, hire_id, day) == tx.user_id
      and db.arrangements.row((hire_id, day)) is none
      and has_passed_on(db, user.id, day)
  }

  claim if succeeds and office.today(old db, old tx.now) returns date { date <= day }

  office.check_not_past(day, office.today(db, tx.now))
  if not access.owns_booking(db, tx, hire_id, day) {
    fail calls.invalid("You're no longer booked for that day.")
  }

  db.arrangements.remove((hire_id, day))
  save_pass(user, edit db, day)
}

// The next best stand-in is then suggested for that day. A booking stays.
export mutation pass(user: User, edit db: State, edit tx: Tx, day: Date) {
  claim if succeeds {
    every date: Date {
      has_passed_on(db, user.id, date) == (date == day or has_passed_on(old db, user.id, date))
    }
  }

  today = office.today(db, tx.now)
  if not access.stand_in_days(db, user, today).any(duty => duty.day == day) {
    fail calls.invalid("You're no longer the stand-in on that day.")
  }

  save_pass(user, edit db, day)
}

// Someone who is booked may have passed on that day already.
fn save_pass(user: User, edit db: State, day: Date) {
  var volunteer = access.own_volunteer(db, user)
  if not volunteer.passes.has(day) { volunteer.passes.push(day) }
  db.volunteers.put(user.id, volunteer)
}

export mutation undo_pass(user: User, edit db: State, day: Date) {
  claim if succeeds {
    every date: Date {
      has_passed_on(db, user.id, date) == (date != day and has_passed_on(old db, user.id, date))
    }
  }

  var volunteer = access.own_volunteer(db, user)
  volunteer.passes.retain(other => other != day)
  db.volunteers.put(user.id, volunteer)
}
