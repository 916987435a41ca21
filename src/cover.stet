// The days on which a volunteer is the suggested stand-in, so that they aren't taken by surprise.
import calls
import time { Date }
import server/backend { Now, Tx, User }
import ./access
import ./office
import ./saved_facts { has_passed_on, may_cover }
import ./state { State }

pub data Duty { day: Date, hire_name: Text }

// `passed` has the coming days on which they've said that they can't stand in.
pub data Cover { duties: List<Duty>, passed: List<Date> }

export query mine(user: User, db: State, now: Now) -> Cover {
  claim succeeds
    and every duty in result.duties { may_cover(db, user.id, duty.day, duty.hire_name) }
  claim if succeeds
      and office.today(db, now) returns date
      and access.stand_in_days(db, user, date) returns days {
    every day in days { result.duties.any(duty => (duty.day, duty.hire_name) == day) }
  }

  today = office.today(db, now)
  Cover {
    duties: access.stand_in_days(db, user, today)
      .sorted()
      .map(((day, hire_name)) => Duty { day, hire_name }),
    passed: access.own_passes(db, user).filter(day => today <= day).sorted(),
  }
}

// The next best stand-in is then suggested for that day.
export mutation pass(user: User, edit db: State, edit tx: Tx, day: Date) {
  claim if succeeds {
    every date: Date {
      has_passed_on(db, user.id, date) == (date == day or has_passed_on(old db, user.id, date))
    }
  }

  today = office.today(db, tx.now)
  if not access.stand_in_days(db, user, today).any(duty => duty.0 == day) {
    fail calls.invalid("You're no longer the stand-in on that day.")
  }

  var volunteer = access.own_volunteer(db, user)
  volunteer.passes.push(day)
  db.volunteers.put(user.id, volunteer)
}

export mutation undo_pass(user: User, edit db: State, day: Date) {
  claim if succeeds {
    every date: Date {
      has_passed_on(db, user.id, date) == (date != day and has_passed_on(old db, user.id, date))
    }
  }

  var volunteer = access.own_volunteer(db, user)
  volunteer.passes.retain(other => other != day)
  db.volunteers.put(user.id, volunteer)
}
