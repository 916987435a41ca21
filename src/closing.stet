// A coordinator closes the office on a day, or reopens it.
import calls
import time { Date }
import extra/text_order
import server/backend { Now, Staff, Tx }
import ../share/closed_days { ClosableDate, ClosedDays }
import ./cover
import ./hires
import ./office
import ./state { State }

// The closed days from today on, in date order.
export query coming(_staff: Staff, db: State, now: Now) -> List<Date> {
  claim succeeds and result.is_sorted()
  claim if succeeds and office.today(db, now) returns date {
    every day: Date { result.has(day) == (date <= day and db.closed.has(day)) }
  }

  today = office.today(db, now)
  db.closed.days[db.closed.days.partition_point(day => day < today)..]
}

// For previewing a plan. This has the past days too, since a new hire may have started already.
export query all(_staff: Staff, db: State) -> ClosedDays { db.closed }

export mutation close(_staff: Staff, edit db: State, edit tx: Tx, day: ClosableDate) {
  claim if office.today(old db, old tx.now) returns date {
    succeeds
      == (date <= day and every id: Text { (old db).hires.row(id)?.details.plan.start != day })
  }

  claim if succeeds {
    every date: Date {
      db.closed.has(date) == (date == day or (old db).closed.has(date))
    }
  }

  claim if succeeds and office.today(old db, old tx.now) returns date {
    hires.have_followed(old db, db, date)
  }

  // Closing a day twice changes nothing.
  claim if (old db).closed.has(day) { identical(db, old db) }

  today = office.today(db, tx.now)
  cover.check_not_past(day, today)
  check_nobody_starts(db, day)
  if db.closed.has(day) { return }

  hires.follow_closed_days(edit db, db.closed.adding(day), today)
}

export mutation reopen(_staff: Staff, edit db: State, edit tx: Tx, day: Date) {
  claim if office.today(old db, old tx.now) returns date { succeeds == (date <= day) }
  claim if succeeds {
    every date: Date {
      db.closed.has(date) == (date != day and (old db).closed.has(date))
    }
  }

  claim if succeeds and office.today(old db, old tx.now) returns date {
    hires.have_followed(old db, db, date)
  }

  claim if not (old db).closed.has(day) { identical(db, old db) }

  today = office.today(db, tx.now)
  cover.check_not_past(day, today)
  if not db.closed.has(day) { return }

  hires.follow_closed_days(edit db, db.closed.without(day), today)
}

fn check_nobody_starts(db: State, day: Date) {
  claim succeeds == every id: Text { db.hires.row(id)?.details.plan.start != day }

  ids = db.hires.all().keys().filter(id => db.hires.get(id)?.details.plan.start == day)
  if ids.is_empty() { return }

  names = ids.map(id => db.contact(id).name).sorted_by(name => text_order.sort_key(name))
  fail calls.invalid("That's day one for {names.join(", ")}. Move their start date first.")
}
