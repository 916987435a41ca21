// A coordinator closes the office on a day, or reopens it.
import calls
import time { Date }
import extra/text_order
import server/backend { Now, Staff, Tx }
import ../share/closed_days { ClosableDate, ClosedDays }
import ./hires
import ./office
import ./state { buddy_of, State }

// The closed days from today on, in date order.
export query coming(_staff: Staff, db: State, now: Now) -> List<Date> {
  claim succeeds and result.is_sorted()
  claim if succeeds and office.today(db, now) returns date {
    every day: Date { result.has(day) == (date <= day and db.closed.has(day)) }
  }

  today = office.today(db, now)
  db.closed.days[db.closed.days.partition_point(day => day < today)..]
}

// For previewing a plan. This has the past days too, since a new hire may have started already.
export query all(_staff: Staff, db: State) -> ClosedDays { db.closed }

pub data Named { id: Text, name: Text }

// The new hires who would lose their buddy if this day were closed, by name. It's refused if the
// day can't be closed.
export query losing_buddy(_staff: Staff, db: State, now: Now, day: ClosableDate) -> List<Named> {
  claim if office.today(db, now) returns date { succeeds == can_close(db, day, date) }
  claim if succeeds and office.today(db, now) returns date {
    every id: Text {
      result.any(it => it.id == id) == would_lose_buddy(db, day, id, date)
    }
  }

  claim if succeeds {
    every it in result { db.contacts.row(it.id)?.name == it.name }
  }

  today = office.today(db, now)
  office.check_not_past(day, today)
  check_nobody_starts(db, day)
  if db.closed.has(day) { return [] }

  ids = hires.losing_buddy(db, db.closed.adding(day), today)
  named = ids.map(id => Named { id, name: db.contact(id).name })
  named.sorted_by(it => text_order.sort_key(it.name))
}

// `named_ids` has the new hires who the coordinator was told would lose their buddy.
export mutation close(
  _staff: Staff,
  edit db: State,
  edit tx: Tx,
  day: ClosableDate,
  named_ids: List<Text>,
) {
  claim if office.today(old db, old tx.now) returns date {
    succeeds
      == (can_close(old db, day, date) and every id: Text {
        if would_lose_buddy(old db, day, id, date) { named_ids.has(id) }
      })
  }

  // Those who were said to lose their buddy do, and everyone else keeps theirs.
  claim if succeeds and office.today(old db, old tx.now) returns date {
    every id: Text {
      if (old db).hires.row(id) is some(was) {
        db.hires.row(id) is some(now)
          and buddy_of(now)
            == (if would_lose_buddy(old db, day, id, date) { none } else { buddy_of(was) })
      }
    }
  }

  claim if succeeds {
    every date: Date {
      db.closed.has(date) == (date == day or (old db).closed.has(date))
    }
  }

  claim if succeeds and office.today(old db, old tx.now) returns date {
    hires.have_followed(old db, db, date)
  }

  // Closing a day twice changes nothing.
  claim if (old db).closed.has(day) { identical(db, old db) }

  today = office.today(db, tx.now)
  office.check_not_past(day, today)
  check_nobody_starts(db, day)
  if db.closed.has(day) { return }

  closed = db.closed.adding(day)
  if hires.losing_buddy(db, closed, today).any(id => not named_ids.has(id)) {
    fail calls.invalid("Someone else would now lose their buddy. Try again, to see who.")
  }

  hires.follow_closed_days(edit db, closed, today)
}

spec fn can_close(db: State, day: Date, today: Date) -> Bool {
  today <= day and every id: Text { db.hires.row(id)?.details.plan.start != day }
}

spec fn would_lose_buddy(db: State, day: ClosableDate, id: Text, today: Date) -> Bool {
  not db.closed.has(day) and hires.would_lose_buddy(db, db.closed.adding(day), id, today)
}

export mutation reopen(_staff: Staff, edit db: State, edit tx: Tx, day: Date) {
  claim if office.today(old db, old tx.now) returns date { succeeds == (date <= day) }
  claim if succeeds {
    every date: Date {
      db.closed.has(date) == (date != day and (old db).closed.has(date))
    }
  }

  claim if succeeds and office.today(old db, old tx.now) returns date {
    hires.have_followed(old db, db, date)
  }

  claim if not (old db).closed.has(day) { identical(db, old db) }

  today = office.today(db, tx.now)
  office.check_not_past(day, today)
  if not db.closed.has(day) { return }

  hires.follow_closed_days(edit db, db.closed.without(day), today)
}

fn check_nobody_starts(db: State, day: Date) {
  claim succeeds == every id: Text { db.hires.row(id)?.details.plan.start != day }

  ids = db.hires.all().keys().filter(id => db.hires.get(id)?.details.plan.start == day)
  if ids.is_empty() { return }

  names = ids.map(id => db.contact(id).name).sorted_by(name => text_order.sort_key(name))
  fail calls.invalid("That's day one for {names.join(", ")}. Move their start date first.")
}
