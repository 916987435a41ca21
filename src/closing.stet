// A coordinator closes the office on a day, or reopens it.
import calls
import time { Date }
import extra/text_order
import server/backend { Now, Staff, Tx }
import ../share/closed_days { ClosableDate, ClosedDays }
import ./kept_on { is_right_new_row, is_to_be_kept_on }
import ./office
import ./saved_facts { buddy_of }
import ./state { State }

// The closed days from today on, in date order.
export query coming(_staff: Staff, db: State, now: Now) -> List<Date> {
  claim succeeds and result.is_sorted()
  claim if succeeds and office.today(db, now) returns date {
    every day: Date { result.has(day) == (date <= day and db.closed.has(day)) }
  }

  today = office.today(db, now)
  db.closed.days[db.closed.days.partition_point(day => day < today)..]
}

// For previewing a plan. This has the past days too, since a new hire may have started already.
export query all(_staff: Staff, db: State) -> ClosedDays { db.closed }

pub data Named { id: Text, name: Text }

// The new hires who would lose their buddy if this day were closed, by name. It's refused if the
// day can't be closed.
export query losing_buddy(_staff: Staff, db: State, now: Now, day: ClosableDate) -> List<Named> {
  claim if office.today(db, now) returns date { succeeds == can_close(db, day, date) }
  claim if succeeds and office.today(db, now) returns date {
    every id: Text {
      result.any(it => it.id == id) == would_lose_buddy(db, day, id, date)
    }
  }

  claim if succeeds {
    every it in result { db.contacts.row(it.id)?.name == it.name }
  }

  today = office.today(db, now)
  office.check_not_past(day, today)
  check_nobody_starts(db, day)
  if db.closed.has(day) { return [] }

  named = ids_losing_buddy(db, day, today).map(id => Named { id, name: db.contact(id).name })
  named.sorted_by(it => text_order.sort_key(it.name))
}

// `named_ids` has the new hires who the coordinator was told would lose their buddy.
export mutation close(
  _staff: Staff,
  edit db: State,
  edit tx: Tx,
  day: ClosableDate,
  named_ids: List<Text>,
) {
  claim if office.today(old db, old tx.now) returns date {
    succeeds
      == (can_close(old db, day, date) and every id: Text {
        if would_lose_buddy(old db, day, id, date) { named_ids.has(id) }
      })
  }

  // Those who were said to lose their buddy do, and everyone else keeps theirs.
  claim if succeeds and office.today(old db, old tx.now) returns date {
    every id: Text {
      if (old db).hires.row(id) is some(was) {
        db.hires.row(id) is some(now)
          and buddy_of(now)
            == (if would_lose_buddy(old db, day, id, date) { none } else { buddy_of(was) })
      }
    }
  }

  claim if succeeds {
    every date: Date {
      db.closed.has(date) == (date == day or (old db).closed.has(date))
    }
  }

  claim if succeeds and office.today(old db, old tx.now) returns date {
    has_right_new_rows(old db, db, date)
  }

  // Closing a day twice changes nothing.
  claim if (old db).closed.has(day) { identical(db, old db) }

  today = office.today(db, tx.now)
  office.check_not_past(day, today)
  check_nobody_starts(db, day)
  if db.closed.has(day) { return }

  if ids_losing_buddy(db, day, today).any(id => not named_ids.has(id)) {
    fail calls.invalid("Someone else would now lose their buddy. Try again, to see who.")
  }

  save_closed_days(edit db, db.closed.adding(day), today)
}

export mutation reopen(_staff: Staff, edit db: State, edit tx: Tx, day: Date) {
  claim if office.today(old db, old tx.now) returns date { succeeds == (date <= day) }
  claim if succeeds {
    every date: Date {
      db.closed.has(date) == (date != day and (old db).closed.has(date))
    }
  }

  claim if succeeds and office.today(old db, old tx.now) returns date {
    has_right_new_rows(old db, db, date)
  }

  claim if not (old db).closed.has(day) { identical(db, old db) }

  today = office.today(db, tx.now)
  office.check_not_past(day, today)
  if not db.closed.has(day) { return }

  save_closed_days(edit db, db.closed.without(day), today)
}

// Saves the closed days. Each buddy whose new hire gets other days is asked again, as after an
// edit.
fn save_closed_days(edit db: State, closed: ClosedDays, today: Date) {
  claim identical(db, State { ..old db, closed, hires: db.hires })
  claim has_right_new_rows(old db, db, today)

  // It keeps the rules about buddies. Their proofs can't follow the loop, so they need it said.
  claim every id: Text {
    state.stays_apart(old db, db, id, (old db).hires.row(id), db.hires.row(id))
  }

  claim if (old db).has_no_overlap() { db.has_no_overlap() }
  claim every id: Text {
    every user_id: Text {
      state.is_agreed(old db, db, user_id, (old db).hires.row(id), db.hires.row(id))
    }
  }

  claim every id: Text {
    every now: Moment {
      if office.today(db, now) returns date and date == today {
        state.asks_only_available_buddy(old db, db, (old db).hires.row(id), db.hires.row(id), now)
      }
    }
  }

  before = copy db
  db.closed = closed
  for row in before.hires.all() {
    invariant every id: Text {
      if _rest.rows_left().has(id) {
        db.hires.row(id) == before.hires.row(id)
      } else {
        is_right_new_row(before, id, closed, today, db.hires.row(id))
      }
    }

    hire = kept_on.asked_again_if_moved(before, row.key(), row.value(), closed, today)
    if hire != row.value() { db.hires.put(row.key(), hire) }
  }
}

fn ids_losing_buddy(db: State, day: ClosableDate, today: Date) -> List<Text> {
  proved require not db.closed.has(day)
  claim every id: Text { result.has(id) == would_lose_buddy(db, day, id, today) }

  closed = db.closed.adding(day)
  db.hires.all().keys().filter(id => {
    hire = db.hires.get(id) else return false
    hire.pairing.committed_id() is not none
      and kept_on.asked_again_if_moved(db, id, hire, closed, today).pairing.committed_id() is none
  })
}

fn check_nobody_starts(db: State, day: Date) {
  claim succeeds == every id: Text { db.hires.row(id)?.details.plan.start != day }

  ids = db.hires.all().keys().filter(id => db.hires.get(id)?.details.plan.start == day)
  if ids.is_empty() { return }

  names = ids.map(id => db.contact(id).name).sorted_by(name => text_order.sort_key(name))
  fail calls.invalid("That's day one for {names.join(", ")}. Move their start date first.")
}

// ## What the claims about closing mean

spec fn can_close(db: State, day: Date, today: Date) -> Bool {
  today <= day and every id: Text { db.hires.row(id)?.details.plan.start != day }
}

// Closing the day would change the new hire's ten days, and their buddy wouldn't be kept on.
spec fn would_lose_buddy(db: State, day: ClosableDate, id: Text, today: Date) -> Bool {
  hire = db.hires.row(id) else return false
  (plan, closed) = (hire.details.plan, db.closed.adding(day))
  not db.closed.has(day)
    and buddy_of(hire) is not none
    and plan.days(closed) != plan.days(db.closed)
    and not is_to_be_kept_on(db, id, hire, plan, closed, today)
}

spec fn has_right_new_rows(before: State, after: State, today: Date) -> Bool {
  every id: Text {
    is_right_new_row(before, id, after.closed, today, after.hires.row(id))
  }
}
