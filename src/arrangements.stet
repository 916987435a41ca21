// How long a stand-in's request or booking lasts.
import time { Date }
import ./office
import ./roster
import ./saved_facts { has_no_buddy_in, is_in_force }
import ./state { Arrangement, State }

// The request or the booking for this day, unless it has ended.
pub fn current(db: State, hire_id: Text, day: Date, today: Date) -> Arrangement? {
  claim result
    == (if is_in_force(db, hire_id, day, today) {
      db.arrangements.row((hire_id, day))
    } else {
      none
    })

  arranged = try db.arrangements.get((hire_id, day))
  id = arranged.stand_in_id
  holds = if arranged.is_booked {
    db.approvals.has(id) and roster.schedule(db, id).is_in(day) and lacks_buddy(db, hire_id, day)
  } else {
    may_ask_stand_in(db, id, hire_id, day, today)
  }

  if holds { arranged } else { none }
}

pub fn has_booking(db: State, hire_id: Text, day: Date, today: Date) -> Bool {
  claim result == saved_facts.has_booking(db, hire_id, day)

  current(db, hire_id, day, today)?.is_booked == true
}

// Whether it's one of the new hire's ten days, and no buddy who has accepted it is in.
pub fn lacks_buddy(db: State, hire_id: Str, day: Date) -> Bool {
  claim result == has_no_buddy_in(db, hire_id, day)

  hire = db.hires.get(hire_id) else return false
  if hire.has_accepted(day, db.closed) {
    roster.is_gap(db, hire, day)
  } else {
    hire.days(db.closed).has(day)
  }
}

// Whether it's a coming gap that the volunteer can cover, and they aren't booked for anyone else.
pub fn may_ask_stand_in(db: State, id: Text, hire_id: Str, day: Date, today: Date) -> Bool {
  claim result == saved_facts.may_ask_stand_in(db, id, hire_id, day, today)

  hire = db.hires.get(hire_id) else return false
  today <= day
    and roster.is_available_for(db, id, hire_id)
    and roster.schedule(db, id).can_cover(hire_id, day)
    and not db.is_booked_elsewhere(id, hire_id, day)
    and roster.is_gap(db, hire, day)
}

// This is part of every change, so that what has ended can't come back when the cause is undone.
pub fn remove_ended(before: State, edit after: State, now: Moment) {
  claim identical(after, State { ..old after, arrangements: after.arrangements })
  claim every key: (Text, Date) {
    after.arrangements.row(key) is none
      or after.arrangements.row(key) == (old after).arrangements.row(key)
  }

  // Nothing is removed that's still in force, so a pass or a break ends no booking.
  claim every key: (Text, Date) {
    if office.today(old after, now) returns date and is_in_force(old after, key.0, key.1, date) {
      after.arrangements.row(key) is not none
    }
  }

  keys = keys_at_risk(before, after)
  if keys.is_empty() { return }

  today = office.today(after, now)
  ended = keys.filter(key => current(after, key.0, key.1, today) is none)
  prove every key in ended { not is_in_force(after, key.0, key.1, today) }
  for key in ended {
    invariant every other: (Text, Date) {
      ended.has(other) or after.arrangements.row(other) == (old after).arrangements.row(other)
    }

    after.arrangements.remove(key)
  }
}

// Rows are kept for good, so a change only looks at those whose stand-in, new hire or buddy it
// touched. Closing or reopening a day touches every new hire.
fn keys_at_risk(before: State, after: State) -> List<(Text, Date)> {
  var keys = List<(Text, Date)>()
  for id in people_touched(before, after) {
    keys += after.arrangements.all_by(it => it.stand_in).under(id).keys()
    keys += after.arrangements.all().under(id).keys()
    for hire_id in after.hires.all_with_key(it => it.buddy, id).keys() {
      keys += after.arrangements.all().under(hire_id).keys()
    }
  }

  keys
}

fn people_touched(before: State, after: State) -> Set<Text> {
  var ids = Set<Text>()
  _ = after.all_hire_changes(before, (id, _, _) => note(edit ids, id))
  _ = after.volunteers.all_changes(before.volunteers, (id, _, _) => note(edit ids, id))
  _ = after.approvals.all_changes(before.approvals, (id, _, _) => note(edit ids, id))
  _ = after.arrangements.all_changes(before.arrangements, (_, _, now) => {
    note(edit ids, now?.stand_in_id else return true)
  })

  ids
}

// Returns true, so that `all_changes` goes on.
fn note(edit ids: Set<Text>, id: Str) -> Bool {
  _ = ids.add(id)
  true
}
