// Where each new hire stands, so that a coordinator can see who needs them.
import fields
import time { Date }
import extra/text_order
import server/backend { Now, Staff }
import ./access
import ./arrangements
import ./availability { Availability, Presence }
import ./office
import ./picking { Pairing }
import ./roster
import ./saved_facts { can_stand_in, has_booking, is_gap, is_in_office }
import ./state { Hire, State }

pub type Status =
  | needs_buddy
  | cannot_accept
  | away_on_day_one
  | asked
  | ready
  | under_way
  | finished

// A new hire's gaps from today on, how many are booked, and how many have nobody.
pub data GapCounts { coming: Int, booked: Int, nobody: Int }

// `buddy` and `presence` are empty until someone is asked. `would_miss_day_one` warns of a buddy
// who has yet to answer.
pub data Progress {
  key id: Text,
  name: Text,
  job: Text,
  start: Date,
  days_to_go: Int,
  status: Status,
  pairing: Pairing,
  buddy: Text,
  presence: List<Presence>,
  would_miss_day_one: Bool,
  gaps: GapCounts,
}

pub Progress is fields.Fields

// The earliest start comes first.
export query list(_staff: Staff, db: State, now: Now) -> List<Progress> {
  claim succeeds and every id: Text {
    result.any(shown => shown.id == id) == (db.hires.row(id) is not none)
  }

  claim succeeds and every shown in result { is_right_about_day_one(db, shown) }
  claim if succeeds and office.today(db, now) returns date {
    every shown in result { is_right_about_gaps(db, shown, date) }
  }

  (today, stand_ins) = (office.today(db, now), roster.stand_ins(db))
  everyone = db.hires.all().map(row => progress(db, stand_ins, row.key(), row.value(), today))
  prove every shown in everyone { is_right_about_day_one(db, shown) }
  prove every shown in everyone { is_right_about_gaps(db, shown, today) }
  everyone.sorted_by(it => (it.start, text_order.sort_key(it.name)))
}

export query one(staff: Staff, db: State, now: Now, id: Text) -> Progress {
  claim if succeeds { result.id == id and is_right_about_day_one(db, result) }
  claim if succeeds and office.today(db, now) returns date { is_right_about_gaps(db, result, date) }

  progress(db, roster.stand_ins(db), id, access.hire(db, staff, id), office.today(db, now))
}

// Until day one, a new hire whose buddy has accepted is ready if the buddy will be there, and is
// flagged if not. One whose buddy is kept on is waiting for an answer. Nobody else is called ready.
// A row is warned, until then, just if a buddy who is asked or kept on won't be there.
spec fn is_right_about_day_one(db: State, shown: Progress) -> Bool {
  opaque
  hire = db.hires.row(shown.id) else return false
  start = hire.details.plan.start
  is_warned = shown.days_to_go >= 0
    and hire.pairing is :asked(asked_id) | :kept_on(asked_id, _)
    and not is_in_office(db, asked_id, start)
  if shown.would_miss_day_one != is_warned { return false }
  if shown.days_to_go >= 0 and hire.pairing is :accepted(id) {
    shown.status == (if is_in_office(db, id, start) { :ready } else { :away_on_day_one })
  } else if shown.days_to_go >= 0 and hire.pairing is :kept_on(_, _) {
    shown.status is :asked
  } else {
    shown.status is not :ready
  }
}

spec fn is_right_about_gaps(db: State, shown: Progress, today: Date) -> Bool {
  opaque
  hire = db.hires.row(shown.id) else return false
  are_counts_of(db, shown.id, hire, today, shown.gaps)
}

spec fn are_counts_of(db: State, id: Text, hire: Hire, today: Date, counts: GapCounts) -> Bool {
  coming = hire.details.plan.days(db.closed).filter(day => today <= day and is_gap(db, hire, day))
  counts.coming == coming.size
    and counts.booked == coming.count(day => has_booking(db, id, day))
    and counts.nobody == coming.count(day => has_nobody(db, id, day))
}

spec fn has_nobody(db: State, hire_id: Text, day: Date) -> Bool {
  not has_booking(db, hire_id, day) and every id: Text { not can_stand_in(db, id, hire_id, day) }
}

fn progress(db: State, stand_ins: [Availability], id: Text, hire: Hire, today: Date) -> Progress {
  proved require roster.are_stand_ins(db, stand_ins)
  claim result.id == id
  claim if db.hires.row(id) == hire { is_right_about_day_one(db, result) }
  claim if db.hires.row(id) == hire { is_right_about_gaps(db, result, today) }

  buddy = hire.pairing.buddy_id().map(buddy_id => roster.schedule(db, buddy_id))
  start = hire.details.plan.start
  days_to_go = time.days_between(today, start)
  Progress {
    id,
    name: db.contact(id).name,
    job: hire.details.job,
    start,
    days_to_go,
    status: status(db, id, hire, today),
    pairing: hire.pairing,
    buddy: buddy?.name else "",
    presence: buddy?.presence(hire.days(db.closed)) else [],
    would_miss_day_one: days_to_go >= 0
      and hire.pairing.asked_id() is not none
      and buddy?.is_in(start) == false,
    gaps: count_gaps(db, stand_ins, id, hire, today),
  }
}

fn count_gaps(
  db: State,
  stand_ins: [Availability],
  id: Text,
  hire: Hire,
  today: Date,
) -> GapCounts {
  proved require roster.are_stand_ins(db, stand_ins)
  claim are_counts_of(db, id, hire, today, result)

  coming = roster.gaps_from(db, hire, today)
  booked = coming.count(day => arrangements.has_booking(db, id, day, today))
  nobody = coming.count(day => is_uncovered(db, stand_ins, id, day, today))
  proof count_same(
    coming,
    day => arrangements.has_booking(db, id, day, today),
    day => has_booking(db, id, day),
  )
  proof count_same(
    coming,
    day => is_uncovered(db, stand_ins, id, day, today),
    day => has_nobody(db, id, day),
  )
  GapCounts { coming: coming.size, booked, nobody }
}

// A gap has a suggestion whenever somebody can cover it, so this needn't work out who that is.
fn is_uncovered(db: State, stand_ins: [Availability], id: Text, day: Date, today: Date) -> Bool {
  claim if roster.are_stand_ins(db, stand_ins) { result == has_nobody(db, id, day) }

  not stand_ins.any(other => other.can_cover(id, day))
    and not arrangements.has_booking(db, id, day, today)
}

fn status(db: State, id: Str, hire: Hire, today: Date) -> Status {
  span = hire.span(db.closed)
  if span.last < today { return :finished }
  match hire.pairing {
    :open => :needs_buddy
    :asked(buddy_id) if db.clash(buddy_id, id, span) is not none => :cannot_accept
    :asked(_) | :kept_on(_, _) => :asked
    :accepted(_) if span.first < today => :under_way
    :accepted(buddy_id) if roster.schedule(db, buddy_id).is_in(span.first) => :ready
    :accepted(_) => :away_on_day_one
  }
}
