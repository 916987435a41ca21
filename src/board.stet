// Where each new hire stands, so that a coordinator can see who needs them.
import fields
import time { Date }
import extra/text_order
import server/backend { Now, Staff }
import ./access
import ./availability { Presence }
import ./office
import ./picking { Pairing }
import ./roster
import ./saved_facts { is_in_office }
import ./state { Hire, State }

pub type Status =
  | needs_buddy
  | cannot_accept
  | away_on_day_one
  | asked
  | ready
  | under_way
  | finished

// `buddy` and `presence` are empty until someone is asked.
pub data Progress {
  key id: Text,
  name: Text,
  job: Text,
  start: Date,
  days_to_go: Int,
  status: Status,
  pairing: Pairing,
  buddy: Text,
  presence: List<Presence>,
}

pub Progress is fields.Fields

// The earliest start comes first.
export query list(_staff: Staff, db: State, now: Now) -> List<Progress> {
  claim succeeds and every id: Text {
    result.any(shown => shown.id == id) == (db.hires.row(id) is not none)
  }

  claim succeeds and every shown in result { is_right_about_day_one(db, shown) }

  today = office.today(db, now)
  everyone = db.hires.all().map(row => progress(db, row.key(), row.value(), today))
  prove every shown in everyone { is_right_about_day_one(db, shown) }
  everyone.sorted_by(it => (it.start, text_order.sort_key(it.name)))
}

export query one(staff: Staff, db: State, now: Now, id: Text) -> Progress {
  claim if succeeds { result.id == id and is_right_about_day_one(db, result) }

  progress(db, id, access.hire(db, staff, id), office.today(db, now))
}

// Until day one, a new hire whose buddy has accepted is ready if the buddy will be there, and is
// flagged if not. One whose buddy is kept on is waiting for an answer. Nobody else is called ready.
spec fn is_right_about_day_one(db: State, shown: Progress) -> Bool {
  opaque
  hire = db.hires.row(shown.id) else return false
  start = hire.details.plan.start
  if shown.days_to_go >= 0 and hire.pairing is :accepted(id) {
    shown.status == (if is_in_office(db, id, start) { :ready } else { :away_on_day_one })
  } else if shown.days_to_go >= 0 and hire.pairing is :kept_on(_, _) {
    shown.status is :asked
  } else {
    shown.status is not :ready
  }
}

fn progress(db: State, id: Str, hire: Hire, today: Date) -> Progress {
  claim result.id == id
  claim if db.hires.row(id) == hire { is_right_about_day_one(db, result) }

  buddy = hire.pairing.buddy_id().map(buddy_id => roster.one(db, buddy_id, id))
  Progress {
    id,
    name: db.contact(id).name,
    job: hire.details.job,
    start: hire.details.plan.start,
    days_to_go: time.days_between(today, hire.details.plan.start),
    status: status(db, id, hire, today),
    pairing: hire.pairing,
    buddy: buddy?.name else "",
    presence: buddy?.presence(hire.days()) else [],
  }
}

fn status(db: State, id: Str, hire: Hire, today: Date) -> Status {
  span = hire.span()
  if span.last < today { return :finished }
  match hire.pairing {
    :open => :needs_buddy
    :asked(buddy_id) if db.clash(buddy_id, id, span) is not none => :cannot_accept
    :asked(_) | :kept_on(_, _) => :asked
    :accepted(_) if span.first < today => :under_way
    :accepted(buddy_id) if roster.one(db, buddy_id, id).is_in(span.first) => :ready
    :accepted(_) => :away_on_day_one
  }
}
