// Where each new hire stands, so that a coordinator can see who needs them.
import fields
import time { Date }
import server/backend { Now, Staff }
import ./access
import ./availability { Presence }
import ./office
import ./picking { Pairing }
import ./roster
import ./state { Hire, State }

pub type Status =
  | needs_buddy
  | cannot_accept
  | away_on_day_one
  | asked
  | ready
  | under_way
  | finished

// `buddy` and `presence` are empty until someone is asked.
pub data Progress {
  key id: Text,
  name: Text,
  job: Text,
  start: Date,
  days_to_go: Int,
  status: Status,
  pairing: Pairing,
  buddy: Text,
  presence: List<Presence>,
}

pub Progress is fields.Fields

// The earliest start comes first.
export query list(_staff: Staff, db: State, now: Now) -> List<Progress> {
  today = office.today(db, now)
  everyone = db.hires.all().map(row => progress(db, row.key(), row.value(), today))
  everyone.sorted_by(it => (it.start, it.name))
}

export query one(staff: Staff, db: State, now: Now, id: Text) -> Progress {
  progress(db, id, access.hire(db, staff, id), office.today(db, now))
}

fn progress(db: State, id: Str, hire: Hire, today: Date) -> Progress {
  buddy = hire.pairing.buddy_id().map(buddy_id => roster.one(db, buddy_id, id))
  Progress {
    id,
    name: db.contact(id).name,
    job: hire.details.job,
    start: hire.details.plan.start,
    days_to_go: time.days_between(today, hire.details.plan.start),
    status: status(db, id, hire, today),
    pairing: hire.pairing,
    buddy: buddy?.name else "",
    presence: buddy?.presence(hire.days()) else [],
  }
}

fn status(db: State, id: Str, hire: Hire, today: Date) -> Status {
  span = hire.span()
  if span.last < today { return :finished }
  match hire.pairing {
    :open => :needs_buddy
    :asked(buddy_id) if db.clash(buddy_id, id, span) is not none => :cannot_accept
    :asked(_) => :asked
    :accepted(_) if span.first < today => :under_way
    :accepted(buddy_id) if roster.one(db, buddy_id, id).is_in(span.first) => :ready
    :accepted(_) => :away_on_day_one
  }
}
