// A new hire's calendar: who will be there on each of their first ten office days.
import calls
import time { Date }
import server/backend { Now, Staff, User }
import ../share/span { Span }
import ./access
import ./office
import ./roster
import ./rota
import ./saved_facts { booked_id, buddy_of, can_stand_in, is_accepted_day, is_booked, is_in_office }
import ./state { Hire, State }

pub data Colleague { name: Text, email: Text, team: Text, desk: Text, greeting: Text }

// A day is `unconfirmed` if the buddy is kept on and has yet to accept it. In the last three no
// buddy is in, and nothing tells time off from a usual day at home. A `stand_in` is only suggested,
// and one who is `booked` has confirmed.
pub type Company =
  | undecided
  | unconfirmed
  | buddy
  | stand_in(Colleague)
  | booked(Colleague)
  | nobody

pub data Day { date: Date, company: Company }

// `buddy` is none unless one has accepted or is kept on. `closed` has the days within `span` on
// which the office is closed.
pub data Calendar {
  today: Date,
  span: Span,
  note: Text,
  buddy: Colleague?,
  days: List<Day>,
  closed: List<Date>,
}

// Whether the user is a new hire whose tenth day hasn't passed.
export query is_starting(user: User, db: State, now: Now) -> Bool {
  access.own_hire(db, user) is some(hire) and office.today(db, now) <= hire.span(db.closed).last
}

export query mine(user: User, db: State, now: Now) -> Calendar {
  claim succeeds == (db.hires.row(user.id) is not none)
  claim if succeeds and db.hires.row(user.id) is some(saved) {
    is_calendar_of(db, user.id, saved, result)
  }

  hire =
    access.own_hire(db, user) else fail calls.not_found("You haven't been added as a new hire.")
  calendar_for(db, user.id, hire, now)
}

export query of_hire(staff: Staff, db: State, now: Now, id: Text) -> Calendar {
  claim succeeds == (db.hires.row(id) is not none)
  claim if succeeds and db.hires.row(id) is some(saved) { is_calendar_of(db, id, saved, result) }

  calendar_for(db, id, access.hire(db, staff, id), now)
}

fn calendar_for(db: State, hire_id: Str, hire: Hire, now: Moment) -> Calendar {
  proved require db.hires.row(hire_id) == hire
  claim is_calendar_of(db, hire_id, hire, result)

  // It names the stand-ins from the rota, who are the ones that `cover.mine` tells.
  claim every day in result.days {
    if rota.load(db, result.today) returns loaded
        and loaded.on(db, day.date) returns all
        and all.get(hire_id) is some(chosen) {
      day.company is :stand_in(shown) | :booked(shown) and describes(db, chosen.id, shown)
    }
  }

  today = office.today(db, now)
  office_rota = rota.load(db, today)
  buddy = hire.pairing.committed_id().map(id => colleague(db, id))
  days = hire.days(db.closed).map(date => Day {
    date,
    company: match office_rota.on(db, date).get(hire_id) {
      some(chosen) if chosen.stage is :booked => :booked(colleague(db, chosen.id))
      some(chosen) => :stand_in(colleague(db, chosen.id))
      none if buddy is none => :undecided
      none if not hire.has_accepted(date, db.closed) => :unconfirmed
      none => if roster.is_gap(db, hire, date) { :nobody } else { :buddy }
    },
  })

  prove every day in days { has_right_company(db, hire_id, hire, day) }
  span = hire.span(db.closed)
  closed = db.closed.within(span)
  prove has_right_closed_days(db, hire, closed)
  Calendar { today, span, note: hire.details.note, buddy, days, closed }
}

fn colleague(db: State, id: Str) -> Colleague {
  (contact, profile) = (db.contact(id), db.volunteer(id).profile)
  Colleague {
    name: contact.name,
    email: contact.email,
    team: profile.team,
    desk: profile.desk,
    greeting: profile.greeting,
  }
}

// ## What the claims about a calendar mean

// It has the new hire's ten days and the closed days between them, and only names a buddy who has
// accepted or is kept on.
spec fn is_calendar_of(db: State, hire_id: Text, hire: Hire, calendar: Calendar) -> Bool {
  has_right_buddy = match buddy_of(hire) {
    some(id) => calendar.buddy is some(shown) and describes(db, id, shown)
    none => calendar.buddy is none
  }

  has_right_buddy
    and has_right_closed_days(db, hire, calendar.closed)
    and calendar.days.map(day => day.date) == hire.details.plan.days(db.closed)
    and every day in calendar.days { has_right_company(db, hire_id, hire, day) }
}

spec fn has_right_closed_days(db: State, hire: Hire, shown: [Date]) -> Bool {
  opaque
  plan = hire.details.plan
  every day: Date {
    shown.has(day) == (db.closed.has(day) and plan.start <= day and day <= plan.days(db.closed)[9])
  }
}

// A booking is always shown, and nothing else is called one. Apart from that, a day that no buddy
// has accepted promises nobody.
spec fn has_right_company(db: State, hire_id: Text, hire: Hire, day: Day) -> Bool {
  if booked_id(db, hire_id, day.date) is some(id) and is_booked(db, id, hire_id, day.date) {
    return day.company is :booked(shown) and describes(db, id, shown)
  }

  buddy_id = buddy_of(hire) else return day.company is :undecided
  if not is_accepted_day(db, hire, day.date) { return day.company is :unconfirmed }
  if is_in_office(db, buddy_id, day.date) { return day.company is :buddy }
  match day.company {
    :undecided | :unconfirmed | :buddy | :booked(_) => false
    :stand_in(shown) => any id: Text {
      can_stand_in(db, id, hire_id, day.date) and describes(db, id, shown)
    }
    :nobody => every id: Text { not can_stand_in(db, id, hire_id, day.date) }
  }
}

spec fn describes(db: State, id: Text, shown: Colleague) -> Bool {
  contact = db.contacts.row(id) else return false
  volunteer = db.volunteers.row(id) else return false
  shown.name == contact.name
    and shown.email == contact.email
    and shown.desk == volunteer.profile.desk
}
