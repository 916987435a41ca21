// A new hire's calendar: who will be there on each of their first ten office days.
import calls
import time { Date }
import server/backend { Now, Staff, User }
import ../share/span { Span }
import ./access
import ./office
import ./roster
import ./state { Hire, State }

pub data Colleague { name: Text, email: Text, team: Text, desk: Text, greeting: Text }

// In the last two the buddy is away, and nothing tells time off from a usual day at home.
pub type Company = undecided | buddy | stand_in(Colleague) | nobody

pub data Day { date: Date, company: Company }

// `buddy` is none until one has accepted.
pub data Calendar { today: Date, span: Span, note: Text, buddy: Colleague?, days: List<Day> }

// Whether the user is a new hire whose tenth day hasn't passed.
export query is_starting(user: User, db: State, now: Now) -> Bool {
  access.own_hire(db, user) is some(hire) and office.today(db, now) <= hire.span().last
}

export query mine(user: User, db: State, now: Now) -> Calendar {
  hire =
    access.own_hire(db, user) else fail calls.not_found("You haven't been added as a new hire.")
  calendar_for(db, user.id, hire, now)
}

export query of_hire(staff: Staff, db: State, now: Now, id: Text) -> Calendar {
  calendar_for(db, id, access.hire(db, staff, id), now)
}

fn calendar_for(db: State, hire_id: Str, hire: Hire, now: Moment) -> Calendar {
  gaps = roster.gaps(db, hire_id, hire)
  buddy = if hire.pairing is :accepted(id) { some(colleague(db, id)) } else { none }
  days = hire.days().map(date => Day {
    date,
    company: match gaps.first_where(gap => gap.day == date) {
      none => if buddy is none { :undecided } else { :buddy }
      some(gap) => if gap.stand_in_id is some(id) { :stand_in(colleague(db, id)) } else { :nobody }
    },
  })

  Calendar { today: office.today(db, now), span: hire.span(), note: hire.details.note, buddy, days }
}

fn colleague(db: State, id: Str) -> Colleague {
  (contact, profile) = (db.contact(id), db.volunteer(id).profile)
  Colleague {
    name: contact.name,
    email: contact.email,
    team: profile.team,
    desk: profile.desk,
    greeting: profile.greeting,
  }
}
