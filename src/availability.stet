// All that matching knows about a volunteer, which doesn't include why they're ever away.
import time { Date }
import ../share/span { Span }
import ../share/weekdays { Weekday, weekday_of }

// `commitments` has the first ten days of each other new hire whose buddy they are.
pub data Availability {
  id: Text,
  name: Text,
  weekdays: List<Weekday>,
  time_off: List<Span> = [],
  commitments: List<Span> = [],
  passes: List<Date> = [],
}

pub fn Availability.is_in(self, day: Date) -> Bool {
  // Someone is in on each of their usual days that they haven't taken off, and on no other.
  claim result
    == (@weekdays.has(weekday_of(day))
      and every off in @time_off { day < off.first or off.last < day })

  @weekdays.has(weekday_of(day)) and not @time_off.any(off => off.has(day))
}

// This doesn't say whether they're approved, or on a break.
pub fn Availability.can_cover(self, hire_id: Str, day: Date) -> Bool {
  @is_in(day) and not @passes.has(day) and @id != hire_id
}

pub fn Availability.count_in(self, days: [Date]) -> Size { days.count(day => @is_in(day)) }

pub fn Availability.is_busy_during(self, span: Span) -> Bool {
  @commitments.any(commitment => commitment.overlaps(span))
}

// What others are told about someone's day.
pub data Presence { day: Date, is_in: Bool }

pub fn Availability.presence(self, days: [Date]) -> List<Presence> {
  claim result.map(it => it.day) == days
  claim every told in result { told.is_in == @is_in(told.day) }

  days.map(day => Presence { day, is_in: @is_in(day) })
}
