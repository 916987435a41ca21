// The days on which the office is closed.
import json { Json }
import time { Date }
import ./span { Span }

// Dates end with the year 9999. Keeping that year open leaves room for any plan's ten days.
pub type ClosableDate = Date where it.year < 9999, "Check the year."

pub data ClosedDays { days: List<ClosableDate> = [] } where @days.is_sorted()

// A coordinator's page is sent all of them, to preview a plan.
pub ClosedDays is Json

// Nearly every query asks this about each day of each new hire, so it's a binary search.
pub fn ClosedDays.has(self, day: Date) -> Bool {
  claim result == @days.any(closed => closed == day)

  @days.get(@days.partition_point(closed => closed < day)) is some(found) and found == day
}

pub fn ClosedDays.within(self, span: Span) -> List<Date> {
  claim every day: Date { result.has(day) == (@has(day) and span.has(day)) }

  @days.filter(day => span.has(day))
}

pub fn ClosedDays.adding(self, day: ClosableDate) -> ClosedDays {
  claim every other: Date { result.has(other) == (other == day or @has(other)) }

  ClosedDays { days: (@days + [day]).sorted() }
}

pub fn ClosedDays.without(self, day: Date) -> ClosedDays {
  claim every other: Date { result.has(other) == (other != day and @has(other)) }

  ClosedDays { days: @days.filter(other => other != day) }
}
