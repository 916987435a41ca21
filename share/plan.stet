// A new hire's planned office days. The page uses this too, to preview them as they're entered.
import time { Date }
import ./span { Span }
import ./weekdays { weekday_of, Weekdays }

pub const day_count = 10

pub type StartDate = Date where 2000 <= it.year <= 2999, "Check the year of the start date."
pub type Exceptions = List<Date> where it.size <= 40, "Change at most 40 single days."

// `skipped` and `added` are single days that differ from the usual week, such as a public holiday.
pub data Plan {
  start: StartDate,
  weekdays: Weekdays,
  skipped: Exceptions = [],
  added: Exceptions = [],
}

pub fn Plan.is_office_day(self, day: Date) -> Bool {
  if day <= @start { return day == @start }
  not @skipped.has(day) and (@weekdays.has(weekday_of(day)) or @added.has(day))
}

// The first ten office days, in order.
pub fn Plan.days(self) -> List<Date> {
  claim result.size == 10 and result[0] == @start
  claim every day in result { @is_office_day(day) }

  var days: List<Date> = [@start], day: Date = @start
  while days.size < day_count {
    day = day.plus_days(1) else panic("the skipped days run out within a year")
    if @is_office_day(day) { days.push(day) }
  }

  days
}

// From the first office day to the tenth.
pub fn Plan.span(self) -> Span { Span { first: @start, last: @days()[day_count - 1] } }
