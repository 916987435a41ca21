// A new hire's planned office days. The page uses this too, to preview them as they're entered.
import time { Date }
import ./closed_days { ClosedDays }
import ./span { Span }
import ./weekdays { Weekday, weekday_of, Weekdays }

pub const day_count = 10

pub type StartDate = Date where 2000 <= it.year <= 2999, "Check the year of the start date."
pub type Exceptions = List<Date> where it.size <= 40, "Change at most 40 single days."

// `skipped` and `added` are single days that differ from the usual week.
pub data Plan {
  start: StartDate,
  weekdays: Weekdays,
  skipped: Exceptions = [],
  added: Exceptions = [],
}

// The start is always an office day. `State.rules` keeps it from being closed.
pub fn Plan.is_office_day(self, day: Date, closed: ClosedDays) -> Bool {
  spec is_planned = @weekdays.has(weekday_of(day)) or @added.has(day)
  spec is_left_out = @skipped.has(day) or closed.has(day)
  claim result == (day == @start or (@start < day and is_planned and not is_left_out))

  if day <= @start { return day == @start }
  not @skipped.has(day)
    and (@weekdays.has(weekday_of(day)) or @added.has(day))
    and not closed.has(day)
}

// The first ten office days, in order.
pub fn Plan.days(self, closed: ClosedDays) -> List<Date> {
  claim result.size == 10 and result[0] == @start
  claim every day in result { @is_office_day(day, closed) }

  // Nobody is sent to a locked building, as long as they don't start on a closed day.
  claim every day in result { day == @start or not closed.has(day) }

  // None is repeated, and none is left out before the tenth.
  claim is_ascending(result)
  claim every day: Date {
    if @is_office_day(day, closed) and day <= result[9] { result.has(day) }
  }

  // Every plan has ten days, however thin or late it is, and however many are closed.
  claim terminates
  claim never panics

  var days: List<Date> = [@start], day: Date = @start
  while days.size < day_count {
    invariant 1 <= days.size <= day_count and days[0] == @start
    invariant is_ascending(days)
      and every found in days { found <= day and @is_office_day(found, closed) }
    invariant days.size < day_count or days[day_count - 1] == day
    invariant every earlier: Date {
      if @is_office_day(earlier, closed) and earlier <= day { days.has(earlier) }
    }

    // After the last day that can be closed, each week has a usual day, which is either found or
    // skipped. So this ends within a year of that.
    invariant next_on(@weekdays[0], day)
      <= time.epoch_day(last_closable) + 7 * (days.size + count_through(@skipped, day))
    decreases 3_000_000 - time.epoch_day(day)

    spec eve = day
    day = day.plus_days(1) else panic("the skipped and closed days run out before the dates do")
    proof next_day(eve, day)
    proof count_grows(@skipped, eve, day)
    if @is_office_day(day, closed) { days.push(day) }
  }

  days
}

// From the first office day to the tenth.
pub fn Plan.span(self, closed: ClosedDays) -> Span {
  claim result.first == @start and result.last == @days(closed)[9]
  claim every day in @days(closed) { result.first <= day and day <= result.last }

  Span { first: @start, last: @days(closed)[day_count - 1] }
}

pub spec fn is_ascending(days: [Date]) -> Bool {
  every later in 0..days.size {
    every earlier in 0..later { days[earlier] < days[later] }
  }
}

// ## For the proof of `Plan.days`

const last_closable = Date { year: 9998, month: 12, day: 31 }

// The number of the first day after `day` that falls on `weekday`.
spec fn next_on(weekday: Weekday, day: Date) -> Int {
  time.epoch_day(day) + 1 + (Int(weekday) - Int(weekday_of(day)) + 6) % 7
}

spec fn count_through(days: [Date], last: Date) -> Int { days.count(day => day <= last) }

proof fn count_grows(days: [Date], eve: Date, day: Date) {
  require eve < day
  claim count_through(days, day) >= count_through(days, eve) + Int(days.has(day))
}

proof fn next_day(eve: Date, day: Date) {
  require eve.plus_days(1) == day
  claim time.epoch_day(day) == time.epoch_day(eve) + 1
  claim every other: Date { (other < day) == (other <= eve) }

  time.date_round_trip_from_day(time.epoch_day(eve) + 1)
  prove every other: Date { (other < day) == (other <= eve) } by {
    time.epoch_day_is_monotonic(other, day)
    time.epoch_day_is_monotonic(eve, other)
  }
}
