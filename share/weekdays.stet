// The days of the week on which someone usually comes in.
import time { Date }

pub table Weekday | short_name: Str {
  monday          | "Mon"
  tuesday         | "Tue"
  wednesday       | "Wed"
  thursday        | "Thu"
  friday          | "Fri"
  saturday        | "Sat"
  sunday          | "Sun"
}

pub type Weekdays = List<Weekday> where 1 <= it.size <= 7, "Choose at least one office day."

pub fn weekday_of(day: Date) -> Weekday {
  // January 1, 1970 was a Thursday.
  claim Int(result) == (time.epoch_day(day) + Int(Weekday.thursday)).floor_mod(7)

  Weekday.all[day.weekday() - 1]
}

expect weekday_of(Date { year: 2027, month: 3, day: 1 }) == :monday
expect weekday_of(Date { year: 2027, month: 3, day: 7 }) == :sunday
