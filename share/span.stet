// A stretch of days, including both of its ends.
import time { Date }

pub data Span { first: Date, last: Date }

pub fn Span.has(self, day: Date) -> Bool { @first <= day and day <= @last }

pub fn Span.overlaps(self, other: Span) -> Bool {
  claim every day: Date {
    if @has(day) and other.has(day) { result }
  }

  claim if result { @has(other.first) or other.has(@first) }

  @first <= other.last and other.first <= @last
}
