// How dates are written on the page.
import locale
import time { Date }
import ../../share/span { Span }

// Such as "Mon, Mar 8".
pub fn short(day: Date) -> Text {
  "{locale.date(day, :short_weekday)}, {locale.date(day, :month_and_day)}"
}

// Such as "Mar 8 – Mar 29, 2027".
pub fn range(span: Span) -> Text {
  last = locale.date(span.last)
  if span.first == span.last { return last }
  if span.first.year != span.last.year { return "{locale.date(span.first)} – {last}" }
  "{locale.date(span.first, :month_and_day)} – {last}"
}

// Every day from the Monday of the span's first week to the Sunday of its last.
pub fn whole_weeks(span: Span) -> List<Date> {
  span.first.monday().through(span.last.monday().plus_days(6) else span.last)
}
