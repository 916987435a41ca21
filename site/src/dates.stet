// How dates are written on the page.
import locale
import time { Date }
import ../../share/span { Span }

// Such as "Mon, Mar 8".
pub fn short(day: Date) -> Text {
  "{locale.date(day, :short_weekday)}, {locale.date(day, :month_and_day)}"
}

// Such as "Mar 8 – Mar 29, 2027".
pub fn range(span: Span) -> Text {
  last = locale.date(span.last)
  if span.first == span.last { return last }
  if span.first.year != span.last.year { return "{locale.date(span.first)} – {last}" }
  "{locale.date(span.first, :month_and_day)} – {last}"
}

// Every day from the Monday of the span's first week to the Sunday of its last.
pub fn whole_weeks(span: Span) -> List<Date> {
  span.first.monday().through(span.last.monday().plus_days(6) else span.last)
}

pub fn relative(days_to_go: Int) -> Text {
  match days_to_go {
    -1 => "yesterday"
    0 => "today"
    1 => "tomorrow"
    else => if days_to_go > 0 { "in {days_to_go} days" } else { "{-days_to_go} days ago" }
  }
}
