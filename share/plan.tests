import ./closed_days { ClosableDate }

fn date(text: Str) -> Date { Date.parse(text) else panic("that isn't a date") }

const always_open = ClosedDays {}

fn days_of(plan: Plan, closed: ClosedDays = always_open) -> Text {
  plan.days(closed).map(day => "{day.month}/{day.day}").join(" ")
}

test "the start date is the first office day, whatever its weekday" {
  plan = Plan { start: date("2027-03-08"), weekdays: [:thursday, :tuesday] }
  expect days_of(plan) == "3/8 3/9 3/11 3/16 3/18 3/23 3/25 3/30 4/1 4/6"
  expect plan.span(always_open) == Span { first: date("2027-03-08"), last: date("2027-04-06") }
}

test "a day can be skipped or added, but that can't move the start" {
  plan = Plan {
    start: date("2027-12-20"),
    weekdays: [:monday, :wednesday],
    skipped: [date("2027-12-27"), date("2027-12-20"), date("2027-12-24")],
    added: [date("2027-12-21"), date("2027-12-17"), date("2027-12-22")],
  }

  expect days_of(plan) == "12/20 12/21 12/22 12/29 1/3 1/5 1/10 1/12 1/17 1/19"
}

test "the thinnest and latest plan still has ten days" {
  start = date("2999-12-31")
  skipped = List.filled_by(40, week => start.plus_days(7 * week + 7) else never)
  plan = Plan { start, weekdays: [weekday_of(start)], skipped }
  expect time.days_between(start, plan.span(always_open).last) == 49 * 7
}

test "a closed day is left out, even if it was added, and the next office day takes its place" {
  plan = Plan {
    start: date("2027-03-08"),
    weekdays: [:monday, :tuesday, :thursday],
    added: [date("2027-03-10")],
  }

  closed = ClosedDays {
    days: [date("2027-03-05"), date("2027-03-10"), date("2027-03-12"), date("2027-03-29")],
  }

  expect days_of(plan, closed: closed) == "3/8 3/9 3/11 3/15 3/16 3/18 3/22 3/23 3/25 3/30"
}

test "a plan still has ten days if every one that can be closed is, and 40 more are skipped" {
  start = date("2999-12-31")
  tuesdays = List.filled_by(365_242, week => start.plus_days(7 * week + 7) else never)
  closed = ClosedDays { days: tuesdays.filter_map(day => ClosableDate.of(day)) }
  plan = Plan { start, weekdays: [:tuesday], skipped: tuesdays[closed.days.size..][..40] }
  expect plan.span(closed).last == date("9999-12-07")
}

test "no office day is left out or repeated" (offset: u16, weekdays: Weekdays, picks: [u8; 9]) {
  start = date("2027-01-01").plus_days(offset) else never
  singles = picks.map(pick => start.plus_days(pick % 30) else never)
  plan = Plan { start, weekdays, skipped: singles[..3], added: singles[3..6] }
  closed = ClosedDays { days: singles[6..].sorted().filter_map(day => ClosableDate.of(day)) }
  expect plan.days(closed)
    == start.through(plan.span(closed).last).filter(day => plan.is_office_day(day, closed))
}

test "spans overlap if they share just one day" {
  march = Span { first: date("2027-03-01"), last: date("2027-03-31") }
  expect march.overlaps(Span { first: date("2027-03-31"), last: date("2027-04-09") })
  expect not march.overlaps(Span { first: date("2027-04-01"), last: date("2027-04-09") })
}
