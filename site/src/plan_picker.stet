// A calendar of a plan's first ten days, on which a click skips a day or adds one. A closed day
// can't be clicked, so whatever was entered for it is still there if it's reopened.
import locale
import time { Date }
import ../../share/closed_days { ClosedDays }
import ../../share/plan { Exceptions, Plan }
import ../../share/span { Span }
import ../../share/weekdays { Weekday }
import ./dates

pub view PlanPicker(plan: Plan, closed: ClosedDays, on.change: Plan) {
  live days = plan.days(closed)
  live span = plan.span(closed)

  <div class="plan-picker" role="group" aria-label="The first ten office days">
    for weekday in Weekday.all {
      <small class="muted" aria-hidden="true">{weekday.short_name}</small>
    }
    for day in dates.whole_weeks(@span) key day.day_number() {
      (position, is_closed) = (@days.find(day), closed.has(day))
      <button
        type="button"
        class="plain"
        class.day-one={day == plan.start}
        class.closed={is_closed}
        aria-label={if is_closed { "{dates.short(day)}: closed" } else { dates.short(day) }}
        aria-pressed={position is not none}
        disabled={not is_clickable(day, @span, closed)}
        on.click={if toggled(plan, day, closed) is some(changed) { on.change(changed) }}
      >
        <span>{locale.date(day, :month_and_day)}</span>
        if position is some(index) { <b>"Day {index + 1}"</b> }
        if is_closed { <b>"Closed"</b> }
      </button>
    }
  </div>
}

// Skipping or adding any other day wouldn't change the ten.
fn is_clickable(day: Date, span: Span, closed: ClosedDays) -> Bool {
  span.first < day and day <= span.last and not closed.has(day)
}

// This is none if the day can't be clicked, or the plan has no room for another exception.
fn toggled(plan: Plan, day: Date, closed: ClosedDays) -> Plan? {
  // Nothing is saved unseen.
  claim if result is some(changed) { changed.days(closed) != plan.days(closed) }

  // What was entered for any other day stays.
  claim every other: Date {
    if result is some(changed) and other != day {
      changed.skipped.has(other) == plan.skipped.has(other)
        and changed.added.has(other) == plan.added.has(other)
    }
  }

  if not is_clickable(day, plan.span(closed), closed) { return none }
  var skipped = plan.skipped.filter(other => other != day)
  var added = plan.added.filter(other => other != day)
  usual = Plan { ..plan, skipped, added }
  if usual.is_office_day(day, closed) == plan.is_office_day(day, closed) {
    if plan.is_office_day(day, closed) { skipped.push(day) } else { added.push(day) }
  }

  Plan { ..plan, skipped: try Exceptions.of(skipped), added: try Exceptions.of(added) }
}
