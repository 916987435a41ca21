// A new hire's first weeks, with who will be there on each office day. On a phone it's a list.
import icons { Icon }
import locale
import time { Date }
import ../../share/weekdays { Weekday }
import ../../src/calendars { Calendar, Company, Day }
import ./dates
import ./person { PersonLabel }

pub view CalendarGrid(calendar: Calendar) {
  live width = if calendar.days.any(day => day.date.weekday() > 5) { 7 } else { 5 }

  <ol class="calendar" class.with-weekend={@width == 7}>
    for weekday in Weekday.all[..@width] {
      <li class="weekday" aria-hidden="true">{weekday.short_name}</li>
    }
    for date in dates.whole_weeks(calendar.span) key date.day_number() {
      if calendar.days.find_where(day => day.date == date) is some(index) {
        <OfficeDay
          number={index + 1}
          day={calendar.days[index]}
          today={calendar.today}
          buddy={calendar.buddy?.name else ""}
        />
      } else if date.weekday() <= @width and calendar.closed.has(date) {
        <li class="closed-day"><b>{dates.short(date)}</b><span>"Office closed"</span></li>
      } else if date.weekday() <= @width {
        <li class="other-day" aria-hidden="true">{locale.date(date, :month_and_day)}</li>
      }
    }
  </ol>
}

view OfficeDay(number: Int, day: Day, today: Date, buddy: Str) {
  <li
    class="office-day"
    class.gap={day.company is :stand_in(_) | :booked(_) | :nobody}
    class.booked={day.company is :booked(_)}
    class.nobody={day.company is :nobody}
    class.past={day.date < today}
    aria-current={if day.date == today { "date" }}
  >
    <div class="when">
      <b>
        if day.date == today { "Today" } else { "{dates.short(day.date)}" }
      </b>
      <span class.first={number == 1}>"Day {number}"</span>
    </div>
    <Who company={day.company} buddy={buddy}/>
  </li>
}

view Who(company: Company, buddy: Str) {
  match company {
    :undecided => <small class="muted">"In the office"</small>
    :unconfirmed => <small class="muted">"{buddy} has yet to confirm this day"</small>
    :buddy => <PersonLabel name={buddy} detail="Buddy"/>
    :stand_in(other) => <PersonLabel name={other.name} detail="Suggested stand-in"/>
    :booked(other) => <PersonLabel name={other.name} detail="Confirmed stand-in"/>
    :nobody => <b class="danger"><Icon name={icons.triangle_alert}/>" No stand-in is available"</b>
  }

  // A booking outlasts the buddy, so there may be nobody to name.
  if company is :stand_in(_) | :booked(_) | :nobody and not buddy.is_empty() {
    <small class="absence">"{buddy} is away"</small>
  }
}
