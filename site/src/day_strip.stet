// A new hire's ten office days in a row, filled in where a buddy is there too.
import locale
import ../../src/picking { Presence }
import ./dates

pub view DayStrip(presence: [Presence]) {
  <span class="day-strip">
    for i, mark in presence key i {
      label = "{dates.short(mark.day)}: {if mark.is_in { "in" } else { "away" }}"
      <span
        class={if mark.is_in { "in" } else { "away" }}
        role="img"
        aria-label={label}
        data-tip={label}
      >
        <small>{locale.date(mark.day, :short_weekday)}</small>
        <b>"{mark.day.day}"</b>
      </span>
    }
  </span>
}

pub view DayOneBadge(presence: [Presence]) {
  if is_in_on_day_one(presence) {
    <span class="badge success day-one">"In on day one"</span>
  } else {
    <span class="badge danger day-one">"Away on day one"</span>
  }
}

pub fn is_in_on_day_one(presence: [Presence]) -> Bool { presence.first()?.is_in == true }

pub fn shared_days(presence: [Presence]) -> Text {
  "{presence.count(mark => mark.is_in)} of {presence.size}"
}
