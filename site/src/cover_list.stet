// The days on which a volunteer is the suggested stand-in.
import locale
import ../../src/cover { Cover }
import ./dates
import ./person { PersonLabel }

pub view CoverList(mine: Cover) {
  if mine.duties.is_empty() and mine.passed.is_empty() { return }
  <section id="cover">
    <hgroup>
      <h2>"Standing in"</h2>
      <p>"Their own buddy is away on these days, so they may come to you."</p>
    </hgroup>
    <ul class="list">
      // A pass is for the whole day, so new hires on the same day share a row.
      for day, duties in mine.duties.group_by(duty => duty.day) key day.day_number() {
        names = duties.map(duty => duty.hire_name)
        <li>
          <div><PersonLabel name={locale.list(names)} detail={dates.short(day)}/></div>
          <button
            class="small"
            aria-label="Pass on {dates.short(day)}"
            on.click={await Server.cover.pass(day)}
          >
            "Pass on this day"
          </button>
        </li>
      }
      for day in mine.passed key day.day_number() {
        <li>
          <div class="muted">"You've passed on {dates.short(day)}."</div>
          <button
            class="small ghost"
            aria-label="Undo {dates.short(day)}"
            on.click={await Server.cover.undo_pass(day)}
          >
            "Undo"
          </button>
        </li>
      }
    </ul>
  </section>
}
