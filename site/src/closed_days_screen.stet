// The coming days on which the office is closed, where a coordinator closes or reopens one.
import locale
import time { Date }
import widgets/dialog
import ../../share/closed_days { ClosableDate }
import ../../src/closing
import ./dates
import ./form_parts { Field }
import ./layout { Shell }

view ClosedDaysScreen() at "/hires/closed-days" in Shell {
  live coming = await Server.closing.coming()

  <title>"Closed days"</title>
  <header>
    <hgroup>
      <h1>"Closed days"</h1>
      <p>"A new hire who had a closed day gets their next office day at the end instead."</p>
    </hgroup>
  </header>
  <div class="columns">
    <div class="card stack"><h2>"Close the office for a day"</h2><CloseForm/></div>
    <div class="card stack">
      <h2>"Coming closed days"</h2>
      if @coming.is_empty() {
        <p class="muted">"There are no closed days coming up."</p>
      } else {
        <ul class="list" id="coming">
          for day in @coming key day.day_number() { <ClosedDay day={day}/> }
        </ul>
      }
    </div>
  </div>
}

view CloseForm() {
  // Returns false if the coordinator cancels.
  fn close(day: ClosableDate) -> Bool {
    losing = await Server.closing.losing_buddy(day)
    is_sure = losing.is_empty()
      or await dialog.confirm(
        "Close the office on {dates.short(day)}?",
        "{locale.list(losing.map(it => it.name))} would lose their buddy.",
        accept: "Close anyway",
        is_destructive: true,
      )

    if is_sure { await Server.closing.close(day, losing.map(it => it.id)) }
    is_sure
  }

  <form on.submit={if await close(form) { form.reset() }}>
    <Field label="Day to close" name="day" type="date" required/>
    <small class="muted">
      "If closing or reopening changes a new hire's ten days, their buddy is asked to accept again,"
      " and any stand-in for a day that they lose is released."
    </small>
    <footer><button class="primary">"Close the office"</button></footer>
  </form>
}

view ClosedDay(day: Date) {
  live label = "{dates.short(day)}, {day.year}"

  <li>
    <div><b>{@label}</b></div>
    <button
      class="small ghost"
      aria-label="Reopen {@label}"
      on.click={await Server.closing.reopen(day)}
    >
      "Reopen"
    </button>
  </li>
}
