// The days on which a volunteer is suggested, asked or booked as a stand-in.
import time { Date }
import widgets/dialog
import ../../src/cover { Cover, Duty }
import ./dates
import ./person { PersonLabel }
import ./status_label { StageLabel }

pub view CoverList(mine: Cover) {
  if mine.duties.is_empty() and mine.passed.is_empty() { return }
  <section id="cover">
    <hgroup>
      <h2>"Standing in"</h2>
      <p>"They have no buddy in on these days. Confirm a day, and they can count on you."</p>
    </hgroup>
    <ul class="list">
      // A pass is for the whole day, so new hires on the same day share a row.
      for day, duties in mine.duties.group_by(duty => duty.day) key day.day_number() {
        <CoverDay day={day} duties={duties}/>
      }
      for day in mine.passed key day.day_number() {
        <li>
          <div class="muted">"You've passed on {dates.short(day)}."</div>
          <button
            class="small ghost"
            aria-label="Undo {dates.short(day)}"
            on.click={await Server.cover.undo_pass(day)}
          >
            "Undo"
          </button>
        </li>
      }
    </ul>
  </section>
}

view CoverDay(day: Date, duties: [Duty]) {
  booking = duties.first_where(duty => duty.stage is :booked)

  <li class="cover-day">
    <div class="stack">
      for duty in duties key duty.hire_id {
        <DutyLine duty={duty} booked_for={booking?.hire_name}/>
      }
    </div>
    if duties.any(duty => duty.stage is not :booked) {
      <button
        class="small ghost"
        aria-label="Pass on {dates.short(day)}"
        on.click={await Server.cover.pass(day)}
      >
        "Pass on this day"
      </button>
    }
  </li>
}

view DutyLine(duty: Duty, booked_for: Text?) {
  live subject = "{duty.hire_name} on {dates.short(duty.day)}"

  fn withdraw() {
    if await dialog.confirm(
      "Stop standing in for {@subject}?",
      "This also passes on that day.",
      accept: "Stop",
      is_destructive: true,
    ) {
      await Server.cover.withdraw(duty.hire_id, duty.day)
    }
  }

  <div class="row">
    <div class="who"><PersonLabel name={duty.hire_name} detail={dates.short(duty.day)}/></div>
    <StageLabel stage={duty.stage}/>
    if duty.stage is :booked {
      <button
        class="small ghost end"
        aria-label="Withdraw from {@subject}"
        on.click={await withdraw()}
      >
        "Withdraw"
      </button>
    } else if booked_for is some(name) {
      <small class="muted end">"You're booked for {name}, so you can't confirm."</small>
    } else {
      <button
        class="small end"
        aria-label="Confirm {@subject}"
        on.click={await Server.cover.confirm(duty.hire_id, duty.day)}
      >
        "Confirm"
      </button>
    }
  </div>
}
