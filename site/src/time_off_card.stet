// A volunteer's time off, and the form that adds to it.
import icons { Icon }
import ../../src/time_off { TimeOff }
import ./dates
import ./form_parts { Field }

pub view TimeOffCard(entries: [TimeOff]) {
  live coming = entries.filter(entry => not entry.is_over)
  live over = entries.filter(entry => entry.is_over)

  <div class="card stack">
    <h2>"Time off"</h2>
    if @coming.is_empty() {
      <p class="muted">"You have no time off coming up."</p>
    } else {
      <TimeOffList entries={@coming} id="coming"/>
    }
    if not @over.is_empty() {
      <details>
        <summary>"Earlier time off"</summary>
        <TimeOffList entries={@over}/>
      </details>
    }
    <TimeOffForm/>
  </div>
}

view TimeOffList(entries: [TimeOff], ...ul) {
  <ul class="list" ...>
    for entry in entries {
      <li>
        <div><b>{dates.range(entry.span)}</b><small>{entry.reason}</small></div>
        <button
          class="ghost icon"
          aria-label="Remove {dates.range(entry.span)}"
          on.click={await Server.time_off.remove(entry.id)}
        >
          <Icon name={icons.x}/>
        </button>
      </li>
    }
  </ul>
}

view TimeOffForm() {
  <form
    on.submit={
      await Server.time_off.add(form)
      form.reset()
    }
  >
    <div class="pair">
      <Field label="First day away" name="first" type="date" required/>
      <Field label="Last day, if it's longer" name="last" type="date"/>
    </div>
    <Field
      label="Reason, which only you can see"
      name="reason"
      autocomplete="off"
      data-never-store=""
    />
    <footer><button>"Add time off"</button></footer>
  </form>
}
