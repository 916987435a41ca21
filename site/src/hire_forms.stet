// The screens on which a coordinator adds a new hire, or edits one.
import editing { Draft }
import router
import ../../share/closed_days { ClosedDays }
import ../../src/closing
import ../../src/hires { Details }
import ./dates
import ./form_parts { Field, WeekdayPicker }
import ./layout { Shell }
import ./plan_picker { PlanPicker }

view AddHire() at "/hires/new" in Shell {
  live closed = await Server.closing.all()
  var draft = Draft<Details>.blank()

  <title>"Add a new hire"</title>
  <header>
    <hgroup>
      <h1>"Add a new hire"</h1>
      <p>"They'll be emailed an invitation, so use an address that they can already read."</p>
    </hgroup>
  </header>
  <form
    edits={edit @draft}
    key={1}
    on.submit={
      id = await Server.hires.add(form)
      router.push("/hires/{id}")
    }
  >
    <HireFields draft={edit @draft} closed={@closed}>
      <div class="pair">
        <Field label="Name" name="name" required autocomplete="off"/>
        <Field label="Email" name="email" type="email" required autocomplete="off"/>
      </div>
    </HireFields>
    <footer>
      <button type="button" on.click={router.push("/hires")}>"Cancel"</button>
      <button class="primary">"Add and find a buddy"</button>
    </footer>
  </form>
}

view EditHire(id: Text) at "/hires/{id}/edit" in Shell {
  live hire = await Server.hires.one(id)
  live closed = await Server.closing.all()
  var draft = Draft.of(@hire.details)

  <title>"Edit {@hire.name}"</title>
  <header>
    <hgroup>
      <h1>"Edit {@hire.name}"</h1>
      <p>"If their ten days change, their buddy is asked to accept again."</p>
    </hgroup>
  </header>
  <form
    edits={edit @draft}
    key={id}
    on.submit={
      await Server.hires.update(id, form)
      router.push("/hires/{id}")
    }
  >
    <HireFields draft={edit @draft} closed={@closed}></HireFields>
    <footer>
      <button type="button" on.click={router.push("/hires/{id}")}>"Cancel"</button>
      <button class="primary">"Save"</button>
    </footer>
  </form>
}

view HireFields(edit draft: Draft<Details>, closed: ClosedDays, children: view()) {
  <div class="columns">
    <div class="card stack">
      children()
      <div class="pair">
        <Field label="Job or team" value={edit @draft.job}/>
        <Field label="Start date" type="date" value={edit @draft.plan.start} required/>
      </div>
      <WeekdayPicker label="Planned office days" chosen={edit @draft.plan.weekdays}/>
      <label>
        "A note for their first day"
        <textarea
          rows="2"
          placeholder="Come to reception at 9:30."
          value={edit @draft.note}
        ></textarea>
      </label>
    </div>
    <div class="card stack">
      <h2>"Their first ten office days"</h2>
      if @draft.plan.start.value() is some(start) and closed.has(start) {
        <p class="alert warning">
          "The office is closed on {dates.short(start)}. Choose another start date."
        </p>
      } else if @draft.plan.value() is some(plan) {
        <PlanPicker plan={plan} closed={closed} on.change={@draft.plan.set(value)}/>
        <small class="muted">
          "Click a day to skip it, or to add it. Closed days are left out for everyone."
        </small>
      } else {
        <p class="empty">"Choose a start date and office days to see them here."</p>
      }
    </div>
  </div>
}
