// Where someone volunteers, and keeps their schedule up to date.
import editing { Draft }
import widgets/toasts
import ../../src/schedule { Profile }
import ../../src/time_off
import ./form_parts { Field, WeekdayPicker }
import ./layout { Shell }
import ./time_off_card { TimeOffCard }

view ScheduleScreen() at "/schedule" in Shell {
  live profile = await Server.schedule.profile()
  live entries = await Server.time_off.list()

  <title>"My schedule"</title>
  <header>
    <hgroup>
      <h1>
        if @profile is none { "Be someone's buddy" } else { "My schedule" }
      </h1>
      <p>"Say when you're in the building, and you'll be matched with new hires who are too."</p>
    </hgroup>
  </header>
  <div class="columns">
    <ProfileForm profile={@profile}/>
    if @profile is not none { <TimeOffCard entries={@entries}/> }
  </div>
}

view ProfileForm(profile: Profile?) {
  var draft = Draft.of(profile)

  <form
    class="card"
    id="profile"
    edits={edit @draft}
    key={1}
    on.submit={
      await Server.schedule.save_profile(form)
      toasts.show("Your schedule is saved.", kind: :success)
    }
  >
    <h2>"Your usual week"</h2>
    <WeekdayPicker label="Days in the office" chosen={edit @draft.weekdays}/>
    <Field label="Team" value={edit @draft.team}/>
    <Field
      label="Where to find you"
      placeholder="Third floor, by the kitchen"
      value={edit @draft.desk}
    />
    <label>
      "A hello for your new hires"
      <textarea rows="2" value={edit @draft.greeting}></textarea>
    </label>
    if profile is not none {
      <label>
        <input type="checkbox" role="switch" checked={edit @draft.is_paused}/>
        "Take a break from new requests and standing in"
      </label>
    }
    <footer>
      <button class="primary">
        if profile is none { "Volunteer" } else { "Save" }
      </button>
    </footer>
  </form>
}
