// The coordinator's list of volunteers.
import extra/data_table
import ../../share/weekdays { Weekday }
import ../../src/pool { Listed, Standing }
import ./dates
import ./layout { Shell }
import ./person { PersonLabel }

table describe(standing: Standing) -> (Str, Literal) {
  :waiting   => ("Waiting", "warning")
  :available => ("Available", "success")
  :paused    => ("On a break", "muted")
}

view VolunteersScreen() at "/buddies" in Shell {
  live everyone = await Server.pool.list()
  live columns = [
    data_table.column("name", "Volunteer", also_shows: ["email"]),
    data_table.column("team", "Team"),
    data_table.column("weekdays", "Office days", sortable: false),
    data_table.column("time_off", "Time off", sortable: false, searchable: false),
    data_table.column("standing", "Status"),
  ]
  live table = data_table.table(@everyone, listed => listed.id, @columns)

  <title>"Volunteers"</title>
  <header>
    <hgroup>
      <h1>"Volunteers"</h1>
      <p>"Volunteers are ranked, and suggested as stand-ins, once you've approved them."</p>
    </hgroup>
    <div><data_table.Search table={@table}/></div>
  </header>
  <Coverage available={@everyone.filter(listed => listed.standing is :available)}/>
  <data_table.Table
    table={@table}
    label="Volunteers"
    empty="Nobody has volunteered yet. Send your colleagues this site's address."
  >
    view cell(listed, field) { <VolunteerCell listed={listed} field={field}/> }
  </data_table.Table>
  <data_table.Footer table={@table}/>
}

// Shows which days need more volunteers. The weekend is left out unless someone works then.
view Coverage(available: [Listed]) {
  <dl class="stats">
    for weekday in Weekday.all {
      count = available.count(listed => listed.weekdays.has(weekday))
      if count == 0 and weekday is :saturday | :sunday { continue }
      <div>
        <dt>"Usually in on {weekday.short_name}"</dt>
        <dd class.danger={count == 0}>"{count}"</dd>
      </div>
    }
  </dl>
}

view VolunteerCell(listed: Listed, field: Str) {
  match field {
    "name" => <PersonLabel name={listed.name} detail={listed.email}/>
    "team" => "{listed.team}"
    "weekdays" => {
      <span class="weekdays">
        {Weekday.all.filter(it => listed.weekdays.has(it)).map(it => it.short_name).join(", ")}
      </span>
    }
    "time_off" => {
      <div>
        for i, span in listed.time_off key i { <div class="time-off">{dates.range(span)}</div> }
      </div>
    }
    else => <StandingCell listed={listed}/>
  }
}

view StandingCell(listed: Listed) {
  (label, tone) = describe(listed.standing)

  <div class="row">
    <span class="status {tone}">{label}</span>
    if listed.standing is :waiting {
      <button
        class="small"
        aria-label="Approve {listed.name}"
        on.click={await Server.pool.approve(listed.id)}
      >
        "Approve"
      </button>
    }
  </div>
}
