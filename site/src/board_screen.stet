// The coordinator's home: every new hire, and where each one stands.
import icons { Icon }
import extra/data_table
import ../../src/board { GapCounts, Progress }
import ./dates
import ./day_strip { shared_days }
import ./layout { Shell }
import ./person { PersonLabel }
import ./status_label { StatusLabel }

view BoardScreen(edit finished: Bool = false) at "/hires" in Shell {
  live everyone = await Server.board.list()
  live shown = @everyone.filter(hire => (hire.status is :finished) == @finished)
  live columns = [
    data_table.column("name", "New hire", also_shows: ["job"]),
    data_table.column("start", "Day one"),
    data_table.column("buddy", "Buddy"),
    data_table.column("gaps", "Stand-ins", sortable: false, has_data: false),
    data_table.column("status", "Status", searchable: false),
  ]
  live table = data_table.table(@shown, hire => hire.id, @columns)

  <title>"New hires"</title>
  <header>
    <hgroup>
      <h1>"New hires"</h1><p>"Nobody should spend their first day next to an empty desk."</p>
    </hgroup>
    <div class="row">
      <a class="button" href="/hires/closed-days"><Icon name={icons.calendar_off}/>"Closed days"</a>
      <a class="button primary" href="/hires/new"><Icon name={icons.plus}/>"Add a new hire"</a>
    </div>
  </header>
  <Totals everyone={@everyone}/>
  <div class="row">
    <div class="segmented">
      <button aria-pressed={not @finished} on.click={@finished = false}>"Current"</button>
      <button aria-pressed={@finished} on.click={@finished = true}>"Finished"</button>
    </div>
    <div class="end search"><data_table.Search table={@table}/></div>
  </div>
  <data_table.Table table={@table} label="New hires" empty="There's nobody here yet.">
    view cell(hire, field) { <HireCell hire={hire} field={field}/> }
  </data_table.Table>
  <data_table.Footer table={@table}/>
}

view Totals(everyone: [Progress]) {
  urgent = everyone.count(
    it => it.status is :needs_buddy | :cannot_accept | :away_on_day_one or it.gaps.nobody > 0
  )

  <dl class="stats">
    <div><dt>"Need your attention"</dt><dd class.danger={urgent > 0}>"{urgent}"</dd></div>
    <div>
      <dt>"Waiting for an answer"</dt><dd>"{everyone.count(it => it.status is :asked)}"</dd>
    </div>
    <div><dt>"Ready for day one"</dt><dd>"{everyone.count(it => it.status is :ready)}"</dd></div>
    <div><dt>"Under way"</dt><dd>"{everyone.count(it => it.status is :under_way)}"</dd></div>
  </dl>
}

view HireCell(hire: Progress, field: Str) {
  match field {
    "name" => {
      <a class="row-link" href="/hires/{hire.id}" aria-label={hire.name}>
        <PersonLabel name={hire.name} detail={hire.job}/>
      </a>
    }
    "start" => {
      <div class="start">
        <div>{dates.short(hire.start)}</div>
        <small class="muted">{dates.relative(hire.days_to_go)}</small>
      </div>
    }
    "buddy" if hire.pairing is :open => <span class="muted">"Nobody"</span>
    "buddy" => {
      <div class="buddy">
        <div>{hire.buddy}</div>
        <small class="muted">"In on {shared_days(hire.presence)} days"</small>
      </div>
    }
    "gaps" => <GapSummary counts={hire.gaps}/>
    else => {
      <div>
        <div><StatusLabel status={hire.status}/></div>
        if hire.would_miss_day_one {
          <small class="warning">"{hire.buddy} is away on day one"</small>
        }
      </div>
    }
  }
}

view GapSummary(counts: GapCounts) {
  <div class="gaps">
    if counts.coming == 0 {
      <span class="muted">"No coming gaps"</span>
    } else {
      <div>"{counts.booked} of {counts.coming.with_noun("gap", "gaps")} booked"</div>
      <small class={if counts.nobody > 0 { "danger" } else { "muted" }}>
        "{counts.nobody} with nobody"
      </small>
    }
  </div>
}
