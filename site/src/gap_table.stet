// A new hire's coming gaps, where a coordinator asks a stand-in or takes one back.
import calls
import extra/data_table
import widgets/dialog
import widgets/menus
import ../../src/gaps { Gap }
import ./dates
import ./person { PersonLabel }
import ./status_label { StageLabel }

pub view GapTable(gaps: List<Gap>) {
  live columns = [
    data_table.column("day", "Day", sortable: false, has_data: false),
    data_table.column("stand_in", "Stand-in", sortable: false),
    data_table.column("stage", "Status", sortable: false, has_data: false),
    data_table.actions_column("Arrange", 260),
  ]
  live table = data_table.table(gaps, gap => "{gap.slot.day}", @columns)

  <section id="gaps">
    <hgroup>
      <h2>"Stand-ins"</h2>
      <p>"No buddy is in on these days. Someone who is only suggested hasn't been mailed."</p>
    </hgroup>
    <data_table.Table table={@table} label="Stand-ins">
      view cell(gap, field) { <GapCell gap={gap} field={field}/> }
    </data_table.Table>
  </section>
}

view GapCell(gap: Gap, field: Str) {
  match field {
    "day" => <span class="day">{dates.short(gap.slot.day)}</span>
    "stand_in" if gap.stage is none => <span class="muted">"Nobody"</span>
    "stand_in" => <PersonLabel name={gap.stand_in}/>
    "stage" => {
      if gap.stage is some(stage) {
        <StageLabel stage={stage}/>
      } else {
        <span class="status danger">"Uncovered"</span>
      }
    }
    else => <ArrangeCell gap={gap}/>
  }
}

view ArrangeCell(gap: Gap) {
  live decision = calls.deciding_on(gap.slot)
  live day = dates.short(gap.slot.day)

  fn take_back() {
    if gap.stage != :booked
        or await dialog.confirm(
          "Take back {gap.stand_in}'s booking?",
          "Nobody will be confirmed for {@day}.",
          accept: "Take back",
        ) {
      await Server.gaps.take_back(@decision.seen)
    }
  }

  <div class="row">
    if not gap.choices.is_empty() {
      <menus.Menu class="small" aria-label="Ask someone for {@day}">
        view label() { "Ask someone" }
        for choice in gap.choices {
          <menus.MenuItem
            aria-label="Ask {choice.name} for {@day}"
            on.click={await Server.gaps.ask(@decision.seen, choice.id)}
          >
            <b>{choice.name}</b>
            <small class="muted">{choice.team}</small>
          </menus.MenuItem>
        }
      </menus.Menu>
    } else if gap.stage != :booked {
      <small class="muted">"Nobody is free to ask"</small>
    }
    if gap.slot.arranged is not none {
      <button class="small ghost" aria-label="Take back {@day}" on.click={await take_back()}>
        "Take back"
      </button>
    }
  </div>
}
