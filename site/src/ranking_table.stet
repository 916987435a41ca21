// The buddies that a new hire could have, best first.
import calls { Seen }
import locale
import extra/data_table
import widgets/dialog
import ../../src/board { Progress }
import ../../src/picking { Candidate }
import ./day_strip { DayOneBadge, DayStrip, is_in_on_day_one, shared_days }
import ./person { PersonLabel }

pub view RankingTable(hire: Progress, candidates: List<Candidate>) {
  // Sorting by a column would put someone who is absent on day one above someone who is present.
  live columns = [
    data_table.column("name", "Buddy", sortable: false, also_shows: ["team"]),
    data_table.column("day_one", "Day one", sortable: false, has_data: false),
    data_table.column("shared", "Shared days", sortable: false, has_data: false),
    data_table.column("days", "The first ten office days", sortable: false, has_data: false),
    data_table.actions_column("Ask", 180),
  ]
  live table = data_table.table(candidates, candidate => candidate.offer.buddy_id, @columns)

  <section id="ranking">
    <header>
      <hgroup>
        <h2>"Who will be there"</h2>
        <p>"Those who are in on day one come first, and then those who share the most days."</p>
      </hgroup>
      <div><data_table.Search table={@table}/></div>
    </header>
    <data_table.Table
      table={@table}
      label="Ranking"
      empty="No buddies are available. You can approve volunteers under Volunteers."
    >
      view cell(candidate, field) {
        <CandidateCell hire={hire} candidate={candidate} field={field}/>
      }
    </data_table.Table>
    <data_table.Footer table={@table}/>
  </section>
}

view CandidateCell(hire: Progress, candidate: Candidate, field: Str) {
  presence = candidate.offer.presence

  match field {
    "name" => {
      <span class="ranked">
        <span class="place muted">"{candidate.place}"</span>
        <PersonLabel name={candidate.name} detail={candidate.team}/>
      </span>
    }
    "day_one" => <DayOneBadge presence={presence}/>
    "shared" => <span class="shared">{shared_days(presence)}</span>
    "days" => <DayStrip presence={presence}/>
    else => <AskCell hire={hire} candidate={candidate}/>
  }
}

view AskCell(hire: Progress, candidate: Candidate) {
  live decision = calls.deciding_on(candidate.offer)

  fn ask() {
    // allow(unchecked-edit): if this has a buddy in it, the question below names them.
    pairing = Seen.of(hire.pairing)
    doubts = doubts_about(hire, candidate)
    if doubts.is_empty()
        or await dialog.confirm("Ask {candidate.name}?", doubts.join(" "), accept: "Ask anyway") {
      await Server.picking.ask(hire.id, pairing, @decision.seen)
    }
  }

  <div class="ask">
    if candidate.busy_with is some(other) {
      <small class="muted">"Busy with {other}"</small>
    } else if hire.pairing == :accepted(candidate.offer.buddy_id) {
      <span class="badge success">"Accepted"</span>
    } else if hire.pairing is :kept_on(id, _) and id == candidate.offer.buddy_id {
      <span class="badge primary">"Kept on"</span>
    } else if hire.pairing == :asked(candidate.offer.buddy_id) {
      <span class="badge primary">"Asked"</span>
    } else {
      <button class="small" aria-label="Ask {candidate.name}" on.click={await ask()}>"Ask"</button>
      if candidate.has_declined { <small class="danger">"Declined"</small> }
      if not candidate.also_asked_for.is_empty() {
        <small class="muted">"Also asked for {locale.list(candidate.also_asked_for)}"</small>
      }
    }
  </div>
}

fn doubts_about(hire: Progress, candidate: Candidate) -> List<Text> {
  var doubts = List<Text>()
  if not is_in_on_day_one(candidate.offer.presence) { doubts.push("They're away on day one.") }
  if hire.pairing is not :open { doubts.push("This releases {hire.buddy}.") }
  doubts
}
