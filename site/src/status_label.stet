// How a new hire's status is shown, and a stand-in's.
import ../../src/board { Status }
import ../../src/cover { Stage }

// Gives its words, and the look's class for its color.
table describe(status: Status) -> (Str, Literal) {
  :needs_buddy     => ("Needs a buddy", "danger")
  :cannot_accept   => ("Buddy is taken", "danger")
  :away_on_day_one => ("Buddy is away on day one", "warning")
  :asked           => ("Waiting for an answer", "primary")
  :ready           => ("Ready", "success")
  :under_way       => ("Under way", "success")
  :finished        => ("Finished", "muted")
}

pub view StatusLabel(status: Status) {
  (label, tone) = describe(status)

  <span class="status {tone}">{label}</span>
}

table describe_stage(stage: Stage) -> (Str, Literal) {
  :suggested => ("Suggested", "muted")
  :asked     => ("Asked", "primary")
  :booked    => ("Booked", "success")
}

pub view StageLabel(stage: Stage) {
  (label, tone) = describe_stage(stage)

  <span class="status {tone}">{label}</span>
}
