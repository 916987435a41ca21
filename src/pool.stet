// The volunteers, as coordinators see them. Anyone can join and volunteer, so a volunteer isn't
// shown to a new hire, or told of one, until a coordinator has approved them.
import calls
import fields
import time { Date }
import extra/text_order
import server/backend { Now, Staff, Tx }
import ../share/span { Span }
import ../share/weekdays { Weekday }
import ./office
import ./state { Profile, State }

pub type Standing = waiting | available | paused

pub data Listed {
  key id: Text,
  name: Text,
  email: Text,
  team: Text,
  weekdays: List<Weekday>,
  time_off: List<Span>,
  standing: Standing,
}

pub Listed is fields.Fields

pub fn standing(db: State, id: Str, profile: Profile) -> Standing {
  if not db.approvals.has(id) { return :waiting }
  if profile.is_paused { :paused } else { :available }
}

// Those who are waiting come first.
export query list(_staff: Staff, db: State, now: Now) -> List<Listed> {
  today = office.today(db, now)
  var everyone = List<Listed>()
  for row in db.volunteers.all() {
    (id, volunteer) = (row.key(), row.value())
    contact = db.contact(id)
    if contact.has_left { continue }
    spans = volunteer.absences.map(absence => absence.span)
    everyone.push(Listed {
      id,
      name: contact.name,
      email: contact.email,
      team: volunteer.profile.team,
      weekdays: volunteer.profile.weekdays,
      time_off: spans.filter(span => today <= span.last).sorted_by(span => span.first),
      standing: standing(db, id, volunteer.profile),
    })
  }

  everyone.sorted_by(listed => (listed.standing is not :waiting, text_order.sort_key(listed.name)))
}

export mutation approve(_staff: Staff, edit db: State, edit tx: Tx, id: Text) {
  if not db.volunteers.has(id) or db.contact(id).has_left {
    fail calls.not_found("They're no longer a volunteer.")
  }

  db.approvals.put(id, tx.user_id)
}

// For someone whose account is disabled. If they come back, they have to be approved again.
pub fn remove(edit db: State, id: Str, today: Date) {
  db.approvals.remove(id)
  for hire_id in db.hires.all_with_key(it => it.buddy, id).keys() {
    _ = db.hires.update(hire_id, hire => {
      if today <= hire.span(db.closed).last { hire.pairing = :open }
    })
  }
}
