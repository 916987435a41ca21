// A coordinator compares buddies for a new hire, and asks one.
import calls { Seen }
import fields
import server/backend { Staff, Tx }
import ./access
import ./availability { Availability }
import ./hires
import ./office
import ./ranking
import ./roster
import ./state { Hire, State }

pub type Pairing = state.Pairing
pub type Presence = availability.Presence

// What the choice of a buddy rests on.
pub data Offer { buddy_id: Text, presence: List<Presence> }

// `busy_with` names a new hire whom they've accepted for overlapping days, and `also_asked_for`
// those whom they haven't answered yet.
pub data Candidate {
  place: Int,
  name: Text,
  team: Text,
  offer: Offer,
  busy_with: Text?,
  also_asked_for: List<Text>,
  has_declined: Bool,
}

pub Candidate is fields.Fields

export query candidates(staff: Staff, db: State, hire_id: Text) -> List<Candidate> {
  hire = access.hire(db, staff, hire_id)
  var ranked = List<Candidate>()
  for index, buddy in ranking.rank(roster.all(db, hire_id), hire.details.plan) {
    ranked.push(Candidate {
      place: index + 1,
      name: buddy.name,
      team: db.volunteer(buddy.id).profile.team,
      offer: offer_from(buddy, hire),
      busy_with: db.clash_name(buddy.id, hire_id, hire.span()),
      also_asked_for: rival_requests(db, buddy.id, hire_id, hire),
      has_declined: hire.declined_by.has(buddy.id),
    })
  }

  ranked
}

fn offer_from(buddy: Availability, hire: Hire) -> Offer {
  Offer { buddy_id: buddy.id, presence: buddy.presence(hire.days()) }
}

fn rival_requests(db: State, buddy_id: Str, hire_id: Str, hire: Hire) -> List<Text> {
  var names = List<Text>()
  for row in db.hires.all_with_key(it => it.buddy, buddy_id) {
    other = row.value()
    if row.key() != hire_id and other.pairing is :asked(_) and other.span().overlaps(hire.span()) {
      names.push(db.contact(row.key()).name)
    }
  }

  names
}

// This replaces whoever was asked or had accepted, so the coordinator has to have seen who that is.
export mutation ask(
  staff: Staff,
  edit db: State,
  edit tx: Tx,
  hire_id: Text,
  pairing: Seen<Pairing>,
  offer: Seen<Offer>,
) {
  var hire = access.hire(db, staff, hire_id)
  buddy_id = offer.value.buddy_id
  hires.check_not_over(hire.details.plan, office.today(db, tx.now))
  if not roster.is_candidate(db, buddy_id, hire_id) {
    fail calls.invalid("They aren't available as a buddy.")
  }

  // Another coordinator has made the same choice.
  if hire.pairing.buddy_id() == buddy_id { return }

  pairing.check_unchanged(hire.pairing)
  offer.check_unchanged(offer_from(roster.one(db, buddy_id, hire_id), hire))
  if db.clash_name(buddy_id, hire_id, hire.span()) is some(name) {
    fail calls.invalid("They've accepted {name}, whose first ten days overlap these.")
  }

  hire.pairing = :asked(buddy_id)
  hire.asked_by = tx.user_id
  hire.declined_by.retain(id => id != buddy_id)
  db.hires.put(hire_id, hire)
}

// Takes back a request, or releases a buddy who has accepted.
export mutation release(
  staff: Staff,
  edit db: State,
  edit tx: Tx,
  hire_id: Text,
  pairing: Seen<Pairing>,
) {
  var hire = access.hire(db, staff, hire_id)
  hires.check_not_over(hire.details.plan, office.today(db, tx.now))
  pairing.check_unchanged(hire.pairing)
  hire.pairing = :open
  db.hires.put(hire_id, hire)
}
