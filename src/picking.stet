// A coordinator compares buddies for a new hire, and asks one.
import calls { Seen }
import fields
import server/backend { Staff, Tx }
import ../share/plan { Plan }
import ./access
import ./availability { Availability }
import ./hires
import ./office
import ./ranking
import ./roster
import ./saved_facts { is_available_for, is_free, is_in_office, is_presence_of, shared_days }
import ./state { Hire, State }

pub type Pairing = state.Pairing
pub type Presence = availability.Presence

// What the choice of a buddy rests on.
pub data Offer { buddy_id: Text, presence: List<Presence> }

// `busy_with` names a new hire whose buddy they are for overlapping days, and `also_asked_for`
// those whom they haven't answered yet.
pub data Candidate {
  place: Int,
  name: Text,
  team: Text,
  offer: Offer,
  busy_with: Text?,
  also_asked_for: List<Text>,
  has_declined: Bool,
}

pub Candidate is fields.Fields

export query candidates(staff: Staff, db: State, hire_id: Text) -> List<Candidate> {
  claim succeeds == (db.hires.row(hire_id) is not none)
  claim if succeeds { has_everyone_once(db, hire_id, ids_of(result)) }
  claim if succeeds and db.hires.row(hire_id) is some(saved) {
    is_in_order(db, saved.details.plan, ids_of(result))
  }

  claim if succeeds and db.hires.row(hire_id) is some(saved) {
    every index, shown in result {
      shown.place == index + 1
        and is_truthful(db, hire_id, saved.details.plan, shown)
        and shown.has_declined == saved.declined_by.has(shown.offer.buddy_id)
    }
  }

  hire = access.hire(db, staff, hire_id)
  buddies = best_first(db, hire_id, hire.details.plan)
  var ranked = List<Candidate>()
  for index, buddy in buddies {
    ranked.push(Candidate {
      place: index + 1,
      name: buddy.name,
      team: db.volunteer(buddy.id).profile.team,
      offer: offer_from(db, buddy, hire),
      busy_with: db.clash_name(buddy.id, hire_id, hire.span(db.closed)),
      also_asked_for: rival_requests(db, buddy.id, hire_id, hire),
      has_declined: hire.declined_by.has(buddy.id),
    })
  }

  prove ids_of(ranked) == buddies.map(buddy => buddy.id)
  ranked
}

fn best_first(db: State, hire_id: Str, plan: Plan) -> List<Availability> {
  claim has_everyone_once(db, hire_id, result.map(buddy => buddy.id))
  claim is_in_order(db, plan, result.map(buddy => buddy.id))
  claim every buddy in result { roster.is_as_saved(db, buddy) }

  everyone = roster.candidates(db, hire_id)
  buddies = ranking.rank(everyone, plan, db.closed)
  prove every buddy in buddies {
    roster.is_as_saved(db, buddy) and is_available_for(db, buddy.id, hire_id)
  }

  prove every buddy in buddies {
    plan.days(db.closed).count(day => buddy.is_in(day)) == shared_days(db, buddy.id, plan)
  } by {
    count_same(
      plan.days(db.closed),
      day => buddy.is_in(day),
      day => is_in_office(db, buddy.id, day),
    )
  }

  buddies
}

fn offer_from(db: State, buddy: Availability, hire: Hire) -> Offer {
  Offer { buddy_id: buddy.id, presence: buddy.presence(hire.days(db.closed)) }
}

fn rival_requests(db: State, buddy_id: Str, hire_id: Str, hire: Hire) -> List<Text> {
  var names = List<Text>()
  for row in db.hires.all_with_key(it => it.buddy, buddy_id) {
    other = row.value()
    if row.key() != hire_id
        and other.pairing is :asked(_)
        and other.span(db.closed).overlaps(hire.span(db.closed)) {
      names.push(db.contact(row.key()).name)
    }
  }

  names
}

// This replaces whoever was asked or had accepted, so the coordinator has to have seen who that is.
export mutation ask(
  staff: Staff,
  edit db: State,
  edit tx: Tx,
  hire_id: Text,
  pairing: Seen<Pairing>,
  offer: Seen<Offer>,
) {
  // Whoever is asked is the one who was chosen, and is available.
  claim if succeeds {
    db.hires.row(hire_id)?.pairing.buddy_id() == offer.value.buddy_id
      and is_available_for(db, offer.value.buddy_id, hire_id)
  }

  var hire = access.hire(db, staff, hire_id)
  buddy_id = offer.value.buddy_id
  hires.check_not_over(db, hire.details.plan, office.today(db, tx.now))
  if not roster.is_available_for(db, buddy_id, hire_id) {
    fail calls.invalid("They aren't available as a buddy.")
  }

  // Another coordinator has made the same choice.
  if hire.pairing.buddy_id() == buddy_id { return }

  pairing.check_unchanged(hire.pairing)
  offer.check_unchanged(offer_from(db, roster.schedule(db, buddy_id), hire))
  if db.clash_name(buddy_id, hire_id, hire.span(db.closed)) is some(name) {
    fail calls.invalid("They've accepted {name}, whose first ten days overlap these.")
  }

  hire.pairing = :asked(buddy_id)
  hire.asked_by = tx.user_id
  hire.declined_by.retain(id => id != buddy_id)
  db.hires.put(hire_id, hire)
}

// Takes back a request, or releases a buddy who has accepted.
export mutation release(
  staff: Staff,
  edit db: State,
  edit tx: Tx,
  hire_id: Text,
  pairing: Seen<Pairing>,
) {
  var hire = access.hire(db, staff, hire_id)
  hires.check_not_over(db, hire.details.plan, office.today(db, tx.now))
  pairing.check_unchanged(hire.pairing)
  hire.pairing = :open
  db.hires.put(hire_id, hire)
}

// ## What the claims about a ranking mean

spec fn ids_of(ranked: [Candidate]) -> [Text] { ranked.map(shown => shown.offer.buddy_id) }

// Every available volunteer is ranked once, and nobody else is.
spec fn has_everyone_once(db: State, hire_id: Text, ids: [Text]) -> Bool {
  ids.all_distinct(id => id) and every id: Text { ids.has(id) == is_available_for(db, id, hire_id) }
}

spec fn is_in_order(db: State, plan: Plan, ids: [Text]) -> Bool {
  every below in 0..ids.size {
    every above in 0..below { may_be_above(db, plan, ids[above], ids[below]) }
  }
}

// Being there on day one decides, and then the number of shared days.
spec fn may_be_above(db: State, plan: Plan, upper: Text, lower: Text) -> Bool {
  if is_in_office(db, upper, plan.start) == is_in_office(db, lower, plan.start) {
    shared_days(db, upper, plan) >= shared_days(db, lower, plan)
  } else {
    is_in_office(db, upper, plan.start)
  }
}

spec fn is_truthful(db: State, hire_id: Text, plan: Plan, shown: Candidate) -> Bool {
  id = shown.offer.buddy_id
  db.contacts.row(id)?.name == shown.name
    and is_presence_of(db, id, plan, shown.offer.presence)
    and (shown.busy_with is none) == is_free(db, id, hire_id, plan)
}
