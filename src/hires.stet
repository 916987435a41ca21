// Adding, changing and removing new hires.
import calls { Edit, Seen }
import time { Date }
import server/backend { After, Staff, Tx }
import ../share/plan { Plan }
import ./access
import ./account { UserName }
import ./account_mail
import ./kept_on { is_to_be_kept_on }
import ./names
import ./office
import ./people
import ./saved_facts { buddy_of }
import ./state { Hire, State }

pub type Details = state.Details
pub data NewHire { id: Text, name: Text, email: Text, details: Details }

pub fn shown(db: State, id: Str, hire: Hire) -> NewHire {
  contact = db.contact(id)
  NewHire { id, name: contact.name, email: contact.email, details: hire.details }
}

export query one(staff: Staff, db: State, id: Text) -> NewHire {
  shown(db, id, access.hire(db, staff, id))
}

// Returns the new hire's id. They're invited by mail, unless they can sign in already.
export mutation add(
  _: Staff,
  name: UserName,
  email: Text,
  details: Details,
) -> After<Arrival, Text> {
  names.check_entered(name)
  account_mail.check_can_send()
  After(Arrival { name, email, details })
}

data Arrival { name: UserName, email: Text, details: Details }

Arrival is backend.Change {
  fn save(self, staff: Staff, edit db: State, edit tx: Tx) -> Text {
    check_start_is_open(db, @details.plan)
    check_not_over(db, @details.plan, office.today(db, tx.now))
    id = people.find_or_invite(staff, edit db, edit tx, @name, @email)
    if db.hires.has(id) {
      fail calls.invalid("{db.contact(id).name} is already a new hire.", field: "email")
    }

    db.hires.insert(id, Hire { details: @details })
    id
  }
}

export mutation update(
  staff: Staff,
  edit db: State,
  edit tx: Tx,
  id: Text,
  change: Edit<Details>,
) -> Details {
  // New days keep a buddy on exactly when the rule allows it.
  claim if succeeds
      and office.today(old db, old tx.now) returns date
      and (old db).hires.row(id) is some(was)
      and result.plan.days(db.closed) != was.details.plan.days(db.closed) {
    db.hires.row(id) is some(now)
      and buddy_of(now)
        == (if is_to_be_kept_on(old db, id, was, result.plan, db.closed, date) {
          buddy_of(was)
        } else {
          none
        })
  }

  var hire = access.hire(db, staff, id)
  details = change.over(hire.details)
  if details.plan.days(db.closed) != hire.days(db.closed) {
    today = office.today(db, tx.now)
    check_start_is_open(db, details.plan)
    check_not_over(db, details.plan, today)
    hire.pairing = kept_on.asked_again(db, id, hire, details.plan, db.closed, today)
  }

  hire.details = details
  db.hires.put(id, hire)
  details
}

// Their account stays.
export mutation remove(staff: Staff, edit db: State, seen: Seen<NewHire>) {
  id = seen.value.id
  hire = access.hire(db, staff, id)
  seen.check_unchanged(shown(db, id, hire))
  db.hires.remove(id)
}

fn check_start_is_open(db: State, plan: Plan) {
  if db.closed.has(plan.start) {
    fail calls.invalid("The office is closed on that start date. Choose another.")
  }
}

pub fn check_not_over(db: State, plan: Plan, today: Date) {
  if plan.span(db.closed).last < today {
    fail calls.invalid("Those ten office days have already passed.")
  }
}
