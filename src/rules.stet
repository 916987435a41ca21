// The rules that every change has to pass, whichever mutation, job or sign-up made it. Each is
// tested before the change is saved, and each `keeps_rule` is also proved for all of them.
part of state

pub State is saved_state.Stored {
  keeps_members = true
  keeps_jobs = true
  staff_role = Role.coordinator.rank()  // The lowest rank for an export that takes `Staff`.

  fn add_to_change(before: State, edit after: State, edit tx: saved_state.Tx) {
    arrangements.remove_ended(before, edit after, tx.now)
    notices.queue(before, after, edit tx)
  }

  fn rules(before: State, after: State, edit tx: saved_state.Tx) {
    // A new table won't compile until it's listed here. Give it a rule in one of the groups below.
    State {
      contacts: _,
      volunteers: _,
      hires: _,
      approvals: _,
      arrangements: _,
      reasons: _,
      time_zone: _,
      closed,
    } = after

    contact_rules(before, after, edit tx)
    volunteer_rules(before, after, edit tx)
    hire_rules(before, after, edit tx)
    stand_in_rules(before, after, edit tx)

    // Keep at least one rule here. The groups' `proved require` lines are only passed on, to be
    // proved for each change, by a function that has one too (stet doc SPEC.18.2).
    may_close = tx.role >= Role.coordinator.rank() or closed == before.closed
    kept_closed = tx.keeps_rule("only a coordinator can close or reopen the office", may_close)
    proved require kept_closed
  }

  // A release also tests these on the rows that it starts with, all of which then count as new.
  fn invariants(before: State, after: State, edit checks: saved_state.Checks) {
    // Queries panic on a missing row, so one bad change would take the board from everyone.
    checks.guard_rule("each new hire and volunteer has a contact", after.keeps_contacts(before))
    checks.guard_rule("each buddy has volunteered", after.keeps_buddies(before))

    not_self = after.hires.all_changes(before.hires, (id, was, now) => {
      is_own_buddy(id, was) or not is_own_buddy(id, now)
    })

    kept_not_self = checks.keeps_rule("nobody is their own buddy", not_self)
    proved require kept_not_self

    starts_open = after.all_hire_changes(before, (_, was, now) => {
      before.starts_closed(was) or not after.starts_closed(now)
    })

    kept_open = checks.keeps_rule("nobody starts on a day that the office is closed", starts_open)
    proved require kept_open

    no_overlap =
      after.all_hire_changes(before, (id, was, now) => stays_apart(before, after, id, was, now))
    kept_no_overlap =
      checks.keeps_rule("nobody has two new hires whose first ten days overlap", no_overlap)
    proved require kept_no_overlap

    // The proof can't follow the rule above through a start, so that walks all the rows instead.
    starts_apart = before.hires.size() > 0 or after.has_no_clash()
    checks.guard_rule("no saved new hires with the same buddy overlap", starts_apart)

    booked_once = after.arrangements.all_changes(before.arrangements, (key, _, now) => {
      arranged = now else return true
      not arranged.is_booked or not after.is_booked_elsewhere(arranged.stand_in_id, key.0, key.1)
    })

    kept_booked_once =
      checks.keeps_rule("nobody is booked for two new hires on one day", booked_once)
    proved require kept_booked_once

    // As with overlaps, a start walks all the rows.
    starts_booked_once = before.arrangements.size() > 0 or after.books_nobody_twice()
    checks.guard_rule("no saved bookings have the same stand-in and day", starts_booked_once)

    // So the proved rules are true of all the saved rows, and not only of those that have just
    // changed.
    proved require if before.has_no_own_buddy() and checks.have_passed() {
      after.has_no_own_buddy()
    }

    proved require if before.has_ten_open_days() and checks.have_passed() {
      after.has_ten_open_days()
    }

    proved require if before.has_no_overlap() and checks.have_passed() { after.has_no_overlap() }
    proved require if before.has_no_double_booking() and checks.have_passed() {
      after.has_no_double_booking()
    }
  }
}

// ## Contacts and volunteers

fn contact_rules(before: State, after: State, edit tx: saved_state.Tx) {
  State { contacts, .. } = after
  is_coordinator = tx.role >= Role.coordinator.rank()

  // The next two rules only cover contacts that were already there. This is the one that keeps a
  // member from adding somebody else's.
  is_own_contact =
    is_coordinator or contacts.all_changes(before.contacts, (id, _, _) => id == tx.user_id)
  kept_own_contact =
    tx.keeps_rule("a member can add or change only their own contact", is_own_contact)
  proved require kept_own_contact

  keeps_account = is_coordinator or contacts.all_changes(before.contacts, (_, was, now) => {
    was is none or (was?.email == now?.email and was?.has_left == now?.has_left)
  })

  kept_account = tx.keeps_rule("a member can change only the name in their contact", keeps_account)
  proved require kept_account

  // A coordinator enters a newcomer's name, but can't change it afterward.
  own_name = contacts.all_changes(before.contacts, (id, was, now) => {
    id == tx.user_id or was is none or now is none or was?.name == now?.name
  })

  kept_own_name = tx.keeps_rule("only you can change your name", own_name)
  proved require kept_own_name

  // This isn't an invariant, since an earlier release may have saved any name.
  are_plain = contacts.all_new_values(
    before.contacts,
    contact => contact.name,
    name => names.is_one_line(name),
  )
  kept_plain = tx.keeps_rule("a new name has no line break or control character", are_plain)
  proved require kept_plain
}

fn volunteer_rules(before: State, after: State, edit tx: saved_state.Tx) {
  State { volunteers, approvals, reasons, .. } = after
  is_coordinator = tx.role >= Role.coordinator.rank()

  may_approve = is_coordinator or approvals.all_changes(before.approvals, (_, _, _) => false)
  kept_approvals = tx.keeps_rule("only a coordinator can approve a volunteer", may_approve)
  proved require kept_approvals

  own_days = volunteers.all_changes(before.volunteers, (id, _, _) => id == tx.user_id)
  kept_days = tx.keeps_rule("only you can change your office days and time off", own_days)
  proved require kept_days

  own_reasons = reasons.all_old_rows(before.reasons, reason => reason.owner == tx.user_id)
    and reasons.all_new_values(before.reasons, reason => reason.owner, id => id == tx.user_id)
  kept_reasons = tx.keeps_rule("only you can say why you're away", own_reasons)
  proved require kept_reasons
}

// ## New hires and their buddies

fn hire_rules(before: State, after: State, edit tx: saved_state.Tx) {
  State { hires, .. } = after
  is_coordinator = tx.role >= Role.coordinator.rank()

  may_edit =
    is_coordinator or hires.all_changes(before.hires, (_, was, now) => was?.details == now?.details)
  kept_hires = tx.keeps_rule("only a coordinator can add, change or remove a new hire", may_edit)
  proved require kept_hires

  may_pair = is_coordinator
    or hires.all_changes(before.hires, (_, was, now) => is_just_an_answer(tx.user_id, was, now))
  kept_pairings = tx.keeps_rule("only a coordinator chooses whom to ask", may_pair)
  proved require kept_pairings

  is_own_no =
    hires.all_changes(before.hires, (_, was, now) => marks_only_own_no(tx.user_id, was, now))
  kept_own_no = tx.keeps_rule("only someone who said no is marked as having declined", is_own_no)
  proved require kept_own_no

  is_willing = after.all_hire_changes(
    before,
    (_, was, now) => asks_only_available_buddy(before, after, was, now, tx.now),
  )
  kept_willing = tx.keeps_rule("only an available volunteer gets a new request", is_willing)
  proved require kept_willing

  has_consent =
    after.all_hire_changes(before, (_, was, now) => is_agreed(before, after, tx.user_id, was, now))
  kept_consent = tx.keeps_rule("a buddy was asked, and accepted those very days", has_consent)
  proved require kept_consent
}

// Whether the row is as it was, or else the user is the chosen buddy and has said yes or no.
fn is_just_an_answer(user_id: Str, was: Hire?, now: Hire?) -> Bool {
  previous = was else return false
  hire = now else return false
  if hire == previous { return true }
  previous.pairing.buddy_id() == user_id
    and hire.asked_by == previous.asked_by
    and (hire.pairing == :open or hire.pairing == :accepted(user_id))
}

// Whether anyone who is newly marked is the user, who was the chosen buddy and no longer is.
fn marks_only_own_no(user_id: Str, was: Hire?, now: Hire?) -> Bool {
  hire = now else return true
  previous = was else return hire.declined_by.is_empty()
  has_said_no = previous.pairing.buddy_id() == user_id and hire.pairing == :open
  hire.declined_by.all(id => previous.declined_by.has(id) or (has_said_no and id == user_id))
}

// A break doesn't end what a buddy already has, so until that's over they may be asked again.
pub fn asks_only_available_buddy(
  before: State,
  after: State,
  was: Hire?,
  now: Hire?,
  moment: Moment,
) -> Bool {
  hire = now else return true
  buddy_id = hire.pairing.asked_id() else return true
  if was is some(previous) and previous.pairing.buddy_id() == buddy_id {
    if previous.pairing == hire.pairing
        and previous.days(before.closed) == hire.days(after.closed) {
      return true
    }

    if office.today(after, moment) <= previous.span(before.closed).last {
      return after.approvals.has(buddy_id)
    }
  }

  after.approvals.has(buddy_id) and after.volunteers.get(buddy_id)?.profile.is_paused == false
}

// Whether the new hire's buddy, if they now have one, has agreed to the days that are saved as
// accepted.
pub fn is_agreed(before: State, after: State, user_id: Str, was: Hire?, now: Hire?) -> Bool {
  hire = now else return true
  buddy_id = hire.pairing.committed_id() else return true
  previous = was else return false
  if hire.pairing is :kept_on(_, accepted_days) {
    return previous.pairing == hire.pairing
      or (previous.pairing == :accepted(buddy_id) and previous.days(before.closed) == accepted_days)
  }

  is_accepting = previous.pairing.asked_id() == buddy_id and buddy_id == user_id
  previous.days(before.closed) == hire.days(after.closed)
    and (is_accepting or previous.pairing == hire.pairing)
}

// ## Stand-ins

fn stand_in_rules(before: State, after: State, edit tx: saved_state.Tx) {
  State { arrangements, .. } = after
  is_coordinator = tx.role >= Role.coordinator.rank()

  is_own_yes = arrangements.all_changes(before.arrangements, (_, _, now) => {
    now?.is_booked != true or now?.stand_in_id == tx.user_id
  })

  kept_own_yes = tx.keeps_rule("a stand-in is only booked by their own yes", is_own_yes)
  proved require kept_own_yes

  may_ask_stand_in = is_coordinator
    or arrangements.all_changes(before.arrangements, (_, _, now) => now?.is_booked != false)
  kept_asking = tx.keeps_rule("only a coordinator can ask a stand-in", may_ask_stand_in)
  proved require kept_asking
}

// ## What the invariants mean

pub proof fn new_state_is_valid() {
  claim State {}.has_no_own_buddy() and State {}.has_no_overlap()
  claim State {}.has_no_double_booking() and State {}.has_ten_open_days()
}

spec fn State.has_no_own_buddy(self) -> Bool {
  every id: Text {
    if @hires.row(id) is some(hire) { hire.pairing != :asked(id) and buddy_of(hire) != id }
  }
}

// Every new hire has ten office days, and the office is open on all of them.
spec fn State.has_ten_open_days(self) -> Bool {
  every id: Text {
    if @hires.row(id) is some(hire) {
      days = hire.details.plan.days(@closed)
      days.size == 10 and every day in days { not @closed.has(day) }
    }
  }
}

// Of any two new hires with the same buddy, one has had their tenth day before the other starts.
// This doesn't use `clash`, `span` or `overlaps`, so a mistake in one of those can't change it too.
pub spec fn State.has_no_overlap(self) -> Bool {
  every id: Text {
    every other_id: Text {
      if id != other_id
          and @hires.row(id) is some(hire)
          and @hires.row(other_id) is some(other)
          and buddy_of(hire) is not none
          and buddy_of(hire) == buddy_of(other) {
        are_apart(hire.details.plan, other.details.plan, @closed)
      }
    }
  }
}

spec fn State.has_no_double_booking(self) -> Bool {
  every id: Text {
    every other_id: Text {
      every day: Date {
        if id != other_id and booked_id(self, id, day) is not none {
          booked_id(self, id, day) != booked_id(self, other_id, day)
        }
      }
    }
  }
}

// ## How the invariants are tested

fn State.has_no_clash(self) -> Bool {
  claim result == @has_no_overlap()

  for row in @hires.all() {
    hire = row.value()
    buddy_id = hire.pairing.committed_id() else continue
    if @clash(buddy_id, row.key(), hire.span(@closed)) is not none { return false }
  }

  true
}

fn State.books_nobody_twice(self) -> Bool {
  claim if result { @has_no_double_booking() }

  for row in @arrangements.all() {
    invariant every id: Text {
      every other_id: Text {
        every date: Date {
          if not _rest.rows_left().has((id, date))
              and id != other_id
              and booked_id(self, id, date) is not none {
            booked_id(self, id, date) != booked_id(self, other_id, date)
          }
        }
      }
    }

    ((hire_id, day), arranged) = (row.key(), row.value())
    if arranged.is_booked and @is_booked_elsewhere(arranged.stand_in_id, hire_id, day) {
      return false
    }
  }

  true
}

fn State.keeps_contacts(self, before: State) -> Bool {
  @contacts.all_changes(before.contacts, (id, _, _) => not @lacks_contact(id))
    and @hires.all_changes(before.hires, (id, _, _) => not @lacks_contact(id))
    and @volunteers.all_changes(before.volunteers, (id, _, _) => not @lacks_contact(id))
}

fn State.lacks_contact(self, id: Str) -> Bool {
  (@hires.has(id) or @volunteers.has(id)) and not @contacts.has(id)
}

fn State.keeps_buddies(self, before: State) -> Bool {
  are_volunteers = @hires.all_changes(before.hires, (_, _, now) => {
    buddy_id = now?.pairing.buddy_id() else return true
    @volunteers.has(buddy_id)
  })

  are_volunteers and @volunteers.all_changes(before.volunteers, (id, _, now) => {
    now is not none or @hires.count_by(it => it.buddy, id) == 0
  })
}

fn State.starts_closed(self, row: Hire?) -> Bool {
  row is some(hire) and @closed.has(hire.details.plan.start)
}

fn is_own_buddy(id: Str, row: Hire?) -> Bool { row is some(hire) and hire.pairing.buddy_id() == id }

// Whether the new hire's buddy and stretch of days are as they were, or else that buddy is free.
pub fn stays_apart(before: State, after: State, id: Text, was: Hire?, now: Hire?) -> Bool {
  hire = now else return true
  buddy_id = hire.pairing.committed_id() else return true
  is_unchanged = was is some(previous)
    and previous.pairing == hire.pairing
    and previous.span(before.closed) == hire.span(after.closed)
  is_unchanged or after.clash(buddy_id, id, hire.span(after.closed)) is none
}
