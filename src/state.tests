// These tests break each rule in `State.rules` on purpose. The mutations never do, so nothing else
// would notice if a rule were weakened or removed.

import ./scenes { details_from }

// Ann has volunteered, and Maya starts on March 8.
fn sample_state() -> State {
  var sample = State {}
  sample.volunteers.insert("ann", Volunteer { profile: Profile { weekdays: [:monday] } })
  sample.reasons.insert("1", Private<Line>("ann", "Dentist"))
  sample.hires.insert("maya", Hire { details: details_from(8) })
  sample
}

// Returns whether the rules let `user_id` make this edit to the sample.
fn is_allowed(user_id: Str, role: Int = 0, make_edit: fn(edit State)) -> Bool {
  before = sample_state()
  var after = copy before, tx = saved_state.fake_tx(user_id, Moment.epoch(), role)
  make_edit(edit after)
  saved_state.run_rules(before, after, edit tx)
  tx.broken_rule is none  // It's an Error, whose text() is the rule's message, or else its name.
}

const coordinator = Role.coordinator.rank()

test "only a coordinator can set someone else's name" {
  ann = Contact { name: "Ann", email: "ann@example.com" }
  expect is_allowed("ann", current => current.contacts.put("ann", ann))
  expect not is_allowed("bo", current => current.contacts.put("ann", ann))
  expect is_allowed("bo", coordinator, current => current.contacts.put("ann", ann))
}

test "only a coordinator can approve a volunteer" {
  expect not is_allowed("ann", current => current.approvals.put("ann", "ann"))
  expect is_allowed("bo", coordinator, current => current.approvals.put("ann", "bo"))
}

test "only you can change your office days and time off" {
  fridays = Volunteer { profile: Profile { weekdays: [:friday] } }
  expect is_allowed("ann", current => current.volunteers.put("ann", fridays))
  expect not is_allowed("bo", Role.admin.rank(), current => current.volunteers.put("ann", fridays))
  expect not is_allowed("bo", current => current.volunteers.remove("ann"))
}

test "only you can say why you're away" {
  expect is_allowed("ann", current => current.reasons.remove("1"))
  expect not is_allowed("bo", current => current.reasons.remove("1"))
  expect not is_allowed("bo", current => current.reasons.put("2", Private<Line>("ann", "Golf")))
}

test "only a coordinator can add, change or remove a new hire" {
  (id, later) = (each("maya", "noor"), Hire { details: details_from(15) })
  expect is_allowed("bo", coordinator, current => current.hires.put(id, later))
  expect not is_allowed("maya", current => current.hires.put(id, later))
  expect not is_allowed("maya", current => current.hires.remove("maya"))
}
