// These tests break each rule in `State.rules` on purpose. The mutations never do, so nothing else
// would notice if a rule were weakened or removed.

import ./scenes { details_from, march }

fn hire_from(start: Int, pairing: Pairing) -> Hire {
  Hire { details: details_from(start), pairing }
}

// Ann has accepted Maya, whose ten days are from March 8 to 29. She has been asked to take Noor,
// who starts on the last of them, and Omar, who starts a day later.
fn sample_state() -> State {
  var sample = State {}
  for id in ["ann", "bo", "maya", "noor", "omar", "pia"] {
    sample.contacts.insert(id, Contact { name: id, email: "{id}@example.com" })
  }

  for id in ["ann", "bo", "omar"] {
    sample.volunteers.insert(id, Volunteer { profile: Profile { weekdays: [:monday] } })
    sample.approvals.insert(id, "cy")
  }

  sample.reasons.insert("1", Private<Line>("ann", "Dentist"))
  sample.hires.insert("maya", hire_from(8, :accepted("ann")))
  sample.hires.insert("noor", hire_from(29, :asked("ann")))
  sample.hires.insert("omar", hire_from(30, :asked("ann")))
  sample
}

// Returns whether the rules let `user_id` make this edit to the sample.
fn is_allowed(user_id: Str, role: Int = 0, make_edit: fn(edit State)) -> Bool {
  is_allowed_on(sample_state(), user_id, role, make_edit)
}

fn is_allowed_on(before: State, user_id: Str, role: Int, make_edit: fn(edit State)) -> Bool {
  var after = copy before, tx = saved_state.fake_tx(user_id, Moment.epoch(), role)
  make_edit(edit after)
  saved_state.run_rules(before, after, edit tx)
  tx.broken_rule is none  // It's an Error, whose text() is the rule's message, or else its name.
}

const coordinator = Role.coordinator.rank()

test "a member can add or change only their own contact" {
  zed = Contact { name: "Zed", email: "zed@example.com" }
  expect is_allowed("zed", current => current.contacts.put("zed", zed))
  expect not is_allowed("bo", current => current.contacts.put("zed", zed))
  expect is_allowed("bo", coordinator, current => current.contacts.put("zed", zed))
}

test "only you can change your name" {
  ann = Contact { name: "Ann", email: "ann@example.com" }
  expect is_allowed("ann", current => current.contacts.put("ann", ann))
  expect not is_allowed("bo", each(Role.all).rank(), current => current.contacts.put("ann", ann))
}

test "a new name has no line break or control character" {
  renamed = Contact { name: "Ann\nLee", email: "ann@example.com" }
  id = each("ann", "zed")
  expect not is_allowed(id, coordinator, current => current.contacts.put(id, renamed))
}

test "a member can change only the name in their contact" {
  expect not is_allowed("pia", current => match each("address", "has left", "remove") {
    "address" => _ = current.contacts.update("pia", pia => { pia.email = "bo@example.com" })
    "has left" => _ = current.contacts.update("pia", pia => { pia.has_left = true })
    else => _ = current.contacts.remove("pia")
  })
}

test "only a coordinator can approve a volunteer" {
  expect not is_allowed("ann", current => current.approvals.put("ann", "ann"))
  expect is_allowed("bo", coordinator, current => current.approvals.put("ann", "bo"))
}

test "only you can change your office days and time off" {
  fridays = Volunteer { profile: Profile { weekdays: [:friday] } }
  expect is_allowed("ann", current => current.volunteers.put("ann", fridays))
  expect not is_allowed("bo", Role.admin.rank(), current => current.volunteers.put("ann", fridays))
  expect not is_allowed("bo", current => current.volunteers.remove(each("ann", "omar")))
}

test "only you can say why you're away" {
  expect is_allowed("ann", current => current.reasons.remove("1"))
  expect not is_allowed("bo", current => current.reasons.remove("1"))
  expect not is_allowed("bo", current => current.reasons.put("2", Private<Line>("ann", "Golf")))
}

test "only a coordinator can add, change or remove a new hire" {
  (id, later) = (each("maya", "pia"), Hire { details: details_from(15) })
  expect is_allowed("bo", coordinator, current => current.hires.put(id, later))
  expect not is_allowed("maya", current => current.hires.put(id, later))
  expect not is_allowed("maya", current => current.hires.remove("maya"))
}

// Cy is the only coordinator.
fn may_pair(user_id: Str, hire_id: Str, pairing: Pairing) -> Bool {
  role = if user_id == "cy" { coordinator } else { 0 }
  is_allowed(user_id, role, current => {
    _ = current.hires.update(hire_id, hire => { hire.pairing = pairing })
  })
}

test "only a coordinator chooses whom to ask" {
  expect may_pair("cy", "omar", :asked("bo"))
  expect not may_pair(each("ann", "bo", "omar"), "omar", :asked("bo"))
  expect may_pair("ann", "maya", :open) and not may_pair("bo", "maya", :open)
}

test "only an available volunteer gets a new request" {
  expect not is_allowed("bo", coordinator, current => {
    current.hires.put("omar", hire_from(30, :asked("bo")))
    match each("waiting", "on a break") {
      "waiting" => current.approvals.remove("bo")
      else => _ = current.volunteers.update("bo", bo => { bo.profile.is_paused = true })
    }
  })
}

test "a member can't change who is mailed about a request, or mark someone else's as declined" {
  expect not is_allowed(each("ann", "bo"), current => {
    _ = current.hires.update("omar", hire => { (hire.asked_by, hire.pairing) = ("bo", :open) })
  })

  expect not is_allowed("bo", current => {
    _ = current.hires.update("omar", hire => hire.declined_by.push("ann"))
  })
}

// Ann, who was asked to take Omar, leaves him with this pairing and marks these people.
fn may_mark(role: Int, pairing: Pairing, marked: [Text]) -> Bool {
  is_allowed("ann", role, current => {
    current.hires.put("omar", Hire { ..hire_from(30, pairing), declined_by: marked })
  })
}

test "only someone who said no is marked as having declined" {
  role = each(0, coordinator)
  expect may_mark(role, :open, ["ann"])
  expect not may_mark(role, :open, ["ann", "bo"])
  expect not may_mark(role, :accepted("ann"), ["ann"])
}

test "a buddy was asked, and accepted those very days" {
  expect may_pair("ann", "omar", :accepted("ann"))
  expect not may_pair("cy", "omar", :accepted(each("ann", "cy")))
  expect not is_allowed(
    "cy",
    coordinator,
    current => current.hires.put("maya", hire_from(1, :accepted("ann"))),
  )
}

// Cy moves the start, and saves that the buddy is kept on for the ten days from `accepted_start`.
fn may_keep_on(buddy_id: Str, hire_id: Str, start: Int, accepted_start: Int) -> Bool {
  pairing = Pairing.kept_on(buddy_id, details_from(accepted_start).plan.days(ClosedDays {}))
  is_allowed("cy", coordinator, current => current.hires.put(hire_id, hire_from(start, pairing)))
}

test "only a buddy who has accepted is kept on, and only for the days that they accepted" {
  expect may_keep_on("ann", "maya", 9, 8)
  expect not may_keep_on("ann", "maya", 9, 9)
  expect not may_keep_on("bo", "maya", 9, 8)
  expect not may_keep_on("ann", "omar", 32, 30)
}

// Maya and Pia both have gaps on Thursdays, when Bo is in, and he's booked for Maya on the 11th.
// This saves that he's asked or booked for Pia.
fn may_arrange(user_id: Str, day: Int, is_booked: Bool) -> Bool {
  var before = sample_state()
  before.volunteers.put("bo", Volunteer { profile: Profile { weekdays: [:thursday] } })
  before.hires.insert("pia", hire_from(8, :accepted("omar")))
  before.arrangements.put(("maya", march(11)), Arrangement { stand_in_id: "bo", is_booked: true })
  role = if user_id == "cy" { coordinator } else { 0 }
  is_allowed_on(before, user_id, role, current => {
    current.arrangements.put(("pia", march(day)), Arrangement { stand_in_id: "bo", is_booked })
  })
}

test "a stand-in is only booked by their own yes" {
  expect may_arrange("bo", 18, true)
  expect not may_arrange(each("ann", "cy", "pia"), 18, true)
}

test "only a coordinator can ask a stand-in" {
  expect may_arrange("cy", 18, false)
  expect not may_arrange(each("ann", "bo", "pia"), 18, false)
}

test "nobody is booked for two new hires on one day" { expect not may_arrange("bo", 11, true) }

// Cy closes this day, and leaves Maya with this pairing.
fn may_close(day: Int, pairing: Pairing, before: State = sample_state()) -> Bool {
  is_allowed_on(before, "cy", coordinator, current => {
    current.closed = closed_on(day)
    current.hires.put("maya", hire_from(8, pairing))
  })
}

fn closed_on(day: Int) -> ClosedDays { ClosedDays { days: [march(day)] } }

test "only a coordinator can close or reopen the office" {
  var before = sample_state()
  (was, now) = each((ClosedDays {}, closed_on(12)), (closed_on(12), ClosedDays {}))
  before.closed = was
  expect is_allowed_on(before, "cy", coordinator, current => { current.closed = now })
  expect not is_allowed_on(before, "ann", 0, current => { current.closed = now })
}

test "nobody starts on a day that the office is closed" {
  expect may_close(31, :accepted("ann")) and not may_close(30, :accepted("ann"))

  var before = sample_state()
  before.closed = closed_on(12)
  (id, hire) = (each("pia", "omar"), hire_from(12, :open))
  expect not is_allowed_on(before, "cy", coordinator, current => current.hires.put(id, hire))
}

test "closing a day can't give a buddy a day that they haven't accepted" {
  expect may_close(11, :kept_on("ann", details_from(8).plan.days(ClosedDays {})))
  expect not may_close(11, :accepted("ann"))
}

test "closing a day can't stretch one of a buddy's new hires into another" {
  var before = sample_state()
  kept_on = Pairing.kept_on("ann", [march(8)])
  before.hires.put("maya", hire_from(8, kept_on))
  before.hires.put("omar", hire_from(30, :accepted("ann")))
  expect may_close(11, :asked("ann"), before: before) and not may_close(11, kept_on, before: before)
}

test "each new hire and volunteer has a contact" {
  expect not is_allowed("cy", coordinator, current => current.contacts.remove(each("maya", "bo")))
  expect not is_allowed("cy", coordinator, current => current.hires.put("zed", hire_from(8, :open)))
  mondays = Volunteer { profile: Profile { weekdays: [:monday] } }
  expect is_allowed("pia", current => current.volunteers.put("pia", mondays))
  expect not is_allowed("zed", current => current.volunteers.put("zed", mondays))
}

test "each buddy has volunteered" {
  expect is_allowed("bo", current => current.volunteers.remove("bo"))
  expect not is_allowed("ann", current => current.volunteers.remove("ann"))
}

test "nobody is their own buddy" { expect not may_pair("cy", "omar", :asked("omar")) }

test "nobody has two new hires whose first ten days overlap" {
  expect not may_pair("ann", "noor", :accepted("ann"))
}

test "a start refuses saved rows that overlap, and only those" {
  var saved = sample_state()
  saved.hires.put("omar", hire_from(30, :accepted("ann")))
  saved.hires.put("noor", hire_from(29, :accepted("bo")))
  expect saved.has_no_clash()
  saved.hires.put("noor", hire_from(29, each(Pairing.accepted("ann"), Pairing.kept_on("ann", []))))
  expect not saved.has_no_clash()
}

test "a start refuses saved bookings of one stand-in for one day, and only those" {
  var saved = sample_state()
  booking = Arrangement { stand_in_id: "bo", is_booked: true }
  saved.arrangements.put(("maya", march(29)), booking)
  saved.arrangements.put(("noor", march(30)), booking)
  saved.arrangements.put(("omar", march(30)), Arrangement { ..booking, is_booked: false })
  expect saved.books_nobody_twice()
  saved.arrangements.put(("noor", march(29)), booking)
  expect not saved.books_nobody_twice()
}
