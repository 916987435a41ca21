// The steps that scenes share, and their ways to read a result. Each scene starts on Monday,
// March 1, 2027. offices.tests has what they start from, and mailbox.tests reads their mail.
import calls { Edit, ExportCall, Seen }
import test_tabs { css }
import time { Date }
import server/scenarios { Checkpoint, TestClient, anonymous, checkpoint }
import ../share/plan { Plan }
import ../share/span { Span }
import ../share/weekdays { Weekday, Weekdays }
import ./account { joined, mailed_code, signed_in }
import ./availability { Availability }
import ./calendars
import ./calendars
import ./closing
import ./cover
import ./gaps { Slot }
import ./hires { Details }
import ./people { id_of, invited }
import ./picking
import ./pool
import ./requests { Terms }
import ./reset
import ./schedule { Profile }
import ./time_off

pub data Actor { id: Text, client: TestClient }

// ## Days

pub fn march(day: Int) -> Date { Date.of(2027, 3, day) else panic("March has no such day") }

// A day after 31 is in April, or later.
pub fn day_of(day: Int) -> Date { march(1).plus_days(day - 1) else panic("that's no date") }

pub fn in_march(first: Int, last: Int) -> Span { Span { first: march(first), last: march(last) } }

// For testing the matching code without a server.
pub fn in_on(name: Str, weekdays: [Weekday]) -> Availability {
  Availability { id: name, name, weekdays }
}

// ## Coordinators and volunteers

pub fn coordinator(name: Str) -> Actor {
  (client, id) = invited(name, :coordinator)
  Actor { id, client }
}

// Someone who has joined and entered their office days.
pub fn volunteered(name: Str, weekdays: Weekdays) -> TestClient {
  client = joined(name)
  profile = Profile { weekdays, team: "Design", desk: "{name}'s desk", greeting: "Hi from {name}" }
  _ = client.send(Server.schedule.save_profile(Edit.of(none, profile)))
  client
}

pub fn take_off(volunteer: TestClient, first: Int, last: Int) {
  volunteer.send(Server.time_off.add(march(first), march(last), "Surgery"))
}

// A volunteer who has been approved.
pub fn buddy(admin: TestClient, name: Str, weekdays: Weekdays) -> Actor {
  client = volunteered(name, weekdays)
  id = id_of(admin, name)
  admin.send(Server.pool.approve(id))
  Actor { id, client }
}

pub fn edit_profile(volunteer: TestClient, change: fn(edit Profile)) {
  saved = volunteer.send(Server.schedule.profile()) else panic("they haven't volunteered")
  var edited = copy saved
  change(edit edited)
  _ = volunteer.send(Server.schedule.save_profile(Edit.of(some(saved), edited)))
}

pub fn pause(volunteer: TestClient) {
  edit_profile(volunteer, profile => { profile.is_paused = true })
}

pub fn set_weekdays(volunteer: TestClient, weekdays: Weekdays) {
  edit_profile(volunteer, profile => { profile.weekdays = weekdays })
}

pub fn cancel_time_off(volunteer: TestClient) {
  for entry in volunteer.send(Server.time_off.list()) {
    volunteer.send(Server.time_off.remove(entry.id))
  }
}

// ## New hires and closed days

// New hires come in on Mondays, Tuesdays and Thursdays. From March 8, their ten days are March 8,
// 9, 11, 15, 16, 18, 22, 23, 25 and 29. A start after 31 is in April.
pub fn details_from(start: Int) -> Details {
  plan = Plan { start: day_of(start), weekdays: [:monday, :tuesday, :thursday] }
  Details { job: "Analyst", note: "Come to reception at 9:30.", plan }
}

pub fn add_hire(admin: TestClient, name: Str, start: Int) -> Text {
  admin.send(Server.hires.add(name, "{name.lower_ascii()}@example.com", details_from(start)))
}

// They choose a password, by the newest link that they've been mailed.
pub fn follow_link(name: Str, since: Checkpoint) {
  anonymous().send(Server.reset.set_password(mailed_code(name, since), "a-password"))
}

// A new hire who has followed their invitation.
pub fn new_hire(admin: TestClient, name: Str, start: Int) -> Actor {
  since = checkpoint()
  id = add_hire(admin, name, start)
  follow_link(name, since)
  Actor { id, client: signed_in(name) }
}

pub fn remove_hire(admin: TestClient, hire_id: Str) {
  admin.send(Server.hires.remove(Seen.of(admin.send(Server.hires.one(hire_id)))))
}

pub fn move_start(admin: TestClient, hire_id: Str, start: Int) {
  saved = admin.send(Server.hires.one(hire_id)).details
  _ = admin.send(Server.hires.update(hire_id, Edit.of(saved, details_from(start))))
}

pub fn edit_plan(admin: TestClient, hire_id: Str, change: fn(edit Plan)) {
  saved = admin.send(Server.hires.one(hire_id)).details
  var edited = copy saved
  change(edit edited.plan)
  _ = admin.send(Server.hires.update(hire_id, Edit.of(saved, edited)))
}

pub fn skip_day(admin: TestClient, hire_id: Str, day: Int) {
  edit_plan(admin, hire_id, plan => plan.skipped.push(march(day)))
}

// This goes on, whoever would lose their buddy. A refusal is left to the closing itself.
pub fn close_office(staff: TestClient, day: Int) {
  losing = staff.send(Server.closing.losing_buddy(day_of(day))) catch _ { [] }
  staff.send(Server.closing.close(day_of(day), losing.map(it => it.id)))
}

pub fn reopen_office(staff: TestClient, day: Int) { staff.send(Server.closing.reopen(day_of(day))) }

// ## Buddies

// The call that Ask would make now, for a new hire who has nobody yet.
pub fn asking(admin: TestClient, hire_id: Str, buddy_id: Str) -> ExportCall<()> {
  offers = admin.send(Server.picking.candidates(hire_id)).map(candidate => candidate.offer)
  offer = offers.first_where(it => it.buddy_id == buddy_id) else panic("they aren't ranked")
  Server.picking.ask(hire_id, Seen.of(:open), Seen.of(offer))
}

fn seen_terms(asked: Actor, hire_id: Str) -> Seen<Terms> {
  all_terms = asked.client.send(Server.requests.mine()).map(request => request.terms)
  Seen.of(all_terms.first_where(it => it.hire_id == hire_id) else panic("they weren't asked"))
}

pub fn accepting(asked: Actor, hire_id: Str) -> ExportCall<()> {
  Server.requests.accept(seen_terms(asked, hire_id))
}

pub fn declining(asked: Actor, hire_id: Str) -> ExportCall<()> {
  Server.requests.decline(seen_terms(asked, hire_id))
}

pub fn pair(admin: TestClient, hire_id: Str, chosen: Actor) {
  admin.send(asking(admin, hire_id, chosen.id))
  chosen.client.send(accepting(chosen, hire_id))
}

// ## Stand-ins

pub fn confirm(stand_in: Actor, hire: Actor, day: Int) {
  stand_in.client.send(Server.cover.confirm(hire.id, day_of(day)))
}

// What a coordinator's screen has for this day now.
fn seen_slot(staff: TestClient, hire: Actor, day: Int) -> Seen<Slot> {
  slots = staff.send(Server.gaps.list(hire.id)).map(gap => gap.slot)
  unlisted = Slot { hire_id: hire.id, day: march(day), arranged: none }
  Seen.of(slots.first_where(it => it.day == march(day)) else unlisted)
}

pub fn asking_stand_in(
  staff: TestClient,
  stand_in: Actor,
  hire: Actor,
  day: Int,
) -> ExportCall<()> {
  Server.gaps.ask(seen_slot(staff, hire, day), stand_in.id)
}

pub fn ask_stand_in(staff: TestClient, stand_in: Actor, hire: Actor, day: Int) {
  staff.send(asking_stand_in(staff, stand_in, hire, day))
}

pub fn taking_back(staff: TestClient, hire: Actor, day: Int) -> ExportCall<()> {
  Server.gaps.take_back(seen_slot(staff, hire, day))
}

// ## What people see

// Who is with a new hire on each of their ten days. A stand-in who has confirmed gets a "!".
pub fn companions(hire: Actor) -> Text {
  names = hire.client.send(Server.calendars.mine()).days.map(day => match day.company {
    :undecided => "?"
    :unconfirmed => "unconfirmed"
    :buddy => "buddy"
    :stand_in(other) => other.name
    :booked(other) => "{other.name}!"
    :nobody => "nobody"
  })

  names.join(" ")
}

// The same for March 11, 18 and 25 alone, if the new hire starts on March 8.
pub fn thursdays(hire: Actor) -> Text {
  words = companions(hire).split(' ').list()
  [2, 5, 8].map(index => words[index]).join(" ")
}

// The texts that match a selector on a coordinator's board.
pub fn on_board(staff: TestClient, selector: Literal) -> List<Text> {
  tab = staff.open_tab("/hires")
  shown = tab.texts(css(selector))
  tab.close()
  shown
}
