// Plays generated steps on the server and on a plain model of NOTES.md, and compares what everyone
// is sent. That covers what the claims leave out: ties, who is preferred as a stand-in, days that
// pass, people who leave, and calls that panic. The model mustn't call the server's own helpers.
import calls { Edit, Seen }
import time { Date }
import server/scenarios { TestClient, wait }
import ../share/plan { Plan }
import ../share/weekdays { Weekday, Weekdays }
import ./account { signed_in }
import ./board { GapCounts, Status }
import ./calendars
import ./closing
import ./cover { Stage }
import ./gaps { Slot }
import ./hires { Details }
import ./main { play }
import ./people
import ./picking { Offer }
import ./pool
import ./scenes {
  Actor, accepting, ask_stand_in, buddy, cancel_time_off, close_office, companions, confirm,
  declining, edit_profile, march, set_weekdays, skip_day, take_off,
}
import ./time_off

// With so few people, a buddy is often a new hire too.
type Who = ann | bo | cy | di | ed

// Days are counted from Monday, March 1.
type Day = Int where 0 <= it <= 27
type Length = Int where 1 <= it <= 9
type LaterDay = Int where 1 <= it <= 9  // an index into the ten days

// An index into a volunteer's list of days, a new hire's gaps or the coming closed days.
type Pick = Int where 0 <= it <= 2

type Step =
  | set_weekdays(Who, Weekdays)
  | set_break(Who, Bool)
  | take_off(Who, first: Day, length: Length)
  | plan_start(Who, start: Day, weekdays: Weekdays)
  | skip_day(Who, LaterDay)
  | close(Day)
  | reopen(Pick)
  | ask(hire: Who, buddy: Who)
  | accept(hire: Who)
  | decline(hire: Who)
  | pass_on_next(Who)
  | undo_passes(Who)
  | cancel_time_off(Who)
  | confirm(Who, Pick)
  | withdraw(Who, Pick)
  | ask_stand_in(hire: Who, Pick, stand_in: Who)
  | take_back(hire: Who, Pick)
  | leave_and_return(Who)
  | approve(Who)
  | wait_a_while

type Steps = List<Step> where 6 <= it.size <= 14

// Ann has accepted Di. She has also been asked to take Ed, who starts on Di's tenth day.
const opening: List<Step> = [
  :plan_start(:di, 0, [:monday, :tuesday, :wednesday, :thursday, :friday]),
  :plan_start(:ed, 11, [:monday, :tuesday, :thursday]),
  :set_weekdays(:ann, [:monday, :friday]),
  :ask(:ed, :ann),
  :ask(:di, :ann),
  :accept(:di),
]

// Ed then gets Cy as his buddy, and Di's days. Ann and Cy are both away from Tuesday to Thursday,
// when Bo is in, who is booked for two of Di's days and asked for one of Ed's.
const booking_opening: List<Step> = [
  :plan_start(:ed, 0, [:monday, :tuesday, :wednesday, :thursday, :friday]),
  :set_weekdays(:cy, [:monday, :friday]),
  :ask(:ed, :cy),
  :accept(:ed),
  :set_weekdays(:bo, [:tuesday, :wednesday, :thursday]),
  :confirm(:bo, 0),
  :ask_stand_in(:di, 2, :bo),
  :ask_stand_in(:ed, 1, :bo),
  :confirm(:bo, 2),
]

test "the server agrees with the model once stand-ins are booked and asked" (steps: Steps)
    with scenarios {
  set_time_limit(5m)
  play(() => compare_after_each(booking_opening + steps))
}

test "the server agrees with the model as bookings end in each way" with scenarios {
  play(
    () => compare_after_each(
      booking_opening + [
        :take_back(:di, 0),
        :ask_stand_in(:ed, 0, :di),
        :confirm(:di, 0),
        :pass_on_next(:bo),
        :withdraw(:bo, 1),
        :undo_passes(:bo),
        :confirm(:bo, 1),
        :set_break(:bo, true),
        :take_off(:di, 1, 1),
        :cancel_time_off(:di),
        :set_break(:bo, false),
        :confirm(:bo, 0),
        :decline(:di),
        :skip_day(:di, 1),
        :confirm(:di, 0),
        :set_weekdays(:cy, [:tuesday]),
        :wait_a_while,
        :confirm(:bo, 0),
        :leave_and_return(:bo),
        :approve(:bo),
      ]
    )
  )
}

test "the server agrees with a plain model" (steps: Steps) with scenarios {
  set_time_limit(5m)
  play(() => compare_after_each(steps))
}

test "the server agrees with the model as days run out, and people come and go" with scenarios {
  play(() => compare_after_each([
    :accept(:ed),
    :pass_on_next(:bo),
    :take_off(:cy, 8, 1),
    :set_break(:bo, true),
    :wait_a_while,
    :wait_a_while,
    :decline(:di),
    :accept(:ed),
    :plan_start(:ed, 12, [:tuesday, :friday]),
    :accept(:ed),
    :leave_and_return(:ann),
    :ask(:ed, :ann),
    :approve(:ann),
    :ask(:ed, :di),
    :accept(:ed),
    :plan_start(:di, 20, [:monday]),
    :leave_and_return(:di),
  ]))
}

test "the server agrees with the model when two new hires share a stand-in" with scenarios {
  play(() => compare_after_each([
    :set_weekdays(:cy, [:monday]),
    :plan_start(:ed, 1, [:tuesday, :thursday]),
    :ask(:ed, :cy),
    :accept(:ed),
    :pass_on_next(:bo),
  ]))
}

test "the server agrees with the model as the days change again and again" with scenarios {
  play(() => compare_after_each([
    :skip_day(:di, 4),
    :accept(:ed),
    // Day ten is the only accepted day here, and then day five, which had been skipped, is.
    :plan_start(:di, 11, [:monday]),
    :plan_start(:di, 4, [:saturday, :sunday]),
    :plan_start(:di, 0, [:monday, :tuesday, :wednesday, :thursday, :friday]),
    :plan_start(:di, 11, [:monday]),
    // Nine of these were among the last ten, but she never accepted them.
    :plan_start(:di, 14, [:monday]),
    :plan_start(:di, 0, [:monday, :tuesday, :wednesday, :thursday, :friday]),
    :accept(:di),
    :skip_day(:di, 1),
    :wait_a_while,
    :wait_a_while,
    :wait_a_while,
    // The old days are over.
    :plan_start(:di, 0, [:monday]),
    :accept(:di),
    :skip_day(:di, 9),
    :leave_and_return(:ann),
  ]))
}

test "the server agrees with the model as the office closes and reopens" with scenarios {
  play(
    () => compare_after_each(
      booking_opening + [
        :close(0),
        :close(1),
        :close(5),
        :close(1),
        :accept(:di),
        :plan_start(:bo, 5, [:monday]),
        :reopen(0),
        :accept(:ed),
        // Cy then has Ed, and Bo from the day after Ed's tenth.
        :plan_start(:bo, 12, [:monday, :tuesday]),
        :ask(:bo, :cy),
        :accept(:bo),
        :skip_day(:di, 3),
        :close(3),
        :close(14),
        :reopen(0),
        :wait_a_while,
        :close(4),
        :close(6),
        :plan_start(:ed, 4, [:saturday, :sunday]),
        :reopen(1),
      ]
    )
  )
}

// Closing is only two of the many kinds of step, so this begins with some days closed.
test "the server agrees with the model once days are closed" (closed: [Day; 3], steps: Steps)
    with scenarios {
  set_time_limit(5m)
  play(() => compare_after_each(booking_opening + closed.map(day => Step.close(day)) + steps))
}

fn compare_after_each(steps: [Step]) {
  admin = signed_in("admin")
  var office = Office { admin, actors: Who.all.map(who => buddy(admin, who.name, usual_days)) }
  var model = Model { people: Who.all.map(_ => Person {}) }
  for index, step in opening + steps {
    if step is :close(day) and model.losing_buddy(day) is some(losing) {
      named = admin.send(Server.closing.losing_buddy(date(day)))
      expect named.map(it => it.name) == losing.map(who => Text(who.name))
    }

    expect office.apply(step) == model.apply(step)
    if index >= opening.size { compare(office, model) }
  }
}

fn compare(office: Office, model: Model) {
  expect office.admin.send(Server.closing.coming()) == model.coming_closed().map(day => date(day))
  for who in Who.all {
    actor = office.actor(who)
    duties = actor.client.send(Server.cover.mine()).duties
    expect duties.map(it => (it.day, it.hire_name, it.stage)) == model.duties(who)
      .map(((day, hire)) => (date(day), Text(hire.name), model.stage(hire, day)))
    if model.hire(who) is none { continue }

    ranked = office.admin.send(Server.picking.candidates(actor.id))
    expect ranked.map(it => it.name) == model.ranking(who).map(it => Text(it.name))
    expect companions(actor) == model.days(who).map(day => model.company(who, day)).join(" ")
    (calendar, days) = (actor.client.send(Server.calendars.mine()), model.days(who))
    expect calendar.days.map(day => day.date) == days.map(day => date(day))
    expect calendar.closed
      == model.closed.filter(day => days[0] < day < days[9]).sorted().map(day => date(day))
    row = office.admin.send(Server.board.one(actor.id))
    expect (row.status, row.gaps) == (model.status(who), model.gap_counts(who))
    listed = office.admin.send(Server.gaps.list(actor.id))
    expect listed.map(
      gap => (gap.slot.day, gap.stand_in, gap.stage, gap.choices.map(it => it.name))
    )
      == model.days_to_arrange(who).map(day => {
        chosen = model.stand_ins(day)[Int(who)]
        choices = if model.stage(who, day) is :booked { [] } else { model.who_to_ask(who, day) }
        (
          date(day),
          Text(chosen?.name else ""),
          chosen.map(_ => model.stage(who, day)),
          choices.map(it => Text(it.name)),
        )
      })
  }

  expect office.admin.send(Server.board.list()).map(it => (it.name, it.buddy)).sorted()
    == Who.all.filter_map(
      who => some((Text(who.name), Text((try model.hire(who)).buddy?.name else "")))
    )
}

const usual_days: Weekdays = [:tuesday, :thursday]

fn date(day: Int) -> Date { march(1).plus_days(day) else never }

// ## The model

// `planned` has a year of their plan's days, and `days` the first ten of those that are open.
// `accepted` has the days that the buddy last accepted. One who has some and is asked is kept on.
data Hire {
  planned: List<Int>,
  days: List<Int>,
  buddy: Who? = none,
  accepted: List<Int> = [],
  is_asked: Bool = false,
}

fn Hire.has_buddy(self) -> Bool { not @accepted.is_empty() }

data Person {
  weekdays: List<Weekday> = usual_days,
  days_off: List<Int> = [],
  passes: List<Int> = [],
  is_approved: Bool = true,
  is_on_break: Bool = false,
  hire: Hire? = none,
}

// A request or a booking.
data Promise { hire: Who, day: Int, stand_in: Who, is_booked: Bool }

data Model {
  people: List<Person>,
  promises: List<Promise> = [],
  closed: List<Int> = [],
  today: Int = 0,
}

fn Model.hire(self, who: Who) -> Hire? { @people[Int(who)].hire }
fn Model.days(self, hire: Who) -> List<Int> { @hire(hire)?.days else [] }
fn Model.is_current(self, hire: Who) -> Bool { @days(hire).any(day => day >= @today) }

fn Model.coming_closed(self) -> List<Int> { @closed.filter(day => day >= @today).sorted() }

fn Model.is_in(self, who: Who, day: Int) -> Bool {
  person = @people[Int(who)]
  has_started = day >= (@days(who).first() else 0)
  has_started and person.weekdays.has(Weekday.all[day % 7]) and not person.days_off.has(day)
}

fn Model.available(self, hire: Who) -> List<Who> {
  Who.all.filter(
    who => who != hire and @people[Int(who)].is_approved and not @people[Int(who)].is_on_break
  )
}

// The new hires that `who` has accepted or is kept on for, apart from `hire`.
fn Model.others_of(self, who: Who, hire: Who) -> List<Hire> {
  others = Who.all.filter(other => other != hire).filter_map(other => @hire(other))
  others.filter(other => other.has_buddy() and other.buddy == who)
}

fn Model.is_busy(self, who: Who, hire: Who, first: Int, last: Int) -> Bool {
  @others_of(who, hire).any(other => max(first, other.days[0]) <= min(last, other.days[9]))
}

fn Model.is_free(self, who: Who, hire: Who) -> Bool {
  not @is_busy(who, hire, @days(hire)[0], @days(hire)[9])
}

fn Model.ranking(self, hire: Who) -> List<Who> {
  days = @days(hire)
  @available(hire).sorted_by(who => {
    missed = days.count(day => not @is_in(who, day))
    (
      not @is_in(who, days[0]),
      missed,
      not @is_free(who, hire),
      @others_of(who, hire).size,
      who.name,
    )
  })
}

fn Model.status(self, who: Who) -> Status {
  hire = @hire(who) else panic("only a new hire is on the board")
  if not @is_current(who) { return :finished }
  buddy = hire.buddy else return :needs_buddy
  if hire.is_asked {
    return if @is_free(buddy, who) { :asked } else { :cannot_accept }
  }

  if hire.days[0] < @today { return :under_way }
  if @is_in(buddy, hire.days[0]) { :ready } else { :away_on_day_one }
}

// In the words that `companions` uses.
fn Model.company(self, hire: Who, day: Int) -> Text {
  if @promise(hire, day) is some(it) and it.is_booked { return "{it.stand_in.name}!" }
  some(Hire { buddy: some(buddy), accepted, .. }) = @hire(hire) else return "?"
  if accepted.is_empty() { return "?" }
  if not accepted.has(day) { return "unconfirmed" }
  if @is_in(buddy, day) { return "buddy" }
  @stand_ins(day)[Int(hire)]?.name else "nobody"
}

fn Model.is_gap(self, hire: Who, day: Int) -> Bool {
  some(Hire { days, buddy: some(buddy), accepted, .. }) = @hire(hire) else return false
  days.has(day) and accepted.has(day) and not @is_in(buddy, day)
}

fn Model.who_can_cover(self, hire: Who, day: Int) -> List<Who> {
  @available(hire).filter(who => @is_in(who, day) and not @people[Int(who)].passes.has(day))
}

// Each person's stand-in on this day, if they have one.
fn Model.stand_ins(self, day: Int) -> List<Who?> {
  var chosen: List<Who?> = Who.all.map(hire => @promise(hire, day)?.stand_in)
  waiting = Who.all.filter(hire => @is_gap(hire, day) and @promise(hire, day) is none)
  for hire in waiting.sorted_by(it => (@days(it)[0], it.name)) {
    buddy = @hire(hire)?.buddy else panic("a gap is a buddy's")
    chosen[Int(hire)] = @who_can_cover(hire, day).min_by(who => {
      uncovered = @days(hire).count(other => not @is_in(buddy, other) and not @is_in(who, other))
      (chosen.count(it => it == who), @is_busy(who, hire, day, day), uncovered, who.name)
    })
  }

  chosen
}

fn Model.duties(self, who: Who) -> List<(Int, Who)> {
  all_days = Who.all.flat_map(hire => @days(hire).map(day => (day, hire)))
  all_days
    .filter(((day, hire)) => day >= @today and @stand_ins(day)[Int(hire)] == who)
    .sorted_by(it => it.0)
}

fn Model.promise(self, hire: Who, day: Int) -> Promise? {
  @promises.first_where(it => it.hire == hire and it.day == day)
}

fn Model.stage(self, hire: Who, day: Int) -> Stage {
  promise = @promise(hire, day) else return :suggested
  if promise.is_booked { :booked } else { :asked }
}

fn Model.is_booked_on(self, who: Who, day: Int) -> Bool {
  @promises.any(it => it.is_booked and it.stand_in == who and it.day == day)
}

fn Model.who_to_ask(self, hire: Who, day: Int) -> List<Who> {
  if day < @today or not @is_gap(hire, day) { return [] }
  @who_can_cover(hire, day).filter(who => not @is_booked_on(who, day))
}

fn Model.days_to_arrange(self, hire: Who) -> List<Int> {
  @days(hire).filter(day => day >= @today and (@is_gap(hire, day) or @stage(hire, day) is :booked))
}

fn Model.gap_counts(self, hire: Who) -> GapCounts {
  coming = @days(hire).filter(day => day >= @today and @is_gap(hire, day))
  GapCounts {
    coming: coming.size,
    booked: coming.count(day => @stage(hire, day) is :booked),
    nobody: coming.count(day => @company(hire, day) == "nobody"),
  }
}

fn Model.has_ended(self, promise: Promise) -> Bool {
  Promise { hire, day, stand_in, is_booked } = promise
  if not is_booked { return not @who_to_ask(hire, day).has(stand_in) }
  is_buddy_in = @hire(hire)?.accepted.has(day) == true and not @is_gap(hire, day)
  not @is_in(stand_in, day)
    or not @people[Int(stand_in)].is_approved
    or not @days(hire).has(day)
    or is_buddy_in
}

fn Model.set_promise(edit self, hire: Who, day: Int, stand_in: Who?, is_booked: Bool = false) {
  @promises.retain(it => it.hire != hire or it.day != day)
  if stand_in is some(who) {
    @promises.push(Promise { hire, day, stand_in: who, is_booked })
  }
}

// Returns whether the step is allowed.
fn Model.apply(edit self, step: Step) -> Bool {
  is_allowed = @take_step(step)
  @promises = @promises.filter(it => not @has_ended(it))
  is_allowed
}

fn Model.take_step(edit self, step: Step) -> Bool {
  match step {
    :set_weekdays(who, weekdays) => @people[Int(who)].weekdays = weekdays
    :set_break(who, is_on) => @people[Int(who)].is_on_break = is_on
    :take_off(who, first, length) => {
      if first + length <= @today { return false }
      @people[Int(who)].days_off += List.filled_by(length, n => first + n)
    }
    :plan_start(who, start, weekdays) => {
      if @closed.has(start) { return false }
      year = List.filled_by(365, n => start + n)
      return @change_days(
        who,
        year.filter(day => day == start or weekdays.has(Weekday.all[day % 7])),
      )
    }
    :skip_day(who, index) => {
      Hire { planned, days, .. } = @hire(who) else return false
      return @change_days(who, planned.filter(day => day != days[index]))
    }
    :close(day) => {
      if day < @today or Who.all.any(who => @days(who).first() == day) { return false }
      if not @closed.has(day) { @set_closed(@closed + [day]) }
    }
    :reopen(pick) => {
      day = @coming_closed().get(pick) else return false
      @set_closed(@closed.filter(other => other != day))
    }
    :ask(hire, who) => {
      if not @is_current(hire) or not @available(hire).has(who) { return false }
      if @hire(hire)?.buddy == who { return true }
      if not @is_free(who, hire) { return false }
      @pair(hire, who)
    }
    :accept(hire) => {
      who = @hire(hire)?.buddy else return false
      if not @is_current(hire) or not @is_free(who, hire) { return false }
      @pair(hire, who, is_accepted: true)
    }
    :decline(hire) => {
      if not @is_current(hire) or @hire(hire)?.buddy is none { return false }
      @pair(hire, none)
    }
    :pass_on_next(who) => {
      (day, _) = @duties(who).first() else return false
      @people[Int(who)].passes.push(day)
    }
    :undo_passes(who) => @people[Int(who)].passes.retain(day => day < @today)
    :cancel_time_off(who) => @people[Int(who)].days_off = []
    :confirm(who, pick) => {
      (day, hire) = @duties(who).get(pick) else return false
      if @stage(hire, day) is :booked { return true }
      if @is_booked_on(who, day) { return false }
      @set_promise(hire, day, who, is_booked: true)
    }
    :withdraw(who, pick) => {
      (day, hire) = @duties(who).get(pick) else return false
      if @stage(hire, day) is not :booked { return false }
      @set_promise(hire, day, none)
      @people[Int(who)].passes.push(day)
    }
    :ask_stand_in(hire, pick, who) => {
      day = @days_to_arrange(hire).get(pick) else return false
      if @stage(hire, day) is :booked or not @who_to_ask(hire, day).has(who) { return false }
      @set_promise(hire, day, who)
    }
    :take_back(hire, pick) =>
      @set_promise(hire, @days_to_arrange(hire).get(pick) else return false, none)
    :leave_and_return(who) => {
      @people[Int(who)].hire = none
      @people[Int(who)].is_approved = false
      for hire in Who.all {
        if @is_current(hire) and @hire(hire)?.buddy == who { @pair(hire, none) }
      }
    }
    :approve(who) => @people[Int(who)].is_approved = true
    :wait_a_while => @today += 6
  }

  true
}

// This is none if the day can't be closed.
fn Model.losing_buddy(self, day: Day) -> List<Who>? {
  var after = copy self
  if not after.apply(:close(day)) { return none }
  Who.all.filter(who => @hire(who)?.has_buddy() == true and after.hire(who)?.has_buddy() == false)
}

fn Model.set_closed(edit self, take closed: List<Int>) {
  @closed = closed
  for who in Who.all {
    if @hire(who) is some(hire) { expect @change_days(who, hire.planned) }
  }
}

fn Model.change_days(edit self, who: Who, planned: [Int]) -> Bool {
  days = planned.filter(day => not @closed.has(day))[..10].list()
  was = @hire(who) else Hire { planned, days: [] }
  var hire = Hire { ..was, planned, days }
  if days != was.days {
    if days[9] < @today { return false }
    if not @is_current(who) {
      hire.buddy = @available(who).first_where(it => it == was.buddy)
    }

    hire.is_asked = hire.buddy is not none
    is_kept_on = @is_current(who)
      and was.accepted.any(day => days.has(day))
      and was.buddy is some(buddy)
      and not @is_busy(buddy, who, days[0], days[9])
    if not is_kept_on { hire.accepted = [] }
  }

  @people[Int(who)].hire = hire
  true
}

fn Model.pair(edit self, who: Who, buddy: Who?, is_accepted: Bool = false) {
  var hire = @hire(who) else panic("only a new hire has a buddy")
  hire.buddy = buddy
  hire.accepted = if is_accepted { hire.days } else { [] }
  hire.is_asked = buddy is not none and not is_accepted
  @people[Int(who)].hire = hire
}

// ## The same steps on the server

data Office { admin: TestClient, actors: List<Actor> }

fn Office.actor(self, who: Who) -> Actor { @actors[Int(who)] }

// Returns whether the step was allowed. Anything but a plain refusal fails the test.
fn Office.apply(edit self, step: Step) -> Bool {
  @send(step) catch refusal {
    expect refusal.kind is :invalid | :not_found
    false
  }
}

// Returns false if the page would have no button for the step.
fn Office.send(edit self, step: Step) -> Bool {
  match step {
    :set_weekdays(who, weekdays) => set_weekdays(@actor(who).client, weekdays)
    :set_break(who, is_on) =>
      edit_profile(@actor(who).client, profile => { profile.is_paused = is_on })
    :take_off(who, first, length) =>
      @actor(who).client.send(Server.time_off.add(date(first), date(first + length - 1), ""))
    :plan_start(who, start, weekdays) => @plan_start(who, Plan { start: date(start), weekdays })
    :skip_day(who, index) => {
      var plan = @admin.send(Server.hires.one(@actor(who).id)).details.plan
      plan.skipped.push(@admin.send(Server.calendars.of_hire(@actor(who).id)).days[index].date)
      @plan_start(who, plan)
    }
    :close(day) => close_office(@admin, day + 1)
    :reopen(pick) => @admin.send(
      Server.closing.reopen(@admin.send(Server.closing.coming()).get(pick) else return false)
    )
    :ask(hire, who) => @ask(@actor(hire).id, @actor(who).id)
    :accept(hire) | :decline(hire) => {
      id = @actor(hire).id
      buddy_id = @admin.send(Server.board.one(id)).pairing.buddy_id()
      asked = @actors.first_where(it => it.id == buddy_id) else return false
      asked.client.send(
        if step is :accept(_) { accepting(asked, id) } else { declining(asked, id) }
      )
    }
    :pass_on_next(who) => {
      client = @actor(who).client
      duty = client.send(Server.cover.mine()).duties.first() else return false
      client.send(Server.cover.pass(duty.day))
    }
    :undo_passes(who) => {
      client = @actor(who).client
      for day in client.send(Server.cover.mine()).passed {
        client.send(Server.cover.undo_pass(day))
      }
    }
    :cancel_time_off(who) => cancel_time_off(@actor(who).client)
    :confirm(who, pick) | :withdraw(who, pick) => {
      client = @actor(who).client
      duty = copy client.send(Server.cover.mine()).duties.get(pick) else return false
      client.send(
        if step is :confirm(_, _) {
          Server.cover.confirm(duty.hire_id, duty.day)
        } else {
          Server.cover.withdraw(duty.hire_id, duty.day)
        }
      )
    }
    :ask_stand_in(hire, pick, who) =>
      @admin.send(Server.gaps.ask(@slot(hire, pick) else return false, @actor(who).id))
    :take_back(hire, pick) =>
      @admin.send(Server.gaps.take_back(@slot(hire, pick) else return false))
    :leave_and_return(who) => {
      for is_disabled in [true, false] {
        @admin.send(Server.people.set_disabled(@actor(who).id, is_disabled))
      }

      @actors[Int(who)].client = signed_in(who.name)
    }
    :approve(who) => @admin.send(Server.pool.approve(@actor(who).id))
    :wait_a_while => {
      wait(24h * 6)

      // A session only lasts 30 days.
      @admin = signed_in("admin")
      for who in Who.all { @actors[Int(who)].client = signed_in(who.name) }
    }
  }

  true
}

fn Office.slot(self, hire: Who, pick: Pick) -> Seen<Slot>? {
  Seen.of((try @admin.send(Server.gaps.list(@actor(hire).id)).get(pick)).slot)
}

fn Office.plan_start(self, who: Who, plan: Plan) {
  (id, details) = (@actor(who).id, Details { plan })
  if @admin.send(Server.board.list()).any(it => it.id == id) {
    saved = @admin.send(Server.hires.one(id)).details
    _ = @admin.send(Server.hires.update(id, Edit.of(saved, details)))
  } else {
    _ = @admin.send(Server.hires.add(who.name, "{who.name}@example.com", details))
  }
}

// This sends the call even for someone who isn't ranked, so that it's the server that refuses.
fn Office.ask(self, hire_id: Str, buddy_id: Str) {
  pairing = @admin.send(Server.board.one(hire_id)).pairing
  offers = @admin.send(Server.picking.candidates(hire_id)).map(it => it.offer)
  offer = offers.first_where(it => it.buddy_id == buddy_id) else Offer { buddy_id, presence: [] }
  @admin.send(Server.picking.ask(hire_id, Seen.of(pairing), Seen.of(offer)))
}
