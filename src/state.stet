// What the server saves. Rows are held in memory, and each change is synced to a log on disk before
// the reply is sent.
part rules

import time { Date }
import server/members
import server/private_rows { Private }
import server/saved_state
import server/store
import ../share/closed_days { ClosedDays }
import ../share/plan { Plan }
import ../share/span { Span }
import ../share/weekdays { Weekdays }
import ./arrangements
import ./names
import ./notices
import ./office
import ./roles { Role }
import ./saved_facts { are_apart, booked_id, buddy_of }

// A form shows the message that follows each `where`.
pub type UserName = Text
  where not it.is_blank() and it.char_count() <= 100, "Enter a name of up to 100 characters."

pub type Line = Text where it.char_count() <= 100, "Keep this to 100 characters."
pub type Paragraph = Text where it.char_count() <= 500, "Keep this to 500 characters."

// A copy of what queries and rules need to know about an account. `has_left` means it's disabled.
pub data Contact { name: UserName, email: Text, has_left: Bool = false }

// What a volunteer says about themselves.
pub data Profile {
  weekdays: Weekdays,
  team: Line = "",
  desk: Line = "",
  greeting: Paragraph = "",
  is_paused: Bool = false,
}

// The reason for an absence isn't here, but in `State.reasons`.
pub data Absence { id: Text, span: Span }

// `passes` has the days on which they won't stand in, though they're in the office.
pub data Volunteer { profile: Profile, absences: List<Absence> = [], passes: List<Date> = [] }

// What a coordinator says about a new hire. The note tells them what to do on day one.
pub data Details { job: Line = "", note: Paragraph = "", plan: Plan }

// These hold the buddy's id. One who is kept on has been asked about new days, and stays the buddy
// until they answer. `accepted_days` has the ten that they last accepted.
pub type Pairing =
  | open
  | asked(Text)
  | accepted(Text)
  | kept_on(id: Text, accepted_days: List<Date>)

pub fn Pairing.buddy_id(self) -> Text? {
  match self {
    :open => none
    :asked(id) | :accepted(id) | :kept_on(id, _) => id
  }
}

// The buddy whom the new hire can count on, since they've accepted or are kept on.
pub fn Pairing.committed_id(self) -> Text? {
  if self is :asked(_) { none } else { @buddy_id() }
}

// The buddy who has yet to answer.
pub fn Pairing.asked_id(self) -> Text? {
  if self is :accepted(_) { none } else { @buddy_id() }
}

// `asked_by` is the coordinator who last asked someone, and `declined_by` has the buddies who said
// no, or stepped down.
pub data Hire {
  details: Details,
  pairing: Pairing = :open,
  asked_by: Text = "",
  declined_by: List<Text> = [],
}

pub fn Hire.days(self, closed: ClosedDays) -> List<Date> { @details.plan.days(closed) }

pub fn Hire.accepted_days(self, closed: ClosedDays) -> List<Date> {
  match @pairing {
    :open | :asked(_) => []
    :accepted(_) => @days(closed)
    :kept_on(_, days) => days
  }
}

// Whether this is one of the ten days, and the buddy has accepted it.
pub fn Hire.has_accepted(self, day: Date, closed: ClosedDays) -> Bool {
  @accepted_days(closed).has(day) and @days(closed).has(day)
}

pub fn Hire.span(self, closed: ClosedDays) -> Span {
  claim result == Span { first: @details.plan.start, last: @details.plan.days(closed)[9] }

  @details.plan.span(closed)
}

pub data HireIndexes { buddy: store.Index<Text> }

pub HireIndexes is store.Indexes<Text, Hire> {
  fn add_keys(edit self, _id: Text, hire: Hire) {
    if hire.pairing.buddy_id() is some(id) { @buddy.add(id) }
  }
}

// A stand-in for one new hire on one day. A coordinator has asked them, or else they've confirmed
// it and are booked.
pub data Arrangement { stand_in_id: Text, is_booked: Bool }

pub data ArrangementIndexes { stand_in: store.Index<(Text, Date)> }

pub ArrangementIndexes is store.Indexes<(Text, Date), Arrangement> {
  fn add_keys(edit self, key: (Text, Date), arranged: Arrangement) {
    @stand_in.add((arranged.stand_in_id, key.1))
  }
}

// access.stet says who may see these rows.
pub type State {
  pub contacts: store.Table<Text, Contact> = store.Table(),                         // by user id
  pub volunteers: store.Table<Text, Volunteer> = store.Table(),                     // by user id
  pub hires: store.Table<Text, Hire, store.InMemory, HireIndexes> = store.Table(),  // by user id

  // For each approved volunteer, the id of the coordinator who approved them.
  pub approvals: store.Table<Text, Text> = store.Table(),

  // By the new hire's id and the day.
  pub arrangements: store.Table<(Text, Date), Arrangement, store.InMemory, ArrangementIndexes> =
    store.Table(),

  // By the absence's id. Each is private to the person who is away.
  pub reasons: store.Table<Text, Private<Line>> = store.Table(),
  pub time_zone: Text = "UTC",

  // This isn't a table, since every new hire's days are worked out from it as a whole, on the page
  // too. It only grows by a few days a year.
  pub closed: ClosedDays = ClosedDays {},
}

pub State is store.Tables

pub fn State.contact(self, user_id: Str) -> Contact {
  @contacts.get(user_id) else panic("every account is made with a contact")
}

pub fn State.volunteer(self, buddy_id: Str) -> Volunteer {
  @volunteers.get(buddy_id) else panic("every buddy has volunteered")
}

// This is `all_changes` for the new hires. Closing or reopening a day can change someone's ten days
// without editing their row, so it then tests the other rows too, each of them once.
pub fn State.all_hire_changes(self, before: State, rule: fn(Text, Hire?, Hire?) -> Bool) -> Bool {
  if not @hires.all_changes(before.hires, rule) { return false }
  @closed == before.closed or @hires.all().keys().all(id => {
    (was, now) = (before.hires.get(id), @hires.get(id))
    was != now or rule(id, was, now)
  })
}

// Returns the id of another new hire whom the buddy is committed to for days that overlap `span`.
pub fn State.clash(self, buddy_id: Str, hire_id: Str, span: Span) -> Text? {
  @clash_if_closed(@closed, buddy_id, hire_id, span)
}

// The same, if these were the closed days.
pub fn State.clash_if_closed(
  self,
  closed: ClosedDays,
  buddy_id: Str,
  hire_id: Str,
  span: Span,
) -> Text? {
  claim (result is none) == every id: Text {
    if id != hire_id and @hires.row(id) is some(hire) and buddy_of(hire) == buddy_id {
      not hire.span(closed).overlaps(span)
    }
  }

  for row in @hires.all_with_key(it => it.buddy, buddy_id) {
    other = row.value()
    if row.key() != hire_id
        and other.pairing.committed_id() == buddy_id
        and other.span(closed).overlaps(span) {
      return row.key()
    }
  }

  none
}

pub fn State.clash_name(self, buddy_id: Str, hire_id: Str, span: Span) -> Text? {
  @contact(try @clash(buddy_id, hire_id, span)).name
}

// Whether the volunteer is booked on this day for anyone but this new hire.
pub fn State.is_booked_elsewhere(self, stand_in_id: Text, hire_id: Str, day: Date) -> Bool {
  claim result == any other_id: Text {
    other_id != hire_id and booked_id(self, other_id, day) == stand_in_id
  }

  for row in @arrangements.all_with_key(it => it.stand_in, (stand_in_id, day)) {
    if row.key().0 != hire_id and row.value().is_booked { return true }
  }

  false
}

pub const database = saved_state.Database<State>.new()

// Users sign in with an email address that they've shown is theirs. Their session is in a cookie.
pub const store_options: saved_state.Options = saved_state.Options {
  members: members.Options {
    token_transport: :cookie,
    names: :confirmed_emails,
    // So that an admin who leaves can be removed by another.
    top_role: Role.admin.rank(),
  },
}
