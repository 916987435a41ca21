// Proves that why someone is away makes no difference to what others can read. Nothing calls this.
import calls { CallError }
import error
import time { Date }
import server/backend { Now, Staff, Tx, User }
import server/private_rows { Private }
import ../share/closed_days { ClosableDate }
import ./account
import ./board
import ./calendars
import ./closing
import ./cover
import ./gaps
import ./hires
import ./picking
import ./pool
import ./requests
import ./schedule
import ./state { Line, State }
import ./time_off

// Every query that takes the State. Add a case for each new one.
pub type Query =
  | my_name
  | board_list(Staff)
  | board_one(Staff, Text)
  | is_starting
  | my_calendar
  | calendar_of(Staff, Text)
  | coming_closed_days(Staff)
  | closed_days(Staff)
  | losing_buddy(Staff, ClosableDate)
  | my_cover
  | gaps_of(Staff, Text)
  | hire(Staff, Text)
  | candidates(Staff, Text)
  | pool_list(Staff)
  | my_requests
  | my_profile
  | my_standing
  | my_time_off

// Replacing someone else's reason changes no reply and no refusal, even for an admin.
pub fn reason_changes_no_reply(
  db: State,
  user: User,
  now: Now,
  asked: Query,
  absence_id: Text,
  other_reason: Line,
) -> ProofOnly<Bool> fails nothing {
  claim result

  stored = db.reasons.get(absence_id) else return proof_only(true)
  if stored.owner == user.id { return proof_only(true) }

  var other = copy db

  // allow(lost-edit): this state is only for comparing.
  other.reasons.put(absence_id, Private(stored.owner, other_reason))
  match asked {
    :my_name => agree(db, other, it => account.my_name(user, it))
    :board_list(staff) => agree(db, other, it => board.list(staff, it, now))
    :board_one(staff, id) => agree(db, other, it => board.one(staff, it, now, id))
    :is_starting => agree(db, other, it => calendars.is_starting(user, it, now))
    :my_calendar => agree(db, other, it => calendars.mine(user, it, now))
    :calendar_of(staff, id) => agree(db, other, it => calendars.of_hire(staff, it, now, id))
    :coming_closed_days(staff) => agree(db, other, it => closing.coming(staff, it, now))
    :closed_days(staff) => agree(db, other, it => closing.all(staff, it))
    :losing_buddy(staff, day) => agree(db, other, it => closing.losing_buddy(staff, it, now, day))
    :my_cover => agree(db, other, it => cover.mine(user, it, now))
    :gaps_of(staff, id) => agree(db, other, it => gaps.list(staff, it, now, id))
    :hire(staff, id) => agree(db, other, it => hires.one(staff, it, id))
    :candidates(staff, id) => agree(db, other, it => picking.candidates(staff, it, id))
    :pool_list(staff) => agree(db, other, it => pool.list(staff, it, now))
    :my_requests => agree(db, other, it => requests.mine(user, it, now))
    :my_profile => agree(db, other, it => schedule.profile(user, it))
    :my_standing => agree(db, other, it => schedule.standing(user, it))
    :my_time_off => agree(db, other, it => time_off.list(user, it, now))
  }
}

// Whichever reason is given, the other tables end up the same. So it isn't copied into one of them.
pub fn reason_is_saved_nowhere_else(
  db: State,
  user: User,
  tx: Tx,
  first: Date,
  last: Date?,
  reason: Line,
  other_reason: Line,
) -> ProofOnly<Bool> fails nothing {
  claim result

  one = outcome(() => without_reasons_after_adding(db, user, tx, first, last, reason))
  other = outcome(() => without_reasons_after_adding(db, user, tx, first, last, other_reason))
  proof_only(identical(one, other))
}

fn without_reasons_after_adding(
  db: State,
  user: User,
  tx: Tx,
  first: Date,
  last: Date?,
  reason: Line,
) -> State {
  var after = copy db, own_tx = copy tx

  // allow(lost-edit): this is a dry run.
  time_off.add(user, edit after, edit own_tx, first, last, reason)
  after.reasons = copy db.reasons
  after
}

type Outcome<T> = replied(T) | refused(CallError) | failed(error.Error)

fn agree<T>(
  one: State,
  other: State,
  reply: fn(State) -> T fails CallError | error.Error,
) -> ProofOnly<Bool> {
  (first, second) = (outcome(() => reply(one)), outcome(() => reply(other)))
  proof_only(identical(first, second))
}

fn outcome<T>(reply: fn() -> T fails CallError | error.Error) -> Outcome<T> {
  replied = reply() catch e {
    return match e {
      CallError(refusal) => :refused(refusal)
      error.Error(failure) => :failed(failure)
    }
  }

  :replied(replied)
}
