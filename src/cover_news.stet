// Who is told what about a stand-in's day. notices.stet sends it.
import json { Json }
import time { Date }
import zone
import ./arrangements
import ./roles { Role }
import ./state { Arrangement, State }

// The first three are for the volunteer, and `lost` is for the new hire. The rest are for the
// coordinator who last asked a buddy for them, or for the other coordinators in that one's place.
pub type CoverNews = asked | request_ended | booking_ended | lost | uncovered | uncovered_for_others

pub CoverNews is Json {
  is_saved = true
  uncovered_for_others as "uncovered_unheard"
}

// `db` is as the change leaves it.
pub fn who_to_tell(
  db: State,
  hire_id: Text,
  day: Date,
  was: Arrangement?,
  now: Arrangement?,
) -> List<(Text, CoverNews)> {
  var told = List<(Text, CoverNews)>()
  if now is some(request) and not request.is_booked { told.push((request.stand_in_id, :asked)) }
  ended = was else return told
  if now?.stand_in_id == ended.stand_in_id { return told }

  told.push((ended.stand_in_id, if ended.is_booked { :booking_ended } else { :request_ended }))
  if ended.is_booked
      and arrangements.lacks_buddy(db, hire_id, day)
      and db.hires.get(hire_id) is some(hire) {
    told.push((hire_id, :lost))
    told.push((hire.asked_by, :uncovered))
  }

  told
}

pub fn CoverNews.is_still_true(
  self,
  db: State,
  to_id: Str,
  hire_id: Text,
  day: Date,
  today: Date,
) -> Bool {
  if day < today { return false }
  arranged = arrangements.current(db, hire_id, day, today)
  (is_theirs, is_booked) = (arranged?.stand_in_id == to_id, arranged?.is_booked == true)
  match self {
    :asked => is_theirs and not is_booked
    :request_ended => not is_theirs
    :booking_ended => not (is_theirs and is_booked)
    :lost | :uncovered | :uncovered_for_others =>
      not is_booked and arrangements.lacks_buddy(db, hire_id, day)
  }
}

pub table CoverNews.least_role(self) -> Role {
  :asked or :request_ended or :booking_ended or :lost => :member
  :uncovered or :uncovered_for_others                 => :coordinator
}

// What the other coordinators are told, if this is for one who has gone.
pub table CoverNews.for_others(self) -> CoverNews? {
  :uncovered => :uncovered_for_others
  else       => none
}

// Returns the subject, and the text that goes above the link. Nothing here knows why it ended.
pub fn CoverNews.wording(self, name: Str, date: Date) -> (Text, Text) {
  day = zone.format("%A, %B %-d", date.start_of_day())
  match self {
    :asked => (
      "Can you stand in?",
      "You've been asked to stand in for {name} on {day}. Confirm or pass here:",
    )
    :request_ended =>
      ("A change of plan", "You're no longer asked to stand in for {name} on {day}.")
    :booking_ended =>
      ("A change of plan", "You're no longer booked to stand in for {name} on {day}. Thank you!")
    :lost => (
      "A change of plan",
      "You no longer have a confirmed stand-in on {day}. See who will be there:",
    )
    :uncovered | :uncovered_for_others => (
      "A new hire needs a stand-in",
      "{name} no longer has a confirmed stand-in on {day}. Ask someone here:",
    )
  }
}
