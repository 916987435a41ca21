// Who is told what about a new hire's buddy. notices.stet sends it.
import json { Json }
import time { Date }
import ./roles { Role }
import ./saved_facts { buddy_of }
import ./state { Hire, State }

// The first two are for the buddy, and the next two for the new hire. The rest are for the
// coordinator who asked, or for the other coordinators in that one's place.
pub type BuddyNews =
  | asked
  | released
  | accepted
  | buddy_lost
  | declined
  | declined_for_others
  | days_cost_buddy
  | days_cost_buddy_for_others

pub BuddyNews is Json { is_saved = true }

pub fn who_to_tell(
  hire_id: Text,
  was: Hire,
  now: Hire?,
  was_over: Bool,
  has_new_days: Bool,
) -> List<(Text, BuddyNews)> {
  // When new days cost a new hire their buddy, the coordinator who asked is told.
  claim if has_new_days
      and not was_over
      and buddy_of(was) is not none
      and now is some(hire)
      and buddy_of(hire) is none {
    result.any(it => it.0 == was.asked_by and it.1.least_role() is :coordinator)
  }

  var told = List<(Text, BuddyNews)>()
  pairing = now?.pairing else :open
  is_asked_again = pairing.asked_id() is not none and has_new_days
  if pairing == was.pairing and not is_asked_again { return told }

  if was.pairing.buddy_id() is some(id) and pairing.buddy_id() != id { told.push((id, :released)) }
  is_lost = was.pairing.committed_id() is not none and pairing.committed_id() is none
  if is_lost and now is not none and not was_over {
    told.push((hire_id, :buddy_lost))
    if has_new_days { told.push((was.asked_by, :days_cost_buddy)) }
  }

  match pairing {
    :asked(id) | :kept_on(id, _) => told.push((id, :asked))
    :accepted(_) => told.push((hire_id, :accepted))
    :open => if now is not none { told.push((was.asked_by, :declined)) }
  }

  told
}

// `queued_tenth_day` only counts if the new hire has been removed since.
pub fn BuddyNews.is_still_true(
  self,
  db: State,
  to_id: Str,
  hire_id: Text,
  queued_tenth_day: Date?,
  today: Date,
) -> Bool {
  hire = db.hires.get(hire_id)
  tenth_day = if hire is some(it) { some(it.span(db.closed).last) } else { queued_tenth_day }
  if tenth_day is some(day) and day < today { return false }

  pairing = hire?.pairing else :open
  match self {
    :asked => pairing.asked_id() == to_id
    :released => pairing.buddy_id() != to_id
    :accepted => pairing.committed_id() is not none
    :buddy_lost | :days_cost_buddy | :days_cost_buddy_for_others =>
      pairing.committed_id() is none and hire is not none
    :declined | :declined_for_others => pairing is :open and hire is not none
  }
}

pub table BuddyNews.least_role(self) -> Role {
  :asked or :released or :accepted or :buddy_lost => :member
  :declined or :declined_for_others               => :coordinator
  :days_cost_buddy or :days_cost_buddy_for_others => :coordinator
}

// What the other coordinators are told, if this is for one who has gone.
pub table BuddyNews.for_others(self) -> BuddyNews? {
  :declined        => :declined_for_others
  :days_cost_buddy => :days_cost_buddy_for_others
  else             => none
}

// Returns the subject, and the text that goes above the link.
pub fn BuddyNews.wording(self, name: Str) -> (Text, Text) {
  match self {
    :asked => (
      "Can you be a buddy?",
      "You've been asked to be {name}'s buddy. Check the days, and answer here:",
    )
    :released => ("A change of plan", "You're no longer needed as {name}'s buddy. Thank you!")
    :accepted =>
      ("You have a buddy", "See who will be there on each of your first ten office days:")
    :buddy_lost =>
      ("A change of plan", "You have no buddy for now. Once you have one, they'll appear here:")
    :declined => (
      "A new hire needs a buddy",
      "The person you asked won't be {name}'s buddy. Ask someone else here:",
    )
    :declined_for_others => (
      "A new hire needs a buddy",
      "The person who was asked won't be {name}'s buddy. Ask someone else here:",
    )
    :days_cost_buddy | :days_cost_buddy_for_others => (
      "A new hire needs a buddy",
      "{name} has no buddy for now, since their days have changed. See who can take them here:",
    )
  }
}
