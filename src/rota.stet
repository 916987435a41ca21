// Who stands in for whom. New hires share the volunteers, so each day is worked out for all of them
// at once. Suggestions aren't saved, so they follow everyone's schedules.
import time { Date }
import extra/text_order
import ./arrangements
import ./availability { Availability }
import ./roster
import ./saved_facts { can_stand_in, has_gap, is_in_force }
import ./stand_in
import ./state { State }

pub type Stage = suggested | asked | booked
pub data StandIn { id: Text, stage: Stage }

// What every day's choices are made from. `days` has each new hire's ten, by their id.
pub data Rota { today: Date, everyone: List<Availability>, days: Map<Text, List<Date>> }

// This reads every new hire, so call it once for all of the days.
pub fn load(db: State, today: Date) -> Rota {
  claim is_up_to_date(db, result) and result.today == today

  var days = Map<Text, List<Date>>()
  for row in db.hires.all() {
    invariant every id: Text {
      if _rest.rows_left().has(id) {
        not days.has(id)
      } else {
        days.get(id) == db.hires.row(id)?.details.plan.days(db.closed)
      }
    }

    days[row.key()] = row.value().days(db.closed)
  }

  Rota { today, everyone: roster.stand_ins(db), days }
}

pub spec fn is_up_to_date(db: State, rota: Rota) -> Bool {
  roster.are_stand_ins(db, rota.everyone) and every id: Text {
    rota.days.get(id) == db.hires.row(id)?.details.plan.days(db.closed)
  }
}

// The stand-in of each new hire who has one on this day, by the new hire's id.
pub fn Rota.on(self, db: State, day: Date) -> Map<Text, StandIn> {
  proved require is_up_to_date(db, self)
  claim every hire_id: Text {
    is_right_stand_in(db, hire_id, day, @today, result.get(hire_id))
  }

  hire_ids = @in_turn(db, day)
  var chosen = Map<Text, StandIn>(), hire_counts = Map<Text, Int>()
  for done, hire_id in hire_ids {
    invariant every id: Text {
      chosen.get(id)
        == (if hire_ids[..done].has(id) { arranged_as_saved(db, id, day, @today) } else { none })
    }

    found = arranged(db, hire_id, day, @today) else continue
    hire_counts.get_or_insert(found.id, 0) += 1
    chosen[hire_id] = found
  }

  for done, hire_id in hire_ids {
    invariant every id: Text {
      if chosen.has(id) or hire_ids[..done].has(id) or not hire_ids.has(id) {
        is_right_stand_in(db, id, day, @today, chosen.get(id))
      } else {
        not is_in_force(db, id, day, @today)
      }
    }

    if chosen.has(hire_id) { continue }
    id = @suggest(db, hire_id, day, hire_counts) else continue
    hire_counts.get_or_insert(id, 0) += 1
    chosen[hire_id] = StandIn { id, stage: :suggested }
  }

  chosen
}

// Whoever is booked or asked.
pub fn arranged(db: State, hire_id: Text, day: Date, today: Date) -> StandIn? {
  claim result == arranged_as_saved(db, hire_id, day, today)

  saved = try arrangements.current(db, hire_id, day, today)
  StandIn { id: saved.stand_in_id, stage: if saved.is_booked { :booked } else { :asked } }
}

// The new hires who have this day among their ten, by start date and then name.
fn Rota.in_turn(self, db: State, day: Date) -> List<Text> {
  claim every id: Text {
    result.has(id) == (@days.get(id) is some(days) and days.has(day))
  }

  var ids = List<Text>()
  for id, days in @days {
    invariant every done: Text {
      ids.has(done) == (not _rest.has(done) and @days.get(done) is some(ten) and ten.has(day))
    }

    if days.has(day) { ids.push(id) }
  }

  ids.sorted_by(id => (@days[id][0], text_order.sort_key(db.contact(id).name)))
}

// This is none if the day isn't a gap, or if nobody can cover it.
fn Rota.suggest(self, db: State, hire_id: Str, day: Date, hire_counts: Map<Text, Int>) -> Text? {
  proved require is_up_to_date(db, self)
  claim if result is some(id) {
    has_gap(db, hire_id, day) and can_stand_in(db, id, hire_id, day)
  }

  claim every id: Text {
    if has_gap(db, hire_id, day) and can_stand_in(db, id, hire_id, day) { result is not none }
  }

  hire = try db.hires.get(hire_id)
  if not roster.is_gap(db, hire, day) { return none }

  // The preference counts every day away, so a stand-in doesn't change when the rest are accepted.
  buddy = roster.schedule(db, try hire.pairing.committed_id())
  days_away = hire.days(db.closed).filter(other => not buddy.is_in(other))
  stand_in.suggest(@everyone, hire_id, day, days_away, hire_counts)?.id
}

// The days from today on that are among some new hire's ten.
pub fn Rota.coming_days(self) -> List<Date> {
  claim every day in result { @today <= day }
  claim every _, days in @days {
    every day in days { day < @today or result.has(day) }
  }

  coming = @days.values().flat_map(days => days.filter(day => @today <= day))
  Set.of(coming).keys()
}

pub spec fn arranged_as_saved(db: State, hire_id: Text, day: Date, today: Date) -> StandIn? {
  saved = try db.arrangements.row((hire_id, day))
  if not is_in_force(db, hire_id, day, today) { return none }
  StandIn { id: saved.stand_in_id, stage: if saved.is_booked { :booked } else { :asked } }
}

// Whoever is booked or asked is the stand-in. Any other gap has a suggestion who can cover it,
// whenever somebody can, and no other day has one.
pub spec fn is_right_stand_in(
  db: State,
  hire_id: Text,
  day: Date,
  today: Date,
  found: StandIn?,
) -> Bool {
  if arranged_as_saved(db, hire_id, day, today) is some(saved) { return found == saved }
  match found {
    some(it) =>
      it.stage is :suggested and has_gap(db, hire_id, day) and can_stand_in(db, it.id, hire_id, day)
    none => not has_gap(db, hire_id, day)
      or every id: Text { not can_stand_in(db, id, hire_id, day) }
  }
}
