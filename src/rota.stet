// Who stands in for whom. New hires share the volunteers, so each day is worked out for all of them
// at once. Suggestions aren't saved, so they follow everyone's schedules.
import time { Date }
import extra/text_order
import ./availability { Availability }
import ./roster
import ./saved_facts { can_stand_in, is_day_away }
import ./stand_in
import ./state { State }

// What every day's choices are made from. `days` has each new hire's ten, by their id.
pub data Rota { everyone: List<Availability>, days: Map<Text, List<Date>> }

// This reads every new hire, so call it once for all of the days.
pub fn load(db: State) -> Rota {
  claim is_up_to_date(db, result)

  var days = Map<Text, List<Date>>()
  for row in db.hires.all() { days[row.key()] = row.value().days() }
  Rota { everyone: roster.stand_ins(db), days }
}

pub spec fn is_up_to_date(db: State, rota: Rota) -> Bool {
  roster.are_stand_ins(db, rota.everyone)
    and every id: Text { rota.days.get(id) == db.hires.row(id)?.details.plan.days() }
}

// The stand-in of each new hire who has one on this day, by the new hire's id.
pub fn Rota.on(self, db: State, day: Date) -> Map<Text, Text> {
  proved require is_up_to_date(db, self)
  claim every hire_id: Text { is_right_stand_in(db, hire_id, day, result.get(hire_id)) }

  var chosen = Map<Text, Text>(), hire_counts = Map<Text, Int>()
  for hire_id in @in_turn(db, day) {
    id = @suggest(db, hire_id, day, hire_counts) else continue
    hire_counts.get_or_insert(id, 0) += 1
    chosen[hire_id] = id
  }

  chosen
}

// The new hires who have this day among their ten, by start date and then name.
fn Rota.in_turn(self, db: State, day: Date) -> List<Text> {
  var ids = List<Text>()
  for id, days in @days {
    if days.has(day) { ids.push(id) }
  }

  ids.sorted_by(id => (@days[id][0], text_order.sort_key(db.contact(id).name)))
}

// This is none if the day isn't a gap, or if nobody can cover it.
fn Rota.suggest(self, db: State, hire_id: Str, day: Date, hire_counts: Map<Text, Int>) -> Text? {
  hire = try db.hires.get(hire_id)
  if not roster.is_gap(db, hire, day) { return none }

  // The preference counts every day away, so a stand-in doesn't change when the rest are accepted.
  buddy = roster.schedule(db, try hire.pairing.committed_id())
  days_away = hire.days().filter(other => not buddy.is_in(other))
  stand_in.suggest(@everyone, hire_id, day, days_away, hire_counts)?.id
}

// The days from `today` on that are among some new hire's ten.
pub fn Rota.days_from(self, today: Date) -> List<Date> {
  coming = @days.values().flat_map(days => days.filter(day => today <= day))
  Set.of(coming).keys()
}

// A gap has a stand-in who can cover it, whenever somebody can. No other day has one.
pub spec fn is_right_stand_in(db: State, hire_id: Text, day: Date, found: Text?) -> Bool {
  is_gap = db.hires.row(hire_id) is some(hire) and is_day_away(db, hire, day)
  match found {
    some(id) => is_gap and can_stand_in(db, id, hire_id, day)
    none => not is_gap or every id: Text { not can_stand_in(db, id, hire_id, day) }
  }
}
