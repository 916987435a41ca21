// A coordinator arranges stand-ins for one new hire.
import calls { Seen }
import fields
import time { Date }
import extra/text_order
import server/backend { Now, Staff, Tx }
import ./access
import ./arrangements
import ./office
import ./roster
import ./rota { Rota, Stage, StandIn }
import ./saved_facts { has_booking, has_gap, is_gap, may_ask_stand_in }
import ./state { Arrangement, Hire, State }

// What asking or taking back rests on. `arranged` is whoever is booked or asked.
pub data Slot { hire_id: Text, day: Date, arranged: StandIn? }

pub data Choice { key id: Text, name: Text, team: Text }

// `stage` is none if there's nobody. `choices` has everyone who could be asked, by name.
pub data Gap { slot: Slot, stand_in: Text, stage: Stage?, choices: List<Choice> }

pub Gap is fields.Fields

// The gaps from today on, and any booking that has outlasted the buddy.
export query list(staff: Staff, db: State, now: Now, hire_id: Text) -> List<Gap> {
  claim if succeeds and office.today(db, now) returns date {
    every gap in result {
      has_right_choices(db, hire_id, gap.slot.day, date, gap.choices)
    }
  }

  claim if succeeds and office.today(db, now) returns date {
    every day: Date {
      result.any(gap => gap.slot.day == day)
        == (date <= day and (has_gap(db, hire_id, day) or has_booking(db, hire_id, day)))
    }
  }

  hire = access.hire(db, staff, hire_id)
  office_rota = rota.load(db, office.today(db, now))
  days = hire.days(db.closed).filter(day => is_listed(db, hire_id, hire, day, office_rota.today))
  days.map(day => gap_on(db, office_rota, hire_id, day))
}

fn is_listed(db: State, hire_id: Text, hire: Hire, day: Date, today: Date) -> Bool {
  claim result == (today <= day and (is_gap(db, hire, day) or has_booking(db, hire_id, day)))

  today <= day
    and (roster.is_gap(db, hire, day) or arrangements.has_booking(db, hire_id, day, today))
}

fn gap_on(db: State, office_rota: Rota, hire_id: Text, day: Date) -> Gap {
  proved require rota.is_up_to_date(db, office_rota) and office_rota.today <= day
  proved require has_gap(db, hire_id, day) or has_booking(db, hire_id, day)
  claim result.slot.day == day
  claim has_right_choices(db, hire_id, day, office_rota.today, result.choices)

  slot = slot_of(db, hire_id, day, office_rota.today)
  chosen = office_rota.on(db, day).get(hire_id)
  Gap {
    slot,
    stand_in: chosen.map(it => db.contact(it.id).name) else "",
    stage: chosen?.stage,
    choices: if slot.is_booked() { [] } else { choices(db, office_rota, hire_id, day) },
  }
}

fn slot_of(db: State, hire_id: Text, day: Date, today: Date) -> Slot {
  Slot { hire_id, day, arranged: rota.arranged(db, hire_id, day, today) }
}

fn Slot.is_booked(self) -> Bool { @arranged?.stage == :booked }

fn choices(db: State, office_rota: Rota, hire_id: Str, day: Date) -> List<Choice> {
  proved require rota.is_up_to_date(db, office_rota)
  proved require office_rota.today <= day and has_gap(db, hire_id, day)
  claim every id: Text {
    result.any(it => it.id == id) == may_ask_stand_in(db, id, hire_id, day, office_rota.today)
  }

  office_rota.everyone
    .filter(it => it.can_cover(hire_id, day) and not db.is_booked_elsewhere(it.id, hire_id, day))
    .map(it => Choice { id: it.id, name: it.name, team: db.volunteer(it.id).profile.team })
    .sorted_by(it => text_order.sort_key(it.name))
}

// This replaces whoever was asked before, so the coordinator has to have seen who that is.
export mutation ask(staff: Staff, edit db: State, edit tx: Tx, seen: Seen<Slot>, id: Text) {
  claim if succeeds and office.today(old db, old tx.now) returns date {
    may_ask_stand_in(old db, id, seen.value.hire_id, seen.value.day, date)
      and db.arrangements.row((seen.value.hire_id, seen.value.day))
        == Arrangement { stand_in_id: id, is_booked: false }
  }

  // Asking never takes a booking away.
  claim if has_booking(old db, seen.value.hire_id, seen.value.day) { fails }

  today = office.today(db, tx.now)
  slot = slot_to_change(db, staff, seen, today)
  if slot.is_booked() {
    fail calls.invalid("Someone is already booked for that day.")
  }

  if not arrangements.may_ask_stand_in(db, id, slot.hire_id, slot.day, today) {
    fail calls.invalid("They can't be asked to stand in on that day.")
  }

  // Another coordinator has made the same choice.
  if slot.arranged?.id == id { return }

  seen.check_unchanged(slot)
  db.arrangements.put((slot.hire_id, slot.day), Arrangement { stand_in_id: id, is_booked: false })
}

// Takes back a request or a booking.
export mutation take_back(staff: Staff, edit db: State, edit tx: Tx, seen: Seen<Slot>) {
  claim if succeeds and office.today(old db, old tx.now) returns date {
    date <= seen.value.day and db.arrangements.row((seen.value.hire_id, seen.value.day)) is none
  }

  slot = slot_to_change(db, staff, seen, office.today(db, tx.now))
  seen.check_unchanged(slot)
  db.arrangements.remove((slot.hire_id, slot.day))
}

fn slot_to_change(db: State, staff: Staff, seen: Seen<Slot>, today: Date) -> Slot {
  _ = access.hire(db, staff, seen.value.hire_id)
  office.check_not_past(seen.value.day, today)
  slot_of(db, seen.value.hire_id, seen.value.day, today)
}

// Until someone is booked, these are everyone who could be asked, and nobody else.
spec fn has_right_choices(
  db: State,
  hire_id: Text,
  day: Date,
  today: Date,
  shown: [Choice],
) -> Bool {
  if has_booking(db, hire_id, day) { return shown.is_empty() }
  every id: Text {
    shown.any(it => it.id == id) == may_ask_stand_in(db, id, hire_id, day, today)
  }
}
