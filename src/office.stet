// The office's time zone, which decides when a day has passed.
import calls
import settings
import time { Date }
import tzdata
import server/rules
import ./state { database, State }

// The zone is kept in the State, so that a query can tell the date from its arguments alone.
pub fn save_time_zone() {
  name = "{settings.text("TIME_ZONE") else "UTC"}"
  if tzdata.load(name) is none {
    fail settings.invalid("TIME_ZONE", "set it to a zone such as Europe/Berlin")
  }

  database.change(rules.no_caller(), (db, _) => db.time_zone = name)
}

pub fn today(db: State, now: Moment) -> Date {
  zone = tzdata.load(db.time_zone) else panic("the zone was checked when the server started")
  zone.to_local(now).date
}

pub fn check_not_past(day: Date, today: Date) {
  if day < today { fail calls.invalid("That day has already passed.") }
}

test "the date is the office's, and not the server's" {
  evening = time.parse("2027-03-01T20:00:00Z") else never
  expect "{today(State {}, evening)}" == "2027-03-01"
  expect "{today(State { time_zone: "Asia/Tokyo" }, evening)}" == "2027-03-02"
}
