// What the scenes share. Each of them starts on Monday, March 1, 2027.
import calls { Edit }
import time { Date }
import server/scenarios { TestClient }
import ../share/weekdays { Weekdays }
import ./account { joined }
import ./people { id_of }
import ./pool
import ./schedule { Profile }
import ./time_off

pub data Actor { id: Text, client: TestClient }

pub fn march(day: Int) -> Date { Date.of(2027, 3, day) else panic("March has no such day") }

// Someone who has joined and entered their office days.
pub fn volunteered(name: Str, weekdays: Weekdays) -> TestClient {
  client = joined(name)
  profile = Profile { weekdays, team: "Design", desk: "{name}'s desk", greeting: "Hi from {name}" }
  _ = client.send(Server.schedule.save_profile(Edit.of(none, profile)))
  client
}

pub fn take_off(volunteer: TestClient, first: Int, last: Int) {
  volunteer.send(Server.time_off.add(march(first), march(last), "Surgery"))
}

// A volunteer who has been approved.
pub fn buddy(admin: TestClient, name: Str, weekdays: Weekdays) -> Actor {
  client = volunteered(name, weekdays)
  id = id_of(admin, name)
  admin.send(Server.pool.approve(id))
  Actor { id, client }
}

pub fn pause(volunteer: TestClient) {
  profile = volunteer.send(Server.schedule.profile()) else panic("they haven't volunteered")
  paused = Profile { ..profile, is_paused: true }
  _ = volunteer.send(Server.schedule.save_profile(Edit.of(some(profile), paused)))
}
