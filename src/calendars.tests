import server/scenarios { TestClient }
import ./account { signed_in }
import ./main { play }
import ./scenes { Actor, add_hire, asking, buddy, new_hire, pair, pause, take_off, volunteered }

with scenarios

pub data Office { admin: TestClient, maya: Actor, ann: Actor, bo: Actor, cy: Actor }

// Maya's buddy is Ann, who is away on Thursdays, and off on the 15th and 16th. Bo can cover
// Tuesdays and Thursdays, apart from the 25th, and Cy only Thursdays. Nobody else comes in on
// Mondays.
pub fn mayas_office() -> Office {
  admin = signed_in("admin")
  (maya, ann) = (new_hire(admin, "Maya", 8), buddy(admin, "Ann", [:monday, :tuesday]))
  (bo, cy) = (buddy(admin, "Bo", [:tuesday, :thursday]), buddy(admin, "Cy", [:thursday]))
  pair(admin, maya.id, ann)
  take_off(ann.client, 15, 16)
  take_off(bo.client, 25, 25)
  Office { admin, maya, ann, bo, cy }
}

pub fn companions(hire: Actor) -> Text {
  names = hire.client.send(Server.calendars.mine()).days.map(day => match day.company {
    :undecided => "?"
    :buddy => "buddy"
    :stand_in(other) => other.name
    :nobody => "nobody"
  })

  names.join(" ")
}

test "each day that the buddy is away has a stand-in, if anyone available is in" {
  play(() => {
    Office { admin, maya, ann, bo, .. } = mayas_office()
    _ = volunteered("Waiting", [:monday])
    expect companions(maya) == "buddy buddy Bo nobody Bo Bo buddy buddy Cy buddy"
    pair(admin, add_hire(admin, "Noor", 16), bo)
    expect companions(maya) == "buddy buddy Bo nobody Bo Cy buddy buddy Cy buddy"
    for volunteer in [ann.client, bo.client] { pause(volunteer) }
    expect companions(maya) == "buddy buddy Cy nobody nobody Cy buddy buddy Cy buddy"
  })
}

test "a new hire isn't told of a buddy who has only been asked" {
  play(() => {
    admin = signed_in("admin")
    (maya, ann) = (new_hire(admin, "Maya", 8), buddy(admin, "Ann", [:monday]))
    before = maya.client.send(Server.calendars.mine())
    admin.send(asking(admin, maya.id, ann.id))
    expect maya.client.send(Server.calendars.mine()) == before
    expect companions(maya) == "? ? ? ? ? ? ? ? ? ?"
  })
}

test "only a coordinator can open someone else's calendar" {
  play(() => {
    Office { maya, bo, .. } = mayas_office()
    expect bo.client.send(Server.calendars.of_hire(maya.id)) fails e and e.kind is :forbidden
    expect bo.client.send(Server.calendars.mine()) fails e and e.kind is :not_found
  })
}
