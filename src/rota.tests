import server/scenarios
import ./main { play }
import ./offices { Intake, intake }
import ./scenes { buddy, companions, new_hire, pair, take_off }

with scenarios

test "new hires take turns by name, and only share a stand-in if they have to" {
  play(() => {
    Intake { bo, maya, noor, .. } = intake()
    take_off(bo.client, 18, 18)
    expect companions(maya) == "buddy buddy Eve buddy buddy Eve buddy buddy Eve buddy"
    expect companions(noor) == "buddy buddy Bo buddy buddy Eve buddy buddy Bo buddy"
  })
}

test "whoever starts earlier has the earlier turn, whatever their name" {
  play(() => {
    Intake { admin, maya, noor, .. } = intake()

    // Zoe's last Thursday is the 18th.
    zoe = new_hire(admin, "Zoe", 1)
    pair(admin, zoe.id, buddy(admin, "Hal", [:monday, :tuesday]))
    expect companions(zoe) == "buddy buddy Bo buddy buddy Bo buddy buddy Bo buddy"
    expect companions(maya) == "buddy buddy Eve buddy buddy Eve buddy buddy Bo buddy"
    expect companions(noor) == "buddy buddy Bo buddy buddy Bo buddy buddy Eve buddy"
  })
}

test "someone who has a new hire of their own is suggested, and otherwise there's nobody" {
  play(() => {
    Intake { ann, gus, maya, noor, .. } = intake()
    take_off(ann.client, 15, 15)
    expect companions(maya) == "buddy buddy Bo Gus buddy Bo buddy buddy Bo buddy"
    take_off(gus.client, 15, 15)
    expect companions(maya) == "buddy buddy Bo nobody buddy Bo buddy buddy Bo buddy"
    expect companions(noor) == "buddy buddy Eve nobody buddy Eve buddy buddy Eve buddy"
  })
}
