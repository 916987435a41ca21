import server/scenarios { wait }
import ./account { signed_in }
import ./main { play }
import ./people { id_of }
import ./scenes { add_hire, asking, buddy, move_start, pause, take_off, volunteered }

with scenarios

test "nobody is ranked or asked who is waiting, on a break, gone, or the new hire themselves" {
  play(() => {
    admin = signed_in("admin")
    _ = (
      buddy(admin, "Ann", [:friday]),
      volunteered("Bo", [:monday]),
      buddy(admin, "Maya", [:monday]),
    )
    pause(buddy(admin, "Cy", [:monday]).client)
    admin.send(Server.people.set_disabled(buddy(admin, "Di", [:monday]).id, true))
    maya = add_hire(admin, "Maya", 8)
    expect admin.send(Server.picking.candidates(maya)).map(it => it.name) == ["Ann"]

    for name in ["Bo", "Cy", "Di", "Maya"] {
      offer = Offer { buddy_id: id_of(admin, name), presence: [] }
      expect admin.send(Server.picking.ask(maya, Seen.of(:open), Seen.of(offer))) fails e
        and e.message == "They aren't available as a buddy."
    }
  })
}

test "a choice is refused if what it rested on has changed" {
  play(() => {
    admin = signed_in("admin")
    (ann, bo) = (buddy(admin, "Ann", [:monday]), buddy(admin, "Bo", [:monday]))
    maya = add_hire(admin, "Maya", 8)
    late = asking(admin, maya, ann.id)
    match each("time off", "start", "pairing") {
      "time off" => take_off(ann.client, 8, 8)
      "start" => move_start(admin, maya, 15)
      else => admin.send(asking(admin, maya, bo.id))
    }

    expect admin.send(late) fails e and e.code == "changed_elsewhere"
  })
}

test "a request can be taken back, but not from a screen that shows another" {
  play(() => {
    admin = signed_in("admin")
    (ann, maya) = (buddy(admin, "Ann", [:monday]), add_hire(admin, "Maya", 8))
    noor = add_hire(admin, "Noor", 29)
    admin.send(asking(admin, maya, ann.id))
    expect admin.send(Server.picking.candidates(noor))[0].also_asked_for == ["Maya"]
    expect admin.send(Server.picking.release(maya, Seen.of(:asked("bo")))) fails e
      and e.code == "changed_elsewhere"
    admin.send(Server.picking.release(maya, Seen.of(:asked(ann.id))))
    expect admin.send(Server.picking.candidates(noor))[0].also_asked_for.is_empty()
  })
}

test "nobody is asked or released once the ten days have passed" {
  play(() => {
    admin = signed_in("admin")
    (ann, maya) = (buddy(admin, "Ann", [:monday]), add_hire(admin, "Maya", 1))
    wait(24h * 22)
    for call in [asking(admin, maya, ann.id), Server.picking.release(maya, Seen.of(:open))] {
      expect admin.send(call) fails e and e.message == "Those ten office days have already passed."
    }
  })
}
