import test_tabs { css }
import server/scenarios { becomes_true, wait }
import ./account { signed_in }
import ./main { play }
import ./offices { Staffed, staffed_office }
import ./people { id_of }
import ./requests
import ./scenes {
  accepting, add_hire, asking, buddy, declining, move_start, pair, pause, take_off, volunteered,
}

with scenarios

test "nobody is ranked or asked who is waiting, on a break, gone, or the new hire themselves" {
  play(() => {
    admin = signed_in("admin")
    _ = (
      buddy(admin, "Ann", [:friday]),
      volunteered("Bo", [:monday]),
      buddy(admin, "Maya", [:monday]),
    )
    pause(buddy(admin, "Eve", [:monday]).client)
    admin.send(Server.people.set_disabled(buddy(admin, "Gus", [:monday]).id, true))
    maya = add_hire(admin, "Maya", 8)
    expect admin.send(Server.picking.candidates(maya)).map(it => it.name) == ["Ann"]

    for name in ["Bo", "Eve", "Gus", "Maya"] {
      offer = Offer { buddy_id: id_of(admin, name), presence: [] }
      expect admin.send(Server.picking.ask(maya, Seen.of(:open), Seen.of(offer))) fails e
        and e.message == "They aren't available as a buddy."
    }
  })
}

test "a volunteer who hasn't started yet is away until they do" {
  play(() => {
    admin = signed_in("admin")
    _ = (buddy(admin, "Noor", [:monday]), add_hire(admin, "Noor", 15))
    presence = admin.send(Server.picking.candidates(add_hire(admin, "Maya", 8)))[0].offer.presence
    expect presence.filter(it => it.is_in).map(it => it.day.day) == [15, 22, 29]
  })
}

test "a choice is refused if what it rested on has changed" {
  play(() => {
    admin = signed_in("admin")
    (ann, bo) = (buddy(admin, "Ann", [:monday]), buddy(admin, "Bo", [:monday]))
    maya = add_hire(admin, "Maya", 8)
    late = asking(admin, maya, ann.id)
    match each("time off", "start", "pairing") {
      "time off" => take_off(ann.client, 8, 8)
      "start" => move_start(admin, maya, 15)
      else => admin.send(asking(admin, maya, bo.id))
    }

    expect admin.send(late) fails e and e.code == "changed_elsewhere"
  })
}

test "asking the same buddy a second time doesn't undo their yes" {
  play(() => {
    admin = signed_in("admin")
    (ann, maya) = (buddy(admin, "Ann", [:monday]), add_hire(admin, "Maya", 8))
    late = asking(admin, maya, ann.id)
    pair(admin, maya, ann)
    admin.send(late)
    expect ann.client.send(Server.requests.mine())[0].terms.is_accepted
  })
}

test "a request can be taken back, but not from a screen that shows another" {
  play(() => {
    admin = signed_in("admin")
    (ann, maya) = (buddy(admin, "Ann", [:monday]), add_hire(admin, "Maya", 8))
    noor = add_hire(admin, "Noor", 29)
    admin.send(asking(admin, maya, ann.id))
    expect admin.send(Server.picking.candidates(noor))[0].also_asked_for == ["Maya"]
    expect admin.send(Server.picking.release(maya, Seen.of(:asked("bo")))) fails e
      and e.code == "changed_elsewhere"
    admin.send(Server.picking.release(maya, Seen.of(:asked(ann.id))))
    expect admin.send(Server.picking.candidates(noor))[0].also_asked_for.is_empty()
  })
}

test "an unanswered request doesn't cost a place, and is only mentioned where it overlaps"
    with test_tabs {
  play(() => {
    admin = signed_in("admin")
    (ann, _) = (buddy(admin, "Ann", [:monday]), buddy(admin, "Bo", [:monday]))
    for id in [add_hire(admin, "Noor", 1), add_hire(admin, "Omar", 30)] {
      admin.send(asking(admin, id, ann.id))
    }

    tab = admin.open_tab("/hires/{add_hire(admin, "Maya", 8)}")
    expect tab.texts(css("#ranking .person b")) == ["Ann", "Bo"]
    expect tab.texts(css(".ask small")) == ["Also asked for Noor"]
  })
}

test "nobody is asked or released once the ten days have passed" {
  play(() => {
    admin = signed_in("admin")
    (ann, maya) = (buddy(admin, "Ann", [:monday]), add_hire(admin, "Maya", 1))
    wait(24h * 22)
    for call in [asking(admin, maya, ann.id), Server.picking.release(maya, Seen.of(:open))] {
      expect admin.send(call) fails e and e.message == "Those ten office days have already passed."
    }
  })
}

test "a buddy who steps down is marked as having declined, and nobody else is" {
  play(() => {
    Staffed { cy, ann, maya, .. } = staffed_office()
    ann.client.send(declining(ann, maya.id))
    ranked = cy.client.send(Server.picking.candidates(maya.id))
    expect ranked.map(it => (it.name, it.has_declined)) == [("Ann", true), ("Bo", false)]
  })
}

// ## Through the page

test "the ranking shows day one first, then shared days, and follows new time off" with test_tabs {
  play(() => {
    admin = signed_in("admin")
    tab = admin.open_tab("/hires/{add_hire(admin, "Maya", 8)}")
    expect tab.has_text(css("#ranking"), "No buddies are available.")

    take_off(buddy(admin, "Ann", [:monday, :tuesday, :thursday]).client, 5, 8)
    _ = buddy(admin, "Bo", [:monday, :wednesday, :friday])
    eve = buddy(admin, "Eve", [:monday, :tuesday])
    tab.reload()
    expect tab.texts(css("#ranking .person b")) == ["Eve", "Bo", "Ann"]
    expect tab.texts(css(".place")) == ["1", "2", "3"]
    expect tab.texts(css(".shared")) == ["7 of 10", "4 of 10", "9 of 10"]
    expect tab.texts(css(".day-one")) == ["In on day one", "In on day one", "Away on day one"]
    expect tab.texts(css("tbody tr:first-child .away b")) == ["11", "18", "25"]

    take_off(eve.client, 8, 8)
    expect becomes_true(15s, () => tab.texts(css("#ranking .person b")) == ["Bo", "Ann", "Eve"])
  })
}

test "a coordinator asks a buddy, sees them decline, and is warned about the next" with test_tabs {
  play(() => {
    admin = signed_in("admin")
    (ann, bo) = (buddy(admin, "Ann", [:monday]), buddy(admin, "Bo", [:tuesday]))
    pair(admin, add_hire(admin, "Noor", 1), buddy(admin, "Eve", [:monday]))
    maya = add_hire(admin, "Maya", 8)
    tab = admin.open_tab("/hires/{maya}")
    expect tab.is_visible("Busy with Noor") and not tab.is_visible("Ask Eve")
    tab.click("Ask Ann")
    expect tab.is_visible("Ann has been asked.")

    ann.client.send(declining(ann, maya))
    expect becomes_true(15s, () => tab.is_visible("Declined"))
    tab.click("Ask Bo")
    expect tab.is_visible("They're away on day one.")
    tab.click("Ask anyway")
    bo.client.send(accepting(bo, maya))

    tab.reload()
    tab.click("Ask Ann")
    expect tab.is_visible("This releases Bo.")
    tab.click("Ask anyway")
    expect bo.client.send(Server.requests.mine()).is_empty()
    tab.click("Release Ann")
    tab.click("Release")
    expect tab.is_visible("Needs a buddy") and not tab.is_visible("Declined")
  })
}
