import calls { Seen }
import server/scenarios { checkpoint, last_as_reply, set_peer, wait }
import ./account { signed_in }
import ./hires
import ./main { play }
import ./people { invited }
import ./picking
import ./scenes { accepting, asking, buddy, declining, move_start, new_hire, pair }

with scenarios

// Does something, and returns the first sentence of the mail that each person then gets.
fn mail_after(act: fn()) -> List<Text> {
  since = checkpoint()
  act()
  wait(20s)
  ["admin", "Ann", "maya"].filter_map(name => {
    sent = since.outgoing_calls("MAIL {name}@example.com")
    if sent.is_empty() { return none }
    expect sent.size == 1
    some(Text("{name}: {last_as_reply(sent).body.lines()[0].cut('.').0}"))
  })
}

test "each change to a pairing is mailed to whoever has to know" {
  play(() => {
    admin = signed_in("admin")
    (ann, maya) = (buddy(admin, "Ann", [:monday]), new_hire(admin, "Maya", 8).id)
    asked = "Ann: You've been asked to be Maya's buddy"
    expect mail_after(() => admin.send(asking(admin, maya, ann.id))) == [asked]
    expect mail_after(() => ann.client.send(accepting(ann, maya)))
      == ["maya: See who will be there on each of your first ten office days:"]
    expect mail_after(() => move_start(admin, maya, 15)) == [asked]
    expect mail_after(() => ann.client.send(declining(ann, maya)))
      == ["admin: The person you asked won't be Maya's buddy"]
  })
}

test "a buddy is told when their new hire is removed, unless the ten days are over" {
  play(() => {
    admin = signed_in("admin")
    maya = new_hire(admin, "Maya", 1).id
    pair(admin, maya, buddy(admin, "Ann", [:monday]))
    days = each(21, 22)
    wait(24h * days)
    sent =
      mail_after(() => admin.send(Server.hires.remove(Seen.of(admin.send(Server.hires.one(maya))))))
    expect sent.join("")
      == if days == 21 { "Ann: You're no longer needed as Maya's buddy" } else { "" }
  })
}

test "a buddy who has accepted again isn't told afterward that they're no longer needed" {
  play(() => {
    admin = signed_in("admin")
    (ann, maya) = (buddy(admin, "Ann", [:monday]), new_hire(admin, "Maya", 8).id)
    pair(admin, maya, ann)
    wait(1m)
    set_peer("smtp", :down)
    admin.send(Server.picking.release(maya, Seen.of(:accepted(ann.id))))
    wait(30m)
    set_peer("smtp", :ok)
    pair(admin, maya, ann)

    since = checkpoint()
    wait(30m)
    expect not since.outgoing_calls("MAIL").any(sent => sent.body.contains("no longer needed"))
  })
}

test "someone who is no longer a coordinator isn't told what became of their request" {
  play(() => {
    (admin, (cy, cy_id)) = (signed_in("admin"), invited("cy", :coordinator))
    (ann, maya) = (buddy(admin, "Ann", [:monday]), new_hire(admin, "Maya", 8).id)
    pair(cy, maya, ann)
    admin.send(Server.people.set_role(cy_id, :member))

    since = checkpoint()
    ann.client.send(declining(ann, maya))
    wait(1m)
    expect since.outgoing_calls("MAIL cy@example.com").is_empty()
  })
}
