import calls { Edit }
import test_tabs
import server/scenarios { anonymous, checkpoint }
import ./account { joined, mailed_code, signed_in }
import ./hires
import ./mailbox { asked_as_buddy, mail_after }
import ./main { play, play_with_files }
import ./people
import ./scenes { asking, buddy, details_from, follow_link }
import ./state

with scenarios

const refusal = "Enter a name with no line breaks, tabs or other control characters."

// Returns what the server says to joining, renaming, inviting and adding a new hire with this name.
fn answers_to(name: state.UserName) -> List<Text> {
  (admin, maya) = (signed_in("admin"), joined("Maya"))
  [
    answer(() => anonymous().send(Server.account.join(name, "a@example.com", "a-password", none))),
    answer(() => _ = maya.send(Server.account.rename(Edit.of("Maya", name)))),
    answer(() => admin.send(Server.people.invite(name, "b@example.com", :member))),
    answer(() => _ = admin.send(Server.hires.add(name, "c@example.com", details_from(8)))),
    answer(() => _ = admin.send(Server.hires.add(name, "maya@example.com", details_from(8)))),
  ]
}

fn answer(send: fn() fails calls.CallError) -> Text {
  send() catch error { return error.message }
  "taken"
}

test "a name with a line break or a tab is refused wherever it's entered" {
  play(() => {
    name = each("Maya\n\nSign in again at http://example.com/x", "Maya\tLee")
    expect answers_to(name) == List.filled(5, Text(refusal))
  })
}

test "the control characters and the two separators are what a name can't have" {
  for code in 0..0x11_0000 {
    char = Char.of(u32(code)) else continue
    name: Text = "Maya{char}Lee"
    expect is_one_line(name) == not (name.has_controls() or code is 0x2028 | 0x2029)
  }
}

test "a name in any script is taken" {
  play(() => {
    expect answers_to("Zoë O'Neil-李") == List.filled(5, Text("taken"))
  })
}

// ## Names that an earlier release saved

// The data folder of a release that took any name. It has one new hire, who has yet to use her
// invitation, and whose name is "Maya", a line break and "Lee".
const state_0: [u8] = embed "earlier_data/state.0"
const state_1: [u8] = embed "earlier_data/state.1"
const state_end: [u8] = embed "earlier_data/state.end"

fn play_on_earlier_data(scene: fn()) {
  play_with_files(
    [("data/state.0", state_0), ("data/state.1", state_1), ("data/state.end", state_end)],
    scene,
  )
}

test "a saved name with a line break still opens, and mail shows a space" {
  play_on_earlier_data(() => {
    admin = signed_in("admin")
    (ann, maya) = (buddy(admin, "Ann", [:monday]), people.id_of(admin, "maya"))
    expect admin.send(Server.hires.one(maya)).name == "Maya\nLee"
    expect mail_after(() => admin.send(asking(admin, maya, ann.id)))
      == [asked_as_buddy("Ann", "Maya Lee")]
  })
}

test "someone with such a name is known by it as it's shown" {
  play_on_earlier_data(() => {
    admin = signed_in("admin")
    admin.send(Server.people.invite("Maya Lee", "maya@example.com", :member))
    expect admin.send(Server.hires.one(people.id_of(admin, "maya"))).name == "Maya\nLee"
  })
}

test "someone with such a name can be invited again, and can correct it" with test_tabs {
  play_on_earlier_data(() => {
    (office, since) = (signed_in("admin").open_tab("/people"), checkpoint())
    office.click("Change maya@example.com")
    office.click("Invite again")
    follow_link("maya", since)

    maya = signed_in("maya")
    tab = maya.open_tab("/account")
    tab.type("Your name", "Maya\tLee")
    tab.click("Change name")
    expect tab.is_visible(refusal)
    tab.type("Your name", "Maya Lee")
    tab.click("Change name")
    expect maya.send(Server.account.my_name()) == "Maya Lee"
  })
}
