// The screens follow other people's changes, so rows come, go and move under the keyboard's focus.
import test_tabs { css }
import server/scenarios { wait }
import ./main { play }
import ./offices { PatchyCover, patchy_cover }
import ./scenes { add_hire, asking, buddy, take_off, volunteered }

with scenarios, test_tabs

test "a button that has the focus keeps its meaning when a row is added above it" {
  play(() => {
    PatchyCover { admin, maya, ann, bo, .. } = patchy_cover()
    _ = volunteered("Ed", [:friday])
    admin.send(asking(admin, add_hire(admin, "Noor", 30), bo.id))
    (viewer, address, label) = each([
      (bo.client, Text("/buddying"), "Pass on Tue, Mar 16"),
      (bo.client, "/buddying", "Confirm Maya on Tue, Mar 16"),
      (bo.client, "/buddying", "Decline Noor"),
      (bo.client, "/schedule", "Remove Mar 25, 2027"),
      (admin, "/hires/{maya.id}", "Ask Bo"),
      (admin, "/hires/{maya.id}", "Ask someone for Thu, Mar 11"),
      (admin, "/buddies", "Approve Ed"),
      (admin, "/people", "Change Bo@example.com"),
    ])

    tab = viewer.open_tab(address)
    tab.press_in(label, "shift")
    screen = tab.screen()

    take_off(ann.client, 9, 9)
    take_off(bo.client, 2, 2)
    admin.send(asking(admin, add_hire(admin, "Omar", 2), bo.id))
    _ = (buddy(admin, "Abe", [:monday]), volunteered("Al", [:friday]))
    wait(15s)
    expect tab.screen() != screen and tab.is_focused(label)
  })
}
