// A note and a hello keep their lines. These tests measure the page, so they run in Chromium.
import test_tabs { BrowserTab, css }
import server/scenarios
import ./main { play }
import ./scenes { Staffed, staffed_office }

with scenarios, test_tabs

// The height of each element that shows this text, and has no other element in it.
fn heights(tab: BrowserTab, text: Str) -> List<F64> {
  target = css("main :not(textarea, :has(*))", showing: text)
  if tab.count(target) == 0 { return [] }
  tab.bounding_boxes(target).map(box => box.height)
}

// A line of this page's text is from 18 to 26 pixels high.
fn is_on_two_lines(tab: BrowserTab, text: Str) -> Bool {
  heights(tab, text) is [height] and 36.0 <= height < 54.0
}

test "a note and a hello that were entered on two lines are shown on two, on a phone too" {
  play(() => {
    Staffed { cy, ann, maya, .. } = staffed_office()
    form = cy.client.open_tab("/hires/{maya.id}/edit")
    form.type("A note for their first day", "Room 4\n2 photos")
    form.click("Save")
    request = ann.client.open_tab("/schedule")
    request.type("A hello for your new hires", "Hello!\nDesk 4")
    request.click("Save")
    request.visit("/buddying")

    calendar = maya.client.open_tab("/")
    for width in [1280, 390] {
      for tab in [calendar, request] { tab.resize(width, 800) }
      expect is_on_two_lines(calendar, "2 photos") and is_on_two_lines(calendar, "Desk 4")
      expect is_on_two_lines(request, "2 photos")
    }
  })
}
