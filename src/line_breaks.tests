// A note and a hello keep their lines. These tests measure the page, so they run in Chromium.
import calls { Edit }
import test_tabs { BrowserTab, css }
import server/scenarios
import ./hires
import ./main { play }
import ./offices { Staffed, staffed_office }
import ./scenes { Actor, edit_profile }

with scenarios, test_tabs

// The height of each element that shows this text, and has no other element in it.
fn heights(tab: BrowserTab, text: Str) -> List<F64> {
  target = css("main :not(textarea, :has(*))", showing: text)
  if tab.count(target) == 0 { return [] }
  tab.bounding_boxes(target).map(box => box.height)
}

// A line of this page's text is from 18 to 26 pixels high.
fn is_on_two_lines(tab: BrowserTab, text: Str) -> Bool {
  heights(tab, text) is [height] and 36.0 <= height < 54.0
}

test "a note and a hello that were entered on two lines are shown on two, on a phone too" {
  set_time_limit(5m)
  play(() => {
    Staffed { cy, ann, maya, .. } = staffed_office()
    form = cy.client.open_tab("/hires/{maya.id}/edit")
    form.type("A note for their first day", "Room 4\n2 photos")
    form.click("Save")
    request = ann.client.open_tab("/schedule")
    request.type("A hello for your new hires", "Hello!\nDesk 4")
    request.click("Save")
    request.visit("/buddying")

    calendar = maya.client.open_tab("/")
    for width in [1280, 390] {
      for tab in [calendar, request] { tab.resize(width, 800) }
      expect is_on_two_lines(calendar, "2 photos") and is_on_two_lines(calendar, "Desk 4")
      expect is_on_two_lines(request, "2 photos")
    }
  })
}

fn save_everywhere(staffed: Staffed, text: Str) {
  Staffed { cy, ann, bo, maya, .. } = staffed
  saved = cy.client.send(Server.hires.one(maya.id)).details
  edited = hires.Details { ..saved, note: text }
  _ = cy.client.send(Server.hires.update(maya.id, Edit.of(saved, edited)))
  for it in [ann, bo] {
    edit_profile(it.client, profile => { profile.greeting = text })
  }
}

// Add any new screen here.
fn heights_everywhere(staffed: Staffed, text: Str) -> List<F64> {
  Staffed { cy, ann, bo, maya, .. } = staffed
  screens: List<(Actor, List<Text>)> = [
    (maya, ["/first-days"]),
    (ann, ["/buddying", "/schedule"]),
    (bo, ["/buddying"]),
    (cy, ["/hires", "/hires/{maya.id}", "/hires/{maya.id}/edit", "/buddies", "/people"]),
  ]

  var found = List<F64>()
  for (viewer, addresses) in screens {
    tab = viewer.client.open_tab("/account")
    for address in addresses {
      tab.visit(address)
      found += heights(tab, text)
    }

    tab.close()
  }

  found
}

test "on every screen, a saved note or hello takes as many lines as it has, even blank ones" {
  set_time_limit(5m)
  play(() => {
    staffed = staffed_office()
    save_everywhere(staffed, "Lobby")
    one_line = heights_everywhere(staffed, "Lobby")
    expect one_line.size == 4  // the note, twice, and the buddy's and the stand-in's hellos

    save_everywhere(staffed, "Lobby\n\nRoom 4\r\n2 photos")
    grown = heights_everywhere(staffed, "Lobby")
    expect List.filled_by(grown.size, i => (grown[i] / one_line[i]).round()) == [4.0, 4.0, 4.0, 4.0]
  })
}
