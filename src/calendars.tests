import test_tabs { css }
import server/scenarios { TestClient, wait }
import ./account { signed_in }
import ./main { play }
import ./offices { PatchyCover, Staffed, Unpaired, patchy_cover, staffed_office, unpaired }
import ./scenes {
  Actor, accepting, add_hire, asking, buddy, close_office, companions, new_hire, pair, pause,
  volunteered,
}

with scenarios

test "each day that the buddy is away has a stand-in, if anyone available is in" {
  play(() => {
    PatchyCover { admin, maya, ann, bo, .. } = patchy_cover()
    _ = volunteered("Waiting", [:monday])
    expect companions(maya) == "buddy buddy Bo nobody Bo Bo buddy buddy Eve buddy"
    pair(admin, add_hire(admin, "Noor", 16), bo)
    expect companions(maya) == "buddy buddy Bo nobody Bo Eve buddy buddy Eve buddy"
    for volunteer in [ann.client, bo.client] { pause(volunteer) }
    expect companions(maya) == "buddy buddy Eve nobody nobody Eve buddy buddy Eve buddy"
  })
}

test "a new hire isn't told of a buddy who has only been asked" {
  play(() => {
    admin = signed_in("admin")
    (maya, ann) = (new_hire(admin, "Maya", 8), buddy(admin, "Ann", [:monday]))
    before = maya.client.send(Server.calendars.mine())
    admin.send(asking(admin, maya.id, ann.id))
    expect maya.client.send(Server.calendars.mine()) == before
    expect companions(maya) == "? ? ? ? ? ? ? ? ? ?"
  })
}

test "only a coordinator can open someone else's calendar" {
  play(() => {
    PatchyCover { maya, bo, .. } = patchy_cover()
    expect bo.client.send(Server.calendars.of_hire(maya.id)) fails e and e.kind is :forbidden
    expect bo.client.send(Server.calendars.mine()) fails e and e.kind is :not_found
  })
}

// ## Through the page

test "a new hire sees their buddy, who is away when, and the stand-ins, but no reason"
    with test_tabs {
  play(() => {
    PatchyCover { admin, maya, .. } = patchy_cover()
    tab = maya.client.open_tab("/")
    expect tab.texts(css(".welcome .facts > *")) == ["Day one: Mon, Mar 8", "in 7 days"]
    for text in ["Come to reception at 9:30.", "Hi from Ann", "Ann's desk", "Ann@example.com"] {
      expect tab.has_text(css(".welcome"), text)
    }

    expect tab.texts(css(".office-day .person b")).join(" ") == "Ann Ann Bo Bo Bo Ann Ann Eve Ann"
    expect tab.texts(css(".gap .when b"))
      == ["Thu, Mar 11", "Mon, Mar 15", "Tue, Mar 16", "Thu, Mar 18", "Thu, Mar 25"]
    expect tab.texts(css(".gap .when span")) == [3, 4, 5, 6, 9].map(n => "Day {n}")
    expect tab.count(css(".absence", text: "Ann is away")) == 5
    expect tab.is_visible("No stand-in is available") and not tab.screen().contains("Surgery")
    expect tab.texts(css("#stand-ins .person b")) == ["Bo", "Eve"]

    // Five headings and four weeks of five days.
    expect tab.count(css(".calendar li")) == 25
    expect admin.open_tab("/hires/{maya.id}").texts(css(".office-day"))
      == tab.texts(css(".office-day"))
  })
}

test "a coordinator isn't shown a calendar while its buddy has only been asked" with test_tabs {
  play(() => {
    Staffed { cy, ann, .. } = staffed_office()
    noor = add_hire(cy.client, "Noor", 30)
    cy.client.send(asking(cy.client, noor, ann.id))
    tab = cy.client.open_tab("/hires/{noor}")
    expect tab.is_visible("Ann has been asked.") and tab.count(css(".calendar")) == 0
    ann.client.send(accepting(ann, noor))
    tab.reload()
    expect tab.count(css(".calendar .office-day")) == 10
  })
}

test "a weekend start gets columns for the weekend, and today is marked" with test_tabs {
  play(() => {
    maya = new_hire(signed_in("admin"), "Maya", 6)
    wait(24h * 8)
    tab = maya.client.open_tab("/")
    expect tab.count(css(".weekday")) == 7
      and tab.has_text(css(".calendar li:nth-child(13)"), "Sat, Mar 6")
    expect tab.texts(css(".past .when b")) == ["Sat, Mar 6", "Mon, Mar 8"]
    expect tab.texts(css(".office-day[aria-current] .when > *")) == ["Today", "Day 3"]
    expect tab.has_text(css(".welcome"), "We're finding you a buddy")
  })
}

// The dates on which a new hire's calendar says "Office closed".
fn said_closed(hire: Actor) -> List<Text> {
  tab = hire.client.open_tab("/first-days")
  dates = tab.texts(css(".closed-day b"))
  expect tab.count(css(".calendar span", text: "Office closed")) == dates.size
  dates
}

test "a calendar says which days are closed, whether or not they were the new hire's"
    with test_tabs {
  play(() => {
    Unpaired { cy, maya, noor, .. } = unpaired()
    for day in [29, 26] { close_office(cy, day) }
    expect said_closed(each(maya, noor)) == ["Fri, Mar 26", "Mon, Mar 29"]
  })
}

test "a calendar only has the closed days between the first and the tenth" with test_tabs {
  play(() => {
    Unpaired { cy, maya, noor, .. } = unpaired()
    for day in [12, 37] { close_office(cy, day) }
    expect said_closed(maya) == ["Fri, Mar 12"] and said_closed(noor).is_empty()
  })
}

test "a closed Saturday only shows on a calendar that has weekends" with test_tabs {
  play(() => {
    admin = signed_in("admin")
    (maya, noor) = (new_hire(admin, "Maya", 8), new_hire(admin, "Noor", 6))
    close_office(admin, 13)
    expect said_closed(maya).is_empty() and said_closed(noor) == ["Sat, Mar 13"]
  })
}

test "each person starts on their own screen" with test_tabs {
  play(() => {
    PatchyCover { admin, maya, ann, .. } = patchy_cover()
    expect admin.open_tab("/").address() == "/hires"
      and ann.client.open_tab("/").address() == "/buddying"
    expect maya.client.open_tab("/").address() == "/first-days"
  })
}

test "after day ten, a calendar leaves the menu, and is still at its address" with test_tabs {
  play(() => {
    Staffed { maya, .. } = staffed_office()
    wait(24h * 29)
    tab = maya.client.open_tab("/")
    expect tab.address() == "/buddying" and tab.texts(css("nav a")) == ["Buddying", "My schedule"]
    tab.visit("/first-days")
    expect tab.texts(css(".office-day .when b")).map(day => Text(day[9..])).join(" ")
      == "8 9 11 15 16 18 22 23 25 29"
  })
}

test "after day ten, a new hire is invited to volunteer" with test_tabs {
  play(() => {
    maya = new_hire(signed_in("admin"), "Maya", 1)
    wait(24h * 22)
    expect maya.client.open_tab("/").is_visible("Volunteer as a buddy")
  })
}
