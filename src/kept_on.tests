// What becomes of a buddy who has accepted when the new hire's days change.
import calls { Edit }
import tasks
import test_tabs { css }
import server/scenarios { wait }
import ./board
import ./calendars
import ./cover
import ./hires
import ./mailbox { ann_is_asked, mail_after, maya_has_no_buddy, told_of_no }
import ./main { play }
import ./offices { Staffed, staffed_office }
import ./scenes {
  accepting, add_hire, asking, companions, declining, details_from, march, move_start, pair,
  skip_day,
}

with scenarios

const nobody_named = "? ? ? ? ? ? ? ? ? ?"

test "skipping a day keeps the buddy on, for the days that she accepted" {
  play(() => {
    Staffed { cy, ann, bo, maya, .. } = staffed_office()
    wait(24h * 14)
    expect mail_after(() => skip_day(cy.client, maya.id, 18)) == [ann_is_asked]
    expect companions(maya) == "buddy buddy Bo buddy buddy buddy buddy Bo buddy unconfirmed"
    expect maya.client.send(Server.calendars.mine()).buddy?.name == "Ann"
    expect bo.client.send(Server.cover.mine()).duties.map(duty => duty.day) == [march(25)]
    expect cy.client.send(Server.board.one(maya.id)).status is :asked

    ann.client.send(accepting(ann, maya.id))
    expect companions(maya) == "buddy buddy Bo buddy buddy buddy buddy Bo buddy buddy"
  })
}

test "a buddy who is kept on can't accept overlapping days until she declines" {
  play(() => {
    Staffed { cy, ann, maya, .. } = staffed_office()
    noor = add_hire(cy.client, "Noor", 30)
    cy.client.send(asking(cy.client, noor, ann.id))
    skip_day(cy.client, maya.id, 18)
    expect ann.client.send(accepting(ann, noor)) fails e and e.message.contains("accepted Maya")

    wait(1m)
    expect mail_after(() => ann.client.send(declining(ann, maya.id)))
      == [told_of_no("cy"), maya_has_no_buddy]
    ann.client.send(accepting(ann, noor))
    expect companions(maya) == nobody_named
  })
}

test "a buddy isn't kept on for days that overlap another of her new hires" {
  play(() => {
    Staffed { cy, ann, maya, .. } = staffed_office()
    noor = add_hire(cy.client, "Noor", 30)
    pair(cy.client, noor, ann)
    wait(1m)
    expect mail_after(() => skip_day(cy.client, maya.id, 18)) == [ann_is_asked, maya_has_no_buddy]
    expect companions(maya) == nobody_named
    expect cy.client.send(Server.board.one(maya.id)).status is :cannot_accept
    expect cy.client.send(Server.board.one(noor)).pairing == :accepted(ann.id)
  })
}

test "if a day is skipped as she accepts someone who then overlaps, she has just one of them" {
  play(() => {
    Staffed { cy, ann, maya, .. } = staffed_office()
    noor = add_hire(cy.client, "Noor", 30)
    cy.client.send(asking(cy.client, noor, ann.id))
    var skipped = details_from(8)
    skipped.plan.skipped.push(march(18))
    requests = [
      cy.client.new_call(Server.hires.update(maya.id, Edit.of(details_from(8), skipped))),
      ann.client.new_call(accepting(ann, noor)),
    ]

    simulate(only: [], () => { _ = tasks.map_index(requests.size, i => requests[i].send()) })
    statuses = [maya.id, noor].map(id => cy.client.send(Server.board.one(id)).status)
    expect statuses is [:asked, :cannot_accept] | [:cannot_accept, :ready]
  })
}

test "once no accepted day is left, it's a plain request, even if the days come back" {
  play(() => {
    Staffed { cy, ann, maya, .. } = staffed_office()
    april_5 = 36
    expect mail_after(() => move_start(cy.client, maya.id, april_5))
      == [ann_is_asked, maya_has_no_buddy]
    expect companions(maya) == nobody_named
    move_start(cy.client, maya.id, 8)
    expect companions(maya) == nobody_named
    ann.client.send(accepting(ann, maya.id))
    expect companions(maya) == "buddy buddy Bo buddy buddy Bo buddy buddy Bo buddy"
  })
}

// ## Through the page

test "everyone sees that a buddy is kept on, until she accepts or steps down" with test_tabs {
  play(() => {
    Staffed { cy, ann, maya, .. } = staffed_office()
    skip_day(cy.client, maya.id, 18)
    calendar = maya.client.open_tab("/")
    expect calendar.has_text(css(".welcome"), "Ann's desk")
    expect calendar.texts(css(".office-day .person b")).join(" ")
      == "Ann Ann Bo Ann Ann Ann Ann Bo Ann"
    expect calendar.texts(css(".office-day")).last()?.contains("Ann has yet to confirm this day")
      == true

    board = cy.client.open_tab("/hires")
    expect board.texts(css("td .status")) == ["Waiting for an answer"]
    board.click("Maya")
    expect board.is_visible("Kept on") and not board.is_visible("Ask Ann")

    tab = ann.client.open_tab("/buddying")
    expect tab.texts(css("#asked .person b")) == ["Maya"] and tab.is_visible("maya@example.com")
    expect tab.has_text(css("#asked"), "You're still their buddy")
    if each(true, false) {
      tab.click("Accept Maya")
      expect tab.texts(css("#accepted .person b")) == ["Maya"]
    } else {
      tab.click("Decline Maya")
      tab.click("Stop")
      expect companions(maya) == nobody_named
    }
  })
}

test "a buddy who is still kept on after day ten has welcomed their new hire" with test_tabs {
  play(() => {
    Staffed { cy, ann, maya, .. } = staffed_office()
    move_start(cy.client, maya.id, 1)
    wait(24h * 22)
    expect ann.client.open_tab("/buddying").texts(css("#earlier .person b")) == ["Maya"]
  })
}
