import test_tabs { css }
import server/scenarios { wait }
import ./calendars { Office, companions, mayas_office }
import ./main { play }
import ./scenes { add_hire, buddy, march, pair, take_off }

with scenarios

test "a stand-in sees their days, and passing on one hands it to the next best" with test_tabs {
  play(() => {
    Office { maya, bo, .. } = mayas_office()
    tab = bo.client.open_tab("/buddying")
    expect tab.texts(css("#cover .person b")) == ["Maya", "Maya", "Maya"]
    expect tab.texts(css("#cover .person small")) == ["Thu, Mar 11", "Tue, Mar 16", "Thu, Mar 18"]

    tab.click("Pass on Thu, Mar 11")
    tab.click("Pass on Tue, Mar 16")
    expect companions(maya) == "buddy buddy Cy nobody nobody Bo buddy buddy Cy buddy"
    tab.click("Undo Thu, Mar 11")
    expect companions(maya) == "buddy buddy Bo nobody nobody Bo buddy buddy Cy buddy"
  })
}

test "nobody passes on a day that's over, or that isn't theirs" {
  play(() => {
    Office { bo, .. } = mayas_office()
    wait(24h * 15)
    expect bo.client.send(Server.cover.mine()).duties.map(duty => duty.day)
      == [march(16), march(18)]
    for day in [11, 25] {
      expect bo.client.send(Server.cover.pass(march(day))) fails e
        and e.message == "You're no longer the stand-in on that day."
    }
  })
}

test "a stand-in passes on the day that they chose, though an earlier one has just been added"
    with test_tabs {
  play(() => {
    Office { ann, bo, .. } = mayas_office()
    tab = bo.client.open_tab("/buddying")
    tab.press_in("Pass on Thu, Mar 11", "shift")
    take_off(ann.client, 9, 9)
    wait(15s)
    tab.press("enter")
    expect bo.client.send(Server.cover.mine()).passed == [march(11)]
  })
}

test "two new hires on one day share a row, and a pass" with test_tabs {
  play(() => {
    Office { admin, bo, cy, .. } = mayas_office()
    take_off(cy.client, 18, 18)
    pair(admin, add_hire(admin, "Noor", 18), buddy(admin, "Di", [:monday]))
    tab = bo.client.open_tab("/buddying")
    expect tab.texts(css("#cover .person b"))[..4] == ["Maya", "Maya", "Maya and Noor", "Noor"]
    tab.click("Pass on Thu, Mar 18")
    expect not tab.is_visible("Maya and Noor")
  })
}
