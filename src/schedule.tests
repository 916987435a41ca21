import test_tabs { css, open_tab }
import server/scenarios
import ./account { join_by_form, joined }
import ./main { play }

with scenarios

test "someone joins and volunteers, with at least one office day" with test_tabs {
  play(() => {
    tab = open_tab("/schedule")
    join_by_form(tab, "ann")
    tab.type("Team", "Design")
    tab.click("Volunteer")
    expect tab.has_text(css("form"), "Choose at least one office day.")

    tab.click("Tue")
    tab.click("Thu")
    tab.click("Volunteer")
    tab.reload()
    expect tab.is_checked("Tue") and tab.is_checked("Thu") and not tab.is_checked("Mon")
    expect tab.value("Team") == "Design" and tab.is_visible("Save")
  })
}

test "a save from a screen that's out of date doesn't undo a newer one" {
  play(() => {
    ann = joined("ann")
    _ = ann.send(Server.schedule.save_profile(Edit.of(none, Profile { weekdays: [:monday] })))
    late = Server.schedule.save_profile(Edit.of(none, Profile { weekdays: [:friday] }))
    expect ann.send(late) fails e and e.code == "changed_elsewhere"
    expect ann.send(Server.schedule.profile()) == Profile { weekdays: [:monday] }
  })
}
