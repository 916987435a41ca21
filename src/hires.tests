import test_tabs { BrowserTab, css }
import server/scenarios { anonymous, checkpoint, wait }
import ./account { joined, mailed_code, signed_in }
import ./calendars
import ./main { play }
import ./roles { Role }
import ./scenes {
  add_hire, close_office, details_from, edit_plan, follow_link, march, move_start, new_hire,
  reopen_office, skip_day,
}

with scenarios

test "a new hire is invited by mail, and can't be added twice" {
  play(() => {
    admin = signed_in("admin")
    expect new_hire(admin, "Maya", 8).client.send(Server.account.my_name()) == "Maya"
    again = Server.hires.add("Maya", "MAYA@example.com", details_from(15))
    expect admin.send(again) fails e and e.message.contains("is already a new hire")
  })
}

test "someone who has already joined keeps their account and their name" {
  play(() => {
    (admin, _) = (signed_in("admin"), joined("Maya"))
    id = admin.send(Server.hires.add("maya", "maya@example.com", details_from(8)))
    expect id == people.id_of(admin, "Maya") and admin.send(Server.hires.one(id)).name == "Maya"
  })
}

test "a coordinator can add a new hire who has been invited to be a coordinator too" {
  play(() => {
    (admin, (cy, _)) = (signed_in("admin"), people.invited("cy", :coordinator))
    admin.send(Server.people.invite("Maya", "maya@example.com", :coordinator))
    expect add_hire(cy, "Maya", 8) == people.id_of(admin, "maya")
  })
}

test "any coordinator can add anyone, who keeps their role and can get to their calendar" {
  play(() => {
    (admin, (cy, _)) =
      (signed_in("admin"), people.invited("cy", each(Role.coordinator, Role.admin)))
    (role, has_password, since) = (each(Role.all), each(false, true), checkpoint())
    admin.send(Server.people.invite("Maya", "maya@example.com", role))
    if has_password { follow_link("maya", since) }

    id = add_hire(cy, "Maya", 8)
    wait(1m)  // for any newer link
    if not has_password { follow_link("maya", since) }
    expect signed_in("maya").send(Server.calendars.is_starting())
    expect admin.send(Server.people.list()).first_where(it => it.id == id)?.role == role
  })
}

test "someone who has started can be added until their tenth day has passed" {
  play(() => {
    // Ten days from March 1 end on March 22, and ten from March 2 end on March 23.
    wait(24h * 22)
    admin = signed_in("admin")
    expect add_hire(admin, "Maya", 1) fails e and e.message.contains("already passed")
    id = add_hire(admin, "Maya", 2)
    expect move_start(admin, id, 1) fails e and e.message.contains("already passed")
  })
}

test "a screen that's out of date can't change or remove a new hire" {
  play(() => {
    admin = signed_in("admin")
    id = add_hire(admin, "Maya", 8)
    as_it_was = admin.send(Server.hires.one(id))
    move_start(admin, id, 15)
    expect admin.send(Server.hires.update(id, Edit.of(details_from(8), details_from(9)))) fails e
      and e.code == "changed_elsewhere"
    expect admin.send(Server.hires.remove(Seen.of(as_it_was))) fails e
      and e.code == "changed_elsewhere"
  })
}

test "a new hire goes when their invitation is withdrawn or their account is disabled" {
  play(() => {
    admin = signed_in("admin")
    id = add_hire(admin, "Maya", 8)
    admin.send(each(Server.people.withdraw(id), Server.people.set_disabled(id, true)))
    expect admin.send(Server.hires.one(id)) fails e and e.kind is :not_found
  })
}

// ## Through the page

test "a coordinator previews the ten days, skips one and adds another" with test_tabs {
  play(() => {
    tab = signed_in("admin").open_tab("/hires/new")
    tab.type("Name", "Maya")
    tab.type("Email", "maya@example.com")
    tab.type("Start date", "2027-03-08")
    tab.click("Add and find a buddy")
    expect tab.has_text(css("form"), "Choose at least one office day.")

    for weekday in ["Mon", "Tue", "Thu"] { tab.click(weekday) }
    expect previewed(tab) == "8 9 11 15 16 18 22 23 25 29"
    tab.click("Mon, Mar 15")
    expect previewed(tab) == "8 9 11 16 18 22 23 25 29 30"
    tab.click("Wed, Mar 10")
    tab.click("Fri, Mar 12")
    tab.click("Add and find a buddy")
    expect tab.is_visible("Mar 8 – Mar 25, 2027")

    tab.click("Edit")
    expect previewed(tab) == "8 9 10 11 12 16 18 22 23 25"
    tab.click("Mon, Mar 15")
    tab.click("Save")
    expect tab.is_visible("Mar 8 – Mar 23, 2027")
  })
}

test "the preview and the calendar of someone who is added later leave out a closed day"
    with test_tabs {
  play(() => {
    (admin, omar) = (signed_in("admin"), joined("Omar"))
    close_office(admin, 29)
    tab = admin.open_tab("/hires/new")
    tab.type("Name", "Omar")
    tab.type("Email", "omar@example.com")
    for weekday in ["Mon", "Tue", "Thu"] { tab.click(weekday) }
    tab.type("Start date", "2027-03-29")
    expect tab.is_visible("The office is closed on Mon, Mar 29. Choose another start date.")
    tab.click("Add and find a buddy")
    expect previewed(tab) == "" and tab.has_text(css("form"), "closed on that start date")

    tab.type("Start date", "2027-03-22")
    expect previewed(tab) == "22 23 25 30 Apr 1 Apr 5 Apr 6 Apr 8 Apr 12 Apr 13"
    expect tab.is_disabled("Mon, Mar 29: closed")
    tab.click("Add and find a buddy")
    expect omar.open_tab("/")
        .texts(css(".office-day .when b"))
        .map(day => Text(day[5..]))
        .join(" ")
        .replace("Mar ", "")
      == "22 23 25 30 Apr 1 Apr 5 Apr 6 Apr 8 Apr 12 Apr 13"
  })
}

test "the preview has past closed days and follows new ones, and saves none of them as skipped"
    with test_tabs {
  play(() => {
    admin = signed_in("admin")
    maya = add_hire(admin, "Maya", 1)
    skip_day(admin, maya, 18)
    close_office(admin, 2)
    wait(24h * 2)
    tab = admin.open_tab("/hires/{maya}/edit")
    for day in [11, 18] { close_office(admin, day) }
    wait(15s)
    expect previewed(tab) == "1 4 8 9 15 16 22 23 25 29"
    tab.click("Mon, Mar 15")
    tab.click("Save")
    expect admin.send(Server.hires.one(maya)).details.plan.skipped.map(day => day.day) == [18, 15]

    for day in [11, 18] { reopen_office(admin, day) }
    tab.click("Edit")
    expect previewed(tab) == "1 4 8 9 11 16 22 23 25 29"
  })
}

test "a day after the tenth can't be clicked, so nothing is saved unseen" with test_tabs {
  play(() => {
    admin = signed_in("admin")
    maya = add_hire(admin, "Maya", 8)
    tab = admin.open_tab("/hires/{maya}/edit")
    expect tab.is_disabled("Tue, Mar 30") and tab.is_disabled("Sat, Apr 3")
    tab.click("Mon, Mar 29")
    expect previewed(tab) == "8 9 11 15 16 18 22 23 25 30"
    tab.click("Tue, Mar 30")
    expect previewed(tab) == "8 9 11 15 16 18 22 23 25 Apr 1" and tab.is_enabled("Thu, Apr 1")
    tab.click("Wed, Mar 31")
    expect previewed(tab) == "8 9 11 15 16 18 22 23 25 31" and tab.is_disabled("Thu, Apr 1")
    tab.click("Cancel")

    for day in [25, 29] { close_office(admin, day) }
    tab.click("Edit")
    expect previewed(tab) == "8 9 11 15 16 18 22 23 30 Apr 1"
  })
}

test "days after the tenth that were skipped or added stay as they were entered" with test_tabs {
  play(() => {
    admin = signed_in("admin")
    maya = add_hire(admin, "Maya", 8)
    edit_plan(admin, maya, plan => { (plan.skipped, plan.added) = ([march(30)], [march(31)]) })
    tab = admin.open_tab("/hires/{maya}/edit")
    tab.click("Wed, Mar 10")
    tab.click("Save")
    plan = admin.send(Server.hires.one(maya)).details.plan
    expect plan.skipped == [march(30)] and plan.added == [march(31), march(10)]
  })
}

fn previewed(tab: BrowserTab) -> Text {
  tab.texts(css(".plan-picker [aria-pressed=true] span")).join(" ").replace("Mar ", "")
}

test "a coordinator removes a new hire" with test_tabs {
  play(() => {
    admin = signed_in("admin")
    id = add_hire(admin, "Maya", 8)
    tab = admin.open_tab("/hires/{id}")
    tab.click("Remove")
    tab.click("Remove them")
    expect tab.address() == "/hires"
    tab.visit("/hires/{id}")
    expect tab.is_visible("That new hire has been removed.")
  })
}
