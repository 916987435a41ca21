// The example in README.md, step by step. Change the two together.
import test_tabs { BrowserTab, css, open_tab }
import server/scenarios { checkpoint }
import ./account { join_by_form, mailed_code, sign_in_by_form }
import ./main { play }

fn click_each(tab: BrowserTab, labels: [Str]) {
  for label in labels { tab.click(label) }
}

fn sign_out(tab: BrowserTab) { click_each(tab, ["Account", "Sign out"]) }

test "README.md's example leads from an empty app to Maya's calendar" with scenarios, test_tabs {
  play(() => {
    tab = open_tab("/")
    join_by_form(tab, "Ann")
    click_each(tab, ["My schedule", "Mon", "Tue", "Volunteer"])
    sign_out(tab)
    join_by_form(tab, "Bo")
    click_each(tab, ["My schedule", "Thu", "Volunteer"])
    sign_out(tab)

    sign_in_by_form(tab, "admin", "a-password")
    click_each(tab, ["Volunteers", "Approve Ann", "Approve Bo", "New hires", "Add a new hire"])
    tab.type("Name", "Maya")
    tab.type("Email", "maya@example.com")
    tab.type("Start date", "2027-03-08")
    since = checkpoint()
    click_each(tab, ["Mon", "Tue", "Thu", "Add and find a buddy"])
    invitation = mailed_code("maya", since)
    expect tab.texts(css("#ranking .person b")) == ["Ann", "Bo"]
    expect tab.texts(css(".shared")) == ["7 of 10", "3 of 10"]
    tab.click("Ask Ann")
    sign_out(tab)

    sign_in_by_form(tab, "Ann", "a-password")
    tab.click("Accept Maya")

    tab.visit("/reset#{invitation}")
    tab.type("Password", "a-password")
    click_each(tab, ["Set password", "Sign in with it"])
    sign_in_by_form(tab, "maya", "a-password")
    expect tab.texts(css(".office-day .person b")).join(" ")
      == "Ann Ann Bo Ann Ann Bo Ann Ann Bo Ann"
    expect tab.count(css(".gap .person small", text: "Suggested stand-in")) == 3
  })
}
