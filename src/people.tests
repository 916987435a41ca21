import test_tabs { open_tab }
import server/scenarios { TestClient, anonymous, checkpoint, wait }
import ./account { mailed_code, signed_in }
import ./main { play }
import ./people
import ./reset
import ./roles { Role }
import ./scenes { add_hire, coordinator, follow_link }
import ./calendars

// Returns someone whom the admin has invited, and their account's id.
pub fn invited(name: Str, role: Role = :member) -> (TestClient, Text) {
  (admin, since) = (signed_in("admin"), checkpoint())
  admin.send(Server.people.invite(name, "{name}@example.com", role))
  anonymous().send(Server.reset.set_password(mailed_code(name, since), "a-password"))
  (signed_in(name), id_of(admin, name))
}

pub fn id_of(staff: TestClient, name: Str) -> Text {
  everyone = staff.send(Server.people.list())
  copy (everyone.first_where(it => it.email == "{name}@example.com") else panic("not listed")).id
}

test "an admin invites someone as a coordinator, demotes them, and disables them"
    with scenarios, test_tabs {
  play(() => {
    (office, since) = (signed_in("admin").open_tab("/account"), checkpoint())
    office.click("People")
    office.type("Their name", "ann")
    office.type("Their email", "ann@example.com")
    office.type("Their role", "coordinator")
    office.click("Invite")
    follow_link("ann", since)

    ann = signed_in("ann")
    expect ann.send(Server.people.list()).size == 2
    for step in ["Change ann@example.com", "Make member"] { office.click(step) }
    expect ann.send(Server.people.list()) fails e and e.kind is :forbidden
    for step in ["Change ann@example.com", "Disable…", "Disable"] { office.click(step) }
    expect ann.send(Server.people.list()) fails e and e.kind is :signed_out
  })
}

test "a coordinator can't give a role, or change their equals or an admin" with scenarios {
  play(() => {
    ((ann, _), _) = (invited("ann", :coordinator), invited("bo", :coordinator))
    inviting = Server.people.invite("cy", "cy@example.com", :coordinator)
    expect ann.send(inviting) fails e and e.kind is :forbidden
    for person in ann.send(Server.people.list()) {
      expect ann.send(Server.people.set_disabled(person.id, true)) fails e and e.kind is :forbidden
    }
  })
}

test "an admin can disable another, even the first, but not themselves" with scenarios {
  play(() => {
    ((ann, ann_id), first) = (invited("ann", :admin), signed_in("admin"))
    ann.send(Server.people.set_disabled(id_of(ann, "admin"), true))
    expect first.send(Server.people.list()) fails e and e.kind is :signed_out
    expect ann.send(Server.people.set_disabled(ann_id, true)) fails e and e.kind is :forbidden
  })
}

test "an invitation lasts a week" with scenarios {
  play(() => {
    (cy, since) = (coordinator("cy"), checkpoint())
    _ = add_hire(cy.client, "Noor", 30)
    days = each(6, 8)
    wait(24h * days)
    if days == 6 {
      follow_link("noor", since)
      expect signed_in("noor").send(Server.calendars.is_starting())
    } else {
      expect follow_link("noor", since) fails e
        and e.message == "This link has been used or has expired."
    }
  })
}

test "a new hire whose link has expired is invited again, and keeps their calendar"
    with scenarios, test_tabs {
  play(() => {
    admin = signed_in("admin")
    _ = add_hire(admin, "maya", 15)
    wait(24h * 8)
    (tab, since) = (admin.open_tab("/people"), checkpoint())
    tab.click("Change maya@example.com")
    tab.click("Invite again")
    follow_link("maya", since)
    expect signed_in("maya").open_tab("/").is_visible("Day one: Mon, Mar 15")
  })
}
