// Inviting someone, or adding a new hire, at an address that's already somebody's.
import tasks
import test_tabs { css }
import server/scenarios { anonymous, checkpoint, wait }
import ./account { mailed_code, signed_in }
import ./board
import ./hires
import ./main { play }
import ./offices { Staffed, staffed_office }
import ./people
import ./reset
import ./roles { Role }
import ./scenes { add_hire, companions, confirm, details_from }

with scenarios

test "a mistaken address is refused on both forms, and its owner keeps her place and her link"
    with test_tabs {
  play(() => {
    Staffed { cy, .. } = staffed_office()
    invited = checkpoint()
    _ = add_hire(cy.client, "Noor", 30)
    first_code = mailed_code("noor", invited)

    (tab, since) = (cy.client.open_tab("/people"), checkpoint())
    tab.type("Their name", "Omar")
    tab.type("Their email", "noor@example.com")
    tab.click("Invite")
    expect tab.has_text(css("form"), "That address is Noor's.")

    tab.visit("/hires/new")
    tab.type("Name", "Omar")
    tab.type("Email", "NOOR@example.com")
    tab.type("Start date", "2027-04-05")
    tab.click("Mon")
    tab.click("Add and find a buddy")
    expect tab.has_text(css("form"), "That address is Noor's.")

    wait(1m)
    expect since.outgoing_calls("MAIL").is_empty()
    expect cy.client.send(Server.board.list()).map(row => row.name) == ["Maya", "Noor"]
    anonymous().send(Server.reset.set_password(first_code, "a-password"))
    expect signed_in("noor").send(Server.account.my_name()) == "Noor"
  })
}

test "someone is only invited again with their own name and role, in any capitals" with test_tabs {
  play(() => {
    (admin, email) = (signed_in("admin"), "dee@example.com")
    admin.send(Server.people.invite("Dee", email, :coordinator))
    wait(1m)
    (tab, since) = (admin.open_tab("/people"), checkpoint())
    step = each("another name", "another role", "other capitals", "Invite again")
    match step {
      "another name" => expect admin.send(Server.people.invite("Omar", email, :coordinator)) fails e
        and e.message.contains("That address is Dee's.")
      "another role" => expect admin.send(Server.people.invite("Dee", email, :member)) fails e
        and e.message.contains("Dee's role is coordinator.")
      "other capitals" => admin.send(Server.people.invite("dee", email, :coordinator))
      else => for target in ["Change {email}", "Invite again"] { tab.click(target) }
    }

    wait(1m)
    expect since.outgoing_calls("MAIL").size == if step.starts_with("another") { 0 } else { 1 }
    row = admin.send(Server.people.list()).first_where(it => it.email == email)
    expect row?.name == "Dee" and row?.role == :coordinator
  })
}

test "after a refusal, correcting the name is enough" with test_tabs {
  play(() => {
    admin = signed_in("admin")
    _ = add_hire(admin, "Noor", 30)
    wait(1m)
    (tab, since) = (admin.open_tab("/people"), checkpoint())
    tab.type("Their email", "noor@example.com")
    for name in ["Nor", "Noor"] {
      tab.type("Their name", name)
      tab.click("Invite")
      expect tab.has_text(css("form"), "That address is Noor's.") == (name == "Nor")
    }

    wait(1m)
    expect since.outgoing_calls("MAIL noor@example.com").size == 1
  })
}

test "a volunteer isn't made a new hire under another name, and keeps his booking" {
  play(() => {
    Staffed { cy, bo, maya, .. } = staffed_office()
    confirm(bo, maya, 11)
    april_5 = details_from(36)
    expect cy.client.send(Server.hires.add("Bo Lin", "bo@example.com", april_5)) fails e
      and e.message.contains("That address is Bo's.")
    expect companions(maya) == "buddy buddy Bo! buddy buddy Bo buddy buddy Bo buddy"
  })
}

test "someone who was invited is only added as a new hire under their own name" {
  play(() => {
    Staffed { cy, .. } = staffed_office()
    cy.client.send(Server.people.invite("Gil", "gil@example.com", :member))
    wait(1m)
    since = checkpoint()
    expect cy.client.send(Server.hires.add("Pia", "gil@example.com", details_from(8))) fails e
      and e.message.contains("That address is Gil's.")
    id = add_hire(cy.client, "Gil", 8)
    wait(1m)
    expect since.outgoing_calls("MAIL gil@example.com").size == 1
    expect cy.client.send(Server.hires.one(id)).name == "Gil"
  })
}

type Standing = invited | joined | disabled

// Each owner's address is tried on both forms, by a coordinator and by an admin, with every role.
test "whoever has an address keeps their name and role, and nobody else is put there" {
  set_time_limit(5m)
  play(() => {
    (admin, (cy, _)) = (signed_in("admin"), people.invited("cy", :coordinator))
    (role, standing, since) = (each(Role.all), each(Standing.all), checkpoint())
    admin.send(Server.people.invite("Zoë Li", "zoe@example.com", role))
    code = mailed_code("zoe", since)
    if standing is not :invited {
      anonymous().send(Server.reset.set_password(code, "a-password"))
    }

    if standing is :disabled {
      admin.send(Server.people.set_disabled(people.id_of(admin, "zoe"), true))
    }

    wait(1m)
    (everyone, quiet) = (admin.send(Server.people.list()), checkpoint())
    for (staff, roles) in [(cy, Role.all[..1]), (admin, Role.all[..])] {
      for (email, owner) in [("ZOE@Example.com", "Zoë Li"), ("admin@example.com", "Admin")] {
        for name in ["Omar", "Zoë", "Zoe Li"] {
          refusal: Text = "That address is {owner}'s."
          expect staff.send(Server.hires.add(name, email, details_from(8))) fails e
            and e.message.starts_with(refusal)
          for offered in roles {
            expect staff.send(Server.people.invite(name, email, offered)) fails e
              and e.message.starts_with(refusal)
          }
        }
      }

      for other in roles.filter(it => it != role) {
        expect staff.send(Server.people.invite("Zoë Li", "zoe@example.com", other)) fails e
          and e.kind is :invalid
      }
    }

    wait(1m)
    expect quiet.outgoing_calls("MAIL").is_empty() and admin.send(Server.board.list()).is_empty()
    expect admin.send(Server.people.list()) == everyone

    // The same name, as someone else might type it.
    name = each("ZOË LI", " zoe\u{308}  li ")
    if standing is :invited {
      admin.send(Server.people.invite(name, "zoe@example.com", role))
    }

    if standing is not :disabled {
      id = cy.send(Server.hires.add(name, "zoe@example.com", details_from(8)))
      expect id == people.id_of(admin, "zoe")
    }

    expect admin.send(Server.people.list()) == everyone
  })
}

test "if two people are invited at one address at once, it's the first one's" {
  play(() => {
    admin = signed_in("admin")
    requests = [
      admin.new_call(Server.people.invite("Dee", "a@example.com", :coordinator)),
      admin.new_call(Server.people.invite("Gil", "a@example.com", :member)),
      admin.new_call(Server.hires.add("Pia", "a@example.com", details_from(8))),
    ]

    simulate(only: [], () => {
      statuses = tasks.map_index(requests.size, i => requests[i].send().status())
      expect statuses.sorted() == [200, 400, 400]
      row = admin.send(Server.people.list()).first_where(it => it.email == "a@example.com")
      expect row?.name == ["Dee", "Gil", "Pia"][statuses.find(200) else never]
      expect (row?.role == :coordinator) == (statuses[0] == 200)
    })
  })
}
