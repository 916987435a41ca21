// The list of accounts. It's only for coordinators and admins, and anyone else gets the error page.
import icons { Icon }
import extra/data_table
import widgets/dialog
import widgets/menus
import widgets/toasts
import ../../src/account
import ../../src/people { Person }
import ../../src/roles { Role }
import ./form_parts { Field }
import ./layout { Shell }
import ./person { PersonLabel }

view PeopleScreen() at "/people" in Shell {
  live everyone = await Server.people.list()
  live is_admin = await Server.account.is_admin()
  live columns = [
    data_table.column("name", "Name", also_shows: ["email"]),
    data_table.column("role", "Role"),
    data_table.actions_column("Actions"),
  ]
  live table = data_table.table(@everyone, it => it.id, @columns, default_sort: "name")

  <title>"People"</title>
  <header>
    <hgroup><h1>"People"</h1><p>"Everyone who has an account or an invitation."</p></hgroup>
  </header>
  <div class="columns">
    <div class="wide stack">
      <data_table.Search table={@table}/>
      <data_table.Table table={@table} label="People">
        view cell(listed, field) {
          match field {
            "name" => <PersonLabel name={listed.name} detail={listed.email}/>
            "role" => <RoleCell listed={listed}/>
            else => {
              if listed.may_change { <Actions listed={listed} is_admin={@is_admin}/> }
            }
          }
        }
      </data_table.Table>
      <data_table.Footer table={@table}/>
    </div>
    <InviteForm is_admin={@is_admin}/>
  </div>
}

view RoleCell(listed: Person) {
  <span class="row">
    {listed.role.name}
    if listed.is_invited { <span class="badge">"Invited"</span> }
    if listed.is_disabled { <span class="badge danger">"Disabled"</span> }
  </span>
}

view Actions(listed: Person, is_admin: Bool) {
  fn invite_again() {
    await Server.people.invite(listed.name, listed.email, listed.role)
    toasts.show("A new link is on its way to {listed.email}.", kind: :success)
  }

  fn is_sure(verb: Str) -> Bool {
    detail = "They'll no longer be a new hire, or anyone's buddy."
    await dialog.confirm("{verb} {listed.name}?", detail, accept: verb, is_destructive: true)
  }

  <menus.Menu class="ghost icon" aria-label="Change {listed.email}">
    view label() { <Icon name={icons.ellipsis}/> }
    for role in Role.all.filter(it => is_admin and it != listed.role) key role {
      <menus.MenuItem on.click={await Server.people.set_role(listed.id, role)}>
        "Make {role.name}"
      </menus.MenuItem>
    }
    if listed.is_disabled {
      <menus.MenuItem on.click={await Server.people.set_disabled(listed.id, false)}>
        "Enable"
      </menus.MenuItem>
    } else {
      <menus.MenuItem
        on.click={if await is_sure("Disable") { await Server.people.set_disabled(listed.id, true) }}
      >
        "Disable…"
      </menus.MenuItem>
    }
    if listed.is_invited {
      <menus.MenuItem on.click={await invite_again()}>"Invite again"</menus.MenuItem>
      <menus.MenuItem
        on.click={if await is_sure("Delete") { await Server.people.withdraw(listed.id) }}
      >
        "Delete…"
      </menus.MenuItem>
    }
  </menus.Menu>
}

view InviteForm(is_admin: Bool) {
  <form
    class="card"
    on.submit={
      await Server.people.invite(form)
      form.reset()
    }
  >
    <h2>"Invite someone"</h2>
    <Field label="Their name" name="name" required autocomplete="off"/>
    <Field label="Their email" name="email" type="email" required autocomplete="off"/>
    <label>
      "Their role"
      <select name="role">
        for role in Role.all.filter(it => is_admin or it is :member) key role {
          <option value={role}>{role.name}</option>
        }
      </select>
    </label>
    if is_admin {
      <p class="muted">"An admin can demote or disable any other admin, including you."</p>
    }
    <button class="primary">"Invite"</button>
  </form>
}
