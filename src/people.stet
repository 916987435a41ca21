// What coordinators and admins do to other people's accounts. Each can change those of a lower
// rank, and admins can also demote or disable each other. Nobody can change their own, so an admin
// is always left.
//
// Nothing here sets a password or an address, since whoever can do that can sign in as anyone, and
// read what's private to them. People choose their own passwords, by a link that's mailed to them.
import calls
import fields
import server/backend { After, Staff, Tx }
import server/members
import server/password_reset
import ./account { UserName }
import ./account_mail
import ./names
import ./office
import ./pool
import ./roles { Role }
import ./state { Contact, database, State }

// If the role went to whoever joined first, a stranger could take over a new server. If no admin
// can sign in, a new ADMIN_EMAIL adds another, who can then disable the old ones.
pub fn add_first_admin() {
  members.add_admin_from_env_with(
    "ADMIN_EMAIL",
    "ADMIN_PASSWORD",
    database,
    Role.admin.rank(),
    (draft, admin) => {
      draft.state.contacts.insert(admin.id, Contact { name: "Admin", email: admin.name })
    },
  )
}

pub data Person {
  key id: Text,
  name: Text,
  email: Text,
  role: Role,
  is_invited: Bool,
  is_disabled: Bool,
  may_change: Bool,
}

pub Person is fields.Fields

export query list(staff: Staff) -> List<Person> {
  database.members().list().items.map(member => Person {
    id: member.id,
    name: database.state().contacts.get(member.id)?.name else "",
    email: member.name,
    role: roles.with_rank(member.role),
    is_invited: member.invited,
    is_disabled: member.disabled,
    may_change: may_change(staff, member),
  })
}

fn may_change(staff: Staff, member: members.Member) -> Bool {
  member.role < staff.role
    or (member.role == staff.role and staff.role >= Role.admin.rank() and member.id != staff.id)
}

// Adds a member, and mails them a link. Until they've used it, inviting them again sends a new one.
// Checking the mail settings needs a port, which a transaction can't use. So this returns `After`,
// and Invitation's `save` is the transaction.
export mutation invite(_: Staff, name: UserName, email: Text, role: Role) -> After<Invitation, ()> {
  account_mail.check_can_send()
  After(Invitation { name, email, role })
}

data Invitation { name: UserName, email: Text, role: Role }

Invitation is backend.Change {
  fn save(self, staff: Staff, edit db: State, edit tx: Tx) {
    // Only a newcomer is given a role.
    claim before members.set_role(_, given_id, _, _, _) { (old db).contacts.row(given_id) is none }

    if @role is not :member { roles.check_at_least(staff.role, :admin) }
    if owner_of(db, tx, @email, @name) is some(member) {
      if member.role != @role.rank() {
        (name, role) = (db.contact(member.id).name, roles.with_rank(member.role).name)
        fail calls.invalid("{name}'s role is {role}. An invitation can't change that.")
      }

      invite_again(staff, edit tx, member)
    } else {
      id = invite_newcomer(staff, edit db, edit tx, @name, @email)
      members.set_role(edit tx, id, @role.rank(), members.as_staff(staff), database)
    }
  }
}

// Returns the id of the account that has this address. Someone who has yet to use their invitation
// is sent a new one, if the caller's rank allows that.
pub fn find_or_invite(
  staff: Staff,
  edit db: State,
  edit tx: Tx,
  name: UserName,
  email: Str,
) -> Text {
  member =
    owner_of(db, tx, email, name) else return invite_newcomer(staff, edit db, edit tx, name, email)
  if member.disabled {
    fail calls.invalid("That account is disabled. Enable it under People first.", field: "email")
  }

  if member.invited and may_change(staff, member) { invite_again(staff, edit tx, member) }
  member.id
}

// Returns whoever has an account or an invitation at this address, and fails unless they have this
// name.
fn owner_of(db: State, tx: Tx, email: Str, name: Str) -> members.Member? {
  member = try tx.members.by_name(email)
  saved_name = db.contact(member.id).name

  // "Invite again" sends the saved name back, and nobody has entered that.
  if name != saved_name { names.check_entered(name) }
  if not names.are_same(name, saved_name) {
    fail calls.invalid(
      "That address is {saved_name}'s. Check the address and the name.",
      field: "email",
    )
  }

  member
}

fn invite_newcomer(staff: Staff, edit db: State, edit tx: Tx, name: UserName, email: Str) -> Text {
  member = password_reset.invite(edit tx, email, members.as_staff(staff), database)
  names.check_entered(name)
  db.contacts.insert(member.id, Contact { name, email: member.name })
  member.id
}

fn invite_again(staff: Staff, edit tx: Tx, member: members.Member) {
  _ = password_reset.invite(edit tx, member.name, members.as_staff(staff), database)
}

// Removes someone who hasn't accepted, which ends their link and frees their address.
export mutation withdraw(staff: Staff, edit db: State, edit tx: Tx, id: Text) {
  members.withdraw_invitation(edit tx, id, members.as_staff(staff), database)
  db.contacts.remove(id)
  db.hires.remove(id)
}

export mutation set_role(staff: Staff, edit _db: State, edit tx: Tx, id: Text, role: Role) {
  roles.check_at_least(staff.role, :admin)
  members.set_role(edit tx, id, role.rank(), members.as_staff(staff), database)
}

// For someone who has left. They're signed out and can't sign in, and are no longer a new hire or a
// buddy.
export mutation set_disabled(
  staff: Staff,
  edit db: State,
  edit tx: Tx,
  id: Text,
  is_disabled: Bool,
) {
  _ = db.contacts.update(id, contact => { contact.has_left = is_disabled })
  if is_disabled {
    members.disable(edit tx, id, members.as_staff(staff), database)
    db.hires.remove(id)
    pool.remove(edit db, id, office.today(db, tx.now))
  } else {
    members.enable(edit tx, id, members.as_staff(staff), database)
  }
}
