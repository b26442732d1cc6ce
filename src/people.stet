// What leaders and admins do to other people's accounts. Each can change those of a lower rank, and
// admins can also demote or disable each other. Nobody can change their own, so an admin is always
// left.
//
// Nothing here sets a password or an address, since whoever can do that can sign in as anyone, and
// read what's private to them. People choose their own passwords, by a link that's mailed to them.
import calls { Edit }
import fields
import server/backend { After, Staff, Tx }
import server/members
import server/password_reset
import ./account
import ./account { UserName }
import ./account_mail
import ./roles
import ./roles { Role }
import ./state { database, State }

// If the role went to whoever joined first, a stranger could take over a new server. If no admin
// can sign in, a new ADMIN_EMAIL adds another, who can then disable the old ones.
pub fn add_first_admin() {
  members.add_admin_from_env_with(
    "ADMIN_EMAIL",
    "ADMIN_PASSWORD",
    database,
    Role.admin.rank(),
    (draft, admin) => { draft.state.names.insert(admin.id, "Admin") },
  )
}

pub data Person {
  key id: Text,
  name: UserName,
  email: Text,
  role: Role,
  is_invited: Bool,
  is_disabled: Bool,
  may_change: Bool,
  may_rename: Bool,
}

pub Person is fields.Fields

export query list(staff: Staff) -> List<Person> {
  database.members().list().items.map(member => Person {
    id: member.id,
    name: account.name_of(database.state(), member.id),
    email: member.name,
    role: roles.with_rank(member.role),
    is_invited: member.invited,
    is_disabled: member.disabled,
    may_change: may_change(staff, member),
    may_rename: may_rename(staff, member),
  })
}

fn may_change(staff: Staff, member: members.Member) -> Bool {
  member.role < staff.role or (staff.role >= Role.admin.rank() and member.id != staff.id)
}

fn may_rename(staff: Staff, member: members.Member) -> Bool {
  member.id == staff.id or may_change(staff, member)
}

// This is how a leader tells two Alexes apart. Students can't do it, so none can pose as another.
export mutation rename(
  staff: Staff,
  edit db: State,
  edit tx: Tx,
  id: Text,
  change: Edit<UserName>,
) -> UserName {
  if not (tx.members.get(id) is some(member) and may_rename(staff, member)) {
    fail calls.forbidden("You can't rename that person.")
  }

  name = change.over(account.name_of(db, id))
  db.names.put(id, name)
  name
}

// Adds a member, and mails them a link. Until they've used it, inviting them again sends a new one.
// Checking the mail settings needs a port, which a transaction can't use. So this returns `After`,
// and Invitation's `save` is the transaction. The result is the member's id.
export mutation invite(
  _: Staff,
  name: UserName,
  email: Text,
  role: Role,
) -> After<Invitation, Text> {
  account_mail.check_can_send()
  After(Invitation { name, email, role })
}

data Invitation { name: UserName, email: Text, role: Role }

Invitation is backend.Change {
  fn save(self, staff: Staff, edit db: State, edit tx: Tx) -> Text {
    if @role is not :student { roles.check_at_least(staff.role, :admin) }
    member = password_reset.invite(edit tx, @email, members.as_staff(staff), database)
    give_role(staff, edit db, edit tx, member.id, @role)
    db.names.put(member.id, @name)
    db.put_invitation(member.id, tx.user_id)
    member.id
  }
}

// Removes someone who hasn't accepted, which ends their link and frees their address.
export mutation withdraw(staff: Staff, edit db: State, edit tx: Tx, id: Text) {
  withdraw_invitation(staff, edit db, edit tx, id)
}

// Makes a student of someone who is waiting. It does nothing if they've already been let in.
export mutation let_in(staff: Staff, edit db: State, edit tx: Tx, id: Text) {
  member = tx.members.get(id) else fail calls.not_found("There's no such account.")
  if roles.with_rank(member.role) is not :waiting { return }
  if member.disabled { fail calls.invalid("They've already been turned away.") }
  give_role(staff, edit db, edit tx, id, :student)
}

// Disables someone who is waiting, and not someone whom another leader has just let in.
export mutation turn_away(staff: Staff, edit db: State, edit tx: Tx, id: Text) {
  member = tx.members.get(id) else fail calls.not_found("There's no such account.")
  if roles.with_rank(member.role) is not :waiting {
    fail calls.invalid("They've already been let in.")
  }

  disable(staff, edit db, edit tx, id)
}

export mutation set_role(staff: Staff, edit db: State, edit tx: Tx, id: Text, role: Role) {
  roles.check_at_least(staff.role, :admin)
  give_role(staff, edit db, edit tx, id, role)
}

// For someone who has left. They're signed out and can't sign in, and their matches stay.
export mutation set_disabled(
  staff: Staff,
  edit db: State,
  edit tx: Tx,
  id: Text,
  is_disabled: Bool,
) {
  if is_disabled {
    disable(staff, edit db, edit tx, id)
  } else {
    members.enable(edit tx, id, members.as_staff(staff), database)
  }
}

// ## Losing access
// These two do the whole job, and main.stet keeps any route from going around them.
//
// - Someone who loses any rank loses their unused invitations. Each is a way back in for its
//   sender, who chose its address.
// - Someone who can no longer play also loses the challenges from them and to them, since nobody
//   could accept those. A leader who becomes a student keeps theirs.

pub fn give_role(staff: Staff, edit db: State, edit tx: Tx, id: Str, role: Role) {
  is_lower = tx.members.get(id) is some(member) and role.rank() < member.role
  members.set_role(edit tx, id, role.rank(), members.as_staff(staff), database)
  if is_lower { withdraw_invitations_from(staff, edit db, edit tx, id) }
  if role is :waiting { db.remove_challenges_with(id) }
}

pub fn disable(staff: Staff, edit db: State, edit tx: Tx, id: Str) {
  members.disable(edit tx, id, members.as_staff(staff), database)
  withdraw_invitations_from(staff, edit db, edit tx, id)
  db.remove_challenges_with(id)
}

fn withdraw_invitations_from(staff: Staff, edit db: State, edit tx: Tx, sender: Str) {
  for guest in db.guests_of(staff, sender) {
    if tx.members.get(guest)?.invited == true {
      withdraw_invitation(staff, edit db, edit tx, guest)
    }
  }
}

fn withdraw_invitation(staff: Staff, edit db: State, edit tx: Tx, guest: Str) {
  members.withdraw_invitation(edit tx, guest, members.as_staff(staff), database)
  db.names.remove(guest)
  db.remove_invitation(guest)
}
