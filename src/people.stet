// What kiln leaders and admins do to other people's accounts. Each can change those of a lower
// rank, and admins can also demote or disable each other. Nobody can change their own, so an admin
// is always left.
//
// Nothing here sets a password or an address, since whoever can do that can sign in as anyone, and
// read what's private to them. People choose their own passwords, by a link that's mailed to them.
import calls
import logging
import server/backend { After, Staff, Tx }
import server/members
import server/password_reset
import ../share/names
import ./account
import ./account { UserName }
import ./account_mail
import ./roles
import ./roles { Role }
import ./state { database, State }

// If the role went to whoever joined first, a stranger could take over a new server. If no admin
// can sign in, a new ADMIN_EMAIL adds another, who can then disable the old ones.
pub fn add_first_admin() {
  members.add_admin_from_env_with(
    "ADMIN_EMAIL",
    "ADMIN_PASSWORD",
    database,
    Role.admin.rank(),
    (draft, admin) => {
      // The proof of `State.rules` can't work out a name's key, so it's tested here.
      if names.is_unreadable("Admin") { panic("Admin can be read") }
      draft.state.names.insert(admin.id, "Admin")
    },
  )

  if not database.members().list().items.any(member => member.role >= Role.admin.rank()) {
    logging.warn("the club has no admin to let people in. Set ADMIN_EMAIL and ADMIN_PASSWORD")
  }
}

pub data Person {
  key id: Text,
  name: Text,
  email: Text,
  role: Role,
  is_invited: Bool,
  is_disabled: Bool,
  is_member: Bool,  // so a pot can be put in their name
  may_change: Bool,
}

export query list(staff: Staff) -> List<Person> {
  database.members().list().items.map(member => Person {
    id: member.id,
    name: account.name_of(database.state(), member.id),
    email: member.name,
    role: roles.with_rank(member.role),
    is_invited: member.invited,
    is_disabled: member.disabled,
    is_member: roles.is_active_member(member),
    may_change: member.role < staff.role
      or (member.role == staff.role and staff.role >= Role.admin.rank() and member.id != staff.id),
  })
}

// Adds a member, and mails them a link. Until they've used it, inviting them again sends a new one.
// Checking the mail settings needs a port, which a transaction can't use. So this returns `After`,
// and Invitation's `save` is the transaction.
export mutation invite(_: Staff, name: UserName, email: Text, role: Role) -> After<Invitation, ()> {
  account_mail.check_can_send()
  After(Invitation { name, email, role })
}

data Invitation { name: UserName, email: Text, role: Role }

Invitation is backend.Change {
  fn save(self, staff: Staff, edit db: State, edit tx: Tx) {
    if @role is not :member { roles.check_is_admin(staff.role) }
    names.check_can_be_read(@name)
    member = password_reset.invite(edit tx, @email, members.as_staff(staff), database)
    give_role(staff, edit tx, member.id, @role)
    db.names.put(member.id, @name)
  }
}

// Removes someone who hasn't accepted, which ends their link and frees their address.
export mutation withdraw(staff: Staff, edit db: State, edit tx: Tx, id: Text) {
  members.withdraw_invitation(edit tx, id, members.as_staff(staff), database)
  db.names.remove(id)
}

// Someone else may have let them in already, and then they keep whatever role they have.
export mutation let_in(staff: Staff, edit _db: State, edit tx: Tx, id: Text) {
  rank = tx.members.get(id)?.role else fail calls.not_found("That account no longer exists.")
  if roles.with_rank(rank) is :newcomer { give_role(staff, edit tx, id, :member) }
}

export mutation set_role(staff: Staff, edit _db: State, edit tx: Tx, id: Text, role: Role) {
  roles.check_is_admin(staff.role)
  give_role(staff, edit tx, id, role)
}

pub fn give_role(staff: Staff, edit tx: Tx, id: Str, role: Role) {
  // Only an admin, whose rank is 5, makes someone anything but a member.
  proved require role is :member or staff.role >= 5

  // The store would let a kiln leader give their own rank, so this is about the one that's saved.
  claim before members.set_role(_, _, rank, _, _) { rank == 1 or staff.role >= 5 }

  members.set_role(edit tx, id, role.rank(), members.as_staff(staff), database)
}

// For someone who has left. They're signed out and can't sign in, and their rows stay.
export mutation set_disabled(
  staff: Staff,
  edit _db: State,
  edit tx: Tx,
  id: Text,
  is_disabled: Bool,
) {
  if is_disabled {
    members.disable(edit tx, id, members.as_staff(staff), database)
  } else {
    members.enable(edit tx, id, members.as_staff(staff), database)
  }
}
