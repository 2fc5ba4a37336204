// What supervisors and admins do to other people's accounts. A supervisor can change only the
// people on call whom they supervise, and an admin anyone else, even another admin. Nobody can
// change their own, so an admin is always left.
//
// Nothing here sets a password or an address, since whoever can do that can sign in as anyone, and
// read what's private to them. People choose their own passwords, by a link that's mailed to them.
import calls { Seen }
import fields
import server/backend { After, Staff, Tx }
import server/members
import server/password_reset
import ./access { Offers }
import ./account { UserName }
import ./account_mail
import ./roles { Role }
import ./state { database, State }

// If the role went to whoever joined first, a stranger could take over a new server. If no admin
// can sign in, a new ADMIN_EMAIL adds another, who can then disable the old ones.
pub fn add_first_admin() {
  members.add_admin_from_env_with(
    "ADMIN_EMAIL",
    "ADMIN_PASSWORD",
    database,
    Role.admin.rank(),
    (draft, admin) => { draft.state.names.insert(admin.id, "Admin") },
  )
}

pub data Person {
  key id: Text,
  name: Text,
  email: Text,
  role: Role,
  supervisor_id: Text?,
  supervisor: Text,
  is_invited: Bool,
  is_disabled: Bool,
  may_supervise: Bool,
  may_set_role: Bool,
  may_disable: Bool,
  may_enable: Bool,
  may_withdraw: Bool,
}

pub Person is fields.Fields

export query list(staff: Staff) -> List<Person> {
  db = database.state()
  database.members().list().items.map(member => person_for(db, staff, member))
}

fn person_for(db: State, staff: Staff, member: members.Member) -> Person {
  Offers { may_set_role, may_disable, may_enable, may_withdraw } =
    access.offers_for(db, staff, member)
  Person {
    id: member.id,
    name: account.name_of(db, member.id),
    email: member.name,
    role: roles.with_rank(member.role),
    supervisor_id: db.supervisors.get(member.id),
    supervisor: account.supervisor_name(db, member.id) else "",
    is_invited: member.invited,
    is_disabled: member.disabled,
    may_supervise: access.may_supervise(member),
    may_set_role,
    may_disable,
    may_enable,
    may_withdraw,
  }
}

// Adds a member, and mails them a link. Until they've used it, inviting them again sends a new one.
// Checking the mail settings needs a port, which a transaction can't use. So this returns `After`,
// and Invitation's `save` is the transaction.
export mutation invite(_: Staff, name: UserName, email: Text, role: Role) -> After<Invitation, ()> {
  account_mail.check_can_send()
  After(Invitation { name, email, role })
}

data Invitation { name: UserName, email: Text, role: Role }

Invitation is backend.Change {
  fn save(self, staff: Staff, edit db: State, edit tx: Tx) {
    access.check_may_invite_as(staff, @role)
    member = password_reset.invite(edit tx, @email, members.as_staff(staff), database)
    is_newcomer = not db.names.has(member.id) and member.id != staff.id
    if is_newcomer { db.set_supervisor(tx, member.id, staff.id) }
    give_role(staff, edit db, edit tx, member.id, @role)
    access.check_may_change_invitation(db, tx, member.id)
    db.names.put(member.id, @name)
  }
}

// Removes someone who hasn't accepted, which ends their link and frees their address.
export mutation withdraw(staff: Staff, edit db: State, edit tx: Tx, id: Text) {
  access.withdraw_invitation(db, edit tx, staff, id)
  db.forget(id)
  stop_supervising(edit db, tx, id)
}

export mutation set_role(staff: Staff, edit db: State, edit tx: Tx, id: Text, role: Role) {
  access.check_may_set_roles(staff)
  give_role(staff, edit db, edit tx, id, role)
}

fn give_role(staff: Staff, edit db: State, edit tx: Tx, id: Str, role: Role) {
  members.set_role(edit tx, id, role.rank(), members.as_staff(staff), database)
  if role is :member { stop_supervising(edit db, tx, id) }
}

// For someone who has left. They're signed out and can't sign in, and their rows stay.
export mutation set_disabled(
  staff: Staff,
  edit db: State,
  edit tx: Tx,
  id: Text,
  is_disabled: Bool,
) {
  spec is_admin = (old tx).role >= Role.admin.rank()
  claim before members.enable(_, _, _, _) { is_admin }
  claim before members.disable(_, disabled_id, _, _) {
    is_admin or (old db).supervisors.get(disabled_id) == (old tx).user_id
  }

  if is_disabled {
    access.check_may_disable(db, tx, id)
    members.disable(edit tx, id, members.as_staff(staff), database)
    stop_supervising(edit db, tx, id)
  } else {
    access.check_may_enable(tx)
    members.enable(edit tx, id, members.as_staff(staff), database)
  }
}

export mutation set_supervisor(
  _: Staff,
  edit db: State,
  edit tx: Tx,
  id: Text,
  seen: Seen<Text?>,
  supervisor_id: Text?,
) {
  access.check_may_choose_supervisors(tx)
  if not db.names.has(id) {
    fail calls.not_found("That person's invitation has been withdrawn.")
  }

  seen.check_unchanged(db.supervisors.get(id))
  chosen = supervisor_id else return db.set_supervisor(tx, id, none)
  if chosen == id { fail calls.invalid("Nobody can be their own supervisor.") }
  if tx.members.get(chosen).map(access.may_supervise) != true {
    fail calls.invalid("That person isn't a supervisor.")
  }

  db.set_supervisor(tx, id, chosen)
}

// Leaves their people with no supervisor, so that the People screen shows who needs a new one. Only
// an admin can demote, disable or withdraw someone who has any.
fn stop_supervising(edit db: State, tx: Tx, supervisor_id: Str) {
  if access.is_admin(tx.role) { db.release_people_of(tx, supervisor_id) }
}
