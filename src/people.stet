// What moderators and admins do to other people's accounts. Each can change those of a lower rank,
// and admins can also demote or disable each other. Nobody can change their own, so an admin is
// always left.
//
// Nothing here sets a password or an address, since whoever can do that can sign in as anyone, and
// read what's private to them. People choose their own passwords, by a link that's mailed to them.
import calls { Edit }
import fields
import server/backend { After, Staff, Tx, User }
import server/members
import server/password_reset
import ./access
import ./account
import ./account { UserName }
import ./account_change { AccountChange, Setting }
import ./account_mail
import ./report { ReportFigures }
import ./roles
import ./roles { Role }
import ./standing { Standing, Trust }
import ./state { database, State }

// If the role went to whoever joined first, a stranger could take over a new server. If no admin
// can sign in, a new ADMIN_EMAIL adds another, who can then disable the old ones.
pub fn add_first_admin() {
  members.add_admin_from_env_with(
    "ADMIN_EMAIL",
    "ADMIN_PASSWORD",
    database,
    Role.admin.rank(),
    (draft, admin) => { draft.state.names.insert(admin.id, "Admin") },
  )
}

pub data Person {
  key id: Text,
  name: Text,
  email: Text,
  role: Role,
  standing: Standing,
  trust: Trust,
  cleared_posts: Int,
  reports: ReportFigures?,  // none if there's nothing to count
  is_invited: Bool,
  is_disabled: Bool,
  may_change: Bool,
  may_rename: Bool,
}

pub Person is fields.Fields

export query list(staff: Staff) -> List<Person> {
  db = database.state()
  figures = access.report_figures(db, User.of_staff(staff))
  database.members().list().items.map(member => Person {
    id: member.id,
    name: account.name_of(db, member.id),
    email: member.name,
    role: roles.with_rank(member.role),
    standing: db.standing_of(member.id, member.role),
    trust: db.trust_in(member.id),
    cleared_posts: db.cleared_count(member.id),
    reports: figures.get(member.id),
    is_invited: member.invited,
    is_disabled: member.disabled,
    may_change: access.may_change_account(staff, member.id, member.role),
    may_rename: access.may_rename(staff, member.role),
  })
}

// How many moderators can sign in.
export query team_size(_: Staff) -> Int {
  everyone = database.members().list().items
  everyone.count(
    member => roles.is_moderator(member.role) and not member.disabled and not member.invited
  )
}

// Adds a member, and mails them a link. Until they've used it, inviting them again sends a new one.
// Checking the mail settings needs a port, which a transaction can't use. So this returns `After`,
// and Invitation's `save` is the transaction.
export mutation invite(_: Staff, name: UserName, email: Text, role: Role) -> After<Invitation, ()> {
  account_mail.check_can_send()
  After(Invitation { name, email, role })
}

data Invitation { name: UserName, email: Text, role: Role }

Invitation is backend.Change {
  fn save(self, staff: Staff, edit db: State, edit tx: Tx) {
    if @role is not :member { access.check_admin(staff.role) }
    member = password_reset.invite(edit tx, @email, members.as_staff(staff), database)
    members.set_role(edit tx, member.id, @role.rank(), members.as_staff(staff), database)
    if not db.names.has(member.id) {
      db.names.insert(member.id, @name)
    } else if access.outranks(tx, member.id) {
      change_name(edit db, tx, member.id, @name)
    }
  }
}

// Removes someone who hasn't accepted, which ends their link and frees their address.
export mutation withdraw(staff: Staff, edit db: State, edit tx: Tx, id: Text) {
  members.withdraw_invitation(edit tx, id, members.as_staff(staff), database)
  db.names.remove(id)
  db.trust.remove(id)
}

export mutation set_role(staff: Staff, edit _db: State, edit tx: Tx, id: Text, role: Role) {
  access.check_admin(staff.role)
  members.set_role(edit tx, id, role.rank(), members.as_staff(staff), database)
}

// This is for what they write from now on. Their unchecked posts need the checks that they did.
export mutation set_trust(_: Staff, edit db: State, edit tx: Tx, id: Text, trust: Trust) {
  access.check_outranks(tx, id)
  if trust == db.trust_in(id) { return }
  record(edit db, tx, id, :standing(trust))
  db.trust.put(id, trust)
}

export mutation rename(
  _: Staff,
  edit db: State,
  edit tx: Tx,
  id: Text,
  change: Edit<UserName>,
) -> UserName {
  access.check_outranks(tx, id)
  name = change.over(db.names.get(id) else panic("every account has a name"))
  change_name(edit db, tx, id, name)
  name
}

fn change_name(edit db: State, tx: Tx, id: Str, name: UserName) {
  if db.names.get(id) == name { return }
  record(edit db, tx, id, :name(name))
  db.names.put(id, name)
}

fn record(edit db: State, tx: Tx, member_id: Str, setting: Setting) {
  db.account_changes.insert(db.account_changes.size() + 1, AccountChange {
    moderator_id: tx.user_id,
    at: tx.now,
    member_id,
    member_name: account.name_of(db, member_id),
    setting,
  })
}

// For someone who has left. They're signed out and can't sign in, and their rows stay.
export mutation set_disabled(
  staff: Staff,
  edit _db: State,
  edit tx: Tx,
  id: Text,
  is_disabled: Bool,
) {
  if is_disabled {
    members.disable(edit tx, id, members.as_staff(staff), database)
  } else {
    members.enable(edit tx, id, members.as_staff(staff), database)
  }
}
