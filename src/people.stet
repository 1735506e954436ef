// What registrars and admins do to other people's accounts. Each can change those of a lower rank,
// and admins can also demote or disable each other. Nobody can change their own, so an admin is
// always left.
//
// Nothing here sets a password or an address, since whoever can do that can sign in as anyone, and
// read what's private to them. People choose their own passwords, by a link that's mailed to them.
import calls { Seen }
import server/backend { After, Staff, Tx }
import server/members
import server/password_reset
import ../share/wording
import ./account
import ./account { UserName }
import ./account_mail
import ./roles
import ./roles { Role }
import ./state { database, State }

// If the role went to whoever joined first, a stranger could take over a new server. If no admin
// can sign in, a new ADMIN_EMAIL adds another, who can then disable the old ones.
pub fn add_first_admin() {
  members.add_admin_from_env_with(
    "ADMIN_EMAIL",
    "ADMIN_PASSWORD",
    database,
    Role.admin.rank(),
    (draft, admin) => {
      name = "Admin"

      // The store's rule asks for this, and the prover can't look up Unicode's tables.
      if not wording.is_readable(name, :line) { panic("that name has letters") }
      draft.state.names.insert(admin.id, name)
    },
  )
}

// An account as a screen showed it. A change that's undone still makes a new revision.
pub data Version { id: Text, revision: Int }

fn version_of(db: State, id: Str) -> Version {
  Version { id, revision: db.account_revisions.get(id) else 0 }
}

spec fn revision(db: State, id: Str) -> Int { db.account_revisions.row(id) else 0 }

type AccountChange = give(Role) | enable | disable

// This is the only way to give a role, enable or disable, as main.stet claims.
fn change_account(
  staff: Staff,
  edit db: State,
  edit tx: Tx,
  seen: Seen<Version>,
  change: AccountChange,
) {
  spec shown = seen.value
  claim if succeeds {
    revision(old db, shown.id) == shown.revision and revision(db, shown.id) == shown.revision + 1
  }

  claim if succeeds {
    db.account_revisions.differs_only_at(old db.account_revisions, shown.id)
  }

  (id, permission) = (seen.value.id, members.as_staff(staff))
  current = version_of(db, id)
  seen.check_unchanged(
    current,
    message: "That account has changed since you saw it, so nothing was done. Check it, and try again.",
  )
  match change {
    :give(role) => members.set_role(edit tx, id, role.rank(), permission, database)
    :enable => members.enable(edit tx, id, permission, database)
    :disable => members.disable(edit tx, id, permission, database)
  }

  db.account_revisions.put(id, current.revision + 1)
}

pub data Person {
  key id: Text,
  version: Version,
  name: Text,
  email: Text,
  role: Role,
  is_invited: Bool,
  is_disabled: Bool,
  may_change: Bool,
}

export query list(staff: Staff) -> List<Person> {
  // This is read first, so that a role is never older than the revision that it's shown with.
  db = database.state()
  database.members().list().items.map(member => Person {
    id: member.id,
    version: version_of(db, member.id),
    name: account.name_of(db, member.id),
    email: member.name,
    role: roles.with_rank(member.role),
    is_invited: member.invited,
    is_disabled: member.disabled,
    may_change: member.role < staff.role
      or (member.role == staff.role and staff.role >= Role.admin.rank() and member.id != staff.id),
  })
}

// Adds a member, and mails them a link. Until they've used it, inviting them again sends a new one.
// That also sets their role, so `pending` has the invited accounts that the screen showed.
// Checking the mail settings needs a port, which a transaction can't use. So this returns `After`,
// and Invitation's `save` is the transaction.
export mutation invite(
  _: Staff,
  pending: List<Version>,
  name: UserName,
  email: Text,
  role: Role,
) -> After<Invitation, ()> {
  account_mail.check_can_send()
  After(Invitation { pending, name, email, role })
}

data Invitation { pending: List<Version>, name: UserName, email: Text, role: Role }

Invitation is backend.Change {
  fn save(self, staff: Staff, edit db: State, edit tx: Tx) {
    if @role is not :breeder { roles.check_at_least(staff.role, :admin) }
    wording.check(@name, :line, "name")
    member = password_reset.invite(edit tx, @email, members.as_staff(staff), database)
    shown = @pending.first_where(it => it.id == member.id)
      else Version { id: member.id, revision: 0 }

    // allow(unchecked-edit): this came from the page, and isn't read afresh
    change_account(staff, edit db, edit tx, Seen.of(shown), :give(@role))
    db.names.put(member.id, @name)
  }
}

// Removes someone who hasn't accepted, which ends their link and frees their address.
export mutation withdraw(staff: Staff, edit db: State, edit tx: Tx, id: Text) {
  members.withdraw_invitation(edit tx, id, members.as_staff(staff), database)
  db.names.remove(id)
  db.account_revisions.remove(id)
}

export mutation set_role(
  staff: Staff,
  edit db: State,
  edit tx: Tx,
  seen: Seen<Version>,
  role: Role,
) {
  roles.check_at_least(staff.role, :admin)
  change_account(staff, edit db, edit tx, seen, :give(role))
}

// For someone who has left. They're signed out and can't sign in, and their rows stay.
export mutation set_disabled(
  staff: Staff,
  edit db: State,
  edit tx: Tx,
  seen: Seen<Version>,
  is_disabled: Bool,
) {
  change_account(staff, edit db, edit tx, seen, if is_disabled { :disable } else { :enable })
}
