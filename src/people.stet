// Who has an account, and what managers and admins do to other people's.
//
// Nothing here sets a password or an address, since whoever can do that can sign in as anyone, and
// read what's private to them. People choose their own passwords, by a link that's mailed to them.
import calls
import fields
import smtp
import server/backend { After, Staff, Tx, User }
import server/members
import server/password_reset
import ../share/typed_text { check_address_is_ascii, check_shows, UserName }
import ./access
import ./account
import ./account_mail
import ./roles
import ./roles { Role }
import ./state { database, State }

// If the role went to whoever joined first, a stranger could take over a new server. If no admin
// can sign in, a new ADMIN_EMAIL adds another, who can then disable the old ones.
pub fn add_first_admin() {
  members.add_admin_from_env_with(
    "ADMIN_EMAIL",
    "ADMIN_PASSWORD",
    database,
    Role.admin.rank(),
    (draft, admin) => { draft.state.names.insert(admin.id, "Admin") },
  )
}

pub data Person {
  key id: Text,
  name: Text,
  email: Text,
  role: Role,
  is_invited: Bool,
  is_disabled: Bool,
  may_change: Bool,
}

pub Person is fields.Fields

export query list(staff: Staff) -> List<Person> {
  database.members().list().items.map(member => Person {
    id: member.id,
    name: account.name_of(database.state(), member.id),
    email: member.name,
    role: roles.with_rank(member.role),
    is_invited: member.invited,
    is_disabled: member.disabled,
    may_change: access.may_change_account(staff, member),
  })
}

// What everyone may know of an account. `number` is only its place in the list, since its id would
// put a name to the ballots in the server's log.
pub data Colleague { key number: Int, name: Text, is_invited: Bool, is_disabled: Bool }

pub Colleague is fields.Fields

// The app can't tell whether two addresses are one person, so this lets colleagues notice.
export query roster(_: User) -> List<Colleague> {
  everyone = database.members().list().items
  List.filled_by(everyone.size, i => Colleague {
    number: i + 1,
    name: account.name_of(database.state(), everyone[i].id),
    is_invited: everyone[i].invited,
    is_disabled: everyone[i].disabled,
  })
}

// How many people can vote, including those who have yet to accept their invitation. The accounts
// aren't in `db`, so this can't be part of a poll's summary.
export query voter_count(_: User) -> Int {
  database.members().list().items.count(member => not member.disabled)
}

// Adds a member, and mails them a link. Until they've used it, inviting them again sends a new one.
// Checking the mail settings needs a port, which a transaction can't use. So this returns `After`,
// and Invitation's `save` is the transaction.
export mutation invite(_: Staff, name: UserName, email: Text, role: Role) -> After<Invitation, ()> {
  account_mail.check_can_send()
  After(Invitation { name, email, role })
}

data Invitation { name: UserName, email: Text, role: Role }

Invitation is backend.Change {
  fn save(self, staff: Staff, edit db: State, edit tx: Tx) {
    access.check_may_invite_as(staff, @role)
    check_shows(@name, :name)
    check_address_is_ascii(@email)
    member = password_reset.invite(edit tx, @email, members.as_staff(staff), database)

    // An account may have an address that its link can't be sent to, such as jo@-example.com. This
    // is tested after `invite`, so that one which is malformed or taken gets that reason instead.
    // Failing undoes the whole change, so it leaves no account and sends no mail.
    if smtp.Address.parse(@email) is none {
      fail calls.invalid("Mail can't be sent to that address.", field: "email")
    }

    // The form starts at employee and a pasted list has no roles, so a lower one may not be meant.
    if member.role > @role.rank() {
      role = roles.with_rank(member.role).name
      fail calls.invalid("They've already been invited as {role}. Keep that, or change it first.")
    }

    members.set_role(edit tx, member.id, @role.rank(), members.as_staff(staff), database)
    db.names.put(member.id, @name)
  }
}

// Removes someone who hasn't accepted, which ends their link and frees their address.
export mutation withdraw(staff: Staff, edit db: State, edit tx: Tx, id: Text) {
  members.withdraw_invitation(edit tx, id, members.as_staff(staff), database)
  db.names.remove(id)
}

export mutation set_role(staff: Staff, edit _db: State, edit tx: Tx, id: Text, role: Role) {
  access.check_may_give_roles(staff)
  members.set_role(edit tx, id, role.rank(), members.as_staff(staff), database)
}

// For someone who has left. They're signed out and can't sign in, and their rows stay.
export mutation set_disabled(
  staff: Staff,
  edit _db: State,
  edit tx: Tx,
  id: Text,
  is_disabled: Bool,
) {
  if is_disabled {
    members.disable(edit tx, id, members.as_staff(staff), database)
  } else {
    members.enable(edit tx, id, members.as_staff(staff), database)
  }
}
