// What curators do to other people's accounts. They can demote or disable each other, but nobody
// can change their own, so a curator is always left.
//
// Nothing here sets a password or an address, since whoever can do that can sign in as anyone, and
// read what's private to them. People choose their own passwords, by a link that's mailed to them.
import server/backend { After, Staff, Tx }
import server/members
import server/password_reset
import ./access
import ./access { Seat }
import ./account
import ./account { UserName }
import ./account_mail
import ./roles { Role }
import ./state { database, State }

// If the role went to whoever joined first, a stranger could take over a new server. If no curator
// can sign in, a new ADMIN_EMAIL adds another, who can then disable the old ones.
pub fn add_first_curator() {
  members.add_admin_from_env_with(
    "ADMIN_EMAIL",
    "ADMIN_PASSWORD",
    database,
    Role.curator.rank(),
    (draft, curator) => { draft.state.names.insert(curator.id, "Curator") },
  )
}

pub data Person {
  key id: Text,
  name: Text,
  email: Text,
  seat: Seat,
  is_invited: Bool,
  is_disabled: Bool,
  may_change: Bool,
}

export query list(staff: Staff) -> List<Person> {
  database.members().list().items.map(member => Person {
    id: member.id,
    name: account.name_of(database.state(), member.id),
    email: member.name,
    seat: access.seat_of(database.state(), member.id, member.role),
    is_invited: member.invited,
    is_disabled: member.disabled,
    may_change: member.id != staff.id,
  })
}

// Adds a member, and mails them a link. Until they've used it, inviting them again sends a new one.
// Checking the mail settings needs a port, which a transaction can't use. So this returns `After`,
// and Invitation's `save` is the transaction.
export mutation invite(_: Staff, name: UserName, email: Text, seat: Seat) -> After<Invitation, ()> {
  account_mail.check_can_send()
  After(Invitation { name, email, seat })
}

data Invitation { name: UserName, email: Text, seat: Seat }

Invitation is backend.Change {
  fn save(self, staff: Staff, edit db: State, edit tx: Tx) {
    member = password_reset.invite(edit tx, @email, members.as_staff(staff), database)
    give_seat(staff, edit db, edit tx, member.id, @seat)
    db.names.put(member.id, @name)
  }
}

// Removes someone who hasn't accepted, which ends their link and frees their address.
export mutation withdraw(staff: Staff, edit db: State, edit tx: Tx, id: Text) {
  members.withdraw_invitation(edit tx, id, members.as_staff(staff), database)
  db.names.remove(id)
  db.seats.remove(id)
}

// Lines belong to a lab, so they stay there when someone moves.
export mutation set_seat(staff: Staff, edit db: State, edit tx: Tx, id: Text, seat: Seat) {
  give_seat(staff, edit db, edit tx, id, seat)
  tx.withhold_stored_responses(id)
}

fn give_seat(staff: Staff, edit db: State, edit tx: Tx, id: Str, seat: Seat) {
  role = if seat is :curator { Role.curator } else { Role.member }
  members.set_role(edit tx, id, role.rank(), members.as_staff(staff), database)
  if seat is :lab(lab_id) {
    _ = access.lab(db, lab_id)
    db.seats.put(id, lab_id)
  } else {
    db.seats.remove(id)
  }
}

// For someone who has left. They're signed out and can't sign in, and their rows stay.
export mutation set_disabled(
  staff: Staff,
  edit _db: State,
  edit tx: Tx,
  id: Text,
  is_disabled: Bool,
) {
  if is_disabled {
    members.disable(edit tx, id, members.as_staff(staff), database)
  } else {
    members.enable(edit tx, id, members.as_staff(staff), database)
  }
}
