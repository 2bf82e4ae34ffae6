// Joining, signing in, and a user's own account.
import calls { Edit }
import server/backend { Password, Session, User }
import ../share/joining { anyone_may_join }
import ./access
import ./account_mail
import ./state { database, State, Status }

pub type UserName = state.UserName

pub fn name_of(db: State, user_id: Str) -> Text { db.names.get(user_id) else "" }

// `lab` is the name of the user's lab, and is none for a curator. `to_do` counts the lines that are
// waiting for a curator, or that were returned to the user's lab.
pub data Me { name: Text, is_curator: Bool, lab: Text?, to_do: Int }

export query me(user: User, db: State) -> Me {
  access.check_inside(db, user)
  name = name_of(db, user.id)
  if access.seat_of(db, user.id, user.role) is :lab(id) {
    to_do = access.own_lines(db, user).count(it => it.line.status is :returned)
    return Me { name, is_curator: false, lab: access.lab(db, id).name, to_do }
  }

  to_do = db.lines.count_by(it => it.status, Int(Status.waiting))
  Me { name, is_curator: true, lab: none, to_do }
}

// This is all that someone may see until they're in a lab.
export query my_name(user: User, db: State) -> UserName {
  db.names.get(user.id) else panic("every account has a name")
}

export mutation set_name(user: User, edit db: State, change: Edit<UserName>) -> UserName {
  name = change.over(my_name(user, db))
  db.names.put(user.id, name)
  name
}

// The page calls this twice: the first call mails a code, and the second brings it. Without that, a
// stranger could take someone's address, and be given their records by a curator who go by it. The
// function that's passed last runs in the transaction that adds the user. It can refuse them or
// save rows.
export mutation join(
  edit session: Session,
  name: UserName,
  email: Text,
  password: Password,
  code: Text?,
) by anyone {
  safe to repeat

  if not anyone_may_join { fail calls.forbidden("You need an invitation to join.") }
  account_mail.check_can_send()
  backend.sign_up_with_code(edit session, email, password, code, database, (draft, user) => {
    draft.state.names.insert(user.id, name)
  })
}

export mutation sign_in(edit session: Session, email: Text, password: Password) by anyone {
  safe to repeat

  backend.sign_in(edit session, email, password, database)
}

export mutation change_password(
  edit session: Session,
  user: User,
  old_password: Password,
  new_password: Password,
) {
  backend.change_password(edit session, user, old_password, new_password, database, (_, _) => {})
}
