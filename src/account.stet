// Joining, signing in, and a user's own account.
import calls { Edit }
import server/backend { Password, Session, Tx, User }
import ../share/names
import ./account_mail
import ./roles { Actor, Role }
import ./rows
import ./state { database, State }

pub type UserName = rows.UserName

pub fn name_of(db: State, user_id: Str) -> Text { db.names.get(user_id) else "" }

pub data Me { id: Text, name: Text, is_member: Bool, is_leader: Bool, is_admin: Bool }

// This is all that a newcomer may see.
export query me(user: User, db: State) -> Me {
  actor = Actor { id: user.id, rank: user.role }
  Me {
    id: user.id,
    name: name_of(db, user.id),
    is_member: actor.is_member(),
    is_leader: actor.is_leader(),
    is_admin: user.role >= Role.admin.rank(),
  }
}

export mutation rename(edit db: State, edit tx: Tx, change: Edit<UserName>) -> UserName {
  saved = db.names.get(tx.user_id) else panic("every account has a name")
  name = change.over(saved)
  if name != saved { names.check_can_be_read(name, field: "change") }
  db.names.put(tx.user_id, name)
  name
}

// The page calls this twice: the first call mails a code, and the second brings it. Without that, a
// stranger could take someone's address, and be let in by a kiln leader who goes by it. Their name
// is saved in the same transaction as their account.
export mutation join(
  edit session: Session,
  name: UserName,
  email: Text,
  password: Password,
  code: Text?,
) by anyone {
  safe to repeat

  names.check_can_be_read(name)
  account_mail.check_can_send()
  backend.sign_up_with_code(edit session, email, password, code, database, (draft, user) => {
    draft.state.names.insert(user.id, name)
  })
}

export mutation sign_in(edit session: Session, email: Text, password: Password) by anyone {
  safe to repeat

  backend.sign_in(edit session, email, password, database)
}

export mutation change_password(
  edit session: Session,
  user: User,
  old_password: Password,
  new_password: Password,
) {
  backend.change_password(edit session, user, old_password, new_password, database, (_, _) => {})
}
