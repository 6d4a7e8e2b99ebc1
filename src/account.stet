// Signing in, and a user's own account.
import calls { Edit }
import server/backend { Password, Session, Tx, User }
import ../share/characters { is_visible }
import ../share/sameness { name_key }
import ../share/shifts { Shift }
import ./roles
import ./state { database, State }

pub type UserName = state.UserName

pub fn name_of(db: State, user_id: Str) -> Text { db.names.get(user_id) else "" }

pub fn check_name(name: Str) {
  if not is_visible(name) { fail calls.invalid("Enter a name.") }
}

// Anyone may keep the name that they have, even if it's shared.
pub fn set_name(edit db: State, user_id: Str, name: UserName) {
  key = name_key(name)
  is_own = db.names.get(user_id) is some(current) and name_key(current) == key
  if not is_own and db.names.count_by(it => it.name, key) > 0 {
    fail calls.invalid("Someone on the desk already has that name.")
  }

  db.names.put(user_id, name)
}

pub data Me { name: Text, shift: Shift?, is_chief: Bool }

export query me(user: User, db: State) -> Me {
  Me {
    name: name_of(db, user.id),
    shift: db.roster.get(user.id),
    is_chief: roles.with_rank(user.role) is :chief,
  }
}

export mutation rename(edit db: State, edit tx: Tx, name: Edit<UserName>) -> UserName {
  chosen = name.over(db.names.get(tx.user_id) else panic("every account has a name"))
  check_name(chosen)
  set_name(edit db, tx.user_id, chosen)
  chosen
}

export mutation sign_in(edit session: Session, email: Text, password: Password) by anyone {
  safe to repeat

  backend.sign_in(edit session, email, password, database)
}

export mutation change_password(
  edit session: Session,
  user: User,
  old_password: Password,
  new_password: Password,
) {
  backend.change_password(edit session, user, old_password, new_password, database, (_, _) => {})
}
