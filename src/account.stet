// Signing in, and a user's own account.
import calls { Edit }
import server/backend { Password, Session, User }
import ./roles
import ./state { database, State }
import ./user_name

pub type UserName = state.UserName

pub fn name_of(db: State, user_id: Str) -> Text { db.names.get(user_id) else "" }

pub data Me { name: UserName, is_secretary: Bool }

fn own_name(db: State, user: User) -> UserName {
  db.names.get(user.id) else panic("every account is given a name")
}

export query me(user: User, db: State) -> Me {
  Me { name: own_name(db, user), is_secretary: roles.is_secretary(user.role) }
}

export mutation rename(user: User, edit db: State, name: Edit<UserName>) -> UserName {
  new_name = name.over(own_name(db, user))
  set_name(edit db, user.id, new_name)
  new_name
}

// People may respell their own name, even one that an earlier release also gave to someone else.
pub fn set_name(edit db: State, user_id: Str, name: UserName) {
  // The rule would hold if every name were refused, so this says exactly when one can be had.
  spec is_own =
    (old db).names.row(user_id) is some(was) and user_name.key(was) == user_name.key(name)
  spec is_taken = any other: Text {
    (old db).names.row(other) is some(theirs) and user_name.key(theirs) == user_name.key(name)
  }

  claim succeeds == (is_own or not is_taken)

  holders = db.accounts_named(name)
  if not holders.is_empty() and not holders.has(user_id) {
    fail calls.invalid("Someone else has that name. Add a surname or an initial.", field: "name")
  }

  db.names.put(user_id, name)
}

export mutation sign_in(edit session: Session, email: Text, password: Password) by anyone {
  safe to repeat

  backend.sign_in(edit session, email, password, database)
}

export mutation change_password(
  edit session: Session,
  user: User,
  old_password: Password,
  new_password: Password,
) {
  backend.change_password(edit session, user, old_password, new_password, database, (_, _) => {})
}
