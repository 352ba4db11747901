// Signing in, and a user's own account.
import calls
import error
import server/backend { Password, Session, User }
import ./records { reading_of }
import ./roles { Role }
import ./state { database, State }

pub type UserName = state.UserName

pub fn name_of(db: State, user_id: Str) -> Text { db.names.get(user_id) else "" }

pub fn is_name_taken(db: State, name: Str) -> Bool {
  claim result == any id: Text {
    db.names.row(id) is some(other) and reading_of(other) == reading_of(name)
  }

  db.names.count_by(it => it.reading, reading_of(name)) > 0
}

// Someone can always keep the name that they have, even if an earlier release let them share it.
pub fn set_name(edit db: State, user_id: Str, name: UserName) {
  claim if not is_name_taken(old db, name) { succeeds }
  claim if succeeds { db.names.row(user_id) == name }

  is_theirs = db.names.get(user_id) is some(own) and reading_of(own) == reading_of(name)
  if not is_theirs and is_name_taken(db, name) {
    fail error.with_field(error.bad_request("Someone else has that name."), "name")
  }

  db.names.put(user_id, name)
}

export query my_name(user: User, db: State) -> Text { name_of(db, user.id) }

export query is_lead(user: User) -> Bool { user.role >= Role.lead.rank() }
export query is_admin(user: User) -> Bool { user.role >= Role.admin.rank() }

// Accounts only come by invitation. No screen calls this, and it tells any other caller so.
// allow(unread): the parameters are what a caller sends
export mutation join(
  edit session: Session,
  name: UserName,
  email: Text,
  password: Password,
  code: Text?,
) by anyone {
  safe to repeat

  fail calls.forbidden("You need an invitation to join.")
}

export mutation sign_in(edit session: Session, email: Text, password: Password) by anyone {
  safe to repeat

  backend.sign_in(edit session, email, password, database)
}

export mutation change_password(
  edit session: Session,
  user: User,
  old_password: Password,
  new_password: Password,
) {
  backend.change_password(edit session, user, old_password, new_password, database, (_, _) => {})
}
