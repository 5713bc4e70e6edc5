// Signing in, and a user's own account.
import calls { Edit }
import server/backend { Password, Session, User }
import ./access
import ./roles { Role }
import ./state { database, State }

pub type UserName = state.UserName

pub fn name_of(db: State, user_id: Str) -> Text { db.names.get(user_id) else "" }

export query my_name(user: User, db: State) -> UserName {
  db.names.get(user.id) else panic("every account is made with a name")
}

export mutation rename(user: User, edit db: State, change: Edit<UserName>) -> UserName {
  name = change.over(my_name(user, db))
  db.names.put(user.id, name)
  name
}

export query is_manager(user: User) -> Bool { access.is_manager(user) }
export query is_admin(user: User) -> Bool { user.role >= Role.admin.rank() }

// The email addresses that the user may see, by user id: everyone's for a manager, and otherwise
// just their own. It's a query of its own, since one that takes the State can't read the accounts.
export query emails(user: User) -> Map<Text, Text> {
  accounts = database.members()
  visible = if access.is_manager(user) {
    accounts.list().items
  } else {
    [user.id].filter_map(id => accounts.get(id))
  }

  Map.of(visible, member => (member.id, member.name))
}

// People join only by invitation, which people.stet sends, so the page never calls this. It keeps
// its arguments so that whoever does is told why not, and not that their call is malformed.
export mutation join(
  edit _session: Session,
  name: UserName,
  email: Text,
  password: Password,
  code: Text?,
) by anyone {
  safe to repeat

  _ = (name, email, password, code)
  fail calls.forbidden("You need an invitation to join.")
}

export mutation sign_in(edit session: Session, email: Text, password: Password) by anyone {
  safe to repeat

  backend.sign_in(edit session, email, password, database)
}

export mutation change_password(
  edit session: Session,
  user: User,
  old_password: Password,
  new_password: Password,
) {
  backend.change_password(edit session, user, old_password, new_password, database, (_, _) => {})
}
