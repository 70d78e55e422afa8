// Joining, signing in, and a user's own account. Anyone may join, and then waits for a role.
import calls { Edit }
import server/backend { Password, Session, User }
import ../share/names
import ../share/roles { Role }
import ./access { Action }
import ./account_mail
import ./state { database, State }

pub type UserName = state.UserName

pub fn name_of(db: State, user_id: Str) -> UserName { db.names.get(user_id) else "Someone" }

// A name that's pasted from a mail can bring hidden characters with it, which the person can't see
// to remove. So they're dropped, and not refused.
pub fn name_to_save(typed: UserName) -> UserName {
  UserName.of(names.without_direction_controls(typed))
    else fail calls.invalid("Enter a name.", field: "name")
}

pub data Me { id: Text, name: UserName, role: Role, may: List<Action> }

export query me(user: User, db: State) -> Me {
  role = roles.with_rank(user.role)
  Me { id: user.id, name: name_of(db, user.id), role, may: access.allowed(role) }
}

export mutation rename(user: User, edit db: State, name: Edit<UserName>) -> UserName {
  new_name = name_to_save(name.over(name_of(db, user.id)))
  db.names.put(user.id, new_name)
  new_name
}

// The page calls this twice: the first call mails a code, and the second brings it. Without that, a
// stranger could take someone's address, and be given their role by a lead who goes by it. The
// function that's passed last runs in the transaction that adds the user. It can refuse them or
// save rows.
export mutation join(
  edit session: Session,
  name: UserName,
  email: Text,
  password: Password,
  code: Text?,
) by anyone {
  safe to repeat

  account_mail.check_can_send()
  saved_name = name_to_save(name)
  backend.sign_up_with_code(edit session, email, password, code, database, (draft, user) => {
    draft.state.names.insert(user.id, saved_name)
  })
}

export mutation sign_in(edit session: Session, email: Text, password: Password) by anyone {
  safe to repeat

  backend.sign_in(edit session, email, password, database)
}

export mutation change_password(
  edit session: Session,
  user: User,
  old_password: Password,
  new_password: Password,
) {
  backend.change_password(edit session, user, old_password, new_password, database, (_, _) => {})
}
