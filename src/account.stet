// Joining, signing in, and a user's own account.
import calls
import server/backend { Password, Session, User }
import ../share/joining { anyone_may_join }
import ./access
import ./account_mail
import ./facts
import ./roles { Role }
import ./state { database, State, no_account }

pub type UserName = state.UserName

pub fn name_of(db: State, user_id: Str) -> Text { db.names.get(user_id) else "" }

// Who is signed in, and which screens to offer them.
pub data Me { name: Text, role: Role, sees_all_plots: Bool, may_manage: Bool, has_plots: Bool }

export query me(user: User, db: State) -> Me {
  claim if succeeds and user.id != no_account {
    result.has_plots == any id: Text { facts.is_farmed_by(db, user.id, id) }
  }

  caller = access.reader(user)
  Me {
    name: name_of(db, caller.id),
    role: caller.role,
    sees_all_plots: caller.may(:see),
    may_manage: caller.may(:manage),
    has_plots: not access.own_plots(db, caller).is_empty(),
  }
}

// The page calls this twice: the first call mails a code, and the second brings it. Without that, a
// stranger could take someone's address, and be given their plots by a clerk who goes by it. The
// function that's passed last runs in the transaction that adds the user. It can refuse them or
// save rows.
export mutation join(
  edit session: Session,
  name: UserName,
  email: Text,
  password: Password,
  code: Text?,
) by anyone {
  safe to repeat

  if not anyone_may_join { fail calls.forbidden("You need an invitation to join.") }
  account_mail.check_can_send()
  backend.sign_up_with_code(edit session, email, password, code, database, (draft, user) => {
    draft.state.names.insert(user.id, name)
  })
}

export mutation sign_in(edit session: Session, email: Text, password: Password) by anyone {
  safe to repeat

  backend.sign_in(edit session, email, password, database)
}

export mutation change_password(
  edit session: Session,
  user: User,
  old_password: Password,
  new_password: Password,
) {
  backend.change_password(edit session, user, old_password, new_password, database, (_, _) => {})
}
