// Joining, signing in, and a user's own account.
import server/backend { Password, Session, Tx, User }
import ../share/names { Name, UserName }
import ./account_mail
import ./roles { Role }
import ./state { database, State }

pub fn caller_email(tx: Tx) -> Text {
  tx.members.get(tx.user_id)?.name else panic("whoever is signed in has an account")
}

export query my_name(user: User, db: State) -> Name { db.name_of(user.id) }

export query name_if_signed_in(user: User?, db: State) -> Name? by anyone {
  user.map(found => db.name_of(found.id))
}

export query is_staff(user: User) -> Bool { user.role >= Role.staff.rank() }
export query is_admin(user: User) -> Bool { user.role >= Role.admin.rank() }

// The page calls this twice: the first call mails a code, and the second brings it. Without that, a
// stranger could take an athlete's address, and be let in by a coach who goes by it. The name is
// saved in the transaction that adds the user.
export mutation join(
  edit session: Session,
  name: UserName,
  email: Text,
  password: Password,
  code: Text?,
) by anyone {
  safe to repeat

  account_mail.check_can_send()
  backend.sign_up_with_code(edit session, email, password, code, database, (draft, user) => {
    draft.state.names.insert(user.id, name)
  })
}

export mutation sign_in(edit session: Session, email: Text, password: Password) by anyone {
  safe to repeat

  backend.sign_in(edit session, email, password, database)
}

export mutation change_password(
  edit session: Session,
  user: User,
  old_password: Password,
  new_password: Password,
) {
  backend.change_password(edit session, user, old_password, new_password, database, (_, _) => {})
}
