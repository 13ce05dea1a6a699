// Joining, signing in, and a user's own account.
import calls { Edit }
import server/backend { Password, Session, User }
import ../share/joining { anyone_may_join }
import ./account_mail
import ./adult_names { UserName }
import ./roles { Role }
import ./state { database, RecordedName, State }

pub fn name_of(db: State, user_id: Str) -> Text { db.names.get(user_id) else "" }

// The name to show in a log entry, a roll or a sign-out.
pub fn name_then(db: State, user_id: Str, recorded: RecordedName) -> Text {
  recorded else (db.original_names.get(user_id) else name_of(db, user_id))
}

export query my_name(user: User, db: State) -> Text { name_of(db, user.id) }

// This takes any text, since the spaces around a name don't count toward its length.
export mutation change_name(user: User, edit db: State, change: Edit<Text>) -> Text {
  claim if succeeds { db.names.get(user.id) == result }
  claim if fails { identical(db, old db) }

  // Nobody else's name changes, and nor does anything that says who has a pupil or may do what.
  claim db.names.differs_only_at((old db).names, user.id)
  claim identical(db, State { ..old db, names: db.names, original_names: db.original_names })

  // No record comes to name anyone differently, even one that an earlier release saved.
  claim every id: Text {
    every recorded: RecordedName {
      name_then(db, id, recorded) == name_then(old db, id, recorded)
    }
  }

  saved = db.names.get(user.id) else panic("every account has a name")
  name = adult_names.read_changed(change.over(saved))
  if not db.original_names.has(user.id) { db.original_names.insert(user.id, saved) }
  db.names.put(user.id, name)
  name
}

export query is_staff(user: User) -> Bool { user.role >= Role.staff.rank() }
export query is_admin(user: User) -> Bool { user.role >= Role.admin.rank() }

// The page calls this twice: the first call mails a code, and the second brings it. Without that, a
// stranger could take someone's address, and be given their records by staff who go by it. The
// function that's passed last runs in the transaction that adds the user. It can refuse them or
// save rows.
export mutation join(
  edit session: Session,
  name: UserName,
  email: Text,
  password: Password,
  code: Text?,
) by anyone {
  safe to repeat

  if not anyone_may_join { fail calls.forbidden("You need an invitation to join.") }
  adult_names.check_new(name)
  account_mail.check_can_send()
  backend.sign_up_with_code(edit session, email, password, code, database, (draft, user) => {
    draft.state.names.insert(user.id, name)
  })
}

export mutation sign_in(edit session: Session, email: Text, password: Password) by anyone {
  safe to repeat

  backend.sign_in(edit session, email, password, database)
}

export mutation change_password(
  edit session: Session,
  user: User,
  old_password: Password,
  new_password: Password,
) {
  backend.change_password(edit session, user, old_password, new_password, database, (_, _) => {})
}
