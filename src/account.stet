// Joining, signing in, and a user's own account.
import calls { Edit }
import server/backend { Password, Session, User }
import ../share/joining { anyone_may_join }
import ./account_mail
import ./roles { Role }
import ./state { database, State }

pub type UserName = state.UserName

pub fn name_of(db: State, user_id: Str) -> Text { db.names.get(user_id) else "" }

fn own_name(db: State, user: User) -> UserName {
  db.names.get(user.id) else panic("every account is given a name")
}

pub data Me { name: UserName, is_treasurer: Bool, is_admin: Bool }

// This is all that someone may see while they wait to be let in.
export query me(user: User, db: State) -> Me {
  Me {
    name: own_name(db, user),
    is_treasurer: user.role >= Role.treasurer.rank(),
    is_admin: user.role >= Role.admin.rank(),
  }
}

const max_waiting_renames = 5

// If this took `edit db`, the server would keep a key for each call for a day, even a refused one,
// and a newcomer could fill its memory with those.
export mutation rename(user: User, name: Edit<UserName>) -> UserName {
  safe to repeat

  database.change(user, (db, _) => save_name(edit db, user, name))
}

fn save_name(edit db: State, user: User, name: Edit<UserName>) -> UserName {
  // Each change by a newcomer uses up one of their five.
  claim if user.role < Role.member.rank() and db.names.row(user.id) != (old db).names.row(user.id) {
    db.waiting_renames.row(user.id) is some(count)
      and count == ((old db).waiting_renames.row(user.id) else 0) + 1
      and count <= 5
  }

  old_name = own_name(db, user)
  if name.stand_in().now == old_name { return old_name }  // as when a call is repeated
  new_name = name.over(old_name)
  if user.role < Role.member.rank() {
    count = db.waiting_renames.get(user.id) else 0
    if count >= max_waiting_renames {
      fail calls.invalid(
        "You've changed your name five times, and can't again until a treasurer lets you in."
      )
    }

    db.waiting_renames.put(user.id, count + 1)
  }

  db.names.put(user.id, new_name)
  new_name
}

// The page calls this twice: the first call mails a code, and the second brings it. Without that, a
// stranger could take someone's address, and be given their records by staff who go by it. The
// function that's passed last runs in the transaction that adds the user. It can refuse them or
// save rows.
export mutation join(
  edit session: Session,
  name: UserName,
  email: Text,
  password: Password,
  code: Text?,
) by anyone {
  safe to repeat

  if not anyone_may_join { fail calls.forbidden("You need an invitation to join.") }
  account_mail.check_can_send()
  backend.sign_up_with_code(edit session, email, password, code, database, (draft, user) => {
    draft.state.names.insert(user.id, name)
  })
}

export mutation sign_in(edit session: Session, email: Text, password: Password) by anyone {
  safe to repeat

  backend.sign_in(edit session, email, password, database)
}

export mutation change_password(
  edit session: Session,
  user: User,
  old_password: Password,
  new_password: Password,
) {
  backend.change_password(edit session, user, old_password, new_password, database, (_, _) => {})
}
