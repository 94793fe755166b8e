// Joining, signing in, and a user's own account.
import calls { Edit }
import error
import unicode
import server/backend { Now, Password, Session, User }
import ../share/joining { anyone_may_join }
import ./access
import ./account_mail
import ./name_characters
import ./roles { Role }
import ./season_names
import ./state { database, State }

pub type UserName = state.UserName

pub fn name_of(db: State, user_id: Str) -> Text { db.names.get(user_id) else "" }

fn own_name(db: State, user: User) -> UserName {
  db.names.get(user.id) else panic("every account is given a name")
}

// Returns why this user can't have the name, or none if they can.
pub fn name_refusal(db: State, user_id: Str, name: Str) -> Literal? {
  if name_characters.refusal(name) is some(reason) { return reason }
  if db.names.find(it => it.spelling, unicode.name_key(name)) is some((owner, _))
      and owner != user_id {
    return "Someone already has that name. Add an initial or a place."
  }

  if db.has_look_alike(user_id, name) {
    return "That looks too much like someone else's name. Add an initial or a place."
  }

  none
}

pub fn set_name(edit db: State, user_id: Str, name: UserName, now: Moment) {
  if name_refusal(db, user_id, name) is some(reason) {
    // A sign-up can't fail with a CallError, and the page gets this as one.
    fail error.with_field(error.bad_request("{reason}"), "name")
  }

  season_names.keep_in_closed_seasons(edit db, user_id, now)
  db.names.put(user_id, name)
}

pub data Me {
  id: Text,
  name: UserName,
  role: Role,
  may_weigh: Bool,
  may_organize: Bool,
  entry_refusal: Text?,  // for the newest season
}

export query me(user: User, db: State) -> Me {
  Me {
    id: user.id,
    name: own_name(db, user),
    role: roles.with_rank(user.role),
    may_weigh: access.may_weigh(user.role),
    may_organize: access.may_organize(user.role),
    entry_refusal: access.entry_refusal(db, db.seasons.size(), user.id, user.role),
  }
}

export mutation rename(user: User, edit db: State, now: Now, name: Edit<UserName>) -> UserName {
  new_name = name.over(own_name(db, user))
  set_name(edit db, user.id, new_name, now)
  new_name
}

// The page calls this twice: the first call mails a code, and the second brings it. Without that, a
// stranger could join with someone's address, and be made a steward in their place.
export mutation join(
  edit session: Session,
  name: UserName,
  email: Text,
  password: Password,
  code: Text?,
) by anyone {
  safe to repeat

  if not anyone_may_join { fail calls.forbidden("You need an invitation to join.") }
  account_mail.check_can_send()
  backend.sign_up_with_code(edit session, email, password, code, database, (draft, user) => {
    set_name(edit draft.state, user.id, name, draft.tx.now)
  })
}

export mutation sign_in(edit session: Session, email: Text, password: Password) by anyone {
  safe to repeat

  backend.sign_in(edit session, email, password, database)
}

export mutation change_password(
  edit session: Session,
  user: User,
  old_password: Password,
  new_password: Password,
) {
  backend.change_password(edit session, user, old_password, new_password, database, (_, _) => {})
}
