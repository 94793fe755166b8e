// What the server saves, and the rules that it follows. Rows are held in memory, and each change is
// synced to a log on disk before the reply is sent.
import unicode
import server/members
import server/saved_state
import server/store
import ./roles { Role }

// A form shows the message that follows each `where`.
pub type UserName = Text
  where not it.is_blank() and it.char_count() <= 40, "Enter a name of up to 40 characters."

// Stewards go by names at the scale, so no two people can have the same one.
pub data NameIndexes { spelling: store.Index<Text> }

pub NameIndexes is store.Indexes<Text, UserName> {
  fn add_keys(edit self, _id: Text, name: UserName) { @spelling.add_unique(unicode.name_key(name)) }
}

pub type SeasonName = Text
  where not it.is_blank() and it.char_count() <= 60, "Enter a name of up to 60 characters."

pub data Season { name: SeasonName, closes_at: Moment }

// The moment of closing is already too late.
pub fn Season.is_open(self, now: Moment) -> Bool {
  // The rules and the mutations both call this, so only this claim would notice a slip in it.
  claim result == (now.micros() < @closes_at.micros())

  now < @closes_at
}

// Everyone who is signed in may see all of these rows. Email addresses aren't among them.
pub type State {
  // by user id
  pub names: store.Table<Text, UserName, store.InMemory, NameIndexes> = store.Table(),
  pub seasons: store.Table<Int, Season> = store.Table(),  // by number, counting from 1
}

pub State is store.Tables

pub const database = saved_state.Database<State>.new()

// Users sign in with an email address that they've shown is theirs. Their session is in a cookie.
pub const store_options: saved_state.Options = saved_state.Options {
  members: members.Options {
    token_transport: :cookie,
    names: :confirmed_emails,
    // So that an organizer who leaves can be removed by another.
    top_role: Role.organizer.rank(),
  },
}

pub State is saved_state.Stored {
  keeps_members = true
  keeps_jobs = true

  // An export that takes `Staff` is for organizers. Stewards compete, so they mustn't be able to
  // disable a rival's account.
  staff_role = Role.organizer.rank()

  // This runs after every change, whichever mutation, job or sign-up made it. If a rule is broken,
  // nothing is saved. state.tests breaks each one on purpose.
  fn rules(before: State, after: State, edit tx: saved_state.Tx) {
    State { names, seasons } = after

    only_own_name = names.all_changes(before.names, (member_id, _, _) => member_id == tx.user_id)
    tx.guard_rule(
      "only an organizer can set someone else's name",
      only_own_name or tx.role >= Role.organizer.rank(),
    )

    by_organizer =
      seasons.all_changes(before.seasons, (_, _, _) => tx.role >= Role.organizer.rank())
    kept_by_organizer = tx.keeps_rule("only an organizer opens or edits a season", by_organizer)
    proved require kept_by_organizer

    one_at_a_time = seasons.all_changes(before.seasons, (number, old_season, _) => {
      old_season is not none or is_next_season(before, number, tx.now)
    })

    kept_one_at_a_time = tx.keeps_rule("a season opens after the last has closed", one_at_a_time)
    proved require kept_one_at_a_time

    closed_is_final = seasons.all_changes(before.seasons, (_, old_season, new_season) => {
      new_season is not none and old_season?.is_open(tx.now) != false
    })

    kept_closed_is_final =
      tx.keeps_rule("a season is never removed, or edited after closing", closed_is_final)
    proved require kept_closed_is_final
  }
}

fn is_next_season(db: State, number: Int, now: Moment) -> Bool {
  number == 1 or (number > 1 and db.seasons.get(number - 1)?.is_open(now) == false)
}
