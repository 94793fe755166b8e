// What the server saves, and the rules that it follows. Rows are held in memory, and each change is
// synced to a log on disk before the reply is sent.
import unicode
import server/members
import server/saved_state
import server/store
import ../share/contest { max_attempts }
import ./attempt { Attempt, AttemptId, AttemptKey }
import ./ledger
import ./name_looks
import ./roles { Role }
import ./rules

// A form shows the message that follows each `where`.
pub type UserName = Text
  where not it.is_blank() and it.char_count() <= 40, "Enter a name of up to 40 characters."

// Stewards go by names at the scale, so no two people can have the same one.
pub data NameIndexes { spelling: store.Index<Text>, outline: store.Index<Text> }

pub NameIndexes is store.Indexes<Text, UserName> {
  fn add_keys(edit self, _id: Text, name: UserName) {
    @spelling.add_unique(unicode.name_key(name))

    // Names can share this and still be told apart, so a rule keeps look-alikes out.
    @outline.add(name_looks.outline(name))
  }
}

pub type SeasonName = Text
  where not it.is_blank() and it.char_count() <= 60, "Enter a name of up to 60 characters."

pub data Season { name: SeasonName, closes_at: Moment }

// The moment of closing is already too late.
pub fn Season.is_open(self, now: Moment) -> Bool {
  // The rules and the mutations both call this, so only this claim would notice a slip in it.
  claim result == (now.micros() < @closes_at.micros())

  now < @closes_at
}

// A grower's place on a season's board.
pub data Entry { at: Moment }

pub data AttemptIndexes {
  weighed_by: store.Index<(Int, Text)>,          // by season and steward
  protested_by_rival: store.Index<(Int, Text)>,  // by season and protester
  unruled: store.Index<Moment>,                  // by when the protest lapses
  ruled_by: store.Index<(Int, Text)>,            // by season and organizer
}

pub AttemptIndexes is store.Indexes<AttemptKey, Attempt> {
  fn add_keys(edit self, key: AttemptKey, saved: Attempt) {
    (season, grower_id, _) = key
    if saved.weighing is some(weighing) { @weighed_by.add((season, weighing.steward_id)) }
    protest = saved.protest else return
    if protest.protester_id != grower_id { @protested_by_rival.add((season, protest.protester_id)) }
    match protest.ruling {
      some(ruling) => @ruled_by.add((season, ruling.organizer_id))
      none => @unruled.add(protest.lapses_at())
    }
  }
}

// Everyone who is signed in may see all of these rows. Email addresses aren't among them.
pub type State {
  // by user id
  pub names: store.Table<Text, UserName, store.InMemory, NameIndexes> = store.Table(),
  pub seasons: store.Table<Int, Season> = store.Table(),         // by number, counting from 1
  pub entries: store.Table<(Int, Text), Entry> = store.Table(),  // by season and grower
  pub attempts: store.Table<AttemptKey, Attempt, store.InMemory, AttemptIndexes> = store.Table(),

  // By season and user id, the name that someone had at closing, or at their first ruling if they
  // had no part until then. It's saved only once they've changed it.
  pub closing_names: store.Table<(Int, Text), Text> = store.Table(),
}

pub State is store.Tables

pub fn State.is_open(self, season: Int, now: Moment) -> Bool {
  claim result == ledger.is_open(self, season, now)

  @seasons.get(season)?.is_open(now) == true
}

// Returns when the attempt's grower declared their next, or none if they haven't.
pub fn State.given_up_at(self, id: AttemptId) -> Moment? {
  if id.number >= max_attempts { return none }
  @attempts.get((id.season, id.grower_id, id.number + 1))?.declaration.at
}

pub fn State.is_given_up(self, id: AttemptId) -> Bool { @given_up_at(id) is not none }

pub fn State.has_ruled(self, season: Int, user_id: Str) -> Bool {
  claim result == ledger.has_ruled(self, season, user_id)

  @attempts.count_by(it => it.ruled_by, (season, user_id)) > 0
}

// Whether the season's board names them, as a grower, a steward or an organizer who ruled.
pub fn State.took_part(self, season: Int, user_id: Str) -> Bool {
  claim result == ledger.took_part(self, season, user_id)

  @entries.has((season, user_id))
    or @attempts.count_by(it => it.weighed_by, (season, user_id)) > 0
    or @has_ruled(season, user_id)
}

pub fn State.has_look_alike(self, user_id: Str, name: Str) -> Bool {
  similar = @names.all_with_key(it => it.outline, name_looks.outline(name)).to_list()
  similar.any(((owner, other)) => owner != user_id and name_looks.look_alike(name, other))
}

// Whether every other attempt, and every other table, is as it was.
pub spec fn State.changes_only_attempt(self, was: State, key: AttemptKey) -> Bool {
  @attempts.differs_only_at(was.attempts, key)
    and identical(self, State { ..was, attempts: @attempts })
}

pub const database = saved_state.Database<State>.new()

// Users sign in with an email address that they've shown is theirs. Their session is in a cookie.
pub const store_options: saved_state.Options = saved_state.Options {
  members: members.Options {
    token_transport: :cookie,
    names: :confirmed_emails,
    // So that an organizer who leaves can be removed by another.
    top_role: Role.organizer.rank(),
  },
}

pub State is saved_state.Stored {
  keeps_members = true
  keeps_jobs = true

  // An export that takes `Staff` is for organizers. Stewards compete, so they mustn't be able to
  // disable a rival's account.
  staff_role = Role.organizer.rank()

  // This runs after every change, whichever mutation, job or sign-up made it. If a rule is broken,
  // nothing is saved. state.tests breaks each one on purpose.
  fn rules(before: State, after: State, edit tx: saved_state.Tx) {
    // A new table won't compile until it's listed here, as a reminder to give it rules.
    State { names, seasons: _, entries: _, attempts: _, closing_names: _ } = after

    only_own_name = names.all_changes(before.names, (member_id, _, _) => member_id == tx.user_id)
    tx.guard_rule(
      "only an organizer can set someone else's name",
      only_own_name or tx.role >= Role.organizer.rank(),
    )

    tx.guard_rule(
      "a new name can be told from every other",
      rules.new_names_are_distinct(before, after),
    )

    tx.guard_rule(
      "an entrant of the open season isn't made an organizer",
      rules.entrants_are_not_promoted(after, tx),
    )

    // The rest are also proved, for every mutation.
    organized = tx.keeps_rule(
      "only an organizer opens or edits a season",
      rules.organizers_run_seasons(before, after, tx),
    )
    proved require organized

    one_season = tx.keeps_rule(
      "a season opens after the last has closed",
      rules.seasons_take_turns(before, after, tx),
    )
    proved require one_season

    final = tx.keeps_rule(
      "a season stays, and takes nothing but protests after closing",
      rules.closed_is_final(before, after, tx),
    )
    proved require final

    named = tx.keeps_rule(
      "a closed season keeps its names",
      rules.closed_seasons_keep_names(before, after, tx),
    )
    proved require named

    fixed_closing = tx.keeps_rule(
      "closing doesn't move once anyone has declared",
      rules.closing_stays_put(before, after),
    )
    proved require fixed_closing

    own_entry = tx.keeps_rule(
      "growers enter themselves, and stay entered",
      rules.growers_enter_themselves(before, after, tx),
    )
    proved require own_entry

    neutral =
      tx.keeps_rule("an organizer doesn't enter", rules.organizers_stay_out(before, after, tx))
    proved require neutral

    no_stake = tx.keeps_rule(
      "whoever has ruled in a season doesn't enter it",
      rules.those_who_ruled_stay_out(before, after),
    )
    proved require no_stake

    three = tx.keeps_rule("nobody gets a fourth attempt", rules.no_fourth_attempt(before, after))
    proved require three

    own_attempt = tx.keeps_rule(
      "only the grower declares their attempt",
      rules.growers_declare_their_own(before, after, tx),
    )
    proved require own_attempt

    in_turn = tx.keeps_rule(
      "an attempt is declared after the last was weighed",
      rules.attempts_take_turns(before, after),
    )
    proved require in_turn

    declared =
      tx.keeps_rule("a declaration is never withdrawn", rules.declarations_stand(before, after))
    proved require declared

    impartial = tx.keeps_rule(
      "only a steward other than the grower enters a weight",
      rules.other_stewards_weigh(before, after, tx),
    )
    proved require impartial

    weighed = tx.keeps_rule("a weighing stays on record", rules.weighings_stand(before, after))
    proved require weighed

    prompt = tx.keeps_rule(
      "a weight is corrected once at most, promptly, and never after a ruling",
      rules.corrections_are_prompt(before, after, tx),
    )
    proved require prompt

    answerable = tx.keeps_rule(
      "a new weighing can be protested",
      rules.new_weighings_allow_protests(before, after),
    )
    proved require answerable

    protested = tx.keeps_rule(
      "only an entrant protests, and only a latest weight that's fresh",
      rules.entrants_protest_fresh_weights(before, after, tx),
    )
    proved require protested

    rationed = tx.keeps_rule(
      "nobody protests a third rival's weight in a season",
      rules.no_third_rival_protest(before, after),
    )
    proved require rationed

    replied = tx.keeps_rule(
      "only the grower replies, and only to a rival's open protest",
      rules.growers_reply(before, after, tx),
    )
    proved require replied

    ruled = tx.keeps_rule(
      "only an organizer who hasn't entered rules, and only on an open protest",
      rules.neutral_organizers_rule(before, after, tx),
    )
    proved require ruled

    recorded = tx.keeps_rule("a protest stays on record", rules.protests_stand(before, after))
    proved require recorded

    dated = tx.keeps_rule(
      "each step of an attempt is saved with the time at which it was made",
      rules.times_are_true(before, after, tx),
    )
    proved require dated

    // These say that the harms which the rules are there to stop never happen. They never run.
    if not tx.skips_proof {
      proved require ledger.keeps_final_figures(before, after, tx.now)
      proved require ledger.keeps_final_results(before, after, tx.now)
      proved require ledger.changes_weights_fairly(before, after, tx.user_id, tx.now)
      proved require if ledger.no_entrant_has_ruled(before) { ledger.no_entrant_has_ruled(after) }
      proved require ledger.keeps_closed_names(before, after, tx.now)
    }
  }

  // These are true of all the rows, so a start tests them too, whoever saved those rows.
  fn invariants(before: State, after: State, edit checks: saved_state.Checks) {
    in_order = checks.keeps_rule(
      "an entrant's attempts are numbered from 1 to 3, with no gap",
      rules.attempts_are_in_order(before, after),
    )
    proved require in_order

    proved require if before.is_valid() and checks.have_passed() { after.is_valid() }
  }
}

// The board finds attempts by counting up from each entrant's first, so it would miss any that
// broke this.
pub spec fn State.is_valid(self) -> Bool {
  every key: AttemptKey {
    (season, grower_id, number) = key
    if @attempts.row(key) is not none {
      @entries.row((season, grower_id)) is not none
        and 1 <= number <= 3
        and (number == 1 or @attempts.row((season, grower_id, number - 1)) is not none)
    }
  }
}

pub proof fn new_state_is_valid() { claim State {}.is_valid() }
