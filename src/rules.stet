// The tests that `State.rules` puts every change to. They spell out their own limits, and don't
// call access.stet, so that a slip in a mutation's checks can't also loosen its rule.
import server/saved_state { Tx }
import ./attempt { AttemptKey, Protest }
import ./name_characters
import ./roles { Role }
import ./state { State }

fn rank_of(user_id: Str, tx: Tx) -> Int { tx.members.get(user_id)?.role else tx.role }

// ## Names

pub fn new_names_are_distinct(before: State, after: State) -> Bool {
  after.names.all_changes(before.names, (user_id, _, new_name) => {
    name = new_name else return true
    name_characters.refusal(name) is none and not after.has_look_alike(user_id, name)
  })
}

// ## Seasons

pub fn organizers_run_seasons(before: State, after: State, tx: Tx) -> Bool {
  after.seasons.all_changes(before.seasons, (_, _, _) => tx.role >= Role.organizer.rank())
}

pub fn seasons_take_turns(before: State, after: State, tx: Tx) -> Bool {
  after.seasons.all_changes(before.seasons, (number, old_season, _) => {
    old_season is not none
      or number == 1
      or (number > 1 and before.seasons.get(number - 1)?.is_open(tx.now) == false)
  })
}

pub fn closed_is_final(before: State, after: State, tx: Tx) -> Bool {
  seasons_stay = after.seasons.all_changes(before.seasons, (_, old_season, new_season) => {
    new_season is not none and old_season?.is_open(tx.now) != false
  })

  weighings_stay = after.attempts.all_changes(before.attempts, (key, old_attempt, new_attempt) => {
    (season, _, _) = key
    before.is_open(season, tx.now)
      or (old_attempt?.declaration == new_attempt?.declaration
        and old_attempt?.weighing == new_attempt?.weighing
        and old_attempt?.correction == new_attempt?.correction)
  })

  seasons_stay
    and weighings_stay
    and after.entries.all_changes(
      before.entries,
      ((season, _), _, _) => before.is_open(season, tx.now),
    )
}

pub fn closed_seasons_keep_names(before: State, after: State, tx: Tx) -> Bool {
  none_is_lost = after.names.all_changes(before.names, (user_id, _, _) => {
    before.seasons.all().keys().all(season => {
      before.is_open(season, tx.now)
        or not before.took_part(season, user_id)
        or after.closing_names.has((season, user_id))
    })
  })

  each_is_right = after.closing_names.all_changes(
    before.closing_names,
    (key, old_name, new_name) => {
      (season, user_id) = key
      old_name is none
        and before.seasons.get(season)?.is_open(tx.now) == false
        and before.took_part(season, user_id)
        and new_name == (before.names.get(user_id) else "")
    },
  )

  none_is_lost and each_is_right
}

pub fn closing_stays_put(before: State, after: State) -> Bool {
  after.seasons.all_changes(before.seasons, (number, old_season, new_season) => {
    old_season is none
      or old_season?.closes_at == new_season?.closes_at
      or after.attempts.count_under(number) == 0
  })
}

// ## Entering and declaring

pub fn growers_enter_themselves(before: State, after: State, tx: Tx) -> Bool {
  after.entries.all_changes(before.entries, ((_, grower_id), old_entry, _) => {
    old_entry is none and grower_id == tx.user_id
  })
}

// This and the next test only what's new, since an earlier release let organizers enter.
pub fn organizers_stay_out(before: State, after: State, tx: Tx) -> Bool {
  after.entries.all_changes(before.entries, ((_, grower_id), _, _) => {
    rank_of(grower_id, tx) < Role.organizer.rank()
  })
}

pub fn entrants_are_not_promoted(after: State, tx: Tx) -> Bool {
  tx.members.new_roles().all(given => {
    given.role < Role.organizer.rank() or after.seasons.all().keys().all(season => {
      not (after.is_open(season, tx.now) and after.entries.has((season, given.id)))
    })
  })
}

pub fn those_who_ruled_stay_out(before: State, after: State) -> Bool {
  after.entries.all_changes(
    before.entries,
    ((season, grower_id), _, _) => not after.has_ruled(season, grower_id),
  )
}

pub fn no_fourth_attempt(before: State, after: State) -> Bool {
  after.attempts.all_changes(before.attempts, ((_, _, number), old_attempt, _) => {
    old_attempt is not none or 1 <= number <= 3
  })
}

pub fn growers_declare_their_own(before: State, after: State, tx: Tx) -> Bool {
  after.attempts.all_changes(before.attempts, ((season, grower_id, _), old_attempt, _) => {
    old_attempt is not none or (grower_id == tx.user_id and after.entries.has((season, grower_id)))
  })
}

pub fn attempts_take_turns(before: State, after: State) -> Bool {
  after.attempts.all_changes(before.attempts, ((season, grower_id, number), old_attempt, _) => {
    old_attempt is not none
      or number == 1
      or (number > 1 and before.attempts.get((season, grower_id, number - 1))?.weighing is not none)
  })
}

pub fn declarations_stand(before: State, after: State) -> Bool {
  after.attempts.all_changes(before.attempts, (_, old_attempt, new_attempt) => {
    old_attempt is none or old_attempt?.declaration == new_attempt?.declaration
  })
}

// ## Weighing

pub fn other_stewards_weigh(before: State, after: State, tx: Tx) -> Bool {
  after.attempts.all_changes(before.attempts, ((_, grower_id, _), old_attempt, new_attempt) => {
    is_untouched = old_attempt?.weighing == new_attempt?.weighing
      and old_attempt?.correction == new_attempt?.correction
    is_untouched
      or (old_attempt is not none
        and tx.role >= Role.steward.rank()
        and tx.user_id != grower_id
        and new_attempt?.weighing?.steward_id == tx.user_id)
  })
}

pub fn weighings_stand(before: State, after: State) -> Bool {
  after.attempts.all_changes(before.attempts, (_, old_attempt, new_attempt) => {
    old_attempt?.weighing is none or old_attempt?.weighing == new_attempt?.weighing
  })
}

pub fn corrections_are_prompt(before: State, after: State, tx: Tx) -> Bool {
  after.attempts.all_changes(before.attempts, (key, old_attempt, new_attempt) => {
    if old_attempt?.correction == new_attempt?.correction { return true }
    weighing = old_attempt?.weighing else return false
    old_attempt?.correction is none
      and new_attempt?.protest?.ruling is none
      and tx.now < weighing.at + 1h
      and is_latest(after, key)
  })
}

fn is_latest(db: State, key: AttemptKey) -> Bool {
  (season, grower_id, number) = key
  number >= 3 or not db.attempts.has((season, grower_id, number + 1))
}

// ## Protests

pub fn new_weighings_allow_protests(before: State, after: State) -> Bool {
  after.attempts.all_changes(before.attempts, (_, old_attempt, new_attempt) => {
    old_attempt?.weighing is not none or new_attempt?.weighing?.allows_protest != false
  })
}

pub fn entrants_protest_fresh_weights(before: State, after: State, tx: Tx) -> Bool {
  after.attempts.all_changes(before.attempts, (key, old_attempt, new_attempt) => {
    if old_attempt?.protest is not none { return true }
    protest = new_attempt?.protest else return true
    weighing = old_attempt?.weighing else return false
    (season, _, _) = key
    protest.protester_id == tx.user_id
      and before.entries.has((season, tx.user_id))
      and weighing.allows_protest
      and is_latest(after, key)
      and tx.now < (old_attempt?.correction?.at else weighing.at) + 24h
      and protest.grams == (old_attempt?.correction?.grams else weighing.grams)
  })
}

pub fn no_third_rival_protest(before: State, after: State) -> Bool {
  after.attempts.all_changes(
    before.attempts,
    ((season, grower_id, _), old_attempt, new_attempt) => {
      protest = new_attempt?.protest else return true
      old_attempt?.protest is not none
        or protest.protester_id == grower_id
        or after.attempts.count_by(it => it.protested_by_rival, (season, protest.protester_id)) <= 2
    },
  )
}

pub fn growers_reply(before: State, after: State, tx: Tx) -> Bool {
  after.attempts.all_changes(before.attempts, (key, old_attempt, new_attempt) => {
    if old_attempt?.protest?.reply == new_attempt?.protest?.reply { return true }
    protest = old_attempt?.protest else return false
    (_, grower_id, _) = key
    protest.reply is none
      and tx.user_id == grower_id
      and tx.user_id != protest.protester_id
      and is_still_open(after, key, protest, tx.now)
  })
}

pub fn neutral_organizers_rule(before: State, after: State, tx: Tx) -> Bool {
  after.attempts.all_changes(before.attempts, (key, old_attempt, new_attempt) => {
    if old_attempt?.protest?.ruling == new_attempt?.protest?.ruling { return true }
    protest = old_attempt?.protest else return false
    (season, _, _) = key
    new_attempt?.protest?.ruling?.organizer_id == tx.user_id
      and rank_of(tx.user_id, tx) >= Role.organizer.rank()
      and not after.entries.has((season, tx.user_id))
      and is_still_open(after, key, protest, tx.now)
  })
}

fn is_still_open(db: State, key: AttemptKey, protest: Protest, now: Moment) -> Bool {
  protest.ruling is none and now < protest.at + 72h and is_latest(db, key)
}

// The two rules above see to its reply and its ruling.
pub fn protests_stand(before: State, after: State) -> Bool {
  after.attempts.all_changes(before.attempts, (_, old_attempt, new_attempt) => {
    was = old_attempt?.protest else return true
    new_attempt?.protest is some(kept)
      and kept == Protest { ..was, reply: kept.reply, ruling: kept.ruling }
  })
}

// ## Times

// The rules above keep each of these from being rewritten, so this tests only the new ones.
pub fn times_are_true(before: State, after: State, tx: Tx) -> Bool {
  after.attempts.all_changes(before.attempts, (_, old_attempt, new_attempt) => {
    is_now_if_new(old_attempt?.declaration.at, new_attempt?.declaration.at, tx.now)
      and is_now_if_new(old_attempt?.weighing?.at, new_attempt?.weighing?.at, tx.now)
      and is_now_if_new(old_attempt?.correction?.at, new_attempt?.correction?.at, tx.now)
      and is_now_if_new(old_attempt?.protest?.at, new_attempt?.protest?.at, tx.now)
      and is_now_if_new(old_attempt?.protest?.reply?.at, new_attempt?.protest?.reply?.at, tx.now)
      and is_now_if_new(old_attempt?.protest?.ruling?.at, new_attempt?.protest?.ruling?.at, tx.now)
  })
}

fn is_now_if_new(old_time: Moment?, new_time: Moment?, now: Moment) -> Bool {
  old_time is not none or new_time is none or new_time == now
}

// ## All the rows, for `State.invariants`

pub fn attempts_are_in_order(before: State, after: State) -> Bool {
  after.entries.all_changes(before.entries, (_, _, new_entry) => new_entry is not none)
    and after.attempts.all_changes(before.attempts, (key, old_attempt, new_attempt) => {
      (season, grower_id, number) = key
      has_its_place = after.entries.has((season, grower_id))
        and 1 <= number <= 3
        and (number == 1 or after.attempts.has((season, grower_id, number - 1)))
      new_attempt is not none and (old_attempt is not none or has_its_place)
    })
}
