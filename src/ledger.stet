// What the saved rows say about a grower in a season, for the claims on what people are shown.
// These are written from the brief, and call none of the code that they judge.
import ./attempt { Attempt, AttemptId, AttemptKey }
import ./state { State }

// What a season calls someone. `keeps_closed_names` says that it stays as it was at closing.
pub spec fn name(db: State, season: Int, user_id: Text, now: Moment) -> Text {
  current = db.names.row(user_id) else ""
  if is_open(db, season, now) {
    current
  } else {
    db.closing_names.row((season, user_id)) else current
  }
}

pub spec fn is_open(db: State, season: Int, now: Moment) -> Bool {
  db.seasons.row(season) is some(saved) and now < saved.closes_at
}

pub spec fn has_entered(db: State, season: Int, grower_id: Text) -> Bool {
  db.entries.row((season, grower_id)) is not none
}

// The number of their latest attempt, or 0. A valid State has none above 3.
pub spec fn attempts_used(db: State, season: Int, grower_id: Text) -> Int {
  if db.attempts.row((season, grower_id, 3)) is not none { return 3 }
  if db.attempts.row((season, grower_id, 2)) is not none { return 2 }
  if db.attempts.row((season, grower_id, 1)) is not none { 1 } else { 0 }
}

pub spec fn latest(db: State, season: Int, grower_id: Text) -> Attempt? {
  db.attempts.row((season, grower_id, 3))
    else db.attempts.row((season, grower_id, 2))
    else db.attempts.row((season, grower_id, 1))
}

pub spec fn next_declared_at(db: State, id: AttemptId) -> Moment? {
  AttemptId { season, grower_id, number } = id
  if number < 3 {
    db.attempts.row((season, grower_id, number + 1))?.declaration.at
  } else {
    none
  }
}

// The latest attempt counts, and is zero if it hasn't been weighed.
pub spec fn figure(db: State, season: Int, grower_id: Text) -> Int {
  if latest(db, season, grower_id) is some(saved) { weight(saved) } else { 0 }
}

// A ruling that changes the figure overrides a correction, which overrides the weighing.
pub spec fn weight(saved: Attempt) -> Int {
  weighing = saved.weighing else return 0
  if saved.protest?.ruling?.new_grams is some(ruled) { return ruled }
  if saved.correction is some(correction) { correction.grams } else { weighing.grams }
}

pub spec fn is_waiting(db: State, season: Int, grower_id: Text) -> Bool {
  latest(db, season, grower_id) is some(Attempt { weighing: none, .. })
}

pub spec fn is_stuck(db: State, season: Int, grower_id: Text, now: Moment) -> Bool {
  not is_open(db, season, now) or db.attempts.row((season, grower_id, 3))?.weighing is not none
}

pub spec fn is_correctable(db: State, season: Int, grower_id: Text, now: Moment) -> Bool {
  is_open(db, season, now)
    and latest(db, season, grower_id)
      is some(Attempt { weighing: some(weighing), correction: none, protest, .. })
    and protest?.ruling is none
    and now < weighing.at + 1h
}

// A grower may always protest their own weight, so this doesn't depend on who has protests left.
pub spec fn is_protestable(db: State, season: Int, grower_id: Text, now: Moment) -> Bool {
  latest(db, season, grower_id)
      is some(Attempt { weighing: some(weighing), correction, protest: none, .. })
    and weighing.allows_protest
    and now < (correction?.at else weighing.at) + 24h
}

pub spec fn is_under_protest(db: State, season: Int, grower_id: Text, now: Moment) -> Bool {
  latest(db, season, grower_id)?.protest is some(protest)
    and protest.ruling is none
    and now < protest.at + 72h
}

pub spec fn is_final(db: State, season: Int, grower_id: Text, now: Moment) -> Bool {
  is_stuck(db, season, grower_id, now)
    and not is_correctable(db, season, grower_id, now)
    and not is_protestable(db, season, grower_id, now)
    and not is_under_protest(db, season, grower_id, now)
}

pub spec fn may_declare(db: State, season: Int, grower_id: Text, now: Moment) -> Bool {
  is_open(db, season, now)
    and has_entered(db, season, grower_id)
    and attempts_used(db, season, grower_id) < 3
    and not is_waiting(db, season, grower_id)
}

pub spec fn has_protested_two_rivals(db: State, season: Int, user_id: Text) -> Bool {
  any first: AttemptKey {
    is_rival_protest(db, season, user_id, first) and any second: AttemptKey {
      second != first and is_rival_protest(db, season, user_id, second)
    }
  }
}

pub spec fn is_rival_protest(db: State, season: Int, user_id: Text, key: AttemptKey) -> Bool {
  (its_season, grower_id, _) = key
  its_season == season
    and grower_id != user_id
    and db.attempts.row(key)?.protest?.protester_id == user_id
}

// ## Against the other entrants

// Once the results are final, this says that they've won.
pub spec fn leads(db: State, season: Int, grower_id: Text) -> Bool {
  own = figure(db, season, grower_id)
  has_entered(db, season, grower_id) and own > 0 and every rival: Text {
    if has_entered(db, season, rival) { figure(db, season, rival) <= own }
  }
}

pub spec fn is_best_rival(db: State, season: Int, grower_id: Text, grams: Int) -> Bool {
  is_not_beaten = every rival: Text {
    if has_entered(db, season, rival) and rival != grower_id { figure(db, season, rival) <= grams }
  }

  is_held = any rival: Text {
    has_entered(db, season, rival) and rival != grower_id and figure(db, season, rival) == grams
  }

  is_not_beaten and (grams == 0 or is_held)
}

pub spec fn could_pass(db: State, season: Int, grower_id: Text, now: Moment) -> Bool {
  has_room = every rival: Text {
    if has_entered(db, season, rival) and rival != grower_id { figure(db, season, rival) < 20_000 }
  }

  has_room and not is_stuck(db, season, grower_id, now) and any rival: Text {
    has_entered(db, season, rival)
      and rival != grower_id
      and figure(db, season, rival) >= max(figure(db, season, grower_id), 1)
  }
}

pub spec fn cannot_win(db: State, season: Int, grower_id: Text, now: Moment) -> Bool {
  own = figure(db, season, grower_id)
  is_beaten = any rival: Text {
    has_entered(db, season, rival)
      and figure(db, season, rival) > own
      and is_final(db, season, rival, now)
  }

  is_final(db, season, grower_id, now) and (own == 0 or is_beaten)
}

pub spec fn has_final_results(db: State, season: Int, now: Moment) -> Bool {
  not is_open(db, season, now) and every id: Text {
    if has_entered(db, season, id) { is_final(db, season, id, now) }
  }
}

pub spec fn is_provisional(db: State, season: Int, now: Moment) -> Bool {
  not is_open(db, season, now) and not has_final_results(db, season, now)
}

// ## A closed season keeps its names

pub spec fn has_ruled(db: State, season: Int, user_id: Text) -> Bool {
  any key: AttemptKey {
    (its_season, _, _) = key
    its_season == season and db.attempts.row(key)?.protest?.ruling?.organizer_id == user_id
  }
}

pub spec fn took_part(db: State, season: Int, user_id: Text) -> Bool {
  has_entered(db, season, user_id) or has_ruled(db, season, user_id) or any key: AttemptKey {
    (its_season, _, _) = key
    its_season == season and db.attempts.row(key)?.weighing?.steward_id == user_id
  }
}

// Whether a change left everyone in a closed season with the name that it showed. `State.rules` has
// this proved of every change.
pub spec fn keeps_closed_names(before: State, after: State, now: Moment) -> Bool {
  every season: Int {
    every id: Text {
      if before.seasons.row(season) is not none
          and not is_open(before, season, now)
          and took_part(before, season, id) {
        name(after, season, id, now) == name(before, season, id, now)
      }
    }
  }
}

// ## Can't win is never taken back

// Whether a change left each final figure on the board, the same and still final. `State.rules` has
// this proved of every change.
pub spec fn keeps_final_figures(before: State, after: State, now: Moment) -> Bool {
  every season: Int {
    every id: Text {
      if before.seasons.row(season) is not none
          and has_entered(before, season, id)
          and is_final(before, season, id, now) {
        after.seasons.row(season) is not none
          and has_entered(after, season, id)
          and is_final(after, season, id, now)
          and figure(after, season, id) == figure(before, season, id)
      }
    }
  }
}

// A grower is marked Can't win, time passes, someone makes a change, and more time passes. The
// grower doesn't lead, and is still marked, so the same goes for each change after that.
pub proof fn cannot_win_is_for_good(
  before: State,
  after: State,
  season: Int,
  id: Text,
  marked_at: Moment,
  changed_at: Moment,
  later: Moment,
) {
  require before.seasons.row(season) is not none and has_entered(before, season, id)
  require cannot_win(before, season, id, marked_at)
  require marked_at <= changed_at <= later and keeps_final_figures(before, after, changed_at)

  claim not leads(before, season, id) and not leads(after, season, id)
  claim after.seasons.row(season) is not none
    and has_entered(after, season, id)
    and cannot_win(after, season, id, later)
}

// ## Final results stay final

// Whether a change left each season that had final results with those results. `State.rules` has
// this proved of every change.
pub spec fn keeps_final_results(before: State, after: State, now: Moment) -> Bool {
  every season: Int {
    if before.seasons.row(season) is not none and has_final_results(before, season, now) {
      after.seasons.row(season) is not none
        and has_final_results(after, season, now)
        and every id: Text {
          has_entered(after, season, id) == has_entered(before, season, id)
            and (if has_entered(before, season, id) {
              figure(after, season, id) == figure(before, season, id)
            })
        }
    }
  }
}

// A season's results are final, time passes, someone makes a change, and more time passes. They're
// still final, with the same winners, so the same goes for each change after that.
pub proof fn winners_are_for_good(
  before: State,
  after: State,
  season: Int,
  final_at: Moment,
  changed_at: Moment,
  later: Moment,
) {
  require before.seasons.row(season) is not none and has_final_results(before, season, final_at)
  require final_at <= changed_at <= later and keeps_final_results(before, after, changed_at)

  claim after.seasons.row(season) is not none and has_final_results(after, season, later)
  claim every id: Text { leads(after, season, id) == leads(before, season, id) }
}

// ## Nobody with a stake decides a weight
// `State.rules` has these two proved of every change.

// Whether each weight is as it was, unless this person has just corrected their own weighing before
// closing, or ruled on it. From closing on, that goes for an unweighed attempt's zero too.
pub spec fn changes_weights_fairly(
  before: State,
  after: State,
  user_id: Text,
  now: Moment,
) -> Bool {
  every key: AttemptKey {
    (season, _, _) = key
    if before.attempts.row(key) is some(was)
        and (was.weighing is not none or not is_open(before, season, now)) {
      after.attempts.row(key) is some(saved)
        and (weight(saved) == weight(was)
          or (is_open(before, season, now)
            and was.weighing?.steward_id == user_id
            and was.correction is none
            and saved.correction is not none)
          or (was.protest is some(protest)
            and protest.ruling is none
            and now < protest.at + 72h
            and saved.protest?.ruling?.organizer_id == user_id
            and not has_entered(after, season, user_id)))
    }
  }
}

pub spec fn no_entrant_has_ruled(db: State) -> Bool {
  every key: AttemptKey {
    (season, _, _) = key
    if db.attempts.row(key)?.protest?.ruling is some(ruling) {
      not has_entered(db, season, ruling.organizer_id)
    }
  }
}
