// What a grower does: entering a season, and declaring an attempt. Nothing takes either back.
import calls { Seen }
import server/backend { Tx }
import ./access
import ./attempt { Attempt, AttemptId, Declaration }
import ./ledger
import ./roles { Role }
import ./scorecard { entrants, scorecard_of }
import ./standing { Standing, standing_of, summary_of }
import ./state { Entry, State }
import ./steward_mail

pub type Variety = attempt.Variety

// What a grower's decision to declare depends on. The page sends back the one that it showed, so a
// screen that's out of date can't spend a further attempt, give up a weight that now leads, or
// promise more time to reach a steward than there is.
pub data Stake { season: Int, closes_at: Moment, attempt_number: Int, grams: Int, best_rival: Int }

pub spec fn Stake.is_true_of(self, db: State, grower_id: Text) -> Bool {
  db.seasons.row(@season)?.closes_at == @closes_at
    and @attempt_number == ledger.attempts_used(db, @season, grower_id) + 1
    and @grams == ledger.figure(db, @season, grower_id)
    and ledger.is_best_rival(db, @season, grower_id, @best_rival)
}

pub fn stake_of(season: Int, closes_at: Moment, attempts_used: Int, current: Standing) -> Stake {
  Stake {
    season,
    closes_at,
    attempt_number: attempts_used + 1,
    grams: current.grams,
    best_rival: current.best_rival,
  }
}

// Entering twice does no harm.
export mutation enter(edit db: State, edit tx: Tx, season: Int) {
  spec rank = (old tx).members.get(old tx.user_id)?.role else (old tx).role
  claim succeeds
    == ((old db).seasons.get(season)?.is_open(tx.now) == true
      and ((rank < Role.organizer.rank() and not ledger.has_ruled(old db, season, tx.user_id))
        or (old db).entries.has((season, tx.user_id))))
  claim if succeeds { db.entries.has((season, tx.user_id)) }
  claim identical(db, State { ..old db, entries: db.entries })

  _ = access.open_season(db, season, tx.now)
  if not db.entries.has((season, tx.user_id)) {
    access.check_may_enter(db, tx, season)
    db.entries.insert((season, tx.user_id), Entry { at: tx.now })
  }
}

export mutation declare(edit db: State, edit tx: Tx, seen: Seen<Stake>, variety: Variety) {
  // A grower who may declare is refused only if their screen is out of date, and then always.
  claim if (old db).is_valid() {
    succeeds
      == (ledger.may_declare(old db, seen.value.season, old tx.user_id, old tx.now)
        and seen.value.is_true_of(old db, old tx.user_id))
  }

  // One press spends one attempt at most, and only the one that the grower was shown.
  claim if succeeds {
    key = (seen.value.season, old tx.user_id, seen.value.attempt_number)
    db.changes_only_attempt(old db, key)
      and not (old db).attempts.has(key)
      and db.attempts.get(key) == Attempt { declaration: Declaration { variety, at: old tx.now } }
  }

  season = seen.value.season
  number = access.next_attempt(db, tx, season)
  seen.check_unchanged(
    current_stake(db, season, tx.user_id, tx.now),
    message: "The board has changed, so nothing was declared. Look again before you decide.",
  )

  id = AttemptId { season, grower_id: tx.user_id, number }
  db.attempts.insert(id.key(), Attempt { declaration: Declaration { variety, at: tx.now } })
  steward_mail.announce(edit tx, id)
}

fn current_stake(db: State, season: Int, grower_id: Str, now: Moment) -> Stake {
  proved require ledger.is_open(db, season, now)
  claim result.season == season
  claim if db.is_valid() { result.is_true_of(db, grower_id) }

  grower_ids = entrants(db, season)
  field = grower_ids.map(id => scorecard_of(db, season, id))
  own = grower_ids.find_where(id => id == grower_id) else panic("they've entered")
  closes_at = db.seasons.get(season)?.closes_at else panic("the season is open")
  current = standing_of(field, summary_of(field), own, true, now)
  stake_of(season, closes_at, field[own].attempts.size, current)
}
