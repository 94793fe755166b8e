// A season's standings, which are the same for everyone who looks.
import fields
import server/backend { Now }
import ./access
import ./attempt { Attempt, AttemptId }
import ./entries { Stake }
import ./ledger
import ./scorecard { Scorecard, entrants, is_unsettled, scorecard_of }
import ./season_names { name_in }
import ./shown_protest { ShownProtest, shown_protest }
import ./standing { Standing, standing_of, summary_of }
import ./state { Season, State }

pub data ShownCorrection { grams: Int, at: Moment }

pub data ShownWeighing {
  grams: Int,        // The official weight, after any correction or ruling.
  first_grams: Int,  // What its steward first entered.
  steward: Text,
  at: Moment,
  correction: ShownCorrection?,
}

pub data ShownAttempt {
  key number: Int,
  variety: Text,
  declared_at: Moment,
  weighing: ShownWeighing?,
  protest: ShownProtest?,
}

pub data Row {
  key grower_id: Text,
  name: Text,
  standing: Standing,
  attempts: List<ShownAttempt>,
  attempts_left: Int,
  is_waiting: Bool,
  stake: Stake?,  // This is none if they can't declare now.
}

pub Row is fields.Fields

pub data Board {
  key season: Int,
  name: Text,
  closes_at: Moment,
  minutes_left: Int?,    // This is rounded down, and is none after closing.
  is_provisional: Bool,  // It has closed, but not all of its figures are final.
  rows: List<Row>,       // The heaviest comes first.
}

// Gives the newest season's board, or none if there has never been a season.
export query latest(db: State, now: Now) -> Board? {
  claim if db.seasons.has(db.seasons.size()) { succeeds and result is not none }
  claim if succeeds and db.is_valid() and result is some(shown) {
    shown.is_true_of(db, db.seasons.size(), now)
  }

  if db.seasons.size() > 0 { board_of(db, db.seasons.size(), now) } else { none }
}

export query of_season(db: State, now: Now, season: Int) -> Board {
  claim succeeds == db.seasons.has(season)
  claim if succeeds and db.is_valid() { result.is_true_of(db, season, now) }

  board_of(db, season, now)
}

pub fn board_of(db: State, number: Int, now: Moment) -> Board {
  claim succeeds == db.seasons.has(number)
  claim if succeeds and db.is_valid() { result.is_true_of(db, number, now) }

  season = access.season(db, number)
  is_open = season.is_open(now)
  grower_ids = entrants(db, number)
  field = grower_ids.map(id => scorecard_of(db, number, id))
  summary = summary_of(field)
  var rows = List.filled_by(field.size, own => {
    current = standing_of(field, summary, own, is_open, now)
    row_of(db, number, season.closes_at, grower_ids[own], field[own], current, now)
  })

  // Each row is right before the sort.
  prove if db.is_valid() {
    every i in 0..rows.size { rows[i].is_true_of(db, number, now) }
  } by {
    prove every i in 0..rows.size {
      rows[i].standing.is_true_of(db, number, grower_ids[i], now)
    } by {
      standing.standing_is_true(db, number, now, grower_ids, field, summary, i, is_open)
    }
  }

  prove rows.map(row => row.standing.grams) == field.map(card => card.figure())
  prove has_right_places(rows)
  prove lists_each_entrant_once(rows, db, number)

  rows.sort_by(row => (-row.standing.grams, not row.is_waiting, row.name.lower_ascii()))

  // The sort only moves them.
  prove has_right_places(rows)
  prove lists_each_entrant_once(rows, db, number)
  Board {
    season: number,
    name: season.name,
    closes_at: season.closes_at,
    minutes_left: if is_open { (season.closes_at - now) / 1m } else { none },
    is_provisional: not is_open and is_unsettled(field, now),
    rows,
  }
}

fn row_of(
  db: State,
  season: Int,
  closes_at: Moment,
  grower_id: Str,
  card: Scorecard,
  current: Standing,
  now: Moment,
) -> Row {
  may_declare = not current.is_stuck and access.declaration_refusal(card) is none
  Row {
    grower_id,
    name: name_in(db, season, grower_id, now),
    standing: current,
    attempts: List.filled_by(card.attempts.size, i => {
      shown_attempt(db, AttemptId { season, grower_id, number: i + 1 }, card.attempts[i], now)
    }),
    attempts_left: card.attempts_left(),
    is_waiting: card.is_waiting(),
    stake: if may_declare {
      entries.stake_of(season, closes_at, card.attempts.size, current)
    } else {
      none
    },
  }
}

pub fn shown_attempt(db: State, id: AttemptId, saved: Attempt, now: Moment) -> ShownAttempt {
  claim result.shows(db, id, saved, now)

  AttemptId { season, grower_id, number } = id
  ShownAttempt {
    number,
    variety: saved.declaration.variety,
    declared_at: saved.declaration.at,
    weighing: saved.weighing.map(weighing => ShownWeighing {
      grams: saved.grams() else weighing.grams,
      first_grams: weighing.grams,
      steward: name_in(db, season, weighing.steward_id, now),
      at: weighing.at,
      correction: saved.correction.map(it => ShownCorrection { grams: it.grams, at: it.at }),
    }),
    protest: saved.protest.map(
      it => shown_protest(db, season, grower_id, it, db.given_up_at(id), now)
    ),
  }
}

// ## What's claimed of a board

pub spec fn Board.is_true_of(self, db: State, season: Int, now: Moment) -> Bool {
  @season == season
    and db.seasons.row(season) == Season { name: @name, closes_at: @closes_at }
    and (@minutes_left is not none) == ledger.is_open(db, season, now)
    and @is_provisional == ledger.is_provisional(db, season, now)
    and lists_each_entrant_once(@rows, db, season)
    and is_ranked(@rows)
    and every row in @rows { row.is_true_of(db, season, now) }
}

spec fn lists_each_entrant_once(rows: [Row], db: State, season: Int) -> Bool {
  has_entrants = every id: Text {
    ledger.has_entered(db, season, id) == any row in rows { row.grower_id == id }
  }

  has_entrants and every i in 0..rows.size {
    every j in 0..i { rows[i].grower_id != rows[j].grower_id }
  }
}

pub spec fn is_ranked(rows: [Row]) -> Bool {
  is_heaviest_first = every i in 0..rows.size {
    every j in 0..i { rows[j].standing.grams >= rows[i].standing.grams }
  }

  is_heaviest_first and has_right_places(rows)
}

spec fn has_right_places(rows: [Row]) -> Bool {
  every row in rows {
    heavier = rows.count(other => other.standing.grams > row.standing.grams)
    row.standing.place == if row.standing.grams > 0 { some(1 + heavier) } else { none }
  }
}

spec fn Row.is_true_of(self, db: State, season: Int, now: Moment) -> Bool {
  @name == ledger.name(db, season, @grower_id, now)
    and @standing.is_true_of(db, season, @grower_id, now)
    and @attempts_left == 3 - ledger.attempts_used(db, season, @grower_id)
    and @is_waiting == ledger.is_waiting(db, season, @grower_id)
    and (@stake is not none) == ledger.may_declare(db, season, @grower_id, now)
    and (if @stake is some(stake) { stake.season == season and stake.is_true_of(db, @grower_id) })
    and @attempts.size == ledger.attempts_used(db, season, @grower_id)
    and every i in 0..@attempts.size {
      id = AttemptId { season, grower_id: @grower_id, number: i + 1 }
      db.attempts.row((season, @grower_id, i + 1)) is some(saved)
        and @attempts[i].shows(db, id, saved, now)
    }
}

spec fn ShownAttempt.shows(self, db: State, id: AttemptId, saved: Attempt, now: Moment) -> Bool {
  AttemptId { season, grower_id, number } = id
  shows_weighing = match (@weighing, saved.weighing) {
    (some(shown), some(first)) => shown.grams == ledger.weight(saved)
      and shown.steward == ledger.name(db, season, first.steward_id, now)
      and shown.at == first.at
      and shown.correction?.at == saved.correction?.at
      and shown.correction?.grams == saved.correction?.grams
      and shown.first_grams == first.grams
    (none, none) => true
    else => false
  }

  shows_protest = match (@protest, saved.protest) {
    (some(shown), some(made)) =>
      shown.shows(db, season, grower_id, made, ledger.next_declared_at(db, id), now)
    (none, none) => true
    else => false
  }

  @number == number
    and @variety == saved.declaration.variety
    and @declared_at == saved.declaration.at
    and shows_weighing
    and shows_protest
}
