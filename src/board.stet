// A season's standings, which are the same for everyone who looks.
import fields
import server/backend { Now }
import ./access
import ./account
import ./attempt { Attempt }
import ./entries { Stake }
import ./scorecard { Scorecard, entrants, scorecard_of }
import ./standing { Standing, standing_of }
import ./state { State }

pub data ShownCorrection { first_grams: Int, at: Moment }

// `grams` is the official weight, after any correction.
pub data ShownWeighing { grams: Int, steward: Text, at: Moment, correction: ShownCorrection? }

pub data ShownAttempt {
  key number: Int,
  variety: Text,
  declared_at: Moment,
  weighing: ShownWeighing?,
}

pub data Row {
  key grower_id: Text,
  name: Text,
  standing: Standing,
  attempts: List<ShownAttempt>,
  attempts_left: Int,
  is_waiting: Bool,
  stake: Stake?,  // This is none if they can't declare now.
}

pub Row is fields.Fields

pub data Board {
  key season: Int,
  name: Text,
  closes_at: Moment,
  minutes_left: Int?,  // This is rounded down, and is none after closing.
  rows: List<Row>,     // The heaviest comes first.
}

// Gives the newest season's board, or none if there has never been a season.
export query latest(db: State, now: Now) -> Board? {
  if db.seasons.size() > 0 { board_of(db, db.seasons.size(), now) } else { none }
}

export query of_season(db: State, now: Now, season: Int) -> Board { board_of(db, season, now) }

pub fn board_of(db: State, number: Int, now: Moment) -> Board {
  season = access.season(db, number)
  is_open = season.is_open(now)
  grower_ids = entrants(db, number)
  field = grower_ids.map(id => scorecard_of(db, number, id))
  var rows = List.filled_by(field.size, own => {
    row_of(db, number, grower_ids[own], field[own], standing_of(field, own, is_open, now))
  })

  rows.sort_by(row => (-row.standing.grams, not row.is_waiting, row.name.lower_ascii()))
  Board {
    season: number,
    name: season.name,
    closes_at: season.closes_at,
    minutes_left: if is_open { (season.closes_at - now) / 1m } else { none },
    rows,
  }
}

fn row_of(db: State, season: Int, grower_id: Str, card: Scorecard, current: Standing) -> Row {
  may_declare = not current.is_stuck and access.declaration_refusal(card) is none
  Row {
    grower_id,
    name: account.name_of(db, grower_id),
    standing: current,
    attempts: List.filled_by(card.attempts.size, i => shown_attempt(db, i + 1, card.attempts[i])),
    attempts_left: card.attempts_left(),
    is_waiting: card.is_waiting(),
    stake: if may_declare { entries.stake_of(season, card.attempts.size, current) } else { none },
  }
}

pub fn shown_attempt(db: State, number: Int, saved: Attempt) -> ShownAttempt {
  ShownAttempt {
    number,
    variety: saved.declaration.variety,
    declared_at: saved.declaration.at,
    weighing: saved.weighing.map(weighing => ShownWeighing {
      grams: saved.grams() else weighing.grams,
      steward: account.name_of(db, weighing.steward_id),
      at: weighing.at,
      correction: saved.correction.map(it => ShownCorrection {
        first_grams: weighing.grams,
        at: it.at,
      }),
    }),
  }
}
