// One grower's attempts in one season, and the figure that they come to.
import ../share/contest { Grams, correction_window, max_attempts }
import ./attempt { Attempt }
import ./ledger
import ./state { State }

// The attempts are in the order that they were declared.
pub data Scorecard { attempts: List<Attempt> = [] } where attempts.size <= max_attempts

pub spec fn Scorecard.is_true_of(self, db: State, season: Int, grower_id: Text) -> Bool {
  @attempts.size == ledger.attempts_used(db, season, grower_id)
    and @attempts.last() == ledger.latest(db, season, grower_id)
    and @figure() == ledger.figure(db, season, grower_id)
    and @has_more_to_weigh() == (db.attempts.row((season, grower_id, 3))?.weighing is none)
}

// Returns the ids of the growers who have entered.
pub fn entrants(db: State, season: Int) -> List<Text> {
  claim every id: Text { result.has(id) == ledger.has_entered(db, season, id) }
  claim every i in 0..result.size {
    every j in 0..i { result[i] != result[j] }
  }

  db.entries.all().under(season).keys().map(((_, grower_id)) => grower_id)
}

pub fn field_of(db: State, season: Int) -> List<Scorecard> {
  entrants(db, season).map(id => scorecard_of(db, season, id))
}

// Whether a ruling could still change the results of a season that has closed.
pub fn is_unsettled(field: [Scorecard], now: Moment) -> Bool {
  field.any(card => card.is_disputable(now))
}

pub fn scorecard_of(db: State, season: Int, grower_id: Str) -> Scorecard {
  spec used = result.attempts.size
  claim every i in 0..used {
    db.attempts.get((season, grower_id, i + 1)) == result.attempts[i]
  }

  claim used == 3 or not db.attempts.has((season, grower_id, used + 1))
  claim if db.is_valid() { result.is_true_of(db, season, grower_id) }

  var attempts = List<Attempt>()
  for number in 1..=max_attempts {
    attempts.push(db.attempts.get((season, grower_id, number)) else break)
  }

  Scorecard { attempts }
}

// The weight that counts. Earlier attempts have no part in it, however heavy they were.
pub fn Scorecard.figure(self) -> Grams {
  claim result == if @attempts.last() is some(latest) { ledger.weight(latest) } else { 0 }

  @attempts.last()?.grams() else 0
}

pub fn Scorecard.attempts_left(self) -> Int {
  claim result + @attempts.size == 3 and result >= 0

  max_attempts - @attempts.size
}

// Whether the latest attempt has been declared and not weighed.
pub fn Scorecard.is_waiting(self) -> Bool {
  claim result == (@attempts.size > 0 and @attempts[@attempts.size - 1].weighing is none)

  @attempts.last() is some(latest) and latest.weighing is none
}

// Whether there's another tomato to come, if the season is open.
pub fn Scorecard.has_more_to_weigh(self) -> Bool {
  claim result == (@attempts.size < 3 or @attempts[2].weighing is none)

  @attempts_left() > 0 or @is_waiting()
}

pub fn Scorecard.is_protestable(self, now: Moment) -> Bool {
  @attempts.last() is some(latest) and latest.protestable_until(now) is not none
}

pub fn Scorecard.is_under_protest(self, now: Moment) -> Bool {
  @attempts.last() is some(latest) and latest.is_under_protest(now)
}

// Whether a ruling could still change the figure, even after closing.
pub fn Scorecard.is_disputable(self, now: Moment) -> Bool {
  @is_protestable(now) or @is_under_protest(now)
}

// Whether a steward could still correct the figure, if the season is open.
pub fn Scorecard.is_correctable(self, now: Moment) -> Bool {
  claim result == match @attempts.last() {
    some(Attempt { weighing: some(weighing), correction: none, protest, .. }) =>
      protest?.ruling is none and now < weighing.at + 1h
    else => false
  }

  latest = @attempts.last() else return false
  weighing = latest.weighing else return false
  latest.correction is none
    and latest.protest?.ruling is none
    and now < weighing.at + correction_window
}
