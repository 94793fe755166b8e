// Who may do what. The mutations ask here, and don't test the caller themselves. Everyone who is
// signed in may read the whole contest.
import calls
import server/backend { Tx }
import ./roles { Role }
import ./scorecard { Scorecard, scorecard_of }
import ./state { Season, State }

pub fn may_weigh(rank: Int) -> Bool { rank >= Role.steward.rank() }
pub fn may_organize(rank: Int) -> Bool { rank >= Role.organizer.rank() }

pub fn check_organizer(tx: Tx) {
  if not may_organize(tx.role) { fail calls.forbidden("Only an organizer can do that.") }
}

pub fn season(db: State, number: Int) -> Season {
  db.seasons.get(number) else fail calls.not_found("There's no such season.")
}

// Returns the season if it can still be changed.
pub fn open_season(db: State, number: Int, now: Moment) -> Season {
  found = season(db, number)
  if not found.is_open(now) {
    fail calls.invalid("{found.name} has closed, and its results are final.")
  }

  found
}

// ## Declaring

// Returns why a grower with this card can't declare, or none if they can. The board asks this too,
// so the page offers only what the server would allow.
pub fn declaration_refusal(card: Scorecard) -> Str? {
  if card.attempts_left() == 0 { return "You've used all three attempts. There's no fourth." }
  if card.is_waiting() {
    return "Your last attempt has to be weighed before you declare another."
  }

  none
}

// Returns the number of the attempt that the caller may declare now.
pub fn next_attempt(db: State, tx: Tx, season_number: Int) -> Int {
  spec card = scorecard_of(db, season_number, tx.user_id)

  // The rules would all hold if every declaration were refused, so this says when one is allowed.
  claim succeeds
    == (db.seasons.get(season_number)?.is_open(tx.now) == true
      and db.entries.has((season_number, tx.user_id))
      and card.attempts.size < 3
      and not card.is_waiting())
  claim if succeeds { result == card.attempts.size + 1 }

  _ = open_season(db, season_number, tx.now)
  if not db.entries.has((season_number, tx.user_id)) {
    fail calls.invalid("Enter the season before you declare an attempt.")
  }

  own_card = scorecard_of(db, season_number, tx.user_id)
  if declaration_refusal(own_card) is some(reason) { fail calls.invalid(reason) }
  own_card.attempts.size + 1
}
