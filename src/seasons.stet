// The seasons. An organizer opens one, and it closes by the clock.
import calls
import server/backend { Now, Tx, User }
import ./access
import ./state { Season, State }

pub type SeasonName = state.SeasonName

// What an organizer chooses about a season.
pub data Details { name: SeasonName, closes_at: Moment }

pub data ListedSeason { key number: Int, details: Details, is_open: Bool }

// A season can't be ended early, so a mistyped year would otherwise block every later one.
const longest_season = 366 * 24h

// Gives the newest first.
export query list(_user: User, db: State, now: Now) -> List<ListedSeason> {
  db.seasons.all().reversed().to_list().map(((number, season)) => ListedSeason {
    number,
    details: Details { name: season.name, closes_at: season.closes_at },
    is_open: season.is_open(now),
  })
}

export mutation open(edit db: State, edit tx: Tx, details: Details) {
  access.check_organizer(tx)
  count = db.seasons.size()
  if count > 0 {
    latest = db.seasons.get(count) else panic("seasons are numbered from 1")
    if latest.is_open(tx.now) {
      fail calls.invalid("{latest.name} is still open. The next season can start once it closes.")
    }
  }

  check_closing(details.closes_at, tx.now)
  db.seasons.insert(count + 1, Season { name: details.name, closes_at: details.closes_at })
}

fn check_closing(closes_at: Moment, now: Moment) {
  if closes_at <= now {
    fail calls.invalid("That time has already passed.", field: "closes_at")
  }

  if closes_at > now + longest_season {
    fail calls.invalid("Choose a time within a year from now.", field: "closes_at")
  }
}
