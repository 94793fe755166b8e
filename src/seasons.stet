// The seasons. An organizer opens one, and it closes by the clock.
import calls { Edit }
import server/backend { Now, Tx }
import ./access
import ./board { Board }
import ./ledger
import ./state { Season, State }

pub type SeasonName = state.SeasonName

// What an organizer chooses about a season.
pub data Details { name: SeasonName, closes_at: Moment }

pub data ListedSeason {
  key number: Int,
  details: Details,
  is_open: Bool,
  is_provisional: Bool,
  is_closing_fixed: Bool,
  grower_count: Int,
  leaders: List<Text>,  // Once the results are final, these are the winners.
  top_grams: Int,
}

// A season can't be ended early, so a mistyped year would otherwise block every later one.
const longest_season = 366 * 24h

// Gives the newest first.
export query list(db: State, now: Now) -> List<ListedSeason> {
  claim succeeds and every number: Int {
    db.seasons.has(number) == any listed in result { listed.number == number }
  }

  claim if succeeds and db.is_valid() {
    every listed in result { listed.is_true_of(db, now) }
  }

  db.seasons.all().reversed().to_list().map(((number, _)) => listing_of(db, number, now))
}

fn listing_of(db: State, number: Int, now: Moment) -> ListedSeason {
  claim succeeds == db.seasons.has(number)
  claim if succeeds { result.number == number }
  claim if succeeds and db.is_valid() { result.is_true_of(db, now) }

  season = access.season(db, number)
  Board { rows, is_provisional, .. } = board.board_of(db, number, now)
  ListedSeason {
    number,
    details: details_of(season),
    is_open: season.is_open(now),
    is_provisional,
    is_closing_fixed: is_closing_fixed(db, number),
    grower_count: rows.size,
    leaders: rows.filter(row => row.standing.is_leading).map(row => row.name),
    top_grams: rows.first()?.standing.grams else 0,
  }
}

spec fn ListedSeason.is_true_of(self, db: State, now: Moment) -> Bool {
  names_every_leader = every id: Text {
    if ledger.leads(db, @number, id) {
      @leaders.has(ledger.name(db, @number, id, now))
        and @top_grams == ledger.figure(db, @number, id)
    }
  }

  names_only_leaders = every name in @leaders {
    any id: Text {
      ledger.leads(db, @number, id) and name == ledger.name(db, @number, id, now)
    }
  }

  names_every_leader
    and names_only_leaders
    and @is_open == ledger.is_open(db, @number, now)
    and @is_provisional == ledger.is_provisional(db, @number, now)
    and db.seasons.row(@number) == Season { name: @details.name, closes_at: @details.closes_at }
}

fn details_of(season: Season) -> Details {
  Details { name: season.name, closes_at: season.closes_at }
}

fn is_closing_fixed(db: State, number: Int) -> Bool { db.attempts.count_under(number) > 0 }

export mutation open(edit db: State, edit tx: Tx, details: Details) {
  access.check_organizer(tx)
  count = db.seasons.size()
  if count > 0 {
    latest = db.seasons.get(count) else panic("seasons are numbered from 1")
    if latest.is_open(tx.now) {
      fail calls.invalid("{latest.name} is still open. The next season can start once it closes.")
    }
  }

  check_closing(details.closes_at, tx.now)
  db.seasons.insert(count + 1, Season { name: details.name, closes_at: details.closes_at })
}

export mutation update(edit db: State, edit tx: Tx, number: Int, change: Edit<Details>) -> Details {
  access.check_organizer(tx)
  saved = access.open_season(db, number, tx.now)
  details = change.over(details_of(saved))
  if details.closes_at != saved.closes_at {
    if is_closing_fixed(db, number) {
      fail calls.invalid("Someone has declared an attempt, so closing can't move any more.")
    }

    check_closing(details.closes_at, tx.now)
  }

  db.seasons.put(number, Season { name: details.name, closes_at: details.closes_at })
  details
}

fn check_closing(closes_at: Moment, now: Moment) {
  if closes_at <= now {
    fail calls.invalid("That time has already passed.", field: "closes_at")
  }

  if closes_at > now + longest_season {
    fail calls.invalid("Choose a time within a year from now.", field: "closes_at")
  }
}
