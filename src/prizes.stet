// A season's prize cards, which are read off its board.
import server/backend { Now }
import ../share/phase { phase_of_board }
import ./board { Board, Row }
import ./ledger
import ./state { State }

pub table Prize | title: Str {
  winner        | "Winner"
  joint_winner  | "Joint winner"
  second        | "Second prize"
  third         | "Third prize"
}

// The variety is that of the attempt that counts, and may be blank.
pub data Card { key grower_id: Text, name: Text, prize: Prize, grams: Int, variety: Text }

// A ruling could still change any place in a provisional season, so that has no cards yet.
pub type Results = open | provisional | final(cards: List<Card>)

pub data PrizeGiving { season_name: Text, closes_at: Moment, results: Results }

export query of_season(db: State, now: Now, season: Int) -> PrizeGiving {
  claim succeeds == db.seasons.has(season)
  claim if succeeds and db.is_valid() {
    board.board_of(db, season, now) returns shown and result.agrees_with(shown)
  }

  // Nobody is named before the results are final.
  claim if succeeds and db.is_valid() {
    (result.results is :final(_)) == ledger.has_final_results(db, season, now)
  }

  claim if succeeds and db.is_valid() and result.results is :final(cards) {
    wrongs_nobody(cards, db, season)
  }

  shown = board.board_of(db, season, now)
  PrizeGiving { season_name: shown.name, closes_at: shown.closes_at, results: results_of(shown) }
}

fn results_of(shown: Board) -> Results {
  match phase_of_board(shown.minutes_left, shown.is_provisional) {
    :open => :open
    :provisional => :provisional
    :final => :final(cards_of(shown.rows))
  }
}

fn cards_of(rows: [Row]) -> List<Card> {
  claim if board.is_ranked(rows) { are_for_the_top_three(result, rows) }

  is_win_shared = rows.count(row => row.standing.place == 1) > 1
  var cards = List<Card>()
  for done, row in rows {
    invariant cards.size == done and every i in 0..done { cards[i].shows(rows[i], rows) }

    // The heaviest come first, so nobody after this has a prize either.
    cards.push(card_of(row, is_win_shared) else break)
  }

  cards
}

fn card_of(row: Row, is_win_shared: Bool) -> Card? {
  prize: Prize = match try row.standing.place {
    1 => if is_win_shared { :joint_winner } else { :winner }
    2 => :second
    3 => :third
    else => return none
  }

  Card {
    grower_id: row.grower_id,
    name: row.name,
    prize,
    grams: row.standing.grams,
    variety: row.attempts.last()?.variety else "",
  }
}

// ## What's claimed of the cards

spec fn PrizeGiving.agrees_with(self, shown: Board) -> Bool {
  @season_name == shown.name and @closes_at == shown.closes_at and match @results {
    :open => shown.minutes_left is not none
    :provisional => shown.is_provisional
    :final(cards) => are_for_the_top_three(cards, shown.rows)
  }
}

// The cards go with the board's first rows, one for one, and those are just the rows in 1st to 3rd.
spec fn are_for_the_top_three(cards: [Card], rows: [Row]) -> Bool {
  cards.size <= rows.size
    and every i in 0..rows.size {
      (i < cards.size) == (rows[i].standing.place is some(place) and place <= 3)
    }
    and every i in 0..cards.size { cards[i].shows(rows[i], rows) }
}

spec fn Card.shows(self, row: Row, rows: [Row]) -> Bool {
  winners = rows.count(other => other.standing.place == 1)
  has_right_prize = match @prize {
    :winner => row.standing.place == 1 and winners == 1
    :joint_winner => row.standing.place == 1 and winners > 1
    :second => row.standing.place == 2
    :third => row.standing.place == 3
  }

  has_right_prize
    and @grower_id == row.grower_id
    and @name == row.name
    and @grams == row.standing.grams
    and (if row.attempts.last() is some(latest) { @variety == latest.variety })
}

// By the saved rows, nobody has two cards or one for a zero, and nobody is passed over for a
// lighter or an equal tomato.
spec fn wrongs_nobody(cards: [Card], db: State, season: Int) -> Bool {
  has_one_each = every i in 0..cards.size {
    every j in 0..i { cards[i].grower_id != cards[j].grower_id }
  }

  has_one_each and every card in cards {
    ledger.has_entered(db, season, card.grower_id)
      and card.grams == ledger.figure(db, season, card.grower_id)
      and card.grams > 0
      and every rival: Text {
        if ledger.has_entered(db, season, rival)
            and ledger.figure(db, season, rival) >= card.grams {
          any other in cards { other.grower_id == rival }
        }
      }
  }
}
