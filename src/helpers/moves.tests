// Plays the newest season by calls to the server. A helper whose name ends in "ing" only makes the
// call, so that a test can choose who sends it, and when.
import calls { ExportCall, Seen }
import server/scenarios { TestClient }
import ../../share/contest { Grams, Remark }
import ../account
import ../attempt { AttemptId }
import ../board { Board, Row }
import ../disputed { Disputed }
import ../entries { Variety, stake_of }
import ../protests
import ../rulings
import ../weighing
import ./accounts { joined }

// ## Looking

pub fn latest_board(viewer: TestClient) -> Board {
  viewer.send(Server.board.latest()) else panic("there's a season")
}

pub fn own_row(grower: TestClient) -> Row {
  id = grower.send(Server.account.me()).id
  copy (latest_board(grower).rows.first_where(row => row.grower_id == id) else panic("not entered"))
}

pub fn latest_attempt(grower: TestClient) -> AttemptId {
  row = own_row(grower)
  AttemptId {
    season: latest_board(grower).season,
    grower_id: row.grower_id,
    number: row.attempts.size,
  }
}

// ## Entering, declaring and weighing

// Has someone join, and enter the newest season.
pub fn entered(name: Str) -> TestClient {
  grower = joined(name)
  enter_latest(grower)
  grower
}

pub fn enter_latest(grower: TestClient) {
  grower.send(Server.entries.enter(latest_board(grower).season))
}

// Makes the call that their page would, with the stake as it is now, whether or not it's offered.
pub fn declaring(grower: TestClient, variety: Variety = "") -> ExportCall<()> {
  (shown, row) = (latest_board(grower), own_row(grower))
  stake = stake_of(shown.season, shown.closes_at, row.attempts.size, row.standing)
  Server.entries.declare(Seen.of(stake), variety)
}

// Has the grower declare an attempt for each weight in turn, and the steward enter it.
pub fn weigh_in(by: TestClient, grower: TestClient, weights: [Grams], variety: Variety = "") {
  for grams in weights {
    grower.send(declaring(grower, variety))
    by.send(Server.weighing.weigh(latest_attempt(grower), grams))
  }
}

// ## Protests

fn figure_as_seen(grower: TestClient) -> Seen<Disputed> {
  Seen.of(Disputed { id: latest_attempt(grower), grams: own_row(grower).standing.grams })
}

// Makes the call to protest this grower's figure in the newest season, as it is now.
pub fn protesting(
  grower: TestClient,
  reason: Remark = "That's not what the scale said.",
) -> ExportCall<()> {
  Server.protests.protest(figure_as_seen(grower), reason)
}

pub fn replying(grower: TestClient, text: Remark = "It was weighed twice.") -> ExportCall<()> {
  Server.protests.reply(latest_attempt(grower), text)
}

// Makes the call to rule on this grower's figure in the newest season, as it is now.
pub fn ruling(
  grower: TestClient,
  new_grams: Grams?,
  reason: Remark = "I checked the slip.",
) -> ExportCall<()> {
  Server.rulings.rule(figure_as_seen(grower), new_grams, reason)
}
