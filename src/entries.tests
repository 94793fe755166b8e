import calls { ExportCall }
import tasks
import server/scenarios { TestClient, anonymous, kill, start, wait }
import ./account { joined }
import ./board { Board, Row }
import ./seasons { play_a_season }

with scenarios

pub fn latest_board(viewer: TestClient) -> Board {
  viewer.send(Server.board.latest()) else panic("there's a season")
}

// Has someone join, and enter the newest season.
pub fn entered(name: Str) -> TestClient {
  grower = joined(name)
  enter_latest(grower)
  grower
}

pub fn enter_latest(grower: TestClient) {
  grower.send(Server.entries.enter(latest_board(grower).season))
}

pub fn own_row(grower: TestClient) -> Row {
  id = grower.send(Server.account.me()).id
  copy (latest_board(grower).rows.first_where(row => row.grower_id == id) else panic("not entered"))
}

// Makes the call that their page would, with the stake as it is now, whether or not it's offered.
pub fn declaring(grower: TestClient, variety: Variety = "") -> ExportCall<()> {
  row = own_row(grower)
  stake = stake_of(latest_board(grower).season, row.attempts.size, row.standing)
  Server.entries.declare(Seen.of(stake), variety)
}

test "a grower is on the board once, with three attempts, however often they enter" {
  play_a_season(() => {
    ann = entered("ann")
    enter_latest(ann)
    expect latest_board(ann).rows.map(row => (row.name, row.attempts_left)) == [("ann", 3)]
  })
}

test "a grower can't declare before entering, or while their last attempt is waiting" {
  play_a_season(() => {
    ann = joined("ann")
    first = Seen.of(Stake { season: 1, attempt_number: 1, grams: 0, best_rival: 0 })
    expect ann.send(Server.entries.declare(first, "")) fails e
      and e.message == "Enter the season before you declare an attempt."
    enter_latest(ann)
    ann.send(Server.entries.declare(first, ""))
    expect ann.send(declaring(ann)) fails e
      and e.message == "Your last attempt has to be weighed before you declare another."
    expect own_row(ann).attempts_left == 2 and own_row(ann).stake is none
  })
}

test "nobody enters or declares after closing, or in a season that doesn't exist" {
  play_a_season(() => {
    (ann, bo) = (entered("ann"), joined("bo"))
    expect bo.send(Server.entries.enter(each(0, 2))) fails e and e.kind is :not_found
    wait(241h)
    closed = "Summer has closed, and its results are final."
    expect ann.send(declaring(ann)) fails e and e.message == closed
    expect bo.send(Server.entries.enter(1)) fails e and e.message == closed
    expect own_row(ann).stake is none
  })
}

test "a visitor can't see the board, enter or declare" {
  play_a_season(() => {
    expect anonymous().send(Server.board.latest()) fails e and e.kind is :signed_out
    expect anonymous().send(Server.board.of_season(1)) fails e and e.kind is :signed_out
    expect anonymous().send(Server.entries.enter(1)) fails e and e.kind is :signed_out
    expect anonymous().send(declaring(entered("ann"))) fails e and e.kind is :signed_out
  })
}

test "declaring from four devices at once spends one attempt" {
  play_a_season(() => {
    ann = entered("ann")
    call = declaring(ann)
    simulate(only: [], () => {
      replies = tasks.map_index(4, _ => ann.post_call(call))
      expect replies.count(reply => reply.status() == 200) == 1
    })

    expect own_row(ann).attempts_left == 2
  })
}

test "a declaration is saved once, even if the server crashes or its disk fails" {
  play_a_season(() => {
    ann = entered("ann")
    (same_call, call) = (ann.with_header("idempotency-key", "first"), declaring(ann, "Domingo"))
    _ = simulate(() => same_call.post_call(call))
    same_call.send(call)
    kill()
    start([])
    expect own_row(ann).attempts.map(shown => shown.variety) == ["Domingo"]
  })
}
