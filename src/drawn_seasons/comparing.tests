// Compares all that the server shows someone with the model, and with what it has shown before.
import ../board { Board, Row }
import ../prizes { Results }
import ../protests
import ../rulings
import ../seasons { ListedSeason }
import ../shown_protest { ShownProtest }
import ../weighing
import ./model { Protest }
import ./sending { Game }

pub data ShownSeason { listing: ListedSeason, board: Board, results: Results }

pub data History {
  ever_out: Set<(Int, Text)> = Set(),     // Who has been marked Can't win, by season and id.
  final_boards: Map<Int, Board> = Map(),  // Each season's, as it was first seen to be final.
}

// Returns the seasons as they were shown, newest first.
pub fn compare(game: Game, edit history: History, viewer: Int) -> List<ShownSeason> {
  client = game.clients[viewer]
  newest = game.model.seasons.size
  expect (client.send(Server.board.latest())?.season else 0) == newest
  shown_seasons = client.send(Server.seasons.list()).map(listing => ShownSeason {
    listing,
    board: client.send(Server.board.of_season(listing.number)),
    results: client.send(Server.prizes.of_season(listing.number)).results,
  })

  expect shown_seasons.size == newest
  for i, shown in shown_seasons {
    compare_season(game, newest - i, shown)
    history.check(shown)
  }

  compare_desk(game, viewer)
  compare_offers(game, history, viewer)
  compare_docket(game, viewer)
  shown_seasons
}

// This doesn't rest on the model. Nothing on a final board ever changes, and nobody who was ever
// marked Can't win goes on to lead.
fn History.check(edit self, shown: ShownSeason) {
  season = shown.listing.number
  if @final_boards.has(season) or not (shown.listing.is_open or shown.board.is_provisional) {
    expect @final_boards.get_or_insert(season, shown.board) == shown.board
  }

  for row in shown.board.rows {
    if row.standing.is_out { @ever_out.add((season, row.grower_id)) }
    expect not (row.standing.is_leading and @ever_out.has((season, row.grower_id)))
  }
}

// ## What everyone is shown

fn compare_season(game: Game, season: Int, shown: ShownSeason) {
  model = game.model
  ShownSeason { listing, board: shown_board, results } = shown
  saved = model.season(season)
  winners = saved.entrants.filter(it => model.place(season, it) == 1)
  expect listing.leaders == winners.map(it => saved.names[it]).sorted()
  expect listing.top_grams == (saved.entrants.map(it => model.figure(season, it)).max() else 0)
  expect (listing.number, listing.is_open) == (season, model.is_open(season))
  expect (listing.grower_count, listing.is_closing_fixed)
    == (saved.entrants.size, not saved.tries.is_empty())

  expect shown_board.closes_at == game.moment_of(saved.closes_at)
  is_provisional = not listing.is_open and saved.entrants.any(it => model.can_move(season, it))
  expect (shown_board.is_provisional, listing.is_provisional) == (is_provisional, is_provisional)
  expect shown_board.minutes_left
    == if listing.is_open { some(saved.closes_at - model.now - 1) } else { none }
  growers = in_board_order(game, season)
  expect shown_board.rows.map(row => row.grower_id) == growers.map(it => game.ids[it])
  for i, grower in growers { compare_row(game, season, grower, shown_board.rows[i]) }

  expect (results is :open, results is :provisional) == (model.is_open(season), is_provisional)
  :final(cards) = results else return
  placed = growers.filter(it => model.prize(season, it) is not none)
  expect cards.map(card => (card.name, some(Text(card.prize.title)), card.grams))
    == placed.map(it => (saved.names[it], model.prize(season, it), model.figure(season, it)))
}

fn in_board_order(game: Game, season: Int) -> List<Int> {
  game.model.season(season).entrants.sorted_by(it => {
    (
      -game.model.figure(season, it),
      not game.model.weights(season, it).has(none),
      copy game.model.season(season).names[it],
    )
  })
}

fn compare_row(game: Game, season: Int, grower: Int, row: Row) {
  model = game.model
  standing = row.standing
  (weights, screen) = (model.weights(season, grower), model.screen(season, grower))
  names = model.season(season).names
  expect row.name == names[grower]
  expect row.attempts.map(
    it => (it.weighing?.grams, it.weighing?.steward, it.weighing?.correction is not none)
  )
    == weights.map(
      it => (it?.grams, it.map(weight => names[weight.steward]), it?.is_corrected == true)
    )
  for i, attempt in row.attempts { compare_protest(attempt.protest, weights[i]?.protest, names) }

  latest = model.latest(season, grower)
  expect standing.is_protestable == model.is_protestable(latest)
  expect standing.is_under_protest == (model.open_protest(latest) is not none)
  expect (row.attempts_left, row.is_waiting) == (3 - weights.size, weights.has(none))
  expect row.stake
    == if model.may_declare(season, grower) { some(game.stake_on(screen)) } else { none }
  expect standing.grams == screen.grams and standing.best_rival == screen.best_rival
  expect standing.place == model.place(season, grower)
  expect standing.is_leading == (model.place(season, grower) == 1)
  expect standing.is_stuck == model.is_stuck(season, grower)
  expect standing.could_pass == model.could_pass(season, grower)
  expect standing.is_out == not model.could_win(season, grower)
}

fn compare_protest(shown: ShownProtest?, made: Protest?, names: [Text]) {
  expect (shown?.protester, shown?.reply is not none)
    == (made.map(it => names[it.by]), made?.has_reply == true)
  outcome = shown?.outcome else return
  expect outcome.name == (made?.ending?.name else "open")
  if outcome is :ruled(ruling) and made?.ending is some(:ruled(by)) {
    expect ruling.organizer == names[by]
  }
}

// ## What the viewer is offered

// A record offers the viewer just what the model would let them do.
fn compare_offers(game: Game, history: History, viewer: Int) {
  model = game.model
  client = game.clients[viewer]
  for which in model.latest_attempts() {
    if which.number == 0 or history.final_boards.has(which.season) { continue }
    offer = client.send(Server.protests.offer(game.id_of(which)))
    figure = model.figure(which.season, which.grower)
    expect (offer.protest_until is not none, offer.may_reply)
      == (model.allows(viewer, :protest(which, figure)), model.allows(viewer, :reply(which)))
  }
}

fn compare_docket(game: Game, viewer: Int) {
  model = game.model
  client = game.clients[viewer]
  if model.people[viewer].role != :organizer {
    expect client.send(Server.rulings.docket()) fails e and e.kind is :forbidden
    return
  }

  docket = client.send(Server.rulings.docket())
  open = model.latest_attempts()
    .filter(it => model.allows(viewer, :rule(it, model.figure(it.season, it.grower), none)))
  expect docket.size == open.size
  expect open.all(
    which => docket.any(
      it => it.id == game.id_of(which) and it.grams == model.figure(which.season, which.grower)
    )
  )
  lapses = docket.filter_map(it => it.attempt.protest?.lapses_at)
  expect lapses == lapses.sorted()
}

// The desk offers a steward just what the model would let them do.
fn compare_desk(game: Game, viewer: Int) {
  model = game.model
  client = game.clients[viewer]
  if model.people[viewer].role == :grower {
    expect client.send(Server.weighing.desk()) fails e and e.kind is :forbidden
    return
  }

  desk = client.send(Server.weighing.desk())
  season = model.seasons.size
  in_turn = model.season(season).tries
    .filter(it => it.weight is none)
    .map(it => model.latest(season, it.grower))
  expect desk.waiting.map(it => (it.id, it.refusal is none))
    == in_turn
      .filter(it => model.awaits_weight(it))
      .map(it => (game.id_of(it), model.allows(viewer, :weigh(it, 1))))

  correctable = model.everyone()
    .map(it => model.latest(season, it))
    .filter(it => model.allows(viewer, :correct(it, 1)))
  expect desk.correctable.size == correctable.size
  expect correctable.all(which => desk.correctable.any(it => it.id == game.id_of(which)))
}
