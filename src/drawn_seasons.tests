// Plays drawn seasons on the real server and on model.tests, and compares them after every step.
import calls { Edit, Seen }
import server/scenarios { TestClient, checkpoint, kill, move_clock, start }
import ./account { UserName }
import ./attempt { AttemptId }
import ./board { Board, Row }
import ./disputed { Disputed }
import ./drawn_seasons/drawing { draw_steps }
import ./drawn_seasons/model { Action, Model, Person, Protest, Screen, Which }
import ./entries { Stake }
import ./helpers/accounts { id_of, invited, signed_in }
import ./main { play }
import ./people
import ./roles { Role }
import ./rulings
import ./seasons { Details }
import ./shown_protest { ShownProtest }
import ./weighing
import ./prizes
import ./protests

with scenarios

test "the server agrees with a plain model of the rules" (seed: u32) {
  set_time_limit(5m)
  play(() => { _ = play_drawn(seed) })
}

// Without this, a change to the draw could leave the test above passing on little but refusals.
test "drawn seasons reach every kind of action, refusal and mark" {
  set_time_limit(5m)
  actions = [
    "open", "move_closing", "enter", "declare", "weigh", "correct", "set_role", "set_disabled",
    "rename", "protest", "reply", "rule",
  ]
  sights: List<Text> = [
    "can't win",
    "stuck but correctable",
    "unweighed at closing",
    "joint leaders",
    "a later season",
    "only closing has moved",
    "an organizer tries to enter",
    "an organizer tries to promote an entrant",
    "a winner's name is someone else's now",
    "provisional",
    "several prize cards",
    "a ruling after closing",
    "a correction under protest",
    "protest open",
    "protest ruled",
    "protest declared",
    "protest lapsed",
    "a protest of another figure",
    "a third protest of a rival",
    "an entrant who is an organizer tries to rule",
    "someone who has ruled tries to enter",
  ]
  wanted = actions.flat_map(name => ["{name} accepted", "{name} refused"]) + sights
  var reached = Set<Text>()

  // About one seed in five reaches each of the rarest, so a new draw may need other seeds.
  for seed in [29, 50, 96] {
    play(() => {
      for word in play_drawn(u32(seed)) { reached.add(word) }
    })
  }

  expect wanted.filter(it => not reached.has(it)) == []
}

data Game {
  model: Model,
  clients: List<TestClient>,
  ids: List<Text>,
  mailboxes: List<Text>,
  began_at: Moment,
  signed_in_at: Int = 0,
  ever_out: Set<(Int, Int)> = Set(),  // by season and grower
  results: Map<Int, Board> = Map(),   // Each season's board, as it was first seen to be final.
  reached: Set<Text> = Set(),
}

// Returns a word for each kind of thing that happened.
fn play_drawn(seed: u32) -> Set<Text> {
  var game = new_game()
  for step in draw_steps(seed, game.model) {
    match step {
      :act(by, action) => game.act(by, action)
      :pass(minutes) => game.pass(minutes)
      :restart => {
        kill()
        start([])
      }
      :look(viewer) => game.compare(viewer)
    }
  }

  game.reached
}

fn new_game() -> Game {
  var people: List<Person> = [Person { name: "Organizer", role: :organizer }]
  var clients: List<TestClient> = [signed_in("admin")]
  for (name, role) in [
    ("Sam", Role.steward),
    ("Tess", :steward),
    ("Ann", :grower),
    ("Bo", :grower),
  ] {
    people.push(Person { name, role })
    clients.push(invited(name, role).0)
  }

  model = Model { people }
  ids = clients.map(client => client.send(Server.account.me()).id)
  mailboxes: List<Text> = ["admin"] + people[1..].map(it => it.name)
  Game { model, clients, ids, mailboxes, began_at: Moment.from_ms(checkpoint().at) }
}

// The calls of a whole game take under a minute, so the server is in the same minute as the model.
fn Game.pass(edit self, minutes: Int) {
  move_clock(minutes * 1m)
  @model.pass(minutes)

  // A game lasts longer than a session does.
  if @model.now - @signed_in_at >= 7 * 24 * 60 {
    for person in @model.enabled_people() { @clients[person] = signed_in(@mailboxes[person]) }
    @signed_in_at = @model.now
  }
}

fn Game.moment_of(self, minute: Int) -> Moment { @began_at + minute * 1m }

fn Game.closing_in(self, minutes: Int) -> Details {
  Details { name: "Summer", closes_at: @moment_of(@model.now + minutes) }
}

// ## Acting

fn Game.act(edit self, by: Int, action: Action) {
  is_allowed = @model.allows(by, action)
  status = @send(by, action)

  // A 500 would mean that only a rule in state.stet had stopped it.
  expect if is_allowed { status == 200 } else { status is 400 | 401 | 403 | 404 }
  @reached.add("{action.name} {if is_allowed { "accepted" } else { "refused" }}")
  if action is :declare(screen) and @model.may_declare(screen.season, by) {
    current = @model.screen(screen.season, by)
    if screen != current and current == Screen { ..screen, closes_at: current.closes_at } {
      @reached.add("only closing has moved")
    }
  }

  if @model.people[by].role is :organizer and not @model.people[by].is_disabled {
    if action is :enter(season) and @model.is_open(season) {
      @reached.add("an organizer tries to enter")
    }

    if action is :set_role(person, :organizer) and @model.is_competing(person) {
      @reached.add("an organizer tries to promote an entrant")
    }
  }

  @note_protest_cases(by, action, is_allowed)
  if not is_allowed { return }

  @model.apply(by, action)
  if action is :set_disabled(person, false) { @clients[person] = signed_in(@mailboxes[person]) }
}

fn Game.note_protest_cases(edit self, by: Int, action: Action, is_allowed: Bool) {
  model = copy @model
  if model.people[by].is_disabled { return }
  is_organizer = model.people[by].role is :organizer
  @reached.add(match action {
    :rule(which, _, some(_)) if is_allowed and not model.is_open(which.season) =>
      "a ruling after closing"
    :rule(which, _, _)
      if is_organizer
        and model.open_protest(which) is not none
        and model.season(which.season).entrants.has(by) =>
          "an entrant who is an organizer tries to rule"
    :correct(which, _) if is_allowed and model.open_protest(which) is not none =>
      "a correction under protest"
    :protest(which, _)
      if not is_allowed
        and model.allows(by, :protest(which, model.figure(which.season, which.grower))) =>
          "a protest of another figure"
    :protest(which, _)
      if not is_allowed
        and model.is_protestable(which)
        and model.rival_protests(which.season, by) == 2 => "a third protest of a rival"
    :enter(season) if not is_organizer and model.is_open(season) and model.has_ruled(season, by) =>
      "someone who has ruled tries to enter"
    else => return
  })
}

fn Game.send(self, by: Int, action: Action) -> Int {
  client = @clients[by]
  reply = match action {
    :open(minutes) => client.post_call(Server.seasons.open(@closing_in(minutes)))
    :move_closing(season, minutes) => {
      listed = @clients[@model.enabled_people()[0]].send(Server.seasons.list())
      shown = listed.first_where(it => it.number == season)?.details else @closing_in(60)
      client.post_call(Server.seasons.update(season, Edit.of(shown, @closing_in(minutes))))
    }
    :enter(season) => client.post_call(Server.entries.enter(season))
    :declare(screen) => client.post_call(Server.entries.declare(Seen.of(@stake_on(screen)), ""))
    :weigh(which, grams) => client.post_call(Server.weighing.weigh(@id_of(which), grams))
    :correct(which, grams) => client.post_call(Server.weighing.correct(@id_of(which), grams))
    :protest(which, meant) => {
      seen = Seen.of(Disputed { id: @id_of(which), grams: meant })
      client.post_call(Server.protests.protest(seen, "Look again"))
    }
    :reply(which) => client.post_call(Server.protests.reply(@id_of(which), "It's right"))
    :rule(which, shown, new_grams) => {
      seen = Seen.of(Disputed { id: @id_of(which), grams: shown })
      client.post_call(Server.rulings.rule(seen, new_grams, "I looked"))
    }
    :set_role(person, role) => client.post_call(Server.people.set_role(@ids[person], role))
    :set_disabled(person, is_disabled) =>
      client.post_call(Server.people.set_disabled(@ids[person], is_disabled))
    :rename(name) => {
      change = Edit.of(user_name(@model.people[by].name), user_name(name))
      client.post_call(Server.account.rename(change))
    }
  }

  reply.status()
}

fn user_name(name: Str) -> UserName { UserName.of(name) else panic("the drawn names are short") }

fn Game.stake_on(self, screen: Screen) -> Stake {
  Stake {
    season: screen.season,
    closes_at: @moment_of(screen.closes_at),
    attempt_number: screen.next_number,
    grams: screen.grams,
    best_rival: screen.best_rival,
  }
}

fn Game.id_of(self, which: Which) -> AttemptId {
  AttemptId { season: which.season, grower_id: @ids[which.grower], number: which.number }
}

// ## Comparing

fn Game.compare(edit self, viewer: Int) {
  client = copy @clients[viewer]
  newest = @model.seasons.size
  expect (client.send(Server.board.latest())?.season else 0) == newest
  listed = client.send(Server.seasons.list())
  expect listed.size == newest
  for i, listing in listed {
    season = newest - i
    saved = @model.season(season)
    winners = saved.entrants.filter(it => @model.place(season, it) == 1)
    expect listing.leaders == winners.map(it => saved.names[it]).sorted()
    expect listing.top_grams == (saved.entrants.map(it => @model.figure(season, it)).max() else 0)
    expect (listing.number, listing.is_open) == (season, @model.is_open(season))
    expect (listing.grower_count, listing.is_closing_fixed)
      == (saved.entrants.size, not saved.tries.is_empty())

    shown = client.send(Server.board.of_season(season))
    expect shown.closes_at == @moment_of(saved.closes_at)
    is_provisional = not listing.is_open and saved.entrants.any(it => @model.can_move(season, it))
    expect (shown.is_provisional, listing.is_provisional) == (is_provisional, is_provisional)
    expect shown.minutes_left
      == if listing.is_open { some(saved.closes_at - @model.now - 1) } else { none }
    expect shown.rows.map(row => row.grower_id) == @in_board_order(season).map(it => @ids[it])
    for place, grower in @in_board_order(season) { @compare_row(season, grower, shown.rows[place]) }
    @compare_prizes(client, season, is_provisional)

    // This doesn't rest on the model: nothing on a final board ever changes.
    if @results.has(season) or not (listing.is_open or shown.is_provisional) {
      expect @results.get_or_insert(season, shown) == shown
    }

    if is_provisional { @reached.add("provisional") }
    if winners.size > 1 { @reached.add("joint leaders") }
    if season > 1 and not saved.tries.is_empty() { @reached.add("a later season") }
    if @model.everyone()
        .any(it => not winners.has(it) and listing.leaders.has(@model.people[it].name)) {
      @reached.add("a winner's name is someone else's now")
    }
  }

  @compare_desk(viewer)
  @compare_offers(viewer)
  @compare_docket(viewer)
}

fn Game.in_board_order(self, season: Int) -> List<Int> {
  @model.season(season).entrants.sorted_by(it => {
    (
      -@model.figure(season, it),
      not @model.weights(season, it).has(none),
      copy @model.season(season).names[it],
    )
  })
}

fn Game.compare_row(edit self, season: Int, grower: Int, row: Row) {
  (model, standing) = (copy @model, row.standing)
  (weights, screen) = (model.weights(season, grower), model.screen(season, grower))
  names = model.season(season).names
  expect row.name == names[grower]
  expect row.attempts.map(
    it => (it.weighing?.grams, it.weighing?.steward, it.weighing?.correction is not none)
  )
    == weights.map(
      it => (it?.grams, it.map(weight => names[weight.steward]), it?.is_corrected == true)
    )
  for i, attempt in row.attempts {
    @compare_protest(attempt.protest, weights[i]?.protest, names)
  }

  latest = model.latest(season, grower)
  expect standing.is_protestable == model.is_protestable(latest)
  expect standing.is_under_protest == (model.open_protest(latest) is not none)
  expect (row.attempts_left, row.is_waiting) == (3 - weights.size, weights.has(none))
  expect row.stake == if model.may_declare(season, grower) { some(@stake_on(screen)) } else { none }
  expect standing.grams == screen.grams and standing.best_rival == screen.best_rival
  expect standing.place == model.place(season, grower)
  expect standing.is_leading == (model.place(season, grower) == 1)
  expect standing.is_stuck == model.is_stuck(season, grower)
  expect standing.could_pass == model.could_pass(season, grower)
  expect standing.is_out == not model.could_win(season, grower)

  // This doesn't rest on the model: nobody who was ever marked Can't win goes on to lead.
  if standing.is_out { @ever_out.add((season, grower)) }
  expect not (standing.is_leading and @ever_out.has((season, grower)))

  is_open = model.is_open(season)
  if standing.is_out and is_open { @reached.add("can't win") }
  if standing.is_stuck and standing.is_correctable { @reached.add("stuck but correctable") }
  if row.is_waiting and not is_open { @reached.add("unweighed at closing") }
}

fn Game.compare_protest(edit self, shown: ShownProtest?, made: Protest?, names: [Text]) {
  expect (shown?.protester, shown?.reply is not none)
    == (made.map(it => names[it.by]), made?.has_reply == true)
  outcome = shown?.outcome else return
  expect outcome.name == (made?.ending?.name else "open")
  if outcome is :ruled(ruling) and made?.ending is some(:ruled(by)) {
    expect ruling.organizer == names[by]
  }

  @reached.add("protest {outcome.name}")
}

fn Game.compare_prizes(edit self, client: TestClient, season: Int, is_provisional: Bool) {
  model = copy @model
  results = client.send(Server.prizes.of_season(season)).results
  expect (results is :open, results is :provisional) == (model.is_open(season), is_provisional)
  :final(cards) = results else return
  placed = @in_board_order(season).filter(it => model.prize(season, it) is not none)
  expect cards.map(card => (card.name, some(Text(card.prize.title)), card.grams)) == placed.map(
    it => (model.season(season).names[it], model.prize(season, it), model.figure(season, it))
  )
  if cards.size > 1 { @reached.add("several prize cards") }
}

// A record offers the viewer just what the model would let them do.
fn Game.compare_offers(self, viewer: Int) {
  for which in @model.latest_attempts() {
    if which.number == 0 or @results.has(which.season) { continue }
    offer = @clients[viewer].send(Server.protests.offer(@id_of(which)))
    figure = @model.figure(which.season, which.grower)
    expect (offer.protest_until is not none, offer.may_reply)
      == (@model.allows(viewer, :protest(which, figure)), @model.allows(viewer, :reply(which)))
  }
}

fn Game.compare_docket(self, viewer: Int) {
  if @model.people[viewer].role != :organizer {
    expect @clients[viewer].send(Server.rulings.docket()) fails e and e.kind is :forbidden
    return
  }

  docket = @clients[viewer].send(Server.rulings.docket())
  open = @model.latest_attempts()
    .filter(it => @model.allows(viewer, :rule(it, @model.figure(it.season, it.grower), none)))
  expect docket.size == open.size
  expect open.all(
    which => docket.any(
      it => it.id == @id_of(which) and it.grams == @model.figure(which.season, which.grower)
    )
  )
  lapses = docket.filter_map(it => it.attempt.protest?.lapses_at)
  expect lapses == lapses.sorted()
}

// The desk offers a steward just what the model would let them do.
fn Game.compare_desk(self, viewer: Int) {
  if @model.people[viewer].role == :grower {
    expect @clients[viewer].send(Server.weighing.desk()) fails e and e.kind is :forbidden
    return
  }

  desk = @clients[viewer].send(Server.weighing.desk())
  season = @model.seasons.size
  in_turn = @model.season(season).tries
    .filter(it => it.weight is none)
    .map(it => @model.latest(season, it.grower))
  expect desk.waiting.map(it => (it.id, it.refusal is none))
    == in_turn
      .filter(it => @model.awaits_weight(it))
      .map(it => (@id_of(it), @model.allows(viewer, :weigh(it, 1))))

  correctable = @model.everyone()
    .map(it => @model.latest(season, it))
    .filter(it => @model.allows(viewer, :correct(it, 1)))
  expect desk.correctable.size == correctable.size
  expect correctable.all(which => desk.correctable.any(it => it.id == @id_of(which)))
}
