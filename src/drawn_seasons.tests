// Plays drawn seasons on the real server and on model.tests, and compares them after every step.
import calls { Edit, Seen }
import random
import server/scenarios { TestClient, checkpoint, kill, move_clock, start }
import ./account { UserName, signed_in }
import ./board { Board, Row }
import ./entries { Stake }
import ./main { play }
import ./model { Action, Model, Person, Screen, Which }
import ./people { invited }
import ./roles { Role }
import ./seasons { Details }
import ./weighing { AttemptId }

with scenarios

const step_count = 270
const kind_count = 44  // `draw_blindly` shares these among the actions.

test "the server agrees with a plain model of the rules" (seed: u32) {
  set_time_limit(5m)
  play(() => { _ = play_drawn(seed) })
}

// Without this, a change to the draw could leave the test above passing on little but refusals.
test "drawn seasons reach every kind of action, refusal and mark" {
  set_time_limit(5m)
  actions = [
    "open", "move_closing", "enter", "declare", "weigh", "correct", "set_role", "set_disabled",
    "rename",
  ]
  sights: List<Text> = [
    "can't win",
    "stuck but correctable",
    "unweighed at closing",
    "joint leaders",
    "a later season",
    "only closing has moved",
    "an organizer tries to enter",
    "an organizer tries to promote an entrant",
    "a winner's name is someone else's now",
  ]
  wanted = actions.flat_map(name => ["{name} accepted", "{name} refused"]) + sights
  var reached = Set<Text>()
  for seed in 1..=3 {
    play(() => {
      for word in play_drawn(u32(seed)) { reached.add(word) }
    })
  }

  expect wanted.filter(it => not reached.has(it)) == []
}

data Game {
  model: Model,
  clients: List<TestClient>,
  ids: List<Text>,
  mailboxes: List<Text>,
  began_at: Moment,
  old_screens: List<Screen>,          // What each person saw when they last declared.
  ever_out: Set<(Int, Int)> = Set(),  // by season and grower
  results: Map<Int, Board> = Map(),   // Each season's board, as it was first seen to be final.
  reached: Set<Text> = Set(),
}

// Returns a word for each kind of thing that happened.
fn play_drawn(seed: u32) -> Set<Text> {
  var game = new_game(), rng = random.new(seed)
  for _ in 0..step_count {
    match rng.below(100) {
      0 => {
        kill()
        start([])
      }
      1..=9 => game.pass(pick(edit rng, [1, 1, 29, 30, 59, 60, 1_380, 1_439]))
      10..=11 => game.try_promoting_an_entrant(edit rng)
      else => {
        (by, action) = game.draw(edit rng)
        if action is :declare(_) and rng.below(2) == 0 { game.overtake(edit rng) }
        game.act(by, action)
      }
    }

    game.compare(viewer: pick(edit rng, game.signed_in_people()))
  }

  game.pass(10_000)
  game.compare(viewer: game.signed_in_people()[0])
  game.reached
}

fn new_game() -> Game {
  var people: List<Person> = [Person { name: "Organizer", role: :organizer }]
  var clients: List<TestClient> = [signed_in("admin")]
  for (name, role) in [
    ("Sam", Role.steward),
    ("Tess", :steward),
    ("Ann", :grower),
    ("Bo", :grower),
  ] {
    people.push(Person { name, role })
    clients.push(invited(name, role).0)
  }

  model = Model { people }
  ids = clients.map(client => client.send(Server.account.me()).id)
  mailboxes: List<Text> = ["admin"] + people[1..].map(it => it.name)
  old_screens = List.filled(ids.size, model.screen(1, 0))
  Game { model, clients, ids, mailboxes, began_at: Moment.from_ms(checkpoint().at), old_screens }
}

fn Game.signed_in_people(self) -> List<Int> {
  @everyone().filter(it => not @model.people[it].is_disabled)
}

fn Game.everyone(self) -> List<Int> { List.filled_by(@ids.size, person => person) }

// The calls of a whole game take under a minute, so the server is in the same minute as the model.
fn Game.pass(edit self, minutes: Int) {
  move_clock(minutes * 1m)
  @model.now += minutes
}

fn Game.moment_of(self, minute: Int) -> Moment { @began_at + minute * 1m }

fn Game.closing_in(self, minutes: Int) -> Details {
  Details { name: "Summer", closes_at: @moment_of(@model.now + minutes) }
}

// ## Drawing

fn pick<T: Copy>(edit rng: random.Rng, choices: [T]) -> T { copy choices[rng.below(choices.size)] }

// Most blind draws would be refused, so this usually keeps drawing until one is allowed. It stays
// with a kind of action for a while, since few people can make a correction.
fn Game.draw(self, edit rng: random.Rng) -> (Int, Action) {
  for _ in 0..pick(edit rng, [0, 5, 5]) {
    kind = rng.below(kind_count)
    for _ in 0..20 {
      (by, action) = @draw_blindly(edit rng, kind)
      if @model.allows(by, action) { return (by, action) }
    }
  }

  kind = rng.below(kind_count)
  @draw_blindly(edit rng, kind)
}

// Changes the contest, if it can, while a grower is confirming a declaration.
fn Game.overtake(edit self, edit rng: random.Rng) {
  for _ in 0..100 {
    kind = pick(edit rng, [3, 9, 19, 29])  // move_closing, declare, weigh or correct
    (by, action) = @draw_blindly(edit rng, kind)
    if @model.allows(by, action) { return @act(by, action) }
  }
}

// A blind draw seldom has both an organizer and an entrant.
fn Game.try_promoting_an_entrant(edit self, edit rng: random.Rng) {
  entrants = @everyone().filter(it => @model.is_competing(it))
  if entrants.is_empty() { return }
  by = pick(edit rng, @signed_in_people().filter(it => @model.people[it].role is :organizer))
  @act(by, :set_role(pick(edit rng, entrants), :organizer))
}

fn Game.draw_blindly(self, edit rng: random.Rng, kind: Int) -> (Int, Action) {
  (by, other) = (rng.below(@ids.size), rng.below(@ids.size))
  season = @model.seasons.size + rarely_off(edit rng)
  latest = @model.latest(season, other)
  which = Which { ..latest, number: latest.number + rarely_off(edit rng) }
  grams = pick(edit rng, [0, 900, 900, 901, 1_200, 20_000])
  action: Action = match kind {
    0..=2 => :open(pick(edit rng, [90, 3_000, 6_000]))
    3..=4 => :move_closing(season, pick(edit rng, [31, 4_500]))
    5..=8 => :enter(season)
    9..=16 => :declare(@model.screen(season, by))
    17..=18 => :declare(copy @old_screens[by])
    19..=28 => :weigh(which, grams)
    29..=36 => :correct(which, grams)
    37..=38 => :set_role(other, pick(edit rng, Role.all))
    39 => :set_disabled(other, not @model.people[other].is_disabled)
    else => :rename(pick(edit rng, ["Sam", "Tess", "Ann", "Bo", "Cy", "Zed"]))
  }

  (by, action)
}

fn rarely_off(edit rng: random.Rng) -> Int { pick(edit rng, [-1, 0, 0, 0, 0, 0, 0, 1]) }

// ## Acting

fn Game.act(edit self, by: Int, action: Action) {
  is_allowed = @model.allows(by, action)
  status = @send(by, action)

  // A 500 would mean that only a rule in state.stet had stopped it.
  expect if is_allowed { status == 200 } else { status is 400 | 401 | 403 | 404 }
  @reached.add("{action.name} {if is_allowed { "accepted" } else { "refused" }}")
  if action is :declare(screen) and @model.may_declare(screen.season, by) {
    current = @model.screen(screen.season, by)
    if screen != current and current == Screen { ..screen, closes_at: current.closes_at } {
      @reached.add("only closing has moved")
    }
  }

  if @model.people[by].role is :organizer and not @model.people[by].is_disabled {
    if action is :enter(season) and @model.is_open(season) {
      @reached.add("an organizer tries to enter")
    }

    if action is :set_role(person, :organizer) and @model.is_competing(person) {
      @reached.add("an organizer tries to promote an entrant")
    }
  }

  if not is_allowed { return }

  @model.apply(by, action)
  if action is :declare(screen) { @old_screens[by] = screen }
  if action is :set_disabled(person, false) { @clients[person] = signed_in(@mailboxes[person]) }
}

fn Game.send(self, by: Int, action: Action) -> Int {
  client = @clients[by]
  reply = match action {
    :open(minutes) => client.post_call(Server.seasons.open(@closing_in(minutes)))
    :move_closing(season, minutes) => {
      listed = @clients[@signed_in_people()[0]].send(Server.seasons.list())
      shown = listed.first_where(it => it.number == season)?.details else @closing_in(60)
      client.post_call(Server.seasons.update(season, Edit.of(shown, @closing_in(minutes))))
    }
    :enter(season) => client.post_call(Server.entries.enter(season))
    :declare(screen) => client.post_call(Server.entries.declare(Seen.of(@stake_on(screen)), ""))
    :weigh(which, grams) => client.post_call(Server.weighing.weigh(@id_of(which), grams))
    :correct(which, grams) => client.post_call(Server.weighing.correct(@id_of(which), grams))
    :set_role(person, role) => client.post_call(Server.people.set_role(@ids[person], role))
    :set_disabled(person, is_disabled) =>
      client.post_call(Server.people.set_disabled(@ids[person], is_disabled))
    :rename(name) => {
      change = Edit.of(user_name(@model.people[by].name), user_name(name))
      client.post_call(Server.account.rename(change))
    }
  }

  reply.status()
}

fn user_name(name: Str) -> UserName { UserName.of(name) else panic("the drawn names are short") }

fn Game.stake_on(self, screen: Screen) -> Stake {
  Stake {
    season: screen.season,
    closes_at: @moment_of(screen.closes_at),
    attempt_number: screen.next_number,
    grams: screen.grams,
    best_rival: screen.best_rival,
  }
}

fn Game.id_of(self, which: Which) -> AttemptId {
  AttemptId { season: which.season, grower_id: @ids[which.grower], number: which.number }
}

// ## Comparing

fn Game.compare(edit self, viewer: Int) {
  client = copy @clients[viewer]
  newest = @model.seasons.size
  expect (client.send(Server.board.latest())?.season else 0) == newest
  listed = client.send(Server.seasons.list())
  expect listed.size == newest
  for i, listing in listed {
    season = newest - i
    saved = @model.season(season)
    winners = saved.entrants.filter(it => @model.place(season, it) == 1)
    expect listing.leaders == winners.map(it => saved.names[it]).sorted()
    expect listing.top_grams == (saved.entrants.map(it => @model.figure(season, it)).max() else 0)
    expect (listing.number, listing.is_open) == (season, @model.is_open(season))
    expect (listing.grower_count, listing.is_closing_fixed)
      == (saved.entrants.size, not saved.tries.is_empty())

    shown = client.send(Server.board.of_season(season))
    expect shown.closes_at == @moment_of(saved.closes_at)
    is_provisional = not listing.is_open and saved.entrants.any(it => @model.can_move(season, it))
    expect (shown.is_provisional, listing.is_provisional) == (is_provisional, is_provisional)
    expect shown.minutes_left
      == if listing.is_open { some(saved.closes_at - @model.now - 1) } else { none }
    expect shown.rows.map(row => row.grower_id) == @in_board_order(season).map(it => @ids[it])
    for place, grower in @in_board_order(season) { @compare_row(season, grower, shown.rows[place]) }

    // This doesn't rest on the model: nothing on a final board ever changes.
    if not listing.is_open and not shown.is_provisional {
      expect @results.get_or_insert(season, shown) == shown
    }

    if winners.size > 1 { @reached.add("joint leaders") }
    if season > 1 and not saved.tries.is_empty() { @reached.add("a later season") }
    if @everyone().any(it => not winners.has(it) and listing.leaders.has(@model.people[it].name)) {
      @reached.add("a winner's name is someone else's now")
    }
  }

  @compare_desk(viewer)
}

fn Game.in_board_order(self, season: Int) -> List<Int> {
  @model.season(season).entrants.sorted_by(it => {
    (
      -@model.figure(season, it),
      not @model.weights(season, it).has(none),
      copy @model.season(season).names[it],
    )
  })
}

fn Game.compare_row(edit self, season: Int, grower: Int, row: Row) {
  (model, standing) = (copy @model, row.standing)
  (weights, screen) = (model.weights(season, grower), model.screen(season, grower))
  names = model.season(season).names
  expect row.name == names[grower]
  expect row.attempts.map(
    it => (it.weighing?.grams, it.weighing?.steward, it.weighing?.correction is not none)
  )
    == weights.map(
      it => (it?.grams, it.map(weight => names[weight.steward]), it?.is_corrected == true)
    )
  expect (row.attempts_left, row.is_waiting) == (3 - weights.size, weights.has(none))
  expect row.stake == if model.may_declare(season, grower) { some(@stake_on(screen)) } else { none }
  expect standing.grams == screen.grams and standing.best_rival == screen.best_rival
  expect standing.place == model.place(season, grower)
  expect standing.is_leading == (model.place(season, grower) == 1)
  expect standing.is_stuck == model.is_stuck(season, grower)
  expect standing.could_pass == model.could_pass(season, grower)
  expect standing.is_out == not model.could_win(season, grower)

  // This doesn't rest on the model: nobody who was ever marked Can't win goes on to lead.
  if standing.is_out { @ever_out.add((season, grower)) }
  expect not (standing.is_leading and @ever_out.has((season, grower)))

  is_open = model.is_open(season)
  if standing.is_out and is_open { @reached.add("can't win") }
  if standing.is_stuck and standing.is_correctable { @reached.add("stuck but correctable") }
  if row.is_waiting and not is_open { @reached.add("unweighed at closing") }
}

// The desk offers a steward just what the model would let them do.
fn Game.compare_desk(self, viewer: Int) {
  if @model.people[viewer].role == :grower {
    expect @clients[viewer].send(Server.weighing.desk()) fails e and e.kind is :forbidden
    return
  }

  desk = @clients[viewer].send(Server.weighing.desk())
  season = @model.seasons.size
  in_turn = @model.season(season).tries
    .filter(it => it.weight is none)
    .map(it => @model.latest(season, it.grower))
  expect desk.waiting.map(it => (it.id, it.refusal is none))
    == in_turn
      .filter(it => @model.awaits_weight(it))
      .map(it => (@id_of(it), @model.allows(viewer, :weigh(it, 1))))

  correctable = @everyone()
    .map(it => @model.latest(season, it))
    .filter(it => @model.allows(viewer, :correct(it, 1)))
  expect desk.correctable.size == correctable.size
  expect correctable.all(which => desk.correctable.any(it => it.id == @id_of(which)))
}
