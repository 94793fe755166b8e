// Draws the steps of a few seasons from a seed. It asks only the model what could happen next.
import random
import ../roles { Role }
import ./model { Action, Model, Screen, Which }

// At a `look`, all that the server shows that person is compared with the model.
pub type Step = act(by: Int, action: Action) | pass(minutes: Int) | restart | look(viewer: Int)

const turn_count = 360

// In minutes. Some add up to just an hour or a day, and some to a minute less.
const waits = [1, 1, 1, 29, 29, 30, 30, 59, 60, 1_380, 1_439, 1_440, 2_880]

// What a turn does, and how often it's drawn compared with the others.
table Turn          | share: Int {
  restart           | 1
  wait              | 9
  promote_entrant   | 2
  act_despite_stake | 6
  close_on_protest  | 2
  act               | 80
}

// The same, for the kinds of action that an `act` turn draws from.
table Kind          | share: Int {
  open              | 3
  move_closing      | 2
  enter             | 8
  declare           | 8
  declare_as_before | 2
  weigh             | 10
  correct           | 8
  set_role          | 2
  set_disabled      | 1
  protest           | 7
  reply             | 3
  rule              | 4
  rename            | 4
}

// The steps so far, and the model after them.
data Script {
  model: Model,
  old_screens: List<Screen>,  // What each person saw when they last declared.
  steps: List<Step> = [],
}

pub fn draw_steps(seed: u32, model: Model) -> List<Step> {
  old_screens = List.filled(model.people.size, model.screen(1, 0))
  var script = Script { model, old_screens }, rng = random.new(seed)
  for _ in 0..turn_count {
    script.take_turn(edit rng)
    script.steps.push(:look(pick(edit rng, script.model.enabled_people())))
  }

  script.pass(10_000)
  script.steps.push(:look(script.model.enabled_people()[0]))
  script.steps
}

fn Script.take_turn(edit self, edit rng: random.Rng) {
  match pick(edit rng, Turn.all.flat_map(turn => List.filled(turn.share, turn))) {
    :restart => @steps.push(:restart)
    :wait => @pass(pick(edit rng, waits))
    :promote_entrant => @try_promoting_an_entrant(edit rng)
    :act_despite_stake => @try_despite_a_stake(edit rng)
    :close_on_protest => @close_on_a_protest()
    :act => {
      (by, action) = @draw_action(edit rng)
      if action is :declare(_) and rng.below(2) == 0 { @overtake(edit rng) }
      if action is :protest(which, meant) { @act(by, :protest(which, meant + 1)) }
      @act(by, action)
    }
  }
}

fn Script.pass(edit self, minutes: Int) {
  @steps.push(:pass(minutes))
  @model.pass(minutes)
}

fn Script.act(edit self, by: Int, action: Action) {
  @steps.push(:act(by, action))
  if not @model.allows(by, action) { return }
  @model.apply(by, action)
  if action is :declare(screen) { @old_screens[by] = screen }
}

// ## One action

fn pick<T: Copy>(edit rng: random.Rng, choices: [T]) -> T { copy choices[rng.below(choices.size)] }

fn draw_kind(edit rng: random.Rng) -> Kind {
  pick(edit rng, Kind.all.flat_map(kind => List.filled(kind.share, kind)))
}

// Most blind draws would be refused, so this usually keeps drawing until one is allowed. It stays
// with a kind of action for a while, since few people can make a correction.
fn Script.draw_action(self, edit rng: random.Rng) -> (Int, Action) {
  for _ in 0..pick(edit rng, [0, 5, 5]) {
    kind = draw_kind(edit rng)
    for _ in 0..20 {
      (by, action) = @draw_blindly(edit rng, kind)
      if @model.allows(by, action) { return (by, action) }
    }
  }

  kind = draw_kind(edit rng)
  @draw_blindly(edit rng, kind)
}

fn Script.draw_blindly(self, edit rng: random.Rng, kind: Kind) -> (Int, Action) {
  (by, other) = (rng.below(@model.people.size), rng.below(@model.people.size))
  season = @model.seasons.size + rarely_off(edit rng)
  latest = @model.latest(season, other)
  which = Which { ..latest, number: latest.number + rarely_off(edit rng) }
  grams = pick(edit rng, [0, 900, 900, 901, 1_200, 20_000])
  action: Action = match kind {
    :open => :open(pick(edit rng, [240, 4_500, 9_000]))
    :move_closing => :move_closing(season, pick(edit rng, [31, 6_000, 6_000]))
    :enter => :enter(season)
    :declare => :declare(@model.screen(season, by))
    :declare_as_before => :declare(copy @old_screens[by])
    :weigh => :weigh(which, grams)
    :correct => :correct(which, grams)
    :protest => :protest(which, @model.figure(season, other))
    :reply => :reply(which)
    :rule => {
      shown = pick(edit rng, [@model.figure(season, other), @model.figure(season, other), 900])
      :rule(which, shown, pick(edit rng, [none, some(grams)]))
    }
    :rename => :rename(pick(edit rng, ["Sam", "Tess", "Ann", "Bo", "Cy", "Zed"]))

    // These two lean toward a full field, with people to weigh it.
    :set_role => :set_role(other, pick(edit rng, [Role.grower, :steward, :steward, :organizer]))
    :set_disabled => :set_disabled(other, @model.people.all(it => not it.is_disabled))
  }

  (by, action)
}

fn rarely_off(edit rng: random.Rng) -> Int { pick(edit rng, [-1, 0, 0, 0, 0, 0, 0, 1]) }

// ## What a blind draw would seldom reach

// Changes the contest, if it can, while a grower is confirming a declaration.
fn Script.overtake(edit self, edit rng: random.Rng) {
  for _ in 0..100 {
    kind = pick(edit rng, [Kind.move_closing, :declare, :weigh, :correct])
    (by, action) = @draw_blindly(edit rng, kind)
    if @model.allows(by, action) { return @act(by, action) }
  }
}

// A wait of drawn length seldom ends a season while it has an open protest.
fn Script.close_on_a_protest(edit self) {
  for which in @model.latest_attempts() {
    if @model.is_open(which.season) and @model.open_protest(which) is some(protest) {
      closing = @model.season(which.season).closes_at
      if closing < protest.at + 72 * 60 { @pass(closing - @model.now) }
    }
  }
}

// A blind draw seldom has both an organizer and an entrant.
fn Script.try_promoting_an_entrant(edit self, edit rng: random.Rng) {
  entrants = @model.everyone().filter(it => @model.is_competing(it))
  if entrants.is_empty() { return }
  by = pick(edit rng, @model.enabled_people().filter(it => @model.people[it].role is :organizer))
  @act(by, :set_role(pick(edit rng, entrants), :organizer))
}

// Nor does it often have someone who is refused only for their own part in the season. So this
// gives a drawn person the role that they'd need, if anyone can, and has them try.
fn Script.try_despite_a_stake(edit self, edit rng: random.Rng) {
  roles_before = @model.people.map(it => it.role)
  @try_with_other_roles(edit rng)

  // Otherwise everyone would end up an organizer, and nobody could enter.
  for person, role in roles_before {
    if @model.people[person].role != role { @give_role(person, role) }
  }
}

fn Script.try_with_other_roles(edit self, edit rng: random.Rng) {
  (by, newest) = (pick(edit rng, @model.enabled_people()), @model.seasons.size)
  if @model.is_open(newest) and @model.has_ruled(newest, by) {
    @give_role(pick(edit rng, @model.everyone()), :organizer)
    @give_role(by, :steward)
    return @act(by, :enter(newest))
  }

  for which in @model.latest_attempts().filter(it => @model.season(it.season).entrants.has(by)) {
    if @model.is_protestable(which) and @model.rival_protests(which.season, by) > 0 {
      @act(by, :protest(which, @model.figure(which.season, which.grower)))
    }

    if @model.open_protest(which) is not none and not @model.is_competing(by) {
      @give_role(by, :organizer)
      @act(by, :rule(which, @model.figure(which.season, which.grower), none))
    }
  }
}

fn Script.give_role(edit self, person: Int, role: Role) {
  giver =
    @model.everyone().first_where(it => @model.allows(it, :set_role(person, role))) else return
  @act(giver, :set_role(person, role))
}
