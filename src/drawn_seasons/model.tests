// The contest as SPEC.md and NOTES.md give it, written plainly for drawn_seasons.tests. It calls
// none of the server's code. People are numbered from 0, seasons from 1, and time is in minutes.
import ../roles { Role }

pub data Person { name: Text, role: Role, is_disabled: Bool = false }
pub type Ending = ruled(by: Int) | declared | lapsed
pub data Protest { by: Int, at: Int, has_reply: Bool = false, ending: Ending? = none }

// `at` is when it was entered or corrected.
pub data Weight {
  grams: Int,
  steward: Int,
  at: Int,
  is_corrected: Bool = false,
  protest: Protest? = none,
}

pub data Try { grower: Int, weight: Weight? = none }

pub data Season {
  closes_at: Int,
  names: List<Text> = [],  // What it calls each person.
  entrants: List<Int> = [],
  tries: List<Try> = [],
}

pub data Model { people: List<Person>, seasons: List<Season> = [], now: Int = 0 }

pub data Which { season: Int, grower: Int, number: Int }

// All that a grower is shown as they confirm a declaration.
pub data Screen { season: Int, closes_at: Int, next_number: Int, grams: Int, best_rival: Int }

pub type Action =
  | open(minutes: Int)
  | move_closing(season: Int, minutes: Int)
  | enter(season: Int)
  | declare(screen: Screen)
  | weigh(which: Which, grams: Int)
  | correct(which: Which, grams: Int)
  | protest(which: Which, meant: Int)
  | reply(Which)
  | rule(which: Which, shown: Int, new_grams: Int?)
  | set_role(person: Int, role: Role)
  | set_disabled(person: Int, is_disabled: Bool)
  | rename(Text)

pub fn Model.everyone(self) -> List<Int> { List.filled_by(@people.size, person => person) }

pub fn Model.enabled_people(self) -> List<Int> {
  @everyone().filter(it => not @people[it].is_disabled)
}

// ## What may be done

pub fn Model.allows(self, by: Int, action: Action) -> Bool {
  if @people[by].is_disabled { return false }
  (is_steward, is_organizer) = (@people[by].role != :grower, @people[by].role == :organizer)
  match action {
    :open(_) => is_organizer and @seasons.all(season => season.closes_at <= @now)
    :move_closing(season, minutes) => is_organizer
      and @is_open(season)
      and (@season(season).tries.is_empty() or @season(season).closes_at == @now + minutes)
    :enter(season) => @is_open(season) and not is_organizer and not @has_ruled(season, by)
    :declare(screen) => @may_declare(screen.season, by) and screen == @screen(screen.season, by)
    :weigh(which, _) => is_steward and by != which.grower and @awaits_weight(which)
    :correct(which, grams) => is_steward
      and @correctable(which) is some(weight)
      and weight.steward == by
      and weight.grams != grams
    :protest(which, meant) => @season(which.season).entrants.has(by)
      and @is_protestable(which)
      and meant == @figure(which.season, which.grower)
      and (by == which.grower or @rival_protests(which.season, by) < 2)
    :reply(which) => by == which.grower
      and @open_protest(which) is some(protest)
      and protest.by != by
      and not protest.has_reply
    :rule(which, shown, new_grams) => is_organizer
      and not @season(which.season).entrants.has(by)
      and @open_protest(which) is not none
      and shown == @figure(which.season, which.grower)
      and new_grams != shown
    :set_role(person, :organizer) if @is_competing(person) => false
    :set_role(person, _) | :set_disabled(person, _) => is_organizer and person != by
    :rename(name) => @people[by].name == name or @people.all(person => person.name != name)
  }
}

pub fn Model.apply(edit self, by: Int, action: Action) {
  match action {
    :open(minutes) =>
      @seasons.push(Season { closes_at: @now + minutes, names: @people.map(it => it.name) })
    :move_closing(season, minutes) => @seasons[season - 1].closes_at = @now + minutes
    :enter(season) => if not @season(season).entrants.has(by) {
      @seasons[season - 1].entrants.push(by)
    }
    :declare(screen) => {
      @end_protest(@latest(screen.season, by), :declared)
      @seasons[screen.season - 1].tries.push(Try { grower: by })
    }
    :weigh(which, grams) => @set_weight(which, Weight { grams, steward: by, at: @now })
    :correct(which, grams) =>
      @set_weight(which, Weight { ..@weight(which), grams, at: @now, is_corrected: true })
    :protest(which, _) => @set_protest(which, Protest { by, at: @now })
    :reply(which) => if @open_protest(which) is some(protest) {
      @set_protest(which, Protest { ..protest, has_reply: true })
    }
    :rule(which, shown, new_grams) => {
      @end_protest(which, :ruled(by))
      @set_weight(which, Weight { ..@weight(which), grams: new_grams else shown })
    }
    :set_role(person, role) => @people[person].role = role
    :set_disabled(person, is_disabled) => @people[person].is_disabled = is_disabled
    :rename(name) => {
      @people[by].name = name
      for season in 1..=@seasons.size {
        if @is_open(season) or not @took_part(season, by) { @seasons[season - 1].names[by] = name }
      }
    }
  }
}

pub fn Model.pass(edit self, minutes: Int) {
  @now += minutes
  for which in @latest_attempts() {
    if @open_protest(which) is some(protest) and @now - protest.at >= 72 * 60 {
      @end_protest(which, :lapsed)
    }
  }
}

fn Model.end_protest(edit self, which: Which, ending: Ending) {
  if @open_protest(which) is some(protest) { @set_protest(which, Protest { ..protest, ending }) }
}

fn Model.set_protest(edit self, which: Which, protest: Protest) {
  @set_weight(which, Weight { ..@weight(which), protest })
}

fn Model.weight(self, which: Which) -> Weight {
  @standing_weight(which) else panic("it's been weighed")
}

fn Model.set_weight(edit self, which: Which, weight: Weight) {
  edit tries = @seasons[which.season - 1].tries
  latest = tries.find_last_where(it => it.grower == which.grower) else panic("they've declared")
  tries[latest].weight = weight
}

pub fn Model.is_competing(self, person: Int) -> Bool {
  @is_open(@seasons.size) and @season(@seasons.size).entrants.has(person)
}

pub fn Model.may_declare(self, season: Int, grower: Int) -> Bool {
  weights = @weights(season, grower)
  @is_open(season)
    and @season(season).entrants.has(grower)
    and weights.size < 3
    and not weights.has(none)
}

pub fn Model.awaits_weight(self, which: Which) -> Bool {
  weights = @weights(which.season, which.grower)
  @is_open(which.season) and 1 <= which.number <= weights.size and weights[which.number - 1] is none
}

// Returns the weight if its steward could still correct it.
fn Model.correctable(self, which: Which) -> Weight? {
  weight = try @standing_weight(which)
  if weight.protest?.ending is some(:ruled(_)) { return none }
  if not @is_open(which.season) or weight.is_corrected or @now - weight.at >= 60 {
    none
  } else {
    weight
  }
}

// This is none unless it's the grower's latest attempt, and has been weighed.
fn Model.standing_weight(self, which: Which) -> Weight? {
  weights = @weights(which.season, which.grower)
  if weights.is_empty() or which.number != weights.size { return none }
  copy weights[which.number - 1]
}

pub fn Model.is_protestable(self, which: Which) -> Bool {
  @standing_weight(which) is some(weight) and weight.protest is none and @now - weight.at < 24 * 60
}

pub fn Model.open_protest(self, which: Which) -> Protest? {
  protest = try copy @standing_weight(which)?.protest
  if protest.ending is none { protest } else { none }
}

pub fn Model.rival_protests(self, season: Int, person: Int) -> Int {
  @season(season).tries.count(it => it.grower != person and it.weight?.protest?.by == person)
}

pub fn Model.has_ruled(self, season: Int, person: Int) -> Bool {
  @season(season).tries.any(it => it.weight?.protest?.ending == Ending.ruled(person))
}

fn Model.took_part(self, season: Int, person: Int) -> Bool {
  @season(season).entrants.has(person)
    or @season(season).tries.any(it => it.weight?.steward == person)
    or @has_ruled(season, person)
}

// ## What's shown

// A season that doesn't exist is as good as a closed and empty one.
pub fn Model.season(self, number: Int) -> Season {
  copy (@seasons.get(number - 1) else Season { closes_at: 0 })
}

pub fn Model.is_open(self, season: Int) -> Bool { @now < @season(season).closes_at }

pub fn Model.weights(self, season: Int, grower: Int) -> List<Weight?> {
  @season(season).tries.filter(it => it.grower == grower).map(it => it.weight)
}

pub fn Model.latest(self, season: Int, grower: Int) -> Which {
  Which { season, grower, number: @weights(season, grower).size }
}

// Each entrant's, in every season.
pub fn Model.latest_attempts(self) -> List<Which> {
  var found = List<Which>()
  for season in 1..=@seasons.size {
    for grower in @season(season).entrants { found.push(@latest(season, grower)) }
  }

  found
}

pub fn Model.figure(self, season: Int, grower: Int) -> Int {
  var grams = 0
  for weight in @weights(season, grower) { grams = weight?.grams else 0 }
  grams
}

pub fn Model.rivals(self, season: Int, grower: Int) -> List<Int> {
  @season(season).entrants.filter(other => other != grower)
}

pub fn Model.screen(self, season: Int, grower: Int) -> Screen {
  Screen {
    season,
    closes_at: @season(season).closes_at,
    next_number: @weights(season, grower).size + 1,
    grams: @figure(season, grower),
    best_rival: @rivals(season, grower).map(rival => @figure(season, rival)).max() else 0,
  }
}

pub fn Model.place(self, season: Int, grower: Int) -> Int? {
  own = @figure(season, grower)
  if own == 0 { return none }
  1 + @rivals(season, grower).count(rival => @figure(season, rival) > own)
}

// Returns what a grower's card reads, once the results are final.
pub fn Model.prize(self, season: Int, grower: Int) -> Text? {
  own = @figure(season, grower)
  is_tied = @rivals(season, grower).any(rival => @figure(season, rival) == own)
  titles: List<Text> = [
    if is_tied { "Joint winner" } else { "Winner" },
    "Second prize",
    "Third prize",
  ]
  copy titles.get(try @place(season, grower) - 1)
}

pub fn Model.is_stuck(self, season: Int, grower: Int) -> Bool {
  not @may_declare(season, grower) and not @awaits_weight(@latest(season, grower))
}

pub fn Model.could_pass(self, season: Int, grower: Int) -> Bool {
  not @is_stuck(season, grower)
    and @rivals(season, grower)
      .any(rival => @place(season, rival) == 1 and @figure(season, rival) < 20_000)
}

// Plays out the grower's luckiest future, in which each figure that can move does so in their
// favor.
pub fn Model.could_win(self, season: Int, grower: Int) -> Bool {
  own = @figure_after(season, grower, 20_000)
  own > 0 and @rivals(season, grower).all(rival => @figure_after(season, rival, 0) <= own)
}

fn Model.figure_after(self, season: Int, grower: Int, wished: Int) -> Int {
  if @can_move(season, grower) { wished } else { @figure(season, grower) }
}

pub fn Model.can_move(self, season: Int, grower: Int) -> Bool {
  latest = @latest(season, grower)
  not @is_stuck(season, grower)
    or @correctable(latest) is not none
    or @is_protestable(latest)
    or @open_protest(latest) is not none
}
