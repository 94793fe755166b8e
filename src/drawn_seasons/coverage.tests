// Notes which kinds of thing the drawn seasons have reached.
import ../board { Row }
import ./comparing { ShownSeason }
import ./model { Action, Model, Screen }

// Each of these has to be both accepted and refused.
const action_names = [
  "open", "move_closing", "enter", "declare", "weigh", "correct", "set_role", "set_disabled",
  "rename", "protest", "reply", "rule",
]

// Each of these has to be reached too. The first nine are tried, and the rest are shown.
type Case =
  | declaration_when_only_closing_has_moved
  | entry_by_an_organizer
  | entry_by_someone_who_ruled
  | promotion_of_an_entrant
  | correction_under_protest
  | protest_of_another_figure
  | third_protest_of_a_rival
  | ruling_after_closing
  | ruling_by_an_entrant
  | later_season
  | provisional_results
  | joint_leaders
  | winners_name_taken_by_another
  | several_prize_cards
  | cannot_win
  | stuck_but_correctable
  | unweighed_at_closing
  | open_protest
  | ruled_protest
  | protest_ended_by_declaring
  | lapsed_protest

pub type Coverage { answers: Set<Text> = Set(), cases: Set<Case> = Set() }

pub fn Coverage.new() -> Coverage { Coverage {} }

pub fn Coverage.missed(self) -> List<Text> {
  answers = action_names.flat_map(name => [answer_text(name, true), answer_text(name, false)])
  answers.filter(it => not @answers.has(it))
    + Case.all.filter(it => not @cases.has(it)).map(it => Text(it.name))
}

fn answer_text(action_name: Str, is_allowed: Bool) -> Text {
  "{action_name} {if is_allowed { "accepted" } else { "refused" }}"
}

// ## What's tried

// Call this before the action is taken.
pub fn Coverage.note_action(edit self, model: Model, by: Int, action: Action) {
  @answers.add(answer_text(action.name, model.allows(by, action)))
  if case_of(model, by, action) is some(case) { @cases.add(case) }
}

fn case_of(model: Model, by: Int, action: Action) -> Case? {
  if model.people[by].is_disabled { return none }
  (is_allowed, is_organizer) = (model.allows(by, action), model.people[by].role is :organizer)
  match action {
    :declare(screen) if has_only_closing_moved(model, by, screen) =>
      :declaration_when_only_closing_has_moved
    :enter(season) if model.is_open(season) and is_organizer => :entry_by_an_organizer
    :enter(season) if model.is_open(season) and model.has_ruled(season, by) =>
      :entry_by_someone_who_ruled
    :set_role(person, :organizer) if is_organizer and model.is_competing(person) =>
      :promotion_of_an_entrant
    :correct(which, _) if is_allowed and model.open_protest(which) is not none =>
      :correction_under_protest
    :protest(which, _)
      if not is_allowed
        and model.allows(by, :protest(which, model.figure(which.season, which.grower))) =>
          :protest_of_another_figure
    :protest(which, _)
      if not is_allowed
        and model.is_protestable(which)
        and model.rival_protests(which.season, by) == 2 => :third_protest_of_a_rival
    :rule(which, _, some(_)) if is_allowed and not model.is_open(which.season) =>
      :ruling_after_closing
    :rule(which, _, _)
      if is_organizer
        and model.open_protest(which) is not none
        and model.season(which.season).entrants.has(by) => :ruling_by_an_entrant
    else => none
  }
}

fn has_only_closing_moved(model: Model, grower: Int, screen: Screen) -> Bool {
  current = model.screen(screen.season, grower)
  model.may_declare(screen.season, grower)
    and screen != current
    and current == Screen { ..screen, closes_at: current.closes_at }
}

// ## What's shown

pub fn Coverage.note_season(edit self, model: Model, shown: ShownSeason) {
  listing = shown.listing
  if listing.number > 1 and listing.is_closing_fixed { @cases.add(:later_season) }
  if listing.is_provisional { @cases.add(:provisional_results) }
  if listing.leaders.size > 1 { @cases.add(:joint_leaders) }
  if shown.results is :final([_, _, ..]) { @cases.add(:several_prize_cards) }

  others = model.everyone().filter(it => model.place(listing.number, it) != 1)
  if others.any(it => listing.leaders.has(model.people[it].name)) {
    @cases.add(:winners_name_taken_by_another)
  }

  for row in shown.board.rows { @note_row(row, listing.is_open) }
}

fn Coverage.note_row(edit self, row: Row, is_open: Bool) {
  if row.standing.is_out and is_open { @cases.add(:cannot_win) }
  if row.standing.is_stuck and row.standing.is_correctable { @cases.add(:stuck_but_correctable) }
  if row.is_waiting and not is_open { @cases.add(:unweighed_at_closing) }
  for attempt in row.attempts {
    protest = attempt.protest else continue
    @cases.add(match protest.outcome {
      :open => :open_protest
      :ruled(_) => :ruled_protest
      :declared(_) => :protest_ended_by_declaring
      :lapsed => :lapsed_protest
    })
  }
}
