// Who may do what. The mutations ask here, and don't test the caller themselves. Everyone who is
// signed in may read the whole contest.
import calls
import server/backend { Tx }
import ../share/contest { correction_window, grams_text, max_rival_protests }
import ./account
import ./attempt { Attempt, AttemptId }
import ./ledger
import ./roles { Role }
import ./scorecard { Scorecard, field_of, is_unsettled, scorecard_of }
import ./state { Season, State }

pub fn may_weigh(rank: Int) -> Bool { rank >= Role.steward.rank() }
pub fn may_organize(rank: Int) -> Bool { rank >= Role.organizer.rank() }

pub fn check_organizer(tx: Tx) {
  if not may_organize(tx.role) { fail calls.forbidden("Only an organizer can do that.") }
}

pub fn check_steward(rank: Int) {
  if not may_weigh(rank) { fail calls.forbidden("Only a steward can enter a weight.") }
}

pub fn season(db: State, number: Int) -> Season {
  db.seasons.get(number) else fail calls.not_found("There's no such season.")
}

// Returns the season if it can still be changed.
pub fn open_season(db: State, number: Int, now: Moment) -> Season {
  found = season(db, number)
  if not found.is_open(now) {
    results = if is_unsettled(field_of(db, number), now) { "provisional" } else { "final" }
    fail calls.invalid("{found.name} has closed, and its results are {results}.")
  }

  found
}

// ## Organizers don't compete

// Returns why this person can't enter the season, or none if they can. Their page asks too.
pub fn entry_refusal(db: State, season_number: Int, user_id: Str, rank: Int) -> Str? {
  if may_organize(rank) {
    return "Organizers can't enter, since they could disable a rival or demote the stewards."
  }

  if db.has_ruled(season_number, user_id) {
    return "You ruled on a protest in this season, so you can't enter it."
  }

  none
}

// `tx.role` dates from when the request began, so it would miss a change of role since then.
fn current_rank(tx: Tx) -> Int { tx.members.get(tx.user_id)?.role else tx.role }

pub fn check_may_enter(db: State, tx: Tx, season_number: Int) {
  if entry_refusal(db, season_number, tx.user_id, current_rank(tx)) is some(reason) {
    fail calls.forbidden(reason)
  }
}

pub fn check_may_have_role(db: State, user_id: Str, role: Role, now: Moment) {
  claim fails
    == (role is :organizer and any number: Int {
      ledger.is_open(db, number, now) and ledger.has_entered(db, number, user_id)
    })

  if not may_organize(role.rank()) { return }
  for (number, saved) in db.seasons.all().to_list() {
    if saved.is_open(now) and db.entries.has((number, user_id)) {
      name = account.name_of(db, user_id)
      fail calls.invalid(
        "{name} has entered {saved.name}, and can't be made an organizer until it closes."
      )
    }
  }
}

// ## Declaring

// Returns why a grower with this card can't declare, or none if they can. The board asks this too,
// so the page offers only what the server would allow.
pub fn declaration_refusal(card: Scorecard) -> Str? {
  if card.attempts_left() == 0 { return "You've used all three attempts. There's no fourth." }
  if card.is_waiting() {
    return "Your last attempt has to be weighed before you declare another."
  }

  none
}

// Returns the number of the attempt that the caller may declare now.
pub fn next_attempt(db: State, tx: Tx, season_number: Int) -> Int {
  spec card = scorecard_of(db, season_number, tx.user_id)

  // The rules would all hold if every declaration were refused, so this says when one is allowed.
  claim succeeds
    == (db.seasons.get(season_number)?.is_open(tx.now) == true
      and db.entries.has((season_number, tx.user_id))
      and card.attempts.size < 3
      and not card.is_waiting())
  claim if succeeds { result == card.attempts.size + 1 }

  _ = open_season(db, season_number, tx.now)
  if not db.entries.has((season_number, tx.user_id)) {
    fail calls.invalid("Enter the season before you declare an attempt.")
  }

  own_card = scorecard_of(db, season_number, tx.user_id)
  if declaration_refusal(own_card) is some(reason) { fail calls.invalid(reason) }
  own_card.attempts.size + 1
}

// ## Weighing
// The steward's desk asks for these refusals too, so it offers only what the server would allow.

pub fn weighing_refusal(db: State, steward_id: Str, id: AttemptId, saved: Attempt) -> Text? {
  if id.grower_id == steward_id { return "Another steward has to weigh yours." }
  weighing = try saved.weighing
  weight = grams_text(saved.stewards_grams() else weighing.grams)
  "{account.name_of(db, weighing.steward_id)} has already entered {weight} for that attempt."
}

const ruled_on = "An organizer has ruled on that weight, and that's the last word."
const given_up = "The grower has declared again, so that weight no longer counts."

pub fn correction_refusal(
  db: State,
  steward_id: Str,
  id: AttemptId,
  saved: Attempt,
  now: Moment,
) -> Str? {
  weighing = saved.weighing else return "That attempt hasn't been weighed yet."
  if weighing.steward_id != steward_id or id.grower_id == steward_id {
    return "Only the steward who entered a weight can correct it."
  }

  if saved.protest?.ruling is not none { return ruled_on }
  if saved.correction is not none { return "That weight has already been corrected once." }
  if now >= weighing.at + correction_window {
    return "A weight can only be corrected within an hour."
  }

  if db.is_given_up(id) { return given_up }
  none
}

pub fn attempt_to_weigh(db: State, tx: Tx, id: AttemptId) -> Attempt {
  saved = attempt_for_steward(db, tx, id)
  if weighing_refusal(db, tx.user_id, id, saved) is some(reason) { fail calls.forbidden(reason) }
  saved
}

pub fn attempt_to_correct(db: State, tx: Tx, id: AttemptId) -> Attempt {
  saved = attempt_for_steward(db, tx, id)
  if correction_refusal(db, tx.user_id, id, saved, tx.now) is some(reason) {
    fail calls.forbidden(reason)
  }

  saved
}

fn attempt_for_steward(db: State, tx: Tx, id: AttemptId) -> Attempt {
  check_steward(tx.role)
  _ = open_season(db, id.season, tx.now)
  declared(db, id)
}

pub fn declared(db: State, id: AttemptId) -> Attempt {
  db.attempts.get(id.key()) else fail calls.not_found("That attempt hasn't been declared.")
}

// ## Protests
// Closing has no part in these.

pub fn rival_protests_left(db: State, season_number: Int, user_id: Str) -> Int {
  max_rival_protests - db.attempts.count_by(it => it.protested_by_rival, (season_number, user_id))
}

pub fn protest_refusal(
  db: State,
  user_id: Str,
  id: AttemptId,
  saved: Attempt,
  now: Moment,
) -> Str? {
  if not db.entries.has((id.season, user_id)) {
    return "Only an entrant of that season can protest."
  }

  weighing = saved.weighing else return "That attempt hasn't been weighed."
  if db.is_given_up(id) { return given_up }
  if saved.protest is not none { return "That weight has already been protested once." }
  if not weighing.allows_protest { return "That weight was entered before there were protests." }
  if saved.protestable_until(now) is none {
    return "A weight can only be protested within 24 hours."
  }

  if id.grower_id != user_id and rival_protests_left(db, id.season, user_id) <= 0 {
    return "You've already protested two rivals' weights this season."
  }

  none
}

pub fn attempt_to_protest(db: State, tx: Tx, id: AttemptId) -> Attempt {
  saved = declared(db, id)
  if protest_refusal(db, tx.user_id, id, saved, tx.now) is some(reason) {
    fail calls.forbidden(reason)
  }

  saved
}

// Returns why the attempt has no open protest, or none if it has one.
pub fn why_not_open(db: State, id: AttemptId, saved: Attempt, now: Moment) -> Str? {
  if saved.protest is none { return "That weight hasn't been protested." }
  if saved.protest?.ruling is not none { return ruled_on }
  if db.is_given_up(id) { return given_up }
  if not saved.is_under_protest(now) { return "That protest has lapsed." }
  none
}

pub fn reply_refusal(db: State, user_id: Str, id: AttemptId, saved: Attempt, now: Moment) -> Str? {
  if id.grower_id != user_id { return "Only the grower can reply." }
  if saved.protest?.protester_id == user_id { return "You can't reply to your own protest." }
  if saved.protest?.reply is not none { return "You've already replied." }
  why_not_open(db, id, saved, now)
}

pub fn attempt_to_reply_for(db: State, tx: Tx, id: AttemptId) -> Attempt {
  saved = declared(db, id)
  if reply_refusal(db, tx.user_id, id, saved, tx.now) is some(reason) {
    fail calls.forbidden(reason)
  }

  saved
}

// ## Rulings

const only_organizers_rule = "Only an organizer can rule on a protest."

pub fn check_may_list_protests(rank: Int) {
  if not may_organize(rank) { fail calls.forbidden(only_organizers_rule) }
}

// Returns why this person can't rule in the season, or none if they can.
pub fn ruling_refusal(db: State, season_number: Int, user_id: Str, rank: Int) -> Str? {
  if not may_organize(rank) { return only_organizers_rule }
  if db.entries.has((season_number, user_id)) {
    return "You entered that season, so another organizer has to rule."
  }

  none
}

pub fn attempt_to_rule_on(db: State, tx: Tx, id: AttemptId) -> Attempt {
  if ruling_refusal(db, id.season, tx.user_id, current_rank(tx)) is some(reason) {
    fail calls.forbidden(reason)
  }

  saved = declared(db, id)
  if why_not_open(db, id, saved, tx.now) is some(reason) { fail calls.forbidden(reason) }
  saved
}
