// Puts a grower's position into words.
import ../../share/contest { grams_text }
import ../../share/phase { Phase }
import ../../share/ranking { grams_to_lead, ordinal }
import ../../src/board { Row }
import ../../src/standing { Standing }

pub fn describe(own: Row, rivals: [Row], phase: Phase) -> Text {
  standing = own.standing
  if phase != :open { return result_text(own, phase) }
  if own.is_waiting {
    return "Attempt {own.attempts.size} is declared. Pick it and get it to a steward before closing, or it counts as zero."
  }

  position = if standing.is_leading {
    lead_text(standing, rivals)
  } else {
    chase_text(standing, rivals)
  }

  if not standing.is_stuck { return position }
  if is_disputable(standing) { return "You have no attempts left. {position}" }
  "You're stuck with this figure. {position}"
}

fn is_disputable(standing: Standing) -> Bool {
  standing.is_protestable or standing.is_under_protest
}

// Returns what could still change one of these figures without a gamble, or none if nothing could.
fn remedy_for(figures: [Standing]) -> Str? {
  match (figures.any(it => it.is_correctable), figures.any(it => is_disputable(it))) {
    (true, true) => "a correction or a protest changes a weight"
    (true, false) => "a steward corrects a weight"
    (false, true) => "a protest changes a weight"
    (false, false) => none
  }
}

// Whether a ruling set their figure, which may then not be the one that they had at closing.
pub fn is_ruled_figure(row: Row) -> Bool {
  row.attempts.last()?.protest?.outcome is some(:ruled(ruling)) and ruling.new_grams is not none
}

fn result_text(own: Row, phase: Phase) -> Text {
  if own.is_waiting {
    return "Your last attempt wasn't weighed by closing, so it counted as zero."
  }

  if phase is :provisional and (own.standing.grams > 0 or not own.standing.is_out) {
    return "The results are provisional. {provisional_text(own.standing)}"
  }

  place = own.standing.place else {
    return if is_ruled_figure(own) {
      "A ruling left you with no weight."
    } else {
      "You had no weight at closing."
    }
  }

  if place > 1 { return "You finished {ordinal(place)}." }
  if own.standing.grams == own.standing.best_rival { "You shared the win!" } else { "You won!" }
}

fn provisional_text(standing: Standing) -> Text {
  if standing.is_leading {
    return "{margin_text(standing)}, but a protest could still change a weight."
  }

  if standing.is_out {
    return "Someone ahead of you has a final figure, so you can't win."
  }

  "You can only win if a protest changes a weight."
}

fn margin_text(leader: Standing) -> Text {
  margin = leader.grams - leader.best_rival
  if margin == 0 { "You share the lead" } else { "You lead by {grams_text(margin)}" }
}

fn lead_text(standing: Standing, rivals: [Row]) -> Text {
  lead = margin_text(standing)
  threats = rivals.count(rival => rival.standing.could_pass)
  if threats > 0 {
    return "{lead}, and {threats.with_noun("rival", "rivals")} could still pass you."
  }

  safe = "{lead}, and nobody who has entered so far can pass you"
  var at_stake = rivals.map(rival => rival.standing)

  // A fall in their own figure matters only if there's someone to fall behind.
  if at_stake.any(rival => rival.grams > 0 or not rival.is_stuck) { at_stake.push(standing) }
  if remedy_for(at_stake) is some(remedy) { "{safe} unless {remedy}." } else { "{safe}." }
}

fn chase_text(standing: Standing, rivals: [Row]) -> Text {
  if standing.is_out and standing.grams == 0 { return "A zero can't win." }
  if standing.is_out {
    return "So is someone ahead of you, which means that you can't win."
  }

  if standing.is_stuck {
    var at_stake =
      rivals.map(it => it.standing).filter(it => it.is_stuck and it.grams > standing.grams)
    if not at_stake.is_empty() or standing.grams == 0 {
      at_stake.push(standing)
      return "You can only win if {remedy_for(at_stake) else panic("they'd be marked Can't win")}."
    }

    return "You can still win if everyone ahead gambles and comes in lighter."
  }

  if standing.best_rival == 0 { return "Nobody has a weight, so any tomato would lead." }
  match grams_to_lead(standing.best_rival) {
    some(needed) => "It would take {grams_text(needed)} to lead."
    none => "It would take {grams_text(standing.best_rival)} to share the lead."
  }
}
