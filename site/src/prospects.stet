// Puts a grower's position into words.
import ../../share/contest { grams_text }
import ../../share/ranking { grams_to_lead, ordinal }
import ../../src/board { Row }
import ../../src/standing { Standing }

pub fn describe(own: Row, rivals: [Row], is_open: Bool) -> Text {
  standing = own.standing
  if not is_open { return result_text(own) }
  if own.is_waiting {
    return "Attempt {own.attempts.size} is declared. Pick it and get it to a steward before closing, or it counts as zero."
  }

  position = if standing.is_leading {
    lead_text(standing, rivals)
  } else {
    chase_text(standing, rivals)
  }

  if standing.is_stuck { "You're stuck with this figure. {position}" } else { position }
}

fn result_text(own: Row) -> Text {
  if own.is_waiting {
    return "Your last attempt wasn't weighed by closing, so it counted as zero."
  }

  place = own.standing.place else return "You had no weight at closing."
  if place > 1 { return "You finished {ordinal(place)}." }
  if own.standing.grams == own.standing.best_rival { "You shared the win!" } else { "You won!" }
}

fn lead_text(standing: Standing, rivals: [Row]) -> Text {
  margin = standing.grams - standing.best_rival
  lead = if margin == 0 { "You share the lead" } else { "You lead by {grams_text(margin)}" }
  threats = rivals.count(rival => rival.standing.could_pass)
  if threats > 0 {
    return "{lead}, and {threats.with_noun("rival", "rivals")} could still pass you."
  }

  safe = "{lead}, and nobody who has entered so far can pass you"
  could_fall = standing.is_correctable
    and rivals.any(rival => rival.standing.grams > 0 or not rival.standing.is_stuck)
  could_be_overturned = could_fall or rivals.any(rival => rival.standing.is_correctable)
  if could_be_overturned { "{safe} unless a steward corrects a weight." } else { "{safe}." }
}

fn chase_text(standing: Standing, rivals: [Row]) -> Text {
  if standing.is_out and standing.grams == 0 { return "A zero can't win." }
  if standing.is_out {
    return "So is someone ahead of you, which means that you can't win."
  }

  if standing.is_stuck {
    is_blocked = rivals.any(it => it.standing.is_stuck and it.standing.grams > standing.grams)
    if is_blocked or standing.grams == 0 {
      return "You can only win if a steward corrects a weight."
    }

    return "You can still win if everyone ahead gambles and comes in lighter."
  }

  if standing.best_rival == 0 { return "Nobody has a weight, so any tomato would lead." }
  match grams_to_lead(standing.best_rival) {
    some(needed) => "It would take {grams_text(needed)} to lead."
    none => "It would take {grams_text(standing.best_rival)} to share the lead."
  }
}
