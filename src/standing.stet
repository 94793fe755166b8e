// Where a grower stands against the rest of the field, and what can still happen to them.
import ../share/contest { Grams, max_grams }
import ../share/ranking
import ./ledger
import ./scorecard { Scorecard }
import ./state { State }

pub data Standing {
  grams: Grams,
  place: Int?,
  best_rival: Grams,  // The heaviest figure that anyone else has, or 0.
  is_leading: Bool,   // Once the results are final, this means that they've won.
  is_stuck: Bool,
  could_pass: Bool,
  is_correctable: Bool,  // A steward could still change their figure, even if they're stuck.
  is_protestable: Bool,
  is_under_protest: Bool,
  is_out: Bool,  // No gamble, correction or ruling could make them a winner.
}

// What each standing needs to know of the whole field. With this, the field is only searched for a
// grower who has a weight, so accounts that no steward has weighed cost little.
pub data Summary { figures: List<Int>, heaviest: Grams }

pub spec fn Summary.is_true_of(self, field: [Scorecard]) -> Bool {
  @figures == field.map(card => Int(card.figure()))
    and every card in field { card.figure() <= @heaviest }
    and (@heaviest == 0 or any card in field { card.figure() == @heaviest })
}

pub fn summary_of(field: [Scorecard]) -> Summary {
  claim result.is_true_of(field)

  Summary {
    figures: field.map(card => Int(card.figure())),
    heaviest: field.map(card => card.figure()).max() else 0,
  }
}

// Returns the standing of the grower whose card is `field[own]`.
pub fn standing_of(
  field: [Scorecard],
  summary: Summary,
  own: Size,
  is_open: Bool,
  now: Moment,
) -> Standing {
  require own < field.size
  proved require summary.is_true_of(field)
  spec mine = field[own].figure()
  spec can_weigh_again = is_open and field[own].has_more_to_weigh()

  claim result.grams == mine
  claim result.place
    == if mine > 0 { some(1 + field.count(card => card.figure() > mine)) } else { none }
  claim result.is_leading == (mine > 0 and every card in field { card.figure() <= mine })
  claim result.is_stuck == not can_weigh_again
  claim result.could_pass
    == (can_weigh_again
      and result.best_rival < 20_000
      and any i in 0..field.size { i != own and field[i].figure() >= max(mine, 1) })

  // Nobody is invited to gamble when no weight would pass their rivals.
  claim if result.could_pass {
    any wished: Grams {
      every i in 0..field.size { i == own or field[i].figure() < wished }
    }
  }

  claim result.is_correctable == (is_open and field[own].is_correctable(now))
  claim result.is_protestable == field[own].is_protestable(now)
  claim result.is_under_protest == field[own].is_under_protest(now)

  // A grower is out just when their figure can't change, and is either zero or lighter than another
  // that can't change.
  claim result.is_out
    == (not can_change(field[own], is_open, now)
      and (mine == 0
        or any card in field { card.figure() > mine and not can_change(card, is_open, now) }))

  // No rival is heavier than the best rival, and unless that's zero, some rival has that weight.
  claim every i in 0..field.size { i == own or field[i].figure() <= result.best_rival }
  claim result.best_rival == 0
    or any i in 0..field.size { i != own and field[i].figure() == result.best_rival }

  // Nobody who has to live with their figure is given false hope.
  claim if not is_open
      or (field[own].attempts.size == 3 and field[own].attempts[2].grams() is not none) {
    result.is_stuck and not result.could_pass
  }

  grams = field[own].figure()
  is_leading = grams > 0 and grams == summary.heaviest
  best_rival = if is_leading { heaviest_rival(field, own) } else { summary.heaviest }
  is_stuck = is_stuck_with(field[own], is_open)
  Standing {
    grams,
    place: ranking.place_among(summary.figures, grams),
    best_rival,
    is_leading,
    is_stuck,
    could_pass: not is_stuck and 0 < best_rival < max_grams and best_rival >= grams,
    is_correctable: is_open and field[own].is_correctable(now),
    is_protestable: field[own].is_protestable(now),
    is_under_protest: field[own].is_under_protest(now),
    is_out: is_final(field[own], is_open, now)
      and (grams == 0 or field.any(card => card.figure() > grams and is_final(card, is_open, now))),
  }
}

spec fn can_change(card: Scorecard, is_open: Bool, now: Moment) -> Bool {
  (is_open and (card.has_more_to_weigh() or card.is_correctable(now)))
    or card.is_protestable(now)
    or card.is_under_protest(now)
}

fn is_stuck_with(card: Scorecard, is_open: Bool) -> Bool {
  not is_open or not card.has_more_to_weigh()
}

fn is_final(card: Scorecard, is_open: Bool, now: Moment) -> Bool {
  is_stuck_with(card, is_open)
    and not (is_open and card.is_correctable(now))
    and not card.is_disputable(now)
}

fn heaviest_rival(field: [Scorecard], own: Size) -> Grams {
  claim every i in 0..field.size { i == own or field[i].figure() <= result }
  claim result == 0 or any i in 0..field.size { i != own and field[i].figure() == result }

  var heaviest: Grams = 0
  for i, card in field {
    if i != own { heaviest = max(heaviest, card.figure()) }
  }

  heaviest
}

// The weight that the page says it would take to lead is the least that would pass every rival. It
// gives none only if no weight would.
pub proof fn names_the_least_weight_that_leads(
  field: [Scorecard],
  summary: Summary,
  own: Size,
  now: Moment,
  grams: Grams,
) {
  require own < field.size and summary.is_true_of(field)

  claim if standing_of(field, summary, own, true, now) returns current {
    leads_alone = grams > 0 and every i in 0..field.size { i == own or field[i].figure() < grams }
    leads_alone == (ranking.grams_to_lead(current.best_rival) is some(needed) and grams >= needed)
  }
}

// ## Against the saved rows

pub spec fn Standing.is_true_of(self, db: State, season: Int, id: Text, now: Moment) -> Bool {
  @grams == ledger.figure(db, season, id)
    and ledger.is_best_rival(db, season, id, @best_rival)
    and @is_leading == ledger.leads(db, season, id)
    and @is_stuck == ledger.is_stuck(db, season, id, now)
    and @could_pass == ledger.could_pass(db, season, id, now)
    and @is_correctable == ledger.is_correctable(db, season, id, now)
    and @is_protestable == ledger.is_protestable(db, season, id, now)
    and @is_under_protest == ledger.is_under_protest(db, season, id, now)
    and @is_out == ledger.cannot_win(db, season, id, now)
}

// Whether these are the season's entrants, once each, and their cards in the same order.
pub spec fn is_whole_field(db: State, season: Int, ids: [Text], field: [Scorecard]) -> Bool {
  ids.size == field.size
    and every id: Text { ids.has(id) == ledger.has_entered(db, season, id) }
    and every i in 0..ids.size {
      every j in 0..i { ids[i] != ids[j] }
    }
    and every i in 0..ids.size { field[i].is_true_of(db, season, ids[i]) }
}

pub proof fn standing_is_true(
  db: State,
  season: Int,
  now: Moment,
  ids: [Text],
  field: [Scorecard],
  summary: Summary,
  own: Size,
  is_open: Bool,
) {
  require is_whole_field(db, season, ids, field) and summary.is_true_of(field) and own < ids.size
  require is_open == ledger.is_open(db, season, now)

  claim if standing_of(field, summary, own, is_open, now) returns current {
    current.is_true_of(db, season, ids[own], now)
  }

  prove every i in 0..ids.size { ledger.has_entered(db, season, ids[i]) }
  prove every i in 0..ids.size {
    can_change(field[i], is_open, now) == not ledger.is_final(db, season, ids[i], now)
  }
}
