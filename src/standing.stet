// Where a grower stands against the rest of the field, and what can still happen to them.
import ../share/contest { Grams }
import ../share/ranking
import ./scorecard { Scorecard }

pub data Standing {
  grams: Grams,
  place: Int?,
  best_rival: Grams,  // The heaviest figure that anyone else has, or 0.
  is_leading: Bool,   // After closing, this means that they've won.
  is_stuck: Bool,
  could_pass: Bool,
  is_out: Bool,  // They're stuck behind someone who is stuck too, so no gamble can help them.
}

// Returns the standing of the grower whose card is `field[own]`.
pub fn standing_of(field: [Scorecard], own: Size, is_open: Bool) -> Standing {
  require own < field.size
  spec mine = field[own].figure()
  spec can_weigh_again = is_open and field[own].has_more_to_weigh()

  claim result.grams == mine
  claim result.place
    == if mine > 0 { some(1 + field.count(card => card.figure() > mine)) } else { none }
  claim result.is_leading == (mine > 0 and every card in field { card.figure() <= mine })
  claim result.is_stuck == not can_weigh_again
  claim result.could_pass
    == (can_weigh_again
      and any i in 0..field.size { i != own and field[i].figure() >= max(mine, 1) })

  // Nobody who is told that they're out can win: someone ahead has no weighing left to lose it by.
  claim if result.is_out {
    not can_weigh_again and any card in field {
      card.figure() > mine and not (is_open and card.has_more_to_weigh())
    }
  }

  // A grower who beats the weight to beat has beaten everyone.
  claim every i in 0..field.size { i == own or field[i].figure() <= result.best_rival }

  // Nobody who has to live with their figure is given false hope.
  claim if not is_open
      or (field[own].attempts.size == 3 and field[own].attempts[2].grams() is not none) {
    result.is_stuck and not result.could_pass
  }

  grams = field[own].figure()
  best_rival = heaviest_rival(field, own)
  is_stuck = is_stuck_with(field[own], is_open)
  Standing {
    grams,
    place: ranking.place_among(field.map(card => card.figure()), grams),
    best_rival,
    is_leading: grams > 0 and grams >= best_rival,
    is_stuck,
    could_pass: not is_stuck and best_rival > 0 and best_rival >= grams,
    is_out: is_stuck and field.any(card => card.figure() > grams and is_stuck_with(card, is_open)),
  }
}

fn is_stuck_with(card: Scorecard, is_open: Bool) -> Bool {
  not is_open or not card.has_more_to_weigh()
}

fn heaviest_rival(field: [Scorecard], own: Size) -> Grams {
  claim every i in 0..field.size { i == own or field[i].figure() <= result }
  claim result == 0 or any i in 0..field.size { i != own and field[i].figure() == result }

  var heaviest: Grams = 0
  for i, card in field {
    if i != own { heaviest = max(heaviest, card.figure()) }
  }

  heaviest
}
