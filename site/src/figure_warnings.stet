// Tells a grower who is about to declare which of the figures at stake could still be corrected,
// or are under protest. This isn't part of their Stake, since a warning that comes or goes mustn't
// refuse a declaration.
import locale
import ../../share/contest { correction_window }
import ../../src/board { Row }
import ./weight { Weight }

pub view FigureWarnings(own: Row, rivals: List<Row>, closes_at: Moment) {
  if correctable_until(rivals, own.standing.best_rival, closes_at) is some(until) {
    <p class="alert warning of-figure">
      "Your best rival's "
      <Weight grams={own.standing.best_rival}/>
      " can still be corrected until {locale.moment_time(until)}."
    </p>
  }
  if rivals.any(
    it => it.standing.grams == own.standing.best_rival and it.standing.is_under_protest
  ) {
    <p class="alert warning of-figure">
      "Your best rival's "
      <Weight grams={own.standing.best_rival}/>
      " is under protest, and a ruling could change it."
    </p>
  }
  if own.standing.is_correctable {
    <p class="alert warning of-figure">
      "Declaring ends the chance to correct your "<Weight grams={own.standing.grams}/>"."
    </p>
  }
  if own.standing.is_under_protest {
    <p class="alert warning of-figure">
      "Declaring ends the protest of your "<Weight grams={own.standing.grams}/>", with no ruling."
    </p>
  }
}

// Returns when the last of the rivals who have this figure can no longer have it corrected. That's
// none if the figure is zero, or none of them can now.
fn correctable_until(rivals: [Row], grams: Int, closes_at: Moment) -> Moment? {
  // Whoever waits until then has outwaited every correction of that figure.
  claim every rival in rivals {
    if grams > 0 and end_of_hour(rival, grams) is some(end) {
      result is some(until) and until >= min(end, closes_at)
    }
  }

  // Nobody is told to wait any longer than that, or past closing.
  claim if result is some(until) {
    grams > 0 and any rival in rivals {
      end_of_hour(rival, grams) is some(end) and until == min(end, closes_at)
    }
  }

  if grams <= 0 { return none }
  unsettled = rivals.filter(it => it.standing.grams == grams and it.standing.is_correctable)
  last_entered = try unsettled.filter_map(it => it.attempts.last()?.weighing?.at).max()
  min(last_entered + correction_window, closes_at)
}

// This is none unless the rival has that figure, and it can still be corrected.
spec fn end_of_hour(rival: Row, grams: Int) -> Moment? {
  weighing = try rival.attempts.last()?.weighing
  if rival.standing.grams == grams and rival.standing.is_correctable {
    weighing.at + 1h
  } else {
    none
  }
}
