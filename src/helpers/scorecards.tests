// For tests of the scoring that need no server.
import ../../share/contest { Grams }
import ../attempt { Attempt, Declaration, Weighing }
import ../scorecard { Scorecard }

// Makes a card from each attempt's weight, which is none for one that hasn't been weighed. They
// can't be protested, like those from before there were protests.
pub fn card(weights: [Grams?]) -> Scorecard {
  at = Moment.epoch()
  attempts = weights.map(weight => Attempt {
    declaration: Declaration { variety: "", at },
    weighing: weight.map(grams => Weighing { grams, steward_id: "sam", at }),
  })

  Scorecard { attempts }
}
