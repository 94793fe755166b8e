import ./attempt { Correction, Protest }
import ./helpers/scorecards { card }

// `card` has everything weighed at the epoch.
const just_in_time = Moment.epoch() + 1h - 1ms
const an_hour_on = Moment.epoch() + 1h

// Describes each grower, as in "2 stuck".
fn marks(field: [Scorecard], is_open: Bool = true, now: Moment = an_hour_on) -> List<Text> {
  List.filled_by(field.size, own => {
    standing = standing_of(field, summary_of(field), own, is_open, now)
    var words = if standing.place is some(place) { "{place}" } else { "-" }
    if standing.is_leading { words.add(" leading") }
    if standing.is_stuck { words.add(" stuck") }
    if standing.could_pass { words.add(" could pass") }
    if standing.is_out { words.add(" out") }
    words
  })
}

test "a stuck grower isn't out while everyone ahead could still gamble" {
  field = [card([1_500]), card([2_000, 800, 1_200]), card([1, 2, 900]), card([1, 1_900, none])]
  expect marks(field) == ["1 leading", "2 stuck", "3 stuck out", "- could pass"]
}

test "a stuck grower isn't out while their weight or the leader's could be corrected" {
  var field = [card([1, 2, 9_000]), card([1, 2, 1_200])]
  expect marks(field, now: just_in_time) == ["1 leading stuck", "2 stuck"]
  expect marks(field, now: an_hour_on) == ["1 leading stuck", "2 stuck out"]
  expect marks(field, is_open: false, now: just_in_time) == ["1 leading stuck", "2 stuck out"]

  first = each(0, 1)
  field[first].attempts[2].correction = Correction { grams: 2_001 - first, at: Moment.epoch() }
  expect marks(field, now: just_in_time) == ["1 leading stuck", "2 stuck"]
  field[1 - first].attempts[2].correction = Correction { grams: 2_000 + first, at: Moment.epoch() }
  expect marks(field, now: just_in_time) == ["1 leading stuck", "2 stuck out"]
}

test "a stuck grower isn't out until the very moment that a protest is too late, or lapses" {
  (disputed, is_open) = (each(0, 1), each(true, false))
  (final, pending): (List<Text>, List<Text>) =
    (["1 leading stuck", "2 stuck out"], ["1 leading stuck", "2 stuck"])
  var field = [card([1, 2, 1_500]), card([1, 2, 1_200])]
  if edit field[disputed].attempts[2].weighing is some(weighing) { weighing.allows_protest = true }
  deadline = Moment.epoch() + 24h
  expect marks(field, is_open, deadline - 1ms) == pending
    and marks(field, is_open, deadline) == final

  field[disputed].attempts[2].protest = Protest {
    protester_id: "ann",
    grams: 1,
    reason: "No",
    at: an_hour_on,
  }

  lapse = an_hour_on + 72h
  expect marks(field, is_open, lapse - 1ms) == pending and marks(field, is_open, lapse) == final
}

test "at closing everyone is stuck, and an unweighed attempt has no place" {
  field = [card([1_500, none]), card([700]), card([])]
  expect marks(field, is_open: false) == ["- stuck out", "1 leading stuck", "- stuck out"]
}

test "joint leaders share first place, and either could pass the other" {
  field = [card([900]), card([1, 2, 900]), card([899])]
  expect marks(field) == ["1 leading could pass", "1 leading stuck", "3 could pass"]
}

test "nobody leads, or has anyone to pass, until there's a weight above zero" {
  expect marks([card([]), card([none]), card([0])]) == ["-", "-", "-"]
  expect marks([card([0])], is_open: false) == ["- stuck out"]
}

test "a zero that can't change is out, even with nobody ahead" {
  field = [card([900, 800, 0]), card([])]
  expect marks(field, now: just_in_time) == ["- stuck", "-"]
  expect marks(field, now: an_hour_on) == ["- stuck out", "-"]
}

fn best_rival_of(field: [Scorecard], own: Size) -> Grams {
  standing_of(field, summary_of(field), own, true, an_hour_on).best_rival
}

test "the leader's weight to beat is the runner-up's" {
  field = [card([800]), card([1_500]), card([2_000, 1_100])]
  expect best_rival_of(field, 1) == 1_100
  expect best_rival_of(field, 0) == 1_500
  expect best_rival_of([card([800])], 0) == 0
}
