import ./attempt { Correction }
import ./helpers/scorecards { card }

test "the latest attempt counts, even when it's lighter" {
  expect card([900, 1_200]).figure() == 1_200
  expect card([900, 1_200, 640]).figure() == 640
}

test "declaring gives up the standing weight" {
  expect card([1_200, none]).figure() == 0
  expect card([]).figure() == 0
}

test "a correction takes the place of the weight that was entered" {
  var slipped = card([9_000])
  slipped.attempts[0].correction = Correction { grams: 900, at: Moment.epoch() }
  expect slipped.figure() == 900
}

test "a third attempt has more to weigh until it's on the scale" {
  expect card([1, 2, none]).attempts_left() == 0 and card([1, 2, none]).has_more_to_weigh()
  expect not card([1, 2, 0]).has_more_to_weigh()
}
