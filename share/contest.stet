// The contest's numbers, which the server and the page both use.

pub const max_attempts = 3

// This is over twice the world record, so it only stops slips of the finger.
pub const max_grams = 20_000

// Long enough to notice a typo, and too short to serve as a fourth weighing.
pub const correction_window = 1h

pub type Grams = Int where 0 <= it <= max_grams, "Enter whole grams, from 0 to 20,000."

pub fn grams_text(grams: Int) -> Text { "{grams.with_commas()} g" }

pub fn change_text(from_grams: Int, to_grams: Int) -> Text {
  direction = if to_grams > from_grams { "up" } else { "down" }
  "{direction} {grams_text((to_grams - from_grams).abs())}"
}

expect grams_text(1_284) == "1,284 g"
