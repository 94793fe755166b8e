// Places, which the board shows and the page's "what if" works out too.
import ./contest { Grams }

// Returns the place that this figure would have among those. Equal figures share a place, and zero
// has none.
pub fn place_among(figures: [Int], grams: Int) -> Int? {
  claim (result is none) == (grams <= 0)
  claim if result is some(place) { place == 1 + figures.count(figure => figure > grams) }

  if grams > 0 { 1 + figures.count(figure => figure > grams) } else { none }
}

// Returns the least weight that would lead alone, or none if the best rival has the most there is.
pub fn grams_to_lead(best_rival: Grams) -> Grams? { Grams.of(best_rival + 1) }

pub fn ordinal(place: Int) -> Text {
  suffix = match (place % 100, place % 10) {
    (11..=13, _) => "th"
    (_, 1) => "st"
    (_, 2) => "nd"
    (_, 3) => "rd"
    else => "th"
  }

  "{place}{suffix}"
}

expect [1, 2, 3, 4, 11, 12, 13, 21, 111].map(ordinal).join(" ")
  == "1st 2nd 3rd 4th 11th 12th 13th 21st 111th"
