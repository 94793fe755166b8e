// An attempt as it's saved. It only grows: a declaration, then a weighing, and perhaps a
// correction.
import ../share/contest { Grams }

// The season's number, the grower's id, and which of their attempts it is, counting from 1.
pub type AttemptKey = (Int, Text, Int)

// This may be blank.
pub type Variety = Text where it.char_count() <= 40, "Keep the variety to 40 characters."

pub data Declaration { variety: Variety, at: Moment }
pub data Weighing { grams: Grams, steward_id: Text, at: Moment }

// It's made by the weighing's steward, and the figure that they first entered stays on record.
pub data Correction { grams: Grams, at: Moment }

pub data Attempt {
  declaration: Declaration,
  weighing: Weighing? = none,
  correction: Correction? = none,
}

// Returns the official weight, or none if it hasn't been weighed.
pub fn Attempt.grams(self) -> Grams? {
  weighing = try @weighing
  @correction?.grams else weighing.grams
}
