// An attempt as it's saved. It only grows: a declaration, then a weighing, and perhaps a
// correction and a protest, in either order.
import ../share/contest { Grams, Remark, protest_window, ruling_window }

// `number` says which of the grower's attempts in that season it is, counting from 1.
pub data AttemptId { season: Int, grower_id: Text, number: Int }

// The same three, as the table of attempts is keyed. That has to be a tuple, so that a season's
// rows can be walked and counted. Only code that reads or writes the table has a use for it.
pub type AttemptKey = (Int, Text, Int)

pub fn AttemptId.key(self) -> AttemptKey { (@season, @grower_id, @number) }

pub fn AttemptId.from_key(take key: AttemptKey) -> AttemptId {
  (season, grower_id, number) = take key
  AttemptId { season, grower_id, number }
}

// This may be blank.
pub type Variety = Text where it.char_count() <= 40, "Keep the variety to 40 characters."

pub data Declaration { variety: Variety, at: Moment }

pub data Weighing {
  grams: Grams,
  steward_id: Text,
  at: Moment,

  // A weighing from before there were protests is read with false, so nothing that's final reopens.
  allows_protest: Bool = false,
}

// It's made by the weighing's steward, and the figure that they first entered stays on record.
pub data Correction { grams: Grams, at: Moment }

// The grower's answer to a rival's protest.
pub data Reply { text: Remark, at: Moment }

// `new_grams` is none if the figure was left to stand.
pub data Ruling { new_grams: Grams?, organizer_id: Text, reason: Remark, at: Moment }

pub data Protest {
  protester_id: Text,
  grams: Grams,  // The figure as it was when it was protested.
  reason: Remark,
  at: Moment,
  reply: Reply? = none,
  ruling: Ruling? = none,
}

// Nothing is saved when a protest lapses, so the server needn't be running then.
pub fn Protest.lapses_at(self) -> Moment { @at + ruling_window }

pub data Attempt {
  declaration: Declaration,
  weighing: Weighing? = none,
  correction: Correction? = none,
  protest: Protest? = none,
}

// Returns the official weight, or none if it hasn't been weighed.
pub fn Attempt.grams(self) -> Grams? {
  entered = try @stewards_grams()
  @protest?.ruling?.new_grams else entered
}

// Returns the weight that its steward last gave, whatever was ruled.
pub fn Attempt.stewards_grams(self) -> Grams? {
  weighing = try @weighing
  @correction?.grams else weighing.grams
}

// Returns the figure that a protest disputes and a ruling judges, which is its steward's last.
pub fn Attempt.disputed_grams(self) -> Grams {
  @stewards_grams() else panic("only a weight can be protested")
}

// These two leave it to the caller to see that the attempt is its grower's latest.

// Returns the deadline if the weight can still be protested.
pub fn Attempt.protestable_until(self, now: Moment) -> Moment? {
  weighing = try @weighing
  deadline = (@correction?.at else weighing.at) + protest_window
  if weighing.allows_protest and @protest is none and now < deadline { deadline } else { none }
}

pub fn Attempt.is_under_protest(self, now: Moment) -> Bool {
  @protest is some(protest) and protest.ruling is none and now < protest.lapses_at()
}
