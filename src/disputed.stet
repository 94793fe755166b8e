// The figure that a protest or a ruling is about.
import calls { Seen }
import ../share/contest { Grams }
import ./attempt { Attempt, AttemptId }

// What a protest or a ruling depends on. The page sends back the one that it showed, so nobody
// protests or rules on a figure that has been corrected since.
pub data Disputed { id: AttemptId, grams: Int }

// Returns the attempt's figure if it's the one that the caller saw. Otherwise it refuses the call,
// with the message that `refusal` gives for the figure as it is now.
pub fn grams_as_seen(seen: Seen<Disputed>, saved: Attempt, refusal: fn(Grams) -> Text) -> Grams {
  grams = saved.disputed_grams()
  seen.check_unchanged(Disputed { id: seen.value.id, grams }, message: refusal(grams))
  grams
}
