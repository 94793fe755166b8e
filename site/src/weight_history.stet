// Each figure that an attempt has had, and any protest of it, with who and when.
import locale
import ../../share/contest { grams_text }
import ../../src/board { ShownAttempt, ShownWeighing }
import ../../src/shown_protest { ShownProtest }

// Returns the weight that its steward last gave, which is the one that a ruling judges.
pub fn stewards_grams(weighing: ShownWeighing) -> Int {
  weighing.correction?.grams else weighing.first_grams
}

pub view WeightHistory(attempt: ShownAttempt) {
  weighing = attempt.weighing else return

  <p class="muted">"Weighed by "<bdi>{weighing.steward}</bdi>", {locale.date_time(weighing.at)}"</p>
  if weighing.correction is some(correction) {
    <p class="muted">
      "Corrected from {grams_text(weighing.first_grams)} "
      // The heading has the corrected figure, unless a ruling has replaced it.
      if correction.grams != weighing.grams { "to {grams_text(correction.grams)} " }
      "at {locale.moment_time(correction.at)}"
    </p>
  }
  if attempt.protest is some(protest) {
    <ProtestHistory protest={protest} judged_grams={stewards_grams(weighing)}/>
  }
}

view ProtestHistory(protest: ShownProtest, judged_grams: Int) {
  <div class="protest">
    <p class="muted">
      "{grams_text(protest.grams)} protested by "
      <bdi>{protest.protester}</bdi>
      ", {locale.date_time(protest.at)}"
    </p>
    <blockquote dir="auto">{protest.reason}</blockquote>
    if protest.reply is some(reply) {
      <p class="muted">"The grower replied, {locale.date_time(reply.at)}"</p>
      <blockquote dir="auto">{reply.text}</blockquote>
    }
    match protest.outcome {
      :open => <p>"Waiting for a ruling, and lapses on {locale.date_time(protest.lapses_at)}"</p>
      :ruled(ruling) => {
        <p>
          if ruling.new_grams is some(grams) {
            "Changed from {grams_text(judged_grams)} to {grams_text(grams)} by "
          } else {
            "{grams_text(judged_grams)} left standing by "
          }
          <bdi>{ruling.organizer}</bdi>", {locale.date_time(ruling.at)}"
        </p>
        <blockquote dir="auto">{ruling.reason}</blockquote>
      }
      :declared(at) => <p>"Ended by the grower's next declaration, {locale.date_time(at)}"</p>
      :lapsed => <p>
        "Lapsed with no ruling, so the figure stood, {locale.date_time(protest.lapses_at)}"
      </p>
    }
  </div>
}
