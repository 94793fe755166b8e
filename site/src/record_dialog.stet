// The full record of one grower's season: when each attempt was declared, and what became of it.
import locale
import widgets/dialog
import ../../share/contest { grams_text }
import ../../src/attempt { AttemptId }
import ../../src/board { Row, ShownAttempt }
import ./dialog_title { DialogTitle }
import ./protest_forms { ProtestForms }
import ./tomato { Tomato }
import ./weight_history { WeightHistory }

pub view RecordDialog(season: Int, row: Row, on.close) {
  <dialog.Dialog aria-label="{row.name}'s record" on.close={on.close()}>
    <div class="stack record">
      <DialogTitle>{row.name}</DialogTitle>
      if row.attempts.is_empty() { <p class="muted">"No attempts have been declared."</p> }
      for attempt in row.attempts {
        <AttemptRecord attempt={attempt} counts={attempt.number == row.attempts.size}/>
      }
      if row.attempts.last() is some(latest) and latest.weighing is some(weighing) {
        <ProtestForms
          id={AttemptId { season, grower_id: row.grower_id, number: latest.number }}
          grams={weighing.grams}
          key={latest.number}
        />
      }
      <button on.click={on.close()}>"Close"</button>
    </div>
  </dialog.Dialog>
}

view AttemptRecord(attempt: ShownAttempt, counts: Bool) {
  <article>
    <Tomato
      ripeness={if attempt.weighing is none { :green } else if counts { :ripe } else { :given_up }}
    />
    <div>
      <h3>
        "Attempt {attempt.number}: "
        {attempt.weighing.map(weighing => grams_text(weighing.grams)) else "not weighed"}
        if not counts { <span class="muted">", given up"</span> }
      </h3>
      if not attempt.variety.is_blank() { <p>{attempt.variety}</p> }
      <p class="muted">"Declared {locale.date_time(attempt.declared_at)}"</p>
      <WeightHistory attempt={attempt}/>
    </div>
  </article>
}
