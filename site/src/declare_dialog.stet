// Asks a grower to confirm a declaration, with all that it costs in front of them.
import calls
import locale
import widgets/dialog
import ../../share/contest { max_attempts }
import ../../src/board { Row }
import ../../src/entries { Stake }
import ./dialog_title { DialogTitle }
import ./figure_warnings { FigureWarnings }
import ./layout { Field }
import ./weight { Weight }
import ../../src/stewards

pub view DeclareDialog(stake: Stake, own: Row, rivals: List<Row>, on.close) {
  live decision = calls.deciding_on(stake)

  <dialog.AlertDialog aria-label="Declare an attempt" on.close={on.close()}>
    <form
      on.submit={
        await Server.entries.declare(@decision.seen, form)
        await on.close()
      }
    >
      <DialogTitle>"Declare attempt {stake.attempt_number} of {max_attempts}?"</DialogTitle>
      <dl class="stats">
        <div><dt>"You give up"</dt><dd><WeightOr grams={stake.grams} if_zero="Nothing"/></dd></div>
        <div><dt>"Best rival"</dt><dd><WeightOr grams={stake.best_rival} if_zero="None"/></dd></div>
        <div><dt>"Attempts after"</dt><dd>"{max_attempts - stake.attempt_number}"</dd></div>
      </dl>
      if stake.grams > 0 and stake.grams >= stake.best_rival {
        <p class="alert warning">"You're in the lead, and this gives it up."</p>
      }
      <FigureWarnings own={own} rivals={rivals} closes_at={stake.closes_at}/>
      <p>
        <strong>"A declaration can't be withdrawn. "</strong>
        "The new weight counts even if it's lighter, and it's zero unless a steward enters it before {locale.date_time(stake.closes_at)}."
      </p>
      <Stewards/>
      <Field label="Variety (optional)" name="variety" autocomplete="off"/>
      <footer>
        <button type="button" on.click={on.close()}>"Not yet"</button>
        <button class="primary">
          if stake.grams > 0 {
            <span>"Give up "<Weight grams={stake.grams}/>" and declare"</span>
          } else {
            "Declare"
          }
        </button>
      </footer>
    </form>
  </dialog.AlertDialog>
}

view WeightOr(grams: Int, if_zero: Str) {
  if grams > 0 { <Weight grams={grams}/> } else { {if_zero} }
}

// Says whom the viewer can take a tomato to.
pub view Stewards() {
  live names = Server.stewards.for_me()

  if @names is some(found) {
    if found.is_empty() {
      <p class="alert danger">"No steward can weigh yours yet. Ask an organizer to appoint one."</p>
    } else {
      <p class="muted">"Take it to {locale.list(found, :disjunction)}."</p>
    }
  }
}
