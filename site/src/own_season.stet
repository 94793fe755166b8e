// The viewer's own part in a season: where they stand, and the choice that they have.
import ../../share/contest { Grams, change_text, max_attempts }
import ../../share/phase { Phase }
import ../../share/ranking { ordinal, place_among }
import ../../src/account { Me }
import ../../src/board { Board, Row }
import ./declare_dialog { DeclareDialog, Stewards }
import ./prospects
import ./standings { weight_text }
import ../../src/entries

pub view OwnSeason(board: Board, phase: Phase, me: Me) {
  live own = board.rows.first_where(row => row.grower_id == me.id)
  live rivals = board.rows.filter(row => row.grower_id != me.id)

  if @own is some(row) {
    <OwnCard board={board} phase={phase} row={row} rivals={@rivals}/>
  } else if phase is :open {
    <div class="card stack own">
      if me.entry_refusal is some(reason) {
        <h2>
          if me.may_organize { "You're organizing" } else { "You're sitting this one out" }
        </h2>
        <p>{reason}</p>
      } else {
        <h2>"Growing this season?"</h2>
        <p>"Entering puts you on the board with three attempts. It doesn't spend one."</p>
        <button class="primary" on.click={await Server.entries.enter(board.season)}>
          "Enter this season"
        </button>
      }
    </div>
  }
}

view OwnCard(board: Board, phase: Phase, row: Row, rivals: List<Row>) {
  // This is a number, so that the dialog for one attempt never turns into the dialog for the next.
  var confirming: Int? = none

  <div class="card stack own">
    <h2>"Your season"</h2>
    if not row.attempts.is_empty() {
      <p class="figure">
        <strong>{weight_text(row)}</strong>
        if row.standing.place is some(place) {
          <span class="muted">"{ordinal(place)} of {board.rows.size}"</span>
        }
      </p>
    }
    <p class="prospects" role="status">{prospects.describe(row, rivals, phase)}</p>
    if row.is_waiting and not row.standing.is_stuck { <Stewards/> }
    if row.stake is some(stake) {
      <WhatIf own_grams={stake.grams} figures={rivals.map(rival => Int(rival.standing.grams))}/>
      <button class="primary" on.click={@confirming = stake.attempt_number}>
        "Declare attempt {stake.attempt_number} of {max_attempts}"
      </button>
      if @confirming == stake.attempt_number {
        <DeclareDialog stake={stake} own={row} rivals={rivals} on.close={@confirming = none}/>
      }
    }
  </div>
}

// This is worked out on the device, so no rival can learn what's on the vine.
view WhatIf(own_grams: Int, figures: List<Int>) {
  var guess: Grams? = none

  <div class="what-if">
    <label>
      "What if the next one weighs…"
      <span class="input">
        <input inputmode="numeric" autocomplete="off" value={edit @guess}/><span>"g"</span>
      </span>
    </label>
    <output>
      if @guess is some(grams) { {outcome_text(own_grams, figures, grams)} }
    </output>
  </div>
}

fn outcome_text(own_grams: Int, figures: [Int], grams: Int) -> Text {
  place = place_among(figures, grams) else return "You'd have no place."
  placing = if figures.has(grams) { "joint {ordinal(place)}" } else { ordinal(place) }
  if own_grams == 0 or grams == own_grams { return "You'd be {placing}." }
  "You'd be {placing}, and {change_text(own_grams, grams)}."
}
