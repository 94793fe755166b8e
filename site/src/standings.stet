// The table of every grower in a season.
import icons { Icon }
import extra/data_table { Query }
import ../../share/contest { grams_text, max_attempts }
import ../../share/phase { Phase }
import ../../src/board { Board, Row, ShownAttempt }
import ./record_dialog { RecordDialog }
import ./tomato { Tomato }

// The order is the point of this table, so it can't be sorted another way.
const columns = [
  data_table.column("name", "Grower", sortable: false, cell_class: "wrap"),
  data_table.column("weight", "Weight", numeric: true, cell_class: "card-top", has_data: false),
  data_table.column("attempts", "Attempts", has_data: false),
  data_table.column("status", "Status", cell_class: "wrap", has_data: false),
]

const first_page = Query {}

pub view Standings(board: Board, phase: Phase, own_id: Str) {
  live table = data_table.table(board.rows, row => row.grower_id, columns)
  var opened_id: Text? = none

  <hgroup>
    <h2>
      match phase {
        :open => "Standings"
        :provisional => "Provisional results"
        :final => "Results"
      }
    </h2>
    if phase is :open and not board.rows.is_empty() {
      <p class="tally">{tally_text(board.rows)}</p>
    }
    if phase is :provisional {
      <p>"They'll be final once no weight can be protested or is under protest."</p>
    }
  </hgroup>
  <data_table.Table table={@table} label="Standings" empty="Nobody has entered." class="in-pane">
    view cell(row, field) {
      match field {
        "name" => <Grower
          row={row}
          is_you={row.grower_id == own_id}
          on.open={@opened_id = row.grower_id}
        />
        "weight" => <strong class="weight">{weight_text(row)}</strong>
        "attempts" => <Attempts row={row} is_open={phase is :open}/>
        else => <Marks row={row} phase={phase}/>
      }
    }
  </data_table.Table>
  if board.rows.size > first_page.page_size { <data_table.Footer table={@table}/> }
  if board.rows.first_where(row => row.grower_id == @opened_id) is some(opened) {
    <RecordDialog season={board.season} row={opened} on.close={@opened_id = none}/>
  }
}

fn tally_text(rows: [Row]) -> Text {
  growers = rows.size.with_noun("grower", "growers")
  could_pass = rows.count(row => row.standing.could_pass)
  "{growers} · {could_pass} could still pass the leader · {rows.count(row => row.standing.is_stuck)} stuck"
}

pub fn weight_text(row: Row) -> Text {
  if row.attempts.is_empty() { "–" } else { grams_text(row.standing.grams) }
}

view Grower(row: Row, is_you: Bool, on.open) {
  <span class="grower" class.is-you={is_you}>
    <span class="place" class.first={row.standing.is_leading}>
      if row.standing.place is some(place) { "{place}" } else { "–" }
    </span>
    // A name may draw nothing, so the arrow shows where to press.
    <button class="link name" aria-haspopup="dialog" on.click={on.open()}>
      {row.name}<Icon name={icons.chevron_right}/>
    </button>
    if is_you { <small class="muted">"you"</small> }
  </span>
}

// A tomato for each of the three attempts, with its weight beneath.
view Attempts(row: Row, is_open: Bool) {
  <span class="attempts">
    for i in 0..max_attempts {
      <span class="attempt">
        if row.attempts.get(i) is some(attempt) {
          <UsedAttempt attempt={attempt} is_latest={i + 1 == row.attempts.size} is_open={is_open}/>
        } else {
          <Tomato ripeness={:unpicked}/>
        }
      </span>
    }
    if is_open { <span class="left">"{row.attempts_left} left"</span> }
  </span>
}

view UsedAttempt(attempt: ShownAttempt, is_latest: Bool, is_open: Bool) {
  match attempt.weighing {
    some(weighing) if is_latest => {
      <Tomato/>
      <small>{weighing.grams.with_commas()}</small>
    }
    some(weighing) => {
      <Tomato ripeness={:given_up}/>
      <small><del>{weighing.grams.with_commas()}</del></small>
    }
    none => {
      <Tomato ripeness={:green}/>
      <small>
        if is_open { "?" } else { "0" }
      </small>
    }
  }
}

view Marks(row: Row, phase: Phase) {
  live standing = row.standing

  <span class="marks">
    if @standing.is_leading {
      <span class="badge warning">
        <Icon name={icons.crown}/>if phase is :final { "Winner" } else { "Leader" }
      </span>
    }
    if phase is :open {
      if @standing.could_pass {
        <span class="badge success"><Icon name={icons.trending_up}/>"Could pass"</span>
      }
      if @standing.is_stuck {
        <span class="badge"><Icon name={icons.lock}/>"Stuck"</span>
      }
    }
    if @standing.is_out and phase != :final { <small class="muted">"Can't win"</small> }
    if @standing.is_under_protest {
      <span class="badge danger"><Icon name={icons.flag}/>"Under protest"</span>
    }
    if row.is_waiting {
      <small class="muted">
        if phase is :open { "Awaiting a steward" } else { "Unweighed at closing" }
      </small>
    }
  </span>
}
