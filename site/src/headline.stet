// The top of a board: the time left, the weight to beat, and the heaviest few on a bench.
import icons { Icon }
import locale
import ../../share/contest { grams_text }
import ../../share/phase { Phase }
import ../../share/ranking { ordinal }
import ../../src/board { Board, Row }
import ./prospects { is_ruled_figure }
import ./tomato { Tomato }

const bench_size = 5

pub view Headline(board: Board, phase: Phase) {
  <div class="headline glasshouse">
    <div class="facts">
      <h1>{board.name}</h1>
      <dl>
        <Closing board={board} phase={phase}/>
        <Lead rows={board.rows} phase={phase}/>
      </dl>
      if phase is not :open {
        <a class="button prizes" href="/seasons/{board.season}/prizes">
          <Icon name={icons.award}/>"Prize cards"
        </a>
      }
    </div>
    <Bench placed={board.rows.filter(row => row.standing.place is not none)}/>
  </div>
}

view Closing(board: Board, phase: Phase) {
  <div class="closing">
    if board.minutes_left is some(minutes) {
      <dt>"Closes in"</dt>
      <dd class="figure">{time_left_text(minutes)}</dd>
      <dd>{locale.date_time(board.closes_at)}</dd>
    } else {
      <dt>"Closed"</dt>
      <dd class="figure">{locale.moment_date(board.closes_at, :month_and_day)}</dd>
      <dd>
        if phase is :provisional {
          <span class="badge warning">"Provisional"</span>
        } else {
          "The results are final"
        }
      </dd>
    }
  </div>
}

// This rounds down, so nobody thinks that they have longer than they do.
fn time_left_text(minutes: Int) -> Text {
  (days, hours) = (minutes / (24 * 60), minutes / 60)
  if days >= 2 { return "{days} days" }
  if hours >= 2 { return "{hours} hours" }
  if minutes >= 1 { minutes.with_noun("minute", "minutes") } else { "under a minute" }
}

expect [2_880, 4_319, 2_879, 120, 119, 1, 0].map(time_left_text)
  == ["2 days", "2 days", "47 hours", "2 hours", "119 minutes", "1 minute", "under a minute"]

view Lead(rows: List<Row>, phase: Phase) {
  live leaders = rows.filter(row => row.standing.is_leading)

  <div class="lead">
    <dt>
      match phase {
        :open => "Weight to beat"
        :provisional => "Leading weight"
        :final => "Winning weight"
      }
    </dt>
    if @leaders.first() is some(leader) {
      <dd class="figure">{grams_text(leader.standing.grams)}</dd>
      <dd>{locale.list(@leaders.map(row => row.name))}</dd>
    } else {
      <dd class="figure">"None"</dd>
      <dd>
        match phase {
          :open => "Any tomato would lead"
          :provisional => "Nobody has a weight"
          :final if rows.any(row => is_ruled_figure(row)) => "Nobody finished with a weight"
          :final => "Nobody had a weight at closing"
        }
      </dd>
    }
  </div>
}

// Each tomato's area is in proportion to its weight.
view Bench(placed: List<Row>) {
  <ol class="bench" aria-label="The heaviest tomatoes">
    for row in placed[..min(placed.size, bench_size)] {
      width = (F64(row.standing.grams) / F64(placed[0].standing.grams)).sqrt() * 100.0
      <li class.leading={row.standing.is_leading}>
        <div class="fruit" style.width="{width.round()}%"><Tomato/></div>
        <div class="tag">
          <strong>{grams_text(row.standing.grams)}</strong>
          <span>"{ordinal(row.standing.place else 0)} · {row.name}"</span>
        </div>
      </li>
    }
    if placed.is_empty() {
      <li>
        <div class="fruit" style.width="70%"><Tomato ripeness={:unpicked}/></div>
        <div class="tag"><span>"The bench is bare"</span></div>
      </li>
    }
  </ol>
}
