// The latest declarations and weighings in a season.
import widgets/relative_time { RelativeTime }
import ../../share/contest { change_text, grams_text }
import ../../src/board { Row, ShownAttempt }
import ./tomato { Ripeness, Tomato }

const most_shown = 6

data Item { at: Moment, grower: Text, deed: Text, ripeness: Ripeness }

pub view News(rows: List<Row>) {
  live items = newest_first(rows)

  if not @items.is_empty() {
    <h2>"Latest"</h2>
    <ul class="news">
      for i, item in @items[..min(@items.size, most_shown)] key i {
        <li>
          <Tomato ripeness={item.ripeness}/>
          <div>
            <p><strong>{item.grower}</strong>" {item.deed}"</p>
            <small class="muted"><RelativeTime at={item.at} is_past={true}/></small>
          </div>
        </li>
      }
    </ul>
  }
}

fn newest_first(rows: [Row]) -> List<Item> {
  var items = rows.flat_map(row => items_of(row))
  items.sort_by(item => item.at)
  items.reversed()
}

// Returns one grower's news, oldest first.
fn items_of(row: Row) -> List<Item> {
  var items = List<Item>(), standing_grams = 0
  for attempt in row.attempts {
    deed = declaration_text(attempt, standing_grams)
    items.push(Item { at: attempt.declared_at, grower: row.name, deed, ripeness: :green })
    weighing = attempt.weighing else continue
    entered = weighing.correction?.first_grams else weighing.grams
    weighed = weighing_text(entered, standing_grams)
    items.push(Item { at: weighing.at, grower: row.name, deed: weighed, ripeness: :ripe })
    if weighing.correction is some(correction) {
      corrected = "had {grams_text(entered)} corrected to {grams_text(weighing.grams)}"
      items.push(Item { at: correction.at, grower: row.name, deed: corrected, ripeness: :ripe })
    }

    standing_grams = weighing.grams
  }

  items
}

fn declaration_text(attempt: ShownAttempt, given_up: Int) -> Text {
  if given_up == 0 { return "declared attempt {attempt.number}" }
  "gave up {grams_text(given_up)} to declare attempt {attempt.number}"
}

fn weighing_text(grams: Int, given_up: Int) -> Text {
  weighed = "weighed in at {grams_text(grams)}"
  if given_up == 0 or grams == given_up { return weighed }
  "{weighed}, {change_text(given_up, grams)}"
}
