// The latest declarations, weighings, protests and rulings in a season.
import widgets/relative_time { RelativeTime }
import ../../share/contest { change_text, grams_text }
import ../../src/board { Row, ShownAttempt }
import ../../src/shown_protest { ShownProtest, ShownRuling }
import ./tomato { Ripeness, Tomato }
import ./weight_history { stewards_grams }

const most_shown = 6

data Item { at: Moment, grower: Text, deed: Text, ripeness: Ripeness }

pub view News(rows: List<Row>) {
  live items = newest_first(rows)

  if not @items.is_empty() {
    <h2>"Latest"</h2>
    <ul class="news">
      for i, item in @items[..min(@items.size, most_shown)] key i {
        <li>
          <Tomato ripeness={item.ripeness}/>
          <div>
            <p><strong>{item.grower}</strong>" {item.deed}"</p>
            <small class="muted"><RelativeTime at={item.at} is_past={true}/></small>
          </div>
        </li>
      }
    </ul>
  }
}

fn newest_first(rows: [Row]) -> List<Item> {
  var items = rows.flat_map(row => items_of(row))
  items.sort_by(item => item.at)
  items.reversed()
}

// Returns one grower's news, oldest first.
fn items_of(row: Row) -> List<Item> {
  var items = List<Item>(), standing_grams = 0
  for attempt in row.attempts {
    deed = declaration_text(attempt, standing_grams)
    items.push(Item { at: attempt.declared_at, grower: row.name, deed, ripeness: :green })
    weighing = attempt.weighing else continue
    entered = weighing.first_grams
    weighed = weighing_text(entered, standing_grams)
    items.push(Item { at: weighing.at, grower: row.name, deed: weighed, ripeness: :ripe })
    if weighing.correction is some(correction) {
      corrected = "had {grams_text(entered)} corrected to {grams_text(correction.grams)}"
      items.push(Item { at: correction.at, grower: row.name, deed: corrected, ripeness: :ripe })
    }

    if attempt.protest is some(protest) {
      items.push(Item {
        at: protest.at,
        grower: row.name,
        deed: protest_text(protest),
        ripeness: :ripe,
      })

      if protest.outcome is :ruled(ruling) {
        ruled = ruling_text(ruling, stewards_grams(weighing))
        items.push(Item { at: ruling.at, grower: row.name, deed: ruled, ripeness: :ripe })
      }
    }

    standing_grams = weighing.grams
  }

  items
}

fn declaration_text(attempt: ShownAttempt, given_up: Int) -> Text {
  if given_up == 0 { return "declared attempt {attempt.number}" }
  "gave up {grams_text(given_up)} to declare attempt {attempt.number}"
}

fn weighing_text(grams: Int, given_up: Int) -> Text {
  weighed = "weighed in at {grams_text(grams)}"
  if given_up == 0 or grams == given_up { return weighed }
  "{weighed}, {change_text(given_up, grams)}"
}

// In these two the name comes last, so that one in a right-to-left script can't move a figure.

fn protest_text(protest: ShownProtest) -> Text {
  weight = grams_text(protest.grams)
  if protest.is_own {
    "protested their own {weight}"
  } else {
    "had {weight} protested by {protest.protester}"
  }
}

fn ruling_text(ruling: ShownRuling, from_grams: Int) -> Text {
  result = ruling.new_grams.map(grams => "changed to {grams_text(grams)}") else "left standing"
  "had {grams_text(from_grams)} {result} by {ruling.organizer}"
}
