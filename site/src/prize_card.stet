// One prize card. Its words are all black on white, so nothing rests on color.
import locale
import ../../share/contest { grams_text }
import ../../share/invisible { shows_something }
import ../../src/prizes { Card }
import ./tomato { Tomato }

pub view PrizeCard(card: Card, season_name: Str, closes_at: Moment) {
  <article class="sheet">
    <div class="frame">
      <div>
        <p class="contest">"Three Weighings Tomato Contest"</p>
        <p class="season" class.long={is_long(season_name)} dir="auto">{season_name}</p>
      </div>
      <Rosette/>
      <div>
        <h2>{card.prize.title}</h2>
        <p class="grower" class.long={is_long(card.name)} dir="auto">{card.name}</p>
      </div>
      <div class="entry">
        <p class="weight">{grams_text(card.grams)}</p>
        if shows_something(card.variety) {
          <p class="variety" class.long={is_long(card.variety)} dir="auto">{card.variety}</p>
        }
      </div>
      <p class="closed">"Closed {locale.moment_date(closes_at, :long)}"</p>
    </div>
  </article>
}

// Such a text is set smaller, so that the longest still fits the sheet.
fn is_long(text: Str) -> Bool { text.char_count() > 20 }

const pleat_count = 24

view Rosette() {
  <div class="rosette">
    <div class="medal">
      <svg viewBox="-50 -50 100 125" aria-hidden="true">
        <path class="ribbon" d="M-24 20L-38 68L-24 63L-15 74L0 26L15 74L24 63L38 68L24 20Z"/>
        for pleat in 0..pleat_count {
          <path
            d="M-4 -33L-6 -45Q0 -52 6 -45L4 -33Z"
            transform="rotate({pleat * 360 / pleat_count})"
          />
        }
        <circle r="34"/>
        <circle class="stitches" r="31"/>
      </svg>
      <div class="center"><Tomato/></div>
    </div>
  </div>
}
