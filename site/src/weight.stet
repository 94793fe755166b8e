// A weight in a sentence, where a line mustn't break before its "g".
import ../../share/contest { grams_text }

pub view Weight(grams: Int) { <span class="grams">{grams_text(grams)}</span> }
