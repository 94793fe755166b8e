// Which characters a new name may have. Whether it's too like another is in name_looks.stet.
import unicode { Script }
import server/account { is_visible_name }
import ../share/invisible { visibility_of }
import ./name_looks { letters_of }

// Returns why a name could mislead, whatever other names there are, or none if it couldn't.
pub fn refusal(name: Str) -> Literal? {
  trimmed = unicode.trim_where(in_plain_form(name), letter => letter == ' ')
  if trimmed.is_empty() or hides_a_character(trimmed) {
    return "That name has an invisible character in it. Try typing it by hand."
  }

  if letters_of(trimmed).all(letter => letter == ' ' or is_accent(letter)) {
    return "A name needs more than an accent."
  }

  if mixes_alphabets(trimmed) { return "Write the name in just one alphabet." }
  none
}

// Keyboards type a wide space in Japanese, and U+FE0F to show an emoji in color. Neither hides
// anything, so this gives the same name with ordinary spaces and plain emoji.
fn in_plain_form(name: Str) -> Text {
  letters = name.chars.list()
  var plain = ""
  for i, letter in letters {
    if letter == '\u{FE0F}' and i > 0 and is_emoji(letters[i - 1], letters.get(i + 1)) { continue }
    plain.push_char(if letter == '\u{3000}' { ' ' } else { letter })
  }

  plain
}

// The first and the last code point of each run.
const emoji_runs: List<Int> = unicode.property_ranges("Emoji") else panic("Unicode has it")

// Unicode lists the digits, # and * too, but they're only emoji with a keycap around them.
fn is_emoji(letter: Char, next: Char?) -> Bool {
  code = Int(letter)
  emoji_runs.chunks(2).any(run => run[0] <= code <= run[1]) and (code > 127 or next == '\u{20E3}')
}

// `is_visible_name` refuses control characters, unusual spaces and ignorable characters, apart from
// a joiner in a word whose script needs one. It doesn't know the shapeless ones.
fn hides_a_character(name: Str) -> Bool {
  not is_visible_name(name) or name.chars.any(letter => visibility_of(letter) is :shapeless)
}

fn is_accent(letter: Char) -> Bool {
  unicode.mark_category(letter) is not none
    or unicode.category(letter) is :modifier_symbol | :modifier_letter
}

// Many scripts share the first two. The rest are often written together, or beside Latin letters.
const mixable: List<Script> = [:common, :inherited, :han, :hiragana, :katakana, :hangul, :bopomofo]

fn mixes_alphabets(name: Str) -> Bool {
  var alphabets = Set<Script>()
  for letter in unicode.nfkd(name).chars {
    if not mixable.has(unicode.script(letter)) { alphabets.add(unicode.script(letter)) }
  }

  alphabets.size > 1
}
