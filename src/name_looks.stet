// How a name reads to a steward, who sees its shapes and not its code points.
import unicode
import unicode { Script }
import server/account { is_visible_name }

// Returns why a name could mislead, whatever other names there are, or none if it couldn't.
pub fn refusal(name: Str) -> Literal? {
  trimmed = unicode.trim_where(in_plain_form(name), letter => letter == ' ')
  if trimmed.is_empty() or hides_a_character(trimmed) {
    return "That name has an invisible character in it. Try typing it by hand."
  }

  if letters_of(trimmed).all(letter => letter == ' ' or is_accent(letter)) {
    return "A name needs more than an accent."
  }

  if mixes_alphabets(trimmed) { return "Write the name in just one alphabet." }
  none
}

// Keyboards type a wide space in Japanese, and U+FE0F to show an emoji in color. Neither hides
// anything, so this gives the same name with ordinary spaces and plain emoji.
fn in_plain_form(name: Str) -> Text {
  letters = name.chars.list()
  var plain = ""
  for i, letter in letters {
    if letter == '\u{FE0F}' and i > 0 and is_emoji(letters[i - 1], letters.get(i + 1)) { continue }
    plain.push_char(if letter == '\u{3000}' { ' ' } else { letter })
  }

  plain
}

// The first and the last code point of each run.
const emoji_runs: List<Int> = unicode.property_ranges("Emoji") else panic("Unicode has it")

// Unicode lists the digits, # and * too, but they're only emoji with a keycap around them.
fn is_emoji(letter: Char, next: Char?) -> Bool {
  code = Int(letter)
  emoji_runs.chunks(2).any(run => run[0] <= code <= run[1]) and (code > 127 or next == '\u{20E3}')
}

// `is_visible_name` judges the ignorable characters, since some scripts need a joiner in a word.
fn hides_a_character(name: Str) -> Bool {
  not is_visible_name(name)
    or name.chars.any(letter => is_shapeless(letter) and not unicode.is_default_ignorable(letter))
}

// Unicode gives these no shape, so a font may draw nothing for them.
fn is_shapeless(letter: Char) -> Bool {
  unicode.is_default_ignorable(letter)
    or unicode.category(letter) is :format | :private_use | :unassigned
    or blanks.has(letter)
}

// These count as symbols, letters or marks, so no category tells that they're blank.
const blanks: List<Char> = [
  '\u{2800}',   // Braille pattern blank
  '\u{303F}',   // ideographic half fill space
  '\u{FFFC}',   // object replacement character
  '\u{13441}',  // Egyptian hieroglyph full blank
  '\u{13442}',  // Egyptian hieroglyph half blank
  '\u{16FE4}',  // Khitan small script filler
  '\u{1D159}',  // musical symbol null notehead
]

fn is_accent(letter: Char) -> Bool {
  unicode.mark_category(letter) is not none
    or unicode.category(letter) is :modifier_symbol | :modifier_letter
}

// Many scripts share the first two. The rest are often written together, or beside Latin letters.
const mixable: List<Script> = [:common, :inherited, :han, :hiragana, :katakana, :hangul, :bopomofo]

fn mixes_alphabets(name: Str) -> Bool {
  var alphabets = Set<Script>()
  for letter in unicode.nfkd(name).chars {
    if not mixable.has(unicode.script(letter)) { alphabets.add(unicode.script(letter)) }
  }

  alphabets.size > 1
}

// This goes letter by letter, since looking alike doesn't carry over: i is like I, and I is like l,
// but Ali isn't like All.
pub fn look_alike(first: Str, second: Str) -> Bool {
  (left, right) = (letters_of(first), letters_of(second))
  left.size == right.size and every i in 0..left.size { is_like(left[i], right[i]) }
}

fn is_like(a: Char, b: Char) -> Bool {
  unicode.fold_char(a) == unicode.fold_char(b)
    or unicode.fold_char(plain_twin(a)) == unicode.fold_char(plain_twin(b))
    or shape_of(a) == shape_of(b)
}

fn shape_of(letter: Char) -> Char {
  match plain_twin(letter) {
    'I' | '1' | '|' => 'l'
    '0' => 'O'
    other => other
  }
}

// Names that look alike have the same outline, so an index of those finds the few to compare.
pub fn outline(name: Str) -> Text {
  var rough = ""
  for letter in letters_of(name) { rough.push_char(outline_of(letter)) }
  rough
}

fn outline_of(letter: Char) -> Char {
  small = unicode.fold_char(letter)
  twin = if plain_twin(small) != small {
    plain_twin(small)
  } else {
    plain_twin(unicode.upper_char(small))
  }

  match unicode.fold_char(twin) {
    'i' | '1' | '|' => 'l'
    '0' => 'o'
    'v' => 'n'  // The Greek letters that look like v and u have capitals that look like N and Y.
    'u' => 'y'
    other => other
  }
}

// An accent comes as a letter of its own, and a run of spaces as one, which is how a page draws it.
fn letters_of(name: Str) -> List<Char> {
  var visible = ""
  for letter in name.chars {
    if not is_shapeless(letter) { visible.push_char(letter) }
  }

  var spelled_out = without_doubled_accents(unicode.nfkd(visible))
  for (written, read_as) in respellings { spelled_out = spelled_out.replace(written, read_as) }
  unicode.words(spelled_out).join(" ").chars.list()
}

// If a letter has the same accent twice, a font may draw one right on top of the other.
fn without_doubled_accents(name: Str) -> Text {
  var kept = "", accents = List<Char>()
  for letter in name.chars {
    if accents.has(letter) { continue }
    if unicode.category(letter) is :nonspacing_mark {
      accents.push(letter)
    } else {
      accents.clear()
    }

    kept.push_char(letter)
  }

  kept
}

// A dot above an i or a j takes the place of its own, and İ is the Turkish capital of i.
const respellings: List<(Text, Text)> = [
  ("ß", "ss"),
  ("ẞ", "SS"),
  ("I\u{307}", "i"),
  ("i\u{307}", "i"),
  ("ı\u{307}", "i"),
  ("j\u{307}", "j"),
  ("ȷ\u{307}", "j"),
]

// Each character in a pair's first text looks like the ASCII one at the same place in its second.
const twins: List<(Text, Text)> = [
  ("АВЕЅІЈКМНОРСТУХҮӀԚԜаеѕіјорсухһԁӏԛԝ", "ABESIJKMHOPCTYXYIQWaesijopcyxhdlqw"),  // Cyrillic
  ("ΑΒΕΖΗΙΚΜΝΟΡΤΥΧαινορυ", "ABEZHIKMNOPTYXaivopu"),  // Greek
  ("ɑɡıɩȷǀƖᴄᴏꜱᴜᴠᴡᴢ", "agiijlIcosuvwz"),  // rare Latin letters
  ("ᎪᏴᏟᎠᎬᏀᎻᎫᏦᏞᎷᏢᏒᎡᏚᏕᎢᏙᎳᏔᎩᏃᏏᏧᏂᎥ", "ABCDEGHJKLMPRRSSTVWWYZbdhi"),  // Cherokee
  ("ꓮꓐꓚꓓꓰꓝꓖꓧꓲꓙꓗꓡꓟꓠꓳꓑꓣꓢꓔꓴꓦꓪꓫꓬꓜ", "ABCDEFGHIJKLMNOPRSTUVWXYZ"),  // Lisu
  ("\u{2223}\u{3007}", "lO"),  // a bar and a circle
  // apostrophes and hyphens
  ("\u{2018}\u{2019}\u{2BC}\u{2032}\u{2010}\u{2012}\u{2013}\u{2212}", "''''----"),
]

fn plain_twin(letter: Char) -> Char {
  for (look_alikes, plain) in twins {
    var position = 0
    for look_alike in look_alikes.chars {
      if look_alike == letter { return Char(plain[position]) }
      position += 1
    }
  }

  letter
}
