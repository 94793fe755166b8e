// How a name reads to a steward, who sees its shapes and not its code points.
import unicode
import unicode { Script }
import server/account { is_visible_name }

// Returns why a name could mislead, whatever other names there are, or none if it couldn't.
pub fn refusal(name: Str) -> Literal? {
  trimmed = unicode.trim(name)
  if trimmed.is_empty() or not is_visible_name(trimmed) {
    return "That name has an invisible character in it. Try typing it by hand."
  }

  if mixes_alphabets(trimmed) { return "Write the name in just one alphabet." }
  none
}

// Many scripts share the first two. The rest are often written together, or beside Latin letters.
const mixable: List<Script> = [:common, :inherited, :han, :hiragana, :katakana, :hangul, :bopomofo]

fn mixes_alphabets(name: Str) -> Bool {
  var alphabets = Set<Script>()
  for letter in unicode.nfkd(name).chars {
    if not mixable.has(unicode.script(letter)) { alphabets.add(unicode.script(letter)) }
  }

  alphabets.size > 1
}

// Two names look alike if either of their keys is the same. One key can't do both jobs, since a
// capital I would then make i and l the same letter, and Ali would block All.

// This ignores case, spacing, invisible characters and which alphabet a letter came from.
pub fn letters_key(name: Str) -> Text { unicode.name_key(in_plain_letters(name)) }

// This keeps case, and ignores the difference between I, l and 1, and between O and 0.
pub fn shape_key(name: Str) -> Text {
  in_plain_letters(name).replace("I", "l").replace("1", "l").replace("|", "l").replace("0", "O")
}

fn in_plain_letters(name: Str) -> Text {
  var plain = ""
  for letter in unicode.nfkd(name).chars {
    if not unicode.is_default_ignorable(letter) { plain.push_char(plain_twin(letter)) }
  }

  // A page draws a run of spaces as one.
  unicode.words(plain).join(" ")
}

// Each character in a pair's first text looks like the ASCII one at the same place in its second.
const twins: List<(Text, Text)> = [
  ("АВЕЅІЈКМНОРСТУХҮӀԚԜаеѕіјорсухһԁӏԛԝ", "ABESIJKMHOPCTYXYIQWaesijopcyxhdlqw"),  // Cyrillic
  ("ΑΒΕΖΗΙΚΜΝΟΡΤΥΧαινορυ", "ABEZHIKMNOPTYXaivopu"),  // Greek
  ("ɑɡıɩȷǀƖᴄᴏꜱᴜᴠᴡᴢ", "agiijlIcosuvwz"),  // rare Latin letters
  // apostrophes and hyphens
  ("\u{2018}\u{2019}\u{2BC}\u{2010}\u{2012}\u{2013}\u{2212}", "'''----"),
]

fn plain_twin(letter: Char) -> Char {
  for (look_alikes, plain) in twins {
    var position = 0
    for look_alike in look_alikes.chars {
      if look_alike == letter { return Char(plain[position]) }
      position += 1
    }
  }

  letter
}
