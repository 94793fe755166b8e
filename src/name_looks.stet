// Which names look alike to a steward, who sees their shapes and not their code points. This takes
// any name, even one that an earlier release let in and name_characters.stet would now refuse.
import unicode
import ../share/invisible { visibility_of }

// This goes letter by letter, since looking alike doesn't carry over: i is like I, and I is like l,
// but Ali isn't like All.
pub fn look_alike(first: Str, second: Str) -> Bool {
  (left, right) = (letters_of(first), letters_of(second))
  left.size == right.size and every i in 0..left.size { is_like(left[i], right[i]) }
}

fn is_like(a: Char, b: Char) -> Bool {
  unicode.fold_char(a) == unicode.fold_char(b)
    or unicode.fold_char(plain_twin(a)) == unicode.fold_char(plain_twin(b))
    or shape_of(a) == shape_of(b)
}

fn shape_of(letter: Char) -> Char {
  match plain_twin(letter) {
    'I' | '1' | '|' => 'l'
    '0' => 'O'
    other => other
  }
}

// Names that look alike have the same outline, so an index of those finds the few to compare.
pub fn outline(name: Str) -> Text {
  var rough = ""
  for letter in letters_of(name) { rough.push_char(outline_of(letter)) }
  rough
}

fn outline_of(letter: Char) -> Char {
  small = unicode.fold_char(letter)
  twin = if plain_twin(small) != small {
    plain_twin(small)
  } else {
    plain_twin(unicode.upper_char(small))
  }

  match unicode.fold_char(twin) {
    'i' | '1' | '|' => 'l'
    '0' => 'o'
    'v' => 'n'  // The Greek letters that look like v and u have capitals that look like N and Y.
    'u' => 'y'
    other => other
  }
}

// Returns what a reader sees of a name. An accent comes as a letter of its own, and a run of spaces
// as one, which is how a page draws it.
pub fn letters_of(name: Str) -> List<Char> {
  var visible = ""
  for letter in name.chars {
    if visibility_of(letter) is :ordinary { visible.push_char(letter) }
  }

  var spelled_out = without_doubled_accents(unicode.nfkd(visible))
  for (written, read_as) in respellings { spelled_out = spelled_out.replace(written, read_as) }
  unicode.words(spelled_out).join(" ").chars.list()
}

// If a letter has the same accent twice, a font may draw one right on top of the other.
fn without_doubled_accents(name: Str) -> Text {
  var kept = "", accents = List<Char>()
  for letter in name.chars {
    if accents.has(letter) { continue }
    if unicode.category(letter) is :nonspacing_mark {
      accents.push(letter)
    } else {
      accents.clear()
    }

    kept.push_char(letter)
  }

  kept
}

// A dot above an i or a j takes the place of its own, and İ is the Turkish capital of i.
const respellings: List<(Text, Text)> = [
  ("ß", "ss"),
  ("ẞ", "SS"),
  ("I\u{307}", "i"),
  ("i\u{307}", "i"),
  ("ı\u{307}", "i"),
  ("j\u{307}", "j"),
  ("ȷ\u{307}", "j"),
]

// Each character in a pair's first text looks like the ASCII one at the same place in its second.
const twins: List<(Text, Text)> = [
  ("АВЕЅІЈКМНОРСТУХҮӀԚԜаеѕіјорсухһԁӏԛԝ", "ABESIJKMHOPCTYXYIQWaesijopcyxhdlqw"),  // Cyrillic
  ("ΑΒΕΖΗΙΚΜΝΟΡΤΥΧαινορυ", "ABEZHIKMNOPTYXaivopu"),  // Greek
  ("ɑɡıɩȷǀƖᴄᴏꜱᴜᴠᴡᴢ", "agiijlIcosuvwz"),  // rare Latin letters
  ("ᎪᏴᏟᎠᎬᏀᎻᎫᏦᏞᎷᏢᏒᎡᏚᏕᎢᏙᎳᏔᎩᏃᏏᏧᏂᎥ", "ABCDEGHJKLMPRRSSTVWWYZbdhi"),  // Cherokee
  ("ꓮꓐꓚꓓꓰꓝꓖꓧꓲꓙꓗꓡꓟꓠꓳꓑꓣꓢꓔꓴꓦꓪꓫꓬꓜ", "ABCDEFGHIJKLMNOPRSTUVWXYZ"),  // Lisu
  ("\u{2223}\u{3007}", "lO"),  // a bar and a circle
  // apostrophes and hyphens
  ("\u{2018}\u{2019}\u{2BC}\u{2032}\u{2010}\u{2012}\u{2013}\u{2212}", "''''----"),
]

fn plain_twin(letter: Char) -> Char {
  for (look_alikes, plain) in twins {
    var position = 0
    for look_alike in look_alikes.chars {
      if look_alike == letter { return Char(plain[position]) }
      position += 1
    }
  }

  letter
}
