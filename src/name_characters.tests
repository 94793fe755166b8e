import ./helpers/characters { ends_of }
import ./name_looks { look_alike }

test "a name is refused if it hides a character" {
  hidden =
    each("A\u{200B}nn", "\u{202E}nnA", "Ann\u{2800}", "A\nnn", "\u{3164}", "\u{FEFF}", "\u{A0}")
  expect refusal(hidden) == "That name has an invisible character in it. Try typing it by hand."
}

test "a name can't hide a line break or a tab at either end" {
  hidden = each("\n", "\r", "\t", "\u{85}", "\u{2028}")
  expect refusal(each("{hidden}Ann", "Ann{hidden}", "Ann{hidden} ")) is not none
}

test "a name is refused if it mixes alphabets" {
  mixed =
    each("\u{410}nn", "A\u{578}\u{578}", "Ann \u{13AA}.", "\u{410}\u{1D5C7}\u{1D5C7}", "B\u{9E6}")
  expect refusal(mixed) == "Write the name in just one alphabet."
}

test "ordinary names are allowed, in any script" {
  name = each(
    "Ann ",
    "José O\u{2019}Neil-Smith 2",
    "Nguyễn",
    "Анна",
    "Ελένη",
    "山田 さくら T.",
    "김민준",
    "अनिल",
    "Ann 🍅",
    "🍅",
    "☆さくら♪",
    "佐々木",
    "Kaʻiulani",
    "D´Arcy",
    "สมศักดิ์",
    "\u{639}\u{644}\u{6CC}\u{200C}\u{631}\u{636}\u{627}",
  )
  expect refusal(name) is none
}

test "nothing that a font may leave blank gets into a name, or sets a saved one apart" {
  // Chromium drew nothing for the first six, and Unicode's charts show the rest as blank.
  seen_blank = "\u{FB37}\u{FB3D}\u{FB3F}\u{FB42}\u{FB45}\u{FFFC}"
    + "\u{2800}\u{303F}\u{13441}\u{13442}\u{16FE4}\u{1D159}"
  shapeless = ["Default_Ignorable_Code_Point", "Format", "Private_Use", "Unassigned"]
  blank = seen_blank.chars.list() + shapeless.flat_map(it => ends_of(it))
  (before, after) = each(("Ann", ""), ("A", "nn"), ("", "Ann"), ("李", "明"), ("", ""))
  expect blank.filter(it => refusal("{before}{it}{after}") is none) == []
  expect blank.filter(it => not look_alike("{before}{after}", "{before}{it}{after}")) == []
}

test "no accent is a name, even with another or with spaces" {
  accents = ends_of("Mark") + "´`^¨ˆˇ˘¸".chars.list()
  expect accents.filter(it => refusal("{it}") is none or refusal(" {it} {it}") is none) == []
}

test "a wide space is taken wherever an ordinary one is" (before: Text, after: Text) {
  for (left, right) in [(before, after), ("山田", "太郎"), ("", "Ann"), ("Ann", ""), ("", "")] {
    expect refusal("{left}\u{3000}{right}") == refusal("{left} {right}")
    expect look_alike("{left}\u{3000}{right}", "{left} {right}")
  }
}

test "an emoji is taken with or without one U+FE0F, and is the same either way" {
  pictures = ends_of("Emoji").filter(it => Int(it) > 127).map(it => (Text("{it}"), Text("")))
  keycaps = "#*0123456789".chars.list().map(it => (Text("{it}"), Text("\u{20E3}")))
  for (base, cap) in pictures + keycaps {
    expect refusal("Ann {base}{cap}") is none and refusal("Ann {base}\u{FE0F}{cap}") is none
    expect look_alike("Ann {base}{cap}", "Ann {base}\u{FE0F}{cap}")
    expect refusal("Ann {base}\u{FE0F}\u{FE0F}{cap}") is not none
  }
}

test "U+FE0F is a hidden character anywhere else" {
  before = each("", "Ann", "Ann ", "Ann 2", "Ann #", "Ann.", "José", "李", "🍅 ")
  expect refusal("{before}\u{FE0F}{each("", "B", "🍅")}") is not none
}
