// What counts as blank or invisible. The app has three tests, and invisible.tests compares them.
//
// - Stet's own `is_blank` knows whitespace and five zero-width characters. A person's or a season's
//   name can't be blank, and a record and the scale leave out a variety that is.
// - `shows_something` also knows the other ignorable characters, such as a soft hyphen. A reason or
//   a reply has to show something, and a prize card leaves out a variety that doesn't.
// - `visibility_of` knows the ignorable characters and the shapeless ones, such as U+FFFC. It's
//   only for people's names, where one that's hidden would let someone pose as a rival.
//   src/name_characters.stet refuses them, and src/name_looks.stet compares names without them.
import unicode

pub fn shows_something(text: Str) -> Bool {
  unicode.words(text)
    .any(word => not unicode.trim_where(word, unicode.is_default_ignorable).is_empty())
}

// Unicode says to draw nothing for an ignorable character, though a script may need one, such as a
// joiner. It gives a shapeless one no shape, so a font may draw nothing. Whitespace and control
// characters are neither, and are left to the caller.
pub type Visibility = ordinary | ignorable | shapeless

pub fn visibility_of(letter: Char) -> Visibility {
  if unicode.is_default_ignorable(letter) { return :ignorable }
  has_no_shape =
    unicode.category(letter) is :format | :private_use | :unassigned or empty_shapes.has(letter)
  if has_no_shape { :shapeless } else { :ordinary }
}

// These count as symbols, letters or marks, so no category tells that they draw nothing.
const empty_shapes: List<Char> = [
  '\u{2800}',   // Braille pattern blank
  '\u{303F}',   // ideographic half fill space
  '\u{FFFC}',   // object replacement character
  '\u{13441}',  // Egyptian hieroglyph full blank
  '\u{13442}',  // Egyptian hieroglyph half blank
  '\u{16FE4}',  // Khitan small script filler
  '\u{1D159}',  // musical symbol null notehead
]
