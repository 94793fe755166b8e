// Says which of the three tests takes this character for nothing.
fn unseen_by(letter: Char) -> (Bool, Bool, Bool) {
  text: Text = "{letter}"
  (text.is_blank(), not shows_something(text), visibility_of(letter) is not :ordinary)
}

test unseen_by {
  'x'        => (false, false, false)
  '\u{A0}'   => (true, true, false)
  '\u{200B}' => (true, true, true)
  '\u{AD}'   => (false, true, true)
  '\u{3164}' => (false, true, true)
  '\u{FFFC}' => (false, false, true)
  '\u{2800}' => (false, false, true)
  '\u{E000}' => (false, false, true)
}
