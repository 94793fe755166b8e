import ./helpers/characters { ends_of }

test look_alike {
  "Ann", "A\u{200B}nn"                       => true
  "Ann", "\u{410}nn"                         => true
  "Ann", "\u{430}NN"                         => true
  "Ann", "\u{FF21}\u{1D5C7}n"                => true
  "Ann Lee", " ann \u{A0} lee"               => true
  "Bo", "\u{412}\u{43E}"                     => true
  "Zoë", "\u{396}\u{3BF}\u{451}"             => true
  "O'Neil", "O\u{2019}Neil"                  => true
  "Bill", "BiI1"                             => true
  "Ian", "lan"                               => true
  "Olga", "0lga"                             => true
  "Strauß", "STRAUSS"                        => true
  "DAVE", "\u{13A0}\u{13AA}\u{13D9}\u{13AC}" => true
  "Ann", "\u{A4EE}\u{A4E0}\u{A4E0}"          => true
  "Tim", "T\u{131}\u{307}m"                  => true
  "Bill", "Bi\u{2223}\u{2223}"               => true
  "BO", "B\u{3007}"                          => true
  "O'Neil", "O\u{2032}Neil"                  => true
  "İpek", "ipek"                             => true
  "Żak", "Zak"                               => false
  "Ann", "Anne"                              => false
  "Ann Lee", "AnnLee"                        => false
  "Jose", "José"                             => false
  "Ian", "Lan"                               => false
  "Ali", "All"                               => false
  "Анна", "Инна"                             => false
}

test "each look-alike has a twin, and survives being normalized" {
  for (look_alikes, plain) in twins {
    expect letters_of(look_alikes).map(plain_twin) == plain.chars.list()
    for letter in look_alikes.chars { expect Int(letter) > 127 }
  }
}

test "letters that are alike have the same outline, in either case" {
  listed = twins.flat_map(pair => pair.0.chars.list()) + List.filled_by(128, code => Char(u8(code)))
  letters = listed + listed.map(unicode.upper_char) + listed.map(unicode.lower_char)
  for a in letters {
    expect letters.filter(b => is_like(a, b) and outline_of(a) != outline_of(b)) == []
  }
}

test "an invisible character never makes a new name" (before: Text, after: Text) {
  hidden = each("\u{200B}", "\u{200D}", "\u{AD}", "\u{2060}", "\u{FEFF}")
  expect look_alike("{before}a{after}", "{before}{hidden}a{after}")
}

test "an accent can't hide on top of the same accent" {
  expect look_alike("José", "José\u{301}")
  expect ends_of("Nonspacing_Mark").filter(it => not look_alike("Bo{it}", "Bo{it}{it}")) == []
}
