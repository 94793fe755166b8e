// For tests of names, which try every kind of character.
import unicode

// Returns the first and the last character of each run that Unicode gives this property.
pub fn ends_of(property: Str) -> List<Char> {
  (unicode.property_ranges(property) else panic("Unicode has it")).filter_map(it => Char.of(it))
}
