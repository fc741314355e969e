// How wide the words in the panel are, in ems. The viewer chooses the font, so these are estimates.
// No letter of Liberation Serif Bold or Liberation Sans is more than 8% wider.
import unicode

const ordinary = 0.56
const capital = 0.78

// The characters that aren't as wide as `unlisted_width` would say.
table Group | ems: F64 | chars: Str {
  narrow    | 0.30     | " .,'il"
  small_t   | 0.32     | "t"
  plain     | ordinary | "ґșț‐–‘’‚“”„•€"
  broad     | capital  | "ßøďŉŵπσφψωώжмъыюҐȘȚ¿©®"
  wide      | 0.91     | "mwæœĲΉΎΏΦΨΩЂЋФфшщљњ&¼½¾"
  widest    | 1.13     | "MWÆŒŴΜЉЊЖМШЩЫЮ@%"
}

const listed: Map<Char, F64> =
  Map.of_pairs(Group.all.flat_map(group => group.chars.char_list().map(char => (char, group.ems))))

pub fn width(words: Str) -> F64 {
  var ems = 0.0
  for char in words.chars { ems += listed.get(char) else unlisted_width(char) }
  ems
}

fn unlisted_width(char: Char) -> F64 {
  if is_everyday(char) {
    return if unicode.is_upper(char) { capital } else { ordinary }
  }

  if is_rare(char) {
    return if unicode.is_upper(char) { 1.45 } else { 1.15 }
  }

  // An accent that's typed apart can widen its letter, or have it drawn in a wider font.
  if char is '\u{300}'..='\u{36f}' | '\u{483}'..='\u{489}' { return 0.3 }
  F64(unicode.char_width(char)) * ordinary
}

// These are the usual letters and marks of Latin, Greek and Cyrillic.
fn is_everyday(char: Char) -> Bool {
  char is ' '..='~' | '\u{a0}'..='\u{17f}' | '\u{384}'..='\u{3ce}' | '\u{400}'..='\u{45f}'
}

// Any other letter or mark of those scripts may come from another font, so it gets plenty of room.
// So does the sign that's drawn in place of a control character.
fn is_rare(char: Char) -> Bool {
  char.is_unsafe_to_print()
    or (unicode.char_width(char) == 1
      and unicode.script(char) is :latin | :greek | :cyrillic | :common)
}
