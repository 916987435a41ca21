// A name goes into other people's mail, where a line break would let it pass for our own words.

// A control character, or the line or paragraph separator.
fn is_control(char: Char) -> Bool {
  char is '\u{0}'..='\u{1f}' | '\u{7f}'..='\u{9f}' | '\u{2028}' | '\u{2029}'
}

pub fn is_one_line(name: Str) -> Bool { not name.chars.any(is_control) }
