// A name goes into other people's mail, where a line break would let it pass for our own words.
import calls
import unicode

// A control character, or the line or paragraph separator.
fn is_control(char: Char) -> Bool {
  char is '\u{0}'..='\u{1f}' | '\u{7f}'..='\u{9f}' | '\u{2028}' | '\u{2029}'
}

pub fn is_one_line(name: Str) -> Bool { not name.chars.any(is_control) }

// For a name that's being entered. This isn't a `where`, since saved names have to go on opening.
pub fn check_entered(name: Str, field: Str = "name") {
  if not is_one_line(name) {
    fail calls.invalid(
      "Enter a name with no line breaks, tabs or other control characters.",
      field: field,
    )
  }
}

pub fn on_one_line(name: Str) -> Text {
  var line = ""
  for char in name.chars {
    line.push_char(if is_control(char) { ' ' } else { char })
  }

  line
}

// Capitals make no difference, and nor does spacing, which the page doesn't show.
pub fn are_same(one: Str, other: Str) -> Bool { key_of(one) == key_of(other) }

fn key_of(name: Str) -> Text { unicode.name_key(on_one_line(name).words().list().join(" ")) }
