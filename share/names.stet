// Names and units, as a reader sees them.
import unicode

// Names have the same key if they differ only in case, in spacing, or in characters that don't
// show.
pub fn key(name: Str) -> Text {
  unicode.name_key(unicode.words(without(name, unicode.is_default_ignorable)).join(" "))
}

// Each wording is a dimension's name, and how it's measured.
pub fn is_rewording(earlier: (Str, Str), later: (Str, Str)) -> Bool {
  claim if earlier == later { not result }

  key(earlier.0) != key(later.0) or key(earlier.1) != key(later.1)
}

// One of these can set the direction of all the text that follows it, and so reverse a figure.
fn is_direction_control(character: Char) -> Bool {
  character is '\u{202a}'..='\u{202e}' | '\u{2066}'..='\u{2069}'
}

pub fn has_direction_control(text: Str) -> Bool {
  for character in text.chars {
    if is_direction_control(character) { return true }
  }

  false
}

pub fn without_direction_controls(text: Str) -> Text { without(text, is_direction_control) }

fn without(text: Str, is_unwanted: fn(Char) -> Bool) -> Text {
  var kept = ""
  for character in text.chars {
    if not is_unwanted(character) { kept.push_char(character) }
  }

  kept
}
