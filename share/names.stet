// Names, as a reader sees them.
import unicode

// Names have the same key if they differ only in case, in spacing, or in characters that don't
// show.
pub fn key(name: Str) -> Text {
  unicode.name_key(unicode.words(without(name, unicode.is_default_ignorable)).join(" "))
}

fn without(text: Str, is_unwanted: fn(Char) -> Bool) -> Text {
  var kept = ""
  for character in text.chars {
    if not is_unwanted(character) { kept.push_char(character) }
  }

  kept
}
