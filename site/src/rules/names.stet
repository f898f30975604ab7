import unicode
import ./refusal { Refusal }

// Statements name people, teams and kits, so no two of a kind may share a name.
pub fn checked(typed: Str, taken: [Text]) -> Text {
  name = unicode.trim(typed)
  if name.is_empty() { fail Refusal.no_name }
  if taken.any(other => unicode.name_key(other) == unicode.name_key(name)) {
    fail Refusal.name_taken
  }

  name
}

// What's left to compare of a text in which case and spaces don't count.
pub fn spaceless_key(typed: Str) -> Text {
  var kept = ""
  for char in typed.chars {
    if not char.is_space() and not unicode.is_default_ignorable(char) { kept.push_char(char) }
  }

  unicode.name_key(kept)
}
