// The number of a customer's account with the supplier, by which a sale is known in a spreadsheet.
import unicode
import ./names

// Two numbers are the same if their keys are. A sale without a number has an empty key.
pub fn key_of(typed: Str) -> Text { names.spaceless_key(typed) }

// What's saved and shown for a number that was typed.
pub fn tidied(typed: Str) -> Text {
  if key_of(typed) == "" { "" } else { unicode.trim(typed) }
}

expect key_of("a - 7") == key_of("A-7") and key_of("A\u{a0}-\u{200b}7") == key_of("A-7")
expect key_of("007") != key_of("7") and key_of("A7") != key_of("A-7")
expect tidied(" a - 7 ") == "a - 7" and tidied(" \u{200b}") == ""
