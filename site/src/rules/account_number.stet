// The number of a customer's account with the supplier, by which a sale is known in a spreadsheet.
import unicode

const zero = ascii_set("0")

// Two numbers are the same if their keys are. A sale without a number has an empty key.
pub fn key_of(typed: Str) -> Text {
  var kept = ""
  for char in typed.chars {
    if not char.is_space() and not unicode.is_default_ignorable(char) { kept.push_char(char) }
  }

  unicode.name_key(kept)
}

// What's saved and shown for a number that was typed.
pub fn tidied(typed: Str) -> Text {
  if key_of(typed) == "" { "" } else { unicode.trim(typed) }
}

// What's left of a key once Excel has dropped its leading zeros.
pub fn without_zeros(key: Str) -> Str { key[key.bytes.skip(0, zero)..] }

// Whether a key is written as Excel shortens a long number, such as 2.54712e+11.
pub fn is_shortened(key: Str) -> Bool {
  (figures, some(power)) = key.cut_text("e+") else return false
  (whole, fraction) = figures.cut(if figures.has(',') { ',' } else { '.' })
  is_digits("{whole}{fraction else ""}") and is_digits(power)
}

fn is_digits(text: Str) -> Bool { text != "" and text.bytes.all(byte => byte.is_digit()) }

expect key_of("a - 7") == key_of("A-7") and key_of("A\u{a0}-\u{200b}7") == key_of("A-7")
expect key_of("007") != key_of("7") and key_of("A7") != key_of("A-7")
expect tidied(" a - 7 ") == "a - 7" and tidied(" \u{200b}") == ""
expect ["007", "700", "000", "0a-07"].map(it => Text(without_zeros(it))) == ["7", "700", "", "a-07"]
expect is_shortened(key_of(each("2.54712E+11", "2,54712e+11", "1E+05", "25 E+3")))
expect not is_shortened(key_of(each("2E11", "2E-11", "E+11", "2E+", "A2E+11", "2E+1A", "1.2,3E+4")))
