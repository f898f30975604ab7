// What Excel does to an account number that it takes for a figure. A row with such an account would
// pay for a known sale again, as a new one.
import ./account_number { key_of }

const zero = ascii_set("0")

// The book's accounts as they were typed, under their keys without leading zeros.
pub type Spellings { accounts: Map<Text, List<Text>> = Map() }

pub fn Spellings.new() -> Spellings { Spellings {} }

pub fn Spellings.add(edit self, key: Str, account: Str) {
  @accounts.get_or_insert(without_zeros(key), []).push(account)
}

// Why a key that the book doesn't have may be one that Excel has changed.
pub fn Spellings.warning_for(self, key: Str) -> Text? {
  if @accounts.get(without_zeros(key)) is some(alike) {
    verb = if alike.size == 1 { "differs" } else { "differ" }
    return "Excel may have changed this account. The book has {alike.join(" and ")}, which {verb} only by leading zeros. Mend the file, or if it's another account, enter it by hand."
  }

  if not is_shortened(key) { return none }
  "Excel may have changed this account, since that's how it shortens a long number. Put the whole number in the file, as text."
}

// What's left of a key once Excel has dropped its leading zeros.
fn without_zeros(key: Str) -> Str { key[key.bytes.skip(0, zero)..] }

// Whether a key is written as Excel shortens a long number, such as 2.54712e+11.
fn is_shortened(key: Str) -> Bool {
  (figures, some(power)) = key.cut_text("e+") else return false
  (whole, fraction) = figures.cut(if figures.has(',') { ',' } else { '.' })
  is_digits("{whole}{fraction else ""}") and is_digits(power)
}

fn is_digits(text: Str) -> Bool { text != "" and text.bytes.all(byte => byte.is_digit()) }

expect ["007", "700", "000", "0a-07"].map(it => Text(without_zeros(it))) == ["7", "700", "", "a-07"]
expect is_shortened(key_of(each("2.54712E+11", "2,54712e+11", "1E+05", "25 E+3")))
expect not is_shortened(key_of(each("2E11", "2E-11", "E+11", "2E+", "A2E+11", "2E+1A", "1.2,3E+4")))
