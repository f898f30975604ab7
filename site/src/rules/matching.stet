// Finds the sale that each row of a spreadsheet is about.
import unicode
import ./account_number { key_of, is_shortened, without_zeros }
import ./dates { Day }
import ./facts { parse_day }
import ./register { Register }
import ./sale { SaleId }
import ./sheet { Problem, Row }

pub type Subject = new | known(SaleId) | removed | unclear(Problem)

// A customer, a kit and a sale date, by which a sale without a number is recognized.
type Likeness = (Text, Text, Day)

fn likeness(customer: Str, kit: Str, sold_on: Day) -> Likeness {
  (unicode.name_key(customer), unicode.name_key(kit), sold_on)
}

fn likeness_of(row: Row) -> Likeness? {
  likeness(row.cell(:customer), row.cell(:kit), try parse_day(row.cell(:sold_on)))
}

// The subject of each of the rows.
pub fn subjects(rows: [Row], register: Register) -> List<Subject> {
  var by_account = Map<Text, Subject>(), unnumbered = Map<Likeness, List<SaleId>>()
  var spellings = Map<Text, List<Text>>()
  for _, account in register.removed_accounts {
    key = key_of(account)
    by_account[key] = :removed
    spellings.get_or_insert(without_zeros(key), []).push(account)
  }

  for id, sale in register.sales {
    key = sale.account_key()
    if key != "" {
      by_account[key] = :known(id)
      spellings.get_or_insert(without_zeros(key), []).push(sale.account)
    } else {
      unnumbered.get_or_insert(likeness(sale.customer, sale.kit.name, sale.sold_on), []).push(id)
    }
  }

  // A row counts as a rival even if it has another problem, since it may be the right one.
  keys = rows.map(row => key_of(row.cell(:account)))
  var rows_with = Map<Text, List<Int>>(), rivals = Map<Likeness, List<Int>>()
  for at, row in rows {
    rows_with.get_or_insert(keys[at], []).push(row.number)
    if keys[at] != "" and not by_account.has(keys[at]) and likeness_of(row) is some(alike) {
      rivals.get_or_insert(alike, []).push(row.number)
    }
  }

  List.filled_by(rows.size, at => {
    if keys[at] == "" { return unclear("It has no account.") }

    // This comes first, since Excel shortens neighboring accounts to the same one.
    if not by_account.has(keys[at]) and excel_warning(keys[at], spellings) is some(warning) {
      return unclear(warning)
    }

    if rows_with[keys[at]].size > 1 {
      return unclear("The same account is in rows {listed(rows_with[keys[at]])}.")
    }

    if by_account.get(keys[at]) is some(subject) { return subject }
    alike = likeness_of(rows[at]) else return Subject.new
    only_match(unnumbered.get(alike) else return Subject.new, rivals[alike])
  })
}

// Why an unknown account may be one that Excel has changed. `spellings` has the book's accounts,
// under their keys without leading zeros.
fn excel_warning(key: Str, spellings: Map<Text, List<Text>>) -> Text? {
  if spellings.get(without_zeros(key)) is some(accounts) {
    verb = if accounts.size == 1 { "differs" } else { "differ" }
    return "Excel may have changed this account. The book has {accounts.join(" and ")}, which {verb} only by leading zeros. Mend the file, or if it's another account, enter it by hand."
  }

  if not is_shortened(key) { return none }
  "Excel may have changed this account, since that's how it shortens a long number. Put the whole number in the file, as text."
}

fn only_match(sales: [SaleId], rows: [Int]) -> Subject {
  [id] = sales else return unclear(
    "Sales {listed(sales.map(it => Int(it)))} have this customer, kit and sale date, and no account. Number them by hand."
  )

  if rows.size == 1 { return :known(id) }
  unclear(
    "Rows {listed(rows)} have the customer, kit and sale date of sale {Int(id)}, which has no account. Number it by hand."
  )
}

fn unclear(sentence: Str) -> Subject { :unclear(Problem { sentence }) }

// Thousands of rows could share an account, so only the first few are named.
fn listed(numbers: [Int]) -> Text {
  require numbers.size >= 2

  named = numbers[..min(numbers.size - 1, 4)].map(number => "{number}").join(", ")
  if numbers.size > 5 { return "{named} and {numbers.size - 4} others" }
  "{named} and {numbers[numbers.size - 1]}"
}

expect listed([6, 7]) == "6 and 7" and listed([2, 3, 4, 5, 6]) == "2, 3, 4, 5 and 6"
expect listed([2, 3, 4, 5, 6, 7]) == "2, 3, 4, 5 and 2 others"
