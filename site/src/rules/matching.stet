// Finds the sale that each row of a spreadsheet is about.
import unicode
import ./account_number { key_of }
import ./dates { Day }
import ./excel { Spellings }
import ./facts { parse_day }
import ./register { Register }
import ./sale { SaleId }
import ./sheet { Problem, Row }

pub type Subject = new | known(SaleId) | removed | unclear(Problem)

// A customer, a kit and a sale date, by which a sale without a number is recognized.
type Likeness = (Text, Text, Day)

fn likeness(customer: Str, kit: Str, sold_on: Day) -> Likeness {
  (unicode.name_key(customer), unicode.name_key(kit), sold_on)
}

fn likeness_of(row: Row) -> Likeness? {
  likeness(row.cell(:customer), row.cell(:kit), try parse_day(row.cell(:sold_on)))
}

// The subject of each of the rows.
pub fn subjects(rows: [Row], register: Register) -> List<Subject> {
  book = BookIndex(register)
  keys = rows.map(row => key_of(row.cell(:account)))
  file = FileIndex(rows, keys, book)
  List.filled_by(rows.size, at => subject_of(rows[at], keys[at], book, file))
}

fn subject_of(row: Row, key: Str, book: BookIndex, file: FileIndex) -> Subject {
  if key == "" { return unclear("It has no account.") }

  // This comes first, since Excel shortens neighboring accounts to the same one.
  if book.excel_warning(key) is some(warning) { return unclear(warning) }
  if file.by_account[key].size > 1 {
    return unclear("The same account is in rows {listed(file.by_account[key])}.")
  }

  if book.by_account.get(key) is some(subject) { return subject }
  alike = likeness_of(row) else return :new
  only_match(book.unnumbered.get(alike) else return :new, file.rivals[alike])
}

// The book's sales, by what a row could know them by.
type BookIndex {
  by_account: Map<Text, Subject> = Map(),
  unnumbered: Map<Likeness, List<SaleId>> = Map(),
  spellings: Spellings = Spellings(),
}

fn BookIndex.new(register: Register) -> BookIndex {
  var index = BookIndex {}
  for _, account in register.removed_accounts { index.add(key_of(account), account, :removed) }
  for id, sale in register.sales {
    key = sale.account_key()
    if key != "" {
      index.add(key, sale.account, :known(id))
    } else {
      alike = likeness(sale.customer, sale.kit.name, sale.sold_on)
      index.unnumbered.get_or_insert(alike, []).push(id)
    }
  }

  index
}

fn BookIndex.add(edit self, key: Str, account: Str, take subject: Subject) {
  @by_account[key] = subject
  @spellings.add(key, account)
}

// An account that the book has is never in doubt.
fn BookIndex.excel_warning(self, key: Str) -> Text? {
  if @by_account.has(key) { none } else { @spellings.warning_for(key) }
}

// The numbers of the file's rows. Rivals have an account that the book doesn't, and could be about
// the same unnumbered sale.
type FileIndex {
  by_account: Map<Text, List<Int>> = Map(),
  rivals: Map<Likeness, List<Int>> = Map(),
}

// `keys` has the key of each row's account.
fn FileIndex.new(rows: [Row], keys: [Text], book: BookIndex) -> FileIndex {
  var index = FileIndex {}
  for at, row in rows {
    key = keys[at]
    index.by_account.get_or_insert(key, []).push(row.number)

    // A row counts as a rival even if it has another problem, since it may be the right one.
    if key != "" and not book.by_account.has(key) and likeness_of(row) is some(alike) {
      index.rivals.get_or_insert(alike, []).push(row.number)
    }
  }

  index
}

fn only_match(sales: [SaleId], rows: [Int]) -> Subject {
  [id] = sales else return unclear(
    "Sales {listed(sales.map(it => Int(it)))} have this customer, kit and sale date, and no account. Number them by hand."
  )

  if rows.size == 1 { return :known(id) }
  unclear(
    "Rows {listed(rows)} have the customer, kit and sale date of sale {Int(id)}, which has no account. Number it by hand."
  )
}

fn unclear(sentence: Str) -> Subject { :unclear(Problem { sentence }) }

// Thousands of rows could share an account, so only the first few are named.
fn listed(numbers: [Int]) -> Text {
  require numbers.size >= 2

  named = numbers[..min(numbers.size - 1, 4)].map(number => "{number}").join(", ")
  if numbers.size > 5 { return "{named} and {numbers.size - 4} others" }
  "{named} and {numbers[numbers.size - 1]}"
}

expect listed([6, 7]) == "6 and 7" and listed([2, 3, 4, 5, 6]) == "2, 3, 4, 5 and 6"
expect listed([2, 3, 4, 5, 6, 7]) == "2, 3, 4, 5 and 2 others"
