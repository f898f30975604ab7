import ./fixtures { amina, details_of, on, open_register, sale_by, year_end }
import ./register { SaleDetails }

// Wanjiru buys a lantern on 5 March for each of these accounts.
fn register_with(accounts: [Str]) -> Register {
  var register = open_register()
  usual = details_of(sale_by([(amina, 100)], on(3, 5)))
  for account in accounts {
    _ = register.save_sale(none, SaleDetails { ..usual, account }, year_end)
  }

  register
}

fn subjects_of(lines: [Str], register: Register) -> List<Subject> {
  subjects(sheet.read("Account,Customer,Kit,Sold on\n{lines.join("\n")}").rows, register)
}

const first = Subject.known(SaleId(1))

test "a row is about the sale with its account, whatever the case and spaces but not the zeros" {
  expect subjects_of(["a - 07", "A-7,Wanjiru,Lantern,5/3/2026"], register_with(["A-07"]))
    == [first, :new]
}

test "an unknown account goes to the sale with no number and the same customer, kit and date" {
  lines = [
    "1,WANJIRU,lantern,5/3/2026", "2,Njeri,Lantern,5/3/2026", "3,Wanjiru,Radio,5/3/2026",
    "4,Wanjiru,Lantern,3/5/2026", "A-2,Wanjiru,Lantern,5/3/2026", ",Wanjiru,Lantern,5/3/2026",
  ]

  expect subjects_of(lines, register_with(["", "A-2"]))
    == [first, :new, :new, :new, :known(SaleId(2)), unclear("It has no account.")]
}

test "a match that isn't one to one is unclear" {
  lines = ["1,Wanjiru,Lantern,5/3/2026", "2,Wanjiru,Lantern,2026-03-05"]
  two_rows = unclear(
    "Rows 2 and 3 have the customer, kit and sale date of sale 1, which has no account. Number it by hand."
  )
  two_sales = unclear(
    "Sales 1 and 2 have this customer, kit and sale date, and no account. Number them by hand."
  )

  expect subjects_of(lines, register_with([""])) == [two_rows, two_rows]
  expect subjects_of(lines[..1], register_with(["", ""])) == [two_sales]
  expect subjects_of(lines, register_with(["", ""])) == [two_sales, two_sales]
  expect subjects_of(lines, register_with([])) == [:new, :new]
}

test "rows that share an account are all unclear, even if it's a known one" {
  shared = unclear("The same account is in rows 2 and 4.")
  expect subjects_of(["C-5", "C-6", "c-5"], register_with(each(["C-5"], ["C-7"])))
    == [shared, :new, shared]
}

test "a removed sale's account isn't given to a sale that's like it" {
  var register = register_with(["", "A-2"])
  register.remove_sale(SaleId(2))
  expect subjects_of(["a-2,Wanjiru,Lantern,5/3/2026", "A-1,Wanjiru,Lantern,5/3/2026"], register)
    == [:removed, first]
}

type Zeros = Int where 0 <= it <= 2

table Digits | text: Str {
  zero       | "0"
  seven      | "7"
  seventy    | "70"
  round      | "100000000000"
  phone      | "254712345678"
  next_phone | "254712345679"
}

data Account { zeros: Zeros, digits: Digits }

fn Account.typed(self) -> Text { "0".repeat(@zeros) + @digits.text }

// Excel drops leading zeros, and keeps just six figures of a number that has twelve.
fn Account.through_excel(self, has_decimal_comma: Bool) -> Text {
  match @digits {
    :round => "1E+11"
    :phone | :next_phone => if has_decimal_comma { `"2,54712E+11"` } else { "2.54712E+11" }
    else => @digits.text
  }
}

test "a sale's account that has been through Excel never makes a new sale, and other accounts do" (
  drawn: List<(Account, Bool)>,
  account: Account,
  has_decimal_comma: Bool,
) {
  is_removed = Map.of(drawn, ((it, is_gone)) => (it.typed(), is_gone))
  var register = register_with(is_removed.keys().map(it => it[..]))
  for id, sale in copy register.sales {
    if is_removed[sale.account] { register.remove_sale(id) }
  }

  saved = drawn.map(((it, _)) => "{it.through_excel(has_decimal_comma)},Njeri,Lantern,5/3/2026")
  for line in saved { expect subjects_of([line], register) != [:new] }

  subject = subjects_of(["{account.typed()},Njeri,Lantern,5/3/2026"], register)[0]
  expect (subject == :new) == drawn.all(((it, _)) => it.digits != account.digits)
  expect (subject is :known(_) | :removed) == is_removed.has(account.typed())
}

fn reason_in(subject: Subject) -> Text {
  if subject is :unclear(problem) { problem.sentence } else { "" }
}

test "rows that Excel has shortened alike are told so, unless the book has that very account" {
  subjects = subjects_of(["2.54712E+11", "2.54712e+11"], register_with([]))
  expect subjects.all(it => reason_in(it).starts_with("Excel may have changed"))
  expect subjects_of(["2.54712e+11"], register_with(["2.54712E+11"])) == [first]
}

test "each account that differs only by leading zeros is named, and an unnumbered sale isn't given it" {
  subjects = subjects_of(["0 7,Wanjiru,Lantern,5/3/2026"], register_with(["007", "7", "70", ""]))
  expect reason_in(subjects[0]).contains("The book has 007 and 7, which differ only")
}
