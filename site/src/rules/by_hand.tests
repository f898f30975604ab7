// Generated files, imported into generated books, beside a clerk who types each row into the forms.
// The clerk follows README.md, and shares only the forms' own checks with the import.
import json
import ../desk { import_into }
import ./book { Book }
import ./dates { Day, days_after }
import ./fixtures { amina, brian, details_of, lantern, on, open_register, year_end }
import ./register { Register, SaleDetails, records_of, tamper }
import ./sale { Kit, Sale, SaleId, Share }
import ./sheet { Column }
import ./steps { Step, Which, take_step }

// There are few of everything, so that rows meet each other and the book's sales.
type Number = Int where 0 <= it <= 10
type Wait = Int where 0 <= it <= 3
type Name = wanjiru | njeri | kamau
type Product = lantern | radio | torch

table Sellers | cell: Str              | brians: Int {
  brian       | "brian"                | 100
  even        | "Brian; Amina"         | 50
  uneven      | "Brian 60%; Amina 40%" | 60
  reversed    | "Amina 40%; Brian 60%" | 60
}

data Line {
  account: Number,
  is_whole: Bool,
  customer: Name?,
  phone: Which?,
  kit: Product?,
  sellers: Sellers?,
  sold: Which?,
  installed: Wait?,
  cancelled: Wait?,
  reason: Which?,
  is_ticked: Bool,
}

// Chance alone would seldom give a row all that a new sale needs.
fn Line.completed(self) -> Line {
  if not @is_whole { return self }
  Line {
    ..self,
    customer: @customer else :wanjiru,
    kit: @kit else :lantern,
    sellers: @sellers else :brian,
    sold: @sold else 1,
    reason: if @cancelled is none { none } else { @reason },
  }
}

fn Line.typed_account(self) -> Text {
  match @account {
    0 => ""
    8 => "0a-2"
    9 => "00a-4"
    10 => "2.5E+11"
    else => "a-{@account}"
  }
}

fn Line.sold_on(self) -> Day? { on(try @sold, 16) }
fn Line.installed_on(self) -> Day? { days_after(on(1, 16), 12 * try @installed) }
fn Line.cancelled_on(self) -> Day? { days_after(on(2, 9), 15 * try @cancelled) }

fn date_cell(date: Day?) -> Text { date.map(it => "{it.day}/{it.month}/{it.year}") else "" }

fn file_of(lines: [Line]) -> Text {
  var text = "Account,Customer,Phone,Kit,Sold by,Sold on,Installed on,Cancelled on,Reason,Other\n"
  for line in lines {
    cells: List<Text> = [
      line.typed_account(),
      line.customer?.name else "",
      line.phone.map(it => "07{it}") else "",
      line.kit?.name else "",
      line.sellers?.cell else "",
      date_cell(line.sold_on()),
      date_cell(line.installed_on()),
      date_cell(line.cancelled_on()),
      line.reason.map(it => "Reason {it}") else "",
      "x\n",
    ]

    text.add(cells.join(","))
  }

  text
}

// A sale's id picks its customer, whether it has an account, and whether its sellers are ones that
// a row can name. Sale 2 is removed once it has its account.
fn book_after(history: [Step]) -> Book {
  var book = Book(open_register())
  for step in history { take_step(edit book, step) }
  edit register = book.register
  register.save_kit(none, Kit { ..lantern(), name: "Radio", at_installation: 77 })
  for id in register.sales.keys() {
    account = if Int(id) % 2 == 0 { "a-{Int(id)}" } else { "" }
    customer = Name.all[Int(id) % 3].name
    var details = SaleDetails { ..details_of(register.sales[id]), account, customer }
    if Int(id) % 3 == 1 { details.shares = shares_of(:uneven) }
    _ = register.save_sale(id, details, year_end)
  }

  if register.sales.has(SaleId(2)) { register.remove_sale(SaleId(2)) }
  book
}

fn is_like(line: Line, sale: Sale) -> Bool {
  sale.account == ""
    and line.customer?.name == sale.customer
    and line.kit?.name == sale.kit.name.lower_ascii()
    and line.sold_on() == sale.sold_on
}

fn has_account(register: Register, account: Str) -> Bool {
  register.sales.any((_, sale) => sale.account == account)
    or register.removed_accounts.values().has(account)
}

fn may_be_from_excel(register: Register, account: Str) -> Bool {
  account == "2.5E+11"
    or ["", "0", "00"].any(zeros => has_account(register, "{zeros}{account.replace("0", "")}"))
}

type LeftOut {}

fn sale_for(line: Line, lines: [Line], register: Register) -> SaleId? {
  if line.account == 0 or lines.count(it => it.account == line.account) > 1 { fail LeftOut {} }
  ids = register.sales.keys()
  if has_account(register, line.typed_account()) {
    return ids.first_where(id => register.sales[id].account == line.typed_account())
      else fail LeftOut {}
  }

  if may_be_from_excel(register, line.typed_account()) { fail LeftOut {} }
  alike = ids.filter(id => is_like(line, register.sales[id]))
  id = try alike.first()
  rivals = lines.filter(it => it.account != 0 and not has_account(register, it.typed_account()))
  if alike.size > 1 or rivals.count(it => is_like(it, register.sales[id])) > 1 { fail LeftOut {} }
  id
}

fn shares_of(sellers: Sellers) -> List<Share> {
  var shares: List<Share> = [Share { agent: brian, percent: sellers.brians }]
  if sellers != :brian {
    shares.push(Share { agent: amina, percent: 100 - sellers.brians })
  }

  if sellers == :reversed { shares.reverse() }
  shares
}

// What the clerk leaves in a field.
fn typed<T: Copy + Owned>(in_book: T?, in_row: T?, corrects: Bool) -> T? {
  if in_row is none or in_book is not none and not corrects { in_book } else { in_row }
}

fn present(text: Text?) -> Text? {
  if text == "" { none } else { text }
}

// Types a row in, cancellation and all. One that the book had already keeps its place.
fn type_in(edit register: Register, id: SaleId?, line: Line, corrects: Bool) -> SaleId {
  sale = id.map(it => copy register.sales[it])
  var kit = sale?.kit, shares = sale?.shares
  if line.kit is some(named) and named.name != kit?.name.lower_ascii() {
    on_sale = register.kits.first_where(it => it.name.lower_ascii() == named.name)
    kit = typed(kit, on_sale else fail LeftOut {}, corrects)
  }

  if line.sellers is some(named) and Set.of(shares_of(named)) != Set.of(shares else []) {
    shares = typed(shares, shares_of(named), corrects)
  }

  details = SaleDetails {
    account: line.typed_account(),
    customer: typed(sale?.customer, line.customer.map(it => Text(it.name)), corrects) else "",
    phone: typed(present(sale?.phone), line.phone.map(it => "07{it}"), corrects) else "",
    kit: kit else fail LeftOut {},
    shares: shares else [],
    sold_on: typed(sale?.sold_on, line.sold_on(), corrects) else fail LeftOut {},
    installed_on: typed(sale?.installed_on, line.installed_on(), corrects),
  }

  if id is some(known) { register.forget_return(known) }
  saved = register.save_sale(id, details, year_end)
  reason = typed(present(sale?.returned?.reason), line.reason.map(it => "Reason {it}"), corrects)
  match typed(sale?.returned?.on, line.cancelled_on(), corrects) {
    some(date) => register.record_return(saved, date, reason else "", year_end)
    none => if reason is not none { fail LeftOut {} }
  }

  if sale?.returned?.number is some(place) {
    tamper(edit register, sales => if edit sales[saved].returned is some(back) {
      back.number = place
    })
  }

  saved
}

fn typed_by_hand(start: Register, lines: [Line]) -> Register {
  var register = copy start, cancellations = List<(Day, SaleId, Text)>()
  for line in lines {
    id = sale_for(line, lines, start) catch _ { continue }

    // A row whose correction would be refused is left out even if it isn't ticked.
    var trial = copy register
    _ = type_in(edit trial, id, line, true) catch _ { continue }
    trial = copy register
    saved = type_in(edit trial, id, line, line.is_ticked) catch _ { continue }
    if start.sales.get(saved)?.returned is none and copy trial.sales[saved].returned is some(back) {
      cancellations.push((back.on, saved, back.reason))
      trial.forget_return(saved)
    }

    register = trial
  }

  for (date, id, reason) in cancellations.sorted_by(it => it.0) {
    register.record_return(id, date, reason, year_end)
  }

  register
}

// Longer files would have little but rows that share an account.
type Lines = List<Line> where it.size <= 6

fn ticks_in(lines: [Line]) -> List<Int> {
  List.filled_by(lines.size, at => at + 2).filter(row => lines[row - 2].is_ticked)
}

test "an import leaves the records that typing it would, and again it changes nothing" (
  history: List<Step>,
  drawn: Lines,
) {
  lines = drawn.map(line => line.completed())
  var book = book_after(history)
  expected = typed_by_hand(book.register, lines)
  _ = import_into(edit book, file_of(lines), ticks: ticks_in(lines), on: year_end)
  expect records_of(book.register) == expected and book.is_sound()

  once = copy book
  again = import_into(edit book, file_of(lines), on: year_end)
  expect book == once and again.months.all(it => it.changes.is_empty())
}

test "the cells that change in a book are just those that the preview showed" (
  history: List<Step>,
  drawn: Lines,
) {
  lines = drawn.map(line => line.completed())
  var book = book_after(history)
  var expected = cells_of(book.register)
  var next_id = book.register.sales.size + book.register.removed.size
  for outcome in import_into(
    edit book,
    file_of(lines),
    ticks: ticks_in(lines),
    on: year_end,
  ).outcomes {
    is_ticked = outcome.kind == :correction and lines[outcome.row - 2].is_ticked
    if outcome.problem != "" and not is_ticked { continue }
    if outcome.kind == :new { next_id += 1 }
    for change in outcome.additions + if is_ticked { outcome.corrections } else { [] } {
      key = (outcome.sale else SaleId(next_id), change.column)
      expect (expected.get(key) else "") == change.was
      expected[key] = change.now
    }
  }

  expect cells_of(book.register) == expected
}

fn cells_of(register: Register) -> Map<(SaleId, Column), Text> {
  var cells = Map<(SaleId, Column), Text>()
  for id, sale in register.sales {
    for column in Column.all {
      cells[(id, column)] = sheet.cell_for(sale, column, register.roster)
    }
  }

  cells.retain((_, cell) => cell != "")
  cells
}

test "the pay that a preview doesn't list stays as it was, and the rest becomes what it lists" (
  history: List<Step>,
  drawn: Lines,
  has_paid: Bool,
) {
  lines = drawn.map(line => line.completed())
  var book = book_after(history)
  if has_paid and book.open_months(year_end).size > 1 {
    book.pay(book.drafts(year_end)[0], "", year_end)
  }

  var owed = figures_of(book)
  for month in import_into(edit book, file_of(lines), ticks: ticks_in(lines), on: year_end).months {
    for change in month.changes {
      key = "{month.month} {change.name}"
      expect (owed.get(key) else (0, 0)) == (change.before.pay, change.before.shortfall)
      owed[key] = (change.after.pay, change.after.shortfall)
    }
  }

  owed.retain((_, figures) => figures != (0, 0))
  expect figures_of(book) == owed
}

fn figures_of(book: Book) -> Map<Text, (Int, Int)> {
  var found = Map<Text, (Int, Int)>()
  for draft in book.drafts(year_end) {
    for it in draft.statements {
      found["{draft.month} {it.payee.name}"] = (it.payout(), -it.carried_forward())
    }
  }

  found.retain((_, figures) => figures != (0, 0))
  found
}

test "importing a download changes nothing, even with every row ticked" (history: List<Step>) {
  var book = book_after(history)
  before = copy book
  ticks = List.filled_by(book.register.sales.size, at => at + 2)
  shown = import_into(edit book, sheet.write(book.register), ticks: ticks, on: year_end)
  expect book == before
  expect shown.outcomes.map(it => it.kind == :unchanged)
    == book.register.sales.map((_, sale) => sale.account != "")
}

fn pay_months(edit book: Book, count: Int) {
  for _ in 0..min(count, book.open_months(year_end).size - 1) {
    book.pay(book.drafts(year_end)[0], "", year_end)
  }
}

test "an import that's undone straight away leaves every sale and statement as it was" (
  history: List<Step>,
  first: Lines,
  second: Lines,
  paid_months: Wait,
) {
  var book = book_after(history)
  _ = import_into(
    edit book,
    file_of(first.map(line => line.completed())),
    ticks: ticks_in(first),
    on: year_end,
  )
  pay_months(edit book, paid_months)
  before = copy book
  text = file_of(second.map(line => line.completed()))
  shown = import_into(edit book, text, ticks: ticks_in(second), on: year_end)
  if book == before { return }

  book = json.decode<Book>(json.encode(book))
  expect book.is_sound()
  last = copy book.register.last_import else panic("it's offered")
  (was, now) = (before.register.sales, copy book.register.sales)
  expect last.added.size == now.size - was.size
  expect last.replaced.size == was.count((id, sale) => now[id] != sale)

  book.register.undo_import(last)
  expect book.register.sales.keys() == was.keys() and book.register.sales == was
  expect book.drafts(year_end) == before.drafts(year_end) and book.is_sound()
  expect import_into(edit book, text, ticks: ticks_in(second), on: year_end) == shown
}

fn is_about_sales(step: Step) -> Bool {
  step is not :set_tiers(_, _)
    | :move(_, _, _)
    | :appoint(_, _, _)
    | :forget_move(_, _)
    | :forget_appointment(_, _)
}

// Longer lists would nearly always end the offer.
type Few = List<Step> where it.size <= 3

test "a later undo is refused if a sale has changed, and otherwise it's as if there was no import" (
  history: List<Step>,
  drawn: Lines,
  later: Few,
  paid_months: Wait,
) {
  var book = book_after(history)
  var without = copy book
  _ = import_into(
    edit book,
    file_of(drawn.map(line => line.completed())),
    ticks: ticks_in(drawn),
    on: year_end,
  )
  last = copy book.register.last_import else return
  imported = copy book.register.sales
  var has_changed = false
  for step in later {
    take_step(edit book, step)
    if not is_about_sales(step) { take_step(edit without, step) }
    if book.register.sales != imported { has_changed = true }
  }

  pay_months(edit book, paid_months)
  before = copy book
  if has_changed {
    expect book.register.undo_import(last) fails :import_ended
    expect book == before
    return
  }

  book.register.undo_import(last)
  expect book.is_sound() and book.paid == before.paid
  expect book.register.sales == without.register.sales
  expect totals_of(book) == totals_of(without)
  if book.paid.is_empty() { expect book.drafts(year_end) == without.drafts(year_end) }
}

// What each agent's lines come to, on their paid statements and their drafts together.
fn totals_of(book: Book) -> List<Int> {
  payrolls = book.paid.map(run => run.payroll) + book.drafts(year_end)
  book.register.roster.agents.keys()
    .map(agent => payrolls.sum(it => it.statement_for(agent)?.net() else 0))
}
