// Generated files, imported into generated books, beside a clerk who types each row into the forms.
// The clerk follows README.md, and shares only the forms' own checks with the import.
import ../desk { import_into }
import ./dates { Day }
import ./drawn_files { Line, Lines, book_after, file_of, shares_of, ticks_in }
import ./fixtures { year_end }
import ./register { Register, SaleDetails, records_of, tamper }
import ./sale { Sale, SaleId }
import ./steps { Step }

fn is_like(line: Line, sale: Sale) -> Bool {
  sale.account == ""
    and line.customer?.name == sale.customer
    and line.kit?.name == sale.kit.name.lower_ascii()
    and line.sold_on() == sale.sold_on
}

fn has_account(register: Register, account: Str) -> Bool {
  register.sales.any((_, sale) => sale.account == account)
    or register.removed_accounts.values().has(account)
}

fn may_be_from_excel(register: Register, account: Str) -> Bool {
  account == "2.5E+11"
    or ["", "0", "00"].any(zeros => has_account(register, "{zeros}{account.replace("0", "")}"))
}

type LeftOut {}

fn sale_for(line: Line, lines: [Line], register: Register) -> SaleId? {
  if line.account == 0 or lines.count(it => it.account == line.account) > 1 { fail LeftOut {} }
  ids = register.sales.keys()
  if has_account(register, line.typed_account()) {
    return ids.first_where(id => register.sales[id].account == line.typed_account())
      else fail LeftOut {}
  }

  if may_be_from_excel(register, line.typed_account()) { fail LeftOut {} }
  alike = ids.filter(id => is_like(line, register.sales[id]))
  id = try alike.first()
  rivals = lines.filter(it => it.account != 0 and not has_account(register, it.typed_account()))
  if alike.size > 1 or rivals.count(it => is_like(it, register.sales[id])) > 1 { fail LeftOut {} }
  id
}

// What the clerk leaves in a field.
fn typed<T: Copy + Owned>(in_book: T?, in_row: T?, corrects: Bool) -> T? {
  if in_row is none or in_book is not none and not corrects { in_book } else { in_row }
}

fn present(text: Text?) -> Text? {
  if text == "" { none } else { text }
}

// Types a row in, cancellation and all. One that the book had already keeps its place.
fn type_in(edit register: Register, id: SaleId?, line: Line, corrects: Bool) -> SaleId {
  sale = id.map(it => copy register.sales[it])
  var kit = sale?.kit, shares = sale?.shares
  if line.kit is some(named) and named.name != kit?.name.lower_ascii() {
    on_sale = register.kits.first_where(it => it.name.lower_ascii() == named.name)
    kit = typed(kit, on_sale else fail LeftOut {}, corrects)
  }

  if line.sellers is some(named) and Set.of(shares_of(named)) != Set.of(shares else []) {
    shares = typed(shares, shares_of(named), corrects)
  }

  details = SaleDetails {
    account: line.typed_account(),
    customer: typed(sale?.customer, line.customer.map(it => Text(it.name)), corrects) else "",
    phone: typed(present(sale?.phone), line.phone.map(it => "07{it}"), corrects) else "",
    kit: kit else fail LeftOut {},
    shares: shares else [],
    sold_on: typed(sale?.sold_on, line.sold_on(), corrects) else fail LeftOut {},
    installed_on: typed(sale?.installed_on, line.installed_on(), corrects),
  }

  if id is some(known) { register.forget_return(known) }
  saved = register.save_sale(id, details, year_end)
  reason = typed(present(sale?.returned?.reason), line.reason.map(it => "Reason {it}"), corrects)
  match typed(sale?.returned?.on, line.cancelled_on(), corrects) {
    some(date) => register.record_return(saved, date, reason else "", year_end)
    none => if reason is not none { fail LeftOut {} }
  }

  if sale?.returned?.number is some(place) {
    tamper(edit register, sales => if edit sales[saved].returned is some(back) {
      back.number = place
    })
  }

  saved
}

fn typed_by_hand(start: Register, lines: [Line]) -> Register {
  var register = copy start, cancellations = List<(Day, SaleId, Text)>()
  for line in lines {
    id = sale_for(line, lines, start) catch _ { continue }

    // A row whose correction would be refused is left out even if it isn't ticked.
    var trial = copy register
    _ = type_in(edit trial, id, line, true) catch _ { continue }
    trial = copy register
    saved = type_in(edit trial, id, line, line.is_ticked) catch _ { continue }
    if start.sales.get(saved)?.returned is none and copy trial.sales[saved].returned is some(back) {
      cancellations.push((back.on, saved, back.reason))
      trial.forget_return(saved)
    }

    register = trial
  }

  for (date, id, reason) in cancellations.sorted_by(it => it.0) {
    register.record_return(id, date, reason, year_end)
  }

  register
}

test "an import leaves the records that typing it would, and again it changes nothing" (
  history: List<Step>,
  drawn: Lines,
) {
  lines = drawn.map(line => line.completed())
  var book = book_after(history)
  expected = typed_by_hand(book.register, lines)
  _ = import_into(edit book, file_of(lines), ticks: ticks_in(lines), on: year_end)
  expect records_of(book.register) == expected and book.is_sound()

  once = copy book
  again = import_into(edit book, file_of(lines), on: year_end)
  expect book == once and again.months.all(it => it.changes.is_empty())
}
