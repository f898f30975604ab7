// A small book for the page tests, whose figures can be worked out by hand. Their clock starts on
// 1 March 2027. A lantern pays 1,001 and then 1,500, leaders get 10%, and three kits earn 900.
//
//   1 Wanjiru  Brian              installed 10 Nov, stayed on 8 Feb
//   2 Otieno   Brian 60 Chebet 40 sold 10 Dec, installed 12 Dec, due on 12 Mar
//   3 Njeri    Brian              installed 5 Jan
//   4 Kamau    Brian              installed 6 Jan, came back on 20 Feb
//   5 Mutua    Brian              installed 7 Jan
//   6 Akinyi   David              sold 25 Feb, not installed
//
// November, December and January are paid. Kamau's return takes all of January's bonus.
import json
import test_tabs { BrowserTab, css, open_blank_tab }
import time { Date }
import ./rules/book { Book }
import ./rules/dates { Day }
import ./rules/fixtures { amina, brian, chebet, david, details_of, open_register, sale_by }
import ./rules/importing
import ./rules/money { Percent }
import ./rules/register { SaleDetails }
import ./rules/roster { AgentId }
import ./rules/sale { SaleId }
import ./rules/sheet

pub fn day(text: Str) -> Day { Date.parse(text) else panic("no such day") }

pub const today = day("2027-03-01")

fn sell(edit book: Book, customer: Str, sellers: [(AgentId, Percent)], sold: Str, installed: Str) {
  usual = details_of(sale_by(sellers, day(sold)))
  installed_on = if installed.is_empty() { none } else { some(day(installed)) }
  details = SaleDetails { ..usual, customer, place: "Bondo", installed_on }
  _ = book.register.save_sale(none, details, today)
}

pub fn small_book() -> Book {
  var book = Book(open_register())
  sell(edit book, "Wanjiru", [(brian, 100)], "2026-11-10", "2026-11-10")
  sell(edit book, "Otieno", [(brian, 60), (chebet, 40)], "2026-12-10", "2026-12-12")
  sell(edit book, "Njeri", [(brian, 100)], "2027-01-05", "2027-01-05")
  sell(edit book, "Kamau", [(brian, 100)], "2027-01-06", "2027-01-06")
  sell(edit book, "Mutua", [(brian, 100)], "2027-01-07", "2027-01-07")
  for pay_day in ["2026-12-03", "2027-01-03", "2027-02-03"].map(day) {
    book.pay(book.drafts(pay_day)[0], "", pay_day)
  }

  book.register.record_return(SaleId(4), day("2027-02-20"), "Moved away", today)
  sell(edit book, "Akinyi", [(david, 100)], "2027-02-25", "")
  book
}

// The small book with Kamau's cancellation undone, so that January's tier needs each of its kits.
pub fn all_standing() -> Book {
  var book = small_book()
  book.register.forget_return(SaleId(4))
  book
}

// Gives a sale an account number, as its form would.
pub fn give_number(edit book: Book, sale: Int, account: Str) {
  known = copy book.register.sales[SaleId(sale)]
  details = SaleDetails { ..details_of(known), account, phone: known.phone, place: known.place }
  _ = book.register.save_sale(SaleId(sale), details, today)
}

// February is paid, with Brian 401 short, and he sells and installs a lantern on 1 March.
pub fn after_shortfall() -> Book {
  var book = small_book()
  book.pay(book.drafts(today)[0], "", today)
  sell(edit book, "Zawadi", [(brian, 100)], "2027-03-01", "2027-03-01")
  book
}

// It installs Akinyi's kit, and adds two sales.
pub const february_file = """
  Account,Customer,Kit,Sold by,Sold on,Installed on,Balance
  A-6,Akinyi,Lantern,David,25/2/2027,27/2/2027,300
  A-7,"Ouma, Grace",lantern,Brian 60%; Chebet 40%,2027-02-03,05/02/2027,0
  007,Zawadi,Lantern,brian,2027-02-10,2027-02-10,0
  """

// Previews a file and confirms it, and returns the preview.
pub fn import_into(
  edit book: Book,
  text: Str,
  ticks: [Int] = [],
  on: Day = today,
) -> importing.Preview {
  rows = sheet.read(text).rows
  shown = importing.preview(book, "accounts.csv", rows, Set.of(ticks), on)
  importing.confirm(edit book, "accounts.csv", rows, Set.of(ticks), shown, on)
  shown
}

pub fn undo_in(edit book: Book) {
  book.register.undo_import(copy book.register.last_import else panic("no undo is offered"))
}

pub fn after_import() -> Book {
  var book = small_book()
  _ = import_into(edit book, february_file)
  book
}

// Opens the office's own book, whatever that holds, in place of the sample.
pub fn open_own(address: Str) -> BrowserTab {
  tab = open_blank_tab()
  tab.store(:local, "shows-sample", "false")
  tab.visit(address)
  tab
}

pub fn open_with(book: Book?, address: Str) -> BrowserTab {
  tab = open_own(address)
  if book is some(saved) { store(tab, json.encode(saved)) }
  tab.reload()
  tab
}

pub fn open_small(address: Str) -> BrowserTab { open_with(small_book(), address) }
pub fn open_empty(address: Str) -> BrowserTab { open_with(none, address) }

// A row that names an agent begins with the initial in their avatar.
pub fn rows(tab: BrowserTab) -> List<Text> { tab.texts(css("tbody tr")) }

// This isn't taken from drawer.stet, so that a new name there, which would lose every office's
// book, fails the tests.
const book_file = "books/own"

// The page hears this as another tab's save.
pub fn store(tab: BrowserTab, contents: [u8]) { tab.store_file(book_file, contents) }

pub fn stored_text(tab: BrowserTab) -> Text? { tab.stored_file(book_file)?.text() }
pub fn stored(tab: BrowserTab) -> Book { json.decode<Book>(stored_text(tab) else "") }

// What the stored book pays Amina, Brian, Chebet and David for February. A shortfall is negative.
pub fn february_pay(tab: BrowserTab) -> List<Int> {
  draft = stored(tab).drafts(today)[0]
  [amina, brian, chebet, david].map(
    agent => draft.statement_for(agent).map(it => it.payout() + it.carried_forward()) else 0
  )
}
