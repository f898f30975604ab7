import ../desk { day, give_number, small_book, today }
import ./fixtures { lantern }
import ./refusal { Refusal }
import ./sale { Visit }

// The small book's sales, numbered A-1 to A-6.
fn numbered() -> Register {
  var book = small_book()
  for sale in 1..=6 { give_number(edit book, sale, "A-{sale}") }
  book.register
}

fn steps_for(text: Str, register: Register) -> List<Step> {
  steps(sheet.read(text).rows, register, today)
}

fn after(text: Str, take register: Register, ticks: [Int] = []) -> Register {
  register.save_import("accounts.csv", saves(steps_for(text, register), Set.of(ticks)), today)
  register
}

test "a row that the forms would refuse is left out whole, ticked or not" {
  (line, sentence) = each(
    ("A-6,Molo,,24/2/2027,,", Refusal.installed_before_sale.sentence()),
    ("A-6,Molo,,2/3/2027,,", Refusal.in_future.sentence()),
    ("A-3,Molo,,,4/1/2027,", Refusal.returned_too_early.sentence()),
    ("A-4,Molo,,21/2/2027,,", Refusal.returned_too_early.sentence()),
    ("A-3,Molo,Brian; brian,,,", Refusal.bad_shares.sentence()),
    ("A-3,Molo,,,,Moved away", "It has a Reason, but no Cancelled on."),
    ("A-3,Molo,,,,,x", "It has more cells than there are headings. Is a comma out of place?"),
    ("A-9,Molo,Brian,,,", "No sale has this account, and a new one needs: Customer, Kit, Sold on."),
  )

  text = "Account,Place,Sold by,Installed on,Cancelled on,Reason\n{line}"
  expect steps_for(text, numbered()).map(it => (it.outcome.kind, it.outcome.problem))
    == [(:problem, sentence)]
  expect after(text, numbered(), ticks: each([], [2])) == numbered()
}

test "a row whose installation fits only its corrected sale date goes in only if it's ticked" {
  text = "Account,Phone,Sold on,Installed on\nA-6,0711,20/2/2027,22/2/2027"
  outcome = steps_for(text, numbered())[0].outcome
  expect outcome.kind == :correction and outcome.problem == Refusal.installed_before_sale.sentence()
  expect after(text, numbered()) == numbered()
  sale = after(text, numbered(), ticks: [2]).sales[SaleId(6)]
  expect sale.phone == "0711" and sale.installed_on == day("2027-02-22")
}

test "a sale keeps its visits, and its retired kit's terms until it's corrected to another" {
  var register = numbered()
  radio = Kit { ..lantern(), name: "Radio", at_installation: 70 }
  register.save_kit(none, radio)
  register.remove_kit("Lantern")
  register.record_visit(SaleId(3), Visit { on: today, is_at_risk: true, note: "" }, today)
  text = "Account,Kit,Phone\nA-2,Lantern,0711\nA-3,radio,0722"
  expect steps_for(text, register).map(it => it.outcome.terms) == [none, radio]
  expect after(text, register).sales[SaleId(3)].kit == lantern()

  sales = after(text, register, ticks: [2, 3]).sales
  expect sales[SaleId(2)] == Sale { ..register.sales[SaleId(2)], phone: "0711" }
  expect sales[SaleId(3)] == Sale { ..register.sales[SaleId(3)], phone: "0722", kit: radio }
}

test "cancellations follow the book's by date and then by row, and a corrected one stays put" {
  text = """
    Account,Cancelled on,Customer,Kit,Sold by,Sold on
    A-1,1/3/2027
    A-5,10/2/2027
    A-4,28/2/2027
    A-7,10/2/2027,Zawadi,Lantern,David,1/2/2027
    A-3,10/2/2027
    A-2,9/1/2027
    """

  sales = after(text, numbered(), ticks: [4]).sales
  expect sales.map((_, sale) => sale.returned?.number else 0) == [6, 2, 5, 1, 3, 0, 4]
  expect sales[SaleId(4)].returned?.on == day("2027-02-28")
}

test "a removed sale's account is skipped until it's given by hand" {
  var book = small_book()
  give_number(edit book, 6, "A-6")
  book.register.remove_sale(SaleId(6))
  text = "Account,Customer,Kit,Sold by,Sold on\na-6,Akinyi,Lantern,David,25/2/2027"
  expect steps_for(text, book.register)[0].outcome.kind == :skipped
  expect after(text, book.register) == book.register

  give_number(edit book, 5, "A-6")
  expect steps_for("Account\na-6", book.register)[0].outcome.sale == SaleId(5)
  give_number(edit book, 5, "A-5")
  expect after(text, book.register).sales[SaleId(7)].customer == "Akinyi"
}
