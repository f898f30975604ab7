import ../desk { after_import, day, february_file, give_number, import_into, small_book }
import ./bonus { Tier }
import ./book { Book }
import ./fixtures { amina, brian, details_of, lantern, rift, sale_by }
import ./sale { Kit, Visit }

fn today() -> Date { day("2027-03-01") }
fn visit() -> Visit { Visit { on: today(), is_at_risk: false, note: "" } }

test "an import remembers its file, its day, and just the sales that it changed" {
  expect small_book().register.last_import is none
  expect after_import().register.last_import == LastImport {
    number: 1,
    file: "accounts.csv",
    on: today(),
    added: Set.of([SaleId(7), SaleId(8)]),
    replaced: Map.of([SaleId(6)], id => (id, copy small_book().register.sales[id])),
  }
}

type Ending =
  | recorded
  | corrected
  | installed
  | cancelled
  | uncancelled
  | removed
  | visited
  | unvisited

test "any change to a sale ends the offer, even if the import didn't touch that sale" {
  var book = small_book()
  book.register.record_visit(SaleId(3), visit(), today())
  _ = import_into(edit book, "Account,Customer,Kit,Sold on\nA-1,Wanjiru,Lantern,10/11/2026")
  expect book.register.last_import is not none

  edit register = book.register
  match each(Ending.all) {
    :recorded => _ = register.save_sale(none, details_of(sale_by([(amina, 100)], today())), today())
    :corrected => _ = register.save_sale(SaleId(3), details_of(register.sales[SaleId(3)]), today())
    :installed => register.install(SaleId(6), today(), today())
    :cancelled => register.record_return(SaleId(3), today(), "", today())
    :uncancelled => register.forget_return(SaleId(4))
    :removed => register.remove_sale(SaleId(3))
    :visited => register.record_visit(SaleId(3), visit(), today())
    :unvisited => register.forget_visit(SaleId(3), [visit()], 0)
  }

  expect register.last_import is none
}

test "whatever leaves every sale as it was leaves the offer too" {
  var book = after_import()
  _ = book.register.roster.save_agent(none, "Esther", "")
  book.register.roster.move_agent(brian, rift, day("2027-02-01"))
  book.register.save_kit("Lantern", Kit { ..lantern(), at_stay: 1 })
  book.set_tiers(today().year_month(), [Tier { kits: 1, bonus: 5 }])
  book.pay(book.drafts(today())[0], "", today())

  give_number(edit book, 7, "A-7")
  book.register.forget_return(SaleId(7))
  expect give_number(edit book, 7, "A-6") fails :account_taken
  expect book.register.record_return(SaleId(7), day("2027-03-02"), "", today()) fails :in_future
  _ = import_into(edit book, february_file)
  book.register.remove_kit("Lantern")
  expect book.register.last_import == after_import().register.last_import
}
