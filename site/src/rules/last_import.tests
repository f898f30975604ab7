import json
import ../desk {
  after_import, day, february_file, give_number, import_into, small_book, today, undo_in,
}
import ./bonus { Tier }
import ./book { Book }
import ./fixtures { amina, brian, chebet, david, details_of, lantern, rift, sale_by }
import ./sale { Kit, Visit }
import ./roster

fn visit() -> Visit { Visit { on: today, is_at_risk: false, note: "" } }

test "an import remembers its file, its day, and just the sales that it changed" {
  expect small_book().register.last_import is none
  expect after_import().register.last_import == LastImport {
    number: 1,
    file: "accounts.csv",
    on: today,
    added: Set.of([SaleId(7), SaleId(8)]),
    replaced: Map.of([SaleId(6)], id => (id, copy small_book().register.sales[id])),
  }
}

type Ending =
  | recorded
  | corrected
  | installed
  | cancelled
  | uncancelled
  | removed
  | visited
  | unvisited

test "any change to a sale ends the offer, even if the import didn't touch that sale" {
  var book = small_book()
  book.register.record_visit(SaleId(3), visit(), today)
  _ = import_into(edit book, "Account,Customer,Kit,Sold on\nA-1,Wanjiru,Lantern,10/11/2026")
  expect book.register.last_import is not none

  edit register = book.register
  match each(Ending.all) {
    :recorded => _ = register.save_sale(none, details_of(sale_by([(amina, 100)], today)), today)
    :corrected => _ = register.save_sale(SaleId(3), details_of(register.sales[SaleId(3)]), today)
    :installed => register.install(SaleId(6), today, today)
    :cancelled => register.record_return(SaleId(3), today, "", today)
    :uncancelled => register.forget_return(SaleId(4))
    :removed => register.remove_sale(SaleId(3))
    :visited => register.record_visit(SaleId(3), visit(), today)
    :unvisited => register.forget_visit(SaleId(3), [visit()], 0)
  }

  expect register.last_import is none
}

test "whatever leaves every sale as it was leaves the offer too" {
  var book = after_import()
  _ = book.register.roster.save_agent(none, "Esther", "")
  book.register.roster.move_agent(brian, rift, day("2027-02-01"))
  book.register.save_kit("Lantern", Kit { ..lantern(), at_stay: 1 })
  book.set_tiers(today.year_month(), [Tier { kits: 1, bonus: 5 }])
  book.pay(book.drafts(today)[0], "", today)

  give_number(edit book, 7, "A-7")
  book.register.forget_return(SaleId(7))
  expect give_number(edit book, 7, "A-6") fails :account_taken
  expect book.register.record_return(SaleId(7), day("2027-03-02"), "", today) fails :in_future
  _ = import_into(edit book, february_file)
  book.register.remove_kit("Lantern")
  expect book.register.last_import == after_import().register.last_import
}

test "an undo puts the sales back, frees their accounts, and can't be made twice" {
  var book = after_import()
  shown = copy book.register.last_import else panic("it's offered")
  book.register.undo_import(shown)
  expect book.register.sales.values() == small_book().register.sales.values()
  expect book.drafts(today) == small_book().drafts(today)
  expect book.register.undo_import(shown) fails :import_ended
  expect import_into(edit book, february_file).outcomes.map(it => it.kind) == [:updated, :new, :new]
  expect book.register.sales.keys()[6..] == [SaleId(9), SaleId(10)]
}

test "an account that was removed before the import is still skipped after its undo" {
  var book = after_import()
  book.register.remove_sale(SaleId(8))
  _ = import_into(edit book, february_file.replace("A-7", "A-8"))
  undo_in(edit book)
  expect import_into(edit book, february_file.replace("A-7", "A-8")).outcomes.map(it => it.kind)
    == [:unchanged, :new, :skipped]
}

test "a yes to one import doesn't undo another of the same file, day and sales" {
  var book = after_import()
  _ = import_into(edit book, "Account,Phone\nA-7,0711")
  shown = copy book.register.last_import else panic("it's offered")
  undo_in(edit book)
  _ = import_into(edit book, "Account,Phone\nA-7,0722")
  before = copy book
  expect book.register.undo_import(shown) fails :import_replaced
  expect book == before
}

test "a month that was paid since stays as it is, and the next takes back what the import paid" {
  var book = after_import()
  book.pay(book.drafts(today)[0], "", today)
  paid = copy book.paid
  undo_in(edit book)
  expect book.paid == paid and book.is_sound()

  // Without the import, Amina would have had 50 of her 210, and Brian would be 401 short.
  march = book.drafts(today)[0]
  expect [amina, brian, chebet, david].map(it => march.statement_for(it)?.carried_forward() else 0)
    == [-160, -1602, -440, -1001]
  expect (march.statement_for(brian)?.lines else []).map(it => it.wording.title)
    == ["Ouma, Grace: installation", "Zawadi: installation"]

  _ = import_into(edit book, february_file)
  expect book.drafts(today)[0].statements.map(it => it.net()).all(net => net == 0)
}

type Fault =
  | unknown_added
  | unknown_replaced
  | added_and_replaced
  | stranger_sold
  | shared_account
  | installed_too_early
  | number_to_come

test "a saved book is unsound if its undo couldn't be made, or would leave one that is" {
  book = after_import()
  expect book.is_sound()
  honest = copy book.register.last_import else panic("it's offered")
  var forged = copy honest
  was = copy honest.replaced[SaleId(6)]
  match each(Fault.all) {
    :unknown_added => _ = forged.added.add(SaleId(9))
    :unknown_replaced => forged.replaced[SaleId(0)] = was
    :added_and_replaced => forged.replaced[SaleId(7)] = was
    :stranger_sold => forged.replaced[SaleId(6)].shares[0].agent = roster.AgentId(9)
    :shared_account => for id in [5, 6] {
      forged.replaced[SaleId(id)] = Sale { ..was, account: "B" }
    }
    :installed_too_early => forged.replaced[SaleId(6)].installed_on = day("2027-02-24")
    :number_to_come => forged.number = 2
  }

  text = json.encode(book).replace(json.encode(honest), json.encode(forged))
  expect not json.decode<Book>(text).is_sound()
}

test "a saved book is unsound if its next import couldn't be counted" {
  text = json.encode(small_book()).replace(`"import_count":0`, `"import_count":9223372036854775807`)
  expect not json.decode<Book>(text).is_sound()
}
