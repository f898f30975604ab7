import json
import ../desk {
  after_import, day, february_file, give_number, import_into, small_book, today, undo_in,
}
import ./bonus { Tier }
import ./book { Book }
import ./drawn_files { Lines, Wait, book_after, file_of, ticks_in }
import ./fixtures { amina, brian, chebet, david, details_of, lantern, rift, sale_by, year_end }
import ./sale { Kit, Visit }
import ./roster
import ./steps { Step, take_step }

fn visit() -> Visit { Visit { on: today, is_at_risk: false, note: "" } }

test "an import remembers its file, its day, and just the sales that it changed" {
  expect small_book().register.last_import is none
  expect after_import().register.last_import == LastImport {
    number: 1,
    file: "accounts.csv",
    on: today,
    added: Set.of([SaleId(7), SaleId(8)]),
    replaced: Map.of([SaleId(6)], id => (id, copy small_book().register.sales[id])),
  }
}

type Ending =
  | recorded
  | corrected
  | installed
  | cancelled
  | uncancelled
  | removed
  | visited
  | unvisited

test "any change to a sale ends the offer, even if the import didn't touch that sale" {
  var book = small_book()
  book.register.record_visit(SaleId(3), visit(), today)
  _ = import_into(edit book, "Account,Customer,Kit,Sold on\nA-1,Wanjiru,Lantern,10/11/2026")
  expect book.register.last_import is not none

  edit register = book.register
  match each(Ending.all) {
    :recorded => _ = register.save_sale(none, details_of(sale_by([(amina, 100)], today)), today)
    :corrected => _ = register.save_sale(SaleId(3), details_of(register.sales[SaleId(3)]), today)
    :installed => register.install(SaleId(6), today, today)
    :cancelled => register.record_return(SaleId(3), today, "", today)
    :uncancelled => register.forget_return(SaleId(4))
    :removed => register.remove_sale(SaleId(3))
    :visited => register.record_visit(SaleId(3), visit(), today)
    :unvisited => register.forget_visit(SaleId(3), [visit()], 0)
  }

  expect register.last_import is none
}

test "whatever leaves every sale as it was leaves the offer too" {
  var book = after_import()
  _ = book.register.roster.save_agent(none, "Esther", "")
  book.register.roster.move_agent(brian, rift, day("2027-02-01"))
  book.register.save_kit("Lantern", Kit { ..lantern(), at_stay: 1 })
  book.set_tiers(today.year_month(), [Tier { kits: 1, bonus: 5 }])
  book.pay(book.drafts(today)[0], "", today)

  give_number(edit book, 7, "A-7")
  book.register.forget_return(SaleId(7))
  expect give_number(edit book, 7, "A-6") fails :account_taken
  expect book.register.record_return(SaleId(7), day("2027-03-02"), "", today) fails :in_future
  _ = import_into(edit book, february_file)
  book.register.remove_kit("Lantern")
  expect book.register.last_import == after_import().register.last_import
}

test "an undo puts the sales back, frees their accounts, and can't be made twice" {
  var book = after_import()
  shown = copy book.register.last_import else panic("it's offered")
  book.register.undo_import(shown)
  expect book.register.sales.values() == small_book().register.sales.values()
  expect book.drafts(today) == small_book().drafts(today)
  expect book.register.undo_import(shown) fails :import_ended
  expect import_into(edit book, february_file).outcomes.map(it => it.kind) == [:updated, :new, :new]
  expect book.register.sales.keys()[6..] == [SaleId(9), SaleId(10)]
}

test "an account that was removed before the import is still skipped after its undo" {
  var book = after_import()
  book.register.remove_sale(SaleId(8))
  _ = import_into(edit book, february_file.replace("A-7", "A-8"))
  undo_in(edit book)
  expect import_into(edit book, february_file.replace("A-7", "A-8")).outcomes.map(it => it.kind)
    == [:unchanged, :new, :skipped]
}

test "a yes to one import doesn't undo another of the same file, day and sales" {
  var book = after_import()
  _ = import_into(edit book, "Account,Phone\nA-7,0711")
  shown = copy book.register.last_import else panic("it's offered")
  undo_in(edit book)
  _ = import_into(edit book, "Account,Phone\nA-7,0722")
  before = copy book
  expect book.register.undo_import(shown) fails :import_replaced
  expect book == before
}

test "a month that was paid since stays as it is, and the next takes back what the import paid" {
  var book = after_import()
  book.pay(book.drafts(today)[0], "", today)
  paid = copy book.paid
  undo_in(edit book)
  expect book.paid == paid and book.is_sound()

  // Without the import, Amina would have had 50 of her 210, and Brian would be 401 short.
  march = book.drafts(today)[0]
  expect [amina, brian, chebet, david].map(it => march.statement_for(it)?.carried_forward() else 0)
    == [-160, -1602, -440, -1001]
  expect (march.statement_for(brian)?.lines else []).map(it => it.wording.title)
    == ["Ouma, Grace: installation", "Zawadi: installation"]

  _ = import_into(edit book, february_file)
  expect book.drafts(today)[0].statements.map(it => it.net()).all(net => net == 0)
}

type Fault =
  | unknown_added
  | unknown_replaced
  | added_and_replaced
  | stranger_sold
  | shared_account
  | installed_too_early
  | number_to_come

test "a saved book is unsound if its undo couldn't be made, or would leave one that is" {
  book = after_import()
  expect book.is_sound()
  honest = copy book.register.last_import else panic("it's offered")
  var forged = copy honest
  was = copy honest.replaced[SaleId(6)]
  match each(Fault.all) {
    :unknown_added => _ = forged.added.add(SaleId(9))
    :unknown_replaced => forged.replaced[SaleId(0)] = was
    :added_and_replaced => forged.replaced[SaleId(7)] = was
    :stranger_sold => forged.replaced[SaleId(6)].shares[0].agent = roster.AgentId(9)
    :shared_account => for id in [5, 6] {
      forged.replaced[SaleId(id)] = Sale { ..was, account: "B" }
    }
    :installed_too_early => forged.replaced[SaleId(6)].installed_on = day("2027-02-24")
    :number_to_come => forged.number = 2
  }

  text = json.encode(book).replace(json.encode(honest), json.encode(forged))
  expect not json.decode<Book>(text).is_sound()
}

test "a saved book is unsound if its next import couldn't be counted" {
  text = json.encode(small_book()).replace(`"import_count":0`, `"import_count":9223372036854775807`)
  expect not json.decode<Book>(text).is_sound()
}

fn pay_months(edit book: Book, count: Int) {
  for _ in 0..min(count, book.open_months(year_end).size - 1) {
    book.pay(book.drafts(year_end)[0], "", year_end)
  }
}

test "an import that's undone straight away leaves every sale and statement as it was" (
  history: List<Step>,
  first: Lines,
  second: Lines,
  paid_months: Wait,
) {
  var book = book_after(history)
  _ = import_into(
    edit book,
    file_of(first.map(line => line.completed())),
    ticks: ticks_in(first),
    on: year_end,
  )
  pay_months(edit book, paid_months)
  before = copy book
  text = file_of(second.map(line => line.completed()))
  shown = import_into(edit book, text, ticks: ticks_in(second), on: year_end)
  if book == before { return }

  book = json.decode<Book>(json.encode(book))
  expect book.is_sound()
  last = copy book.register.last_import else panic("it's offered")
  (was, now) = (before.register.sales, copy book.register.sales)
  expect last.added.size == now.size - was.size
  expect last.replaced.size == was.count((id, sale) => now[id] != sale)

  book.register.undo_import(last)
  expect book.register.sales.keys() == was.keys() and book.register.sales == was
  expect book.drafts(year_end) == before.drafts(year_end) and book.is_sound()
  expect import_into(edit book, text, ticks: ticks_in(second), on: year_end) == shown
}

fn is_about_sales(step: Step) -> Bool {
  step is not :set_tiers(_, _)
    | :move(_, _, _)
    | :appoint(_, _, _)
    | :forget_move(_, _)
    | :forget_appointment(_, _)
}

// Longer lists would nearly always end the offer.
type Few = List<Step> where it.size <= 3

test "a later undo is refused if a sale has changed, and otherwise it's as if there was no import" (
  history: List<Step>,
  drawn: Lines,
  later: Few,
  paid_months: Wait,
) {
  var book = book_after(history)
  var without = copy book
  _ = import_into(
    edit book,
    file_of(drawn.map(line => line.completed())),
    ticks: ticks_in(drawn),
    on: year_end,
  )
  last = copy book.register.last_import else return
  imported = copy book.register.sales
  var has_changed = false
  for step in later {
    take_step(edit book, step)
    if not is_about_sales(step) { take_step(edit without, step) }
    if book.register.sales != imported { has_changed = true }
  }

  pay_months(edit book, paid_months)
  before = copy book
  if has_changed {
    expect book.register.undo_import(last) fails :import_ended
    expect book == before
    return
  }

  book.register.undo_import(last)
  expect book.is_sound() and book.paid == before.paid
  expect book.register.sales == without.register.sales
  expect totals_of(book) == totals_of(without)
  if book.paid.is_empty() { expect book.drafts(year_end) == without.drafts(year_end) }
}

// What each agent's lines come to, on their paid statements and their drafts together.
fn totals_of(book: Book) -> List<Int> {
  payrolls = book.paid.map(run => run.payroll) + book.drafts(year_end)
  book.register.roster.agents.keys()
    .map(agent => payrolls.sum(it => it.statement_for(agent)?.net() else 0))
}
