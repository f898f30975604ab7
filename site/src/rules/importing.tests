import ../desk { after_import, day, february_file, give_number, import_into, small_book, today }
import ./drawn_files { Lines, book_after, file_of, ticks_in }
import ./fixtures {
  amina, brian, chebet, details_of, lantern, open_register, rift, sale_by, year_end,
}
import ./plan { Change }
import ./register { Register }
import ./sale { Kit, SaleId, Visit }
import ./sheet { Column }
import ./steps

fn pay_in(month: Month) -> List<(Text, Int, Int)> {
  month.changes.map(it => (it.name, it.before.pay, it.after.pay))
}

// What an agent's lines come to in each open month.
fn nets(book: Book, agent: AgentId) -> List<Int> {
  book.drafts(today).map(draft => draft.statement_for(agent)?.net() else 0)
}

test "a file adds two sales and updates one, and finds them unchanged the second time" {
  var book = small_book()
  text = each(Text(february_file), "\u{feff}{february_file.replace("\n", "\r\n")}\r\n")
  shown = import_into(edit book, text)
  expect shown.outcomes.map(it => (it.row, it.kind, it.sale))
    == [(2, :updated, SaleId(6)), (3, :new, none), (4, :new, none)]
  expect pay_in(shown.months[0])
    == [("Amina", 50, 210), ("Brian", 0, 1201), ("Chebet", 0, 440), ("David", 0, 1001)]
  expect book.register.sales.size == 8 and book.drafts(today)[0].total() == 2852

  once = copy book
  expect import_into(edit book, text).outcomes.map(it => it.kind)
    == [:unchanged, :unchanged, :unchanged]
  expect book == once
}

test "a sale in a paid month is on the next statement, under the leader of its day" {
  var book = small_book()
  book.register.roster.move_agent(brian, rift, day("2027-02-01"))
  _ = import_into(
    edit book,
    "Account,Customer,Kit,Sold by,Sold on,Installed on\nA-9,Baraka,Lantern,Brian,20/1/2027,21/1/2027",
  )
  expect book.paid == small_book().paid
  february = book.drafts(today)[0]
  expect [amina, brian, chebet].map(it => february.statement_for(it)?.payout() else 0)
    == [150, 1500, 0]
}

test "a file's cancellations cost a bonus in the order of their dates" {
  var book = Book(open_register())
  for sale in 1..=4 {
    details = details_of(sale_by([(brian, 100)], day("2027-01-0{3 + sale}")))
    _ = book.register.save_sale(none, details, today)
    give_number(edit book, sale, "B-{sale}")
  }

  book.pay(book.drafts(today)[0], "", today)
  _ = import_into(edit book, "Account,Cancelled on\nB-1,1/3/2027\nB-2,12/2/2027")
  expect nets(book, brian) == [-1001, -1901]
  march = book.drafts(today)[1].statement_for(brian)?.lines else []
  expect march.map(it => (it.wording.title, it.entry.amount)) == [
    ("Wanjiru (B-1): installation reversed", -1001),
    ("Wanjiru (B-1): January 2027 bonus reversed", -900),
  ]
}

fn cancelled_by(sellers: Str, ticks: [Int]) -> (Book, List<Change>) {
  var book = after_import()
  book.register.save_kit("Lantern", Kit { ..lantern(), at_installation: 2000 })
  text = "Account,Kit,Sold by,Installed on,Cancelled on\na - 7,Lantern,{sellers},,1/3/2027"
  shown = import_into(edit book, text, ticks: ticks)
  (book, shown.outcomes[0].corrections)
}

test "a correction is made only if it's ticked, and its row's cancellation either way" {
  (unticked, offered) = cancelled_by("Brian; Chebet", [])
  expect offered
    == [Change { column: :sold_by, was: "Brian 60%; Chebet 40%", now: "Brian 50%; Chebet 50%" }]
  expect [amina, brian, chebet].map(it => nets(unticked, it))
    == [[210, -60], [1201, -601], [440, -440]]

  (ticked, _) = cancelled_by("Brian; Chebet", [2])
  expect [amina, brian, chebet].map(it => nets(ticked, it))
    == [[200, -50], [1101, -501], [550, -550]]
  expect cancelled_by("Chebet 40%; Brian 60%", [2]) == (unticked, [])
}

test "in a book with nothing paid, the months that an import opens or closes are in its preview" {
  var book = Book(open_register())
  head = "Account,Customer,Kit,Sold by,Sold on,Installed on\nA-1,Baraka,Lantern,David,2/1/2027"
  expect import_into(edit book, "{head},2/1/2027").months.map(pay_in)
    == [[("David", 0, 1001)], [], []]
  expect import_into(edit book, "{head},2/2/2027", ticks: [2]).months.map(pay_in)
    == [[("David", 1001, 0)], [("David", 0, 1001)], []]
}

type Meanwhile = paid | terms | numbered | installed | bonus_kit

test "nothing is saved if the book has changed so that the preview is no longer right" {
  var book = small_book()
  rows = sheet.read(february_file).rows
  shown = preview(book, "accounts.csv", rows, Set(), today)
  match each(Meanwhile.all) {
    :paid => book.pay(book.drafts(today)[0], "", today)
    :terms => book.register.save_kit("Lantern", Kit { ..lantern(), at_stay: 1 })
    :numbered => give_number(edit book, 1, "A-7")
    :installed => book.register.install(SaleId(6), day("2027-02-27"), today)
    :bonus_kit => book.register.forget_return(SaleId(4))
  }

  before = copy book
  expect confirm(edit book, "accounts.csv", rows, Set(), shown, today) fails :preview_outdated
  expect book == before
}

test "a change that leaves the preview right is kept, and doesn't stop the import" {
  var book = small_book()
  rows = sheet.read(february_file).rows
  shown = preview(book, "accounts.csv", rows, Set(), today)
  book.register.record_visit(SaleId(3), Visit { on: today, is_at_risk: true, note: "" }, today)
  confirm(edit book, "accounts.csv", rows, Set(), shown, today)
  expect book.register.sales.size == 8 and book.register.sales[SaleId(3)].visits.size == 1
}

test "a tick is dropped if its row now offers another correction" {
  var book = after_import()
  rows = sheet.read("Account,Customer\nA-6,Achieng\nA-7,Grace").rows
  shown = preview(book, "accounts.csv", rows, Set(), today)
  _ = import_into(edit book, "Account,Customer\nA-7,Grace Ouma", ticks: [2])
  fresh = preview(book, "accounts.csv", rows, Set(), today)
  expect ticks_kept(Set.of([2, 3]), shown.outcomes, fresh.outcomes) == Set.of([2])
}

test "a removed sale's account is guarded from Excel too, but one like it can be given by hand" {
  var book = after_import()
  book.register.remove_sale(SaleId(8))
  rows = ["007", "7", "0007"].map(account => "{account},Zawadi,Lantern,Brian,10/2/2027\n")
  shown = import_into(edit book, "Account,Customer,Kit,Sold by,Sold on\n{rows.join("")}")
  expect shown.outcomes.map(it => it.kind) == [:skipped, :problem, :problem]

  give_number(edit book, 5, "7")
  expect import_into(edit book, "Account,Phone\n7,0700 000 105").outcomes
      .map(it => (it.kind, it.sale))
    == [(:updated, SaleId(5))]
  before = copy book
  _ = import_into(edit book, sheet.write(book.register))
  expect book == before
}

type Steps = List<steps.Step>

test "the cells that change in a book are just those that the preview showed" (
  history: Steps,
  drawn: Lines,
) {
  lines = drawn.map(line => line.completed())
  var book = book_after(history)
  var expected = cells_of(book.register)
  var next_id = book.register.sales.size + book.register.removed.size
  for outcome in import_into(
    edit book,
    file_of(lines),
    ticks: ticks_in(lines),
    on: year_end,
  ).outcomes {
    is_ticked = outcome.kind == :correction and lines[outcome.row - 2].is_ticked
    if outcome.problem != "" and not is_ticked { continue }
    if outcome.kind == :new { next_id += 1 }
    for change in outcome.additions + if is_ticked { outcome.corrections } else { [] } {
      key = (outcome.sale else SaleId(next_id), change.column)
      expect (expected.get(key) else "") == change.was
      expected[key] = change.now
    }
  }

  expect cells_of(book.register) == expected
}

fn cells_of(register: Register) -> Map<(SaleId, Column), Text> {
  var cells = Map<(SaleId, Column), Text>()
  for id, sale in register.sales {
    for column in Column.all {
      cells[(id, column)] = sheet.cell_for(sale, column, register.roster)
    }
  }

  cells.retain((_, cell) => cell != "")
  cells
}

test "the pay that a preview doesn't list stays as it was, and the rest becomes what it lists" (
  history: Steps,
  drawn: Lines,
  has_paid: Bool,
) {
  lines = drawn.map(line => line.completed())
  var book = book_after(history)
  if has_paid and book.open_months(year_end).size > 1 {
    book.pay(book.drafts(year_end)[0], "", year_end)
  }

  var owed = figures_of(book)
  for month in import_into(edit book, file_of(lines), ticks: ticks_in(lines), on: year_end).months {
    for change in month.changes {
      key = "{month.month} {change.name}"
      expect (owed.get(key) else (0, 0)) == (change.before.pay, change.before.shortfall)
      owed[key] = (change.after.pay, change.after.shortfall)
    }
  }

  owed.retain((_, figures) => figures != (0, 0))
  expect figures_of(book) == owed
}

fn figures_of(book: Book) -> Map<Text, (Int, Int)> {
  var found = Map<Text, (Int, Int)>()
  for draft in book.drafts(year_end) {
    for it in draft.statements {
      found["{draft.month} {it.payee.name}"] = (it.payout(), -it.carried_forward())
    }
  }

  found.retain((_, figures) => figures != (0, 0))
  found
}

test "importing a download changes nothing, even with every row ticked" (history: Steps) {
  var book = book_after(history)
  before = copy book
  ticks = List.filled_by(book.register.sales.size, at => at + 2)
  shown = import_into(edit book, sheet.write(book.register), ticks: ticks, on: year_end)
  expect book == before
  expect shown.outcomes.map(it => it.kind == :unchanged)
    == book.register.sales.map((_, sale) => sale.account != "")
}
