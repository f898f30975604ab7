import ./dates { month_text }
import ./fixtures { amina, brian, chebet, david, on, open_register, sell, year_end }
import ./ledger { Item }
import ./plain
import ./register { tamper }
import ./roster { AgentId }
import ./sale { SaleId }
import ./statement { Line }
import ./steps { Step, register_after, take_step }

fn one_sale() -> Book {
  var book = Book(open_register())
  _ = sell(edit book.register, [(david, 100)], on(1, 5))
  book
}

fn pay_next(edit book: Book, today: Date) { book.pay(book.drafts(today)[0], "", today) }

test "months are paid once each, in order, after they end" {
  var book = one_sale()
  [january, february, march] = book.drafts(on(3, 31)) else panic("three months are open")
  expect book.pay(february, "", on(3, 31)) fails :earlier_month_unpaid
  book.pay(january, "", on(3, 31))
  expect book.pay(january, "", on(3, 31)) fails :month_paid
  book.pay(february, "", on(3, 31))
  expect book.pay(march, "", on(3, 31)) fails :month_not_over
  expect book.paid.map(run => run.payroll.total()) == [1001, 0]
}

test "a month isn't paid if its figures have changed since they were shown" {
  var book = one_sale()
  shown = book.drafts(on(2, 1))[0]
  _ = sell(edit book.register, [(david, 100)], on(1, 6))
  expect book.pay(shown, "", on(2, 1)) fails :figures_changed
}

test "tiers have to rise, and can't be set for a month that's paid" {
  var book = one_sale()
  pay_next(edit book, on(2, 1))
  (low, high) = (Tier { kits: 2, bonus: 500 }, Tier { kits: 4, bonus: 900 })
  expect book.set_tiers(on(1, 1).year_month(), [low]) fails :month_paid
  february = on(2, 1).year_month()
  expect book.set_tiers(february, [low, Tier { ..high, bonus: 500 }]) fails :tiers_out_of_order
  expect book.set_tiers(february, [low, Tier { ..high, kits: 2 }]) fails :tiers_out_of_order
  book.set_tiers(february, [high, low])
  expect book.register.tiers_in(february) == [low, high]
}

test "a backup is restored only if it's sound and has every paid statement" {
  var book = one_sale()
  before_paying = copy book
  pay_next(edit book, on(2, 1))
  expect book.restore(before_paying, year_end) fails :backup_lacks_pay

  var damaged = copy book
  tamper(edit damaged.register, sales => sales[SaleId(1)].installed_on = on(1, 1))
  expect book.restore(damaged, year_end) fails :not_a_backup

  var elsewhere = Book(Register())
  elsewhere.restore(json.decode<Book>(json.encode(book)), year_end)
  expect elsewhere == book
}

// Each of the lines on an agent's next statement, as its sale's number and its amount.
fn next_lines(book: Book, agent: AgentId, today: Date) -> List<(Int, Int)> {
  lines = book.drafts(today)[0].statement_for(agent)?.lines else []
  lines.map(line => (line.entry.item.sale.map(id => Int(id)) else 0, line.entry.amount))
}

// Brian is paid for four kits in January, and then this many of them come back.
fn four_kits(returned: Size) -> Book {
  var book = Book(open_register())
  ids = [4, 5, 6, 7].map(day => sell(edit book.register, [(brian, 100)], on(1, day)))
  pay_next(edit book, on(2, 1))
  for at, id in ids[..returned] {
    book.register.record_return(id, on(2, 11 + at), "", on(3, 1))
  }

  book
}

test "when every kit comes back, so does all of the bonus, with the return that lost the tier" {
  book = four_kits(4)
  expect book.paid[0].payroll.statement_for(brian)?.payout() == 4904
  expect next_lines(book, brian, on(3, 1))
    == [(1, -1001), (2, -1001), (2, -900), (3, -1001), (4, -1001)]
  expect book.drafts(on(3, 1))[0].statements.map(it => (it.payee.agent, it.carried_forward()))
    == [(amina, -400), (brian, -4904)]
}

test "undoing one return gives back the bonus that a later one took" {
  var book = four_kits(2)
  pay_next(edit book, on(3, 1))
  expect book.paid[1].payroll.statement_for(brian)?.carried_forward() == -2902
  book.register.forget_return(SaleId(1))
  expect next_lines(book, brian, on(3, 1)) == [(1, 1001), (2, 900)]
  expect book.drafts(on(3, 1))[0].statement_for(brian)?.carried_forward() == -1001
}

test "a small share of a kit can cost a whole step of the bonus" {
  var book = Book(open_register())
  book.set_tiers(on(1, 1).year_month(), [
    Tier { kits: 3, bonus: 900 },
    Tier { kits: 5, bonus: 2000 },
  ])
  for day in 4..8 { _ = sell(edit book.register, [(brian, 100)], on(1, day)) }
  _ = sell(edit book.register, [(brian, 60), (chebet, 40)], on(1, 8))
  small = sell(edit book.register, [(brian, 40), (chebet, 60)], on(1, 9))
  pay_next(edit book, on(2, 1))
  expect book.paid[0].payroll.statement_for(brian)?.total_of(:bonus) == 2000
  book.register.record_return(small, on(2, 10), "", on(3, 1))
  expect next_lines(book, brian, on(3, 1)) == [(6, -400), (6, -1100)]
}

type Event = record(Step) | pay

// The office pays on the first of each month, and `on_pay_day` sees the book just afterward.
fn book_after(events: [Event], on_pay_day: fn(Book, Date)) -> Book {
  var book = one_sale(), today = on(2, 1)
  for event in events {
    match event {
      :record(step) => take_step(edit book, step)
      :pay => if today < on(12, 1) {
        if book.open_months(today)[0] < today.year_month() {
          pay_next(edit book, today)
          on_pay_day(book, today)
        }

        today = months_after(today.year_month(), 1).first_day()
      }
    }
  }

  book
}

test "on each pay day, every item on the paid statements comes to what the plain rules give" (
  events: List<Event>,
) {
  _ = book_after(events, (book, today) => {
    month = book.paid[book.paid.size - 1].payroll.month
    var owed = Map<(AgentId, Item), Int>()
    for due in plain.dues(book.register, today) {
      if due.on.year_month() <= month {
        sale = if due.kind is :bonus(_) { none } else { due.sale }
        item = Item { sale, kind: due.kind, is_reversal: false }
        owed.get_or_insert((due.agent, item), 0) += due.amount
      }

      if due.back_on is some(day) and day.year_month() <= month {
        item = Item { sale: due.sale, kind: due.kind, is_reversal: true }
        owed.get_or_insert((due.agent, item), 0) -= due.taken_back
      }
    }

    for statement in book.paid.flat_map(run => run.payroll.statements) {
      for line in statement.lines {
        owed.get_or_insert((statement.payee.agent, line.entry.item), 0) -= line.entry.amount
      }
    }

    owed.retain((_, amount) => amount != 0)
    expect owed == Map()
  })
}

// Whether what a line says has changed really has, since the last pay day.
fn gives_true_reason(line: Line, was: Book, now: Book) -> Bool {
  why = line.wording.why
  if why.contains("It's late") {
    return was.paid.any(run => why.ends_with("after {month_text(run.payroll.month)} was paid."))
  }

  id = line.entry.item.sale else return true
  (before, after) = (was.register.sales.get(id), now.register.sales.get(id))
  if why.contains("has been removed") { return after is none }
  if why.contains("sellers have been corrected") { return before?.shares != after?.shares }
  if why.contains("have been corrected") or why.contains("are now recorded") {
    return before != after
  }

  true
}

test "a line only blames a change that was made, and only calls a month paid if it was" (
  first: List<Step>,
  later: List<Step>,
) {
  var book = Book(register_after(first))
  today = on(each(3, 6), 1)
  for _ in book.open_months(today)[1..] { pay_next(edit book, today) }
  was = copy book
  for step in later { take_step(edit book, step) }
  lines = book.drafts(today)[0].statements.flat_map(it => it.lines)
  expect lines.filter(line => not gives_true_reason(line, was, book)).map(it => it.wording.why)
    == []
}

test "however records and pay days are mixed, each agent ends up with what they earned" (
  events: List<Event>,
) {
  book = book_after(events, (_, _) => {})
  payrolls = book.paid.map(run => run.payroll) + book.drafts(year_end)
  earnings = Earnings(book.register, year_end)
  for agent in book.register.roster.agents.keys() {
    statements = payrolls.filter_map(it => it.statement_for(agent))
    var carried = 0
    for statement in statements {
      expect statement.brought_forward == carried
      carried = statement.carried_forward()
    }

    expect statements.sum(it => it.payout()) + carried == earnings.kept_by(agent)

    // Across all their statements, no sale has cost an agent more than it brought them.
    for id in book.register.sales.keys() + book.register.removed.keys() {
      entries = statements.flat_map(it => it.lines).map(line => line.entry)
      direct = entries.sum(entry => if entry.item.sale == id { entry.amount } else { 0 })
      parts =
        earnings.credits.filter(it => it.agent == agent and it.sale == id and it.kind is :bonus(_))
      expect direct + parts.sum(it => it.amount) >= 0
    }
  }
}

test "whatever the office has done, its backup can be restored" (events: List<Event>) {
  book = book_after(events, (_, _) => {})
  var elsewhere = Book(Register())
  elsewhere.restore(json.decode<Book>(json.encode(book)), year_end)
  expect elsewhere == book and elsewhere.drafts(year_end) == book.drafts(year_end)
}
