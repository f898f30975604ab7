import json
import time
import ./book { Book }
import ./fixtures { brian, david, on, open_register, sell }
import ./refusal { Refusal }
import ./sale { SaleId }
import ./statement { Line }

const today = on(4, 10)

// Three months are paid. In January Brian earns a bonus, with Amina leading, and David has a sale.
// In February one of Brian's kits comes back and David's sale is removed, so all three are short
// through March.
fn honest() -> Book {
  var book = Book(open_register())
  ids = [5, 6, 7].map(day => sell(edit book.register, [(brian, 100)], on(1, day)))
  mistake = sell(edit book.register, [(david, 100)], on(1, 8))
  book.pay(book.drafts(on(2, 1))[0], "", on(2, 1))
  book.register.record_return(ids[0], on(2, 9), "", today)
  book.register.remove_sale(mistake)
  for day in [on(3, 1), on(4, 1)] { book.pay(book.drafts(day)[0], "", day) }
  book
}

// Restores a backup's text into a book with nothing paid.
fn restored(text: Str) -> Book {
  var book = Book(Register())
  book.restore(json.try_decode<Book>(text) else fail Refusal.not_a_backup, today)
  book
}

fn edited(before: Str, after: Str) -> Text {
  text = json.encode(honest())
  expect text.contains(before)
  text.replace(before, after)
}

test "a backup with bonuses, reversals, corrections and shortfalls is restored" {
  book = restored(json.encode(honest()))
  expect book == honest()
  expect book.drafts(today)[0].statements.map(it => it.brought_forward) == [-100, -1901, -1001]
}

test "a backup from before visits could follow the milestone is still restored" {
  expect restored(edited(`"is_past_stay":false,`, "")) == honest()
}

test "a backup is refused if its paid statements have been edited" {
  (before, after) = each(
    (`"brought_forward":0`, `"brought_forward":5000`),
    (`"month":"2026-03"`, `"month":"2030-01"`),
    (`"amount":1001`, `"amount":9223372036854775807`),
  )

  expect restored(edited(before, after)) fails :not_a_backup
}

test "a backup can't have paid a month that isn't over" {
  var book = Book(Register())
  expect book.restore(honest(), on(3, 31)) fails :backup_from_future
  book.restore(honest(), on(4, 1))
  expect book.open_months(on(4, 1)) == [on(4, 1).year_month()]
}

// Each is the one thing that's wrong, so that no other check can refuse it instead.
type Fault =
  | month_skipped
  | paid_too_soon
  | ancient_month
  | stranger
  | two_statements
  | two_lines
  | line_too_late
  | unknown_sale
  | no_sale
  | unknown_seller
  | bonus_of_one_sale
  | too_much
  | below_nothing
  | reversal_that_pays
  | wrong_earlier_sum
  | shortfall_changed
  | shortfall_dropped
  | two_calls
  | unknown_call
  | negative_stake

fn spoiled(fault: Fault) -> List<PayRun> {
  var runs = copy honest().paid
  if fault is :ancient_month {
    return [
      PayRun {
        ..runs[0],
        payroll: Payroll { month: time.YearMonth { year: 1, month: 1 }, statements: [] },
      },
    ]
  }

  [leader, seller, _] = copy runs[0].payroll.statements else panic("three agents are paid")
  (portion, commission, bonus) = (leader.lines[1], seller.lines[1], seller.lines[3])
  edit march = runs[2]
  edit last = march.payroll.statements[1]
  match fault {
    :ancient_month => {}
    :month_skipped => (march.payroll.month, march.paid_on) = (on(4, 1).year_month(), on(5, 1))
    :paid_too_soon => march.paid_on = on(3, 31)
    :stranger => march.payroll.statements.push(blank_for(AgentId(9), seller))
    :two_statements => march.payroll.statements.push(blank_for(brian, seller))
    :two_lines => last.lines = [correction(commission, 1001, 1), correction(commission, 1002, 1)]
    :line_too_late => {
      last.lines = [correction(commission, 1001, 1)]
      last.lines[0].entry.on = on(4, 1)
    }
    :unknown_sale =>
      last.lines = [about(Item { ..commission.entry.item, sale: SaleId(9) }, commission)]
    :no_sale => last.lines = [about(Item { ..commission.entry.item, sale: none }, commission)]
    :unknown_seller => last.lines = [
      about(Item { ..portion.entry.item, kind: :leading(:stay, AgentId(9)) }, portion),
    ]
    :bonus_of_one_sale => last.lines = [about(Item { ..bonus.entry.item, sale: SaleId(2) }, bonus)]
    :too_much => last.lines = [correction(commission, 1001, max_amount - 1000)]
    :below_nothing => last.lines = [correction(commission, 1001, -1002)]
    :reversal_that_pays =>
      last.lines = [about(Item { ..commission.entry.item, is_reversal: true }, commission)]
    :wrong_earlier_sum => last.lines = [correction(commission, 1000, 1)]
    :shortfall_changed => last.brought_forward += 1
    :shortfall_dropped => _ = march.payroll.statements.remove(1)
    :two_calls => last.calls.push(copy last.calls[0])
    :unknown_call => last.calls[0].sale = SaleId(9)
    :negative_stake => last.calls[0].to_lose = -1
  }

  runs
}

fn blank_for(agent: AgentId, like: Statement) -> Statement {
  Statement { payee: statement.Payee { ..like.payee, agent }, brought_forward: 0, lines: [] }
}

fn correction(line: Line, stated_before: Int, amount: Int) -> Line {
  Line { ..line, stated_before, entry: ledger.Entry { ..line.entry, amount } }
}

fn about(item: Item, line: Line) -> Line {
  Line { ..line, entry: ledger.Entry { ..line.entry, item } }
}

test "paid statements that the book couldn't have made are refused" {
  expect Fault.all.filter(fault => is_sound(spoiled(fault), honest().register)) == []
}

test "a correction may take an item to nothing, or to the largest amount" {
  var runs = copy honest().paid
  line = correction(runs[0].payroll.statements[1].lines[1], 1001, each(-1001, max_amount - 1001))
  runs[2].payroll.statements[1].lines = [line]
  expect is_sound(runs, honest().register)
}

// The places where a number starts and ends in a text, including those in its dates.
fn numbers_in(text: Str) -> List<(Int, Int)> {
  digits = ascii_set("0123456789")
  var found = List<(Int, Int)>()
  for at in 1..text.size {
    if digits.has(text[at]) and not digits.has(text[at - 1]) {
      found.push((at, text.bytes.skip(at, digits)))
    }
  }

  found
}

test "whichever number in a backup is changed, it's refused or else the office can go on with it" {
  set_time_limit(120s)
  text = json.encode(honest())
  number = each("0", "-1", "02", "7", "2030", "9223372036854775807")
  for (start, end) in numbers_in(text) {
    var book = restored("{text[..start]}{number}{text[end..]}") catch _ { continue }
    expect book.open_months(today) == [today.year_month()]
    for id in book.register.sales.keys() {
      book.register.record_return(id, today, "", today) catch _ {}
    }

    known = book.register.sales.keys() + book.register.removed.keys()
    for _ in 0..4 {
      expect not known.has(
        sell(edit book.register, [(book.register.roster.agents.keys()[0], 100)], today)
      )
    }

    expect book.drafts(today)[0].statements.all(it => -10_000 < it.brought_forward <= 0)
  }
}
