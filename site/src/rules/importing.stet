// Importing a spreadsheet, which the office looks at first and then saves whole.
import time { Date, YearMonth }
import ./book { Book }
import ./payroll { Payroll }
import ./plan { Outcome, Step }
import ./refusal { Refusal }
import ./register { share_no_account }
import ./roster { AgentId, Roster }
import ./sheet { Row }

pub data Figures { pay: Int = 0, shortfall: Int = 0 }
pub data PayChange { agent: AgentId, name: Text, before: Figures, after: Figures }

// An open month, and the agents whose pay or shortfall would change in it.
pub data Month { month: YearMonth, changes: List<PayChange> }

pub data Preview { outcomes: List<Outcome>, months: List<Month> }

pub fn preview(book: Book, file: Str, rows: [Row], ticks: Set<Int>, today: Date) -> Preview {
  preview_from(book, book.drafts(today), file, plan.steps(rows, book.register, today), ticks, today)
}

// The book's drafts and the rows' steps don't follow the ticks, so a screen works them out once.
pub fn preview_from(
  book: Book,
  drafts: [Payroll],
  file: Str,
  steps: [Step],
  ticks: Set<Int>,
  today: Date,
) -> Preview {
  shown_for(steps, drafts, imported(book, file, steps, ticks, today), today)
}

// `reviewed` is what the office was shown, and has to still be right.
pub fn confirm(
  edit book: Book,
  file: Str,
  rows: [Row],
  ticks: Set<Int>,
  reviewed: Preview,
  today: Date,
) {
  claim succeeds == (preview(old book, file, rows, ticks, today) == reviewed)
  claim if fails { identical(book, old book) }
  claim book.paid == old book.paid
  claim every id, _ in old book.register.sales { book.register.sales.has(id) }
  claim if succeeds { share_no_account(book.register.sales) }

  // Undoing it would leave every sale as it was.
  claim if book.register.sales != old book.register.sales {
    book.register.last_import is some(last)
      and last.sales_before(book.register.sales) == old book.register.sales
  }

  // The pay that was shown is worked out from the very book that's left.
  claim if succeeds {
    reviewed.months == compared((old book).drafts(today), book.drafts(today), book.register.roster)
  }

  steps = plan.steps(rows, book.register, today)
  changed = imported(book, file, steps, ticks, today)
  if shown_for(steps, book.drafts(today), changed, today) != reviewed {
    fail Refusal.preview_outdated
  }

  book.register = changed.register
}

fn imported(take book: Book, file: Str, steps: [Step], ticks: Set<Int>, today: Date) -> Book {
  book.register.save_import(file, plan.saves(steps, ticks), today) catch refusal {
    panic("a row that should be a problem wasn't: {refusal.sentence()}")
  }

  book
}

fn shown_for(steps: [Step], before: [Payroll], changed: Book, today: Date) -> Preview {
  Preview {
    outcomes: steps.map(step => step.outcome),
    months: compared(before, changed.drafts(today), changed.register.roster),
  }
}

// Until something is paid, the first open month follows the first installation. So an import can
// open months or close them, and the longer list has them all.
fn compared(before: [Payroll], after: [Payroll], roster: Roster) -> List<Month> {
  (if before.size > after.size { before } else { after }).map(draft => {
    all = roster.agents.map((agent, known) => PayChange {
      agent,
      name: known.name,
      before: figures_in(before, draft.month, agent),
      after: figures_in(after, draft.month, agent),
    })

    Month { month: draft.month, changes: all.filter(it => it.before != it.after) }
  })
}

fn figures_in(drafts: [Payroll], month: YearMonth, agent: AgentId) -> Figures {
  for draft in drafts {
    if draft.month != month { continue }
    for statement in draft.statements {
      if statement.payee.agent == agent {
        return Figures { pay: statement.payout(), shortfall: -statement.carried_forward() }
      }
    }
  }

  Figures {}
}

// A tick is for the correction that was shown, so it's kept only where a row still offers that.
pub fn ticks_kept(ticks: Set<Int>, shown: [Outcome], fresh: [Outcome]) -> Set<Int> {
  var kept = Set<Int>()
  for at, now in fresh {
    was = shown[at]
    if ticks.has(now.row)
        and (was.sale, was.corrections, was.terms) == (now.sale, now.corrections, now.terms) {
      _ = kept.add(now.row)
    }
  }

  kept
}
