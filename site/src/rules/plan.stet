// What each row of a spreadsheet would do to the register. Rows are about different sales, so none
// of this depends on what's ticked.
import time { Date }
import ./facts { Reader, refused }
import ./matching { Subject }
import ./merge
import ./register { Register }
import ./roster { Roster }
import ./sale { Kit, Sale, SaleId }
import ./sheet { Column, Problem, Row }

// The preview lists them in this order.
pub table Kind | label: Str {
  problem      | "Problems"
  correction   | "Corrections"
  new          | "New"
  updated      | "Updated"
  skipped      | "Skipped"
  unchanged    | "Unchanged"
}

pub data Change { column: Column, was: Text, now: Text }

// All that the office is shown about a row.
pub data Outcome {
  row: Int,
  account: Text,
  customer: Text,
  kind: Kind,
  sale: SaleId? = none,
  additions: List<Change> = [],
  corrections: List<Change> = [],
  // The kit whose present terms the sale would get.
  terms: Kit? = none,
  // Why the row is left out. A correction's is only left out if it isn't ticked.
  problem: Text = "",
}

// A row's outcome, and the sale that it saves, if any.
pub data Step { outcome: Outcome, unticked: Sale? = none, ticked: Sale? = none }

pub fn steps(rows: [Row], register: Register, today: Date) -> List<Step> {
  planner = Planner { register, reader: Reader(register), today }
  subjects = matching.subjects(rows, register)
  List.filled_by(rows.size, at => planner.step(rows[at], subjects[at]) catch problem {
    Step { outcome: Outcome { ..outcome_of(rows[at], :problem), problem: problem.sentence } }
  })
}

// `ticks` are the numbers of the rows whose corrections are to be made.
pub fn saves(all: [Step], ticks: Set<Int>) -> List<(SaleId?, Sale)> {
  all.filter_map(step => {
    is_ticked = step.ticked is not none and ticks.has(step.outcome.row)
    (if is_ticked { step.ticked } else { step.unticked }).map(sale => (step.outcome.sale, sale))
  })
}

fn outcome_of(row: Row, kind: Kind) -> Outcome {
  Outcome { row: row.number, account: row.cell(:account), customer: row.cell(:customer), kind }
}

type Planner { register: read Register, reader: Reader, today: Date }

fn Planner.step(self, row: Row, subject: Subject) -> Step fails Problem {
  match subject {
    :new => @new_step(row)
    :known(id) => @known_step(row, id)
    :removed => Step { outcome: outcome_of(row, :skipped) }
    :unclear(problem) => fail problem
  }
}

fn Planner.new_step(self, row: Row) -> Step fails Problem {
  sale = merge.new_sale(@reader.facts(row, none)) else {
    lacking = [Column.customer, :kit, :sold_by, :sold_on].filter(it => not row.cells.has(it))
    fail Problem {
      sentence: "No sale has this account, and a new one needs: {lacking.map(it => it.heading).join(", ")}.",
    }
  }

  check_reason(row, sale)
  @check(sale)
  additions = changes(none, sale, @register.roster)
  Step { outcome: Outcome { ..outcome_of(row, :new), additions, terms: sale.kit }, unticked: sale }
}

fn Planner.known_step(self, row: Row, id: SaleId) -> Step fails Problem {
  sale = @register.sales[id]
  found = @reader.facts(row, sale)
  filled = merge.filled(sale, found)
  corrected = merge.corrected(filled, found)
  check_reason(row, filled)
  var outcome = Outcome { ..outcome_of(row, :unchanged), customer: sale.customer, sale: id }
  if filled == sale and corrected == sale { return Step { outcome } }

  @check(corrected)
  outcome.additions = changes(sale, filled, @register.roster)
  if corrected == filled {
    outcome.kind = :updated
    return Step { outcome, unticked: filled }
  }

  outcome.kind = :correction
  outcome.corrections = changes(filled, corrected, @register.roster)
  if corrected.kit != sale.kit { outcome.terms = corrected.kit }
  if filled == sale { return Step { outcome, ticked: corrected } }

  // What's lacking may fit only the corrected dates.
  @check(filled) catch problem {
    outcome.problem = problem.sentence
    return Step { outcome, ticked: corrected }
  }

  Step { outcome, unticked: filled, ticked: corrected }
}

fn Planner.check(self, sale: Sale) fails Problem {
  @register.check_on(sale, @today) catch refusal { fail refused(refusal) }
}

// Passing over it could leave a sale earning after its customer has gone.
fn check_reason(row: Row, sale: Sale) fails Problem {
  if row.cells.has(:reason) and sale.returned is none {
    fail Problem { sentence: "It has a Reason, but no Cancelled on." }
  }
}

// These are read off the sales themselves, so nothing that a spreadsheet holds is saved unseen.
fn changes(before: read Sale?, after: Sale, roster: Roster) -> List<Change> {
  all = Column.all.map(column => Change {
    column,
    was: before.map(sale => sheet.cell_for(sale, column, roster)) else "",
    now: sheet.cell_for(after, column, roster),
  })

  all.filter(change => change.was != change.now)
}
