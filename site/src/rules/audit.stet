// Checks the paid statements in a saved book or a backup, since later ones are worked out from
// them.
//
// They can't be compared with what the register says was earned, as it may have been corrected
// since. So this checks that they agree with each other, and only name what the register knows.
import ./book { PayRun }
import ./dates { Day }
import ./ledger { Item }
import ./money { max_amount }
import ./payroll { Payroll }
import ./register { Register }
import ./roster { AgentId }
import ./statement { Call, Statement }

// What the statements so far have given each agent for each item.
type Given = Map<(AgentId, Item), Int>

// Whether `Book.pay` could have made these runs.
pub fn is_sound(runs: [PayRun], register: Register) -> Bool {
  var given: Given = Map(), shortfalls = Map<AgentId, Int>()
  for at, run in runs {
    payroll = run.payroll
    if Day.of(payroll.month.first_day()) is none or run.paid_on.year_month() <= payroll.month {
      return false
    }

    if at > 0 and runs[at - 1].payroll.month.plus_months(1) != payroll.month { return false }
    if not is_well_formed(payroll, register) { return false }
    if not adds_up(edit given, payroll) or not carries_on(edit shortfalls, payroll) { return false }
  }

  true
}

fn is_well_formed(payroll: Payroll, register: Register) -> Bool {
  are_distinct(payroll.statements.map(statement => statement.payee.agent))
    and payroll.statements.all(
      statement => register.roster.agents.has(statement.payee.agent)
        and are_distinct(statement.lines.map(line => line.entry.item))
        and are_distinct(statement.calls.map(call => call.sale))
        and statement.lines.all(
          line => is_known(line.entry.item, register)
            and line.entry.on.year_month() <= payroll.month
        )
        and statement.calls.all(
          call => register.was_recorded(call.sale) and call.to_earn >= 0 and call.to_lose >= 0
        )
    )
}

fn are_distinct<T: Key + Copy>(items: [T]) -> Bool { Set.of(items).size == items.size }

fn is_known(item: Item, register: Register) -> Bool {
  if item.kind is :leading(_, seller) and not register.roster.agents.has(seller) { return false }
  if item.kind is :bonus(_) and not item.is_reversal { return item.sale is none }
  item.sale is some(id) and register.was_recorded(id)
}

// Each line goes on from what earlier ones gave for its item, to a sum that the item could have.
fn adds_up(edit given: Given, payroll: Payroll) -> Bool {
  for statement in payroll.statements {
    for line in statement.lines {
      edit total = given.get_or_insert((statement.payee.agent, line.entry.item), 0)
      if line.stated_before != total { return false }
      total = total.checked_add(line.entry.amount) else return false
      (least, most) = if line.entry.item.is_reversal { (-max_amount, 0) } else { (0, max_amount) }
      if not least <= total <= most { return false }
    }
  }

  true
}

// Each statement brings forward just what the last one carried, and no shortfall is left behind.
fn carries_on(edit shortfalls: Map<AgentId, Int>, payroll: Payroll) -> Bool {
  var owing = replace(edit shortfalls, Map())
  for statement in payroll.statements {
    agent = statement.payee.agent
    if statement.brought_forward != (owing.swap_remove(agent) else 0) { return false }
    if statement.carried_forward() < 0 { shortfalls[agent] = statement.carried_forward() }
  }

  owing.is_empty()
}
