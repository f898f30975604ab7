// Gathers each agent's kits for each month into a bonus, and takes back those that were reversed.
import time { YearMonth }
import ./bonus { Bonus, Part }
import ./money { Percent }
import ./register { Register }
import ./roster { AgentId }
import ./sale { Sale, SaleId }

pub type Bonuses = Map<(AgentId, YearMonth), Bonus>
type Counted = Map<(AgentId, YearMonth), List<(SaleId, Percent)>>

// The hundredths of a kit that a sale adds to an agent's count for a month. A kit counts in the
// month of its installation, even if it has come back since. Its return is then a reversal, which
// takes back the difference that it made.
spec fn counts_as(sale: Sale, agent: AgentId, month: YearMonth) -> Int {
  if sale.installed_on?.year_month() != month { return 0 }
  sale.shares.sum(share => if share.agent == agent { share.percent } else { 0 })
}

pub spec fn count_in(register: Register, agent: AgentId, month: YearMonth) -> Int {
  register.sales.values().sum(sale => counts_as(sale, agent, month))
}

// What that count would be if the reversed sales had never been made.
pub spec fn standing_in(register: Register, agent: AgentId, month: YearMonth) -> Int {
  register.sales.values()
    .sum(sale => if sale.reversal() is none { counts_as(sale, agent, month) } else { 0 })
}

// The bonus goes by the month's tiers, and has just the agent's shares of the month's kits.
spec fn is_bonus_of(register: Register, agent: AgentId, month: YearMonth, bonus: Bonus) -> Bool {
  bonus.tiers == register.tiers_in(month)
    and bonus.parts.sum(part => part.percent) == count_in(register, agent, month)
    and bonus.parts.sum(part => part.standing()) == standing_in(register, agent, month)
    and every id, sale in register.sales {
      bonus.parts.sum(part => if part.sale == id { part.percent } else { 0 })
        == counts_as(sale, agent, month)
    }
    and has_returns(register, bonus.parts)
    and is_in_order(register, bonus.parts)
}

// The sales that were reversed have been taken back, and no others.
pub spec fn has_returns(register: Register, parts: [Part]) -> Bool {
  every part in parts {
    register.sales.get(part.sale) is some(sale)
      and (part.count_after_return is none) == (sale.reversal() is none)
  }
}

// They were taken back in the order that their returns were recorded. If they went by date, a
// return that was entered late could make another sale's return cost more.
spec fn is_in_order(register: Register, parts: [Part]) -> Bool {
  every first in parts {
    every second in parts {
      if register.sales.get(first.sale)?.returned is some(earlier)
          and register.sales.get(second.sale)?.returned is some(later)
          and earlier.number < later.number
          and first.count_after_return is some(more)
          and second.count_after_return is some(fewer) {
        more > fewer
      }
    }
  }
}

// An agent has a bonus for each month in which they have a share of a kit.
pub spec fn are_bonuses_of(register: Register, all: Bonuses) -> Bool {
  every agent: AgentId, month: YearMonth {
    match all.get((agent, month)) {
      some(bonus) => is_bonus_of(register, agent, month, bonus)
      none => count_in(register, agent, month) == 0 and standing_in(register, agent, month) == 0
    }
  }
}

pub fn bonuses(register: Register) -> Bonuses {
  claim are_bonuses_of(register, result)

  counted = counted_sales(register)
  var found: Bonuses = Map()
  for key, sales in counted {
    invariant every agent: AgentId, month: YearMonth {
      match found.get((agent, month)) {
        some(bonus) => is_bonus_of(register, agent, month, bonus)
        none => _rest.has((agent, month)) or not counted.has((agent, month))
      }
    }

    found[key] = after_returns(register, key.1, sales)
  }

  found
}

// The count that's been gathered for an agent's month, from one sale or else from all of them.
spec fn gathered(counted: Counted, agent: AgentId, month: YearMonth, from: SaleId?) -> Int {
  sales = counted.get((agent, month)) else return 0
  match from {
    some(id) => sales.sum(sale => if sale.0 == id { sale.1 } else { 0 })
    none => sales.sum(sale => sale.1)
  }
}

spec fn unreversed(register: Register, sales: [(SaleId, Percent)]) -> Int {
  sales.sum(sale => if register.sales.get(sale.0)?.reversal() is none { sale.1 } else { 0 })
}

fn counted_sales(register: Register) -> Counted {
  claim every agent: AgentId, month: YearMonth {
    unreversed(register, result.get((agent, month)) else []) == standing_in(register, agent, month)
  }

  claim every agent: AgentId, month: YearMonth {
    gathered(result, agent, month, none) == count_in(register, agent, month)
      and every id, sale in register.sales {
        gathered(result, agent, month, id) == counts_as(sale, agent, month)
      }
  }

  var counted: Counted = Map()
  for id, sale in register.sales {
    invariant every agent: AgentId, month: YearMonth {
      gathered(counted, agent, month, none)
        == register.sales.values()[..register.sales.size - _rest.size()]
          .sum(done => counts_as(done, agent, month))
    }

    invariant every agent: AgentId, month: YearMonth {
      unreversed(register, counted.get((agent, month)) else [])
        == register.sales.values()[..register.sales.size - _rest.size()]
          .sum(done => if done.reversal() is none { counts_as(done, agent, month) } else { 0 })
    }

    invariant every agent: AgentId, month: YearMonth {
      every other, known in register.sales {
        gathered(counted, agent, month, other)
          == if _rest.has(other) { 0 } else { counts_as(known, agent, month) }
      }
    }

    count_sale(edit counted, id, sale)
  }

  counted
}

fn count_sale(edit counted: Counted, id: SaleId, sale: Sale) {
  claim every agent: AgentId, month: YearMonth, from: SaleId? {
    gathered(counted, agent, month, from) - gathered(old counted, agent, month, from)
      == if from is none or from == id { counts_as(sale, agent, month) } else { 0 }
  }

  claim every register: Register, agent: AgentId, month: YearMonth {
    unreversed(register, counted.get((agent, month)) else [])
        - unreversed(register, (old counted).get((agent, month)) else [])
      == if register.sales.get(id)?.reversal() is none { counts_as(sale, agent, month) } else { 0 }
  }

  installed = (sale.installed_on else return).year_month()
  for at, share in sale.shares {
    invariant every register: Register, agent: AgentId, month: YearMonth {
      unreversed(register, counted.get((agent, month)) else [])
          - unreversed(register, (old counted).get((agent, month)) else [])
        == if month == installed and register.sales.get(id)?.reversal() is none {
          sale.shares[..at].sum(done => if done.agent == agent { done.percent } else { 0 })
        } else {
          0
        }
    }

    invariant every agent: AgentId, month: YearMonth, from: SaleId? {
      gathered(counted, agent, month, from) - gathered(old counted, agent, month, from)
        == if month == installed and (from is none or from == id) {
          sale.shares[..at].sum(done => if done.agent == agent { done.percent } else { 0 })
        } else {
          0
        }
    }

    counted.get_or_insert((share.agent, installed), []).push((id, share.percent))
  }
}

fn after_returns(register: Register, month: YearMonth, sales: [(SaleId, Percent)]) -> Bonus {
  claim result.tiers == register.tiers_in(month)
  claim result.parts.sum(part => part.percent) == sales.sum(sale => sale.1)
  claim result.parts.sum(part => part.standing()) == unreversed(register, sales)
  claim every id: SaleId {
    result.parts.sum(part => if part.sale == id { part.percent } else { 0 })
      == sales.sum(sale => if sale.0 == id { sale.1 } else { 0 })
  }

  claim has_returns(register, result.parts) and is_in_order(register, result.parts)

  var bonus = Bonus(register.tiers_in(month), sales)
  order = return_order(register, sales)
  for done, (_, at) in order {
    invariant bonus.tiers == register.tiers_in(month) and bonus.parts.size == sales.size
    invariant every i, part in bonus.parts { (part.sale, part.percent) == sales[i] }
    invariant every i, part in bonus.parts {
      (part.count_after_return is not none) == any j in 0..done { order[j].1 == i }
    }

    invariant is_in_order(register, bonus.parts)

    // The returns that have been taken so far have no higher number than this one.
    prove every part in bonus.parts {
      if part.count_after_return is not none {
        register.sales.get(part.sale)?.returned is some(back) and back.number <= order[done].0
      }
    }

    prove register.sales.get(bonus.parts[at].sale)?.returned is some(back)
      and back.number == order[done].0
    bonus.take_back(at)
  }

  prove bonus.parts.map(part => (part.sale, part.percent)) == sales
  bonus
}

// Each reversed sale's return number and position, in the order of those numbers.
fn return_order(register: Register, sales: [(SaleId, Percent)]) -> List<(Int, Size)> {
  claim every (id, _) in sales { register.sales.has(id) }
  claim every (number, at) in result {
    at < sales.size and register.sales[sales[at].0].reversal()?.number == number
  }

  claim every at, (id, _) in sales {
    if register.sales[id].reversal() is some(back) { result.has((back.number, at)) }
  }

  claim every later in 0..result.size {
    every earlier in 0..later { result[earlier].0 <= result[later].0 }
  }

  var found = List<(Int, Size)>()
  for at, (id, _) in sales {
    invariant every i in 0..at {
      if register.sales[sales[i].0].reversal() is some(back) { found.has((back.number, i)) }
    }

    if register.sales[id].reversal() is some(back) { found.push((back.number, at)) }
  }

  found.sorted()
}
