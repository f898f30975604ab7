// What the register says that everyone has earned. It's worked out afresh after every change, and
// takes no notice of what has been paid.
import time { Date, YearMonth }
import ./bonus { Bonus }
import ./commission { due, follows_sale }
import ./credit { Credit, Kind, Reversal, credited }
import ./register { Register }
import ./roster { AgentId }
import ./sale { SaleId }
import ./tally

pub data Earnings { credits: List<Credit>, bonuses: Map<(AgentId, YearMonth), Bonus> }

pub fn Earnings.new(register: Register, today: Date) -> Earnings {
  // Every seller and leader is credited with their cut of each stage that's been reached, just
  // once.
  claim every agent: AgentId, id: SaleId, kind: Kind {
    if kind is not :bonus(_) {
      credited(result.credits, agent, id, kind)
        == if register.sales.get(id) is some(sale) {
          due(sale, register.roster, today, agent, kind)
        } else {
          0
        }
    }
  }

  claim every credit in result.credits {
    if credit.kind is not :bonus(_) {
      register.sales.get(credit.sale) is some(sale) and follows_sale(credit, sale, today)
    }
  }

  var credits = commission_credits(register, today)
  bonuses = tally.bonuses(register)
  for (agent, month), bonus in bonuses {
    credits.append(bonus_credits(register, agent, month, bonus))
  }

  credits.retain(credit => credit.amount > 0)
  Earnings { credits, bonuses }
}

fn commission_credits(register: Register, today: Date) -> List<Credit> {
  claim every agent: AgentId, id: SaleId, kind: Kind {
    credited(result, agent, id, kind)
      == if register.sales.get(id) is some(sale) {
        due(sale, register.roster, today, agent, kind)
      } else {
        0
      }
  }

  claim every credit in result {
    register.sales.get(credit.sale) is some(sale) and follows_sale(credit, sale, today)
  }

  var credits = List<Credit>()
  for id, sale in register.sales {
    invariant every agent: AgentId, done: SaleId, kind: Kind {
      credited(credits, agent, done, kind)
        == if not _rest.has(done) and register.sales.get(done) is some(known) {
          due(known, register.roster, today, agent, kind)
        } else {
          0
        }
    }

    invariant every credit in credits {
      register.sales.get(credit.sale) is some(known) and follows_sale(credit, known, today)
    }

    credits.append(commission.all_credits(id, sale, register.roster, today))
  }

  credits
}

fn bonus_credits(
  register: Register,
  agent: AgentId,
  month: YearMonth,
  bonus: Bonus,
) -> List<Credit> {
  claim result.sum(credit => credit.amount) == bonus.amount()
  claim result.size == bonus.parts.size
  claim every credit in result { credit.agent == agent and credit.kind == :bonus(month) }
  claim every i, part in bonus.parts {
    result[i].sale == part.sale
      and result[i].amount == part.amount
      and result[i].taken_back() <= part.taken_back
  }

  var credits = List<Credit>()
  for at, part in bonus.parts {
    invariant credits.sum(credit => credit.amount) == bonus.parts[..at].sum(done => done.amount)

    back = register.sales[part.sale].reversal()
    reversal = back.map(it => Reversal { on: it.on, amount: part.taken_back })
    credits.push(Credit(agent, part.sale, :bonus(month), month.last_day(), part.amount, reversal))
  }

  credits
}

// What an agent has earned and not had taken back, from every sale so far.
pub fn Earnings.kept_by(self, agent: AgentId) -> Int {
  @credits.sum(credit => if credit.agent == agent { credit.kept() } else { 0 })
}

// What an agent would lose from a month's bonus if this sale's kit came back now.
pub fn Earnings.bonus_at_stake(self, agent: AgentId, month: YearMonth, sale: SaleId) -> Int {
  bonus = @bonuses.get((agent, month)) else return 0
  bonus.cost_of_return(bonus.parts.find_where(part => part.sale == sale) else return 0)
}
