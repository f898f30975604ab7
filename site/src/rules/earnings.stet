// What the register says that everyone has earned. It's worked out afresh after every change, and
// takes no notice of what has been paid.
import time { Date, YearMonth }
import ./bonus { Bonus, Part, bonus_for }
import ./commission { due, follows_sale }
import ./credit { Credit, Kind, Reversal, credited, debited }
import ./register { Register }
import ./roster { AgentId }
import ./sale { SaleId }
import ./tally { Bonuses, are_bonuses_of, count_in, has_returns, standing_in }

pub data Earnings { credits: List<Credit>, bonuses: Bonuses }

pub fn Earnings.new(register: Register, today: Date) -> Earnings {
  // Every seller and leader is credited with their cut of each stage that's been reached, just
  // once.
  claim every agent: AgentId, id: SaleId, kind: Kind {
    if kind is not :bonus(_) {
      credited(result.credits, agent, id, kind)
        == if register.sales.get(id) is some(sale) {
          due(sale, register.roster, today, agent, kind)
        } else {
          0
        }
    }
  }

  claim every credit in result.credits {
    if credit.kind is not :bonus(_) {
      credit.sale is some(id)
        and register.sales.get(id) is some(sale)
        and follows_sale(credit, sale, today)
    }
  }

  // A month's bonus credits come to the best tier that the agent's kits reach.
  claim every agent: AgentId, month: YearMonth {
    bonus_total(result.credits, agent, month)
      == bonus_for(register.tiers_in(month), count_in(register, agent, month))
  }

  // After reversals, an agent has just the bonus that their unreversed kits earn by themselves.
  claim every agent: AgentId, month: YearMonth {
    bonus_kept(result.credits, agent, month)
      == bonus_for(register.tiers_in(month), standing_in(register, agent, month))
  }

  // A reversed sale is credited with the fall that its return caused, and loses just that.
  claim are_bonuses_of(register, result.bonuses)
  claim every agent: AgentId, month: YearMonth, id: SaleId {
    has_part(result.credits, agent, month, id, result.bonuses.get((agent, month))?.parts else [])
  }

  claim every credit in result.credits {
    if credit.kind is :bonus(month) { is_dated(credit, month, register) }
  }

  bonuses = tally.bonuses(register)
  commissions = commission_credits(register, today)
  parts = all_bonus_credits(register, bonuses)
  proof keep_apart(commissions, parts)
  credits = without_zeros(commissions + parts)
  Earnings { credits, bonuses }
}

// Bonus credits add nothing to the sums of the other kinds, nor the others to theirs.
proof fn keep_apart(commissions: [Credit], parts: [Credit]) {
  require every credit in commissions { credit.kind is not :bonus(_) }
  require every credit in parts { credit.kind is :bonus(_) }
  claim every agent: AgentId, id: SaleId, kind: Kind {
    credited(commissions + parts, agent, id, kind)
      == credited(if kind is :bonus(_) { parts } else { commissions }, agent, id, kind)
  }

  claim every agent: AgentId, id: SaleId, month: YearMonth {
    debited(commissions + parts, agent, id, :bonus(month))
      == debited(parts, agent, id, :bonus(month))
  }

  claim every agent: AgentId, month: YearMonth {
    bonus_total(commissions + parts, agent, month) == bonus_total(parts, agent, month)
      and bonus_kept(commissions + parts, agent, month) == bonus_kept(parts, agent, month)
  }
}

// A credit of nothing would only be a blank line, and no sum notices that it has gone.
fn without_zeros(take credits: List<Credit>) -> List<Credit> {
  claim every credit in result { (old credits).has(credit) }
  claim every agent: AgentId, id: SaleId, kind: Kind {
    credited(result, agent, id, kind) == credited(old credits, agent, id, kind)
      and debited(result, agent, id, kind) == debited(old credits, agent, id, kind)
  }

  claim every agent: AgentId, month: YearMonth {
    bonus_total(result, agent, month) == bonus_total(old credits, agent, month)
      and bonus_kept(result, agent, month) == bonus_kept(old credits, agent, month)
  }

  credits.retain(credit => credit.amount > 0)
  credits
}

fn commission_credits(register: Register, today: Date) -> List<Credit> {
  claim every agent: AgentId, id: SaleId, kind: Kind {
    credited(result, agent, id, kind)
      == if register.sales.get(id) is some(sale) {
        due(sale, register.roster, today, agent, kind)
      } else {
        0
      }
  }

  claim every credit in result {
    credit.sale is some(id)
      and register.sales.get(id) is some(sale)
      and follows_sale(credit, sale, today)
  }

  var credits = List<Credit>()
  for id, sale in register.sales {
    invariant every agent: AgentId, done: SaleId, kind: Kind {
      credited(credits, agent, done, kind)
        == if not _rest.has(done) and register.sales.get(done) is some(known) {
          due(known, register.roster, today, agent, kind)
        } else {
          0
        }
    }

    credits.append(commission.all_credits(id, sale, register.roster, today))
  }

  credits
}

spec fn bonus_total(credits: [Credit], agent: AgentId, month: YearMonth) -> Int {
  credits.sum(it => if it.agent == agent and it.kind == :bonus(month) { it.amount } else { 0 })
}

spec fn bonus_kept(credits: [Credit], agent: AgentId, month: YearMonth) -> Int {
  credits.sum(it => if it.agent == agent and it.kind == :bonus(month) {
    it.amount - (it.reversal?.amount else 0)
  } else {
    0
  })
}

spec fn has_part(
  credits: [Credit],
  agent: AgentId,
  month: YearMonth,
  id: SaleId,
  parts: [Part],
) -> Bool {
  fall = parts.sum(part => if part.sale == id { part.taken_back } else { 0 })
  credited(credits, agent, id, :bonus(month)) == fall
    and debited(credits, agent, id, :bonus(month)) == fall
}

// A bonus is earned as its month ends, and falls only on a day when a kit comes back.
spec fn is_dated(credit: Credit, month: YearMonth, register: Register) -> Bool {
  credit.on == month.last_day() and match credit.sale {
    some(id) => register.sales.get(id) is some(sale) and credit.reversal?.on == sale.reversal()?.on
    none => credit.reversal is none
  }
}

fn all_bonus_credits(register: Register, bonuses: Bonuses) -> List<Credit> {
  proved require every _, bonus in bonuses { has_returns(register, bonus.parts) }
  claim every credit in result {
    credit.kind is :bonus(month) and is_dated(credit, month, register)
  }

  claim every agent: AgentId, month: YearMonth {
    bonus_total(result, agent, month) == (bonuses.get((agent, month))?.amount() else 0)
      and bonus_kept(result, agent, month) == (bonuses.get((agent, month))?.kept() else 0)
  }

  claim every agent: AgentId, month: YearMonth, id: SaleId {
    has_part(result, agent, month, id, bonuses.get((agent, month))?.parts else [])
  }

  var credits = List<Credit>()
  for key, bonus in bonuses {
    invariant every credit in credits {
      credit.kind is :bonus(month) and is_dated(credit, month, register)
    }

    invariant every agent: AgentId, month: YearMonth {
      bonus_total(credits, agent, month)
        == if _rest.has((agent, month)) { 0 } else { bonuses.get((agent, month))?.amount() else 0 }
    }

    invariant every agent: AgentId, month: YearMonth {
      bonus_kept(credits, agent, month)
        == if _rest.has((agent, month)) { 0 } else { bonuses.get((agent, month))?.kept() else 0 }
    }

    invariant every agent: AgentId, month: YearMonth, id: SaleId {
      has_part(
        credits,
        agent,
        month,
        id,
        if _rest.has((agent, month)) { [] } else { bonuses.get((agent, month))?.parts else [] },
      )
    }

    credits.append(bonus_credits(register, key.0, key.1, bonus))
  }

  credits
}

fn bonus_credits(
  register: Register,
  agent: AgentId,
  month: YearMonth,
  bonus: Bonus,
) -> List<Credit> {
  proved require has_returns(register, bonus.parts)
  claim result.sum(credit => credit.amount) == bonus.amount()
  claim bonus_kept(result, agent, month) == bonus.kept()
  claim every credit in result {
    credit.agent == agent and credit.kind == :bonus(month) and is_dated(credit, month, register)
  }

  claim every id: SaleId { has_part(result, agent, month, id, bonus.parts) }

  (kind, on) = (Kind.bonus(month), month.last_day())
  var credits: List<Credit> = [Credit(agent, none, kind, on, bonus.kept(), none)]
  for at, part in bonus.parts {
    invariant credits.sum(credit => credit.amount)
      == bonus.kept() + bonus.parts[..at].sum(done => done.taken_back)
    invariant bonus_kept(credits, agent, month) == bonus.kept()
    invariant every id: SaleId { has_part(credits, agent, month, id, bonus.parts[..at]) }

    back = register.sales[part.sale].reversal() else continue
    reversal = Reversal { on: back.on, amount: part.taken_back }
    credits.push(Credit(agent, part.sale, kind, on, part.taken_back, reversal))
  }

  credits
}

// What an agent has earned and not had taken back, from every sale so far.
pub fn Earnings.kept_by(self, agent: AgentId) -> Int {
  @credits.sum(credit => if credit.agent == agent { credit.kept() } else { 0 })
}
