// Which customers are worth a visit before their stay milestone, and what rides on each.
import time { Date }
import ./commission
import ./dates { day_text }
import ./earnings { Earnings }
import ./register { Register }
import ./roster { AgentId }
import ./sale { Sale, SaleId, Visit }

// A milestone this many days away, or fewer, is close enough for a visit to help.
pub const soon_days = 21

// A visit that found all well is good for this many days.
pub const fresh_days = 30

pub table Advice | label: Str    | is_worth_visit: Bool {
  at_risk        | "At risk"     | true
  due_soon       | "Due soon"    | true
  seen_lately    | "Seen lately" | false
  later          | "Not yet"     | false
}

// `to_earn` comes if the customer stays, and `to_lose` is taken back if the kit comes back today.
pub data Stake { agent: AgentId, to_earn: Int = 0, to_lose: Int = 0 }

pub data Milestone {
  key id: SaleId,
  sale: Sale,
  due: Date,
  days_left: Int,
  advice: Advice,
  stakes: List<Stake>,
}

pub fn Stake.total(self) -> Int { @to_earn + @to_lose }
pub fn Milestone.to_earn(self) -> Int { @stakes.sum(stake => stake.to_earn) }
pub fn Milestone.to_lose(self) -> Int { @stakes.sum(stake => stake.to_lose) }
pub fn Milestone.at_stake(self) -> Int { @to_earn() + @to_lose() }

pub fn Milestone.stake_of(self, agent: AgentId) -> Stake? {
  @stakes.first_where(stake => stake.agent == agent and stake.total() > 0)
}

// The milestones that are still to come. Customers at risk are first, and then those with most at
// stake.
pub fn upcoming(register: Register, earnings: Earnings, today: Date) -> List<Milestone> {
  var found = List<Milestone>()
  for id, sale in register.sales {
    if sale.status(today) != :settling { continue }
    due = sale.due_on(:stay) else continue
    days_left = time.days_between(today, due)
    advice = advise(days_left, sale.visits.last(), today)
    stakes = stakes_in(id, sale, register, earnings)
    found.push(Milestone { id, sale, due, days_left, advice, stakes })
  }

  found.sort_by(it => (Int(it.advice), -it.at_stake(), it.days_left))
  found
}

fn advise(days_left: Int, last_visit: Visit?, today: Date) -> Advice {
  if last_visit is some(visit) and visit.is_at_risk { return :at_risk }
  if days_left > soon_days { return :later }
  if last_visit is some(visit) and time.days_between(visit.on, today) <= fresh_days {
    return :seen_lately
  }

  :due_soon
}

fn stakes_in(id: SaleId, sale: Sale, register: Register, earnings: Earnings) -> List<Stake> {
  month = (sale.installed_on else return []).year_month()
  var stakes = Map<AgentId, Stake>()
  for agent, amount in commission.payees(sale, register.roster, :stay) {
    stakes.get_or_insert(agent, Stake { agent }).to_earn += amount
  }

  for agent, amount in commission.payees(sale, register.roster, :installation) {
    from_bonus = earnings.bonus_at_stake(agent, month, id)
    stakes.get_or_insert(agent, Stake { agent }).to_lose += amount + from_bonus
  }

  stakes.values()
}

pub fn Milestone.reason(self) -> Text {
  visit = @sale.visits.last() else return "No visit since the installation."
  found = if visit.is_at_risk { "At risk when visited" } else { "All was well" }
  note = if visit.note.is_empty() { "." } else { ": {visit.note}" }
  "{found} on {day_text(visit.on)}{note}"
}
