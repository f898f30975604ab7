// Which customers are worth a visit while a return could still cost anything, and what rides on
// each.
import time { Date, YearMonth, days_between }
import ./dates { day_text }
import ./earnings { Earnings }
import ./portions { Portion }
import ./register { Register }
import ./roster { AgentId }
import ./sale { Sale, SaleId, Visit }

// A milestone this many days away, or fewer, is close enough for a visit to help.
pub const soon_days = 21

// A visit that found all well is good for this many days.
pub const fresh_days = 30

pub table Advice | label: Str    | is_worth_visit: Bool {
  at_risk        | "At risk"     | true
  due_soon       | "Due soon"    | true
  seen_lately    | "Seen lately" | false
  later          | "Not yet"     | false
}

// `to_earn` comes if the customer stays, and `to_lose` is taken back if the kit comes back today.
pub data Stake { agent: AgentId, to_earn: Int = 0, to_lose: Int = 0 }

pub data Milestone {
  key id: SaleId,
  sale: Sale,
  // Once the stay milestone has passed, the next is the day on which the kit is safe from reversal.
  is_past_stay: Bool,
  due: Date,
  days_left: Int,
  advice: Advice,
  stakes: List<Stake>,
  // The part of the stakes that's commission and leaders' portions. The rest is from bonuses.
  commission_at_stake: Int,
}

pub fn Stake.total(self) -> Int { @to_earn + @to_lose }
pub fn Milestone.to_earn(self) -> Int { @stakes.sum(stake => stake.to_earn) }
pub fn Milestone.to_lose(self) -> Int { @stakes.sum(stake => stake.to_lose) }
pub fn Milestone.at_stake(self) -> Int { @to_earn() + @to_lose() }

pub fn Milestone.stake_of(self, agent: AgentId) -> Stake? {
  @stakes.first_where(stake => stake.agent == agent and stake.total() > 0)
}

// What would be lost, with their milestones, if all of these kits came back today. A step of a
// bonus may hang on each of them, or only on several, so each bonus's fall is worked out once.
pub fn at_stake_together(milestones: [Milestone], earnings: Earnings) -> Int {
  var total = 0, counts = Map<(AgentId, YearMonth), Int>()
  for milestone in milestones {
    sale = milestone.sale
    month = (sale.installed_on else panic("only an installed kit has a milestone")).year_month()
    total += milestone.commission_at_stake
    for share in sale.shares {
      counts.get_or_insert((share.agent, month), 0) += share.percent
    }
  }

  for key, count in counts { total += earnings.bonuses[key].cost_of_return(count) }
  total
}

spec fn deserves_visit(sale: Sale, today: Date) -> Bool {
  installed = sale.installed_on else return false
  age = days_between(installed, today)
  if sale.returned is not none or age >= sale.kit.return_days { return false }
  if sale.visits.last()?.is_at_risk == true { return true }
  0 < sale.kit.stay_days - age <= 21
    and if sale.visits.last() is some(visit) { days_between(visit.on, today) > 30 }
}

// The milestones that are still to come. A customer who's at risk stays listed after theirs, for as
// long as a return would be a reversal. Those at risk are first, and then those with most at stake.
pub fn upcoming(register: Register, earnings: Earnings, today: Date) -> List<Milestone> {
  claim every id, sale in register.sales {
    result.count(it => it.id == id and it.advice.is_worth_visit)
      == if deserves_visit(sale, today) { 1 } else { 0 }
  }

  var found = List<Milestone>()
  for id, sale in register.sales {
    invariant every other, known in register.sales {
      found.count(it => it.id == other and it.advice.is_worth_visit)
        == if not _rest.has(other) and deserves_visit(known, today) { 1 } else { 0 }
    }

    (due, advice) = next_for(sale, today) else continue
    riding = portions.of_standing_sale(id, register, earnings, today)
    found.push(Milestone {
      id,
      sale,
      is_past_stay: sale.status(today) == :stayed,
      due,
      days_left: days_between(today, due),
      advice,
      stakes: stakes_in(riding),
      commission_at_stake: commission_in(riding),
    })
  }

  found.sort_by(it => (Int(it.advice), -it.at_stake(), it.days_left))
  found
}

fn next_for(sale: Sale, today: Date) -> (Date, Advice)? {
  claim (result is some((_, advice)) and advice.is_worth_visit) == deserves_visit(sale, today)

  match sale.status(today) {
    :settling => {
      due = try sale.due_on(:stay)
      (due, advise(days_between(today, due), sale.visits.last(), today))
    }
    :stayed if (try sale.visits.last()).is_at_risk => {
      safe_from = try sale.safe_from()
      if today < safe_from { (safe_from, :at_risk) } else { none }
    }
    else => none
  }
}

fn advise(days_left: Int, last_visit: Visit?, today: Date) -> Advice {
  if last_visit is some(visit) and visit.is_at_risk { return :at_risk }
  if days_left > soon_days { return :later }
  if last_visit is some(visit) and days_between(visit.on, today) <= fresh_days {
    return :seen_lately
  }

  :due_soon
}

fn stakes_in(riding: [Portion]) -> List<Stake> {
  var stakes = Map<AgentId, Stake>()
  for portion in riding {
    edit stake = stakes.get_or_insert(portion.agent, Stake { agent: portion.agent })
    stake.to_earn += portion.to_come
    stake.to_lose += portion.earned
  }

  stakes.values()
}

fn commission_in(riding: [Portion]) -> Int {
  riding.sum(it => if it.kind is :bonus(_) { 0 } else { it.earned + it.to_come })
}

pub fn Milestone.reason(self) -> Text {
  visit = @sale.visits.last() else return "No visit since the installation."
  found = if visit.is_at_risk { "At risk when visited" } else { "All was well" }
  note = if visit.note.is_empty() { "." } else { ": {visit.note}" }
  "{found} on {day_text(visit.on)}{note}"
}
