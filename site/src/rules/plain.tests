// The rules in README.md, worked out the slow way. This only reads the register's fields, and calls
// none of the code that it's compared with.
import time { Date, YearMonth }
import ./credit { Kind }
import ./fixtures { on }
import ./register { Register }
import ./roster { AgentId }
import ./sale { Sale, SaleId, Stage }

pub data Due {
  agent: AgentId,
  sale: SaleId?,
  kind: Kind,
  on: Date,
  amount: Int,
  back_on: Date?,
  taken_back: Int,
}

pub fn dues(register: Register, today: Date) -> List<Due> {
  var found = List<Due>()
  for id in register.sales.keys() { found.append(commissions(register, id, today)) }
  for agent in register.roster.agents.keys() {
    for month in 1..=12 {
      found.append(bonus(register, agent, on(month, 1).year_month()))
    }
  }

  found.filter(due => due.amount > 0)
}

fn commissions(register: Register, id: SaleId, today: Date) -> List<Due> {
  sale = register.sales[id]
  installed = sale.installed_on else return []
  var stages: List<(Stage, Date, Int)> = [(:installation, installed, sale.kit.at_installation)]
  days_kept = installed.through(min(today, sale.returned?.on else today))
  if days_kept.get(sale.kit.stay_days) is some(day) { stages.push((:stay, day, sale.kit.at_stay)) }

  var found = List<Due>()
  back_on = reversed_on(sale)
  percents = sale.shares.map(share => Int(share.percent))
  for (stage, day, whole) in stages {
    for at, share in sale.shares {
      var payees: List<(AgentId, Kind, Int)> = [(share.agent, :commission(stage), whole)]
      if leader_by_diary(register, share.agent, sale.sold_on) is some(leader) {
        for_leaders = nearest(whole * sale.kit.leader_percent, 100)
        payees.push((leader, :leading(stage, share.agent), for_leaders))
      }

      for (agent, kind, shared) in payees {
        amount = part_of(shared, percents, at)
        taken_back = if back_on is none { 0 } else { amount }
        found.push(Due { agent, sale: id, kind, on: day, amount, back_on, taken_back })
      }
    }
  }

  found
}

// The agent keeps what the unreversed kits earn. Each reversed sale earned the difference between
// the bonus with it and without it, once the returns that were recorded before it had gone.
fn bonus(register: Register, agent: AgentId, month: YearMonth) -> List<Due> {
  ids = register.sales.keys().filter(id => register.sales[id].installed_on?.year_month() == month)
  reversed = ids
    .filter(id => reversed_on(register.sales[id]) is not none)
    .sorted_by(id => register.sales[id].returned?.number else 0)
  bonuses = List.filled_by(reversed.size + 1, gone => {
    shares =
      ids.filter(id => not reversed[..gone].has(id)).flat_map(id => register.sales[id].shares)
    worth(register, month, shares.sum(it => if it.agent == agent { it.percent } else { 0 }))
  })

  kept = Due {
    agent,
    sale: none,
    kind: :bonus(month),
    on: month.last_day(),
    amount: bonuses[reversed.size],
    back_on: none,
    taken_back: 0,
  }

  var found: List<Due> = [kept]
  for at, id in reversed {
    (fall, back_on) = (bonuses[at] - bonuses[at + 1], reversed_on(register.sales[id]))
    found.push(Due { ..kept, sale: id, amount: fall, back_on, taken_back: fall })
  }

  found
}

fn worth(register: Register, month: YearMonth, count: Int) -> Int {
  starts = register.tiers.changes.keys().filter(day => day.year_month() <= month)
  tiers = register.tiers.changes[starts.max() else return 0]
  tiers.filter(tier => tier.kits * 100 <= count).max_by(tier => tier.kits)?.bonus else 0
}

fn reversed_on(sale: Sale) -> Date? {
  back = (try sale.returned).on
  if (try sale.installed_on).through(back).size <= sale.kit.return_days { back } else { none }
}

// Each part is the gap between two running totals, both rounded to the nearest shilling.
fn part_of(whole: Int, weights: [Int], at: Int) -> Int {
  nearest(whole * weights[..at + 1].sum(), weights.sum())
    - nearest(whole * weights[..at].sum(), weights.sum())
}

fn nearest(number: Int, divisor: Int) -> Int { (2 * number + divisor) / (2 * divisor) }

// This finds a leader by living through the year a day at a time.
pub fn leader_by_diary(register: Register, seller: AgentId, last: Date) -> AgentId? {
  var team_of = Map<AgentId, Int>(), leader_of = Map<Int, AgentId?>()
  for day in on(1, 1).through(last) {
    for id, agent in register.roster.agents {
      if agent.teams.changes.get(day) is some(to) { team_of[id] = to.map(it => Int(it)) else 0 }
    }

    for id, team in register.roster.teams {
      if team.leaders.changes.get(day) is some(to) { leader_of[Int(id)] = to }
      if leader_of.get(Int(id)) is some(some(leader)) and team_of.get(leader) != Int(id) {
        leader_of[Int(id)] = none
      }
    }
  }

  try leader_of.get(try team_of.get(seller))
}
