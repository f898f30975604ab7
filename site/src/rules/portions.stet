// Who gets what from one sale. Its page, the list of sales and the stakes in a visit all go by
// this.
import time { Date }
import ./commission
import ./credit { Credit, Kind }
import ./earnings { Earnings }
import ./register { Register }
import ./roster { AgentId, Roster }
import ./sale { Sale, SaleId, Stage }

pub data Portion {
  agent: AgentId,
  kind: Kind,
  earned: Int = 0,
  taken_back: Int = 0,
  to_come: Int = 0,
}

pub fn Portion.kept(self) -> Int { @earned - @taken_back }

// What a sale has earned is its own `credits`, and the difference that it makes to each seller's
// bonus, which they'd lose if it were reversed now. Once it has been, that's one of its credits.
fn earned(sale: Sale, credits: [Credit], earnings: Earnings) -> List<Portion> {
  var found = credits.map(credit => Portion {
    agent: credit.agent,
    kind: credit.kind,
    earned: credit.amount,
    taken_back: credit.taken_back(),
  })

  if sale.reversal() is none and sale.installed_on?.year_month() is some(month) {
    for share in sale.shares {
      difference = earnings.bonuses[(share.agent, month)].cost_of_return(share.percent)
      found.push(Portion { agent: share.agent, kind: :bonus(month), earned: difference })
    }
  }

  found
}

// What the stages that it hasn't reached will pay, if the customer stays.
fn to_come(sale: Sale, roster: Roster, today: Date) -> List<Portion> {
  var found = List<Portion>()
  for stage in Stage.all {
    if sale.returned is not none or sale.reached_on(stage, today) is not none { continue }
    for cut in commission.cuts(sale, roster, stage) {
      found.push(Portion { agent: cut.seller, kind: :commission(stage), to_come: cut.amount })
      if cut.leader is some(leader) {
        found.push(Portion {
          agent: leader,
          kind: :leading(stage, cut.seller),
          to_come: cut.leader_amount,
        })
      }
    }
  }

  found
}

// All of a sale's portions that come to anything.
pub fn of_sale(id: SaleId, register: Register, earnings: Earnings, today: Date) -> List<Portion> {
  sale = register.sales[id]
  credits = earnings.credits.filter(credit => credit.sale == id)
  all = earned(sale, credits, earnings) + to_come(sale, register.roster, today)
  all.filter(portion => portion.earned + portion.to_come > 0)
}

// The portions of a sale that hasn't come back. Its only credits are its commission's, and those
// are quicker to work out again than to find among everyone's.
pub fn of_standing_sale(
  id: SaleId,
  register: Register,
  earnings: Earnings,
  today: Date,
) -> List<Portion> {
  sale = register.sales[id]
  credits = commission.all_credits(id, sale, register.roster, today)
  earned(sale, credits, earnings) + to_come(sale, register.roster, today)
}

// What each sale has earned everyone, less what has been taken back.
pub fn kept_by_sale(register: Register, earnings: Earnings) -> Map<SaleId, Int> {
  credits = earnings.credits.group_by(credit => credit.sale)
  var kept = Map<SaleId, Int>()
  for id, sale in register.sales {
    kept[id] = earned(sale, credits.get(id) else [], earnings).sum(portion => portion.kept())
  }

  kept
}
