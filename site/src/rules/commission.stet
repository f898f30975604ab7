// What a sale pays its sellers and their team leaders.
import time { Date }
import ./credit { Credit, Kind, Reversal, credited }
import ./money { Shillings }
import ./roster { AgentId, Roster, TeamId }
import ./sale { Sale, SaleId, Stage }

// One seller's part of a stage's commission, and the portion that goes with it to their leader.
pub data Cut { seller: AgentId, amount: Shillings, leader: AgentId?, leader_amount: Shillings }

pub fn leader_of(roster: Roster, seller: AgentId, day: Date) -> AgentId? {
  claim every team: TeamId {
    if roster.team_on(seller, day) == team { result == roster.leader_on(team, day) }
  }

  // Nobody is credited for a seller who wasn't in their own team that day.
  claim if result is some(leader) {
    roster.team_on(seller, day) is not none
      and roster.team_on(seller, day) == roster.team_on(leader, day)
  }

  roster.leader_on(try roster.team_on(seller, day), day)
}

// How a stage's commission is divided, whether or not it has been reached.
pub fn cuts(sale: Sale, roster: Roster, stage: Stage) -> List<Cut> {
  spec whole = sale.kit.commission(stage)
  claim result.size == sale.shares.size
  claim result.sum(cut => cut.amount) == whole
  claim result.sum(cut => cut.leader_amount) == money.percent_of(whole, sale.kit.leader_percent)
  claim every i, share in sale.shares {
    result[i].seller == share.agent
      and (result[i].amount * 100 - whole * share.percent).abs() < 100
      and (
        result[i].leader_amount * 100
          - money.percent_of(whole, sale.kit.leader_percent) * share.percent
      ).abs() < 100
      and result[i].leader == leader_of(roster, share.agent, sale.sold_on)
  }

  percents = sale.shares.map(share => share.percent)
  amounts = money.split(sale.kit.commission(stage), percents)
  for_leaders = money.percent_of(sale.kit.commission(stage), sale.kit.leader_percent)
  leader_amounts = money.split(for_leaders, percents)
  var found = List<Cut>()
  for i, share in sale.shares {
    // The cuts so far hold just the parts that the two splits made for them.
    invariant found.sum(cut => cut.amount) == amounts[..i].sum()
    invariant found.sum(cut => cut.leader_amount) == leader_amounts[..i].sum()

    leader = leader_of(roster, share.agent, sale.sold_on)
    found.push(Cut {
      seller: share.agent,
      amount: amounts[i],
      leader,
      leader_amount: leader_amounts[i],
    })
  }

  found
}

// What a stage's cuts give an agent under one kind of credit.
spec fn cut_for(divided: [Cut], stage: Stage, agent: AgentId, kind: Kind) -> Int {
  divided.sum(cut => if kind == :commission(stage) and cut.seller == agent {
    cut.amount
  } else if kind == :leading(stage, cut.seller) and cut.leader == agent {
    cut.leader_amount
  } else {
    0
  })
}

pub spec fn stage_of(kind: Kind) -> Stage? {
  match kind {
    :commission(stage) | :leading(stage, _) => stage
    :bonus(_) => none
  }
}

// What a stage has earned by `today`. A seller who had no leader earns no leader's portion for
// anyone.
pub fn credits(id: SaleId, sale: Sale, roster: Roster, stage: Stage, today: Date) -> List<Credit> {
  // The sellers' credits add up to the commission exactly.
  claim result.sum(credit => if credit.kind is :commission(_) { credit.amount } else { 0 })
    == if sale.reached_on(stage, today) is none { 0 } else { sale.kit.commission(stage) }

  // A leader's portion goes only to whoever led the seller's team on the day of the sale.
  claim every credit in result {
    if credit.kind is :leading(_, seller) {
      leader_of(roster, seller, sale.sold_on) == credit.agent
    }
  }

  // And no such leader is left out.
  claim every share in sale.shares {
    if sale.reached_on(stage, today) is not none
        and leader_of(roster, share.agent, sale.sold_on) is some(leader) {
      any credit in result {
        credit.agent == leader and credit.kind == :leading(stage, share.agent)
      }
    }
  }

  // Each cut is credited once, to the agent whose it is.
  claim every agent: AgentId, kind: Kind {
    credited(result, agent, id, kind)
      == if sale.reached_on(stage, today) is none {
        0
      } else {
        cut_for(cuts(sale, roster, stage), stage, agent, kind)
      }
  }

  // Nothing is taken back unless the kit came back in time, and then all of it is.
  claim every credit in result { credit.sale == id and follows_sale(credit, sale, today) }

  on = sale.reached_on(stage, today) else return []
  var found = List<Credit>()
  divided = cuts(sale, roster, stage)
  for i, cut in divided {
    invariant found.sum(credit => if credit.kind is :commission(_) { credit.amount } else { 0 })
      == divided[..i].sum(done => done.amount)
    invariant every agent: AgentId, kind: Kind {
      credited(found, agent, id, kind) == cut_for(divided[..i], stage, agent, kind)
    }

    reversal = whole_reversal(sale, cut.amount)
    found.push(Credit(cut.seller, id, :commission(stage), on, cut.amount, reversal))
    if cut.leader is some(leader) {
      (leading, amount) = (Kind.leading(stage, cut.seller), cut.leader_amount)
      found.push(Credit(leader, id, leading, on, amount, whole_reversal(sale, amount)))
    }
  }

  found
}

// What a sale has earned an agent by `today`, under one kind of credit and before any reversal.
pub spec fn due(sale: Sale, roster: Roster, today: Date, agent: AgentId, kind: Kind) -> Int {
  stage = stage_of(kind) else return 0
  if sale.reached_on(stage, today) is none { return 0 }
  cut_for(cuts(sale, roster, stage), stage, agent, kind)
}

// A credit falls on the day that its stage was reached. All of it is taken back on the day of a
// return in time, and otherwise none.
pub spec fn follows_sale(credit: Credit, sale: Sale, today: Date) -> Bool {
  stage_of(credit.kind) is some(stage)
    and sale.reached_on(stage, today) == credit.on
    and credit.reversal
      == sale.reversal().map(back => Reversal { on: back.on, amount: credit.amount })
}

// What both stages have earned by `today`.
pub fn all_credits(id: SaleId, sale: Sale, roster: Roster, today: Date) -> List<Credit> {
  claim every agent: AgentId, other: SaleId, kind: Kind {
    credited(result, agent, other, kind)
      == if other == id { due(sale, roster, today, agent, kind) } else { 0 }
  }

  claim every credit in result { credit.sale == id and follows_sale(credit, sale, today) }

  credits(id, sale, roster, :installation, today) + credits(id, sale, roster, :stay, today)
}

fn whole_reversal(sale: Sale, amount: Shillings) -> Reversal? {
  Reversal { on: (try sale.reversal()).on, amount }
}
