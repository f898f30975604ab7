// Everything that anyone earns is a credit.
import json { Json }
import time { Date, YearMonth }
import ./money { Shillings }
import ./roster { AgentId }
import ./sale { SaleId, Stage }

pub type Kind =
  | commission(stage: Stage)
  | leading(stage: Stage, seller: AgentId)
  // What a month's unreversed kits earn together is one credit, which names no sale. Each reversed
  // sale has another, for the difference that it made when it came back.
  | bonus(month: YearMonth)

pub Kind is Json

pub data Reversal { on: Date, amount: Shillings }

// A reversal exists only inside the credit that it reverses, and can't be larger.
pub type Credit {
  pub readonly agent: AgentId,
  pub readonly sale: SaleId?,
  pub readonly kind: Kind,
  pub readonly on: Date,
  pub readonly amount: Shillings,
  pub readonly reversal: Reversal?,
}
  claim if @reversal is some(taken) { taken.amount <= @amount }

pub fn Credit.new(
  agent: AgentId,
  sale: SaleId?,
  kind: Kind,
  on: Date,
  amount: Shillings,
  reversal: Reversal?,
) -> Credit {
  proved require if reversal is some(taken) { taken.amount <= amount }

  Credit { agent, sale, kind, on, amount, reversal }
}

pub fn Credit.taken_back(self) -> Shillings { @reversal?.amount else 0 }
pub fn Credit.kept(self) -> Int { @amount - @taken_back() }

// All that these credits give one agent for one thing about one sale, before any reversal.
pub spec fn credited(credits: [Credit], agent: AgentId, sale: SaleId, kind: Kind) -> Int {
  credits.sum(it => if it.agent == agent and it.sale == sale and it.kind == kind {
    it.amount
  } else {
    0
  })
}

// And all that their reversals take back from that.
pub spec fn debited(credits: [Credit], agent: AgentId, sale: SaleId, kind: Kind) -> Int {
  credits.sum(it => if it.agent == agent and it.sale == sale and it.kind == kind {
    it.reversal?.amount else 0
  } else {
    0
  })
}
