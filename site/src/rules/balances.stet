// Every agent's running balance, as a run of payrolls has left it.
import time { YearMonth }
import ./credit { Credit }
import ./ledger { Difference, Item }
import ./payroll { Payroll, settles }
import ./roster { AgentId }
import ./statement { RunningBalance, Payee, Statement, Wording }

type ByAgent = Map<AgentId, RunningBalance>

// Only proofs read `payrolls`, which are those that have been entered.
pub type Balances { by_agent: ByAgent, pub readonly payrolls: ProofOnly<List<Payroll>> }
  claim every agent: AgentId {
    paid_to(@by_agent, agent) == @payrolls.sum(it => it.pays(agent))
      and balance_of(@by_agent, agent) == @payrolls.sum(it => it.carries(agent) - it.brings(agent))
      and every item: Item {
        given_to(@by_agent, agent, item) == @payrolls.sum(it => it.gives(agent, item))
      }
  }

spec fn paid_to(balances: ByAgent, agent: AgentId) -> Int { balances.get(agent)?.paid else 0 }

spec fn balance_of(balances: ByAgent, agent: AgentId) -> Int {
  balances.get(agent)?.balance() else 0
}

spec fn given_to(balances: ByAgent, agent: AgentId, item: Item) -> Int {
  balances.get(agent)?.has_given(item) else 0
}

pub fn Balances.new() -> Balances { Balances { by_agent: Map(), payrolls: proof_only([]) } }

pub fn Balances.enter(edit self, payroll: Payroll) {
  claim @payrolls == old @payrolls + [payroll]

  for at, statement in payroll.statements {
    invariant has_added(payroll.statements[..at], old @by_agent, @by_agent)

    @by_agent.get_or_insert(statement.payee.agent, RunningBalance()).add(statement)
  }

  @payrolls = proof_only(@payrolls + [payroll])
}

spec fn has_added(statements: [Statement], was: ByAgent, now: ByAgent) -> Bool {
  every agent: AgentId {
    paid_to(now, agent) - paid_to(was, agent)
        == statements.sum(it => if it.payee.agent == agent { it.pays() } else { 0 })
      and balance_of(now, agent) - balance_of(was, agent)
        == statements.sum(it => if it.payee.agent == agent { it.carries() } else { 0 })
          - statements.sum(it => if it.payee.agent == agent { it.brought_forward } else { 0 })
      and every item: Item {
        given_to(now, agent, item) - given_to(was, agent, item)
          == statements.sum(it => if it.payee.agent == agent { it.gives(item) } else { 0 })
      }
  }
}

// The payee's next statement. `credits` are all of theirs, from every month.
pub fn Balances.draft(
  self,
  take payee: Payee,
  month: YearMonth,
  credits: [Credit],
  explain: fn(Difference) -> Wording,
) -> Statement {
  proved require every credit in credits { credit.agent == payee.agent }
  claim result.payee == old payee
  claim settles(@payrolls, Payroll { month, statements: [result] }, result.payee.agent, credits)

  balance = @by_agent.get(payee.agent) else RunningBalance()
  balance.draft(payee, month, credits, explain)
}
