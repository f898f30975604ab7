// Everyone's statements for a month.
import json { Json }
import time { Date, YearMonth }
import ./balances { Balances }
import ./credit { Credit }
import ./earnings { Earnings }
import ./ledger { Item, earned_by_end_of, earned_under }
import ./register { Register }
import ./roster { AgentId, Roster }
import ./statement { Call, Payee, Section, Statement, earning_sections }
import ./visits { Milestone }
import ./words

pub data Payroll is Json { month: YearMonth, statements: List<Statement> }

pub fn Payroll.total(self) -> Int { @statements.sum(statement => statement.payout()) }

pub fn Payroll.total_of(self, section: Section) -> Int {
  @statements.sum(statement => statement.total_of(section))
}

pub fn Payroll.earned(self) -> Int { earning_sections.sum(section => @total_of(section)) }

// What shortfalls do to the total: those from last month come off it, and new ones are held over.
pub fn Payroll.shortfalls(self) -> Int {
  @statements.sum(it => it.brought_forward - it.carried_forward())
}

pub fn Payroll.statement_for(self, agent: AgentId) -> Statement? {
  @statements.first_where(statement => statement.payee.agent == agent)
}

// What a payroll gives an agent under one item, what it pays them, and what it brings forward and
// carries on.
pub spec fn Payroll.gives(self, agent: AgentId, item: Item) -> Int {
  @statements.sum(it => if it.payee.agent == agent { it.gives(item) } else { 0 })
}

pub spec fn Payroll.pays(self, agent: AgentId) -> Int {
  @statements.sum(it => if it.payee.agent == agent { it.pays() } else { 0 })
}

pub spec fn Payroll.brings(self, agent: AgentId) -> Int {
  @statements.sum(it => if it.payee.agent == agent { it.brought_forward } else { 0 })
}

pub spec fn Payroll.carries(self, agent: AgentId) -> Int {
  @statements.sum(it => if it.payee.agent == agent { it.carries() } else { 0 })
}

// After the earlier payrolls and this one, the agent has had just what their own credits come to by
// the end of its month, apart from what's carried forward. And each amount is under its own item.
pub spec fn settles(
  earlier: [Payroll],
  payroll: Payroll,
  agent: AgentId,
  credits: [Credit],
) -> Bool {
  opaque
  earlier.sum(it => it.pays(agent)) + payroll.pays(agent) + payroll.carries(agent)
      == credits.sum(it => if it.agent == agent { earned_by_end_of(payroll.month, it) } else { 0 })
    and payroll.brings(agent) == earlier.sum(it => it.carries(agent) - it.brings(agent))
    and every item: Item {
      earlier.sum(it => it.gives(agent, item)) + payroll.gives(agent, item)
        == credits.sum(it => if it.agent == agent {
          earned_under(item, payroll.month, it)
        } else {
          0
        })
    }
}

// Every statement is for someone in the roster, and nobody has two.
pub spec fn Payroll.has_one_each(self, roster: Roster) -> Bool {
  every at, statement in @statements {
    roster.agents.has(statement.payee.agent)
      and every other in 0..at { @statements[other].payee.agent != statement.payee.agent }
  }
}

// Drafts each of the months in turn, as if those before it had been paid as they stand.
pub fn drafts(
  register: Register,
  paid: [Payroll],
  months: [YearMonth],
  today: Date,
) -> List<Payroll> {
  spec earned = Earnings(register, today).credits
  claim result.size == months.size
  claim every at, payroll in result {
    payroll.month == months[at] and payroll.has_one_each(register.roster)
  }

  claim every at, payroll in result {
    every agent, _ in register.roster.agents {
      settles(paid + result[..at], payroll, agent, earned)
    }
  }

  earnings = Earnings(register, today)
  own_credits = earnings.credits.group_by(credit => credit.agent)
  milestones = visits.upcoming(register, earnings, today)
  sources = Sources { register, earnings, own_credits, milestones, today }
  var balances = Balances(), payrolls = List<Payroll>()
  for at, payroll in paid {
    invariant balances.payrolls == paid[..at]

    balances.enter(payroll)
  }

  for done, month in months {
    invariant payrolls.size == done and balances.payrolls == paid + payrolls
    invariant every at, payroll in payrolls {
      payroll.month == months[at] and payroll.has_one_each(register.roster)
    }

    invariant every at, payroll in payrolls {
      every agent, _ in register.roster.agents {
        settles(paid + payrolls[..at], payroll, agent, earnings.credits)
      }
    }

    payroll = sources.draft(month, balances)
    balances.enter(payroll)
    payrolls.push(payroll)
  }

  payrolls
}

// What every month's statements are drawn up from.
type Sources {
  register: read Register,
  earnings: read Earnings,
  own_credits: Map<AgentId, List<Credit>>,
  milestones: List<Milestone>,
  today: Date,
}
  claim every agent: AgentId {
    (@own_credits.get(agent) else []) == @earnings.credits.filter(it => it.agent == agent)
  }

fn Sources.draft(self, month: YearMonth, balances: Balances) -> Payroll {
  claim result.month == month and result.has_one_each(@register.roster)
  claim every agent, _ in @register.roster.agents {
    settles(balances.payrolls, result, agent, @earnings.credits)
  }

  var payroll = Payroll { month, statements: [] }
  for agent, _ in @register.roster.agents {
    // Only the agents who are done have a statement, and they're all settled.
    invariant payroll.month == month and payroll.has_one_each(@register.roster)
    invariant every statement in payroll.statements { not _rest.has(statement.payee.agent) }
    invariant every done, _ in @register.roster.agents {
      _rest.has(done) or settles(balances.payrolls, payroll, done, @earnings.credits)
    }

    statement = @statement(agent, month, balances)
    proof joins(balances.payrolls, payroll, statement, @earnings.credits)
    if not statement.is_blank() { payroll.statements.push(statement) }
  }

  payroll
}

fn Sources.statement(self, agent: AgentId, month: YearMonth, balances: Balances) -> Statement {
  claim result.payee.agent == agent
  claim settles(
    balances.payrolls,
    Payroll { month, statements: [result] },
    agent,
    @earnings.credits,
  )

  context = words.Context { register: @register, earnings: @earnings, agent, month }
  payee = payee_for(@register.roster, agent, min(month.last_day(), @today))
  credits = @own_credits.get(agent) else []
  var statement = balances.draft(payee, month, credits, it => context.explain(it))
  statement.calls = calls_for(agent, @milestones)
  statement
}

// A statement that settles its agent does so in a payroll too, and unsettles nobody else. If it's
// blank, they're settled without it.
proof fn joins(earlier: [Payroll], payroll: Payroll, statement: Statement, credits: [Credit]) {
  require every it in payroll.statements { it.payee.agent != statement.payee.agent }
  require settles(
    earlier,
    Payroll { ..payroll, statements: [statement] },
    statement.payee.agent,
    credits,
  )
  claim if statement.is_blank() { settles(earlier, payroll, statement.payee.agent, credits) }
  claim every agent: AgentId, joined: Payroll {
    if joined.month == payroll.month
        and joined.statements == payroll.statements + [statement]
        and (agent == statement.payee.agent or settles(earlier, payroll, agent, credits)) {
      settles(earlier, joined, agent, credits)
    }
  }
}

fn payee_for(roster: Roster, agent: AgentId, day: Date) -> Payee {
  team = roster.team_on(agent, day).map(id => roster.team_name(id)) else "No team"
  Payee { agent, name: roster.agent_name(agent), phone: roster.agents[agent].phone, team }
}

// The customers who are worth this agent's visit: those at risk, and then by the agent's own stake.
fn calls_for(agent: AgentId, milestones: [Milestone]) -> List<Call> {
  var calls = List<Call>()
  for milestone in milestones {
    if not milestone.advice.is_worth_visit { continue }
    stake = milestone.stake_of(agent) else continue
    calls.push(Call {
      sale: milestone.id,
      customer: milestone.sale.customer,
      contact: milestone.sale.contact(),
      is_past_stay: milestone.is_past_stay,
      due: milestone.due,
      to_earn: stake.to_earn,
      to_lose: stake.to_lose,
      is_at_risk: milestone.advice == :at_risk,
      reason: milestone.reason(),
    })
  }

  calls.sort_by(call => (not call.is_at_risk, -call.to_earn - call.to_lose))
  calls
}
