// Everyone's statements for a month.
import json { Json }
import time { Date, YearMonth }
import ./earnings { Earnings }
import ./register { Register }
import ./roster { AgentId, Roster }
import ./statement { Account, Call, Payee, Section, Statement, earning_sections }
import ./visits { Milestone }
import ./words

pub data Payroll is Json { month: YearMonth, statements: List<Statement> }

pub fn Payroll.total(self) -> Int { @statements.sum(statement => statement.payout()) }

pub fn Payroll.total_of(self, section: Section) -> Int {
  @statements.sum(statement => statement.total_of(section))
}

pub fn Payroll.earned(self) -> Int { earning_sections.sum(section => @total_of(section)) }

// What shortfalls do to the total: those from last month come off it, and new ones are held over.
pub fn Payroll.shortfalls(self) -> Int {
  @statements.sum(it => it.brought_forward - it.carried_forward())
}

pub fn Payroll.statement_for(self, agent: AgentId) -> Statement? {
  @statements.first_where(statement => statement.payee.agent == agent)
}

// Drafts each of the months in turn, as if those before it had been paid as they stand.
pub fn drafts(
  register: Register,
  paid: [Payroll],
  months: [YearMonth],
  today: Date,
) -> List<Payroll> {
  earnings = Earnings(register, today)
  milestones = visits.upcoming(register, earnings, today)
  var payrolls = months.map(month => Payroll { month, statements: [] })
  for agent in register.roster.agents.keys() {
    credits = earnings.credits.filter(credit => credit.agent == agent)
    var account = account_of(agent, paid)
    for edit payroll in payrolls {
      month = copy payroll.month
      context = words.Context { register, earnings, agent, month }
      payee = payee_for(register.roster, agent, min(month.last_day(), today))
      var statement = account.draft(payee, month, credits, it => context.explain(it))
      statement.calls = calls_for(agent, milestones)
      account.add(statement)
      if not statement.is_blank() { payroll.statements.push(statement) }
    }
  }

  payrolls
}

fn account_of(agent: AgentId, paid: [Payroll]) -> Account {
  var account = Account()
  for payroll in paid {
    if payroll.statement_for(agent) is some(statement) { account.add(statement) }
  }

  account
}

fn payee_for(roster: Roster, agent: AgentId, day: Date) -> Payee {
  team = roster.team_on(agent, day).map(id => roster.team_name(id)) else "No team"
  Payee { agent, name: roster.agent_name(agent), phone: roster.agents[agent].phone, team }
}

// The customers who are worth this agent's visit: those at risk, and then by the agent's own stake.
fn calls_for(agent: AgentId, milestones: [Milestone]) -> List<Call> {
  var calls = List<Call>()
  for milestone in milestones {
    if not milestone.advice.is_worth_visit { continue }
    stake = milestone.stake_of(agent) else continue
    calls.push(Call {
      sale: milestone.id,
      customer: milestone.sale.customer,
      contact: milestone.sale.contact(),
      due: milestone.due,
      to_earn: stake.to_earn,
      to_lose: stake.to_lose,
      is_at_risk: milestone.advice == :at_risk,
      reason: milestone.reason(),
    })
  }

  calls.sort_by(call => (not call.is_at_risk, -call.to_earn - call.to_lose))
  calls
}
