// One agent: what they've earned, their statements, and the teams that they've been in.
import time { Date }
import ../forms/roster_forms { AgentForm, MoveForm }
import ../layout { Layout }
import ../office
import ../parts/basics { Missing }
import ../parts/changes { Change, confirm_removal }
import ../parts/month_state { MonthBadge }
import ../rules/dates { Day, month_text }
import ../rules/money { ksh }
import ../rules/roster { Agent, AgentId, Roster }

type Form = details | move

view AgentPage(number: Int) at "/agents/{number}" in Layout {
  if office.roster.agents.get(AgentId(number)) is some(agent) {
    <Details id={AgentId(number)} agent={agent}/>
  } else {
    <Missing what="agent"/>
  }
}

view Details(id: AgentId, agent: Agent) {
  var open: Form? = none

  <title>"{agent.name} · Commission Book"</title>
  <header>
    <hgroup>
      <h1>{agent.name}</h1>
      <p>
        {[position(office.roster, id, office.today), agent.phone]
          .filter(it => it != "")
          .join(" · ")}
      </p>
    </hgroup>
    <div class="row screen-only">
      <button on.click={@open = :details}>"Edit"</button>
      <button on.click={@open = :move}>"Move to another team"</button>
    </div>
  </header>
  <Totals id={id}/>
  <div class="columns">
    <section><h2>"Statements"</h2><Statements id={id}/></section>
    <section><h2>"Teams"</h2><Moves id={id} agent={agent}/></section>
  </div>
  if @open == :details { <AgentForm id={id} on.close={@open = none}/> }
  if @open == :move { <MoveForm agent={id} on.close={@open = none}/> }
}

fn position(roster: Roster, agent: AgentId, today: Date) -> Text {
  team = roster.team_on(agent, today) else return "In no team"
  "{if roster.leader_on(team, today) == agent { "Leads" } else { "Member of" }} {roster.team_name(team)}"
}

view Totals(id: AgentId) {
  kept = office.earnings.kept_by(id)
  paid = office.book.paid.sum(run => run.payroll.statement_for(id)?.payout() else 0)
  to_come = office.milestones.sum(milestone => milestone.stake_of(id)?.to_earn else 0)

  <dl class="stats">
    <div><dt>"Earned, after reversals"</dt><dd>{ksh(kept)}</dd></div>
    <div><dt>"Paid out"</dt><dd>{ksh(paid)}</dd></div>
    <div>
      <dt>
        if kept < paid { "To come off later pay" } else { "Still to pay" }
      </dt>
      <dd>{ksh((kept - paid).abs())}</dd>
    </div>
    <div><dt>"Waiting on milestones"</dt><dd>{ksh(to_come)}</dd></div>
  </dl>
}

view Statements(id: AgentId) {
  live payouts = office.months.reversed().filter_map(
    month => office.payroll_for(month)?.statement_for(id).map(it => (month, it.payout()))
  )

  if @payouts.is_empty() {
    <p class="muted">"Their first statement comes with their first installation."</p>
  }
  <ul class="list statements">
    for (month, payout) in @payouts key "{month}" {
      <li>
        <div><a href="/pay/{month}/{Int(id)}">{month_text(month)}</a></div>
        <MonthBadge month={month}/>
        <span class="amount">{ksh(payout)}</span>
      </li>
    }
  </ul>
}

view Moves(id: AgentId, agent: Agent) {
  if agent.teams.changes.is_empty() { <p class="muted">"They haven't been in a team."</p> }
  <ul class="list moves">
    for day in agent.teams.days().reversed() key "{day}" {
      <Change
        from={day}
        what={office.roster.move_text(agent.teams.changes[day])}
        on.remove={remove_move(id, agent, day)}
      />
    }
  </ul>
}

action remove_move(id: AgentId, shown: Agent, from: Day) {
  skip if running

  if not await confirm_removal() { return }
  _ = await office.attempt(:question(:moves(id, shown.teams)), book => {
    book.register.roster.forget_move(id, from)
  })
}
