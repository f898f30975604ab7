// Each team, with a chart of who was in it and who led it.
import ../forms/roster_forms { AgentForm, LeaderForm, TeamForm }
import ../layout { Layout }
import ../office
import ../parts/basics { AgentLink }
import ../parts/changes { Change, confirm_removal }
import ../parts/team_chart { TeamChart }
import ../rules/dates { Day }
import ../rules/roster { AgentId, Team, TeamId }

type Form = agent | team(TeamId?) | leader(TeamId)

view Teams() at "/teams" in Layout {
  var open: Form? = none

  live unattached =
    office.roster.agents.keys().filter(id => office.roster.team_on(id, office.today) is none)

  <title>"Teams · Commission Book"</title>
  <header>
    <hgroup>
      <h1>"Teams"</h1>
      <p>
        "A leader's portion goes to whoever led the seller's team on the day of the sale. The upright line is today."
      </p>
    </hgroup>
    <div class="row screen-only">
      <button on.click={@open = :team(none)}>"Add a team"</button>
      <button class="primary" on.click={@open = :agent}>"Add an agent"</button>
    </div>
  </header>
  if office.roster.teams.is_empty() and office.roster.agents.is_empty() {
    <p class="empty">"There's nobody here yet. Add a team, and then its agents."</p>
  }
  for id in office.roster.teams.keys() key Int(id) {
    <TeamSection id={id} on.rename={@open = :team(id)} on.appoint={@open = :leader(id)}/>
  }
  if not @unattached.is_empty() {
    <section>
      <h2>"In no team today"</h2>
      <div class="row unattached">
        for id in @unattached key Int(id) { <AgentLink id={id}/> }
      </div>
    </section>
  }
  match @open {
    some(:agent) => <AgentForm id={none} on.close={@open = none}/>
    some(:team(id)) => <TeamForm id={id} on.close={@open = none}/>
    some(:leader(id)) => <LeaderForm team={id} on.close={@open = none}/>
    none => {}
  }
}

view TeamSection(id: TeamId, on.rename, on.appoint) {
  team = office.roster.teams[id]
  size = office.roster.members_on(id, office.today).size
  leader = office.roster.leader_on(id, office.today)

  <section class="team">
    <header>
      <hgroup>
        <h2>{team.name}</h2>
        <p>"{size.with_noun("agent", "agents")}, led by {name_or_nobody(leader)}"</p>
      </hgroup>
      <div class="row screen-only">
        <button class="ghost" aria-label="Rename {team.name}" on.click={on.rename()}>
          "Rename"
        </button>
        <button aria-label="Change leader of {team.name}" on.click={on.appoint()}>
          "Change leader"
        </button>
      </div>
    </header>
    <TeamChart team={id}/>
    if not team.leaders.changes.is_empty() {
      <details>
        <summary>"Appointments in {team.name}"</summary>
        <ul class="list">
          for day in team.leaders.days().reversed() key "{day}" {
            <Change
              from={day}
              what={office.roster.appointment_text(team.leaders.changes[day])}
              on.remove={remove_appointment(id, team, day)}
            />
          }
        </ul>
      </details>
    }
  </section>
}

action remove_appointment(id: TeamId, shown: Team, from: Day) {
  skip if running

  if not await confirm_removal() { return }
  _ = await office.attempt(:question(:appointments(id, shown.leaders)), book => {
    book.register.roster.forget_appointment(id, from)
  })
}

fn name_or_nobody(agent: AgentId?) -> Text {
  agent.map(id => office.roster.agent_name(id)) else "nobody"
}
