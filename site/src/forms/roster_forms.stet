// The forms for agents, teams, moves and leaders.
import widgets/toasts
import ../office
import ../outdated { Record }
import ../parts/form_dialog { FormDialog }
import ../rules/dates { Day }
import ../rules/refusal { Refusal }
import ../rules/roster { AgentId, TeamId }

// With no id, it adds an agent, who can join a team at once.
pub view AgentForm(id: AgentId?, on.close) {
  var opened_with = id.map(it => Record.agent(it, office.roster.agents[it]))
  var name = id.map(it => office.roster.agents[it].name) else ""
  var phone = id.map(it => office.roster.agents[it].phone) else ""
  var team: Int? = none
  var joined = Day.of(office.today)
  var refusal: Refusal? = none

  fn save() {
    await office.change(:form(@opened_with), book => {
      agent = book.register.roster.save_agent(id, @name, @phone)
      if @team is some(chosen) {
        book.register.roster.move_agent(agent, TeamId(chosen), @joined else fail Refusal.no_day)
      }
    })

    on.close()
  }

  <FormDialog
    title={if id is none { "Add an agent" } else { "Edit this agent" }}
    accept="Save agent"
    refusal={@refusal}
    on.submit={await save() catch reason { @refusal = reason }}
    on.close={on.close()}
  >
    <label>"Name" <input value={edit @name} autocomplete="off"/></label>
    <label>"M-Pesa phone" <input type="tel" value={edit @phone} autocomplete="off"/></label>
    if id is none and not office.roster.teams.is_empty() {
      <div class="pair">
        <TeamField team={edit @team}/>
        if @team is not none {
          <label>"From" <input type="date" value={edit @joined}/></label>
        }
      </div>
    }
  </FormDialog>
}

view TeamField(edit team: Int?) {
  <label>
    "Team"
    <select value={edit @team}>
      <option value="">"No team"</option>
      for id in office.roster.teams.keys() key Int(id) {
        <option value="{Int(id)}">{office.roster.team_name(id)}</option>
      }
    </select>
  </label>
}

pub view TeamForm(id: TeamId?, on.close) {
  var opened_with = id.map(it => Record.team_name(it, office.roster.team_name(it)))
  var name = id.map(it => office.roster.team_name(it)) else ""
  var refusal: Refusal? = none

  fn save() {
    _ = await office.change(:form(@opened_with), book => book.register.roster.save_team(id, @name))
    on.close()
  }

  <FormDialog
    title={if id is none { "Add a team" } else { "Rename this team" }}
    accept="Save team"
    refusal={@refusal}
    on.submit={await save() catch reason { @refusal = reason }}
    on.close={on.close()}
  >
    <label>"Name" <input value={edit @name} autocomplete="off"/></label>
  </FormDialog>
}

pub view MoveForm(agent: AgentId, on.close) {
  var opened_with = Record.moves(agent, office.roster.agents[agent].teams)
  var team = office.roster.team_on(agent, office.today).map(it => Int(it))
  var from = Day.of(office.today)
  var refusal: Refusal? = none

  fn save() {
    day = @from else fail Refusal.no_day
    await office.change(:form(@opened_with), book => {
      book.register.roster.move_agent(agent, @team.map(it => TeamId(it)), day)
    })

    toasts.show("Move recorded.", kind: :success)
    on.close()
  }

  <FormDialog
    title="Move {office.roster.agent_name(agent)}"
    accept="Save move"
    refusal={@refusal}
    on.submit={await save() catch reason { @refusal = reason }}
    on.close={on.close()}
  >
    <div class="pair">
      <TeamField team={edit @team}/>
      <label>"From" <input type="date" value={edit @from}/></label>
    </div>
    <DatingNote from={@from}/>
  </FormDialog>
}

pub view LeaderForm(team: TeamId, on.close) {
  var opened_with = Record.appointments(team, office.roster.teams[team].leaders)
  var leader = office.roster.leader_on(team, office.today).map(it => Int(it))
  var from = Day.of(office.today)
  var refusal: Refusal? = none

  // Anyone who has ever been in the team is offered, so that the list doesn't shift with the date.
  live candidates = office.roster.agents.keys()
    .filter(id => office.roster.agents[id].teams.changes.any((_, to) => to == team))

  fn save() {
    day = @from else fail Refusal.no_day
    await office.change(:form(@opened_with), book => {
      book.register.roster.appoint(team, @leader.map(it => AgentId(it)), day)
    })

    toasts.show("Leader recorded.", kind: :success)
    on.close()
  }

  <FormDialog
    title="Choose a leader for {office.roster.team_name(team)}"
    accept="Save leader"
    refusal={@refusal}
    on.submit={await save() catch reason { @refusal = reason }}
    on.close={on.close()}
  >
    <div class="pair">
      <label>
        "Leader"
        <select value={edit @leader}>
          <option value="">"Nobody"</option>
          for id in @candidates key Int(id) {
            <option value="{Int(id)}">{office.roster.agent_name(id)}</option>
          }
        </select>
      </label>
      <label>"From" <input type="date" value={edit @from}/></label>
    </div>
    <DatingNote from={@from}/>
  </FormDialog>
}

view DatingNote(from: Day?) {
  <p class="muted">"Sales made before this day stay with whoever led the seller's team then."</p>
  if from is some(day) and office.book.is_paid(day.year_month()) {
    <p class="preview">
      "That month has been paid. Any leader's portions that change will be corrected on the next statements."
    </p>
  }
}
