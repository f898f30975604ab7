// The agents, the teams, and who belonged to and led each team on any day.
import json { Json }
import time { Date }
import ./dates { Day }
import ./history { History }
import ./names
import ./refusal { Refusal }

pub type AgentId = distinct Int
pub type TeamId = distinct Int

pub data Agent is Json { name: Text = "", phone: Text = "", teams: History<TeamId?> = History {} }
pub data Team is Json { name: Text = "", leaders: History<AgentId?> = History {} }

// Nobody is ever removed, since sales and paid statements go on naming them.
pub type Roster {
  pub readonly agents: Map<AgentId, Agent> = Map(),
  pub readonly teams: Map<TeamId, Team> = Map(),
}
  claim every id, _ in @agents { Int(id) <= @agents.size }
  claim every id, _ in @teams { Int(id) <= @teams.size }
  claim every _, agent in @agents {
    every _, to in agent.teams.changes {
      if to is some(team) { @teams.has(team) }
    }
  }
  claim every _, team in @teams {
    every _, to in team.leaders.changes {
      if to is some(leader) { @agents.has(leader) }
    }
  }
  // Whoever has been credited with anything goes on getting statements.
  claim every method {
    every id, _ in old @agents { @agents.has(id) }
  }
  // A move or an appointment stays as it was entered, until it's removed on purpose.
  claim every method except [forget_move] {
    every id, agent in old @agents {
      every day, to in agent.teams.changes { @agents[id].teams.changes.get(day) == some(to) }
    }
  }
  claim every method except [forget_appointment] {
    every id, team in old @teams {
      @teams.has(id) and every day, to in team.leaders.changes {
        @teams[id].leaders.changes.get(day) == some(to)
      }
    }
  }

pub Roster is Json

pub fn Roster.new() -> Roster { Roster {} }

pub fn Roster.agent_name(self, id: AgentId) -> Text { @agents[id].name }
pub fn Roster.team_name(self, id: TeamId) -> Text { @teams[id].name }

// What a move or an appointment is called, where it's listed and where it's in the way.
pub fn Roster.move_text(self, to: TeamId?) -> Text { to.map(it => @team_name(it)) else "no team" }

pub fn Roster.appointment_text(self, leader: AgentId?) -> Text {
  "{leader.map(it => @agent_name(it)) else "nobody"} to lead"
}

pub fn Agent.team_on(self, day: Date) -> TeamId? { try @teams.on(day) }

pub fn Roster.team_on(self, agent: AgentId, day: Date) -> TeamId? {
  (try @agents.get(agent)).team_on(day)
}

// The team's latest appointment decides who leads it. An appointment ends for good when the leader
// moves away, so someone who comes back later is an ordinary member.
pub fn Roster.leader_on(self, team: TeamId, day: Date) -> AgentId? {
  claim if result is some(leader) { @teams[team].leaders.on(day) == some(some(leader)) }

  // Nobody leads a team that they aren't in.
  claim if result is some(leader) { @team_on(leader, day) == team }

  // And a leader who has been in the team on every day since their appointment still leads it.
  claim if @teams.get(team) is some(known)
      and known.leaders.since(day) is some(since)
      and known.leaders.on(day) is some(some(latest)) {
    result == latest
      or any missed: Date { since <= missed <= day and @team_on(latest, missed) != team }
  }

  // One who has been away for even a day doesn't.
  claim if result is some(leader) and @teams[team].leaders.since(day) is some(since) {
    every between: Date {
      if since <= between <= day { @team_on(leader, between) == team }
    }
  }

  leaders = (try @teams.get(team)).leaders
  appointed = try leaders.since(day)
  leader = try leaders.changes[appointed]
  if (try @agents.get(leader)).teams.held(team, appointed, day) { leader } else { none }
}

pub fn Roster.members_on(self, team: TeamId, day: Date) -> List<AgentId> {
  @agents.keys().filter(agent => @team_on(agent, day) == team)
}

// Adds an agent, or with an id corrects one.
pub fn Roster.save_agent(edit self, id: AgentId?, name: Str, phone: Str) -> AgentId {
  if id is some(known) and not @agents.has(known) { fail Refusal.gone }
  saved = id else AgentId(@agents.size + 1)
  others = @agents.keys().filter(other => other != saved).map(other => @agents[other].name)
  checked = names.checked(name, others)
  edit agent = @agents.get_or_insert(saved, Agent {})
  (agent.name, agent.phone) = (checked, phone.trim())
  saved
}

// Adds a team, or with an id renames one.
pub fn Roster.save_team(edit self, id: TeamId?, name: Str) -> TeamId {
  if id is some(known) and not @teams.has(known) { fail Refusal.gone }
  saved = id else TeamId(@teams.size + 1)
  others = @teams.keys().filter(other => other != saved).map(other => @teams[other].name)
  checked = names.checked(name, others)
  @teams.get_or_insert(saved, Team {}).name = checked
  saved
}

// Puts an agent in a team, or in none, from a day on.
pub fn Roster.move_agent(edit self, agent: AgentId, to: TeamId?, from: Day) {
  claim if succeeds { @team_on(agent, from) == to }
  claim if fails {
    identical(self, old self)
  } else {
    not old @agents[agent].teams.changes.has(from)
  }

  // A move changes nobody's team or leader before its day.
  claim every other: AgentId, day: Date {
    if day < from { @team_on(other, day) == old @team_on(other, day) }
  }

  claim every team: TeamId, day: Date {
    if day < from { @leader_on(team, day) == old @leader_on(team, day) }
  }

  if not @agents.has(agent) or to is some(team) and not @teams.has(team) { fail Refusal.gone }
  if @agents[agent].teams.changes.get(from) is some(entered) {
    fail Refusal.second_move(@agent_name(agent), from, @move_text(entered))
  }

  if @team_on(agent, from) == to { fail Refusal.already_there }
  @agents[agent].teams.set(from, to)
}

// Makes a member the team's leader, or leaves it with none, from a day on.
pub fn Roster.appoint(edit self, team: TeamId, leader: AgentId?, from: Day) {
  claim if succeeds { @leader_on(team, from) == leader }
  claim if fails {
    identical(self, old self)
  } else {
    not old @teams[team].leaders.changes.has(from)
  }

  // An appointment changes no team's leader before its day.
  claim every other: TeamId, day: Date {
    if day < from { @leader_on(other, day) == old @leader_on(other, day) }
  }

  if not @teams.has(team) { fail Refusal.gone }
  if @teams[team].leaders.changes.get(from) is some(entered) {
    fail Refusal.second_appointment(@team_name(team), from, @appointment_text(entered))
  }

  if leader is some(agent) and @team_on(agent, from) != team { fail Refusal.leader_outside }
  if @leader_on(team, from) == leader { fail Refusal.already_there }
  @teams[team].leaders.set(from, leader)
}

// These two are for a move or an appointment that was entered by mistake.
pub fn Roster.forget_move(edit self, agent: AgentId, from: Day) {
  if not @agents.has(agent) { fail Refusal.gone }
  @agents[agent].teams.forget(from)
}

pub fn Roster.forget_appointment(edit self, team: TeamId, from: Day) {
  if not @teams.has(team) { fail Refusal.gone }
  @teams[team].leaders.forget(from)
}

// Adding a move or an appointment and then removing it leaves the roster as it was.
pub proof fn move_comes_out(roster: Roster, agent: AgentId, to: TeamId?, from: Day) {
  claim if with_move_removed(roster, agent, to, from) is some(after) { after == roster }

  if with_move_removed(roster, agent, to, from) is some(after) and roster.agents.has(agent) {
    prove every day: Day {
      after.agents[agent].teams.changes.get(day) == roster.agents[agent].teams.changes.get(day)
    }

    prove after.agents[agent].teams.changes == roster.agents[agent].teams.changes
    prove after.agents[agent] == roster.agents[agent]
    prove every id: AgentId { after.agents.get(id) == roster.agents.get(id) }
  }
}

pub proof fn appointment_comes_out(roster: Roster, team: TeamId, leader: AgentId?, from: Day) {
  claim if with_appointment_removed(roster, team, leader, from) is some(after) { after == roster }

  if with_appointment_removed(roster, team, leader, from) is some(after)
      and roster.teams.has(team) {
    prove every day: Day {
      after.teams[team].leaders.changes.get(day) == roster.teams[team].leaders.changes.get(day)
    }

    prove after.teams[team].leaders.changes == roster.teams[team].leaders.changes
    prove after.teams[team] == roster.teams[team]
    prove every id: TeamId { after.teams.get(id) == roster.teams.get(id) }
  }
}

// These always have a result. It's optional so that a claim can call them.
fn with_move_removed(roster: Roster, agent: AgentId, to: TeamId?, from: Day) -> Roster? {
  var changed = copy roster
  changed.move_agent(agent, to, from) catch _ { return changed }
  changed.forget_move(agent, from) catch _ { return changed }
  changed
}

fn with_appointment_removed(roster: Roster, team: TeamId, leader: AgentId?, from: Day) -> Roster? {
  var changed = copy roster
  changed.appoint(team, leader, from) catch _ { return changed }
  changed.forget_appointment(team, from) catch _ { return changed }
  changed
}
