// The stretches of time that agents spent in a team, for drawing its history.
import time { Date }
import ./dates { days_after }
import ./roster { AgentId, Roster, TeamId }

pub data Stint { first: Date, last: Date, is_leader: Bool }

// An agent's time in a team between two days. A stint ends where their role changes.
pub fn between(
  roster: Roster,
  agent: AgentId,
  team: TeamId,
  first: Date,
  last: Date,
) -> List<Stint> {
  appointments = roster.teams[team].leaders.days()
  changes = (roster.agents[agent].teams.days() + appointments).filter(day => first < day <= last)
  starts = [first] + Set.of(changes).keys().sorted()
  var stints = List<Stint>()
  for at, start in starts {
    if roster.team_on(agent, start) != team { continue }
    end = starts.get(at + 1).map(next => days_after(next, -1)) else last
    is_leader = roster.leader_on(team, start) == agent
    if edit stints.last() is some(earlier)
        and earlier.is_leader == is_leader
        and days_after(earlier.last, 1) == start {
      earlier.last = end
    } else {
      stints.push(Stint { first: start, last: end, is_leader })
    }
  }

  stints
}
