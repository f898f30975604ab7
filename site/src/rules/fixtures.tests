// Shorthand that the tests of the rules share.
import time { Date }
import ./dates { Day }
import ./money { Percent }
import ./roster { AgentId, Roster, TeamId }
import ./sale { Kit, Sale, Share }

pub const amina = AgentId(1)
pub const brian = AgentId(2)
pub const chebet = AgentId(3)
pub const david = AgentId(4)
pub const lake = TeamId(1)
pub const rift = TeamId(2)

// A day in 2026.
pub fn on(month: Int, day: Int) -> Day { Date.of(2026, month, day) else panic("no such day") }

// Amina leads Brian in Lake, and Chebet leads Rift, from the start of 2026. David has no team.
pub fn two_teams() -> Roster {
  var roster = Roster()
  for name in ["Amina", "Brian", "Chebet", "David"] { _ = roster.save_agent(none, name, "") }
  for name in ["Lake", "Rift"] { _ = roster.save_team(none, name) }
  for (agent, team) in [(amina, lake), (brian, lake), (chebet, rift)] {
    roster.move_agent(agent, team, on(1, 1))
  }

  roster.appoint(lake, amina, on(1, 1))
  roster.appoint(rift, chebet, on(1, 1))
  roster
}

// Its odd amounts don't divide evenly.
pub fn lantern() -> Kit {
  Kit {
    name: "Lantern",
    at_installation: 1001,
    at_stay: 1500,
    stay_days: 90,
    return_days: 180,
    leader_percent: 10,
  }
}

// A lantern that's sold and installed on one day.
pub fn sale_by(sellers: [(AgentId, Percent)], day: Day) -> Sale {
  shares = sellers.map(((agent, percent)) => Share { agent, percent })
  Sale { customer: "Wanjiru", kit: lantern(), shares, sold_on: day, installed_on: day }
}
