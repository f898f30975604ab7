// Shorthand that the tests of the rules share.
import time { Date }
import ./bonus { Tier }
import ./dates { Day }
import ./money { Percent }
import ./register { Register, SaleDetails }
import ./roster { AgentId, Roster, TeamId }
import ./sale { Kit, Sale, SaleId, Share }

pub const amina = AgentId(1)
pub const brian = AgentId(2)
pub const chebet = AgentId(3)
pub const david = AgentId(4)
pub const lake = TeamId(1)
pub const rift = TeamId(2)

// A day in 2026.
pub fn on(month: Int, day: Int) -> Day { Date.of(2026, month, day) else panic("no such day") }

// Amina leads Brian in Lake, and Chebet leads Rift, from the start of 2026. David has no team.
pub fn two_teams() -> Roster {
  var roster = Roster()
  for name in ["Amina", "Brian", "Chebet", "David"] { _ = roster.save_agent(none, name, "") }
  for name in ["Lake", "Rift"] { _ = roster.save_team(none, name) }
  for (agent, team) in [(amina, lake), (brian, lake), (chebet, rift)] {
    roster.move_agent(agent, team, on(1, 1))
  }

  roster.appoint(lake, amina, on(1, 1))
  roster.appoint(rift, chebet, on(1, 1))
  roster
}

// Its odd amounts don't divide evenly.
pub fn lantern() -> Kit {
  Kit {
    name: "Lantern",
    at_installation: 1001,
    at_stay: 1500,
    stay_days: 90,
    return_days: 180,
    leader_percent: 10,
  }
}

// A lantern that's sold and installed on one day.
pub fn sale_by(sellers: [(AgentId, Percent)], day: Day) -> Sale {
  shares = sellers.map(((agent, percent)) => Share { agent, percent })
  Sale { customer: "Wanjiru", kit: lantern(), shares, sold_on: day, installed_on: day }
}

// The two teams, with a bonus of 900 for three kits in a month.
pub fn open_register() -> Register {
  var register = Register()
  (register.roster, register.kits) = (two_teams(), [lantern()])
  register.tiers.set(on(1, 1), [Tier { kits: 3, bonus: 900 }])
  register
}

pub const year_end = on(12, 31)

pub fn details_of(sale: Sale) -> SaleDetails {
  Sale { customer, kit, shares, sold_on, installed_on, .. } = copy sale
  SaleDetails { customer, kit, shares, sold_on, installed_on }
}

pub fn sell(edit register: Register, sellers: [(AgentId, Percent)], day: Day) -> SaleId {
  register.save_sale(none, details_of(sale_by(sellers, day)), year_end)
}
