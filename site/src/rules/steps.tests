// Things that an office might do, for tests that try them in every order. There are few agents and
// days, so that sales share a month, tiers are reached, and changes fall on the same day.
import ./dates { Day, days_after }
import ./fixtures { details_of, on, sale_by, year_end }
import ./register { Register, SaleDetails }
import ./roster { AgentId, TeamId }
import ./sale { SaleId }

pub type Who = Int where 1 <= it <= 3
pub type Which = Int where 1 <= it <= 2
pub type Pick = Int where 0 <= it <= 9
pub type Fortnight = Int where 0 <= it <= 15
pub type FirstShare = Int where 1 <= it <= 99

pub type Step =
  | sell(who: Who, month: Which)
  | share(who: Who, percent: FirstShare, month: Which, wait: Fortnight)
  | give_back(sale: Pick, after: Fortnight)
  | forget_return(sale: Pick)
  | remove(sale: Pick)
  | reassign(sale: Pick, who: Who, month: Which)
  | move(who: Who, team: Which?, when: Fortnight)
  | appoint(team: Which, who: Who?, when: Fortnight)

pub fn picked(register: Register, pick: Pick) -> SaleId? {
  register.sales.keys().get(pick % max(1, register.sales.size))
}

// A return this long after the sale's latest event.
pub fn return_day(register: Register, id: SaleId, after: Fortnight) -> Day {
  sale = register.sales[id]
  days_after(sale.installed_on else sale.sold_on, after * 15)
}

// A step that the register refuses is skipped, as it would be in the office.
pub fn take_step(edit register: Register, step: Step) {
  try_step(edit register, step) catch _ {}
}

fn try_step(edit register: Register, step: Step) {
  match step {
    :sell(who, month) => _ = register.save_sale(none, whole_sale(who, month), year_end)
    :share(who, percent, month, wait) => {
      sellers = [(AgentId(who), percent), (AgentId(who + 1), 100 - percent)]
      sale = details_of(sale_by(sellers.map(((agent, part)) => (agent, part)), on(month, 16)))
      installed_on = if wait == 15 { none } else { some(days_after(sale.sold_on, wait * 2)) }
      _ = register.save_sale(none, SaleDetails { ..sale, installed_on }, year_end)
    }
    :give_back(pick, after) => {
      id = picked(register, pick) else return
      register.record_return(id, return_day(register, id, after), "", year_end)
    }
    :forget_return(pick) => register.forget_return(picked(register, pick) else return)
    :remove(pick) => register.remove_sale(picked(register, pick) else return)
    :reassign(pick, who, month) => {
      _ = register.save_sale(picked(register, pick) else return, whole_sale(who, month), year_end)
    }
    :move(who, team, when) => {
      register.roster.move_agent(AgentId(who), team.map(it => TeamId(it)), early_day(when))
    }
    :appoint(team, who, when) => {
      register.roster.appoint(TeamId(team), who.map(it => AgentId(it)), early_day(when))
    }
  }
}

fn whole_sale(who: Who, month: Which) -> SaleDetails {
  details_of(sale_by([(AgentId(who), 100)], on(month, 16)))
}

fn early_day(when: Fortnight) -> Day { days_after(on(1, 1), when * 5) }
