// Things that an office might do, for tests that try them in every order. There are few agents and
// days, so that sales share a month, tiers are reached, and changes fall on the same day.
import ./bonus { Tier }
import ./book { Book }
import ./dates { Day, days_after }
import ./fixtures { details_of, lantern, on, open_register, sale_by, year_end }
import ./money { Percent, max_amount }
import ./register { Register, SaleDetails }
import ./roster { AgentId, TeamId }
import ./sale { Kit, SaleId, Visit }

pub type Who = Int where 1 <= it <= 3
pub type Which = Int where 1 <= it <= 2
pub type Pick = Int where 0 <= it <= 9
pub type Fortnight = Int where 0 <= it <= 15
pub type FirstShare = Int where 1 <= it <= 99
pub type SmallShare = Int where 1 <= it <= 33

// Beside the lantern, these have sums too small to share, the largest sums, and nothing at all.
pub table Model | first: Int | second: Int | stay: Int | window: Int | leader: Int {
  lantern       | 1001       | 1500        | 90        | 180         | 10
  torch         | 2          | 1           | 1         | 16          | 50
  fridge        | max_amount | max_amount  | 45        | 61          | 100
  pump          | 0          | 777         | 30        | 30          | 0
}

pub type Ladder = flat | steep | gentle | tiny

pub type Step =
  | sell(who: Who, month: Which, model: Model)
  | share(who: Who, percent: FirstShare, month: Which, wait: Fortnight, model: Model)
  | share_widely(who: Who, second: SmallShare, third: SmallShare, fourth: SmallShare?, model: Model)
  | install(sale: Pick, wait: Fortnight)
  | give_back(sale: Pick, after: Fortnight)
  | forget_return(sale: Pick)
  | visit(sale: Pick, after: Fortnight, is_at_risk: Bool)
  | forget_visit(sale: Pick, entry: Pick)
  | remove(sale: Pick)
  | reassign(sale: Pick, who: Who, month: Which, model: Model)
  | set_tiers(month: Which, ladder: Ladder)
  | move(who: Who, team: Which?, when: Fortnight)
  | appoint(team: Which, who: Who?, when: Fortnight)
  | forget_move(who: Who, entry: Pick)
  | forget_appointment(team: Which, entry: Pick)

pub fn register_after(steps: [Step]) -> Register {
  var book = Book(open_register())
  book.set_tiers(on(1, 1).year_month(), tiers_of(:steep))
  for step in steps { take_step(edit book, step) }
  book.register
}

pub fn picked(register: Register, pick: Pick) -> SaleId? { one_of(register.sales.keys(), pick) }

fn one_of<T: Copy + Owned>(choices: [T], pick: Pick) -> T? {
  choices.get(pick % max(1, choices.size))
}

// A day this long after the sale's installation, or after the sale if the kit is still waiting.
pub fn later_day(register: Register, id: SaleId, after: Fortnight) -> Day {
  sale = register.sales[id]
  days_after(sale.installed_on else sale.sold_on, after * 15)
}

// A step that the book refuses is skipped, as it would be in the office.
pub fn take_step(edit book: Book, step: Step) {
  before = copy book
  try_step(edit book, step) catch _ { expect book == before }
}

fn try_step(edit book: Book, step: Step) {
  edit register = book.register
  match step {
    :sell(who, month, model) => {
      _ = register.save_sale(none, sale_of([(AgentId(who), 100)], month, model), year_end)
    }
    :share(who, percent, month, wait, model) => {
      sale = sale_of([(AgentId(who), percent), (AgentId(who + 1), 100 - percent)], month, model)
      installed_on = if wait >= 12 { none } else { some(days_after(sale.sold_on, wait * 2)) }
      _ = register.save_sale(none, SaleDetails { ..sale, installed_on }, year_end)
    }
    :share_widely(who, second, third, fourth, model) => {
      percents = [100 - second - third - (fourth else 0), second, third, fourth else 0]
      sellers = List.filled_by(4, at => (AgentId((who + at) % 4 + 1), Percent(percents[at])))
      _ = register.save_sale(none, sale_of(sellers.filter(it => it.1 > 0), 1, model), year_end)
    }
    :install(pick, wait) => {
      waiting = register.sales.keys().filter(id => register.sales[id].installed_on is none)
      id = one_of(waiting, pick) else return
      register.install(id, days_after(register.sales[id].sold_on, wait * 2), year_end)
    }
    :give_back(pick, after) => {
      id = picked(register, pick) else return
      register.record_return(id, later_day(register, id, after), "", year_end)
    }
    :forget_return(pick) => register.forget_return(picked(register, pick) else return)
    :visit(pick, after, is_at_risk) => {
      id = picked(register, pick) else return
      visit = Visit { on: later_day(register, id, after), is_at_risk, note: "" }
      register.record_visit(id, visit, year_end)
    }
    :forget_visit(pick, entry) => {
      visited = register.sales.keys().filter(id => not register.sales[id].visits.is_empty())
      id = one_of(visited, pick) else return
      shown = copy register.sales[id].visits
      register.forget_visit(id, shown, entry % shown.size)
    }
    :remove(pick) => register.remove_sale(picked(register, pick) else return)
    :reassign(pick, who, month, model) => {
      id = picked(register, pick) else return
      _ = register.save_sale(id, sale_of([(AgentId(who), 100)], month, model), year_end)
    }
    :set_tiers(month, ladder) => book.set_tiers(on(month, 1).year_month(), tiers_of(ladder))
    :move(who, team, when) => {
      register.roster.move_agent(AgentId(who), team.map(it => TeamId(it)), early_day(when))
    }
    :appoint(team, who, when) => {
      register.roster.appoint(TeamId(team), who.map(it => AgentId(it)), early_day(when))
    }
    :forget_move(who, entry) => {
      day = one_of(register.roster.agents[AgentId(who)].teams.days(), entry) else return
      register.roster.forget_move(AgentId(who), day)
    }
    :forget_appointment(team, entry) => {
      day = one_of(register.roster.teams[TeamId(team)].leaders.days(), entry) else return
      register.roster.forget_appointment(TeamId(team), day)
    }
  }
}

fn sale_of(sellers: [(AgentId, Percent)], month: Which, model: Model) -> SaleDetails {
  kit = Kit {
    name: model.name,
    at_installation: model.first,
    at_stay: model.second,
    stay_days: model.stay,
    return_days: model.window,
    leader_percent: model.leader,
  }

  SaleDetails { ..details_of(sale_by(sellers, on(month, 16))), kit }
}

fn tiers_of(ladder: Ladder) -> List<Tier> {
  match ladder {
    :flat => []
    :steep => [Tier { kits: 2, bonus: 701 }, Tier { kits: 3, bonus: 9000 }]
    :gentle => [Tier { kits: 1, bonus: 900 }, Tier { kits: 2, bonus: 1000 }]
    :tiny => [Tier { kits: 1, bonus: 1 }, Tier { kits: 3, bonus: 2 }]
  }
}

pub fn early_day(when: Fortnight) -> Day { days_after(on(1, 1), when * 5) }
