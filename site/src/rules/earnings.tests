import ./bonus { Tier }
import ./dates { days_after }
import ./fixtures { amina, brian, david, on, open_register, sell, year_end }
import ./plain { Due, leader_by_diary }
import ./portions
import ./register { tamper }
import ./steps { Fortnight, Pick, Step, Which, Who, early_day, later_day, picked, register_after }

test "a bonus goes by the month of installation, and by that month's tiers" {
  var register = open_register()
  register.tiers.set(on(3, 1), [Tier { kits: 3, bonus: 1200 }])
  for day in [on(1, 31), on(2, 1), on(2, 2), on(2, 28), on(3, 1), on(3, 2), on(3, 3)] {
    _ = sell(edit register, [(david, 100)], day)
  }

  bonuses = Earnings(register, on(3, 31)).bonuses
  expect bonuses.map((_, bonus) => Int(bonus.amount())) == [0, 900, 1200]
}

test "a return takes the commission, the leader's portion and the fall in the bonus" {
  var register = open_register()
  ids = [1, 2, 3].map(day => sell(edit register, [(brian, 100)], on(2, day)))
  register.record_return(ids[0], on(3, 5), "", year_end)
  earnings = Earnings(register, on(3, 31))
  expect earnings.kept_by(brian) == 2 * 1001
  expect earnings.kept_by(amina) == 2 * 100
}

test "nothing is kept when every kit has come back, however many there were" {
  kits = each(3, 4, 10)
  var register = open_register()
  ids = List.filled_by(kits, _ => sell(edit register, [(david, 100)], on(2, 1)))
  for id in ids { register.record_return(id, on(2, 2), "", year_end) }
  expect Earnings(register, year_end).kept_by(david) == 0
}

test "a return after the kit's period takes nothing from the bonus" {
  (back_on, kept) = each((on(6, 29), 2 * 2501), (on(6, 30), 3 * 2501 + 900))
  var register = open_register()
  ids = List.filled_by(3, _ => sell(edit register, [(david, 100)], on(1, 1)))
  register.record_return(ids[0], back_on, "", year_end)
  expect Earnings(register, year_end).kept_by(david) == kept
}

test "a small return that's entered late doesn't make an earlier one cost more" {
  var register = open_register()
  ids = [1, 2, 3].map(day => sell(edit register, [(david, 100)], on(2, day)))
  _ = sell(edit register, [(david, 90), (amina, 10)], on(2, 4))
  small = sell(edit register, [(david, 10), (amina, 90)], on(2, 5))
  register.record_return(ids[0], on(3, 20), "", year_end)
  register.record_return(small, on(3, 1), "", year_end)
  parts = Earnings(register, on(3, 31)).bonuses[(david, on(2, 1).year_month())].parts
  expect parts.filter(part => part.taken_back > 0).map(part => (part.sale, Int(part.taken_back)))
    == [(small, 900)]
}

test "recording a return costs nobody more than that sale had earned them" (
  steps: List<Step>,
  pick: Pick,
  after: Fortnight,
) {
  var register = register_after(steps)
  id = picked(register, pick) else return
  before = Earnings(register, year_end)
  shown = portions.of_sale(id, register, before, year_end)
  register.record_return(id, later_day(register, id, after), "", year_end) catch _ { return }
  now = Earnings(register, year_end)
  for agent in register.roster.agents.keys() {
    earned = shown.sum(it => if it.agent == agent { it.earned } else { 0 })
    expect 0 <= before.kept_by(agent) - now.kept_by(agent) <= earned
  }

  expect now.credits.filter(it => it.sale is some(other) and other != id)
    == before.credits.filter(it => it.sale is some(other) and other != id)
}

test "a sale's page shows what each person would lack without it, and no more taken back" (
  steps: List<Step>,
) {
  register = register_after(steps)
  earnings = Earnings(register, year_end)
  for id in register.sales.keys() {
    var without = copy register
    without.remove_sale(id)
    others = Earnings(without, year_end)
    shown = portions.of_sale(id, register, earnings, year_end)
    expect shown.all(it => it.taken_back <= it.earned)
    for agent in register.roster.agents.keys() {
      expect shown.sum(it => if it.agent == agent { it.earned - it.taken_back } else { 0 })
        == earnings.kept_by(agent) - others.kept_by(agent)
    }
  }
}

test "nobody keeps less than if the returned sales had never been made" (steps: List<Step>) {
  register = register_after(steps)
  var without = copy register
  tamper(edit without, sales => sales.retain((_, sale) => sale.returned is none))
  for agent in register.roster.agents.keys() {
    expect Earnings(register, year_end).kept_by(agent) >= Earnings(without, year_end).kept_by(agent)
  }
}

test "everyone has earned just what they would have if the reversed sales had never been made" (
  steps: List<Step>,
  returns: List<(Pick, Fortnight)>,
) {
  register = register_after(steps + returns.map(((pick, after)) => Step.give_back(pick, after)))
  var without = copy register
  tamper(edit without, sales => sales.retain((_, sale) => sale.reversal() is none))
  for agent in register.roster.agents.keys() {
    expect Earnings(register, year_end).kept_by(agent) == Earnings(without, year_end).kept_by(agent)
  }
}

test "leaders' portions go to those whom a diary would name" (steps: List<Step>) {
  register = register_after(steps)
  credits = Earnings(register, year_end).credits
  for id, sale in register.sales {
    if sale.installed_on is none { continue }
    for cut in commission.cuts(sale, register.roster, :installation) {
      leader = leader_by_diary(register, cut.seller, sale.sold_on)
      kind = credit.Kind.leading(:installation, cut.seller)
      credited = credits.filter(it => it.sale == id and it.kind == kind).map(it => it.agent)
      expect cut.leader == leader

      // A portion that rounds to nothing isn't a credit.
      expect credited == if leader is some(agent) and cut.leader_amount > 0 { [agent] } else { [] }
    }
  }
}

test "a move or an appointment that's added and removed leaves everyone's earnings as they were" (
  steps: List<Step>,
  who: Who,
  team: Which,
  is_to_none: Bool,
  when: Fortnight,
) {
  before = register_after(steps)
  (agent, at, from) = (roster.AgentId(who), roster.TeamId(team), early_day(when))
  var register = copy before
  if each("move", "appointment") == "move" {
    register.roster.move_agent(agent, if is_to_none { none } else { some(at) }, from) catch _ {
      return
    }

    register.roster.forget_move(agent, from)
  } else {
    register.roster.appoint(at, if is_to_none { none } else { some(agent) }, from) catch _ {
      return
    }

    register.roster.forget_appointment(at, from)
  }

  expect Earnings(register, year_end).credits == Earnings(before, year_end).credits
}

type DayOfYear = Int where 0 <= it <= 364

test "the credits are just those that the plain rules give, on any day" (
  steps: List<Step>,
  day: DayOfYear,
) {
  register = register_after(steps)
  today = days_after(on(1, 1), day)
  found = Earnings(register, today).credits.map(it => Due {
    agent: it.agent,
    sale: it.sale,
    kind: it.kind,
    on: it.on,
    amount: it.amount,
    back_on: it.reversal?.on,
    taken_back: it.taken_back(),
  })

  expected = plain.dues(register, today)
  expect found.filter(due => not expected.has(due)) == []
  expect expected.filter(due => not found.has(due)) == []
  expect found.size == expected.size
}
