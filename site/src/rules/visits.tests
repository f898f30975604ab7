import ./dates { days_after }
import ./fixtures { amina, brian, david, on, open_register, sell, year_end }
import ./steps { Fortnight, Step, later_day, register_after }

fn milestones(register: Register, today: Date) -> List<Milestone> {
  upcoming(register, Earnings(register, today), today)
}

fn advice_on(register: Register, today: Date) -> List<Advice> {
  milestones(register, today).map(it => it.advice)
}

test "a visit is advised for the last 21 days, unless one in the last 30 found all well" {
  var register = open_register()
  id = sell(edit register, [(david, 100)], on(1, 1))
  expect advice_on(register, on(3, 10)) == [:later]
  expect advice_on(register, on(3, 11)) == [:due_soon]
  expect advice_on(register, on(4, 1)) == []

  register.record_visit(id, Visit { on: on(2, 10), is_at_risk: false, note: "" }, year_end)
  expect advice_on(register, on(3, 12)) == [:seen_lately]
  expect advice_on(register, on(3, 13)) == [:due_soon]
}

test "the latest visit decides whether a customer is at risk, whenever it was entered" {
  var register = open_register()
  id = sell(edit register, [(david, 100)], on(1, 1))
  register.record_visit(id, Visit { on: on(1, 20), is_at_risk: true, note: "" }, year_end)
  register.record_visit(id, Visit { on: on(1, 10), is_at_risk: false, note: "" }, year_end)
  expect advice_on(register, on(1, 21)) == [:at_risk]
}

test "once a visit is removed, the advice goes by those that remain, even on the same day" {
  (removed, advice) = each((0, Advice.later), (1, Advice.later), (2, Advice.at_risk))
  var register = open_register()
  id = sell(edit register, [(david, 100)], on(1, 1))
  logged = [false, true, false].map(is_at_risk => Visit { on: on(1, 20), is_at_risk, note: "" })
  for visit in logged { register.record_visit(id, visit, year_end) }
  register.forget_visit(id, logged, removed)
  expect advice_on(register, on(1, 21)) == [advice]
}

test "a customer who's at risk after their milestone is listed until a return would cost nothing" {
  var register = open_register()
  id = sell(edit register, [(brian, 100)], on(1, 1))
  register.record_visit(id, Visit { on: on(4, 11), is_at_risk: true, note: "" }, year_end)
  [found] = milestones(register, on(4, 11)) else panic("the customer is listed on day 100")
  expect (found.advice, found.due, found.days_left) == (:at_risk, on(6, 30), 80)
  expect found.stakes
    == [Stake { agent: brian, to_lose: 2501 }, Stake { agent: amina, to_lose: 250 }]
  expect advice_on(register, on(6, 29)) == [:at_risk] and advice_on(register, on(6, 30)) == []

  register.record_visit(id, Visit { on: on(4, 20), is_at_risk: false, note: "" }, year_end)
  expect advice_on(register, on(4, 20)) == []
}

test "the larger stake comes first, and counts the leader and the bonus" {
  var register = open_register()
  alone = sell(edit register, [(david, 100)], on(1, 1))
  ids = [2, 3, 4].map(day => sell(edit register, [(brian, 100)], on(1, day)))
  found = milestones(register, on(3, 20))
  expect found.map(it => it.id) == ids + [alone]
  expect found[0].stakes == [
    Stake { agent: brian, to_earn: 1500, to_lose: 1001 + 900 },
    Stake { agent: amina, to_earn: 150, to_lose: 100 },
  ]
}

test "what's said to be at stake is just what a return today would cost" (
  steps: List<Step>,
  wait: Fortnight,
) {
  today = days_after(on(4, 1), wait * 10)
  register = register_after(steps)
  before = Earnings(register, today)
  for milestone in milestones(register, today) {
    var after = copy register
    after.record_return(milestone.id, today, "", today)
    for agent in register.roster.agents.keys() {
      expect before.kept_by(agent) - Earnings(after, today).kept_by(agent)
        == (milestone.stake_of(agent)?.to_lose else 0)
    }
  }
}

test "a step of a bonus counts once in the total, even if no one return would lose it" {
  (kits, listed, step) = each((3, 0, 0), (3, 1, 900), (3, 3, 900), (4, 1, 0), (4, 2, 900))
  var register = open_register()
  for _ in 0..kits { _ = sell(edit register, [(david, 100)], on(1, 1)) }
  found = milestones(register, on(3, 20))[..listed]
  expect at_stake_together(found, Earnings(register, on(3, 20))) == listed * 2501 + step
}

test "the total is what everyone would lose in the end if all of those listed came back today" (
  steps: List<Step>,
  wait: Fortnight,
) {
  today = days_after(on(3, 15), wait * 5)
  register = register_after(steps)
  shows_all = each(false, true)
  listed = milestones(register, today).filter(it => shows_all or it.advice.is_worth_visit)
  var after = copy register
  for milestone in listed {
    // The steps may install a kit after today, and it can't come back before that.
    after.record_return(
      milestone.id,
      max(today, later_day(register, milestone.id, 0)),
      "",
      year_end,
    )
  }

  kept = [register, after].map(it => Earnings(it, year_end).credits.sum(credit => credit.kept()))
  expect at_stake_together(listed, Earnings(register, today)) == kept[0] - kept[1]
}
