import ./bonus { Tier }
import ./dates { days_after }
import ./money { ksh }
import ./sale { SaleId }
import ./statement { Line, Wording }
import ./steps { Fortnight, Step, register_after }
import ./fixtures { amina, brian, chebet, david, lake, on, open_register, rift, sell, year_end }

fn draft(register: Register, paid: [Payroll], month: Int) -> Payroll {
  day = on(month, 1).year_month().last_day()
  drafts(register, paid, [day.year_month()], day)[0]
}

fn lines(payroll: Payroll, agent: AgentId) -> List<(Text, Int, Text)> {
  statement = payroll.statement_for(agent) else return []
  statement.lines.map(line => (line.wording.title, line.entry.amount, line.wording.why))
}

test "a shared sale is explained to a seller and to their leader" {
  var register = open_register()
  _ = sell(edit register, [(brian, 60), (david, 40)], on(1, 5))
  january = draft(register, [], 1)
  expect lines(january, brian) == [
    (
      "Wanjiru: installation",
      601,
      "Lantern, sold on 5 Jan 2026 and installed on 5 Jan 2026. You get 60% of the KSh 1,001.",
    ),
  ]
  expect lines(january, amina) == [
    (
      "Wanjiru: Brian's installation",
      60,
      "You led Lake on 5 Jan 2026, when Brian made this sale. You get 10% of Brian's 60% of the KSh 1,001.",
    ),
  ]
  expect january.statement_for(chebet) is none and january.total() == 1061
  expect lines(draft(register, [january], 4), david) == [
    (
      "Wanjiru: stay milestone",
      600,
      "The customer kept the Lantern for 90 days from 5 Jan 2026. You get 40% of the KSh 1,500.",
    ),
  ]
}

test "a bonus is explained, and so is its reversal" {
  var register = open_register()
  ids = [5, 6, 7].map(day => sell(edit register, [(david, 100)], on(1, day)))
  january = draft(register, [], 1)
  expect lines(january, david)[3]
    == (
      "January 2026 bonus",
      900,
      "Your sales installed in January 2026 count as 3 kits, which reaches the 3-kit tier.",
    )

  register.record_return(ids[0], on(2, 9), "Moved away", year_end)
  back = "The kit came back on 9 Feb 2026 (Moved away), within 180 days of its installation."
  expect lines(draft(register, [january], 2), david) == [
    (
      "Wanjiru: installation reversed",
      -1001,
      "{back} This takes back what it earned you, and no more.",
    ),
    (
      "Wanjiru: January 2026 bonus reversed",
      -900,
      "{back} That took the month's count from 3 kits to 2 kits, and your bonus from KSh 900 to KSh 0.",
    ),
  ]
}

test "a handover that's recorded late moves the portion on the next statements" {
  var register = open_register()
  _ = sell(edit register, [(brian, 100)], on(1, 20))
  january = draft(register, [], 1)
  register.roster.appoint(lake, brian, on(1, 15))
  february = draft(register, [january], 2)
  expect lines(february, amina) == [
    (
      "Wanjiru: Brian's installation",
      -100,
      "The corrected records show that you didn't lead the seller's team on 20 Jan 2026. Earlier statements gave KSh 100 for this, and it now comes to KSh 0.",
    ),
  ]
  expect lines(february, brian) == [
    (
      "Wanjiru: Brian's installation",
      100,
      "You led Lake on 20 Jan 2026, when you made this sale. You get 10% of the KSh 1,001. It's late because the records changed after January 2026 was paid.",
    ),
  ]
}

test "a milestone that was paid is withdrawn if the kit turns out to have come back before it" {
  var register = open_register()
  id = sell(edit register, [(david, 100)], on(1, 1))
  april = draft(register, [], 4)
  register.record_return(id, on(3, 1), "", year_end)
  found = lines(draft(register, [april], 5), david)
  expect found.map(line => line.1) == [-1001, -1500]
  expect found[1].2.starts_with(
    "The kit came back on 1 Mar 2026, before its milestone on 1 Apr 2026."
  )
}

test "a removed sale is still named in the line that withdraws it" {
  var register = open_register()
  id = sell(edit register, [(david, 100)], on(1, 1))
  january = draft(register, [], 1)
  register.remove_sale(id)
  expect lines(draft(register, [january], 2), david) == [
    (
      "Wanjiru: installation",
      -1001,
      "This sale has been removed from the book. Earlier statements gave KSh 1,001 for this, and it now comes to KSh 0.",
    ),
  ]
}

test "a statement lists the agent's own stake in the customers who are worth a visit" {
  var register = open_register()
  _ = sell(edit register, [(brian, 100)], on(1, 10))
  _ = sell(edit register, [(brian, 100)], on(3, 10))
  calls = draft(register, [], 3).statement_for(amina)?.calls else []
  expect calls.map(call => (call.due, call.to_earn, call.to_lose)) == [(on(4, 10), 150, 100)]
}

test "a leader who sells gets the leader's portion too" {
  var register = open_register()
  _ = sell(edit register, [(chebet, 70), (david, 30)], on(1, 5))
  expect lines(draft(register, [], 1), chebet)[1]
    == (
      "Wanjiru: Chebet's installation",
      70,
      "You led Rift on 5 Jan 2026, when you made this sale. You get 10% of your 70% of the KSh 1,001.",
    )
}

test "a statement names the agent's team at the end of its month" {
  var register = open_register()
  _ = sell(edit register, [(brian, 100)], on(1, 10))
  register.roster.move_agent(brian, rift, on(2, 1))
  january = drafts(register, [], [on(1, 1).year_month()], on(2, 3))[0]
  expect january.statement_for(brian)?.payee.team == "Lake"
}

test "an agent's visits go by their own stake, and not by everyone's" {
  var register = open_register()
  small = sell(edit register, [(brian, 80), (david, 20)], on(1, 10))
  large = sell(edit register, [(david, 100)], on(1, 11))
  calls = draft(register, [], 3).statement_for(david)?.calls else []
  expect calls.map(call => call.sale) == [large, small]
}

test "a bonus reversal gives the count and the bonus as earlier returns had left them" {
  var register = open_register()
  register.tiers.set(on(1, 1), [Tier { kits: 1, bonus: 900 }, Tier { kits: 2, bonus: 1000 }])
  ids = [5, 6].map(day => sell(edit register, [(david, 100)], on(1, day)))
  january = draft(register, [], 1)
  for id in ids { register.record_return(id, on(2, 9), "", year_end) }
  [_, _, first, second] = lines(draft(register, [january], 2), david) else panic("four lines")
  expect (first.1, second.1) == (-100, -900)
  expect first.2.ends_with("from 2 kits to 1 kit, and your bonus from KSh 1,000 to KSh 900.")
  expect second.2.ends_with("from 1 kit to 0 kits, and your bonus from KSh 900 to KSh 0.")
}

test "a statement lists just the customers worth a visit whose staying matters to that agent" (
  steps: List<Step>,
  after: Fortnight,
) {
  (register, today) = (register_after(steps), days_after(on(4, 1), after * 10))
  earnings = Earnings(register, today)
  worth = visits.upcoming(register, earnings, today).filter(it => it.advice.is_worth_visit)
  payroll = drafts(register, [], [today.year_month()], today)[0]
  for agent in register.roster.agents.keys() {
    var expected = List<(Int, Int)>()
    for milestone in worth {
      var returned = copy register
      returned.record_return(milestone.id, today, "", today)
      stake = kept_in_the_end(register, agent) - kept_in_the_end(returned, agent)
      if stake != 0 { expected.push((Int(milestone.id), stake)) }
    }

    calls = payroll.statement_for(agent)?.calls else []
    expect calls.map(call => (Int(call.sale), call.to_earn + call.to_lose)).sorted()
      == expected.sorted()
  }
}

fn kept_in_the_end(register: Register, agent: AgentId) -> Int {
  Earnings(register, year_end).kept_by(agent)
}

test "a bonus reversal that's given back because of another kit says so" {
  var register = open_register()
  ids = [5, 6, 7].map(day => sell(edit register, [(david, 100)], on(1, day)))
  register.record_return(ids[0], on(1, 9), "", year_end)
  january = draft(register, [], 1)
  _ = sell(edit register, [(david, 100)], on(1, 20))
  expect lines(draft(register, [january], 2), david)[0]
    == (
      "Wanjiru: January 2026 bonus reversed",
      900,
      "The kit came back on 9 Jan 2026, within 180 days of its installation. That took the month's count from 4 kits to 3 kits, and left your bonus at KSh 900. Earlier statements took KSh 900 for this, and it now costs KSh 0.",
    )
}

test "a sale from before the book began doesn't say that its own month was paid" {
  var register = open_register()
  _ = sell(edit register, [(david, 100)], on(3, 20))
  march = draft(register, [], 3)
  _ = sell(edit register, [(david, 100)], on(2, 20))
  (_, _, why) = lines(draft(register, [march], 4), david)[0]
  expect why.ends_with("It's late because the records changed after March 2026 was paid.")
}

// A payroll as it would be if an earlier rule had taken these sums from David's January bonus.
fn with_taken(take payroll: Payroll, taken: [(SaleId, Int)]) -> Payroll {
  edit statement = payroll.statements[0]
  statement.lines.retain(
    line => not (line.entry.item.is_reversal and line.entry.item.kind is :bonus(_))
  )
  for (sale, amount) in taken {
    if amount == 0 { continue }
    item = Item { sale, kind: :bonus(on(1, 1).year_month()), is_reversal: true }
    entry = ledger.Entry { item, on: on(2, 9), amount: -amount }
    statement.lines.push(Line { entry, wording: Wording { title: "", why: "" } })
  }

  payroll
}

test "whatever an earlier rule took for each return, the next statement just gives the difference" {
  var register = open_register()
  ids = [4, 5, 6, 7].map(day => sell(edit register, [(david, 100)], on(1, day)))
  january = draft(register, [], 1)
  for id in ids[..3] { register.record_return(id, on(2, 9), "", year_end) }

  // A small enough share of a bonus came to nothing, and had no line.
  taken = List.filled_by(3, at => (ids[at], each(0, 225, 900)))
  february = with_taken(draft(register, [january], 2), taken)
  back = "The kit came back on 9 Feb 2026, within 180 days of its installation."
  falls = [
    (0, "from 4 kits to 3 kits, and left your bonus at KSh 900"),
    (900, "from 3 kits to 2 kits, and your bonus from KSh 900 to KSh 0"),
    (0, "from 2 kits to 1 kit, and left your bonus at KSh 0"),
  ]

  var expected = List<(Text, Int, Text)>()
  for at, (cost, fall) in falls {
    was = taken[at].1
    if was == cost { continue }
    why = "{back} That took the month's count {fall}. Earlier statements took {ksh(was)} for this, and it now costs {ksh(cost)}."
    expected.push(("Wanjiru: January 2026 bonus reversed", was - cost, why))
  }

  expect lines(draft(register, [january, february], 3), david).sorted() == expected.sorted()
}
