import ./fixtures { amina, brian, chebet, david, lake, on, rift, sale_by, two_teams }
import ./sale { Return }

// Each credit as its owner, its amount and what was taken back.
fn earned(sale: Sale, roster: Roster, stage: Stage, today: Date) -> List<(AgentId, Int, Int)> {
  credits(SaleId(1), sale, roster, stage, today)
    .map(credit => (credit.agent, Int(credit.amount), Int(credit.taken_back())))
}

fn returned_on(month: Int, day: Int) -> Sale {
  back = Return { on: on(month, day), reason: "", number: 1 }
  Sale { ..sale_by([(david, 100)], on(1, 1)), returned: back }
}

test "a shared sale pays each seller, and the leader of each seller's team" {
  sale = sale_by([(brian, 50), (chebet, 30), (david, 20)], on(2, 1))
  expect earned(sale, two_teams(), :installation, on(2, 1))
    == [(brian, 501, 0), (amina, 50, 0), (chebet, 300, 0), (chebet, 30, 0), (david, 200, 0)]
}

test "the leader on the sale date is credited, whatever changes before the kit is installed" {
  var roster = two_teams()
  roster.appoint(lake, brian, on(2, 2))
  roster.move_agent(brian, rift, on(2, 3))
  sale = Sale { ..sale_by([(brian, 100)], on(2, 1)), installed_on: on(2, 5) }
  expect earned(sale, roster, :installation, on(12, 1)) == [(brian, 1001, 0), (amina, 100, 0)]
  expect earned(sale, roster, :stay, on(12, 1)) == [(brian, 1500, 0), (amina, 150, 0)]
}

test "nothing is earned before installation, and the rest comes on the 90th day after it" {
  sale = sale_by([(david, 100)], on(1, 1))
  expect earned(Sale { ..sale, installed_on: none }, two_teams(), :installation, on(6, 1)) == []
  expect earned(sale, two_teams(), :stay, on(3, 31)) == []
  expect earned(sale, two_teams(), :stay, on(4, 1)) == [(david, 1500, 0)]
}

test "a return reverses what had been earned, until the 180th day" {
  (roster, today) = (two_teams(), on(12, 1))
  expect earned(returned_on(3, 31), roster, :installation, today) == [(david, 1001, 1001)]
  expect earned(returned_on(3, 31), roster, :stay, today) == []
  expect earned(returned_on(4, 1), roster, :stay, today) == [(david, 1500, 1500)]
  expect earned(returned_on(6, 29), roster, :stay, today) == [(david, 1500, 1500)]
  expect earned(returned_on(6, 30), roster, :stay, today) == [(david, 1500, 0)]
  expect returned_on(6, 29).status(today) == :reversed
  expect returned_on(6, 30).status(today) == :returned_late
}
