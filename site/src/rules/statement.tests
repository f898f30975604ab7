import ./credit { Reversal }
import ./fixtures { david, on }

fn draft_for(balance: RunningBalance, month: Int, credits: [Credit]) -> Statement {
  payee = Payee { agent: david, name: "David", phone: "", team: "" }
  balance.draft(payee, on(month, 1).year_month(), credits, _ => Wording { title: "", why: "" })
}

test "a reversal that's more than the month's earnings is carried forward until it's made up" {
  reversal = Reversal { on: on(2, 28), amount: 1000 }
  credits = [
    Credit(david, SaleId(1), :commission(:installation), on(1, 31), 1000, reversal),
    Credit(david, SaleId(2), :commission(:installation), on(2, 1), 300, none),
    Credit(david, SaleId(3), :commission(:installation), on(4, 1), 900, none),
  ]

  var balance = RunningBalance(), figures = List<(Int, Int, Int)>()
  for month in 1..=5 {
    statement = draft_for(balance, month, credits)
    figures.push((statement.brought_forward, statement.payout(), statement.carried_forward()))
    balance.add(statement)
  }

  expect figures == [(0, 1000, 0), (0, 0, -700), (-700, 0, -700), (-700, 200, 0), (0, 0, 0)]
}
