// One agent's statement for one month. It holds its own words and figures, and refers to nothing
// that could change after it's paid.
import json { Json }
import time { Date, YearMonth }
import ./credit { Credit }
import ./ledger {
  Difference, Entry, Item, difference_under, earned_by_end_of, earned_under, total_under,
}
import ./roster { AgentId }
import ./sale { SaleId }

pub data Wording is Json { title: Text, why: Text }

// `stated_before` is what earlier statements gave for the same item, which this line corrects.
pub data Line is Json { entry: Entry, stated_before: Int = 0, wording: Wording }

// A customer who was worth a visit when the statement was drawn up.
pub data Call is Json {
  key sale: SaleId,
  customer: Text,
  contact: Text,
  // If the stay milestone has passed, `due` is the day on which the kit is safe from reversal.
  is_past_stay: Bool = false,
  due: Date,
  to_earn: Int,
  to_lose: Int,
  is_at_risk: Bool,
  reason: Text,
}

pub data Payee is Json { agent: AgentId, name: Text, phone: Text, team: Text }

pub data Statement is Json {
  payee: Payee,
  // This is zero, or less if earlier reversals came to more than there was to pay.
  brought_forward: Int,
  lines: List<Line>,
  calls: List<Call> = [],
}

// These give a statement's figures for proofs, where no sum can overflow.
pub spec fn Statement.owed(self) -> Int { @brought_forward + @lines.sum(line => line.entry.amount) }
pub spec fn Statement.pays(self) -> Int { max(@owed(), 0) }
pub spec fn Statement.carries(self) -> Int { min(@owed(), 0) }

pub spec fn Statement.gives(self, item: Item) -> Int {
  @lines.sum(line => if line.entry.item == item { line.entry.amount } else { 0 })
}

pub fn Statement.net(self) -> Int { @lines.sum(line => line.entry.amount) }

// Nobody is asked to hand money back. A shortfall is carried to their next statement.
pub fn Statement.payout(self) -> Int {
  claim result >= 0 and result == @pays()

  max(@brought_forward + @net(), 0)
}

pub fn Statement.carried_forward(self) -> Int {
  // Nothing that's owed to the agent is ever held over.
  claim result <= 0 and (result == 0 or @payout() == 0)
  claim result == @carries()

  min(@brought_forward + @net(), 0)
}

pub fn Statement.is_blank(self) -> Bool {
  @lines.is_empty() and @brought_forward == 0 and @calls.is_empty()
}

// All that one agent's statements have said and paid so far.
pub type RunningBalance { stated: List<Entry> = [], pub readonly paid: Int = 0 }

pub fn RunningBalance.new() -> RunningBalance { RunningBalance {} }

pub spec fn RunningBalance.has_given(self, item: Item) -> Int { total_under(item, @stated) }

// What the statements' lines come to, less what they paid.
pub spec fn RunningBalance.balance(self) -> Int { @stated.sum(entry => entry.amount) - @paid }

pub fn RunningBalance.add(edit self, statement: Statement) {
  claim @paid == old @paid + statement.pays()
  claim @balance() == old @balance() - statement.brought_forward + statement.carries()
  claim every item: Item {
    @has_given(item) == old @has_given(item) + statement.gives(item)
  }

  @stated.append(statement.lines.map(line => line.entry))
  @paid += statement.payout()
}

// The agent's next statement. `credits` are all of the agent's, from every month.
pub fn RunningBalance.draft(
  self,
  take payee: Payee,
  month: YearMonth,
  credits: [Credit],
  explain: fn(Difference) -> Wording,
) -> Statement {
  // Once it's paid, the agent has had just what they've earned, apart from what's carried forward.
  claim @paid + result.pays() + result.carries()
    == credits.sum(credit => earned_by_end_of(month, credit))

  // That's so item by item too, so each amount is on the line that's about it.
  claim every item: Item {
    @has_given(item) + result.gives(item)
      == credits.sum(credit => earned_under(item, month, credit))
  }

  claim result.payee == old payee and result.brought_forward == @balance()

  var lines = List<Line>()
  differences = ledger.differences(ledger.entries_through(month, credits), @stated)
  for at, difference in differences {
    invariant lines.sum(line => line.entry.amount)
      == differences[..at].sum(it => it.earned - it.stated)
    invariant every item: Item {
      lines.sum(line => if line.entry.item == item { line.entry.amount } else { 0 })
        == difference_under(item, differences[..at])
    }

    entry = Entry { item: difference.item, on: difference.on, amount: difference.amount() }
    lines.push(Line { entry, stated_before: difference.stated, wording: explain(difference) })
  }

  lines.sort_by(line => line.entry.on)
  Statement { payee, brought_forward: @stated.sum(entry => entry.amount) - @paid, lines }
}

// A statement lists its lines under these headings.
pub table Section | label: Str {
  commission      | "Commission"
  leading         | "Leader's portions"
  bonus           | "Bonus"
  reversals       | "Reversals"
  corrections     | "Corrections"
}

pub const earning_sections: List<Section> = [:commission, :leading, :bonus]

pub fn Line.section(self) -> Section {
  if @stated_before != 0 { return :corrections }
  if @entry.item.is_reversal { return :reversals }
  match @entry.item.kind {
    :commission(_) => :commission
    :leading(_, _) => :leading
    :bonus(_) => :bonus
  }
}

pub fn Statement.total_of(self, section: Section) -> Int {
  @lines.sum(line => if line.section() == section { line.entry.amount } else { 0 })
}
