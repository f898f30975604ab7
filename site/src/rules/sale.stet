// A sale, from the day that it's agreed to the day that the kit stays or comes back.
import json { Json }
import time { Date, days_between }
import ./account_number
import ./dates { Day, days_after }
import ./money { Percent, Shillings }
import ./roster { AgentId, Roster }

pub const max_days = 3650

pub type SaleId = distinct Int
pub type Days = Int where 1 <= it <= max_days

// The two moments at which commission is earned.
pub table Stage | label: Str {
  installation  | "installation"
  stay          | "stay milestone"
}

// What selling a kit pays. Both periods count from its installation.
pub data Kit is Json {
  name: Text,
  at_installation: Shillings,
  at_stay: Shillings,
  stay_days: Days,
  // A kit that comes back sooner than this reverses what its sale has earned.
  return_days: Days,
  // The supplier pays this on top of the sellers' commission.
  leader_percent: Percent,
} where stay_days <= return_days

pub fn Kit.commission(self, stage: Stage) -> Shillings {
  claim result == if stage == :stay { @at_stay } else { @at_installation }

  match stage {
    :installation => @at_installation
    :stay => @at_stay
  }
}

pub data Share is Json { agent: AgentId, percent: Percent } where percent > 0

// `number` is the order in which returns were recorded, which may not be the order of their days.
pub data Return is Json { on: Day, reason: Text, number: Int }
pub data Visit is Json { on: Day, is_at_risk: Bool, note: Text }

pub data Sale is Json {
  // This is empty if the sale has no account number.
  account: Text = "",
  customer: Text,
  phone: Text = "",
  place: Text = "",
  // This is a copy, so that a change to the kit's terms leaves earlier sales alone.
  kit: Kit,
  shares: List<Share>,
  sold_on: Day,
  installed_on: Day? = none,
  returned: Return? = none,
  visits: List<Visit> = [],
} where shares.sum(share => share.percent) == 100

pub fn Sale.account_key(self) -> Text { account_number.key_of(@account) }

pub fn Sale.percent_of(self, agent: AgentId) -> Percent {
  @shares.first_where(share => share.agent == agent)?.percent else 0
}

pub fn Sale.seller_names(self, roster: Roster) -> Text {
  @shares.map(share => roster.agent_name(share.agent)).join(", ")
}

// Where the customer lives and how to reach them, as far as that's known.
pub fn Sale.contact(self) -> Text { [@place, @phone].filter(it => not it.is_empty()).join(" · ") }

// The day on which a stage is due, if the kit has been installed.
pub fn Sale.due_on(self, stage: Stage) -> Date? {
  installed = try @installed_on
  match stage {
    :installation => installed
    :stay => days_after(installed, @kit.stay_days)
  }
}

// The day on which a stage was reached, if that was by `today` and the customer still had the kit.
pub fn Sale.reached_on(self, stage: Stage, today: Date) -> Date? {
  claim if stage == :installation or @installed_on is none { result == @installed_on }

  // The milestone is reached once the customer has had the kit for its full number of days.
  claim if stage == :stay and @installed_on is some(installed) {
    (result is not none)
      == (days_between(installed, today) >= @kit.stay_days
        and if @returned is some(back) { days_between(installed, back.on) >= @kit.stay_days })
  }

  claim if stage == :stay and @installed_on is some(installed) and result is some(day) {
    days_between(installed, day) == @kit.stay_days
  }

  due = try @due_on(stage)
  if stage == :stay and (due > today or @returned is some(back) and back.on < due) { return none }
  due
}

// The first day on which the kit can come back without a reversal.
pub fn Sale.safe_from(self) -> Date? { days_after(try @installed_on, @kit.return_days) }

// The return, if it came soon enough to reverse the sale's earnings.
pub fn Sale.reversal(self) -> Return? {
  spec is_in_time = @installed_on is some(installed)
    and @returned is some(back)
    and days_between(installed, back.on) < @kit.return_days

  claim result == if is_in_time { @returned } else { none }

  back = try @returned
  if back.on < (try @safe_from()) { back } else { none }
}

// Nothing is earned for the time after a kit has gone, and nothing that's been earned is lost just
// because time passes.
pub proof fn stays_reached(sale: Sale, stage: Stage, today: Date, later: Date) {
  require today <= later
  claim if sale.reached_on(stage, today) is some(day) { sale.reached_on(stage, later) == day }
  claim if sale.reached_on(:stay, today) is some(day) and sale.returned is some(back) {
    day <= back.on
  }
}

pub table Status | label: Str {
  to_install     | "To install"
  settling       | "Settling in"
  stayed         | "Stayed"
  cancelled      | "Cancelled"
  reversed       | "Reversed"
  returned_late  | "Returned late"
}

pub fn Sale.status(self, today: Date) -> Status {
  if @installed_on is none {
    return if @returned is none { :to_install } else { :cancelled }
  }

  if @returned is not none {
    return if @reversal() is none { :returned_late } else { :reversed }
  }

  if @reached_on(:stay, today) is none { :settling } else { :stayed }
}

// Percentages that add up to 100, as nearly equal as they can be.
pub fn equal_percents(count: Size) -> List<Int> {
  List.filled_by(count, i => 100 / count + if i < 100 % count { 1 } else { 0 })
}

expect equal_percents(3) == [34, 33, 33] and equal_percents(0) == []
