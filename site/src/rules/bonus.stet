// An agent's bonus for one month, and what happens to it when kits come back.
//
// Tiers are steps, so one return can cost a whole step. But a reversal may never take back more
// than its sale earned. So the bonus is shared out among the sales that made it, and a return takes
// back its own sale's part at most.
import json { Json }
import ./money { Percent, Shillings }
import ./sale { SaleId }

pub const max_kits = 999

pub type Kits = Int where 1 <= it <= max_kits
pub data Tier is Json { kits: Kits, bonus: Shillings }

// Kits are counted in hundredths, since a seller's 30% of a sale is 0.3 of a kit.
pub fn Tier.is_reached(self, count: Int) -> Bool { count >= @kits * 100 }

// Tiers don't add up. An agent gets the best one that they reach.
pub fn bonus_for(tiers: [Tier], count: Int) -> Shillings {
  claim every tier in tiers {
    if count >= tier.kits * 100 { result >= tier.bonus }
  }

  claim result == 0 or any tier in tiers { count >= tier.kits * 100 and result == tier.bonus }

  var best: Shillings = 0
  for tier in tiers {
    if tier.is_reached(count) and tier.bonus > best { best = tier.bonus }
  }

  best
}

pub fn next_tier(tiers: [Tier], count: Int) -> Tier? {
  tiers.filter(tier => not tier.is_reached(count)).min_by(tier => tier.kits)
}

// One sale's place in a bonus.
pub data Part {
  sale: SaleId,
  percent: Percent,
  amount: Shillings,
  taken_back: Shillings = 0,
  // Once the kit has come back, this is the count that its return left.
  count_after_return: Int? = none,
}

fn Part.standing(self) -> Int {
  if @count_after_return is none { @percent } else { 0 }
}

pub type Bonus { pub readonly tiers: List<Tier>, pub readonly parts: List<Part> }
  // The parts add up to the tier's bonus exactly.
  claim @parts.sum(part => part.amount) == bonus_for(@tiers, @parts.sum(part => part.percent))
  // Each is within a shilling of its exact share.
  claim every part in @parts {
    (part.amount * @parts.sum(it => it.percent) - @parts.sum(it => it.amount) * part.percent).abs()
      < @parts.sum(it => it.percent)
  }
  // No return takes back more than its own sale's part, and a kit that stays loses nothing.
  claim every part in @parts {
    part.taken_back <= if part.count_after_return is none { 0 } else { part.amount }
  }
  // The agent always keeps at least what the kits that stayed would have earned by themselves.
  claim @parts.sum(part => part.amount - part.taken_back)
    >= bonus_for(@tiers, @parts.sum(part => part.standing()))
  // But a return takes all of its part, unless it has brought the bonus down to just that.
  claim every part in @parts {
    if part.count_after_return is some(left) {
      part.taken_back == part.amount or kept_at(@parts, left) == bonus_for(@tiers, left)
    }
  }
  // Every return lowers the count, so the counts that they left give their order.
  claim every part in @parts {
    part.percent > 0
      and if part.count_after_return is some(left) { left >= @parts.sum(it => it.standing()) }
  }

// What was left of a bonus once returns had brought its count down to `count`.
pub spec fn kept_at(parts: [Part], count: Int) -> Int {
  parts.sum(
    part => part.amount
      - if part.count_after_return is some(left) and left >= count { part.taken_back } else { 0 }
  )
}

// `sales` has the agent's share of each kit that was installed in the month.
pub fn Bonus.new(tiers: [Tier], sales: [(SaleId, Percent)]) -> Bonus {
  require not sales.is_empty() and sales.all(sale => sale.1 > 0)
  claim result.tiers == tiers and result.parts.size == sales.size
  claim result.standing() == sales.sum(sale => sale.1)
  claim every i, part in result.parts {
    (part.sale, part.percent) == sales[i] and part.count_after_return is none
  }

  percents = sales.map(sale => sale.1)
  amounts = money.split(bonus_for(tiers, percents.sum()), percents)
  var parts = List<Part>()
  for i, (sale, percent) in sales {
    invariant parts.sum(part => part.amount) == amounts[..i].sum()
    invariant parts.sum(part => part.percent) == percents[..i].sum()
    invariant parts.sum(part => part.standing()) == percents[..i].sum()

    parts.push(Part { sale, percent, amount: amounts[i] })
  }

  Bonus { tiers: copy tiers, parts }
}

pub fn Bonus.count(self) -> Int { @parts.sum(part => part.percent) }
pub fn Bonus.worth(self, count: Int) -> Shillings { bonus_for(@tiers, count) }
pub fn Bonus.amount(self) -> Shillings { @worth(@count()) }
pub fn Bonus.kept(self) -> Int { @parts.sum(part => part.amount - part.taken_back) }
pub fn Bonus.standing(self) -> Int { @parts.sum(part => part.standing()) }

// What the agent would lose if the kit at this position came back now.
pub fn Bonus.cost_of_return(self, at: Size) -> Shillings {
  require at < @parts.size

  part = @parts[at]
  if part.count_after_return is not none { return 0 }
  min(part.amount, @kept() - bonus_for(@tiers, @standing() - part.percent))
}

pub fn Bonus.take_back(edit self, at: Size) {
  require at < @parts.size

  // A return touches no other sale's part.
  claim @parts.size == old @parts.size
  claim every i, part in old @parts { i == at or @parts[i] == part }
  claim @tiers == old @tiers

  // The kit stops counting, and the bonus falls toward what the others earn, by its part at most.
  spec was = old @parts[at]
  claim @parts[at] == Part {
    ..was,
    taken_back: @parts[at].taken_back,
    count_after_return: @parts[at].count_after_return,
  }

  claim if was.count_after_return is none {
    @standing() == old @standing() - was.percent
      and @parts[at].count_after_return == @standing()
      and @kept() == max(old @kept() - was.amount, @worth(@standing()))
  } else {
    @parts[at] == was
  }

  part = copy @parts[at]
  if part.count_after_return is not none { return }
  taken_back = @cost_of_return(at)
  count_after_return = @standing() - part.percent
  @parts[at] = Part { ..part, taken_back, count_after_return }
}

// A count as people say it, such as "1 kit" or "4.5 kits".
pub fn count_text(count: Int) -> Text {
  if count == 100 { "1 kit" } else { "{count_figure(count)} kits" }
}

pub fn count_figure(count: Int) -> Text {
  (whole, hundredths) = (count / 100, count % 100)
  if hundredths == 0 { return "{whole}" }
  if hundredths % 10 == 0 {
    "{whole}.{hundredths / 10}"
  } else {
    "{whole}.{hundredths.zero_pad(2)}"
  }
}
