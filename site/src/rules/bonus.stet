// An agent's bonus for one month, and what happens to it when kits come back.
//
// Tiers are steps, so a return may cost nothing or a whole step. Either way it takes just the
// difference that its sale was making to the bonus.
import json { Json }
import ./money { Percent, Shillings }
import ./sale { SaleId }

pub const max_kits = 999

pub type Kits = Int where 1 <= it <= max_kits
pub data Tier is Json { kits: Kits, bonus: Shillings }

// Kits are counted in hundredths, since a seller's 30% of a sale is 0.3 of a kit.
pub fn Tier.is_reached(self, count: Int) -> Bool { count >= @kits * 100 }

// Tiers don't add up. An agent gets the best one that they reach.
pub fn bonus_for(tiers: [Tier], count: Int) -> Shillings {
  claim every tier in tiers {
    if count >= tier.kits * 100 { result >= tier.bonus }
  }

  claim result == 0 or any tier in tiers { count >= tier.kits * 100 and result == tier.bonus }

  var best: Shillings = 0
  for tier in tiers {
    if tier.is_reached(count) and tier.bonus > best { best = tier.bonus }
  }

  best
}

pub fn next_tier(tiers: [Tier], count: Int) -> Tier? {
  tiers.filter(tier => not tier.is_reached(count)).min_by(tier => tier.kits)
}

// One sale's place in a bonus.
pub data Part {
  sale: SaleId,
  percent: Percent,
  taken_back: Shillings = 0,
  // Once the kit has come back, this is the count that its return left.
  count_after_return: Int? = none,
}

pub fn Part.standing(self) -> Int {
  if @count_after_return is none { @percent } else { 0 }
}

pub type Bonus { pub readonly tiers: List<Tier>, pub readonly parts: List<Part> }
  // Returns leave the agent with just what the kits that stayed would have earned by themselves.
  claim bonus_for(@tiers, @parts.sum(part => part.percent)) - @parts.sum(part => part.taken_back)
    == bonus_for(@tiers, @parts.sum(part => part.standing()))
  // Each takes the whole fall that it caused, and a kit that stays loses nothing.
  claim every part in @parts {
    match part.count_after_return {
      some(left) => left + part.percent <= @parts.sum(it => it.percent)
        and part.taken_back == bonus_for(@tiers, left + part.percent) - bonus_for(@tiers, left)
      none => part.taken_back == 0
    }
  }
  // The count that a return left is that of the kits that stayed or came back after it.
  claim every part in @parts {
    if part.count_after_return is some(left) { left == count_after(@parts, left) }
  }
  // Every return lowers the count, so the counts that they left give their order.
  claim every part in @parts {
    part.percent > 0
      and if part.count_after_return is some(left) { left >= @parts.sum(it => it.standing()) }
  }

spec fn count_after(parts: [Part], left: Int) -> Int {
  parts.sum(it => if it.count_after_return is some(own) and own >= left { 0 } else { it.percent })
}

// `sales` has the agent's share of each kit that was installed in the month.
pub fn Bonus.new(tiers: [Tier], sales: [(SaleId, Percent)]) -> Bonus {
  require not sales.is_empty() and sales.all(sale => sale.1 > 0)
  claim result.tiers == tiers and result.parts.size == sales.size
  claim result.standing() == sales.sum(sale => sale.1)
  claim every i, part in result.parts {
    (part.sale, part.percent) == sales[i] and part.count_after_return is none
  }

  parts = sales.map(((sale, percent)) => Part { sale, percent })
  Bonus { tiers: copy tiers, parts }
}

pub fn Bonus.count(self) -> Int { @parts.sum(part => part.percent) }
pub fn Bonus.worth(self, count: Int) -> Shillings { bonus_for(@tiers, count) }
pub fn Bonus.amount(self) -> Shillings { @worth(@count()) }
pub fn Bonus.standing(self) -> Int { @parts.sum(part => part.standing()) }
pub fn Bonus.kept(self) -> Shillings { @worth(@standing()) }

// What the agent would lose if this many hundredths of a kit came back now.
pub fn Bonus.cost_of_return(self, count: Int) -> Shillings {
  require count >= 0

  standing = @standing()
  @worth(standing) - @worth(standing - count)
}

pub fn Bonus.take_back(edit self, at: Size) {
  require at < @parts.size

  // A return touches no other sale's part.
  claim @parts.size == old @parts.size
  claim every i, part in old @parts { i == at or @parts[i] == part }
  claim @tiers == old @tiers

  // The kit stops counting.
  spec was = old @parts[at]
  claim @parts[at] == Part {
    ..was,
    taken_back: @parts[at].taken_back,
    count_after_return: @parts[at].count_after_return,
  }

  claim if was.count_after_return is none {
    @standing() == old @standing() - was.percent and @parts[at].count_after_return == @standing()
  } else {
    @parts[at] == was
  }

  part = copy @parts[at]
  if part.count_after_return is not none { return }
  taken_back = @cost_of_return(part.percent)
  count_after_return = @standing() - part.percent
  @parts[at] = Part { ..part, taken_back, count_after_return }
}

// A count as people say it, such as "1 kit" or "4.5 kits".
pub fn count_text(count: Int) -> Text {
  if count == 100 { "1 kit" } else { "{count_figure(count)} kits" }
}

pub fn count_figure(count: Int) -> Text {
  (whole, hundredths) = (count / 100, count % 100)
  if hundredths == 0 { return "{whole}" }
  if hundredths % 10 == 0 {
    "{whole}.{hundredths / 10}"
  } else {
    "{whole}.{hundredths.zero_pad(2)}"
  }
}
