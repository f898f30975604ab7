// Money is counted in whole Kenyan shillings, since that's what M-Pesa pays out.

// This is far above any commission or bonus. It catches a phone number typed into the wrong field.
pub const max_amount = 10_000_000

pub type Shillings = Int where 0 <= it <= max_amount
pub type Percent = Int where 0 <= it <= 100

// Divides an amount in proportion to the weights. It rounds the running total and not each part, so
// no shilling is lost or made up.
pub fn split(amount: Shillings, weights: [Percent]) -> List<Shillings> {
  require weights.sum() > 0
  claim result.size == weights.size
  claim result.sum() == amount

  // Every part is less than a shilling away from its exact share.
  claim every i in 0..weights.size {
    (result[i] * weights.sum() - amount * weights[i]).abs() < weights.sum()
  }

  whole: Int = weights.sum()
  var parts = List<Shillings>(), carry = whole / 2
  for at, weight in weights {
    invariant 0 <= carry < whole
    invariant parts.sum() * whole + carry == amount * weights[..at].sum() + whole / 2

    due = amount * weight + carry
    parts.push(due / whole)
    carry = due % whole
  }

  parts
}

// A half shilling rounds up.
pub fn percent_of(amount: Shillings, percent: Percent) -> Shillings {
  claim -50 < result * 100 - amount * percent <= 50

  (amount * percent + 50) / 100
}

// An amount for a column of figures, such as "−1,200".
pub fn figure(amount: Int) -> Text {
  if amount < 0 { "−{amount.abs().with_commas()}" } else { amount.with_commas() }
}

// An amount for a sentence, such as "KSh 1,200".
pub fn ksh(amount: Int) -> Text {
  if amount < 0 { "−KSh {figure(-amount)}" } else { "KSh {figure(amount)}" }
}

expect split(1001, [50, 50]) == [501, 500]
expect split(1001, [10, 90]) == [100, 901]
expect split(100, [1, 1, 1]) == [33, 34, 33]
expect split(0, [60, 40]) == [0, 0]
expect percent_of(625, 10) == 63 and percent_of(624, 10) == 62
expect ksh(1200) == "KSh 1,200" and ksh(-1200) == "−KSh 1,200" and figure(-5) == "−5"
