const tiers: List<Tier> = [Tier { kits: 3, bonus: 1000 }, Tier { kits: 5, bonus: 5000 }]

fn whole_kits(count: Size) -> Bonus {
  Bonus(tiers, List.filled_by(count, i => (SaleId(i), Percent(100))))
}

fn taken(bonus: Bonus) -> List<Int> { bonus.parts.map(part => Int(part.taken_back)) }

test "a tier is reached by its exact count, and tiers don't add up" {
  expect [299, 300, 499, 500, 900].map(count => Int(bonus_for(tiers, count)))
    == [0, 1000, 1000, 5000, 5000]
  expect next_tier(tiers, 300)?.kits == 5 and next_tier(tiers, 500) is none
}

test "a return that loses a tier takes back the whole step, and no more" {
  var bonus = whole_kits(5)
  bonus.take_back(2)
  expect taken(bonus) == [0, 0, 4000, 0, 0] and bonus.kept() == 1000
}

test "a return that leaves the tier reached takes nothing, but the next one does" {
  var bonus = whole_kits(4)
  bonus.take_back(3)
  expect taken(bonus) == [0, 0, 0, 0]
  bonus.take_back(0)
  bonus.take_back(0)
  expect taken(bonus) == [1000, 0, 0, 0]
}

test "a return takes little if the lower tier is close" {
  close = [Tier { kits: 1, bonus: 900 }, Tier { kits: 2, bonus: 1000 }]
  var bonus = Bonus(close, [(SaleId(1), Percent(100)), (SaleId(2), Percent(100))])
  bonus.take_back(0)
  expect taken(bonus) == [100, 0]
}

test "a shared sale makes a difference only if the tier needs that share" {
  bonus = Bonus(tiers, [100, 100, 70, 30, 30].map(percent => (SaleId(percent), Percent(percent))))
  expect [0, 30, 31, 70].map(count => Int(bonus.cost_of_return(count))) == [0, 0, 1000, 1000]
}

expect [100, 0, 450, 405].map(count_text) == ["1 kit", "0 kits", "4.5 kits", "4.05 kits"]
