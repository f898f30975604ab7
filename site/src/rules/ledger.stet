// Compares what one agent has earned with what their paid statements have already said. The
// difference is their next statement, which is how a late record or a correction gets paid without
// any change to a statement that has been.
import json { Json }
import time { Date, YearMonth }
import ./credit { Credit, Kind }
import ./sale { SaleId }

// What a line of a statement is about. A bonus is one line for all its sales, so it names none.
pub data Item is Json { sale: SaleId?, kind: Kind, is_reversal: Bool }

pub data Entry is Json { item: Item, on: Date, amount: Int }

// An item on which the two disagree.
pub data Difference { item: Item, on: Date, earned: Int = 0, stated: Int = 0 }

pub fn Difference.amount(self) -> Int { @earned - @stated }

pub spec fn earned_by_end_of(month: YearMonth, credit: Credit) -> Int {
  gained = if credit.on.year_month() <= month { credit.amount } else { 0 }
  lost = if credit.reversal is some(taken) and taken.on.year_month() <= month {
    taken.amount
  } else {
    0
  }

  gained - lost
}

// What a credit adds to one item by the end of a month.
pub spec fn earned_under(item: Item, month: YearMonth, credit: Credit) -> Int {
  if item.kind != credit.kind { return 0 }
  if item.is_reversal {
    taken = credit.reversal else return 0
    return if item.sale == credit.sale and taken.on.year_month() <= month {
      -taken.amount
    } else {
      0
    }
  }

  is_its_line = if credit.kind is :bonus(_) { item.sale is none } else { item.sale == credit.sale }
  if is_its_line and credit.on.year_month() <= month { credit.amount } else { 0 }
}

pub spec fn total_under(item: Item, entries: [Entry]) -> Int {
  entries.sum(entry => if entry.item == item { entry.amount } else { 0 })
}

pub spec fn difference_under(item: Item, found: [Difference]) -> Int {
  found.sum(it => if it.item == item { it.earned - it.stated } else { 0 })
}

// The credits and reversals that fall in `month` or before it.
pub fn entries_through(month: YearMonth, credits: [Credit]) -> List<Entry> {
  claim result.sum(entry => entry.amount) == credits.sum(credit => earned_by_end_of(month, credit))
  claim every item: Item {
    total_under(item, result) == credits.sum(credit => earned_under(item, month, credit))
  }

  var entries = List<Entry>()
  for at, credit in credits {
    invariant entries.sum(entry => entry.amount)
      == credits[..at].sum(done => earned_by_end_of(month, done))
    invariant every any_item: Item {
      total_under(any_item, entries)
        == credits[..at].sum(done => earned_under(any_item, month, done))
    }

    if credit.on.year_month() <= month {
      sale = if credit.kind is :bonus(_) { none } else { credit.sale }
      item = Item { sale, kind: credit.kind, is_reversal: false }
      entries.push(Entry { item, on: credit.on, amount: credit.amount })
    }

    if credit.reversal is some(taken) and taken.on.year_month() <= month {
      item = Item { sale: credit.sale, kind: credit.kind, is_reversal: true }
      entries.push(Entry { item, on: taken.on, amount: -taken.amount })
    }
  }

  entries
}

pub fn differences(earned: [Entry], stated: [Entry]) -> List<Difference> {
  claim result.sum(it => it.earned - it.stated)
    == earned.sum(entry => entry.amount) - stated.sum(entry => entry.amount)
  claim every item: Item {
    difference_under(item, result) == total_under(item, earned) - total_under(item, stated)
  }

  var found = Map<Item, Difference>()
  for at, entry in earned {
    invariant found.values().sum(it => it.earned - it.stated)
      == earned[..at].sum(done => done.amount)
    invariant every item, difference in found { difference.item == item }
    invariant every item: Item {
      difference_under(item, found.values()) == total_under(item, earned[..at])
    }

    found.get_or_insert(entry.item, Difference {
      item: entry.item,
      on: entry.on,
    }).earned += entry.amount
  }

  for at, entry in stated {
    invariant found.values().sum(it => it.earned - it.stated)
      == earned.sum(all => all.amount) - stated[..at].sum(done => done.amount)
    invariant every item, difference in found { difference.item == item }
    invariant every item: Item {
      difference_under(item, found.values())
        == total_under(item, earned) - total_under(item, stated[..at])
    }

    found.get_or_insert(entry.item, Difference {
      item: entry.item,
      on: entry.on,
    }).stated += entry.amount
  }

  found.values().filter(it => it.earned != it.stated)
}

test "only the items that differ are listed, and a bonus's parts make one item" {
  day = Date { year: 2026, month: 1, day: 31 }
  bonus = Item { sale: none, kind: :bonus(day.year_month()), is_reversal: false }
  [settled, removed] = [1, 2].map(id => Item {
    sale: SaleId(id),
    kind: :commission(:stay),
    is_reversal: false,
  }) else return

  earned = [(bonus, 400), (settled, 70), (bonus, 500)].map(((item, amount)) => Entry {
    item,
    on: day,
    amount,
  })

  stated = [(settled, 70), (removed, 30), (bonus, 100)].map(((item, amount)) => Entry {
    item,
    on: day,
    amount,
  })

  expect differences(earned, stated).map(it => (it.item, it.amount()))
    == [(bonus, 800), (removed, -30)]
}
