// What a row's facts make of a sale: a new one, one with its gaps filled, or a corrected one.
import ./facts { Facts, is_same_name }
import ./names
import ./sale { Return, Sale, Share }

// A cancellation gets its place in the order as it's saved.
const no_place_yet = 0

// This is none if the facts lack something that every sale has.
pub fn new_sale(facts: Facts) -> Sale? {
  if facts.customer == "" { return none }
  sale = Sale {
    customer: facts.customer,
    kit: try facts.kit,
    shares: try facts.shares,
    sold_on: try facts.sold_on,
  }

  filled(sale, facts)
}

pub fn filled(take sale: Sale, facts: Facts) -> Sale {
  claim keeps_all(old sale, result)

  if sale.account_key() == "" { sale.account = facts.account }
  if sale.customer == "" { sale.customer = facts.customer }
  if sale.phone == "" { sale.phone = facts.phone }
  if sale.place == "" { sale.place = facts.place }
  if sale.installed_on is none { sale.installed_on = facts.installed_on }
  if sale.returned is none and facts.cancelled_on is some(on) {
    sale.returned = Return { on, reason: "", number: no_place_yet }
  }

  if edit sale.returned is some(back) and back.reason == "" { back.reason = facts.reason }
  sale
}

// Everything that the sale had is still there.
spec fn keeps_all(was: Sale, now: Sale) -> Bool {
  now.kit == was.kit
    and now.shares == was.shares
    and now.sold_on == was.sold_on
    and now.visits == was.visits
    and (was.account_key() == "" or now.account == was.account)
    and (was.customer == "" or now.customer == was.customer)
    and (was.phone == "" or now.phone == was.phone)
    and (was.place == "" or now.place == was.place)
    and (was.installed_on is none or now.installed_on == was.installed_on)
    and if was.returned is some(back) {
      now.returned is some(kept)
        and kept.on == back.on
        and kept.number == back.number
        and (back.reason == "" or kept.reason == back.reason)
    }
}

// Where the facts contradict a sale whose gaps have been filled, they win.
pub fn corrected(take sale: Sale, facts: Facts) -> Sale {
  claim result.account == old sale.account and result.visits == old sale.visits
  claim result.returned?.number == (old sale).returned?.number
  claim if (old sale).installed_on is not none { result.installed_on is not none }

  // Its terms change only with its kit.
  claim result.kit == old sale.kit or not is_same_name(result.kit.name, old sale.kit.name)

  if contradicts(facts.customer, sale.customer) { sale.customer = facts.customer }
  if contradicts(facts.place, sale.place) { sale.place = facts.place }
  if facts.phone != "" and not is_same_phone(facts.phone, sale.phone) { sale.phone = facts.phone }
  if facts.kit is some(kit) and not is_same_name(kit.name, sale.kit.name) { sale.kit = kit }
  if facts.sold_on is some(day) { sale.sold_on = day }
  if facts.installed_on is some(day) { sale.installed_on = day }

  // Their order decides who gets an odd shilling, so the sale keeps its own if it can.
  if facts.shares is some(shares) and not are_same(shares, sale.shares) { sale.shares = shares }

  if edit sale.returned is some(back) {
    if facts.cancelled_on is some(day) { back.on = day }
    if contradicts(facts.reason, back.reason) { back.reason = facts.reason }
  }

  sale
}

fn contradicts(cell: Str, known: Str) -> Bool { cell != "" and not is_same_name(cell, known) }

fn is_same_phone(one: Str, other: Str) -> Bool {
  one == other or names.spaceless_key(one) == names.spaceless_key(other)
}

fn are_same(some_shares: [Share], others: [Share]) -> Bool {
  some_shares.size == others.size and others.all(share => some_shares.has(share))
}
