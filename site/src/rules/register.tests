import ./fixtures { amina, brian, details_of, lantern, on, open_register, sale_by, sell, year_end }

// Lets another file's tests change the sales in a way that no method would.
pub fn tamper(edit register: Register, change: fn(edit Map<SaleId, Sale>)) {
  change(edit register.sales)
}

// The register without what it remembers of imports.
pub fn records_of(register: Register) -> Register {
  Register { ..register, last_import: none, import_count: 0 }
}

fn usual() -> SaleDetails { details_of(sale_by([(amina, 100)], on(3, 10))) }

fn refusal_of(details: SaleDetails) -> Refusal? {
  var register = open_register()
  _ = register.save_sale(none, details, on(3, 10)) catch refusal {
    expect register == open_register()
    return refusal
  }

  none
}

test "a sale needs a customer, sellers whose shares add up, and days in order" {
  half = Share { agent: amina, percent: 50 }
  expect refusal_of(usual()) is none
  expect refusal_of(SaleDetails { ..usual(), customer: " " }) == :no_customer
  expect refusal_of(SaleDetails { ..usual(), shares: [] }) == :no_sellers
  expect refusal_of(SaleDetails { ..usual(), shares: [half] }) == :bad_shares
  expect refusal_of(SaleDetails { ..usual(), shares: [half, half] }) == :bad_shares
  expect refusal_of(SaleDetails { ..usual(), installed_on: on(3, 9) }) == :installed_before_sale
  expect refusal_of(SaleDetails { ..usual(), installed_on: on(3, 11) }) == :in_future
}

test "a kit is installed once and comes back once" {
  var register = open_register()
  id = register.save_sale(none, SaleDetails { ..usual(), installed_on: none }, year_end)
  register.install(id, on(3, 12), year_end)
  expect register.install(id, on(3, 13), year_end) fails :already_installed
  expect register.record_return(id, on(3, 11), "", year_end) fails :returned_too_early
  register.record_return(id, on(3, 12), "", year_end)
  expect register.record_return(id, on(3, 13), "", year_end) fails :already_returned
}

test "a corrected sale keeps its return, and can't be moved past it" {
  var register = open_register()
  id = sell(edit register, [(brian, 100)], on(3, 1))
  register.record_return(id, on(3, 15), "Moved away", year_end)
  _ = register.save_sale(id, usual(), year_end)
  expect register.sales[id].returned?.reason == "Moved away"
  later = SaleDetails { ..usual(), installed_on: on(3, 16) }
  expect register.save_sale(id, later, year_end) fails :returned_too_early
}

test "a removed sale's number isn't used again" {
  var register = open_register()
  first = sell(edit register, [(amina, 100)], on(3, 1))
  register.remove_sale(first)
  expect sell(edit register, [(amina, 100)], on(3, 1)) != first
  expect register.install(first, on(3, 1), year_end) fails :gone
}

test "new terms for a kit leave its earlier sales alone" {
  var register = open_register()
  id = sell(edit register, [(amina, 100)], on(3, 1))
  register.save_kit("Lantern", Kit { ..lantern(), at_stay: 1 })
  expect register.kits.map(kit => Int(kit.at_stay)) == [1] and register.sales[id].kit == lantern()
  expect register.save_kit(none, lantern()) fails :name_taken
}

test "a register from a file is unsound if its next sale, return or visit could go wrong" {
  var register = open_register()
  (kept, removed) =
    (sell(edit register, [(amina, 100)], on(3, 1)), sell(edit register, [(amina, 100)], on(3, 1)))
  register.remove_sale(removed)
  for day in [2, 3] {
    register.record_visit(kept, Visit { on: on(3, day), is_at_risk: false, note: "" }, year_end)
  }

  register.record_return(kept, on(3, 5), "", year_end)
  expect register.is_sound()

  match each("next number taken", "last return number", "visits unsorted") {
    "next number taken" => register.removed = Map.of([3], number => (SaleId(number), "Wanjiru"))
    "last return number" => register.sales[kept].returned = Return {
      on: on(3, 5),
      reason: "",
      number: Int.max_value(),
    }
    else => register.sales[kept].visits.reverse()
  }

  expect not register.is_sound()
}

fn numbered(edit register: Register, id: SaleId?, account: Str) -> SaleId {
  register.save_sale(id, SaleDetails { ..usual(), account }, year_end)
}

test "no two sales share an account, even if one is cancelled, but any number can have none" {
  var register = open_register()
  first = numbered(edit register, none, "A-07")
  register.record_return(first, on(3, 11), "", year_end)
  [second, _, _] = ["", " ", "A-7"].map(it => numbered(edit register, none, it)) else panic("three")
  before = copy register
  expect numbered(edit register, each(none, some(second)), "a - 07") fails :account_taken
  expect register == before

  _ = numbered(edit register, first, "a-07")
  expect register.sales.map((_, sale) => sale.account) == ["a-07", "", "", "A-7"]
  expect register.is_sound()
  register.sales[second].account = "A -07"
  expect not register.is_sound()
}

test "a removed sale keeps its account until a sale is given it" {
  var register = open_register()
  for account in ["A-7", "", "A-8"] { register.remove_sale(numbered(edit register, none, account)) }
  expect register.removed_accounts.values() == ["A-7", "A-8"]
  _ = numbered(edit register, none, "a-7")
  expect register.removed_accounts.values() == ["A-8"]
}
