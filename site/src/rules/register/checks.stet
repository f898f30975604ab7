// What has to be true of a sale that's saved, and of a register that's read from a file.
part of register

// Each return's number is one more than the last, so no office gets near this.
const max_return_number = 1_000_000_000

// Nor does one make this many imports.
const max_import_count = 1_000_000_000

// Refuses a sale whose sellers or dates couldn't be saved today.
pub fn Register.check_on(self, sale: Sale, today: Date) {
  @check_sale(sale)
  latest = sale.returned?.on else sale.installed_on else sale.sold_on
  if latest > today { fail Refusal.in_future }
}

fn Register.check_sale(self, sale: Sale) {
  sellers = Set.of(sale.shares.map(share => share.agent))
  if sellers.size != sale.shares.size { fail Refusal.bad_shares }
  if not sale.shares.all(share => @roster.agents.has(share.agent)) { fail Refusal.gone }
  start = sale.installed_on else sale.sold_on
  if start < sale.sold_on { fail Refusal.installed_before_sale }
  if sale.returned is some(back) and back.on < start { fail Refusal.returned_too_early }
}

fn have_own_accounts(sales: Map<SaleId, Sale>) -> Bool {
  claim result == share_no_account(sales)

  var owners = Map<Text, SaleId>()
  for id, sale in sales {
    invariant every done, known in sales {
      _rest.has(done) or key_of(known.account) == "" or owners.get(key_of(known.account)) == done
    }

    invariant every account, owner in owners {
      not _rest.has(owner) and sales.get(owner) is some(known) and key_of(known.account) == account
    }

    key = sale.account_key()
    if key == "" { continue }
    if owners.has(key) { return false }
    owners[key] = id
  }

  true
}

// Whether a register that was read from a file could have been made by the methods here.
pub fn Register.is_sound(self) -> Bool {
  claim if result { share_no_account(@sales) }
  claim if result {
    every _, sale in @sales {
      every share in sale.shares { @roster.agents.has(share.agent) }
    }
  }

  if not @has_sound_records() or not 0 <= @import_count <= max_import_count { return false }
  last = @last_import else return true
  if last.number != @import_count or not last.fits(@sales) { return false }

  // An undo mustn't leave a book that can't be opened.
  var undone = copy self
  undone.undo_import(last) catch _ { return false }
  undone.has_sound_records()
}

fn Register.has_sound_records(self) -> Bool {
  claim if result { share_no_account(@sales) }
  claim if result {
    every _, sale in @sales {
      every share in sale.shares { @roster.agents.has(share.agent) }
    }
  }

  next = Int(next_id(@sales, @removed))
  if @removed.any((id, _) => Int(id) >= next) { return false }
  for id, sale in @sales {
    if Int(id) >= next or @removed.has(id) { return false }
    if sale.returned is some(back) and not 1 <= back.number <= max_return_number { return false }
    if sale.visits != sale.visits.sorted_by(visit => visit.on) { return false }
    @check_sale(sale) catch _ { return false }
  }

  have_own_accounts(@sales) and Set.of(@kits.map(kit => kit.name)).size == @kits.size
}
