// Everything that the office has recorded. It holds facts and no earnings, so any of it can be
// corrected later. A change that's refused leaves it as it was.
import json { Json }
import time { Date, YearMonth }
import unicode
import ./account_number { key_of }
import ./bonus { Tier }
import ./dates { Day }
import ./history { History }
import ./last_import { LastImport }
import ./names
import ./refusal { Refusal }
import ./roster { Roster }
import ./sale { Kit, Return, Sale, SaleId, Share, Visit }

// Each return's number is one more than the last, so no office gets near this.
const max_return_number = 1_000_000_000

// Nor does one make this many imports.
const max_import_count = 1_000_000_000

pub type Register {
  pub roster: Roster = Roster(),
  pub kits: List<Kit> = [],
  // Each table of tiers starts on the first day of a month.
  pub tiers: History<List<Tier>> = History {},
  // These stay in the order that they were recorded.
  pub readonly sales: Map<SaleId, Sale> = Map(),
  // Paid statements refer to sales by number, so a removed sale keeps its number and its customer.
  pub removed: Map<SaleId, Text> = Map(),
  // It keeps its account too, so that an import doesn't bring it back, until a sale is given that.
  pub removed_accounts: Map<SaleId, Text> = Map(),
  // This can be undone, so it's forgotten as soon as any sale changes.
  pub readonly last_import: LastImport? = none,
  import_count: Int = 0,
}
  // No method gives two sales one account, including any that's added later.
  claim every method {
    if share_no_account(old @sales) { share_no_account(@sales) }
  }
  // An undo never loses a later change. An offer that outlasts a method is the one that was there,
  // and every sale is still as its import left it.
  claim every method except [save_together] {
    if @last_import is not none { @last_import == old @last_import and @sales == old @sales }
  }
  // And it lasts for as long as they are.
  claim every method except [undo_import] {
    if @sales == old @sales { @last_import == old @last_import }
  }

pub Register is Json

pub fn Register.new() -> Register { Register {} }

pub spec fn share_no_account(sales: Map<SaleId, Sale>) -> Bool {
  every id, sale in sales {
    every other, known in sales {
      id == other or key_of(sale.account) == "" or key_of(sale.account) != key_of(known.account)
    }
  }
}

// What the office types in about a sale, before it has been checked.
pub data SaleDetails {
  account: Text = "",
  customer: Text,
  phone: Text = "",
  place: Text = "",
  kit: Kit,
  shares: List<Share>,
  sold_on: Day,
  installed_on: Day?,
}

pub fn Register.tiers_in(self, month: YearMonth) -> List<Tier> {
  spec first = month.first_day()
  claim if every from, _ in @tiers.changes { from > first } { result.is_empty() }

  // The latest table that had started by the month's first day holds for all of it.
  claim every from, tiers in @tiers.changes {
    if from <= first and every other, _ in @tiers.changes { other <= from or other > first } {
      result == tiers
    }
  }

  @tiers.on(month.first_day()) else []
}

// Adds a kit, or replaces the one that's called `replaced`.
pub fn Register.save_kit(edit self, replaced: Text?, take kit: Kit) {
  others = @kits.map(other => other.name).filter(name => name != replaced)
  kit.name = names.checked(kit.name, others)
  match @kits.find_where(other => other.name == replaced) {
    some(at) => @kits[at] = kit
    none => @kits.push(kit)
  }
}

pub fn Register.remove_kit(edit self, name: Str) { @kits.retain(kit => kit.name != name) }

// Adds a sale, or with an id corrects one, which keeps its return and its visits.
pub fn Register.save_sale(edit self, id: SaleId?, details: SaleDetails, today: Date) -> SaleId {
  if details.customer.is_blank() { fail Refusal.no_customer }
  if details.shares.is_empty() { fail Refusal.no_sellers }
  if details.shares.sum(share => share.percent) != 100 { fail Refusal.bad_shares }

  // allow(slow-guard): A sale has only a few sellers.
  var sale = Sale {
    account: account_number.tidied(details.account),
    customer: unicode.trim(details.customer),
    phone: details.phone.trim(),
    place: unicode.trim(details.place),
    kit: details.kit,
    shares: details.shares,
    sold_on: details.sold_on,
    installed_on: details.installed_on,
  }

  if id is some(known) {
    earlier = @sale(known)
    (sale.returned, sale.visits) = (earlier.returned, earlier.visits)
  }

  saved = id else SaleId(@sales.size + @removed.size + 1)
  @put(saved, sale, today)
  saved
}

// Saves an import's sales, of which those with no id are new. Its new cancellations come after the
// book's, by date and then as they're listed. Saving them one by one would search the whole book
// for each. If that changes anything, it becomes the import that can be undone.
pub fn Register.save_together(edit self, file: Str, saves: [(SaleId?, Sale)], today: Date) {
  claim if fails { identical(self, old self) } else { share_no_account(@sales) }

  // Undoing it would leave every sale as it was.
  claim if @sales != old @sales {
    @last_import is some(last)
      and (last.file, last.on) == (file, today)
      and last.sales_before(@sales) == old @sales
  }

  // No sale is lost.
  claim every id, _ in old @sales { @sales.has(id) }

  // As for a form, every seller that it saves is in the roster.
  claim every id, sale in @sales {
    (old @sales).get(id)?.shares == sale.shares
      or every share in sale.shares { @roster.agents.has(share.agent) }
  }

  var sales = copy @sales, cancelled = List<(Day, SaleId)>()
  for (known, sale) in saves {
    @check_on(sale, today)
    id = known else SaleId(sales.size + @removed.size + 1)
    if sale.returned is some(back) and @sales.get(id)?.returned is none {
      cancelled.push((back.on, id))
    }

    sales[id] = sale
  }

  latest = @latest_return()
  for at, (_, id) in cancelled.sorted_by(it => it.0) {
    if edit sales[id].returned is some(back) { back.number = latest + 1 + at }
  }

  if not have_own_accounts(sales) { fail Refusal.account_taken }
  if sales == @sales { return }
  @import_count += 1
  @last_import = LastImport.between(@sales, sales, @import_count, file, today)
  @sales = sales
}

// `shown` is the import that the office was asked about, and has to still be on offer.
pub fn Register.undo_import(edit self, shown: LastImport) {
  spec earlier = shown.sales_before(old @sales)
  claim succeeds == (old @last_import == shown and share_no_account(earlier))
  claim if fails { identical(self, old self) } else { @sales == earlier and @last_import is none }

  // It leaves the agents, teams, kits and tiers, and has no account skipped.
  claim identical(self, Register {
    ..old self,
    sales: @sales,
    removed: @removed,
    last_import: @last_import,
  })

  // Every sale that a paid statement could name is still known.
  claim every id, _ in old @sales { @sales.has(id) or @removed.has(id) }

  if @last_import is none { fail Refusal.import_ended }
  if @last_import != shown { fail Refusal.import_replaced }
  sales = shown.sales_before(@sales)
  if not have_own_accounts(sales) { fail Refusal.account_taken }

  // A statement that's been paid since, or a question that's open in another tab, may name one of
  // these, so it keeps its number. Its account is left free.
  for id in shown.added { @removed[id] = @sales[id].customer }
  @sales = sales
  @last_import = none
}

pub fn Register.remove_sale(edit self, id: SaleId) {
  sale = @sale(id)
  @removed[id] = sale.customer
  if sale.account != "" { @removed_accounts[id] = sale.account }
  @sales.retain((other, _) => other != id)
  @last_import = none
}

pub fn Register.install(edit self, id: SaleId, on: Day, today: Date) {
  sale = @sale(id)
  if sale.returned is not none { fail Refusal.already_returned }
  if sale.installed_on is not none { fail Refusal.already_installed }
  @put(id, Sale { ..sale, installed_on: on }, today)
}

// Records that the customer cancelled, before or after the kit was installed.
pub fn Register.record_return(edit self, id: SaleId, on: Day, reason: Str, today: Date) {
  sale = @sale(id)
  if sale.returned is not none { fail Refusal.already_returned }
  returned = Return { on, reason: unicode.trim(reason), number: @latest_return() + 1 }
  @put(id, Sale { ..sale, returned }, today)
}

fn Register.latest_return(self) -> Int {
  @sales.map((_, sale) => sale.returned?.number else 0).max() else 0
}

pub fn Register.forget_return(edit self, id: SaleId) {
  edit sale = @sales.get(id) else fail Refusal.gone
  if sale.returned is none { return }
  sale.returned = none
  @last_import = none
}

pub fn Register.record_visit(edit self, id: SaleId, visit: Visit, today: Date) {
  edit sale = @sales.get(id) else fail Refusal.gone
  if visit.on > today { fail Refusal.in_future }
  if visit.on < (sale.installed_on else fail Refusal.visited_too_early) {
    fail Refusal.visited_too_early
  }

  sale.visits.push(visit)
  sale.visits.sort_by(each => each.on)
  @last_import = none
}

// Removes one of the visits that the office was shown. Two can be alike, so it goes by position,
// and is refused if the list has changed since.
pub fn Register.forget_visit(edit self, id: SaleId, shown: [Visit], at: Size) {
  require at < shown.size
  claim succeeds == (old @sales.get(id)?.visits == shown)
  claim if fails { identical(self, old self) }
  claim if succeeds { @sales[id].visits == shown[..at] + shown[at + 1..] }

  edit sale = @sales.get(id) else fail Refusal.gone
  if sale.visits != shown { fail Refusal.book_changed }
  _ = sale.visits.remove(at)
  @last_import = none
}

fn Register.sale(self, id: SaleId) -> Sale { @sales.get(id) else fail Refusal.gone }

fn Register.put(edit self, id: SaleId, take sale: Sale, today: Date) {
  // Statements are only drawn up for the roster's agents, so a seller has to be one of them.
  claim if succeeds {
    every share in @sales[id].shares { @roster.agents.has(share.agent) }
  }

  @check_on(sale, today)
  key = sale.account_key()
  if key != "" and @sales.get(id)?.account != sale.account {
    if @sales.any((other, known) => other != id and known.account_key() == key) {
      fail Refusal.account_taken
    }

    @removed_accounts.retain((_, account) => key_of(account) != key)
  }

  if @sales.get(id) != sale { @last_import = none }
  @sales[id] = sale
}

// Refuses a sale whose sellers or dates couldn't be saved today.
pub fn Register.check_on(self, sale: Sale, today: Date) {
  @check_sale(sale)
  latest = sale.returned?.on else sale.installed_on else sale.sold_on
  if latest > today { fail Refusal.in_future }
}

fn Register.check_sale(self, sale: Sale) {
  sellers = Set.of(sale.shares.map(share => share.agent))
  if sellers.size != sale.shares.size { fail Refusal.bad_shares }
  if not sale.shares.all(share => @roster.agents.has(share.agent)) { fail Refusal.gone }
  start = sale.installed_on else sale.sold_on
  if start < sale.sold_on { fail Refusal.installed_before_sale }
  if sale.returned is some(back) and back.on < start { fail Refusal.returned_too_early }
}

fn have_own_accounts(sales: Map<SaleId, Sale>) -> Bool {
  claim result == share_no_account(sales)

  var owners = Map<Text, SaleId>()
  for id, sale in sales {
    invariant every done, known in sales {
      _rest.has(done) or key_of(known.account) == "" or owners.get(key_of(known.account)) == done
    }

    invariant every account, owner in owners {
      not _rest.has(owner) and sales.get(owner) is some(known) and key_of(known.account) == account
    }

    key = sale.account_key()
    if key == "" { continue }
    if owners.has(key) { return false }
    owners[key] = id
  }

  true
}

// Whether a register that was read from a file could have been made by the methods here.
pub fn Register.is_sound(self) -> Bool {
  claim if result { share_no_account(@sales) }
  claim if result {
    every _, sale in @sales {
      every share in sale.shares { @roster.agents.has(share.agent) }
    }
  }

  if not @has_sound_records() or not 0 <= @import_count <= max_import_count { return false }
  last = @last_import else return true
  if last.number != @import_count or not last.fits(@sales) { return false }

  // An undo mustn't leave a book that can't be opened.
  var undone = copy self
  undone.undo_import(last) catch _ { return false }
  undone.has_sound_records()
}

fn Register.has_sound_records(self) -> Bool {
  claim if result { share_no_account(@sales) }
  claim if result {
    every _, sale in @sales {
      every share in sale.shares { @roster.agents.has(share.agent) }
    }
  }

  recorded = @sales.size + @removed.size
  if @removed.any((id, _) => Int(id) > recorded) { return false }
  for id, sale in @sales {
    if Int(id) > recorded or @removed.has(id) { return false }
    if sale.returned is some(back) and not 1 <= back.number <= max_return_number { return false }
    if sale.visits != sale.visits.sorted_by(visit => visit.on) { return false }
    @check_sale(sale) catch _ { return false }
  }

  have_own_accounts(@sales) and Set.of(@kits.map(kit => kit.name)).size == @kits.size
}
