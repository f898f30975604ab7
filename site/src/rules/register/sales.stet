// Each change that the office can make to one sale.
part of register

// What the office types in about a sale, before it has been checked.
pub data SaleDetails {
  account: Text = "",
  customer: Text,
  phone: Text = "",
  place: Text = "",
  kit: Kit,
  shares: List<Share>,
  sold_on: Day,
  installed_on: Day?,
}

// Adds a sale, or with an id corrects one, which keeps its return and its visits.
pub fn Register.save_sale(edit self, id: SaleId?, details: SaleDetails, today: Date) -> SaleId {
  if details.customer.is_blank() { fail Refusal.no_customer }
  if details.shares.is_empty() { fail Refusal.no_sellers }
  if details.shares.sum(share => share.percent) != 100 { fail Refusal.bad_shares }

  // allow(slow-guard): A sale has only a few sellers.
  var sale = Sale {
    account: account_number.tidied(details.account),
    customer: unicode.trim(details.customer),
    phone: details.phone.trim(),
    place: unicode.trim(details.place),
    kit: details.kit,
    shares: details.shares,
    sold_on: details.sold_on,
    installed_on: details.installed_on,
  }

  if id is some(known) {
    earlier = @sale(known)
    (sale.returned, sale.visits) = (earlier.returned, earlier.visits)
  }

  saved = id else next_id(@sales, @removed)
  given = @new_account_key(saved, sale)
  @check_and_set(saved, sale, today)
  if given is some(key) { @free_removed_account(key) }
  saved
}

pub fn Register.remove_sale(edit self, id: SaleId) {
  sale = @sale(id)
  @remember_removed(id, sale.customer, sale.account)
  @set_sale(id, none)
}

pub fn Register.install(edit self, id: SaleId, on: Day, today: Date) {
  sale = @sale(id)
  if sale.returned is not none { fail Refusal.already_returned }
  if sale.installed_on is not none { fail Refusal.already_installed }
  @check_and_set(id, Sale { ..sale, installed_on: on }, today)
}

// Records that the customer cancelled, before or after the kit was installed.
pub fn Register.record_return(edit self, id: SaleId, on: Day, reason: Str, today: Date) {
  sale = @sale(id)
  if sale.returned is not none { fail Refusal.already_returned }
  returned = Return { on, reason: unicode.trim(reason), number: @latest_return() + 1 }
  @check_and_set(id, Sale { ..sale, returned }, today)
}

fn Register.latest_return(self) -> Int {
  @sales.map((_, sale) => sale.returned?.number else 0).max() else 0
}

pub fn Register.forget_return(edit self, id: SaleId) {
  @set_sale(id, Sale { ..@sale(id), returned: none })
}

pub fn Register.record_visit(edit self, id: SaleId, visit: Visit, today: Date) {
  var sale = @sale(id)
  if visit.on > today { fail Refusal.in_future }
  if visit.on < (sale.installed_on else fail Refusal.visited_too_early) {
    fail Refusal.visited_too_early
  }

  sale.visits.push(visit)
  sale.visits.sort_by(each => each.on)
  @set_sale(id, sale)
}

// Removes one of the visits that the office was shown. Two can be alike, so it goes by position,
// and is refused if the list has changed since.
pub fn Register.forget_visit(edit self, id: SaleId, shown: [Visit], at: Size) {
  require at < shown.size
  claim succeeds == (old @sales.get(id)?.visits == shown)
  claim if fails { identical(self, old self) }
  claim if succeeds { @sales[id].visits == shown[..at] + shown[at + 1..] }

  var sale = @sale(id)
  if sale.visits != shown { fail Refusal.book_changed }
  _ = sale.visits.remove(at)
  @set_sale(id, sale)
}

fn Register.sale(self, id: SaleId) -> Sale { @sales.get(id) else fail Refusal.gone }

// The key of the account that saving this would give the sale, unless it has that one already.
fn Register.new_account_key(self, id: SaleId, sale: Sale) -> Text? {
  if @sales.get(id)?.account == sale.account { return none }
  key = sale.account_key()
  if key == "" { none } else { key }
}

// Sets a sale whose sellers or dates may be new.
fn Register.check_and_set(edit self, id: SaleId, take sale: Sale, today: Date) {
  // Statements are only drawn up for the roster's agents, so a seller has to be one of them.
  claim if succeeds {
    every share in @sales[id].shares { @roster.agents.has(share.agent) }
  }

  @check_on(sale, today)
  @set_sale(id, sale)
}

// Every change to one sale ends here, where none removes it. An import can't be undone after that,
// since the undo could lose the change.
fn Register.set_sale(edit self, id: SaleId, take sale: Sale?) {
  if @sales.get(id) == sale { return }
  match take sale {
    some(changed) => {
      if @new_account_key(id, changed) is some(key)
          and @sales.any((other, known) => other != id and known.account_key() == key) {
        fail Refusal.account_taken
      }

      @sales[id] = changed
    }
    none => @sales.retain((other, _) => other != id)
  }

  @last_import = none
}
