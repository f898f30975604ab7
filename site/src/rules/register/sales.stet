// Each change that the office can make to one sale.
part of register

// What the office types in about a sale, before it has been checked.
pub data SaleDetails {
  account: Text = "",
  customer: Text,
  phone: Text = "",
  place: Text = "",
  kit: Kit,
  shares: List<Share>,
  sold_on: Day,
  installed_on: Day?,
}

// Adds a sale, or with an id corrects one, which keeps its return and its visits.
pub fn Register.save_sale(edit self, id: SaleId?, details: SaleDetails, today: Date) -> SaleId {
  if details.customer.is_blank() { fail Refusal.no_customer }
  if details.shares.is_empty() { fail Refusal.no_sellers }
  if details.shares.sum(share => share.percent) != 100 { fail Refusal.bad_shares }

  // allow(slow-guard): A sale has only a few sellers.
  var sale = Sale {
    account: account_number.tidied(details.account),
    customer: unicode.trim(details.customer),
    phone: details.phone.trim(),
    place: unicode.trim(details.place),
    kit: details.kit,
    shares: details.shares,
    sold_on: details.sold_on,
    installed_on: details.installed_on,
  }

  if id is some(known) {
    earlier = @sale(known)
    (sale.returned, sale.visits) = (earlier.returned, earlier.visits)
  }

  saved = id else SaleId(@sales.size + @removed.size + 1)
  @put(saved, sale, today)
  saved
}

pub fn Register.remove_sale(edit self, id: SaleId) {
  sale = @sale(id)
  @removed[id] = sale.customer
  if sale.account != "" { @removed_accounts[id] = sale.account }
  @sales.retain((other, _) => other != id)
  @last_import = none
}

pub fn Register.install(edit self, id: SaleId, on: Day, today: Date) {
  sale = @sale(id)
  if sale.returned is not none { fail Refusal.already_returned }
  if sale.installed_on is not none { fail Refusal.already_installed }
  @put(id, Sale { ..sale, installed_on: on }, today)
}

// Records that the customer cancelled, before or after the kit was installed.
pub fn Register.record_return(edit self, id: SaleId, on: Day, reason: Str, today: Date) {
  sale = @sale(id)
  if sale.returned is not none { fail Refusal.already_returned }
  returned = Return { on, reason: unicode.trim(reason), number: @latest_return() + 1 }
  @put(id, Sale { ..sale, returned }, today)
}

fn Register.latest_return(self) -> Int {
  @sales.map((_, sale) => sale.returned?.number else 0).max() else 0
}

pub fn Register.forget_return(edit self, id: SaleId) {
  edit sale = @sales.get(id) else fail Refusal.gone
  if sale.returned is none { return }
  sale.returned = none
  @last_import = none
}

pub fn Register.record_visit(edit self, id: SaleId, visit: Visit, today: Date) {
  edit sale = @sales.get(id) else fail Refusal.gone
  if visit.on > today { fail Refusal.in_future }
  if visit.on < (sale.installed_on else fail Refusal.visited_too_early) {
    fail Refusal.visited_too_early
  }

  sale.visits.push(visit)
  sale.visits.sort_by(each => each.on)
  @last_import = none
}

// Removes one of the visits that the office was shown. Two can be alike, so it goes by position,
// and is refused if the list has changed since.
pub fn Register.forget_visit(edit self, id: SaleId, shown: [Visit], at: Size) {
  require at < shown.size
  claim succeeds == (old @sales.get(id)?.visits == shown)
  claim if fails { identical(self, old self) }
  claim if succeeds { @sales[id].visits == shown[..at] + shown[at + 1..] }

  edit sale = @sales.get(id) else fail Refusal.gone
  if sale.visits != shown { fail Refusal.book_changed }
  _ = sale.visits.remove(at)
  @last_import = none
}

fn Register.sale(self, id: SaleId) -> Sale { @sales.get(id) else fail Refusal.gone }

fn Register.put(edit self, id: SaleId, take sale: Sale, today: Date) {
  // Statements are only drawn up for the roster's agents, so a seller has to be one of them.
  claim if succeeds {
    every share in @sales[id].shares { @roster.agents.has(share.agent) }
  }

  @check_on(sale, today)
  key = sale.account_key()
  if key != "" and @sales.get(id)?.account != sale.account {
    if @sales.any((other, known) => other != id and known.account_key() == key) {
      fail Refusal.account_taken
    }

    @removed_accounts.retain((_, account) => key_of(account) != key)
  }

  if @sales.get(id) != sale { @last_import = none }
  @sales[id] = sale
}
