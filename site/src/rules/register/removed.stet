// What's remembered of a removed sale. Paid statements refer to sales by number, so it keeps its
// number and its customer. It keeps its account too, so that an import doesn't bring it back, until
// a sale is given that by hand.
part of register

// The account is empty if the sale has none.
pub data Buyer { customer: Text, account: Text }

// Whose a sale is, or was until it was removed.
pub fn Register.buyer_of(self, id: SaleId) -> Buyer? {
  if @sales.get(id) is some(sale) {
    return Buyer { customer: sale.customer, account: sale.account }
  }

  Buyer { customer: try @removed.get(id), account: @removed_accounts.get(id) else "" }
}

pub fn Register.was_recorded(self, id: SaleId) -> Bool { @sales.has(id) or @removed.has(id) }

// Sales are numbered from 1, and no number is used twice.
fn next_id(sales: Map<SaleId, Sale>, removed: Map<SaleId, Text>) -> SaleId {
  SaleId(sales.size + removed.size + 1)
}

fn Register.remember_removed(edit self, id: SaleId, customer: Str, account: Str) {
  @removed[id] = customer
  if account != "" { @removed_accounts[id] = account }
}

fn Register.free_removed_account(edit self, key: Str) {
  @removed_accounts.retain((_, account) => key_of(account) != key)
}
