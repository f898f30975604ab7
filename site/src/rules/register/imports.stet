// Saving an import, and undoing it.
part of register

// Saves an import's sales, of which those with no id are new. Its new cancellations come after the
// book's, by date and then as they're listed. Saving them one by one would search the whole book
// for each. If that changes anything, it becomes the import that can be undone.
pub fn Register.save_import(edit self, file: Str, saves: [(SaleId?, Sale)], today: Date) {
  claim if fails { identical(self, old self) } else { share_no_account(@sales) }

  // Undoing it would leave every sale as it was.
  claim if @sales != old @sales {
    @last_import is some(last)
      and (last.file, last.on) == (file, today)
      and last.sales_before(@sales) == old @sales
  }

  // No sale is lost.
  claim every id, _ in old @sales { @sales.has(id) }

  // As for a form, every seller that it saves is in the roster.
  claim every id, sale in @sales {
    (old @sales).get(id)?.shares == sale.shares
      or every share in sale.shares { @roster.agents.has(share.agent) }
  }

  var sales = copy @sales, cancelled = List<(Day, SaleId)>()
  for (known, sale) in saves {
    @check_on(sale, today)
    id = known else next_id(sales, @removed)
    if sale.returned is some(back) and @sales.get(id)?.returned is none {
      cancelled.push((back.on, id))
    }

    sales[id] = sale
  }

  latest = @latest_return()
  for at, (_, id) in cancelled.sorted_by(it => it.0) {
    if edit sales[id].returned is some(back) { back.number = latest + 1 + at }
  }

  if not have_own_accounts(sales) { fail Refusal.account_taken }
  if sales == @sales { return }
  @import_count += 1
  @last_import = LastImport.between(@sales, sales, @import_count, file, today)
  @sales = sales
}

// `shown` is the import that the office was asked about, and has to still be on offer.
pub fn Register.undo_import(edit self, shown: LastImport) {
  spec earlier = shown.sales_before(old @sales)
  claim succeeds == (old @last_import == shown and share_no_account(earlier))
  claim if fails { identical(self, old self) } else { @sales == earlier and @last_import is none }

  // It leaves the agents, teams, kits and tiers, and has no account skipped.
  claim identical(self, Register {
    ..old self,
    sales: @sales,
    removed: @removed,
    last_import: @last_import,
  })

  // Every sale that a paid statement could name is still known.
  claim every id, _ in old @sales { @sales.has(id) or @removed.has(id) }

  if @last_import is none { fail Refusal.import_ended }
  if @last_import != shown { fail Refusal.import_replaced }
  sales = shown.sales_before(@sales)
  if not have_own_accounts(sales) { fail Refusal.account_taken }

  // A statement that's been paid since, or a question that's open in another tab, may name one of
  // these, so it keeps its number. Its account is left free.
  for id in shown.added { @remember_removed(id, copy @sales[id].customer, "") }
  @sales = sales
  @last_import = none
}
