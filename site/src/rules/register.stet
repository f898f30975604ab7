// Everything that the office has recorded. It holds facts and no earnings, so any of it can be
// corrected later. A change that's refused leaves it as it was.
import json { Json }
import time { Date, YearMonth }
import unicode
import ./account_number { key_of }
import ./bonus { Tier }
import ./dates { Day }
import ./history { History }
import ./last_import { LastImport }
import ./names
import ./refusal { Refusal }
import ./roster { Roster }
import ./sale { Kit, Return, Sale, SaleId, Share, Visit }

part register/terms, register/sales, register/removed, register/imports, register/checks

pub type Register {
  pub roster: Roster = Roster(),
  pub kits: List<Kit> = [],
  // Each table of tiers starts on the first day of a month.
  pub tiers: History<List<Tier>> = History {},
  // These stay in the order that they were recorded.
  pub readonly sales: Map<SaleId, Sale> = Map(),
  // The customers of removed sales, and the accounts that they still hold. Saved books have these
  // as two maps, which register/removed.stet looks after.
  pub readonly removed: Map<SaleId, Text> = Map(),
  pub readonly removed_accounts: Map<SaleId, Text> = Map(),
  // This can be undone, so it's forgotten as soon as any sale changes.
  pub readonly last_import: LastImport? = none,
  import_count: Int = 0,
}
  // No method gives two sales one account, including any that's added later.
  claim every method {
    if share_no_account(old @sales) { share_no_account(@sales) }
  }
  // An undo never loses a later change. An offer that outlasts a method is the one that was there,
  // and every sale is still as its import left it.
  claim every method except [save_import] {
    if @last_import is not none { @last_import == old @last_import and @sales == old @sales }
  }
  // And it lasts for as long as they are.
  claim every method except [undo_import] {
    if @sales == old @sales { @last_import == old @last_import }
  }

pub Register is Json

pub fn Register.new() -> Register { Register {} }

pub spec fn share_no_account(sales: Map<SaleId, Sale>) -> Bool {
  every id, sale in sales {
    every other, known in sales {
      id == other or key_of(sale.account) == "" or key_of(sale.account) != key_of(known.account)
    }
  }
}
