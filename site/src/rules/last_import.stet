// What the latest import did to the sales, which is all that's needed to undo it.
import json { Json }
import time { Date }
import ./sale { Sale, SaleId }

pub data LastImport is Json {
  // Imports are counted, since two can have the same file, day and sales.
  number: Int,
  file: Text,
  on: Date,
  added: Set<SaleId> = Set(),
  // The sales that it updated or corrected, as they were before.
  replaced: Map<SaleId, Sale> = Map(),
}

pub fn LastImport.between(
  before: Map<SaleId, Sale>,
  after: Map<SaleId, Sale>,
  number: Int,
  file: Str,
  on: Date,
) -> LastImport {
  var found = LastImport { number, file, on }
  for id, sale in after {
    match before.get(id) {
      none => _ = found.added.add(id)
      some(was) => if was != sale { found.replaced[id] = was }
    }
  }

  found
}

// The sales as they were, given those that the import left.
pub fn LastImport.sales_before(self, take sales: Map<SaleId, Sale>) -> Map<SaleId, Sale> {
  sales.retain((id, _) => not @added.has(id))
  for id, was in @replaced { sales[id] = was }
  sales
}

// Whether it could have left these sales.
pub fn LastImport.fits(self, sales: Map<SaleId, Sale>) -> Bool {
  @added.all(id => sales.has(id)) and @replaced.all((id, _) => sales.has(id) and not @added.has(id))
}
