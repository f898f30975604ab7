// What the latest import did to the sales, which is all that's needed to undo it.
import json { Json }
import time { Date }
import ./sale { Sale, SaleId }

pub data LastImport is Json {
  // Imports are counted, since two can have the same file, day and sales.
  number: Int,
  file: Text,
  on: Date,
  added: Set<SaleId> = Set(),
  // The sales that it updated or corrected, as they were before.
  replaced: Map<SaleId, Sale> = Map(),
}

pub fn LastImport.between(
  before: Map<SaleId, Sale>,
  after: Map<SaleId, Sale>,
  number: Int,
  file: Str,
  on: Date,
) -> LastImport {
  claim if every id, _ in before { after.has(id) } { result.sales_before(after) == before }
  claim (result.number, result.file, result.on) == (number, file, on)
  claim every id: SaleId {
    result.added.has(id) == (after.has(id) and not before.has(id))
      and result.replaced.get(id)
        == if after.has(id) and after.get(id) != before.get(id) { before.get(id) } else { none }
  }

  var found = LastImport { number, file, on }
  for id, sale in after {
    invariant every done: SaleId {
      found.added.has(done) == (after.has(done) and not _rest.has(done) and not before.has(done))
    }

    invariant every done: SaleId {
      found.replaced.get(done)
        == if after.has(done) and not _rest.has(done) and after.get(done) != before.get(done) {
          before.get(done)
        } else {
          none
        }
    }

    match before.get(id) {
      none => _ = found.added.add(id)
      some(was) => if was != sale { found.replaced[id] = was }
    }
  }

  found
}

// The sales as they were, given those that the import left.
pub fn LastImport.sales_before(self, take sales: Map<SaleId, Sale>) -> Map<SaleId, Sale> {
  claim every id: SaleId {
    result.get(id)
      == if @replaced.has(id) {
        @replaced.get(id)
      } else if @added.has(id) {
        none
      } else {
        (old sales).get(id)
      }
  }

  sales.retain((id, _) => not @added.has(id))
  for id, was in @replaced { sales[id] = was }
  sales
}

// Whether it could have left these sales.
pub fn LastImport.fits(self, sales: Map<SaleId, Sale>) -> Bool {
  @added.all(id => sales.has(id)) and @replaced.all((id, _) => sales.has(id) and not @added.has(id))
}
