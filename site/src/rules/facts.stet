// What one row of a spreadsheet says about a sale.
import time { Date }
import unicode
import ./dates { Day }
import ./refusal { Refusal }
import ./register { Register }
import ./roster { AgentId }
import ./sale { Kit, Sale, Share, equal_percents }
import ./sheet { Column, Problem, Row }

pub type Shares = List<Share> where it.sum(share => share.percent) == 100

// A cell that says nothing is empty here, or none.
pub data Facts {
  account: Text,
  customer: Text,
  phone: Text,
  place: Text,
  kit: Kit?,
  shares: Shares?,
  sold_on: Day?,
  installed_on: Day?,
  cancelled_on: Day?,
  reason: Text,
}

// Knows the register's agents and kits by name, whatever its case.
pub type Reader { register: read Register, agents: Map<Text, AgentId>, kits: Map<Text, Kit> }

pub fn Reader.new(register: Register) -> Reader {
  roster = register.roster
  agents = Map.of(roster.agents.keys(), id => (unicode.name_key(roster.agent_name(id)), id))
  Reader { register, agents, kits: Map.of(register.kits, kit => (unicode.name_key(kit.name), kit)) }
}

// `known` is the sale that the row is about, unless it's new.
pub fn Reader.facts(self, row: Row, known: read Sale?) -> Facts fails Problem {
  if row.has_extra_cells {
    fail Problem { sentence: "It has more cells than there are headings. Is a comma out of place?" }
  }

  Facts {
    account: row.cell(:account),
    customer: row.cell(:customer),
    phone: row.cell(:phone),
    place: row.cell(:place),
    kit: @kit(row.cell(:kit), known),
    shares: @shares(row.cell(:sold_by), known),
    sold_on: day_in(row, :sold_on),
    installed_on: day_in(row, :installed_on),
    cancelled_on: day_in(row, :cancelled_on),
    reason: row.cell(:reason),
  }
}

pub fn is_same_name(one: Str, other: Str) -> Bool {
  one == other or unicode.name_key(one) == unicode.name_key(other)
}

// A sale's own kit means the terms that it was sold on, even if those have changed or been retired.
fn Reader.kit(self, name: Str, known: read Sale?) -> Kit? fails Problem {
  if name == "" { return none }
  if known is some(sale) and is_same_name(sale.kit.name, name) { return sale.kit }
  @kits.get(unicode.name_key(name))
    else fail Problem { sentence: "No kit that's on sale is called “{name}”." }
}

fn Reader.shares(self, cell: Str, known: read Sale?) -> Shares? fails Problem {
  if cell == "" { return none }

  // A name may itself have a semicolon or a percentage, so it's tried whole before it's split.
  if known is some(sale) and cell == sheet.cell_for(sale, :sold_by, @register.roster) {
    return sale.shares
  }

  if @agents.get(unicode.name_key(cell)) is some(agent) { return [Share { agent, percent: 100 }] }

  sellers = cell.split(';').list().map(it => unicode.trim(it)).filter(it => it != "")
  is_equal = not sellers.any(seller => seller.ends_with("%"))
  equal = equal_percents(sellers.size)
  var shares = List<Share>()
  for at, seller in sellers {
    (name, number) = if is_equal { (seller, equal[at]) } else { name_and_share(seller, cell) }
    agent = @agents.get(unicode.name_key(name))
      else fail Problem { sentence: "No agent is called “{name}”." }

    if not 1 <= number <= 100 { fail refused(:bad_shares) }
    shares.push(Share { agent, percent: number })
  }

  Shares.of(shares) else fail refused(:bad_shares)
}

fn name_and_share(seller: Str, cell: Str) -> (Str, Int) fails Problem {
  if seller.strip_suffix("%") is some(rest)
      and unicode.trim(rest).cut_last(' ') is (name, some(digits))
      and digits.parse_digits(10) is some(number) {
    return (unicode.trim(name), number)
  }

  fail Problem {
    sentence: "Sold by can't be read: “{cell}”. Give every seller a whole percentage, or none of them.",
  }
}

pub fn refused(refusal: Refusal) -> Problem { Problem { sentence: refusal.sentence() } }

fn day_in(row: Row, column: Column) -> Day? fails Problem {
  cell = row.cells.get(column) else return none
  parse_day(cell) else fail Problem {
    sentence: "{column.heading} isn't a date: “{cell}”. Write one such as 2027-02-05 or 5/2/2027, day first.",
  }
}

pub fn parse_day(cell: Str) -> Day? {
  if not cell.has('/') { return Day.of(try Date.parse(cell)) }
  [day, month, year] = cell.split('/').list().map(it => it.parse_digits(10)) else return none
  Day.of(try Date.of(try year, try month, try day))
}
