// Sales as a spreadsheet has them: a CSV file, with a row for each.
import csv { ColumnFormat }
import unicode
import ./register { Register }
import ./roster { Roster }
import ./sale { Sale }

// Excel leaves a code as it is. Otherwise it would save 007 as 7, and on some computers a date with
// its month first, and either would be imported as another sale.
pub table Column | heading: Str   | format: ColumnFormat {
  account        | "Account"      | :codes
  customer       | "Customer"     | :words
  phone          | "Phone"        | :codes
  place          | "Place"        | :words
  kit            | "Kit"          | :words
  sold_by        | "Sold by"      | :words
  sold_on        | "Sold on"      | :codes
  installed_on   | "Installed on" | :codes
  cancelled_on   | "Cancelled on" | :codes
  reason         | "Reason"       | :words
}

pub fn cell_for(sale: Sale, column: Column, roster: Roster) -> Text {
  match column {
    :account => sale.account
    :customer => sale.customer
    :phone => sale.phone
    :place => sale.place
    :kit => sale.kit.name
    :sold_by => sellers_cell(sale, roster)
    :sold_on => "{sale.sold_on}"
    :installed_on => sale.installed_on.map(day => "{day}") else ""
    :cancelled_on => sale.returned.map(back => "{back.on}") else ""
    :reason => sale.returned?.reason else ""
  }
}

fn sellers_cell(sale: Sale, roster: Roster) -> Text {
  if sale.shares is [only] { return roster.agent_name(only.agent) }
  sale.shares.map(share => "{roster.agent_name(share.agent)} {share.percent}%").join("; ")
}

pub fn write(register: Register) -> Text {
  var file = csv.Writer.for_people(',', Column.all.map(column => column.format))
  file.write_row(Column.all.map(column => Text(column.heading)))
  for _, sale in register.sales {
    file.write_row(Column.all.map(column => cell_for(sale, column, register.roster)))
  }

  // Without the byte-order mark, Excel garbles a name such as Ngũgĩ.
  "\u{feff}{file.take_text()}"
}

// `number` is the one that a spreadsheet shows. `cells` has only those that aren't blank.
pub data Row { number: Int, cells: Map<Column, Text>, has_extra_cells: Bool = false }

pub fn Row.cell(self, column: Column) -> Text { @cells.get(column) else "" }

// `ignored` names the columns that aren't the book's.
pub data Sheet { rows: List<Row>, ignored: List<Text> }

// Why a file or one of its rows can't be imported, in a sentence for the office.
pub data Problem { sentence: Text }

pub fn read(text: Str) -> Sheet fails Problem {
  lines = filled_lines(text)
  (_, headings) = lines.first() else fail Problem { sentence: "That file is empty." }
  columns = columns_under(headings)
  var ignored = List<Text>()
  for at, heading in headings {
    if columns[at] is not none { continue }
    if heading != "" {
      ignored.push(heading)
    } else if lines.any(((_, cells)) => cells.get(at) is some(cell) and cell != "") {
      ignored.push("column {at + 1} (no heading)")
    }
  }

  Sheet { rows: lines[1..].map(((number, cells)) => row_of(number, cells, columns)), ignored }
}

// The rows that aren't empty, each with its number.
fn filled_lines(text: Str) -> List<(Int, List<Text>)> fails Problem {
  // On some computers Excel puts semicolons between cells. Only the headings can tell, since
  // sellers have semicolons between them too.
  separator = csv.guess_separator(unicode.trim(text).cut('\n').0)
  repaired = csv.repair(text, separator)
  var reader = csv.reader(repaired, separator), lines = List<(Int, List<Text>)>()
  loop {
    has_row = reader.next() catch error {
      fail Problem {
        sentence: "That file can't be read as CSV: on line {error.line}, {error.kind.message()}.",
      }
    }

    if not has_row { return lines }
    cells = reader.row.map(cell => Text(unicode.trim(csv.unescape_formula(cell))))
    if cells.any(cell => cell != "") { lines.push((reader.row_number, cells)) }
  }
}

fn columns_under(headings: [Text]) -> List<Column?> fails Problem {
  columns = headings.map(
    heading => Column.all.first_where(column => unicode.equals_no_case(column.heading, heading))
  )

  if not columns.has(Column.account) {
    fail Problem { sentence: "That file has no Account heading in its first row." }
  }

  if Column.all.first_where(column => columns.count(it => it == column) > 1) is some(repeated) {
    fail Problem { sentence: "That file has the heading {repeated.heading} more than once." }
  }

  columns
}

fn row_of(number: Int, cells: [Text], columns: [Column?]) -> Row {
  var row = Row { number, cells: Map() }
  for at, cell in cells {
    if cell == "" { continue }
    if at >= columns.size {
      row.has_extra_cells = true
    } else if columns[at] is some(column) {
      row.cells[column] = cell
    }
  }

  row
}
