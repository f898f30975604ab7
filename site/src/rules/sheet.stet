// Sales as a spreadsheet has them: a CSV file, with a row for each.
import csv { ColumnFormat }
import ./register { Register }
import ./roster { Roster }
import ./sale { Sale }

// Excel leaves a code as it is. Otherwise it would save 007 as 7, and on some computers a date with
// its month first, and either would be imported as another sale.
pub table Column | heading: Str | format: ColumnFormat {
  account      | "Account"      | :codes
  customer     | "Customer"     | :words
  phone        | "Phone"        | :codes
  place        | "Place"        | :words
  kit          | "Kit"          | :words
  sold_by      | "Sold by"      | :words
  sold_on      | "Sold on"      | :codes
  installed_on | "Installed on" | :codes
  cancelled_on | "Cancelled on" | :codes
  reason       | "Reason"       | :words
}

pub fn cell_for(sale: Sale, column: Column, roster: Roster) -> Text {
  match column {
    :account => sale.account
    :customer => sale.customer
    :phone => sale.phone
    :place => sale.place
    :kit => sale.kit.name
    :sold_by => sellers_cell(sale, roster)
    :sold_on => "{sale.sold_on}"
    :installed_on => sale.installed_on.map(day => "{day}") else ""
    :cancelled_on => sale.returned.map(back => "{back.on}") else ""
    :reason => sale.returned?.reason else ""
  }
}

fn sellers_cell(sale: Sale, roster: Roster) -> Text {
  if sale.shares is [only] { return roster.agent_name(only.agent) }
  sale.shares.map(share => "{roster.agent_name(share.agent)} {share.percent}%").join("; ")
}

pub fn write(register: Register) -> Text {
  var file = csv.Writer.for_people(',', Column.all.map(column => column.format))
  file.write_row(Column.all.map(column => Text(column.heading)))
  for _, sale in register.sales {
    file.write_row(Column.all.map(column => cell_for(sale, column, register.roster)))
  }

  // Without the byte-order mark, Excel garbles a name such as Ngũgĩ.
  "\u{feff}{file.take_text()}"
}
