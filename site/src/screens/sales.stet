// The list of all sales.
import browser
import fields
import icons { Icon }
import time { Date }
import extra/data_table { DataTable, FilterOption, column }
import ../forms/sale_form { RecordSale }
import ../layout { Layout }
import ../office
import ../parts/basics { Amount, StatusBadge }
import ../parts/undo_import { UndoImport }
import ../rules/dates { day_text }
import ../rules/earnings { Earnings }
import ../rules/portions
import ../rules/register { Register }
import ../rules/sale { Status }
import ../rules/sheet

data Row {
  id: Int,
  customer: Text,
  place: Text,
  account: Text,
  // A search finds the number by this too, without its spaces.
  account_key: Text,
  kit: Text,
  sellers: Text,
  sold_on: Date,
  status: Status,
  earned: Int,
}

Row is fields.Fields

fn rows_of(register: Register, earnings: Earnings, today: Date) -> List<Row> {
  kept = portions.kept_by_sale(register, earnings)
  register.sales
    .map((id, sale) => Row {
      id: Int(id),
      customer: sale.customer,
      place: sale.place,
      account: sale.account,
      account_key: sale.account_key(),
      kit: sale.kit.name,
      sellers: sale.seller_names(register.roster),
      sold_on: sale.sold_on,
      status: sale.status(today),
      earned: kept[id],
    })
    .reversed()
}

fn download() {
  Files.download(File([sheet.write(office.register)], "sales-{office.today}.csv"))
}

view Sales() at "/sales" in Layout {
  live rows = rows_of(office.register, office.earnings, office.today)
  live columns = [
    column("customer", "Customer", also_shows: ["place"]),
    column("account", "Account", also_shows: ["account_key"]),
    column("kit", "Kit", filter: true),
    column("sellers", "Sold by", cell_class: "wrap"),
    column("sold_on", "Sold on"),
    column("status", "Status", options: Status.all.map(it => FilterOption {
      value: it.name,
      label: it.label,
    })),
    column("earned", "Earned, KSh"),
  ]

  live table = data_table.table(@rows, row => "{row.id}", @columns, default_sort: "-sold_on")

  <title>"Sales · Commission Book"</title>
  <header>
    <hgroup>
      <h1>"Sales"</h1>
      <p>"Every kit sold, and what it has earned its sellers and their leaders so far."</p>
    </hgroup>
    <div class="row">
      <button on.click={download()}><Icon name={icons.download}/>"Download"</button>
      <a class="button" href="/sales/import"><Icon name={icons.upload}/>"Import"</a>
      <RecordSale/>
    </div>
  </header>
  if office.register.last_import is some(last) { <UndoImport last={last}/> }
  <DataTable table={@table} label="Sales" empty="No sales have been recorded yet.">
    view cell(row, field) {
      match field {
        "customer" => {
          <a class="row-link" href="/sales/{row.id}">{row.customer}</a>
          <small>{row.place}</small>
        }
        "sold_on" => "{day_text(row.sold_on)}"
        "status" => <StatusBadge status={row.status}/>
        "earned" => <Amount of={row.earned}/>
        else => "{@table.cell_text(row, field)}"
      }
    }
  </DataTable>
}
