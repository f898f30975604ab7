// The customers whose stay milestone is still to come, or who are at risk after it, with those
// worth a visit first.
import fields
import extra/data_table { column }
import widgets/tabs
import ../forms/visit_form { VisitForm }
import ../layout { Layout }
import ../office
import ../parts/basics { AdviceBadge, Amount }
import ../rules/dates { day_text }
import ../rules/money { ksh }
import ../rules/roster { Roster }
import ../rules/sale { SaleId }
import ../rules/visits { Advice, Milestone, at_stake_together, fresh_days, soon_days }

data Row {
  id: Int,
  customer: Text,
  place: Text,
  contact: Text,
  sellers: Text,
  advice: Advice,
  reason: Text,
  due: Text,
  days_left: Int,
  to_earn: Int,
  to_lose: Int,
}

Row is fields.Fields

fn row_of(milestone: Milestone, roster: Roster) -> Row {
  sale = milestone.sale
  Row {
    id: Int(milestone.id),
    customer: sale.customer,
    place: sale.place,
    contact: sale.contact(),
    sellers: sale.seller_names(roster),
    advice: milestone.advice,
    reason: milestone.reason(),
    due: "{if milestone.is_past_stay { "Safe from reversal on " } else { "" }}{day_text(milestone.due)}",
    days_left: milestone.days_left,
    to_earn: milestone.to_earn(),
    to_lose: milestone.to_lose(),
  }
}

view Visits() at "/visits" in Layout {
  var shows_all = false

  live worth = office.milestones.filter(it => it.advice.is_worth_visit)

  <title>"Visits · Commission Book"</title>
  <header>
    <hgroup>
      <h1>"Visits"</h1>
      <p>
        "A customer is worth a visit if the last one found them at risk and a return would still be a reversal, or if their milestone is within {soon_days} days and nobody has seen them in {fresh_days}."
      </p>
    </hgroup>
  </header>
  <tabs.Tabs
    id="milestones"
    aria-label="Milestones"
    items={[false, true]}
    selected={@shows_all}
    on.select={@shows_all = value}
  >
    view label(is_all) {
      if is_all {
        "All upcoming ({office.milestones.size})"
      } else {
        "Worth a visit ({@worth.size})"
      }
    }
  </tabs.Tabs>
  <tabs.Panel id="milestones" class="stack">
    <Customers key={@shows_all} milestones={if @shows_all { office.milestones } else { @worth }}/>
  </tabs.Panel>
}

view Customers(milestones: List<Milestone>) {
  var visited: Row? = none

  live rows = milestones.map(it => row_of(it, office.roster))
  live columns = [
    column("customer", "Customer", also_shows: ["contact"]),
    column("place", "Place", filter: true, hidden: true),
    column("sellers", "Sold by", cell_class: "wrap"),
    column("advice", "Why", cell_class: "wrap"),
    column("days_left", "Milestone", cell_class: "wrap"),
    column("to_earn", "To earn"),
    column("to_lose", "Lost if returned"),
    data_table.actions_column("Actions", width: 96),
  ]

  live table = data_table.table(@rows, row => "{row.id}", @columns)

  if not milestones.is_empty() {
    <p class="at-stake">
      <strong>{ksh(at_stake_together(milestones, office.earnings))}</strong>
      " rides on these customers together, for their sellers and leaders."
    </p>
  }
  <data_table.DataTable table={@table} label="Customers" empty="There's nobody to visit just now.">
    view cell(row, field) {
      match field {
        "customer" => {
          <a href="/sales/{row.id}">{row.customer}</a>
          <small>{row.contact}</small>
        }
        "advice" => {
          <AdviceBadge advice={row.advice}/>
          <small>{row.reason}</small>
        }
        "days_left" => {
          "in {row.days_left.with_noun("day", "days")}"
          <small>{row.due}</small>
        }
        "to_earn" => <Amount of={row.to_earn}/>
        "to_lose" => <Amount of={row.to_lose}/>
        "actions" => <button
          class="small"
          aria-label="Log visit to {row.customer}"
          on.click={@visited = row}
        >
          "Log visit"
        </button>
        else => "{@table.cell_text(row, field)}"
      }
    }
  </data_table.DataTable>
  if @visited is some(row) {
    <VisitForm id={SaleId(row.id)} customer={row.customer} on.close={@visited = none}/>
  }
}
