// One month's pay: what each agent gets, and how it's made up.
import avatar { Avatar }
import fields
import time { YearMonth }
import extra/data_table { column }
import ../forms/pay_form { PayActions }
import ../layout { Layout }
import ../office
import ../parts/basics { Amount, Missing }
import ../parts/month_state { MonthBadge, state_of }
import ../rules/dates { day_text, month_text }
import ../rules/money { ksh }
import ../rules/payroll { Payroll }
import ../rules/statement { Statement }

view Pay(edit month: YearMonth? = none) at "/pay" in Layout {
  live shown = @month
    else office.drafts.first()?.month
    else office.months.last()
    else office.today.year_month()

  if office.payroll_for(@shown) is some(payroll) {
    <title>"Pay for {month_text(@shown)} · Commission Book"</title>
    <header>
      <hgroup>
        <h1>"Pay for {month_text(@shown)} " <MonthBadge month={@shown}/></h1>
        <p>{note_for(@shown)}</p>
      </hgroup>
      <div class="row screen-only">
        <select aria-label="Month" value={@shown} on.change={@month = value}>
          for choice in office.months.reversed() key "{choice}" {
            <option value="{choice}">{month_text(choice)}</option>
          }
        </select>
        <PayActions payroll={payroll} on.paid={@month = payroll.month}/>
      </div>
    </header>
    <Totals payroll={payroll}/>
    <Payees payroll={payroll}/>
  } else {
    <Missing what="month"/>
  }
}

fn note_for(month: YearMonth) -> Text {
  if office.pay_run_for(month) is some(run) {
    reference = if run.reference == "" { "" } else { " ({run.reference})" }
    return "Paid on {day_text(run.paid_on)}{reference}. These statements will never change."
  }

  if state_of(month) == :running {
    return "The figures so far. It can be paid once the month is over."
  }

  "These statements are drafts, and follow the records until they're paid."
}

view Totals(payroll: Payroll) {
  <dl class="stats">
    <div><dt>"Earned"</dt><dd>{ksh(payroll.earned())}</dd></div>
    <div><dt>"Reversals"</dt><dd>{ksh(payroll.total_of(:reversals))}</dd></div>
    <div><dt>"Corrections"</dt><dd>{ksh(payroll.total_of(:corrections))}</dd></div>
    if payroll.shortfalls() != 0 {
      <div>
        <dt>
          if payroll.shortfalls() > 0 { "Shortfalls carried on" } else { "Shortfalls made up" }
        </dt>
        <dd>{ksh(payroll.shortfalls())}</dd>
      </div>
    }
    <div>
      <dt>
        if office.book.is_paid(payroll.month) { "Paid out" } else { "To pay" }
      </dt>
      <dd>{ksh(payroll.total())}</dd>
    </div>
  </dl>
}

data Row {
  agent: Int,
  name: Text,
  commission: Int,
  leading: Int,
  bonus: Int,
  reversals: Int,
  corrections: Int,
  brought: Int,
  payout: Int,
  carried: Int,
}

Row is fields.Fields

fn row_of(statement: Statement) -> Row {
  Row {
    agent: Int(statement.payee.agent),
    name: statement.payee.name,
    commission: statement.total_of(:commission),
    leading: statement.total_of(:leading),
    bonus: statement.total_of(:bonus),
    reversals: statement.total_of(:reversals),
    corrections: statement.total_of(:corrections),
    brought: statement.brought_forward,
    payout: statement.payout(),
    carried: statement.carried_forward(),
  }
}

table figure_in(field: Str, row: Row) -> Int {
  "commission"  | _ => row.commission
  "leading"     | _ => row.leading
  "bonus"       | _ => row.bonus
  "reversals"   | _ => row.reversals
  "corrections" | _ => row.corrections
  _             | _ => row.brought
}

view Payees(payroll: Payroll) {
  live rows = payroll.statements.map(row_of)
  live columns = [
    column("name", "Statement"),
    column("commission", "Commission"),
    column("leading", "As leader"),
    column("bonus", "Bonus"),
    column("reversals", "Reversals"),
    column("corrections", "Corrections"),
    column("brought", "Brought forward"),
    column("payout", "Pay, KSh", cell_class: "card-top"),
  ]

  live table = data_table.table(@rows, row => "{row.agent}", @columns, default_sort: "name")

  <data_table.Table
    table={@table}
    label="Statements"
    class="in-pane"
    empty="Nobody has anything on a statement for this month."
  >
    view cell(row, field) {
      match field {
        "name" => <a class="row-link person" href="/pay/{payroll.month}/{row.agent}">
          <Avatar name={row.name} aria-hidden="true"/><span>{row.name}</span>
        </a>
        "payout" => {
          <strong><Amount of={row.payout}/></strong>
          if row.carried < 0 { <small>"{ksh(row.carried)} carried on"</small> }
        }
        else => <Amount of={figure_in(field, row)}/>
      }
    }
  </data_table.Table>
  if @table.page_count > 1 { <data_table.Footer table={@table}/> }
}
