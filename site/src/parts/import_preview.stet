// What an import would do to each row's sale, and to everyone's pay.
import fields
import time { Date }
import extra/data_table { column }
import ../rules/dates { day_text, month_text }
import ../rules/facts { parse_day }
import ../rules/importing { Month, Preview }
import ../rules/money { ksh }
import ../rules/plan { Change, Kind, Outcome }
import ../rules/sale { Kit }
import ../rules/sheet { Column }
import ./basics { Amount }

// `ticks` are the numbers of the rows whose corrections are to be made.
pub view ImportPreview(preview: Preview, edit ticks: Set<Int>) {
  live outcomes = preview.outcomes

  <dl class="stats counts">
    for kind in Kind.all {
      <div>
        <dt>{kind.label}</dt><dd>{@outcomes.count(it => it.kind == kind).with_commas()}</dd>
      </div>
    }
  </dl>
  for kind in Kind.all {
    // Pay comes just under the ticks that it follows.
    if kind == :new { <PayChanges months={preview.months}/> }
    <Rows kind={kind} all={@outcomes} ticks={edit @ticks}/>
  }
}

table note_for(kind: Kind) -> Str {
  :problem    => "These rows are left out. The others can still go in."
  :correction => "These rows contradict the book. A correction is made only if you tick it."
  :new        => "These sales are added, on their kit's present terms."
  :updated    => "These sales are given what they lack."
  :skipped    => "These accounts' sales were removed. To bring one back, give a sale its number by hand."
  :unchanged  => "The book already has all that these rows say."
}

// `at` is the outcome's place among those of its kind.
data Row { at: Int, row: Int, account: Text, customer: Text, problem: Text }

Row is fields.Fields

view Rows(kind: Kind, all: List<Outcome>, edit ticks: Set<Int>) {
  live outcomes = all.filter(it => it.kind == kind)
  live rows = List.filled_by(@outcomes.size, at => {
    it = @outcomes[at]
    Row { at, row: it.row, account: it.account, customer: it.customer, problem: it.problem }
  })

  live columns = columns_for(kind)
  live table = data_table.table(@rows, row => "{row.row}", @columns)

  if @outcomes.is_empty() { return }
  <section class="outcomes rows-{kind.name}">
    <header>
      <hgroup><h2>{kind.label}</h2><p>{note_for(kind)}</p></hgroup>
      <div class="row">
        if @outcomes.size > 25 {
          <data_table.Search table={@table} label="Search {kind.label}"/>
        }
        if kind == :correction {
          <button on.click={for it in @table.matching_rows() { _ = @ticks.add(it.row) }}>
            "Tick all"
          </button>
          <button on.click={@ticks = Set()}>"Untick all"</button>
        }
      </div>
    </header>
    <data_table.Table table={@table} label={kind.label}>
      view cell(row, field) {
        outcome = @outcomes.get(row.at) else return
        match field {
          "row" => {
            <span class="narrow-only">"Row "</span>
            "{row.row}"
          }
          "customer" => {
            {row.customer}
            if outcome.sale is some(id) { <small>"Sale {Int(id)}"</small> }
          }
          "details" => <Details outcome={outcome} ticks={edit @ticks}/>
          else => "{@table.cell_text(row, field)}"
        }
      }
    </data_table.Table>
    if @outcomes.size > 25 {
      <data_table.Footer table={@table} label="Pages of {kind.label}"/>
    }
    for at, kit in Set.of(@outcomes.filter_map(it => it.terms)).keys() key at {
      <p class="terms muted">{terms_text(kit)}</p>
    }
  </section>
}

fn columns_for(kind: Kind) -> List<data_table.Column> {
  var columns: List<data_table.Column> = [
    column("row", "Row", width: 72),
    column("account", "Account"),
    column("customer", "Customer", cell_class: "wrap"),
  ]

  heading = match kind {
    :problem => return columns + [column("problem", "Why it's left out", cell_class: "wrap")]
    :correction => "From the book's value to the file's"
    :new | :updated => "Adds"
    :skipped | :unchanged => return columns
  }

  columns.push(column("details", heading, cell_class: "wrap", has_data: false))
  columns
}

fn terms_text(kit: Kit) -> Text {
  "{kit.name} now pays {ksh(kit.at_installation)}, then {ksh(kit.at_stay)} after {kit.stay_days.with_noun("day", "days")}, and {kit.leader_percent}% to leaders. It's open to reversal for {kit.return_days.with_noun("day", "days")}."
}

view Details(outcome: Outcome, edit ticks: Set<Int>) {
  fn tick(is_wanted: Bool) {
    if is_wanted { _ = @ticks.add(outcome.row) } else { _ = @ticks.swap_remove(outcome.row) }
  }

  match outcome.kind {
    :correction => <div class="correction">
      <input
        type="checkbox"
        aria-label="Correct row {outcome.row}"
        checked={@ticks.has(outcome.row)}
        on.change={tick(checked)}
      />
      <div>
        for change in outcome.corrections key change.column.name {
          <div>
            "{change.column.heading}: " <del>{in_words(change.column, change.was)}</del> " → "
            <ins>{in_words(change.column, change.now)}</ins>
          </div>
        }
        if outcome.problem != "" {
          <small>"If it's ticked, it also adds {listed(outcome.additions)}"</small>
          <small class="negative">"Otherwise the row is left out. {outcome.problem}"</small>
        } else if not outcome.additions.is_empty() {
          <small>"Ticked or not, it adds {listed(outcome.additions)}"</small>
        }
      </div>
    </div>

    // A new sale's account and customer have their own columns.
    :new => "{listed(outcome.additions.filter(it => it.column is not :account | :customer))}"
    else => "{listed(outcome.additions)}"
  }
}

fn listed(additions: [Change]) -> Text {
  additions.map(it => "{it.column.heading}: {in_words(it.column, it.now)}").join(" · ")
}

// A month's name shows which way round a date was read.
fn in_words(column: Column, cell: Str) -> Text {
  if column is :sold_on | :installed_on | :cancelled_on and parse_day(cell) is some(day) {
    return day_text(day)
  }

  cell
}

data PayRow {
  month: Date,
  month_name: Text,
  agent: Int,
  name: Text,
  pay_before: Int,
  pay_after: Int,
  short_before: Int,
  short_after: Int,
}

PayRow is fields.Fields

fn pay_rows(month: Month) -> List<PayRow> {
  month.changes.map(it => PayRow {
    month: month.month.first_day(),
    month_name: month_text(month.month),
    agent: Int(it.agent),
    name: it.name,
    pay_before: it.before.pay,
    pay_after: it.after.pay,
    short_before: it.before.shortfall,
    short_after: it.after.shortfall,
  })
}

view PayChanges(months: List<Month>) {
  live rows = months.flat_map(pay_rows)
  live quiet = months.filter(it => it.changes.is_empty()).map(it => month_text(it.month))
  live columns = [
    column("name", "Agent"),
    column("month", "Month", also_shows: ["month_name"]),
    column("pay_before", "Pay before"),
    column("pay_after", "Pay after"),
    column("short_before", "Shortfall before"),
    column("short_after", "Shortfall after"),
  ]

  live table = data_table.table(@rows, row => "{row.month} {row.agent}", @columns)

  <section class="pay-changes">
    <header>
      <hgroup>
        <h2>"Pay, in KSh"</h2>
        <p>"Paid statements don't change. Anything dated in a paid month goes on the next one."</p>
      </hgroup>
      if @rows.size > 25 {
        <div class="row"><data_table.Search table={@table} label="Search Pay"/></div>
      }
    </header>
    if not @rows.is_empty() {
      <data_table.Table table={@table} label="Pay">
        view cell(row, field) {
          match field {
            "name" => "{row.name}"
            "month" => "{row.month_name}"
            "pay_before" => <Amount of={row.pay_before}/>
            "pay_after" => <strong><Amount of={row.pay_after}/></strong>
            "short_before" => <Amount of={row.short_before}/>
            else => <strong><Amount of={row.short_after}/></strong>
          }
        }
      </data_table.Table>
    }
    if @rows.size > 25 { <data_table.Footer table={@table} label="Pages of Pay"/> }
    if not @quiet.is_empty() {
      named = if @quiet.size <= 6 { @quiet.join(", ") } else { "{@quiet.size} of the open months" }
      <p class="quiet muted">"Nobody's pay or shortfall changes in {named}."</p>
    }
  </section>
}
