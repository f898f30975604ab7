// One sale: how far it has come, and who earns what from it.
import fields
import icons { Icon }
import extra/data_table { column }
import widgets/dialog
import ../forms/sale_actions { SaleActions }
import ../layout { Layout }
import ../office
import ../parts/basics { AgentLink, Amount, Missing, StatusBadge }
import ../rules/commission
import ../rules/dates { day_text }
import ../rules/money { ksh }
import ../rules/portions { Portion }
import ../rules/roster { AgentId, Roster }
import ../rules/sale { Sale, SaleId, Visit }
import ../rules/story { Progress }
import ../rules/words

view SalePage(number: Int) at "/sales/{number}" in Layout {
  if office.register.sales.get(SaleId(number)) is some(sale) {
    <Details id={SaleId(number)} sale={sale}/>
  } else {
    <Missing what="sale"/>
  }
}

view Details(id: SaleId, sale: Sale) {
  account = if sale.account == "" { "" } else { "Account {sale.account}" }
  facts = ["Sale {Int(id)}", account, sale.kit.name, sale.contact()]

  <title>"{sale.customer} · Commission Book"</title>
  <header>
    <hgroup>
      <h1>"{sale.customer} " <StatusBadge status={sale.status(office.today)}/></h1>
      <p>{facts.filter(it => it != "").join(" · ")}</p>
    </hgroup>
    <SaleActions id={id} sale={sale}/>
  </header>
  <Journey sale={sale}/>
  if sale.returned is some(back) and back.reason != "" {
    <p class="reason">"Reason given: {back.reason}"</p>
  }
  <section>
    <h2>"Who earns what"</h2>
    <Portions id={id}/>
  </section>
  <div class="columns">
    <section><h2>"Sold by"</h2><Sellers sale={sale}/></section>
    <section><h2>"Visits"</h2><Visits id={id} sale={sale}/></section>
  </div>
}

view Journey(sale: Sale) {
  <ol class="journey" aria-label="The sale's journey">
    for event in story.events(sale, office.today) key event.title {
      <li class={event.progress.name}>
        <span class="mark"><ProgressIcon progress={event.progress}/></span>
        <strong>{event.title}</strong>
        <small>
          match (event.progress, event.on) {
            (:missed, _) => "Not reached"
            (_, some(day)) => "{day_text(day)}"
            (_, none) => "Not yet"
          }
        </small>
      </li>
    }
  </ol>
}

view ProgressIcon(progress: Progress) {
  if progress == :done { <Icon name={icons.check}/> }
  if progress == :back { <Icon name={icons.undo_2}/> }
}

data Row {
  at: Int,
  agent: Int,
  name: Text,
  label: Text,
  earned: Int,
  taken_back: Int,
  to_come: Int,
}

Row is fields.Fields

fn rows_of(all: [Portion], roster: Roster) -> List<Row> {
  List.filled_by(all.size, at => {
    Portion { agent, kind, earned, taken_back, to_come } = copy all[at]
    Row {
      at,
      agent: Int(agent),
      name: roster.agent_name(agent),
      label: words.role(kind, roster),
      earned,
      taken_back,
      to_come,
    }
  })
}

view Portions(id: SaleId) {
  live rows =
    rows_of(portions.of_sale(id, office.register, office.earnings, office.today), office.roster)
  live columns = [
    column("name", "Person", sortable: false),
    column("label", "For", sortable: false),
    column("earned", "Earned", sortable: false),
    column("taken_back", "Taken back", sortable: false),
    column("to_come", "Still to come", sortable: false),
  ]

  live table = data_table.table(@rows, row => "{row.at}", @columns)

  <data_table.Table
    table={@table}
    label="Who earns what"
    empty="Nobody earns anything from this sale."
  >
    view cell(row, field) {
      match field {
        "name" => <AgentLink id={AgentId(row.agent)}/>
        "label" => "{row.label}"
        "earned" => <Amount of={row.earned}/>
        "taken_back" => <Amount of={-row.taken_back}/>
        else => <Amount of={row.to_come}/>
      }
    }
  </data_table.Table>
  if @table.page_count > 1 { <data_table.Footer table={@table}/> }
  <p class="sum-up">
    "{ksh(@rows.sum(row => row.earned - row.taken_back))} earned and kept, and {ksh(@rows.sum(row => row.to_come))} still to come."
  </p>
}

view Sellers(sale: Sale) {
  <ul class="list sellers">
    for share in sale.shares key Int(share.agent) {
      <li>
        <div>
          {office.roster.agent_name(share.agent)}
          <small>{team_on_sale_day(office.roster, share.agent, sale)}</small>
        </div>
        "{share.percent}%"
      </li>
    }
  </ul>
}

fn team_on_sale_day(roster: Roster, seller: AgentId, sale: Sale) -> Text {
  team = roster.team_on(seller, sale.sold_on) else return "In no team on the sale date"
  leader = commission.leader_of(roster, seller, sale.sold_on).map(it => roster.agent_name(it))
  "{roster.team_name(team)}, led by {leader else "nobody"} on the sale date"
}

view Visits(id: SaleId, sale: Sale) {
  if sale.visits.is_empty() { <p class="muted">"Nobody has visited this customer yet."</p> }
  <ul class="list visits">
    for i, visit in sale.visits.reversed() key i {
      <li>
        <div>{day_text(visit.on)} <small>{visit.note}</small></div>
        if visit.is_at_risk {
          <span class="badge danger">"At risk"</span>
        } else {
          <span class="badge success">"All well"</span>
        }
        <button
          class="ghost small screen-only"
          aria-label="Remove the visit on {day_text(visit.on)}"
          on.click={remove_visit(id, sale.visits, sale.visits.size - 1 - i)}
        >
          "Remove"
        </button>
      </li>
    }
  </ul>
}

action remove_visit(id: SaleId, shown: List<Visit>, at: Size) {
  skip if running

  question = "Remove the visit on {day_text(shown[at].on)}?"
  detail = "This is for a visit that was logged by mistake. Whether the customer is worth a visit then goes by those that remain. Statements that are paid stay as they are."
  if await dialog.confirm(question, detail, accept: "Remove", is_destructive: true) {
    _ = await office.attempt(:checked_by_rule, book => book.register.forget_visit(id, shown, at))
  }
}
