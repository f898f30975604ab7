// One agent's statement, laid out to be read on a screen or printed and handed over. It's drawn
// from the statement alone, so a paid one looks the same whatever has happened to the records
// since.
import icons { Icon }
import time { Date, YearMonth }
import ../layout { Layout }
import ../office
import ../parts/basics { Amount, Missing }
import ../rules/dates { day_text, month_text }
import ../rules/money { ksh }
import ../rules/roster { AgentId }
import ../rules/statement { Call, Line, Section, Statement }

view StatementPage(month: YearMonth, agent: Int) at "/pay/{month}/{agent}" in Layout {
  live found = office.payroll_for(month)?.statement_for(AgentId(agent))

  if @found is some(statement) {
    <title>"{statement.payee.name}, {month_text(month)} · Commission Book"</title>
    <div class="row toolbar screen-only">
      <a class="button ghost" href="/pay?month={month}">
        <Icon name={icons.arrow_left}/>"All of {month_text(month)}"
      </a>
      <button class="end" on.click={Window.print()}><Icon name={icons.printer}/>"Print"</button>
    </div>
    <Sheet month={month} statement={statement} paid_on={office.pay_run_for(month)?.paid_on}/>
  } else {
    <Missing what="statement"/>
  }
}

view Sheet(month: YearMonth, statement: Statement, paid_on: Date?) {
  <article class="sheet">
    <header>
      <hgroup>
        <p>"Commission statement for {month_text(month)}"</p>
        <h1>{statement.payee.name}</h1>
        <p>{[statement.payee.team, statement.payee.phone].filter(it => it != "").join(" · ")}</p>
      </hgroup>
      <div class="payout">
        <p class="stamp" class.paid={paid_on is not none}>
          if paid_on is some(day) { "Paid {day_text(day)}" } else { "Draft" }
        </p>
        <strong>{ksh(statement.payout())}</strong>
      </div>
    </header>
    if statement.lines.is_empty() {
      <p class="muted">"Nothing was earned or taken back this month."</p>
    }
    for section in Section.all { <Lines statement={statement} section={section}/> }
    <Balance statement={statement}/>
    <Calls calls={statement.calls} as_of={paid_on else office.today}/>
  </article>
}

view Lines(statement: Statement, section: Section) {
  lines = statement.lines.filter(line => line.section() == section)

  if lines.is_empty() { return }
  <section class="lines">
    <h2><span>{section.label}</span> <Amount of={statement.total_of(section)}/></h2>
    <ul>
      for at, line in lines key at { <LineItem line={line}/> }
    </ul>
  </section>
}

view LineItem(line: Line) {
  <li>
    <time>{day_text(line.entry.on)}</time>
    <div>
      if line.entry.item.sale is some(sale) {
        <a href="/sales/{Int(sale)}">{line.wording.title}</a>
      } else {
        <span class="title">{line.wording.title}</span>
      }
      <small>{line.wording.why}</small>
    </div>
    <Amount of={line.entry.amount}/>
  </li>
}

view Balance(statement: Statement) {
  <dl class="balance">
    <div><dt>"This month's lines"</dt><dd>{ksh(statement.net())}</dd></div>
    if statement.brought_forward != 0 {
      <div>
        <dt>"Shortfall from the last statement"</dt><dd>{ksh(statement.brought_forward)}</dd>
      </div>
    }
    <div class="total"><dt>"Pay"</dt><dd>{ksh(statement.payout())}</dd></div>
    if statement.carried_forward() != 0 {
      <div>
        <dt>"Shortfall, to come off later pay"</dt><dd>{ksh(statement.carried_forward())}</dd>
      </div>
    }
  </dl>
}

view Calls(calls: List<Call>, as_of: Date) {
  <section class="calls">
    <h2>"Worth a visit, as of {day_text(as_of)}"</h2>
    if calls.is_empty() {
      <p class="muted">"None of your customers needs a visit just now."</p>
    }
    <ul>
      for call in calls key Int(call.sale) {
        <li>
          <div>
            <a href="/sales/{Int(call.sale)}">{call.customer}</a>
            if call.is_at_risk { " " <span class="badge danger">"At risk"</span> }
            <small>{call.contact}</small>
            <small>{call.reason}</small>
          </div>
          <div class="stake">
            if call.is_past_stay {
              <span>"Safe from reversal on {day_text(call.due)}"</span>
            } else {
              <span>"{ksh(call.to_earn)} on {day_text(call.due)}"</span>
            }
            <small>"A return would take back {ksh(call.to_lose)}"</small>
          </div>
        </li>
      }
    </ul>
  </section>
}
