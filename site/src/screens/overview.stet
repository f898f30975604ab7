// The first screen: what needs doing, and how the months have gone.
import icons { Icon }
import ../forms/sale_form { RecordSale }
import ../layout { Layout }
import ../office
import ../parts/backup { SampleButton }
import ../parts/basics { AdviceBadge }
import ../parts/bonus_race { BonusRace }
import ../parts/month_chart { MonthChart }
import ../rules/dates { month_text }
import ../rules/money { ksh }
import ../rules/payroll { Payroll }

const months_charted = 7
const visits_listed = 5

view Overview() at "/" in Layout {
  live payrolls = office.months[max(0, office.months.size - months_charted)..].filter_map(
    month => office.payroll_for(month)
  )

  <title>"Commission Book"</title>
  <header>
    <hgroup>
      <h1>"Overview"</h1>
      <p>"Who earns what from each solar kit, as customers cancel and agents move."</p>
    </hgroup>
    <RecordSale/>
  </header>
  if office.register.sales.is_empty() and office.book.paid.is_empty() {
    <FirstSteps/>
  } else {
    if office.drafts.first() is some(payroll) { <NextPay payroll={payroll}/> }
    <div class="panels">
      <section>
        <h2>"Earned and reversed, in KSh"</h2><MonthChart payrolls={@payrolls}/>
      </section>
      <section><TopVisits/></section>
    </div>
    <BonusRace/>
  }
}

view NextPay(payroll: Payroll) {
  is_due = payroll.month < office.today.year_month()
  to_install = office.register.sales.count((_, sale) => sale.status(office.today) == :to_install)
  waiting = office.milestones.sum(milestone => milestone.to_earn())

  <div class="hero">
    <div class="due">
      <p>
        if is_due {
          "{month_text(payroll.month)} is ready to pay"
        } else {
          "{month_text(payroll.month)} so far"
        }
      </p>
      <strong>{ksh(payroll.total())}</strong>
      <a class="button" href="/pay?month={payroll.month}">
        "Review the statements" <Icon name={icons.arrow_right}/>
      </a>
    </div>
    <dl>
      <div><dt>"Waiting on milestones"</dt><dd>{ksh(waiting)}</dd></div>
      <div>
        <dt>"Customers settling in"</dt>
        <dd>"{office.milestones.count(it => not it.is_past_stay)}"</dd>
      </div>
      <div><dt>"Kits to install"</dt><dd>"{to_install}"</dd></div>
    </dl>
  </div>
}

view TopVisits() {
  worth = office.milestones.filter(it => it.advice.is_worth_visit)

  <header>
    <h2>"Worth a visit"</h2>
    if worth.size > visits_listed { <a href="/visits">"See all {worth.size}"</a> }
  </header>
  if worth.is_empty() { <p class="muted">"There's nobody to visit just now."</p> }
  <ul class="list top-visits">
    for milestone in worth[..min(worth.size, visits_listed)] key Int(milestone.id) {
      <li>
        <div>
          <a href="/sales/{Int(milestone.id)}">{milestone.sale.customer}</a>
          <small>
            "{ksh(milestone.at_stake())} at stake, {if milestone.is_past_stay { "safe" } else { "due" }} in {milestone.days_left.with_noun("day", "days")}"
          </small>
        </div>
        <AdviceBadge advice={milestone.advice}/>
      </li>
    }
  </ul>
}

view FirstSteps() {
  <section>
    <h2>"Start your book"</h2>
    <ol class="steps">
      <Step is_done={not office.register.kits.is_empty()}>
        <a href="/setup">"Add your kits"</a> ", with the commission on each."
      </Step>
      <Step is_done={not office.register.tiers.changes.is_empty()}>
        <a href="/setup">"Set the bonus tiers"</a> ", if you pay a monthly bonus."
      </Step>
      <Step is_done={not office.roster.agents.is_empty()}>
        <a href="/teams">"Add your teams and agents"</a> ", and choose their leaders."
      </Step>
      <Step is_done={false}>"Record the first sale."</Step>
    </ol>
    <div><SampleButton/></div>
  </section>
}

view Step(is_done: Bool, children: view()) {
  <li class.done={is_done}>
    <Icon name={if is_done { icons.circle_check } else { icons.circle }}/>
    <span>
      children() if is_done { <span class="sr-only">" Done."</span> }
    </span>
  </li>
}
