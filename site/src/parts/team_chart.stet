// A bar for each stretch that someone has spent in a team during the last year.
import time { Date, YearMonth }
import ../office
import ../rules/dates { day_text, days_after, months_after, short_month }
import ../rules/roster { Roster, TeamId }
import ../rules/stints { Stint }
import ./basics { AgentLink }

data Span { first: Date, last: Date }

// Every team's chart covers the same whole months, so that a move lines up from one to the next.
fn span_for(roster: Roster, today: Date) -> Span {
  earliest = roster.agents.values().filter_map(agent => agent.teams.days().first()).min() else today
  month = today.year_month()
  start = min(max(earliest.year_month(), months_after(month, -11)), months_after(month, -2))
  Span { first: start.first_day(), last: month.last_day() }
}

// How far along the chart a day begins, as a percentage.
fn Span.place(self, day: Date) -> F64 {
  100.0 * F64(time.days_between(@first, day)) / F64(time.days_between(@first, @last) + 1)
}

fn describe(stint: Stint, span: Span) -> Text {
  start = if stint.first > span.first { " from {day_text(stint.first)}" } else { "" }
  end = if stint.last < span.last { " until {day_text(stint.last)}" } else { "" }
  "{if stint.is_leader { "Leader" } else { "Member" }}{start}{end}"
}

pub view TeamChart(team: TeamId) {
  live span = span_for(office.roster, office.today)
  live rows = office.roster.agents.keys()
    .map(agent => (agent, stints.between(office.roster, agent, team, @span.first, @span.last)))
    .filter(((_, found)) => not found.is_empty())

  if @rows.is_empty() {
    <p class="muted">"Nobody has joined this team yet."</p>
    return
  }
  <div class="chart">
    <div class="axis" aria-hidden="true">
      for month in @span.first.year_month().through(@span.last.year_month()) key "{month}" {
        <span style.left="{@span.place(month.first_day())}%">{short_month(month)}</span>
      }
    </div>
    for (agent, found) in @rows key Int(agent) {
      <div class="member">
        <AgentLink id={agent}/>
        <div class="track">
          // This comes first, so that it passes behind the bars and their words.
          <span class="now" data-tip="Today" style.left="{@span.place(office.today)}%"></span>
          for stint in found key "{stint.first}" { <Bar stint={stint} span={@span}/> }
        </div>
      </div>
    }
  </div>
}

view Bar(stint: Stint, span: Span) {
  left = span.place(stint.first)
  width = span.place(days_after(stint.last, 1)) - left

  <span
    class="bar"
    class.leader={stint.is_leader}
    style.left="{left.round_to(1)}%"
    style.width="{width.round_to(1)}%"
    data-tip={describe(stint, span)}
  >
    {describe(stint, span)}
  </span>
}
