import time { YearMonth }
import ../office

pub table MonthState | label: Str                     | tone: Literal {
  paid               | "Paid"                         | "success"
  ready              | "Ready to pay"                 | "warning"
  waiting            | "Waiting for an earlier month" | "neutral"
  running            | "Still running"                | "hue-1"
}

pub fn state_of(month: YearMonth) -> MonthState {
  if office.book.is_paid(month) { return :paid }
  if month >= office.today.year_month() { return :running }
  if office.drafts.first()?.month == month { :ready } else { :waiting }
}

pub view MonthBadge(month: YearMonth) {
  state = state_of(month)

  <span class="badge {state.tone}">{state.label}</span>
}
