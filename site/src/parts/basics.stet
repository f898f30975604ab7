// Small pieces that several screens draw.
import avatar { Avatar }
import ../office
import ../rules/money { figure }
import ../rules/roster { AgentId }
import ../rules/sale { Status }
import ../rules/visits { Advice }

// A figure in shillings. A zero is a dash, so that the figures that matter stand out in a column.
pub view Amount(of: Int) {
  <span class="amount" class.negative={of < 0} class.muted={of == 0}>
    if of == 0 { "–" } else { {figure(of)} }
  </span>
}

pub view AgentLink(id: AgentId) {
  name = office.roster.agent_name(id)

  <a class="person" href="/agents/{Int(id)}">
    <Avatar name={name} aria-hidden="true"/><span>{name}</span>
  </a>
}

table tone(status: Status) -> Literal {
  :to_install                  => "hue-1"
  :settling                    => "warning"
  :stayed                      => "success"
  :reversed                    => "danger"
  :cancelled or :returned_late => "neutral"
}

pub view StatusBadge(status: Status) { <span class="badge {tone(status)}">{status.label}</span> }

table advice_tone(advice: Advice) -> Literal {
  :at_risk     => "danger"
  :due_soon    => "warning"
  :seen_lately => "success"
  :later       => "neutral"
}

pub view AdviceBadge(advice: Advice) {
  <span class="badge {advice_tone(advice)}">{advice.label}</span>
}

pub view Missing(what: Str) {
  <title>"Not found"</title>
  <div class="empty">
    <h1>"There's no such {what} in this book"</h1>
    <a class="button" href="/">"Go to the overview"</a>
  </div>
}
