// A column for each month: what its statements earned above the line, and their reversals below.
import ../rules/dates { month_text, short_month }
import ../rules/money { figure, ksh }
import ../rules/payroll { Payroll }
import ../rules/statement { Section, earning_sections }

// The height in pixels that the tallest column and the deepest one share.
const plot_height = 190

fn makeup(payroll: Payroll) -> Text {
  earning_sections.map(section => "{section.label}: {ksh(payroll.total_of(section))}").join(" · ")
}

pub view MonthChart(payrolls: List<Payroll>) {
  live highest = payrolls.map(it => it.earned()).max() else 0
  live deepest = payrolls.map(it => -it.total_of(:reversals)).max() else 0

  fn height(amount: Int) -> Int { amount * plot_height / max(@highest + @deepest, 1) }

  <div class="plot">
    for payroll in payrolls key "{payroll.month}" {
      reversed = -payroll.total_of(:reversals)
      <a
        class="month"
        href="/pay?month={payroll.month}"
        aria-label="{month_text(payroll.month)}: {ksh(payroll.earned())} earned, {ksh(reversed)} reversed"
        data-tip={makeup(payroll)}
      >
        <span class="above" style.height="{height(@highest) + 24}px">
          for section in earning_sections {
            <span
              class="part {section.name}"
              style.height="{height(payroll.total_of(section))}px"
            ></span>
          }
          <small>{figure(payroll.earned())}</small>
        </span>
        <span class="below" style.height="{height(@deepest) + 22}px">
          <span class="part reversals" style.height="{height(reversed)}px"></span>
          if reversed > 0 { <small class="negative">{figure(-reversed)}</small> }
        </span>
        <span>{short_month(payroll.month)}</span>
      </a>
    }
  </div>
  <p class="legend">
    for section in earning_sections + [Section.reversals] {
      <span><i class={section.name}></i>{section.label}</span>
    }
  </p>
}
