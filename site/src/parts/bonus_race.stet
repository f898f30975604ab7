// How near each agent is to this month's next bonus tier.
import ../office
import ../rules/bonus { Tier, count_figure, count_text, next_tier }
import ../rules/dates { month_name }
import ../rules/money { ksh }
import ../rules/roster { AgentId }
import ./basics { AgentLink }

data Runner { agent: AgentId, count: Int = 0, kept: Int = 0 }

pub view BonusRace() {
  live month = office.today.year_month()
  live tiers = office.register.tiers_in(@month)
  live runners = office.roster.agents.keys()
    .map(agent => {
      bonus = office.earnings.bonuses.get((agent, @month)) else return Runner { agent }
      Runner { agent, count: bonus.standing(), kept: bonus.kept() }
    })
    .sorted_by(runner => -runner.count)

  // The track runs a little past the top tier, so that its label fits.
  length = (@tiers.map(tier => Int(tier.kits)).max() else return) * 112

  <section>
    <h2>"The race for {month_name(@month)}'s bonus"</h2>
    <div class="race">
      <div class="runner" aria-hidden="true">
        <div class="marks">
          for tier in @tiers key tier.kits {
            <small style.left="{along(tier.kits * 100, length)}%">
              "{tier.kits.with_noun("kit", "kits")}"
            </small>
          }
        </div>
      </div>
      for runner in @runners key Int(runner.agent) {
        <Lane runner={runner} tiers={@tiers} length={length}/>
      }
    </div>
  </section>
}

fn along(count: Int, length: Int) -> F64 {
  (100.0 * F64(min(count, length)) / F64(length)).round_to(1)
}

view Lane(runner: Runner, tiers: List<Tier>, length: Int) {
  <div class="runner lane">
    <AgentLink id={runner.agent}/>
    <div class="track">
      <span
        class="fill"
        class.won={runner.kept > 0}
        style.width="{along(runner.count, length)}%"
      ></span>
      for tier in tiers key tier.kits {
        <span class="post" style.left="{along(tier.kits * 100, length)}%"></span>
      }
    </div>
    <span>
      <strong>
        {count_text(runner.count)} if runner.kept > 0 { ", {ksh(runner.kept)}" }
      </strong>
      if next_tier(tiers, runner.count) is some(next) {
        <small>
          " · {count_figure(next.kits * 100 - runner.count)} more for {ksh(next.bonus)}"
        </small>
      }
    </span>
  </div>
}
