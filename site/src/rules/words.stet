// The words on a statement, which tell an agent where each line's figure comes from.
import time { YearMonth }
import ./bonus { Bonus, count_text }
import ./commission
import ./credit { Kind }
import ./dates { day_text, month_text, months_after }
import ./earnings { Earnings }
import ./ledger { Difference }
import ./money { ksh }
import ./register { Buyer, Register }
import ./roster { AgentId, Roster }
import ./sale { Sale, SaleId, Stage }
import ./statement { Wording }

// What's needed to explain the lines of one agent's statement.
pub data Context {
  register: read Register,
  earnings: read Earnings,
  agent: AgentId,
  month: YearMonth,
}

pub fn Context.explain(self, difference: Difference) -> Wording {
  basis = @basis(difference)
  is_late = difference.on.year_month() < @month
  is_bonus_reversal = difference.item.is_reversal and difference.item.kind is :bonus(_)
  why = if is_bonus_reversal and (difference.stated != 0 or is_late) {
    // This blames nothing, since a statement that was paid when a return cost only its own share of
    // the bonus can differ with no change to the records.
    "{basis} Earlier statements took {ksh(-difference.stated)} for this, and it now costs {ksh(-difference.earned)}."
  } else if difference.stated != 0 {
    "{basis} Earlier statements gave {ksh(difference.stated)} for this, and it now comes to {ksh(difference.earned)}."
  } else if is_late {
    "{basis} It's late because the records changed after {month_text(months_after(@month, -1))} was paid."
  } else {
    basis
  }

  Wording { title: @title(difference), why }
}

fn Context.title(self, difference: Difference) -> Text {
  item = difference.item
  id = item.sale else return label(item.kind, @register.roster)
  buyer = @register.buyer_of(id) else Buyer { customer: "Sale {id}", account: "" }
  whose = if buyer.account == "" { buyer.customer } else { "{buyer.customer} ({buyer.account})" }
  "{whose}: {label(item.kind, @register.roster)}{if item.is_reversal { " reversed" } else { "" }}"
}

// What someone did to earn a credit, for a sale's own page.
pub fn role(kind: Kind, roster: Roster) -> Text {
  match kind {
    :commission(stage) => "Seller, at {stage.label}"
    :leading(stage, seller) => "Leader, on {roster.agent_name(seller)}'s {stage.label}"
    :bonus(month) => "Difference to {month_text(month)} bonus"
  }
}

fn label(kind: Kind, roster: Roster) -> Text {
  match kind {
    :commission(stage) => stage.label
    :leading(stage, seller) => "{roster.agent_name(seller)}'s {stage.label}"
    :bonus(month) => "{month_text(month)} bonus"
  }
}

fn Context.basis(self, difference: Difference) -> Text {
  item = difference.item
  if item.kind is :bonus(month) and item.sale is none { return @bonus_basis(month) }
  id = item.sale else panic("only a bonus has no sale")
  sale = @register.sales.get(id) else return "This sale has been removed from the book."
  if difference.earned == 0 and not @is_taken_from_bonus(sale, item.kind) {
    return @why_withdrawn(sale, item.kind, item.is_reversal)
  }

  match item.kind {
    :bonus(month) => "{came_back(sale)} {bonus_taken(@earnings.bonuses[(@agent, month)], id)}"
    _ if item.is_reversal => "{came_back(sale)} This takes back what it earned you, and no more."
    :commission(stage) => "{reached(sale, stage)} {share_of(sale, stage, @agent)}"
    :leading(stage, seller) => @leading_basis(sale, stage, seller)
  }
}

// Such a return can come to cost nothing just because the month's other kits have changed.
fn Context.is_taken_from_bonus(self, sale: Sale, kind: Kind) -> Bool {
  kind is :bonus(month)
    and sale.installed_on?.year_month() == month
    and sale.percent_of(@agent) > 0
    and sale.reversal() is some(back)
    and back.on.year_month() <= @month
}

fn reached(sale: Sale, stage: Stage) -> Text {
  installed = day_text(sale.installed_on else panic("nothing is earned before installation"))
  match stage {
    :installation =>
      "{sale.kit.name}, sold on {day_text(sale.sold_on)} and installed on {installed}."
    :stay => "The customer kept the {sale.kit.name} for {sale.kit.stay_days.with_noun("day", "days")} from {installed}."
  }
}

fn share_of(sale: Sale, stage: Stage, seller: AgentId) -> Text {
  whole = ksh(sale.kit.commission(stage))
  percent = sale.percent_of(seller)
  if percent == 100 { "You get all of the {whole}." } else { "You get {percent}% of the {whole}." }
}

fn Context.leading_basis(self, sale: Sale, stage: Stage, seller: AgentId) -> Text {
  roster = @register.roster
  team = roster.team_on(seller, sale.sold_on) else panic("a seller with a leader has a team")
  name = roster.agent_name(seller)
  (who, whose) = if seller == @agent { ("you", "your") } else { (name, "{name}'s") }
  percent = sale.percent_of(seller)
  part = if percent == 100 { "" } else { "{whose} {percent}% of " }
  led = "You led {roster.team_name(team)} on {day_text(sale.sold_on)}, when {who} made this sale."
  "{led} You get {sale.kit.leader_percent}% of {part}the {ksh(sale.kit.commission(stage))}."
}

fn Context.bonus_basis(self, month: YearMonth) -> Text {
  count = @earnings.bonuses.get((@agent, month))?.count() else 0
  installed = "Your sales installed in {month_text(month)} count as {count_text(count)}"
  reached_tiers = @register.tiers_in(month).filter(tier => tier.is_reached(count))
  tier = reached_tiers.max_by(it => it.bonus) else return "{installed}, which reaches no tier."
  "{installed}, which reaches the {tier.kits}-kit tier."
}

fn came_back(sale: Sale) -> Text {
  back = sale.reversal() else panic("only a return in time is reversed")
  reason = if back.reason.is_empty() { "" } else { " ({back.reason})" }
  within = sale.kit.return_days.with_noun("day", "days")
  "The kit came back on {day_text(back.on)}{reason}, within {within} of its installation."
}

fn bonus_taken(bonus: Bonus, sale: SaleId) -> Text {
  part = bonus.parts.first_where(it => it.sale == sale) else panic("the sale is in its bonus")
  left = part.count_after_return else panic("the sale was taken back")
  was = left + part.percent
  count = "That took the month's count from {count_text(was)} to {count_text(left)}"
  (before, after) = (ksh(bonus.worth(was)), ksh(bonus.worth(left)))
  if part.taken_back == 0 { return "{count}, and left your bonus at {after}." }
  "{count}, and your bonus from {before} to {after}."
}

// Why an item that an earlier statement had now comes to nothing.
fn Context.why_withdrawn(self, sale: Sale, kind: Kind, is_reversal: Bool) -> Text {
  seller = if kind is :leading(_, member) { member } else { @agent }
  if sale.percent_of(seller) == 0 { return "The sale's sellers have been corrected." }
  if kind is :leading(_, _)
      and commission.leader_of(@register.roster, seller, sale.sold_on) != @agent {
    return "The corrected records show that you didn't lead the seller's team on {day_text(sale.sold_on)}."
  }

  if is_reversal {
    return "As the sale and its return are now recorded, this reversal doesn't apply."
  }

  if sale.returned is some(back)
      and sale.due_on(:stay) is some(due)
      and back.on < due
      and kind is :commission(:stay) | :leading(:stay, _) {
    return "The kit came back on {day_text(back.on)}, before its milestone on {day_text(due)}."
  }

  "The sale's dates, kit or shares have been corrected."
}
