import editing { Draft }
import icons { Icon }
import time { YearMonth }
import ../office
import ../outdated { Record }
import ../parts/form_dialog { FormDialog }
import ../rules/bonus { Kits, Tier, max_kits }
import ../rules/dates { month_text, months_after }
import ../rules/money { Shillings, max_amount }
import ../rules/refusal { Refusal }

// These are drafts, which keep a figure that doesn't read, so that it never passes for a blank.
data Row { key id: Int, kits: Draft<Kits?>, bonus: Draft<Shillings?> }

fn row_of(id: Int, tier: Tier?) -> Row {
  Row { id, kits: Draft.of(tier?.kits), bonus: Draft.of(tier?.bonus) }
}

fn rows_of(tiers: [Tier]) -> List<Row> {
  if tiers.is_empty() { return [row_of(0, none)] }
  List.filled_by(tiers.size, id => row_of(id, tiers[id]))
}

// A row that's left blank is ignored, but one that's half filled or doesn't read is refused.
fn tiers_of(rows: [Row]) -> List<Tier> {
  var tiers = List<Tier>()
  for row in rows {
    (typed_kits, typed_bonus) = (row.kits.text().trim(), row.bonus.text().trim())
    match (row.kits.value(), row.bonus.value()) {
      (some(kits), some(bonus)) => tiers.push(Tier { kits, bonus })
      (none, _) if typed_kits != "" => fail Refusal.bad_figure(typed_kits, 1, max_kits)
      (_, none) if typed_bonus != "" => fail Refusal.bad_figure(typed_bonus, 0, max_amount)
      (none, none) => {}
      else => fail Refusal.no_figure
    }
  }

  tiers
}

pub view TiersForm(on.close) {
  var opened_with = Record.tiers(office.register.tiers)
  var from: YearMonth = office.today.year_month()
  var rows = rows_of(office.register.tiers_in(office.today.year_month()))
  var rows_made = @rows.size
  var refusal: Refusal? = none

  live first_open = office.drafts.first()?.month else office.today.year_month()

  fn save() {
    await office.change(:form(@opened_with), book => book.set_tiers(@from, tiers_of(@rows)))
    on.close()
  }

  fn add_row() {
    @rows.push(row_of(@rows_made, none))
    @rows_made += 1
  }

  <FormDialog
    title="Set the bonus tiers"
    accept="Save tiers"
    refusal={@refusal}
    on.submit={await save() catch reason { @refusal = reason }}
    on.close={on.close()}
  >
    <label>
      "Starting in"
      <select value={edit @from}>
        for month in @first_open.through(months_after(office.today.year_month(), 3)) key "{month}" {
          <option value="{month}">{month_text(month)}</option>
        }
      </select>
    </label>
    <div class="tier-rows">
      for at, row in @rows {
        <span class="input">
          <input
            aria-label="Kits for tier {at + 1}"
            inputmode="numeric"
            value={edit @rows[at].kits}
          />
          <span>"kits"</span>
        </span>
        <span class="input">
          <span>"KSh"</span>
          <input
            aria-label="Bonus for tier {at + 1}"
            inputmode="numeric"
            value={edit @rows[at].bonus}
          />
        </span>
        <button
          type="button"
          class="ghost icon"
          aria-label="Remove tier {at + 1}"
          on.click={@rows.retain(other => other.id != row.id)}
        >
          <Icon name={icons.x}/>
        </button>
      }
    </div>
    <div>
      <button type="button" on.click={add_row()}><Icon name={icons.plus}/>"Add a tier"</button>
    </div>
  </FormDialog>
}
