// What each kit pays, the bonus tiers, and backups.
import fields
import extra/data_table { column }
import ../forms/kit_form { KitForm }
import ../forms/tiers_form { TiersForm }
import ../layout { Layout }
import ../office
import ../parts/backup { Backup }
import ../rules/dates { month_text }
import ../rules/money { ksh }
import ../rules/sale { Kit }

view Setup() at "/setup" in Layout {
  <title>"Setup · Commission Book"</title>
  <header>
    <hgroup>
      <h1>"Setup"</h1>
      <p>"The terms that earnings are worked out by."</p>
    </hgroup>
  </header>
  <Kits/>
  <Tiers/>
  <Backup/>
}

data Row {
  name: Text,
  at_installation: Int,
  at_stay: Int,
  stay_days: Int,
  return_days: Int,
  leader_percent: Int,
}

Row is fields.Fields

fn row_of(kit: Kit) -> Row {
  Kit { name, at_installation, at_stay, stay_days, return_days, leader_percent } = copy kit
  Row { name, at_installation, at_stay, stay_days, return_days, leader_percent }
}

view Kits() {
  var is_open = false
  var edited: Kit? = none

  live rows = office.register.kits.map(row_of)
  live columns = [
    column("name", "Kit"),
    column("at_installation", "At installation"),
    column("at_stay", "At the milestone"),
    column("stay_days", "Milestone after"),
    column("return_days", "Open to reversal"),
    column("leader_percent", "Leader, on top"),
    data_table.actions_column("Actions", width: 170),
  ]

  live table = data_table.table(@rows, row => row.name, @columns)

  fn open(name: Text?) {
    @edited = office.register.kits.first_where(kit => kit.name == name)
    @is_open = true
  }

  <section>
    <header>
      <h2>"Kits"</h2>
      <button on.click={open(none)}>"Add a kit"</button>
    </header>
    <data_table.Table
      table={@table}
      label="Kits"
      class="in-pane"
      empty="Add each kit that you sell, with its commission."
    >
      view cell(row, field) {
        match field {
          "name" => <strong>{row.name}</strong>
          "at_installation" => "{ksh(row.at_installation)}"
          "at_stay" => "{ksh(row.at_stay)}"
          "stay_days" => "{row.stay_days.with_noun("day", "days")}"
          "return_days" => "{row.return_days.with_noun("day", "days")}"
          "leader_percent" => "{row.leader_percent}%"
          else => {
            <button class="ghost small" aria-label="Change {row.name}" on.click={open(row.name)}>
              "Change"
            </button>
            " "
            <button
              class="ghost small"
              aria-label="Retire {row.name}"
              on.click={kit_form.retire(row.name)}
            >
              "Retire"
            </button>
          }
        }
      }
    </data_table.Table>
    if @table.page_count > 1 { <data_table.Footer table={@table}/> }
  </section>
  if @is_open { <KitForm kit={@edited} on.close={@is_open = false}/> }
}

view Tiers() {
  var is_open = false

  <section>
    <header>
      <h2>"Monthly bonus tiers"</h2>
      <button on.click={@is_open = true}>"Set the tiers"</button>
    </header>
    <p class="muted">
      "An agent gets the highest tier that their month's installations reach, and a 50% share counts as half a kit. When a sale is reversed, they keep just the bonus that the month's other kits earn."
    </p>
    if office.register.tiers.changes.is_empty() {
      <p>"There are no tiers, so no bonuses are paid."</p>
    }
    <ul class="list tiers">
      for day in office.register.tiers.days().reversed() key "{day}" {
        tiers = office.register.tiers.changes[day]
        <li>
          <div>"From {month_text(day.year_month())}"</div>
          <span class="row">
            if tiers.is_empty() { "No bonus" }
            for tier in tiers key tier.kits {
              <span class="tier">
                "{tier.kits.with_noun("kit", "kits")} " <strong>{ksh(tier.bonus)}</strong>
              </span>
            }
          </span>
        </li>
      }
    </ul>
  </section>
  if @is_open { <TiersForm on.close={@is_open = false}/> }
}
