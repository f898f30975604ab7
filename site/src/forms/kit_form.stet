import widgets/dialog
import ../office
import ../outdated { Record }
import ../parts/form_dialog { FormDialog }
import ../rules/money { Percent, Shillings }
import ../rules/refusal { Refusal }
import ../rules/sale { Days, Kit }

// With no kit, it adds one.
pub view KitForm(kit: Kit?, on.close) {
  var opened_with = kit.map(it => Record.kit(it))
  var name = kit?.name else ""
  var at_installation: Shillings? = kit?.at_installation
  var at_stay: Shillings? = kit?.at_stay
  var stay_days: Days? = kit?.stay_days else 90
  var return_days: Days? = kit?.return_days else 120
  var leader_percent: Percent? = kit?.leader_percent else 10
  var refusal: Refusal? = none

  fn save() {
    (some(first), some(second), some(stay), some(window), some(percent)) = (
      @at_installation,
      @at_stay,
      @stay_days,
      @return_days,
      @leader_percent,
    ) else fail Refusal.no_figure
    if window < stay { fail Refusal.window_too_short }
    entered = Kit {
      name: @name,
      at_installation: first,
      at_stay: second,
      stay_days: stay,
      return_days: window,
      leader_percent: percent,
    }

    await office.change(:form(@opened_with), book => book.register.save_kit(kit?.name, entered))
    on.close()
  }

  <FormDialog
    title={if kit is none { "Add a kit" } else { "Change this kit" }}
    accept="Save kit"
    refusal={@refusal}
    on.submit={await save() catch reason { @refusal = reason }}
    on.close={on.close()}
  >
    <label>"Name" <input value={edit @name} autocomplete="off"/></label>
    <div class="pair">
      <label>
        "KSh at installation" <input inputmode="numeric" value={edit @at_installation}/>
      </label>
      <label>"KSh at the milestone" <input inputmode="numeric" value={edit @at_stay}/></label>
      <label>"Days to the milestone" <input inputmode="numeric" value={edit @stay_days}/></label>
      <label>"Days open to reversal" <input inputmode="numeric" value={edit @return_days}/></label>
      <label>"Leader's portion, %" <input inputmode="numeric" value={edit @leader_percent}/></label>
    </div>
    <p class="muted">
      "Both periods count from the installation. Sales that are already recorded keep the terms that they were sold on."
    </p>
  </FormDialog>
}

pub action retire(name: Text) {
  skip if running

  if await dialog.confirm(
    "Stop selling {name}?",
    "Its sales stay in the book.",
    accept: "Stop selling",
  ) {
    _ = await office.attempt(:unchecked, book => book.register.remove_kit(name))
  }
}
