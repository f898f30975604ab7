// The forms for what happens to a sale after it's recorded.
import widgets/toasts
import ../office
import ../outdated { Record }
import ../parts/basics { Amount }
import ../parts/form_dialog { FormDialog }
import ../rules/dates { Day }
import ../rules/refusal { Refusal }
import ../rules/roster { AgentId }
import ../rules/sale { Sale, SaleId }
import ../rules/story

pub view InstallForm(id: SaleId, sale: Sale, on.close) {
  var opened_with = Record.sale(id, sale)
  var day = Day.of(office.today)
  var refusal: Refusal? = none

  fn save() {
    installed = @day else fail Refusal.no_day
    await office.change(
      :event_form(@opened_with),
      book => book.register.install(id, installed, office.today),
    )
    toasts.show("Installation recorded.", kind: :success)
    on.close()
  }

  <FormDialog
    title="Record the installation"
    accept="Save installation"
    refusal={@refusal}
    on.submit={await save() catch reason { @refusal = reason }}
    on.close={on.close()}
  >
    <label>"Installed on" <input type="date" value={edit @day}/></label>
  </FormDialog>
}

pub view ReturnForm(id: SaleId, sale: Sale, on.close) {
  var opened_with = Record.sale(id, sale)
  var day = Day.of(office.today)
  var reason = ""
  var refusal: Refusal? = none

  fn save() {
    returned = @day else fail Refusal.no_day
    await office.change(
      :event_form(@opened_with),
      book => book.register.record_return(id, returned, @reason, office.today),
    )
    toasts.show("Cancellation recorded.")
    on.close()
  }

  <FormDialog
    title="Record a cancellation"
    accept="Save cancellation"
    is_destructive={true}
    refusal={@refusal}
    on.submit={await save() catch why { @refusal = why }}
    on.close={on.close()}
  >
    <label>
      if sale.installed_on is none { "Cancelled on" } else { "The kit came back on" }
      <input type="date" value={edit @day}/>
    </label>
    <label>"Reason" <input value={edit @reason}/></label>
    if losses_on(id, @day) is some(losses) { <Losses losses={losses}/> }
  </FormDialog>
}

// This is none for a day that would be refused.
fn losses_on(id: SaleId, day: Day?) -> List<(AgentId, Int)>? {
  story.losses(office.register, id, try day, office.today) catch _ { return none }
}

view Losses(losses: List<(AgentId, Int)>) {
  <div class="preview" role="status">
    if losses.is_empty() {
      "Nothing will be taken back from anyone."
    } else {
      <strong>"This takes back, in KSh"</strong>
      <ul class="list">
        for (agent, loss) in losses key Int(agent) {
          <li><div>{office.roster.agent_name(agent)}</div><Amount of={-loss}/></li>
        }
      </ul>
      <small>
        "That includes any effect on bonuses. Statements that are paid stay as they are."
      </small>
    }
  </div>
}
