import widgets/toasts
import ../office
import ../parts/form_dialog { FormDialog }
import ../rules/dates { Day }
import ../rules/refusal { Refusal }
import ../rules/sale { SaleId, Visit }

pub view VisitForm(id: SaleId, customer: Str, on.close) {
  var day = Day.of(office.today)
  var is_at_risk = false
  var note = ""
  var refusal: Refusal? = none

  fn save() {
    visit = Visit { on: @day else fail Refusal.no_day, is_at_risk: @is_at_risk, note: @note.trim() }
    await office.change(:unchecked, book => book.register.record_visit(id, visit, office.today))
    toasts.show("Visit recorded.", kind: :success)
    on.close()
  }

  <FormDialog
    title="Visit to {customer}"
    accept="Save visit"
    refusal={@refusal}
    on.submit={await save() catch reason { @refusal = reason }}
    on.close={on.close()}
  >
    <label>"Visited on" <input type="date" value={edit @day}/></label>
    <label><input type="checkbox" checked={edit @is_at_risk}/>"They might give the kit back"</label>
    <label>"Note" <input value={edit @note} autocomplete="off"/></label>
  </FormDialog>
}
