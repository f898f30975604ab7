// Paying a month, which is the one step in the book that can't be taken back.
import browser
import csv
import icons { Icon }
import widgets/toasts
import ../office
import ../parts/form_dialog { FormDialog }
import ../parts/month_state { state_of }
import ../rules/dates { month_name, month_text }
import ../rules/money { ksh }
import ../rules/payroll { Payroll }
import ../rules/refusal { Refusal }

pub view PayActions(payroll: Payroll, on.paid) {
  var reviewed: Payroll? = none

  <button disabled={payroll.total() == 0} on.click={download(payroll)}>
    <Icon name={icons.download}/>"Payment list"
  </button>
  if state_of(payroll.month) == :ready {
    <button class="primary" on.click={@reviewed = payroll}>
      "Pay {month_name(payroll.month)}"
    </button>
  }
  if @reviewed is some(shown) {
    <PayForm first_shown={shown} on.paid={on.paid()} on.close={@reviewed = none}/>
  }
}

// The form keeps the figures that it opened with, so that what's frozen is what the office agreed
// to.
view PayForm(first_shown: Payroll, on.paid, on.close) {
  var shown = first_shown
  var reference = ""
  var refusal: Refusal? = none

  fn pay() {
    await office.change(
      :checked_by_rule,
      book => book.pay(@shown, @reference.trim(), office.today),
    ) catch reason {
      @refusal = reason
      @shown = office.payroll_for(@shown.month) else @shown
      return
    }

    toasts.show("{month_text(@shown.month)} is paid.", kind: :success)
    on.paid()
    on.close()
  }

  <FormDialog
    title="Pay {month_text(@shown.month)}"
    accept="Mark as paid"
    refusal={@refusal}
    on.submit={await pay()}
    on.close={on.close()}
  >
    <p class="preview">
      <strong>
        "{ksh(@shown.total())} to {@shown.statements.count(it => it.payout() > 0).with_noun("agent", "agents")}"
      </strong>
    </p>
    <p>
      "This freezes the month's statements for good. Anything that's recorded later goes on the next ones. The book sends no money itself."
    </p>
    <label>"Payment reference, if any" <input value={edit @reference} autocomplete="off"/></label>
  </FormDialog>
}

fn download(payroll: Payroll) {
  // Below its heading, the list only has rows that give an agent just what their statement pays.
  claim before csv.Writer.write_row(_, row) {
    not csv.Writer.write_row called or any statement in payroll.statements {
      row == [statement.payee.name, statement.payee.phone, "{statement.pays()}"]
    }
  }

  // It has as many of those as there are agents to pay.
  claim csv.Writer.write_row.calls.size == 1 + payroll.statements.count(it => it.pays() > 0)

  // Phones are written just as they were typed. As codes they'd get a ', which a bulk payment can't
  // use.
  var sheet = csv.Writer.for_people(',')
  sheet.write_row(["Name", "Phone", "Amount"])
  for statement in payroll.statements {
    if statement.payout() == 0 { continue }
    sheet.write_row([statement.payee.name, statement.payee.phone, "{statement.payout()}"])
  }

  draft = if office.book.is_paid(payroll.month) { "" } else { "-draft" }

  // Without the byte-order mark, Excel garbles a name such as Ngũgĩ.
  Files.download(File(["\u{feff}{sheet.take_text()}"], "pay-{payroll.month}{draft}.csv"))
}
