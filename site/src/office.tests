import test_tabs { BrowserTab, css, open_tab }
import ./desk { open_small, store, stored, stored_text }
import ./page_steps { Reply, answer, fill_in }

with test_tabs

fn pay_february(tab: BrowserTab) {
  tab.click("Pay February")
  tab.click("Mark as paid")
}

fn february() -> List<Text> { open_tab("/pay?month=2027-02").texts(css("h1")) }

test "a month isn't shown as paid if the browser couldn't save that, and can be paid once it can" {
  tab = open_small("/pay")
  tab.set_storage_full(true)
  pay_february(tab)
  expect tab.texts(css("h1")) == ["Pay for February 2027 Ready to pay"]
  expect tab.has_text(css("dialog .alert"), "couldn't save")

  tab.set_storage_full(false)
  tab.click("Mark as paid")
  expect february() == ["Pay for February 2027 Paid"]
}

test "a tab whose save once failed doesn't undo a month that another tab has paid since" {
  editing = open_small("/agents/2")
  editing.set_storage_full(true)
  editing.click("Edit")
  editing.type("M-Pesa phone", "0700 000 102")
  editing.click("Save agent")
  editing.set_storage_full(false)
  editing.press("escape")

  pay_february(open_tab("/pay"))
  editing.click("Edit")
  editing.type("M-Pesa phone", "0711 000 102")
  editing.click("Save agent")
  expect february() == ["Pay for February 2027 Paid"]
}

test "a yes that's given after the book has become unreadable doesn't save an empty one over it" {
  tab = open_small("/setup")
  tab.click("Retire Lantern")
  store(tab, "from a newer page")
  tab.click("Stop selling")
  expect stored_text(tab) == "from a newer page"
}

data Deed { tab: Size, is_pay: Bool = false, is_storage_full: Bool = false }

fn any_deed(tab: Size) -> Deed {
  Deed { tab, is_pay: each(false, true), is_storage_full: each(false, true) }
}

test "whatever two tabs do, just the changes that they accept are in the stored book" {
  set_time_limit(120s)
  deeds = [any_deed(0), any_deed(each(0, 1)), Deed { tab: 0 }, Deed { tab: 1 }]
  tabs = [open_small("/agents/1"), open_tab("/agents/2")]
  var phones: List<Text> = ["", "", "", ""], is_paid = false
  for at, deed in deeds {
    tab = tabs[deed.tab]
    tab.set_storage_full(deed.is_storage_full)
    reply: Reply = if deed.is_storage_full {
      :refused(Refusal.not_saved.sentence())
    } else {
      :accepted
    }

    if deed.is_pay and not is_paid {
      tab.click("Pay")
      tab.click("Pay February")
      expect answer(tab, "Mark as paid") == reply
      is_paid = not deed.is_storage_full
      if not is_paid { tab.click("Close") }
      tab.back()
    } else {
      fill_in(tab, "Edit", [("M-Pesa phone", "070{at}")])
      expect answer(tab, "Save agent") == reply
      if deed.is_storage_full { tab.click("Close") } else { phones[deed.tab] = "070{at}" }
    }

    tab.set_storage_full(false)
    expect stored(tab).register.roster.agents.map((_, agent) => agent.phone) == phones
    expect stored(tab).paid.size == if is_paid { 4 } else { 3 }
  }
}
