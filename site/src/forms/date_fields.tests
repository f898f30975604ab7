// A date that doesn't read must never be taken for a blank, in any form.
import test_tabs { BrowserTab, css, open_tab }
import ../desk { day, february_pay, open_small, small_book, stored }
import ../page_steps { add_seller, answer, begin_brians_sale, press_date }
import ../rules/sale { SaleId }

with test_tabs

table DateField | address: Str | opener: Str             | label: Str                     | accept: Str {
  correction    | "/sales/3"   | "Correct"               | "Installed on, if it has been" | "Save sale"
  late_entry    | "/sales/6"   | "Correct"               | "Installed on, if it has been" | "Save sale"
  sale          | "/sales/3"   | "Correct"               | "Sold on"                      | "Save sale"
  installation  | "/sales/6"   | "Record installation"   | "Installed on"                 | "Save installation"
  cancellation  | "/sales/3"   | "Record cancellation"   | "The kit came back on"         | "Save cancellation"
  visit         | "/sales/3"   | "Log a visit"           | "Visited on"                   | "Save visit"
  move          | "/agents/2"  | "Move to another team"  | "From"                         | "Save move"
  appointment   | "/teams"     | "Change leader of Lake" | "From"                         | "Save leader"
}

table Slip   | keys: Str {
  impossible | "0 2 2 9 2 0 2 7"
  short_year | "0 2 2 6 2 7"
  far_year   | "0 2 2 6 3 0 2 7"
  no_year    | "0 2 2 6 backspace"
}

const erase_date = "backspace tab backspace tab backspace"

fn begin(field: DateField, slip: Slip) -> BrowserTab {
  tab = open_small(field.address)
  tab.click(field.opener)
  if field == :move { tab.type("Team", "2") }
  if field == :appointment { tab.type("Leader", "2") }
  press_date(tab, field.label, slip.keys)
  tab
}

test "no form saves a date that's impossible or half typed, until it's mended" {
  set_time_limit(120s)
  field = each(DateField.all)
  tab = begin(field, each(Slip.all))
  tab.click(css("dialog h2"))
  for _ in 0..2 { expect answer(tab, field.accept) != :accepted }
  press_date(tab, field.label, if field == :sale { "0 1 0 4 2 0 2 7" } else { "0 2 2 6 2 0 2 7" })
  expect answer(tab, field.accept) == :accepted and stored(tab) != small_book()
}

// Ways for the sale's form to be drawn again.
type Redraw = list_sellers | add_seller | drop_seller | other_tab

test "whatever is done before saving, such an installation date is never saved as none" {
  set_time_limit(120s)
  field = each(DateField.correction, :late_entry)
  tab = begin(field, each(Slip.all))
  match each(Redraw.all) {
    :list_sellers => tab.click("Sold by")
    :add_seller => add_seller(tab, "Chebet", searches: false)
    :drop_seller => {
      add_seller(tab, "Chebet", searches: false)
      tab.click("Remove: Chebet")
    }
    :other_tab => {
      other = open_tab("/agents/2")
      other.click("Edit")
      other.type("Name", "Brian Otieno")
      other.click("Save agent")
    }
  }

  tab.click("Phone")
  expect answer(tab, field.accept) != :accepted
  is_mended = field == :late_entry
  mending = if is_mended { "0 2 2 6 2 0 2 7" } else { erase_date }
  press_date(tab, field.label, mending)
  tab.click("Sold by")
  tab.click("Phone")
  expect answer(tab, field.accept) == :accepted
  expect stored(tab).register.sales[SaleId(if is_mended { 6 } else { 3 })].installed_on
    == if is_mended { some(day("2027-02-26")) } else { none }
}

test "an impossible installation date isn't saved as none after a click on Sold by" {
  is_new = each(false, true)
  tab = begin_brians_sale(is_new)
  press_date(tab, DateField.correction.label, each("0 2 2 9 2 0 2 7", "0 1 0 5 2 7"))
  for target in ["Sold by", "Phone", "Save sale"] { tab.click(target) }
  expect stored(tab) == small_book() and february_pay(tab)[1] == -401

  press_date(tab, DateField.correction.label, erase_date)
  expect answer(tab, "Save sale") == :accepted
  expect tab.texts(css("h1")) == [if is_new { "Zawadi To install" } else { "Njeri To install" }]
  expect february_pay(tab)[..2] == if is_new { [50, -401] } else { [-50, -1402] }
}
