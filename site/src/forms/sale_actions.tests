import test_tabs { css }
import ../desk { all_standing, february_pay, open_small, open_with, rows }
import ../page_steps { add_seller, begin_sale, fill_in }

with test_tabs

test "an installation earns the first part, but can't come before the sale" {
  tab = open_small("/sales/6")
  tab.click("Record installation")
  tab.type("Installed on", "2027-02-24")
  tab.click("Save installation")
  expect tab.is_visible("A kit can't be installed before it's sold.")
  tab.type("Installed on", "2027-02-26")
  tab.click("Save installation")
  expect rows(tab)
    == ["D David Seller, at installation 1,001 – –", "D David Seller, at stay milestone – – 1,500"]
  expect not tab.is_visible("Record installation")
}

test "a cancellation says what it will take back, takes just that, and can be undone" {
  tab = open_with(all_standing(), "/sales/3")
  before = rows(tab)
  tab.click("Record cancellation")
  expect tab.texts(css(".preview li")) == ["Amina −100", "Brian −1,901"]
  tab.click("Save cancellation")
  expect rows(tab) == [
    "B Brian Seller, at installation 1,001 −1,001 –",
    "A Amina Leader, on Brian's installation 100 −100 –",
    "B Brian Difference to January 2027 bonus 900 −900 –",
  ]

  tab.click("Undo cancellation")
  tab.click("Undo it")
  expect rows(tab) == before
}

test "a sale that's cancelled before installation costs nobody anything" {
  tab = open_small("/sales/6")
  tab.click("Record cancellation")
  expect tab.is_visible("Nothing will be taken back from anyone.")
  tab.click("Save cancellation")
  expect tab.texts(css("h1")) == ["Akinyi Cancelled"]
  expect tab.is_visible("Nobody earns anything from this sale.")
}

test "a sale is removed only after a yes" {
  tab = open_small("/sales/6")
  for answer in ["Cancel", "Remove"] {
    expect tab.texts(css("h1")) == ["Akinyi To install"]
    tab.click("More")
    tab.click("Remove this sale")
    tab.click(answer)
  }

  expect tab.address() == "/sales" and rows(tab).size == 5
}

test "a kit that comes back on the 180th day takes nothing, and a day sooner takes it all" {
  tab = begin_sale("Zawadi")
  add_seller(tab, "David")
  for field in ["Sold on", "Installed on, if it has been"] { tab.type(field, "2026-08-01") }
  tab.click("Save sale")
  fill_in(tab, "Record cancellation", [("The kit came back on", "2027-01-28")])
  expect tab.is_visible("Nothing will be taken back from anyone.")
  tab.click("Save cancellation")
  expect tab.texts(css("h1")) == ["Zawadi Returned late"] and february_pay(tab)[3] == 2501

  for button in ["Undo cancellation", "Undo it"] { tab.click(button) }
  fill_in(tab, "Record cancellation", [("The kit came back on", "2027-01-27")])
  expect tab.texts(css(".preview li")) == ["David −2,501"]
  tab.click("Save cancellation")
  expect tab.texts(css("h1")) == ["Zawadi Reversed"] and february_pay(tab)[3] == 0
}
