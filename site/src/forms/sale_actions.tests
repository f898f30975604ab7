import test_tabs { css, open_tab }
import ../desk { all_standing, february_pay, open_small, open_with, rows }

with test_tabs

test "an installation earns the first part, but can't come before the sale" {
  tab = open_small("/sales/6")
  tab.click("Record installation")
  tab.type("Installed on", "2027-02-24")
  tab.click("Save installation")
  expect tab.is_visible("A kit can't be installed before it's sold.")
  tab.type("Installed on", "2027-02-26")
  tab.click("Save installation")
  expect rows(tab)
    == ["D David Seller, at installation 1,001 – –", "D David Seller, at stay milestone – – 1,500"]
  expect not tab.is_visible("Record installation")
}

test "a cancellation says what it will take back, takes just that, and can be undone" {
  tab = open_with(all_standing(), "/sales/3")
  before = rows(tab)
  tab.click("Record cancellation")
  expect tab.texts(css(".preview li")) == ["Amina −100", "Brian −1,901"]
  tab.click("Save cancellation")
  expect rows(tab) == [
    "B Brian Seller, at installation 1,001 −1,001 –",
    "A Amina Leader, on Brian's installation 100 −100 –",
    "B Brian Difference to January 2027 bonus 900 −900 –",
  ]

  tab.click("Undo cancellation")
  tab.click("Undo it")
  expect rows(tab) == before
}

test "a sale that's cancelled before installation costs nobody anything" {
  tab = open_small("/sales/6")
  tab.click("Record cancellation")
  expect tab.is_visible("Nothing will be taken back from anyone.")
  tab.click("Save cancellation")
  expect tab.texts(css("h1")) == ["Akinyi Cancelled"]
  expect tab.is_visible("Nobody earns anything from this sale.")
}

test "when two tabs cancel the same sale, the second is refused" {
  first = open_small("/sales/3")
  second = open_tab("/sales/3")
  for tab in [first, second] { tab.click("Record cancellation") }
  for tab in [first, second] { tab.click("Save cancellation") }
  expect second.is_visible("This sale has already been cancelled.")
}

test "a sale is removed only after a yes" {
  tab = open_small("/sales/6")
  for answer in ["Cancel", "Remove"] {
    expect tab.texts(css("h1")) == ["Akinyi To install"]
    tab.click("More")
    tab.click("Remove this sale")
    tab.click(answer)
  }

  expect tab.address() == "/sales" and rows(tab).size == 5
}

test "a yes to undoing a cancellation doesn't erase one that another tab has recorded since" {
  (asking, other) = (open_small("/sales/4"), open_tab("/sales/4"))
  asking.click("Undo cancellation")
  for button in ["Undo cancellation", "Undo it", "Record cancellation", "Save cancellation"] {
    other.click(button)
  }

  asking.click("Undo it")
  expect asking.has_text(css(".toast[data-kind=error]"), "changed in another tab")
  expect february_pay(asking)[1] == 1500
  asking.visit("/pay?month=2027-03")
  expect rows(asking).any(row => row.starts_with("B Brian") and row.contains("−KSh 1,901"))
}

test "that yes goes ahead if the other tab has only logged a visit to someone else" {
  (asking, other) = (open_small("/sales/4"), open_tab("/sales/3"))
  asking.click("Undo cancellation")
  for button in ["Log a visit", "Save visit"] { other.click(button) }
  asking.click("Undo it")
  expect asking.texts(css("h1")) == ["Kamau Settling in"] and other.count(css(".visits li")) == 1
}
