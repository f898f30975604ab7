import test_tabs { css, open_tab, wait }
import ../desk { after_shortfall, open_small, open_with, rows }
import ../page_steps { answer, fill_in }

with test_tabs

test "paying a month freezes it, and a return that's recorded afterward goes on the next" {
  tab = open_small("/pay")
  tab.click("Pay February")
  expect tab.is_visible("KSh 50 to 1 agent")
  tab.type("Payment reference, if any", "Batch 7")
  tab.click("Mark as paid")
  expect tab.texts(css("h1")) == ["Pay for February 2027 Paid"]
  expect tab.is_visible("Paid on 1 Mar 2027 (Batch 7). These statements will never change.")
  paid = rows(tab)

  tab.visit("/sales/3")
  tab.click("Record cancellation")
  tab.type("The kit came back on", "2027-02-28")
  tab.click("Save cancellation")
  tab.visit("/pay?month=2027-02")
  expect rows(tab) == paid
  tab.type("Month", "2027-03")
  expect rows(tab)[1] == "B Brian – – – −1,001 – −401 – −KSh 1,402 carried on"
}

test "a month can be paid once it's over, even in a page that was left open" {
  open_small("/pay").close()
  wait(30 * 24h + 14h)  // It's now an hour before the end of March.
  tab = open_tab("/pay")
  tab.click("Pay February")
  tab.click("Mark as paid")
  tab.type("Month", "2027-03")
  expect not tab.is_visible("Pay March")
  wait(62m)
  expect tab.is_visible("Pay March")
}

test "two tabs can't both pay a month" {
  first = open_small("/pay")
  second = open_tab("/pay")
  for tab in [first, second] { tab.click("Pay February") }
  for tab in [first, second] { tab.click("Mark as paid") }
  expect second.is_visible("That month has been paid, so it can't change.")
}

test "figures that change in another tab have to be agreed to again" {
  paying = open_small("/pay")
  paying.click("Pay February")
  other = open_tab("/sales/6")
  other.click("Record installation")
  other.type("Installed on", "2027-02-26")
  other.click("Save installation")
  paying.click("Mark as paid")
  expect paying.has_text(css("dialog .alert"), "The figures have changed")
  expect paying.is_visible("KSh 1,051 to 2 agents")
  paying.click("Mark as paid")
  expect paying.texts(css(".stats dd"))[4] == "KSh 1,051"
}

test "the payment list has those who get something, and says if it's a draft" {
  tab = open_small("/agents/1")
  tab.click("Edit")
  tab.type("M-Pesa phone", "0700 000 101")
  tab.click("Save agent")
  tab.click("Pay")
  tab.click("Payment list")
  file = tab.downloads()[0]
  expect file.name == "pay-2027-02-draft.csv"
  expect file.text().lines()[1..] == ["Amina,0700 000 101,50"]
}

test "the payment list has an agent's pay, which is less than their lines after a shortfall" {
  tab = open_with(after_shortfall(), "/pay")
  tab.click("Payment list")
  expect tab.downloads()[0].text().lines()[1..] == ["Amina,,100", "Brian,,600"]
}

test "a paid month's payment list keeps the phones that it was paid with" {
  tab = open_small("/agents/1")
  fill_in(tab, "Edit", [("M-Pesa phone", "0700 000 101")])
  for button in ["Save agent", "Pay", "Pay February", "Mark as paid"] { tab.click(button) }
  tab.visit("/agents/1")
  fill_in(tab, "Edit", [("M-Pesa phone", "0711 000 101")])
  expect answer(tab, "Save agent") == :accepted
  tab.visit("/pay?month=2027-02")
  tab.click("Payment list")
  file = tab.downloads()[0]
  expect file.name == "pay-2027-02.csv" and file.text().lines()[1..] == ["Amina,0700 000 101,50"]
}
