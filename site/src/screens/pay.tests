import test_tabs { css }
import ../desk { open_empty, open_small, rows }

with test_tabs

test "the month that's due is shown first, with each agent's figures" {
  tab = open_small("/pay")
  expect tab.texts(css("h1")) == ["Pay for February 2027 Ready to pay"]
  expect tab.texts(css(".stats dd")) == ["KSh 1,650", "−KSh 2,001", "KSh 0", "KSh 401", "KSh 50"]
  expect rows(tab) == [
    "A Amina – 150 – −100 – – 50",
    "B Brian 1,500 – – −1,901 – – – −KSh 401 carried on",
    "C Chebet – – – – – – –",
  ]
}

test "a paid month still has the sale that has come back since" {
  tab = open_small("/pay")
  tab.type("Month", "2027-01")
  expect tab.is_visible("Paid on 3 Feb 2027. These statements will never change.")
  expect rows(tab) == ["A Amina – 300 – – – – 300", "B Brian 3,003 – 900 – – – 3,903"]
}

test "a shortfall pays nothing, and is brought into the next month" {
  tab = open_small("/sales/3")
  tab.click("Record cancellation")
  tab.type("The kit came back on", "2027-02-28")
  tab.click("Save cancellation")
  tab.visit("/pay")
  expect rows(tab)[1] == "B Brian 1,500 – – −2,902 – – – −KSh 1,402 carried on"
  expect tab.texts(css(".stats div")) == [
    "Earned KSh 1,650",
    "Reversals −KSh 3,102",
    "Corrections KSh 0",
    "Shortfalls carried on KSh 1,452",
    "To pay KSh 0",
  ]
  tab.type("Month", "2027-03")
  expect rows(tab)[1] == "B Brian – – – – – −1,402 – −KSh 1,402 carried on"
}

test "an empty book has only this month, with nothing to pay" {
  tab = open_empty("/pay")
  expect tab.is_visible("Nobody has anything on a statement for this month.")
  tab.visit("/pay?month=2020-01")
  expect tab.is_visible("There's no such month in this book")
}
