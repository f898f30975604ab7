import test_tabs { css }
import ../desk { all_standing, open_small, open_with, rows }

with test_tabs

test "a shared sale shows what's earned and what's to come, for sellers and leaders" {
  tab = open_small("/sales")
  tab.click("Otieno")
  expect rows(tab) == [
    "B Brian Seller, at installation 601 – –",
    "A Amina Leader, on Brian's installation 60 – –",
    "C Chebet Seller, at installation 400 – –",
    "C Chebet Leader, on Chebet's installation 40 – –",
    "B Brian Seller, at stay milestone – – 900",
    "A Amina Leader, on Brian's stay milestone – – 90",
    "C Chebet Seller, at stay milestone – – 600",
    "C Chebet Leader, on Chebet's stay milestone – – 60",
  ]
  expect tab.texts(css(".sum-up")) == ["KSh 1,101 earned and kept, and KSh 1,650 still to come."]
  expect tab.texts(css(".sellers li")) == [
    "Brian Lake, led by Amina on the sale date 60%",
    "Chebet Rift, led by Chebet on the sale date 40%",
  ]
  expect tab.texts(css(".journey .done")) == ["Sold 10 Dec 2026", "Installed 12 Dec 2026"]
  expect tab.texts(css(".journey .ahead"))
    == ["90-day milestone 12 Mar 2027", "Safe from reversal 10 Jun 2027"]
}

test "a reversed sale shows what was taken back, and where its journey ended" {
  tab = open_small("/sales/4")
  expect rows(tab) == [
    "B Brian Seller, at installation 1,001 −1,001 –",
    "A Amina Leader, on Brian's installation 100 −100 –",
    "B Brian Difference to January 2027 bonus 900 −900 –",
  ]
  expect tab.texts(css(".journey li")) == [
    "Sold 6 Jan 2027",
    "Installed 6 Jan 2027",
    "Kit came back 20 Feb 2027",
    "90-day milestone Not reached",
    "Safe from reversal Not reached",
  ]
}

test "a sale shows the difference that it makes to a bonus, if it makes any" {
  tab = open_with(all_standing(), "/sales/3")
  expect rows(tab)[2] == "B Brian Difference to January 2027 bonus 900 – –"
  expect tab.texts(css(".sum-up")) == ["KSh 2,001 earned and kept, and KSh 1,650 still to come."]

  tab.visit("/sales/4")
  tab.click("Record cancellation")
  tab.click("Save cancellation")
  tab.visit("/sales/3")
  expect rows(tab)[2] == "B Brian Seller, at stay milestone – – 1,500"
  expect tab.texts(css(".sum-up")) == ["KSh 1,101 earned and kept, and KSh 1,650 still to come."]
}

test "an address that names no sale says so" {
  expect open_small("/sales/99").is_visible("There's no such sale in this book")
}
