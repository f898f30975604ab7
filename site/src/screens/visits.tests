import test_tabs { css, open_tab }
import ../desk { open_small, rows }
import ../page_steps { answer, log_visit }

with test_tabs

test "only the customer whose milestone is near is worth a visit, until they've had one" {
  tab = open_small("/visits")
  expect rows(tab) == [
    "Otieno Bondo Brian, Chebet Due soon No visit since the installation. in 11 days 12 Mar 2027 1,650 1,101 Log visit",
  ]
  expect tab.texts(css(".at-stake strong")) == ["KSh 2,751"]
  tab.click("Log visit to Otieno")
  tab.click("Save visit")
  expect tab.is_visible("There's nobody to visit just now.")

  tab.click("All upcoming (3)")
  expect tab.texts(css("tbody .badge")) == ["Seen lately", "Not yet", "Not yet"]
  expect tab.texts(css(".at-stake strong")) == ["KSh 8,253"]
}

test "a customer who's found at risk goes to the top, here and on the statement" {
  tab = open_small("/sales/5")
  tab.click("Log a visit")
  tab.type("Visited on", "2027-01-06")
  tab.click("They might give the kit back")
  tab.type("Note", "Flat battery.")
  tab.click("Save visit")
  expect tab.is_visible("A visit can't come before the installation.")
  tab.type("Visited on", "2027-02-26")
  tab.click("Save visit")
  expect tab.texts(css(".visits li")) == ["26 Feb 2027 Flat battery. At risk Remove"]

  tab.click("Visits")
  expect tab.texts(css("tbody a")) == ["Mutua", "Otieno"]
  expect rows(tab)[0].contains(
    "At risk when visited on 26 Feb 2027: Flat battery. in 37 days 7 Apr 2027 1,650 1,101"
  )
  tab.visit("/pay/2027-02/2")
  expect tab.texts(css(".calls a")) == ["Mutua", "Otieno"]
}

test "a customer who's found at risk after their milestone is listed, with all that they've earned" {
  tab = open_small("/sales/1")
  tab.click("Log a visit")
  tab.type("Visited on", "2027-02-18")
  tab.click("They might give the kit back")
  tab.click("Save visit")

  tab.click("Visits")
  expect rows(tab)[0]
    == "Wanjiru Bondo Brian At risk At risk when visited on 18 Feb 2027. in 69 days Safe from reversal on 9 May 2027 – 2,751 Log visit"
  tab.click("Overview")
  expect tab.texts(css(".top-visits small"))[0] == "KSh 2,751 at stake, safe in 69 days"
  expect tab.texts(css(".hero dd")) == ["KSh 4,950", "3", "1"]
  tab.visit("/pay/2027-02/2")
  expect tab.texts(css(".calls .stake"))[0]
    == "Safe from reversal on 9 May 2027 A return would take back KSh 2,501"
}

test "each customer's stake has the bonus that hangs on them, and the total has it once" {
  tab = open_small("/sales/4")
  tab.click("Undo cancellation")
  tab.click("Undo it")
  for address in ["/sales/3", "/sales/5"] {
    tab.visit(address)
    tab.click("Log a visit")
    tab.click("They might give the kit back")
    tab.click("Save visit")
  }

  tab.click("Visits")
  expect tab.texts(css("tbody a")) == ["Njeri", "Mutua", "Otieno"]
  expect tab.texts(css("tbody .amount")) == ["1,650", "2,001", "1,650", "2,001", "1,650", "1,101"]
  expect tab.texts(css(".at-stake strong")) == ["KSh 9,153"]
  tab.visit("/pay/2027-02/2")
  expect tab.texts(css(".calls .stake"))[..2] == [
    "KSh 1,500 on 5 Apr 2027 A return would take back KSh 1,901",
    "KSh 1,500 on 7 Apr 2027 A return would take back KSh 1,901",
  ]
}

test "a visit is removed only after a yes, and its customer is then worth one again" {
  (tab, list) = (open_small("/sales/2"), open_tab("/visits"))
  log_visit(tab, "2027-03-01")
  for button in ["Cancel", "Remove"] {
    expect list.is_visible("There's nobody to visit just now.")
    tab.click("Remove the visit on 1 Mar 2027")
    expect answer(tab, button) == :accepted
  }

  expect tab.is_visible("Nobody has visited this customer yet.")
  expect rows(list) == [
    "Otieno Bondo Brian, Chebet Due soon No visit since the installation. in 11 days 12 Mar 2027 1,650 1,101 Log visit",
  ]
}

test "removing a visit changes the open statements' lists, and not a paid one's" {
  tab = open_small("/sales/2")
  for day in ["2027-01-10", "2027-01-20"] { log_visit(tab, day) }
  tab.click("Pay")
  tab.click("Pay February")
  tab.click("Mark as paid")
  tab.visit("/sales/2")
  tab.click("Remove the visit on 20 Jan 2027")
  expect answer(tab, "Remove") == :accepted
  for (month, last) in [("02", 20), ("03", 10)] {
    tab.visit("/pay/2027-{month}/2")
    expect tab.texts(css(".calls small"))[1] == "All was well on {last} Jan 2027."
  }
}
