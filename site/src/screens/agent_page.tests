import test_tabs { css }
import ../desk { after_import, february_pay, open_small, open_with, rows }
import ../page_steps { answer, begin_move }

with test_tabs

test "an agent's page adds up what they've earned, been paid and have to come" {
  tab = open_small("/agents/2")
  expect tab.texts(css("hgroup")) == ["Brian Member of Lake"]
  expect tab.texts(css(".stats div")) == [
    "Earned, after reversals KSh 5,104",
    "Paid out KSh 5,505",
    "To come off later pay KSh 401",
    "Waiting on milestones KSh 3,900",
  ]
  expect tab.texts(css(".statements li")) == [
    "March 2027 Still running KSh 0",
    "February 2027 Ready to pay KSh 0",
    "January 2027 Paid KSh 3,903",
    "December 2026 Paid KSh 601",
    "November 2026 Paid KSh 1,001",
  ]

  tab.visit("/agents/1")
  expect tab.texts(css(".stats div"))[2] == "Still to pay KSh 50"
  expect tab.texts(css(".statements li"))[1] == "February 2027 Ready to pay KSh 50"
}

test "an agent's earlier sales stay with their old leader when they move" {
  tab = open_small("/agents/2")
  tab.click("Move to another team")
  tab.click("Save move")
  expect tab.is_visible("That's how things already stand on that day.")
  tab.type("Team", "2")
  tab.type("From", "2027-01-07")
  tab.click("Save move")
  expect tab.texts(css(".moves li > div")) == ["From 7 Jan 2027: Rift", "From 1 Jan 2026: Lake"]
  tab.visit("/sales/3")
  expect rows(tab).has("A Amina Leader, on Brian's stay milestone – – 150")
  tab.visit("/sales/5")
  expect rows(tab).has("C Chebet Leader, on Brian's stay milestone – – 150")
}

test "a move that was a mistake can be removed" {
  tab = open_small("/agents/3")
  expect tab.texts(css("hgroup p")) == ["Leads Rift"]
  tab.click("Remove Rift from 1 Jan 2026")
  expect answer(tab, "Remove") == :accepted
  expect tab.texts(css("hgroup p")) == ["In no team"]
  expect tab.texts(css(".stats div"))[2] == "To come off later pay KSh 40"
}

test "a new name shows on open statements, and paid ones keep the old" {
  tab = open_small("/agents/2")
  tab.click("Edit")
  tab.type("Name", "Brian Otieno")
  tab.click("Save agent")
  tab.click("February 2027")
  expect tab.texts(css("h1")) == ["Brian Otieno"]
  tab.visit("/pay/2027-01/2")
  expect tab.texts(css("h1")) == ["Brian"]
}

test "a second move from one day is refused, and one from the next day can be removed again" {
  tab = open_with(after_import(), "/agents/2")
  begin_move(tab, "2", "2027-02-01")
  expect answer(tab, "Save move") == :accepted
  in_rift = [50, 1201, 600, 1001]
  expect february_pay(tab) == in_rift
  begin_move(tab, "", "2027-02-01")
  expect answer(tab, "Save move")
    == :refused("Brian already has a move from 1 Feb 2027: Rift. Remove it first.")

  tab.click("Close")
  begin_move(tab, "", "2027-02-02")
  expect answer(tab, "Save move") == :accepted
  expect february_pay(tab) == [50, 1201, 440, 1001]
  tab.click("Remove no team from 2 Feb 2027")
  expect answer(tab, "Remove") == :accepted
  expect february_pay(tab) == in_rift
}
