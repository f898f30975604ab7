import test_tabs { css }
import ../desk { february_pay, open_empty, open_small, rows }
import ../page_steps { answer, begin_lake_appointment }

with test_tabs

test "a team is built up from nothing, and a name that's taken is refused" {
  tab = open_empty("/teams")
  tab.click("Add a team")
  tab.type("Name", "Coast")
  tab.click("Save team")
  for _ in 0..2 {
    tab.click("Add an agent")
    tab.type("Name", "Salim")
    tab.type("Team", "1")
    tab.type("From", "2027-02-01")
    tab.click("Save agent")
  }

  expect tab.has_text(css("dialog .alert"), "That name is already in the book.")
  tab.click("Close")
  expect tab.texts(css(".team hgroup")) == ["Coast 1 agent, led by nobody"]
  expect tab.texts(css(".bar")) == ["Member from 1 Feb 2027"]

  // The chart runs from January to March, which is 90 days, and February begins after 31 of them.
  style = tab.attribute(css(".bar"), "style") else ""
  expect style.contains("left: 34.4%") and style.contains("width: 65.6%")
}

test "an agent whose joining day is missing isn't half added" {
  tab = open_small("/teams")
  tab.click("Add an agent")
  tab.type("Name", "Salim")
  tab.type("Team", "1")
  tab.type("From", "")
  tab.click("Save agent")
  expect tab.is_visible("Enter the date.")
  tab.click("Close")
  expect tab.texts(css(".unattached a")) == ["D David"]
}

test "a handover in a paid month moves only the portions of sales made since, and can be removed" {
  tab = open_small("/teams")
  begin_lake_appointment(tab, "2", "2027-01-07")
  expect tab.has_text(css(".preview"), "That month has been paid.")
  tab.click("Save leader")
  expect tab.texts(css(".bar")) == [
    "Leader until 6 Jan 2027",
    "Member from 7 Jan 2027",
    "Member until 6 Jan 2027",
    "Leader from 7 Jan 2027",
    "Leader",
  ]
  tab.click("Pay")
  expect rows(tab)[..2] == [
    "A Amina – 150 – −100 −100 – – −KSh 50 carried on",
    "B Brian 1,500 100 – −1,901 – – – −KSh 301 carried on",
  ]

  tab.click("Teams")
  tab.click("Appointments in Lake")
  tab.click("Remove Brian to lead from 7 Jan 2027")
  expect answer(tab, "Remove") == :accepted
  expect tab.texts(css(".bar")) == ["Leader", "Member", "Leader"]
}

test "the line for today is drawn behind every bar" {
  tab = open_small("/teams")
  expect tab.count(css(".bar")) == 3 and tab.count(css(".now ~ .bar")) == 3
}

test "a second appointment from one day is refused, until the first is removed" {
  tab = open_small("/teams")
  begin_lake_appointment(tab, "2", "2026-01-01")
  expect answer(tab, "Save leader")
    == :refused("Lake already has an appointment from 1 Jan 2026: Amina to lead. Remove it first.")
  expect february_pay(tab)[..2] == [50, -401]

  tab.click("Close")
  tab.click("Appointments in Lake")
  tab.click("Remove Amina to lead from 1 Jan 2026")
  expect answer(tab, "Remove") == :accepted
  begin_lake_appointment(tab, "2", "2026-01-01")
  expect answer(tab, "Save leader") == :accepted
  expect february_pay(tab)[..2] == [-460, 109]
}
