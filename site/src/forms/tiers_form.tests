import test_tabs { css }
import ../desk { open_small }
import ../page_steps { answer, fill_in }

with test_tabs

test "new tiers start in a month that isn't paid, and have to rise" {
  tab = open_small("/setup")
  tab.click("Set the tiers")
  expect tab.texts(css("dialog option"))[0] == "February 2027"
  tab.click("Add a tier")
  tab.type("Kits for tier 2", "1")
  tab.click("Save tiers")
  expect tab.is_visible("Fill in every figure.")
  tab.type("Bonus for tier 2", "950")
  tab.click("Save tiers")
  expect tab.has_text(css("dialog .alert"), "Each tier needs more kits and a larger bonus")
  tab.click("Remove tier 1")
  tab.click("Save tiers")
  expect tab.texts(css(".tiers li"))
    == ["From March 2027 1 kit KSh 950", "From January 2026 3 kits KSh 900"]
  tab.click("Pay")
  expect tab.texts(css(".stats dd")) == ["KSh 1,650", "−KSh 2,001", "KSh 0", "KSh 401", "KSh 50"]
}

test "tiers can start in a month that's over but not yet paid" {
  tab = open_small("/setup")
  tab.click("Set the tiers")
  tab.type("Starting in", "2027-02")
  tab.click("Save tiers")
  expect tab.texts(css(".tiers li"))[0] == "From February 2027 3 kits KSh 900"
}

test "a tier whose figures don't read isn't dropped as a blank row" {
  tab = open_small("/setup")
  tab.click("Set the tiers")
  tab.click("Add a tier")
  tab.type("Kits for tier 1", "2.5")
  tab.type("Bonus for tier 1", "900/=")
  tab.click(each("Add a tier", "Remove tier 2"))
  expect answer(tab, "Save tiers")
    == :refused("“2.5” can't be used. Enter a whole number from 1 to 999.")
  tab.type("Kits for tier 1", "2")
  tab.type("Bonus for tier 1", "900")
  expect answer(tab, "Save tiers") == :accepted
  expect tab.texts(css(".tiers li"))[0] == "From March 2027 2 kits KSh 900"
}

test "a bonus that doesn't read is quoted, and emptying the only tier ends bonuses from then on" {
  tab = open_small("/setup")
  fill_in(tab, "Set the tiers", [("Bonus for tier 1", "900/=")])
  expect answer(tab, "Save tiers")
    == :refused("“900/=” can't be used. Enter a whole number from 0 to 10,000,000.")
  for field in ["Kits for tier 1", "Bonus for tier 1"] { tab.type(field, "") }
  expect answer(tab, "Save tiers") == :accepted
  expect tab.texts(css(".tiers li"))
    == ["From March 2027 No bonus", "From January 2026 3 kits KSh 900"]
}
