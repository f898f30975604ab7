import test_tabs { css }
import ../desk { open_empty, open_small, rows }

with test_tabs

test "a kit needs all its figures, and a reversal period that reaches its milestone" {
  tab = open_empty("/setup")
  tab.click("Add a kit")
  tab.type("Name", "Radio")
  tab.type("KSh at installation", "1200")
  tab.click("Save kit")
  expect tab.is_visible("Fill in every figure.")
  tab.type("KSh at the milestone", "800")
  tab.type("Days open to reversal", "89")
  tab.click("Save kit")
  expect tab.is_visible("A sale has to stay open to reversal at least until its milestone.")
  tab.type("Days open to reversal", "100")
  tab.click("Save kit")
  expect rows(tab) == ["Radio KSh 1,200 KSh 800 90 days 100 days 10% Change Retire"]
}

test "changing or retiring a kit changes nobody's pay" {
  tab = open_small("/setup")
  tab.click("Change Lantern")
  tab.type("KSh at the milestone", "9000")
  tab.click("Save kit")
  expect rows(tab) == ["Lantern KSh 1,001 KSh 9,000 90 days 180 days 10% Change Retire"]
  tab.visit("/sales/1")
  tab.click("Correct")
  tab.click("Save sale")
  tab.click("Setup")
  tab.click("Retire Lantern")
  tab.click("Stop selling")
  expect tab.is_visible("Add each kit that you sell, with its commission.")
  tab.click("Pay")
  expect tab.texts(css(".stats dd")) == ["KSh 1,650", "−KSh 2,001", "KSh 0", "KSh 401", "KSh 50"]
}
