import test_tabs { css, open_tab, wait }
import ./desk { open_small, rows }
import ./page_steps { add_seller, begin_lake_appointment, fill_in }

with test_tabs

test "README.md's example goes from an empty book to a paid statement, on any day" {
  set_time_limit(120s)
  wait(each(0, 30, 365, 3000) * 24h)  // The second is a month's last day, and the third a leap day.
  tab = open_tab("/")
  for button in ["Open my own book", "Setup"] { tab.click(button) }
  fill_in(tab, "Add a kit", [
    ("Name", "Lantern"),
    ("KSh at installation", "1000"),
    ("KSh at the milestone", "1500"),
  ])
  for button in ["Save kit", "Teams"] { tab.click(button) }
  fill_in(tab, "Add a team", [("Name", "Lake")])
  tab.click("Save team")
  for name in ["Amina", "Brian"] {
    fill_in(tab, "Add an agent", [("Name", name), ("Team", "Lake"), ("From", "2026-01-01")])
    tab.click("Save agent")
  }

  begin_lake_appointment(tab, "1", "2026-01-01")
  for button in ["Save leader", "Sales"] { tab.click(button) }
  fill_in(tab, "Record a sale", [
    ("Customer", "Wanjiru"),
    ("Sold on", "2026-01-05"),
    ("Installed on, if it has been", "2026-01-05"),
  ])
  add_seller(tab, "Brian")
  for button in ["Save sale", "Setup"] { tab.click(button) }
  fill_in(tab, "Set the tiers", [
    ("Starting in", "2026-01"), ("Kits for tier 1", "1"), ("Bonus for tier 1", "500"),
  ])
  for button in ["Save tiers", "Pay"] { tab.click(button) }
  expect tab.texts(css("h1")) == ["Pay for January 2026 Ready to pay"]
  expect rows(tab) == ["A Amina – 100 – – – – 100", "B Brian 1,000 – 500 – – – 1,500"]

  tab.click("Pay January")
  expect tab.is_visible("KSh 1,600 to 2 agents")
  for button in ["Mark as paid", "Brian"] { tab.click(button) }
  expect tab.texts(css(".lines h2")) == ["Commission 1,000", "Bonus 500"]
  expect tab.texts(css(".payout strong")) == ["KSh 1,500"] and tab.count(css(".stamp.paid")) == 1
  tab.visit("/pay?month=2026-04")
  expect rows(tab) == ["A Amina – 150 – – – – 150", "B Brian 1,500 – – – – – 1,500"]
}

const addresses = [
  "/", "/sales", "/sales/150", "/sales/import", "/visits", "/pay", "/pay/2027-02/5", "/teams",
  "/agents/3", "/setup",
]

test "every screen of the sample fits a phone" {
  set_time_limit(120s)
  tab = open_tab("/")
  tab.resize(360, 740)
  for address in addresses {
    tab.visit(address)
    expect tab.count(css("h1")) == 1 and not tab.has_text(css("h1"), "There's no such")
    expect not tab.overflows_horizontally(css("html"))
  }
}

// A team's chart is let off, since its days are all listed under its appointments and its agents.
test "every tooltip is on something that the keyboard can reach" {
  set_time_limit(120s)
  tab = open_tab("/")
  expect tab.count(css("[data-tip]")) > 0
  for address in addresses {
    tab.visit(address)
    expect tab.count(css("[data-tip]:not(a, button, [tabindex], .chart *)")) == 0
  }
}

test "an address that isn't a screen says so" {
  expect open_small("/nowhere").is_visible("There's no such page in this book")
}

test "clicking and typing at random breaks nothing" {
  set_time_limit(120s)
  open_small(each("/", "/sales/2", "/sales/6", "/visits", "/pay", "/teams", "/agents/2", "/setup"))
    .run_random_steps(40)
}
