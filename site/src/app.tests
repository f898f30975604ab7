import test_tabs { css }
import ./desk { open_small }

with test_tabs

const addresses = [
  "/", "/sales", "/sales/150", "/sales/import", "/visits", "/pay", "/pay/2027-02/5", "/teams",
  "/agents/3", "/setup",
]

test "every screen of the sample fits a phone" {
  set_time_limit(120s)
  tab = test_tabs.open_tab("/")
  tab.resize(360, 740)
  for address in addresses {
    tab.visit(address)
    expect tab.count(css("h1")) == 1 and not tab.has_text(css("h1"), "There's no such")
    expect not tab.overflows_horizontally(css("html"))
  }
}

// A team's chart is let off, since its days are all listed under its appointments and its agents.
test "every tooltip is on something that the keyboard can reach" {
  set_time_limit(120s)
  tab = test_tabs.open_tab("/")
  expect tab.count(css("[data-tip]")) > 0
  for address in addresses {
    tab.visit(address)
    expect tab.count(css("[data-tip]:not(a, button, [tabindex], .chart *)")) == 0
  }
}

test "an address that isn't a screen says so" {
  expect open_small("/nowhere").is_visible("There's no such page in this book")
}

test "clicking and typing at random breaks nothing" {
  set_time_limit(120s)
  open_small(each("/", "/sales/2", "/sales/6", "/visits", "/pay", "/teams", "/agents/2", "/setup"))
    .run_random_steps(40)
}
