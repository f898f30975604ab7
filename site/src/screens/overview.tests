import test_tabs { BrowserTab, css, role }
import ../desk { open_empty, open_small }
import ../page_steps { fill_in }

with test_tabs

test "the overview says what's due, what's waiting and whom to visit" {
  tab = open_small("/")
  expect tab.texts(css(".due p, .due strong")) == ["February 2027 is ready to pay", "KSh 50"]
  expect tab.texts(css(".hero dd")) == ["KSh 4,950", "3", "1"]
  expect tab.texts(css(".top-visits li")) == ["Otieno KSh 2,751 at stake, due in 11 days Due soon"]
}

fn style_of(tab: BrowserTab, month: Int, part: Str) -> Text {
  tab.attribute(css(".month:nth-child({month}) .{part}"), "style") else ""
}

test "the chart draws each month to one scale" {
  tab = open_small("/")
  expect tab.texts(css(".month"))
    == ["1,101 Nov", "1,101 Dec", "4,203 Jan", "1,650 −2,001 Feb", "0 Mar"]

  // 190 pixels stand for January's 4,203 and February's 2,001 together.
  expect style_of(tab, 3, "commission").contains("height: 91px")
  expect style_of(tab, 3, "leading").contains("height: 9px")
  expect style_of(tab, 3, "bonus").contains("height: 27px")
  expect style_of(tab, 4, "reversals").contains("height: 61px")
}

test "what makes up a month's column can be read with the keyboard alone" {
  tab = open_small("/")
  tab.focus(css(".month:nth-child(2)"))
  tab.press("tab")
  test_tabs.wait(1s)
  expect tab.texts(role(:tooltip))
    == ["Commission: KSh 3,003 · Leader's portions: KSh 300 · Bonus: KSh 900"]
}

test "a new book leads from its first kit to its first pay" {
  tab = open_empty("/")
  tab.click("Add your kits")
  fill_in(tab, "Add a kit", [
    ("Name", "Radio"),
    ("KSh at installation", "700"),
    ("KSh at the milestone", "300"),
  ])
  tab.click("Save kit")
  tab.click("Overview")
  expect tab.count(css(".steps .done")) == 1
  tab.click("Add your teams and agents")
  tab.click("Add an agent")
  tab.type("Name", "Salim")
  tab.click("Save agent")
  tab.click("Overview")
  tab.click("Record a sale")
  tab.type("Customer", "Zawadi")
  tab.type("Sold by", "Sal")
  tab.click(role(:option, "Salim"))
  tab.type("Installed on, if it has been", "2027-03-01")
  tab.click("Save sale")
  tab.click("Overview")
  expect tab.texts(css(".due p, .due strong")) == ["March 2027 so far", "KSh 700"]
}
