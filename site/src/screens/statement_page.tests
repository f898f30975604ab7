import test_tabs { css }
import ../desk { after_shortfall, give_number, open_small, open_with, small_book, today }
import ../rules/sale { SaleId }

with test_tabs

test "a statement explains every line, and adds them up" {
  tab = open_small("/pay")
  tab.click("Brian")
  back = "The kit came back on 20 Feb 2027 (Moved away), within 180 days of its installation."
  expect tab.texts(css(".lines h2")) == ["Commission 1,500", "Reversals −1,901"]
  expect tab.texts(css(".lines li")) == [
    "8 Feb 2027 Wanjiru: stay milestone The customer kept the Lantern for 90 days from 10 Nov 2026. You get all of the KSh 1,500. 1,500",
    "20 Feb 2027 Kamau: installation reversed {back} This takes back what it earned you, and no more. −1,001",
    "20 Feb 2027 Kamau: January 2027 bonus reversed {back} That took the month's count from 3 kits to 2 kits, and your bonus from KSh 900 to KSh 0. −900",
  ]
  expect tab.texts(css(".balance div"))
    == ["This month's lines −KSh 401", "Pay KSh 0", "Shortfall, to come off later pay −KSh 401"]
  expect tab.texts(css(".payout strong")) == ["KSh 0"] and tab.count(css(".stamp.paid")) == 0
}

test "the figure at the head of a statement is its pay, after the shortfall that it makes up" {
  tab = open_with(after_shortfall(), "/pay/2027-03/2")
  expect tab.texts(css(".payout strong")) == ["KSh 600"]
  expect tab.texts(css(".balance div"))
    == ["This month's lines KSh 1,001", "Shortfall from the last statement −KSh 401", "Pay KSh 600"]
}

test "every statement's head, its last sum and the payment list agree, whether it's paid or not" {
  book = after_shortfall()
  payroll = each(book.paid.map(run => run.payroll) + book.drafts(today))
  tab = open_with(book, "/")
  var expected = List<Text>()
  for statement in payroll.statements {
    tab.visit("/pay/{payroll.month}/{Int(statement.payee.agent)}")
    [head] = tab.texts(css(".payout strong")) else panic("a statement has one head")
    expect tab.texts(css(".total dd")) == [head]
    amount = head.replace("KSh ", "").replace(",", "")
    if amount != "0" { expected.push("{statement.payee.name},,{amount}") }
  }

  tab.visit("/pay?month={payroll.month}")
  tab.click("Payment list")
  expect tab.downloads()[0].text().lines()[1..].join("\n") == expected.join("\n")
}

test "a statement names the customers who are worth a visit, with this agent's own stake" {
  expect open_small("/pay/2027-02/3").texts(css(".calls li")) == [
    "Otieno Bondo No visit since the installation. KSh 660 on 12 Mar 2027 A return would take back KSh 440",
  ]
}

test "a paid statement reads the same after its sale is corrected, and the next one puts it right" {
  tab = open_small("/pay/2026-12/3")
  paid = tab.texts(css(".sheet"))
  expect tab.texts(css(".payout strong")) == ["KSh 440"] and tab.count(css(".stamp.paid")) == 1
  tab.visit("/sales/2")
  tab.click("Correct")
  tab.type("Customer", "Otieno Ouma")
  tab.type("Brian's share", "90")
  tab.type("Chebet's share", "10")
  tab.click("Save sale")
  tab.visit("/pay/2026-12/3")
  expect tab.texts(css(".sheet")) == paid

  tab.visit("/pay/2027-02/3")
  expect tab.texts(css(".lines h2")) == ["Corrections −330"]
  expect tab.texts(css(".balance div"))
    == ["This month's lines −KSh 330", "Pay KSh 0", "Shortfall, to come off later pay −KSh 330"]
  tab.visit("/pay/2027-03/3")
  expect tab.texts(css(".balance div"))[1] == "Shortfall from the last statement −KSh 330"
}

test "an agent with nothing to report has no statement" {
  expect open_small("/pay/2027-02/4").is_visible("There's no such statement in this book")
}

test "an account number is on a draft's lines, even once its sale is removed, but not on paid ones" {
  var book = small_book()
  for sale in [3, 4] { give_number(edit book, sale, "A-{sale}") }
  book.register.remove_sale(SaleId(3))
  tab = open_with(book, "/pay/2027-02/1")
  expect tab.texts(css(".lines a")) == [
    "Wanjiru: Brian's stay milestone",
    "Kamau (A-4): Brian's installation reversed",
    "Njeri (A-3): Brian's installation",
  ]

  tab.visit("/pay/2027-01/2")
  expect tab.texts(css(".lines a"))
    == ["Njeri: installation", "Kamau: installation", "Mutua: installation"]
}
