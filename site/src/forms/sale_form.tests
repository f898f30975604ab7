import test_tabs { BrowserTab, css, open_tab }
import ../desk { february_pay, open_empty, open_small, open_with, rows, small_book, stored }
import ../page_steps { add_seller, answer, begin_brians_sale, begin_sale }
import ../rules/fixtures { lantern, two_teams }
import ../rules/sale { Kit, Sale, SaleId }

with test_tabs

test "a sale shared three ways adds up to the shilling, and is still there after a reload" {
  tab = begin_sale("Zawadi")
  for name in ["David", "Brian", "Amina"] { add_seller(tab, name) }
  expect tab.value("David's share") == "34"
  expect tab.texts(css("output")) == ["KSh 850", "KSh 826", "KSh 825"]
  tab.type("Installed on, if it has been", "2027-03-01")
  tab.click("Save sale")
  tab.reload()
  expect tab.address() == "/sales/7"
  expect rows(tab).filter(row => row.contains("Seller, at installation")) == [
    "D David Seller, at installation 340 – –",
    "B Brian Seller, at installation 331 – –",
    "A Amina Seller, at installation 330 – –",
  ]
}

test "each mistake is explained, and what was typed stays" {
  tab = begin_sale("")
  expect answer(tab, "Save sale") == :refused("Enter the customer's name.")
  tab.type("Customer", "Zawadi")
  expect answer(tab, "Save sale") == :refused("Choose who made the sale.")
  for name in ["David", "Brian"] { add_seller(tab, name) }
  tab.type("David's share", "70")
  expect tab.is_visible("The shares come to 120%.")
  expect answer(tab, "Save sale")
    == :refused("The shares have to add up to 100%, with each seller named once.")
  tab.type("Brian's share", "30")
  tab.type("Sold on", "")
  expect answer(tab, "Save sale") == :refused("Enter the date.")
  tab.type("Sold on", "2027-03-02")
  expect answer(tab, "Save sale") == :refused("That day hasn't come yet.")
  tab.type("Sold on", "2027-02-27")
  expect answer(tab, "Save sale") == :accepted and tab.texts(css("h1")) == ["Zawadi To install"]
}

test "a form that's closed half filled records nothing, and opens blank" {
  tab = begin_sale("Zawadi")
  tab.click("Close")
  tab.click("Record a sale")
  expect tab.value("Customer") == "" and rows(tab).size == 6
}

test "a correction starts from the sale as it stands" {
  tab = open_small("/sales/2")
  tab.click("Correct")
  expect tab.value("Customer") == "Otieno"
    and tab.value("Installed on, if it has been") == "2026-12-12"
  tab.type("Brian's share", "10")
  tab.type("Chebet's share", "90")
  tab.click("Save sale")
  expect rows(tab)[0] == "B Brian Seller, at installation 100 – –"
}

test "an empty book says what a sale needs first" {
  tab = open_empty("/sales")
  tab.click("Record a sale")
  expect tab.is_visible("Add a kit and an agent first.")
}

test "a sale goes in the book that its form was opened in, whatever another tab opens" {
  tab = begin_sale("Zawadi")
  add_seller(tab, "David")
  open_tab("/setup").click("Look at the sample")
  tab.click("Save sale")
  expect tab.address() == "/sales/7"
}

test "a sale earns by the kit that's chosen" {
  var book = small_book()
  book.register.save_kit(none, Kit { ..lantern(), name: "Radio", at_installation: 70, at_stay: 30 })
  tab = open_with(book, "/sales/6")
  tab.click("Correct")
  tab.type("Kit", "1")
  tab.click("Save sale")
  expect tab.texts(css(".sum-up")) == ["KSh 0 earned and kept, and KSh 100 still to come."]
}

test "an account number is shown on its sale's page, kept by a correction, and not given twice" {
  tab = open_small("/sales/2")
  tab.click("Correct")
  tab.type("Account number", " A-7 ")
  tab.click("Save sale")
  tab.click("Correct")
  tab.click("Save sale")
  expect tab.texts(css("hgroup p")) == ["Sale 2 · Account A-7 · Lantern · Bondo"]

  tab.visit("/sales/3")
  tab.click("Correct")
  tab.type("Account number", "a-7")
  expect answer(tab, "Save sale") == :refused("Another sale already has that account number.")
}

test "a seller who is typed but not picked stops the save, until they're picked or cleared" {
  tab = begin_sale("Zawadi")
  for field in ["Sold on", "Installed on, if it has been"] { tab.type(field, "2027-02-10") }
  add_seller(tab, "David")
  tab.type("Sold by", "Chebet")
  if each("by Tab", "by a click") == "by Tab" { tab.press("tab") } else { tab.click("Phone") }
  expect answer(tab, "Save sale") == :refused(
    "“Chebet” is typed under Sold by, but hasn't been picked. Pick an agent from the list, or clear it."
  )
  expect stored(tab) == small_book()

  is_picked = each(true, false)
  if is_picked { add_seller(tab, "Chebet") } else { tab.type("Sold by", "") }
  tab.click("Phone")
  expect answer(tab, "Save sale") == :accepted
  expect february_pay(tab)[2..] == if is_picked { [550, 501] } else { [0, 1001] }
}

fn saved_sale(tab: BrowserTab, is_new: Bool) -> Sale {
  stored(tab).register.sales[SaleId(if is_new { 7 } else { 3 })]
}

type Next = leave | tab | erase | pick_another | remove_seller

test "a sale is saved with just the sellers that its form shows, or else it's refused" {
  set_time_limit(120s)
  is_new = each(true, false)
  tab = begin_brians_sale(is_new)
  tab.type("Sold by", each("C", "Chebbet", "Brian", " "))
  match each(Next.all) {
    :leave => {}
    :tab => tab.press("tab")
    :erase => tab.press("backspace")
    :pick_another => add_seller(tab, "Amina")
    :remove_seller => tab.click("Remove: Brian")
  }

  tab.click("Phone")
  picked = two_teams().agents.map((_, it) => it.name).filter(it => tab.is_visible("Remove: {it}"))
  typed = Text(tab.value("Sold by").trim())
  reply = answer(tab, "Save sale")
  if typed != "" or picked.is_empty() {
    expect stored(tab) == small_book() and reply is :refused(reason) and reason.contains(typed)
  } else {
    sellers = saved_sale(tab, is_new).shares.map(it => two_teams().agent_name(it.agent))
    expect reply == :accepted and sellers.sorted() == picked
  }
}
