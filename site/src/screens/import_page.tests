import csv
import test_tabs { BrowserTab, css, open_tab }
import ../desk {
  after_import, february_file, february_pay, give_number, import_into, open_small, open_with,
  small_book, stored,
}
import ../page_steps { add_seller, choose_sheet, fill_in, preview_sheet }
import ../rules/book { Book }

with test_tabs

fn previewing(book: Book, text: Str) -> BrowserTab {
  tab = open_with(book, "/sales/import")
  choose_sheet(tab, text.bytes)
  tab
}

// Problems, corrections, new, updated, skipped and unchanged.
fn counts(tab: BrowserTab) -> Text { tab.texts(css(".stats dd")).join(" ") }

fn listed(tab: BrowserTab, kind: Str) -> List<Text> { tab.texts(css(".rows-{kind} tbody tr")) }
fn pay(tab: BrowserTab) -> List<Text> { tab.texts(css(".pay-changes tbody tr")) }

test "a file is previewed, saved only when it's confirmed, and unchanged the second time" {
  text = each(Text(february_file), "\u{feff}{february_file.replace("\n", "\r\n")}\r\n")
  tab = previewing(small_book(), text)
  expect counts(tab) == "0 0 2 1 0 0" and tab.is_visible("Ignored columns: Balance.")
  expect listed(tab, "new") == [
    "3 A-7 Ouma, Grace Kit: Lantern · Sold by: Brian 60%; Chebet 40% · Sold on: 3 Feb 2027 · Installed on: 5 Feb 2027",
    "4 007 Zawadi Kit: Lantern · Sold by: Brian · Sold on: 10 Feb 2027 · Installed on: 10 Feb 2027",
  ]
  expect tab.texts(css(".terms")) == [
    "Lantern now pays KSh 1,001, then KSh 1,500 after 90 days, and 10% to leaders. It's open to reversal for 180 days.",
  ]
  expect listed(tab, "updated") == ["2 A-6 Akinyi Sale 6 Account: A-6 · Installed on: 27 Feb 2027"]
  expect pay(tab) == [
    "Amina February 2027 50 210 – –",
    "Brian February 2027 – 1,201 401 –",
    "Chebet February 2027 – 440 – –",
    "David February 2027 – 1,001 – –",
    "Brian March 2027 – – 401 –",
  ]

  tab.click("Cancel")
  expect stored(tab) == small_book()
  choose_sheet(tab, text.bytes)
  tab.click("Confirm import")
  expect tab.is_visible("Imported 3 rows.") and tab.count(css("tbody tr")) == 8
  tab.visit("/pay")
  expect tab.texts(css(".stats dd")).last() == "KSh 2,852"

  preview_sheet(tab, text.bytes)
  expect counts(tab) == "0 0 0 0 0 3" and tab.is_disabled("Confirm import")
  expect tab.is_visible("Nobody's pay or shortfall changes in February 2027, March 2027.")
}

test "a correction shows both values, and the pay and what's saved follow its tick" {
  tab = previewing(after_import(), "Account,Sold by,Cancelled on\na - 7,Brian; Chebet,1/3/2027")
  expect listed(tab, "correction") == [
    "2 a - 7 Ouma, Grace Sale 7 Sold by: Brian 60%; Chebet 40% → Brian 50%; Chebet 50% Ticked or not, it adds Cancelled on: 1 Mar 2027",
  ]
  unticked: List<Text> = [
    "Amina March 2027 – – – 60",
    "Brian March 2027 – – – 601",
    "Chebet March 2027 – – – 440",
  ]
  expect pay(tab) == unticked

  tab.click("Tick all")
  expect tab.is_checked("Correct row 2")
    and pay(tab) == [
      "Amina February 2027 210 200 – –",
      "Brian February 2027 1,201 1,101 – –",
      "Chebet February 2027 440 550 – –",
      "Amina March 2027 – – – 50",
      "Brian March 2027 – – – 501",
      "Chebet March 2027 – – – 550",
    ]
  tab.click(each("Untick all", "Correct row 2"))
  expect pay(tab) == unticked

  is_ticked = each(false, true)
  if is_ticked { tab.click("Correct row 2") }
  tab.click("Confirm import")
  tab.visit("/sales/7")
  expect tab.has_text(css(".sellers"), if is_ticked { "50%" } else { "60%" })
  expect tab.texts(css("h1")) == ["Ouma, Grace Reversed"]
}

test "a row that needs its correction says so, and saves nothing without it" {
  tab = previewing(after_import(), "Account,Installed on,Cancelled on\nA-7,3/2/2027,4/2/2027")
  expect tab.texts(css(".correction small")) == [
    "If it's ticked, it also adds Cancelled on: 4 Feb 2027",
    "Otherwise the row is left out. A return can't come before the sale or its installation.",
  ]
  expect tab.is_disabled("Confirm import")
  tab.click("Correct row 2")
  expect not tab.is_disabled("Confirm import")
}

test "problems come first, each with its reason, and the other rows go in" {
  tab = previewing(small_book(), """
    Account,Customer,Kit,Sold by,Sold on,Installed on,Cancelled on
    C-1,One,Lantern,Davd,10/2/2027,10/2/2027,
    C-2,Two,Lantern,David,30/2/2027,10/2/2027,
    C-3,Three,Lantern,Brian 60%; Chebet 30%,10/2/2027,10/2/2027,
    C-4,Four,Lantern,David,10/2/2027,10/2/2027,2/3/2027
    C-5,Five,Lantern,David,10/2/2027,10/2/2027,
    c-5,Six,Lantern,David,10/2/2027,10/2/2027,
    ,Seven,Lantern,David,10/2/2027,10/2/2027,
    C-8,Eight,Lantern,David,10/2/2027,10/2/2027,
    """)
  expect tab.texts(css("main h2")) == ["Problems", "Pay, in KSh", "New"]
  expect listed(tab, "problem") == [
    "2 C-1 One No agent is called “Davd”.",
    "3 C-2 Two Sold on isn't a date: “30/2/2027”. Write one such as 2027-02-05 or 5/2/2027, day first.",
    "4 C-3 Three The shares have to add up to 100%, with each seller named once.",
    "5 C-4 Four That day hasn't come yet.",
    "6 C-5 Five The same account is in rows 6 and 7.",
    "7 c-5 Six The same account is in rows 6 and 7.",
    "8 Seven It has no account.",
  ]
  expect counts(tab) == "7 0 1 0 0 0" and pay(tab) == ["David February 2027 – 1,001 – –"]
  tab.click("Confirm import")
  expect stored(tab).register.sales.map((_, sale) => sale.account)[6..] == ["C-8"]
}

test "a file that's refused says why, and another can be chosen" {
  tab = open_small("/sales/import")
  choose_sheet(tab, concat(["Account,Customer\nA-1,Ng", [u8(0xfb)], "gi"]))
  expect tab.texts(css(".alert"))
    == ["That file can't be read as UTF-8 text. In Excel, save it as CSV UTF-8."]
  choose_sheet(tab, "Customer\nAkinyi".bytes)
  expect tab.texts(css(".alert")) == ["That file has no Account heading in its first row."]
  choose_sheet(tab, "Account".bytes)
  expect counts(tab) == "0 0 0 0 0 0" and tab.count(css(".alert")) == 0
}

fn record_sale(tab: BrowserTab, account: Str, customer: Str, phone: Str) {
  tab.visit("/sales")
  fill_in(tab, "Record a sale", [
    ("Account number", account),
    ("Customer", customer),
    ("Phone", phone),
  ])
  add_seller(tab, "David")
  tab.click("Save sale")
}

test "an imported account can't be typed again, and a removed one isn't imported again" {
  tab = open_with(after_import(), "/sales")
  record_sale(tab, "a-7", "Baraka", "")
  expect tab.texts(css("dialog .alert")) == ["Another sale already has that account number."]
  tab.type("Account number", "7")
  tab.click("Save sale")
  expect tab.address() == "/sales/9"

  tab.visit("/sales/8")
  tab.click("More")
  tab.click("Remove this sale")
  tab.click("Remove")
  preview_sheet(tab, february_file.bytes)
  expect counts(tab) == "0 0 0 0 1 2" and listed(tab, "skipped") == ["4 007 Zawadi"]
}

test "a preview that another tab has made wrong is replaced, and a full device saves nothing" {
  tab = previewing(small_book(), february_file)
  other = open_tab("/pay")
  other.click("Pay February")
  other.click("Mark as paid")
  paid = stored(other)
  tab.click("Confirm import")
  expect tab.texts(css(".alert")) == [Refusal.preview_outdated.sentence()] and stored(tab) == paid
  expect pay(tab) == [
    "Amina March 2027 – 160 – –",
    "Brian March 2027 – 1,201 401 –",
    "Chebet March 2027 – 440 – –",
    "David March 2027 – 1,001 – –",
  ]

  tab.set_storage_full(true)
  tab.click("Confirm import")
  expect tab.has_text(css(".alert"), "The device may be full.") and stored(tab) == paid
  other.visit("/sales")
  expect other.count(css("tbody tr")) == 6

  tab.set_storage_full(false)
  tab.click("Confirm import")
  expect stored(tab).register.sales.size == 8 and stored(tab).paid == paid.paid
}

test "two tabs that confirm the same file add its sales once" {
  (first, second) = (previewing(small_book(), february_file), open_tab("/sales/import"))
  choose_sheet(second, february_file.bytes)
  for tab in [first, second] { tab.click("Confirm import") }
  expect counts(second) == "0 0 0 0 0 3" and stored(second) == after_import()
}

test "a fresh preview keeps only the ticks whose corrections are the same" {
  tab = previewing(after_import(), "Account,Customer\nA-6,Achieng\nA-7,Grace")
  tab.click("Tick all")
  other = open_tab("/sales/7")
  other.click("Correct")
  other.type("Customer", "Grace Ouma")
  other.click("Save sale")
  tab.click("Confirm import")
  expect tab.is_checked("Correct row 2") and not tab.is_checked("Correct row 3")
  expect tab.texts(css("del")) == ["Akinyi", "Grace Ouma"]
}

test "a download changes nothing, and numbers the old sales once their accounts are filled in" {
  tab = open_with(after_import(), "/sales")
  record_sale(tab, "A-10", `=Ngũgĩ "Junior"`, "+254 700 000 001")
  before = stored(tab)
  tab.visit("/sales")
  tab.click("Download")
  file = copy tab.downloads()[0]
  preview_sheet(tab, file.body)
  expect counts(tab) == "5 0 0 0 0 4" and tab.is_disabled("Confirm import")

  var numbered = csv.Writer.for_programs(',')
  for at, row in csv.rows(file.text(), ',') {
    numbered.write_row([if row[0] == "" { "OLD-{at}" } else { copy row[0] }] + row[1..])
  }

  preview_sheet(tab, numbered.take_text().bytes)
  expect counts(tab) == "0 0 0 5 0 4" and pay(tab) == []
  tab.click("Confirm import")
  expect stored(tab).register.sales.map((_, sale) => sale.account)
    == ["OLD-1", "OLD-2", "OLD-3", "OLD-4", "OLD-5", "A-6", "A-7", "007", "A-10"]
  expect stored(tab).paid == before.paid
  tab.visit("/pay")
  expect tab.texts(css(".stats dd")).last() == "KSh 2,852"
  tab.visit("/pay/2027-01/2")
  expect tab.texts(css(".lines a"))
    == ["Njeri: installation", "Kamau: installation", "Mutua: installation"]
}

test "a preview fits a phone" {
  tab = previewing(after_import(), "{february_file}\nA-3,Njeri,Lantern,David,5/1/2027\nA-4,,Radio")
  tab.resize(360, 740)
  expect counts(tab) == "1 1 0 0 0 3" and not tab.overflows_horizontally(css("html"))
}

test "a long list is in pages, and a search narrows it and what Tick all ticks" {
  var book = small_book()
  rows = List.filled_by(30, at => "B-{10 + at},Baraka,Lantern,David,1/2/2027")
  text = "Account,Customer,Kit,Sold by,Sold on\n{rows.join("\n")}"
  _ = import_into(edit book, text)
  tab = previewing(book, text.replace("David", "Brian"))
  expect counts(tab) == "0 30 0 0 0 0" and listed(tab, "correction").size == 25
  tab.type("Search Corrections", "B-39")
  tab.click("Tick all")
  tab.click("Confirm import")
  expect stored(tab).register.sales
      .keys()
      .filter(id => stored(tab).register.sales[id] != book.register.sales[id])
      .map(id => Int(id))
    == [36]
}

const through_excel = """
  Account,Customer,Kit,Sold by,Sold on,Installed on
  2.54712E+11,Njeri,Lantern,Brian,5/1/2027,5/1/2027
  7,Zawadi,Lantern,Brian,10/2/2027,10/2/2027
  70,Baraka,Lantern,David,11/2/2027,11/2/2027
  """

test "a row whose account Excel may have changed is a problem, and isn't paid again" {
  var book = after_import()
  give_number(edit book, 3, each("254712345678", ""))
  tab = previewing(book, through_excel)
  expect counts(tab) == "2 0 1 0 0 0"
  expect listed(tab, "problem") == [
    "2 2.54712E+11 Njeri Excel may have changed this account, since that's how it shortens a long number. Put the whole number in the file, as text.",
    "3 7 Zawadi Excel may have changed this account. The book has 007, which differs only by leading zeros. Mend the file, or if it's another account, enter it by hand.",
  ]

  tab.click("Confirm import")
  expect stored(tab).register.sales.size == 9 and february_pay(tab) == [210, 1201, 440, 2002]
  tab.visit("/pay")
  expect tab.texts(css(".stats dd")).last() == "KSh 3,853"
}

test "a file brings back a cancellation that was undone, with no tick" {
  text = "Account,Customer,Kit,Sold on,Cancelled on\nA-3,Njeri,Lantern,5/1/2027,25/2/2027"
  tab = previewing(small_book(), text)
  tab.click("Confirm import")
  expect february_pay(tab) == [-50, -1402, 0, 0]
  tab.visit("/sales/3")
  for button in ["Undo cancellation", "Undo it"] { tab.click(button) }
  expect february_pay(tab) == [50, -401, 0, 0]

  preview_sheet(tab, text)
  expect listed(tab, "updated") == ["2 A-3 Njeri Sale 3 Cancelled on: 25 Feb 2027"]
  expect pay(tab).has("Brian February 2027 – – 401 1,402")
}
