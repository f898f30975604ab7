import csv
import test_tabs { css, open_tab }
import ../desk { all_standing, give_number, open_empty, open_small, open_with, rows, small_book }
import ../rules/register { tamper }
import ../rules/sale { SaleId }

with test_tabs

test "sales are listed newest first, with what each has earned everyone" {
  expect rows(open_small("/sales")) == [
    "Akinyi Bondo Lantern David 25 Feb 2027 To install –",
    "Mutua Bondo Lantern Brian 7 Jan 2027 Settling in 1,101",
    "Kamau Bondo Lantern Brian 6 Jan 2027 Reversed –",
    "Njeri Bondo Lantern Brian 5 Jan 2027 Settling in 1,101",
    "Otieno Bondo Lantern Brian, Chebet 10 Dec 2026 Settling in 1,101",
    "Wanjiru Bondo Lantern Brian 10 Nov 2026 Stayed 2,751",
  ]
}

test "what a sale has earned includes the difference that it makes to a bonus" {
  expect open_with(all_standing(), "/sales").texts(css("tbody .amount"))
    == ["–", "2,001", "2,001", "2,001", "1,101", "2,751"]
}

test "a search finds a seller's sales" {
  tab = open_small("/sales")
  tab.type("Search", "chebet")
  expect tab.texts(css("tbody a")) == ["Otieno"]
}

test "a first visit shows the sample, and a book of one's own says that it's empty" {
  expect rows(open_tab("/sales", browser: "new")).size == 25
  expect open_empty("/sales").is_visible("No sales have been recorded yet.")
}

test "a search finds an account, whatever its case and spaces" {
  var book = small_book()
  give_number(edit book, 3, "SK 41")
  tab = open_with(book, "/sales")
  tab.type("Search", each("SK 41", "sk41"))
  expect rows(tab) == ["Njeri Bondo SK 41 Lantern Brian 5 Jan 2027 Settling in 1,101"]
}

test "the download has every sale, whatever is searched for, and nothing that Excel would change" {
  var book = small_book()
  give_number(edit book, 4, "007")
  tamper(edit book.register, sales => {
    edit sale = sales[SaleId(6)]
    (sale.customer, sale.phone) = (`=Ngũgĩ "Junior"`, "+254 700 000 001")
  })

  tab = open_with(book, "/sales")
  tab.type("Search", "chebet")
  tab.click("Download")
  file = tab.downloads()[0]
  expect file.name == "sales-2027-03-01.csv"
  expect file.body.starts_with("\u{feff}")
  expect csv.rows(file.text(), ',').map(row => row.join(",")) == [
    "Account,Customer,Phone,Place,Kit,Sold by,Sold on,Installed on,Cancelled on,Reason",
    ",Wanjiru,,Bondo,Lantern,Brian,'2026-11-10,'2026-11-10,,",
    ",Otieno,,Bondo,Lantern,Brian 60%; Chebet 40%,'2026-12-10,'2026-12-12,,",
    ",Njeri,,Bondo,Lantern,Brian,'2027-01-05,'2027-01-05,,",
    "'007,Kamau,,Bondo,Lantern,Brian,'2027-01-06,'2027-01-06,'2027-02-20,Moved away",
    ",Mutua,,Bondo,Lantern,Brian,'2027-01-07,'2027-01-07,,",
    `,'=Ngũgĩ "Junior",'+254 700 000 001,Bondo,Lantern,David,'2027-02-25,,,`,
  ]
}
