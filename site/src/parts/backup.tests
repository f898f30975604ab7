import json
import test_tabs { css, open_tab }
import ../desk { after_import, day, open_empty, open_small, rows, small_book, store, stored_text }
import ../page_steps { choose_backup }

with test_tabs

// The small book with February paid, byte for byte as the page saved it and backed it up when a
// return cost only its own share of a bonus.
const old_rule_book: [u8] = embed "old_rule_book.json"

// The small book after an import and the removal of sale 8, from before an import could be undone.
const before_undo_book: [u8] = embed "before_undo_book.json"

test "a backup carries the book to another browser" {
  first = open_small("/setup")
  first.click("Download a backup")
  expect first.downloads()[0].name == "commission-book-2027-03-01.json"

  other = open_tab("/setup", browser: "laptop")
  other.click("Open my own book")
  other.click("Setup")
  choose_backup(other, first.downloads()[0].body)
  expect other.is_visible(
    "It has 6 sales and 3 paid months. It replaces this book, which has 0 sales and 0 paid months."
  )
  other.click("Restore")
  other.click("Pay")
  expect other.texts(css(".stats dd"))[3..] == ["KSh 401", "KSh 50"]
}

test "a backup from before a pay day can't unpay it" {
  tab = open_small("/pay")
  tab.click("Pay February")
  tab.click("Mark as paid")
  tab.click("Setup")
  choose_backup(tab, json.encode(small_book()).bytes)
  tab.click("Restore")
  expect tab.has_text(
    css(".toast[data-kind=error]"),
    "would change or remove statements that have been paid",
  )
  tab.visit("/pay?month=2027-02")
  expect tab.texts(css("h1")) == ["Pay for February 2027 Paid"]
}

test "a file that isn't a backup is refused" {
  tab = open_empty("/setup")
  choose_backup(tab, each("Name,Phone", `{}`, `{"register":{"sales":7}}`).bytes)
  expect tab.is_visible("That file isn't a backup of a commission book, or it's damaged.")
}

test "a backup whose paid statements have been edited is refused, and nothing is saved" {
  (before, after) = each(
    (`"brought_forward":0`, `"brought_forward":5000`),
    (`"month":"2027-01"`, `"month":"2030-01"`),
    (`"amount":1001`, `"amount":9223372036854775807`),
  )

  tab = open_empty("/setup")
  choose_backup(tab, json.encode(small_book()).replace(before, after).bytes)
  tab.click("Restore")
  expect tab.is_visible("That file isn't a backup of a commission book, or it's damaged.")
  expect stored_text(tab) is none
}

test "a backup in which two sales share an account is refused" {
  tab = open_empty("/setup")
  choose_backup(tab, json.encode(after_import()).replace(`"007"`, each(`"A-7"`, `"a - 7"`)).bytes)
  tab.click("Restore")
  expect tab.is_visible("That file isn't a backup of a commission book, or it's damaged.")
  expect stored_text(tab) is none
}

test "a saved book that can't be read is left alone, and says so" {
  tab = open_empty("/teams")
  store(tab, "damaged")
  tab.reload()
  expect tab.is_visible("This book can't be read") and not tab.is_visible("Add a team")
  expect stored_text(tab) == "damaged"
}

test "a saved book that would be refused as a backup isn't paid from either" {
  (before, after) = each(
    (`"brought_forward":0`, `"brought_forward":5000`),
    (`"month":"2027-01"`, `"month":"2030-01"`),
    (`"agent":2,"percent":100`, `"agent":9,"percent":100`),
  )

  tab = open_empty("/pay")
  store(tab, json.encode(small_book()).replace(before, after))
  tab.reload()
  expect tab.texts(css("h1")) == ["This book can't be read"]
}

test "a book that can't be read isn't called empty, and is downloaded before a backup replaces it" {
  tab = open_empty("/sales")
  store(tab, "damaged")
  choose_backup(tab, json.encode(small_book()).bytes)
  expect tab.is_visible(
    "It has 6 sales and 3 paid months. It replaces the book that can't be read, which may have later paid statements. A copy of that is downloaded first."
  )
  tab.click("Restore")
  expect tab.downloads().map(file => file.text()) == ["damaged"]
  tab.reload()
  expect rows(tab).size == 6
}

test "what's done in the sample stays out of one's own book, and can be reset" {
  tab = open_small("/setup")
  tab.click("Look at the sample")
  tab.click("Setup")
  tab.click("Retire Taa Lantern")
  tab.click("Stop selling")
  expect rows(tab).size == 2
  tab.click("Reset the sample")
  tab.click("Reset")
  expect rows(tab).size == 3
  tab.click("Open my own book")
  tab.click("Sales")
  expect rows(tab).size == 6
}

test "a book that was paid by the old rule opens as it was, and its next statement makes it up" {
  tab = open_empty("/setup")
  if each("saved", "backup") == "saved" {
    store(tab, old_rule_book)
  } else {
    choose_backup(tab, old_rule_book)
    tab.click("Restore")
  }

  back = "The kit came back on 20 Feb 2027 (Moved away), within 180 days of its installation."
  tab.visit("/pay/2027-02/2")
  expect tab.texts(css(".payout")) == ["Paid 1 Mar 2027 KSh 199"]
  expect tab.texts(css(".lines h2")) == ["Commission 1,500", "Reversals −1,301"]
  expect tab.texts(css(".lines li"))[2]
    == "20 Feb 2027 Kamau: January 2027 bonus reversed {back} That left 2 kits for the month, worth a bonus of KSh 0. This sale's part of your KSh 900 was KSh 300, and only that is taken back. −300"
  expect tab.texts(css(".calls li")) == [
    "Otieno Bondo No visit since the installation. KSh 900 on 12 Mar 2027 A return would take back KSh 601",
  ]

  tab.visit("/pay/2027-03/2")
  expect tab.texts(css(".lines li")) == [
    "20 Feb 2027 Kamau: January 2027 bonus reversed {back} That took the month's count from 3 kits to 2 kits, and your bonus from KSh 900 to KSh 0. Earlier statements took KSh 300 for this, and it now costs KSh 900. −600",
  ]
}

test "once the difference from the old rule is paid, the book is sound and it isn't taken again" {
  old_book = json.decode<Book>(old_rule_book.utf8_lossy())
  var book = copy old_book
  april = day("2027-04-01")
  book.pay(book.drafts(april)[0], "", april)
  expect book.is_sound() and book.paid[..4] == old_book.paid
  expect book.drafts(april)[0].statements.all(it => it.lines.is_empty())
}

test "a book from before imports could be undone opens as it was, and offers no undo" {
  tab = open_empty("/setup")
  if each("saved", "backup") == "saved" {
    store(tab, before_undo_book)
  } else {
    choose_backup(tab, before_undo_book)
    tab.click("Restore")
  }

  tab.visit("/sales")
  expect rows(tab).size == 7 and not tab.is_visible("Undo import")
}
