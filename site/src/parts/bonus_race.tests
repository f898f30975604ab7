import test_tabs { css }
import ../desk { open_with, small_book, today }
import ../rules/bonus { Tier }
import ../rules/fixtures { chebet, david, details_of, sale_by }
import ../rules/sale { SaleId }

with test_tabs

test "agents are ranked by this month's kits, with what the next tier needs" {
  var book = small_book()
  book.set_tiers(today.year_month(), [Tier { kits: 1, bonus: 500 }, Tier { kits: 2, bonus: 800 }])
  for sale in [sale_by([(david, 100)], today), sale_by([(david, 40), (chebet, 60)], today)] {
    _ = book.register.save_sale(none, details_of(sale), today)
  }

  tab = open_with(book, "/")
  expect tab.texts(css(".lane"))[..3] == [
    "D David 1.4 kits, KSh 500 · 0.6 more for KSh 800",
    "C Chebet 0.6 kits · 0.4 more for KSh 500",
    "A Amina 0 kits · 1 more for KSh 500",
  ]

  // The track is 2.24 kits long.
  expect (tab.attribute(css(".won"), "style") else "").contains("width: 62.5%")
}

test "a reversed kit is out of the race, and has to be made up" {
  var book = small_book()
  for _ in 0..3 {
    _ = book.register.save_sale(none, details_of(sale_by([(david, 100)], today)), today)
  }

  book.register.record_return(SaleId(7), today, "", today)
  expect open_with(book, "/").texts(css(".lane"))[0] == "D David 2 kits · 1 more for KSh 900"
}
