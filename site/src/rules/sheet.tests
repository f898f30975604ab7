import ./fixtures { amina, on, open_register, sell }
import ./register { tamper }

fn cells_in(text: Str) -> List<(Int, Text, Text)> {
  read(text).rows.map(row => (row.number, row.cell(:account), row.cell(:sold_by)))
}

test "a file is read as any Excel saves it, and its rows have the spreadsheet's numbers" {
  lines = [
    " SOLD BY ,Balance,account,",
    `"Brian; Chebet","1,200",007,`,
    "",
    ",, ,",
    "\"Two\nlines\",,A-7",
    "David",
  ]

  text = each("", "\u{feff}") + lines.join(each("\n", "\r\n", "\r"))
  expect cells_in(text) == [(2, "007", "Brian; Chebet"), (5, "A-7", "Two\nlines"), (6, "", "David")]
  expect read(text).ignored == ["Balance"]
}

test "the headings say whether commas or semicolons are between the cells" {
  text = each("Account,Sold by\nA-1,Brian; Chebet", "Account;Sold by\nA-1;\"Brian; Chebet\"")
  expect cells_in(text) == [(2, "A-1", "Brian; Chebet")]
  expect cells_in("Account\nA;1\nA;2") == [(2, "A;1", ""), (3, "A;2", "")]
}

test "no cell is dropped without a word" {
  sheet = read("Account,,Note,Note\nA-1,x,,\nA-2,,,,x\nA-3,,,,")
  expect sheet.ignored == ["column 2 (no heading)", "Note", "Note"]
  expect sheet.rows.map(row => row.has_extra_cells) == [false, true, false]
}

test "a file that's unreadable, lacks Account or repeats a heading is refused" {
  (text, sentence) = each(
    ("\u{feff}\r\n,,\r\n", "That file is empty."),
    ("Customer,Kit\nAkinyi,Lantern", "That file has no Account heading in its first row."),
    ("Account,Kit,KIT \nA-1,,", "That file has the heading Kit more than once."),
    ("Account\nA-1\n\"A-2", "That file can't be read as CSV: on line 3, a quote isn't closed."),
  )

  refused = read(text) catch problem {
    expect problem.sentence == sentence
    return
  }

  panic("it has {refused.rows.size} rows")
}

// What a spreadsheet, a CSV reader or the marks against formulas might trip over.
const pieces = ["'", "\"", "=", "+", "-", "@", ",", ";", "\t", "\n", "\r", " ", "0", "7", "E", "ũ"]

type Piece = Int where 0 <= it < 16

test "whatever was typed reads back from a download" (picks: List<Piece>, other: Text) {
  typed = each(picks.map(pick => Text(pieces[pick])).join(""), other)
  var register = open_register()
  id = sell(edit register, [(amina, 100)], on(3, 1))
  tamper(edit register, sales => {
    edit sale = sales[id]
    (sale.account, sale.customer, sale.phone) = (typed, typed, typed)
  })

  row = read(write(register)).rows[0]
  expect [Column.account, :customer, :phone].all(column => row.cell(column) == unicode.trim(typed))
}
