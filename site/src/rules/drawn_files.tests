// Generated spreadsheets, and generated books to import them into.
import ./book { Book }
import ./dates { Day, days_after }
import ./fixtures { amina, brian, details_of, lantern, on, open_register, year_end }
import ./register { SaleDetails }
import ./sale { Kit, SaleId, Share }
import ./steps { Step, Which, take_step }

// There are few of everything, so that rows meet each other and the book's sales.
type Number = Int where 0 <= it <= 10
pub type Wait = Int where 0 <= it <= 3
pub type Name = wanjiru | njeri | kamau
pub type Product = lantern | radio | torch

pub table Sellers | cell: Str              | brians: Int {
  brian           | "brian"                | 100
  even            | "Brian; Amina"         | 50
  uneven          | "Brian 60%; Amina 40%" | 60
  reversed        | "Amina 40%; Brian 60%" | 60
}

pub data Line {
  account: Number,
  is_whole: Bool,
  customer: Name?,
  phone: Which?,
  kit: Product?,
  sellers: Sellers?,
  sold: Which?,
  installed: Wait?,
  cancelled: Wait?,
  reason: Which?,
  is_ticked: Bool,
}

// Chance alone would seldom give a row all that a new sale needs.
pub fn Line.completed(self) -> Line {
  if not @is_whole { return self }
  Line {
    ..self,
    customer: @customer else :wanjiru,
    kit: @kit else :lantern,
    sellers: @sellers else :brian,
    sold: @sold else 1,
    reason: if @cancelled is none { none } else { @reason },
  }
}

pub fn Line.typed_account(self) -> Text {
  match @account {
    0 => ""
    8 => "0a-2"
    9 => "00a-4"
    10 => "2.5E+11"
    else => "a-{@account}"
  }
}

pub fn Line.sold_on(self) -> Day? { on(try @sold, 16) }
pub fn Line.installed_on(self) -> Day? { days_after(on(1, 16), 12 * try @installed) }
pub fn Line.cancelled_on(self) -> Day? { days_after(on(2, 9), 15 * try @cancelled) }

fn date_cell(date: Day?) -> Text { date.map(it => "{it.day}/{it.month}/{it.year}") else "" }

pub fn file_of(lines: [Line]) -> Text {
  var text = "Account,Customer,Phone,Kit,Sold by,Sold on,Installed on,Cancelled on,Reason,Other\n"
  for line in lines {
    cells: List<Text> = [
      line.typed_account(),
      line.customer?.name else "",
      line.phone.map(it => "07{it}") else "",
      line.kit?.name else "",
      line.sellers?.cell else "",
      date_cell(line.sold_on()),
      date_cell(line.installed_on()),
      date_cell(line.cancelled_on()),
      line.reason.map(it => "Reason {it}") else "",
      "x\n",
    ]

    text.add(cells.join(","))
  }

  text
}

// A sale's id picks its customer, whether it has an account, and whether its sellers are ones that
// a row can name. Sale 2 is removed once it has its account.
pub fn book_after(history: [Step]) -> Book {
  var book = Book(open_register())
  for step in history { take_step(edit book, step) }
  edit register = book.register
  register.save_kit(none, Kit { ..lantern(), name: "Radio", at_installation: 77 })
  for id in register.sales.keys() {
    account = if Int(id) % 2 == 0 { "a-{Int(id)}" } else { "" }
    customer = Name.all[Int(id) % 3].name
    var details = SaleDetails { ..details_of(register.sales[id]), account, customer }
    if Int(id) % 3 == 1 { details.shares = shares_of(:uneven) }
    _ = register.save_sale(id, details, year_end)
  }

  if register.sales.has(SaleId(2)) { register.remove_sale(SaleId(2)) }
  book
}

pub fn shares_of(sellers: Sellers) -> List<Share> {
  var shares: List<Share> = [Share { agent: brian, percent: sellers.brians }]
  if sellers != :brian {
    shares.push(Share { agent: amina, percent: 100 - sellers.brians })
  }

  if sellers == :reversed { shares.reverse() }
  shares
}

// Longer files would have little but rows that share an account.
pub type Lines = List<Line> where it.size <= 6

pub fn ticks_in(lines: [Line]) -> List<Int> {
  List.filled_by(lines.size, at => at + 2).filter(row => lines[row - 2].is_ticked)
}
