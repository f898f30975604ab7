import test_tabs { BrowserTab, css, open_tab, wait }
import ../desk { after_import, open_small, open_with, rows, small_book, stored, today }
import ../page_steps { Reply, answer, begin_move, fill_in, preview_sheet }
import ../rules/refusal { Refusal }

with test_tabs

const accounts = """
  Account,Customer,Kit,Sold by,Sold on,Installed on
  A-6,Akinyi,Lantern,David,25/2/2027,27/2/2027
  A-7,"Ouma, Grace",Lantern,Brian 60%; Chebet 40%,3/2/2027,5/2/2027
  007,Zawadi,Lantern,Brian,10/2/2027,10/2/2027
  """

fn imported() -> BrowserTab {
  tab = open_small("/sales")
  preview_sheet(tab, accounts)
  tab.click("Confirm import")
  tab
}

// What Sales says about the import that can be undone, if any.
fn undo_on_offer(tab: BrowserTab) -> List<Text> {
  tab.visit("/sales")
  tab.texts(css(".undo-import p")).map(text => Text(text.cut_text(" It can be").0))
}

const offered: List<Text> = ["accounts.csv was imported on 1 March 2027."]

fn asks(tab: BrowserTab, counts: Str) -> Bool {
  tab.visit("/sales")
  tab.click("Undo import")
  tab.texts(css("dialog p")).any(text => text.starts_with(counts))
}

fn undo(tab: BrowserTab) -> Reply {
  tab.visit("/sales")
  tab.click("Undo import")
  answer(tab, "Undo it")
}

fn total(tab: BrowserTab, month: Str) -> Text? {
  tab.visit("/pay?month={month}")
  tab.texts(css(".stats dd")).last()
}

// The last line of Brian's statement, which is his pay or else what he's short.
fn brians(tab: BrowserTab, month: Str) -> Text? {
  tab.visit("/pay/{month}/2")
  tab.texts(css(".balance div")).last()
}

fn short(amount: Str) -> Text { "Shortfall, to come off later pay −KSh {amount}" }

fn screens(tab: BrowserTab) -> List<Text> {
  addresses = [
    "/", "/sales", "/sales/6", "/visits", "/pay", "/pay?month=2027-03", "/pay/2027-02/2",
    "/agents/1", "/agents/2", "/agents/3", "/agents/4",
  ]

  addresses.map(address => {
    tab.visit(address)
    tab.texts(css("main")).join("")
  })
}

test "an import is offered after a reload, and once it's undone every screen reads as before" {
  set_time_limit(120s)
  tab = open_small("/sales")
  before = screens(tab)
  expect undo_on_offer(tab) == []
  preview_sheet(tab, accounts)
  tab.click("Confirm import")
  expect total(tab, "2027-02") == "KSh 2,852"
  tab.reload()
  expect undo_on_offer(tab) == offered
    and asks(tab, "2 sales will go, and 1 sale will be put back.")
  expect tab.is_visible("Undo the import of accounts.csv?")
  tab.click("Cancel")
  expect stored(tab) == after_import() and rows(tab).size == 8

  expect undo(tab) == :accepted
  expect tab.is_visible("Import undone.") and not tab.is_visible("Undo import")
  expect rows(tab).size == 6
    and rows(tab)[0] == "Akinyi Bondo Lantern David 25 Feb 2027 To install –"
  expect total(tab, "2027-02") == "KSh 50" and brians(tab, "2027-02") == short("401")
  expect screens(tab) == before

  preview_sheet(tab, accounts)
  expect tab.texts(css(".stats dd")) == ["0", "0", "2", "1", "0", "0"]
}

test "only the latest import is undone, and its sale gets its old kit and terms back" {
  tab = imported()
  tab.visit("/setup")
  tab.click("Change Lantern")
  tab.type("KSh at installation", "2000")
  tab.click("Save kit")
  fill_in(tab, "Add a kit", [
    ("Name", "Radio"),
    ("KSh at installation", "70"),
    ("KSh at the milestone", "80"),
  ])
  tab.click("Save kit")
  preview_sheet(tab, "Account,Kit,Cancelled on\nA-7,Radio,1/3/2027", name: "second.csv")
  tab.click("Correct row 2")
  tab.click("Confirm import")
  expect undo_on_offer(tab) == ["second.csv was imported on 1 March 2027."]
  expect asks(tab, "No sale will go, and 1 sale will be put back.")
  tab.click("Undo it")

  expect rows(tab).has("Ouma, Grace A-7 Lantern Brian, Chebet 3 Feb 2027 Settling in 1,101")
  expect stored(tab).register.sales == after_import().register.sales
  expect stored(tab).register.kits.map(kit => Int(kit.at_installation)) == [2000, 70]
  expect undo_on_offer(tab) == [] and rows(tab).size == 8 and total(tab, "2027-02") == "KSh 2,852"
  expect total(tab, "2027-03") == "KSh 0" and not tab.has_text(css("tbody"), "carried on")
}

test "an undo takes back account numbers and cancellations, and restores a corrected one" {
  tab = open_small("/sales")
  preview_sheet(
    tab,
    """
      Account,Customer,Kit,Sold on,Cancelled on
      A-4,Kamau,Lantern,6/1/2027,1/3/2027
      A-3,Njeri,Lantern,5/1/2027,10/2/2027
      """,
    name: "returns.csv",
  )
  tab.click("Correct row 2")
  tab.click("Confirm import")
  expect brians(tab, "2027-02") == "Pay KSh 499" and brians(tab, "2027-03") == short("1,901")

  expect asks(tab, "No sale will go, and 2 sales will be put back.")
  tab.click("Undo it")
  expect rows(tab)[2..4] == [
    "Kamau Bondo Lantern Brian 6 Jan 2027 Reversed –",
    "Njeri Bondo Lantern Brian 5 Jan 2027 Settling in 1,101",
  ]
  tab.visit("/sales/4")
  expect tab.has_text(css(".journey"), "20 Feb 2027") and tab.is_visible("Reason given: Moved away")
  expect brians(tab, "2027-02") == short("401")
}

test "a new agent, a move and a cancelled preview leave the offer, and its undo leaves them" {
  set_time_limit(120s)
  tab = imported()
  tab.visit("/teams")
  tab.click("Add an agent")
  tab.type("Name", "Esther")
  tab.click("Save agent")
  tab.visit("/agents/2")
  begin_move(tab, "2", "2027-02-01")
  tab.click("Save move")
  preview_sheet(tab, "Account,Phone\nA-7,0711", name: "second.csv")
  tab.click("Cancel")
  expect undo_on_offer(tab) == offered

  expect undo(tab) == :accepted
  expect rows(tab).size == 6 and total(tab, "2027-02") == "KSh 50"
  for (agent, heading) in [(2, "Brian Member of Rift"), (5, "Esther In no team")] {
    tab.visit("/agents/{agent}")
    expect tab.texts(css("hgroup")) == [heading]
  }
}

test "a visit ends the offer, and removing that visit doesn't bring it back" {
  tab = imported()
  tab.visit("/sales/8")
  tab.click("Log a visit")
  tab.click("Save visit")
  expect undo_on_offer(tab) == []
  tab.visit("/sales/8")
  tab.click("Remove the visit on 1 Mar 2027")
  tab.click("Remove")
  expect undo_on_offer(tab) == [] and stored(tab).register.sales == after_import().register.sales
}

test "a sale's form that's saved with nothing changed leaves the offer" {
  tab = imported()
  tab.visit("/sales/7")
  tab.click("Correct")
  tab.click("Save sale")
  expect tab.count(css("dialog[open]")) == 0 and undo_on_offer(tab) == offered
}

test "a yes is refused, with the reason, once another tab has ended or replaced the offer" {
  set_time_limit(120s)
  tab = imported()
  tab.click("Undo import")
  other = open_tab("/sales/8")
  (refusal, count) = match each("cancels", "undoes", "imports") {
    "cancels" => {
      other.click("Record cancellation")
      other.click("Save cancellation")
      expect other.texts(css("h1")) == ["Zawadi Reversed"]
      (Refusal.import_ended, 8)
    }
    "undoes" => {
      expect undo(other) == :accepted
      (Refusal.import_ended, 6)
    }
    else => {
      preview_sheet(other, "Account,Phone\nA-7,0711")
      other.click("Confirm import")
      (Refusal.import_replaced, 8)
    }
  }

  before = stored(other)
  expect answer(tab, "Undo it") == :refused(refusal.sentence())
    and not tab.is_visible("Import undone.")
  expect stored(tab) == before and rows(tab).size == count
}

test "on a full device nothing is undone, and it can be once there's room" {
  tab = imported()
  tab.set_storage_full(true)
  expect undo(tab) == :refused(Refusal.not_saved.sentence())
    and not tab.is_visible("Import undone.")
  expect rows(tab).size == 8 and tab.is_visible("Undo import") and stored(tab) == after_import()

  tab.set_storage_full(false)
  tab.click("Undo import")
  tab.click("Undo it")
  expect stored(tab).register.sales == small_book().register.sales
  expect undo_on_offer(tab) == [] and total(tab, "2027-02") == "KSh 50"
}

test "days later, and after a pay day, the offer names the import's day and leaves that month" {
  var book = after_import()
  book.pay(book.drafts(today)[0], "", today)
  tab = open_with(book, "/sales")
  tab.close()
  wait(72h)
  later = open_tab("/sales")
  expect later.is_visible("Today is 4 Mar 2027") and undo_on_offer(later) == offered
  expect undo(later) == :accepted
  later.reload()
  expect rows(later).size == 6 and total(later, "2027-02") == "KSh 2,852"
  expect brians(later, "2027-03") == short("1,602")
}

test "an offer with a long name fits a phone, and so does its question" {
  tab = open_small("/sales")
  preview_sheet(tab, accounts, name: "{"accounts_".repeat(9)}.csv")
  tab.click("Confirm import")
  tab.resize(360, 740)
  tab.click("Undo import")
  expect not tab.overflows_horizontally(css("html"))
    and not tab.overflows_horizontally(css("dialog"))
}

test "the sample isn't changed either by an undo that can't be saved" {
  set_time_limit(120s)
  tab = open_tab("/sales")
  before = rows(tab)
  preview_sheet(
    tab,
    "Account,Customer,Kit,Sold by,Sold on\nZ-1,Zawadi,Taa Lantern,Halima Yusuf,1/3/2027",
  )
  tab.click("Confirm import")
  after = rows(tab)
  expect after != before

  tab.set_storage_full(true)
  expect undo(tab) == :refused(Refusal.not_saved.sentence())
    and not tab.is_visible("Import undone.")
  expect rows(tab) == after

  tab.set_storage_full(false)
  if each(false, true) { tab.reload() }
  tab.click("Undo import")
  tab.click("Undo it")
  expect tab.is_visible("Import undone.") and undo_on_offer(tab) == [] and rows(tab) == before
}
