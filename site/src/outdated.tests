// A form or a question is left open while another tab changes the book.
import json
import test_tabs { BrowserTab, css, open_tab }
import ./desk {
  after_import, day, february_file, give_number, open_small, small_book, store, stored, today,
}
import ./page_steps { answer, begin_lake_appointment, begin_move, choose_backup, choose_sheet }
import ./rules/book { Book }
import ./rules/fixtures { brian, chebet, lake, rift }
import ./rules/sale { SaleId, Visit }

with test_tabs

type Record = akinyi | kamau | brians_moves | lakes_appointments | whole_book | other

table Task           | record: Record      | address: Str | accept: Str {
  install            | :akinyi             | "/sales/6"   | "Save installation"
  cancel             | :akinyi             | "/sales/6"   | "Save cancellation"
  remove_sale        | :akinyi             | "/sales/6"   | "Remove"
  undo_cancellation  | :kamau              | "/sales/4"   | "Undo it"
  move               | :brians_moves       | "/agents/2"  | "Save move"
  remove_move        | :brians_moves       | "/agents/2"  | "Remove"
  appoint            | :lakes_appointments | "/teams"     | "Save leader"
  remove_appointment | :lakes_appointments | "/teams"     | "Remove"
  restore            | :whole_book         | "/setup"     | "Restore"
}

fn begin(task: Task) -> BrowserTab {
  tab = open_small(task.address)
  match task {
    :install => tab.click("Record installation")
    :cancel => tab.click("Record cancellation")
    :remove_sale => for button in ["More", "Remove this sale"] { tab.click(button) }
    :undo_cancellation => tab.click("Undo cancellation")
    :move => begin_move(tab, "", "2027-02-15")
    :remove_move => tab.click("Remove Lake from 1 Jan 2026")
    :appoint => begin_lake_appointment(tab, "", "2027-02-01")
    :remove_appointment => {
      tab.click("Appointments in Lake")
      tab.click("Remove Amina to lead from 1 Jan 2026")
    }
    :restore => {
      tab.click("Download a backup")
      choose_backup(tab, tab.downloads()[0].body)
    }
  }

  tab
}

// What the office has entered or agreed to.
fn carry_out(edit book: Book, task: Task) {
  match task {
    :install => book.register.install(SaleId(6), today, today)
    :cancel => book.register.record_return(SaleId(6), today, "", today)
    :remove_sale => book.register.remove_sale(SaleId(6))
    :undo_cancellation => book.register.forget_return(SaleId(4))
    :move => book.register.roster.move_agent(brian, none, day("2027-02-15"))
    :remove_move => book.register.roster.forget_move(brian, day("2026-01-01"))
    :appoint => book.register.roster.appoint(lake, none, day("2027-02-01"))
    :remove_appointment => book.register.roster.forget_appointment(lake, day("2026-01-01"))
    :restore => book = small_book()
  }
}

table Meanwhile         | record: Record? {
  nothing               | none
  number_akinyi         | :akinyi
  cancel_kamau_again    | :kamau
  visit_kamau           | :kamau
  move_brian            | :brians_moves
  replace_brians_move   | :brians_moves
  appoint_brian         | :lakes_appointments
  replace_amina         | :lakes_appointments
  visit_njeri           | :other
  leave_rift_empty      | :other
  rename_brian_and_lake | :other
}

fn after(meanwhile: Meanwhile) -> Book {
  var book = small_book()
  start = day("2026-01-01")
  visit = Visit { on: day("2027-02-01"), is_at_risk: false, note: "" }
  match meanwhile {
    :nothing => {}
    :number_akinyi => give_number(edit book, 6, "A-6")
    :cancel_kamau_again => {
      book.register.forget_return(SaleId(4))
      book.register.record_return(SaleId(4), today, "", today)
    }
    :visit_kamau => book.register.record_visit(SaleId(4), visit, today)
    :move_brian => book.register.roster.move_agent(brian, rift, day("2027-02-01"))
    :replace_brians_move => {
      book.register.roster.forget_move(brian, start)
      book.register.roster.move_agent(brian, rift, start)
    }
    :appoint_brian => book.register.roster.appoint(lake, brian, day("2027-01-01"))
    :replace_amina => {
      book.register.roster.forget_appointment(lake, start)
      book.register.roster.appoint(lake, brian, start)
    }
    :visit_njeri => book.register.record_visit(SaleId(3), visit, today)
    :leave_rift_empty => {
      book.register.roster.appoint(rift, none, today)
      book.register.roster.move_agent(chebet, none, today)
    }
    :rename_brian_and_lake => {
      _ = book.register.roster.save_agent(brian, "Brian Otieno", "0700 000 102")
      _ = book.register.roster.save_team(lake, "Lakeside")
    }
  }

  book
}

test "it's refused just when its own record has changed, and otherwise both changes are kept" {
  set_time_limit(120s)
  (task, meanwhile) = (each(Task.all), each(Meanwhile.all))
  tab = begin(task)
  var expected = after(meanwhile)
  store(tab, json.encode(expected))
  if meanwhile.record is some(changed) and (task.record == changed or task.record == :whole_book) {
    expect_refused(tab, task.accept)
  } else {
    expect answer(tab, task.accept) == :accepted
    carry_out(edit expected, task)
  }

  expect stored(tab) == expected
}

fn expect_refused(tab: BrowserTab, button: Str) {
  expect answer(tab, button) is :refused(reason) and reason.contains("changed in another tab")
}

test "a sale isn't removed once another tab has recorded its installation" {
  tab = begin(:remove_sale)
  other = open_tab("/sales/6")
  for button in ["Record installation", "Save installation"] { other.click(button) }
  expect_refused(tab, "Remove")
  expect tab.texts(css("h1")) == ["Akinyi Settling in"]

  for button in ["More", "Remove this sale"] { tab.click(button) }
  expect answer(tab, "Remove") == :accepted
  expect stored(tab).register.sales.size == 5
}

test "a move isn't removed once another tab has put a different one on its day" {
  tab = open_small("/agents/2")
  begin_move(tab, "", "2027-02-01")
  tab.click("Save move")
  other = open_tab("/agents/2")
  for asking in [tab, other] { asking.click("Remove no team from 1 Feb 2027") }
  expect answer(other, "Remove") == :accepted
  begin_move(other, "2", "2027-02-01")
  other.click("Save move")
  expect_refused(tab, "Remove")
  expect tab.texts(css(".moves li > div")) == ["From 1 Feb 2027: Rift", "From 1 Jan 2026: Lake"]
}

test "a backup isn't restored over an import that another tab has made since it asked" {
  tab = begin(:restore)
  other = open_tab("/sales/import")
  choose_sheet(other, february_file.bytes)
  other.click("Confirm import")
  expect_refused(tab, "Restore")
  expect stored(tab).register.sales.size == 8
}

test "nor over a book that can't be read, if that has been replaced since it asked" {
  tab = open_small("/setup")
  store(tab, "damaged")
  choose_backup(tab, json.encode(small_book()).bytes)
  store(tab, each(Text("from a newer page"), json.encode(after_import())))
  expect_refused(tab, "Restore")
}
