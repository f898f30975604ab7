// A form or a question is left open while another tab changes the book. Paying, importing and
// undoing an import have refusals of their own, which are tested beside them.
import json
import test_tabs { BrowserTab, css, open_tab }
import ./desk {
  after_import, day, february_file, february_pay, give_number, open_small, rows, small_book, store,
  stored, today,
}
import ./page_steps {
  Reply, add_seller, answer, begin_lake_appointment, begin_move, begin_sale, choose_backup,
  choose_sheet, fill_in, log_visit,
}
import ./rules/bonus { Tier }
import ./rules/book { Book }
import ./rules/fixtures { brian, chebet, lake, lantern, rift }
import ./rules/register { tamper }
import ./rules/sale { Kit, SaleId, Visit }

with test_tabs

const form_outdated =
  Reply.refused("This has been changed in another tab. Close this form, and open it again.")

const book_changed =
  Reply.refused("The book has just been changed in another tab. Look at it, and try again.")

// A form that starts from its record and saves all of it back has a field here, to type 777 in.
table Task           | is_form: Bool | address: Str | opener: Str                   | field: Str             | accept: Str {
  edit_agent         | true          | "/agents/2"  | "Edit"                        | "M-Pesa phone"         | "Save agent"
  rename_team        | true          | "/teams"     | "Rename Lake"                 | "Name"                 | "Save team"
  change_kit         | true          | "/setup"     | "Change Lantern"              | "KSh at the milestone" | "Save kit"
  set_tiers          | true          | "/setup"     | "Set the tiers"               | "Bonus for tier 1"     | "Save tiers"
  correct_sale       | true          | "/sales/2"   | "Correct"                     | "Phone"                | "Save sale"
  install            | true          | "/sales/6"   | "Record installation"         | ""                     | "Save installation"
  cancel             | true          | "/sales/6"   | "Record cancellation"         | ""                     | "Save cancellation"
  move               | true          | "/agents/2"  | ""                            | ""                     | "Save move"
  appoint            | true          | "/teams"     | ""                            | ""                     | "Save leader"
  remove_sale        | false         | "/sales/6"   | "More"                        | ""                     | "Remove"
  undo_cancellation  | false         | "/sales/4"   | "Undo cancellation"           | ""                     | "Undo it"
  remove_move        | false         | "/agents/2"  | "Remove Lake from 1 Jan 2026" | ""                     | "Remove"
  remove_appointment | false         | "/teams"     | "Appointments in Lake"        | ""                     | "Remove"
  restore            | false         | "/setup"     | "Download a backup"           | ""                     | "Restore"
}

fn begin(task: Task) -> BrowserTab {
  tab = open_small(task.address)
  if task.opener != "" { tab.click(task.opener) }
  match task {
    :move => begin_move(tab, "", "2027-02-15")
    :appoint => begin_lake_appointment(tab, "", "2027-02-01")
    :remove_sale => tab.click("Remove this sale")
    :remove_appointment => tab.click("Remove Amina to lead from 1 Jan 2026")
    :restore => choose_backup(tab, tab.downloads()[0].body)
    else => if task.field != "" { tab.type(task.field, "777") }
  }

  tab
}

// What the office has entered or agreed to.
fn carry_out(edit book: Book, task: Task) {
  match task {
    :edit_agent => _ = book.register.roster.save_agent(brian, "Brian", "777")
    :rename_team => _ = book.register.roster.save_team(lake, "777")
    :change_kit => book.register.save_kit("Lantern", Kit { ..lantern(), at_stay: 777 })
    :set_tiers => book.set_tiers(today.year_month(), [Tier { kits: 3, bonus: 777 }])
    :correct_sale => tamper(edit book.register, sales => sales[SaleId(2)].phone = "777")
    :install => book.register.install(SaleId(6), today, today)
    :cancel => book.register.record_return(SaleId(6), today, "", today)
    :move => book.register.roster.move_agent(brian, none, day("2027-02-15"))
    :appoint => book.register.roster.appoint(lake, none, day("2027-02-01"))
    :remove_sale => book.register.remove_sale(SaleId(6))
    :undo_cancellation => book.register.forget_return(SaleId(4))
    :remove_move => book.register.roster.forget_move(brian, day("2026-01-01"))
    :remove_appointment => book.register.roster.forget_appointment(lake, day("2026-01-01"))
    :restore => book = small_book()
  }
}

type Meanwhile =
  | nothing
  | number_akinyi
  | cancel_kamau_again
  | visit_kamau
  | move_brian
  | replace_brians_move
  | appoint_brian
  | replace_amina
  | visit_otieno
  | leave_rift_empty
  | rename_brian_and_lake
  | raise_lantern
  | end_bonuses

fn after(meanwhile: Meanwhile) -> Book {
  var book = small_book()
  start = day("2026-01-01")
  visit = Visit { on: day("2027-02-01"), is_at_risk: false, note: "" }
  match meanwhile {
    :nothing => {}
    :number_akinyi => give_number(edit book, 6, "A-6")
    :cancel_kamau_again => {
      book.register.forget_return(SaleId(4))
      book.register.record_return(SaleId(4), today, "", today)
    }
    :visit_kamau => book.register.record_visit(SaleId(4), visit, today)
    :move_brian => book.register.roster.move_agent(brian, rift, day("2027-02-01"))
    :replace_brians_move => {
      book.register.roster.forget_move(brian, start)
      book.register.roster.move_agent(brian, rift, start)
    }
    :appoint_brian => book.register.roster.appoint(lake, brian, day("2027-01-01"))
    :replace_amina => {
      book.register.roster.forget_appointment(lake, start)
      book.register.roster.appoint(lake, brian, start)
    }
    :visit_otieno => book.register.record_visit(SaleId(2), visit, today)
    :leave_rift_empty => {
      book.register.roster.appoint(rift, none, today)
      book.register.roster.move_agent(chebet, none, today)
    }
    :rename_brian_and_lake => {
      _ = book.register.roster.save_agent(brian, "Brian Otieno", "0700 000 102")
      _ = book.register.roster.save_team(lake, "Lakeside")
    }
    :raise_lantern => book.register.save_kit("Lantern", Kit { ..lantern(), at_installation: 2000 })
    :end_bonuses => book.set_tiers(day("2027-04-01").year_month(), [])
  }

  book
}

// Whether the other tab has changed the record that the task is about.
table clashes(meanwhile: Meanwhile, task: Task) -> Bool {
  :nothing                            | _                                    => false
  _                                   | :restore                             => true
  :number_akinyi                      | :install or :cancel or :remove_sale  => true
  :cancel_kamau_again or :visit_kamau | :undo_cancellation                   => true
  :visit_otieno                       | :correct_sale                        => true
  :move_brian or :replace_brians_move | :edit_agent or :move or :remove_move => true
  :appoint_brian or :replace_amina    | :appoint or :remove_appointment      => true
  :rename_brian_and_lake              | :edit_agent or :rename_team          => true
  :raise_lantern                      | :change_kit                          => true
  :end_bonuses                        | :set_tiers                           => true
  _                                   | _                                    => false
}

test "it's refused just when its own record has changed, and otherwise both changes are kept" {
  set_time_limit(120s)
  (task, meanwhile) = (each(Task.all), each(Meanwhile.all))
  tab = begin(task)
  var expected = after(meanwhile)
  store(tab, json.encode(expected))
  if clashes(meanwhile, task) {
    expect answer(tab, task.accept) == if task.is_form { form_outdated } else { book_changed }
  } else {
    expect answer(tab, task.accept) == :accepted
    carry_out(edit expected, task)
  }

  expect stored(tab) == expected
}

test "no form saves over a change that was made after it opened, until it's opened again" {
  task = each(Task.all.filter(it => it.field != ""))
  (late, early) = (open_small(task.address), open_tab(task.address))
  late.click(task.opener)
  fill_in(early, task.opener, [(task.field, "777")])
  expect answer(early, task.accept) == :accepted

  expect answer(late, task.accept) == form_outdated
  late.click("Close")
  late.click(if task == :rename_team { "Rename 777" } else { task.opener })
  expect late.value(task.field) == "777" and answer(late, task.accept) == :accepted
}

test "an edit doesn't put back a phone that another tab has corrected meanwhile" {
  (renaming, correcting) = (open_small("/agents/2"), open_tab("/agents/2"))
  for tab in [renaming, correcting] { tab.click("Edit") }
  correcting.type("M-Pesa phone", "0711 000 102")
  correcting.click("Save agent")
  renaming.type("Name", "Brian Otieno")
  renaming.click("Save agent")
  expect correcting.texts(css("hgroup p")) == ["Member of Lake · 0711 000 102"]
}

test "a correction doesn't undo what another tab recorded meanwhile" {
  correcting = open_small("/sales/6")
  correcting.click("Correct")
  other = open_tab("/sales/6")
  other.click("Record installation")
  other.click("Save installation")
  expect answer(correcting, "Save sale") == form_outdated
  expect other.texts(css("h1")) == ["Akinyi Settling in"]
}

test "when two tabs cancel the same sale, the second is refused" {
  first = open_small("/sales/3")
  second = open_tab("/sales/3")
  for tab in [first, second] { tab.click("Record cancellation") }
  for tab in [first, second] { tab.click("Save cancellation") }
  expect second.is_visible("This sale has already been cancelled.")
}

test "a yes to undoing a cancellation doesn't erase one that another tab has recorded since" {
  (asking, other) = (open_small("/sales/4"), open_tab("/sales/4"))
  asking.click("Undo cancellation")
  for button in ["Undo cancellation", "Undo it", "Record cancellation", "Save cancellation"] {
    other.click(button)
  }

  expect answer(asking, "Undo it") == book_changed
  expect february_pay(asking)[1] == 1500
  asking.visit("/pay?month=2027-03")
  expect rows(asking).any(row => row.starts_with("B Brian") and row.contains("−KSh 1,901"))
}

test "that yes goes ahead if the other tab has only logged a visit to someone else" {
  (asking, other) = (open_small("/sales/4"), open_tab("/sales/3"))
  asking.click("Undo cancellation")
  for button in ["Log a visit", "Save visit"] { other.click(button) }
  asking.click("Undo it")
  expect asking.texts(css("h1")) == ["Kamau Settling in"] and other.count(css(".visits li")) == 1
}

test "when two tabs remove the same visit, the second doesn't take another with it" {
  tabs = [open_small("/sales/2"), open_tab("/sales/2")]
  for day in ["2027-02-10", "2027-02-20"] { log_visit(tabs[0], day) }
  for tab in tabs { tab.click("Remove the visit on 10 Feb 2027") }
  expect answer(tabs[0], "Remove") == :accepted
  expect answer(tabs[1], "Remove") == book_changed
  expect tabs[1].texts(css(".visits li")) == ["20 Feb 2027 All well Remove"]
}

test "a sale isn't removed once another tab has recorded its installation" {
  tab = begin(:remove_sale)
  other = open_tab("/sales/6")
  for button in ["Record installation", "Save installation"] { other.click(button) }
  expect answer(tab, "Remove") == book_changed
  expect tab.texts(css("h1")) == ["Akinyi Settling in"]

  for button in ["More", "Remove this sale"] { tab.click(button) }
  expect answer(tab, "Remove") == :accepted
  expect stored(tab).register.sales.size == 5
}

test "a move isn't removed once another tab has put a different one on its day" {
  tab = open_small("/agents/2")
  begin_move(tab, "", "2027-02-01")
  tab.click("Save move")
  other = open_tab("/agents/2")
  for asking in [tab, other] { asking.click("Remove no team from 1 Feb 2027") }
  expect answer(other, "Remove") == :accepted
  begin_move(other, "2", "2027-02-01")
  other.click("Save move")
  expect answer(tab, "Remove") == book_changed
  expect tab.texts(css(".moves li > div")) == ["From 1 Feb 2027: Rift", "From 1 Jan 2026: Lake"]
}

test "a backup isn't restored over an import that another tab has made since it asked" {
  tab = begin(:restore)
  other = open_tab("/sales/import")
  choose_sheet(other, february_file.bytes)
  other.click("Confirm import")
  expect answer(tab, "Restore") == book_changed
  expect stored(tab).register.sales.size == 8
}

test "nor over a book that can't be read, if that has been replaced since it asked" {
  tab = open_small("/setup")
  store(tab, "damaged")
  choose_backup(tab, json.encode(small_book()).bytes)
  store(tab, each(Text("from a newer page"), json.encode(after_import())))
  expect answer(tab, "Restore") == book_changed
}

// Another tab raises what the Lantern pays at installation to 2,000.
fn raise_lantern() {
  other = open_tab("/setup")
  fill_in(other, "Change Lantern", [("KSh at installation", "2000")])
  expect answer(other, "Save kit") == :accepted
}

test "a kit is retired even if another tab has changed it" {
  tab = open_small("/setup")
  tab.click("Retire Lantern")
  raise_lantern()
  expect answer(tab, "Stop selling") == :accepted
  expect stored(tab).register.kits.is_empty() and february_pay(tab) == [50, -401, 0, 0]
}

test "a visit is saved even if another tab has corrected its sale, which then has both" {
  (tab, other) = (open_small("/sales/3"), open_tab("/sales/3"))
  tab.click("Log a visit")
  fill_in(other, "Correct", [("Phone", "0700 000 003")])
  expect answer(other, "Save sale") == :accepted and answer(tab, "Save visit") == :accepted
  njeri = stored(tab).register.sales[SaleId(3)]
  expect njeri.phone == "0700 000 003" and njeri.visits.size == 1
}

test "a new sale is saved on the terms that its form showed" {
  tab = begin_sale("Zawadi")
  add_seller(tab, "David")
  for field in ["Sold on", "Installed on, if it has been"] { tab.type(field, "2027-02-10") }
  raise_lantern()
  expect answer(tab, "Save sale") == :accepted and february_pay(tab)[3] == 1001
}

test "an agent's record includes their moves" {
  (tab, other) = (open_small("/agents/2"), open_tab("/agents/2"))
  fill_in(tab, "Edit", [("M-Pesa phone", "0700 000 102")])
  begin_move(other, "2", "2027-02-01")
  expect answer(other, "Save move") == :accepted and answer(tab, "Save agent") == form_outdated
}

test "a team is renamed even if another tab has changed its leader" {
  (tab, other) = (open_small("/teams"), open_tab("/teams"))
  fill_in(tab, "Rename Lake", [("Name", "Lakeside")])
  begin_lake_appointment(other, "2", "2027-02-01")
  expect answer(other, "Save leader") == :accepted and answer(tab, "Save team") == :accepted
  expect tab.texts(css(".team hgroup"))[0] == "Lakeside 2 agents, led by Brian"
}

test "a cancellation's form is outdated by another tab's installation" {
  (tab, other) = (begin(:cancel), open_tab("/sales/6"))
  for button in ["Record installation", "Save installation"] { other.click(button) }
  expect answer(tab, "Save cancellation") == form_outdated
  expect tab.texts(css("h1")) == ["Akinyi Settling in"]
}

test "an installation's form says so if another tab has cancelled the sale" {
  (tab, other) = (begin(:install), open_tab("/sales/6"))
  for button in ["Record cancellation", "Save cancellation"] { other.click(button) }
  expect answer(tab, "Save installation") == :refused("This sale has already been cancelled.")
  expect tab.texts(css("h1")) == ["Akinyi Cancelled"]
}

test "a question about a sale that another tab has removed says that it has gone" {
  (tab, other) = (begin(:undo_cancellation), open_tab("/sales/4"))
  for button in ["More", "Remove this sale", "Remove"] { other.click(button) }
  expect answer(tab, "Undo it")
    == :refused("That's no longer in the book. It may have been changed in another tab.")
  expect not stored(tab).register.sales.has(SaleId(4))
}
