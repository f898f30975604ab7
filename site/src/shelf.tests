import test_tabs { css }
import ./desk { february_file, open_own, rows, small_book }
import ./page_steps { choose_sheet }

// No tab hears of another's save in this drawer, so it's as if they all acted at the same instant.
data SilentDrawer { held: List<u8> = json.encode(small_book()).into_bytes() }

SilentDrawer is Drawer {
  fn read(self) -> Drawer.read { :found(copy @held) }

  fn replace(edit self, seen: List<u8>?, bytes: List<u8>) -> Drawer.replace {
    if seen != @held { return :refused }
    @held = bytes
    :saved
  }
}

with test_tabs, Drawer = SilentDrawer {}

test "when two tabs save at once, the book gets both changes" {
  (paying, adding) = (open_own("/pay"), open_own("/teams"))
  paying.click("Pay February")
  adding.click("Add a team")
  adding.type("Name", "Coast")
  saves = [(paying, "Mark as paid"), (adding, "Save team")]
  for at in each([0, 1], [1, 0]) { saves[at].0.click(saves[at].1) }
  expect open_own("/pay?month=2027-02").texts(css("h1")) == ["Pay for February 2027 Paid"]
  expect open_own("/teams").texts(css(".team h2")) == ["Lake", "Rift", "Coast"]
}

test "when two tabs pay a month at once, the second is refused" {
  tabs = [open_own("/pay"), open_own("/pay")]
  for tab in tabs { tab.click("Pay February") }
  for tab in tabs { tab.click("Mark as paid") }
  expect tabs[1].texts(css("dialog .alert")) == ["That month has been paid, so it can't change."]
}

test "a correction doesn't undo an installation that's saved at the same instant" {
  (correcting, installing) = (open_own("/sales/6"), open_own("/sales/6"))
  correcting.click("Correct")
  installing.click("Record installation")
  installing.click("Save installation")
  correcting.click("Save sale")
  expect correcting.has_text(css("dialog .alert"), "has been changed in another tab")
  expect open_own("/sales/6").texts(css("h1")) == ["Akinyi Settling in"]
}

test "a removal doesn't lose an installation that's saved at the same instant" {
  (removing, installing) = (open_own("/sales/6"), open_own("/sales/6"))
  for button in ["More", "Remove this sale"] { removing.click(button) }
  for button in ["Record installation", "Save installation"] { installing.click(button) }
  removing.click("Remove")
  expect removing.has_text(css(".toast[data-kind=error]"), Refusal.book_changed.sentence())
  expect removing.texts(css("h1")) == ["Akinyi Settling in"]
}

test "an undo doesn't lose a cancellation that's saved at the same instant" {
  undoing = open_own("/sales/import")
  choose_sheet(undoing, february_file.bytes)
  undoing.click("Confirm import")
  undoing.click("Undo import")
  cancelling = open_own("/sales/8")
  cancelling.click("Record cancellation")
  if each("cancellation first", "undo first") == "cancellation first" {
    cancelling.click("Save cancellation")
    undoing.click("Undo it")
    expect undoing.has_text(css(".toast[data-kind=error]"), Refusal.import_ended.sentence())
    expect open_own("/sales/8").texts(css("h1")) == ["Zawadi Reversed"]
  } else {
    undoing.click("Undo it")
    cancelling.click("Save cancellation")
    expect cancelling.is_visible("There's no such sale in this book")
    expect rows(open_own("/sales")).size == 6
  }
}

test "an undo keeps a month that's paid at the same instant" {
  undoing = open_own("/sales/import")
  choose_sheet(undoing, february_file.bytes)
  undoing.click("Confirm import")
  undoing.click("Undo import")
  paying = open_own("/pay")
  paying.click("Pay February")
  paying.click("Mark as paid")
  undoing.click("Undo it")
  expect rows(open_own("/sales")).size == 6
  expect open_own("/pay?month=2027-02").texts(css("h1")) == ["Pay for February 2027 Paid"]
}

test "a change is given up if it isn't saved and the browser then refuses to read the book" {
  tab = open_own("/pay")
  tab.click("Pay February")
  Drawer.replace.answer_next(:refused)
  Drawer.read.answer_next(:refused)
  tab.click("Mark as paid")
  expect tab.texts(css("h1")) == ["This book can't be read"] and Drawer.replace.calls.size == 1
}

test "a book that the browser refuses to read isn't offered as an empty backup" {
  Drawer.read.answer_next(:refused)
  tab = open_own("/setup")
  expect not tab.is_visible("Download a backup")
  tab.reload()
  expect tab.is_visible("Download a backup")
}

test "no screen shows anything of a book that wasn't read" {
  Drawer.read.answer_next(each(:refused, :found(concat(["damaged"]))))
  tab = open_own("/")
  for screen in ["Sales", "Visits", "Pay", "Teams", "Setup", "Overview"] {
    tab.click(screen)
    expect tab.texts(css("h1")) == ["This book can't be read"]
  }
}
