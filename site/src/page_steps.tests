// What the office does on the page, in the steps that several files' tests take.
import test_tabs { BrowserTab, css, role }
import ./desk { open_small, stored_text }

// How the page takes a save or a yes. The browser itself holds back a form whose field doesn't
// read, and the page then says nothing.
pub type Reply = accepted | refused(reason: Text) | held_back

// The text of each toast that reports an error, without its button.
fn error_toasts(tab: BrowserTab) -> List<Text> {
  tab.texts(css(".toast[data-kind=error]")).map(text => text.replace(" ×", ""))
}

// Presses a dialog's button. Unless that's accepted, it checks that nothing was stored.
pub fn answer(tab: BrowserTab, button: Str) -> Reply {
  (before, earlier_toasts) = (stored_text(tab), error_toasts(tab).size)
  tab.click(css("dialog button", text: button))
  reasons = tab.texts(css("dialog .alert")) + error_toasts(tab)[earlier_toasts..]
  if reasons.is_empty() and tab.count(css("dialog[open]")) == 0 { return :accepted }

  expect stored_text(tab) == before and reasons.size <= 1
  :refused(reasons.first() else return :held_back)
}

// Opens a form, and types in each of these fields.
pub fn fill_in(tab: BrowserTab, opener: Str, fields: [(Str, Str)]) {
  tab.click(opener)
  for (field, text) in fields { tab.type(field, text) }
}

// These two leave their forms open. A team or a leader is picked by its id, and "" is none.
pub fn begin_move(tab: BrowserTab, team: Str, from: Str) {
  fill_in(tab, "Move to another team", [("Team", team), ("From", from)])
}

pub fn begin_lake_appointment(tab: BrowserTab, leader: Str, from: Str) {
  fill_in(tab, "Change leader of Lake", [("Leader", leader), ("From", from)])
}

// Opens the small book, and starts to record a sale in it.
pub fn begin_sale(customer: Str) -> BrowserTab {
  tab = open_small("/sales")
  fill_in(tab, "Record a sale", [("Customer", customer)])
  tab
}

// Picks an agent under Sold by, after searching for them or else from the whole list.
pub fn add_seller(tab: BrowserTab, name: Str, searches: Bool = true) {
  if searches { tab.type("Sold by", name) } else { tab.click("Sold by") }
  tab.click(role(:option, name))
}

// A new sale by Brian, or a correction of the one that he made to Njeri.
pub fn begin_brians_sale(is_new: Bool) -> BrowserTab {
  tab = if is_new { begin_sale("Zawadi") } else { open_small("/sales/3") }
  if is_new { add_seller(tab, "Brian") } else { tab.click("Correct") }
  tab
}

pub fn log_visit(tab: BrowserTab, day: Str) {
  fill_in(tab, "Log a visit", [("Visited on", day)])
  tab.click("Save visit")
}

// Presses keys in a date field, from its first part, which is the month. Unlike `type`, this can
// leave a date that's impossible or half typed. It needs Chromium.
pub fn press_date(tab: BrowserTab, field: Str, keys: Str) {
  tab.focus(css("dialog button", text: "Close"))
  tab.focus(field)
  for key in keys.words() { tab.press(key) }
}

fn choose_file(tab: BrowserTab, button: Str, name: Str, content_type: Str, contents: [u8]) {
  tab.add_file(name, content_type, contents)
  tab.click(button)
  tab.type(css("input[type=file]"), name)
}

pub fn choose_backup(tab: BrowserTab, contents: [u8]) {
  choose_file(tab, "Restore a backup", "backup.json", "application/json", contents)
}

// The tab has to be on the import's screen.
pub fn choose_sheet(tab: BrowserTab, contents: [u8], name: Str = "accounts.csv") {
  choose_file(tab, "Choose a file", name, "text/csv", contents)
}

// Goes to the import's screen from any other, and chooses a file there.
pub fn preview_sheet(tab: BrowserTab, contents: [u8], name: Str = "accounts.csv") {
  tab.visit("/sales")
  tab.click("Import")
  choose_sheet(tab, contents, name: name)
}
