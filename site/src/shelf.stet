// The office's own book, as it's stored. A change counts only once it's on disk, and is only ever
// saved over the very book that it was made to.
import json
import storage
import time { Date }
import ./drawer { Drawer }
import ./rules/book { Book, keeps_paid }
import ./rules/refusal { Refusal }
import ./rules/register { Register, share_no_account }

// A book, and the bytes that it's stored as. A new one has none until its first change.
pub type Version { book: Book, bytes: List<u8>? }

pub type Stored = loading | refused | damaged(bytes: List<u8>) | sound(Version)

pub var stored = Stored.loading
pub live book: Book? = if @stored is :sound(version) { version.book } else { none }

live other_tabs = storage.watch(drawer.key, on.outside_change: refresh())

task open { refresh() }

action refresh() {
  restart if running

  @stored = await load()
}

fn load() -> Stored {
  // Only the roster's agents get statements, so a book that's opened has no other sellers.
  claim if result is :sound(version) {
    every _, sale in version.book.register.sales {
      every share in sale.shares { version.book.register.roster.agents.has(share.agent) }
    }
  }

  claim if result is :sound(version) { share_no_account(version.book.register.sales) }

  match await Drawer.read() {
    :found(bytes) => {
      found = json.try_decode<Book>(bytes.utf8() else "") else return :damaged(bytes)
      if found.is_sound() { :sound(Version { book: found, bytes }) } else { :damaged(bytes) }
    }
    :missing => :sound(Version { book: Book(Register()), bytes: none })
    else => :refused
  }
}

// If another tab saves first, `make_change` is run again, on the book that it saved.
pub fn change<R: Owned + Copy>(make_change: fn(edit Book) -> R fails Refusal) -> R fails Refusal {
  loop {
    :sound(opened) = copy @stored else fail Refusal.book_unread
    var changed = copy opened.book
    outcome = make_change(edit changed)
    if await save(opened, changed) { return outcome }

    @stored = await load()
    if @stored is :sound(now) and now.bytes == opened.bytes { fail Refusal.not_saved }
  }
}

// Whatever a caller does to its copy, it has to prove that every paid statement is still there.
fn save(opened: Version, take changed: Book) -> Bool {
  proved require keeps_paid(opened.book.paid, changed.paid)

  await store(opened.bytes, changed)
}

// Restores a backup in place of the unreadable book that the office was asked about, and of no
// other.
pub fn recover(shown: Stored, take backup: Book, today: Date) {
  // It may hold paid statements, so the office is handed every byte of it first.
  claim before store(seen, _) {
    any Files.from_bytes(_, _, kept) returned file { seen == kept and Files.download(file) called }
  }

  :damaged(bytes) = copy @stored else fail Refusal.book_changed
  if @stored != shown { fail Refusal.book_changed }
  var restored = Book(Register())
  restored.restore(backup, today)
  Files.download(Files.from_bytes("unreadable-book-{today}.json", "application/json", bytes))
  if not await store(bytes, restored) {
    refresh()
    fail Refusal.not_saved
  }
}

fn store(seen: List<u8>?, take changed: Book) -> Bool {
  bytes = json.encode(changed).into_bytes()
  if await Drawer.replace(seen, bytes) is not :saved { return false }
  @stored = :sound(Version { book: changed, bytes })

  // A read that began before this save would put the older book back on the screen.
  if refresh.running { refresh() }
  true
}
