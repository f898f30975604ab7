// The book that's open, which is saved in the browser, and all that follows from it.
import locale
import storage
import time { Date, YearMonth }
import widgets/toasts
import ./rules/book { Book, PayRun, keeps_paid }
import ./rules/earnings { Earnings }
import ./rules/payroll { Payroll }
import ./rules/refusal { Refusal }
import ./rules/register { Register }
import ./rules/sample
import ./rules/visits

// The sample is kept apart, so that trying things in it can't touch anyone's real pay.
live books = storage.records<Book>("books")
live last_choice = storage.slot("shows-sample", true)
live key = if @is_sample { "sample" } else { "own" }

// A tab doesn't follow another's choice, or a form that was opened in one book could save to the
// other.
pub var is_sample = @last_choice.value
pub var today = local_today()

pub live is_unreadable = not @is_sample and @books.unreadable.has("own")
pub live is_unavailable = @books.is_unavailable
pub live is_ready = not @books.is_loading and (@books.all.has(@key) or not @is_sample)

pub live book = @books.all.get(@key) else Book(Register {})
pub live register = @book.register
pub live roster = @register.roster
pub live earnings = Earnings(@register, @today)
pub live drafts = @book.drafts(@today)
pub live months = @book.paid.map(run => run.payroll.month) + @drafts.map(draft => draft.month)
pub live milestones = visits.upcoming(@register, @earnings, @today)

fn local_today() -> Date { locale.local_date(Clock.now()) else time.date(Clock.now()) }

// An office may leave the page open overnight.
task follow_the_date {
  loop {
    await sleep(1m)
    if local_today() != @today { @today = local_today() }
  }
}

task make_first_sample {
  run while @is_sample and not @books.is_loading and not @books.all.has("sample")

  reset_sample()
}

pub fn reset_sample() { @books.set("sample", sample.book(@today)) }

pub fn open_sample(is_wanted: Bool) {
  @is_sample = is_wanted
  @last_choice.set(is_wanted)
}

// Every change goes through here. It works on a copy, so one that's refused halfway saves nothing.
pub fn change<R: Owned + Copy>(make_change: fn(edit Book) -> R fails Refusal) -> R fails Refusal {
  // A change to the office's own book is only reported as made once it's on disk.
  claim if succeeds and not old @is_sample { Storage.set_file returned true }

  // A book that the browser wouldn't read may have paid statements, which a save would replace.
  if @is_unavailable and not @is_sample { fail Refusal.book_unread }

  opened = @book
  var changed = copy opened
  outcome = make_change(edit changed)
  save(opened, changed)
  outcome
}

// Whatever a caller does to its copy, it has to prove that every paid statement is still there.
fn save(opened: Book, take changed: Book) {
  proved require keeps_paid(opened.paid, changed.paid)

  @books.set(@key, changed)
}

// Makes a change that has no form to show a refusal in.
pub fn attempt(make_change: fn(edit Book) fails Refusal) -> Bool {
  change(make_change) catch refusal {
    toasts.show(refusal.sentence, kind: :error, duration: 0s)
    return false
  }

  true
}

pub fn pay_run_for(month: YearMonth) -> PayRun? {
  @book.paid.first_where(run => run.payroll.month == month)
}

// A month's statements: as they were paid, or else as they stand today.
pub fn payroll_for(month: YearMonth) -> Payroll? {
  pay_run_for(month)?.payroll else try @drafts.first_where(draft => draft.month == month)
}
