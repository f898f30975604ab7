// The book that's open, which is saved in the browser, and all that follows from it.
import locale
import storage
import time { Date, YearMonth }
import widgets/toasts
import ./drawer { Drawer }
import ./outdated { Basis, change_if_current }
import ./rules/book { Book, PayRun }
import ./rules/earnings { Earnings }
import ./rules/last_import { LastImport }
import ./rules/payroll { Payroll }
import ./rules/refusal { Refusal }
import ./rules/register { Register }
import ./rules/sample
import ./rules/visits
import ./shelf

// The sample is kept apart, so that trying things in it can't touch anyone's real pay.
live saved_sample = storage.slot<Book?>("sample", none)
live last_choice = storage.slot("shows-sample", true)

// A tab doesn't follow another's choice, or a form that was opened in one book could save to the
// other.
pub var is_sample = @last_choice.value
pub var today = local_today()

pub live is_damaged = not @is_sample and shelf.stored is :damaged(_)
pub live is_refused = not @is_sample and shelf.stored is :refused

pub live is_ready = if @is_sample {
  @saved_sample.value is not none
} else {
  shelf.stored is not :loading
}

pub live book = (if @is_sample { @saved_sample.value } else { shelf.book }) else Book(Register())
pub live register = @book.register
pub live roster = @register.roster
pub live earnings = Earnings(@register, @today)
pub live drafts = @book.drafts(@today)
pub live months = @book.paid.map(run => run.payroll.month) + @drafts.map(draft => draft.month)
pub live milestones = visits.upcoming(@register, @earnings, @today)

fn local_today() -> Date { locale.local_date(Clock.now()) else time.date(Clock.now()) }

// An office may leave the page open overnight.
task follow_the_date {
  loop {
    await sleep(1m)
    if local_today() != @today { @today = local_today() }
  }
}

task make_first_sample {
  run while @is_sample and @saved_sample.value is none

  reset_sample()
}

pub fn reset_sample() { @saved_sample.set(sample.book(@today)) }

pub fn open_sample(is_wanted: Bool) {
  @is_sample = is_wanted
  @last_choice.set(is_wanted)
}

// Makes a change to the open book. It works on a copy, so one that's refused halfway saves nothing.
pub fn change<R: Owned + Copy>(basis: Basis, make_change: fn(edit Book) -> R fails Refusal) -> R
    fails Refusal {
  // A change to the office's own book is only reported as made once it's on disk.
  claim if succeeds and not old @is_sample { Drawer.replace returned :saved }

  if @is_sample {
    return change_sample(book => change_if_current(edit book, basis, make_change))
  }

  await shelf.change(book => change_if_current(edit book, basis, make_change))
}

// The sample goes on showing a change that the browser couldn't save, until it's reloaded.
fn change_sample<R: Owned + Copy>(make_change: fn(edit Book) -> R fails Refusal) -> R
    fails Refusal {
  var changed = copy @book
  outcome = make_change(edit changed)
  @saved_sample.set(changed)
  outcome
}

// An undo is the one change whose rule says that nothing changes if the browser can't save, even in
// the sample. Otherwise an import that seemed to be undone would be back after a reload.
pub fn undo_import(shown: LastImport) fails Refusal {
  if not @is_sample {
    return await change(:checked_by_rule, book => book.register.undo_import(shown))
  }

  before = copy @book
  change_sample(book => book.register.undo_import(shown))
  if @saved_sample.has_failed {
    @saved_sample.set(before)
    fail Refusal.not_saved
  }
}

// Makes a change that has no form to show a refusal in.
pub fn attempt(basis: Basis, make_change: fn(edit Book) fails Refusal) -> Bool {
  await change(basis, make_change) catch refusal {
    report(refusal)
    return false
  }

  true
}

pub fn report(refusal: Refusal) { toasts.show(refusal.sentence(), kind: :error, duration: 0s) }

pub fn pay_run_for(month: YearMonth) -> PayRun? {
  @book.paid.first_where(run => run.payroll.month == month)
}

// A month's statements: as they were paid, or else as they stand today.
pub fn payroll_for(month: YearMonth) -> Payroll? {
  pay_run_for(month)?.payroll else try @drafts.first_where(draft => draft.month == month)
}
