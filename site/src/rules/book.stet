// The whole book: a register that can always be corrected, and paid statements that never can.
import json { Json }
import time { Date, YearMonth }
import ./audit
import ./bonus { Tier }
import ./dates { months_after }
import ./earnings { Earnings }
import ./payroll { Payroll, settles }
import ./refusal { Refusal }
import ./register { Register, share_no_account }

pub data PayRun is Json { payroll: Payroll, paid_on: Date, reference: Text }

pub type Book { pub register: Register, pub readonly paid: List<PayRun> = [] }
  // No month is paid twice.
  claim every later in 1..@paid.size { @paid[later - 1].payroll.month < @paid[later].payroll.month }
  // Paid statements never change. This covers every method, including any that's added later.
  claim every method { keeps_paid(old @paid, @paid) }

pub Book is Json { is_saved = true }

pub spec fn keeps_paid(was: [PayRun], now: [PayRun]) -> Bool {
  was.size <= now.size and every at, run in was { now[at] == run }
}

pub fn Book.new(take register: Register) -> Book { Book { register } }

pub fn Book.is_paid(self, month: YearMonth) -> Bool {
  @paid.last() is some(run) and month <= run.payroll.month
}

// A book begins with its first installation.
fn Book.next_to_pay(self, today: Date) -> YearMonth {
  if @paid.last() is some(run) { return months_after(run.payroll.month, 1) }
  first = @register.sales.values().filter_map(sale => sale.installed_on).min() else today
  min(first, today).year_month()
}

// The months that aren't paid yet, up to this one.
pub fn Book.open_months(self, today: Date) -> List<YearMonth> {
  @next_to_pay(today).through(today.year_month())
}

pub fn Book.drafts(self, today: Date) -> List<Payroll> {
  spec earned = Earnings(@register, today).credits
  claim result.map(draft => draft.month) == @open_months(today)
  claim every at, draft in result {
    draft.has_one_each(@register.roster) and every agent, _ in @register.roster.agents {
      settles(@paid.map(run => run.payroll) + result[..at], draft, agent, earned)
    }
  }

  payroll.drafts(@register, @paid.map(run => run.payroll), @open_months(today), today)
}

// Freezes the earliest open month. `reviewed` is what the office was shown, and has to still be
// right.
pub fn Book.pay(edit self, reviewed: Payroll, reference: Str, today: Date) {
  claim if succeeds {
    @paid == old @paid + [PayRun { payroll: reviewed, paid_on: today, reference }]
  }

  claim if fails { @paid == old @paid }

  // No month is skipped.
  claim if succeeds and (old @paid).last() is some(run) {
    run.payroll.month.plus_months(1) == reviewed.month
  }

  // Only a month that's over is paid, and it leaves every agent with just what they've earned.
  claim if succeeds {
    reviewed.month < today.year_month() and reviewed.has_one_each(@register.roster)
  }

  claim if succeeds {
    every agent, _ in @register.roster.agents {
      settles(
        (old @paid).map(run => run.payroll),
        reviewed,
        agent,
        Earnings(@register, today).credits,
      )
    }
  }

  if @is_paid(reviewed.month) { fail Refusal.month_paid }
  if reviewed.month >= today.year_month() { fail Refusal.month_not_over }
  if reviewed.month > @next_to_pay(today) { fail Refusal.earlier_month_unpaid }
  drafted = @drafts(today)
  due = drafted.first() else fail Refusal.month_not_over
  if due != reviewed { fail Refusal.figures_changed }
  @paid.push(PayRun { payroll: reviewed, paid_on: today, reference })
}

// Sets the tiers from a month on. Agents have been paid by the earlier ones, so those stay.
pub fn Book.set_tiers(edit self, from: YearMonth, tiers: [Tier]) {
  if @is_paid(from) { fail Refusal.month_paid }
  sorted = tiers.sorted_by(tier => tier.kits)
  for i in 1..sorted.size {
    if sorted[i].kits == sorted[i - 1].kits or sorted[i].bonus <= sorted[i - 1].bonus {
      fail Refusal.tiers_out_of_order
    }
  }

  @register.tiers.set(from.first_day(), sorted)
}

// Whether a book that was read from a file or from storage agrees with itself.
pub fn Book.is_sound(self) -> Bool { @register.is_sound() and audit.is_sound(@paid, @register) }

// Takes everything from a backup, provided that it has all the statements that are paid here.
pub fn Book.restore(edit self, take backup: Book, today: Date) {
  claim if succeeds { identical(self, old backup) } else { identical(self, old self) }

  // A backup can't close this month or a later one, so there's always a month to record in.
  claim if succeeds {
    every run in @paid { run.payroll.month < today.year_month() }
  }

  claim if succeeds { share_no_account(@register.sales) }

  if not backup.is_sound() { fail Refusal.not_a_backup }
  if backup.is_paid(today.year_month()) { fail Refusal.backup_from_future }
  if backup.paid.size < @paid.size or backup.paid[..@paid.size] != @paid {
    fail Refusal.backup_lacks_pay
  }

  self = backup
}
