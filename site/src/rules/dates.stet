// Days and months, and how the book writes them.
import time { Date, YearMonth }

// A day that the office can enter. The range catches a year that's only half typed.
pub type Day = Date where 2000 <= it.year <= 2999

pub fn days_after(day: Date, days: Int) -> Date {
  day.plus_days(days) else panic("the book's days are far from the calendar's ends")
}

pub fn months_after(month: YearMonth, months: Int) -> YearMonth {
  month.plus_months(months) else panic("the book's months are far from the calendar's ends")
}

// Paid statements keep these words, so they don't depend on the browser's language.
pub fn day_text(day: Date) -> Text { "{day.day} {short_month(day.year_month())} {day.year}" }
pub fn month_text(month: YearMonth) -> Text { "{month_name(month)} {month.year}" }
pub fn month_name(month: YearMonth) -> Text { time.month_names[month.month - 1] }
pub fn short_month(month: YearMonth) -> Text { month_name(month).first_bytes(3) }

expect day_text(Date { year: 2026, month: 9, day: 4 }) == "4 Sep 2026"
expect month_text(months_after(YearMonth { year: 2026, month: 12 }, 1)) == "January 2027"
