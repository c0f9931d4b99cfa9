// Financial years, and the periods that documents cover.
import time { Date, YearMonth }

// A year has four digits. One that began in 9999 could end after the last date that there is.
pub const last_year = 9998
pub type Year = Int where 1000 <= it <= last_year

// One or more whole months. It's written as 2026-03, or as 2026-01..2026-03.
pub data Period { first: YearMonth, last: YearMonth } where first <= last

pub fn Period.of_month(month: YearMonth) -> Period { Period { first: month, last: month } }

pub fn Period.between(first: YearMonth, last: YearMonth) -> Period? {
  if first <= last { Period { first, last } } else { none }
}

pub fn Period.month_count(self) -> Int { @first.months_until(@last) + 1 }

// Returns none if that's off the calendar.
pub fn Period.plus_months(self, months: Int) -> Period? {
  Period.between(try @first.plus_months(months), try @last.plus_months(months))
}

// How much later `other` ends than this period does.
pub fn Period.months_until(self, other: Period) -> Int { @last.months_until(other.last) }

pub Period is Ordered

pub Period is Shown {
  fn text(self) -> Text {
    if @first == @last { "{@first}" } else { "{@first}..{@last}" }
  }
}

pub Period is FromText {
  misfit = "must be a month such as 2026-03, or months such as 2026-01..2026-03"

  fn read(text: Str) -> Period? {
    (first, last) = text.cut_text("..")
    Period.between(try YearMonth.parse(first), try YearMonth.parse(last else first))
  }
}

// Twelve months, named for the calendar year in which they begin.
pub data FinancialYear { year: Year, first_month: time.Month }

// Month 0 is the year's first.
pub fn FinancialYear.month(self, index: Int) -> YearMonth {
  require 0 <= index < 12

  month = @first_month + index
  if month <= 12 {
    YearMonth { year: @year, month }
  } else {
    YearMonth { year: @year + 1, month: month - 12 }
  }
}

pub fn FinancialYear.period(self) -> Period { Period { first: @month(0), last: @month(11) } }

pub fn FinancialYear.quarter(self, number: Int) -> Period {
  require 1 <= number <= 4

  Period { first: @month(number * 3 - 3), last: @month(number * 3 - 1) }
}

// This is 0 for one of the year's own months, and -1 for one of the year before.
pub fn FinancialYear.years_until(self, month: YearMonth) -> Int {
  @month(0).months_until(month).floor_div(12)
}

pub fn FinancialYear.first_day(self) -> Date { @month(0).first_day() }
pub fn FinancialYear.last_day(self) -> Date { @month(11).last_day() }

// This is worded apart from the code above, so that the claim below doesn't share its mistakes.
spec fn FinancialYear.has_day(self, day: Date) -> Bool {
  0 <= (day.year * 12 + day.month) - (@year * 12 + @first_month) < 12
}

// A document is in force on every day up to and including its end date.
pub fn is_in_force(ends: Date, during: FinancialYear) -> Bool {
  claim result == any day: Date { during.has_day(day) and day <= ends }

  during.first_day() <= ends
}
