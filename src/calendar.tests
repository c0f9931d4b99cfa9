pub fn date(text: Str) -> Date { Date.parse(text) else panic("that isn't a date") }
pub fn period(text: Str) -> Period { Period.read(text) else panic("that isn't a period") }

pub fn shifted(period: Period, months: Int) -> Period {
  period.plus_months(months) else panic("it's on the calendar")
}

const from_january = FinancialYear { year: 2027, first_month: 1 }
const from_march = FinancialYear { year: 2027, first_month: 3 }

test "a financial year is twelve months from its first" {
  expect from_january.period() == period("2027-01..2027-12")
  expect from_march.first_day() == date("2027-03-01")
  expect from_march.last_day() == date("2028-02-29")
  expect from_march.quarter(4) == period("2027-12..2028-02")
}

test "a document that ends on a year's first day is in force in that year" {
  expect is_in_force(date("2027-01-01"), from_january)
  expect not is_in_force(date("2026-12-31"), from_january)
  expect is_in_force(date("2027-03-01"), from_march)
  expect not is_in_force(date("2027-02-28"), from_march)
  expect is_in_force(date("9999-12-31"), from_march)
}

test "a period reads back from its text" (written: Period) {
  expect Period.read("{written}") == written
}

test "a period is real months, in order" {
  expect Period.read(each("", "2027", "2027-13", "2027-03..", "2027-03..2027-02")) is none
}
