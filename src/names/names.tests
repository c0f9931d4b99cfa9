fn split(file_name: Str, first_month: time.Month = 1) -> Text {
  reading = read(file_name, FinancialYear { year: 2026, first_month })
  if reading.period is some(period) { "{reading.title.text}: {period}" } else { reading.title.text }
}

test "a month is read in the ways that people write it" {
  date = each(
    "March 2026",
    "mar-26",
    "MAR2026",
    "2026 March",
    "March",
    "2026-03",
    "2026_03_31",
    "202603",
    "20260331",
    "03.2026",
    "31-03-2026",
    "03-31-2026",
    "04-03-2026",
    "31 March 2026",
    "1st March 2026",
    "March 5, 2026",
    "March 25 2026",
    "01 Mar - 31 Mar 2026",
  )
  expect split("Bank statement {date}.pdf") == "Bank statement: 2026-03"
  expect split("{date} - Bank_statement") == "Bank statement: 2026-03"
}

test "a quarter is read by its number or its months" {
  date = each(
    "Q1 2026",
    "2026-Q1",
    "q1",
    "Quarter 1 FY26",
    "Jan-Mar 2026",
    "Jan 26 - Mar 26",
    "Q1 (January to March 2026)",
    "2026-01..2026-03",
  )
  expect split("VAT {date}.xlsx") == "VAT: 2026-01..2026-03"
}

expect split("VAT Nov-Jan 2026.pdf") == "VAT: 2025-11..2026-01"
expect split("Card 26 Feb - 25 Mar 2026.pdf") == "Card: 2026-02..2026-03"
expect split("Tax return 2025.pdf") == "Tax return: 2025-01..2025-12"
expect split("2025 payroll December.csv") == "payroll: 2025-12"
expect split("P&L_June.pdf") == "P&L: 2026-06"
expect split("O'Brien & Co March 2026.pdf") == "O'Brien & Co: 2026-03"
expect split("Rent.Mar") == "Rent: 2026-03"
expect split("VAT.Q2") == "VAT: 2026-04..2026-06"
expect split("2026-03.pdf") == ": 2026-03"

test "years and quarters are the client's financial ones" {
  expect split("Accounts 2026-27.pdf", first_month: 4) == "Accounts: 2026-04..2027-03"
  expect split("VAT Q4 2026.pdf", first_month: 4) == "VAT: 2027-01..2027-03"
  expect split("Rent February.pdf", first_month: 4) == "Rent: 2027-02"
  expect split("FY26 Rent February.pdf", first_month: 4) == "Rent: 2027-02"
  expect split("2027 Rent February.pdf", first_month: 4) == "Rent: 2027-02"
}

test "numbers and words that aren't the date stay in the title" {
  expect split("Lease.pdf") == "Lease"
  expect split("Form 1099.pdf") == "Form 1099"
  expect split("P60 2026.pdf") == "P60: 2026-01..2026-12"
  expect split("Visa 2031 March 2026.pdf") == "Visa 2031: 2026-03"
  expect split("Flat 1 March 2026.pdf") == "Flat 1: 2026-03"
  expect split("Flat 12 2026-03.pdf") == "Flat 12: 2026-03"
  expect split("Flat 12 2026.pdf") == "Flat 12: 2026-01..2026-12"
  expect split("Mrs May March 2026.pdf") == "Mrs May: 2026-03"
  expect split("May Ltd VAT Q1.pdf") == "May Ltd VAT: 2026-01..2026-03"
  expect split("Marketing plan.pdf") == "Marketing plan"
}

test "a date is read in everyday numbers" {
  expect split("Bank statement {each("28.01.26", "28-01-26")}.pdf") == "Bank statement: 2026-01"
  expect split("Bill {each("4-3-26", "3-31-26", "2026-3-5")}.pdf") == "Bill: 2026-03"
  expect split("Bill 31.12.25.pdf") == "Bill: 2025-12"
  expect split("Bill 26-03-27.pdf") == "Bill: 2027-03"
  expect split("VAT 1.10.26 to 31.12.26.pdf") == "VAT: 2026-10..2026-12"
}

test "three numbers that make no date stay in the title" {
  numbers = each(
    "20-03-45",
    "13.13.26",
    "32.1.26",
    "0.3.26",
    "5.0.26",
    "005.3.26",
    "5.3.24",
    "5.3.28",
    "5.3.2005",
    "5.3.2047",
    "26-3-5",
    "5.3-26",
    "5_3_26",
    "5 3 26",
    "5..3..26",
  )
  expect split("Bill {numbers}.pdf")
    == "Bill {numbers.replace("..", " ").replace(".", " ").replace("-", " ").replace("_", " ")}"
}

test "a date is picked out of a longer run of numbers" {
  expect split("Flat-3-5-10-26.pdf") == "Flat 3: 2026-10"
  expect split("Flat-12-03-26-2026.pdf") == "Flat 12: 2026-03"
  expect split("Flat-1-2-2026-03-05.pdf") == "Flat 1 2: 2026-03"
  expect split("Unit-12-01-2026-03-05.pdf") == "Unit 12 01: 2026-03"
  expect split("Scan 2026-03-05-14-26.pdf") == "Scan 14 26: 2026-03"
  expect split("Scan 2026-03-05-2015.pdf") == "Scan 2015: 2026-03"
  expect split("Scan 05.03.2026-1-2.pdf") == "Scan 1 2: 2026-03"
  expect split("Card {each("5-3-2026-6-4-26", "05-03-2026-06-04-2026")}")
    == "Card: 2026-03..2026-04"
  expect split("VAT Q1-26-27.pdf") == "VAT: 2026-01..2026-03"
}

test "a date that doesn't give the period is in the title, in one form" {
  signed = each("1.5.25", "01-05-2025", "2025-05-01")
  expect split("Loan {signed} interest 5.3.26.pdf") == "Loan 2025 05 01 interest: 2026-03"
  expect split("1.1.26 1.2.26 1.3.26") == "2026 01 01 2026 02 01: 2026-03"
}

test "one underscore makes a range of two dates, and of nothing else" {
  expect split("VAT_2026-07-01_2026-09-30.pdf") == "VAT: 2026-07..2026-09"
  expect split("VAT 2026-07-01{each("__", " _ ", " ")}2026-09-30.pdf") == "VAT 2026 07 01: 2026-09"
  expect split("VAT_2026_07_01_2026_09_30.pdf") == "VAT 2026 07 01: 2026-09"
  expect split("VAT_20260701_20260930.pdf") == "VAT 20260701: 2026-09"
  expect split("VAT_2026-07-01_2026-09.pdf") == "VAT 2026 07 01: 2026-09"
  expect split("VAT_2026-07_2026-09-30.pdf") == "VAT 2026 07: 2026-09"
  expect split("Mrs_May_2026-09-30.pdf") == "Mrs May: 2026-09"
}

test "a date isn't lost to what only looks like the end of a range" {
  expect split("Payslip 31.10.26 - Jan Kowalski.pdf") == "Payslip Jan Kowalski: 2026-10"
  expect split("2026-03-31 - May Ltd invoice.pdf") == "May Ltd invoice: 2026-03"
  expect split("Invoice 2026-10 to May Ltd.pdf") == "Invoice to May Ltd: 2026-10"
  expect split("Payslip October 2026 - April Jones.pdf") == "Payslip April Jones: 2026-10"
  expect split("Invoice 5.4.26 - 6.3.26.pdf") == "Invoice 2026 04 05: 2026-03"
}

test "a range's last month needs no year" {
  expect split("VAT {each("Jan 2026 - Mar", "2026-01-01 to 31 March")}") == "VAT: 2026-01..2026-03"
  expect split("Card Dec 26 - Jan 24", first_month: 4) == "Card: 2026-12..2027-01"
}

expect split("Bill {each("31.2.26", "2026-02-31")}.pdf") == "Bill: 2026-02"

test "before a month's name, two digits are a day and one is part of the title" {
  flat = each(12, 14)
  expect split("Rent Flat {flat} March 2026.pdf") == "Rent Flat: 2026-03"
  expect split("Rent Flat {flat} 2026-03.pdf") == "Rent Flat {flat}: 2026-03"
  expect split("Statement 5 March 2026.pdf") == "Statement 5: 2026-03"
  expect split("Statement 5.3.2026.pdf") == "Statement: 2026-03"
}

test "two digits after a quarter are its year, if they can be one and begin no date" {
  expect split("VAT Q3 25.pdf") == "VAT: 2025-07..2025-09"
  expect split("VAT Q4-25-26.pdf", first_month: 4) == "VAT: 2026-01..2026-03"
  expect split("VAT Q3 14.pdf") == "VAT 14: 2026-07..2026-09"
  expect split("VAT Q3 {each("25 Oct 2026", "25.10.26", "25_10_2026")}.pdf") == "VAT: 2026-10"
  expect split("VAT Q3 25th Oct.pdf") == "VAT 25th Oct: 2026-07..2026-09"
  expect split("VAT Quarter 1-26-27.pdf") == "VAT Quarter: 2027-01"
}

test "last financial year may be written in full" {
  expect split("Accounts 2025-2026.pdf", first_month: 4) == "Accounts: 2025-04..2026-03"
  expect split("VAT Q1 2025-2026.pdf", first_month: 4) == "VAT: 2025-04..2025-06"
}

test "one digit that's joined to a year is a month, unless it belongs to something else" {
  expect split("Bank {each("1-2026", "1.2026")}.pdf") == "Bank: 2026-01"
  expect split("VAT {each("Q1", "Quarter 1")}-2027.pdf") == "VAT: 2027-01..2027-03"
  expect split("Flat {each("1 2026", "1_2026", "1 - 2026")}.pdf") == "Flat 1: 2026-01..2026-12"
  expect split("Form W2-2026.pdf") == "Form W2: 2026-01..2026-12"
  expect split("Flat-1-{each("2026-03", "5.3.26")}.pdf") == "Flat 1: 2026-03"
  expect split("Loan March 5-2025 paid 4-2026.pdf") == "Loan March 5 2025 paid: 2026-04"
}

test "a month's name is in the financial year that follows it" {
  expect split("Payroll June 2026-27.pdf", first_month: 4) == "Payroll: 2026-06"
  expect split("Payroll March 2026-27.pdf", first_month: 4) == "Payroll: 2027-03"
  expect split("VAT Nov-Jan 2026-27.pdf", first_month: 4) == "VAT: 2026-11..2027-01"
}

test "the start of a range's second date doesn't make a financial year" {
  expect split("Rent 28 March 2026-27 April 2026.pdf") == "Rent: 2026-03..2026-04"
  expect split("Rent March 2026-{each("2027-02", "27.2.27")}.pdf", first_month: 4)
    == "Rent: 2026-03..2027-02"
}

test "a reading says whether the name's date has a year" {
  folder = FinancialYear { year: 2026, first_month: 1 }
  dated = ["2026", "FY26", "Mar 26", "2026 March", "5.3.26", "Q1 26", "Jan-Mar 26", "Jan 26 - Mar"]
  undated = ["", "March", "March 14", "26 March", "Q1", "Q3 25 Oct", "Jan-Mar", "1099", "5.3.45"]
  for date in dated { expect read("Bill {date}.pdf", folder).has_year }
  for date in undated { expect not read("Bill {date}.pdf", folder).has_year }
}

test "any name can be read" (file_name: Text, folder: FinancialYear) {
  // A date that stays in the title can grow by four bytes, from 5.3.26 to 2026 03 05.
  most_dates = (file_name.count(".") + file_name.count("-")) / 2
  expect read(file_name, folder).title.text.size <= file_name.size + 4 * max(most_dates - 1, 0)
}

// ## Limits

test "a number or a month's name that ends a title can be taken for part of the date after it" {
  expect split("Anna May - 20260331.pdf") == "Anna: 2025-05..2026-03"
  expect split("Anna May to 2026-03-31.pdf") == "Anna: 2025-05..2026-03"
  expect split("Anna May 2026 11.pdf") == "Anna 11: 2026-05"
  expect split("Visa 2031-Dec 2026.pdf") == "Visa 2026: 2031-12"

  for date in ["2026-03", "- 2026-03-31", "- 31.3.26"] {
    expect split("Anna May {date}.pdf") == "Anna May: 2026-03"
  }

  expect split("Visa 2031 2026-12.pdf") == "Visa 2031: 2026-12"
}

test "some ways of writing a date or a range aren't read" {
  expect split("Bank 31032026.pdf") == "Bank 31032026"
  expect split("Bank 03-26.pdf") == "Bank 03 26"
  expect split("VAT 1Q26.pdf") == "VAT 1Q26"
  expect split("Bank 6 April 2026 to 5 May 2026.pdf") == "Bank 6 April 2026 to 5: 2026-05"
  expect split("Bank {each("31.03.2026", "03-2026")}.pdf") == "Bank: 2026-03"
  expect split("Bank 6.4.26 to 5.5.26.pdf") == "Bank: 2026-04..2026-05"
}

// ## Any date, in any numbers

// Far enough from the calendar's ends that every year within reach has four digits.
type FolderYear = Int where 1020 <= it <= 9978
type YearsAway = Int where -20 <= it <= 20

data DrawnDate { years_away: YearsAway, month: time.Month, day: time.Day }

fn DrawnDate.near(self, year: FolderYear) -> time.Date {
  YearMonth { year: year + @years_away, month: @month }.first_day().with_day(@day)
}

// Every way to write this date as three numbers, in this year's folder.
fn spellings(date: time.Date, folder_year: Int) -> List<Text> {
  var years: List<Text> = ["{date.year}"], orders = List<List<Text>>()
  if (date.year - folder_year).abs() <= 1 { years.push("{date.year}"[2..]) }
  for day in Set.of(["{date.day}", date.day.zero_pad(2)]) {
    for month in Set.of(["{date.month}", date.month.zero_pad(2)]) {
      orders.push(["{date.year}", month, day])
      for year in years {
        orders.push([day, month, year])
        if date.day > 12 { orders.push([month, day, year]) }
      }
    }
  }

  orders.flat_map(numbers => [".", "-"].map(joint => numbers.join(joint)))
}

test "any date gives its month and leaves the title, however it's written" (
  year: FolderYear,
  first_month: time.Month,
  drawn: DrawnDate,
  flat: time.Day,
) {
  (folder, date) = (FinancialYear { year, first_month }, drawn.near(year))
  for title in ["Bill", "Flat {flat}", "{flat} High St", "{year} return", "Tax {year}", "Mrs May"] {
    right = Reading {
      title: Title(title),
      period: Period.of_month(date.year_month()),
      has_year: true,
    }

    for written in spellings(date, year) {
      for name in ["{title} {written}.pdf", "{title}_{written}", "{written} {title}.pdf"] {
        expect (name, read(name, folder)) == (name, right)
      }
    }
  }
}

// What may stand beside a date, including things that could take one of its numbers, and dates
// that give the period in its place.
fn neighbors(year: FolderYear) -> List<Text> {
  [
    "Bill",
    "3",
    "12",
    "th",
    "to",
    "-",
    "Q",
    "Q1",
    "FY",
    "March",
    "{year}",
    "{year}-04",
    "April {year}",
    "6.4.{year}",
    "{year}"[2..],
  ]
}

type Picks = List<u8> where it.size <= 3

fn surroundings(sides: [Picks], year: FolderYear) -> List<Text> {
  words = neighbors(year)
  sides.map(picks => picks.map(pick => words[Int(pick) % words.size]).join(" "))
}

test "in any name, a date is read just as if it were written like 2026-03-05" (
  year: FolderYear,
  first_month: time.Month,
  drawn: DrawnDate,
  sides: [Picks; 2],
) {
  (folder, date) = (FinancialYear { year, first_month }, drawn.near(year))
  around = surroundings(sides, year)
  standard = read(around.join(" {date} "), folder)
  for written in spellings(date, year) {
    name = around.join(" {written} ")
    expect (name, read(name, folder)) == (name, standard)
  }
}

const range_joints: List<Text> = [" to ", "_to_", "-", " - ", "–", "..", "_"]

test "any two dates make a range, however they're written and joined" (
  year: FolderYear,
  first_month: time.Month,
  drawn: [DrawnDate; 2],
  pick: u8,
) {
  folder = FinancialYear { year, first_month }
  dates = drawn.map(date => date.near(year)).sorted()
  period = Period { first: dates[0].year_month(), last: dates[1].year_month() }
  lasts = spellings(dates[1], year)
  for at, first in spellings(dates[0], year) {
    for joint in range_joints {
      name = "statement_{first}{joint}{lasts[(at + Int(pick)) % lasts.size]}.pdf"
      expect (name, read(name, folder))
        == (name, Reading { title: Title("statement"), period, has_year: true })
    }
  }
}

test "no date makes a range with someone's name, or with an earlier month's date" (
  year: FolderYear,
  first_month: time.Month,
  drawn: [DrawnDate; 2],
) {
  folder = FinancialYear { year, first_month }
  dates = drawn.map(date => date.near(year)).sorted()
  months = dates.map(date => Period.of_month(date.year_month()))
  for joint in range_joints {
    for month in month_names {
      for person in ["{month}", "{month[..3]} Smith"] {
        name = "Payslip {dates[1]}{joint}{person}.pdf"
        reading = read(name, folder)
        expect (name, reading.period) == (name, some(months[1]))
        expect reading.title.key == Title("Payslip{joint}{person}").key
      }
    }

    if months[0] < months[1] {
      reading = read("Invoice {dates[1]}{joint}{dates[0]}.pdf", folder)
      expect reading.period == months[0]
      expect reading.title.key == Title("Invoice {dates[1]}{joint}").key
    }
  }
}

// ## Any quarter or month, with its year

type YearBeside = Int where -1 <= it <= 1

const word_joints: List<Text> = [" ", "-", "_", ".", " - "]

// The ways to write a year that show it to be a financial one.
fn financial_spellings(year: Int) -> List<Text> {
  (short, next) = ((year % 100).zero_pad(2), ((year + 1) % 100).zero_pad(2))
  var written: List<Text> = ["FY{short}", "FY {year}", "FY{short}-{next}", "{year}-{year + 1}"]

  // 2010-11 is a month.
  if not (1 <= (year + 1) % 100 <= 12) { written += ["{year}-{next}", "{year}_{next}"] }
  written
}

test "any quarter gives its period and leaves the title, however its year is written" (
  year: FolderYear,
  first_month: time.Month,
  away: YearBeside,
) {
  folder = FinancialYear { year, first_month }
  meant = FinancialYear { year: year + away, first_month }
  (short, next) = ((meant.year % 100).zero_pad(2), ((meant.year + 1) % 100).zero_pad(2))
  for number in 1..=4 {
    right = Reading { title: Title("VAT"), period: meant.quarter(number), has_year: true }
    for written in financial_spellings(meant.year) + ["{meant.year}", short, "{short}-{next}"] {
      for joint in word_joints {
        for name in ["VAT Q{number}{joint}{written}.pdf", "qtr{number}{joint}{written} VAT.pdf"] {
          expect (name, read(name, folder)) == (name, right)
        }
      }
    }
  }
}

test "any month in numbers gives its period, alone or in a range, with or without its zero" (
  year: FolderYear,
  first_month: time.Month,
  drawn: [DrawnDate; 2],
) {
  folder = FinancialYear { year, first_month }
  months = drawn.map(date => date.near(year).year_month()).sorted()
  alone = Reading { title: Title("Flat 3"), period: Period.of_month(months[0]), has_year: true }
  range = Reading {
    title: Title("Bank"),
    period: Period { first: months[0], last: months[1] },
    has_year: true,
  }

  for (width, mark) in [(1, "-"), (1, "."), (2, "-"), (2, ".")] {
    written = months.map(month => "{month.month.zero_pad(width)}{mark}{month.year}")
    for name in ["Flat 3 {written[0]}.pdf", "{written[0]}_Flat 3"] {
      expect (name, read(name, folder)) == (name, alone)
    }

    // An underscore only joins dates of three numbers.
    for joint in range_joints.filter(other => other != "_") {
      name = "Bank {written.join(joint)}.pdf"
      expect (name, read(name, folder)) == (name, range)
    }
  }
}

test "whatever else is in a name, a month of one digit is read as if it had its zero" (
  year: FolderYear,
  first_month: time.Month,
  drawn: DrawnDate,
  sides: [Picks; 2],
) {
  (folder, date) = (FinancialYear { year, first_month }, drawn.near(year))
  around = surroundings(sides, year)
  for title in ["Bank", "Flat 12", "Tax {year}", "Q1"] {
    name = around.join(" {title} {date.month}-{date.year} scan ")
    padded = around.join(" {title} {date.month.zero_pad(2)}-{date.year} scan ")
    expect (name, read(name, folder)) == (name, read(padded, folder))
  }
}

test "any month's name is in its financial year, whichever comes first" (
  year: FolderYear,
  first_month: time.Month,
  away: YearBeside,
  day: time.Day,
  pick: u8,
) {
  folder = FinancialYear { year, first_month }
  meant = FinancialYear { year: year + away, first_month }
  day_as_year = [-1, 0, 1].map(beside => year + beside).first_where(near => near % 100 == day)
  joint = word_joints[Int(pick) % word_joints.size]
  for month in meant.month(0).through(meant.month(11)) {
    right = Reading { title: Title("Payroll"), period: Period.of_month(month), has_year: true }
    (word, digits) = (month_names[month.month - 1], day.zero_pad(2))
    for named in ["{word}", "{word[..3]}", "{digits} {word}", "{word} {digits}"] {
      for written in financial_spellings(meant.year) {
        expect read("{written} Payroll {word}.pdf", folder) == right

        // In "March 25 FY26", 25 is March's own year, as it is in "FY26 March 25".
        var expected = right
        if named == "{word} {digits}" and written.starts_with("FY") and day_as_year is some(own) {
          period = Period.of_month(YearMonth { year: own, month: month.month })
          expected = Reading {
            title: Title("Payroll {written.replace("-", " ")}"),
            period,
            has_year: true,
          }
        }

        name = "Payroll {named}{joint}{written}.pdf"
        expect (name, read(name, folder)) == (name, expected)
      }
    }
  }
}

// ## A number after a date

test "a number after a date stays in the title" {
  for date in ["March 2026", "03-2026", "2026-03"] {
    expect split("Rent {date} - 10 High Street.pdf") == "Rent 10 High Street: 2026-03"
  }

  expect split("Rent_2026-03_14_High_Street.pdf") == "Rent 14 High Street: 2026-03"
  expect split("Bank March 2026 04-00-04.pdf") == "Bank 04 00 04: 2026-03"
  expect split("Accounts March 2026 (12 months).pdf") == "Accounts 12 months: 2026-03"
  expect split("Visa_2026-03_2031.pdf") == "Visa 2031: 2026-03"
  expect split("VAT Q1 2026 - 10 High Street.pdf") == "VAT 10 High Street: 2026-01..2026-03"
  expect split("Rent 2026-03 - 14 May Street.pdf") == "Rent 14 May Street: 2026-03"
  expect split("Rent March 2026-2027 - 10 High Street.pdf") == "Rent 10 High Street: 2026-03"
  expect split("Anna May 2026-03 - 14 High Street.pdf") == "Anna May 14 High Street: 2026-03"
}

test "a number that's part of a date, a range or a financial year is read as that" {
  for date in ["2026 03 14", "2026_03_14", "2026 - 03", "March 2026-27", "2026 March 14"] {
    expect split("Bank {date}.pdf") == "Bank: 2026-03"
  }

  for date in ["2026-03", "2026_03", "2026 03 14"] {
    expect split("Payslip Anna May {date}.pdf") == "Payslip Anna May: 2026-03"
  }

  for range in [
    "March 2026 - 14 April 2026",
    "03_2026-04_2026",
    "2026_03-2026_04",
    "Mar 2026-Apr 26",
    "2026-Mar - 2026-Apr",
  ] {
    expect split("Rent {range}.pdf") == "Rent: 2026-03..2026-04"
  }

  expect split("Rent 2026-03 - 14 April 2026.pdf") == "Rent 2026 03: 2026-04"
  expect split("Rent 2026-03 - {each("04-2026", "4-2026", "04_2026")}.pdf") == "Rent 2026: 2026-04"
  expect split("Tax 2025 - 05 03 2026.pdf") == "Tax 2025: 2026-03"
  for date in ["2031_March 14, 2026", "2031 March 14, 2026", "2031 March, 2026"] {
    expect split("Visa {date}.pdf") == "Visa 2031: 2026-03"
  }
}

test "a name can't always show that a number is no part of its date" {
  expect split("Rent March 2026 - 27 High Street.pdf") == "Rent High Street: 2026-03"
  expect split("Rent_March_2026_10_High_Street.pdf") == "Rent March High Street: 2026-10"
  expect split("Rent 2026-03 - 27 High Street.pdf") == "Rent 27 High Street: 2026-03"
  expect split("Rent_2026-03_10_High_Street.pdf") == "Rent 10 High Street: 2026-03"
}

// The ways to write a date, in groups that have the same gaps set a number apart from them. After a
// date that leads with its year, a gap like its own goes on with it, as in "2026 03 14".
fn dates_and_gaps(date: time.Date, quarter: Int) -> List<(List<Text>, List<Text>)> {
  (year, month, day) = (date.year, date.month.zero_pad(2), date.day.zero_pad(2))
  word = month_names[date.month - 1]
  wide: List<Text> = [" - ", ", ", " (", " #"]
  [
    (
      [
        "{year}-{month}",
        "{year}.{month}",
        "{month}-{year}",
        "{date.month}.{year}",
        "{year}-{month}-{day}",
        "{day}.{month}.{year}",
        "{day}-{word[..3]}-{year}",
        "{year}{month}",
        "Q{quarter}-{year}",
        "{year}-Q{quarter}",
      ],
      wide + [" ", "_", "_-_"],
    ),
    (
      [
        "{word} {year}",
        "{word[..3]}{year}",
        "{day} {word} {year}",
        "{word} {date.day}, {year}",
        "{month}_{year}",
        "{year}_{month}",
        "{year}_{month}_{day}",
        "{day}_{month}_{year}",
        "{day} {month} {year}",
        "Q{quarter} {year}",
        "Q{quarter} FY{year}",
      ],
      wide + [" "],
    ),
    (["{year} {month}", "{year} {month} {day}"], wide),

    // A comma may come before their own year, as in "Visa 2031 March, 2026".
    (["{year} {word}", "{year} Q{quarter}"], wide.filter(gap => gap != ", ")),
  ]
}

test "any number that stands apart from a whole date is in the title, and leaves the period" (
  year: FolderYear,
  first_month: time.Month,
  drawn: DrawnDate,
  other: DrawnDate,
) {
  (folder, date) = (FinancialYear { year, first_month }, drawn.near(year))
  quarter = date.month % 4 + 1
  house = other.near(year)
  numbers = [house.month, house.day, year % 100, house.year].map(number => number.zero_pad(2))

  // The year after the date's makes a financial year of it.
  next = "{date.year + 1}"
  for number in (numbers + ["{house.day}"]).filter(
    digits => digits != next and digits != next[2..]
  ) {
    for (dates, gaps) in dates_and_gaps(date, quarter) {
      for written in dates {
        period = if written.has('Q') {
          FinancialYear { year: date.year, first_month }.quarter(quarter)
        } else {
          Period.of_month(date.year_month())
        }

        right = Reading { title: Title("Rent {number} High Street"), period, has_year: true }
        for gap in gaps {
          name = "Rent {written}{gap}{number} High Street.pdf"
          expect (name, read(name, folder)) == (name, right)
        }
      }
    }
  }
}

// ## Days after a month's name

test "a day after a month's name isn't taken for the year" {
  expect split("Payslip March 25th, 2026.pdf") == "Payslip: 2026-03"
  expect split("Card Feb 25 - Mar 24, 2026.pdf") == "Card: 2026-02..2026-03"
  expect split("Card Feb 5 - Mar 4, 2026.pdf") == "Card: 2026-02..2026-03"
}

test "two digits after a month's name are its year, if nothing shows them to be a day" {
  expect split("Bank Mar 25.pdf") == "Bank: 2025-03"
  expect split("Rent Jan 25 - Mar 26.pdf") == "Rent: 2025-01..2026-03"
  expect split("Rent Jan 25 - Mar 2026.pdf") == "Rent: 2025-01..2026-03"
  expect split("Rent Jan 25 - 24 Mar 2026.pdf") == "Rent: 2025-01..2026-03"
  expect split("Rent Mar 25 St Albans.pdf") == "Rent St Albans: 2025-03"
}

fn ordinal(day: Int) -> Text {
  suffix = match day {
    1 | 21 | 31 => "st"
    2 | 22 => "nd"
    3 | 23 => "rd"
    else => "th"
  }

  "{day}{suffix}"
}

// The ways to write a date in the period's last month, and then the period itself, with these days.
fn with_days(
  period: Period,
  first_day: Int,
  last_day: Int,
  joint: Str,
) -> (List<Text>, List<Text>) {
  (first, last) = (month_names[period.first.month - 1], month_names[period.last.month - 1])
  year = period.last.year
  dates: List<Text> = [
    "{last} {ordinal(first_day)}, {year}",
    "{last[..3]}_{ordinal(first_day).upper_ascii()}_{year}",
    "{last} {first_day} th {year}",
    "{year} {last} {ordinal(first_day)}",
  ]

  ranges: List<Text> = [
    "{first[..3]} {first_day}{joint}{last[..3]} {last_day}, {year}",
    "{first} {first_day.zero_pad(2)}{joint}{last} {last_day.zero_pad(2)} {year}",
    "{first}-{first_day}{joint}{last}-{last_day}-{year}",
    "{first} {first_day}{joint}{last} {ordinal(last_day)}, {year}",
    "{first} {ordinal(first_day)}{joint}{last} {ordinal(last_day)}, {year}",
  ]

  (dates, ranges)
}

// Each of these years has a day, or one beside it, for its last two digits.
type YearLikeADay = Int where 2000 <= it <= 2032
type MonthsBack = Int where 0 <= it <= 11

test "the day of the month never changes the title or the period" (
  year: YearLikeADay,
  first_month: time.Month,
  month: time.Month,
  back: MonthsBack,
  days: [time.Day; 2],
  pick: u8,
  sides: [Picks; 2],
) {
  (folder, last) = (FinancialYear { year, first_month }, YearMonth { year, month })
  period = Period { first: last.plus_months(-back) else panic("it's on the calendar"), last }
  joints = range_joints.filter(joint => joint != "_")
  joint = joints[Int(pick) % joints.size]
  around = surroundings(sides, year)
  (usual_dates, usual_ranges) = with_days(period, 15, 14, joint)
  for day in [days[0], days[0] % 9 + 1, (year % 100).clamp(1, 31)] {
    (dates, ranges) = with_days(period, day, if pick < 128 { days[1] } else { day }, joint)
    for at, written in dates + ranges {
      right = if at < dates.size { Period.of_month(last) } else { period }
      expect (written, read("Card {written}.pdf", folder))
        == (written, Reading { title: Title("Card"), period: right, has_year: true })

      // Among other words, something else may give the period, and then this is in the title.
      name = around.join(" Card {written} scan ")
      usual = read(around.join(" Card {(usual_dates + usual_ranges)[at]} scan "), folder)
      expect (name, read(name, folder).period) == (name, usual.period)
    }
  }
}

// ## Times of day

test "a time after a date and the word \"at\" isn't a date" {
  expect split("Screenshot 2026-03-05 at 10.11.26.pdf") == "Screenshot at 10 11 26: 2026-03"
  expect split("Screenshot 2026-03-05 at 9.11.26 AM.pdf") == "Screenshot at 9 11 26 AM: 2026-03"
  expect split("Receipt 5.3.26 at 14.07.27.pdf") == "Receipt at 14 07 27: 2026-03"
  expect split("Screenshot 2026-03-05 at 10.11.45.pdf") == "Screenshot at 10 11 45: 2026-03"
}

test "three numbers are a time only after both a date of three numbers and \"at\"" {
  expect split("Balance as at 10.11.26.pdf") == "Balance as at: 2026-11"
  expect split("Balance March 2026 at 10.11.26.pdf") == "Balance March 2026 at: 2026-11"
  expect split("Statement 2026-03-05_10-30-26.pdf") == "Statement: 2026-03..2026-10"
  expect split("Call 5.3.26 at 10.30 2026-04-01.pdf") == "Call 2026 03 05 at 10 30: 2026-04"
}

type Hour = Int where 0 <= it <= 23
type Minute = Int where 0 <= it <= 59

test "any time of day stays in the title, and leaves its date's period" (
  year: FolderYear,
  first_month: time.Month,
  drawn: DrawnDate,
  hour: Hour,
  minute: Minute,
  pick: u8,
) {
  (folder, date) = (FinancialYear { year, first_month }, drawn.near(year))
  written = spellings(date, year) + ["{date}".replace("-", "_"), "{date}".replace("-", " ")]
  day = written[Int(pick) % written.size]
  for second in [minute, (year - 1) % 100, year % 100, (year + 1) % 100] {
    numbers = ["{hour}", minute.zero_pad(2), second.zero_pad(2)]
    for (at, joint) in [(" at ", "."), ("_AT_", "-"), ("-at-", "-"), (" at ", "_")] {
      for after in ["", " PM", " (2)", " {year}", " May Ltd"] {
        rest = "{at}{numbers.join(joint)}{after}"
        name = "Scan {day}{rest}.png"
        reading = read(name, folder)
        expect (name, reading.period, reading.title.key)
          == (name, some(Period.of_month(date.year_month())), Title("Scan{rest}").key)
      }
    }
  }
}
