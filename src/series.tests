import time
import ./firm { all_year, month_files }
import ./names/names

fn uploaded(year: calendar.Year, file_names: [Text], first_month: time.Month = 1) -> List<Paper> {
  folder = FinancialYear { year, first_month }
  file_names.map(file_name => {
    reading = names.read(file_name, folder)
    Paper { title: reading.title, period: reading.period else folder.period(), folder_year: year }
  })
}

fn bills(year: calendar.Year, months: [Int]) -> List<Paper> {
  uploaded(year, month_files("Bill", year, months))
}

// What's expected in 2027.
fn expected(history: [Paper], first_month: time.Month = 1) -> List<Text> {
  forecast(history, FinancialYear { year: 2027, first_month }).places
    .map(place => "{place.cadence.name} {place.period}")
}

fn in_2027(cadence: Str, months: [Int]) -> List<Text> {
  months.map(month => "{cadence} 2027-{month.zero_pad(2)}")
}

test "three months running make a monthly series, whatever their order, gaps or repeats" {
  expect expected(bills(2026, [10, 11, 12])) == in_2027("monthly", all_year)
  expect expected(bills(2026, [11, 1, 2, 2, 3, 5, 6, 9, 8])) == in_2027("monthly", all_year)
  expect expected(bills(2026, [11, 12, 12])) == []
  expect expected(bills(2026, [1, 2, 5, 7, 8, 10, 12])) == []
  expect expected([]) == []
}

test "a series that has nothing for the last four months has stopped" {
  expect expected(bills(2026, [7, 8, 9])).size == 12
  expect expected(bills(2026, [6, 7, 8])) == []
  expect expected(bills(2025, all_year) + bills(2026, [1, 2, 3, 4])) == []
  expect expected(bills(2025, [3, 6, 9, 12]) + bills(2026, [3, 6])) == []
  expect expected(bills(2025, all_year)) == []
}

test "a season is the same months two years running, and no more than eight" {
  seasons: List<List<Int>> = [[6, 7, 8], [10, 11, 12], [1, 2, 11, 12], all_year[..8], all_year[4..]]
  season = each(seasons)
  expect expected(bills(2025, season) + bills(2026, season)) == in_2027("monthly", season)
}

test "a series that falls short of a season is judged like any other" {
  expect expected(bills(2025, all_year[3..]) + bills(2026, all_year[3..])).size == 12
  expect expected(bills(2025, [9, 10, 11, 12]) + bills(2026, [10, 11, 12])).size == 12
  expect expected(bills(2025, [6, 7, 8]) + bills(2026, [5, 6, 7, 8])) == []
  expect expected(bills(2024, [6, 7, 8]) + bills(2026, [6, 7, 8])) == []
  expect expected(bills(2024, [6, 7, 8]) + bills(2025, [6, 7, 8])) == []
  expect expected(bills(2025, [6, 7]) + bills(2026, [6, 7])) == in_2027("yearly", [6, 7])
  expect expected(bills(2025, [1, 4, 7]) + bills(2026, [1, 4, 7])) == []
  expect expected(uploaded(2026, ["Bill 2027-01", "Bill 2027-02", "Bill 2027-03"]))
    == in_2027("monthly", all_year[3..])
}

test "a quarterly series keeps its own months" {
  expect expected(bills(2026, [4, 7, 10])) == in_2027("quarterly", [1, 4, 7, 10])
  expect expected(bills(2026, [1, 4, 7, 10, 11])) == in_2027("quarterly", [1, 4, 7, 10])
  expect expected(bills(2026, [7, 10])) == []
  expect expected(uploaded(2026, ["VAT May-Jul", "VAT Aug-Oct"]))[0] == "quarterly 2026-11..2027-01"
  expect expected(uploaded(2026, ["VAT Q2", "VAT Q3"], first_month: 4), first_month: 4) == [
    "quarterly 2027-04..2027-06",
    "quarterly 2027-07..2027-09",
    "quarterly 2027-10..2027-12",
    "quarterly 2028-01..2028-03",
  ]
}

test "a series that has changed its rhythm keeps the new one" {
  expect expected(bills(2025, all_year) + bills(2026, [3, 6, 9]))
    == in_2027("quarterly", [3, 6, 9, 12])
  expect expected(bills(2026, [3, 6, 9, 10, 11, 12])) == in_2027("monthly", all_year)
}

test "two years running make a yearly series, if the second is the year that's closing" {
  expect expected(uploaded(2025, ["Stocktake"]) + uploaded(2026, ["STOCKTAKE"]))
    == ["yearly 2027-01..2027-12"]
  expect expected(uploaded(2025, ["Tax 2024"]) + uploaded(2026, ["Tax 2025"]))
    == ["yearly 2026-01..2026-12"]
  expect expected(uploaded(2026, ["Tax 2024", "Tax 2025", "Tax 2026"]))
    == ["yearly 2027-01..2027-12"]
  expect expected(bills(2025, [3]) + bills(2026, [4])) == ["yearly 2027-04"]
  expect expected(bills(2025, [6, 12]) + bills(2026, [6, 12])) == in_2027("yearly", [6, 12])
  expect expected(uploaded(2026, ["Van purchase 2026"])) == []
  expect expected(bills(2025, [3]) + bills(2026, [5])) == []
  expect expected(bills(2024, [3]) + bills(2025, [3])) == []
}

test "an unfiled scan in two years running makes a yearly series" {
  expect expected(uploaded(2025, ["scan0001.pdf"]) + uploaded(2026, ["scan0001.pdf"]))
    == ["yearly 2027-01..2027-12"]
}

test "a late document counts toward a yearly series by its period" {
  expect expected(uploaded(2026, ["Policy March 2025", "Policy April 2026"])) == ["yearly 2027-04"]
  expect expected(uploaded(2025, ["Repair Jan 2025"]) + uploaded(2026, ["Repair Dec 2025"])) == []
}

test "a year's summary is a series apart from its months" {
  history = bills(2026, all_year) + uploaded(2025, ["Bill 2025"]) + uploaded(2026, ["Bill 2026"])
  expect expected(history) == in_2027("monthly", all_year) + ["yearly 2027-01..2027-12"]
}

test "what came in advance isn't asked for again, and a date far ahead is ignored" {
  history = bills(2026, all_year) + uploaded(2026, ["Bill 2027-01", "Bill 2036-05"])
  expect expected(history) == in_2027("monthly", all_year[1..])
}

test "a series still recurs if its last paper is dated a year too late" {
  history = bills(2026, all_year[..11]) + uploaded(2026, ["Bill 2027-12"])
  expect expected(history) == in_2027("monthly", all_year[..11])
  expect expected(bills(2025, all_year) + history) == in_2027("monthly", all_year[..11])
  expect expected(uploaded(2026, ["VAT Q1 2026", "VAT Q2 2026", "VAT Q3 2026", "VAT Q4 2027"]))
    == ["quarterly 2027-01..2027-03", "quarterly 2027-04..2027-06", "quarterly 2027-07..2027-09"]
}

type PaperCount = Int where 3 <= it <= 12
type SilentMonths = Int where 0 <= it <= 3

// A paper of `length` months in 2026's folder, which ends this long after that year does.
fn paper(first_month: time.Month, length: Int, months_after: Int) -> Paper {
  year = FinancialYear { year: 2026, first_month }
  at_year_end = Period { first: year.month(12 - length), last: year.month(11) }
  period = at_year_end.plus_months(months_after) else panic("it's on the calendar")
  Paper { title: Title("Bill"), period, folder_year: 2026 }
}

test "a paper that's dated ahead costs a steady series no place but its own" (
  first_month: time.Month,
  count: PaperCount,
  silent: SilentMonths,
) {
  new_year = FinancialYear { year: 2027, first_month }
  for (gap, length) in [(1, 1), (3, 1), (3, 3)] {
    steady = List.filled_by(count, at => paper(first_month, length, -silent - at * gap))
    due = forecast(steady, new_year).places
    expect due.size == 12 / gap
    for ahead in 1..=36 {
      stray = paper(first_month, length, ahead)
      expect (ahead, forecast(steady + [stray], new_year).places)
        == (ahead, due.filter(place => place.period != stray.period))
    }
  }
}

type SeasonLength = Int where 3 <= it <= 8
type PaperLength = Int where 1 <= it <= 2

test "any season gets its own months, wherever it was uploaded, apart from those that came early" (
  first_month: time.Month,
  start: time.Month,
  count: SeasonLength,
  length: PaperLength,
  was_late: [Bool; 8],
) {
  // How long after the closing year each is due. A season may span the year's end.
  due = List.filled_by(count, at => (start + at) % 12 + 1).sorted()
  var history = List<Paper>()
  for at, ahead in due {
    folder_year = if was_late[at] { 2026 } else { 2025 }
    history.push(Paper { ..paper(first_month, length, ahead - 24), folder_year })
    history.push(paper(first_month, length, ahead - 12))
  }

  coming = due.map(ahead => paper(first_month, length, ahead))
  places = coming.map(next => Place { title: next.title, cadence: :monthly, period: next.period })
  new_year = FinancialYear { year: 2027, first_month }
  for early in 0..=count {
    expect forecast(history + coming[..early], new_year).places == places[early..]
  }
}

type MonthsAgo = Int where 0 <= it < 24

test "uploading one of last year's papers late changes no place" (
  first_month: time.Month,
  others: List<MonthsAgo>,
) {
  new_year = FinancialYear { year: 2027, first_month }
  history = others.map(ago => Paper { ..paper(first_month, 1, -ago), folder_year: 2026 - ago / 12 })
  for ago in 12..24 {
    late = paper(first_month, 1, -ago)
    expect forecast(history + [late], new_year).places
      == forecast(history + [Paper { ..late, folder_year: 2025 }], new_year).places
  }
}

test "any history gives each place once, whatever its order" (
  earlier: List<time.Month>,
  closing: List<time.Month>,
  first_month: time.Month,
) {
  history =
    bills(2025, earlier.map(month => Int(month))) + bills(2026, closing.map(month => Int(month)))
  places = expected(history, first_month)
  expect Set.of(places).size == places.size
  expect expected(history.reversed() + history, first_month) == places
}
