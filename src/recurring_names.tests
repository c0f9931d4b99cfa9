// Tests that papers with each kind of name recur and fill their places, through the real server.
// How one name is read is tested beside the code that reads it.
import time { YearMonth }
import server/scenarios { TestClient }
import ./calendar { Period, Year }
import ./firm {
  add_file, add_files, add_history, all_year, column, log_in, month_files, month_places, places_in,
  roll, with_server,
}

with scenarios

fn months_of(year: Year) -> List<YearMonth> {
  List.filled_by(12, at => YearMonth { year, month: at + 1 })
}

test "statements with two-digit years recur, and uploads dated in any way fill their places" {
  joint = each(".", "-")
  with_server(() => {
    boss = log_in("boss")
    file_names =
      months_of(2026).map(month => "Bank statement 28{joint}{month.month.zero_pad(2)}{joint}26.pdf")
    years = "{add_history(boss, 2026, [file_names])}/years"
    (closing, next) = ("{years}/2026", "{years}/2027")
    shown = boss.get("{closing}/roll-forward")
    expect column(shown, "recurs") == file_names
    expect places_in(shown) == month_places("Bank statement", 2027, all_year)

    _ = roll(boss, closing)
    for date in ["28-01-27", "3.2.2027", "March 2027"] {
      _ = add_file(boss, next, "Bank statement {date}.pdf")
    }

    expect places_in(boss.get(next)) == month_places("Bank statement", 2027, all_year[3..])
  })
}

test "bills with one-digit days and months recur" {
  with_server(() => {
    boss = log_in("boss")
    file_names = ["5.9.2026", "6.10.2026", "4.11.2026"].map(date => "Phone bill {date}.pdf")
    closing = "{add_history(boss, 2026, [file_names])}/years/2026"
    shown = boss.get("{closing}/roll-forward")
    expect column(shown, "recurs", "period") == ["2026-09", "2026-10", "2026-11"]
    expect places_in(shown) == month_places("Phone bill", 2027, all_year)
  })
}

test "a flat's number isn't taken for part of the date beside it" {
  with_server(() => {
    boss = log_in("boss")
    var file_names = List<Text>()
    for (month, name) in [(10, "October"), (11, "November"), (12, "December")] {
      file_names += [
        "Flat 1 {name} 2026.pdf",
        "Flat 2 {month}-2026.pdf",
        "Flat 3 5.{month}.26.pdf",
        "Flat 12 2026-{month}.pdf",
      ]
    }

    closing = "{add_history(boss, 2026, [file_names])}/years/2026"
    expect places_in(boss.get("{closing}/roll-forward"))
      == ["Flat 1", "Flat 12", "Flat 2", "Flat 3"].flat_map(
        title => month_places(title, 2027, all_year)
      )
  })
}

test "bank downloads named for their first and last days recur" {
  with_server(() => {
    boss = log_in("boss")
    file_names =
      months_of(2026).map(month => "statement_{month.first_day()}_{month.last_day()}.pdf")
    closing = "{add_history(boss, 2026, [file_names])}/years/2026"
    shown = boss.get("{closing}/roll-forward")
    expect column(shown, "recurs", "period") == months_of(2026).map(month => "{month}")
    expect places_in(shown) == month_places("statement", 2027, all_year)
  })
}

test "quarters named for their first and last days recur, however those are written" {
  with_server(() => {
    boss = log_in("boss")
    file_names: List<Text> = ["VAT_2026-07-01_2026-09-30.pdf", "VAT 1.10.26 to 31.12.26.pdf"]
    closing = "{add_history(boss, 2026, [file_names])}/years/2026"
    shown = boss.get("{closing}/roll-forward")
    expect column(shown, "recurs", "period") == ["2026-07..2026-09", "2026-10..2026-12"]
    expect places_in(shown) == [
      "VAT quarterly 2027-01..2027-03",
      "VAT quarterly 2027-04..2027-06",
      "VAT quarterly 2027-07..2027-09",
      "VAT quarterly 2027-10..2027-12",
    ]
  })
}

test "quarters with two-digit years recur, and the next year's fill their places" {
  with_server(() => {
    boss = log_in("boss")
    file_names = [1, 2, 3, 4].map(quarter => "VAT Q{quarter} 26.pdf")
    next = "{add_history(boss, 2026, [file_names, []])}/years/2027"
    expect column(boss.get(next), "empty_places", "title") == ["VAT", "VAT", "VAT", "VAT"]
    for quarter in 1..=4 { _ = add_file(boss, next, "VAT Q{quarter} 27.pdf") }
    expect places_in(boss.get(next)) == []
  })
}

test "months of one digit recur, and the next year's fill their places" {
  with_server(() => {
    boss = log_in("boss")
    file_names = all_year.map(month => "Bank {month}-2026.pdf")
    next = "{add_history(boss, 2026, [file_names, []])}/years/2027"
    expect places_in(boss.get(next)) == month_places("Bank", 2027, all_year)
    for month in 1..=12 { _ = add_file(boss, next, "Bank {month}.2027.pdf") }
    expect places_in(boss.get(next)) == []
  })
}

test "months that are named with their financial year recur, and the next year's fill them" {
  with_server(() => {
    boss = log_in("boss")
    months = "April May June July Aug Sept Oct Nov Dec Jan Feb March".words()
    file_names = months.map(month => "Payroll {month} 2026-27.pdf")
    years = "{add_history(boss, 2026, [file_names, []], first_month: 4)}/years"
    due = month_places("Payroll", 2027, all_year[3..]) + month_places("Payroll", 2028, [1, 2, 3])
    expect places_in(boss.get("{years}/2027")) == due
    _ = add_file(boss, "{years}/2027", "Payroll March 2027-28.pdf")
    expect places_in(boss.get("{years}/2027")) == due[..11]
  })
}

test "one house's papers don't fill another's places" {
  with_server(() => {
    boss = log_in("boss")
    file_names =
      [14, 16].flat_map(house => month_files("Rent", 2026, all_year, " - {house} High Street"))
    years = "{add_history(boss, 2026, [file_names, []])}/years"
    expect places_in(boss.get("{years}/2027"))
      == month_places("Rent 14 High Street", 2027, all_year)
        + month_places("Rent 16 High Street", 2027, all_year)

    add_files(boss, "{years}/2027", month_files("Rent", 2027, all_year, " - 14 High Street"))
    _ = roll(boss, "{years}/2027")
    owed = month_places("Rent 16 High Street", 2027, all_year, owed_from: 2027)
    expect places_in(boss.get("{years}/2028"))
      == month_places("Rent 14 High Street", 2028, all_year) + owed
    expect places_in(boss.get("/owed"), "items.0.owed") == owed
  })
}

// Each of 2026's names is for its period, and the same names with 2027 fill the places they make.
fn expect_to_recur(staff: TestClient, title: Str, names: [Text], periods: [Period]) {
  years = "{add_history(staff, 2026, [names])}/years"
  (closing, next) = ("{years}/2026", "{years}/2027")
  expect column(staff.get(closing), "documents", "period") == periods.map(period => "{period}")

  _ = roll(staff, closing)
  due = periods.filter_map(period => period.plus_months(12))
  expect places_in(staff.get(next)) == due.map(period => "{title} monthly {period}")

  add_files(staff, next, names.map(name => name.replace("2026", "2027")))
  expect places_in(staff.get(next)) == []
}

test "payslips recur whatever their day, and the next year's fill their places" {
  months = "January February March April May June July August September October November December"
  periods = months_of(2026).map(month => Period.of_month(month))
  with_server(() => {
    boss = log_in("boss")
    for day in ["25th", "1st", "24th", "26th", "27th", "28th"] {
      names = months.words().map(month => "Payslip {month} {day}, 2026.pdf")
      expect_to_recur(boss, "Payslip", names, periods)
    }
  })
}

test "card statements recur whatever their days, and the next year's fill their places" {
  months = "Dec Jan Feb Mar Apr May Jun Jul Aug Sep Oct Nov Dec".words().list()
  ends = [months_of(2025)[11]] + months_of(2026)
  periods = List.filled_by(12, at => Period { first: ends[at], last: ends[at + 1] })
  with_server(() => {
    boss = log_in("boss")
    for day in [25, 5, 15, 26, 27, 28] {
      names =
        List.filled_by(12, at => "Card {months[at]} {day} - {months[at + 1]} {day - 1}, 2026.pdf")
      expect_to_recur(boss, "Card", names, periods)
    }
  })
}

// ## Limits

test "a name whose date isn't read is for the folder's whole year" {
  with_server(() => {
    boss = log_in("boss")
    acme = add_history(boss, 2026, [["Bank 31032026.pdf", "Bank 03-26.pdf", "VAT 1Q26.pdf"]])
    expect column(boss.get("{acme}/years/2026"), "documents", "period")
      == ["2026-01..2026-12", "2026-01..2026-12", "2026-01..2026-12"]
  })
}

test "a financial year beside a full date stays in the title, so the next year's fill no places" {
  months = "January February March April May June July August September October November December"
  with_server(() => {
    boss = log_in("boss")
    in_2026 = months.words().map(month => "FY26 Accounts {month} 2026.pdf")
    next = "{add_history(boss, 2026, [in_2026, []])}/years/2027"
    wanted = month_places("FY26 Accounts", 2027, all_year)
    expect places_in(boss.get(next)) == wanted

    add_files(boss, next, months.words().map(month => "FY27 Accounts {month} 2027.pdf"))
    expect places_in(boss.get(next)) == wanted
  })
}

test "quarters lapse if their financial year is named for its end" {
  with_server(() => {
    boss = log_in("boss")
    file_names = [1, 2, 3, 4].map(quarter => "VAT Q{quarter} FY26.pdf")
    years = "{add_history(boss, 2025, [file_names], first_month: 7)}/years"
    shown = boss.get("{years}/2025/roll-forward")
    expect column(shown, "lapses") == file_names
    expect column(shown, "lapses", "period")
      == ["2026-07..2026-09", "2026-10..2026-12", "2027-01..2027-03", "2027-04..2027-06"]

    expect roll(boss, "{years}/2025").status() == 201
    expect places_in(boss.get("{years}/2026")) == []
  })
}
