import server/scenarios { TestClient }
import ./firm {
  add_bank_client, add_client, add_file, add_files, add_history, add_lasting, add_person, all_year,
  column, confirmation, file_in, log_in, month_files, month_places, places_in, roll, with_server,
}

with scenarios

// Returns the paths of 2026's folder and 2027's.
fn add_acme(staff: TestClient) -> (Text, Text) {
  acme = add_client(staff, "Acme")
  closing = "{acme}/years/2026"
  _ = add_lasting(staff, closing, "Lease.pdf", "2027-01-01")
  _ = add_lasting(staff, closing, "Van hire.pdf", "2026-12-31")
  for name in ["VAT Q3 2026.pdf", "VAT Q4 2026.pdf", "Parking fine.pdf"] {
    _ = add_file(staff, closing, name)
  }

  (closing, "{acme}/years/2027")
}

test "a preview gives each document's fate, and changes nothing" {
  with_server(() => {
    boss = log_in("boss")
    (closing, next) = add_acme(boss)
    shown = boss.get("{closing}/roll-forward")
    expect column(shown, "carries_over") == ["Lease.pdf"]
    expect column(shown, "recurs") == ["VAT Q3 2026.pdf", "VAT Q4 2026.pdf"]
    expect column(shown, "lapses") == ["Parking fine.pdf", "Van hire.pdf"]
    expect column(shown, "empty_places", "period")
      == ["2027-01..2027-03", "2027-04..2027-06", "2027-07..2027-09", "2027-10..2027-12"]

    expect boss.get(closing).text_at("status") == "open"
    expect column(boss.get(next), "documents") == []
    expect boss.get("{next}/roll-forward").text_at("error") == "not_open"
  })
}

test "only a partner confirms, and only the preview that's current" {
  with_server(() => {
    boss = log_in("boss")
    (al, pat) =
      (add_person(boss, "al", "accountant").login, add_person(boss, "pat", "partner").login)
    (closing, next) = add_acme(al)
    expect roll(al, closing).status() == 403

    stale = confirmation(pat, closing)
    _ = add_file(al, closing, "Loan.pdf")
    expect pat.post("{closing}/roll-forward", stale).text_at("error") == "stale_preview"
    expect pat.post("{next}/roll-forward", stale).text_at("error") == "not_open"
    expect pat.get(closing).text_at("status") == "open"

    expect roll(pat, closing).status() == 201
    expect pat.get(closing).text_at("status") == "frozen"
    expect pat.get(next).text_at("status") == "open"
    expect column(pat.get(next), "documents") == ["Lease.pdf"]
  })
}

test "a second confirmation adds nothing, and doesn't bring back what was removed" {
  with_server(() => {
    boss = log_in("boss")
    (closing, next) = add_acme(boss)
    body = confirmation(boss, closing)
    expect boss.post("{closing}/roll-forward", body).status() == 201
    rolled = boss.get(next)
    expect boss.post("{closing}/roll-forward", body).status() == 200
    expect boss.get(next).body == rolled.body

    _ = boss.delete("{next}/documents/{rolled.text_at("documents.0.id")}")
    _ = boss.delete("{next}/places/{rolled.text_at("empty_places.0.id")}")
    expect boss.post("{closing}/roll-forward", body).status() == 200
    expect column(boss.get(next), "documents") == []
    expect boss.get(next).int_at("empty_places.size") == 3
  })
}

test "a lease that was also uploaded early is in the new year once" {
  with_server(() => {
    boss = log_in("boss")
    (closing, next) = add_acme(boss)
    _ = add_lasting(boss, closing, "Loan.pdf", "2028-01-01")
    _ = add_file(boss, next, "Lease.pdf")
    _ = add_lasting(boss, next, "Loan.pdf", "2030-01-01")
    _ = roll(boss, closing)
    expect column(boss.get(next), "documents", "ends") == ["2027-01-01", "2030-01-01"]
    expect places_in(boss.get("{next}/roll-forward"))
      == column(boss.get(next), "empty_places", "period")
        .map(period => "VAT quarterly {period} from 2027")
  })
}

test "a frozen year refuses changes, and is untouched by those in the new year" {
  with_server(() => {
    boss = log_in("boss")
    (closing, next) = add_acme(boss)
    _ = roll(boss, closing)
    frozen = boss.get(closing).body
    lease = "documents/{boss.get(next).text_at("documents.0.id")}"

    for (folder, statuses) in [(closing, [409, 409, 409, 409]), (next, [201, 204, 204, 204])] {
      expect statuses == [
        add_file(boss, folder, "VAT Q2 2026.pdf").status(),
        boss.put("{folder}/{lease}/lasting", `{"ends":"2040-01-01"}`).status(),
        boss.delete("{folder}/{lease}/lasting").status(),
        boss.delete("{folder}/{lease}").status(),
      ]
    }

    scenarios.wait(48h)  // By now, any file that no row holds has been deleted.
    expect boss.get(closing).body == frozen
    expect boss.get("{closing}/{lease}").body == "a scan"
  })
}

test "a lease is carried from year to year until it ends" {
  with_server(() => {
    boss = log_in("boss")
    acme = add_client(boss, "Acme", first_year: 2024, first_month: 7)
    id = add_lasting(boss, "{acme}/years/2024", "Lease.pdf", "2027-06-30")
    for year in 2024..=2026 {
      expect boss.get("{acme}/years/{year}/documents/{id}").body == "a scan"
      expect column(boss.get("{acme}/years/{year}/roll-forward"), "recurs") == []
      expect roll(boss, "{acme}/years/{year}").status() == 201
    }

    expect column(boss.get("{acme}/years/2027"), "documents") == []
  })
}

test "the new folder has the places that were previewed, and uploads fill them" {
  with_server(() => {
    boss = log_in("boss")
    (closing, next) = add_acme(boss)
    early = add_file(boss, next, "vat_2027_q1.pdf").text_at("id")
    shown = boss.get("{closing}/roll-forward")
    _ = roll(boss, closing)
    expect boss.get(next).json_at("empty_places") == shown.json_at("empty_places")

    _ = add_file(boss, next, "VAT Jul-Sep 2027.pdf")
    expect column(boss.get(next), "empty_places", "period")
      == ["2027-04..2027-06", "2027-10..2027-12"]
    _ = boss.delete("{next}/documents/{early}")
    expect boss.get(next).text_at("empty_places.0.period") == "2027-01..2027-03"
  })
}

test "places that were never filled are shown to the partner, and then both frozen and owed" {
  with_server(() => {
    boss = log_in("boss")
    (closing, next) = add_acme(boss)
    _ = roll(boss, closing)
    shown = boss.get("{next}/roll-forward")
    expect shown.int_at("never_received.size") == 4
    expect column(shown, "empty_places", "period") == column(shown, "never_received", "period")
    expect column(shown, "empty_places", "owed_from") == ["2027", "2027", "2027", "2027"]

    _ = roll(boss, next)
    late = add_file(boss, next.replace("/years/2027", "/years/2028"), "VAT Q4 2027.pdf")
    expect late.status() == 201
    expect boss.delete("{next}/places/{shown.text_at("never_received.0.id")}").status() == 409
    expect boss.get(next).json_at("empty_places") == shown.json_at("never_received")
  })
}

test "a yearly policy that's still in force carries over, and its renewal gets a place" {
  with_server(() => {
    boss = log_in("boss")
    acme = add_client(boss, "Acme", first_year: 2025)
    for year in [2025, 2026] {
      _ = add_lasting(boss, "{acme}/years/{year}", "Policy July {year}.pdf", "{year + 1}-06-30")
      _ = roll(boss, "{acme}/years/{year}")
    }

    folder = boss.get("{acme}/years/2027")
    expect column(folder, "documents") == ["Policy July 2026.pdf"]
    expect column(folder, "empty_places", "period") == ["2027-07"]
  })
}

test "yearly papers that each come a month late fill all their places" {
  with_server(() => {
    boss = log_in("boss")
    audits = ["April", "June", "August", "October"].map(month => "Audit {month}")
    next = "{add_history(boss, 2025, [audits, audits, []])}/years/2027"
    expect boss.get(next).int_at("empty_places.size") == 4
    for month in ["May", "July", "September", "November"] {
      _ = add_file(boss, next, "Audit {month}")
    }

    expect places_in(boss.get(next)) == []
  })
}

test "the same file in two years makes a series, if it isn't a lasting one" {
  with_server(() => {
    boss = log_in("boss")
    years = "{add_client(boss, "Acme", first_year: 2025)}/years"
    for year in [2025, 2026] {
      _ = add_file(boss, "{years}/{year}", "Audit June", contents: "the same")
      _ = roll(boss, "{years}/{year}")
    }

    expect places_in(boss.get("{years}/2027")) == ["Audit yearly 2027-06"]
  })
}

test "the closing year and the two before it are studied, and no other" {
  (first_year, expected) = each((2024, 1), (2023, 0))
  with_server(() => {
    boss = log_in("boss")
    var history = List.filled(2026 - first_year + 1, List<Text>())
    history[0].push("Tax return 2024.pdf")
    history[2026 - first_year].push("Tax return 2025.pdf")
    acme = add_history(boss, first_year, history)
    expect boss.get("{acme}/years/2026/roll-forward").int_at("empty_places.size") == expected
  })
}

// ## Uploads that reach the new year before the roll

test "last year's policy, uploaded early, leaves its renewal's place empty in the preview too" {
  with_server(() => {
    boss = log_in("boss")
    acme = add_history(boss, 2025, [["Insurance.pdf"], []])
    (closing, next) = ("{acme}/years/2026", "{acme}/years/2027")
    _ = add_lasting(boss, closing, "Insurance.pdf", "2027-03-31")
    _ = add_file(boss, next, "Insurance.pdf")

    shown = boss.get("{closing}/roll-forward")
    expect places_in(shown) == ["Insurance yearly 2027-01..2027-12"]
    expect roll(boss, closing).status() == 201
    expect boss.get(next).json_at("empty_places") == shown.json_at("empty_places")
  })
}

test "a lease that has an end date in the new year keeps it, and isn't previewed as carried" {
  ends = each("2026-06-30", "2035-01-01")
  with_server(() => {
    boss = log_in("boss")
    acme = add_client(boss, "Acme")
    (closing, next) = ("{acme}/years/2026", "{acme}/years/2027")
    _ = add_lasting(boss, closing, "Lease.pdf", "2030-01-01")
    _ = add_lasting(boss, next, "Lease.pdf", ends)

    shown = boss.get("{closing}/roll-forward")
    expect ["carries_over", "recurs", "lapses"].all(fate => column(shown, fate).is_empty())
    expect column(shown, "already_there", "ends") == [ends]
    expect roll(boss, closing).status() == 201
    expect boss.get(next).json_at("documents") == shown.json_at("already_there")
  })
}

// A place's id depends on its title, so this tries several.
test "an early upload that could fill either of two places fills the one that was previewed" {
  title = each("Audit", "Licence", "Policy", "Survey")
  with_server(() => {
    boss = log_in("boss")
    papers = ["June", "August"].map(month => "{title} {month}")
    acme = add_history(boss, 2025, [papers, papers])
    (closing, next) = ("{acme}/years/2026", "{acme}/years/2027")
    _ = add_file(boss, next, "{title} July")

    shown = boss.get("{closing}/roll-forward")
    expect places_in(shown) == ["{title} yearly 2027-08"]
    expect roll(boss, closing).status() == 201
    expect boss.get(next).json_at("empty_places") == shown.json_at("empty_places")
  })
}

test "a preview is out of date once the new year's documents change" {
  change = each("upload", "remove", "mark")
  with_server(() => {
    boss = log_in("boss")
    (closing, next) = add_acme(boss)
    receipt = "{next}/documents/{add_file(boss, next, "Receipt.pdf").text_at("id")}"
    stale = confirmation(boss, closing)
    _ = match change {
      "upload" => add_file(boss, next, "Loan.pdf")
      "remove" => boss.delete(receipt)
      else => boss.put("{receipt}/lasting", `{"ends":"2030-01-01"}`)
    }

    before = boss.get(next).body
    expect boss.post("{closing}/roll-forward", stale).text_at("error") == "stale_preview"
    expect boss.get(next).body == before
  })
}

// ## Last year's lasting documents, sent again

const renewal: List<Text> = ["Policy yearly 2027-01..2027-12"]

// Returns the paths of 2026's folder, whose policy is the second of a series, and 2027's.
fn add_insured(staff: TestClient, ends: Str) -> (Text, Text) {
  acme = add_history(staff, 2025, [["Policy.pdf"], []])
  _ = add_lasting(staff, "{acme}/years/2026", "Policy.pdf", ends)
  ("{acme}/years/2026", "{acme}/years/2027")
}

test "last year's policy, sent again after the roll, doesn't pass for its renewal" {
  with_server(() => {
    boss = log_in("boss")
    (closing, next) = add_insured(boss, ends: "2026-12-31")
    _ = roll(boss, closing)
    expect add_file(boss, next, "Policy.pdf").status() == 201
    expect column(boss.get(next), "documents") == ["Policy.pdf"]
    expect places_in(boss.get(next)) == renewal
    scenarios.start([])
    expect places_in(boss.get(next)) == renewal

    _ = add_file(boss, next, "Policy.pdf", contents: "the renewal")
    expect places_in(boss.get(next)) == []
  })
}

test "last year's policy, already there with an end date, doesn't pass for its renewal" {
  with_server(() => {
    boss = log_in("boss")
    (closing, next) = add_insured(boss, ends: "2027-03-31")
    _ = add_lasting(boss, next, "Policy.pdf", "2027-03-31")
    shown = boss.get("{closing}/roll-forward")
    expect column(shown, "already_there") == ["Policy.pdf"]
    expect places_in(shown) == renewal
    expect roll(boss, closing).status() == 201
    expect places_in(boss.get(next)) == renewal
  })
}

test "an early copy fills a place if last year's is no longer lasting by the roll" {
  with_server(() => {
    boss = log_in("boss")
    (closing, next) = add_insured(boss, ends: "2026-12-31")
    id = add_file(boss, next, "Policy.pdf").text_at("id")
    expect boss.delete("{closing}/documents/{id}/lasting").status() == 204
    expect roll(boss, closing).status() == 201
    expect places_in(boss.get(next)) == []
  })
}

// ## Dates in numbers

fn months_of(year: Year) -> List<time.YearMonth> {
  List.filled_by(12, at => time.YearMonth { year, month: at + 1 })
}

test "statements with two-digit years recur, and uploads dated in any way fill their places" {
  joint = each(".", "-")
  with_server(() => {
    boss = log_in("boss")
    file_names =
      months_of(2026).map(month => "Bank statement 28{joint}{month.month.zero_pad(2)}{joint}26.pdf")
    years = "{add_history(boss, 2026, [file_names])}/years"
    (closing, next) = ("{years}/2026", "{years}/2027")
    shown = boss.get("{closing}/roll-forward")
    expect column(shown, "recurs") == file_names
    expect places_in(shown) == month_places("Bank statement", 2027, all_year)

    _ = roll(boss, closing)
    for date in ["28-01-27", "3.2.2027", "March 2027"] {
      _ = add_file(boss, next, "Bank statement {date}.pdf")
    }

    expect places_in(boss.get(next)) == month_places("Bank statement", 2027, all_year[3..])
  })
}

test "bills with one-digit days and months recur" {
  with_server(() => {
    boss = log_in("boss")
    file_names = ["5.9.2026", "6.10.2026", "4.11.2026"].map(date => "Phone bill {date}.pdf")
    closing = "{add_history(boss, 2026, [file_names])}/years/2026"
    shown = boss.get("{closing}/roll-forward")
    expect column(shown, "recurs", "period") == ["2026-09", "2026-10", "2026-11"]
    expect places_in(shown) == month_places("Phone bill", 2027, all_year)
  })
}

test "a flat's number isn't taken for part of the date beside it" {
  with_server(() => {
    boss = log_in("boss")
    var file_names = List<Text>()
    for (month, name) in [(10, "October"), (11, "November"), (12, "December")] {
      file_names += [
        "Flat 1 {name} 2026.pdf",
        "Flat 2 {month}-2026.pdf",
        "Flat 3 5.{month}.26.pdf",
        "Flat 12 2026-{month}.pdf",
      ]
    }

    closing = "{add_history(boss, 2026, [file_names])}/years/2026"
    expect places_in(boss.get("{closing}/roll-forward"))
      == ["Flat 1", "Flat 12", "Flat 2", "Flat 3"].flat_map(
        title => month_places(title, 2027, all_year)
      )
  })
}

test "bank downloads named for their first and last days recur" {
  with_server(() => {
    boss = log_in("boss")
    file_names =
      months_of(2026).map(month => "statement_{month.first_day()}_{month.last_day()}.pdf")
    closing = "{add_history(boss, 2026, [file_names])}/years/2026"
    shown = boss.get("{closing}/roll-forward")
    expect column(shown, "recurs", "period") == months_of(2026).map(month => "{month}")
    expect places_in(shown) == month_places("statement", 2027, all_year)
  })
}

test "quarters named for their first and last days recur, however those are written" {
  with_server(() => {
    boss = log_in("boss")
    file_names: List<Text> = ["VAT_2026-07-01_2026-09-30.pdf", "VAT 1.10.26 to 31.12.26.pdf"]
    closing = "{add_history(boss, 2026, [file_names])}/years/2026"
    shown = boss.get("{closing}/roll-forward")
    expect column(shown, "recurs", "period") == ["2026-07..2026-09", "2026-10..2026-12"]
    expect places_in(shown) == [
      "VAT quarterly 2027-01..2027-03",
      "VAT quarterly 2027-04..2027-06",
      "VAT quarterly 2027-07..2027-09",
      "VAT quarterly 2027-10..2027-12",
    ]
  })
}

test "quarters with two-digit years recur, and the next year's fill their places" {
  with_server(() => {
    boss = log_in("boss")
    file_names = [1, 2, 3, 4].map(quarter => "VAT Q{quarter} 26.pdf")
    next = "{add_history(boss, 2026, [file_names, []])}/years/2027"
    expect column(boss.get(next), "empty_places", "title") == ["VAT", "VAT", "VAT", "VAT"]
    for quarter in 1..=4 { _ = add_file(boss, next, "VAT Q{quarter} 27.pdf") }
    expect places_in(boss.get(next)) == []
  })
}

test "months of one digit recur, and the next year's fill their places" {
  with_server(() => {
    boss = log_in("boss")
    file_names = all_year.map(month => "Bank {month}-2026.pdf")
    next = "{add_history(boss, 2026, [file_names, []])}/years/2027"
    expect places_in(boss.get(next)) == month_places("Bank", 2027, all_year)
    for month in 1..=12 { _ = add_file(boss, next, "Bank {month}.2027.pdf") }
    expect places_in(boss.get(next)) == []
  })
}

test "months that are named with their financial year recur, and the next year's fill them" {
  with_server(() => {
    boss = log_in("boss")
    months = "April May June July Aug Sept Oct Nov Dec Jan Feb March".words()
    file_names = months.map(month => "Payroll {month} 2026-27.pdf")
    years = "{add_history(boss, 2026, [file_names, []], first_month: 4)}/years"
    due = month_places("Payroll", 2027, all_year[3..]) + month_places("Payroll", 2028, [1, 2, 3])
    expect places_in(boss.get("{years}/2027")) == due
    _ = add_file(boss, "{years}/2027", "Payroll March 2027-28.pdf")
    expect places_in(boss.get("{years}/2027")) == due[..11]
  })
}

test "one house's papers don't fill another's places" {
  with_server(() => {
    boss = log_in("boss")
    file_names =
      [14, 16].flat_map(house => month_files("Rent", 2026, all_year, " - {house} High Street"))
    years = "{add_history(boss, 2026, [file_names, []])}/years"
    expect places_in(boss.get("{years}/2027"))
      == month_places("Rent 14 High Street", 2027, all_year)
        + month_places("Rent 16 High Street", 2027, all_year)

    add_files(boss, "{years}/2027", month_files("Rent", 2027, all_year, " - 14 High Street"))
    _ = roll(boss, "{years}/2027")
    owed = month_places("Rent 16 High Street", 2027, all_year, owed_from: 2027)
    expect places_in(boss.get("{years}/2028"))
      == month_places("Rent 14 High Street", 2028, all_year) + owed
    expect places_in(boss.get("/owed"), "items.0.owed") == owed
  })
}

// Each of 2026's names is for its period, and the same names with 2027 fill the places they make.
fn expect_to_recur(staff: TestClient, title: Str, names: [Text], periods: [calendar.Period]) {
  years = "{add_history(staff, 2026, [names])}/years"
  (closing, next) = ("{years}/2026", "{years}/2027")
  expect column(staff.get(closing), "documents", "period") == periods.map(period => "{period}")

  _ = roll(staff, closing)
  due = periods.filter_map(period => period.plus_months(12))
  expect places_in(staff.get(next)) == due.map(period => "{title} monthly {period}")

  add_files(staff, next, names.map(name => name.replace("2026", "2027")))
  expect places_in(staff.get(next)) == []
}

test "payslips recur whatever their day, and the next year's fill their places" {
  months = "January February March April May June July August September October November December"
  periods = months_of(2026).map(month => calendar.Period.of_month(month))
  with_server(() => {
    boss = log_in("boss")
    for day in ["25th", "1st", "24th", "26th", "27th", "28th"] {
      names = months.words().map(month => "Payslip {month} {day}, 2026.pdf")
      expect_to_recur(boss, "Payslip", names, periods)
    }
  })
}

test "card statements recur whatever their days, and the next year's fill their places" {
  months = "Dec Jan Feb Mar Apr May Jun Jul Aug Sep Oct Nov Dec".words().list()
  ends = [months_of(2025)[11]] + months_of(2026)
  periods = List.filled_by(12, at => calendar.Period { first: ends[at], last: ends[at + 1] })
  with_server(() => {
    boss = log_in("boss")
    for day in [25, 5, 15, 26, 27, 28] {
      names =
        List.filled_by(12, at => "Card {months[at]} {day} - {months[at + 1]} {day - 1}, 2026.pdf")
      expect_to_recur(boss, "Card", names, periods)
    }
  })
}

// ## Seasons

test "a seasonal series gets a place for just its own months" {
  with_server(() => {
    boss = log_in("boss")
    years = "{add_client(boss, "Acme", first_year: 2025)}/years"
    for year in [2025, 2026] {
      folder = "{years}/{year}"
      add_files(boss, folder, month_files("Pitch fee", year, [6, 7, 8]))
      add_files(boss, folder, month_files("Gritting", year, [1, 2, 11, 12]))
      add_files(boss, folder, month_files("Wages", year, all_year[3..]))
    }

    add_files(boss, "{years}/2026", month_files("Van hire", 2026, [6, 7, 8]))
    _ = roll(boss, "{years}/2025")
    shown = boss.get("{years}/2026/roll-forward")

    // One year didn't show a season, so 2026 expected every month. Wages still have none, so their
    // missing months are owed.
    expect places_in(shown)
      == month_places("Gritting", 2027, [1, 2, 11, 12])
        + month_places("Pitch fee", 2027, [6, 7, 8])
        + month_places("Wages", 2026, [1, 2, 3], owed_from: 2026)
        + month_places("Wages", 2027, all_year)
    expect column(shown, "lapses") == month_files("Van hire", 2026, [6, 7, 8])
  })
}

test "a season that was all filed in advance recurs, with no places" {
  with_server(() => {
    boss = log_in("boss")
    fees = [2025, 2026, 2027].flat_map(year => month_files("Pitch fee", year, [6, 7, 8]))
    closing = "{add_history(boss, 2026, [fees])}/years/2026"
    shown = boss.get("{closing}/roll-forward")
    expect shown.int_at("recurs.size") == 9 and places_in(shown) == []
  })
}

// ## Documents that were filed in a place

test "a year's scans keep their series going once they're filed" {
  with_server(() => {
    boss = log_in("boss")
    closing = "{add_bank_client(boss)}/years/2026"
    scans = all_year.map(month => "scan{month.zero_pad(4)}.pdf")
    ids = scans.map(name => add_file(boss, closing, name, contents: name).text_at("id"))
    unfiled = boss.get("{closing}/roll-forward")
    expect column(unfiled, "lapses") == scans
    expect places_in(unfiled) == month_places("Bank", 2026, all_year, owed_from: 2026)

    stale = confirmation(boss, closing)
    for at, place in column(boss.get(closing), "empty_places", "id") {
      expect file_in(boss, closing, ids[at], place).status() == 204
    }

    expect boss.post("{closing}/roll-forward", stale).status() == 409
    shown = boss.get("{closing}/roll-forward")
    expect column(shown, "recurs") == scans
    expect column(shown, "lapses") == [] and places_in(shown, "never_received") == []
    expect places_in(shown) == month_places("Bank", 2027, all_year)
  })
}

test "a filed document no longer counts toward the series that its name gave" {
  with_server(() => {
    boss = log_in("boss")
    closing = "{add_bank_client(boss)}/years/2026"
    add_files(boss, closing, month_files("Card", 2026, [10, 11]))
    id = add_file(boss, closing, "Card 2026-12.pdf").text_at("id")
    expect boss.get("{closing}/roll-forward").int_at("recurs.size") == 3

    december = boss.get(closing).text_at("empty_places.11.id")
    expect file_in(boss, closing, id, december).status() == 204
    shown = boss.get("{closing}/roll-forward")
    expect column(shown, "recurs") == ["Card 2026-12.pdf"]
    expect column(shown, "lapses") == month_files("Card", 2026, [10, 11])
    expect not column(shown, "empty_places", "title").has("Card")
  })
}

test "a photo is filed in an owed place, and the frozen year stays as it was" {
  with_server(() => {
    boss = log_in("boss")
    years = "{add_bank_client(boss)}/years"
    (closed, folder) = ("{years}/2026", "{years}/2027")
    add_files(boss, closed, month_files("Bank", 2026, all_year[..11]))
    _ = roll(boss, closed)
    frozen = boss.get(closed)
    expect places_in(frozen) == ["Bank monthly 2026-12"]
    expect boss.get(folder).int_at("empty_places.size") == 13

    id = add_file(boss, folder, "IMG_4412.jpg").text_at("id")
    owed = boss.get("/owed").text_at("items.0.owed.0.id")
    expect file_in(boss, folder, id, owed).status() == 204
    expect column(boss.get(folder), "documents", "period") == ["2026-12"]
    expect places_in(boss.get(folder)) == month_places("Bank", 2027, all_year)
    expect boss.get("/owed").int_at("items.size") == 0
    expect boss.get(closed).body == frozen.body
  })
}

test "a filed policy keeps its end date, carries over, and its renewal gets a place" {
  with_server(() => {
    boss = log_in("boss")
    years = "{add_history(boss, 2025, [["Policy 2024.pdf", "Policy 2025.pdf"], []])}/years"
    closing = "{years}/2026"
    id = add_lasting(boss, closing, "scan0001.pdf", "2027-03-31")
    place = boss.get(closing).text_at("empty_places.0.id")
    expect file_in(boss, closing, id, place).status() == 204
    expect column(boss.get(closing), "documents", "ends") == ["2027-03-31"]

    _ = roll(boss, closing)
    folder = boss.get("{years}/2027")
    expect ["name", "period", "carried_from"].flat_map(field => column(folder, "documents", field))
      == ["scan0001.pdf", "2026-01..2026-12", "2026"]
    expect places_in(folder) == renewal
  })
}
