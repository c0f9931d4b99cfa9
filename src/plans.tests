// Tests of owed places, and of renewals that slip, through the real server.
import time
import server/scenarios
import ./calendar { Period, shifted }
import ./firm {
  add_client, add_files, add_history, add_late_client, all_year, column, confirmation, late_papers,
  log_in, month_files, month_places, places_in, roll, with_server,
}

with scenarios

test "an owed place is brought forward until it's filled or removed" {
  with_server(() => {
    boss = log_in("boss")
    years = "{add_history(boss, 2025, [["VAT Q3.pdf", "VAT Q4.pdf"], []])}/years"
    add_files(boss, "{years}/2027", ["VAT Q1 2026.pdf"])
    _ = roll(boss, "{years}/2026")
    (frozen, folder) = (boss.get("{years}/2026").body, boss.get("{years}/2027"))
    owed = ["2026-04..2026-06", "2026-07..2026-09", "2026-10..2026-12"].map(
      period => "VAT quarterly {period} from 2026"
    )
    expect places_in(folder) == owed and folder.text_at("empty_places.0.cadence") == "quarterly"

    add_files(boss, "{years}/2027", ["VAT Q2 2026.pdf"])
    _ = boss.delete("{years}/2027/places/{folder.text_at("empty_places.1.id")}")
    for year in 2027..=2031 {
      _ = roll(boss, "{years}/{year}")
      expect places_in(boss.get("{years}/{year + 1}")) == owed[2..]
    }

    expect boss.get("{years}/2026").body == frozen and not frozen.contains("owed_from")
  })
}

test "a paper that's owed, and that its series asks for too, has just the owed place" {
  with_server(() => {
    boss = log_in("boss")
    audits = month_files("Audit", 2024, [6, 12]) + month_files("Audit", 2025, [6, 12])
    years = "{add_history(boss, 2025, [audits, audits])}/years"
    expect boss.get("{years}/2026/roll-forward").int_at("recurs.size") == 4
    expect roll(boss, "{years}/2026").status() == 201
    expect places_in(boss.get("{years}/2027"))
      == ["Audit yearly 2026-06 from 2026", "Audit yearly 2026-12 from 2026"]
  })
}

// ## One late paper doesn't end a series

test "three series that each lack their last paper all recur, and those papers are owed" {
  with_server(() => {
    boss = log_in("boss")
    years = "{add_late_client(boss)}/years"
    shown = boss.get("{years}/2026/roll-forward")
    expect shown.int_at("lapses.size") == 0
    expect places_in(shown, "never_received").map(place => "{place} from 2026") == late_papers

    quarters = ["2026-12..2027-02", "2027-03..2027-05", "2027-06..2027-08", "2027-09..2027-11"]
    due = month_places("Bank statement", 2027, all_year)
      + ["Stocktake yearly 2027-01..2027-12"]
      + quarters.map(quarter => "VAT quarterly {quarter}")
    expect places_in(shown) == (late_papers + due).sorted()

    body = confirmation(boss, "{years}/2026")
    for status in [201, 200] {
      expect boss.post("{years}/2026/roll-forward", body).status() == status
      expect boss.get("{years}/2027").json_at("empty_places") == shown.json_at("empty_places")
    }
  })
}

// After this history from 2025, 2027 is open, and 2026's stocktake is owed.
const stocktakes: List<List<Text>> = [["Stocktake 2024.xlsx", "Stocktake 2025.xlsx"], [], []]

fn stocktake(year: Int) -> Text { "Stocktake yearly {year}-01..{year}-12" }
fn owed_stocktake(year: Int) -> Text { "{stocktake(year)} from {year}" }

test "a series goes on if one paper is missing, owed or not, but not if two are" {
  cases: List<(List<Text>, List<Text>)> = [
    ([], [owed_stocktake(2026), owed_stocktake(2027)]),
    (["Stocktake 2026.xlsx"], [owed_stocktake(2027), stocktake(2028)]),
    (["Stocktake 2027.xlsx"], [owed_stocktake(2026), stocktake(2028)]),
  ]

  with_server(() => {
    boss = log_in("boss")
    for (sent, expected) in cases {
      years = "{add_history(boss, 2025, stocktakes)}/years"
      add_files(boss, "{years}/2027", sent)
      _ = roll(boss, "{years}/2027")
      expect places_in(boss.get("{years}/2028")) == expected
    }
  })
}

test "a missing paper counts only while the folder that first expected it is studied" {
  closing = each(2028, 2029)
  with_server(() => {
    boss = log_in("boss")
    years = "{add_history(boss, 2025, stocktakes)}/years"
    for year in 2027..closing { _ = roll(boss, "{years}/{year}") }
    add_files(boss, "{years}/{closing}", ["Stocktake 2027.xlsx"])
    due: List<Text> = if closing == 2028 { [stocktake(2028)] } else { [] }
    expect places_in(boss.get("{years}/{closing}/roll-forward")) == [owed_stocktake(2026)] + due
  })
}

test "a series lapses if its last four papers go to the next year's folder before the roll" {
  with_server(() => {
    boss = log_in("boss")
    on_time = month_files("Bank", 2026, all_year[..8])
    years = "{add_history(boss, 2025, [month_files("Bank", 2025, all_year), on_time])}/years"
    add_files(boss, "{years}/2027", month_files("Bank", 2026, all_year[8..]))
    shown = boss.get("{years}/2026/roll-forward")
    expect column(shown, "lapses") == on_time
    expect places_in(shown, "never_received") == month_places("Bank", 2026, all_year[8..])

    expect roll(boss, "{years}/2026").status() == 201
    expect places_in(boss.get("{years}/2027")) == []
  })
}

// ## Renewals that slip past the year's end

fn insurance(dates: [Text]) -> List<Text> { dates.map(date => "Insurance {date}.pdf") }

test "a renewal that comes after the year's end starts no second series" {
  with_server(() => {
    boss = log_in("boss")
    history: List<List<Text>> = [["30.12.24"], ["30.12.25"], [], ["2.1.27", "30.12.27"], []]
    years = "{add_history(boss, 2024, history.map(dates => insurance(dates)))}/years"
    expect column(boss.get("{years}/2027"), "documents", "period") == ["2027-01", "2027-12"]
    expect places_in(boss.get("{years}/2028")) == ["Insurance yearly 2028-12"]

    add_files(boss, "{years}/2028", insurance(["30.12.28"]))
    _ = roll(boss, "{years}/2028")
    expect places_in(boss.get("{years}/2029")) == ["Insurance yearly 2029-12"]
  })
}

test "a renewal that stays late is asked for once" {
  with_server(() => {
    boss = log_in("boss")
    history: List<List<Text>> = [["30.12.24"], ["30.12.25"], [], ["2.1.27"], []]
    years = "{add_history(boss, 2024, history.map(dates => insurance(dates)))}/years"
    expect places_in(boss.get("{years}/2028"))
      == ["Insurance yearly 2027-12 from 2027", "Insurance yearly 2028-12"]

    add_files(boss, "{years}/2028", insurance(["2.1.28"]))
    expect places_in(boss.get("{years}/2028")) == ["Insurance yearly 2028-12"]
    expect boss.get("/owed").int_at("items.size") == 0
  })
}

test "a renewal that comes before its year has begun recurs" {
  with_server(() => {
    boss = log_in("boss")
    history = ["2.1.24", "2.1.25", "30.12.25"].map(date => insurance([date]))
    years = "{add_history(boss, 2024, history)}/years"
    expect column(boss.get("{years}/2026/roll-forward"), "recurs", "period") == ["2025-12"]
    _ = roll(boss, "{years}/2026")
    expect places_in(boss.get("{years}/2027")) == ["Insurance yearly 2027-01"]
  })
}

test "the year's end that a renewal slips past is the client's own" {
  with_server(() => {
    boss = log_in("boss")
    history: List<List<Text>> = [["2025-03"], ["2026-03"], [], ["2027-04", "2028-03"], []]
    acme = add_history(boss, 2024, history.map(dates => insurance(dates)), first_month: 4)
    expect places_in(boss.get("{acme}/years/2028")) == ["Insurance yearly 2029-03"]
  })
}

test "a renewal that slips within a year moves its series" {
  with_server(() => {
    boss = log_in("boss")
    history: List<List<Text>> = [["2024-06"], ["2025-06"], ["2026-07"], []]
    years = "{add_history(boss, 2024, history.map(dates => insurance(dates)))}/years"
    expect places_in(boss.get("{years}/2027")) == ["Insurance yearly 2027-07"]
  })
}

test "two papers a month apart for one renewal give two places" {
  with_server(() => {
    boss = log_in("boss")
    history: List<List<Text>> = [["30.3.25"], ["30.3.26", "2.4.26"], []]
    years = "{add_history(boss, 2025, history.map(dates => insurance(dates)))}/years"
    expect places_in(boss.get("{years}/2027"))
      == ["Insurance yearly 2027-03", "Insurance yearly 2027-04"]
  })
}

test "a paper that fills its own month's place isn't also a renewal that slipped" {
  with_server(() => {
    boss = log_in("boss")
    history = [
      month_files("Fee", 2024, [12]),
      month_files("Fee", 2025, [12]),
      month_files("Fee", 2026, [8, 9, 10]),
      month_files("Fee", 2027, [1, 8, 9, 10, 12]),
    ]

    years = "{add_history(boss, 2024, history)}/years"
    expect roll(boss, "{years}/2027").status() == 201
    missing: List<Int> = [2, 3, 4, 5, 6, 7, 11]
    yearly: List<Text> = ["Fee yearly 2026-12 from 2026"]
    expect places_in(boss.get("{years}/2027")) == yearly + month_places("Fee", 2027, missing)
    expect places_in(boss.get("{years}/2028"))
      == yearly
        + month_places("Fee", 2027, missing, owed_from: 2027)
        + month_places("Fee", 2028, all_year)
  })
}

// One year's renewal. A late one is sent to the next year's folder, where it's owed.
data Renewal { slips: Bool, is_late: Bool, has_two_pages: Bool }

test "however its renewals slip past a year's edge, a series is asked for just once a year" (
  first_month: time.Month,
  is_at_year_end: Bool,
  covers_a_year: Bool,
  drawn: [Renewal; 4],
) {
  months = FinancialYear { year: 2024, first_month }.period()
  whole = if is_at_year_end { months } else { shifted(months, -11) }
  first = if covers_a_year { whole } else { Period.of_month(whole.last) }

  // It takes two years to make the series.
  var renewals = List.filled(2, Renewal { slips: false, is_late: false, has_two_pages: false })
  renewals.extend(drawn)
  with_server(() => {
    boss = log_in("boss")
    years = "{add_client(boss, "Acme", first_year: 2024, first_month)}/years"
    var waiting = List<Text>()
    for at, renewal in renewals {
      (year, due) = (2024 + at, shifted(first, 12 * at))
      dated = shifted(due, if not renewal.slips { 0 } else if is_at_year_end { 1 } else { -1 })
      pages = insurance(["{dated}"])
        + if renewal.has_two_pages { ["insurance {dated}.jpg"] } else { [] }
      add_files(boss, "{years}/{year}", waiting + if renewal.is_late { [] } else { pages })
      waiting = if renewal.is_late { pages } else { [] }

      _ = roll(boss, "{years}/{year}")
      owed: List<Text> = if renewal.is_late { ["Insurance yearly {due} from {year}"] } else { [] }
      next: List<Text> = if at == 0 { [] } else { ["Insurance yearly {shifted(due, 12)}"] }
      expect places_in(boss.get("{years}/{year + 1}")) == owed + next
    }
  })
}
