// Tests of seasonal series, through the real server.
import time
import server/scenarios
import ./calendar { FinancialYear, Period, shifted }
import ./firm {
  ShownPlace, add_client, add_file, add_files, add_history, all_year, column, confirmation, log_in,
  month_files, month_places, places_in, read_places, roll, with_server,
}

with scenarios

test "a seasonal series gets a place for just its own months" {
  with_server(() => {
    boss = log_in("boss")
    years = "{add_client(boss, "Acme", first_year: 2025)}/years"
    for year in [2025, 2026] {
      folder = "{years}/{year}"
      add_files(boss, folder, month_files("Pitch fee", year, [6, 7, 8]))
      add_files(boss, folder, month_files("Gritting", year, [1, 2, 11, 12]))
      add_files(boss, folder, month_files("Wages", year, all_year[3..]))
    }

    add_files(boss, "{years}/2026", month_files("Van hire", 2026, [6, 7, 8]))
    _ = roll(boss, "{years}/2025")
    shown = boss.get("{years}/2026/roll-forward")

    // One year didn't show a season, so 2026 expected every month. Wages still have none, so their
    // missing months are owed.
    expect places_in(shown)
      == month_places("Gritting", 2027, [1, 2, 11, 12])
        + month_places("Pitch fee", 2027, [6, 7, 8])
        + month_places("Wages", 2026, [1, 2, 3], owed_from: 2026)
        + month_places("Wages", 2027, all_year)
    expect column(shown, "lapses") == month_files("Van hire", 2026, [6, 7, 8])
  })
}

test "a season that was all uploaded in advance recurs, with no places" {
  with_server(() => {
    boss = log_in("boss")
    fees = [2025, 2026, 2027].flat_map(year => month_files("Pitch fee", year, [6, 7, 8]))
    closing = "{add_history(boss, 2026, [fees])}/years/2026"
    shown = boss.get("{closing}/roll-forward")
    expect shown.int_at("recurs.size") == 9 and places_in(shown) == []
  })
}

test "a season outlasts its late paper, which may come before the roll" {
  with_server(() => {
    boss = log_in("boss")
    history = [2024, 2025].map(year => month_files("Pitch fee", year, [6, 7, 8]))
      + [month_files("Pitch fee", 2026, [6, 7])]
    years = "{add_history(boss, 2024, history)}/years"
    (closing, next) = ("{years}/2026", "{years}/2027")
    wanted = ["Pitch fee monthly 2026-08 from 2026"] + month_places("Pitch fee", 2027, [6, 7, 8])
    expect places_in(boss.get("{closing}/roll-forward")) == wanted

    stale = confirmation(boss, closing)
    late = add_file(boss, next, "Pitch fee 2026-08.pdf").text_at("id")
    expect boss.post("{closing}/roll-forward", stale).status() == 409
    shown = boss.get("{closing}/roll-forward")
    expect places_in(shown, "never_received") == ["Pitch fee monthly 2026-08"]
    expect places_in(shown) == wanted[1..]

    expect roll(boss, closing).status() == 201
    _ = boss.delete("{next}/documents/{late}")
    expect places_in(boss.get(next)) == wanted
  })
}

// ## A season's off months

const winter: List<Int> = [1, 2, 11, 12]
const summer: List<Int> = [3, 4, 5, 6, 7, 8, 9, 10]

test "a season's off months are shown to the partner and frozen, but aren't owed" {
  with_server(() => {
    boss = log_in("boss")
    history = [2025, 2026].map(year => month_files("Gritting", year, winter))
    years = "{add_history(boss, 2025, history)}/years"
    shown = boss.get("{years}/2026/roll-forward")
    expect places_in(shown, "never_received") == month_places("Gritting", 2026, summer)
    expect places_in(shown) == month_places("Gritting", 2027, winter)

    expect roll(boss, "{years}/2026").status() == 201
    expect places_in(boss.get("{years}/2027")) == month_places("Gritting", 2027, winter)
    expect boss.get("/owed").int_at("items.size") == 0
    expect places_in(boss.get("{years}/2026")) == month_places("Gritting", 2026, summer)
  })
}

test "off months that were already owed stay so" {
  with_server(() => {
    boss = log_in("boss")
    history = [month_files("Gritting", 2024, all_year)]
      + [2025, 2026].map(year => month_files("Gritting", year, winter))
    years = "{add_history(boss, 2024, history)}/years"
    expect roll(boss, "{years}/2026").status() == 201
    expect places_in(boss.get("{years}/2027"))
      == month_places("Gritting", 2025, summer, owed_from: 2025)
        + month_places("Gritting", 2027, winter)
  })
}

test "one year's missing months make no season, and are owed" {
  with_server(() => {
    boss = log_in("boss")
    history = [month_files("Gritting", 2025, all_year), month_files("Gritting", 2026, winter)]
    years = "{add_history(boss, 2025, history)}/years"
    expect roll(boss, "{years}/2026").status() == 201
    expect places_in(boss.get("{years}/2027"))
      == month_places("Gritting", 2026, summer, owed_from: 2026)
        + month_places("Gritting", 2027, all_year)
  })
}

type SeasonLength = Int where 3 <= it <= 8
type PaperLength = Int where 1 <= it <= 2

// The papers of this length that end in these months of the year, counted from 0.
fn bills(title: Str, year: FinancialYear, months: [Int], length: Int) -> List<Text> {
  months.map(month => {
    last = Period.of_month(year.month(month))
    "{title} {shifted(last, 1 - length).first}..{last}.pdf"
  })
}

test "whatever its season, a series owes none of its off months, and all else that's missing" (
  first_month: time.Month,
  start: time.Month,
  count: SeasonLength,
  length: PaperLength,
  was_all_year: Bool,
) {
  season = List.filled_by(count, at => (start + at) % 12)
  every_month = all_year.map(month => month - 1)
  files = [2024, 2025, 2026].map(number => {
    year = FinancialYear { year: calendar.Year(number), first_month }
    earliest: List<Int> = if was_all_year { every_month } else { [] }

    // These two lack the same months in 2026, but have no season.
    others = if number == 2026 { season } else { every_month }
    bills("Gritting", year, if number == 2024 { earliest } else { season }, length)
      + bills("Gritting", year, others, 3 - length)
      + bills("Wages", year, others, length)
  })

  with_server(() => {
    boss = log_in("boss")
    years = "{add_history(boss, 2024, files, first_month)}/years"
    expect roll(boss, "{years}/2026").status() == 201
    (frozen, next) = (read_places(boss.get("{years}/2026")), read_places(boss.get("{years}/2027")))
    real = frozen.filter(place => {
      place.title != "Gritting" or place.period.month_count() != length or place.owed_from == 2025
    })

    expect next.filter(place => place.owed_from is not none)
      == real.map(place => ShownPlace { ..place, owed_from: place.owed_from else 2026 })
    expect real.size >= 2 * (12 - count)
  })
}
