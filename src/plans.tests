// Tests of owed places, through the real server.
import server/scenarios { TestClient }
import ./firm { add_client, add_file, add_files, log_in, month_files, places_in, roll, with_server }

with scenarios

// Returns the path of a client's years. 2026 is open, and has none of its four VAT returns.
fn add_vat_payer(staff: TestClient) -> Text {
  years = "{add_client(staff, "Acme", first_year: 2025)}/years"
  add_files(staff, "{years}/2025", ["VAT Q3.pdf", "VAT Q4.pdf"])
  _ = roll(staff, "{years}/2025")
  years
}

test "an owed place is brought forward until it's filled or removed" {
  with_server(() => {
    boss = log_in("boss")
    years = add_vat_payer(boss)
    add_files(boss, "{years}/2027", ["VAT Q1 2026.pdf"])
    _ = roll(boss, "{years}/2026")
    (frozen, folder) = (boss.get("{years}/2026").body, boss.get("{years}/2027"))
    owed = ["2026-04..2026-06", "2026-07..2026-09", "2026-10..2026-12"].map(
      period => "VAT {period} from 2026"
    )
    expect places_in(folder) == owed and folder.text_at("empty_places.0.cadence") == "quarterly"

    add_files(boss, "{years}/2027", ["VAT Q2 2026.pdf"])
    _ = boss.delete("{years}/2027/places/{folder.text_at("empty_places.1.id")}")
    for year in 2027..=2031 {
      _ = roll(boss, "{years}/{year}")
      expect places_in(boss.get("{years}/{year + 1}")) == owed[2..]
    }

    expect boss.get("{years}/2026").body == frozen and not frozen.contains("owed_from")
  })
}

test "a paper that's owed, and that its series asks for too, has just the owed place" {
  with_server(() => {
    boss = log_in("boss")
    years = "{add_client(boss, "Acme", first_year: 2025)}/years"
    audits = month_files("Audit", 2024, [6, 12]) + month_files("Audit", 2025, [6, 12])
    add_files(boss, "{years}/2025", audits)
    _ = roll(boss, "{years}/2025")
    add_files(boss, "{years}/2026", audits)

    expect boss.get("{years}/2026/roll-forward").int_at("recurs.size") == 4
    expect roll(boss, "{years}/2026").status() == 201
    expect places_in(boss.get("{years}/2027"))
      == ["Audit 2026-06 from 2026", "Audit 2026-12 from 2026"]
  })
}
