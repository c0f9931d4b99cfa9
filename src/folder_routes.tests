import server/scenarios { TestClient }
import ./firm {
  add_client, add_file, add_files, add_history, add_lasting, add_late_client, add_person, all_year,
  column, late_papers, log_in, month_files, month_places, places_in, roll, with_server,
}

with scenarios

test "a file is listed, downloaded and removed" {
  with_server(() => {
    boss = log_in("boss")
    folder = "{add_client(boss, "Acme", first_month: 4)}/years/2026"
    id = add_file(boss, folder, "Rent May 2026.pdf", contents: "paid").text_at("id")

    listing = boss.get(folder)
    expect listing.text_at("status") == "open" and listing.text_at("last_day") == "2027-03-31"
    expect listing.text_at("documents.0.period") == "2026-05"
    expect boss.get("{folder}/documents/{id}").body == "paid"

    expect boss.delete("{folder}/documents/{id}").status() == 204
    expect boss.get("{folder}/documents/{id}").status() == 404
  })
}

test "the same upload is kept once, and a name that's used again replaces nothing" {
  with_server(() => {
    boss = log_in("boss")
    folder = "{add_client(boss, "Acme")}/years/2026"
    expect add_file(boss, folder, "Scan.pdf", contents: "one").status() == 201
    expect add_file(boss, folder, "Scan.pdf", contents: "one").status() == 200
    expect add_file(boss, folder, "Scan.pdf", contents: "two").status() == 201
    expect boss.post("{folder}/documents?name=Scan.pdf&period=2026-02", "two").status() == 201
    expect boss.get(folder).int_at("documents.size") == 3
  })
}

test "a period that's given counts for more than the name" {
  with_server(() => {
    boss = log_in("boss")
    uploads = "{add_client(boss, "Acme")}/years/2026/documents"
    expect boss.post("{uploads}?name=May.pdf&period=2026-02..2026-04", "x").text_at("period")
      == "2026-02..2026-04"
    for query in ["name=a&period=soon", "name=", "name=..%2Fa", "name=a%0Ab", "period=2026-01"] {
      expect boss.post("{uploads}?{query}", "x").status() == 400
    }
  })
}

test "the year after the open one takes uploads, but no other does" {
  with_server(() => {
    boss = log_in("boss")
    acme = add_client(boss, "Acme")
    expect add_file(boss, "{acme}/years/2027", "Early.pdf").status() == 201
    expect boss.get("{acme}/years/2027").text_at("status") == "upcoming"
    for year in [2025, 2028] {
      expect add_file(boss, "{acme}/years/{year}", "Lost.pdf").status() == 404
      expect boss.get("{acme}/years/{year}").status() == 404
    }
  })
}

test "only staff mark a document as lasting, or remove one that is" {
  with_server(() => {
    boss = log_in("boss")
    acme = add_client(boss, "Acme")
    (al, cleo) = (add_person(boss, "al", "accountant"), add_person(boss, "cleo", "client"))
    _ = boss.put("{acme}/contacts/{cleo.id}", "")
    folder = "{acme}/years/2026"
    lease = "{folder}/documents/{add_lasting(al.login, folder, "Lease.pdf", "2028-06-30")}"

    expect al.login.put("{lease}/lasting", `{"ends":"2027-02-29"}`).status() == 400
    expect cleo.login.put("{lease}/lasting", `{"ends":"2030-01-01"}`).status() == 403
    expect cleo.login.delete("{lease}/lasting").status() == 403
    expect cleo.login.delete(lease).status() == 403
    expect add_file(cleo.login, folder, "Lease.pdf").text_at("ends") == "2028-06-30"

    expect al.login.delete("{lease}/lasting").status() == 204
    expect cleo.login.delete(lease).status() == 204
  })
}

// ## Late papers

test "a paper with no year fills an owed place if it can, and the frozen year stays as it was" {
  with_server(() => {
    boss = log_in("boss")
    (acme, cleo) = (add_late_client(boss), add_person(boss, "cleo", "client"))
    _ = boss.put("{acme}/contacts/{cleo.id}", "")
    (closed, folder) = ("{acme}/years/2026", "{acme}/years/2027")
    _ = roll(boss, closed)
    frozen = cleo.login.get(closed)
    expect places_in(frozen).map(place => "{place} from 2026") == late_papers

    for (query, contents, status, period, places_left) in [
      ("Bank+statement+December.pdf", "one", 201, "2026-12", 19),
      ("Bank+statement+December.pdf", "one", 200, "2026-12", 19),
      ("Bank+statement+December.pdf", "two", 201, "2027-12", 18),
      ("Bank+statement+March.pdf", "three", 201, "2027-03", 17),
      ("Stocktake.xlsx&period=2027-01..2027-12", "four", 201, "2027-01..2027-12", 16),
      ("VAT+Sep-Nov+27.pdf", "five", 201, "2027-09..2027-11", 15),
    ] {
      sent = cleo.login.post("{folder}/documents?name={query}", contents, :text)
      expect sent.status() == status and sent.text_at("period") == period
      expect cleo.login.get(folder).int_at("empty_places.size") == places_left
      expect cleo.login.get(closed).body == frozen.body
    }

    vat = add_file(cleo.login, folder, "VAT Sep-Nov 2026.pdf").text_at("id")
    expect owed_in(cleo.login, folder) == [late_papers[1]]
    expect cleo.login.get(closed).body == frozen.body
    _ = cleo.login.delete("{folder}/documents/{vat}")

    scenarios.start([])
    expect owed_in(cleo.login, folder) == late_papers[1..]
    expect add_file(cleo.login, closed, "Stocktake.xlsx").status() == 409
    expect cleo.login.get(closed).body == frozen.body
  })
}

fn owed_in(person: TestClient, folder: Str) -> List<Text> {
  places_in(person.get(folder)).filter(place => place.contains(" from "))
}

test "last year's policy, sent again, isn't taken for the one that's owed" {
  with_server(() => {
    boss = log_in("boss")
    years = "{add_history(boss, 2024, [["Policy.pdf"]])}/years"
    _ = add_lasting(boss, "{years}/2025", "Policy.pdf", "2026-03-31")
    for year in 2024..=2026 { _ = roll(boss, "{years}/{year}") }
    folder = "{years}/2027"
    wanted: List<Text> = [
      "Policy yearly 2026-01..2026-12 from 2026",
      "Policy yearly 2027-01..2027-12",
    ]
    expect places_in(boss.get(folder)) == wanted

    expect add_file(boss, folder, "Policy.pdf").text_at("period") == "2027-01..2027-12"
    expect places_in(boss.get(folder)) == wanted
    expect add_file(boss, folder, "Policy.pdf", "renewed").text_at("period") == "2026-01..2026-12"
    expect places_in(boss.get(folder)) == wanted[1..]
  })
}

test "a yearly paper with no year may be a month out, but is moved only to fill a place" {
  with_server(() => {
    boss = log_in("boss")
    audits: List<Text> = ["Audit June", "Audit August"]
    folder = "{add_history(boss, 2024, [audits, audits, [], []])}/years/2027"
    expect add_file(boss, folder, "Audit April").text_at("period") == "2027-04"
    expect add_file(boss, folder, "Audit July", "one").text_at("period") == "2026-07"

    // Two papers for one month would fill only one place between them.
    expect add_file(boss, folder, "Audit July", "two").text_at("period") == "2027-07"
    expect owed_in(boss, folder) == ["Audit yearly 2026-08 from 2026"]
  })
}

test "a paper isn't moved before the roll, by two years, or to a place that isn't owed" {
  with_server(() => {
    boss = log_in("boss")
    years = "{add_late_client(boss)}/years"
    add_files(boss, "{years}/2026", ["Tax 2024", "Tax 2025"])
    early = add_file(boss, "{years}/2027", "Bank statement December")
    expect early.text_at("period") == "2027-12"

    _ = roll(boss, "{years}/2026")
    expect add_file(boss, "{years}/2027", "Bank statement December").body == early.body
    expect add_file(boss, "{years}/2027", "Tax").text_at("period") == "2027-01..2027-12"
    expect places_in(boss.get("{years}/2027")).has("Tax yearly 2026-01..2026-12")
    expect owed_in(boss, "{years}/2027") == late_papers

    _ = roll(boss, "{years}/2027")
    expect add_file(boss, "{years}/2028", "Bank statement December").text_at("period") == "2028-12"
  })
}

// ## Writing off the rest of a series

fn place_path(person: TestClient, folder: Str, place: Str) -> Text {
  listing = person.get(folder)
  at = places_in(listing).find(place) else panic("that place isn't empty")
  "{folder}/places/{listing.text_at("empty_places.{at}.id")}"
}

test "a series is written off from one place onward, owed or not" {
  with_server(() => {
    boss = log_in("boss")
    in_2025 = month_files("Card", 2025, all_year) + month_files("Rent", 2025, all_year)
    cards = month_files("Card", 2026, all_year[..8])
    acme = add_history(boss, 2025, [in_2025, cards + month_files("Rent", 2026, all_year[..10])])
    (al, cleo) = (add_person(boss, "al", "accountant").login, add_person(boss, "cleo", "client"))
    _ = boss.put("{acme}/contacts/{cleo.id}", "")
    (closing, folder) = ("{acme}/years/2026", "{acme}/years/2027")
    expect column(al.get("{closing}/roll-forward"), "lapses") == cards

    _ = roll(boss, closing)
    missing = places_in(al.get(closing))
    expect missing
      == month_places("Card", 2026, all_year[8..]) + month_places("Rent", 2026, [11, 12])
    wanted = missing.map(place => "{place} from 2026") + month_places("Rent", 2027, all_year)
    expect places_in(al.get(folder)) == wanted

    card = place_path(al, folder, "Card monthly 2026-10 from 2026")
    expect cleo.login.delete("{card}?onward=true").status() == 403
    expect al.delete("{card}?onward=soon").status() == 400
    for status in [204, 404] { expect al.delete("{card}?onward=true").status() == status }
    expect places_in(al.get(folder)) == wanted[..1] + wanted[4..]

    _ = al.delete("{place_path(al, folder, "Rent monthly 2026-12 from 2026")}?onward=true")
    left: List<Text> = ["Card monthly 2026-09 from 2026", "Rent monthly 2026-11 from 2026"]
    expect places_in(al.get(folder)) == left
    expect al.delete("{place_path(al, closing, "Card monthly 2026-09")}?onward=true").status()
      == 409
    expect places_in(al.get(closing)) == missing

    _ = roll(boss, folder)
    expect places_in(al.get("{acme}/years/2028")) == left
  })
}

// Returns the path of 2027's folder, which expects each month's rent and a summary of the year's.
fn add_tenant(staff: TestClient) -> Text {
  rents: List<Text> = ["Rent Oct", "Rent Nov", "Rent Dec", "Rent 2025", "Rent 2026"]
  "{add_history(staff, 2026, [rents, []])}/years/2027"
}

test "onward is true or false, and false removes just one place" {
  with_server(() => {
    boss = log_in("boss")
    folder = add_tenant(boss)
    (wanted, january) =
      (places_in(boss.get(folder)), place_path(boss, folder, "Rent monthly 2027-01"))
    for value in ["", "1", "0", "on", "yes", "TRUE", "true&onward=soon"] {
      expect (value, boss.delete("{january}?onward={value}").status()) == (value, 400)
    }

    expect boss.delete("{january}?onward=false").status() == 204
    expect places_in(boss.get(folder)) == wanted[1..]
  })
}

test "writing off may begin at a filled place, and spares later filled ones and the year's summary" {
  with_server(() => {
    boss = log_in("boss")
    folder = add_tenant(boss)
    january = place_path(boss, folder, "Rent monthly 2027-01")
    ids = ["Rent Jan", "Rent May"].map(name => add_file(boss, folder, name).text_at("id"))
    expect boss.delete("{january}?onward=true").status() == 204
    for id in ids { _ = boss.delete("{folder}/documents/{id}") }
    expect places_in(boss.get(folder)) == ["Rent yearly 2027-01..2027-12", "Rent monthly 2027-05"]
  })
}
