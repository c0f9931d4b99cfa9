// Tests of filing a document in a place, through the real server.
import server/scenarios { TestClient }
import ./firm {
  add_bank_client, add_file, add_files, add_history, add_lasting, add_person, all_year, column,
  confirmation, file_in, log_in, month_files, month_places, places_in, roll, with_server,
}

with scenarios

// The ids of a folder's empty places.
fn place_ids(person: TestClient, folder: Str) -> List<Text> {
  column(person.get(folder), "empty_places", "id")
}

test "a filed scan fills its place, and stays so if it's filed or sent again" {
  with_server(() => {
    boss = log_in("boss")
    acme = add_bank_client(boss)
    (al, cleo) = (add_person(boss, "al", "accountant").login, add_person(boss, "cleo", "client"))
    _ = boss.put("{acme}/contacts/{cleo.id}", "")
    folder = "{acme}/years/2026"
    sent = add_file(cleo.login, folder, "scan0001.pdf", contents: "March")
    (id, places) = (sent.text_at("id"), place_ids(al, folder))
    expect sent.text_at("period") == "2026-01..2026-12" and places.size == 12

    expect file_in(al, folder, id, places[2]).status() == 204
    filed = al.get(folder)
    expect filed.json_at("documents") == "[{sent.body.replace("2026-01..2026-12", "2026-03")}]"
    expect place_ids(al, folder) == places[..2] + places[3..]
    expect cleo.login.get("{folder}/documents/{id}").body == "March"

    expect file_in(al, folder, id, places[2]).status() == 204
    again = add_file(cleo.login, folder, "scan0001.pdf", contents: "March")
    expect again.status() == 200 and again.text_at("period") == "2026-03"
    expect al.get(folder).body == filed.body
    scenarios.start([])
    expect al.get(folder).body == filed.body
  })
}

test "a scan can be filed elsewhere, and two can share a place" {
  with_server(() => {
    boss = log_in("boss")
    folder = "{add_bank_client(boss)}/years/2026"
    places = place_ids(boss, folder)
    all_but_april = places[..3] + places[4..]
    first = add_file(boss, folder, "scan0001.pdf", contents: "page one").text_at("id")
    for place in places[2..4] { expect file_in(boss, folder, first, place).status() == 204 }
    expect place_ids(boss, folder) == all_but_april

    second = add_file(boss, folder, "scan0002.pdf", contents: "page two").text_at("id")
    expect file_in(boss, folder, second, places[3]).status() == 204
    expect place_ids(boss, folder) == all_but_april
    _ = boss.delete("{folder}/documents/{first}")
    expect place_ids(boss, folder) == all_but_april
    _ = boss.delete("{folder}/documents/{second}")
    expect place_ids(boss, folder) == places
  })
}

test "a filing that's refused changes no folder" {
  with_server(() => {
    boss = log_in("boss")
    (acme, bolt) = (add_bank_client(boss), add_bank_client(boss, "Bolt"))
    (al, cleo) = (add_person(boss, "al", "accountant").login, add_person(boss, "cleo", "client"))
    _ = boss.put("{acme}/contacts/{cleo.id}", "")
    (folder, next, other) = ("{acme}/years/2026", "{acme}/years/2027", "{bolt}/years/2026")
    id = add_file(al, folder, "scan0001.pdf").text_at("id")
    early = add_file(al, next, "scan0002.pdf", contents: "early").text_at("id")
    places = place_ids(al, folder)
    (january, removed) = (places[0], places[1])
    _ = al.delete("{folder}/places/{removed}")

    before = [folder, next, other].map(path => al.get(path).body)
    expect file_in(cleo.login, folder, id, january).status() == 403
    expect file_in(scenarios.anonymous(), folder, id, january).status() == 401
    for body in [`{}`, `{"place":null}`, `{"place":3}`] {
      expect al.put("{folder}/documents/{id}/place", body).status() == 400
    }

    for place in [removed, place_ids(al, other)[0], "", "x".repeat(60_000)] {
      expect file_in(al, folder, id, place).status() == 404
    }

    expect file_in(al, folder, "made-up", january).status() == 404
    for path in [folder, next] { expect file_in(al, path, early, january).status() == 404 }
    expect [folder, next, other].map(path => al.get(path).body) == before

    _ = roll(boss, folder)
    rolled = [folder, next, other].map(path => al.get(path).body)
    expect file_in(al, folder, id, january).status() == 409
    expect [folder, next, other].map(path => al.get(path).body) == rolled
  })
}

test "last year's policy can't be filed as its renewal, however it got here" {
  (ends, is_early) = (each("2026-12-31", "2027-03-31"), each(false, true))
  with_server(() => {
    boss = log_in("boss")
    years = "{add_history(boss, 2026, [["Policy 2025.pdf"]])}/years"
    (closing, folder) = ("{years}/2026", "{years}/2027")
    id = add_lasting(boss, closing, "Policy 2026.pdf", ends)
    if is_early { _ = add_lasting(boss, folder, "Policy 2026.pdf", ends) }
    _ = roll(boss, closing)
    _ = add_file(boss, folder, "Policy 2026.pdf")

    before = boss.get(folder)
    refused = file_in(boss, folder, id, before.text_at("empty_places.0.id"))
    expect refused.status() == 409 and refused.text_at("error") == "from_last_year"
    expect boss.get(folder).body == before.body
  })
}

// ## Filed documents in a roll

test "a year's scans keep their series going once they're filed" {
  with_server(() => {
    boss = log_in("boss")
    closing = "{add_bank_client(boss)}/years/2026"
    scans = all_year.map(month => "scan{month.zero_pad(4)}.pdf")
    ids = scans.map(name => add_file(boss, closing, name, contents: name).text_at("id"))
    unfiled = boss.get("{closing}/roll-forward")
    expect column(unfiled, "lapses") == scans
    expect places_in(unfiled) == month_places("Bank", 2026, all_year, owed_from: 2026)

    stale = confirmation(boss, closing)
    for at, place in column(boss.get(closing), "empty_places", "id") {
      expect file_in(boss, closing, ids[at], place).status() == 204
    }

    expect boss.post("{closing}/roll-forward", stale).status() == 409
    shown = boss.get("{closing}/roll-forward")
    expect column(shown, "recurs") == scans
    expect column(shown, "lapses") == [] and places_in(shown, "never_received") == []
    expect places_in(shown) == month_places("Bank", 2027, all_year)
  })
}

test "a filed document no longer counts toward the series that its name gave" {
  with_server(() => {
    boss = log_in("boss")
    closing = "{add_bank_client(boss)}/years/2026"
    add_files(boss, closing, month_files("Card", 2026, [10, 11]))
    id = add_file(boss, closing, "Card 2026-12.pdf").text_at("id")
    expect boss.get("{closing}/roll-forward").int_at("recurs.size") == 3

    december = boss.get(closing).text_at("empty_places.11.id")
    expect file_in(boss, closing, id, december).status() == 204
    shown = boss.get("{closing}/roll-forward")
    expect column(shown, "recurs") == ["Card 2026-12.pdf"]
    expect column(shown, "lapses") == month_files("Card", 2026, [10, 11])
    expect not column(shown, "empty_places", "title").has("Card")
  })
}

test "a photo is filed in an owed place, and the frozen year stays as it was" {
  with_server(() => {
    boss = log_in("boss")
    years = "{add_bank_client(boss)}/years"
    (closed, folder) = ("{years}/2026", "{years}/2027")
    add_files(boss, closed, month_files("Bank", 2026, all_year[..11]))
    _ = roll(boss, closed)
    frozen = boss.get(closed)
    expect places_in(frozen) == ["Bank monthly 2026-12"]
    expect boss.get(folder).int_at("empty_places.size") == 13

    id = add_file(boss, folder, "IMG_4412.jpg").text_at("id")
    owed = boss.get("/owed").text_at("items.0.owed.0.id")
    expect file_in(boss, folder, id, owed).status() == 204
    expect column(boss.get(folder), "documents", "period") == ["2026-12"]
    expect places_in(boss.get(folder)) == month_places("Bank", 2027, all_year)
    expect boss.get("/owed").int_at("items.size") == 0
    expect boss.get(closed).body == frozen.body
  })
}

test "a filed policy keeps its end date, carries over, and its renewal gets a place" {
  with_server(() => {
    boss = log_in("boss")
    years = "{add_history(boss, 2025, [["Policy 2024.pdf", "Policy 2025.pdf"], []])}/years"
    closing = "{years}/2026"
    id = add_lasting(boss, closing, "scan0001.pdf", "2027-03-31")
    place = boss.get(closing).text_at("empty_places.0.id")
    expect file_in(boss, closing, id, place).status() == 204
    expect column(boss.get(closing), "documents", "ends") == ["2027-03-31"]

    _ = roll(boss, closing)
    folder = boss.get("{years}/2027")
    expect ["name", "period", "carried_from"].flat_map(field => column(folder, "documents", field))
      == ["scan0001.pdf", "2026-01..2026-12", "2026"]
    expect places_in(folder) == ["Policy yearly 2027-01..2027-12"]
  })
}
