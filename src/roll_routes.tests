import server/scenarios { TestClient }
import ./firm {
  add_client, add_file, add_history, add_lasting, add_person, column, confirmation, log_in,
  places_in, roll, with_server,
}

with scenarios

// Returns the paths of 2026's folder and 2027's.
fn add_acme(staff: TestClient) -> (Text, Text) {
  acme = add_client(staff, "Acme")
  closing = "{acme}/years/2026"
  _ = add_lasting(staff, closing, "Lease.pdf", "2027-01-01")
  _ = add_lasting(staff, closing, "Van hire.pdf", "2026-12-31")
  for name in ["VAT Q3 2026.pdf", "VAT Q4 2026.pdf", "Parking fine.pdf"] {
    _ = add_file(staff, closing, name)
  }

  (closing, "{acme}/years/2027")
}

test "a preview gives each document's fate, and changes nothing" {
  with_server(() => {
    boss = log_in("boss")
    (closing, next) = add_acme(boss)
    shown = boss.get("{closing}/roll-forward")
    expect column(shown, "carries_over") == ["Lease.pdf"]
    expect column(shown, "recurs") == ["VAT Q3 2026.pdf", "VAT Q4 2026.pdf"]
    expect column(shown, "lapses") == ["Parking fine.pdf", "Van hire.pdf"]
    expect column(shown, "empty_places", "period")
      == ["2027-01..2027-03", "2027-04..2027-06", "2027-07..2027-09", "2027-10..2027-12"]

    expect boss.get(closing).text_at("status") == "open"
    expect column(boss.get(next), "documents") == []
    expect boss.get("{next}/roll-forward").text_at("error") == "not_open"
  })
}

test "only a partner confirms, and only the preview that's current" {
  with_server(() => {
    boss = log_in("boss")
    (al, pat) =
      (add_person(boss, "al", "accountant").login, add_person(boss, "pat", "partner").login)
    (closing, next) = add_acme(al)
    expect roll(al, closing).status() == 403

    stale = confirmation(pat, closing)
    _ = add_file(al, closing, "Loan.pdf")
    expect pat.post("{closing}/roll-forward", stale).text_at("error") == "stale_preview"
    expect pat.post("{next}/roll-forward", stale).text_at("error") == "not_open"
    expect pat.get(closing).text_at("status") == "open"

    expect roll(pat, closing).status() == 201
    expect pat.get(closing).text_at("status") == "frozen"
    expect pat.get(next).text_at("status") == "open"
    expect column(pat.get(next), "documents") == ["Lease.pdf"]
  })
}

test "a second confirmation adds nothing, and doesn't bring back what was removed" {
  with_server(() => {
    boss = log_in("boss")
    (closing, next) = add_acme(boss)
    body = confirmation(boss, closing)
    expect boss.post("{closing}/roll-forward", body).status() == 201
    rolled = boss.get(next)
    expect boss.post("{closing}/roll-forward", body).status() == 200
    expect boss.get(next).body == rolled.body

    _ = boss.delete("{next}/documents/{rolled.text_at("documents.0.id")}")
    _ = boss.delete("{next}/places/{rolled.text_at("empty_places.0.id")}")
    expect boss.post("{closing}/roll-forward", body).status() == 200
    expect column(boss.get(next), "documents") == []
    expect boss.get(next).int_at("empty_places.size") == 3
  })
}

test "confirming a frozen year again gets 200, whatever id is sent" {
  with_server(() => {
    boss = log_in("boss")
    years = "{add_history(boss, 2026, [["VAT Q3.pdf", "VAT Q4.pdf"], []])}/years"
    rolled = boss.get("{years}/2027").body
    again = boss.post("{years}/2026/roll-forward", `{"preview":"made-up"}`)
    expect again.status() == 200
    expect again.int_at("frozen_year") == 2026 and again.int_at("new_year") == 2027
    expect boss.get("{years}/2027").body == rolled
  })
}

test "the last year can't be previewed or confirmed, and stays open" {
  with_server(() => {
    boss = log_in("boss")
    last = "{add_client(boss, "Acme", first_year: 9998)}/years/9998"
    path = "{last}/roll-forward"
    for reply in [boss.get(path), boss.post(path, `{"preview":"made-up"}`)] {
      expect reply.status() == 409 and reply.text_at("error") == "last_year"
    }

    expect boss.get(last).text_at("status") == "open"
  })
}

test "a lease that was also uploaded early is in the new year once" {
  with_server(() => {
    boss = log_in("boss")
    (closing, next) = add_acme(boss)
    _ = add_lasting(boss, closing, "Loan.pdf", "2028-01-01")
    _ = add_file(boss, next, "Lease.pdf")
    _ = add_lasting(boss, next, "Loan.pdf", "2030-01-01")
    _ = roll(boss, closing)
    expect column(boss.get(next), "documents", "ends") == ["2027-01-01", "2030-01-01"]
    expect places_in(boss.get("{next}/roll-forward"))
      == column(boss.get(next), "empty_places", "period")
        .map(period => "VAT quarterly {period} from 2027")
  })
}

test "a frozen year refuses changes, and is untouched by those in the new year" {
  with_server(() => {
    boss = log_in("boss")
    (closing, next) = add_acme(boss)
    _ = roll(boss, closing)
    frozen = boss.get(closing).body
    lease = "documents/{boss.get(next).text_at("documents.0.id")}"

    for (folder, statuses) in [(closing, [409, 409, 409, 409]), (next, [201, 204, 204, 204])] {
      expect statuses == [
        add_file(boss, folder, "VAT Q2 2026.pdf").status(),
        boss.put("{folder}/{lease}/lasting", `{"ends":"2040-01-01"}`).status(),
        boss.delete("{folder}/{lease}/lasting").status(),
        boss.delete("{folder}/{lease}").status(),
      ]
    }

    scenarios.wait(48h)  // By now, any file that no row holds has been deleted.
    expect boss.get(closing).body == frozen
    expect boss.get("{closing}/{lease}").body == "a scan"
  })
}

test "a lease is carried from year to year until it ends" {
  with_server(() => {
    boss = log_in("boss")
    acme = add_client(boss, "Acme", first_year: 2024, first_month: 7)
    id = add_lasting(boss, "{acme}/years/2024", "Lease.pdf", "2027-06-30")
    for year in 2024..=2026 {
      expect boss.get("{acme}/years/{year}/documents/{id}").body == "a scan"
      expect column(boss.get("{acme}/years/{year}/roll-forward"), "recurs") == []
      expect roll(boss, "{acme}/years/{year}").status() == 201
    }

    expect column(boss.get("{acme}/years/2027"), "documents") == []
  })
}

test "the new folder has the places that were previewed, and uploads fill them" {
  with_server(() => {
    boss = log_in("boss")
    (closing, next) = add_acme(boss)
    early = add_file(boss, next, "vat_2027_q1.pdf").text_at("id")
    shown = boss.get("{closing}/roll-forward")
    _ = roll(boss, closing)
    expect boss.get(next).json_at("empty_places") == shown.json_at("empty_places")

    _ = add_file(boss, next, "VAT Jul-Sep 2027.pdf")
    expect column(boss.get(next), "empty_places", "period")
      == ["2027-04..2027-06", "2027-10..2027-12"]
    _ = boss.delete("{next}/documents/{early}")
    expect boss.get(next).text_at("empty_places.0.period") == "2027-01..2027-03"
  })
}

test "places that were never filled are shown to the partner, and then both frozen and owed" {
  with_server(() => {
    boss = log_in("boss")
    (closing, next) = add_acme(boss)
    _ = roll(boss, closing)
    shown = boss.get("{next}/roll-forward")
    expect shown.int_at("never_received.size") == 4
    expect column(shown, "empty_places", "period") == column(shown, "never_received", "period")
    expect column(shown, "empty_places", "owed_from") == ["2027", "2027", "2027", "2027"]

    _ = roll(boss, next)
    late = add_file(boss, next.replace("/years/2027", "/years/2028"), "VAT Q4 2027.pdf")
    expect late.status() == 201
    expect boss.delete("{next}/places/{shown.text_at("never_received.0.id")}").status() == 409
    expect boss.get(next).json_at("empty_places") == shown.json_at("never_received")
  })
}

test "a yearly policy that's still in force carries over, and its renewal gets a place" {
  with_server(() => {
    boss = log_in("boss")
    acme = add_client(boss, "Acme", first_year: 2025)
    for year in [2025, 2026] {
      _ = add_lasting(boss, "{acme}/years/{year}", "Policy July {year}.pdf", "{year + 1}-06-30")
      _ = roll(boss, "{acme}/years/{year}")
    }

    folder = boss.get("{acme}/years/2027")
    expect column(folder, "documents") == ["Policy July 2026.pdf"]
    expect column(folder, "empty_places", "period") == ["2027-07"]
  })
}

test "yearly papers that each come a month late fill all their places" {
  with_server(() => {
    boss = log_in("boss")
    audits = ["April", "June", "August", "October"].map(month => "Audit {month}")
    next = "{add_history(boss, 2025, [audits, audits, []])}/years/2027"
    expect boss.get(next).int_at("empty_places.size") == 4
    for month in ["May", "July", "September", "November"] {
      _ = add_file(boss, next, "Audit {month}")
    }

    expect places_in(boss.get(next)) == []
  })
}

test "the same file in two years makes a series, if it isn't a lasting one" {
  with_server(() => {
    boss = log_in("boss")
    years = "{add_client(boss, "Acme", first_year: 2025)}/years"
    for year in [2025, 2026] {
      _ = add_file(boss, "{years}/{year}", "Audit June", contents: "the same")
      _ = roll(boss, "{years}/{year}")
    }

    expect places_in(boss.get("{years}/2027")) == ["Audit yearly 2027-06"]
  })
}

test "the closing year and the two before it are studied, and no other" {
  (first_year, expected) = each((2024, 1), (2023, 0))
  with_server(() => {
    boss = log_in("boss")
    var history = List.filled(2026 - first_year + 1, List<Text>())
    history[0].push("Tax return 2024.pdf")
    history[2026 - first_year].push("Tax return 2025.pdf")
    acme = add_history(boss, first_year, history)
    expect boss.get("{acme}/years/2026/roll-forward").int_at("empty_places.size") == expected
  })
}

// ## Uploads that reach the new year before the roll

test "last year's policy, uploaded early, leaves its renewal's place empty in the preview too" {
  with_server(() => {
    boss = log_in("boss")
    acme = add_history(boss, 2025, [["Insurance.pdf"], []])
    (closing, next) = ("{acme}/years/2026", "{acme}/years/2027")
    _ = add_lasting(boss, closing, "Insurance.pdf", "2027-03-31")
    _ = add_file(boss, next, "Insurance.pdf")

    shown = boss.get("{closing}/roll-forward")
    expect places_in(shown) == ["Insurance yearly 2027-01..2027-12"]
    expect roll(boss, closing).status() == 201
    expect boss.get(next).json_at("empty_places") == shown.json_at("empty_places")
  })
}

test "a lease that has an end date in the new year keeps it, and isn't previewed as carried" {
  ends = each("2026-06-30", "2035-01-01")
  with_server(() => {
    boss = log_in("boss")
    acme = add_client(boss, "Acme")
    (closing, next) = ("{acme}/years/2026", "{acme}/years/2027")
    _ = add_lasting(boss, closing, "Lease.pdf", "2030-01-01")
    _ = add_lasting(boss, next, "Lease.pdf", ends)

    shown = boss.get("{closing}/roll-forward")
    expect ["carries_over", "recurs", "lapses"].all(fate => column(shown, fate).is_empty())
    expect column(shown, "already_there", "ends") == [ends]
    expect roll(boss, closing).status() == 201
    expect boss.get(next).json_at("documents") == shown.json_at("already_there")
  })
}

// A place's id depends on its title, so this tries several.
test "an early upload that could fill either of two places fills the one that was previewed" {
  title = each("Audit", "Licence", "Policy", "Survey")
  with_server(() => {
    boss = log_in("boss")
    papers = ["June", "August"].map(month => "{title} {month}")
    acme = add_history(boss, 2025, [papers, papers])
    (closing, next) = ("{acme}/years/2026", "{acme}/years/2027")
    _ = add_file(boss, next, "{title} July")

    shown = boss.get("{closing}/roll-forward")
    expect places_in(shown) == ["{title} yearly 2027-08"]
    expect roll(boss, closing).status() == 201
    expect boss.get(next).json_at("empty_places") == shown.json_at("empty_places")
  })
}

test "a preview is out of date once the new year's documents change" {
  change = each("upload", "remove", "mark")
  with_server(() => {
    boss = log_in("boss")
    (closing, next) = add_acme(boss)
    receipt = "{next}/documents/{add_file(boss, next, "Receipt.pdf").text_at("id")}"
    stale = confirmation(boss, closing)
    _ = match change {
      "upload" => add_file(boss, next, "Loan.pdf")
      "remove" => boss.delete(receipt)
      else => boss.put("{receipt}/lasting", `{"ends":"2030-01-01"}`)
    }

    before = boss.get(next).body
    expect boss.post("{closing}/roll-forward", stale).text_at("error") == "stale_preview"
    expect boss.get(next).body == before
  })
}

// ## Last year's lasting documents, sent again

const renewal: List<Text> = ["Policy yearly 2027-01..2027-12"]

// Returns the paths of 2026's folder, whose policy is the second of a series, and 2027's.
fn add_insured(staff: TestClient, ends: Str) -> (Text, Text) {
  acme = add_history(staff, 2025, [["Policy.pdf"], []])
  _ = add_lasting(staff, "{acme}/years/2026", "Policy.pdf", ends)
  ("{acme}/years/2026", "{acme}/years/2027")
}

test "last year's policy, sent again after the roll, doesn't pass for its renewal" {
  with_server(() => {
    boss = log_in("boss")
    (closing, next) = add_insured(boss, ends: "2026-12-31")
    _ = roll(boss, closing)
    expect add_file(boss, next, "Policy.pdf").status() == 201
    expect column(boss.get(next), "documents") == ["Policy.pdf"]
    expect places_in(boss.get(next)) == renewal
    scenarios.start([])
    expect places_in(boss.get(next)) == renewal

    _ = add_file(boss, next, "Policy.pdf", contents: "the renewal")
    expect places_in(boss.get(next)) == []
  })
}

test "last year's policy, already there with an end date, doesn't pass for its renewal" {
  with_server(() => {
    boss = log_in("boss")
    (closing, next) = add_insured(boss, ends: "2027-03-31")
    _ = add_lasting(boss, next, "Policy.pdf", "2027-03-31")
    shown = boss.get("{closing}/roll-forward")
    expect column(shown, "already_there") == ["Policy.pdf"]
    expect places_in(shown) == renewal
    expect roll(boss, closing).status() == 201
    expect places_in(boss.get(next)) == renewal
  })
}

test "an early copy fills a place if last year's is no longer lasting by the roll" {
  with_server(() => {
    boss = log_in("boss")
    (closing, next) = add_insured(boss, ends: "2026-12-31")
    id = add_file(boss, next, "Policy.pdf").text_at("id")
    expect boss.delete("{closing}/documents/{id}/lasting").status() == 204
    expect roll(boss, closing).status() == 201
    expect places_in(boss.get(next)) == []
  })
}
