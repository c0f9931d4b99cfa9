// Tests of the whole server: who may reach what, races, and failures.
import tasks
import server/access_test { Customer }
import server/request_search
import server/scenarios { TestClient }
import server/two_worlds
import ./firm {
  add_bank_client, add_client, add_file, add_lasting, add_late_client, add_person, column,
  confirmation, file_in, log_in, roll, with_server,
}

with scenarios

// Returns a client whose 2026 has one document to carry over, and a series that needs four places.
fn client_to_roll(staff: TestClient, name: Str) -> Text {
  client = add_client(staff, name)
  _ = add_lasting(staff, "{client}/years/2026", "{name} lease.pdf", "2030-01-01")
  for quarter in [3, 4] {
    _ = add_file(staff, "{client}/years/2026", "{name} VAT Q{quarter}.pdf", name)
  }

  client
}

// The next two tests find each route by themselves.
fn set_up_customer(name: Str) -> Customer {
  boss = log_in("boss")
  client = client_to_roll(boss, name)
  (contact, leaver) = (add_person(boss, name, "client"), add_person(boss, "{name}2", "client"))
  for person in [contact, leaver] { _ = boss.put("{client}/contacts/{person.id}", "") }
  _ = roll(boss, "{client}/years/2026")
  id = add_file(contact.login, "{client}/years/2027", "{name} receipt.pdf", name).text_at("id")
  _ = contact.login.get("{client}/years/2027")
  _ = contact.login.get("{client}/years/2027/documents/{id}")
  Customer {
    people: [contact.login],
    leavers: [(leaver.login, boss.new_request("DELETE", "{client}/contacts/{leaver.id}", ""))],
    staff: [boss],
    staff_only: [
      "/people/*",
      "POST /clients",
      "GET /owed",
      "/clients/:client/contacts/*",
      "/clients/:client/years/:year/roll-forward",
      "/clients/:client/years/:year/documents/:id/lasting",
      "/clients/:client/years/:year/documents/:id/place",
      "/clients/:client/years/:year/places/*",
    ],
  }
}

test "each route keeps clients apart" {
  set_time_limit(5m)

  // The test hands a former contact other people's invitations, which work for whoever has them.
  // account_routes.tests shows that someone's own invitation ends when they're removed.
  access_test.run(with_server, set_up_customer, [
    :shared_input("POST /join", "code"),
    :outlives_removal("POST /join"),
  ])
}

// These refuse a contact before they read anything, as the test above shows. Trying them in two
// worlds too is more than one test has room for.
const staff_writes: [Str] = [
  "POST /people",
  "DELETE /people/:id",
  "POST /clients",
  "PUT /clients/:client/contacts/:id",
  "DELETE /clients/:client/contacts/:id",
  "PUT /clients/:client/years/:year/documents/:id/lasting",
  "DELETE /clients/:client/years/:year/documents/:id/lasting",
  "PUT /clients/:client/years/:year/documents/:id/place",
  "DELETE /clients/:client/years/:year/places/:id",
  "POST /clients/:client/years/:year/roll-forward",
]

// Cleo uploads the same paper as Bolt has, in case a reply says that it's already stored. Every id
// and word in the scene is then tried in every input, so keep it small.
test "a contact can't tell that another client exists, or what its folders hold" {
  set_time_limit(5m)
  two_worlds.run(with_server, worlds => {
    boss = log_in("boss")
    (acme, cleo) = (add_client(boss, "Acme"), add_person(boss, "cleo", "client"))
    _ = boss.put("{acme}/contacts/{cleo.id}", "")

    // A server's first upload takes longer, which would put the two worlds' clocks out of step.
    _ = add_file(cleo.login, "{acme}/years/2026", "Lease", contents: "another")

    found = worlds.secretly(owner: boss, outsiders: [cleo.login], () => {
      bolt = add_client(boss, "Bolt")
      _ = add_lasting(boss, "{bolt}/years/2026", "Lease", "2030-01-01")
      _ = roll(boss, "{bolt}/years/2026")
      boss.get(bolt)
    })

    for client in [acme, "/clients/{found.text_at("id")}"] {
      for year in [2026, 2027] { _ = add_file(cleo.login, "{client}/years/{year}", "Lease") }
    }

    worlds.also_get(["/clients?limit=1"])
  }, except: staff_writes)
}

test "no sequence of requests breaks a rule" (seed: request_search.Seed) {
  request_search.run(with_server, seed, set_up_customer)
}

// With `only: []` there are no faults, and just the order of the server's tasks changes.
test "when a roll is confirmed three times at once, it happens once" {
  with_server(() => {
    boss = log_in("boss")
    acme = client_to_roll(boss, "Acme")
    body = confirmation(boss, "{acme}/years/2026")
    statuses = simulate(only: [], () => {
      tasks.map_index(3, _ => boss.post("{acme}/years/2026/roll-forward", body).status())
    })

    expect statuses.sorted() == [200, 200, 201]
    folder = boss.get("{acme}/years/2027")
    expect folder.text_at("status") == "open"
    expect folder.int_at("documents.size") == 1 and folder.int_at("empty_places.size") == 4
  })
}

test "when an upload races a confirmation, exactly one of them is refused" {
  with_server(() => {
    boss = log_in("boss")
    closing = "{client_to_roll(boss, "Acme")}/years/2026"
    body = confirmation(boss, closing)
    delay = each(0s, 5s, 20s)  // The upload takes ten seconds to arrive.
    statuses = simulate(only: [], () => tasks.map_index(2, task => {
      if task == 0 {
        return add_file(boss.with_slow_body(10s), closing, "Late.pdf").status()
      }

      scenarios.wait(delay)
      boss.post("{closing}/roll-forward", body).status()
    }))

    expect statuses == if delay < 10s { [409, 201] } else { [201, 409] }
    expect boss.get(closing).contains("Late.pdf") == (statuses[0] == 201)
  })
}

test "when papers with no year race for an owed place, exactly one is taken to be late" {
  with_server(() => {
    boss = log_in("boss")
    years = "{add_late_client(boss)}/years"
    _ = roll(boss, "{years}/2026")
    periods = simulate(only: [], () => tasks.map_index(3, task => {
      add_file(boss, "{years}/2027", "Bank statement December.pdf", "{task}").text_at("period")
    }))

    expect periods.sorted() == ["2026-12", "2027-12", "2027-12"]
  })
}

test "when a scan is filed in three places at once, it fills just one of them" {
  with_server(() => {
    boss = log_in("boss")
    folder = "{add_bank_client(boss)}/years/2026"
    id = add_file(boss, folder, "scan0001.pdf").text_at("id")
    before = boss.get(folder)
    (places, periods) =
      (column(before, "empty_places", "id"), column(before, "empty_places", "period"))
    statuses = simulate(only: [], () => {
      tasks.map_index(3, task => file_in(boss, folder, id, places[task]).status())
    })

    after = boss.get(folder)
    filed = after.text_at("documents.0.period")
    expect statuses == [204, 204, 204] and periods[..3].has(filed)
    expect column(after, "empty_places", "period") == periods.filter(period => period != filed)
  })
}

test "when a filing races a confirmation, exactly one of them is refused" {
  with_server(() => {
    boss = log_in("boss")
    closing = "{add_bank_client(boss)}/years/2026"
    id = add_file(boss, closing, "scan0001.pdf").text_at("id")
    (place, body) = (boss.get(closing).text_at("empty_places.0.id"), confirmation(boss, closing))
    filer = each(0, 1)
    statuses = simulate(only: [], () => tasks.map_index(2, task => {
      if task == filer { return file_in(boss, closing, id, place).status() }
      boss.post("{closing}/roll-forward", body).status()
    }))

    outcome = (statuses[filer], statuses[1 - filer], boss.get(closing).int_at("empty_places.size"))
    expect outcome is (204, 409, 11) | (409, 201, 12)
  })
}

test "whatever fails, a roll happens whole or not at all, and a retry duplicates nothing" {
  with_server(() => {
    boss = log_in("boss")
    acme = client_to_roll(boss, "Acme")
    (closing, next) = ("{acme}/years/2026", "{acme}/years/2027")
    body = confirmation(boss, closing)
    reply = simulate(() => boss.post("{closing}/roll-forward", body))

    is_frozen = boss.get(closing).text_at("status") == "frozen"
    if reply.end is :status(201) { expect is_frozen }
    expect sizes(boss, next) == if is_frozen { (1, 4) } else { (0, 0) }

    expect boss.post("{closing}/roll-forward", body).status() == if is_frozen { 200 } else { 201 }
    expect sizes(boss, next) == (1, 4)
  })
}

fn sizes(person: TestClient, folder: Str) -> (Int, Int) {
  listing = person.get(folder)
  (listing.int_at("documents.size"), listing.int_at("empty_places.size"))
}

test "whatever fails, an acknowledged upload is kept, and a retry doesn't save it twice" {
  with_server(() => {
    boss = log_in("boss")
    folder = "{add_client(boss, "Acme")}/years/2026"
    reply = simulate(() => add_file(boss, folder, "Lease.pdf"))
    if reply.end is :status(201) { expect sizes(boss, folder) == (1, 0) }

    id = add_file(boss, folder, "Lease.pdf").text_at("id")
    expect sizes(boss, folder) == (1, 0)
    expect boss.get("{folder}/documents/{id}").body == "a scan"
  })
}
