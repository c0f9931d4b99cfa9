import server/scenarios
import ./firm { add_client, add_file, add_lasting, add_person, log_in, with_server }

with scenarios

test "a file is listed, downloaded and removed" {
  with_server(() => {
    boss = log_in("boss")
    folder = "{add_client(boss, "Acme", first_month: 4)}/years/2026"
    id = add_file(boss, folder, "Rent May 2026.pdf", contents: "paid").text_at("id")

    listing = boss.get(folder)
    expect listing.text_at("status") == "open" and listing.text_at("last_day") == "2027-03-31"
    expect listing.text_at("documents.0.period") == "2026-05"
    expect boss.get("{folder}/documents/{id}").body == "paid"

    expect boss.delete("{folder}/documents/{id}").status() == 204
    expect boss.get("{folder}/documents/{id}").status() == 404
  })
}

test "the same upload is kept once, and a name that's used again replaces nothing" {
  with_server(() => {
    boss = log_in("boss")
    folder = "{add_client(boss, "Acme")}/years/2026"
    expect add_file(boss, folder, "Scan.pdf", contents: "one").status() == 201
    expect add_file(boss, folder, "Scan.pdf", contents: "one").status() == 200
    expect add_file(boss, folder, "Scan.pdf", contents: "two").status() == 201
    expect boss.post("{folder}/documents?name=Scan.pdf&period=2026-02", "two").status() == 201
    expect boss.get(folder).int_at("documents.size") == 3
  })
}

test "a period that's given counts for more than the name" {
  with_server(() => {
    boss = log_in("boss")
    uploads = "{add_client(boss, "Acme")}/years/2026/documents"
    expect boss.post("{uploads}?name=May.pdf&period=2026-02..2026-04", "x").text_at("period")
      == "2026-02..2026-04"
    for query in ["name=a&period=soon", "name=", "name=..%2Fa", "name=a%0Ab", "period=2026-01"] {
      expect boss.post("{uploads}?{query}", "x").status() == 400
    }
  })
}

test "the year after the open one takes uploads, but no other does" {
  with_server(() => {
    boss = log_in("boss")
    acme = add_client(boss, "Acme")
    expect add_file(boss, "{acme}/years/2027", "Early.pdf").status() == 201
    expect boss.get("{acme}/years/2027").text_at("status") == "upcoming"
    for year in [2025, 2028] {
      expect add_file(boss, "{acme}/years/{year}", "Lost.pdf").status() == 404
      expect boss.get("{acme}/years/{year}").status() == 404
    }
  })
}

test "only staff mark a document as lasting, or remove one that is" {
  with_server(() => {
    boss = log_in("boss")
    acme = add_client(boss, "Acme")
    (al, cleo) = (add_person(boss, "al", "accountant"), add_person(boss, "cleo", "client"))
    _ = boss.put("{acme}/contacts/{cleo.id}", "")
    folder = "{acme}/years/2026"
    lease = "{folder}/documents/{add_lasting(al.login, folder, "Lease.pdf", "2028-06-30")}"

    expect al.login.put("{lease}/lasting", `{"ends":"2027-02-29"}`).status() == 400
    expect cleo.login.put("{lease}/lasting", `{"ends":"2030-01-01"}`).status() == 403
    expect cleo.login.delete("{lease}/lasting").status() == 403
    expect cleo.login.delete(lease).status() == 403
    expect add_file(cleo.login, folder, "Lease.pdf").text_at("ends") == "2028-06-30"

    expect al.login.delete("{lease}/lasting").status() == 204
    expect cleo.login.delete(lease).status() == 204
  })
}
