import server/scenarios { anonymous }
import ./firm {
  add_client, add_files, add_late_client, add_person, column, late_papers, log_in, month_files,
  places_in, roll, with_server,
}

with scenarios

test "a new client's first year is open, and begins in January unless it says otherwise" {
  with_server(() => {
    body = `{"name":"Acme","first_year":2026}`
    created = log_in("boss").post("/clients", body)
    expect created.status() == 201
    expect created.int_at("open_year") == 2026 and created.int_at("first_month") == 1
    expect anonymous().post("/clients", body).status() == 401
  })
}

test "a client needs a name, a real year and a real month" {
  with_server(() => {
    boss = log_in("boss")
    expect boss.post("/clients", `{"name":" ","first_year":2026}`).status() == 400
    expect boss.post("/clients", `{"name":"Acme","first_year":26}`).status() == 400
    expect boss.post("/clients", `{"name":"Acme","first_year":2026,"first_month":13}`).status()
      == 400
  })
}

test "someone outside the firm sees a client only while they're its contact" {
  with_server(() => {
    boss = log_in("boss")
    (acme, bolt) = (add_client(boss, "Acme"), add_client(boss, "Bolt"))
    cleo = add_person(boss, "cleo", "client")
    expect cleo.login.put("{acme}/contacts/{cleo.id}", "").status() == 403
    expect boss.put("{acme}/contacts/nobody", "").status() == 404
    expect boss.put("{acme}/contacts/{cleo.id}", "").status() == 204

    expect cleo.login.get(acme).text_at("name") == "Acme"
    expect cleo.login.get(bolt).status() == 404
    expect cleo.login.get("/clients").int_at("items.size") == 1
    expect boss.get("/clients").int_at("items.size") == 2

    expect boss.delete("{acme}/contacts/{cleo.id}").status() == 204
    expect cleo.login.get(acme).status() == 404
  })
}

test "a contact's pages list just their clients, whoever else is made a contact" {
  with_server(() => {
    boss = log_in("boss")
    people = ["bo", "cleo", "di"].map(name => add_person(boss, name, "client"))
    clients = ["Acme", "Bolt", "Cork"].map(name => add_client(boss, name))
    cleo = people[1]
    for client in [clients[0], clients[2]] { _ = boss.put("{client}/contacts/{cleo.id}", "") }

    first = cleo.login.get("/clients?limit=1")
    second_path = "/clients?limit=1&from={first.text_at("next")}"
    second = cleo.login.get(second_path)
    expect [first, second].map(page => page.text_at("items.0.name")) == ["Acme", "Cork"]
    expect second.json_at("next") == "null"

    for client in clients {
      for person in [people[0], people[2]] { _ = boss.put("{client}/contacts/{person.id}", "") }
    }

    expect cleo.login.get("/clients?limit=1").body == first.body
    expect cleo.login.get(second_path).body == second.body
  })
}

test "someone who is removed is no longer a contact" {
  with_server(() => {
    boss = log_in("boss")
    (acme, cleo) = (add_client(boss, "Acme"), add_person(boss, "cleo", "client"))
    _ = boss.put("{acme}/contacts/{cleo.id}", "")
    expect boss.get("{acme}/contacts").text_at("people.0") == cleo.id
    expect cleo.login.get("{acme}/contacts").status() == 403
    _ = boss.delete("/people/{cleo.id}")
    expect boss.get("{acme}/contacts").int_at("people.size") == 0
  })
}

// ## The list of who owes what

test "staff can list the clients who owe papers, and no others" {
  with_server(() => {
    boss = log_in("boss")
    clients = ["Eddy", "Dale", "Cork", "Bolt", "Acme"].map(name => {
      if name == "Bolt" { add_client(boss, name) } else { add_late_client(boss, name) }
    })

    for at in [0, 2, 4] { _ = roll(boss, "{clients[at]}/years/2026") }
    al = add_person(boss, "al", "accountant").login
    first = al.get("/owed?limit=2")
    expect column(first, "items") == ["Eddy", "Cork"]
    for at, client in [clients[0], clients[2]] {
      expect "/clients/{first.text_at("items.{at}.id")}" == client
      expect first.int_at("items.{at}.open_year") == 2027
      expect places_in(first, "items.{at}.owed") == late_papers
      expect first.json_at("items.{at}.owed.0")
        == al.get("{client}/years/2027").json_at("empty_places.0")
    }

    second = al.get("/owed?limit=2&from={first.text_at("next")}")
    expect column(second, "items") == ["Acme"] and second.json_at("next") == "null"

    add_files(al, "{clients[0]}/years/2027", ["Bank statement Dec", "Stocktake", "VAT Sep-Nov"])
    rest = al.get("/owed?limit=2")
    expect column(rest, "items") == ["Cork", "Acme"] and rest.json_at("next") == "null"
    expect al.get("/owed").body == rest.body

    cleo = add_person(boss, "cleo", "client")
    _ = boss.put("{clients[2]}/contacts/{cleo.id}", "")
    expect cleo.login.get("/owed").status() == 403 and anonymous().get("/owed").status() == 401
  })
}
