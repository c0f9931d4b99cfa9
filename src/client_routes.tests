import server/scenarios { anonymous }
import ./firm { add_client, add_person, log_in, with_server }

with scenarios

test "a new client's first year is open, and begins in January unless it says otherwise" {
  with_server(() => {
    body = `{"name":"Acme","first_year":2026}`
    created = log_in("boss").post("/clients", body)
    expect created.status() == 201
    expect created.int_at("open_year") == 2026 and created.int_at("first_month") == 1
    expect anonymous().post("/clients", body).status() == 401
  })
}

test "a client needs a name, a real year and a real month" {
  with_server(() => {
    boss = log_in("boss")
    expect boss.post("/clients", `{"name":" ","first_year":2026}`).status() == 400
    expect boss.post("/clients", `{"name":"Acme","first_year":26}`).status() == 400
    expect boss.post("/clients", `{"name":"Acme","first_year":2026,"first_month":13}`).status()
      == 400
  })
}

test "someone outside the firm sees a client only while they're its contact" {
  with_server(() => {
    boss = log_in("boss")
    (acme, bolt) = (add_client(boss, "Acme"), add_client(boss, "Bolt"))
    cleo = add_person(boss, "cleo", "client")
    expect cleo.login.put("{acme}/contacts/{cleo.id}", "").status() == 403
    expect boss.put("{acme}/contacts/nobody", "").status() == 404
    expect boss.put("{acme}/contacts/{cleo.id}", "").status() == 204

    expect cleo.login.get(acme).text_at("name") == "Acme"
    expect cleo.login.get(bolt).status() == 404
    expect cleo.login.get("/clients").int_at("items.size") == 1
    expect boss.get("/clients").int_at("items.size") == 2

    expect boss.delete("{acme}/contacts/{cleo.id}").status() == 204
    expect cleo.login.get(acme).status() == 404
  })
}

test "a contact's pages list just their clients, whoever else is made a contact" {
  with_server(() => {
    boss = log_in("boss")
    people = ["bo", "cleo", "di"].map(name => add_person(boss, name, "client"))
    clients = ["Acme", "Bolt", "Cork"].map(name => add_client(boss, name))
    cleo = people[1]
    for client in [clients[0], clients[2]] { _ = boss.put("{client}/contacts/{cleo.id}", "") }

    first = cleo.login.get("/clients?limit=1")
    second_path = "/clients?limit=1&from={first.text_at("next")}"
    second = cleo.login.get(second_path)
    expect [first, second].map(page => page.text_at("items.0.name")) == ["Acme", "Cork"]
    expect second.json_at("next") == "null"

    for client in clients {
      for person in [people[0], people[2]] { _ = boss.put("{client}/contacts/{person.id}", "") }
    }

    expect cleo.login.get("/clients?limit=1").body == first.body
    expect cleo.login.get(second_path).body == second.body
  })
}

test "someone who is removed is no longer a contact" {
  with_server(() => {
    boss = log_in("boss")
    (acme, cleo) = (add_client(boss, "Acme"), add_person(boss, "cleo", "client"))
    _ = boss.put("{acme}/contacts/{cleo.id}", "")
    expect boss.get("{acme}/contacts").text_at("people.0") == cleo.id
    expect cleo.login.get("{acme}/contacts").status() == 403
    _ = boss.delete("/people/{cleo.id}")
    expect boss.get("{acme}/contacts").int_at("people.size") == 0
  })
}
