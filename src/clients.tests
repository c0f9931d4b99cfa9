import server/scenarios { anonymous }
import ./firm { log_in, with_server }

with scenarios

test "a new client's first year is open, and begins in January unless it says otherwise" {
  with_server(() => {
    body = `{"name":"Acme","first_year":2026}`
    created = log_in("boss").post("/clients", body)
    expect created.status() == 201
    expect created.int_at("open_year") == 2026 and created.int_at("first_month") == 1
    expect anonymous().post("/clients", body).status() == 401
  })
}

test "a client needs a name, a real year and a real month" {
  with_server(() => {
    boss = log_in("boss")
    expect boss.post("/clients", `{"name":" ","first_year":2026}`).status() == 400
    expect boss.post("/clients", `{"name":"Acme","first_year":26}`).status() == 400
    expect boss.post("/clients", `{"name":"Acme","first_year":2026,"first_month":13}`).status()
      == 400
  })
}
