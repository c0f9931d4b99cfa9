import server/scenarios { anonymous }
import ./firm { add_person, with_server }

with scenarios

test "only the managing partner invites and removes people" {
  with_server(() => {
    boss = firm.log_in("boss")
    (pat, cleo) = (add_person(boss, "pat", "partner"), add_person(boss, "cleo", "client"))
    expect pat.login.post("/people", `{"name":"eve","role":"client"}`).status() == 403
    expect pat.login.delete("/people/{cleo.id}").status() == 403
    expect cleo.login.get("/people").status() == 403
    expect pat.login.get("/people").text_at("items.1.role") == "partner"

    expect boss.delete("/people/{pat.id}").status() == 204
    expect pat.login.get("/people").status() == 401
  })
}

test "an invitation works once" {
  with_server(() => {
    code = firm.log_in("boss").post("/people", `{"name":"al","role":"accountant"}`).text_at("code")
    for (password, status) in [("first password", 204), ("second password", 403)] {
      body = json.object().put("code", code).put("password", password).finish()
      expect anonymous().post("/join", body).status() == status
    }
  })
}

test "a new password replaces the old one" {
  with_server(() => {
    change = `{"old_password":"boss password","new_password":"a better one"}`
    expect firm.log_in("boss").put("/password", change).status() == 200
    expect anonymous().post("/login", `{"name":"boss","password":"boss password"}`).status() == 401
    expect anonymous().post("/login", `{"name":"boss","password":"a better one"}`).status() == 200
  })
}

test "removing someone withdraws their invitation" {
  with_server(() => {
    boss = firm.log_in("boss")
    invited = boss.post("/people", `{"name":"al","role":"accountant"}`)
    expect boss.delete("/people/{invited.text_at("id")}").status() == 204
    body = json.object().put("code", invited.text_at("code")).put("password", "al password")
    expect anonymous().post("/join", body.finish()).status() == 403
  })
}

test "nobody is invited into the account of a namesake who hasn't joined" {
  with_server(() => {
    boss = firm.log_in("boss")
    (acme, john) = (firm.add_client(boss, "Acme"), `{"name":"john","role":"client"}`)
    _ = boss.put("{acme}/contacts/{boss.post("/people", john).text_at("id")}", "")
    expect boss.post("/people", john).status() == 409
  })
}

test "an invitation never takes over an account, however it's named and whatever its state" {
  progress = each("invited", "expired", "joined")
  with_server(() => {
    boss = firm.log_in("boss")
    for spellings in [
      ["zoë lee", "ZOË LEE", "zoe\u{308} lee"],
      ["zoe@example.com", "Zoe@Example.com", " zoe@example.com "],
    ] {
      first = boss.post("/people", json.encode(Invitation { name: spellings[0], role: :client }))
      body = json.object().put("code", first.text_at("code")).put("password", "her password")
      if progress == "joined" {
        expect anonymous().post("/join", body.finish()).status() == 204
      }

      if progress == "expired" { scenarios.wait(24h * 8) }

      people = boss.get("/people").body
      for name in spellings {
        for role in Role.all {
          expect boss.post("/people", json.encode(Invitation { name, role })).status() == 409
        }
      }

      expect boss.get("/people").body == people

      _ = boss.delete("/people/{first.text_at("id")}")
      again = boss.post("/people", json.encode(Invitation { name: spellings[0], role: :client }))
      expect again.text_at("id") != first.text_at("id")
    }
  })
}
