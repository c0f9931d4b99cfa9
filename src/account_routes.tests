import tasks
import server/scenarios { TestClient, anonymous }
import ./firm { add_person, with_server }

with scenarios

test "only the managing partner invites and removes people" {
  with_server(() => {
    boss = firm.log_in("boss")
    (pat, cleo) = (add_person(boss, "pat", "partner"), add_person(boss, "cleo", "client"))
    expect pat.login.post("/people", `{"name":"eve","role":"client"}`).status() == 403
    expect pat.login.delete("/people/{cleo.id}").status() == 403
    expect cleo.login.get("/people").status() == 403
    expect pat.login.get("/people").text_at("items.1.role") == "partner"

    expect boss.delete("/people/{pat.id}").status() == 204
    expect pat.login.get("/people").status() == 401
  })
}

test "an invitation works once" {
  with_server(() => {
    code = firm.log_in("boss").post("/people", `{"name":"al","role":"accountant"}`).text_at("code")
    for (password, status) in [("first password", 204), ("second password", 403)] {
      body = json.object().put("code", code).put("password", password).finish()
      expect anonymous().post("/join", body).status() == status
    }
  })
}

test "a new password replaces the old one" {
  with_server(() => {
    change = `{"old_password":"boss password","new_password":"a better one"}`
    expect firm.log_in("boss").put("/password", change).status() == 200
    expect anonymous().post("/login", `{"name":"boss","password":"boss password"}`).status() == 401
    expect anonymous().post("/login", `{"name":"boss","password":"a better one"}`).status() == 200
  })
}

test "logging out ends just the token that was sent" {
  with_server(() => {
    first = add_person(firm.log_in("boss"), "al", "accountant").login
    second = firm.log_in("al")
    expect first.post("/logout", "").status() == 204
    expect first.get("/clients").status() == 401 and second.get("/clients").status() == 200
  })
}

test "removing someone withdraws their invitation" {
  with_server(() => {
    boss = firm.log_in("boss")
    invited = boss.post("/people", `{"name":"al","role":"accountant"}`)
    expect boss.delete("/people/{invited.text_at("id")}").status() == 204
    body = json.object().put("code", invited.text_at("code")).put("password", "al password")
    expect anonymous().post("/join", body.finish()).status() == 403
  })
}

test "nobody is invited into the account of a namesake who hasn't joined" {
  with_server(() => {
    boss = firm.log_in("boss")
    (acme, john) = (firm.add_client(boss, "Acme"), `{"name":"john","role":"client"}`)
    _ = boss.put("{acme}/contacts/{boss.post("/people", john).text_at("id")}", "")
    expect boss.post("/people", john).status() == 409
  })
}

test "an invitation never takes over an account, however it's named and whatever its state" {
  progress = each("invited", "expired", "joined")
  with_server(() => {
    boss = firm.log_in("boss")
    for spellings in [
      ["zoë lee", "ZOË LEE", "zoe\u{308} lee"],
      ["zoe@example.com", "Zoe@Example.com", " zoe@example.com "],
    ] {
      first = boss.post("/people", json.encode(Invitation { name: spellings[0], role: :client }))
      body = json.object().put("code", first.text_at("code")).put("password", "her password")
      if progress == "joined" {
        expect anonymous().post("/join", body.finish()).status() == 204
      }

      if progress == "expired" { scenarios.wait(24h * 8) }

      people = boss.get("/people").body
      for name in spellings {
        for role in Role.all {
          expect boss.post("/people", json.encode(Invitation { name, role })).status() == 409
        }
      }

      expect boss.get("/people").body == people

      _ = boss.delete("/people/{first.text_at("id")}")
      again = boss.post("/people", json.encode(Invitation { name: spellings[0], role: :client }))
      expect again.text_at("id") != first.text_at("id")
    }
  })
}

// ## Removing a managing partner

fn person_path(staff: TestClient, name: Str) -> Text {
  people = json.decode<List<PersonView>>(staff.get("/people").json_at("items"))
  person = people.first_where(listed => listed.name == name) else panic("nobody has that name")
  "/people/{person.id}"
}

fn removes(staff: TestClient, name: Str) -> Int { staff.delete(person_path(staff, name)).status() }

fn logs_in(name: Str) -> Int {
  anonymous().post("/login", "name={name}&password={name}+password", :form).status()
}

fn restart_with_admin(name: Str) {
  scenarios.start(["ADMIN_NAME={name}", "ADMIN_PASSWORD={name} password"])
}

test "the managing partner whom ADMIN_NAME names removes the others, joined or only invited" {
  with_server(() => {
    boss = firm.log_in("boss")
    two = add_person(boss, "two", "managing_partner").login
    three = boss.post("/people", `{"name":"three","role":"managing_partner"}`)
    for name in ["boss", "two", "three"] { expect removes(two, name) == 403 }
    expect removes(boss, "boss") == 403
    for name in ["two", "three"] { expect removes(boss, name) == 204 }
    expect boss.delete("/people/{three.text_at("id")}").status() == 404

    expect two.get("/clients").status() == 401 and logs_in("two") == 401
    body = json.object().put("code", three.text_at("code")).put("password", "three password")
    expect anonymous().post("/join", body.finish()).status() == 403
  })
}

test "another ADMIN_NAME can remove the first, who isn't brought back by a restart" {
  with_server(() => {
    restart_with_admin("four")
    expect removes(firm.log_in("boss"), "four") == 403
    expect removes(firm.log_in("four"), "boss") == 204
    for name in ["four", "boss"] {
      restart_with_admin(name)
      expect logs_in("boss") == 401
    }
  })
}

test "ADMIN_NAME may name a managing partner who was invited, in any case" {
  (name, setting) = each(("two", "TWO"), ("two@example.com", " Two@Example.com "))
  with_server(() => {
    two = add_person(firm.log_in("boss"), name, "managing_partner").login
    restart_with_admin(setting)
    expect removes(two, "boss") == 204
  })
}

test "if ADMIN_NAME names no managing partner, only lower roles can be removed" {
  setting = each("", "pat")
  with_server(() => {
    boss = firm.log_in("boss")
    (two, pat) = (add_person(boss, "two", "managing_partner"), add_person(boss, "pat", "partner"))
    restart_with_admin(setting)
    for caller in [boss, two.login, pat.login] {
      for name in ["boss", "two"] { expect removes(caller, name) == 403 }
    }

    // It's no use taking over the name.
    expect removes(two.login, "pat") == 204
    expect removes(add_person(two.login, "pat", "managing_partner").login, "boss") == 403
  })
}

test "when managing partners all remove each other at once, the named one remains" {
  with_server(() => {
    boss = firm.log_in("boss")
    callers = [boss, add_person(boss, "two", "managing_partner").login]
    paths = ["boss", "two"].map(name => person_path(boss, name))
    _ = simulate(only: [], () => {
      tasks.map_index(4, task => callers[task / 2].delete(paths[task % 2]).status())
    })

    people = boss.get("/people")
    expect people.int_at("items.size") == 1 and people.text_at("items.0.name") == "boss"
  })
}
