// Runs the built server at its limits: a full folder that needs as many places as one year's
// documents can, and the largest file. Then it kills the server, and checks that both were saved.
// Last, it rolls again, so that all those places are owed, and files a scan in one.
import exec
import json
import settings
import tasks
import web

const max_documents = 5000
const max_file_bytes = 256 << 20

// Three documents make a monthly series of twelve places. The other two are lasting ones.
const series_count = (max_documents - 2) / 3

// Starts the server, and waits until it says that it's ready.
fn start() -> exec.Child {
  program = settings.program("PROGRAM") else panic("PROGRAM isn't set")
  options = exec.Start {
    output: :pipe,
    settings: [
      exec.EnvVar { name: "ADMIN_NAME", value: "boss" },
      exec.EnvVar { name: "ADMIN_PASSWORD", value: "boss password" },
    ],
    overrides: exec.any_environment(),
  }

  :started(server) = exec.start(program, options) else panic("the server didn't start")
  if Exec.stream(server, :output)?.next() is none { panic("the server didn't start") }
  server
}

fn call(api: web.Client, method: Str, path: Url, body: Str = "") -> json.Doc {
  request = web.Request { method, body: :bytes("application/json", body), max_body: 1 << 30 }
  json.parse(api.request(path, request).body)
}

fn upload(api: web.Client, client: Str, name: Str, contents: Str) -> Text {
  call(api, "POST", "/clients/{client}/years/2026/documents?name={name}", contents).at("id").text()
}

fn roll(api: web.Client, client: Str, year: Int) {
  started = Clock.monotonic()
  preview = call(api, "GET", "/clients/{client}/years/{year}/roll-forward").at("id").text()
  Console.print("previewed after {Clock.monotonic() - started}")
  _ = call(
    api,
    "POST",
    "/clients/{client}/years/{year}/roll-forward",
    json.object().put("preview", preview).finish(),
  )
  Console.print("confirmed after {Clock.monotonic() - started}")
}

// The client's 2027 is open, and has none of its papers.
fn chase_papers(api: web.Client, client: Str) {
  roll(api, client, 2027)
  other = call(api, "POST", "/clients", `{"name":"Bolt","first_year":2026}`).at("id").text()
  for name in ["VAT Q3", "VAT Q4"] { _ = upload(api, other, name, "x") }
  for year in [2026, 2027] { roll(api, other, year) }

  list = call(api, "GET", "/owed")
  if list.at("items").items().count() != 2 { panic("a large item cut its page short") }
  first = list.at("items").item(0).at("owed").item(0)
  name = "{first.at("title").text()} March.pdf"
  late = call(api, "POST", "/clients/{client}/years/2028/documents?name={name}", "x")
  if late.at("period").text() != "2027-03" { panic("a late paper missed its owed place") }

  place = first.at("id").text()
  _ = api.request("/clients/{client}/years/2028/places/{place}?onward=true", web.Request {
    method: "DELETE",
  })

  left = call(api, "GET", "/owed").at("items").item(0).at("owed").items().count()
  if left != (series_count - 1) * 12 { panic("just one series should have been written off") }
}

// The client's 2028 is open, and has all those owed places.
fn file_scan(api: web.Client, client: Str) {
  owed = call(api, "GET", "/owed")
  places = owed.at("items").item(0).at("owed")
  id = call(api, "POST", "/clients/{client}/years/2028/documents?name=scan", "x").at("id").text()
  body = json.object().put("place", places.item(0).at("id").text()).finish()
  started = Clock.monotonic()
  _ = api.request("/clients/{client}/years/2028/documents/{id}/place", web.Request {
    method: "PUT",
    body: :bytes("application/json", body),
  })

  Console.print("filed after {Clock.monotonic() - started}")
  left = call(api, "GET", "/owed").at("items").item(0).at("owed").items().count()
  if left != places.items().count() - 1 { panic("a filed scan should fill just one place") }
}

fn main() {
  url = settings.url("URL") else panic("URL isn't set")
  var api = web.Client { site: web.site(url), timeout: 60s }, server = start()
  token =
    call(api, "POST", "/login", `{"name":"boss","password":"boss password"}`).at("token").text()
  api.auth = web.bearer_from_secret(copy token, url)
  client = call(api, "POST", "/clients", `{"name":"Acme","first_year":2026}`).at("id").text()

  lasting = [
    upload(api, client, "Deeds.pdf", "x".repeat(max_file_bytes)),
    upload(api, client, "Lease.pdf", "x"),
  ]
  for id in lasting {
    _ = api.request("/clients/{client}/years/2026/documents/{id}/lasting", web.Request {
      method: "PUT",
      body: :bytes("application/json", `{"ends":"2030-01-01"}`),
    })
  }

  padding = "é a ".repeat(46)  // This makes the names as long, and as slow to read, as they can be.
  _ = tasks.map_index(series_count, max_tasks: 32, series => {
    ["Oct", "Nov", "Dec"].map(
      month => upload(api, client, "{padding}{10_000 + series} {month} 2026.pdf", "x")
    )
  })

  extra =
    api.send("/clients/{client}/years/2026/documents?name=Extra", web.Request { method: "POST" })
  if extra.status() != 409 { panic("a full folder took another document") }

  roll(api, client, 2026)
  _ = exec.stop(server, :kill, 0s)
  server = start()
  if call(api, "GET", "/clients/{client}/years/2026").at("documents").items().count()
      != max_documents {
    panic("the old folder isn't exactly full")
  }

  folder = call(api, "GET", "/clients/{client}/years/2027")
  if folder.at("empty_places").items().count() != series_count * 12 { panic("places are missing") }
  deeds = api.request("/clients/{client}/years/2027/documents/{lasting[0]}", web.Request {
    max_body: max_file_bytes,
  })

  if deeds.body.size != max_file_bytes { panic("the largest file was cut short") }

  chase_papers(api, client)
  file_scan(api, client)
  if exec.stop(server, :term, 10s) is not :exited(0) { panic("the server didn't stop cleanly") }
}
