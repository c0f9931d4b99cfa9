// Helpers for the tests that run the real server on a simulated network, disk and clock.
import json { Json }
import server/scenarios { Reply, TestClient, anonymous, as_user }
import ./calendar { Period }
import ./main

pub fn with_server(scene: fn()) {
  scenarios.run(main.main, settings: ["ADMIN_NAME=boss", "ADMIN_PASSWORD=boss password"], scene)
}

pub fn log_in(name: Str) -> TestClient {
  as_user(name)
    .with_login(anonymous().post("/login", "name={name}&password={name}+password", :form))
}

// Returns the new client's path.
pub fn add_client(
  staff: TestClient,
  name: Str,
  first_year: Int = 2026,
  first_month: Int = 1,
) -> Text {
  body =
    json.object().put("name", name).put("first_year", first_year).put("first_month", first_month)
  "/clients/{staff.post("/clients", body.finish()).text_at("id")}"
}

pub data Person { id: Text, login: TestClient }

pub fn add_person(boss: TestClient, name: Str, role: Str) -> Person {
  invited = boss.post("/people", json.object().put("name", name).put("role", role).finish())
  acceptance = json.object().put("code", invited.text_at("code")).put("password", "{name} password")
  expect anonymous().post("/join", acceptance.finish()).status() == 204
  Person { id: invited.text_at("id"), login: log_in(name) }
}

pub fn add_file(person: TestClient, folder: Str, name: Str, contents: Str = "a scan") -> Reply {
  person.post("{folder}/documents?name={name.percent_encode()}", contents, :text)
}

// Each folder's files have bytes of their own.
pub fn add_files(person: TestClient, folder: Str, names: [Text]) {
  for name in names {
    expect add_file(person, folder, name, contents: folder).status() == 201
  }
}

pub const all_year: List<Int> = [1, 2, 3, 4, 5, 6, 7, 8, 9, 10, 11, 12]

// Names like "Rent 2026-03.pdf".
pub fn month_files(title: Str, year: Int, months: [Int], after_date: Str = "") -> List<Text> {
  months.map(month => "{title} {year}-{month.zero_pad(2)}{after_date}.pdf")
}

// One field of each item in a reply's list.
pub fn column(reply: Reply, list: Str, field: Str = "name") -> List<Text> {
  List.filled_by(reply.int_at("{list}.size"), at => reply.text_at("{list}.{at}.{field}"))
}

pub data ShownPlace is Json { title: Text, cadence: Text, period: Period, owed_from: Int? }

pub fn read_places(reply: Reply, list: Str = "empty_places") -> List<ShownPlace> {
  json.decode<List<ShownPlace>>(reply.json_at(list))
}

// Those places as text, like "Rent monthly 2027-01", with "from 2026" after one that's owed.
pub fn places_in(reply: Reply, list: Str = "empty_places") -> List<Text> {
  read_places(reply, list).map(place => {
    "{place.title} {place.cadence} {place.period}{owed_note(place.owed_from)}"
  })
}

// What `places_in` gives for these months of a monthly series.
pub fn month_places(title: Str, year: Int, months: [Int], owed_from: Int? = none) -> List<Text> {
  months.map(month => "{title} monthly {year}-{month.zero_pad(2)}{owed_note(owed_from)}")
}

fn owed_note(owed_from: Int?) -> Text { owed_from.map(year => " from {year}") else "" }

// Uploads a document, marks it as lasting, and returns its id.
pub fn add_lasting(staff: TestClient, folder: Str, name: Str, ends: Str) -> Text {
  id = add_file(staff, folder, name).text_at("id")
  lasting = json.object().put("ends", ends).finish()
  expect staff.put("{folder}/documents/{id}/lasting", lasting).status() == 204
  id
}

// The body that confirms this folder's preview as it is now.
pub fn confirmation(staff: TestClient, folder: Str) -> Text {
  json.object().put("preview", staff.get("{folder}/roll-forward").text_at("id")).finish()
}

pub fn roll(staff: TestClient, folder: Str) -> Reply {
  staff.post("{folder}/roll-forward", confirmation(staff, folder))
}

pub fn file_in(person: TestClient, folder: Str, id: Str, place_id: Str) -> Reply {
  person.put("{folder}/documents/{id}/place", json.object().put("place", place_id).finish())
}

// ## Clients with a past

// Adds a client, and uploads one list of files to each year from `first_year`. The last of those
// years is left open, and the others are rolled in turn. Returns the client's path.
pub fn add_history(
  staff: TestClient,
  first_year: Int,
  history: [List<Text>],
  first_month: Int = 1,
  name: Str = "Acme",
) -> Text {
  client = add_client(staff, name, first_year, first_month)
  for at, file_names in history {
    year = first_year + at
    if at > 0 {
      expect roll(staff, "{client}/years/{year - 1}").status() == 201
    }

    add_files(staff, "{client}/years/{year}", file_names)
  }

  client
}

// This client's 2026 is open, and lacks the last paper of each of three series.
pub fn add_late_client(staff: TestClient, name: Str = "Acme") -> Text {
  months = "January February March April May June July August September October November December"
  statements = months.words().map(month => "Bank statement {month}")
  returns = ["Dec-Feb", "Mar-May", "Jun-Aug", "Sep-Nov"].map(quarter => "VAT {quarter}")
  in_2025 = (statements + returns).map(paper => "{paper} 2025.pdf")
    + ["Stocktake 2024.xlsx", "Stocktake 2025.xlsx"]
  in_2026 = (statements[..11] + returns[..3]).map(paper => "{paper} 2026.pdf")
  add_history(staff, 2025, [in_2025, in_2026], name: name)
}

// What that client owes once 2026 is rolled.
pub const late_papers: List<Text> = [
  "Bank statement monthly 2026-12 from 2026",
  "Stocktake yearly 2026-01..2026-12 from 2026",
  "VAT quarterly 2026-09..2026-11 from 2026",
]

// This client's 2026 is open, and has an empty place for each month's "Bank".
pub fn add_bank_client(staff: TestClient, name: Str = "Acme") -> Text {
  add_history(staff, 2025, [month_files("Bank", 2025, all_year), []], name: name)
}
