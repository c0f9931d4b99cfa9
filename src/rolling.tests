// Rolls drawn folders forward through the real server, beside a plain model of their documents.
import json { Json }
import time { YearMonth }
import server/scenarios { Reply, TestClient }
import ./firm {
  add_client, add_file, add_history, column, confirmation, file_in, log_in, places_in, roll,
  with_server,
}

with scenarios

// There are few papers, so that the same one is often in two years, and they often make a series.
const papers: List<(Text, Text)> = [
  ("Insurance.pdf", "one"),
  ("Insurance.pdf", "two"),
  ("Audit June.pdf", "one"),
  ("Audit June.pdf", "two"),
  ("Audit July.pdf", "one"),
  ("Audit August.pdf", "one"),
  ("VAT Q3.pdf", "one"),
  ("VAT Q4.pdf", "one"),
]

// What's done with one paper in one year. The end dates lie on each side of the years' edges.
table Handling       | ends: Str {
  left_out           | ""
  uploaded           | ""
  ends_in_2025       | "2025-12-31"
  ends_on_2026_start | "2026-01-01"
  ends_in_2026       | "2026-12-31"
  ends_on_2027_start | "2027-01-01"
  never_ends         | "9999-12-31"
}

data Kept is Json { id: Text, ends: Text? = none, carried_from: Int? = none }

// Returns the model of the folder afterward.
fn upload_papers(
  staff: TestClient,
  folder: Str,
  handlings: [Handling],
  take model: Map<Text, Kept>,
) -> Map<Text, Kept> {
  for at, (name, contents) in papers {
    handling = handlings[at]
    if handling == :left_out { continue }
    id = add_file(staff, folder, name, contents).text_at("id")
    edit kept = model.get_or_insert(id, Kept { id })
    if handling == :uploaded { continue }
    lasting = json.object().put("ends", handling.ends).finish()
    expect staff.put("{folder}/documents/{id}/lasting", lasting).status() == 204
    kept.ends = handling.ends
  }

  model
}

fn listed(reply: Reply, list: Str) -> Map<Text, Kept> {
  documents = json.decode<List<Kept>>(reply.json_at(list))
  expect Set.of(documents.map(kept => kept.id)).size == documents.size
  Map.of(documents, kept => (kept.id, kept))
}

// Rolls `year` forward, and returns the model of the new folder.
fn roll_beside_model(
  staff: TestClient,
  client: Str,
  year: Int,
  closing: Map<Text, Kept>,
  take next: Map<Text, Kept>,
) -> Map<Text, Kept> {
  var carried = Map<Text, Kept>(), already_there = Map<Text, Kept>(), left = Set<Text>()
  for id, kept in closing {
    if (kept.ends else "") < "{year + 1}-01-01" {
      left.add(id)
    } else if next.get(id) is some(early) and early.ends is not none {
      already_there[id] = early
    } else {
      carried[id] = kept
      next[id] = Kept { ..kept, carried_from: year }
    }
  }

  path = "{client}/years/{year}"
  shown = staff.get("{path}/roll-forward")
  expect listed(shown, "carries_over") == carried
    and listed(shown, "already_there") == already_there
  expect (listed(shown, "recurs").keys() + listed(shown, "lapses").keys()).sorted()
    == left.keys().sorted()

  body = confirmation(staff, path)
  for status in [201, 200] {
    expect staff.post("{path}/roll-forward", body).status() == status
    (frozen, folder) = (staff.get(path), staff.get("{client}/years/{year + 1}"))
    expect listed(frozen, "documents") == closing and listed(folder, "documents") == next
    expect frozen.json_at("empty_places") == shown.json_at("never_received")
    for list in ["documents", "empty_places"] { expect folder.json_at(list) == shown.json_at(list) }
  }

  next
}

test "whatever was uploaded, a partner gets the folder that was previewed" (
  first: [Handling; 8],
  second: [Handling; 8],
  early: [Handling; 8],
) {
  with_server(() => {
    boss = log_in("boss")
    acme = add_client(boss, "Acme", first_year: 2025)
    in_2025 = upload_papers(boss, "{acme}/years/2025", first, Map())
    rolled = roll_beside_model(boss, acme, 2025, in_2025, Map())
    frozen = boss.get("{acme}/years/2025").body

    in_2026 = upload_papers(boss, "{acme}/years/2026", second, rolled)
    in_2027 = upload_papers(boss, "{acme}/years/2027", early, Map())
    _ = roll_beside_model(boss, acme, 2026, in_2026, in_2027)
    expect boss.get("{acme}/years/2025").body == frozen
  })
}

// ## Last year's papers, sent again

// Returns what 2027 is waiting for in the preview, after the roll, and after the `late` papers.
// With `are_fresh`, its papers have new bytes, and those that were lasting in 2026 aren't sent.
fn wanted_in_2027(
  staff: TestClient,
  closing: [Handling],
  early: [Handling],
  late: [Handling],
  are_fresh: Bool,
) -> List<List<Text>> {
  in_2025 = Set.of(papers.map(((name, _)) => name)).keys()
  years = "{add_history(staff, 2025, [in_2025, []])}/years"

  // These come first, so that 2026's end dates aren't known yet.
  send_again(staff, "{years}/2027", closing, early, are_fresh)
  _ = upload_papers(staff, "{years}/2026", closing, Map())
  shown = staff.get("{years}/2026/roll-forward")
  expect roll(staff, "{years}/2026").status() == 201
  rolled = staff.get("{years}/2027")

  // With the carried ones gone, those can be sent again too.
  for id, kept in listed(rolled, "documents") {
    if kept.carried_from is not none { _ = staff.delete("{years}/2027/documents/{id}") }
  }

  send_again(staff, "{years}/2027", closing, late, are_fresh)
  [shown, rolled, staff.get("{years}/2027")].map(reply => places_in(reply))
}

fn send_again(
  staff: TestClient,
  folder: Str,
  closing: [Handling],
  handlings: [Handling],
  are_fresh: Bool,
) {
  if not are_fresh {
    _ = upload_papers(staff, folder, handlings, Map())
    return
  }

  for at, (name, _) in papers {
    if handlings[at] != :left_out and closing[at].ends == "" {
      _ = add_file(staff, folder, name, "fresh")
    }
  }
}

test "last year's lasting papers fill no place, and its others fill what new ones would" (
  closing: [Handling; 8],
  early: [Handling; 8],
  late: [Handling; 8],
) {
  with_server(() => {
    boss = log_in("boss")
    expect wanted_in_2027(boss, closing, early, late, are_fresh: false)
      == wanted_in_2027(boss, closing, early, late, are_fresh: true)
  })
}

// ## Owed places, beside a plain model of one series

type YearsBack = Int where 0 <= it <= 2

// There are few months, so that the same one often comes up twice.
table RentMonth | number: time.Month {
  oct           | 10
  nov           | 11
  dec           | 12
}

type Step =
  | send(RentMonth, YearsBack)
  | send_without_year(RentMonth)
  | send_early(RentMonth, YearsBack)
  | file_scan(pick: u8)
  | file_latest(pick: u8)
  | remove_latest
  | write_off(pick: u8, is_onward: Bool)

data Rent { id: Text, month: YearMonth }
data Asked is Json { id: Text, period: YearMonth, cadence: Text, owed_from: Int? }

// `places` is the open year's, filled or not. `early` is sent to the next year just before the
// roll.
data Ledger {
  years: Text,
  open_year: Int,
  places: List<Asked> = [],
  received: List<Rent> = [],
  early: List<YearMonth> = [],
}

// A paper fills its own month's place, or else the earliest yearly one that's a month from it.
fn Ledger.empty_places(self, more_papers: [YearMonth] = []) -> List<Asked> {
  months = @received.map(rent => rent.month) + more_papers
  var spare = months.filter(month => not @places.any(place => place.period == month)).sorted()
  var empty = List<Asked>()
  for place in @places
      .filter(asked => not months.has(asked.period))
      .sorted_by(asked => asked.period) {
    near = spare.filter(month => month.months_until(place.period).abs() == 1)
    if place.cadence == "yearly" and near.first() is some(used) {
      spare.retain(month => month != used)
    } else {
      empty.push(place)
    }
  }

  empty
}

fn Ledger.is_awaited(self, late: YearMonth) -> Bool {
  @empty_places().any(place => {
    place.owed_from is not none
      and place.period.months_until(late).abs() <= 1
      and not @empty_places([late]).has(place)
  })
}

fn Ledger.month(self, month: RentMonth, back: YearsBack) -> YearMonth {
  YearMonth { year: @open_year - back, month: month.number }
}

fn send_rent(staff: TestClient, folder: Str, date: Str, contents: Str, month: YearMonth) -> Rent {
  sent = add_file(staff, folder, "Rent {date}", contents)
  expect sent.status() == 201 and sent.text_at("period") == "{month}"
  Rent { id: sent.text_at("id"), month }
}

// Files a document in one of the folder's places, which may be filled already.
fn Ledger.file(edit self, staff: TestClient, id: Str, pick: u8) {
  if @places.is_empty() { return }
  place = @places[@places.size - 1 - Int(pick) % @places.size]
  expect file_in(staff, "{@years}/{@open_year}", id, place.id).status() == 204
  @received.retain(rent => rent.id != id)
  @received.push(Rent { id, month: place.period })
  expect not @empty_places().has(place)
}

fn Ledger.follow(edit self, staff: TestClient, step: Step, contents: Str) {
  folder = "{@years}/{@open_year}"
  match step {
    :send(month, back) => {
      meant = @month(month, back)
      @received.push(send_rent(staff, folder, "{meant}", contents, meant))
    }
    :send_without_year(month) => {
      meant = @month(month, back: if @is_awaited(@month(month, back: 1)) { 1 } else { 0 })
      @received.push(send_rent(staff, folder, month.name, contents, meant))
    }
    :send_early(month, back) => @early.push(@month(month, back))
    :file_scan(pick) => {
      // With one name, scans that found no place in two years running would make a second series.
      name = "scan{(@open_year % 100).zero_pad(4)}.pdf"
      @file(staff, add_file(staff, folder, name, contents).text_at("id"), pick)
    }
    :file_latest(pick) => @file(staff, @received.last()?.id else return, pick)
    :remove_latest => {
      rent = @received.pop() else return
      expect staff.delete("{folder}/documents/{rent.id}").status() == 204
    }
    :write_off(pick, is_onward) => {
      ids = column(staff.get(folder), "empty_places", "id")
      if ids.is_empty() { return }
      at = ids.size - 1 - Int(pick) % ids.size
      expect staff.delete("{folder}/places/{ids[at]}?onward={is_onward}").status() == 204
      gone = copy @empty_places()[at..if is_onward { ids.size } else { at + 1 }]
      @places.retain(place => not gone.has(place))
    }
  }
}

fn Ledger.roll_forward(edit self, staff: TestClient) {
  (closing, next) = ("{@years}/{@open_year}", "{@years}/{@open_year + 1}")

  // The model doesn't recognize series, so it asks the server for the places that aren't owed.
  planned = json.decode<List<Asked>>(staff.get("{closing}/roll-forward").json_at("empty_places"))
  due = planned.filter(place => place.owed_from is none)

  // A monthly series that asks for eight months at most has a season, and owes none of the others.
  months = due.filter(place => place.cadence == "monthly").map(place => place.period.month)
  missing = @empty_places().filter(place => {
    not (1 <= months.size <= 8) or months.has(place.period.month) or place.owed_from is not none
  })

  @places =
    due + missing.map(place => Asked { ..place, owed_from: place.owed_from else @open_year })
  @received.clear()
  for at, month in replace(edit @early, []) {
    @received.push(send_rent(staff, next, "{month}", "early {at}", month))
  }

  shown = staff.get("{closing}/roll-forward")
  expect roll(staff, closing).status() == 201
  expect staff.get(next).json_at("empty_places") == shown.json_at("empty_places")
  @open_year += 1
}

fn Ledger.compare(self, staff: TestClient) {
  folder = staff.get("{@years}/{@open_year}")
  expect json.decode<List<Asked>>(folder.json_at("empty_places")) == @empty_places()
  expect Set.of(@places.map(place => place.period)).size == @places.size

  (list, owed) = (staff.get("/owed"), @empty_places().filter(place => place.owed_from is not none))
  expect list.int_at("items.size") == min(owed.size, 1)
  if not owed.is_empty() {
    expect json.decode<List<Asked>>(list.json_at("items.0.owed")) == owed
  }
}

type YearsWork = List<Step> where it.size <= 8

fn work_beside_ledger(work: [YearsWork]) {
  with_server(() => {
    boss = log_in("boss")
    years = "{add_history(boss, 2025, [["Rent Oct", "Rent Nov", "Rent Dec"]])}/years"
    var ledger = Ledger { years, open_year: 2025 }, frozen = Map<Int, Text>()
    for steps in work {
      closing = copy ledger.open_year
      frozen[closing] = boss.get("{years}/{closing}").body.replace(`"open"`, `"frozen"`)
      ledger.roll_forward(boss)
      ledger.compare(boss)
      for at, step in steps {
        ledger.follow(boss, step, contents: "{closing} {at}")
        ledger.compare(boss)
      }

      for year, body in frozen { expect boss.get("{years}/{year}").body == body }
    }
  })
}

test "whatever is done, a missing paper is asked for once, and frozen years stay as they were" (
  work: [YearsWork; 3],
) {
  work_beside_ledger(work)
}

test "once a series has turned yearly, its owed place is filled by a paper that's a month out" {
  work_beside_ledger([[:send_without_year(:nov)], [], [:send(:oct, 1)]])
}

test "once a series has turned seasonal, its off months aren't owed" {
  work_beside_ledger([[:send(:oct, 0), :send(:nov, 0), :send(:dec, 0)], [], []])
}

test "scans that have no place to be filed in are left alone" {
  work_beside_ledger([[:write_off(11, true), :file_scan(0)], [:file_scan(0)], []])
}
