// These tests break each rule in `State.rules` on purpose. The routes never do, so nothing else
// would notice if a rule were weakened or removed.
import server/attachments
import ./documents { Label, Upload }
import ./titles { Title }
import ./views

const acme = Client { name: "Acme", first_month: 1, first_year: 2025, open_year: 2027 }

fn scan(ends: time.Date? = none) -> Document {
  label = Label { name: "Scan.pdf", period: none }
  Document {
    upload: Incoming(label, attachments.fake_file(), acme.financial_year(2027)).upload,
    ends,
  }
}

fn rent_place() -> Place {
  Place { title: Title("Rent"), cadence: :monthly, period: calendar.period("2027-01") }
}

// Returns the rule that Cleo, Acme's contact, would break by making this edit in this role.
fn broken_by(role: Role, make_edit: fn(edit State)) -> Text? {
  var before = State {}
  for client_id in ["acme", "bolt"] { before.clients.put(client_id, acme) }
  before.contacts.put(("cleo", "acme"), Contact {})
  for year in [2026, 2027] {
    before.documents.put(("acme", year, "lease"), scan(calendar.date("2030-01-01")))
  }

  var after = copy before, tx = saved_state.fake_tx("cleo", Moment.epoch(), role.rank)
  make_edit(edit after)
  saved_state.run_rules(before, after, edit tx)
  tx.broken_rule.map(rule => "{rule.text()}")
}

test "nothing changes a frozen year, not even the change that freezes it" {
  rule = "nothing changes a frozen year"
  expect broken_by(:partner, state => state.documents.remove(("acme", 2027, "lease"))) is none
  expect broken_by(:partner, state => state.documents.remove(("acme", 2026, "lease"))) == rule
  expect broken_by(:partner, state => state.documents.put(("acme", 2026, "lease"), scan())) == rule
  expect broken_by(:partner, state => state.documents.put(("acme", 2026, "new"), scan())) == rule
  expect broken_by(:partner, state => state.places.put(("acme", 2026, "new"), rent_place())) == rule
  expect rule == broken_by(:partner, state => {
    state.documents.remove(("acme", 2027, "lease"))
    state.clients.put("acme", Client { ..acme, open_year: 2028 })
  })
}

test "a frozen year is never thawed, moved or removed" {
  rule = "a frozen year is never thawed, moved or removed"
  changed = each(
    Client { ..acme, open_year: 2026 },
    Client { ..acme, first_month: 2 },
    Client { ..acme, first_year: 2026 },
  )
  expect broken_by(:partner, state => state.clients.put("acme", changed)) == rule
  expect broken_by(:partner, state => state.clients.remove("acme")) == rule
}

test "only a partner freezes a year" {
  rolled = Client { ..acme, open_year: 2028 }
  expect broken_by(:partner, state => state.clients.put("acme", rolled)) is none
  expect broken_by(:accountant, state => state.clients.put("acme", rolled))
    == "only a partner freezes a year"
}

test "a year has no places until it's rolled into" {
  key: FolderKey = ("acme", 2028, "new")
  expect broken_by(:partner, state => state.places.put(key, rent_place()))
    == "a year has no places until it's rolled into"
  expect broken_by(:partner, state => {
    state.places.put(key, rent_place())
    state.clients.put("acme", Client { ..acme, open_year: 2028 })
  }) is none
}

test "last year's lasting document never comes to fill a place" {
  is_resent = each(false, true)
  broken = broken_by(:partner, state => {
    state.clients.put("acme", Client { ..acme, open_year: 2028 })
    state.documents.put(("acme", 2028, "lease"), Document { ..scan(), is_resent })
  })

  expect broken == if is_resent { none } else { "last year's lasting document fills no place" }
}

test "a contact changes only their own client's documents, and no lasting one" {
  expect broken_by(:client, state => state.documents.put(("acme", 2027, "new"), scan())) is none
  expect is_for_staff(state => state.documents.put(("bolt", 2027, "new"), scan()))
  expect is_for_staff(state => state.documents.put(("acme", 2027, "lease"), scan()))
  expect is_for_staff(state => state.documents.remove(("acme", 2027, "lease")))
  expect is_for_staff(state => state.places.put(("acme", 2027, "new"), rent_place()))
  expect is_for_staff(state => state.contacts.put(("cleo", "bolt"), Contact {}))
  expect is_for_staff(state => state.clients.put("acme", Client { ..acme, name: "Apex" }))
}

test "only staff change a document's title or period" {
  filed = scan(calendar.date("2030-01-01")).after_filing(rent_place())
  expect is_for_staff(state => state.documents.put(("acme", 2027, "lease"), filed))
}

fn is_for_staff(make_edit: fn(edit State)) -> Bool {
  broken_by(:client, make_edit) is not none and broken_by(:accountant, make_edit) is none
}

test "a frozen year shows the titles and periods that were stored, however its names read now" {
  year = acme.financial_year(2026)
  upload = Upload {
    name: "Rent 28.01.26.pdf",
    title: Title("Rent 28 01 26"),
    period: year.period(),
    file: attachments.fake_file(),
  }

  place = Place { ..rent_place(), period: calendar.period("2026-01") }
  var state = State {}
  state.clients.put("acme", acme)
  state.documents.put(("acme", 2026, "rent"), Document { upload })
  state.places.put(("acme", 2026, "rent"), place)

  access = state.access("pat", Role.partner.rank, "acme")
  expect views.of_documents(state.documents_in(access, 2026, :all))[0].period == year.period()
  expect state.folder(access, 2026).empty_places == [("rent", place)]
}

// ## Filling the places that were stored

fn audit_place(months_after_january: Int) -> Place {
  period = calendar.period("2026-01").plus_months(months_after_january)
  Place {
    title: Title("Audit"),
    cadence: :yearly,
    period: period else panic("it's on the calendar"),
  }
}

fn audit(months_after_january: Int) -> Document {
  label = Label { name: "Audit.pdf", period: audit_place(months_after_january).period }
  Document { upload: Incoming(label, attachments.fake_file(), acme.financial_year(2026)).upload }
}

type Gap = Int where 2 <= it <= 3
type Delay = Int where -1 <= it <= 1

// A paper that's due `gap` months after the one before, and comes `delay` months after that.
data Arrival { gap: Gap, delay: Delay }

test "no yearly place is empty if each has its own paper, within a month" (
  client_id: Text,
  arrivals: [Arrival; 5],
) {
  var state = State {}, due = 0, came = -1
  state.clients.put(client_id, acme)
  for arrival in arrivals {
    due += arrival.gap
    came = max(due + arrival.delay, came + 1)  // Two for one month would count as one paper.
    state.add_places(client_id, 2026, [audit_place(due)])
    state.documents.put((client_id, 2026, "{came}"), audit(came))
  }

  expect state.folder(state.access("pat", Role.partner.rank, client_id), 2026).empty_places == []
}

test "a frozen year's places keep their stored ids, and are filled in that order" {
  var state = State {}
  state.clients.put("acme", acme)
  state.places.put(("acme", 2026, "0a"), audit_place(7))
  state.places.put(("acme", 2026, "f1"), audit_place(5))
  state.documents.put(("acme", 2026, "july"), audit(6))

  folder = state.folder(state.access("pat", Role.partner.rank, "acme"), 2026)
  expect views.of_places(folder.empty_places).map(place => "{place.id} {place.period}")
    == ["f1 2026-06"]
}

test "a place that an older release filled with last year's lasting document stays filled" {
  var state = State {}
  state.clients.put("acme", Client { ..acme, open_year: 2026 })
  lasting = Document { ..audit(5), ends: calendar.date("2026-03-31") }
  for year in [2025, 2026] { state.documents.put(("acme", year, "audit"), lasting) }
  state.add_places("acme", 2026, [audit_place(5)])

  access = state.access("pat", Role.partner.rank, "acme")
  expect not state.add_document(access, 2026, "audit", Incoming {
    upload: lasting.upload,
    has_year: true,
  })

  state.set_end_date(access, 2026, "audit", calendar.date("2027-03-31"))
  expect state.folder(access, 2026).empty_places == []
  expect state.roll_forward(access, 2026)
  expect state.folder(access, 2026).empty_places == []
}

test "last year's lasting document can't be filed, even if an older release left it unmarked" {
  var state = State {}
  state.clients.put("acme", acme)
  state.documents.put(("acme", 2026, "lease"), scan(calendar.date("2026-12-31")))
  state.documents.put(("acme", 2027, "lease"), scan())
  state.places.put(("acme", 2027, "rent"), rent_place())

  access = state.access("pat", Role.partner.rank, "acme")
  expect state.file_document(access, 2027, "lease", "rent") fails error.Error { status: 409, .. }
  expect state.document(access, 2027, "lease") == scan()
}

fn statement_place(year: Int, month: Int) -> Place {
  period = calendar.period("{year}-{month.zero_pad(2)}")
  Place { title: Title("Bank statement"), cadence: :monthly, period }
}

test "a roll that an older release did gains no owed places, but the next roll has them" {
  var state = State {}
  state.clients.put("acme", acme)
  for year in [2026, 2027] {
    expected = List.filled_by(12, at => statement_place(year, at + 1))
    state.add_places("acme", year, expected)
    for place in expected[..11] {
      upload = Upload { ..scan().upload, title: place.title, period: place.period }
      state.documents.put(("acme", year, "{place.period}"), Document { upload })
    }
  }

  access = state.access("pat", Role.partner.rank, "acme")
  expect state.still_owed(access) == [] and state.roll_forward(access, 2027)
  expect state.folder(access, 2026).empty_places.map(((_, place)) => place)
    == [statement_place(2026, 12)]
  expect state.folder(access, 2028).empty_places.map(((_, place)) => place)
    == [Place { ..statement_place(2027, 12), owed_from: 2027 }]
      + List.filled_by(12, at => statement_place(2028, at + 1))
}
