import time
import server/attachments
import ./calendar { FinancialYear }
import ./documents { Incoming, Label }
import ./titles { Title }

fn upload(name: Str, carried_from: Int? = none) -> (Text, Document) {
  folder = FinancialYear { year: 2027, first_month: 1 }
  (
    name,
    Document {
      upload: Incoming(Label { name, period: none }, attachments.fake_file(), folder).upload,
      carried_from,
    },
  )
}

// Which of a policy's places for June and July these documents leave empty.
fn left_by(cadence: series.Cadence, documents: [(Text, Document)]) -> List<Text> {
  places = ["2027-06", "2027-07"].map(month => Place {
    title: Title("Policy"),
    cadence,
    period: calendar.period(month),
  })

  still_empty(places.map(place => (place_id("acme", place), place)), documents)
    .map(((_, place)) => "{place.period}")
}

test "a place is filled by its own title and period, however they're written" {
  expect left_by(:monthly, [upload("POLICY_jun-27.docx")]) == ["2027-07"]
  expect left_by(:monthly, [
    upload(each("Claim June", "Policy May", "Policy June 2026", "Policy Q2")),
  ]).size == 2
}

test "a yearly document may be a month out, but fills only one place" {
  expect left_by(:yearly, [upload("Policy May")]) == ["2027-07"]
  expect left_by(:yearly, [upload("Policy July")]) == ["2027-06"]
  expect left_by(:yearly, [upload("Policy April")]).size == 2
}

test "a document that was carried over fills no place" {
  expect left_by(:yearly, [upload("Policy June", carried_from: 2026)]).size == 2
}

type Spelling = rent | shouted_rent | vat
type Length = Int where 1 <= it <= 12
type Count = Int where 1 <= it <= 6
type Start = Int where 0 <= it < 48

// Some documents with one title, whose periods begin `gap` months apart.
data Run { spelling: Spelling, start: Start, length: Length, gap: series.Cadence, count: Count }

// A roll forward panics if two of its places have the same id.
test "no history plans two places with the same id" (runs: List<Run>, first_month: time.Month) {
  var history = List<series.Paper>()
  for run in runs {
    title = Title(["Rent", "RENT!", "VAT"][Int(run.spelling)])
    first = calendar.period("2024-01..2024-{run.length.zero_pad(2)}")
    for at in 0..run.count {
      period = first.plus_months(run.start + at * run.gap.months) else panic("it's on the calendar")
      history.push(series.Paper { title, period, folder_year: min(period.first.year, 2026) })
    }
  }

  planned = series.forecast(history, FinancialYear { year: 2027, first_month }).places
  expect Set.of(planned.map(place => place_id("acme", place))).size == planned.size
}
