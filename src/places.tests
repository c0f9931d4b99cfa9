import server/attachments
import ./calendar { FinancialYear }
import ./documents { Label, Upload }
import ./names { Title }

fn upload(name: Str, carried_from: Int? = none) -> (Text, Document) {
  folder = FinancialYear { year: 2027, first_month: 1 }
  (
    name,
    Document {
      upload: Upload(Label { name, period: none }, attachments.fake_file(), folder),
      carried_from,
    },
  )
}

// Which of a policy's places for June and July these documents leave empty.
fn left_by(cadence: series.Cadence, documents: [(Text, Document)]) -> List<Text> {
  places = ["2027-06", "2027-07"].map(month => Place {
    title: Title("Policy"),
    cadence,
    period: calendar.period(month),
  })

  still_empty(places, documents).map(place => "{place.period}")
}

test "a place is filled by its own title and period, however they're written" {
  expect left_by(:monthly, [upload("POLICY_jun-27.docx")]) == ["2027-07"]
  expect left_by(:monthly, [
    upload(each("Claim June", "Policy May", "Policy June 2026", "Policy Q2")),
  ]).size == 2
}

test "a yearly document may be a month out, but fills only one place" {
  expect left_by(:yearly, [upload("Policy May")]) == ["2027-07"]
  expect left_by(:yearly, [upload("Policy July")]) == ["2027-06"]
  expect left_by(:yearly, [upload("Policy April")]).size == 2
}

test "a document that was carried over fills no place" {
  expect left_by(:yearly, [upload("Policy June", carried_from: 2026)]).size == 2
}
