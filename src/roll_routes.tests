import server/scenarios { Reply, TestClient }
import ./firm { add_client, add_file, add_lasting, log_in, with_server }

with scenarios

// Returns the paths of 2026's folder and 2027's.
fn add_acme(staff: TestClient) -> (Text, Text) {
  acme = add_client(staff, "Acme")
  closing = "{acme}/years/2026"
  _ = add_lasting(staff, closing, "Lease.pdf", "2027-01-01")
  _ = add_lasting(staff, closing, "Van hire.pdf", "2026-12-31")
  for name in ["VAT Q3 2026.pdf", "VAT Q4 2026.pdf", "Parking fine.pdf"] {
    _ = add_file(staff, closing, name)
  }

  (closing, "{acme}/years/2027")
}

// One field of each item in a reply's list.
fn column(reply: Reply, list: Str, field: Str = "name") -> List<Text> {
  List.filled_by(reply.int_at("{list}.size"), at => reply.text_at("{list}.{at}.{field}"))
}

test "a preview gives each document's fate, and changes nothing" {
  with_server(() => {
    boss = log_in("boss")
    (closing, next) = add_acme(boss)
    shown = boss.get("{closing}/roll-forward")
    expect column(shown, "carries_over") == ["Lease.pdf"]
    expect column(shown, "recurs") == ["VAT Q3 2026.pdf", "VAT Q4 2026.pdf"]
    expect column(shown, "lapses") == ["Parking fine.pdf", "Van hire.pdf"]
    expect column(shown, "places", "period")
      == ["2027-01..2027-03", "2027-04..2027-06", "2027-07..2027-09", "2027-10..2027-12"]

    expect boss.get(closing).text_at("status") == "open"
    expect column(boss.get(next), "documents") == []
    expect boss.get("{next}/roll-forward").text_at("error") == "not_open"
  })
}
