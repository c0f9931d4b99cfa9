// Rolling a client's open year forward.
part of state

// Two years show a yearly series, and a third allows for a document that was filed a year late.
const years_studied = 3

// The year after the open one.
pub fn Client.new_year(self) -> FinancialYear {
  year =
    Year.of(@open_year + 1) else fail error.conflict("There's no later year.", code: "last_year")
  @financial_year(year)
}

pub fn State.plan(self, access: Access) -> Plan {
  closing = access.client.open_year
  var history = List<Filing>()
  for year in closing + 1 - years_studied..=closing {
    for (_, document) in @documents_in(access, year) {
      if document.carried_from is not none { continue }  // A lease doesn't recur by being copied.
      history.push(Filing {
        title: document.upload.title,
        period: document.upload.period,
        filed_in: year,
      })
    }
  }

  Plan(@documents_in(access, closing), history, access.client.new_year())
}

// Builds the next year's folder and freezes `year`. Returns false, and changes nothing, if that
// has already been done.
pub fn State.roll_forward(edit self, access: Access, year: Year) -> Bool {
  require_role(access.rank, :partner)
  client = error.found(@clients.get(access.client_id))
  if client.status_of(year) == :frozen { return false }
  client.require_open(year)

  new_year = client.new_year()
  for place in @plan(access).places {
    @places.put(access.key(new_year.year, place_id(access.client_id, place)), place)
  }

  @carry_over(access.client_id, new_year)
  @clients.put(access.client_id, Client { ..client, open_year: new_year.year })
  true
}

fn State.carry_over(edit self, client_id: Str, new_year: FinancialYear) {
  closing = new_year.year - 1
  for (key, document) in @documents.all().under((client_id, closing)).to_list() {
    new_key: FolderKey = (client_id, new_year.year, key.2)

    // The same file may have been uploaded early. If staff gave it an end date there, that stands.
    if document.lasts_into(new_year) and @documents.get(new_key)?.ends is none {
      @documents.put(new_key, Document { ..document, carried_from: closing })
    }
  }
}
