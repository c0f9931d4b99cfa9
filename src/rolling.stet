// Rolling a client's open year forward.
part of state

// Two years show a yearly series, and a third allows for a document that was filed a year late.
const years_studied = 3

// The year after the open one.
pub fn Client.new_year(self) -> FinancialYear {
  year =
    Year.of(@open_year + 1) else fail error.conflict("There's no later year.", code: "last_year")
  @financial_year(year)
}

pub fn State.plan(self, access: Access) -> Plan {
  closing = access.client.open_year
  var history = List<Filing>()
  for year in closing + 1 - years_studied..=closing {
    for (_, document) in @documents_in(access, year) {
      history.push(Filing {
        title: document.upload.title,
        period: document.upload.period,
        filed_in: year,
      })
    }
  }

  Plan(@documents_in(access, closing), history, access.client.new_year())
}
