// The terms that the claims in rolling.stet are written in. They're worded apart from its code, so
// that they don't share its mistakes. `before` is the State before the roll.
part of state

spec fn State.has_frozen(self, client_id: Str, year: Int, before: State) -> Bool {
  @clients.row(client_id) is some(client)
    and year < client.open_year
    and before.clients.row(client_id)?.first_month == client.first_month
}

spec fn State.keeps_other_folders(self, client_id: Str, year: Int, before: State) -> Bool {
  every key: FolderKey {
    if (key.0, key.1) != (client_id, year) {
      @documents.row(key) == before.documents.row(key)
        and @places.row(key) == before.places.row(key)
    }
  }
}

// ## Documents

spec fn State.has_carried_into(
  self,
  client_id: Str,
  new_year: FinancialYear,
  before: State,
) -> Bool {
  every id: Text {
    is_carried_rightly(
      before.documents.row((client_id, new_year.year - 1, id)),
      before.documents.row((client_id, new_year.year, id)),
      @documents.row((client_id, new_year.year, id)),
      new_year,
    )
  }
}

// `source` is a document in the old year. `early` and `rolled` are the one with the same id in the
// new year, before and after the roll.
spec fn is_carried_rightly(
  source: Document?,
  early: Document?,
  rolled: Document?,
  new_year: FinancialYear,
) -> Bool {
  if source?.ends is some(ends) and calendar.is_in_force(ends, new_year) and early?.ends is none {
    source is some(carried) and rolled == Document { ..carried, carried_from: new_year.year - 1 }
  } else if source?.ends is not none and early is some(resent) {
    rolled == Document { ..resent, is_resent: true }
  } else {
    rolled == early
  }
}

// A plan gives each document a fate, and the roll carries documents without reading the plan. This
// shows that they agree, since `State.plan` and `State.roll_forward` claim what it requires.
pub proof fn each_document_meets_its_fate(
  decision: Decision,
  source: Document,
  early: Document?,
  rolled: Document?,
  new_year: FinancialYear,
) {
  require decision.is_right(source, early, new_year)
  require is_carried_rightly(source, early, rolled, new_year)

  claim rolled == match decision.fate {
    :carries_over => Document { ..decision.document, carried_from: new_year.year - 1 }
    :already_there => Document { ..decision.document, is_resent: true }
    :recurs | :lapses => early.map(sent => {
      Document { ..sent, is_resent: sent.is_resent or decision.document.ends is not none }
    })
  }
}

// This is the harm that carrying must never do, and doesn't depend on `is_carried_rightly`.
spec fn State.lasting_ones_fill_nothing_next_year(self, client_id: Str, year: Year) -> Bool {
  every id: Text {
    if @documents.row((client_id, year, id))?.ends is not none
        and @documents.row((client_id, year + 1, id)) is some(again) {
      not again.can_fill_place()
    }
  }
}

// ## Places

spec fn State.has_no_other_places(self, client_id: Str, year: Int, planned: [Place]) -> Bool {
  every id: Text {
    if @places.row((client_id, year, id)) is some(made) { planned.has(made) }
  }
}

// This is worded without `place_id`, so that it doesn't share its mistakes.
spec fn State.asks_for_nothing_twice(self, client_id: Str, year: Int) -> Bool {
  every id: Text, other_id: Text {
    if @places.row((client_id, year, id)) is some(place)
        and @places.row((client_id, year, other_id)) is some(other)
        and (place.title.key, place.period) == (other.title.key, other.period) {
      id == other_id
    }
  }
}
