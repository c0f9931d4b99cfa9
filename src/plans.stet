// Decides what a new year's folder gets from the old one. Nothing here reads or saves any data.
import ./calendar { FinancialYear }
import ./documents { Document }
import ./series { Paper, Place, Seasons }

// What becomes of a document in the year that's closing. One that lapses stays where it is. One
// that's already there would carry over, but staff have given it an end date in the new year.
pub type Fate = carries_over | already_there | recurs | lapses

// `document` is the old year's, unless it's already there.
pub data Decision { id: Text, document: Document, fate: Fate }

// `closing` is a document in the old year, and `early` is the one with the same id in the new year.
pub spec fn Decision.is_right(
  self,
  closing: Document,
  early: Document?,
  new_year: FinancialYear,
) -> Bool {
  if not (closing.ends is some(ends) and calendar.is_in_force(ends, new_year)) {
    @fate is :recurs | :lapses and @document == closing
  } else if early?.ends is none {
    @fate == :carries_over and @document == closing
  } else {
    @fate == :already_there and early == @document
  }
}

pub data Plan { decisions: List<Decision>, places: List<Place>, seasons: Seasons }

// The only kind of empty place that isn't brought forward.
pub spec fn Plan.lets_off(self, missing: Place) -> Bool {
  missing.owed_from is none
    and @seasons.get(missing.series_key()) is some(months)
    and not months.has(missing.period.last.month)
}

// One year shows no season, so the next expects every month. The off months' papers never existed.
fn without_off_months(never_received: [Place], seasons: Seasons) -> List<Place> {
  never_received.filter(place => {
    months = seasons.get(place.series_key()) else return true
    place.owed_from is not none or months.has(place.period.last.month)
  })
}

// An owed place stands in for one that's `due` with the same title and period.
fn with_owed_places(due: [Place], missing: [Place], closing_year: Int) -> List<Place> {
  owed = missing.map(place => Place { ..place, owed_from: place.first_expected(closing_year) })
  asked_for = Set.of(owed.map(place => place.paper_key()))
  owed + due.filter(place => not asked_for.has(place.paper_key()))
}

// `closing` is the old year's documents, each with its id, and `never_received` is its empty
// places. `early` is the documents that the new year already has. `history` covers the old year
// too.
pub fn Plan.new(
  closing: [(Text, Document)],
  never_received: [Place],
  early: Map<Text, Document>,
  history: [Paper],
  new_year: FinancialYear,
) -> Plan {
  claim result.decisions.size == closing.size
  claim every at, (id, document) in closing {
    result.decisions[at].id == id
      and result.decisions[at].is_right(document, early.get(id), new_year)
  }

  claim identical(result.seasons, series.forecast(history, new_year).seasons)
  claim every missing in never_received {
    result.lets_off(missing) or result.places.has(Place {
      ..missing,
      owed_from: missing.owed_from else (new_year.year - 1),
    })
  }

  forecast = series.forecast(history, new_year)
  recurring = forecast.recurring()
  decisions = closing.map(((id, document)) => {
    if not document.lasts_into(new_year) {
      does_recur = recurring.has(document.series_key())
      Decision { id, document, fate: if does_recur { :recurs } else { :lapses } }
    } else if early.get(id) is some(uploaded) and uploaded.ends is not none {
      Decision { id, document: uploaded, fate: :already_there }
    } else {
      Decision { id, document, fate: :carries_over }
    }
  })

  missing = without_off_months(never_received, forecast.seasons)
  places = with_owed_places(forecast.places, missing, new_year.year - 1)
  Plan { decisions, places, seasons: forecast.seasons }
}
