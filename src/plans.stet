// Decides what a new year's folder gets from the old one. Nothing here reads or saves any data.
import ./calendar { FinancialYear }
import ./documents { Document }
import ./series { Filing, Place, SeriesKey }

// What becomes of a document in the year that's closing. One that lapses stays where it is.
pub type Fate = carries_over | recurs | lapses

pub data Decision { id: Text, document: Document, fate: Fate }

pub data Plan { decisions: List<Decision>, places: List<Place> }

// `closing` is the old year's documents, each with its id. `history` covers that year too.
pub fn Plan.new(closing: [(Text, Document)], history: [Filing], new_year: FinancialYear) -> Plan {
  claim result.decisions.size == closing.size
  claim every decision in result.decisions {
    (decision.fate == :carries_over)
      == (decision.document.ends is some(ends) and calendar.is_in_force(ends, new_year))
  }

  places = series.places_for(history, new_year)
  recurring = Set.of(places.map(place => SeriesKey(place.title, place.period)))
  decisions = closing.map(((id, document)) => {
    does_recur = recurring.has(document.series_key())
    Decision { id, document, fate: fate_of(document, new_year, does_recur) }
  })

  Plan { decisions, places }
}

fn fate_of(document: Document, new_year: FinancialYear, does_recur: Bool) -> Fate {
  if document.lasts_into(new_year) { :carries_over } else if does_recur { :recurs } else { :lapses }
}
