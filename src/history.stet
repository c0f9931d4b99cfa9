// Gathers the papers that a roll forward studies. Nothing here reads or saves any data itself.
import ./calendar { FinancialYear, Period }
import ./documents { Document }
import ./places { Slips, slips_in }
import ./series { Paper, Place }

// The years that are studied, counted from the new one. Two show a yearly series, and a third
// allows for a document that came a year late.
const years_back: List<Int> = [3, 2, 1]

// What's needed of one year's folder.
pub data PastFolder {
  documents: List<(Text, Document)>,
  lasting_before: Set<Text>,  // The ids of the lasting documents of the year before.

  // Its yearly places, and any others with their titles, which compete for the same documents.
  places: List<(Text, Place)>,
}

// The history is each studied year's documents, and any missing paper that's presumed to have come.
// `never_received` is the closing year's empty places.
pub fn gather(
  never_received: [Place],
  new_year: FinancialYear,
  read_folder: fn(Int) -> PastFolder,
) -> List<Paper> {
  presumed = presumed_papers(never_received, new_year.year - 1)
  years_back.flat_map(back => {
    year = new_year.year - back
    read_folder(year).papers(year, new_year) + presumed.filter(paper => paper.folder_year == year)
  })
}

// A lease doesn't recur by being in a second folder, whether it was carried or uploaded there.
fn PastFolder.papers(self, year: Int, new_year: FinancialYear) -> List<Paper> {
  slips = slips_in(@places, @documents)
  @documents.filter_map(((id, document)) => {
    if @lasting_before.has(id) { return none }
    period = counted_period(document, slips, new_year)
    Paper { title: document.upload.title, period, folder_year: year }
  })
}

// A renewal that slips into another financial year counts as if it had its place's period, or that
// year would seem to have two renewals, and its own none.
fn counted_period(document: Document, slips: Slips, new_year: FinancialYear) -> Period {
  own = document.upload.period
  due = slips.get(document.paper_key()) else return own
  is_same_year = new_year.years_until(due.last) == new_year.years_until(own.last)
  if is_same_year { own } else { due }
}

// One late paper doesn't end a series. So a series' only missing paper counts as if it had come, in
// the folder that first expected it.
fn presumed_papers(never_received: [Place], closing_year: Int) -> List<Paper> {
  never_received.group_by(place => place.series_key()).filter_map((_, missing) => {
    [place] = missing else return none
    Paper {
      title: place.title,
      period: place.period,
      folder_year: place.first_expected(closing_year),
    }
  })
}
