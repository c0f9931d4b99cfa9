// Recognizes documents that come every month, quarter or year, and says which to expect next.
import json { Json }
import time
import ./calendar { FinancialYear, Period }
import ./titles { Title }

// `slack` is how many months early or late one may be, as a renewal dated 30 March and then 2 April
// is.
pub table Cadence | months: Int | slack: Int {
  monthly         | 1           | 0
  quarterly       | 3           | 0
  yearly          | 12          | 1
}

pub Cadence is Json

// A year is often closed before its last papers arrive. So a monthly or quarterly series has only
// stopped if it has nothing for more than this many months at the year's end.
const grace_months = 3

// A series that comes in more months than this is expected all year.
const max_season_months = 8

// What's studied of a document. A late or early one's period is outside its `folder_year`.
pub data Paper { title: Title, period: Period, folder_year: Int }

// A place for a document that's expected. An owed one was still empty when a year was frozen, and
// `owed_from` is the year whose folder first expected it.
pub data Place { title: Title, cadence: Cadence, period: Period, owed_from: Int? = none }

// `year` is that of the folder that this place is in.
pub fn Place.first_expected(self, year: Int) -> Int { @owed_from else year }

// Which paper a document is, or a place asks for. Documents with the same key count as one paper,
// and a folder has at most one place for each key.
pub data PaperKey { title_key: Text, period: Period }

pub fn Place.paper_key(self) -> PaperKey { PaperKey { title_key: @title.key, period: @period } }

// What the documents of a series share. The length keeps a year's summary apart from its months.
pub data SeriesKey { title_key: Text, month_count: Int }

pub fn SeriesKey.new(title: Title, period: Period) -> SeriesKey {
  SeriesKey { title_key: title.key, month_count: period.month_count() }
}

pub fn Place.series_key(self) -> SeriesKey { SeriesKey(@title, @period) }

// Each seasonal series, and the months that its periods end in.
pub type Seasons = Map<SeriesKey, Set<time.Month>>

// The places that a new year needs, and the seasons that were found.
pub data Forecast { places: List<Place>, seasons: Seasons }

// `history` is the papers that came before `new_year`.
pub fn forecast(history: [Paper], new_year: FinancialYear) -> Forecast {
  claim has_every_recent_month(result.seasons, history, new_year)

  var places = List<Place>(), seasons = Seasons()
  for key, papers in history.group_by(paper => SeriesKey(paper.title, paper.period)) {
    Verdict { due, season } = judge_series(papers, new_year)
    places.append(due)
    if season is some(months) { seasons[key] = months }
  }

  Forecast { places, seasons }
}

// A seasonal series recurs even if it needs no place, because it was all uploaded in advance.
pub fn Forecast.recurring(self) -> Set<SeriesKey> {
  Set.of(@places.map(place => place.series_key()) + @seasons.keys())
}

// A month isn't off if a paper came for it in either of the last two years.
spec fn has_every_recent_month(
  seasons: Seasons,
  history: [Paper],
  new_year: FinancialYear,
) -> Bool {
  every paper in history {
    if seasons.get(SeriesKey(paper.title, paper.period)) is some(months)
        and -2 <= new_year.years_until(paper.period.last) <= -1 {
      months.has(paper.period.last.month)
    }
  }
}

// Returns the latest paper for each period, oldest period first.
fn one_for_each_period(papers: [Paper]) -> List<Paper> {
  var sorted = papers.sorted_by(paper => (paper.period, -paper.folder_year, paper.title.text[..]))
  sorted.dedup_by(paper => paper.period)
  sorted
}

data Verdict { due: List<Place>, season: Set<time.Month>? = none }

fn judge_series(all_papers: [Paper], new_year: FinancialYear) -> Verdict {
  papers = one_for_each_period(all_papers)
  timely = without_strays(papers, new_year)
  rhythm = find_rhythm(timely) else return Verdict { due: yearly_places(papers, new_year) }
  latest = timely[timely.size - 1]
  season = rhythm.find_season(all_papers, new_year)
  silent_months = latest.period.last.months_until(new_year.month(0)) - 1
  if season is none and silent_months > grace_months { return Verdict { due: [] } }

  due = rhythm.periods_in(new_year)
    .filter(period => season?.has(period.last.month) else true)
    .filter(period => not papers.any(paper => paper.period == period))
    .map(period => Place { title: latest.title, cadence: rhythm.cadence, period })
  Verdict { due, season }
}

// ## Monthly and quarterly series

// `anchor` is the latest period that came on the beat.
data Rhythm { cadence: Cadence, anchor: Period }

// A mistyped year mustn't hide the rhythm of the rest. So this leaves out what's dated after the
// new year, and then the latest of what's dated in it, until there's a rhythm.
fn without_strays(papers: [Paper], new_year: FinancialYear) -> List<Paper> {
  var timely = papers.filter(paper => paper.period.last <= new_year.period().last)
  while timely.last() is some(latest)
      and latest.period.last >= new_year.month(0)
      and find_rhythm(timely) is none {
    _ = timely.pop()
  }

  timely
}

// Only the last twelve months of a series count, so that it can change from one rhythm to another.
fn find_rhythm(papers: [Paper]) -> Rhythm? {
  latest = (try papers.last()).period
  recent = papers.map(paper => paper.period).filter(period => period.months_until(latest) <= 12)
  rhythms =
    [Cadence.monthly, Cadence.quarterly].filter_map(cadence => match_rhythm(recent, cadence))
  rhythms.max_by(rhythm => rhythm.anchor)
}

// At least half of the gaps have to be on the beat. One such gap may be chance, unless the
// documents say themselves that they're quarters.
fn match_rhythm(periods: [Period], cadence: Cadence) -> Rhythm? {
  var on_beat = List<Period>()
  for at in 1..periods.size {
    if periods[at - 1].months_until(periods[at]) == cadence.months { on_beat.push(periods[at]) }
  }

  anchor = try on_beat.last()
  gaps_needed = if cadence == :quarterly and anchor.month_count() == 3 { 1 } else { 2 }
  if on_beat.size < gaps_needed or on_beat.size * 2 < periods.size - 1 { return none }
  Rhythm { cadence, anchor }
}

// The periods on the beat that end in this year.
fn Rhythm.periods_in(self, year: FinancialYear) -> List<Period> {
  year.month(0)
    .through(year.month(11))
    .map(month => @anchor.last.months_until(month))
    .filter(distance => distance % @cadence.months == 0)
    .filter_map(distance => @anchor.plus_months(distance))
}

// The months of a monthly series that came in the same few, two years running.
fn Rhythm.find_season(self, papers: [Paper], new_year: FinancialYear) -> Set<time.Month>? {
  claim if result is some(season) {
    every paper in papers {
      if -2 <= new_year.years_until(paper.period.last) <= -1 { season.has(paper.period.last.month) }
    }
  }

  if @cadence != :monthly { return none }
  months = end_months(papers, new_year, years_back: 1)
  is_repeated = months == end_months(papers, new_year, years_back: 2)
  if is_repeated and 1 <= months.size <= max_season_months { months } else { none }
}

fn end_months(papers: [Paper], new_year: FinancialYear, years_back: Int) -> Set<time.Month> {
  ends = papers.map(paper => paper.period.last)
  Set.of(ends.filter(end => new_year.years_until(end) == -years_back).map(end => end.month))
}

// ## Yearly series

// There's no slack within a financial year, or its January and its December would make a series.
// That goes by their periods, since either may be in another year's folder.
fn is_year_before(earlier: Period, later: Period, new_year: FinancialYear) -> Bool {
  is_same_year = new_year.years_until(earlier.last) == new_year.years_until(later.last)
  slack = if is_same_year { 0 } else { Cadence.yearly.slack }
  (earlier.months_until(later) - Cadence.yearly.months).abs() <= slack
}

// Each document is followed by itself, so one that comes every June and December has two places.
fn yearly_places(papers: [Paper], new_year: FinancialYear) -> List<Place> {
  var places = List<Place>()
  for at, paper in papers {
    // No two end in the same month, so those within a year of this one are close by.
    reach = Cadence.yearly.months + Cadence.yearly.slack
    (earlier, later) = (papers[..at].last_items(reach), papers[at + 1..].first_items(reach))
    if paper.folder_year == new_year.year - 1
        and earlier.any(other => is_year_before(other.period, paper.period, new_year))
        and not later.any(other => is_year_before(paper.period, other.period, new_year))
        and paper.period.plus_months(Cadence.yearly.months) is some(period) {
      places.push(Place { title: paper.title, cadence: :yearly, period })
    }
  }

  places
}
