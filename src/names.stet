// Splits a file's name into what it is and when it's for, so that "Bank statement March 2026.pdf"
// and "bank_statement_2026-04.PDF" are seen to be two of a kind.
import time { YearMonth }
import unicode
import ./calendar { FinancialYear, Period, Year }
import ./fingerprints

// A name without its date and its extension. Titles that differ only in case, spacing or
// punctuation have the same key.
pub data Title { text: Text, key: Text }

pub fn Title.new(text: Str) -> Title {
  Title { text, key: fingerprints.of(words_of(unicode.name_key(text)).map(word => word.text)) }
}

// `has_year` is false if the name's date leaves its year out, or if there's no date.
pub data Reading { title: Title, period: Period?, has_year: Bool }

// The folder that the file is in supplies whatever its name leaves out, such as a month's year.
pub fn read(file_name: Str, folder: FinancialYear) -> Reading {
  name = Name(without_extension(file_name), folder)
    .with_times()
    .with_standard_dates()
    .with_breaks()
    .with_padded_months()
  PeriodMention { spans, period, has_year } = name.find_period()
  Reading { title: Title(name.without(spans)), period, has_year }
}

fn without_extension(file_name: Str) -> Str {
  (stem, after_dot) = file_name.cut_last('.')
  ending = after_dot?.lower_ascii() else return file_name
  is_extension = ending.size <= 7
    and ending.bytes.all(byte => byte.is_letter() or byte.is_digit())
    and ending.bytes.count(byte => byte.is_letter()) >= 2
    and not words_of(ending).any(word => month_named(word.text) is not none)
  if is_extension { stem } else { file_name }
}

// ## Words

// A run of letters or of digits, in lower case. `start` and `end` are its place in the name's
// bytes.
data Word { text: Text, start: Int, end: Int }

type CharKind = digit | letter | separator

fn kind_of(char: Char) -> CharKind {
  if char.is_digit() { return :digit }
  if char.is_space() or unicode.is_punctuation_or_symbol(char) { :separator } else { :letter }
}

fn words_of(text: Str) -> List<Word> {
  var words = List<Word>(), previous = CharKind.separator
  for (at, char) in unicode.char_indices(text) {
    kind = kind_of(char)
    if kind != :separator {
      if kind != previous { words.push(Word { text: "", start: at, end: at }) }
      edit word = words[words.size - 1]
      word.text.push_char(char.lower_ascii())
      word.end += char.utf8_size()
    }

    previous = kind
  }

  words
}

type Name {
  text: Text,
  words: List<Word>,
  folder: FinancialYear,
  times: List<Span> = [],
  dates: List<DateMention> = [],
  breaks: List<Int> = [],  // The words that stand apart from the whole date before them.
}

fn Name.new(text: Str, folder: FinancialYear) -> Name {
  Name { text, words: words_of(text), folder }
}

// The words from `start` up to `end`, by their positions.
data Span { start: Int, end: Int }

fn Span.overlaps(self, other: Span) -> Bool { @start < other.end and other.start < @end }

// In a time of day, or past either end of the name, this is "", which is no part of any date.
fn Name.word(self, at: Int) -> Str {
  if @times.any(span => span.start <= at < span.end) { return "" }
  if @words.get(at) is some(word) { word.text } else { "" }
}

// The word, if a date that began earlier may go on to it.
fn Name.later_word(self, at: Int) -> Str {
  if @breaks.has(at) { "" } else { @word(at) }
}

fn Name.separator_before(self, at: Int) -> Str {
  if 0 < at < @words.size { @text[@words[at - 1].end..@words[at].start] } else { "" }
}

fn Name.without(self, spans: [Span]) -> Text {
  var title = "", kept_until = 0
  for at, word in @words {
    if spans.any(span => span.start <= at < span.end) { continue }
    gap = @text[kept_until..word.start]
    if not title.is_empty() {
      title.add(if gap is "" | "&" | " & " | "'" { gap } else { " " })
    }

    title.add(@text[word.start..word.end])
    kept_until = word.end
  }

  title
}

// ## Times of day

// Finds the 10.11.26 of "2026-03-05 at 10.11.26".
fn Name.with_times(take self) -> Name {
  for at in 0..@words.size {
    if @word(at - 1) == "at"
        and (@date_at(at - 4) is not none or @numbered_month_at(at - 4)?.end == at - 1)
        and [at, at + 1, at + 2].all(part => number_in(@word(part), 0, 9999) is not none)
        and @separator_before(at + 1) == @separator_before(at + 2) {
      @times.push(Span { start: at, end: at + 3 })
    }
  }

  self
}

// ## Dates of three numbers

data DateMention { span: Span, year: Year, month: time.Month, day: time.Day }

// Finds the name's dates, and rewrites each like 2026-03-05, so that nothing after this can depend
// on how one was written. Every word keeps its position.
fn Name.with_standard_dates(self) -> Name {
  dates = @find_dates()
  var text = "", copied_until = 0
  for date in dates {
    text.add(@text[copied_until..@words[date.span.start].start])
    text.add("{date.year}-{date.month.zero_pad(2)}-{date.day.zero_pad(2)}")
    copied_until = @words[date.span.end - 1].end
  }

  text.add(@text[copied_until..])
  Name { ..Name(text, @folder), times: @times, dates }
}

// A longer run of numbers can be cut into dates in several ways. This prefers two dates side by
// side, as in 5-3-2026-6-4-26, then the date with more digits, as in Flat-1-2-2026-03-05, and then
// the one that begins with its year.
fn Name.find_dates(self) -> List<DateMention> {
  candidates = List.filled_by(@words.size, at => at).filter_map(at => @date_at(at))
  ranked = candidates.sorted_by(date => {
    Span { start, end } = date.span
    is_paired = candidates.any(other => other.span.start == end or other.span.end == start)
    (is_paired, @words[start..end].sum(word => word.text.size), @word(start).size == 4)
  })

  var dates = List<DateMention>()
  for date in reverse ranked {
    if not dates.any(other => other.span.overlaps(date.span)) { dates.push(date) }
  }

  dates.sorted_by(date => date.span.start)
}

// Reads 2026-3-5, 5.3.2026, 05-03-26 or 3.31.26. If it can, the day comes before the month.
fn Name.date_at(self, at: Int) -> DateMention? {
  joint = @separator_before(at + 1)
  if joint is not ("." | "-") or @separator_before(at + 2) != joint { return none }

  // In "VAT Q1-26-27", the 1 is the quarter's.
  if is_quarter_word(@word(at - 1)) and @separator_before(at) == "" { return none }

  (first, second, third) = (@word(at), @word(at + 1), @word(at + 2))
  span = Span { start: at, end: at + 3 }
  if @full_year(first) is some(year) { return date_of(span, year, month: second, day: third) }
  year = try (@full_year(third) else @short_year(third))
  date_of(span, year, month: second, day: first) else date_of(span, year, month: first, day: second)
}

fn date_of(span: Span, year: Year, month: Str, day: Str) -> DateMention? {
  if month.size > 2 or day.size > 2 { return none }
  DateMention { span, year, month: try number_in(month, 1, 12), day: try number_in(day, 1, 31) }
}

// ## Numbers after a date

// What's between two words, from the narrowest: "-" or ".", then "_", then " ", and then " - ".
type Gap = mark | underscore | space | wide

fn Name.gap_before(self, at: Int) -> Gap {
  separator = @separator_before(at)
  if separator == " " { return :space }
  if separator.has(' ') { :wide } else if separator.has('_') { :underscore } else { :mark }
}

fn Gap.is_wider_than(self, other: Gap) -> Bool { Int(self) > Int(other) }

// A date is whole once it has its month or quarter and a four-digit year. This finds where such
// dates stop, so that none of their numbers makes another with the 10 of "March 2026 - 10 High St".
fn Name.with_breaks(take self) -> Name {
  var next_start = 0
  for start in 0..@words.size {
    if start < next_start { continue }
    if @trailing_year(start) is some(year) {
      if @break_after_trailing_year(start, year) is some(at) { @breaks.push(at) }

      // The year may lead a date too, as in "Anna May 2026-03", but not in "Jan 2026-Mar 26".
      next_start = if @month_at(year + 1) is none { year } else { year + 1 }
    } else if @full_year(@word(start)) is not none {
      if @break_after_leading_year(start) is some(at) { @breaks.push(at) }

      // In "2026_03-2026_04", the 03-2026 is no date.
      if @numbered_month_at(start) is some(month)
          and @numbered_month_at(month.end) is not none
          and @gap_before(month.end + 1) != :wide {
        next_start = month.end
      }
    }
  }

  self
}

// The position of the year in March 2026, 31_03_2026, 3-2026 or Q1 FY2026.
fn Name.trailing_year(self, start: Int) -> Int? {
  after_month = if @quarter_at(start) is some(quarter) {
    quarter.span.end
  } else if @is_short_month(start) {
    start + 1
  } else {
    month = try @month_at(start)
    if month.year is none { month.end } else { month.end - 1 }
  }

  at = if @word(after_month) == "fy" { after_month + 1 } else { after_month }
  @full_year(@word(at)).map(_ => at)
}

fn Name.break_after_trailing_year(self, start: Int, year: Int) -> Int? {
  // "Anna May 2026 03 14" is for March.
  is_even = @separator_before(year + 1) == @separator_before(year + 2)
  if is_even and @numbered_month_at(year)?.end == year + 3 { return none }

  // In "March 2026-2027 - 10 High St", the date stops after its second year.
  has_second_year = @year_at(year)?.span.end == year + 2
    and @word(year + 1).size == 4
    and @gap_before(year + 2).is_wider_than(@gap_before(year + 1))
  @break_after(Span { start, end: if has_second_year { year + 2 } else { year + 1 } })
}

// Such a date goes on over any gap that's no wider than its own, as in "2026 03 14".
fn Name.break_after_leading_year(self, start: Int) -> Int? {
  own_gap = @gap_before(start + 1)
  end = try @leading_year_ends(start).first_where(at => @gap_before(at).is_wider_than(own_gap))
  @break_after(Span { start, end })
}

// Where a date that begins with this year could stop: after its month or quarter, or after its day.
fn Name.leading_year_ends(self, start: Int) -> List<Int> {
  if @numbered_month_at(start) is some(month) { return [start + 2, month.end] }
  end = if @quarter_at(start + 1) is some(quarter) {
    quarter.span.end
  } else if month_named(@word(start + 1)) is not none and not @is_surely_day(start + 2) {
    start + 2
  } else {
    return []
  }

  // In "Visa_2031_March 2026" and "Visa 2031 March, 2026", the first number isn't the year.
  has_own_year = @trailing_year(start + 1) is not none and @separator_before(end) is " " | ", "
  if has_own_year and @gap_before(start + 1) != :mark { [] } else { [end] }
}

fn Name.break_after(self, date: Span) -> Int? {
  at = date.end
  is_apart = match @gap_before(at) {
    :mark => false
    :underscore => @has_joined_numbers(date)
    :space | :wide => true
  }

  if is_apart and not @begins_second_date(at) { at } else { none }
}

// With no year, "14 May" could as well be the start of an address.
fn Name.begins_second_date(self, at: Int) -> Bool {
  @month_at(at)?.year is not none
    or @trailing_year(at) is not none
    or (@full_year(@word(at)) is not none and not @leading_year_ends(at).is_empty())
}

// This is true of 2026-03 and 14.Mar.2026, and not of 2026_03 or Mar-2026.
fn Name.has_joined_numbers(self, date: Span) -> Bool {
  if @words[date.start..date.end].count(word => word.text[0].is_digit()) < 2 { return false }
  for at in date.start + 1..date.end {
    if @separator_before(at) is "-" | "." { return true }
  }

  false
}

// ## Months of one digit

// Rewrites 1-2026 as 01-2026. Every word keeps its position.
fn Name.with_padded_months(take self) -> Name {
  digits = List.filled_by(@words.size, at => at).filter(at => @is_short_month(at))
  if digits.is_empty() { return self }

  // Another date keeps its numbers, as in March 5-2026 and Flat-1-2026-03.
  taken = @month_spans()
  var text = copy @text
  for at in reverse digits {
    if not taken.any(span => span.overlaps(Span { start: at, end: at + 2 })) {
      text.insert(@words[at].start, "0")
    }
  }

  Name { ..self, words: words_of(text), text }
}

fn Name.is_short_month(self, at: Int) -> Bool {
  @word(at).size == 1
    and number_in(@word(at), 1, 9) is not none
    and @separator_before(at + 1) is "-" | "."
    and @full_year(@word(at + 1)) is not none
    and (at == 0 or @separator_before(at) != "")
    and @quarter_at(at - 1) is none
}

// The words that give each month. Where two would share one, the later has it, and then the longer.
fn Name.month_spans(self) -> List<Span> {
  starts = List.filled_by(@words.size, at => at)
  candidates =
    starts.filter_map(start => @month_at(start).map(month => Span { start, end: month.end }))
  var spans = List<Span>()
  for span in reverse candidates.sorted_by(found => (found.end, -found.start)) {
    if not spans.any(other => other.overlaps(span)) { spans.push(span) }
  }

  spans
}

// ## Periods

// `spans` is the words that gave the period.
data PeriodMention { spans: List<Span>, period: Period?, has_year: Bool }

// A month with no year beside it counts for less than a quarter, since it may be someone's name, as
// in "May Ltd VAT Q1".
fn Name.find_period(self) -> PeriodMention {
  year = @find_year()
  financial_year = FinancialYear { ..@folder, year: year?.number else @folder.year }
  first_month = if year?.is_financial == false { 1 } else { @folder.first_month }
  months = @find_months(FinancialYear { ..financial_year, first_month })
  quarter = @find_quarter()

  var spans = List<Span>()
  if quarter is some(found) { spans.push(found.span) }
  if months is some(found) and found.last_has_year {
    return PeriodMention { spans: spans + [found.span], period: found.period, has_year: true }
  }

  has_year = year is not none
  if year is some(found) { spans.push(found.span) }
  if quarter is some(found) {
    return PeriodMention { spans, period: financial_year.quarter(found.number), has_year }
  }

  if months is some(found) {
    spans.push(found.span)
    return PeriodMention { spans, period: found.period, has_year: has_year or found.first_has_year }
  }

  PeriodMention { spans, period: year.map(_ => financial_year.period()), has_year }
}

data QuarterMention { span: Span, number: Int }

fn is_quarter_word(word: Str) -> Bool { word is "q" | "qtr" | "quarter" }

fn Name.quarter_at(self, at: Int) -> QuarterMention? {
  if not is_quarter_word(@word(at)) { return none }
  QuarterMention {
    span: Span { start: at, end: at + 2 },
    number: try number_in(@word(at + 1), 1, 4),
  }
}

fn Name.find_quarter(self) -> QuarterMention? {
  for at in 0..@words.size {
    if @quarter_at(at) is some(quarter) { return quarter }
  }

  none
}

fn number_in(word: Str, least: Int, most: Int) -> Int? {
  if word.size <= 4 and word.to_int() is some(number) and least <= number <= most {
    number
  } else {
    none
  }
}

fn two_digits(word: Str, most: Int) -> Int? {
  if word.size == 2 { number_in(word, 1, most) } else { none }
}

// ## Years

// A number that's further than this from the folder's year is something else, as in "Form 1099".
const max_years_away = 20

data YearMention { span: Span, number: Year, is_financial: Bool }

fn Name.full_year(self, word: Str) -> Year? {
  Year.of(try number_in(word, @folder.year - max_years_away, @folder.year + max_years_away))
}

// Two digits could as well be a day, so they only stand for the folder's year or one beside it.
fn Name.short_year(self, word: Str) -> Year? {
  for year in @folder.year - 1..=@folder.year + 1 {
    if word == (year % 100).zero_pad(2) { return Year.of(year) }
  }

  none
}

// Reads 2026, FY2026, FY26, 2026-27 or 2026-2027. A quarter stands for the FY in Q3 26.
fn Name.year_at(self, start: Int) -> YearMention? {
  at = if @word(start) == "fy" { start + 1 } else { start }
  has_prefix =
    at > start or (@word(at).size == 2 and @quarter_at(at - 2) is not none and not @begins_date(at))
  number = try (@full_year(@word(at)) else if has_prefix { @short_year(@word(at)) } else { none })
  next_year = "{number + 1}"
  names_next = @word(at + 1) == next_year or @word(at + 1) == next_year[2..]
  if @breaks.has(at) and not names_next { return none }
  end = if names_next { at + 2 } else { at + 1 }
  YearMention { span: Span { start, end }, number, is_financial: has_prefix or names_next }
}

fn Name.find_year(self) -> YearMention? {
  var years = List<YearMention>()
  for at in 0..@words.size {
    // The 2026 of 2025-2026 isn't a year of its own.
    if years.any(year => at < year.span.end) { continue }
    if @year_at(at) is some(year) { years.push(year) }
  }

  years.min_by(year => (year.number - @folder.year).abs())
}

// ## Months

const month_names: List<Text> = [
  "january", "february", "march", "april", "may", "june", "july", "august", "september", "october",
  "november", "december",
]

fn month_named(word: Str) -> Int? {
  if word == "sept" { return 9 }
  month_names.find_where(name => word == name or word == name[..3]).map(index => index + 1)
}

// `end` is the position of the word after it.
data MonthMention { month: time.Month, year: Year?, end: Int }

// Reads 202603 or 20260331.
fn Name.compact_month_at(self, at: Int) -> MonthMention? {
  word = @word(at)
  if not word.is_ascii() { return none }
  if not (word.size == 6 or (word.size == 8 and two_digits(word[6..], 31) is not none)) {
    return none
  }

  MonthMention {
    month: try two_digits(word[4..6], 12),
    year: try @full_year(word[..4]),
    end: at + 1,
  }
}

// Reads 2026-03, 2026-03-31, 03-2026, 31_03_2026 or 03 31 2026. If it can, the day comes first.
fn Name.numbered_month_at(self, at: Int) -> MonthMention? {
  (first, second, third) = (@word(at), @later_word(at + 1), @later_word(at + 2))
  if @full_year(first) is some(year) {
    end = if two_digits(third, 31) is none { at + 2 } else { at + 3 }
    return MonthMention { month: try two_digits(second, 12), year, end }
  }

  // With a space, as in "Flat 12 2026", the number belongs to the title.
  if @full_year(second) is some(year) and not @separator_before(at + 1).has(' ') {
    return MonthMention { month: try two_digits(first, 12), year, end: at + 2 }
  }

  if two_digits(first, 31) is none or two_digits(second, 31) is none { return none }
  month = try (two_digits(second, 12) else two_digits(first, 12))
  MonthMention { month, year: try @full_year(third), end: at + 3 }
}

// Whether this is a day such as 5th.
fn Name.is_ordinal(self, at: Int) -> Bool {
  number_in(@word(at), 1, 31) is not none and @word(at + 1) is "st" | "nd" | "rd" | "th"
}

// Skips a day such as 05, 31 or 5th. A single digit is left, as it is in "Flat 1 March 2026".
fn Name.skip_day(self, at: Int) -> Int {
  if number_in(@word(at), 1, 31) is none { return at }
  if @is_ordinal(at) { return at + 2 }
  is_day = @word(at).size == 2 or @full_year(@word(at + 1)) is not none or @is_surely_day(at)
  if is_day { at + 1 } else { at }
}

// After a month's name, 25 could be a year, but not in "March 25th" or "Feb 25 - Mar 24, 2026".
fn Name.is_surely_day(self, at: Int) -> Bool {
  if number_in(@word(at), 1, 31) is none or month_named(@word(at - 1)) is none { return false }

  // The St of "Mar 25 St Albans" is no suffix.
  if @is_ordinal(at) {
    return @separator_before(at + 1) == "" or @full_year(@word(at + 2)) is not none
  }

  last = @after_range_joint(at + 1) else return false
  after_day = if @is_ordinal(last + 1) { last + 3 } else { last + 2 }
  month_named(@word(last)) is not none
    and number_in(@word(last + 1), 1, 31) is not none
    and @full_year(@word(after_day)) is not none
}

// Reads March, Mar 26, March 2026, 31 March 2026 or March 5th, 2026.
fn Name.named_month_at(self, start: Int) -> MonthMention? {
  at = @skip_day(start)
  month = try month_named(@word(at))
  if @breaks.has(at + 1) { return MonthMention { month, year: none, end: at + 1 } }

  // In "26 Feb - 25 Mar", 25 is March's day.
  if @short_year(@word(at + 1)) is some(year)
      and not @is_surely_day(at + 1)
      and @full_year(@word(at + 2)) is none
      and not (month_named(@word(at + 2)) is not none and @separator_before(at + 2) == " ") {
    return MonthMention { month, year, end: at + 2 }
  }

  end = if at == start { @skip_day(at + 1) } else { at + 1 }

  // A financial year is left for `find_year`, since the month may be in its second calendar year.
  year = if @begins_financial_year(end) { none } else { @full_year(@later_word(end)) }
  MonthMention { month, year, end: if year is none { end } else { end + 1 } }
}

// In "Q3 25 Oct 2026", 25 begins a date, so it isn't a year.
fn Name.begins_date(self, at: Int) -> Bool {
  @numbered_month_at(at) is not none or month_named(@word(@skip_day(at))) is not none
}

// "March 2026-27" has a financial year, but "28 March 2026-27 April 2026" has two dates.
fn Name.begins_financial_year(self, at: Int) -> Bool {
  @year_at(at)?.is_financial == true and not @begins_date(at + 1)
}

fn Name.month_at(self, at: Int) -> MonthMention? {
  // A date's numbers don't begin another, so "2026-03-05 2025 return" isn't for May 2025.
  if @dates.any(date => date.span.start < at < date.span.end) { return none }

  // Nor does the day in "March_05_2026_27".
  is_day = month_named(@word(at - 1)) is not none and @skip_day(at) > at
  if is_day and @begins_financial_year(at + 1) { return none }
  @compact_month_at(at) else @numbered_month_at(at) else @named_month_at(at)
}

// One month, or a range such as Jan-Mar 2026.
data MonthsMention { span: Span, period: Period, first_has_year: Bool, last_has_year: Bool }

fn Name.months_at(self, start: Int, default_year: FinancialYear) -> MonthsMention? {
  first = try @month_at(start)
  last = @range_end(start, first) else first
  months_between(start, first, last, default_year)
    else months_between(start, first, first, default_year)
}

// Returns none if they run backward.
fn months_between(
  start: Int,
  first: MonthMention,
  last: MonthMention,
  default_year: FinancialYear,
) -> MonthsMention? {
  last_month = last.resolve(default_year.period().last)
  MonthsMention {
    span: Span { start, end: last.end },
    period: try Period.between(first.resolve(last_month), last_month),
    first_has_year: first.year is not none,
    last_has_year: last.year is not none,
  }
}

// The month that's joined to `first`, which begins at `start`.
fn Name.range_end(self, start: Int, first: MonthMention) -> MonthMention? {
  // Two digits after 2026-03 begin no range, as in "2026-03 - 14 May Street".
  is_year_and_month = first.end == start + 2 and @full_year(@word(start)) is not none
  if is_year_and_month and two_digits(@word(first.end), 31) is not none { return none }

  at = try @after_range_joint(first.end)
  last = try @month_at(at)

  // After numbers, a month's name by itself is someone's name, as in "31.3.26 - May Ltd".
  is_lone_name = last.year is none and last.end == at + 1
  if is_lone_name and @named_month_at(start) is none { none } else { last }
}

// Where a range's second date would begin, if its first has `end`.
fn Name.after_range_joint(self, end: Int) -> Int? {
  if @word(end) == "to" { return end + 1 }
  if @has_range_mark_before(end) { end } else { none }
}

// An underscore often stands for a space, as in "Mrs_May_2026-09-30", so it only joins two dates of
// three numbers.
fn Name.has_range_mark_before(self, at: Int) -> Bool {
  separator = @separator_before(at)
  if separator != "_" { return separator.trim() is "-" | "–" | ".." }
  @dates.any(date => date.span.end == at) and @dates.any(date => date.span.start == at)
}

// Prefers months that have a year, then the last in the name, and then the longest.
fn Name.find_months(self, default_year: FinancialYear) -> MonthsMention? {
  mentions = List.filled_by(@words.size, at => at).filter_map(at => @months_at(at, default_year))
  mentions.max_by(months => (months.last_has_year, months.span.end, -months.span.start))
}

// A month with no year is the latest such month that isn't after `limit`.
fn MonthMention.resolve(self, limit: YearMonth) -> YearMonth {
  if @year is some(year) { return YearMonth { year, month: @month } }
  YearMonth { year: if @month <= limit.month { limit.year } else { limit.year - 1 }, month: @month }
}
