// Splits a file's name into what it is and when it's for, so that "Bank statement March 2026.pdf"
// and "bank_statement_2026-04.PDF" are seen to be two of a kind.
//
// passes.stet prepares a name, and periods.stet then chooses its period. Both ask days.stet,
// months.stet and years.stet what can be read at a position, with methods such as `month_at`.
part days, months, passes, periods, years

import time { YearMonth }
import ../calendar { FinancialYear, Period, Year }
import ../titles { Title }
import ../words { Word, words_of }

// `has_year` is false if the name's date leaves its year out, or if there's no date.
pub data Reading { title: Title, period: Period?, has_year: Bool }

// The folder that the file is in supplies whatever its name leaves out, such as a month's year.
pub fn read(file_name: Str, folder: FinancialYear) -> Reading {
  // Each pass relies on the ones before it:
  // 1. Times are hidden first, or 10.11.26 would be rewritten as a date.
  // 2. Dates of three numbers are put in one form, so that no later pass sees their spelling.
  // 3. Breaks are found after whole dates, which 5.3.26 is only once it has its four-digit year.
  // 4. A lone digit is padded to a month only if no other date has it, and breaks say where those
  //    dates stop.
  name = Name(without_extension(file_name), folder)
    .with_times()
    .with_standard_dates()
    .with_breaks()
    .with_padded_months()
  PeriodMention { spans, period, has_year } = name.find_period()
  Reading { title: Title(name.without(spans)), period, has_year }
}

fn without_extension(file_name: Str) -> Str {
  (stem, after_dot) = file_name.cut_last('.')
  ending = after_dot?.lower_ascii() else return file_name
  is_extension = ending.size <= 7
    and ending.bytes.all(byte => byte.is_letter() or byte.is_digit())
    and ending.bytes.count(byte => byte.is_letter()) >= 2
    and not words_of(ending).any(word => month_named(word.text) is not none)
  if is_extension { stem } else { file_name }
}

// ## A name, word by word

type Name {
  text: Text,
  words: List<Word>,
  folder: FinancialYear,

  // The passes fill these in. None of them changes a word's position.
  times: List<Span> = [],  // Only `word` reads this.
  dates: List<DateMention> = [],
  breaks: List<Int> = [],  // Only `stands_apart` reads this.
}

fn Name.new(text: Str, folder: FinancialYear) -> Name {
  Name { text, words: words_of(text), folder }
}

// The words from `start` up to `end`, by their positions.
data Span { start: Int, end: Int }

fn Span.overlaps(self, other: Span) -> Bool { @start < other.end and other.start < @end }

// In a time of day, or past either end of the name, this is "", which is no part of any date.
fn Name.word(self, at: Int) -> Str {
  if @times.any(span => span.start <= at < span.end) { return "" }
  if @words.get(at) is some(word) { word.text } else { "" }
}

// Whether there's a break between this word and a whole date before it. Unlike a time, such a word
// isn't hidden, since it may begin something of its own. So a reader asks before it goes on to one.
fn Name.stands_apart(self, at: Int) -> Bool { @breaks.has(at) }

fn Name.separator_before(self, at: Int) -> Str {
  if 0 < at < @words.size { @text[@words[at - 1].end..@words[at].start] } else { "" }
}

fn Name.without(self, spans: [Span]) -> Text {
  var title = "", kept_until = 0
  for at, word in @words {
    if spans.any(span => span.start <= at < span.end) { continue }
    gap = @text[kept_until..word.start]
    if not title.is_empty() {
      title.add(if gap is "" | "&" | " & " | "'" { gap } else { " " })
    }

    title.add(@text[word.start..word.end])
    kept_until = word.end
  }

  title
}

fn number_in(word: Str, least: Int, most: Int) -> Int? {
  if word.size <= 4 and word.to_int() is some(number) and least <= number <= most {
    number
  } else {
    none
  }
}

fn two_digits(word: Str, most: Int) -> Int? {
  if word.size == 2 { number_in(word, 1, most) } else { none }
}
