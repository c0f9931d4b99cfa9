// Splits a file's name into what it is and when it's for, so that "Bank statement March 2026.pdf"
// and "bank_statement_2026-04.PDF" are seen to be two of a kind.
part days, months, passes, periods, years

import time { YearMonth }
import ../calendar { FinancialYear, Period, Year }
import ../titles { Title }
import ../words { Word, words_of }

// `has_year` is false if the name's date leaves its year out, or if there's no date.
pub data Reading { title: Title, period: Period?, has_year: Bool }

// The folder that the file is in supplies whatever its name leaves out, such as a month's year.
pub fn read(file_name: Str, folder: FinancialYear) -> Reading {
  name = Name(without_extension(file_name), folder)
    .with_times()
    .with_standard_dates()
    .with_breaks()
    .with_padded_months()
  PeriodMention { spans, period, has_year } = name.find_period()
  Reading { title: Title(name.without(spans)), period, has_year }
}

fn without_extension(file_name: Str) -> Str {
  (stem, after_dot) = file_name.cut_last('.')
  ending = after_dot?.lower_ascii() else return file_name
  is_extension = ending.size <= 7
    and ending.bytes.all(byte => byte.is_letter() or byte.is_digit())
    and ending.bytes.count(byte => byte.is_letter()) >= 2
    and not words_of(ending).any(word => month_named(word.text) is not none)
  if is_extension { stem } else { file_name }
}

// ## A name, word by word

type Name {
  text: Text,
  words: List<Word>,
  folder: FinancialYear,
  times: List<Span> = [],
  dates: List<DateMention> = [],
  breaks: List<Int> = [],  // The words that stand apart from the whole date before them.
}

fn Name.new(text: Str, folder: FinancialYear) -> Name {
  Name { text, words: words_of(text), folder }
}

// The words from `start` up to `end`, by their positions.
data Span { start: Int, end: Int }

fn Span.overlaps(self, other: Span) -> Bool { @start < other.end and other.start < @end }

// In a time of day, or past either end of the name, this is "", which is no part of any date.
fn Name.word(self, at: Int) -> Str {
  if @times.any(span => span.start <= at < span.end) { return "" }
  if @words.get(at) is some(word) { word.text } else { "" }
}

// The word, if a date that began earlier may go on to it.
fn Name.later_word(self, at: Int) -> Str {
  if @breaks.has(at) { "" } else { @word(at) }
}

fn Name.separator_before(self, at: Int) -> Str {
  if 0 < at < @words.size { @text[@words[at - 1].end..@words[at].start] } else { "" }
}

fn Name.without(self, spans: [Span]) -> Text {
  var title = "", kept_until = 0
  for at, word in @words {
    if spans.any(span => span.start <= at < span.end) { continue }
    gap = @text[kept_until..word.start]
    if not title.is_empty() {
      title.add(if gap is "" | "&" | " & " | "'" { gap } else { " " })
    }

    title.add(@text[word.start..word.end])
    kept_until = word.end
  }

  title
}

fn number_in(word: Str, least: Int, most: Int) -> Int? {
  if word.size <= 4 and word.to_int() is some(number) and least <= number <= most {
    number
  } else {
    none
  }
}

fn two_digits(word: Str, most: Int) -> Int? {
  if word.size == 2 { number_in(word, 1, most) } else { none }
}
