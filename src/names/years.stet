// Reads years and quarters.
part of names

// A number that's further than this from the folder's year is something else, as in "Form 1099".
const max_years_away = 20

data YearMention { span: Span, number: Year, is_financial: Bool }

fn Name.full_year(self, word: Str) -> Year? {
  Year.of(try number_in(word, @folder.year - max_years_away, @folder.year + max_years_away))
}

// Two digits could as well be a day, so they only stand for the folder's year or one beside it.
fn Name.short_year(self, word: Str) -> Year? {
  for year in @folder.year - 1..=@folder.year + 1 {
    if word == (year % 100).zero_pad(2) { return Year.of(year) }
  }

  none
}

// Reads 2026, FY2026, FY26, 2026-27 or 2026-2027. A quarter stands for the FY in Q3 26.
fn Name.year_at(self, start: Int) -> YearMention? {
  at = if @word(start) == "fy" { start + 1 } else { start }
  has_prefix = at > start
    or (@word(at).size == 2 and @quarter_at(at - 2) is not none and not @begins_any_date(at))
  number = try (@full_year(@word(at)) else if has_prefix { @short_year(@word(at)) } else { none })
  next_year = "{number + 1}"
  names_next = @word(at + 1) == next_year or @word(at + 1) == next_year[2..]

  // The 2031 of "Visa 2026-03 2031" is the title's.
  if @stands_apart(at) and not names_next { return none }
  end = if names_next { at + 2 } else { at + 1 }
  YearMention { span: Span { start, end }, number, is_financial: has_prefix or names_next }
}

// "March 2026-27" has a financial year, but "28 March 2026-27 April 2026" has two dates.
fn Name.begins_financial_year(self, at: Int) -> Bool {
  @year_at(at)?.is_financial == true and not @begins_any_date(at + 1)
}

fn Name.find_year(self) -> YearMention? {
  var years = List<YearMention>()
  for at in 0..@words.size {
    // The 2026 of 2025-2026 isn't a year of its own.
    if years.any(year => at < year.span.end) { continue }
    if @year_at(at) is some(year) { years.push(year) }
  }

  years.min_by(year => (year.number - @folder.year).abs())
}

// ## Quarters

data QuarterMention { span: Span, number: Int }

fn is_quarter_word(word: Str) -> Bool { word is "q" | "qtr" | "quarter" }

fn Name.quarter_at(self, at: Int) -> QuarterMention? {
  if not is_quarter_word(@word(at)) { return none }
  QuarterMention {
    span: Span { start: at, end: at + 2 },
    number: try number_in(@word(at + 1), 1, 4),
  }
}

fn Name.find_quarter(self) -> QuarterMention? {
  for at in 0..@words.size {
    if @quarter_at(at) is some(quarter) { return quarter }
  }

  none
}
