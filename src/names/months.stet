// Reads one month, by its name or in numbers.
part of names

const month_names: List<Text> = [
  "january", "february", "march", "april", "may", "june", "july", "august", "september", "october",
  "november", "december",
]

fn month_named(word: Str) -> Int? {
  if word == "sept" { return 9 }
  month_names.find_where(name => word == name or word == name[..3]).map(index => index + 1)
}

// `end` is the position of the word after it.
data MonthMention { month: time.Month, year: Year?, end: Int }

// Reads 202603 or 20260331.
fn Name.compact_month_at(self, at: Int) -> MonthMention? {
  word = @word(at)
  if not word.is_ascii() { return none }
  if not (word.size == 6 or (word.size == 8 and two_digits(word[6..], 31) is not none)) {
    return none
  }

  MonthMention {
    month: try two_digits(word[4..6], 12),
    year: try @full_year(word[..4]),
    end: at + 1,
  }
}

// Reads 2026-03, 2026-03-31, 03-2026, 31_03_2026 or 03 31 2026. If it can, the day comes first.
fn Name.numbered_month_at(self, at: Int) -> MonthMention? {
  if @stands_apart(at + 1) { return none }
  (first, second) = (@word(at), @word(at + 1))
  third = if @stands_apart(at + 2) { "" } else { @word(at + 2) }
  if @full_year(first) is some(year) {
    end = if two_digits(third, 31) is none { at + 2 } else { at + 3 }
    return MonthMention { month: try two_digits(second, 12), year, end }
  }

  // With a space, as in "Flat 12 2026", the number belongs to the title.
  if @full_year(second) is some(year) and not @separator_before(at + 1).has(' ') {
    return MonthMention { month: try two_digits(first, 12), year, end: at + 2 }
  }

  if two_digits(first, 31) is none or two_digits(second, 31) is none { return none }
  month = try (two_digits(second, 12) else two_digits(first, 12))
  MonthMention { month, year: try @full_year(third), end: at + 3 }
}

// Reads March, Mar 26, March 2026, 31 March 2026 or March 5th, 2026.
fn Name.named_month_at(self, start: Int) -> MonthMention? {
  at = @skip_day(start)
  month = try month_named(@word(at))
  if @stands_apart(at + 1) { return MonthMention { month, year: none, end: at + 1 } }

  // In "26 Feb - 25 Mar", 25 is March's day.
  if @short_year(@word(at + 1)) is some(year)
      and @day_at(at + 1)?.is_certain != true
      and @full_year(@word(at + 2)) is none
      and not (month_named(@word(at + 2)) is not none and @separator_before(at + 2) == " ") {
    return MonthMention { month, year, end: at + 2 }
  }

  end = if at == start { @skip_day(at + 1) } else { at + 1 }

  // A financial year is left for `find_year`, since the month may be in its second calendar year.
  year = if @stands_apart(end) or @begins_financial_year(end) {
    none
  } else {
    @full_year(@word(end))
  }

  MonthMention { month, year, end: if year is none { end } else { end + 1 } }
}

fn Name.month_at(self, at: Int) -> MonthMention? {
  // A date's numbers don't begin another, so "2026-03-05 2025 return" isn't for May 2025.
  if @dates.any(date => date.span.start < at < date.span.end) { return none }
  month = try (@compact_month_at(at) else @numbered_month_at(at) else @named_month_at(at))

  // In "March_05_2026_27", 05 is March's day, and so isn't May.
  if @day_at(at)?.follows_month == true and @begins_financial_year(at + 1) { none } else { month }
}

// ## Where a date begins

// Any month will do, with or without a year. This keeps the 25 of "Q3 25 Oct" from being a year.
fn Name.begins_any_date(self, at: Int) -> Bool {
  @numbered_month_at(at) is not none or month_named(@word(@skip_day(at))) is not none
}

// This asks for a year too. It's for what follows a whole date, where "14 May" could as well be the
// start of an address.
fn Name.begins_date_with_year(self, at: Int) -> Bool {
  @month_at(at)?.year is not none
    or @trailing_year(at) is not none
    or (@full_year(@word(at)) is not none and not @leading_year_ends(at).is_empty())
}
