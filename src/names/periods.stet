// Chooses a name's period from the months, quarters and years that it mentions.
part of names

// `spans` is the words that gave the period.
data PeriodMention { spans: List<Span>, period: Period?, has_year: Bool }

// A month with no year beside it counts for less than a quarter, since it may be someone's name, as
// in "May Ltd VAT Q1".
fn Name.find_period(self) -> PeriodMention {
  year = @find_year()
  financial_year = FinancialYear { ..@folder, year: year?.number else @folder.year }
  first_month = if year?.is_financial == false { 1 } else { @folder.first_month }
  months = @find_months(FinancialYear { ..financial_year, first_month })
  quarter = @find_quarter()

  var spans = List<Span>()
  if quarter is some(found) { spans.push(found.span) }
  if months is some(found) and found.last_has_year {
    return PeriodMention { spans: spans + [found.span], period: found.period, has_year: true }
  }

  has_year = year is not none
  if year is some(found) { spans.push(found.span) }
  if quarter is some(found) {
    return PeriodMention { spans, period: financial_year.quarter(found.number), has_year }
  }

  if months is some(found) {
    spans.push(found.span)
    return PeriodMention { spans, period: found.period, has_year: has_year or found.first_has_year }
  }

  PeriodMention { spans, period: year.map(_ => financial_year.period()), has_year }
}

// ## Months and their ranges

// One month, or a range such as Jan-Mar 2026.
data MonthsMention { span: Span, period: Period, first_has_year: Bool, last_has_year: Bool }

fn Name.months_at(self, start: Int, default_year: FinancialYear) -> MonthsMention? {
  first = try @month_at(start)
  last = @range_end(start, first) else first
  months_between(start, first, last, default_year)
    else months_between(start, first, first, default_year)
}

// Returns none if they run backward.
fn months_between(
  start: Int,
  first: MonthMention,
  last: MonthMention,
  default_year: FinancialYear,
) -> MonthsMention? {
  last_month = last.resolve(default_year.period().last)
  MonthsMention {
    span: Span { start, end: last.end },
    period: try Period.between(first.resolve(last_month), last_month),
    first_has_year: first.year is not none,
    last_has_year: last.year is not none,
  }
}

// The month that's joined to `first`, which begins at `start`.
fn Name.range_end(self, start: Int, first: MonthMention) -> MonthMention? {
  // Two digits after 2026-03 begin no range, as in "2026-03 - 14 May Street".
  is_year_and_month = first.end == start + 2 and @full_year(@word(start)) is not none
  if is_year_and_month and two_digits(@word(first.end), 31) is not none { return none }

  at = try @after_range_joint(first.end)
  last = try @month_at(at)

  // After numbers, a month's name by itself is someone's name, as in "31.3.26 - May Ltd".
  is_lone_name = last.year is none and last.end == at + 1
  if is_lone_name and @named_month_at(start) is none { none } else { last }
}

// Where a range's second date would begin, if its first has `end`.
fn Name.after_range_joint(self, end: Int) -> Int? {
  if @word(end) == "to" { return end + 1 }
  if @has_range_mark_before(end) { end } else { none }
}

// An underscore often stands for a space, as in "Mrs_May_2026-09-30", so it only joins two dates of
// three numbers.
fn Name.has_range_mark_before(self, at: Int) -> Bool {
  separator = @separator_before(at)
  if separator != "_" { return separator.trim() is "-" | "–" | ".." }
  @dates.any(date => date.span.end == at) and @dates.any(date => date.span.start == at)
}

// Prefers months that have a year, then the last in the name, and then the longest.
fn Name.find_months(self, default_year: FinancialYear) -> MonthsMention? {
  mentions = List.filled_by(@words.size, at => at).filter_map(at => @months_at(at, default_year))
  mentions.max_by(months => (months.last_has_year, months.span.end, -months.span.start))
}

// A month with no year is the latest such month that isn't after `limit`.
fn MonthMention.resolve(self, limit: YearMonth) -> YearMonth {
  if @year is some(year) { return YearMonth { year, month: @month } }
  YearMonth { year: if @month <= limit.month { limit.year } else { limit.year - 1 }, month: @month }
}
