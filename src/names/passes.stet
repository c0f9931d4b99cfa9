// The four passes that `read` makes over a name before it looks for the period.
part of names

// ## Times of day

// Finds the 10.11.26 of "2026-03-05 at 10.11.26".
fn Name.with_times(take self) -> Name {
  for at in 0..@words.size {
    if @word(at - 1) == "at"
        and (@date_at(at - 4) is not none or @numbered_month_at(at - 4)?.end == at - 1)
        and [at, at + 1, at + 2].all(part => number_in(@word(part), 0, 9999) is not none)
        and @separator_before(at + 1) == @separator_before(at + 2) {
      @times.push(Span { start: at, end: at + 3 })
    }
  }

  self
}

// ## Dates of three numbers

data DateMention { span: Span, year: Year, month: time.Month, day: time.Day }

// Finds the name's dates, and rewrites each like 2026-03-05, so that nothing after this can depend
// on how one was written. Every word keeps its position.
fn Name.with_standard_dates(self) -> Name {
  dates = @find_dates()
  var text = "", copied_until = 0
  for date in dates {
    text.add(@text[copied_until..@words[date.span.start].start])
    text.add("{date.year}-{date.month.zero_pad(2)}-{date.day.zero_pad(2)}")
    copied_until = @words[date.span.end - 1].end
  }

  text.add(@text[copied_until..])
  Name { ..Name(text, @folder), times: @times, dates }
}

// A longer run of numbers can be cut into dates in several ways. This prefers two dates side by
// side, as in 5-3-2026-6-4-26, then the date with more digits, as in Flat-1-2-2026-03-05, and then
// the one that begins with its year.
fn Name.find_dates(self) -> List<DateMention> {
  candidates = List.filled_by(@words.size, at => at).filter_map(at => @date_at(at))
  ranked = candidates.sorted_by(date => {
    Span { start, end } = date.span
    is_paired = candidates.any(other => other.span.start == end or other.span.end == start)
    (is_paired, @words[start..end].sum(word => word.text.size), @word(start).size == 4)
  })

  var dates = List<DateMention>()
  for date in reverse ranked {
    if not dates.any(other => other.span.overlaps(date.span)) { dates.push(date) }
  }

  dates.sorted_by(date => date.span.start)
}

// Reads 2026-3-5, 5.3.2026, 05-03-26 or 3.31.26. If it can, the day comes before the month.
fn Name.date_at(self, at: Int) -> DateMention? {
  joint = @separator_before(at + 1)
  if joint is not ("." | "-") or @separator_before(at + 2) != joint { return none }

  // In "VAT Q1-26-27", the 1 is the quarter's.
  if is_quarter_word(@word(at - 1)) and @separator_before(at) == "" { return none }

  (first, second, third) = (@word(at), @word(at + 1), @word(at + 2))
  span = Span { start: at, end: at + 3 }
  if @full_year(first) is some(year) { return date_of(span, year, month: second, day: third) }
  year = try (@full_year(third) else @short_year(third))
  date_of(span, year, month: second, day: first) else date_of(span, year, month: first, day: second)
}

fn date_of(span: Span, year: Year, month: Str, day: Str) -> DateMention? {
  if month.size > 2 or day.size > 2 { return none }
  DateMention { span, year, month: try number_in(month, 1, 12), day: try number_in(day, 1, 31) }
}

// ## Numbers after a date

// What's between two words, from the narrowest: "-" or ".", then "_", then " ", and then " - ".
type Gap = mark | underscore | space | wide

fn Name.gap_before(self, at: Int) -> Gap {
  separator = @separator_before(at)
  if separator == " " { return :space }
  if separator.has(' ') { :wide } else if separator.has('_') { :underscore } else { :mark }
}

fn Gap.is_wider_than(self, other: Gap) -> Bool { Int(self) > Int(other) }

// A date is whole once it has its month or quarter and a four-digit year. This finds where such
// dates stop, so that none of their numbers makes another with the 10 of "March 2026 - 10 High St".
fn Name.with_breaks(take self) -> Name {
  var next_start = 0
  for start in 0..@words.size {
    if start < next_start { continue }
    if @trailing_year(start) is some(year) {
      if @break_after_trailing_year(start, year) is some(at) { @breaks.push(at) }

      // The year may lead a date too, as in "Anna May 2026-03", but not in "Jan 2026-Mar 26".
      next_start = if @month_at(year + 1) is none { year } else { year + 1 }
    } else if @full_year(@word(start)) is not none {
      if @break_after_leading_year(start) is some(at) { @breaks.push(at) }

      // In "2026_03-2026_04", the 03-2026 is no date.
      if @numbered_month_at(start) is some(month)
          and @numbered_month_at(month.end) is not none
          and @gap_before(month.end + 1) != :wide {
        next_start = month.end
      }
    }
  }

  self
}

// The position of the year in March 2026, 31_03_2026, 3-2026 or Q1 FY2026.
fn Name.trailing_year(self, start: Int) -> Int? {
  after_month = if @quarter_at(start) is some(quarter) {
    quarter.span.end
  } else if @is_short_month(start) {
    start + 1
  } else {
    month = try @month_at(start)
    if month.year is none { month.end } else { month.end - 1 }
  }

  at = if @word(after_month) == "fy" { after_month + 1 } else { after_month }
  @full_year(@word(at)).map(_ => at)
}

fn Name.break_after_trailing_year(self, start: Int, year: Int) -> Int? {
  // "Anna May 2026 03 14" is for March.
  is_even = @separator_before(year + 1) == @separator_before(year + 2)
  if is_even and @numbered_month_at(year)?.end == year + 3 { return none }

  // In "March 2026-2027 - 10 High St", the date stops after its second year.
  has_second_year = @year_at(year)?.span.end == year + 2
    and @word(year + 1).size == 4
    and @gap_before(year + 2).is_wider_than(@gap_before(year + 1))
  @break_after(Span { start, end: if has_second_year { year + 2 } else { year + 1 } })
}

// Such a date goes on over any gap that's no wider than its own, as in "2026 03 14".
fn Name.break_after_leading_year(self, start: Int) -> Int? {
  own_gap = @gap_before(start + 1)
  end = try @leading_year_ends(start).first_where(at => @gap_before(at).is_wider_than(own_gap))
  @break_after(Span { start, end })
}

// Where a date that begins with this year could stop: after its month or quarter, or after its day.
fn Name.leading_year_ends(self, start: Int) -> List<Int> {
  if @numbered_month_at(start) is some(month) { return [start + 2, month.end] }
  end = if @quarter_at(start + 1) is some(quarter) {
    quarter.span.end
  } else if month_named(@word(start + 1)) is not none and @day_at(start + 2)?.is_certain != true {
    start + 2
  } else {
    return []
  }

  // In "Visa_2031_March 2026" and "Visa 2031 March, 2026", the first number isn't the year.
  has_own_year = @trailing_year(start + 1) is not none and @separator_before(end) is " " | ", "
  if has_own_year and @gap_before(start + 1) != :mark { [] } else { [end] }
}

fn Name.break_after(self, date: Span) -> Int? {
  at = date.end
  is_apart = match @gap_before(at) {
    :mark => false
    :underscore => @has_joined_numbers(date)
    :space | :wide => true
  }

  if is_apart and not @begins_date_with_year(at) { at } else { none }
}

// This is true of 2026-03 and 14.Mar.2026, and not of 2026_03 or Mar-2026.
fn Name.has_joined_numbers(self, date: Span) -> Bool {
  if @words[date.start..date.end].count(word => word.text[0].is_digit()) < 2 { return false }
  for at in date.start + 1..date.end {
    if @separator_before(at) is "-" | "." { return true }
  }

  false
}

// ## Months of one digit

// Rewrites 1-2026 as 01-2026. Every word keeps its position.
fn Name.with_padded_months(take self) -> Name {
  digits = List.filled_by(@words.size, at => at).filter(at => @is_short_month(at))
  if digits.is_empty() { return self }

  // Another date keeps its numbers, as in March 5-2026 and Flat-1-2026-03.
  taken = @month_spans()
  var text = copy @text
  for at in reverse digits {
    if not taken.any(span => span.overlaps(Span { start: at, end: at + 2 })) {
      text.insert(@words[at].start, "0")
    }
  }

  Name { ..self, words: words_of(text), text }
}

fn Name.is_short_month(self, at: Int) -> Bool {
  @word(at).size == 1
    and number_in(@word(at), 1, 9) is not none
    and @separator_before(at + 1) is "-" | "."
    and @full_year(@word(at + 1)) is not none
    and (at == 0 or @separator_before(at) != "")
    and @quarter_at(at - 1) is none
}

// The words that give each month. Where two would share one, the later has it, and then the longer.
fn Name.month_spans(self) -> List<Span> {
  starts = List.filled_by(@words.size, at => at)
  candidates =
    starts.filter_map(start => @month_at(start).map(month => Span { start, end: month.end }))
  var spans = List<Span>()
  for span in reverse candidates.sorted_by(found => (found.end, -found.start)) {
    if not spans.any(other => other.overlaps(span)) { spans.push(span) }
  }

  spans
}
