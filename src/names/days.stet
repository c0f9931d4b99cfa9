// Whether a number beside a month's name is a day of that month.
part of names

// Whether this is a day such as 5th.
fn Name.is_ordinal(self, at: Int) -> Bool {
  number_in(@word(at), 1, 31) is not none and @word(at + 1) is "st" | "nd" | "rd" | "th"
}

// Skips a day such as 05, 31 or 5th. A single digit is left, as it is in "Flat 1 March 2026".
fn Name.skip_day(self, at: Int) -> Int {
  if number_in(@word(at), 1, 31) is none { return at }
  if @is_ordinal(at) { return at + 2 }
  is_day = @word(at).size == 2 or @full_year(@word(at + 1)) is not none or @is_surely_day(at)
  if is_day { at + 1 } else { at }
}

// After a month's name, 25 could be a year, but not in "March 25th" or "Feb 25 - Mar 24, 2026".
fn Name.is_surely_day(self, at: Int) -> Bool {
  if number_in(@word(at), 1, 31) is none or month_named(@word(at - 1)) is none { return false }

  // The St of "Mar 25 St Albans" is no suffix.
  if @is_ordinal(at) {
    return @separator_before(at + 1) == "" or @full_year(@word(at + 2)) is not none
  }

  last = @after_range_joint(at + 1) else return false
  after_day = if @is_ordinal(last + 1) { last + 3 } else { last + 2 }
  month_named(@word(last)) is not none
    and number_in(@word(last + 1), 1, 31) is not none
    and @full_year(@word(after_day)) is not none
}
