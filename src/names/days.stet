// Whether a number beside a month's name is a day of that month. `day_at` alone decides that.
part of names

data DayMention {
  end: Int,  // The position of the word after it, and after any suffix.
  follows_month: Bool,

  // After a month's name, 25 could be a year, but not in "March 25th" or "Feb 25 - Mar 24, 2026".
  is_certain: Bool,
}

// Reads 05, 31 or 5th. A single digit may be the title's, as it is in "Flat 1 March 2026", so it's
// a day only if something else shows that.
fn Name.day_at(self, at: Int) -> DayMention? {
  if not is_day_number(@word(at)) { return none }
  follows_month = month_named(@word(at - 1)) is not none
  if is_day_suffix(@word(at + 1)) {
    // The St of "Mar 25 St Albans" may be no suffix.
    is_suffix = @separator_before(at + 1) == "" or @full_year(@word(at + 2)) is not none
    return DayMention { end: at + 2, follows_month, is_certain: follows_month and is_suffix }
  }

  is_certain = follows_month and @range_ends_with_day(at + 1)
  if is_certain or @word(at).size == 2 or @full_year(@word(at + 1)) is not none {
    DayMention { end: at + 1, follows_month, is_certain }
  } else {
    none
  }
}

// The position after the day that's here, if there is one.
fn Name.skip_day(self, at: Int) -> Int { @day_at(at)?.end else at }

// Whether the date that has `end` goes on like "- Mar 24, 2026".
fn Name.range_ends_with_day(self, end: Int) -> Bool {
  month = @after_range_joint(end) else return false
  year = if is_day_suffix(@word(month + 2)) { month + 3 } else { month + 2 }
  month_named(@word(month)) is not none
    and is_day_number(@word(month + 1))
    and @full_year(@word(year)) is not none
}

fn is_day_number(word: Str) -> Bool { number_in(word, 1, 31) is not none }
fn is_day_suffix(word: Str) -> Bool { word is "st" | "nd" | "rd" | "th" }
