// Splits a double date into its old-style and new-style halves, and finds its possible days.
import unicode
import ../dates/calendar { Day, Month }
import ../dates/day_set { DaySet }
import ../dates/new_style { months_in }
import ../dates/old_style
import ./carved_date { Parts, has_digit, is_day, is_full_or_short_year }
import ./date_splitter { date_terms, parts_in, without_fillers }
import ./words

// Any slash may be the one between the halves, as the second is in "25/V/6/VI 1890".
pub fn halves_of(text: Str) -> (Parts, Parts)? {
  for sign in words.words_of(text) {
    if sign.text is not "/" | "(" { continue }
    before = text.slice(0, sign.start) else panic("words are whole letters")
    after = text.slice(sign.end, text.size) else panic("words are whole letters")
    terms = without_fillers(date_terms(before))
    if terms.size > 3 { break }
    first = half_of(terms) else continue
    rest: Text = if sign.text == "(" { try unbracketed(after) } else { after }
    later_terms = date_terms(rest)
    second = half_of(without_fillers(later_terms)) else continue

    // The second half has to be a date by itself, and have any year that the first has.
    if parts_in(rest, later_terms) == second
        and (first.year.is_empty() or not second.year.is_empty()) {
      return (first, second)
    }
  }

  none
}

// A half begins with its day, and its month isn't in digits.
fn half_of(terms: [Text]) -> Parts? {
  match terms {
    [_, month, ..] if has_digit(month) => none
    [day] if is_day(day) => Parts { day }
    [day, month] if is_day(day) => Parts { day, month }
    [day, month, year] if is_day(day) and is_full_or_short_year(year) => Parts { day, month, year }
    else => none
  }
}

// What follows an opening bracket, without the closing one, which a mark may stop short of. The
// "(?)" of "25 (?) V 1890" is a doubt about the 25, and not a worn day.
fn unbracketed(text: Str) -> Text? {
  (inside, rest) = text.cut(')')
  if unicode.trim(inside) == "?" { none } else { "{inside} {rest else ""}" }
}

// This is none unless the halves can be the same day, since "3/4 V 1890" may be on either.
pub fn new_style_days(first: Parts, second: Parts) -> DaySet? {
  // The first half never rules out a day that the second would have by itself.
  claim if result is some(days) {
    second.possible_days() is some(own) and every day: Day {
      if own.has(day) { days.has(day) }
    }
  }

  // It's read only if one of those days could be the first half's day of the month, old style.
  claim if result is not none {
    second.possible_days() is some(own) and any day: Day {
      own.has(day) and any month: Month { old_style.falls_on(day, month, first.days()) }
    }
  }

  // And it is read if both halves could be one day, with what the first lacks as in the second.
  claim every day: Day {
    every month in first.months_beside(second) {
      if second.possible_days() is some(own)
          and own.has(day)
          and old_style.falls_on(day, month, first.days()) {
        result is not none
      }
    }
  }

  as_carved = try second.possible_days()
  old_months = first.months_beside(second)

  // Where the month or the year is carved once, the halves may lie on either side of its end.
  step = if first.month.is_empty() { 1 } else if first.year.is_empty() { 12 } else { 0 }
  old_days = old_style.days_within(old_months + old_months.map(it => it - step), first.days())
  agreed = as_carved.intersection(old_days)
  if agreed.is_empty() { return none }
  prove as_carved.has(agreed.spans[0].first) and old_days.has(agreed.spans[0].first)

  // Then it may also be the first half's, so "25 XII/6 I 1890" could be in 1891.
  later_months = months_in(second.years(), second.months()).map(it => Month(it + step))
  later = new_style.days_within(later_months, second.days())
    .intersection(old_style.days_within(old_months, first.days()))
  DaySet.of(as_carved.spans + later.spans)
}
