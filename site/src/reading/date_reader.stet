// Reads a carved date, such as "zm. 3 maja 19?2 r.", into every day that it could be.
import ../dates/day_set { DaySet }
import ./date_meaning { double_meaning, meaning_of }
import ./date_splitter { date_terms, parts_in }
import ./double_dates { halves_of, new_style_days }

// `meaning` tells the volunteer how the date was understood.
pub data DateReading { days: DaySet, meaning: Text }

pub fn read_date(text: Str) -> DateReading? {
  // What can be read as a single date is never taken for a double one.
  claim if read_single_date(text) is some(single) { result == single }

  read_single_date(text) else try read_double_date(text)
}

fn read_single_date(text: Str) -> DateReading? {
  terms = date_terms(text)
  if says_old_style(terms) { return none }
  parts = try parts_in(text, terms)
  DateReading { days: try parts.possible_days(), meaning: meaning_of(parts) }
}

// One "st" ends an English "1st", but two are "starego stylu", and then the day isn't Gregorian.
fn says_old_style(terms: [Text]) -> Bool { " {terms.join(" ")} ".contains(" st st ") }

// One day in the old style and then in the new, as in "3/15 maja 1890" and "25 V (6 VI) 1890".
fn read_double_date(text: Str) -> DateReading? {
  (first, second) = try halves_of(text)
  as_carved = try second.possible_days()
  days = try new_style_days(first, second)
  DateReading { days, meaning: double_meaning(first, second, may_be_later: days != as_carved) }
}
