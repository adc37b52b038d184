// A date's day, month and year as they're carved, and the days that those could be.
import ../dates/calendar { Day, Month, date_of }
import ../dates/day_set { DaySet }
import ../dates/new_style { matching_days, months_in }
import ./months { every_month, months_for }
import ./words { is_number }
import ./worn { could_be }

pub const earliest_year = 1000
pub const latest_year = 2099

// The parts as they're carved, where a missing one is empty.
pub data Parts { day: Text = "", month: Text = "", year: Text = "" }

pub fn has_digit(term: Str) -> Bool { term.bytes.any(byte => byte.is_digit()) }
pub fn is_full_year(term: Str) -> Bool { is_number(term) and term.size == 4 }
pub fn is_full_or_short_year(term: Str) -> Bool { is_number(term) and term.size is 2 | 4 }
pub fn is_day(term: Str) -> Bool { is_number(term) and term.size <= 2 }

// This is none if some part can't be what it stands for, as with a 13th month.
pub fn Parts.possible_days(self) -> DaySet? {
  // Whichever digits were worn off, the date that was carved is kept.
  claim every day: Day {
    date = date_of(day)
    if 1000 <= date.year <= 2099
        and could_be(@full_year(), date.year)
        and (@month == "" or months_for(@month).has(date.month))
        and (@day == "" or could_be(@day, date.day)) {
      result is some(days) and days.has(day)
    }
  }

  (years, months, days) = (@years(), @months(), @days())
  if years.is_empty() or months.is_empty() or days.is_empty() { return none }
  matching_days(years, months, days)
}

// A century that wasn't carved is as unknown as one that has worn away.
pub fn Parts.full_year(self) -> Text { @year.pad_start(4, fill: '?') }

pub fn Parts.years(self) -> List<Int> {
  claim every year: Int {
    result.has(year) == (1000 <= year <= 2099 and could_be(@full_year(), year))
  }

  worn.readings(@full_year()).filter(year => earliest_year <= year <= latest_year)
}

pub fn Parts.months(self) -> List<Int> {
  if @month.is_empty() { every_month } else { months_for(@month) }
}

pub fn Parts.days(self) -> List<Int> {
  claim every day in 1..=31 { result.has(day) == (@day == "" or could_be(@day, day)) }

  worn.readings(if @day.is_empty() { "??" } else { @day }).filter(day => 1 <= day <= 31)
}

// The months that a double date's first half could be in, if what it lacks is as in the second.
pub fn Parts.months_beside(self, second: Parts) -> List<Month> {
  months_in(
    if @year.is_empty() { second.years() } else { @years() },
    if @month.is_empty() { second.months() } else { @months() },
  )
}
