// Finds days by their dates in the new style, or Gregorian calendar, as old_style.stet does in the
// old.
import ./calendar { Day, Month, date_of, first_day, month_in }
import ./day_set { DaySet, Span }

// Every real date that has one of these years, one of these months and one of these days.
pub fn matching_days(years: [Int], months: [Int], days: [Int]) -> DaySet {
  claim every day: Day {
    date = date_of(day)
    if years.has(date.year) and months.has(date.month) and days.has(date.day) { result.has(day) }
  }

  days_within(months_in(years, months), days)
}

pub fn months_in(years: [Int], months: [Int]) -> List<Month> {
  years.flat_map(year => months.map(month => month_in(year, month)))
}

// Every day that has one of these months, and one of these days of the month.
pub fn days_within(months: [Month], days: [Int]) -> DaySet {
  claim every day: Day {
    if months.has(calendar.month_of(day)) and days.has(date_of(day).day) { result.has(day) }
  }

  runs = day_set.runs_of(days)
  var spans = List<Span>()
  for at, month in months {
    invariant every day: Day {
      if months[..at].has(calendar.month_of(day)) and days.has(date_of(day).day) {
        spans.any(span => span.has(day))
      }
    }

    spans += day_set.runs_within(first_day(month), first_day(month + 1), runs)
  }

  DaySet.of(spans)
}
