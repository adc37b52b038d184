// The old style, or Julian calendar. Its days have the same numbers as in calendar.stet, so a date
// in one style can be compared with a date in the other.
import ./calendar { Day, Month }
import ./day_set { DaySet, Span }

pub fn first_day(month: Month) -> Int {
  // Counting each year from March puts its leap day last.
  year = (month - 2).floor_div(12)
  months_since_march = (month - 2).floor_mod(12)
  58 + year * 365 + year.floor_div(4) + (153 * months_since_march + 2) / 5
}

// Every day whose old-style date has one of these months, and one of these days of the month.
pub fn days_within(months: [Month], days: [Int]) -> DaySet {
  runs = day_set.runs_of(days)
  DaySet.of(months.flat_map(month => runs_within(month, runs)))
}

fn runs_within(month: Month, runs: [Span]) -> List<Span> {
  (start, end) = (first_day(month), first_day(month + 1))
  runs.map(run => Span { first: start + run.first - 1, last: min(start + run.last, end) - 1 })
}
