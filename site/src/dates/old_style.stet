// The old style, or Julian calendar. Its days have the same numbers as in calendar.stet, so a date
// in one style can be compared with a date in the other.
import ./calendar { Day, Month }
import ./day_set { DaySet }

pub fn first_day(month: Month) -> Int {
  // Counting each year from March puts its leap day last.
  year = (month - 2).floor_div(12)
  months_since_march = (month - 2).floor_mod(12)
  58 + year * 365 + year.floor_div(4) + (153 * months_since_march + 2) / 5
}

// Whether a day's old-style date has this month, and one of these days of the month.
pub spec fn falls_on(day: Day, month: Month, days: [Int]) -> Bool {
  days.has(day - first_day(month) + 1) and day < first_day(month + 1)
}

// The months are as long as in the new style, except that every fourth year is a leap year. The new
// style began by calling 5 October 1582 the 15th.
pub proof fn follows_the_julian_calendar(month: Month) {
  require month < 4_000_000
  claim first_day(month + 1) - first_day(month) == match month.floor_mod(12) + 1 {
    2 => if month.floor_div(12) % 4 == 0 { 29 } else { 28 }
    4 | 6 | 9 | 11 => 30
    else => 31
  }

  claim falls_on(calendar.day_of(1582, 10, 15), calendar.month_in(1582, 10), [5])
}

// Every day whose old-style date has one of these months, and one of these days of the month.
pub fn days_within(months: [Month], days: [Int]) -> DaySet {
  claim every day: Day {
    result.has(day) == months.any(month => falls_on(day, month, days))
  }

  runs = day_set.runs_of(days)
  DaySet.of(
    months.flat_map(month => day_set.runs_within(first_day(month), first_day(month + 1), runs))
  )
}
