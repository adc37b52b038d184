// The Gregorian calendar. Days and months are both numbered from the start of the year 0, so that
// they can be compared and added as plain numbers.

pub type Day = Int
pub type Month = Int

pub data Date { year: Int, month: Int, day: Int }

pub fn month_in(year: Int, month_of_year: Int) -> Month { year * 12 + month_of_year - 1 }

pub fn first_day(month: Month) -> Day {
  // Counting each year from March puts its leap day last.
  year = (month - 2).floor_div(12)
  months_since_march = (month - 2).floor_mod(12)
  leap_days = year.floor_div(4) - year.floor_div(100) + year.floor_div(400)
  60 + year * 365 + leap_days + (153 * months_since_march + 2) / 5
}

pub fn month_of(day: Day) -> Month {
  claim first_day(result) <= day < first_day(result + 1)

  // There are 4,800 months in 146,097 days, so this is at most one month out.
  var month = (day * 4800).floor_div(146_097)
  while day < first_day(month) { month -= 1 }
  while day >= first_day(month + 1) {
    invariant first_day(month) <= day

    month += 1
  }

  month
}

pub fn day_of(year: Int, month: Int, day: Int) -> Day { first_day(month_in(year, month)) + day - 1 }

pub fn date_of(day: Day) -> Date {
  claim day_of(result.year, result.month, result.day) == day

  month = month_of(day)
  Date {
    year: month.floor_div(12),
    month: month.floor_mod(12) + 1,
    day: day - first_day(month) + 1,
  }
}

// When an anniversary falls on a day that its month lacks, such as 29 February, some people keep it
// on the month's last day, and others on the day after.
pub type Custom = last_day | day_after

// The same day of the month, this many months later, or earlier if `months` is negative.
pub fn anniversary(day: Day, months: Int, custom: Custom) -> Day {
  month = month_of(day)
  next_month = first_day(month + months + 1)
  latest = if custom == :last_day { next_month - 1 } else { next_month }
  min(first_day(month + months) + day - first_day(month), latest)
}

pub proof fn months_are_in_order(a: Month, b: Month) {
  claim if a <= b { 28 * (b - a) <= first_day(b) - first_day(a) <= 31 * (b - a) }
}

// Someone who's born later never has an earlier birthday.
pub proof fn anniversaries_are_in_order(a: Day, b: Day, months: Int, custom: Custom) {
  claim if a <= b {
    anniversary(a, months, custom) <= anniversary(b, months, custom)
  }
}

// Counting back by one custom undoes counting forward by the other.
pub proof fn counting_back(birth: Day, day: Day, months: Size) {
  claim (anniversary(birth, months, :last_day) < day)
    == (birth < anniversary(day, -months, :day_after))
  claim (day < anniversary(birth, months, :day_after))
    == (anniversary(day, -months, :last_day) < birth)
}
