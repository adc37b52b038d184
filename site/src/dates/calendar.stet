// The Gregorian calendar. Days and months are both numbered from the start of the year 0, so that
// they can be compared and added as plain numbers.

// These limits are far beyond any gravestone, and are only there so that no sum can overflow.
pub type Day = Int where -100_000_000 <= it <= 100_000_000
pub type Month = Int where -4_000_000 <= it <= 4_000_000

pub data Date { year: Int, month: Int, day: Int }

pub fn month_in(year: Int, month_of_year: Int) -> Month { year * 12 + month_of_year - 1 }

pub fn first_day(month: Month) -> Int {
  // Counting each year from March puts its leap day last.
  year = (month - 2).floor_div(12)
  months_since_march = (month - 2).floor_mod(12)
  leap_days = year.floor_div(4) - year.floor_div(100) + year.floor_div(400)
  60 + year * 365 + leap_days + (153 * months_since_march + 2) / 5
}

pub fn month_of(day: Day) -> Month {
  claim first_day(result) <= day < first_day(result + 1)

  // There are 4,800 months in 146,097 days, so this is at most one month out.
  guess = (day * 4800).floor_div(146_097)
  if day < first_day(guess) { return guess - 1 }
  if day < first_day(guess + 1) { guess } else { guess + 1 }
}

pub fn day_of(year: Int, month: Int, day: Int) -> Day { first_day(month_in(year, month)) + day - 1 }

pub fn date_of(day: Day) -> Date {
  claim day_of(result.year, result.month, result.day) == day
  claim 1 <= result.month <= 12 and 1 <= result.day <= 31

  month = month_of(day)
  Date {
    year: month.floor_div(12),
    month: month.floor_mod(12) + 1,
    day: day - first_day(month) + 1,
  }
}

// When an anniversary falls on a day that its month lacks, such as 29 February, some people keep it
// on the month's last day, and others on the day after.
pub type Custom = last_day | day_after

// The same day of the month, this many months later, or earlier if `months` is negative.
pub fn anniversary(day: Day, months: i32, custom: Custom) -> Int {
  month = month_of(day)
  next_month = first_day(month + months + 1)
  latest = if custom == :last_day { next_month - 1 } else { next_month }
  min(first_day(month + months) + day - first_day(month), latest)
}

spec fn days_in(year: Int, month_of_year: Int) -> Int {
  match month_of_year {
    2 => if year % 4 == 0 and (year % 100 != 0 or year % 400 == 0) { 29 } else { 28 }
    4 | 6 | 9 | 11 => 30
    else => 31
  }
}

proof fn month_has_its_days(month: Month) {
  require month < 4_000_000
  claim first_day(month + 1) - first_day(month)
    == days_in(month.floor_div(12), month.floor_mod(12) + 1)
}

proof fn months_are_in_order(a: Month, b: Month) {
  claim if a <= b { 28 * (b - a) <= first_day(b) - first_day(a) <= 31 * (b - a) }
}

// Someone who's born later never has an earlier birthday.
pub proof fn anniversaries_are_in_order(a: Day, b: Day, months: u16, custom: Custom) {
  claim if a <= b {
    anniversary(a, months, custom) <= anniversary(b, months, custom)
  }

  months_are_in_order(month_of(b) + 1, month_of(a))
  months_are_in_order(month_of(a) + months + 1, month_of(b) + months)
}

// Counting back by one custom undoes counting forward by the other.
pub proof fn counting_back(birth: Day, day: Day, months: u16) {
  claim (anniversary(birth, months, :last_day) < day)
    == (birth < anniversary(day, -months, :day_after))
  claim (day < anniversary(birth, months, :day_after))
    == (anniversary(day, -months, :last_day) < birth)

  (born, now) = (month_of(birth), month_of(day))
  months_are_in_order(born + months + 1, now)
  months_are_in_order(born + 1, now - months)
  months_are_in_order(now + 1, born + months)
  months_are_in_order(now - months + 1, born)
}

pub proof fn anniversaries_are_apart(day: Day, a: u16, b: u16, custom: Custom) {
  claim if a <= b {
    28 * (b - a) <= anniversary(day, b, custom) - anniversary(day, a, custom) <= 31 * (b - a)
  }

  month = month_of(day)
  months_are_in_order(month + a, month + b)
  months_are_in_order(month + a + 1, month + b + 1)
}

// A birthday has come once the date is no earlier than the same day of the same month, in its year.
pub proof fn birthdays_go_by_date(birth: Day, day: Day, years: u8, custom: Custom) {
  (born, now) = (date_of(birth), date_of(day))

  require (born.month, born.day) != (2, 29)

  claim (anniversary(birth, 12 * years, custom) <= day)
    == ((born.year + years, born.month, born.day) <= (now.year, now.month, now.day))

  month = month_of(birth) + 12 * years
  month_has_its_days(month)
  month_has_its_days(month_of(birth))
  prove first_day(month) + born.day <= first_day(month + 1)
  months_are_in_order(month + 1, month_of(day))
}
