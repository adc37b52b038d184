import time

test "every day from 1580 to 2099 is the one that the time library gives" {
  var date = time.Date.of(1580, 1, 1) else panic("that's a date")
  for day in day_of(1580, 1, 1)..=day_of(2099, 12, 31) {
    expect date_of(day) == Date { year: date.year, month: date.month, day: date.day }
    date = date.plus_days(1) else panic("there's a next day")
  }
}

test "the customs differ only on a day that the month lacks" {
  leap_day = day_of(1896, 2, 29)
  expect anniversary(leap_day, 48, :last_day) == day_of(1900, 2, 28)
  expect anniversary(leap_day, 48, :day_after) == day_of(1900, 3, 1)
  expect anniversary(leap_day, 96, each(Custom.last_day, Custom.day_after)) == day_of(1904, 2, 29)
  expect anniversary(day_of(1901, 3, 31), -1, :day_after) == day_of(1901, 3, 1)
}
