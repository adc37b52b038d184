import ./calendar { day_of, month_in }

fn new_style(year: Int, month: Int, day: Int) -> List<Day> {
  days_within([month_in(year, month)], [day]).spans.map(span => span.first)
}

test "days that history gives in both styles" {
  expect new_style(1582, 10, 5) == [day_of(1582, 10, 15)]
  expect new_style(1752, 9, 3) == [day_of(1752, 9, 14)]
  expect new_style(1825, 12, 14) == [day_of(1825, 12, 26)]
  expect new_style(1917, 10, 25) == [day_of(1917, 11, 7)]
}

test "1900 has a leap day in the old style only, which makes the gap 13 days" {
  expect new_style(1900, 2, 28) == [day_of(1900, 3, 12)]
  expect new_style(1900, 2, 29) == [day_of(1900, 3, 13)]
  expect new_style(1900, 3, 1) == [day_of(1900, 3, 14)]
  expect new_style(1901, 2, 29) == [] and new_style(1900, 4, 31) == []
}
