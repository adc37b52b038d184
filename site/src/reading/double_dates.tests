// A day that's carved in both calendars.
import ../dates/calendar { date_of }
import ./date_reader { read_date }
import ./date_samples {
  DayInTwoStyles, carved_months, carved_numerals, in_old_style, loses, spans, written,
}
import ./worn { with_worn_digits }

test "a double date is its new-style day, in each of its forms" {
  two_days = each(
    "3/15 Maja 1890",
    "3/15.V.1890",
    "3 (15) maja 1890",
    "dnia 3 / 15\nMAJA 1890 r.",
    "zm. 3-go/15-go maj. 1890r.",
    "urodził się d. 3\n(15.) V 1890 roku",
    "3/15/V/1890",
  )
  expect spans(two_days) == ["15.5.1890"]
  expect read_date(two_days)?.meaning == "15 May 1890, new style."
  two_months = each("25 Maja/6 Czerwca 1890", "25 V (6 VI) 1890", "25/V/6/VI 1890")
  expect spans(two_months) == ["6.6.1890"]
}

test "a double date in full is its second, with or without its closing bracket" {
  text = each(
    "25 V 1905/7 VI 1905",
    "25 V 1905 (7 VI 1905)",
    "25 V 1905 (7 VI 1905",
    "dnia 25 maja 1905 r.\n(dnia 7 czerw. 1905 r.)",
  )
  expect spans(text) == ["7.6.1905"]
  expect spans("31 XII 1890/12 I 1891") == ["12.1.1891"]
  expect spans("29 II 1900/13 III 1900") == ["13.3.1900"]
}

test "a double date's year may be short or missing, as any other's may" {
  expect spans("3/15 V 90") == spans("15 V 90") and spans("3 (15) maja") == spans("15 maja")
}

test "a slash in a single date doesn't make it a double one" {
  text = each("3/5 1912", "3/V 1912", "3/V/1912", "1912/5/3", "3 maja/1912")
  expect spans(text) == ["3.5.1912"] and read_date(text)?.meaning == "3 May 1912."
  expect spans("3/?? 1912").size == 12
}

test "two parts that can't be the same day aren't a double date" {
  text = each(
    "3/4 V 1890",
    "3/3 V 1890",
    "15/3 V 1890",
    "3/16 V 1890",
    "3/15 V 1905",
    "25/6 Maja 1890",
    "31 V/1 VI 1890",
    "3 V/15 VI 1890",
    "3 V 1850/15 V 1890",
    "19/31 IV 1890",
    "31 IV/13 V 1890",
    "1?/15 V 1890",
  )
  expect read_date(text) is none
}

test "nothing is read from a double date that says more than is understood, or has a gap" {
  text = each(
    "ok. 3/15 V 1890",
    "3 ok./15 V 1890",
    "3/15 V 1890 lub 1891",
    "25 XII/6 I 1890/91",
    "3-15 V 1890",
    "3 15 V 1890",
    "3/15) V 1890",
    "3/15/27 V 1890",
    "3/15 1890",
    "3/15.5.1890",
    "25.5/6.VI.1890",
    "25 V 1905 (7 VI)",
    "25 V/VI 1890",
    "3/15 V 18..",
    "3/15 V 18—",
    "3/1?I 1890",
    "25 (?) V 1890",
    "25 ( ? ) V 1890",
    "25/V/? 1890",
  )
  expect read_date(text) is none
}

test "a month or a year that's carved once may be either day's" {
  expect spans(each("25 XII/6 I 1890", "25 grudnia (6 stycznia) 1890")) == ["6.1.1890", "6.1.1891"]
  expect read_date("25 XII/6 I 1890")?.meaning
    == "6 January 1890, new style. "
      + "The year may be the old-style day's, so it could also be a year later."
  expect spans("25/6 VIII 1890") == ["6.8.1890", "6.9.1890"]
  expect read_date("25/6 VIII 1890")?.meaning
    == "6 August 1890, new style. "
      + "The month may be the old-style day's, so it could also be a month later."

  // A month later the days would be 25 June and 7 July, and a year later 13 days apart.
  expect spans("25/6 VI 1890") == ["6.6.1890"]
  expect spans("25 XII/6 I 1900") == ["6.1.1900"]
}

test "a worn digit of the new-style day isn't filled in from the old" {
  expect spans("3/1? V 1890") == ["10.5.1890-19.5.1890"]
  expect read_date("3/1? V 1890")?.meaning
    == "1? May 1890, new style. The day could be any of 10 from 10 to 19."
  expect spans(each("?/15 V 1890", "3 ?/15 V 1890", "3 V 18??/15 V 1890")) == ["15.5.1890"]
  expect spans("3/15 V 18?0").size == 10 and spans("3 (15) ? 1890").size == 12
}

// Every form of a double date. A month or a year that's carved once is taken from `shared`.
fn double_forms(day: Day, shared: calendar.Date, months: [Str]) -> List<Text> {
  (first, second) = (in_old_style(day), date_of(day))
  (from, to, month) = (months[first.month - 1], months[second.month - 1], months[shared.month - 1])
  [
    "{first.day}/{second.day} {month} {shared.year}",
    "{first.day} ({second.day}) {month} {shared.year}",
    "{first.day} {from}/{second.day} {to} {shared.year}",
    "{first.day} {from} ({second.day} {to}) {shared.year}",
    "{first.day} {from} {first.year} / {second.day} {to} {second.year}",
    "{first.day} {from} {first.year} ({second.day} {to} {second.year})",
  ]
}

test "every day around 1900 is read from its double date, and exactly if nothing is shared" {
  year = each(1899..=1901)
  for day in calendar.day_of(year, 1, 1)..=calendar.day_of(year, 12, 31) {
    (first, second) = (in_old_style(day), date_of(day))
    for at, text in double_forms(day, second, carved_numerals) {
      may_be_later = (at < 2 and first.month != second.month) or (at < 4 and first.year != year)
      found = spans(text)
      expect (text, found[0]) == (text, written(day))
      expect (text, found.size == 1 or (may_be_later and found.size == 2)) == (text, true)
    }

    expect double_forms(day, first, carved_numerals).filter(text => loses(text, day)) == []
  }
}

test "of all pairs of days in a month, only those 12 days apart in 1890 or 13 in 1905 are read" {
  (year, gap) = each((1890, 12), (1905, 13))
  for first in 1..=31 {
    for second in first..=31 {
      text: Text = "{first}/{second} V {year}"
      expect (text, read_date(text) is not none) == (text, second == first + gap)
    }
  }
}

test "worn digits never lose a double date's day, whichever half has its month and year" (
  day: DayInTwoStyles,
  is_worn: [Bool; 12],
  has_numerals: Bool,
) {
  months = if has_numerals { carved_numerals } else { carved_months }
  for form in double_forms(day, date_of(day), months) {
    text = with_worn_digits(form, is_worn)
    is_kept = read_date(text)?.days.has(day)
    expect (text, is_kept) == (text, if text.contains("(?)") { none } else { some(true) })
  }

  texts = double_forms(day, in_old_style(day), months).map(it => with_worn_digits(it, is_worn))
  expect texts.filter(text => loses(text, day)) == []
}
