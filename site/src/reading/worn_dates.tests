// Wear never costs a date its carved day.
import ../dates/calendar { date_of }
import ../dates/day_set { DaySet }
import ./date_reader { read_date }
import ./date_samples {
  CarvedDay, carved_months, carved_numerals, layouts, loses, spans, wearings, worn_off,
}
import ./months { every_month }

test "a worn digit is read as every digit that makes a date" {
  expect spans("?1 IV 1912") == ["1.4.1912", "11.4.1912", "21.4.1912"]
  expect spans("2? II 1900") == ["20.2.1900-28.2.1900"]
  expect spans("3.1?.1912") == ["3.10.1912", "3.11.1912", "3.12.1912"]
  expect spans("187?") == ["1.1.1870-31.12.1879"]
  expect spans("29 II 190?") == ["29.2.1904", "29.2.1908"]
  expect spans("????") == ["1.1.1000-31.12.2099"]
}

test "a worn numeral or name is read as every month that it could be" {
  expect spans("3.?II.1912") == ["3.3.1912", "3.7.1912", "3.12.1912"]
  expect spans("3 ma? 1912") == ["3.3.1912", "3.5.1912"]
  expect spans("3.?.1912").size == 12
}

type RecentDay = Int where 600_000 <= it <= 740_000

test "wearing any digits off a date never loses it" (day: RecentDay, is_worn: [Bool; 10]) {
  date = calendar.date_of(day)
  var carved = ""
  for at, sign in "{date.day.zero_pad(2)}.{date.month.zero_pad(2)}.{date.year}".bytes {
    carved.push_char(if is_worn[at] and sign != '.' { '?' } else { Char(sign) })
  }

  expect read_date(carved) is some(reading) and reading.days.has(day)
}

fn keeps_legible_digits(carved: Str, number: Int) -> Bool {
  digits = number.zero_pad(carved.size)
  worn_off(digits, carved.char_list().map(digit => digit == '?')) == carved
}

test "worn digits beside a name or a numeral give the carved day, and keep what's legible" (
  carved_day: CarvedDay,
  is_worn: [Bool; 6],
) {
  date = calendar.date_of(carved_day)
  (day, year) = (worn_off("{date.day}", is_worn), worn_off("{date.year}", is_worn[2..]))
  name = carved_months[date.month - 1]
  for month in [name, name.first_chars(3), carved_numerals[date.month - 1]] {
    for text in layouts(day, month, year) {
      days = read_date(text)?.days else DaySet.of([])
      expect (text, days.has(carved_day)) == (text, true)
      for end in days.spans.flat_map(span => [date_of(span.first), date_of(span.last)]) {
        expect end.month == date.month and keeps_legible_digits(day, end.day)
        expect keeps_legible_digits(year.last_bytes(2), end.year % 100)
      }
    }
  }
}

// Ways to carve a date, with its month in full, cut short, worn or left out.
fn carvings(date: calendar.Date, is_worn: [Bool]) -> List<Text> {
  (day, year, name) = (date.day, date.year, carved_months[date.month - 1])
  short = name.first_chars(3)
  months: List<Text> = [name, short, worn_off(name, is_worn), worn_off(short, is_worn)]
  months.flat_map(month => [
    "{day} {month}. {year}",
    "{day}-go {month} {year} r.",
    "{month} {year}",
    "{month} {day}, {year}",
  ])
    + [
      "{day} {name.first_chars(1)}. {year}",
      "{day} {name.first_chars(2)}. {year}",
      "{day} się {year}",
      "{day}-go {year}",
      "dnia {day} {year}",
      "{date.month}.{year}",
      "{day}.{date.month}.{year}",
      "{year}",
    ]
}

type DayOfMonth = Int where 1 <= it <= 28

test "a date's range has the carved day, or else it's unreadable" (
  day: DayOfMonth,
  is_worn: [Bool; 6],
) {
  reflexive = worn_off("się", is_worn[3..])
  for month in every_month {
    carved_day = calendar.day_of(1912, month, day)
    for opening in [
      "",
      "zm. ",
      "ur. ",
      "urodziła sie ",
      "urodził {reflexive} ",
      "ur. {reflexive} ",
    ] {
      losers = carvings(calendar.date_of(carved_day), is_worn[..3])
        .map(carved => "{opening}{carved}")
        .filter(text => read_date(text) is some(reading) and not reading.days.has(carved_day))
      expect losers == []
    }
  }
}

// A day that runs into a month with no letters left, as in "1? 1912", looks just like a worn
// number.
fn has_letters(month: Str) -> Bool { month.chars.any(sign => sign != '?') }

test "however a day and its month are worn, the range has that day or it's unreadable" {
  (number, day) = (each(1..=12), each(1, 3, 12, 28))
  name = carved_months[number - 1]
  months = wearings(carved_numerals[number - 1])
    + wearings(name.first_chars(3))
    + wearings(name.first_chars(4))
    + [Text(name), "?".repeat(name.char_count())]
  for month in months {
    for digits in wearings("{day}") {
      var texts = layouts(digits, month, "1912") + ["{month} 1912"]
      if has_letters(month) { texts.push("{digits}{month} 1912") }
      expect texts.filter(text => loses(text, calendar.day_of(1912, number, day))) == []
    }
  }
}

test "wear can't make a date lose its day, even with no year, or with its parts run together" (
  carved_day: CarvedDay,
  is_worn: [Bool; 10],
  is_month_gone: Bool,
) {
  date = calendar.date_of(carved_day)
  (day, year) = (worn_off("{date.day}", is_worn), worn_off("{date.year}", is_worn[2..]))
  name = carved_months[date.month - 1]
  for legible in [name, name.first_chars(3), name.first_chars(4), carved_numerals[date.month - 1]] {
    month = if is_month_gone {
      "?".repeat(legible.char_count())
    } else {
      worn_off(legible, is_worn[6..])
    }

    var texts = layouts(day, month, year)
    texts += ["{day} {month}", "{month} {year}r."]
    if has_letters(month) { texts.push("{day}{month} {year}r.") }

    // Nothing tells what's left of "19mar" from the year "19??r".
    if not month.starts_with("??") and has_letters(month) { texts.push("{day}{month}") }
    if not carved_numerals.has(legible) { texts.push("{month} {day}, {year}") }
    expect texts.filter(text => loses(text, carved_day)) == []
  }
}
