import unicode
import ./worn { with_worn_digits }

fn written(day: Day) -> Text {
  date = calendar.date_of(day)
  "{date.day}.{date.month}.{date.year}"
}

fn spans(text: Str) -> List<Text> {
  reading = read_date(text) else panic("it should be readable")
  reading.days.spans.map(span => if span.first == span.last {
    written(span.first)
  } else {
    "{written(span.first)}-{written(span.last)}"
  })
}

test "a whole date is read however it's carved" {
  carved = each(
    "3.V.1912",
    "03.05.1912r.",
    "† 3/5 1912",
    "ZM. DN. 3-go MAJA 1912 ROKU",
    "urodziła się dnia 3 maja 1912",
    "1912-05-03",
    "May 3rd, 1912",
    "die 3 Maii 1912",
  )
  expect spans(carved) == ["3.5.1912"]
  expect spans("9 PAŹDZ. 1901") == ["9.10.1901"]
}

test "sie is August, in capitals or not, with or without a full stop" {
  expect spans(each("3 sie. 1912", "3 Sie 1912", "urodził się 3 SIE. 1912")) == ["3.8.1912"]
  expect spans("15 SIE 1912") == ["15.8.1912"]
  expect spans(each("sie 1912", "ur. sie. 1912", "urodziła sie sie 1912")) == ["1.8.1912-31.8.1912"]
}

test "się is never a month, and nor is sie straight after urodził" {
  start = each("urodził się", "urodził sie", "URODZIŁA SIE", "ur. SIĘ", "ur. sie\u{328}")
  expect spans("{start} 1850") == ["1.1.1850-31.12.1850"]
  expect spans("{start} 3 V 1850") == ["3.5.1850"]
}

test "a worn się isn't taken for August" {
  expect spans(each("urodził si? 1850", "urodzi? sie 1850", "ur. s?ę 1850", "ur. si? 1850"))
    == ["1.1.1850-31.12.1850"]
  expect spans("3 si? 1850") == ["3.8.1850"]
}

test "a day isn't taken for the month, when the month is missing or passed over" {
  expect read_date(each("3 się 1912", "3 st. 1912", "3-go 1912", "dnia 3 1912")) is none
  expect spans(each("3.1912", "zm. 03 r. 1912", "urodził się 3/1912")) == ["1.3.1912-31.3.1912"]
  expect spans("dnia ?? 1912") == ["1.1.1912-31.12.1912"]
}

test "a missing part could be anything" {
  expect spans("1912 r.") == ["1.1.1912-31.12.1912"]
  expect spans("w lutym 1912") == ["1.2.1912-29.2.1912"]
  expect spans("3.V.12").size == 11
  expect spans("3 maja").size == 1100
}

test "a worn digit is read as every digit that makes a date" {
  expect spans("?1 IV 1912") == ["1.4.1912", "11.4.1912", "21.4.1912"]
  expect spans("2? II 1900") == ["20.2.1900-28.2.1900"]
  expect spans("3.1?.1912") == ["3.10.1912", "3.11.1912", "3.12.1912"]
  expect spans("187?") == ["1.1.1870-31.12.1879"]
  expect spans("29 II 190?") == ["29.2.1904", "29.2.1908"]
  expect spans("????") == ["1.1.1000-31.12.2099"]
}

test "a worn numeral or name is read as every month that it could be" {
  expect spans("3.?II.1912") == ["3.3.1912", "3.7.1912", "3.12.1912"]
  expect spans("3 ma? 1912") == ["3.3.1912", "3.5.1912"]
  expect spans("3.?.1912").size == 12
}

test "a worn sign that could be the day's or the month's isn't given to either" {
  expect read_date(each("?V 1912", "??V 1912", "1?I 1912", "3 ????")) is none
  expect spans(each("1?maja 1912", "1? V 1912")) == ["10.5.1912-19.5.1912"]
  expect spans("?aja 1912") == ["1.5.1912-31.5.1912"]
  expect spans("1?.1912") == ["1.10.1912-31.12.1912"]
}

test "a date that the calendar lacks has no days" {
  expect spans(each("31 IV 1912", "29 II 1900")).is_empty()
}

test "nothing is read from a date that says more than is understood" {
  text = each(
    "",
    "ok. 1912",
    "przed 1912",
    "~1912",
    "1912?",
    "1850-1912",
    "????-1912",
    "1912/13",
    "12",
    "19[1]2",
    "3.13.1912",
    "32 V 1912",
    "3012",
    "Jan",
    "3.05",
    "3 V 19..",
    "3 V 19--",
  )
  expect read_date(text) is none
}

test "an invisible sign isn't a day" {
  expect read_date(each("\u{202e}a9", "\u{ad} V", "\u{ad} 3 1912")) is none
}

test "the meaning spells out what's worn, and what's assumed" {
  expect read_date("zm. 3.V.1912")?.meaning == "3 May 1912."
  expect read_date("1912 r.")?.meaning == "Any day in 1912."
  expect read_date("?3.?I.18?2")?.meaning
    == "?3 ?I 18?2. The day could be 3, 13 or 23. "
      + "The month could be February, June or November. "
      + "The year could be any of 10 from 1802 to 1892."
  expect read_date("?912")?.meaning
    == "Any day in ?912. The year could be 1912. Only years from 1000 to 2099 are considered."
}

type RecentDay = Int where 600_000 <= it <= 740_000

test "wearing any digits off a date never loses it" (day: RecentDay, is_worn: [Bool; 10]) {
  date = calendar.date_of(day)
  var carved = ""
  for at, sign in "{date.day.zero_pad(2)}.{date.month.zero_pad(2)}.{date.year}".bytes {
    carved.push_char(if is_worn[at] and sign != '.' { '?' } else { Char(sign) })
  }

  expect read_date(carved) is some(reading) and reading.days.has(day)
}

// These are written out again, so that a slip in the reader's own list would show.
const carved_months = [
  "stycznia", "lutego", "marca", "kwietnia", "maja", "czerwca", "lipca", "sierpnia", "września",
  "października", "listopada", "grudnia",
]

const openings = [
  "", "† ", "zm. ", "ur. ", "zmarła dnia ", "urodził się ", "urodziła sie ", "ur. się ",
]

test "a month's name gives the very day, cut to any length from three letters" {
  (opening, stop) = (openings[each(0..openings.size)], each("", "."))
  for at, name in carved_months {
    for length in 3..=name.char_count() {
      carved = "{opening}3 {name.first_chars(length)}{stop} 1912"
      for text in [carved, unicode.upper(carved)] {
        expect "{text}: {spans(text).join(" ")}" == "{text}: 3.{at + 1}.1912"
      }
    }
  }
}

fn worn_off(text: Str, is_worn: [Bool]) -> Text {
  var carved = ""
  for at, letter in text.char_list() {
    carved.push_char(if is_worn.get(at) == true { '?' } else { letter })
  }

  carved
}

// Ways to carve a date, with its month in full, cut short, worn or left out.
fn carvings(date: calendar.Date, is_worn: [Bool]) -> List<Text> {
  (day, year, name) = (date.day, date.year, carved_months[date.month - 1])
  short = name.first_chars(3)
  months: List<Text> = [name, short, worn_off(name, is_worn), worn_off(short, is_worn)]
  months.flat_map(month => [
    "{day} {month}. {year}",
    "{day}-go {month} {year} r.",
    "{month} {year}",
    "{month} {day}, {year}",
  ])
    + [
      "{day} {name.first_chars(1)}. {year}",
      "{day} {name.first_chars(2)}. {year}",
      "{day} się {year}",
      "{day}-go {year}",
      "dnia {day} {year}",
      "{date.month}.{year}",
      "{day}.{date.month}.{year}",
      "{year}",
    ]
}

type DayOfMonth = Int where 1 <= it <= 28

test "a date's range has the carved day, or else it's unreadable" (
  day: DayOfMonth,
  is_worn: [Bool; 6],
) {
  reflexive = worn_off("się", is_worn[3..])
  for month in every_month {
    carved_day = calendar.day_of(1912, month, day)
    for opening in [
      "",
      "zm. ",
      "ur. ",
      "urodziła sie ",
      "urodził {reflexive} ",
      "ur. {reflexive} ",
    ] {
      losers = carvings(calendar.date_of(carved_day), is_worn[..3])
        .map(carved => "{opening}{carved}")
        .filter(text => read_date(text) is some(reading) and not reading.days.has(carved_day))
      expect losers == []
    }
  }
}

const carved_numerals = ["I", "II", "III", "IV", "V", "VI", "VII", "VIII", "IX", "X", "XI", "XII"]

// Ways to lay out a date whose month is a name or a numeral.
fn layouts(day: Str, month: Str, year: Str) -> List<Text> {
  [
    "{day} {month} {year}",
    "zm. dn. {day}.{month}.{year} r.",
    "urodziła się {day}-go {month} {year} roku",
    "{year}-{month}-{day}",
    "{day} {month} {year.last_bytes(2)}",
  ]
}

fn keeps_legible_digits(carved: Str, number: Int) -> Bool {
  digits = number.zero_pad(carved.size)
  worn_off(digits, carved.char_list().map(digit => digit == '?')) == carved
}

type CarvedDay = Int where calendar.day_of(1000, 1, 1) <= it <= calendar.day_of(2099, 12, 31)

test "worn digits beside a name or a numeral give the carved day, and keep what's legible" (
  carved_day: CarvedDay,
  is_worn: [Bool; 6],
) {
  date = calendar.date_of(carved_day)
  (day, year) = (worn_off("{date.day}", is_worn), worn_off("{date.year}", is_worn[2..]))
  name = carved_months[date.month - 1]
  for month in [name, name.first_chars(3), carved_numerals[date.month - 1]] {
    for text in layouts(day, month, year) {
      days = read_date(text)?.days else DaySet.of([])
      expect (text, days.has(carved_day)) == (text, true)
      for end in days.spans.flat_map(span => [date_of(span.first), date_of(span.last)]) {
        expect end.month == date.month and keeps_legible_digits(day, end.day)
        expect keeps_legible_digits(year.last_bytes(2), end.year % 100)
      }
    }
  }
}

// Every way that some of these signs could be worn off.
fn wearings(text: Str) -> List<Text> {
  var worn_texts: List<Text> = [""]
  for sign in text.chars {
    worn_texts = worn_texts.flat_map(start => [Text("{start}{sign}"), "{start}?"])
  }

  worn_texts
}

test "however a day and its month are worn, the range has that day or it's unreadable" {
  (number, day) = (each(1..=12), each(1, 3, 12, 28))
  name = carved_months[number - 1]
  months = wearings(carved_numerals[number - 1])
    + wearings(name.first_chars(3))
    + wearings(name.first_chars(4))
    + [Text(name), "?".repeat(name.char_count())]
  for month in months {
    for digits in wearings("{day}") {
      var texts = layouts(digits, month, "1912") + ["{month} 1912"]
      if has_letters(month) { texts.push("{digits}{month} 1912") }
      expect texts.filter(text => loses(text, calendar.day_of(1912, number, day))) == []
    }
  }
}

// A day that runs into a month with no letters left, as in "1? 1912", looks just like a worn
// number.
fn has_letters(month: Str) -> Bool { month.chars.any(sign => sign != '?') }

fn loses(text: Str, day: Day) -> Bool {
  read_date(text) is some(reading) and not reading.days.has(day)
}

test "wear can't make a date lose its day, even with no year, or with its parts run together" (
  carved_day: CarvedDay,
  is_worn: [Bool; 10],
  is_month_gone: Bool,
) {
  date = calendar.date_of(carved_day)
  (day, year) = (worn_off("{date.day}", is_worn), worn_off("{date.year}", is_worn[2..]))
  name = carved_months[date.month - 1]
  for legible in [name, name.first_chars(3), name.first_chars(4), carved_numerals[date.month - 1]] {
    month = if is_month_gone {
      "?".repeat(legible.char_count())
    } else {
      worn_off(legible, is_worn[6..])
    }

    var texts = layouts(day, month, year)
    texts += ["{day} {month}", "{month} {year}r."]
    if has_letters(month) { texts.push("{day}{month} {year}r.") }

    // Nothing tells what's left of "19mar" from the year "19??r".
    if not month.starts_with("??") and has_letters(month) { texts.push("{day}{month}") }
    if not carved_numerals.has(legible) { texts.push("{month} {day}, {year}") }
    expect texts.filter(text => loses(text, carved_day)) == []
  }
}

test "no text makes the reader panic" (text: Text) { _ = read_date(text) }

test "a dash for a part that's missing isn't taken for a separator" {
  expect read_date(each("3.–.1912", "3 V 19—")) is none
}

test "a day that follows its year isn't taken for the month" {
  expect read_date(each("roku 1912 d. 3/5", "1912 r. dnia 3 ??")) is none
}

test "a worn poległ isn't taken for October" { expect read_date("p????? 1912") is none }

// How a mason or a volunteer may show that something is missing, other than by question marks.
const gaps = [".", "..", "…", "-", "--", "–", "—", "——", "- -", "*", "**", "_", "__"]

test "however a gap is shown, the range has the carved day or it's unreadable" (
  carved_day: CarvedDay,
) {
  date = calendar.date_of(carved_day)
  (day, numeral, century) = (date.day, carved_numerals[date.month - 1], date.year / 100)
  for gap in gaps {
    var texts: List<Text> = [
      "{day}.{gap}.{date.year}",
      "{day}/{gap}/{date.year} r.",
      "{gap}.{numeral}.{date.year}",
      "{day} {numeral} {date.year / 10}{gap}",
    ]
    if day >= 10 { texts.push("{day / 10}{gap}.{numeral}.{date.year}") }

    // One full stop after two digits only ends the date, as in "3.V.12.".
    if gap != "." {
      texts += ["{day} {numeral} {century}{gap}", "{day}.{date.month}.{century}{gap} r."]
    }

    expect texts.filter(text => loses(text, carved_day)) == []
  }
}

test "a year that comes first keeps the carved day, in either order of day and month" (
  carved_day: CarvedDay,
  is_worn: [Bool; 4],
) {
  date = calendar.date_of(carved_day)
  (day, month) = (worn_off("{date.day}", is_worn), worn_off("{date.month}", is_worn[2..]))
  for between in [" ", ", ", " r. ", " d. ", " roku dnia "] {
    texts = ["/", ".", "-go "].map(sign => Text("{date.year}{between}{day}{sign}{month}"))
    expect texts.filter(text => loses(text, carved_day)) == []
  }

  for sign in ["-", ".", "/", " ", ". "] {
    text = "zm. {date.year}{sign}{month}{sign}{day}"
    expect (text, read_date(text)?.days.has(carved_day)) == (text, some(true))
  }
}

test "however the word before a year is worn, no month of that year is lost" {
  word = each("zmarła", "poległ", "zginął", "roku", "anno", "obiit", "natus", "nata", "died", "die")
  for month in every_month {
    texts = wearings(word).map(opening => Text("{opening} 1912"))
    expect texts.filter(text => loses(text, calendar.day_of(1912, month, 15))) == []
  }
}

test "a double date is its new-style day, in each of its forms" {
  two_days = each(
    "3/15 Maja 1890",
    "3/15.V.1890",
    "3 (15) maja 1890",
    "dnia 3 / 15\nMAJA 1890 r.",
    "zm. 3-go/15-go maj. 1890r.",
    "urodził się d. 3\n(15.) V 1890 roku",
    "3/15/V/1890",
  )
  expect spans(two_days) == ["15.5.1890"]
  expect read_date(two_days)?.meaning == "15 May 1890, new style."
  two_months = each("25 Maja/6 Czerwca 1890", "25 V (6 VI) 1890", "25/V/6/VI 1890")
  expect spans(two_months) == ["6.6.1890"]
}

test "a double date in full is its second, with or without its closing bracket" {
  text = each(
    "25 V 1905/7 VI 1905",
    "25 V 1905 (7 VI 1905)",
    "25 V 1905 (7 VI 1905",
    "dnia 25 maja 1905 r.\n(dnia 7 czerw. 1905 r.)",
  )
  expect spans(text) == ["7.6.1905"]
  expect spans("31 XII 1890/12 I 1891") == ["12.1.1891"]
  expect spans("29 II 1900/13 III 1900") == ["13.3.1900"]
}

test "a double date's year may be short or missing, as any other's may" {
  expect spans("3/15 V 90") == spans("15 V 90") and spans("3 (15) maja") == spans("15 maja")
}

test "a slash in a single date doesn't make it a double one" {
  text = each("3/5 1912", "3/V 1912", "3/V/1912", "1912/5/3", "3 maja/1912")
  expect spans(text) == ["3.5.1912"] and read_date(text)?.meaning == "3 May 1912."
  expect spans("3/?? 1912").size == 12
}

test "two parts that can't be the same day aren't a double date" {
  text = each(
    "3/4 V 1890",
    "3/3 V 1890",
    "15/3 V 1890",
    "3/16 V 1890",
    "3/15 V 1905",
    "25/6 Maja 1890",
    "31 V/1 VI 1890",
    "3 V/15 VI 1890",
    "3 V 1850/15 V 1890",
    "19/31 IV 1890",
    "31 IV/13 V 1890",
    "1?/15 V 1890",
  )
  expect read_date(text) is none
}

test "nothing is read from a double date that says more than is understood, or has a gap" {
  text = each(
    "ok. 3/15 V 1890",
    "3 ok./15 V 1890",
    "3/15 V 1890 lub 1891",
    "25 XII/6 I 1890/91",
    "3-15 V 1890",
    "3 15 V 1890",
    "3/15) V 1890",
    "3/15/27 V 1890",
    "3/15 1890",
    "3/15.5.1890",
    "25.5/6.VI.1890",
    "25 V 1905 (7 VI)",
    "25 V/VI 1890",
    "3/15 V 18..",
    "3/15 V 18—",
    "3/1?I 1890",
    "25 (?) V 1890",
    "25 ( ? ) V 1890",
    "25/V/? 1890",
  )
  expect read_date(text) is none
}

test "a month or a year that's carved once may be either day's" {
  expect spans(each("25 XII/6 I 1890", "25 grudnia (6 stycznia) 1890")) == ["6.1.1890", "6.1.1891"]
  expect read_date("25 XII/6 I 1890")?.meaning
    == "6 January 1890, new style. "
      + "The year may be the old-style day's, so it could also be a year later."
  expect spans("25/6 VIII 1890") == ["6.8.1890", "6.9.1890"]
  expect read_date("25/6 VIII 1890")?.meaning
    == "6 August 1890, new style. "
      + "The month may be the old-style day's, so it could also be a month later."

  // A month later the days would be 25 June and 7 July, and a year later 13 days apart.
  expect spans("25/6 VI 1890") == ["6.6.1890"]
  expect spans("25 XII/6 I 1900") == ["6.1.1900"]
}

test "a worn digit of the new-style day isn't filled in from the old" {
  expect spans("3/1? V 1890") == ["10.5.1890-19.5.1890"]
  expect read_date("3/1? V 1890")?.meaning
    == "1? May 1890, new style. The day could be any of 10 from 10 to 19."
  expect spans(each("?/15 V 1890", "3 ?/15 V 1890", "3 V 18??/15 V 1890")) == ["15.5.1890"]
  expect spans("3/15 V 18?0").size == 10 and spans("3 (15) ? 1890").size == 12
}

// The old-style date of a day, by the astronomers' formula for a Julian day number.
fn in_old_style(day: Day) -> calendar.Date {
  count = day - calendar.day_of(2000, 1, 1) + 2_451_545 + 32_082
  years = (4 * count + 3) / 1461
  day_of_year = count - 1461 * years / 4
  months = (5 * day_of_year + 2) / 153
  calendar.Date {
    year: years - 4800 + months / 10,
    month: months + 3 - 12 * (months / 10),
    day: day_of_year - (153 * months + 2) / 5 + 1,
  }
}

// Every form of a double date. A month or a year that's carved once is taken from `shared`.
fn double_forms(day: Day, shared: calendar.Date, months: [Str]) -> List<Text> {
  (first, second) = (in_old_style(day), date_of(day))
  (from, to, month) = (months[first.month - 1], months[second.month - 1], months[shared.month - 1])
  [
    "{first.day}/{second.day} {month} {shared.year}",
    "{first.day} ({second.day}) {month} {shared.year}",
    "{first.day} {from}/{second.day} {to} {shared.year}",
    "{first.day} {from} ({second.day} {to}) {shared.year}",
    "{first.day} {from} {first.year} / {second.day} {to} {second.year}",
    "{first.day} {from} {first.year} ({second.day} {to} {second.year})",
  ]
}

test "every day around 1900 is read from its double date, and exactly if nothing is shared" {
  year = each(1899..=1901)
  for day in calendar.day_of(year, 1, 1)..=calendar.day_of(year, 12, 31) {
    (first, second) = (in_old_style(day), date_of(day))
    for at, text in double_forms(day, second, carved_numerals) {
      may_be_later = (at < 2 and first.month != second.month) or (at < 4 and first.year != year)
      found = spans(text)
      expect (text, found[0]) == (text, written(day))
      expect (text, found.size == 1 or (may_be_later and found.size == 2)) == (text, true)
    }

    expect double_forms(day, first, carved_numerals).filter(text => loses(text, day)) == []
  }
}

test "of all pairs of days in a month, only those 12 days apart in 1890 or 13 in 1905 are read" {
  (year, gap) = each((1890, 12), (1905, 13))
  for first in 1..=31 {
    for second in first..=31 {
      text: Text = "{first}/{second} V {year}"
      expect (text, read_date(text) is not none) == (text, second == first + gap)
    }
  }
}

type DayInTwoStyles = Int where calendar.day_of(1583, 1, 1) <= it <= calendar.day_of(2099, 12, 31)

test "worn digits never lose a double date's day, whichever half has its month and year" (
  day: DayInTwoStyles,
  is_worn: [Bool; 12],
  has_numerals: Bool,
) {
  months = if has_numerals { carved_numerals } else { carved_months }
  for form in double_forms(day, date_of(day), months) {
    text = with_worn_digits(form, is_worn)
    is_kept = read_date(text)?.days.has(day)
    expect (text, is_kept) == (text, if text.contains("(?)") { none } else { some(true) })
  }

  texts = double_forms(day, in_old_style(day), months).map(it => with_worn_digits(it, is_worn))
  expect texts.filter(text => loses(text, day)) == []
}

test "wherever a date is said to be in the old style, its range has that day or it's unreadable" (
  day: DayInTwoStyles,
) {
  carved = in_old_style(day)
  (name, numeral) = (carved_months[carved.month - 1], carved_numerals[carved.month - 1])
  forms = layouts("{carved.day}", name, "{carved.year}")
    + layouts("{carved.day}", numeral, "{carved.year}")
    + [
      "{carved.day}.{carved.month}.{carved.year}",
      "{name} {carved.year}",
      "{carved.year} r.",
      "{name} {carved.day} st {carved.year}",
    ]
  for form in forms {
    parts = form.words().list().map(word => Text(word))
    for style in [
      "st. st.",
      "st.st.",
      "ST ST",
      "st.\nst.",
      "(st. st.)",
      "starego stylu",
      "st. s?.", "?t. st.",
    ] {
      texts =
        List.filled_by(parts.size + 1, at => (parts[..at] + [Text(style)] + parts[at..]).join(" "))
      expect texts.filter(text => loses(text, day)) == []
    }
  }
}

test "an English ordinal isn't the old style, and a double date may name it" {
  expect spans(each("May 1st, 1912", "1st May 1912")) == ["1.5.1912"]
  expect spans(each("3 st. st./15 V 1890", "3 V st. st. (15 V) 1890", "3/15 V 1890 st. st."))
    == ["15.5.1890"]
}
