// Dates whose parts could be taken in more than one way, which are flagged and not guessed at.
import ../dates/calendar
import ./date_reader { read_date }
import ./date_samples { CarvedDay, carved_numerals, loses, spans, wearings, worn_off }
import ./months { every_month }

test "a day isn't taken for the month, when the month is missing or passed over" {
  expect read_date(each("3 się 1912", "3 st. 1912", "3-go 1912", "dnia 3 1912")) is none
  expect spans(each("3.1912", "zm. 03 r. 1912", "urodził się 3/1912")) == ["1.3.1912-31.3.1912"]
  expect spans("dnia ?? 1912") == ["1.1.1912-31.12.1912"]
}

test "a worn sign that could be the day's or the month's isn't given to either" {
  expect read_date(each("?V 1912", "??V 1912", "1?I 1912", "3 ????")) is none
  expect spans(each("1?maja 1912", "1? V 1912")) == ["10.5.1912-19.5.1912"]
  expect spans("?aja 1912") == ["1.5.1912-31.5.1912"]
  expect spans("1?.1912") == ["1.10.1912-31.12.1912"]
}

test "a worn poległ isn't taken for October" { expect read_date("p????? 1912") is none }

test "however the word before a year is worn, no month of that year is lost" {
  word = each("zmarła", "poległ", "zginął", "roku", "anno", "obiit", "natus", "nata", "died", "die")
  for month in every_month {
    texts = wearings(word).map(opening => Text("{opening} 1912"))
    expect texts.filter(text => loses(text, calendar.day_of(1912, month, 15))) == []
  }
}

test "a dash for a part that's missing isn't taken for a separator" {
  expect read_date(each("3.–.1912", "3 V 19—")) is none
}

// How a mason or a volunteer may show that something is missing, other than by question marks.
const gaps = [".", "..", "…", "-", "--", "–", "—", "——", "- -", "*", "**", "_", "__"]

test "however a gap is shown, the range has the carved day or it's unreadable" (
  carved_day: CarvedDay,
) {
  date = calendar.date_of(carved_day)
  (day, numeral, century) = (date.day, carved_numerals[date.month - 1], date.year / 100)
  for gap in gaps {
    var texts: List<Text> = [
      "{day}.{gap}.{date.year}",
      "{day}/{gap}/{date.year} r.",
      "{gap}.{numeral}.{date.year}",
      "{day} {numeral} {date.year / 10}{gap}",
    ]
    if day >= 10 { texts.push("{day / 10}{gap}.{numeral}.{date.year}") }

    // One full stop after two digits only ends the date, as in "3.V.12.".
    if gap != "." {
      texts += ["{day} {numeral} {century}{gap}", "{day}.{date.month}.{century}{gap} r."]
    }

    expect texts.filter(text => loses(text, carved_day)) == []
  }
}

test "a day that follows its year isn't taken for the month" {
  expect read_date(each("roku 1912 d. 3/5", "1912 r. dnia 3 ??")) is none
}

test "a year that comes first keeps the carved day, in either order of day and month" (
  carved_day: CarvedDay,
  is_worn: [Bool; 4],
) {
  date = calendar.date_of(carved_day)
  (day, month) = (worn_off("{date.day}", is_worn), worn_off("{date.month}", is_worn[2..]))
  for between in [" ", ", ", " r. ", " d. ", " roku dnia "] {
    texts = ["/", ".", "-go "].map(sign => Text("{date.year}{between}{day}{sign}{month}"))
    expect texts.filter(text => loses(text, carved_day)) == []
  }

  for sign in ["-", ".", "/", " ", ". "] {
    text = "zm. {date.year}{sign}{month}{sign}{day}"
    expect (text, read_date(text)?.days.has(carved_day)) == (text, some(true))
  }
}
