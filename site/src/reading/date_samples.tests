// What the tests of reading a date share. None of it comes from the reader's own lists or sums.
import ../dates/calendar { Day }
import ./date_reader { read_date }

pub fn written(day: Day) -> Text {
  date = calendar.date_of(day)
  "{date.day}.{date.month}.{date.year}"
}

pub fn spans(text: Str) -> List<Text> {
  reading = read_date(text) else panic("it should be readable")
  reading.days.spans.map(span => if span.first == span.last {
    written(span.first)
  } else {
    "{written(span.first)}-{written(span.last)}"
  })
}

pub fn loses(text: Str, day: Day) -> Bool {
  read_date(text) is some(reading) and not reading.days.has(day)
}

pub type CarvedDay = Int where calendar.day_of(1000, 1, 1) <= it <= calendar.day_of(2099, 12, 31)

pub type DayInTwoStyles = Int
  where calendar.day_of(1583, 1, 1) <= it <= calendar.day_of(2099, 12, 31)

// These are written out again, so that a slip in the reader's own list would show.
pub const carved_months = [
  "stycznia", "lutego", "marca", "kwietnia", "maja", "czerwca", "lipca", "sierpnia", "września",
  "października", "listopada", "grudnia",
]

pub const carved_numerals = [
  "I", "II", "III", "IV", "V", "VI", "VII", "VIII", "IX", "X", "XI", "XII",
]

// Ways to lay out a date whose month is a name or a numeral.
pub fn layouts(day: Str, month: Str, year: Str) -> List<Text> {
  [
    "{day} {month} {year}",
    "zm. dn. {day}.{month}.{year} r.",
    "urodziła się {day}-go {month} {year} roku",
    "{year}-{month}-{day}",
    "{day} {month} {year.last_bytes(2)}",
  ]
}

pub fn worn_off(text: Str, is_worn: [Bool]) -> Text {
  var carved = ""
  for at, letter in text.char_list() {
    carved.push_char(if is_worn.get(at) == true { '?' } else { letter })
  }

  carved
}

// Every way that some of these signs could be worn off.
pub fn wearings(text: Str) -> List<Text> {
  var worn_texts: List<Text> = [""]
  for sign in text.chars {
    worn_texts = worn_texts.flat_map(start => [Text("{start}{sign}"), "{start}?"])
  }

  worn_texts
}

// The old-style date of a day, by the astronomers' formula for a Julian day number.
pub fn in_old_style(day: Day) -> calendar.Date {
  count = day - calendar.day_of(2000, 1, 1) + 2_451_545 + 32_082
  years = (4 * count + 3) / 1461
  day_of_year = count - 1461 * years / 4
  months = (5 * day_of_year + 2) / 153
  calendar.Date {
    year: years - 4800 + months / 10,
    month: months + 3 - 12 * (months / 10),
    day: day_of_year - (153 * months + 2) / 5 + 1,
  }
}
