// Legible dates: their layouts, their months, and how they're put into words.
import unicode
import ./date_samples { carved_months, spans }

test "a whole date is read however it's carved" {
  carved = each(
    "3.V.1912",
    "03.05.1912r.",
    "† 3/5 1912",
    "ZM. DN. 3-go MAJA 1912 ROKU",
    "urodziła się dnia 3 maja 1912",
    "1912-05-03",
    "May 3rd, 1912",
    "die 3 Maii 1912",
  )
  expect spans(carved) == ["3.5.1912"]
  expect spans("9 PAŹDZ. 1901") == ["9.10.1901"]
}

test "a missing part could be anything" {
  expect spans("1912 r.") == ["1.1.1912-31.12.1912"]
  expect spans("w lutym 1912") == ["1.2.1912-29.2.1912"]
  expect spans("3.V.12").size == 11
  expect spans("3 maja").size == 1100
}

test "a date that the calendar lacks has no days" {
  expect spans(each("31 IV 1912", "29 II 1900")).is_empty()
}

test "nothing is read from a date that says more than is understood" {
  text = each(
    "",
    "ok. 1912",
    "przed 1912",
    "~1912",
    "1912?",
    "1850-1912",
    "????-1912",
    "1912/13",
    "12",
    "19[1]2",
    "3.13.1912",
    "32 V 1912",
    "3012",
    "Jan",
    "3.05",
    "3 V 19..",
    "3 V 19--",
  )
  expect read_date(text) is none
}

test "an invisible sign isn't a day" {
  expect read_date(each("\u{202e}a9", "\u{ad} V", "\u{ad} 3 1912")) is none
}

test "no text makes the reader panic" (text: Text) { _ = read_date(text) }

const openings = [
  "", "† ", "zm. ", "ur. ", "zmarła dnia ", "urodził się ", "urodziła sie ", "ur. się ",
]

test "a month's name gives the very day, cut to any length from three letters" {
  (opening, stop) = (openings[each(0..openings.size)], each("", "."))
  for at, name in carved_months {
    for length in 3..=name.char_count() {
      carved = "{opening}3 {name.first_chars(length)}{stop} 1912"
      for text in [carved, unicode.upper(carved)] {
        expect "{text}: {spans(text).join(" ")}" == "{text}: 3.{at + 1}.1912"
      }
    }
  }
}

test "sie is August, in capitals or not, with or without a full stop" {
  expect spans(each("3 sie. 1912", "3 Sie 1912", "urodził się 3 SIE. 1912")) == ["3.8.1912"]
  expect spans("15 SIE 1912") == ["15.8.1912"]
  expect spans(each("sie 1912", "ur. sie. 1912", "urodziła sie sie 1912")) == ["1.8.1912-31.8.1912"]
}

test "się is never a month, and nor is sie straight after urodził" {
  start = each("urodził się", "urodził sie", "URODZIŁA SIE", "ur. SIĘ", "ur. sie\u{328}")
  expect spans("{start} 1850") == ["1.1.1850-31.12.1850"]
  expect spans("{start} 3 V 1850") == ["3.5.1850"]
}

test "a worn się isn't taken for August" {
  expect spans(each("urodził si? 1850", "urodzi? sie 1850", "ur. s?ę 1850", "ur. si? 1850"))
    == ["1.1.1850-31.12.1850"]
  expect spans("3 si? 1850") == ["3.8.1850"]
}

test "the meaning spells out what's worn, and what's assumed" {
  expect read_date("zm. 3.V.1912")?.meaning == "3 May 1912."
  expect read_date("1912 r.")?.meaning == "Any day in 1912."
  expect read_date("?3.?I.18?2")?.meaning
    == "?3 ?I 18?2. The day could be 3, 13 or 23. "
      + "The month could be February, June or November. "
      + "The year could be any of 10 from 1802 to 1892."
  expect read_date("?912")?.meaning
    == "Any day in ?912. The year could be 1912. Only years from 1000 to 2099 are considered."
}
