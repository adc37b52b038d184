// How far a suggested date runs.
import ../records/people { read_clue }
import ./clues { found, listed }

const whole_dates = listed("""
  około 1850 | ok.\n1850 | przed rokiem 1850 | po 3 V 1850 | oko-\nło 1850 | ok?ło 1850 |
  ~1850 | 1850 (około) | 1850 lub później | 3/15 V 1890 | 31 XII 1890/12 I 1891 |
  31 XII 1890\n(12 I 1891) | 1912/13 | 1912-13 | 1850 lub\n1851 | między 1914 a 1918 |
  1912 (?) | 1912 ? | 19[1]2 | [1912] | 3 V 19.. | 3 V 19— | 3 V 19* | _3 V 1912 |
  3.*.1912 | 3.–.1912 | 3 ????\n1912 | 3 MAJA\n1912 | 3\nMAJA\n1912 | 3 Okt. 1912 |
  3 maja roku Pańskiego 1912 | trzeciego maja 1912 | dnia 3 1912 | 3-go 1912 | 3 maja |
  roku 1912 d. 3/5 | 1912\n3 maja | w maju 1912 | MAJ 1912 | May 3rd, 1912 | 3.V.12 | ?
  """)

test "a date is taken whole, even if it can't be read" {
  date = whole_dates[each(0..whole_dates.size)]
  expect found("zm. {date}\nPokój jego duszy") == "Died {date}"
}

test "the first of two days or months isn't dropped" {
  date =
    each("3 na 4 V 1912", "3 wzgl. 15 V 1890", "V/VI 1912", "V lub VI 1912", "MAJ–CZERWIEC 1912")
  expect found("zm. w Krakowie{each(" ", "\n")}{date}") == "Died {date}"
  expect found("zm. przed wojną 1914") == "Died przed wojną 1914"
  expect found("zm. po chorobie 3 V 1912") == "Died 3 V 1912"
  expect found("zm. nie później niż 1912") == "Died nie później niż 1912"
}

test "what only stands beside a date is left out" {
  after =
    each("\n70", " po 3 dniach", " w 5 pułku", " blisko Lwowa", " i Anna", "\nMaja Lis", "...")
  expect found("zm. 3 V 1912{after}") == "Died 3 V 1912"
  before = each("JAN\n", "Maja ", "Xawera Lis ", "Paweł II\n", "Kowal?ki\n", "Jan i ")
  expect found("{before}1901–1974") == "Born 1901 | Died 1974"
  expect found("ur. 3.V.12 – zm. 4.V.80") == "Born 3.V.12 | Died 4.V.80"
}

const ties = listed("""
  – | - | — | / | lub | albo | do | lub w | lub roku | l?b | – ok. | r. – | roku lub
  """)

test "a year that's cut short and tied to another is part of that date, whatever follows" {
  (second, between) = (each("45", "4?", "945"), each("\n", ", "))
  for tie in ties {
    for years in [
      Text("1939 {tie} {second}"),
      "1939\n{tie} {second}",
      "1939 {tie}\n{second}",
      "1939–{second}",
    ] {
      for closing in ["", " r.", " roku", " rok", " R."] {
        for age in ["", "żył lat 70", "70 lat", "lat 70", "ż. l. 70", "3 miesiące", "w 70 r."] {
          inscription = "Jan Kot\nzm. {years}{closing}{between}{age}"
          wanted: Text = if age.is_empty() { "Died {years}" } else { "Died {years} | Age {age}" }
          expect (inscription, found(inscription)) == (inscription, wanted)
        }
      }
    }
  }
}

test "two years stay one date, however the second is closed" {
  expect found("zm. 1939–45r.") == "Died 1939–45r"
  expect found("zm. 1939–45 r?ku") == "Died 1939–45 r?ku"
  expect found("ur. 1911–2 r.") == "Born 1911–2"
  expect found("zm. 1911 (12 r.)") == "Died 1911 (12 r.)"
  expect found("1901–74 r.") == ""
}

test "an age that says it's one is still an age after a year and a dash" {
  age = each(
    "45 lat",
    "lat 45",
    "45 r. życia",
    "45 r. ż.",
    "w 45 r.",
    "w 45 roku życia",
    "45-tym roku życia",
    "ok. 45 lat",
    "40 lub 45 lat",
    "12 lat 3 mies.",
    "12 lat 3 niedziele",
    "1 rok",
    "1 r. 3 mies.",
    "2,5 roku",
    "12 i pół roku",
    "10 m.",
    "45 l?t",
    "10 niedziel i 3 dni",
    "2 latka i 3 miesiące",
  )
  expect found("zm. 1912{each(" – ", "–", " r. – ")}{age}\nAmen") == "Died 1912 | Age {age}"
}

const double_dates = listed("""
  3/15 Maja 1890 | 3/15.V.1890 | 3 (15) maja 1890 | dnia 3 / 15\nMAJA 1890 | 3\n(15)\nMaja\n1890 |
  3-go/15-go maja 1890 | d. 3/d. 15 maja 1890 | 3/1? V 1890 | ?/?? V 18?? | 25 Maja/6 Czerwca 1890 |
  25 V (6 VI) 1890 | 25 Kwietnia/7 Maja 1890 | 25 MAJA\n(6 CZERWCA)\n1890 | 25 XII/6 I 1890 |
  25/V/6/VI 1890 | 25 Lis./7 Gru. 1890 | 25 V 1905/7 VI 1905 | 25 V 1905 (7 VI 1905) |
  25 Maja 1905/7 Czerwca 1905 | 25 Maja 1905 r./7 Czerwca 1905 | 25 V 1905 r. (7 VI 1905 r.) |
  25 V 1905 /\n7 VI 1905 | 25 V 1905\n(dnia 7 VI 1905) | 25.V.1905/7.VI.1905 | 25 V 19?5/7 V? 1905 |
  25 Kwietnia 1905 (8 Maja 1905) | 31 XII 1890/12 I 1891 | 25 V 1905r./7 VI 1905
  """)

test "a double date is one date, after a sign or on either side of a dash" {
  date = double_dates[each(0..double_dates.size)]
  expect read_clue(:death, date) is not none
  for text in ["ur. {date} zm. {date}", "* {date} – {date}", "{date}-{date}", "({date} – {date})"] {
    expect found(text) == "Born {date} | Died {date}"
  }

  expect found("{date} – 1950\n1850 – {date}")
    == "Born {date} | Died 1950 | Born 1850 | Died {date}"
  expect found("ur. {date} – {date} zm. 1950") == "Born {date} – {date} | Died 1950"
}

test "a double date is told from an age beside it" {
  date = double_dates[each(0..double_dates.size)]
  age = each("żył lat 70", "w wieku 70 lat", "w 70 roku życia")
  expect found("zm. {date} {age}") == "Died {date} | Age {age}"
  expect found("zm. {age} {date}") == "Age {age} | Died {date}"
  expect found("{age}\nzm. {date}") == "Age {age} | Died {date}"
}

test "halves that can't be read are still one date, but two dates aren't" {
  date = each(
    "25 V 1905 ?. (7 VI 1905)",
    "25 V 1905 około ?. (7 VI 1905 r.)",
    "25 V 1905\n?koło\nr.\n(7 VI 1905)",
  )
  expect found("zm. {date}") == "Died {date}"
  expect found("3 V 1905 – (7 VI 1905)") == "Born 3 V 1905 | Died 7 VI 1905"
  expect found("25 V 1905/6 VI 1905 – 1950") == "Born 25 V 1905/6 VI 1905 | Died 1950"
  expect found("1901 – 3 V 1974 /\n5 VI 1905 – 1980")
    == "Born 1901 | Died 3 V 1974 | Born 5 VI 1905 | Died 1980"
}

const single_dates = listed("""
  3 maja 1890 | 3.V.1890 | 3.5.1890 | 3/5 1890 | 3/V/90 | dnia 3 maja 1890 | 3 maja | maj 1890 | 1890 | 1890-05-03 | 1? V 18?0
  """)

test "a single date is suggested with the words about its style, and they leave it unread" {
  style = each(
    "st. st.",
    "st.st.",
    "ST. ST.",
    "starego stylu",
    "Starego\nStylu",
    "st. stylu",
    "(st. st.)",
    "st. s?.",
  )
  for date in single_dates {
    for between in [" ", "\n", ", ", " r. ", " r.\n", " roku "] {
      whole: Text = "{date}{between}{style}"
      expect (whole, read_clue(:death, whole)) == (whole, none)
      expect found("zm. {whole}\nżył lat 70") == "Died {whole} | Age żył lat 70"
      if date.contains("18") {
        expect found("{whole} – {whole}") == "Born {whole} | Died {whole}"
      }
    }
  }
}

test "a rank isn't a style, and a double date needs none" {
  expect found("zm. 3 maja 1920{each(" ", "\n")}st. {each("sierżant", "strzelec")}")
    == "Died 3 maja 1920"
  expect found("zm. 3/15 V 1890 {each("st. st.", "starego stylu")}") == "Died 3/15 V 1890"
  expect found("zm. 25 V 1905 st. st./7 VI 1905") == "Died 25 V 1905 st. st./7 VI 1905"
}
