import unicode
import ../reading/words { words_of }
import ../records/people { read_clue }

// Jan and Maja are the only names here.
pub fn clues_of(inscription: Str) -> List<(Kind, Text)> {
  tokens = Tokens(inscription)
  known = Set.of(
    List.filled_by(tokens.all.size, at => Int(at)).filter(at => tokens.at(at).is_among("jan maja"))
  )
  phrases = clues_in(tokens, known)
  var names = Set<Int>()
  for at in known {
    if not phrases.any(phrase => phrase.stretch.first <= at <= phrase.stretch.last) {
      names.add(at)
    }
  }

  with_signs(phrases, tokens, names).filter_map(
    phrase => phrase.kind.map(
      kind => (kind, Text(stone.carved(inscription, words_of(inscription), phrase.passage)))
    )
  )
}

fn found(inscription: Str) -> Text {
  clues_of(inscription).map(((kind, words)) => Text("{kind.label} {words}")).join(" | ")
}

test "a sign gives its kind to the next date, and to no other" {
  expect found("{each("ur.", "UR", "urodził się", "Urodziła", "*")} 3 V 1850") == "Born 3 V 1850"
  expect found("{each("zm.", "ZMARŁ", "zmarła", "†", "+")} 3 V 1912 r.") == "Died 3 V 1912"
  expect found("*1850†1912") == "Born 1850 | Died 1912"
  expect found("ur. w Krakowie 14 II\n18?6") == "Born 14 II\n18?6"
  expect found("zm. 3 V 1912 po długiej chorobie\npochowany 6 V 1912") == "Died 3 V 1912"
  expect found("ur. 1850\n3 V 1912") == "Born 1850"
  expect found("ur. w Krakowie, zm. 1912") == "Died 1912"
  expect found(each("3 V 1912", "† Jan 3 V 1912", "Ś. † P. 1912", "ś+p 1912", "zm. 70", "")) == ""
}

test "two dates with full years, joined by a dash, are a birth and a death" {
  expect found("(1901{each("-", "–", " — ", " -\n", " r. – ")}1974)") == "Born 1901 | Died 1974"
  expect found("5.II.1905 - 17.XI.1988") == "Born 5.II.1905 | Died 17.XI.1988"
  expect found("5-2-1905-17-11-1988") == "Born 5-2-1905 | Died 17-11-1988"
  expect found("1905-02-05 – 1988-11-17") == "Born 1905-02-05 | Died 1988-11-17"
  expect found("????–19??") == "Born ???? | Died 19??"
  expect found("ok. 1850/51–1912") == "Born ok. 1850/51 | Died 1912"
  expect found("{each("*", "†", "ur.", "zmarł nagle\n")} 1901–1974") == "Born 1901 | Died 1974"
  expect found("1901–1974{each(" ", "\n", " i ")}1905–1980")
    == "Born 1901 | Died 1974 | Born 1905 | Died 1980"
  expect found(each("1901–74", "1901 1974", "1901/1974", "3.V.01–4.VI.74")) == ""
}

test "a range of years for one event is kept in one piece" {
  expect found("zm. 1914–1918") == "Died 1914–1918"
  expect found("* 1890 † 1914–1918") == "Born 1890 | Died 1914–1918"
  expect found("ur. 1850–1855\nzm. 1912") == "Born 1850–1855 | Died 1912"
  expect found("ur. w latach 1850–1855") == "Born w latach 1850–1855"
}

// The wordings in a list that has a bar between each two.
pub fn listed(wordings: Str) -> List<Text> { wordings.split('|').list().map(it => Text(it.trim())) }

const whole_dates = listed("""
  około 1850 | ok.\n1850 | przed rokiem 1850 | po 3 V 1850 | oko-\nło 1850 | ok?ło 1850 |
  ~1850 | 1850 (około) | 1850 lub później | 3/15 V 1890 | 31 XII 1890/12 I 1891 |
  31 XII 1890\n(12 I 1891) | 1912/13 | 1912-13 | 1850 lub\n1851 | między 1914 a 1918 |
  1912 (?) | 1912 ? | 19[1]2 | [1912] | 3 V 19.. | 3 V 19— | 3 V 19* | _3 V 1912 |
  3.*.1912 | 3.–.1912 | 3 ????\n1912 | 3 MAJA\n1912 | 3\nMAJA\n1912 | 3 Okt. 1912 |
  3 maja roku Pańskiego 1912 | trzeciego maja 1912 | dnia 3 1912 | 3-go 1912 | 3 maja |
  roku 1912 d. 3/5 | 1912\n3 maja | w maju 1912 | MAJ 1912 | May 3rd, 1912 | 3.V.12 | ?
  """)

test "a date is taken whole, even if it can't be read" {
  date = whole_dates[each(0..whole_dates.size)]
  expect found("zm. {date}\nPokój jego duszy") == "Died {date}"
}

test "what only stands beside a date is left out" {
  after =
    each("\n70", " po 3 dniach", " w 5 pułku", " blisko Lwowa", " i Anna", "\nMaja Lis", "...")
  expect found("zm. 3 V 1912{after}") == "Died 3 V 1912"
  before = each("JAN\n", "Maja ", "Xawera Lis ", "Paweł II\n", "Kowal?ki\n", "Jan i ")
  expect found("{before}1901–1974") == "Born 1901 | Died 1974"
  expect found("ur. 3.V.12 – zm. 4.V.80") == "Born 3.V.12 | Died 4.V.80"
}

const double_dates = listed("""
  3/15 Maja 1890 | 3/15.V.1890 | 3 (15) maja 1890 | dnia 3 / 15\nMAJA 1890 | 3\n(15)\nMaja\n1890 |
  3-go/15-go maja 1890 | d. 3/d. 15 maja 1890 | 3/1? V 1890 | ?/?? V 18?? | 25 Maja/6 Czerwca 1890 |
  25 V (6 VI) 1890 | 25 Kwietnia/7 Maja 1890 | 25 MAJA\n(6 CZERWCA)\n1890 | 25 XII/6 I 1890 |
  25/V/6/VI 1890 | 25 Lis./7 Gru. 1890 | 25 V 1905/7 VI 1905 | 25 V 1905 (7 VI 1905) |
  25 Maja 1905/7 Czerwca 1905 | 25 Maja 1905 r./7 Czerwca 1905 | 25 V 1905 r. (7 VI 1905 r.) |
  25 V 1905 /\n7 VI 1905 | 25 V 1905\n(dnia 7 VI 1905) | 25.V.1905/7.VI.1905 | 25 V 19?5/7 V? 1905 |
  25 Kwietnia 1905 (8 Maja 1905) | 31 XII 1890/12 I 1891 | 25 V 1905r./7 VI 1905
  """)

test "a double date is one date, after a sign or on either side of a dash" {
  date = double_dates[each(0..double_dates.size)]
  expect read_clue(:death, date) is not none
  for text in ["ur. {date} zm. {date}", "* {date} – {date}", "{date}-{date}", "({date} – {date})"] {
    expect found(text) == "Born {date} | Died {date}"
  }

  expect found("{date} – 1950\n1850 – {date}")
    == "Born {date} | Died 1950 | Born 1850 | Died {date}"
  expect found("ur. {date} – {date} zm. 1950") == "Born {date} – {date} | Died 1950"
}

test "a double date is told from an age beside it" {
  date = double_dates[each(0..double_dates.size)]
  age = each("żył lat 70", "w wieku 70 lat", "w 70 roku życia")
  expect found("zm. {date} {age}") == "Died {date} | Age {age}"
  expect found("zm. {age} {date}") == "Age {age} | Died {date}"
  expect found("{age}\nzm. {date}") == "Age {age} | Died {date}"
}

test "halves that can't be read are still one date, but two dates aren't" {
  date = each(
    "25 V 1905 ?. (7 VI 1905)",
    "25 V 1905 około ?. (7 VI 1905 r.)",
    "25 V 1905\n?koło\nr.\n(7 VI 1905)",
  )
  expect found("zm. {date}") == "Died {date}"
  expect found("3 V 1905 – (7 VI 1905)") == "Born 3 V 1905 | Died 7 VI 1905"
  expect found("25 V 1905/6 VI 1905 – 1950") == "Born 25 V 1905/6 VI 1905 | Died 1950"
  expect found("1901 – 3 V 1974 /\n5 VI 1905 – 1980")
    == "Born 1901 | Died 3 V 1974 | Born 5 VI 1905 | Died 1980"
}

test "a sie that may be się keeps the sign that tells" {
  text = each("urodził sie 1850", "ur. si? 1850", "ur. sie 1850")
  expect found(text) == "Born {text}"
}

const whole_ages = listed("""
  żył lat 70 | 70 lat | lat 70 | ż. l. 70 | w wieku 70-ciu lat | PRZEŻYWSZY LAT 7? | w 70-tym r.ż. |
  w 70 roku wieku swego | w dwudziestej trzeciej\nwiośnie życia | w r. ż. 70 | 70 r. | 70lat |
  żyła lat siedemdziesiąt\npięć | żył lat 2, mies. 3\ni dni 1? | 2 LATA I 3 MIESIĄCE | żyła 6 tygodni |
  2 lata\n3 miesiące | żył rok i 3\nmiesiące | w 3 dniu życia | in her 70th year | lived seventy years |
  żył przeszło lat 40 | żył lat blisko 40 | niespełna\n40 lat | w wieku ok. 70 lat | po 70 roku życia |
  lat 70 i pół | 2 i pół roku | żył lat 2\ni pół | pół roku | żył 1 1/2 roku | żył 1,5 roku |
  70-75 lat | lat 70 lub\n71 | w 70 lub w 71 roku | ponad 70 lat | lat 70 z górą | 70 lat bez 3 dni |
  żył lat 7_ | ż?ł lat 70 | ??? w 70 roku | żył lat 70 i p?ł | LAT DWADZIEŚCIA\nP?ĘĆ |
  prze-\nszło lat 40 | żył zaledwie 3 dni | ośmdziesiąt pięć lat | w dwudziestem trzecim roku |
  70 rok życia ukończywszy | nie ukończywszy 20 lat | żył 2 lata, zm. w 3 miesiącu | 70 lat\nżycia |
  żył l?t 70 | w 70 r?ku | żył lat 2 m. 3 d. 5
  """)

test "an age is taken whole, even if it can't be read" {
  age = whole_ages[each(0..whole_ages.size)]
  expect found("Jan\n{age}\nPokój jego duszy") == "Age {age}"
  expect found("zm. 3 V 1912 r.\n{age}") == "Died 3 V 1912 | Age {age}"
  expect found("{age}\n1901–1974") == "Age {age} | Born 1901 | Died 1974"
}

test "dożył and its like stay with an age that follows on their line" {
  age = each(
    "nie dożył nawet 20 lat",
    "po ukończeniu pełnych 70 lat",
    "żył niecałe dwa lata",
    "dożył lat 70",
  )
  expect found("zm. 1912\n{age}\nJan") == "Died 1912 | Age {age}"
  expect found("dożył sędziwego wieku\nlat 70") == "Age lat 70"
  expect found("zm. 1912 niecały rok po ślubie") == "Died 1912"
}

test "a worn or a broken word doesn't come off a date or an age" {
  date = each("3 ?AJA", "3\nMAJA", "1850\nL?B\n1851", "1850 około lub 1851", "1890 ok. / 1891")
  expect found("zm. {date}") == "Died {date}"
  age = each("?YŁ\nW 70 ROKU", "O?.\nŻYŁ LAT 70", "lat 70\n? pół", "2 LATA I 3 ?IESIĄCE")
  expect found(age) == "Age {age}"
}

test "the first of two days or months isn't dropped" {
  date =
    each("3 na 4 V 1912", "3 wzgl. 15 V 1890", "V/VI 1912", "V lub VI 1912", "MAJ–CZERWIEC 1912")
  expect found("zm. w Krakowie{each(" ", "\n")}{date}") == "Died {date}"
  expect found("zm. przed wojną 1914") == "Died przed wojną 1914"
  expect found("zm. po chorobie 3 V 1912") == "Died 3 V 1912"
  expect found("zm. nie później niż 1912") == "Died nie później niż 1912"
}

test "a bare number isn't an age" {
  expect found(each("70", "żył 70", "w wieku 70", "aetatis suae 70", "1912 r.", "żył lat")) == ""
}

test "a date and an age that run together are told apart" {
  age = each("żył lat 70", "w wieku 70 lat", "w 70 roku życia", "w 70 r.", "żył 1 rok", "lat 7")
  date = each("3 V 1912", "dnia 3 maja 1912", "d. 3.5.1912", "1912", "3.V.12", "3 maja")
  expect found("zm. {date} {age}") == "Died {date} | Age {age}"
  expect found("zm. {date} r.\n{age}") == "Died {date} | Age {age}"
  expect found("zm. {age} {date}") == "Age {age} | Died {date}"
  expect found("{age}, zm. {date}") == "Age {age} | Died {date}"
}

test "what only stands beside an age is left out" {
  after = each("\n12", "\nD.O.M.", "\nz Żaków Anna", " i Anna", " po d?ugiej chorobie", "\nJ?ZEF")
  expect found("żył lat 70{after}") == "Age żył lat 70"
  expect found("Jan Żyła\nżył lat 70") == "Age żył lat 70"
  expect found("żył lat 70\nżyła lat 60") == "Age żył lat 70 | Age żyła lat 60"
  expect found("żył lat 70, zm. w 71 roku") == "Age żył lat 70 | Age w 71 roku"
  expect found("zm. ????\nżył lat 70") == "Died ???? | Age żył lat 70"
  expect found("zm. w 3 dniu maja 1912") == "Died w 3 dniu maja 1912"
}

const plain_dates = listed("""
  1912 | 3 V 1912 | 13.05.1912 | dnia 3 maja 1912 | 3-go maja 1912 | d. 3 1912 | maj 1912 | 3 sie 1912 |
  3 V 12 | 3 maja | 1912-05-03 | 3/15 V 1890 | 1912/13 | roku 1912 | 1850 lub 1851 | 3 I 1912 |
  3V 1912r | 3 V 19.. | 31 XII 1890 / 12 I 1891 | 1912 dnia 3 maja | 3 (15) maja 1890 |
  25 Maja / 6 Czerwca 1890 | 25 XII (6 I) 1890 | 25 Maja 1905 r. (7 Czerwca 1905)
  """)

const plain_ages = listed("""
  żył lat 70 | 70 lat | w 70 roku życia | w wieku 70 lat | przeżywszy lat 72 | żył 2 lata i 3 miesiące |
  ukończywszy 70 rok życia | żyła lat dwadzieścia pięć | w dwudziestej trzeciej wiośnie życia |
  lat 70 i pół | żył 2 i pół roku | żył lat 2 mies. 3 dni 5 | żył w 70 roku | w 70-tym roku | 6 tygodni
  """)

const ticket_hedges = ["", "około", "ok.", "przed", "po", "przeszło", "blisko", "niespełna"]

// How a phrase is put on a stone. A word that's worn loses one letter or digit.
data Carving {
  hedge: u8,
  hedge_at: u8,
  breaks: [Bool; 8],
  worn_word: u8,
  worn_letter: u8,
  in_capitals: Bool,
}

fn carve(phrase: Str, carving: Carving) -> Text {
  var all_words = phrase.words().list().map(word => Text(word))
  hedge = ticket_hedges[carving.hedge % ticket_hedges.size]
  if not hedge.is_empty() { all_words.insert(carving.hedge_at % all_words.size, hedge) }
  var text = ""
  for at, word in all_words {
    if at > 0 {
      text += if carving.breaks[at % 8] { "\n" } else { " " }
    }

    for i, letter in word.char_list() {
      is_worn = at == carving.worn_word % 12 and i == carving.worn_letter % word.char_count()
      text.push_char(if is_worn and unicode.is_word_char(letter) { '?' } else { letter })
    }
  }

  if carving.in_capitals { unicode.upper(text) } else { text }
}

// Whether a suggestion allows all that the whole phrase does. An unreadable one allows anything.
fn rules_out_nothing(kind: Kind, suggested: Str, whole: Str) -> Bool {
  (part, _) = read_clue(kind, suggested) else return true
  (all, _) = read_clue(kind, whole) else return false
  match (part, all) {
    (:died(kept), :died(days)) => kept.intersection(days) == days
    else => part == all
  }
}

fn cut_down(inscription: Str, date: Str, age: Str) -> List<(Kind, Text)> {
  clues_of(inscription).filter(
    ((kind, words)) => not rules_out_nothing(kind, words, if kind == :age { age } else { date })
  )
}

test "however a date is hedged, worn or broken, what's suggested rules out none of its days" (
  carving: Carving,
) {
  for phrase in plain_dates {
    date = carve(phrase, carving)
    inscription = "Jan Kot\nzm. {date}\nPokój jego duszy"
    expect (inscription, cut_down(inscription, date, "")) == (inscription, [])
    expect (inscription, clues_of(inscription).map(it => it.0)) == (inscription, [:death])
  }
}

test "however an age is hedged, worn or broken, it isn't suggested as another age" (
  carving: Carving,
) {
  for phrase in plain_ages {
    age = carve(phrase, carving)
    for inscription in ["Jan Kot\n{age}\nPokój jego duszy", "zm. 3 V 1912 r.\n{age}"] {
      expect (inscription, cut_down(inscription, "3 V 1912", age)) == (inscription, [])
    }
  }
}

// The amounts of an age from its years down to its days. The first of each can be read.
const amount_wordings = [
  listed("2 lata | 2 latka | 1 roczek | lat ośmnaście | dwa latka | lat dwadzieścia dwuch"),
  listed("3 miesiące | 3 mce | 3 m-ce | trzy miesiączki"),
  listed("6 tygodni | 6 niedziel"),
  listed("5 dni | pięć dni"),
]

// An age of the amounts that are picked, which ends in one that's known.
fn age_of(picks: [u8], joins: [u8], smallest: Int) -> Text {
  var age = ""
  for at in 0..smallest {
    wording = amount_wordings[at].get(picks[at] % (amount_wordings[at].size + 1)) else continue
    age += wording + [" ", ", ", " i ", "\n", "\ni ", " i\n"][joins[at] % 6]
  }

  age + amount_wordings[smallest][0]
}

test "an age in several units is one suggestion, whichever of its words aren't known" (
  picks: [u8; 3],
  joins: [u8; 3],
  in_capitals: Bool,
) {
  for smallest in 1..=3 {
    for opening in ["", "żyła ", "w wieku ", "przeżywszy\n"] {
      typed: Text = opening + age_of(picks, joins, smallest)
      age = if in_capitals { unicode.upper(typed) } else { typed }
      for (before, after) in [("zm. 3 V 1912\n", "\nPokój jej duszy"), ("zm. ", "\n3 V 1912")] {
        inscription = "Jan Kot\n{before}{age}{after}"
        expect (inscription, clues_of(inscription).sorted_by(it => Int(it.0)))
          == (inscription, [(:death, "3 V 1912"), (:age, age)])
      }
    }
  }
}

test "an age is whole though an amount lacks its number, or is hedged, worn or unknown at the end" {
  age = each(
    "żył roczek i 3 miesiące",
    "roczek i 3 miesiące",
    "żył roczek bez 3 dni",
    "żył 2 latka i około 3 miesiące",
    "żył 2 latka lub 3 lata",
    "żył 2 lata oraz 3 miesiące",
    "żył 2 lata i 3 niedziele",
    "żył 2 latka i miesiąc",
    "żył 2 latka i 3 mie?iące",
    "w wieku 2 latek i 3-ch miesięcy",
  )
  expect found("Jan Kot\nzm. 1912\n{age}\nPokój jego duszy") == "Died 1912 | Age {age}"
}

test "words that aren't known don't join an age to a date, a name or another age" {
  expect found("żył lat 70 umarł dnia 3 V 1912") == "Age żył lat 70"
  expect found("żył lat 70 pochowany 3 dnia maja") == "Age żył lat 70"
  expect found("żyła lat 30{each("\nsynek ", " syn Jan ")}3 miesiące")
    == "Age żyła lat 30 | Age 3 miesiące"
  expect found("40 lat kapłaństwa i 70 lat życia") == "Age 40 lat | Age 70 lat życia"
  expect found("żył 3 dni siostra 5 dni") == "Age żył 3 dni | Age 5 dni"
  expect found("{each("synek i brat", "Jan Kot i Staś", "D.O.M.\nStaś Kot")}\n3 dni") == "Age 3 dni"
  expect found("w 5 pułku\nlat 70") == "Age lat 70"
  expect found("zm. 1912 w Krakowie\n3 miesiące") == "Died 1912 | Age 3 miesiące"
}

const ties = listed("""
  – | - | — | / | lub | albo | do | lub w | lub roku | l?b | – ok. | r. – | roku lub
  """)

test "a year that's cut short and tied to another is part of that date, whatever follows" {
  (second, between) = (each("45", "4?", "945"), each("\n", ", "))
  for tie in ties {
    for years in [
      Text("1939 {tie} {second}"),
      "1939\n{tie} {second}",
      "1939 {tie}\n{second}",
      "1939–{second}",
    ] {
      for closing in ["", " r.", " roku", " rok", " R."] {
        for age in ["", "żył lat 70", "70 lat", "lat 70", "ż. l. 70", "3 miesiące", "w 70 r."] {
          inscription = "Jan Kot\nzm. {years}{closing}{between}{age}"
          wanted: Text = if age.is_empty() { "Died {years}" } else { "Died {years} | Age {age}" }
          expect (inscription, found(inscription)) == (inscription, wanted)
        }
      }
    }
  }
}

test "two years stay one date, however the second is closed" {
  expect found("zm. 1939–45r.") == "Died 1939–45r"
  expect found("zm. 1939–45 r?ku") == "Died 1939–45 r?ku"
  expect found("ur. 1911–2 r.") == "Born 1911–2"
  expect found("zm. 1911 (12 r.)") == "Died 1911 (12 r.)"
  expect found("1901–74 r.") == ""
}

test "an age that says it's one is still an age after a year and a dash" {
  age = each(
    "45 lat",
    "lat 45",
    "45 r. życia",
    "45 r. ż.",
    "w 45 r.",
    "w 45 roku życia",
    "45-tym roku życia",
    "ok. 45 lat",
    "40 lub 45 lat",
    "12 lat 3 mies.",
    "12 lat 3 niedziele",
    "1 rok",
    "1 r. 3 mies.",
    "2,5 roku",
    "12 i pół roku",
    "10 m.",
    "45 l?t",
    "10 niedziel i 3 dni",
    "2 latka i 3 miesiące",
  )
  expect found("zm. 1912{each(" – ", "–", " r. – ")}{age}\nAmen") == "Died 1912 | Age {age}"
}

const single_dates = listed("""
  3 maja 1890 | 3.V.1890 | 3.5.1890 | 3/5 1890 | 3/V/90 | dnia 3 maja 1890 | 3 maja | maj 1890 | 1890 | 1890-05-03 | 1? V 18?0
  """)

test "a single date is suggested with the words about its style, and they leave it unread" {
  style = each(
    "st. st.",
    "st.st.",
    "ST. ST.",
    "starego stylu",
    "Starego\nStylu",
    "st. stylu",
    "(st. st.)",
    "st. s?.",
  )
  for date in single_dates {
    for between in [" ", "\n", ", ", " r. ", " r.\n", " roku "] {
      whole: Text = "{date}{between}{style}"
      expect (whole, read_clue(:death, whole)) == (whole, none)
      expect found("zm. {whole}\nżył lat 70") == "Died {whole} | Age żył lat 70"
      if date.contains("18") {
        expect found("{whole} – {whole}") == "Born {whole} | Died {whole}"
      }
    }
  }
}

test "a rank isn't a style, and a double date needs none" {
  expect found("zm. 3 maja 1920{each(" ", "\n")}st. {each("sierżant", "strzelec")}")
    == "Died 3 maja 1920"
  expect found("zm. 3/15 V 1890 {each("st. st.", "starego stylu")}") == "Died 3/15 V 1890"
  expect found("zm. 25 V 1905 st. st./7 VI 1905") == "Died 25 V 1905 st. st./7 VI 1905"
}
