// Which dates are births and deaths, and where a date ends and an age begins.
import ../reading/words { words_of }
import ./given_names { spelling_of }

// Jan and Maja are the only names here.
pub fn clues_of(inscription: Str) -> List<(Kind, Text)> {
  tokens = Tokens(inscription, word => spelling_of(word) is "jan" | "maja")
  phrases = clues_in(tokens)
  var names = Set<Int>()
  for at, token in tokens.all {
    is_in_clue = phrases.any(phrase => phrase.stretch.first <= at <= phrase.stretch.last)
    if token.is_known_name and not is_in_clue { names.add(at) }
  }

  with_signs(phrases, tokens, names).filter_map(
    phrase => phrase.kind.map(
      kind => (kind, Text(stone.carved(inscription, words_of(inscription), phrase.passage)))
    )
  )
}

pub fn found(inscription: Str) -> Text {
  clues_of(inscription).map(((kind, words)) => Text("{kind.label} {words}")).join(" | ")
}

// The wordings in a list that has a bar between each two.
pub fn listed(wordings: Str) -> List<Text> { wordings.split('|').list().map(it => Text(it.trim())) }

test "a sign gives its kind to the next date, and to no other" {
  expect found("{each("ur.", "UR", "urodził się", "Urodziła", "*")} 3 V 1850") == "Born 3 V 1850"
  expect found("{each("zm.", "ZMARŁ", "zmarła", "†", "+")} 3 V 1912 r.") == "Died 3 V 1912"
  expect found("*1850†1912") == "Born 1850 | Died 1912"
  expect found("ur. w Krakowie 14 II\n18?6") == "Born 14 II\n18?6"
  expect found("zm. 3 V 1912 po długiej chorobie\npochowany 6 V 1912") == "Died 3 V 1912"
  expect found("ur. 1850\n3 V 1912") == "Born 1850"
  expect found("ur. w Krakowie, zm. 1912") == "Died 1912"
  expect found(each("3 V 1912", "† Jan 3 V 1912", "Ś. † P. 1912", "ś+p 1912", "zm. 70", "")) == ""
}

test "a sie that may be się keeps the sign that tells" {
  text = each("urodził sie 1850", "ur. si? 1850", "ur. sie 1850")
  expect found(text) == "Born {text}"
}

test "two dates with full years, joined by a dash, are a birth and a death" {
  expect found("(1901{each("-", "–", " — ", " -\n", " r. – ")}1974)") == "Born 1901 | Died 1974"
  expect found("5.II.1905 - 17.XI.1988") == "Born 5.II.1905 | Died 17.XI.1988"
  expect found("5-2-1905-17-11-1988") == "Born 5-2-1905 | Died 17-11-1988"
  expect found("1905-02-05 – 1988-11-17") == "Born 1905-02-05 | Died 1988-11-17"
  expect found("????–19??") == "Born ???? | Died 19??"
  expect found("ok. 1850/51–1912") == "Born ok. 1850/51 | Died 1912"
  expect found("{each("*", "†", "ur.", "zmarł nagle\n")} 1901–1974") == "Born 1901 | Died 1974"
  expect found("1901–1974{each(" ", "\n", " i ")}1905–1980")
    == "Born 1901 | Died 1974 | Born 1905 | Died 1980"
  expect found(each("1901–74", "1901 1974", "1901/1974", "3.V.01–4.VI.74")) == ""
}

test "a range of years for one event is kept in one piece" {
  expect found("zm. 1914–1918") == "Died 1914–1918"
  expect found("* 1890 † 1914–1918") == "Born 1890 | Died 1914–1918"
  expect found("ur. 1850–1855\nzm. 1912") == "Born 1850–1855 | Died 1912"
  expect found("ur. w latach 1850–1855") == "Born w latach 1850–1855"
}

test "a date and an age that run together are told apart" {
  age = each("żył lat 70", "w wieku 70 lat", "w 70 roku życia", "w 70 r.", "żył 1 rok", "lat 7")
  date = each("3 V 1912", "dnia 3 maja 1912", "d. 3.5.1912", "1912", "3.V.12", "3 maja")
  expect found("zm. {date} {age}") == "Died {date} | Age {age}"
  expect found("zm. {date} r.\n{age}") == "Died {date} | Age {age}"
  expect found("zm. {age} {date}") == "Age {age} | Died {date}"
  expect found("{age}, zm. {date}") == "Age {age} | Died {date}"
}

test "a worn or a broken word doesn't come off a date or an age" {
  date = each("3 ?AJA", "3\nMAJA", "1850\nL?B\n1851", "1850 około lub 1851", "1890 ok. / 1891")
  expect found("zm. {date}") == "Died {date}"
  age = each("?YŁ\nW 70 ROKU", "O?.\nŻYŁ LAT 70", "lat 70\n? pół", "2 LATA I 3 ?IESIĄCE")
  expect found(age) == "Age {age}"
}
