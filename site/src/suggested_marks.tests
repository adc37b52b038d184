// Which names, dates and ages the page suggests, and the dates that accepting them gives.
import test_tabs { css, open_tab }
import ./steps {
  add_accepted, add_suggested, families_shown, flagged, marked_words, open_accepted, open_suggested,
  people_shown, ranges, suggested, warned_of,
}

with test_tabs

test "a family's grave, in capitals" {
  tab = open_accepted(
    "GRÓB RODZINY NOWAKÓW\nSTANISŁAW\n1901–1974\nMARIA Z DOMU SIKORA\n5.II.1905 - 17.XI.1988\n"
      + "ŚPIJCIE W POKOJU"
  )
  expect ranges(tab)
    == ["1 Jan 1901 – 31 Dec 1901", "1 Jan 1974 – 31 Dec 1974", "5 Feb 1905", "17 Nov 1988"]
  expect marked_words(tab) == [
    "STANISŁAW", "NOWAKÓW", "1901", "1974", "MARIA", "NOWAKÓW", "Z DOMU SIKORA", "5.II.1905",
    "17.XI.1988",
  ]
  tab.click("Index")
  expect families_shown(tab) == ["Nowak 2", "Sikora 1"]
}

test "a person isn't lost after an infant who lived nearly a year" {
  set_time_limit(120s)
  tab = open_tab("/")
  add_accepted(tab, "Jan Kot\nzm. 1912\nżył niecały rok\nAnna Kot\nzm. 1920\nżyła lat 70")
  expect people_shown(tab) == ["Jan Kot", "Anna Kot"]
  expect ranges(tab) == [
    "31 Dec 1912 or earlier",
    "1 Jan 1912 – 31 Dec 1912",
    "2 Jan 1849 – 31 Dec 1850",
    "1 Jan 1920 – 31 Dec 1920",
  ]
}

test "names and dates aren't lost after dożył or ukończeniu" {
  set_time_limit(120s)
  tab = open_tab("/")
  add_accepted(tab, "Jan Kot\ndożył sędziwego wieku\nzm. 3 V 1912\nAnna Kot\nur. 1850\nzm. 1920")
  expect people_shown(tab) == ["Jan Kot", "Anna Kot"]
  expect ranges(tab)[1..] == ["3 May 1912", "1 Jan 1850 – 31 Dec 1850", "1 Jan 1920 – 31 Dec 1920"]

  add_accepted(tab, "Jan Kot\nzm. 1912 po ukończeniu studiów\nAnna Kot\nzm. 1920")
  expect ranges(tab) == [
    "31 Dec 1912 or earlier",
    "1 Jan 1912 – 31 Dec 1912",
    "31 Dec 1920 or earlier",
    "1 Jan 1920 – 31 Dec 1920",
  ]
}

test "clues that can't be read are suggested whole, and flagged" {
  tab = open_suggested("Józef Nowak\nur. około 1850\nzm. 3/15 V 1890\nżył przeszło lat 40")
  expect flagged(tab) == ["około 1850", "żył przeszło lat 40"]
  expect suggested(tab).size == 5
  tab.click("Accept all")
  expect ranges(tab) == ["15 May 1890 or earlier", "15 May 1890"]
}

test "the words around a date aren't taken for a part of it" {
  tab = open_suggested(
    "Jan Józef Lis\nur. w Krakowie 14 II\n18?6\nzm. 3 V 1912 po długiej chorobie\n"
      + "w 57 roku życia\npochowany 6 V 1912"
  )
  expect suggested(tab).map(row => Text(row.trim_prefix("Jan Józef (Person 1): "))) == [
    "Given name Jan Józef",
    "Surname Lis",
    "Born 14 II 18?6",
    "Died 3 V 1912",
    "Age w 57 roku życia",
  ]
  tab.click("Accept all")
  expect ranges(tab) == ["14 Feb 1856", "3 May 1912"]
}

test "a span of years is one flagged date, and gives no age" {
  set_time_limit(120s)
  tab = open_tab("/")
  for (years, closing) in [("1939–45", "r."), ("1914–18", "roku"), ("1911 lub 12", "r.")] {
    add_suggested(tab, "Jan Kot\nzm. {years} {closing}")
    expect suggested(tab)[2..] == ["Jan (Person 1): Died {years}"] and flagged(tab) == [years]
    tab.click("Accept all")
    expect ranges(tab) == ["Unknown", "Unknown"]
  }

  add_accepted(tab, "Jan Kot\nzm. 1939 w 45 r. życia")
  expect ranges(tab) == ["2 Jan 1894 – 31 Dec 1895", "1 Jan 1939 – 31 Dec 1939"]
}

test "an age in brackets after a year is no part of the date" {
  tab = open_accepted("Jan Kot\nzm. 1912 (45 lat)")
  expect marked_words(tab)[2..] == ["1912", "45 lat"] and warned_of(tab) == []
  expect ranges(tab)[0] == "2 Jan 1866 – 31 Dec 1867"
}

test "a birthday on 29 February may be kept on either side of it" {
  expect ranges(open_accepted("Jan Kot\nur. 29 II 1896\nżył lat 4"))[1]
    == "28 Feb 1900 – 28 Feb 1901"
}

test "an age with a word that isn't known is suggested whole, and flagged" {
  set_time_limit(120s)
  tab = open_tab("/")
  for age in [
    "żyła 2 latka i 3 miesiące",
    "żyła lat ośmnaście i 3 miesiące",
    "żyła 6 niedziel i 3 dni",
    "żyła 2 lata 3 m-ce i 5 dni",
  ] {
    add_suggested(tab, "Anna Kot\nzm. 3 V 1912\n{age}")
    expect suggested(tab)[3..] == ["Anna (Person 1): Age {age}"] and flagged(tab) == [age]
    tab.click("Accept all")
    expect ranges(tab)[0] == "3 May 1912 or earlier"
  }

  add_accepted(tab, "Anna Kot\nzm. 3 V 1912\nżyła 2 lata i 3 miesiące")
  expect ranges(tab)[0] == "4 Jan 1910 – 3 Feb 1910"
}

test "an age runs on past one unknown word, but three end it" {
  set_time_limit(120s)
  tab = open_accepted("Jan Kot\nzm. 3 V 1912\nżył lat 70 chorował 3 miesiące")
  expect warned_of(tab) == ["żył lat 70 chorował 3 miesiące"]
  expect ranges(tab)[0] == "3 May 1912 or earlier"

  add_accepted(tab, "Anna Kot\nzm. 3 V 1912\nżyła lat 30 wraz z córeczką 3 miesiące")
  expect tab.texts(css(".contradiction h3")) == ["These can't both be true"]
  expect tab.texts(css(".contradiction .carved")) == ["żyła lat 30", "3 miesiące"]
  expect ranges(tab) == []
}
