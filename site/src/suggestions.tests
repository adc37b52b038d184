// The cases of the ticket that asked for suggestions.
import test_tabs { BrowserTab, css, open_tab }
import ./records/examples { examples }
import ./steps {
  add_accepted, add_stone, add_suggested, download, families_shown, flagged, mark, marked_words,
  open_accepted, open_empty_cemetery, open_unmarked_stone, people_shown, ranges, open_suggested,
  suggested,
}

with test_tabs

fn exports(tab: BrowserTab) -> List<Text> {
  tab.click("Export")
  choices = tab.texts(css("[role=menuitem]"))
  tab.press("escape")
  expect choices.size == 3
  choices.map(choice => download(tab, choice))
}

test "suggestions change nothing until they're accepted" {
  set_time_limit(120s)
  tab = open_unmarked_stone()
  before = exports(tab)
  tab.click("Suggest marks")
  expect suggested(tab) == [
    "Bronisława (Person 1): Given name Bronisława",
    "Bronisława (Person 1): Maiden name z Żaków",
    "Bronisława (Person 1): Surname ŁĘCKA",
    "Bronisława (Person 1): Died 1? października 1907",
    "Bronisława (Person 1): Age w dwudziestej trzeciej wiośnie życia",
  ]
  expect tab.texts(css(".suggestions small"))[4] == "Died in the 23rd year, before completing it."
  expect exports(tab) == before and ranges(tab) == [] and tab.is_disabled("Undo")
  tab.reload()
  expect marked_words(tab) == [] and suggested(tab) == []

  tab.click("Suggest marks")
  tab.click("Accept all")
  expect ranges(tab) == ["11 Oct 1884 – 19 Oct 1885", "10 Oct 1907 – 19 Oct 1907"]
  tab.click("Close suggestions")
  expect not tab.is_visible("There's nothing to suggest.")
  tab.click("Suggest marks")
  expect tab.is_visible("There's nothing to suggest.")
  expect open_suggested("N.N.").is_visible("There's nothing to suggest.")
}

test "the shared stone is marked as by hand, in one step for Undo" {
  tab = open_tab("/")
  by_hand = (people_shown(tab), ranges(tab), marked_words(tab))
  tab.click("New stone")
  tab.paste("Inscription", examples[0].inscription)
  tab.click("Suggest marks")
  expect suggested(tab).last() == "JAN, ZOFIA: Surname ŁĘCCY" and people_shown(tab) == ["Person 1"]
  tab.click("Accept all")
  expect (people_shown(tab), ranges(tab), marked_words(tab)) == by_hand
  tab.click("Undo")
  expect people_shown(tab) == ["Person 1"] and marked_words(tab) == []
}

test "a family's grave, in capitals" {
  tab = open_accepted(
    "GRÓB RODZINY NOWAKÓW\nSTANISŁAW\n1901–1974\nMARIA Z DOMU SIKORA\n5.II.1905 - 17.XI.1988\n"
      + "ŚPIJCIE W POKOJU"
  )
  expect ranges(tab)
    == ["1 Jan 1901 – 31 Dec 1901", "1 Jan 1974 – 31 Dec 1974", "5 Feb 1905", "17 Nov 1988"]
  expect marked_words(tab) == [
    "STANISŁAW", "NOWAKÓW", "1901", "1974", "MARIA", "NOWAKÓW", "Z DOMU SIKORA", "5.II.1905",
    "17.XI.1988",
  ]
  tab.click("Index")
  expect families_shown(tab) == ["Nowak 2", "Sikora 1"]
}

test "clues that can't be read are suggested whole, and flagged" {
  tab = open_suggested("Józef Nowak\nur. około 1850\nzm. 3/15 V 1890\nżył przeszło lat 40")
  expect flagged(tab) == ["około 1850", "żył przeszło lat 40"]
  expect suggested(tab).size == 5
  tab.click("Accept all")
  expect ranges(tab) == ["15 May 1890 or earlier", "15 May 1890"]
}

test "the words around a date aren't taken for a part of it" {
  tab = open_suggested(
    "Jan Józef Lis\nur. w Krakowie 14 II\n18?6\nzm. 3 V 1912 po długiej chorobie\n"
      + "w 57 roku życia\npochowany 6 V 1912"
  )
  expect suggested(tab).map(row => Text(row.trim_prefix("Jan Józef (Person 1): "))) == [
    "Given name Jan Józef",
    "Surname Lis",
    "Born 14 II 18?6",
    "Died 3 V 1912",
    "Age w 57 roku życia",
  ]
  tab.click("Accept all")
  expect ranges(tab) == ["14 Feb 1856", "3 May 1912"]
}

test "a mark that was made by hand keeps its reading" {
  tab = open_empty_cemetery()
  add_stone(
    tab,
    "Józef Wróbel\n* 19.III.1831\n† 2.XI.1893\nprzeżywszy lat 72\nz Żaków Anna Wróblowa\n† 1910",
  )
  mark(tab, "2", "1893", "Died")
  tab.click("Change how 2.XI.1893 is read")
  tab.type("Read as", "2.XI.1903")
  tab.click("Save")
  tab.click("Suggest marks")
  expect suggested(tab) == [
    "Józef (Person 1): Given name Józef",
    "Józef (Person 1): Surname Wróbel",
    "Józef (Person 1): Born 19.III.1831",
    "Józef (Person 1): Age przeżywszy lat 72",
    "Anna (Person 2, new): Maiden name z Żaków",
    "Anna (Person 2, new): Given name Anna",
    "Anna (Person 2, new): Surname Wróblowa",
    "Anna (Person 2, new): Died 1910",
  ]
  tab.click("Accept all")
  expect ranges(tab)
    == ["19 Mar 1831", "2 Nov 1903", "31 Dec 1910 or earlier", "1 Jan 1910 – 31 Dec 1910"]
  expect tab.is_visible("read as 2.XI.1903") and tab.count(css(".contradiction")) == 0
}

test "suggestions can be dismissed, or given to another person" {
  tab = open_suggested("Jan i Anna Kowalscy\nzm. 1920\nFundator Piotr Lis")
  expect suggested(tab) == [
    "Jan (Person 1): Given name Jan",
    "Anna (Person 2, new): Given name Anna",
    "Jan, Anna: Surname Kowalscy",
    "Anna (Person 2, new): Died 1920",
    "Piotr (Person 3, new): Given name Piotr",
    "Piotr (Person 3, new): Surname Lis",
  ]
  tab.click("Dismiss Piotr")
  tab.click("Dismiss Lis")
  tab.type("Person for 1920", "Jan (Person 1)")
  tab.click("Accept all")
  expect people_shown(tab) == ["Jan Kowalscy", "Anna Kowalscy"]
  expect ranges(tab) == ["31 Dec 1920 or earlier", "1 Jan 1920 – 31 Dec 1920", "Unknown", "Unknown"]
  tab.click("Index")
  expect families_shown(tab) == ["Kowalski / Kowalska 2"]
}

test "suggestions keep up with marking by hand, and a marked name is known on other stones" {
  tab = open_suggested("Adam Sowa\nzm. 1900\nXawera Sowa\nzm. 1910")
  expect suggested(tab)[2..] == ["Adam (Person 1): Died 1900", "Adam (Person 1): Died 1910"]
  tab.click("Add person")
  mark(tab, "Xawera", "Xawera", "Given name")
  expect suggested(tab)[3..] == ["Xawera (Person 2): Surname Sowa", "Xawera (Person 2): Died 1910"]
  tab.click("Accept all")
  expect people_shown(tab) == ["Adam Sowa", "Xawera Sowa"] and tab.count(css(".contradiction")) == 0

  add_suggested(tab, "Xawera Kot")
  expect suggested(tab)
    == ["Xawera (Person 1): Given name Xawera", "Xawera (Person 1): Surname Kot"]
  tab.click("Edit text")
  tab.paste("Inscription", "y")
  expect suggested(tab) == []
  tab.click("Mark the names and dates")
  expect suggested(tab) == []
}

test "a person isn't lost after an infant who lived nearly a year" {
  set_time_limit(120s)
  tab = open_tab("/")
  add_accepted(tab, "Jan Kot\nzm. 1912\nżył niecały rok\nAnna Kot\nzm. 1920\nżyła lat 70")
  expect people_shown(tab) == ["Jan Kot", "Anna Kot"]
  expect ranges(tab) == [
    "31 Dec 1912 or earlier",
    "1 Jan 1912 – 31 Dec 1912",
    "2 Jan 1849 – 31 Dec 1850",
    "1 Jan 1920 – 31 Dec 1920",
  ]
}

test "names and dates aren't lost after dożył or ukończeniu" {
  set_time_limit(120s)
  tab = open_tab("/")
  add_accepted(tab, "Jan Kot\ndożył sędziwego wieku\nzm. 3 V 1912\nAnna Kot\nur. 1850\nzm. 1920")
  expect people_shown(tab) == ["Jan Kot", "Anna Kot"]
  expect ranges(tab)[1..] == ["3 May 1912", "1 Jan 1850 – 31 Dec 1850", "1 Jan 1920 – 31 Dec 1920"]

  add_accepted(tab, "Jan Kot\nzm. 1912 po ukończeniu studiów\nAnna Kot\nzm. 1920")
  expect ranges(tab) == [
    "31 Dec 1912 or earlier",
    "1 Jan 1912 – 31 Dec 1912",
    "31 Dec 1920 or earlier",
    "1 Jan 1920 – 31 Dec 1920",
  ]
}

test "an age with a word that isn't known is suggested whole, and flagged" {
  set_time_limit(120s)
  tab = open_tab("/")
  for age in [
    "żyła 2 latka i 3 miesiące",
    "żyła lat ośmnaście i 3 miesiące",
    "żyła 6 niedziel i 3 dni",
    "żyła 2 lata 3 m-ce i 5 dni",
  ] {
    add_suggested(tab, "Anna Kot\nzm. 3 V 1912\n{age}")
    expect suggested(tab)[3..] == ["Anna (Person 1): Age {age}"] and flagged(tab) == [age]
    tab.click("Accept all")
    expect ranges(tab)[0] == "3 May 1912 or earlier"
  }

  add_accepted(tab, "Anna Kot\nzm. 3 V 1912\nżyła 2 lata i 3 miesiące")
  expect ranges(tab)[0] == "4 Jan 1910 – 3 Feb 1910"
}

test "a span of years is one flagged date, and gives no age" {
  set_time_limit(120s)
  tab = open_tab("/")
  for (years, closing) in [("1939–45", "r."), ("1914–18", "roku"), ("1911 lub 12", "r.")] {
    add_suggested(tab, "Jan Kot\nzm. {years} {closing}")
    expect suggested(tab)[2..] == ["Jan (Person 1): Died {years}"] and flagged(tab) == [years]
    tab.click("Accept all")
    expect ranges(tab) == ["Unknown", "Unknown"]
  }

  add_accepted(tab, "Jan Kot\nzm. 1939 w 45 r. życia")
  expect ranges(tab) == ["2 Jan 1894 – 31 Dec 1895", "1 Jan 1939 – 31 Dec 1939"]
}

test "a date is suggested with its words about the old style, and flagged" {
  set_time_limit(120s)
  tab = open_tab("/")
  for date in ["3 maja 1890 r. starego stylu", "3 maja 1890 st. st."] {
    add_suggested(tab, "Jan Kot\nzm. {date}")
    expect suggested(tab)[2..] == ["Jan (Person 1): Died {date}"] and flagged(tab) == [date]
  }

  add_accepted(tab, "Jan Kot\nzm. 3 maja 1920\nst. sierżant")
  expect ranges(tab)[1] == "3 May 1920"
  expect marked_words(tab)[2] == "3 maja 1920" and tab.count(css(".findings .warning")) == 0
}
