// Checking what's suggested: accepting, dismissing and giving away, while the stone changes too.
import test_tabs { BrowserTab, css, open_tab, wait }
import ./records/examples { examples }
import ./steps {
  add_stone, add_suggested, download, families_shown, mark, marked_words, open_empty_cemetery,
  open_suggested, open_unmarked_stone, people_shown, ranges, suggested,
}

with test_tabs

fn exports(tab: BrowserTab) -> List<Text> {
  tab.click("Export")
  choices = tab.texts(css("[role=menuitem]"))
  tab.press("escape")
  expect choices.size == 3
  choices.map(choice => download(tab, choice))
}

test "suggestions change nothing until they're accepted" {
  set_time_limit(120s)
  tab = open_unmarked_stone()
  before = exports(tab)
  tab.click("Suggest marks")
  expect suggested(tab) == [
    "Bronisława (Person 1): Given name Bronisława",
    "Bronisława (Person 1): Maiden name z Żaków",
    "Bronisława (Person 1): Surname ŁĘCKA",
    "Bronisława (Person 1): Died 1? października 1907",
    "Bronisława (Person 1): Age w dwudziestej trzeciej wiośnie życia",
  ]
  expect tab.texts(css(".suggestions small"))[4] == "Died in the 23rd year, before completing it."
  expect exports(tab) == before and ranges(tab) == [] and tab.is_disabled("Undo")
  tab.reload()
  expect marked_words(tab) == [] and suggested(tab) == []

  tab.click("Suggest marks")
  tab.click("Accept all")
  expect ranges(tab) == ["11 Oct 1884 – 19 Oct 1885", "10 Oct 1907 – 19 Oct 1907"]
  tab.click("Close suggestions")
  expect not tab.is_visible("There's nothing to suggest.")
  tab.click("Suggest marks")
  expect tab.is_visible("There's nothing to suggest.")
  expect open_suggested("N.N.").is_visible("There's nothing to suggest.")
}

test "the shared stone is marked as by hand, in one step for Undo" {
  tab = open_tab("/")
  by_hand = (people_shown(tab), ranges(tab), marked_words(tab))
  tab.click("New stone")
  tab.paste("Inscription", examples[0].inscription)
  tab.click("Suggest marks")
  expect suggested(tab).last() == "JAN, ZOFIA: Surname ŁĘCCY" and people_shown(tab) == ["Person 1"]
  tab.click("Accept all")
  expect (people_shown(tab), ranges(tab), marked_words(tab)) == by_hand
  tab.click("Undo")
  expect people_shown(tab) == ["Person 1"] and marked_words(tab) == []
}

test "a mark that was made by hand keeps its reading" {
  tab = open_empty_cemetery()
  add_stone(
    tab,
    "Józef Wróbel\n* 19.III.1831\n† 2.XI.1893\nprzeżywszy lat 72\nz Żaków Anna Wróblowa\n† 1910",
  )
  mark(tab, "2", "1893", "Died")
  tab.click("Change how 2.XI.1893 is read")
  tab.type("Read as", "2.XI.1903")
  tab.click("Save")
  tab.click("Suggest marks")
  expect suggested(tab) == [
    "Józef (Person 1): Given name Józef",
    "Józef (Person 1): Surname Wróbel",
    "Józef (Person 1): Born 19.III.1831",
    "Józef (Person 1): Age przeżywszy lat 72",
    "Anna (Person 2, new): Maiden name z Żaków",
    "Anna (Person 2, new): Given name Anna",
    "Anna (Person 2, new): Surname Wróblowa",
    "Anna (Person 2, new): Died 1910",
  ]
  tab.click("Accept all")
  expect ranges(tab)
    == ["19 Mar 1831", "2 Nov 1903", "31 Dec 1910 or earlier", "1 Jan 1910 – 31 Dec 1910"]
  expect tab.is_visible("read as 2.XI.1903") and tab.count(css(".contradiction")) == 0
}

test "suggestions can be dismissed, or given to another person" {
  tab = open_suggested("Jan i Anna Kowalscy\nzm. 1920\nFundator Piotr Lis")
  expect suggested(tab) == [
    "Jan (Person 1): Given name Jan",
    "Anna (Person 2, new): Given name Anna",
    "Jan, Anna: Surname Kowalscy",
    "Anna (Person 2, new): Died 1920",
    "Piotr (Person 3, new): Given name Piotr",
    "Piotr (Person 3, new): Surname Lis",
  ]
  tab.click("Dismiss Piotr")
  tab.click("Dismiss Lis")
  tab.type("Person for 1920", "Jan (Person 1)")
  tab.click("Accept all")
  expect people_shown(tab) == ["Jan Kowalscy", "Anna Kowalscy"]
  expect ranges(tab) == ["31 Dec 1920 or earlier", "1 Jan 1920 – 31 Dec 1920", "Unknown", "Unknown"]
  tab.click("Index")
  expect families_shown(tab) == ["Kowalski / Kowalska 2"]
}

test "a dismissed suggestion stays away, until the stone is left" {
  tab = open_unmarked_stone()
  tab.click("Suggest marks")
  tab.click("Dismiss ŁĘCKA")
  mark(tab, "Bronisława", "Bronisława", "Given name")
  tab.click("Undo")
  tab.click("Suggest marks")
  expect suggested(tab).size == 4

  tab.click("Example: a shared stone")
  expect tab.count(css(".suggestions")) == 0
  tab.click("Example: one to try")
  expect tab.count(css(".suggestions")) == 0
  tab.click("Suggest marks")
  expect suggested(tab).size == 5
}

test "what's given to someone stays theirs when another is removed, and when that's undone" {
  tab = open_suggested("Kot\nLis\nSowa\nzm. 1900")
  for surname in ["Kot", "Lis", "Sowa"] {
    if surname != "Kot" { tab.click("Add person") }
    mark(tab, surname, surname, "Surname")
  }

  tab.type("Person for 1900", "Person 2")
  tab.click("Remove Kot")
  expect suggested(tab) == ["Person 1: Died 1900"]
  tab.click("Undo")
  expect suggested(tab) == ["Person 2: Died 1900"]
  tab.click("Remove Lis")
  expect suggested(tab) == ["Person 1: Died 1900"]
}

test "a name stays with what was accepted for it, through Undo and Redo" {
  tab = open_suggested("Jan\nAnna\nPiotr Lis")
  tab.click("Accept Lis")
  tab.click("Undo")
  expect suggested(tab).last() == "Piotr (Person 3, new): Surname Lis"
  tab.click("Redo")
  tab.click("Accept all")
  expect people_shown(tab) == ["Jan", "Piotr Lis", "Anna"]
}

test "suggestions keep up with marking by hand, and a marked name is known on other stones" {
  tab = open_suggested("Adam Sowa\nzm. 1900\nXawera Sowa\nzm. 1910")
  expect suggested(tab)[2..] == ["Adam (Person 1): Died 1900", "Adam (Person 1): Died 1910"]
  tab.click("Add person")
  mark(tab, "Xawera", "Xawera", "Given name")
  expect suggested(tab)[3..] == ["Xawera (Person 2): Surname Sowa", "Xawera (Person 2): Died 1910"]
  tab.click("Accept all")
  expect people_shown(tab) == ["Adam Sowa", "Xawera Sowa"] and tab.count(css(".contradiction")) == 0

  add_suggested(tab, "Xawera Kot")
  expect suggested(tab)
    == ["Xawera (Person 1): Given name Xawera", "Xawera (Person 1): Surname Kot"]
  tab.click("Edit text")
  tab.paste("Inscription", "y")
  expect suggested(tab) == []
  tab.click("Mark the names and dates")
  expect suggested(tab) == []
}

test "suggestions keep up with another tab's marks, and go when it edits the text" {
  (tab, other) = (open_unmarked_stone(), open_unmarked_stone())
  tab.click("Suggest marks")
  mark(other, "ŁĘCKA", "ŁĘCKA", "Maiden name")
  wait(1s)
  expect suggested(tab).size == 4
  other.click("Edit text")
  other.paste("Inscription", "!")
  wait(1s)
  expect tab.count(css(".suggestions")) == 0
}

test "suggestions are drawn on the stone, and not as marks" {
  tab = open_suggested("Jan Kot\nzm. 3 V 1912\nAnna\nPokój jej")
  expect tab.texts(css("button.piece:has(.suggested.person-0)")) == ["Jan", "Kot", "3", "V", "1912"]
  expect tab.texts(css("button.piece:has(.suggested.person-1)")) == ["Anna"]
  expect tab.texts(css(".piece:has([data-label='died?'])")) == ["3"]
  expect tab.count(css(".underlines")) == 0

  tab.click("Accept Kot")
  tab.click("Dismiss 3 V 1912")
  expect tab.texts(css("button.piece:has(.suggested)")) == ["Jan", "Anna"]
  expect tab.texts(css("button.piece:has(.underlines)")) == ["Kot"]
}

test "the keyboard goes down the list" {
  tab = open_suggested("Jan Kot\nzm. 1912\nAnna")
  tab.click("Close suggestions")
  tab.press("u")
  for _ in 0..4 { tab.press("tab") }
  expect tab.is_focused("Accept Jan")
  for key in ["enter", "tab", "enter"] { tab.press(key) }
  expect marked_words(tab) == ["Jan"] and tab.is_focused("Dismiss 1912")

  // A letter that picks a person from the list isn't a shortcut.
  tab.press_in("Person for 1912", "p")
  expect people_shown(tab) == ["Jan"]
  tab.press_in("Accept all", "enter")
  expect marked_words(tab) == ["Jan", "1912", "Anna"] and tab.is_focused(css("#suggestions"))
}

test "the list fits a phone, and comes into view" {
  tab = open_unmarked_stone()
  tab.resize(360, 640)
  tab.tap("Suggest marks")
  wait(1s)
  button = tab.bounding_box("Accept all")
  expect 0.0 <= button.y and button.y + button.height <= 640.0
  expect not tab.overflows_horizontally(css("html"))
  tab.tap("Accept ŁĘCKA")
  expect marked_words(tab) == ["ŁĘCKA"]
}

test "Help mentions the button" {
  tab = open_tab("/")
  tab.click("Help")
  expect tab.texts(css(".help strong")) == ["Suggest marks"]
}
