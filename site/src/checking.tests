// Checking suggestions: on the stone, by keyboard, on a phone, and while the stone changes.
import test_tabs { css, open_tab, wait }
import ./steps { mark, marked_words, open_unmarked_stone, people_shown, open_suggested, suggested }

with test_tabs

test "suggestions are drawn on the stone, and not as marks" {
  tab = open_suggested("Jan Kot\nzm. 3 V 1912\nAnna\nPokój jej")
  expect tab.texts(css("button.piece:has(.suggested.person-0)")) == ["Jan", "Kot", "3", "V", "1912"]
  expect tab.texts(css("button.piece:has(.suggested.person-1)")) == ["Anna"]
  expect tab.texts(css(".piece:has([data-label='died?'])")) == ["3"]
  expect tab.count(css(".underlines")) == 0

  tab.click("Accept Kot")
  tab.click("Dismiss 3 V 1912")
  expect tab.texts(css("button.piece:has(.suggested)")) == ["Jan", "Anna"]
  expect tab.texts(css("button.piece:has(.underlines)")) == ["Kot"]
}

test "the keyboard goes down the list" {
  tab = open_suggested("Jan Kot\nzm. 1912\nAnna")
  tab.click("Close suggestions")
  tab.press("u")
  for _ in 0..4 { tab.press("tab") }
  expect tab.is_focused("Accept Jan")
  for key in ["enter", "tab", "enter"] { tab.press(key) }
  expect marked_words(tab) == ["Jan"] and tab.is_focused("Dismiss 1912")

  // A letter that picks a person from the list isn't a shortcut.
  tab.press_in("Person for 1912", "p")
  expect people_shown(tab) == ["Jan"]
  tab.press_in("Accept all", "enter")
  expect marked_words(tab) == ["Jan", "1912", "Anna"] and tab.is_focused(css("#suggestions"))
}

test "the list fits a phone, and comes into view" {
  tab = open_unmarked_stone()
  tab.resize(360, 640)
  tab.tap("Suggest marks")
  wait(1s)
  button = tab.bounding_box("Accept all")
  expect 0.0 <= button.y and button.y + button.height <= 640.0
  expect not tab.overflows_horizontally(css("html"))
  tab.tap("Accept ŁĘCKA")
  expect marked_words(tab) == ["ŁĘCKA"]
}

test "a dismissed suggestion stays away, until the stone is left" {
  tab = open_unmarked_stone()
  tab.click("Suggest marks")
  tab.click("Dismiss ŁĘCKA")
  mark(tab, "Bronisława", "Bronisława", "Given name")
  tab.click("Undo")
  tab.click("Suggest marks")
  expect suggested(tab).size == 4

  tab.click("Example: a shared stone")
  expect tab.count(css(".suggestions")) == 0
  tab.click("Example: one to try")
  expect tab.count(css(".suggestions")) == 0
  tab.click("Suggest marks")
  expect suggested(tab).size == 5
}

test "suggestions keep up with another tab's marks, and go when it edits the text" {
  (tab, other) = (open_unmarked_stone(), open_unmarked_stone())
  tab.click("Suggest marks")
  mark(other, "ŁĘCKA", "ŁĘCKA", "Maiden name")
  wait(1s)
  expect suggested(tab).size == 4
  other.click("Edit text")
  other.paste("Inscription", "!")
  wait(1s)
  expect tab.count(css(".suggestions")) == 0
}

test "what's given to someone stays theirs when another is removed, and when that's undone" {
  tab = open_suggested("Kot\nLis\nSowa\nzm. 1900")
  for surname in ["Kot", "Lis", "Sowa"] {
    if surname != "Kot" { tab.click("Add person") }
    mark(tab, surname, surname, "Surname")
  }

  tab.type("Person for 1900", "Person 2")
  tab.click("Remove Kot")
  expect suggested(tab) == ["Person 1: Died 1900"]
  tab.click("Undo")
  expect suggested(tab) == ["Person 2: Died 1900"]
  tab.click("Remove Lis")
  expect suggested(tab) == ["Person 1: Died 1900"]
}

test "a name stays with what was accepted for it, through Undo and Redo" {
  tab = open_suggested("Jan\nAnna\nPiotr Lis")
  tab.click("Accept Lis")
  tab.click("Undo")
  expect suggested(tab).last() == "Piotr (Person 3, new): Surname Lis"
  tab.click("Redo")
  tab.click("Accept all")
  expect people_shown(tab) == ["Jan", "Piotr Lis", "Anna"]
}

test "Help mentions the button" {
  tab = open_tab("/")
  tab.click("Help")
  expect tab.texts(css(".help strong")) == ["Suggest marks"]
}
