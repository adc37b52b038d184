import test_tabs { css, open_tab, wait }
import ./steps { marked_words, open_unmarked_stone, word }

with test_tabs

test "keys mark, choose a person, undo and redo" {
  tab = open_unmarked_stone()
  tab.click(word("ŁĘCKA"))
  for key in ["p", "m", "1", "s"] { tab.press(key) }
  expect tab.texts(css(".findings li")) == ["Surname ŁĘCKA", "Maiden name ŁĘCKA"]
  tab.press("ctrl+z")
  expect tab.texts(css(".findings li")) == ["Maiden name ŁĘCKA"]
  tab.press("ctrl+shift+z")
  tab.press("escape")
  tab.press("g")
  expect marked_words(tab).size == 2
}

test "letters that are typed in a field, or under the help, aren't shortcuts" {
  tab = open_unmarked_stone()
  tab.click(word("ŁĘCKA"))
  tab.type("Where the stone is", "gsp")
  tab.click("Help")
  tab.press("s")
  tab.click("Close")
  expect marked_words(tab).is_empty()
}

test "Undo brings back a removed person, and a run of typing is one step" {
  tab = open_tab("/")
  before = marked_words(tab)
  tab.click("Remove JAN ŁĘCCY")
  tab.click("Edit text")
  tab.type("Inscription", "oops")
  tab.click("Undo")
  expect marked_words(tab) == before[4..]
  tab.click("Undo")
  expect marked_words(tab) == before and tab.is_disabled("Undo")
}

test "Undo doesn't reach another stone, or another tab's work" {
  (tab, other) = (open_tab("/"), open_tab("/"))
  tab.click("Unmark JAN")
  wait(1s)
  expect tab.is_enabled("Undo")
  other.click("Unmark ZOFIA")
  wait(1s)
  expect tab.is_disabled("Undo") and marked_words(tab).size == 8

  tab.click("Unmark 1925")
  tab.click("Example: one to try")
  expect tab.is_disabled("Undo")
}
