import test_tabs { css, open_tab, wait }
import ./steps { add_stone, mark, marked_words, open_unmarked_stone, ranges, word }

with test_tabs

test "a new stone is ready to type on, and a half-typed one outlasts a reload" {
  tab = open_tab("/")
  tab.double_click("New stone")
  expect tab.is_focused("Inscription") and tab.is_disabled("Mark the names and dates")
  tab.type("Inscription", "Żan")
  tab.type("Where the stone is", "B-3-12")
  tab.type("Inscription", "Żaneta  zm. 19")
  tab.reload()
  expect tab.texts(css(".stones strong"))[3..] == ["B-3-12"]
  tab.click("Edit text")
  expect tab.value("Inscription") == "Żaneta  zm. 19"
}

test "a Polish letter goes in at the caret" {
  tab = open_tab("/")
  tab.click("New stone")
  tab.type("Inscription", "Żw")
  tab.press("left")
  tab.click("ó")
  tab.click("ł")
  expect tab.value("Inscription") == "Żółw"
}

test "a mark comes back when its word is deleted and typed again" {
  tab = open_tab("/")
  add_stone(tab, "zm. 19?2")
  mark(tab, "19?2", "19?2", "Died")
  tab.click("Edit text")
  tab.type("Inscription", "zm.")
  expect tab.is_visible("This edit removed the words of 1 mark.")
  tab.type("Inscription", "Łucja zm. 1912")
  expect marked_words(tab) == ["1912"] and ranges(tab)[1] == "1 Jan 1912 – 31 Dec 1912"
}

test "typing doesn't bring back what another tab has unmarked" {
  (tab, other) = (open_tab("/"), open_tab("/"))
  tab.click("Edit text")
  tab.type("Where the stone is", "A-1")
  wait(1s)
  other.click("Unmark JAN")
  wait(1s)
  tab.click("†")
  expect marked_words(tab)[0] == "ŁĘCCY"
}

test "deleting asks first, and the examples don't come back" {
  tab = open_tab("/")
  tab.click("Delete stone")
  tab.press("escape")
  expect tab.count(css(".stones strong")) == 3
  for _ in 0..3 {
    tab.click("Delete stone")
    tab.click("Delete")
  }

  tab.reload()
  expect tab.is_visible("There are no stones yet. Press New stone, and type what's carved on it.")
}

test "a place that's being typed doesn't go on to another stone when its own is deleted" {
  (tab, other) = (open_unmarked_stone(), open_unmarked_stone())
  tab.type("Where the stone is", "B-")
  wait(1s)
  other.click("Delete stone")
  other.click("Delete")
  wait(1s)
  tab.press("7")
  expect tab.texts(css(".stones strong")) == ["Example: a shared stone", "Example: a mason's slip"]
}

test "wherever the focus is when another tab deletes the stone, no key changes another's words or marks" {
  (tab, other) = (open_tab("/"), open_unmarked_stone())
  before = (tab.texts(css(".stones li"))[..2].list(), marked_words(tab))
  tab.click("Example: one to try")
  match each("place", "inscription", "word") {
    "place" => tab.focus("Where the stone is")
    "inscription" => tab.click("Edit text")
    else => tab.click(word("ŁĘCKA"))
  }

  other.click("Delete stone")
  other.click("Delete")
  wait(1s)
  for key in ["7", "s", "x", "backspace", "p"] { tab.press(key) }
  expect (tab.texts(css(".stones li")), marked_words(tab)) == before
}
