import test_tabs { BrowserTab, css, open_tab }
import ./steps { mark, marked_words, open_unmarked_stone, ranges, word }

with test_tabs

fn selected(tab: BrowserTab) -> List<Text> { tab.texts(css(".prompt q")) }

test "each clue that's marked narrows the dates, and is still there after a reload" {
  tab = open_unmarked_stone()
  expect tab.is_disabled("Given name")
  mark(tab, "Bronisława", "Bronisława", "Given name")
  expect ranges(tab) == ["Unknown", "Unknown"]
  mark(tab, "1?", "1907", "Died")
  expect ranges(tab) == ["19 Oct 1907 or earlier", "10 Oct 1907 – 19 Oct 1907"]
  mark(tab, "życia", "w", "Age")
  tab.reload()
  expect ranges(tab) == ["11 Oct 1884 – 19 Oct 1885", "10 Oct 1907 – 19 Oct 1907"]
}

test "unmarking an age opens up the worn digit again" {
  tab = open_tab("/")
  tab.click("Unmark w 70 roku życia")
  expect ranges(tab)[2] == "14 Feb 1806 – 14 Feb 1896"
  expect tab.is_visible("10 separate possibilities")
}

test "a drag selects a phrase, and stops when the button is let go elsewhere" {
  tab = open_unmarked_stone()
  tab.hover(word("z"))
  tab.pointer_down()
  tab.hover(word("Żaków"))
  tab.hover(css("h1"))
  tab.pointer_up()
  tab.hover(word("1907"))
  expect selected(tab) == ["z Żaków"]
}

test "the arrows move the selection, and extend it with Shift" {
  tab = open_unmarked_stone()
  tab.press_in(word("Bronisława"), "right")
  tab.press("shift+right")
  expect selected(tab) == ["z Żaków"]
  tab.press_in(word("D"), "left")
  expect selected(tab) == ["D"]
}

test "a double click selects one word, and marking it twice makes one mark" {
  tab = open_unmarked_stone()
  tab.double_click(word("ŁĘCKA"))
  tab.double_click("Surname")
  expect marked_words(tab) == ["ŁĘCKA"]
}

test "a selection doesn't carry over to another stone" {
  tab = open_unmarked_stone()
  tab.click(word("ŁĘCKA"))
  tab.click("Example: a shared stone")
  expect selected(tab).is_empty()
}

test "words go to the chosen person, or to everyone" {
  tab = open_unmarked_stone()
  tab.click("Add person")
  mark(tab, "Bronisława", "Bronisława", "Given name")
  tab.click("Mark for Everyone")
  mark(tab, "ŁĘCKA", "ŁĘCKA", "Surname")
  expect tab.texts(css(".person h2")) == ["ŁĘCKA", "Bronisława ŁĘCKA"]
}

test "removing someone leaves the same person chosen" {
  tab = open_tab("/")
  tab.click("Add person")
  tab.click("Mark for ZOFIA")
  tab.click("Remove JAN ŁĘCCY")
  expect tab.texts(css(".target[aria-pressed=true]")) == ["ZOFIA"]
  expect ranges(tab) == ["14 Feb 1856", "14 Feb 1925 – 31 Dec 1925"]
}
