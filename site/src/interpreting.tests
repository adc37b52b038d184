import test_tabs { css, open_tab }
import ./steps { add_stone, mark, ranges }

with test_tabs

const cannot_be_read = "This can't be read, so it doesn't narrow the dates."

test "an unreadable date narrows nothing until the volunteer says how to read it" {
  tab = open_tab("/")
  add_stone(tab, "w Wigilię 1912")
  mark(tab, "w", "1912", "Died")
  expect tab.is_visible(cannot_be_read) and ranges(tab) == ["Unknown", "Unknown"]

  tab.click("Change how w Wigilię 1912 is read")
  tab.type("Read as", "24 XII 1912")
  expect tab.texts(css("dialog .alert")) == ["24 December 1912."]
  tab.press("enter")
  expect tab.texts(css(".findings p")) == ["w Wigilię 1912 read as 24 XII 1912"]
  expect ranges(tab)[1] == "24 Dec 1912" and not tab.is_visible(cannot_be_read)
}

test "a reading that's canceled is forgotten" {
  tab = open_tab("/")
  tab.click("Change how JAN is read")
  tab.type("Read as", "Janusz")
  tab.click("Cancel")
  tab.click("Change how JAN is read")
  expect tab.value("Read as") == ""
}

test "setting a clue aside ends a contradiction, and the clue stays listed" {
  tab = open_tab("/")
  tab.click("Example: a mason's slip")
  tab.click("Change how 19.III.1831 is read")
  tab.click("Set this clue aside, so that it doesn't narrow the dates")
  tab.click("Save")
  expect ranges(tab)[..2] == ["3 Nov 1820 – 2 Nov 1821", "2 Nov 1893"]
  expect tab.texts(css(".set-aside .carved")) == ["19.III.1831"]
}

test "a bare number allows both ways of counting, until the words around it are marked" {
  tab = open_tab("/")
  add_stone(tab, "3 V 1912 w 70 roku życia")
  mark(tab, "3", "1912", "Died")
  mark(tab, "70", "70", "Age")
  expect ranges(tab)[0] == "4 May 1841 – 3 May 1843"
  mark(tab, "w", "życia", "Age")
  expect ranges(tab)[0] == "4 May 1842 – 3 May 1843"
}
