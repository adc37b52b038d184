// A day that's carved in both calendars, from its mark to the Index and the exports.
import test_tabs { css, open_tab }
import ./steps {
  add_marked, backed_up, download, open_accepted, open_backed_up, open_suggested, ranges,
}

with test_tabs

test "a double date that's marked as Died gives its new-style day, and says so" {
  set_time_limit(120s)
  tab = open_tab("/")
  for words in ["3/15 Maja 1890", "3/15.V.1890", "3 (15) maja 1890", "dnia 3 / 15\nMAJA 1890 r."] {
    add_marked(tab, words, "Died")
    expect ranges(tab)[1] == "15 May 1890"
    expect tab.texts(css(".findings small")) == ["15 May 1890, new style."]
  }
}

test "a double date that's marked as Born may have two months, or two years" {
  set_time_limit(120s)
  tab = open_tab("/")
  for (words, birth) in [
    ("25 Maja/6 Czerwca 1890", "6 Jun 1890"),
    ("25 V (6 VI) 1890", "6 Jun 1890"),
    ("25 V 1905/7 VI 1905", "7 Jun 1905"),
    ("25 V 1905 (7 VI 1905)", "7 Jun 1905"),
  ] {
    add_marked(tab, words, "Born")
    expect ranges(tab)[0] == birth
  }
}

test "a double date counts with an age, in the Index and in the exports" {
  set_time_limit(120s)
  tab = open_suggested("Jan Lis\nzm. 7/20 VI 1912\nżył lat 70")
  expect tab.texts(css(".suggestions small"))[2] == "20 June 1912, new style."
  tab.click("Accept all")
  expect ranges(tab) == ["21 Jun 1841 – 20 Jun 1842", "20 Jun 1912"]
  table = download(tab, "Index as a table (CSV)")
  expect table.contains(",1841-06-21,1842-06-20,1912-06-20,1912-06-20,,7/20 VI 1912,żył lat 70,,")
  expect not table.contains("can't be read")
  page = download(tab, "Index as a web page (HTML)")
  expect page.contains("Died:</b> 20 Jun 1912") and page.contains("zm. 7/20 VI 1912")
  tab.click("Index")
  expect tab.count(css("td", text: "20 Jun 1912")) == 1
}

test "a year that's carved once may be either day's, and the Index finds both" {
  set_time_limit(120s)
  tab = open_accepted("Jan Kot\nzm. 25 XII/6 I 1890\nżył 3 dni")
  expect ranges(tab) == ["3 Jan 1890 – 3 Jan 1891", "6 Jan 1890 – 6 Jan 1891"]
  expect tab.texts(css(".person summary"))
    == ["2 separate possibilities", "2 separate possibilities"]
  tab.click("Index")
  for (year, count) in [("1889", 0), ("1890", 1), ("1891", 1), ("1892", 0)] {
    tab.type("Could have died in", year)
    expect (year, tab.count(css("td .carved"))) == (year, count)
  }
}

test "double dates can be part of a contradiction" {
  set_time_limit(120s)
  tab = open_suggested("Józef Nowak\n2/14 II 1831 – 3/15 V 1890\nżył lat 69")
  expect tab.count(css(".suggestions li")) == 5 and tab.count(css(".suggestions .warning")) == 0
  tab.click("Accept all")
  expect tab.texts(css(".contradiction .carved")) == ["2/14 II 1831", "3/15 V 1890", "żył lat 69"]
  tab.click("Change how żył lat 69 is read")
  tab.click("Set this clue aside, so that it doesn't narrow the dates")
  tab.click("Save")
  expect ranges(tab) == ["14 Feb 1831", "15 May 1890"]
}

test "a double date in an old backup is read, unless it has a reading or is set aside" {
  set_time_limit(120s)
  tab = open_backed_up([
    backed_up(1, "3/15 V 1890"),
    backed_up(2, "3/15 V 1890", read_as: "16 V 1890"),
    backed_up(3, "3/15 V 1890", is_set_aside: true),
  ])
  for at, death in ["15 May 1890", "16 May 1890", "Unknown"] {
    tab.click(css(".stones strong", text: "Grave {at + 1}"))
    expect ranges(tab)[1] == death
  }
}

test "Help has a line on double dates" {
  tab = open_tab("/")
  tab.click("Help")
  expect tab.texts(css(".readings dt"))[1] == "3/15 maja 1890"
  expect tab.texts(css(".readings dd"))[1].contains("new style")
}
