// A single date that says it's in the old style, whether it's marked, suggested or imported.
import test_tabs { css, open_tab }
import ./steps {
  add_accepted, add_marked, add_suggested, backed_up, download, flagged, marked_words,
  open_accepted, open_backed_up, ranges, suggested, warned_of,
}

with test_tabs

test "a single date in the old style is flagged, until it's given a reading" {
  set_time_limit(120s)
  tab = open_tab("/")
  for words in ["3 maja 1890 st. st.", "3 V 1890 st.st.", "3 maja st. st. 1890 r."] {
    add_marked(tab, words, "Died")
    expect ranges(tab)[1] == "Unknown" and tab.count(css(".findings .warning")) == 1
    tab.click("Change how {words} is read")
    tab.type("Read as", "15 V 1890")
    tab.click("Save")
    expect ranges(tab)[1] == "15 May 1890"
  }

  add_marked(tab, "3/15 V 1890", "Died")
  expect ranges(tab)[1] == "15 May 1890" and tab.count(css(".findings .warning")) == 0
}

test "a date is suggested with its words about the old style, and flagged" {
  set_time_limit(120s)
  tab = open_tab("/")
  for date in ["3 maja 1890 r. starego stylu", "3 maja 1890 st. st."] {
    add_suggested(tab, "Jan Kot\nzm. {date}")
    expect suggested(tab)[2..] == ["Jan (Person 1): Died {date}"] and flagged(tab) == [date]
  }

  add_accepted(tab, "Jan Kot\nzm. 3 maja 1920\nst. sierżant")
  expect ranges(tab)[1] == "3 May 1920"
  expect marked_words(tab)[2] == "3 maja 1920" and tab.count(css(".findings .warning")) == 0
}

test "a reading of one old-style date narrows the other, which stays flagged" {
  set_time_limit(120s)
  tab = open_accepted("Jan Kot\nur. 3 V 1850 st. st.\nzm. 5 VI 1890 st. st.\nżył lat 40")
  expect warned_of(tab) == ["3 V 1850 st. st.", "5 VI 1890 st. st."]
  expect ranges(tab) == ["Unknown", "Unknown"]

  tab.click("Change how 5 VI 1890 st. st. is read")
  tab.type("Read as", "17 VI 1890")
  tab.click("Save")
  expect ranges(tab) == ["18 Jun 1849 – 17 Jun 1850", "17 Jun 1890"]
  expect warned_of(tab) == ["3 V 1850 st. st."]
}

test "a date in the old style is flagged on a stone that was saved before, and in its export" {
  set_time_limit(120s)
  tab = open_backed_up([backed_up(1, "3 V 1890 st. st.")])
  expect ranges(tab)[1] == "Unknown"
  table = download(tab, "Index as a table (CSV)")
  expect table.contains("can't be read") and not table.contains("1890-05-03")
}
