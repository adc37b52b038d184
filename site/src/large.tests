import test_tabs { css, open_tab, wait }
import ./records/backup { Backup, write_backup }
import ./records/examples { examples }
import ./records/stone { Stone }
import ./steps { add_stone, add_suggested, import_file, mark, ranges }

with test_tabs

test "a cemetery of two thousand stones can be edited and searched" {
  set_time_limit(120s)
  stones = List.filled_by(2000, i => Stone { ..examples[i % 2], place: "Grave-{i}" })
  tab = open_tab("/")
  import_file(tab, "large.json", write_backup(Backup { stones }))
  tab.type("Where the stone is", "Kwatera B, rząd 3, grób 12")
  tab.click("Index")
  tab.type("Search names", "Grave-1998 Jan")
  wait(1s)
  expect tab.texts(css("td .carved")) == ["JAN ŁĘCCY"]
}

test "a stone that's nearly all worn still gets an answer" {
  set_time_limit(120s)
  tab = open_tab("/")
  add_stone(tab, "?3 ? ????\n?1 ?? 1???\nlat ?5")
  mark(tab, "?3", "????", "Born")
  mark(tab, "?1", "1???", "Died")
  mark(tab, "lat", "?5", "Age")
  expect ranges(tab) == ["3 Jan 1000 – 23 Dec 1994", "11 Jan 1005 – 31 Dec 1999"]
}

test "a stone of 99 people is suggested, with a name from among two thousand other stones" {
  set_time_limit(120s)
  stones = List.filled_by(2000, i => Stone { ..examples[i % 2], place: "Grave-{i}" })
  tab = open_tab("/")
  import_file(tab, "large.json", write_backup(Backup { stones }))
  add_suggested(tab, "Helenka Kot\nzm. 3 V 1912\nżyła lat 70\n".repeat(99))
  expect tab.is_visible("396 suggestions to check")
  tab.click("Accept all")
  expect ranges(tab).count(range => range == "4 May 1841 – 3 May 1842") == 99
}
