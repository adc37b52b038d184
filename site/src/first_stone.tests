// The example that README.md begins with. If this has to change, so does that.
import test_tabs { css, open_tab }
import ./steps { download, families_shown, ranges, suggested }

with test_tabs

test "one stone goes from its inscription to its dates and its exported entry" {
  set_time_limit(120s)
  inscription = "Anna z Kowalskich Nowakowa\nur. 14 II 18?2\nzm. 3 V 1912\nżyła lat 70"
  tab = open_tab("/")
  tab.click("New stone")
  tab.paste("Inscription", inscription)
  tab.type("Where the stone is", "Kwatera B 12")
  tab.click("Suggest marks")
  expect suggested(tab).size == 6
  tab.click("Accept all")
  expect ranges(tab) == ["14 Feb 1842", "3 May 1912"]

  tab.click("Index")
  expect families_shown(tab)
    == ["Kowalski / Kowalska 1", "Łęcki / Łęcka 2", "Nowak 1", "Wróbel 3", "(No surname) 1"]
  expect tab.count(css("td .carved", text: "Anna Nowakowa z Kowalskich")) == 2

  rows = download(tab, "Index as a table (CSV)").split_text("\r\n").list()
  expect rows[0]
    == "\u{feff}Family,Filed by,Given name,Surname,Maiden name,Earliest birth,Latest birth,"
      + "Earliest death,Latest death,Birth as carved,Death as carved,Age as carved,Notes,"
      + "Search terms,Stone,Inscription"
  expect rows[1]
    == "Kowalski / Kowalska,maiden name,Anna,Nowakowa,z Kowalskich,1842-02-14,1842-02-14,"
      + "1912-05-03,1912-05-03,14 II 18?2,3 V 1912,żyła lat 70,Born “14 II 18?2” is worn.,"
      + "anna kowalski kowalska kowalscy,Kwatera B 12,\"{inscription}\""
  expect rows[4].starts_with("Nowak,surname,Anna,Nowakowa,")
}
