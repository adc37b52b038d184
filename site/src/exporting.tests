import test_tabs { css, open_tab }
import ./steps {
  add_stone, add_surnames, download, families_shown, import_file, mark, open_accepted, ranges,
}

with test_tabs

test "the table has the inscription as it was typed, with a warning if it looks like a formula" {
  tab = open_tab("/")
  expect download(tab, "Index as a table (CSV)").starts_with("\u{feff}Family,")
  expect tab.count(css(".toast")) == 0

  add_stone(tab, "+ ZAŻÓŁĆ  gęślą,\n\n jaźń 18?? ")
  expect download(tab, "Index as a table (CSV)")
    .contains(",\"+ ZAŻÓŁĆ  gęślą,\n\n jaźń 18?? \"\r\n")
  expect tab.has_text(css(".toast"), "formula")
}

test "the web page has each family once, with dates and inscriptions" {
  tab = open_tab("/")
  add_stone(tab, " Żak  <b>\n& syn")
  page = download(tab, "Index as a web page (HTML)")
  expect page.count(">Łęcki / Łęcka</h2>") == 1 and page.count("<article>") == 7
  expect page.contains("Born:</b> 4 May 1841 – 3 May 1842")
    and page.contains("Died:</b> 3 May 1912")
  expect page.contains("> Żak  &lt;b&gt;\n&amp; syn</blockquote>")
}

test "a dedication is filed with its family, as it's carved, in the index and in both exports" {
  tab = open_tab("/")
  add_surnames(tab, ["Wróblowi", "Zaręby", "Zarębina", "Zaręba"])
  tab.click("Index")
  expect families_shown(tab)
    == ["Łęcki / Łęcka 2", "Wróbel 4", "Zaręby / Zaręba 3", "(No surname) 1"]

  table = download(tab, "Index as a table (CSV)")
  expect table.contains("\nWróbel,surname,,Wróblowi,") and table.count("\nZaręby / Zaręba,") == 3

  families = download(tab, "Index as a web page (HTML)").split_text("<h2 lang='pl'>").list()
  expect families[2].starts_with("Wróbel<") and families[2].contains(">Wróblowi</h3>")
  expect families[3].starts_with("Zaręby / Zaręba<") and families[3].count("<article>") == 3
}

test "a woman is under her maiden name and each half of her surname" {
  tab = open_accepted("Anna z Kowalskich Nowak-Sowa\nzm. 1920")
  tab.click("Index")
  expect families_shown(tab) == ["Kowalski / Kowalska 1", "Nowak 1", "Sowa 1"]
  rows = download(tab, "Index as a table (CSV)").split_text("\r\n").list()
  expect rows[1..rows.size - 1].map(row => row.split(',').list()[..5].join(",")) == [
    "Kowalski / Kowalska,maiden name,Anna,Nowak-Sowa,z Kowalskich",
    "Nowak,surname,Anna,Nowak-Sowa,z Kowalskich",
    "Sowa,surname,Anna,Nowak-Sowa,z Kowalskich",
  ]
}

test "a death in sie. is shown and exported as one in August" {
  tab = open_tab("/")
  add_stone(tab, "zm. 3 sie. 1912\nżył lat 70")
  mark(tab, "zm", "1912", "Died")
  mark(tab, "żył", "70", "Age")
  expect ranges(tab) == ["4 Aug 1841 – 3 Aug 1842", "3 Aug 1912"]
  expect download(tab, "Index as a table (CSV)")
    .contains(",1841-08-04,1842-08-03,1912-08-03,1912-08-03,")
}

test "a backup brings another volunteer's stones in once, and overwrites nothing" {
  tab = open_tab("/")
  tab.click("Unmark żył lat 70")
  backup = download(tab, "Backup of stones and marks (JSON)")

  other = open_tab("/", browser: "other")
  import_file(other, "stones.json", backup)
  expect other.is_visible("Added 1 stone, and skipped 2 already here.")
  import_file(other, "again.json", backup)
  expect other.count(css(".stones strong")) == 4
  expect ranges(other)[0] == "4 May 1841 – 3 May 1842"
  other.click("Index")
  expect other.count(css("tr", showing: "3 May 1912 or earlier")) == 1
}

test "a file that isn't a sound backup changes nothing" {
  tab = open_tab("/")
  backup = download(tab, "Backup of stones and marks (JSON)")
  import_file(tab, "bad.json", backup.replace(`"person":1`, `"person":7`))
  expect tab.is_visible("bad.json couldn't be read as a backup. Nothing was changed.")
  expect tab.count(css(".stones strong")) == 3
}
