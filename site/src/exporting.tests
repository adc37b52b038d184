import test_tabs { BrowserTab, css, open_tab }
import ./steps { add_stone }

with test_tabs

fn download(tab: BrowserTab, choice: Str) -> Text {
  tab.click("Export")
  tab.click(choice)
  tab.downloads().last()?.text() else panic("nothing was downloaded")
}

test "the table has the inscription as it was typed, with a warning if it looks like a formula" {
  tab = open_tab("/")
  expect download(tab, "Index as a table (CSV)").starts_with("\u{feff}Family,")
  expect tab.count(css(".toast")) == 0

  add_stone(tab, "+ ZAŻÓŁĆ  gęślą,\n\n jaźń 18?? ")
  expect download(tab, "Index as a table (CSV)")
    .contains(",\"+ ZAŻÓŁĆ  gęślą,\n\n jaźń 18?? \"\r\n")
  expect tab.has_text(css(".toast"), "formula")
}

test "the web page has each family once, with dates and inscriptions" {
  tab = open_tab("/")
  add_stone(tab, " Żak  <b>\n& syn")
  page = download(tab, "Index as a web page (HTML)")
  expect page.count(">Łęcki / Łęcka</h2>") == 1 and page.count("<article>") == 7
  expect page.contains("Born:</b> 4 May 1841 – 3 May 1842")
    and page.contains("Died:</b> 3 May 1912")
  expect page.contains("> Żak  &lt;b&gt;\n&amp; syn</blockquote>")
}
