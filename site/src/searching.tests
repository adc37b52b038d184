import test_tabs { BrowserTab, css, in_row, open_tab, wait }
import ./steps { add_surnames, download, families_shown, open_empty_cemetery }

with test_tabs

fn open_index() -> BrowserTab {
  tab = open_tab("/")
  tab.click("Index")
  tab
}

fn names_found(tab: BrowserTab, field: Str, typed: Str) -> List<Text> {
  tab.type(field, typed)
  wait(1s)
  tab.texts(css("td .carved"))
}

test "a family is found by any form of its name, with or without Polish letters" {
  tab = open_index()
  expect names_found(tab, "Search names", "lecka") == ["JAN ŁĘCCY", "ZOFIA ŁĘCCY z Wróblów"]
  expect names_found(tab, "Search names", "Wróblowa")
    == ["Helenka Wróblówna", "Józef Wróbel", "ZOFIA ŁĘCCY z Wróblów"]
  expect names_found(tab, "Search names", "Nowak").is_empty()
}

test "a wife in -ina is found by her husband's name, and joins him once he's marked" {
  tab = open_empty_cemetery()
  add_surnames(tab, ["Dudzina", "Zarębina", "Kalina"])
  tab.click("Index")
  expect families_shown(tab) == ["Dudzina 1", "Kalina 1", "Zarębina 1"]
  expect names_found(tab, "Search names", "Duda") == ["Dudzina"]
  expect names_found(tab, "Search names", "Zaręba") == ["Zarębina"]
  expect names_found(tab, "Search names", "Zareba") == ["Zarębina"]

  tab.click("Stones")
  add_surnames(tab, ["Duda"])
  tab.click("Index")
  expect families_shown(tab) == ["Duda 2", "Kalina 1", "Zarębina 1"]
  expect names_found(tab, "Search names", "Duda") == ["Dudzina", "Duda"]
  expect names_found(tab, "Search names", "Dudzina") == ["Dudzina", "Duda"]
  expect download(tab, "Index as a table (CSV)").contains("\nDuda,surname,,Dudzina,")
  expect download(tab, "Index as a web page (HTML)").contains(">Dudzina</h3>")
}

test "a year finds those who could have died in it, and those whose clues can't say" {
  tab = open_index()
  expect names_found(tab, "Could have died in", "1894")
    == ["Helenka Wróblówna", "Józef Wróbel", "(No name marked)"]
  expect tab.texts(css("tr:has(.carved)")) == [
    "Helenka Wróblówna 17 Nov 1893 – 13 Dec 1893, with gaps 4 Jan 1894 – 24 Jan 1894, with gaps "
      + "Died “?4 stycznia 1894” is worn. Example: a mason's slip",
    "Józef Wróbel No date fits No date fits These can't all be true: Born “19.III.1831”, "
      + "Died “2.XI.1893”, Age “przeżywszy lat 72”. Example: a mason's slip",
    "(No name marked) Unknown Unknown Example: one to try",
  ]
}

test "a family folds by itself, and stays folded through a search" {
  tab = open_index()
  tab.click(css("td [aria-expanded]", showing: "Łęcki"))
  wrobels: List<Text> = ["Helenka Wróblówna", "Józef Wróbel", "ZOFIA ŁĘCCY z Wróblów"]
  expect names_found(tab, "Search names", "Wróbel") == wrobels
  expect names_found(tab, "Search names", "Nowak").is_empty()
  expect names_found(tab, "Search names", "") == wrobels + ["(No name marked)"]
}

test "an entry opens its stone, and the marking keys do nothing in the index" {
  tab = open_index()
  tab.click(in_row("Józef Wróbel", "Example: a mason's slip"))
  tab.click("Index")
  tab.press("p")
  tab.click("Stones")
  expect tab.texts(css(".person h2")) == ["Józef Wróbel", "Helenka Wróblówna"]
}

test "each family's band ends with the table, and its heading starts where the names do" {
  tab = open_index()
  is_on_paper = each(false, true)
  tab.set_printing(is_on_paper)
  widths: List<Int> = if is_on_paper { [900] } else { [1280, 1920, 900, 700, 600, 360] }
  for width in widths {
    tab.resize(width, 1600)

    // A band is painted beyond its row, as far as the box that scrolls lets it.
    edges = tab.bounding_boxes(css(".families, .families table, .table-group"))
      .map(box => (box.x, box.width))
    expect edges == List.filled(5, edges[0]) and not tab.overflows_horizontally(css(".families"))

    starts = tab.bounding_boxes(css(".table-group button > span:not([class]), td .carved"))
      .map(box => box.x)
    expect starts == List.filled(9, starts[0])
  }
}
