import test_tabs { BrowserTab }
import ./steps { add_stone, add_surnames, download, families_shown, open_empty_cemetery }

with test_tabs

fn on_screen(tab: BrowserTab) -> List<Text> {
  families_shown(tab).map(heading => Text(heading.cut_last(' ').0))
}

// Each run of rows that begin with the same family counts once.
fn in_csv(tab: BrowserTab) -> List<Text> {
  var families = List<Text>()
  for row in download(tab, "Index as a table (CSV)").lines()[1..] {
    family = row.cut(',').0
    if families.last() != family { families.push(family) }
  }

  families
}

fn in_web_page(tab: BrowserTab) -> List<Text> {
  parts = download(tab, "Index as a web page (HTML)").split_text("<h2 lang='pl'>").list()
  parts[1..].map(part => Text(part.cut('<').0))
}

test "the index and both exports list families in Polish order" {
  set_time_limit(120s)
  tab = open_empty_cemetery()
  add_surnames(tab, ["Żak", "Zych", "Śliwa", "Szulc", "Łada", "Lis", "Ćwik", "Czech"])
  add_stone(tab, "N.N.")
  tab.click("Index")
  in_order: List<Text> = [
    "Czech", "Ćwik", "Lis", "Łada", "Szulc", "Śliwa", "Zych", "Żak", "(No surname)",
  ]
  expect in_csv(tab) == in_order and in_web_page(tab) == in_order
  expect on_screen(tab) == in_order
}
