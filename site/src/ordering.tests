import random
import test_tabs { BrowserTab, wait }
import ./records/backup { Backup, write_backup }
import ./records/stone { Kind, Stone, marked_stone }
import ./steps {
  add_stone, add_surnames, download, families_shown, import_file, open_empty_cemetery,
}

with test_tabs

fn on_screen(tab: BrowserTab) -> List<Text> {
  families_shown(tab).map(heading => Text(heading.cut_last(' ').0))
}

// Each run of rows that begin with the same family counts once.
fn in_csv(tab: BrowserTab) -> List<Text> {
  var families = List<Text>()
  for row in download(tab, "Index as a table (CSV)").lines()[1..] {
    family = row.cut(',').0
    if families.last() != family { families.push(family) }
  }

  families
}

fn in_web_page(tab: BrowserTab) -> List<Text> {
  parts = download(tab, "Index as a web page (HTML)").split_text("<h2 lang='pl'>").list()
  parts[1..].map(part => Text(part.cut('<').0))
}

test "the index and both exports list families in Polish order" {
  set_time_limit(120s)
  tab = open_empty_cemetery()
  add_surnames(tab, ["Żak", "Zych", "Śliwa", "Szulc", "Łada", "Lis", "Ćwik", "Czech"])
  add_stone(tab, "N.N.")
  tab.click("Index")
  in_order: List<Text> = [
    "Czech", "Ćwik", "Lis", "Łada", "Szulc", "Śliwa", "Zych", "Żak", "(No surname)",
  ]
  expect in_csv(tab) == in_order and in_web_page(tab) == in_order
  expect on_screen(tab) == in_order
}

// A family for each letter of the Polish alphabet, and then some that begin with a worn or a
// foreign one.
const all_families = "AĄBCĆDEĘFGHIJKLŁMNŃOÓPQRSŚTUVWXYZŹŻ?ÖŠЖ".char_list()
    .map(letter => Text("{letter}ak"))
  + ["(No surname)"]

// Every other family is in the north, and they take turns to die in 1900, 1901 and 1902.
fn stone_for(at: Size) -> Stone {
  (family, year) = (all_families[at], "{1900 + at % 3}")
  kind = if family == "(No surname)" { Kind.given_name } else { :surname }
  stone = marked_stone("{family} {year}", [(0, kind, family), (0, :death, year)])
  Stone { ..stone, place: if at % 2 == 0 { "South" } else { "North" } }
}

fn families_where(is_listed: fn(Int) -> Bool) -> List<Text> {
  List.filled_by(all_families.size, at => at).filter(is_listed).map(at => all_families[at])
}

test "whatever they begin with, families keep the exports' order through a search and a year" {
  set_time_limit(120s)
  var stones = List.filled_by(all_families.size, at => stone_for(at)), shuffler = random.new(1)
  shuffler.shuffle(edit stones)
  tab = open_empty_cemetery()
  import_file(tab, "stones.json", write_backup(Backup { stones }))

  // Only the rows in view are drawn.
  tab.resize(1280, 5000)
  tab.click("Index")
  expect in_csv(tab) == all_families and in_web_page(tab) == all_families
  expect on_screen(tab) == all_families

  tab.type("Search names", "North")
  wait(1s)
  expect on_screen(tab) == families_where(at => at % 2 == 1)
  tab.type("Could have died in", "1900")
  expect on_screen(tab) == families_where(at => at % 2 == 1 and at % 3 == 0)
  tab.type("Search names", "")
  wait(1s)
  expect on_screen(tab) == families_where(at => at % 3 == 0)
}
