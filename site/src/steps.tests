// Steps that the page tests share.
import test_tabs { BrowserTab, css, open_tab }

pub fn word(text: Str) -> Text { css("button.piece", text: text) }

pub fn mark(tab: BrowserTab, first: Str, last: Str, kind: Str) {
  tab.click(word(first))
  if last != first { tab.click(word(last)) }
  tab.click(css(".kinds button", text: kind))
}

pub fn ranges(tab: BrowserTab) -> List<Text> { tab.texts(css(".range")) }

pub fn marked_words(tab: BrowserTab) -> List<Text> { tab.texts(css(".findings .carved")) }

// The words of the marks that can't be read, or are set aside.
pub fn warned_of(tab: BrowserTab) -> List<Text> {
  tab.texts(css(".findings li:has(.warning) .carved"))
}

pub fn open_unmarked_stone() -> BrowserTab {
  tab = open_tab("/")
  tab.click("Example: one to try")
  tab
}

pub fn open_empty_cemetery() -> BrowserTab {
  tab = open_tab("/")
  for _ in 0..3 {
    tab.click("Delete stone")
    tab.click("Delete")
  }

  tab
}

pub fn add_stone(tab: BrowserTab, inscription: Str) {
  tab.click("New stone")
  tab.paste("Inscription", inscription)
  tab.click("Mark the names and dates")
}

// Types a stone with nothing but these words, and marks them all.
pub fn add_marked(tab: BrowserTab, words: Str, kind: Str) {
  add_stone(tab, words)
  tab.click(css("button.piece:first-of-type"))
  tab.click(css("button.piece:last-of-type"))
  tab.click(css(".kinds button", text: kind))
}

// Each surname gets a stone of its own.
pub fn add_surnames(tab: BrowserTab, surnames: [Str]) {
  for surname in surnames {
    add_stone(tab, surname)
    mark(tab, surname, surname, "Surname")
  }
}

// Each heading in the index, with how many people are under it.
pub fn families_shown(tab: BrowserTab) -> List<Text> { tab.texts(css("td [aria-expanded]")) }

pub fn import_file(tab: BrowserTab, name: Str, text: Str) {
  tab.add_file(name, "application/json", text.bytes)
  tab.type(css("input[type=file]"), name)
}

// A stone with just a death, written out as earlier versions of the page put it in a backup.
pub fn backed_up(number: Int, date: Str, read_as: Str = "", is_set_aside: Bool = false) -> Text {
  sign = "zm. "
  """
    \{"number":{number},"place":"Grave {number}","inscription":"{sign}{date}","person_count":1,
    "marks":[\{"person":0,"kind":"death",
    "passage":\{"start":{sign.size},"end":{sign.size + date.size}},
    "read_as":"{read_as}","is_set_aside":{is_set_aside}}]}
    """
}

pub fn open_backed_up(stones: [Text]) -> BrowserTab {
  tab = open_empty_cemetery()
  import_file(tab, "old.json", "\{\"stones\":[{stones.join(",")}]}")
  tab.reload()
  tab
}

pub fn download(tab: BrowserTab, choice: Str) -> Text {
  tab.click("Export")
  tab.click(choice)
  tab.downloads().last()?.text() else panic("nothing was downloaded")
}

// Each suggestion's person, kind and words.
pub fn suggested(tab: BrowserTab) -> List<Text> {
  people = tab.texts(css(".suggestions option:checked"))
  (kinds, words) = (tab.texts(css(".suggestions .kind")), tab.texts(css(".suggestions .carved")))
  List.filled_by(words.size, at => "{people[at]}: {kinds[at]} {words[at]}")
}

// The words of the suggestions that can't be read.
pub fn flagged(tab: BrowserTab) -> List<Text> {
  tab.texts(css(".suggestions li:has(.warning) .carved"))
}

pub fn add_suggested(tab: BrowserTab, inscription: Str) {
  add_stone(tab, inscription)
  tab.click("Suggest marks")
}

// Adds a stone, and accepts all that's suggested for it.
pub fn add_accepted(tab: BrowserTab, inscription: Str) {
  add_suggested(tab, inscription)
  tab.click("Accept all")
}

pub fn open_suggested(inscription: Str) -> BrowserTab {
  tab = open_empty_cemetery()
  add_suggested(tab, inscription)
  tab
}

pub fn open_accepted(inscription: Str) -> BrowserTab {
  tab = open_empty_cemetery()
  add_accepted(tab, inscription)
  tab
}

pub fn people_shown(tab: BrowserTab) -> List<Text> { tab.texts(css(".person h2")) }
