// Steps that the page tests share.
import test_tabs { BrowserTab, css, open_tab }

pub fn word(text: Str) -> Text { css("button.piece", text: text) }

pub fn mark(tab: BrowserTab, first: Str, last: Str, kind: Str) {
  tab.click(word(first))
  if last != first { tab.click(word(last)) }
  tab.click(css(".kinds button", text: kind))
}

pub fn ranges(tab: BrowserTab) -> List<Text> { tab.texts(css(".range")) }

pub fn marked_words(tab: BrowserTab) -> List<Text> { tab.texts(css(".findings .carved")) }

pub fn open_unmarked_stone() -> BrowserTab {
  tab = open_tab("/")
  tab.click("Example: one to try")
  tab
}

pub fn open_empty_cemetery() -> BrowserTab {
  tab = open_tab("/")
  for _ in 0..3 {
    tab.click("Delete stone")
    tab.click("Delete")
  }

  tab
}

pub fn add_stone(tab: BrowserTab, inscription: Str) {
  tab.click("New stone")
  tab.paste("Inscription", inscription)
  tab.click("Mark the names and dates")
}

// Each surname gets a stone of its own.
pub fn add_surnames(tab: BrowserTab, surnames: [Str]) {
  for surname in surnames {
    add_stone(tab, surname)
    mark(tab, surname, surname, "Surname")
  }
}

// Each heading in the index, with how many people are under it.
pub fn families_shown(tab: BrowserTab) -> List<Text> { tab.texts(css("td [aria-expanded]")) }

pub fn import_file(tab: BrowserTab, name: Str, text: Str) {
  tab.add_file(name, "application/json", text.bytes)
  tab.type(css("input[type=file]"), name)
}

pub fn download(tab: BrowserTab, choice: Str) -> Text {
  tab.click("Export")
  tab.click(choice)
  tab.downloads().last()?.text() else panic("nothing was downloaded")
}

// Each suggestion's person, kind and words.
pub fn suggested(tab: BrowserTab) -> List<Text> {
  people = tab.texts(css(".suggestions option:checked"))
  (kinds, words) = (tab.texts(css(".suggestions .kind")), tab.texts(css(".suggestions .carved")))
  List.filled_by(words.size, at => "{people[at]}: {kinds[at]} {words[at]}")
}

pub fn suggest_for(inscription: Str) -> BrowserTab {
  tab = open_empty_cemetery()
  add_stone(tab, inscription)
  tab.click("Suggest marks")
  tab
}

pub fn people_shown(tab: BrowserTab) -> List<Text> { tab.texts(css(".person h2")) }
