import test_tabs { BrowserTab, css, open_tab }
import ./steps { add_stone, mark, word }

with test_tabs

test "a first visit shows a shared stone, with each person's dates" {
  tab = open_tab("/")
  expect tab.texts(css(".person h2")) == ["JAN ŁĘCCY", "ZOFIA ŁĘCCY z Wróblów"]
  expect tab.texts(css(".range"))
    == ["4 May 1841 – 3 May 1842", "3 May 1912", "14 Feb 1856", "14 Feb 1925 – 31 Dec 1925"]
  expect tab.is_visible("14 February 18?6. The year could be any of 10 from 1806 to 1896.")
}

test "each person's words are underlined in their color" {
  tab = open_tab("/")
  underlined = tab.texts(css(".piece:has(.person-0)")).filter(text => not text.is_empty())
  expect underlined.join(" ") == "JAN 3 maja 1912 żył lat 70 ŁĘCCY"
  expect tab.texts(css(".piece:has([data-label=age])")) == ["żył", "w"]
}

test "contradictory clues are shown together, and don't affect anyone else" {
  tab = open_tab("/")
  tab.click("Example: a mason's slip")
  expect tab.texts(css(".contradiction .carved"))
    == ["19.III.1831", "2.XI.1893", "przeżywszy lat 72"]
  expect tab.texts(css(".contradiction li small"))[2] == "The dates give an age of 62."
  expect tab.texts(css(".range")) == ["17 Nov 1893 – 13 Dec 1893", "4 Jan 1894 – 24 Jan 1894"]
}

test "a range with gaps lists what's in it" {
  tab = open_tab("/")
  tab.click("Example: a mason's slip")
  tab.click(css("dl > div:last-child summary"))
  expect tab.texts(css(".spans li")) == ["4 Jan 1894", "14 Jan 1894", "24 Jan 1894"]
}

// The year in which each bar begins, measured against the years that are written on the axis.
fn drawn_years(tab: BrowserTab, bars: Str) -> List<Int> {
  years = tab.texts(css(".axis span")).map(text => text.to_float() else panic("it's a year"))
  axis = tab.bounding_box(css(".axis"))
  years_per_pixel = (years[years.size - 1] - years[0]) / axis.width
  tab.bounding_boxes(css(bars))
    .map(bar => (years[0] + (bar.x - axis.x) * years_per_pixel).floor().to_int_clamped(0, 9999))
}

test "the timeline draws each possible birth and death at its year" {
  tab = open_tab("/")
  expect drawn_years(tab, ".lane .birth") == [1841, 1856]
  expect drawn_years(tab, ".lane .death") == [1912, 1925]

  tab.click("Unmark w 70 roku życia")
  tab.click("Unmark żył lat 70")
  expect drawn_years(tab, ".lane .birth") == List.filled_by(10, decade => 1806 + 10 * decade)
  expect drawn_years(tab, ".person-0 .open-ended") == [1800]
}

test "a bar on the timeline is as long as its range" {
  tab = open_tab("/")
  add_stone(tab, "187?")
  mark(tab, "187?", "187?", "Born")
  tab.click("Edit text")
  tab.paste("Inscription", " 1899 ")
  tab.click("Edit text")
  mark(tab, "1899", "1899", "Died")
  expect tab.texts(css(".axis span")) == ["1870", "1880", "1890", "1900"]
  year = tab.bounding_box(css(".axis")).width / 30.0
  expect (tab.bounding_box(css(".lane .birth")).width / year).round() == 10.0
  expect (tab.bounding_box(css(".lane .death")).width / year).round() == 1.0
}

test "every screen fits a phone, where two taps select a phrase" {
  tab = open_tab("/")
  tab.resize(360, 800)
  tab.tap(word("3"))
  tab.tap(word("1912"))
  expect tab.texts(css(".prompt q")) == ["3 maja 1912"]
  for button in ["Example: a mason's slip", "Edit text", "Index", "Help"] {
    tab.click(button)
    expect not tab.overflows_horizontally(css("html"))
  }
}

test "clicking and typing at random breaks nothing" {
  set_time_limit(120s)
  open_tab("/").run_random_steps(120)
}

test "a damaged stone is reported, and the rest still show" {
  tab = open_tab("/")
  tab.store_file("stones/example-1", "not a stone".bytes)
  tab.reload()
  expect tab.is_visible("Some saved stones couldn't be read, so they aren't shown or exported.")
  expect tab.count(css(".stones strong")) == 2
}
