import html
import ../records/examples { examples }
import ../records/stone { Passage, Stone }
import ./entries { index_of }

// What a reader sees between each of these opening tags and the next tag of any kind.
fn texts_after(tag: Str, stones: [Stone]) -> List<Text> {
  parts =
    as_html(index_of(stones)).split_text(tag).map(part => Text(html.unescape(part.cut('<').0)))
  parts[1..]
}

test "each entry has its own name, dates and stone" {
  expect texts_after(`<h3 lang="pl">`, examples)[2..5]
    == ["Helenka Wróblówna", "Józef Wróbel", "ZOFIA ŁĘCCY z Wróblów"]
  expect texts_after("Born:</b> ", examples)[2..5]
    == ["17 Nov 1893 – 13 Dec 1893, with gaps", "No date fits", "14 Feb 1856"]
  expect texts_after("Died:</b> ", examples)[2..5]
    == ["4 Jan 1894 – 24 Jan 1894, with gaps", "No date fits", "14 Feb 1925 – 31 Dec 1925"]
  expect texts_after("Stone:</b> ", examples)[2..5] == [1, 1, 0].map(at => examples[at].place)
  expect texts_after(`<blockquote lang="pl">`, examples)
    == [0, 0, 1, 1, 0, 2].map(at => examples[at].inscription)
}

test "a contradiction's clues are shown together, and a worn date is pointed out" {
  expect texts_after("<i>", examples)[2..4] == [
    "Died “?4 stycznia 1894” is worn.",
    "These can't all be true: Born “19.III.1831”, Died “2.XI.1893”, Age “przeżywszy lat 72”.",
  ]
}

test "any inscription and any name read back exactly" (start: Text, end: Text) {
  name = "Żółć <b>&amp; \"gęślą\"\n Wis\u{301}"
  inscription = "{start}\n{name}\n{end}"
  var stone = Stone { inscription }
  stone.add_mark(0, :given_name, Passage { start: start.size + 1, end: start.size + 1 + name.size })
  expect texts_after(`<blockquote lang="pl">`, [stone]) == [inscription]
  expect texts_after(`<h3 lang="pl">`, [stone]) == [name]
}
