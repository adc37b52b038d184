import test_tabs { BrowserTab, css }
import ./records/backup { Backup, write_backup }
import ./records/retyping { Edit, dated_stone, inscription_after, losses_after }
import ./steps {
  add_stone, download, import_file, mark, marked_words, open_accepted, open_empty_cemetery, ranges,
}

with test_tabs

fn warnings(tab: BrowserTab) -> List<Text> { tab.texts(css(".tool-tray .warning")) }

// Jan's death is carved as 3 May and read as 8 May, and his inscription is open for typing.
fn open_reread_death() -> BrowserTab {
  tab = open_empty_cemetery()
  add_stone(tab, "Jan zm. 3 V 1912")
  mark(tab, "3", "1912", "Died")
  tab.click("Change how 3 V 1912 is read")
  tab.type("Read as", "8 V 1912")
  tab.click("Save")
  tab.click("Edit text")
  tab
}

test "a line break between a mark's words keeps its reading" {
  tab = open_reread_death()
  tab.type("Inscription", "Jan zm. 3 V\n1912")
  expect warnings(tab) == [] and ranges(tab)[1] == "8 May 1912"

  table = download(tab, "Index as a table (CSV)")
  expect table.ends_with(",\"Jan zm. 3 V\n1912\"\r\n")
  expect table.contains("Died “3 V\n1912” is read as “8 V 1912”.")
}

test "changing a mark's words warns that its reading is lost, until they're typed back or undone" {
  tab = open_reread_death()
  tab.type("Inscription", "Jan zm. 3 V 1913")
  expect warnings(tab) == ["Because of this edit, 1 mark lost its reading."]
  expect ranges(tab)[1] == "3 May 1913"

  if each(false, true) { tab.click("Undo") } else { tab.type("Inscription", "Jan zm. 3 V 1912") }
  expect warnings(tab) == [] and ranges(tab)[1] == "8 May 1912"
}

test "a clue stays set aside when it's spaced anew, and comes back with a warning when it's changed" {
  tab = open_empty_cemetery()
  add_stone(tab, "ur. 19 III 1831 zm. 2 XI 1893 żył lat 72")
  mark(tab, "19", "1831", "Born")
  mark(tab, "2", "1893", "Died")
  mark(tab, "żył", "72", "Age")
  tab.click("Change how 19 III 1831 is read")
  tab.click("Set this clue aside, so that it doesn't narrow the dates")
  tab.click("Save")
  tab.click("Edit text")

  tab.type("Inscription", "ur. 19  III 1831 zm. 2 XI 1893 żył lat 72")
  expect warnings(tab) == [] and tab.texts(css(".set-aside .kind")) == ["Born"]
  expect ranges(tab)[0] == "3 Nov 1820 – 2 Nov 1821"

  tab.type("Inscription", "ur. 19  III 1832 zm. 2 XI 1893 żył lat 72")
  expect warnings(tab) == ["Because of this edit, 1 mark is no longer set aside."]
  expect tab.texts(css(".contradiction .kind")) == ["Born", "Died", "Age"]
}

test "whatever is done to each mark's words, the warnings count just what was lost" {
  set_time_limit(120s)
  tab = open_empty_cemetery()
  import_file(tab, "stone.json", write_backup(Backup { stones: [dated_stone()] }))
  tab.click("Edit text")

  // Each edit is made to all of the marks at once, and then to each beside other edits.
  for stride in [0, 2] {
    for first in 0..Edit.all.size {
      edits = List.filled_by(4, at => Edit.all[(first + at * stride) % Edit.all.size])
      lost = losses_after(edits)
      tab.type("Inscription", inscription_after(edits))
      expect warnings(tab)
        == [
          "This edit removed the words of {lost.marks.with_noun("mark", "marks")}.",
          "Because of this edit, {lost.readings.with_noun("mark lost its reading", "marks lost their readings")}.",
          "Because of this edit, {lost.set_aside.with_noun("mark is", "marks are")} no longer set aside.",
        ].filter(warning => not warning.contains(" 0 "))
    }
  }

  tab.type("Inscription", dated_stone().inscription)
  expect warnings(tab) == []
  expect tab.texts(css(".findings .read-as")) == ["read as 1912", "read as 1914"]
  expect tab.texts(css(".set-aside .carved")) == ["X 1903", "XI 1904"]
}

// Accepts what's suggested for a stone, and then replaces some of its words.
fn open_corrected(inscription: Str, words: Str, typed: Str) -> BrowserTab {
  tab = open_accepted(inscription)
  tab.click("Edit text")
  tab.type("Inscription", inscription.replace(words, typed))
  tab
}

test "an age that's corrected keeps all its words, though one of the old ones has moved" {
  set_time_limit(120s)
  (age, corrected, birth) = each(
    ("3 lata 5 mies.", "1 rok 3 mies.", "4 Jan 1911 – 3 Feb 1911"),
    ("żył lat 3", "żył 3 dni", "30 Apr 1912"),
  )
  tab = open_corrected("Jan Kot\nzm. 3 V 1912\n{age}", age, corrected)
  expect marked_words(tab) == ["Jan", "Kot", "3 V 1912", corrected]
  expect warnings(tab) == [] and ranges(tab) == [birth, "3 May 1912"]
}

test "a date that's corrected keeps all its words, and takes none that are typed beside it" {
  set_time_limit(120s)
  (date, typed, marked, death) = each(
    ("3.5.1944", "11.3.1944", "11.3.1944", "11 Mar 1944"),
    ("1912", "3 V 1912", "1912", "1 Jan 1912 – 31 Dec 1912"),
  )
  tab = open_corrected("Jan Kot\nzm. {date}", date, typed)
  expect marked_words(tab) == ["Jan", "Kot", marked]
  expect warnings(tab) == [] and ranges(tab)[1] == death
}

test "a mark is removed with a warning if there's no telling which words are its own" {
  set_time_limit(120s)
  tab = open_corrected("Jan Kot\nzm. 3 V 1912\n3 lata", "3 lata", "1 rok 3 mies.")
  expect marked_words(tab) == ["Jan", "Kot", "3 V 1912"]
  expect warnings(tab) == ["This edit removed the words of 1 mark."]
}

test "a corrected date may grow on its own line, but goes if a line is added too" {
  set_time_limit(120s)
  tab = open_corrected("Jan Kot\nzm. 3 V 19?2", "19?2", "1912\nżył lat 70")
  expect warnings(tab) == ["This edit removed the words of 1 mark."]
  expect marked_words(tab) == ["Jan", "Kot"]
  tab.click("Undo")
  expect marked_words(tab) == ["Jan", "Kot", "3 V 19?2"]

  tab.type("Inscription", "Jan Kot\nzm. 3 V 1912 r.")
  expect warnings(tab) == [] and marked_words(tab) == ["Jan", "Kot", "3 V 1912 r."]
}
