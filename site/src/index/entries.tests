import random
import ../records/examples { examples }
import ../records/stone { Stone, marked_stone }

pub fn index_of(stones: [Stone]) -> List<Entry> {
  entries_of(stones.map(stone => Listed { id: "{stone.number}", stone }))
}

test "people are filed by surname and by maiden name, and keep their carved spelling" {
  expect index_of(examples).map(entry => "{entry.filing.family}: {entry.carved_name()}") == [
    "Łęcki / Łęcka: JAN ŁĘCCY",
    "Łęcki / Łęcka: ZOFIA ŁĘCCY z Wróblów",
    "Wróbel: Helenka Wróblówna",
    "Wróbel: Józef Wróbel",
    "Wróbel: ZOFIA ŁĘCCY z Wróblów",
    "(No surname): (No name marked)",
  ]
}

test "families are in the order of the Polish alphabet" {
  stones =
    ["Żak", "Łada", "Mazur", "Zych", "Lis"].map(name => marked_stone(name, [(0, :surname, name)]))
  expect index_of(stones).map(entry => entry.filing.family)
    == ["Lis", "Łada", "Mazur", "Zych", "Żak"]
}

test "a volunteer's reading decides the family, and is noted with every other doubt" {
  var stone = marked_stone("Nowaka ok. 1850 19?2 lat 5", [
    (0, :surname, "Nowaka"), (0, :birth, "ok. 1850"), (0, :death, "19?2"), (0, :age, "lat 5"),
  ])
  stone.interpret(stone.marks[0], "Nowak", false)
  stone.interpret(stone.marks[3], "", true)
  [entry] = index_of([stone]) else panic("there's one person")
  expect entry.filing.family == "Nowak" and entry.carved(:surname) == "Nowaka"
  expect entry.notes() == [
    "Surname “Nowaka” is read as “Nowak”.",
    "Born “ok. 1850” can't be read.",
    "Died “19?2” is worn.",
    "Age “lat 5” is set aside.",
  ]
}

test "a year in a gap between possible deaths doesn't match" {
  entry = index_of([marked_stone("19?2", [(0, :death, "19?2")])])[0]
  expect entry.could_have_died_in(1952) and not entry.could_have_died_in(1953)
}

test "a blank stone has no entry" { expect index_of([Stone {}]).is_empty() }

test "any stone that could be loaded can be indexed" (stone: Stone) {
  expect index_of([stone]).is_empty() == stone.inscription.is_blank()
}

fn stones_for(surnames: [Text]) -> List<Stone> {
  surnames.map(name => marked_stone(name, [(0, :surname, name)]))
}

// Each family's heading, and the surnames under it as they're carved.
fn families_on(stones: [Stone]) -> List<Text> {
  var families = Map<Text, List<Text>>()
  for entry in index_of(stones) {
    families.get_or_insert(entry.filing.family, []).push(entry.carved(:surname))
  }

  families.map((heading, names) => "{heading}: {names.sorted().join(", ")}")
}

// The same for a cemetery with one stone for each surname, entered in an order that the seed picks.
fn families_of(surnames: List<Text>, seed: u64) -> List<Text> {
  var stones = stones_for(surnames), shuffler = random.new(seed)
  shuffler.shuffle(edit stones)
  families_on(stones)
}

test "a dedication in -owi is filed with its family" (seed: u64) {
  expect families_of(["Nowak", "Nowakowa", "Nowakowej", "Nowakówna", "Nowakowi"], seed)
    == ["Nowak: Nowak, Nowakowa, Nowakowej, Nowakowi, Nowakówna"]
}

test "a genitive in -a is alone until it's given a reading" (seed: u64) {
  surnames: List<Text> = ["Wróbla", "Wróbel", "Wróblowa", "Wróblówna", "Wróblowi"]
  expect families_of(surnames, seed)
    == ["Wróbel: Wróbel, Wróblowa, Wróblowi, Wróblówna", "Wróbla: Wróbla"]

  var stones = stones_for(surnames)
  stones[0].interpret(stones[0].marks[0], "Wróbel", false)
  expect families_on(stones) == ["Wróbel: Wróbel, Wróbla, Wróblowa, Wróblowi, Wróblówna"]
}

test "a name in -a and its genitive are one family, which keeps its wives" (seed: u64) {
  expect families_of(["Zaręba", "Zarębina", "z Zarębów", "Zaręby"], seed)
    == ["Zaręby / Zaręba: Zaręba, Zarębina, Zaręby, z Zarębów"]
  expect families_of(["Duda", "Dudowa", "Dudy"], seed) == ["Dudy / Duda: Duda, Dudowa, Dudy"]
}

test "an adjective's two forms are one family, and lookalikes stay apart" (seed: u64) {
  expect families_of(["Cichy", "Cicha"], seed) == ["Cichy / Cicha: Cicha, Cichy"]
  expect families_of(["Borowy", "Borowa", "Bor"], seed)
    == ["Bor: Bor", "Borowy / Borowa: Borowa, Borowy"]
  expect families_of(["Wilek", "Wilk", "Wilkowa"], seed) == ["Wilek: Wilek", "Wilk: Wilk, Wilkowa"]
}

test "a reading that can't be read is exported, and the carved words aren't blamed for it" {
  var stone = marked_stone("1850", [(0, :birth, "1850")])
  stone.interpret(stone.marks[0], "1850 lub 1856", false)
  expect index_of([stone])[0].notes()
    == ["Born “1850” is read as “1850 lub 1856”, which can't be read."]
}

test "whatever a volunteer has said of a mark is in its note, beside the carved words" {
  (kind, carved) = (Kind.all[each(0..Kind.all.size)], each("1850", "18?0", "lat 7", "około"))
  (reading, is_set_aside) = (each("", "1856", "lat 8", "nie wiem"), each(false, true))
  var stone = marked_stone(carved, [(0, kind, carved)])
  stone.interpret(stone.marks[0], reading, is_set_aside)
  note = index_of([stone])[0].notes().join(" ")
  expect note.contains("is read as “{reading}”") == not reading.is_empty()
  expect note.contains("is set aside") == is_set_aside
  expect note.is_empty() or note.starts_with("{kind.label} “{carved}”")
}

test "a wife or a daughter is filed with a man in -a, though his last consonant changes" (
  seed: u64,
) {
  surnames: List<Text> = [
    "Duda", "Dudzina", "Dudzianka", "Sikora", "Sikorzyny", "Sikorzanka", "Mucha", "Muszyna",
  ]
  expect families_of(surnames, seed) == [
    "Duda: Duda, Dudzianka, Dudzina",
    "Mucha: Mucha, Muszyna",
    "Sikora: Sikora, Sikorzanka, Sikorzyny",
  ]
}

test "a wife moves to a surname that needs no change" (seed: u64) {
  expect families_of(["Kubała", "Kubalina"], seed) == ["Kubała: Kubalina, Kubała"]
  expect families_of(["Kubała", "Kubalina", "Kubala"], seed)
    == ["Kubala: Kubala, Kubalina", "Kubała: Kubała"]
}

test "a wife in -yna stays with her husband when both their genitives are marked" (seed: u64) {
  expect families_of(["Sroka", "Sroczyna", "Sroczanka"], seed)
    == ["Sroka: Sroczanka, Sroczyna, Sroka"]
  expect families_of(["Sroka", "Sroczyna", "Sroczanka", "Sroki", "Sroczyny"], seed)
    == ["Sroki / Sroka: Sroczanka, Sroczyna, Sroczyny, Sroka, Sroki"]
}
