import ../records/examples { examples }
import ../records/stone { Stone, marked_stone }

pub fn index_of(stones: [Stone]) -> List<Entry> {
  entries_of(stones.map(stone => Listed { id: "{stone.number}", stone }))
}

test "people are filed by surname and by maiden name, and keep their carved spelling" {
  expect index_of(examples).map(entry => "{entry.filing.family}: {entry.carved_name()}") == [
    "Łęcki / Łęcka: JAN ŁĘCCY",
    "Łęcki / Łęcka: ZOFIA ŁĘCCY z Wróblów",
    "Wróbel: Helenka Wróblówna",
    "Wróbel: Józef Wróbel",
    "Wróbel: ZOFIA ŁĘCCY z Wróblów",
    "(No surname): (No name marked)",
  ]
}

test "families are in the order of the Polish alphabet" {
  stones =
    ["Żak", "Łada", "Mazur", "Zych", "Lis"].map(name => marked_stone(name, [(0, :surname, name)]))
  expect index_of(stones).map(entry => entry.filing.family)
    == ["Lis", "Łada", "Mazur", "Zych", "Żak"]
}

test "a volunteer's reading decides the family, and is noted with every other doubt" {
  var stone = marked_stone("Nowaka ok. 1850 19?2 lat 5", [
    (0, :surname, "Nowaka"), (0, :birth, "ok. 1850"), (0, :death, "19?2"), (0, :age, "lat 5"),
  ])
  stone.interpret(stone.marks[0], "Nowak", false)
  stone.interpret(stone.marks[3], "", true)
  [entry] = index_of([stone]) else panic("there's one person")
  expect entry.filing.family == "Nowak" and entry.carved(:surname) == "Nowaka"
  expect entry.notes() == [
    "Surname “Nowaka” is read as “Nowak”.",
    "Born “ok. 1850” can't be read.",
    "Died “19?2” is worn.",
    "Age “lat 5” is set aside.",
  ]
}

test "a year in a gap between possible deaths doesn't match" {
  entry = index_of([marked_stone("19?2", [(0, :death, "19?2")])])[0]
  expect entry.could_have_died_in(1952) and not entry.could_have_died_in(1953)
}

test "a blank stone has no entry" { expect index_of([Stone {}]).is_empty() }

test "any stone that could be loaded can be indexed" (stone: Stone) {
  expect index_of([stone]).is_empty() == stone.inscription.is_blank()
}
