pub fn marks_of(stone: Stone) -> List<Text> {
  all_words = words.words_of(stone.inscription)
  stone.marks.map(
    mark => "{mark.person} {mark.kind.name} {carved(stone.inscription, all_words, mark.passage)}"
  )
}

test "a wider mark replaces a narrower one, but other people and kinds share words" {
  stone = marked_stone("1912 w 70 roku", [
    (0, :age, "70"), (1, :age, "70"), (0, :age, "w 70 roku"), (0, :birth, "1912"),
    (0, :death, "1912"),
  ])
  expect marks_of(stone) == ["1 age 70", "0 age w 70 roku", "0 birth 1912", "0 death 1912"]
}

test "Everyone is those who are on the stone at the time" {
  var stone = Stone { inscription: "Jan ŻAK", person_count: 2 }
  stone.mark_for(:everyone, :surname, Passage { start: 4, end: 8 })
  stone.add_person()
  stone.mark_for(:person(2), :given_name, Passage { start: 0, end: 3 })
  expect marks_of(stone) == ["0 surname ŻAK", "1 surname ŻAK", "2 given_name Jan"]
}

test "marking the same words again keeps how they're read" {
  var stone = marked_stone("Jana", [(0, :given_name, "Jana")])
  stone.interpret(stone.marks[0], "Jan", false)
  stone.add_mark(0, :given_name, Passage { start: 0, end: 4 })
  expect stone.marks.map(mark => mark.read_as) == ["Jan"]
}

test "a passage can't cut a worn digit off its number" {
  expect marks_of(marked_stone("lat 7?", [(0, :age, "lat 7")])) == ["0 age lat 7?"]
}

test "removing a person takes only their marks" {
  var stone = marked_stone("Jan Anna Józef", [
    (0, :given_name, "Jan"), (1, :given_name, "Anna"), (2, :given_name, "Józef"),
  ])
  stone.remove_person(1)
  expect marks_of(stone) == ["0 given_name Jan", "1 given_name Józef"]
  stone.remove_person(0)
  stone.remove_person(0)
  expect stone.person_count == 1 and stone.marks.is_empty()
}
