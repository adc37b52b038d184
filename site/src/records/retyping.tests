import ./stone { marked_stone, marks_of }

const jan = marked_stone("Jan Żak zm. 19?2 żył lat 70", [
  (0, :given_name, "Jan"), (0, :surname, "Żak"), (0, :death, "19?2"), (0, :age, "żył lat 70"),
])

test "marks stay on their words when others are typed around them" {
  expect marks_of(retyped(jan, "Ś.P.\nJan Żak\nzm. 19?2 r.\nżył lat 70\nPokój")) == marks_of(jan)
}

test "a mark follows a correction of its own words" {
  expect marks_of(retyped(jan, "Józef Żuk zm. 1912 żył lat około 71"))
    == ["0 given_name Józef", "0 surname Żuk", "0 death 1912", "0 age żył lat około 71"]
}

test "a mark goes when its words do" {
  expect marks_of(retyped(jan, "Anna zm. 19?2")) == ["0 death 19?2"]
  expect retyped(jan, "").marks.is_empty()
}

test "a volunteer's reading lasts only as long as the words that it's about" {
  var stone = copy jan
  stone.interpret(stone.marks[2], "1902", true)
  expect retyped(stone, "† " + stone.inscription).marks[2].read_as == "1902"
  expect retyped(stone, stone.inscription.replace("?", "1")).marks[2] == jan.marks[2]
}

// Words that aren't on Jan's stone.
type Addition = nothing | word | line | cross

table text_of(addition: Addition) -> Str {
  :nothing => " "
  :word    => " śp "
  :line    => "\nŁucja ur 1850\n"
  :cross   => "†"
}

test "marks stay on their words whatever is typed between them, or taken out again" (
  additions: [Addition; 5],
) {
  [a, b, c, d, e] = additions.map(text_of) else panic("there are five")
  longer = retyped(jan, "{a}Jan{b}Żak{c}zm. 19?2{d}żył lat 70{e}")
  expect marks_of(longer) == marks_of(jan)
  expect retyped(longer, jan.inscription) == jan
}

test "a mark doesn't take in a line that's typed above it and begins alike" {
  stone =
    marked_stone("Anna\nz Żaków\n3.V.1912", [(0, :maiden_name, "z Żaków"), (0, :death, "3.V.1912")])
  expect marks_of(retyped(stone, "Anna\nz Nowaków\nz Żaków\n3.V.1912")) == marks_of(stone)
  expect marks_of(retyped(stone, "Anna\nz Żaków\n3.I.1850\n3.V.1912")) == marks_of(stone)
}

test "deleting one person's date doesn't unmark the next person's" {
  stone = marked_stone("3 V 1850\n3 V 1912", [(0, :death, "3 V 1850"), (1, :death, "3 V 1912")])
  expect marks_of(retyped(stone, "3 V 1912")) == ["1 death 3 V 1912"]
}
