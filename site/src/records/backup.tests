test "a stone keeps its number unless it's taken, and two that look alike both arrive" {
  here = [Stone { number: 1, inscription: "Jan" }]
  backup = Backup {
    stones: [
      Stone { number: 1, inscription: "N.N." },
      Stone { number: 5, inscription: "Jan" },
      Stone { number: 9, inscription: "N.N." },
    ],
  }

  expect backup.new_stones(here).map(it => "{it.number} {it.inscription}") == ["2 N.N.", "9 N.N."]
}

test "a second grave with the same words arrives, though the first is already here" {
  (first, second) =
    (Stone { number: 1, inscription: "N.N." }, Stone { number: 2, inscription: "N.N." })
  expect Backup { stones: [first, second] }.new_stones([first]) == [second]
}

test "one number that's taken doesn't change all those after it" {
  stones = List.filled_by(3, i => Stone { number: u32(i + 1), inscription: "Grave {i + 1}" })
  expect Backup { stones }.new_stones([Stone { inscription: "Jan" }]).map(it => it.number)
    == [4, 2, 3]
}
