test "a stone keeps its number unless it's taken, and two that look alike both arrive" {
  here = [Stone { number: 1, inscription: "Jan" }]
  backup = Backup {
    stones: [
      Stone { number: 1, inscription: "N.N." },
      Stone { number: 5, inscription: "Jan" },
      Stone { number: 9, inscription: "N.N." },
    ],
  }

  expect backup.new_stones(here).map(it => "{it.number} {it.inscription}") == ["2 N.N.", "9 N.N."]
}

test "a second grave with the same words arrives, though the first is already here" {
  (first, second) =
    (Stone { number: 1, inscription: "N.N." }, Stone { number: 2, inscription: "N.N." })
  expect Backup { stones: [first, second] }.new_stones([first]) == [second]
}

test "one number that's taken doesn't change all those after it" {
  stones = List.filled_by(3, i => Stone { number: u32(i + 1), inscription: "Grave {i + 1}" })
  expect Backup { stones }.new_stones([Stone { inscription: "Jan" }]).map(it => it.number)
    == [4, 2, 3]
}

type Few = u32 where it <= 7

fn graves(numbers: [Few], prefix: Str) -> List<Stone> {
  Set.of(numbers).keys().map(number => Stone { number, inscription: "{prefix} {number}" })
}

test "a number changes only if it's taken here, and no two stones end up with the same" (
  ours: List<Few>,
  theirs: List<Few>,
) {
  (here, stones) = (graves(ours, "Ours"), graves(theirs, "Theirs"))
  added = Backup { stones }.new_stones(here)
  expect added.map(it => it.inscription) == stones.map(it => it.inscription)
  expect stones.filter(it => not ours.has(it.number) and not added.has(it)) == []
  expect Set.of((here + added).map(it => it.number)).size == here.size + added.size
}
