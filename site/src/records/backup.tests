test "a stone keeps its number unless it's taken, and two that look alike both arrive" {
  here = [Stone { number: 1, inscription: "Jan" }]
  backup = Backup {
    stones: [
      Stone { number: 1, inscription: "N.N." },
      Stone { number: 5, inscription: "Jan" },
      Stone { number: 9, inscription: "N.N." },
    ],
  }

  expect backup.new_stones(here).map(it => "{it.number} {it.inscription}") == ["2 N.N.", "9 N.N."]
}
