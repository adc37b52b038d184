import ./calendar { day_of }

fn years(count: u16, counting: Counting) -> Age {
  Age.counted(Period {}, count, count, :year, counting)
}

fn on(year: Int, month: Int, day: Int) -> Span {
  Span { first: day_of(year, month, day), last: day_of(year, month, day) }
}

test "lived seventy years is a year older than died in the seventieth year" {
  death = on(1912, 5, 3)
  expect years(70, :completed).births_for(death)
    == Span { first: day_of(1841, 5, 4), last: day_of(1842, 5, 3) }
  expect years(70, :running).births_for(death)
    == Span { first: day_of(1842, 5, 4), last: day_of(1843, 5, 3) }
  expect years(70, :either).births_for(death)
    == Span { first: day_of(1841, 5, 4), last: day_of(1843, 5, 3) }
}

test "a birthday on 29 February may be kept on either side of it" {
  expect years(1, :completed).deaths_for(on(1896, 2, 29))
    == Span { first: day_of(1897, 2, 28), last: day_of(1898, 2, 28) }
}

test "two ages overlap only where both hold" {
  expect years(70, :completed).overlap(years(70, :running)) is none
  expect years(70, :completed).overlap(years(71, :running)) == years(70, :completed)
  expect years(70, :either).overlap(years(71, :either)) == years(70, :completed)
  expect years(1, :completed).overlap(Age.counted(Period {}, 6, 6, :week, :completed)) is none
}
