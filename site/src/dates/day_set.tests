fn days(ends: [(Day, Day)]) -> DaySet {
  DaySet.of(ends.map(((first, last)) => Span { first, last }))
}

test "spans that touch or overlap are joined, and empty ones are dropped" {
  expect days([(8, 9), (1, 3), (4, 5), (2, 2), (7, 6)]).spans
    == [Span { first: 1, last: 5 }, Span { first: 8, last: 9 }]
}

test "an intersection keeps the gaps of both sets" {
  expect days([(1, 5), (8, 12)]).intersection(days([(5, 9), (11, 20)]))
    == days([(5, 5), (8, 9), (11, 12)])
  expect days([(1, 5)]).intersection(days([(6, 9)])).range() is none
}
