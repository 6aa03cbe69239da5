test "a sale that's missed isn't made up after a delivery" {
  nights =
    [(0, 6), (0, 6), (0, 6), (20, 6)].map(((delivered, demand)) => Night { delivered, demand })
  outcomes = project(10, nights)
  expect outcomes.map(outcome => outcome.missed) == [0, 2, 6, 0]
  expect outcomes.map(outcome => outcome.left) == [4, 0, 0, 14]
  expect project(10, []).is_empty()
}
