test "a sale that's missed isn't made up after a delivery" {
  nights =
    [(0, 6), (0, 6), (0, 6), (20, 6)].map(((delivered, demand)) => Night { delivered, demand })
  outcomes = project(10, nights)
  expect outcomes.map(outcome => outcome.missed) == [0, 2, 6, 0]
  expect outcomes.map(outcome => outcome.left) == [4, 0, 0, 14]
  expect project(10, []).is_empty()
}

test "a reprint leaves out sales that it's too late for, and bridges the wait for another" {
  nights =
    [(0, 6), (0, 6), (0, 6), (50, 6)].map(((delivered, demand)) => Night { delivered, demand })
  expect shortfall(10, nights, 0)
    == Shortfall { missed_anyway: 0, reprint: 8, left: 44, saved: [0, 2, 6, 0] }
  expect shortfall(10, nights, 2)
    == Shortfall { missed_anyway: 2, reprint: 6, left: 44, saved: [0, 0, 6, 0] }
  expect shortfall(10, nights, 4)
    == Shortfall { missed_anyway: 8, reprint: 0, left: 44, saved: [0, 0, 0, 0] }
}
