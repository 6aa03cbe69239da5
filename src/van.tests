fn hour(count: Int) -> Moment { Moment.epoch() + 1h * count }

test "a show can't sell what came after it, nor what a later night sold" {
  // The van had 30. A night sold 10, then 100 came, and then a night sold 50.
  moves: List<Move> =
    [(3, -50), (2, 100), (1, -10)].map(((at, units)) => Move { at: hour(at), units })
  expect [0, 1, 2, 3].map(at => on_hand(70, moves, hour(at))) == [20, 20, 70, 70]
  expect on_hand(70, [], hour(0)) == 70
}

test "boxes that were short leave an earlier show with nothing, and not less" {
  expect on_hand(95, [Move { at: hour(1), units: 100 }], hour(0)) == 0
}
