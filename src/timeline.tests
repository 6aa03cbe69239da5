fn hour(count: Int) -> Moment { Moment.epoch() + 1h * count }

test "a show can't sell what came after it, nor what a later night sold" {
  // The van had 30. A night sold 10, then 100 came, and then a night sold 50.
  moves: List<LikelyMove> =
    [(3, -50), (2, 100), (1, -10)].map(((at, units)) => LikelyMove { at: hour(at), units })
  expect [0, 1, 2, 3].map(at => on_hand(70, moves, hour(at))) == [20, 20, 70, 70]
  expect on_hand(70, [], hour(0)) == 70
}

test "boxes that were short leave an earlier show with nothing, and not less" {
  expect on_hand(95, [LikelyMove { at: hour(1), units: 100 }], hour(0)) == 0
}

test "what came after the band left is held back from a show, until the van is counted after it" {
  // 55 were ordered, and then 5 were lost.
  moves: List<FullestMove> =
    [(4, -5), (2, 55)].map(((at, units)) => FullestMove { at: hour(at), units })
  uncounted = FullestDating { moves, van_counted_at: none }
  expect [1, 2, 4].map(at => uncounted.held_back_from(hour(at))) == [50, 0, 0]

  counted = FullestDating { moves, van_counted_at: hour(1) }
  expect [0, 1].map(at => counted.held_back_from(hour(at))) == [0, 50]
}
