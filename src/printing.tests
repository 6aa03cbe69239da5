fn want(need: Quantity, left: Quantity, sold: Size, attendees: Size = 100) -> Want {
  Want { need, left, rate: Rate { sold, attendees } }
}

test "spare packs go to the size that would run out soonest, and to the first of a tie" {
  expect run([want(1, 0, 1), want(0, 0, 3)], 1, 9) == [3, 6]
  expect run([want(0, 1, 1, 3), want(1, 2, 2, 3)], 1, 2) == [1, 1]
  expect run([want(1, 2, 2, 3), want(0, 1, 1, 3)], 1, 2) == [2, 0]
}

test "a size that doesn't sell gets no spare pack, though it has none left" {
  expect run([want(0, 0, 0), want(1, 500, 1)], 12, 30) == [0, 36]
}

test "a run that meets the minimum once it's in whole packs gets no more" {
  expect run([want(1, 0, 1), want(13, 0, 1), want(0, 0, 9)], 12, 36) == [12, 24, 0]
}

test "covers are told apart at the largest numbers, and a run may be more than an Int holds" {
  (sold, attendees) = (100_000_000_000, 500_000_000)
  close = [want(1, 12_000_000_000, sold - 1, attendees), want(0, 12_000_000_000, sold, attendees)]
  expect run(close, 1, 2) == [1, 1]

  most = 25_000_000_000_000_000
  expect run(List.filled(500, want(most, 0, 1)), 1000, 10_000) == List.filled(500, most)
}
