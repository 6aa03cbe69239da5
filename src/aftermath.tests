import ./terms { CutRates, Units }

const stop = uuid.v4([9; 16])

fn line(sku: u8, count_in: Units, count_out: Units, given_away: Units = 0) -> Line {
  Line {
    sku_id: uuid.v4([sku; 16]),
    kind: :apparel,
    price: 25,
    count_in,
    added: 0,
    count_out,
    given_away,
    damaged: 0,
    discount: 0,
  }
}

test "what's gone leaves the van, and only what was on sale is learned from" {
  lines = [
    Line { ..line(1, 40, 27, given_away: 2), added: 10, damaged: 1 },
    line(2, 5, 5),                 // Nobody wanted one.
    line(3, 4, 0),                 // It sold out.
    line(4, 1, 0, given_away: 1),  // Nobody could have bought one.
    line(5, 0, 0),
  ]

  sold = sales.settle(lines, CutRates { apparel: 0, music: 0, other: 0 }, 0).lines
  expect gone(stop, lines).map(change => change.units) == [-23, -4, -1]
  expect lessons(stop, lines, sold, 200).map(lesson => lesson.showing) == [
    Showing { sold: 20, attendance: 200, sold_out: false },
    Showing { sold: 0, attendance: 200, sold_out: false },
    Showing { sold: 4, attendance: 200, sold_out: true },
  ]
}
