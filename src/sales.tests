const rates = CutRates { apparel: 20, music: 10, other: 0 }

// A line on which nothing has happened.
fn line(kind: Kind, price: Price, count: Units) -> Line {
  Line {
    sku_id: uuid.v4([0; 16]),
    kind,
    price,
    count_in: count,
    added: 0,
    count_out: count,
    given_away: 0,
    damaged: 0,
    discount: 0,
  }
}

test "each kind is cut at its own rate, after discounts" {
  shirts = Line {
    ..line(:apparel, 25, 40),
    added: 10,
    count_out: 27,
    given_away: 2,
    damaged: 1,
    discount: 15,
  }

  records = Line { ..line(:music, 30, 20), count_out: 15 }
  posters = Line { ..line(:other, 10, 5), count_out: 4 }
  statement = settle([shirts, records, posters], rates, 640)
  expect statement.lines.map(sale => sale.sold) == [20, 5, 1]
  expect statement.lines[0].gross == 500 and statement.lines[0].discount == 15
  expect statement.cuts.apparel == Cut { sales: 485, percent: 20, amount: 97 }
  expect statement.cuts.music == Cut { sales: 150, percent: 10, amount: 15 }
  expect statement.cuts.other == Cut { sales: 10, percent: 0, amount: 0 }
  expect statement.sales == 645 and statement.venue_cut == 112
  expect statement.over_or_short == -5 and statement.band_keeps == 528
}

test "a night of giveaways owes the venue nothing" {
  given = Line { ..line(:apparel, 25, 40), count_out: 0, given_away: 40 }
  expect settle([given], rates, 0).venue_cut == 0
  expect settle([], rates, 0).venue_cut == 0
}

test "a cut is rounded down once for each kind, and not for each line" {
  one = Line { ..line(:music, 0.09, 1), count_out: 0 }
  expect settle([one], rates, 0).venue_cut == 0
  expect settle([one, one, one], rates, 0).venue_cut == 0.02
}

test "counts that are missing or impossible are refused" {
  shirts = line(:apparel, 25, 10)
  expect settle([Line { ..shirts, count_out: none }], rates, 0) fails BadLine {
    fault: :not_counted_out,
    ..,
  }

  expect settle([Line { ..shirts, given_away: 1 }], rates, 0) fails BadLine {
    fault: :more_out_than_in,
    ..,
  }

  expect settle([Line { ..shirts, count_out: 9, discount: 25.01 }], rates, 0) fails BadLine {
    fault: :discount_over_sales,
    ..,
  }

  expect settle([Line { ..shirts, count_in: 0, count_out: none }], rates, 0).sales == 0
}

test "a count in may be 0, but it's only left out for a SKU that was never in the venue" {
  fetched = Line { ..line(:apparel, 25, 0), added: 3, count_out: 1 }
  unused = Line { ..line(:music, 30, 0), count_in: none, count_out: none }
  expect settle([fetched, unused], rates, 50).sales == 50
  expect settle([Line { ..fetched, count_in: none }], rates, 50) fails BadLine {
    fault: :not_counted_in,
    ..,
  }

  expect settle([unused], rates, 0).sales == 0
  expect settle([unused], rates, 0.01) fails NothingCountedIn {}
}
