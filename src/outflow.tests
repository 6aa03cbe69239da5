fn line(count_in: Units?, count_out: Units?, added: Total = 0, given_away: Total = 0) -> Line {
  Line {
    sku_id: uuid.v4([1; 16]),
    kind: :apparel,
    price: 25,
    count_in,
    added,
    count_out,
    given_away,
    damaged: 0,
    discount: 0,
  }
}

// `checked` is none here where it fails.
data Readings { so_far: Int, once_counted: Int?, checked: Int? }

fn readings(line: Line, has_begun: Bool = true) -> Readings {
  flow = Flow.of(line)
  Readings {
    so_far: flow.so_far(),
    once_counted: flow.once_counted(),
    checked: some(checked(line, has_begun)) catch _ { none },
  }
}

test "the readings agree on a finished sheet, and differ on others as the module's table says" {
  expect readings(line(40, 27, added: 10)) == Readings { so_far: 23, once_counted: 23, checked: 23 }
  expect readings(line(40, none), has_begun: false)
    == Readings { so_far: 40, once_counted: none, checked: 40 }
  expect readings(line(40, none)) == Readings { so_far: 40, once_counted: none, checked: none }
  expect readings(line(none, 5, added: 10))
    == Readings { so_far: 5, once_counted: none, checked: none }
  expect readings(line(40, 41)) == Readings { so_far: 0, once_counted: none, checked: none }
  expect readings(line(40, 38, given_away: 3))
    == Readings { so_far: 2, once_counted: 2, checked: none }
}
