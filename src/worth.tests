import ./terms { Money }

test "a worth is written as money is, and reads back" (cents: Size) {
  written = json.encode(Worth { cents })
  expect written == json.encode(Money.units(cents))
  expect json.decode<Worth>(written) == Worth { cents }
}

test "a cost is exact, though it's far too large for Money" {
  expect json.encode(cost(List.filled(500, 25_000_000_000_000_001), 999_999.99))
    == "12499999875000000499999995.00"
}
