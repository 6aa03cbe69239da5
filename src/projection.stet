// Walks one SKU's stock along the remaining shows. A fan who finds it sold out doesn't buy later.

pub type Count = Int where it >= 0

// `delivered` is what reprints bring in time for this show.
pub data Night { delivered: Count, demand: Count }
pub data Outcome { missed: Count, left: Count }

spec fn left_after(stock: Int, nights: [Night]) -> Int {
  claim if stock >= 0 { result >= 0 }

  last = nights.last() else return stock
  max(left_after(stock, nights[..nights.size - 1]) + last.delivered - last.demand, 0)
}

// The sales that are lost over all of these nights.
spec fn missed_over(stock: Int, nights: [Night]) -> Int {
  claim result >= 0

  last = nights.last() else return 0
  earlier = nights[..nights.size - 1]
  missed_over(stock, earlier) + max(last.demand - last.delivered - left_after(stock, earlier), 0)
}

pub fn project(stock: Count, nights: [Night]) -> List<Outcome> {
  claim result.size == nights.size
  claim every at, outcome in result { outcome.left == left_after(stock, nights[..at + 1]) }
  claim result.sum(outcome => outcome.missed) == missed_over(stock, nights)

  var outcomes = List<Outcome>(), left = stock
  for at, night in nights {
    invariant outcomes.size == at and left == left_after(stock, nights[..at])
    invariant every done, outcome in outcomes {
      outcome.left == left_after(stock, nights[..done + 1])
    }

    invariant outcomes.sum(outcome => outcome.missed) == missed_over(stock, nights[..at])

    available = left + night.delivered
    sold = min(available, night.demand)
    left = available - sold
    outcomes.push(Outcome { missed: night.demand - sold, left })
  }

  outcomes
}
