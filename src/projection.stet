// Walks one SKU's stock along the remaining shows. A fan who finds it sold out doesn't buy later.

// Units in stock, wanted or missed. A forecast has no upper limit.
pub type Quantity = Int where it >= 0

// `delivered` is what reprints bring in time for this show.
pub data Night { delivered: Quantity, demand: Quantity }
pub data Outcome { missed: Quantity, left: Quantity }

pub spec fn left_after(stock: Int, nights: [Night]) -> Int {
  claim if stock >= 0 { result >= 0 }

  last = nights.last() else return stock
  max(left_after(stock, nights[..nights.size - 1]) + last.delivered - last.demand, 0)
}

// The sales that are lost over all of these nights.
pub spec fn missed_over(stock: Int, nights: [Night]) -> Int {
  claim result >= 0

  last = nights.last() else return 0
  earlier = nights[..nights.size - 1]
  missed_over(stock, earlier) + max(last.demand - last.delivered - left_after(stock, earlier), 0)
}

pub fn project(stock: Quantity, nights: [Night]) -> List<Outcome> {
  claim result.size == nights.size
  claim every at, outcome in result { outcome.left == left_after(stock, nights[..at + 1]) }
  claim result.sum(outcome => outcome.missed) == missed_over(stock, nights)
  claim every shows in 0..=nights.size {
    result[..shows].sum(outcome => outcome.missed) == missed_over(stock, nights[..shows])
  }

  claim every at, outcome in result {
    outcome.missed == missed_over(stock, nights[..at + 1]) - missed_over(stock, nights[..at])
  }

  var outcomes = List<Outcome>(), left = stock
  for at, night in nights {
    invariant outcomes.size == at and left == left_after(stock, nights[..at])

    available = left + night.delivered
    sold = min(available, night.demand)
    left = available - sold
    outcomes.push(Outcome { missed: night.demand - sold, left })
  }

  outcomes
}

pub data Shortfall {
  missed_anyway: Int,
  reprint: Int,
  left: Quantity,         // after the last night, which a reprint of just that many doesn't change
  saved: List<Quantity>,  // the sales that it saves on each night
}

// The units to reprint, if they'll be on sale from `nights[first]` on.
pub fn shortfall(stock: Quantity, nights: [Night], first: Size) -> Shortfall {
  require first <= nights.size
  claim result.missed_anyway == missed_over(stock, nights[..first])
  claim result.reprint >= 0
  claim result.missed_anyway + result.reprint == missed_over(stock, nights)
  claim result.left == left_after(stock, nights) and result.saved.size == nights.size
  claim every at, saved in result.saved {
    saved
      == if at < first {
        0
      } else {
        missed_over(stock, nights[..at + 1]) - missed_over(stock, nights[..at])
      }
  }

  // With that many more, no sale is missed from then on. With any fewer, some are.
  claim every extra: Int {
    if extra >= 0 {
      (missed_over(left_after(stock, nights[..first]) + extra, nights[first..]) == 0)
        == (extra >= result.reprint)
    }
  }

  outcomes = project(stock, nights)
  spec left = left_after(stock, nights[..first])
  proof splits_at(stock, nights, first)
  prove every extra: Int {
    if extra >= 0 {
      missed_over(left + extra, nights[first..])
        == max(missed_over(left, nights[first..]) - extra, 0)
    }
  } by {
    if extra >= 0 { each_unit_saves_a_sale(left, extra, nights[first..]) }
  }

  Shortfall {
    missed_anyway: outcomes[..first].sum(outcome => outcome.missed),
    reprint: outcomes[first..].sum(outcome => outcome.missed),
    left: outcomes.last()?.left else stock,
    saved: List.filled_by(nights.size, at => if at < first { 0 } else { outcomes[at].missed }),
  }
}

// Each extra unit saves one missed sale, until none are missed, and the rest are left over.
proof fn each_unit_saves_a_sale(stock: Int, extra: Int, nights: [Night]) {
  require extra >= 0
  claim missed_over(stock + extra, nights) == max(missed_over(stock, nights) - extra, 0)
  claim left_after(stock + extra, nights)
    == left_after(stock, nights) + max(extra - missed_over(stock, nights), 0)

  if not nights.is_empty() {
    each_unit_saves_a_sale(stock, extra, nights[..nights.size - 1])
  }
}

proof fn splits_at(stock: Int, nights: [Night], first: Int) {
  require 0 <= first <= nights.size

  spec left = left_after(stock, nights[..first])
  claim left_after(stock, nights) == left_after(left, nights[first..])
  claim missed_over(stock, nights)
    == missed_over(stock, nights[..first]) + missed_over(left, nights[first..])

  if first < nights.size { splits_at(stock, nights[..nights.size - 1], first) }
}
