// Learns how many of one SKU sell for each attendee, and from that, how many each show will want.
import sql { Row }
import ./terms { Attendance }

part proofs/demand

// A settled night on which the SKU was on sale.
pub data Showing is Row { sold: Size, attendance: Attendance, sold_out: Bool }

// An exact fraction, which also shows how much it rests on.
pub data Rate { sold: Size, attendees: Size } where attendees > 0

spec fn is_full_measure(night: Showing) -> Bool { night.attendance > 0 and not night.sold_out }

spec fn sold_in_full(nights: [Showing]) -> Int {
  nights.sum(night => if is_full_measure(night) { night.sold } else { 0 })
}

spec fn attended_in_full(nights: [Showing]) -> Int {
  nights.sum(night => if is_full_measure(night) { night.attendance } else { 0 })
}

spec fn beats(night: Showing, sold: Int, attendees: Int) -> Bool {
  night.attendance > 0 and night.sold * attendees > sold * night.attendance
}

// The rate rests on every night that didn't sell out, and on just the sell-outs that beat it.
spec fn rests_on(rate: Rate, nights: [Showing]) -> Bool {
  rate.sold == nights.sum(night => if counts_for(rate, night) { night.sold } else { 0 })
    and rate.attendees
      == nights.sum(night => if counts_for(rate, night) { night.attendance } else { 0 })
}

spec fn counts_for(rate: Rate, night: Showing) -> Bool {
  is_full_measure(night) or (night.sold_out and beats(night, rate.sold, rate.attendees))
}

spec fn is_best_night(rate: Rate, nights: [Showing]) -> Bool {
  (any night in nights {
    night.sold == rate.sold and night.attendance == rate.attendees
  }) and every night in nights { not beats(night, rate.sold, rate.attendees) }
}

// The rate is all the units over all the attendees. But a night that sold out only shows the least
// that people wanted, so it counts only if it raises the rate. Otherwise the sizes that most need a
// reprint would look the slowest. Returns none if no night had anyone there.
pub fn learn(nights: [Showing]) -> Rate? {
  claim (result is none) == every night in nights { night.attendance == 0 }
  claim if result is some(rate) and every night in nights { not night.sold_out } {
    rate.sold == sold_in_full(nights) and rate.attendees == attended_in_full(nights)
  }

  claim if result is some(rate) {
    if any night in nights { is_full_measure(night) } {
      rests_on(rate, nights)
    } else {
      is_best_night(rate, nights)
    }
  }

  // The band is never told to print for a better rate than any night has had.
  claim if result is some(rate) {
    any night in nights {
      night.attendance > 0 and night.sold * rate.attendees >= rate.sold * night.attendance
    }
  }

  // Selling out never makes a size look less popular.
  claim if result is some(rate) {
    rate.sold * attended_in_full(nights) >= sold_in_full(nights) * rate.attendees
  }

  var sold = 0, attendees = 0, sellouts = List<Showing>()
  for at, night in nights {
    invariant sold == sold_in_full(nights[..at]) and attendees == attended_in_full(nights[..at])
    invariant sellouts == nights[..at].filter(done => is_sellout(done))
    invariant (attendees > 0) == any done in nights[..at] { is_full_measure(done) }
    invariant if every done in nights[..at] { not done.sold_out } { sellouts.is_empty() }
    invariant attendees >= 0 and every sellout in sellouts { sellout.attendance > 0 }
    invariant (attendees == 0 and sellouts.is_empty())
      == every done in nights[..at] { done.attendance == 0 }

    if night.attendance == 0 { continue }
    if night.sold_out {
      sellouts.push(night)
    } else {
      sold += night.sold
      attendees += night.attendance
    }
  }

  // The best go first, so that one which is below the final rate never gets in.
  spec unsorted = sellouts
  prove every a in sellouts {
    every b in sellouts {
      every c in sellouts {
        if a.sold * c.attendance > c.sold * a.attendance {
          a.sold * b.attendance > b.sold * a.attendance
            or b.sold * c.attendance > c.sold * b.attendance
        }
      }
    }
  }

  sellouts.sort_with((a, b) => i128(a.sold) * b.attendance > i128(b.sold) * a.attendance)
  prove is_best_first(sellouts)
  if attendees == 0 {
    best = try sellouts.first()
    prove every night in unsorted { not beats(night, best.sold, best.attendance) }
    prove unsorted.has(best)
    prove nights.has(best)
    return Rate { sold: best.sold, attendees: best.attendance }
  }

  rate = Rate { sold, attendees }.raised_by(sellouts)
  prove sellouts.sum(night => sold_above(rate, night))
    == unsorted.sum(night => sold_above(rate, night))
  prove sellouts.sum(night => attended_above(rate, night))
    == unsorted.sum(night => attended_above(rate, night))
  proof splits_in_two(rate, nights)
  prove rests_on(rate, nights)
  proof some_night_matches(rate, nights)
  rate
}

// Takes in each sell-out for as long as that raises the rate.
fn Rate.raised_by(self, sellouts: [Showing]) -> Rate {
  proved require is_best_first(sellouts) and every night in sellouts { night.attendance > 0 }
  claim result.sold == @sold + sellouts.sum(night => sold_above(result, night))
  claim result.attendees == @attendees + sellouts.sum(night => attended_above(result, night))
  claim result.sold * @attendees >= @sold * result.attendees

  var rate = self, taken = 0
  while sellouts.get(taken) is some(night)
      and night.sold * rate.attendees > rate.sold * night.attendance {
    invariant 0 <= taken <= sellouts.size
    invariant rate.sold == @sold + sellouts[..taken].sum(each => each.sold)
    invariant rate.attendees == @attendees + sellouts[..taken].sum(each => each.attendance)
    invariant rate.sold * @attendees >= @sold * rate.attendees
    invariant taken == 0 or beats(sellouts[taken - 1], rate.sold, rate.attendees)

    rate = Rate { sold: rate.sold + night.sold, attendees: rate.attendees + night.attendance }
    taken += 1
  }

  prove every at in 0..taken { beats(sellouts[at], rate.sold, rate.attendees) } by {
    in_order(sellouts[at], sellouts[taken - 1], rate)
  }

  prove every at in taken..sellouts.size { not beats(sellouts[at], rate.sold, rate.attendees) } by {
    in_order(sellouts[taken], sellouts[at], rate)
  }

  prove sellouts[..taken].sum(night => sold_above(rate, night))
    == sellouts[..taken].sum(each => each.sold)
  prove sellouts[..taken].sum(night => attended_above(rate, night))
    == sellouts[..taken].sum(each => each.attendance)
  prove sellouts[taken..].sum(night => sold_above(rate, night)) == 0
  prove sellouts[taken..].sum(night => attended_above(rate, night)) == 0
  rate
}

// The units wanted at each show. It rounds up the running total, and not each night, so a size that
// sells once a week isn't expected to sell every night.
pub fn Rate.demand(self, crowds: [Attendance]) -> List<Int> {
  claim result.size == crowds.size
  claim every units in result { units >= 0 }
  claim result.sum() == (@sold * crowds.sum()).ceil_div(@attendees)
  claim every shows in 0..=crowds.size {
    result[..shows].sum() == (@sold * crowds[..shows].sum()).ceil_div(@attendees)
  }

  // No show is given another's demand: each is less than one unit from its own crowd's share.
  claim every at, crowd in crowds {
    (result[at] - 1) * @attendees < @sold * crowd < (result[at] + 1) * @attendees
  }

  var nightly = List<Int>(), people = 0, wanted = 0
  for at, crowd in crowds {
    invariant people == crowds[..at].sum() and people >= 0
    invariant wanted == (@sold * people).ceil_div(@attendees) and nightly.sum() == wanted
    invariant every units in nightly { units >= 0 }

    people += crowd
    by_now = people.mul_div(@sold, @attendees, :up) else panic("a tour's demand fits in an Int")
    nightly.push(by_now - wanted)
    wanted = by_now
  }

  nightly
}
