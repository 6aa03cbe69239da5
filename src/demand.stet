// Learns how many of one SKU sell for each attendee, and from that, how many each show will want.
import sql { Row }
import ./terms { Attendance }

// A settled night on which the SKU was on sale.
pub data Showing is Row { sold: Size, attendance: Attendance, sold_out: Bool }

// An exact fraction, which also shows how much it rests on.
pub data Rate { sold: Size, attendees: Size } where attendees > 0

spec fn is_full_measure(night: Showing) -> Bool { night.attendance > 0 and not night.sold_out }

spec fn sold_in_full(nights: [Showing]) -> Int {
  nights.sum(night => if is_full_measure(night) { night.sold } else { 0 })
}

spec fn attended_in_full(nights: [Showing]) -> Int {
  nights.sum(night => if is_full_measure(night) { night.attendance } else { 0 })
}

// The rate is all the units over all the attendees. But a night that sold out only shows the least
// that people wanted, so it counts only if it raises the rate. Otherwise the sizes that most need a
// reprint would look the slowest. Returns none if no night had anyone there.
pub fn learn(nights: [Showing]) -> Rate? {
  claim (result is none) == every night in nights { night.attendance == 0 }
  claim if result is some(rate) and every night in nights { not night.sold_out } {
    rate.sold == sold_in_full(nights) and rate.attendees == attended_in_full(nights)
  }

  // Selling out never makes a size look less popular.
  claim if result is some(rate) {
    rate.sold * attended_in_full(nights) >= sold_in_full(nights) * rate.attendees
  }

  var sold = 0, attendees = 0, sellouts = List<Showing>()
  for at, night in nights {
    invariant sold == sold_in_full(nights[..at]) and attendees == attended_in_full(nights[..at])
    invariant if every done in nights[..at] { not done.sold_out } { sellouts.is_empty() }
    invariant attendees >= 0 and every sellout in sellouts { sellout.attendance > 0 }
    invariant (attendees == 0 and sellouts.is_empty())
      == every done in nights[..at] { done.attendance == 0 }

    if night.attendance == 0 { continue }
    if night.sold_out {
      sellouts.push(night)
    } else {
      sold += night.sold
      attendees += night.attendance
    }
  }

  // The best go first, so that one which is below the final rate never gets in.
  sellouts.sort_with((a, b) => a.sold * b.attendance > b.sold * a.attendance)
  spec full_sold = sold
  spec full_attendees = attendees
  for at, night in sellouts {
    invariant attendees >= 0 and (attendees > 0) == (full_attendees > 0 or at > 0)
    invariant sold >= 0 and sold * full_attendees >= full_sold * attendees

    if attendees == 0 or night.sold * attendees > sold * night.attendance {
      sold += night.sold
      attendees += night.attendance
    }
  }

  if attendees == 0 { none } else { Rate { sold, attendees } }
}

// The units wanted at each show. It rounds up the running total, and not each night, so a size that
// sells once a week isn't expected to sell every night.
pub fn Rate.demand(self, crowds: [Attendance]) -> List<Int> {
  claim result.size == crowds.size
  claim every units in result { units >= 0 }
  claim result.sum() == (@sold * crowds.sum()).ceil_div(@attendees)

  var nightly = List<Int>(), people = 0, wanted = 0
  for at, crowd in crowds {
    invariant people == crowds[..at].sum() and people >= 0
    invariant wanted == (@sold * people).ceil_div(@attendees) and nightly.sum() == wanted
    invariant every units in nightly { units >= 0 }

    people += crowd
    by_now = people.mul_div(@sold, @attendees, :up) else panic("a tour's demand fits in an Int")
    nightly.push(by_now - wanted)
    wanted = by_now
  }

  nightly
}
