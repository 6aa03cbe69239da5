// Turns what an item's sizes lack into a run that the printer takes.
import ./demand { Rate }
import ./projection { Quantity }
import ./terms { Pack }

// One size. It needs this many, and with just those it has `left` after the last show.
pub data Want { need: Quantity, left: Quantity, rate: Rate }

// ## The rules

// It's in whole packs, covers each need and meets the minimum, and wouldn't with one pack fewer.
pub spec fn is_least_run(units: [Int], wants: [Want], pack: Pack, min_run: Int) -> Bool {
  units.size == wants.size and units.sum() >= min_run and every at, want in wants {
    units[at] % pack == 0
      and units[at] >= want.need
      and (units[at] - pack < want.need or units.sum() - pack < min_run)
  }
}

// How the first size's cover compares with the second's: below 0 if it's less, and 0 for a tie.
spec fn cover_over(want: Want, units: Int, other: Want, other_units: Int) -> Int {
  (want.left + units - want.need) * want.rate.attendees * other.rate.sold
    - (other.left + other_units - other.need) * other.rate.attendees * want.rate.sold
}

// With so many units, this size sells and has the least cover, and is the first of any that tie.
spec fn is_next_in_line(at: Int, own_units: Int, units: [Int], wants: [Want]) -> Bool {
  0 <= at < wants.size == units.size and wants[at].rate.sold > 0 and every rival, other in wants {
    if rival != at and other.rate.sold > 0 {
      cover_over(wants[at], own_units, other, units[rival]) < if rival < at { 0 } else { 1 }
    }
  }
}

// A size that has a spare pack would be next in line without it.
pub spec fn has_fair_spares(units: [Int], wants: [Want], pack: Pack) -> Bool {
  units.size == wants.size and every at, want in wants {
    if units[at] - pack >= want.need { is_next_in_line(at, units[at] - pack, units, wants) }
  }
}

// ## Working it out

// The units to print of each size.
pub fn run(wants: [Want], pack: Pack, min_run: Int) -> List<Int> {
  proved require any want in wants { want.rate.sold > 0 }
  claim is_least_run(result, wants, pack, min_run) and has_fair_spares(result, wants, pack)

  var units = wants.map(want => want.need.round_up(pack))
  var total = units.sum(each => i128(each))
  while total < min_run {
    invariant units.size == wants.size and total == units.sum()

    // A pack is only added while the total is short, so none of them can be spared.
    invariant every at, want in wants {
      units[at] % pack == 0
        and units[at] >= want.need
        and (units[at] - pack < want.need or total - pack < min_run)
    }

    invariant has_fair_spares(units, wants, pack)

    at = least_covered(wants, units) else never
    units[at] += pack
    total += pack
  }

  units
}

// The first of the sizes that sell and have the least cover.
fn least_covered(wants: [Want], units: [Int]) -> Size? {
  require units.size == wants.size
  claim (result is none) == every want in wants { want.rate.sold == 0 }
  claim if result is some(at) {
    at < units.size and is_next_in_line(at, units[at], units, wants)
  }

  var least: Size? = none
  for at, want in wants {
    invariant (least is none) == every done in wants[..at] { done.rate.sold == 0 }
    invariant if least is some(best) {
      best < at and is_next_in_line(best, units[best], units[..at], wants[..at])
    }

    if want.rate.sold == 0 { continue }
    if least is some(other) and not want.has_less_cover(units[at], wants[other], units[other]) {
      continue
    }

    spec best = least else 0
    prove every rival in 0..at {
      if wants[rival].rate.sold > 0 { cover_over(want, units[at], wants[rival], units[rival]) < 0 }
    } by {
      covers_are_ordered(want, units[at], wants[best], units[best], wants[rival], units[rival])
    }

    least = at
  }

  least
}

// Cover is what's left over the rate, which is how many more fans it would serve. The fractions are
// compared exactly, so that a tie is seen as one.
fn Want.has_less_cover(self, units: Int, other: Want, other_units: Int) -> Bool {
  claim result == (cover_over(self, units, other, other_units) < 0)

  i128(@left + units - @need) * @rate.attendees * other.rate.sold
    < i128(other.left + other_units - other.need) * other.rate.attendees * @rate.sold
}

proof fn covers_are_ordered(a: Want, a_units: Int, b: Want, b_units: Int, c: Want, c_units: Int) {
  spec is_between =
    cover_over(a, a_units, b, b_units) < 0 and cover_over(b, b_units, c, c_units) <= 0
  claim if is_between and b.rate.sold > 0 and c.rate.sold > 0 {
    cover_over(a, a_units, c, c_units) < 0
  }

  prove cover_over(a, a_units, c, c_units) * b.rate.sold
    == cover_over(a, a_units, b, b_units) * c.rate.sold
      + cover_over(b, b_units, c, c_units) * a.rate.sold
}
