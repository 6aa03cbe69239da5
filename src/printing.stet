// Turns what an item's sizes lack into a run that the printer takes.
import ./demand { Rate }
import ./projection { Count }
import ./terms { Pack }

// One size. It needs this many, and with just those it has `left` after the last show.
pub data Want { need: Count, left: Count, rate: Rate }

// The units to print of each size.
pub fn run(wants: [Want], pack: Pack, min_run: Int) -> List<Int> {
  var units = wants.map(want => want.need.round_up(pack))
  var total = units.sum(each => i128(each))
  while total < min_run {
    at = least_covered(wants, units) else panic("a size that runs short has a rate above 0")
    units[at] += pack
    total += pack
  }

  units
}

// The first of the sizes that sell and have the least cover.
fn least_covered(wants: [Want], units: [Int]) -> Size? {
  var least: Size? = none
  for at, want in wants {
    if want.rate.sold == 0 { continue }
    if least is some(other) and not want.has_less_cover(units[at], wants[other], units[other]) {
      continue
    }

    least = at
  }

  least
}

// Cover is what's left over the rate, which is how many more fans it would serve. The fractions are
// compared exactly, so that a tie is seen as one.
fn Want.has_less_cover(self, units: Int, other: Want, other_units: Int) -> Bool {
  i128(@left + units - @need) * @rate.attendees * other.rate.sold
    < i128(other.left + other_units - other.need) * other.rate.attendees * @rate.sold
}
