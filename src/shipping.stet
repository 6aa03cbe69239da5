// Where a parcel may be sent, and where it catches up with the band.
import ./stops { Details, InOrder, Stop }
import ./terms { Days }

pub type Refusal = takes_no_parcels | arrives_too_late

pub fn days(count: Days) -> Duration {
  claim result.micros() == count * 86_400_000_000

  24h * count
}

pub fn arrival(stop: Details, ships_at: Moment) -> Moment { ships_at + days(stop.transit_days) }

pub spec fn reaches(stop: Details, ships_at: Moment) -> Bool {
  stop.accepts_parcels
    and ships_at.micros() + stop.transit_days * 86_400_000_000 < stop.leaves_at.micros()
}

// Why a parcel that leaves the printer at `ships_at` can't be sent to this stop, if it can't.
pub fn refusal(stop: Details, ships_at: Moment) -> Refusal? {
  claim (result is none) == reaches(stop, ships_at)

  if not stop.accepts_parcels { return :takes_no_parcels }
  if arrival(stop, ships_at) >= stop.leaves_at { return :arrives_too_late }
  none
}

// A parcel's goods are on sale at each show whose doors open at this time or later. One that comes
// early waits for the band, and one that comes after the doors only sells from the next show.
pub fn on_sale_from(stop: Details, ships_at: Moment) -> Moment {
  claim if reaches(stop, ships_at) {
    result.micros()
      == max(stop.doors_at.micros(), ships_at.micros() + stop.transit_days * 86_400_000_000)
  }

  max(stop.doors_at, arrival(stop, ships_at))
}

// By the time that these doors open, both the band and the parcel have come to its stop.
pub spec fn can_sell(doors_at: Moment, stop: Details, ships_at: Moment) -> Bool {
  doors_at >= stop.doors_at and doors_at >= ships_at + 24h * stop.transit_days
}

// The position of the first of these shows that can sell a parcel, or their number if none can.
pub spec fn first_to_sell(ahead: [Stop], stop: Details, ships_at: Moment) -> Int {
  claim 0 <= result <= ahead.size

  ahead.count(show => not can_sell(show.details.doors_at, stop, ships_at))
}

pub proof fn sells_after_shipping(ahead: InOrder, stop: Details, ships_at: Moment, at: Int) {
  claim if ahead.get(at) is some(show) and show.details.doors_at < ships_at {
    at < first_to_sell(ahead, stop, ships_at)
  }
}

pub proof fn sells_from_first(ahead: InOrder, stop: Details, ships_at: Moment, at: Int) {
  claim if ahead.get(at) is some(show) {
    (at >= first_to_sell(ahead, stop, ships_at)) == can_sell(show.details.doors_at, stop, ships_at)
  }
}

pub proof fn later_never_sells_sooner(ahead: [Stop], stop: Details, sooner: Moment, later: Moment) {
  require sooner <= later
  claim first_to_sell(ahead, stop, sooner) <= first_to_sell(ahead, stop, later)
}

// How many of these shows open before a parcel's goods are on sale.
pub fn shows_before(ahead: InOrder, stop: Details, ships_at: Moment) -> Size {
  claim result == first_to_sell(ahead, stop, ships_at)
  claim every at, show in ahead {
    (at >= result) == can_sell(show.details.doors_at, stop, ships_at)
  }

  from = on_sale_from(stop, ships_at)
  ahead.partition_point(show => show.details.doors_at < from)
}

// With any shorter delay, a parcel still reaches the stop, and the same shows can sell it. (No
// other show opens while the band is at this one.) With any longer delay, it misses the band, or a
// show that it would have made.
pub spec fn is_time_to_spare(spare: Duration, stop: Details, ships_at: Moment) -> Bool {
  opaque
  spare >= 0s and every later: Moment {
    if later - ships_at > spare {
      not reaches(stop, later)
        or (can_sell(stop.doors_at, stop, ships_at) and not can_sell(stop.doors_at, stop, later))
    } else if stop.doors_at < stop.leaves_at and ships_at <= later and later - ships_at < spare {
      reaches(stop, later) and every doors_at: Moment {
        if doors_at <= stop.doors_at or doors_at >= stop.leaves_at {
          can_sell(doors_at, stop, later) == can_sell(doors_at, stop, ships_at)
        }
      }
    } else {
      true
    }
  }
}

// How much later a parcel could ship, and still come before the doors open, or if it's already too
// late for those, before the band leaves.
pub fn time_to_spare(stop: Details, ships_at: Moment) -> Duration {
  proved require reaches(stop, ships_at)
  claim is_time_to_spare(result, stop, ships_at)

  arrives_at = arrival(stop, ships_at)
  deadline = if arrives_at <= stop.doors_at { stop.doors_at } else { stop.leaves_at }
  deadline - arrives_at
}

// The stop that gets the goods on sale soonest, of those that the parcel may be sent to.
pub fn catch_up(route: [Stop], ships_at: Moment) -> Stop? {
  claim (result is none) == every stop in route { not reaches(stop.details, ships_at) }
  claim if result is some(chosen) { route.has(chosen) and reaches(chosen.details, ships_at) }
  claim if result is some(chosen) {
    every stop in route {
      if reaches(stop.details, ships_at) {
        on_sale_from(chosen.details, ships_at) <= on_sale_from(stop.details, ships_at)
      }
    }
  }

  route
    .filter(stop => refusal(stop.details, ships_at) is none)
    .min_by(stop => on_sale_from(stop.details, ships_at))
}

// A parcel that's sent to this stop is on sale when those doors open.
pub spec fn is_in_time(doors_at: Moment, stop: Details, ships_at: Moment) -> Bool {
  reaches(stop, ships_at) and can_sell(doors_at, stop, ships_at)
}

// A parcel that ships any sooner than the deadline is in time, and one that ships any later isn't.
pub spec fn is_deadline(deadline: Moment, doors_at: Moment, stop: Details) -> Bool {
  every ships_at: Moment {
    (if ships_at < deadline { is_in_time(doors_at, stop, ships_at) })
      and if ships_at > deadline { not is_in_time(doors_at, stop, ships_at) }
  }
}

// The deadline for a parcel to leave the printer for this stop, and be on sale when those doors
// open. At that show's own stop it must come by the doors, and at an earlier one before the band
// leaves.
pub fn ship_by(stop: Details, doors_at: Moment) -> Moment {
  claim if stop.accepts_parcels and stop.doors_at <= doors_at {
    is_deadline(result, doors_at, stop)
  }

  min(doors_at, stop.leaves_at) - days(stop.transit_days)
}

pub spec fn is_last_chance(
  chosen: Stop,
  route: [Stop],
  doors_at: Moment,
  ships_at: Moment,
) -> Bool {
  deadline = ship_by(chosen.details, doors_at)
  route.has(chosen) and is_in_time(doors_at, chosen.details, ships_at) and every stop in route {
    if is_in_time(doors_at, stop.details, ships_at) {
      ship_by(stop.details, doors_at) < deadline
        or (ship_by(stop.details, doors_at) == deadline
          and chosen.details.doors_at <= stop.details.doors_at)
    }
  }
}

// Of the stops that would have a parcel on sale when those doors open, the one with the latest
// deadline. The earlier stop wins a tie.
pub fn last_chance(route: [Stop], doors_at: Moment, ships_at: Moment) -> Stop? {
  claim (result is none) == every stop in route { not is_in_time(doors_at, stop.details, ships_at) }
  claim if result is some(chosen) { is_last_chance(chosen, route, doors_at, ships_at) }

  route
    .filter(stop => refusal(stop.details, ships_at) is none)
    .filter(stop => on_sale_from(stop.details, ships_at) <= doors_at)
    .min_by(stop => (doors_at - ship_by(stop.details, doors_at), stop.details.doors_at))
}
