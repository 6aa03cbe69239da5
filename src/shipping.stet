// Where a parcel may be sent, and where it catches up with the band.
import ./stops { Details, Stop }
import ./terms { Days }

pub type Refusal = takes_no_parcels | arrives_too_late

pub fn days(count: Days) -> Duration {
  claim result.micros() == count * 86_400_000_000

  24h * count
}

pub fn arrival(stop: Details, ships_at: Moment) -> Moment { ships_at + days(stop.transit_days) }

pub spec fn reaches(stop: Details, ships_at: Moment) -> Bool {
  stop.accepts_parcels
    and ships_at.micros() + stop.transit_days * 86_400_000_000 < stop.leaves_at.micros()
}

// Why a parcel that leaves the printer at `ships_at` can't be sent to this stop, if it can't.
pub fn refusal(stop: Details, ships_at: Moment) -> Refusal? {
  claim (result is none) == reaches(stop, ships_at)

  if not stop.accepts_parcels { return :takes_no_parcels }
  if arrival(stop, ships_at) >= stop.leaves_at { return :arrives_too_late }
  none
}

// A parcel's goods are on sale at each show whose doors open at this time or later. One that comes
// early waits for the band, and one that comes after the doors only sells from the next show.
pub fn on_sale_from(stop: Details, ships_at: Moment) -> Moment {
  claim if reaches(stop, ships_at) {
    result.micros()
      == max(stop.doors_at.micros(), ships_at.micros() + stop.transit_days * 86_400_000_000)
  }

  max(stop.doors_at, arrival(stop, ships_at))
}

// How many of these shows, which are in order, open before a parcel's goods are on sale.
pub fn shows_before(ahead: [Stop], stop: Details, ships_at: Moment) -> Size {
  from = on_sale_from(stop, ships_at)
  ahead.partition_point(show => show.details.doors_at < from)
}

// The stop that gets the goods on sale soonest, of those that the parcel may be sent to.
pub fn catch_up(route: [Stop], ships_at: Moment) -> Stop? {
  claim (result is none) == every stop in route { not reaches(stop.details, ships_at) }
  claim if result is some(chosen) { route.has(chosen) and reaches(chosen.details, ships_at) }
  claim if result is some(chosen) {
    every stop in route {
      if reaches(stop.details, ships_at) {
        on_sale_from(chosen.details, ships_at) <= on_sale_from(stop.details, ships_at)
      }
    }
  }

  route
    .filter(stop => refusal(stop.details, ships_at) is none)
    .min_by(stop => on_sale_from(stop.details, ships_at))
}
