import uuid
import ./terms { CutRates }

fn hour(count: Int) -> Moment { Moment.epoch() + 1h * count }

// Its doors open at 19:00, and the band leaves at 23:00.
fn stop(day: u8, transit_days: Days, accepts_parcels: Bool = true) -> Stop {
  Stop {
    id: uuid.v4([day; 16]),
    details: Details {
      venue: "Hall",
      doors_at: hour(Int(day) * 24 + 19),
      leaves_at: hour(Int(day) * 24 + 23),
      expected_attendance: 100,
      cut_percent: CutRates { apparel: 0, music: 0, other: 0 },
      accepts_parcels,
      transit_days,
    },
  }
}

test "a parcel that arrives just as the band leaves is too late" {
  expect refusal(stop(2, 2).details, hour(23) - 1us) is none
  expect refusal(stop(2, 2).details, hour(23)) == :arrives_too_late
  expect refusal(stop(9, 0, accepts_parcels: false).details, hour(0)) == :takes_no_parcels
}

test "goods are on sale from their stop's show, or the next if they miss its doors" {
  expect on_sale_from(stop(5, 2).details, hour(9)) == hour(5 * 24 + 19)
  expect on_sale_from(stop(2, 2).details, hour(20)) == hour(2 * 24 + 20)
}

test "a parcel passes over stops that are too soon, too far or take no parcels" {
  route = [stop(8, 1), stop(1, 2), stop(3, 9), stop(4, 1, accepts_parcels: false), stop(6, 3)]
  expect catch_up(route, hour(9)) == stop(6, 3)
  expect catch_up(route, hour(8 * 24)) is none
  expect catch_up([], hour(0)) is none
}

test "a parcel that comes just at the doors sells that night" {
  ahead: InOrder = [stop(1, 2), stop(2, 2), stop(3, 2)]
  expect shows_before(ahead, ahead[1].details, hour(19)) == 1
  expect shows_before(ahead, ahead[1].details, hour(19) + 1us) == 2
  expect shows_before(ahead, ahead[2].details, hour(24 + 20)) == 3
}

test "a parcel has until the doors, or if it's too late for those, until the band leaves" {
  expect time_to_spare(stop(2, 2).details, hour(9)) == 10h
  expect time_to_spare(stop(2, 2).details, hour(19)) == 0s
  expect time_to_spare(stop(2, 2).details, hour(20)) == 3h
}

test "the last chance is at the stop with the latest deadline, which needn't be the last stop" {
  (doors_at, closed) = (hour(9 * 24 + 19), stop(8, 0, accepts_parcels: false))
  expect last_chance([stop(9, 2), stop(6, 0), closed, stop(10, 0)], doors_at, hour(0)) == stop(9, 2)
  expect last_chance([stop(9, 3), stop(6, 0), closed], doors_at, hour(0)) == stop(6, 0)
  expect last_chance([stop(7, 1), stop(6, 0), stop(8, 2)], doors_at, hour(0)) == stop(6, 0)
  expect last_chance([closed, stop(10, 0)], doors_at, hour(0)) is none
}

test "at the very deadline, a tie isn't won by a stop that the band would just be leaving" {
  (show, deadline) = (stop(3, 2), hour(24 + 19))
  earlier = Stop {
    ..stop(1, 0),
    details: Details { ..stop(1, 0).details, doors_at: hour(24), leaves_at: deadline },
  }

  expect last_chance([earlier, show], show.details.doors_at, deadline - 1us) == earlier
  expect last_chance([earlier, show], show.details.doors_at, deadline) == show
}
