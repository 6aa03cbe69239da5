import server/row_ids { Id }
import ./access { Items, Skus }
import ./demand { Rate }
import ./stops { Details, InOrder }
import ./terms { CutRates, Days }

fn hour(count: Int) -> Moment { Moment.epoch() + 1h * count }

const medium = uuid.v4([255; 16])

type Few = Int where 0 <= it <= 3
data Show { crowd: Few, transit_days: Few, accepts_parcels: Bool, stays_on: Bool }
type Shows = List<Show> where it.size <= 8

// A show each day at 19:00. The band leaves at 23:00, or stays on until the next doors open.
fn route_of(shows: Shows) -> InOrder {
  List.filled_by(shows.size, day => Stop {
    id: uuid.v4([u8(day); 16]),
    details: Details {
      venue: "Hall",
      doors_at: hour(day * 24 + 19),
      leaves_at: hour(day * 24 + if shows[day].stays_on { 43 } else { 23 }),
      expected_attendance: shows[day].crowd * 10,
      cut_percent: CutRates { apparel: 0, music: 0, other: 0 },
      accepts_parcels: shows[day].accepts_parcels,
      transit_days: shows[day].transit_days,
    },
  })
}

fn shirt(print_days: Days) -> Item {
  skus: List<Sku> = [Sku { id: Id<Skus>(medium), size: "M", price: 25 }]
  Item {
    id: Id<Items>(uuid.v4([0; 16])),
    name: "Shirt",
    kind: :apparel,
    print_days,
    pack: none,
    min_run: none,
    unit_cost: none,
    notice_days: none,
    skus,
  }
}

// One fan in ten wants a shirt.
fn outlook_on(route: InOrder, stock: Size, parcels: List<Parcel>, now: Moment) -> Outlook {
  rates = Map.of_pairs([(medium, Rate { sold: 1, attendees: 10 })])
  Outlook(route, Map.of_pairs([(medium, stock)]), Map(), Map(), rates, parcels, now)
}

// Plays the tour an hour at a time, and counts the fans who are turned away. The band picks a
// parcel up if they're both at its stop.
fn turned_away(route: [Stop], stock: Int, parcels: [Parcel]) -> Int {
  var in_van = stock, missed = 0, picked_up = Set<Int>()
  for now in List.filled_by(10 * 24, at => hour(at)) {
    here =
      route.first_where(stop => stop.details.doors_at <= now < stop.details.leaves_at) else continue
    for at, parcel in parcels {
      has_come = parcel.to == here and parcel.ships_at + 24h * here.details.transit_days <= now
      if has_come and here.details.accepts_parcels and not picked_up.has(at) {
        picked_up.add(at)
        in_van += parcel.lines[0].units
      }
    }

    if now != here.details.doors_at { continue }
    for _ in 0..here.details.expected_attendance / 10 {
      if in_van > 0 { in_van -= 1 } else { missed += 1 }
    }
  }

  missed
}

fn parcel_to(to: Stop, ships_at: Moment, units: Int) -> Parcel {
  Parcel { reprint_id: to.id, to, ships_at, lines: [reprints.OrderLine { sku_id: medium, units }] }
}

// The hours are those around the doors and the departure, where the ties are.
test "the plan turns away as few fans as any reprint could, and with one unit fewer it wouldn't" (
  shows: Shows,
  stock: Few,
  print_days: Few,
  coming: Few,
) {
  (route, now) = (route_of(shows), hour(each(18, 19, 20, 23)))
  parcels = route.last_items(1)
    .filter(stop => coming > 0 and shipping.refusal(stop.details, now) is none)
    .map(stop => parcel_to(stop, now, coming))
  plan = plan_item(shirt(print_days), outlook_on(route, stock, parcels, now), route)
  need = plan.skus[0].need else panic("it has a rate")
  expect turned_away(route, stock, parcels) == need.short

  ships_at = now + 24h * print_days
  for stop in route {
    plenty = parcel_to(stop, ships_at, 100)
    expect turned_away(route, stock, parcels + [plenty]) >= need.missed_anyway
  }

  order = plan.order else return
  to = route.first_where(stop => stop.id == order.stop_id) else panic("it's on the route")
  units = order.lines[0].units
  followed = parcels + [parcel_to(to, ships_at, units)]
  expect turned_away(route, stock, followed) == need.missed_anyway
  expect plan_item(shirt(print_days), outlook_on(route, stock, followed, now), route).order is none
  if units > 1 {
    skimped = parcels + [parcel_to(to, ships_at, units - 1)]
    expect turned_away(route, stock, skimped) == need.missed_anyway + 1
  }
}
