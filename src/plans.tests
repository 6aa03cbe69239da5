// Plays small tours an hour at a time, and compares what happens with the plan.
import server/row_ids { Id }
import ./access { Items, Skus }
import ./demand { Rate }
import ./items { ItemDetails }
import ./sales
import ./stops { Details, InOrder }
import ./terms { CutRates, Days, Money, Pack, Price, Units }

// ## A small tour

fn hour(count: Int) -> Moment { Moment.epoch() + 1h * count }

type Few = Int where 0 <= it <= 3
data Show { crowd: Few, transit_days: Few, accepts_parcels: Bool, stays_on: Bool, cuts: CutRates }
type Shows = List<Show> where it.size <= 8

// A show each day at 19:00. The band leaves at 23:00, or stays on until the next doors open.
fn route_of(shows: Shows) -> InOrder {
  List.filled_by(shows.size, day => Stop {
    id: uuid.v4([u8(day); 16]),
    details: Details {
      venue: "Hall",
      doors_at: hour(day * 24 + 19),
      leaves_at: hour(day * 24 + if shows[day].stays_on { 43 } else { 23 }),
      expected_attendance: shows[day].crowd * 10,
      cut_percent: shows[day].cuts,
      accepts_parcels: shows[day].accepts_parcels,
      transit_days: shows[day].transit_days,
    },
  })
}

// So many fans in ten want it, if it has a rate. `coming` is on its way to the last stop.
data Stocked { in_ten: Few?, stock: Few, coming: Few, price: Price }

fn size_id(at: Int) -> Uuid { uuid.v4([u8(100 + at); 16]) }

fn parcel_of(to: Stop, ships_at: Moment, units: [Int]) -> Parcel {
  var lines = List<reprints.OrderLine>()
  for at, count in units {
    if count > 0 {
      lines.push(reprints.OrderLine { sku_id: size_id(at), units: count })
    }
  }

  Parcel { reprint_id: to.id, to, ships_at, lines }
}

data Tour { item: Item, sizes: List<Stocked>, route: InOrder, parcels: List<Parcel>, now: Moment }

// Its item has no terms. The hours are those around the doors and the departure, where the ties
// are.
fn Tour.new(shows: Shows, sizes: [Stocked], print_days: Days) -> Tour {
  (route, now) = (route_of(shows), hour(each(18, 19, 20, 23)))
  item = Item {
    id: Id<Items>(uuid.v4([0; 16])),
    details: ItemDetails {
      name: "Shirt",
      kind: :apparel,
      print_days,
      pack: none,
      min_run: none,
      unit_cost: none,
      notice_days: none,
    },
    skus: List.filled_by(sizes.size, at => Sku {
      id: Id<Skus>(size_id(at)),
      size: "{at}",
      price: sizes[at].price,
    }),
  }

  coming = sizes.map(size => Int(size.coming))
  parcels = route.last_items(1)
    .filter(stop => coming.sum() > 0 and shipping.refusal(stop.details, now) is none)
    .map(stop => parcel_of(stop, now, coming))
  Tour { item, sizes: copy sizes, route, parcels, now }
}

fn Tour.plan(self) -> ItemPlan {
  var stock = Map<Uuid, Size>(), rates = Map<Uuid, Rate>()
  for at, size in @sizes {
    stock[size_id(at)] = size.stock
    if size.in_ten is some(sold) { rates[size_id(at)] = Rate { sold, attendees: 10 } }
  }

  plan_item(@item, Outlook(@route, stock, Map(), Map(), rates, @parcels, @now), @route)
}

fn Tour.stop(self, id: Uuid) -> Stop {
  @route.first_where(stop => stop.id == id) else panic("it's on the route")
}

// The tour once these units of each size have been ordered at that time.
fn Tour.with_order(self, to: Stop, ordered_at: Moment, units: [Int]) -> Tour {
  ships_at = ordered_at + 24h * (@item.details.print_days else 0)
  Tour { ..self, parcels: @parcels + [parcel_of(to, ships_at, units)] }
}

fn Tour.units_of(self, order: Order) -> List<Int> {
  @item.skus.map(sku => order.lines.first_where(line => line.sku_id == sku.id.value)?.units else 0)
}

// ## Playing it

// The fans who were turned away at each show, and the stock at the end.
data Played { missed: List<Int>, left: Int }

// Plays the tour an hour at a time, for a size that so many fans in ten want. The band picks a
// parcel up if they're both at its stop.
fn play(route: [Stop], sku_id: Uuid, in_ten: Int, stock: Int, parcels: [Parcel]) -> Played {
  var in_van = stock, missed = List.filled(route.size, 0), picked_up = Set<Int>(), left = stock
  for now in List.filled_by(10 * 24, at => hour(at)) {
    show =
      route.find_where(stop => stop.details.doors_at <= now < stop.details.leaves_at) else continue
    here = route[show]
    for at, parcel in parcels {
      has_come = parcel.to == here and parcel.ships_at + 24h * here.details.transit_days <= now
      if has_come and here.details.accepts_parcels and not picked_up.has(at) {
        picked_up.add(at)
        in_van += parcel.lines.first_where(line => line.sku_id == sku_id)?.units else 0
      }
    }

    if now != here.details.doors_at { continue }
    for _ in 0..here.details.expected_attendance / 10 * in_ten {
      if in_van > 0 { in_van -= 1 } else { missed[show] += 1 }
    }

    left = in_van
  }

  Played { missed, left }
}

// How each size fares.
fn Tour.played(self) -> List<Played> {
  List.filled_by(@sizes.size, at => {
    play(@route, size_id(at), @sizes[at].in_ten else 0, @sizes[at].stock, @parcels)
  })
}

fn Tour.turned_away(self) -> Int { @played().sum(size => size.missed.sum()) }

// What the band keeps, if each show is settled for so many sales of each size.
fn Tour.settle(self, sold: fn(Int, Int) -> Int) -> Money {
  var kept: Money = 0
  for show, stop in @route {
    lines = List.filled_by(@sizes.size, at => sales.Line {
      sku_id: size_id(at),
      kind: @item.details.kind,
      price: @sizes[at].price,
      count_in: Units.of(sold(at, show)),
      added: 0,
      count_out: 0,
      given_away: 0,
      damaged: 0,
      discount: 0,
    })

    statement = sales.settle(lines, stop.details.cut_percent, 0)
    kept += statement.sales - statement.venue_cut
  }

  kept
}

// ## One size, with no terms

test "the plan turns away as few fans as any reprint could, and with one unit fewer it wouldn't" (
  shows: Shows,
  stock: Few,
  print_days: Few,
  coming: Few,
) {
  tour = Tour(shows, [Stocked { in_ten: 1, stock, coming, price: 25 }], print_days)
  plan = tour.plan()
  need = plan.skus[0].need else panic("it has a rate")
  expect tour.turned_away() == need.short
  for stop in tour.route {
    expect tour.with_order(stop, tour.now, [100]).turned_away() >= need.missed_anyway
  }

  order = plan.order else return
  (to, units) = (tour.stop(order.stop_id), order.lines[0].units)
  followed = tour.with_order(to, tour.now, [units])
  expect followed.turned_away() == need.missed_anyway
  expect followed.plan().order is none
  if units > 1 {
    expect tour.with_order(to, tour.now, [units - 1]).turned_away() == need.missed_anyway + 1
  }
}

// ## Several sizes, on a printer's terms

type Dozens = Int where 1 <= it <= 48

data Drawn {
  shows: [Show; 6],
  sizes: [Stocked; 3],
  print_days: Few,
  pack: Few,  // 0 for none
  min_run: Dozens?,
  unit_cost: Price?,
  kind: Kind,
}

fn Drawn.tour(self) -> Tour {
  var tour = Tour(copy @shows[..], @sizes, @print_days)
  tour.item.details.kind = @kind
  tour.item.details.pack = Pack.of(@pack * 2)
  tour.item.details.min_run = @min_run
  tour.item.details.unit_cost = @unit_cost
  tour
}

test "the order is one that the printer takes, and does all that any could, with no pack to spare" (
  drawn: Drawn,
) {
  tour = drawn.tour()
  order = tour.plan().order else return
  (to, units, pack) =
    (tour.stop(order.stop_id), tour.units_of(order), tour.item.details.pack else 1)
  fewest_missed = tour.with_order(to, tour.now, [100, 100, 100]).turned_away()
  expect units.all(count => count % pack == 0) and units.sum() >= (tour.item.details.min_run else 0)
  expect tour.with_order(to, tour.now, units).turned_away() == fewest_missed
  for at in 0..3 {
    if units[at] == 0 { continue }
    var fewer = copy units
    fewer[at] -= pack
    expect fewer.sum() < (tour.item.details.min_run else 0)
      or tour.with_order(to, tour.now, fewer).turned_away() > fewest_missed
  }
}

test "the order is what comes of adding one pack at a time, and playing the tour after each" (
  drawn: Drawn,
) {
  tour = drawn.tour()
  plan = tour.plan()
  order = plan.order else return
  pack = tour.item.details.pack else 1
  var units: List<Int> = [0, 0, 0]
  for at, sku in plan.skus {
    while units[at] < (sku.need?.reprint else 0) { units[at] += pack }
  }

  // Each rate above 0 divides 6, so the covers are whole numbers.
  selling = [0, 1, 2].filter(at => (tour.sizes[at].in_ten else 0) > 0)
  while units.sum() < (tour.item.details.min_run else 0) {
    played = tour.with_order(tour.stop(order.stop_id), tour.now, units).played()
    by_cover = selling.sorted_by(at => played[at].left * 6 / (tour.sizes[at].in_ten else 0))
    units[by_cover[0]] += pack
  }

  expect tour.units_of(order) == units
}

test "an order saves what settling its sales would leave, and isn't worth it if it costs more" (
  drawn: Drawn,
) {
  tour = drawn.tour()
  plan = tour.plan()
  order = plan.order else {
    expect plan.cost is none and plan.saves is none
    return
  }

  (to, units) = (tour.stop(order.stop_id), tour.units_of(order))
  without = tour.played()
  followed = tour.with_order(to, tour.now, units).played()
  saves = tour.settle((at, show) => without[at].missed[show] - followed[at].missed[show])
  cost = drawn.unit_cost.map(price => Money(price) * units.sum())
  expect json.encode(plan.saves) == json.encode(saves)
  expect json.encode(plan.cost) == json.encode(cost)
  expect (plan.verdict is :not_worth_it) == ((cost else 0) > saves)
}

test "an order saves as much up to the last call, and after it saves less wherever it's sent" (
  drawn: Drawn,
) {
  tour = drawn.tour()
  plan = tour.plan()
  expect (plan.last_call is none) == (plan.order is none)
  (order, call) = (plan.order else return, plan.last_call else return)
  units = tour.units_of(order)
  followed = tour.with_order(tour.stop(order.stop_id), tour.now, units)
  (ordered_now, without) = (followed.played(), tour.played())
  first_saved = List.filled_by(6, show => show).first_where(show => {
    [0, 1, 2].any(at => ordered_now[at].missed[show] < without[at].missed[show])
  })

  expect first_saved.map(show => tour.route[show].id) == call.needed_at

  // Tours are played by the hour, so these are the closest times.
  (before, after) = (max(call.order_before - 1h, tour.now), call.order_before + 1h)
  expect call.order_before >= tour.now
  for ordered_at in [tour.now, before] {
    expect tour.with_order(tour.stop(call.stop_id), ordered_at, units).turned_away()
      == followed.turned_away()
  }

  for stop in tour.route {
    expect tour.with_order(stop, after, [100, 100, 100]).turned_away() > followed.turned_away()
  }
}

test "a last call that's exactly the notice away isn't waited for" {
  saves = Worth { cents: 0 }
  expect verdict_with_order(none, saves, 2, 48h) == :reprint
    and verdict_with_order(none, saves, 2, 48h + 1us) == :wait
}
