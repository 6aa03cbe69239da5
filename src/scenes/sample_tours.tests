// Two tours that are under way, for scenes to start from.
import json { Json }
import time
import server/scenarios { day, move_clock }
import ./helpers { Band, Shirt, TestStop, day_at, new_band }

// ## A tour with last night still open

// The van has 100 shirts, and one fan in ten buys one. Last night expected 100 people and has no
// sheet yet. The next show is in ten days, and it and the one after each expect 300.
pub data MidTour { band: Band, shirt: Shirt, last_night: TestStop, next: TestStop }

pub fn mid_tour() -> MidTour {
  band = new_band()
  (shirt, first) = (band.add_shirt(loaded: 110), band.add_stop(0, attendance: 100))
  (last_night, next) = (band.add_stop(2, attendance: 100), band.add_stop(13, attendance: 300))
  _ = band.add_stop(14, attendance: 300)
  move_clock(day * 3)
  band.play(first, shirt.medium, on_table: 50, crowd: 100)
  expect band.settle(first).status() == 201
  MidTour { band, shirt, last_night, next }
}

// The van is down to 5, and the plan's 55 are ordered. Returns that reprint's id.
pub fn MidTour.sell_and_reorder(self) -> Text {
  @band.count(@last_night, @shirt.medium, went_in: 100, came_out: 5)
  _ = @band.set_takings(@last_night, 950, 2375)
  _ = @band.settle(@last_night)
  @band.follow_plan().text_at("id")
}

// ## A tour that will run short

// At A, three days ago, 1,000 people bought 10 S, 40 M and 30 L, and the van now has 30, 50 and 53.
// The others are on days 6, 10, 14 and 18. So M misses 10 at D and 20 at E, and L misses 7 at E.
pub data ShortTour {
  band: Band,
  shirt: Text,
  sizes: List<Text>,
  a: TestStop,
  b: TestStop,
  c: TestStop,
  d: TestStop,
  e: TestStop,
}

pub fn short_tour() -> ShortTour {
  band = new_band()
  shirt = band.manager.post(
    "{band.path}/items",
    `
      {"name":"Shirt","kind":"apparel","print_days":3,
       "skus":[{"size":"S","price":20},{"size":"M","price":25},{"size":"L","price":25}]}
      `,
  )

  sizes = List.filled_by(3, at => shirt.text_at("skus.{at}.id"))
  a = band.add_morning_stop("A", -3)
  _ = band.load([(sizes[0], 40), (sizes[1], 90), (sizes[2], 83)])
  _ = band.count_in(a, [(sizes[0], 20), (sizes[1], 50), (sizes[2], 40)])
  _ = band.count_out(a, sizes.map(size => (size, 10)))
  _ = band.set_takings(a, 1000, 1950)
  expect band.settle(a).status() == 201
  ShortTour {
    band,
    shirt: shirt.text_at("id"),
    sizes,
    a,
    b: band.add_morning_stop("B", 6),
    c: band.add_morning_stop("C", 10),
    d: band.add_morning_stop("D", 14),
    e: band.add_morning_stop("E", 18),
  }
}

pub fn ShortTour.s_m_l(self) -> (Text, Text, Text) { (@sizes[0], @sizes[1], @sizes[2]) }

pub fn ShortTour.change_shirt(self, fields: Str) {
  expect @band.manager.patch("{@band.path}/items/{@shirt}", fields).status() == 200
}

// The sum of each size's changes.
pub fn ShortTour.added_up(self) -> List<Int> {
  changes = @band.changes()
  @sizes.map(size => changes.sum(change => if change.sku_id == size { change.units } else { 0 }))
}

// A field of the shirt's plan, as JSON.
pub fn ShortTour.planned(self, field: Str) -> Text { @band.plan().json_at("items.0.{field}") }

pub fn ShortTour.verdict(self) -> Text { @band.plan().text_at("items.0.verdict") }

data SkuUnits is Json { sku_id: Text, units: Int }

// The plan's stop, and its units of S, M and L.
pub fn ShortTour.order(self) -> (Text, List<Int>) {
  lines = json.decode<List<SkuUnits>>(@planned("order.lines"))
  expect lines.all(line => line.units > 0)
  units = @sizes.map(size => lines.sum(line => if line.sku_id == size { line.units } else { 0 }))
  (@band.plan().text_at("items.0.order.stop_id"), units)
}

// The boxes would come on day 5, so the order has until day 1 to make B's doors.
pub fn ShortTour.ships_to_b(self) -> Bool {
  plan = @band.plan()
  plan.text_at("items.0.ship_to.stop_id") == @b.id
    and plan.text_at("items.0.ship_to.arrives_at").starts_with("2027-03-06T09:00")
    and time.parse(plan.text_at("items.0.ship_to.order_before")) == day_at(1)
}

// The stop that it's needed at, the stop that it's for, and its deadline.
pub fn ShortTour.last_call(self) -> (Text, Text, Moment?) {
  plan = @band.plan()
  (
    plan.text_at("items.0.last_call.needed_at"),
    plan.text_at("items.0.last_call.stop_id"),
    time.parse(plan.text_at("items.0.last_call.order_before")),
  )
}
