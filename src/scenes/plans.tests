// What the plan tells a manager to order, where to and by when.
import server/scenarios { day, move_clock }
import ../main { with_server }
import ./helpers { Shirt, along_tour, day_at, new_band }
import ./sample_tours { short_tour }

with main

// ## Where the boxes catch up

test "the plan reprints what the tour lacks from the first stop that the boxes can reach" {
  with_server(() => {
    band = new_band()
    (merch, first) = (band.add_merch(), band.add_stop(0))
    band.play_usual_night(merch, first)
    expect band.plan().text_at("items.0.verdict") == "unknown"
    _ = band.settle(first)
    expect band.plan().text_at("items.1.verdict") == "enough"

    // The van has 77 mediums, and each of these wants 50. The boxes are too late for the first, and
    // the second takes no parcels.
    _ = [band.add_stop(4, true, 500), band.add_stop(5, false, 500)]
    expect band.plan().text_at("items.0.verdict") == "out_of_reach"
    expect band.plan().json_at("items.0.order") == "null"
    (reached, _) = (band.add_stop(6, true, 500), band.add_stop(7, true, 500))

    plan = band.plan()
    expect plan.text_at("items.0.verdict") == "reprint"
    expect plan.json_at("items.0.skus.0.need") == `{"short":123,"reprint":100,"missed_anyway":23}`
    expect plan.json_at("items.0.skus.1.need") == "null"
    expect plan.text_at("items.0.ship_to.stop_id") == reached.id
    expect plan.text_at("items.0.ship_to.arrives_at").starts_with("2027-03-06T09")
    expect plan.text_at("items.0.ship_to.order_before") == "2027-03-02T19:00:00.000Z"
    expect plan.text_at("items.1.verdict") == "not_reprintable"
    expect plan.json_at("items.1.skus.0.need") == `{"short":25,"reprint":0,"missed_anyway":25}`

    // Following it leaves nothing more to order.
    expect band.follow_plan().status() == 201
    expect along_tour(band.forecast(merch.shirt), 0, "missed") == [0, 23, 0, 0]
    expect band.plan().json_at("items.0.skus.0.need")
      == `{"short":23,"reprint":0,"missed_anyway":23}`
  })
}

test "boxes can catch up where the band stays on after a show that's been settled" {
  with_server(() => {
    band = new_band()
    (merch, first) = (band.add_merch(), band.add_stop(0))
    band.play_usual_night(merch, first)
    _ = band.settle(first)
    band.move(first, leaves_at: day_at(5, hours: 3))
    _ = band.add_stop(6, false, 1000)

    plan = band.plan()
    expect plan.text_at("items.0.order.stop_id") == first.id
    expect plan.int_at("items.0.order.lines.0.units") == 23
    expect plan.text_at("items.0.ship_to.order_before") == "2027-03-01T12:00:00.000Z"
    expect plan.text_at("items.0.last_call.stop_id") == first.id
    expect plan.text_at("items.0.last_call.order_before") == "2027-03-01T12:00:00.000Z"
    move_clock(3h)
    expect band.plan().text_at("items.0.verdict") == "out_of_reach"
  })
}

test "the plan passes over a canceled show that can't be deleted, once it's closed to parcels" {
  with_server(() => {
    band = new_band()
    (merch, first) = (band.add_merch(), band.add_stop(0))
    band.play_usual_night(merch, first)
    _ = band.settle(first)
    (canceled, next) = (band.add_stop(6), band.add_stop(7, attendance: 1000))
    band.order_and_receive(merch.shirt, canceled, [(merch.medium, 1)])
    expect band.manager.delete(canceled.path).status() == 409

    // With no crowd, it could still be a day off where the band picks up its mail.
    _ = band.manager.patch(canceled.path, `{"expected_attendance":0}`)
    expect band.plan().text_at("items.0.order.stop_id") == canceled.id
    _ = band.manager.patch(canceled.path, `{"accepts_parcels":false}`)
    expect band.plan().text_at("items.0.order.stop_id") == next.id
  })
}

// ## Packs and minimums

test "the order is in whole packs, and is made up to the minimum with the least covered sizes" {
  with_server(() => {
    tour = short_tour()
    expect tour.verdict() == "reprint" and tour.order() == (tour.b.id, [0, 30, 7])
    expect tour.planned("cost") == "null" and tour.planned("saves") == "740.00"
    (needs, forecast) = (tour.planned("skus"), tour.band.forecast(tour.shirt).body)
    expect [0, 1, 2].map(at => tour.planned("skus.{at}.need.reprint")).join(" ") == "0 30 7"
    for (terms, units) in [
      (`{"pack":12}`, [0, 36, 12]),
      (`{"min_run":72}`, [0, 48, 24]),
      (`{"min_run":130}`, [12, 72, 48]),
    ] {
      tour.change_shirt(terms)
      expect tour.order() == (tour.b.id, copy units[..]) and tour.planned("saves") == "740.00"
      expect tour.planned("skus") == needs and tour.band.forecast(tour.shirt).body == forecast
    }

    tour.change_shirt(`{"unit_cost":5}`)
    expect tour.band.follow_plan().status() == 201 and tour.verdict() == "enough"
    for field in ["order", "cost", "saves", "last_call"] { expect tour.planned(field) == "null" }
  })
}

test "with no pack, the minimum is made up a unit at a time, and the first size wins a tie" {
  with_server(() => {
    tour = short_tour()
    tour.change_shirt(`{"min_run":38}`)
    expect tour.order().1 == [0, 31, 7]
    tour.change_shirt(`{"min_run":39}`)
    expect tour.order().1 == [0, 31, 8]
    tour.change_shirt(`{"min_run":null}`)
    expect tour.order().1 == [0, 30, 7]
  })
}

test "an order that's off the terms is recorded and counted on, and new terms leave it alone" {
  with_server(() => {
    tour = short_tour()
    tour.change_shirt(`{"pack":12,"min_run":72}`)
    expect tour.band.order(tour.shirt, tour.b, [(tour.sizes[1], 5)]).status() == 201
    expect tour.order() == (tour.b.id, [0, 48, 24]) and tour.planned("saves") == "640.00"

    reprints = tour.band.seller.get("{tour.band.path}/reprints").body
    tour.change_shirt(`{"pack":50,"min_run":500,"unit_cost":9,"notice_days":2}`)
    expect tour.band.seller.get("{tour.band.path}/reprints").body == reprints
  })
}

// ## Whether it pays

test "an order isn't worth it once it costs more than it saves, but is still shown" {
  with_server(() => {
    tour = short_tour()
    tour.change_shirt(`{"unit_cost":20}`)
    expect tour.planned("cost") == "740.00" and tour.verdict() == "reprint"
    tour.change_shirt(`{"pack":12,"min_run":72,"unit_cost":10.27}`)
    expect tour.planned("cost") == "739.44" and tour.verdict() == "reprint"
    for terms in [`{"unit_cost":10.28}`, `{"notice_days":8}`] {
      tour.change_shirt(terms)
      expect tour.planned("cost") == "740.16" and tour.verdict() == "not_worth_it"
      expect tour.order() == (tour.b.id, [0, 48, 24]) and tour.ships_to_b()
    }
  })
}

test "each show's saved sales are worth their price less its cut, and those missed anyway nothing" {
  with_server(() => {
    tour = short_tour()
    (manager, medium) = (tour.band.manager, "{tour.band.path}/skus/{tour.sizes[1]}")
    _ = manager.patch(medium, `{"price":19.99}`)
    _ = manager.patch(tour.d.path, `{"cut_percent":{"apparel":12.5}}`)
    expect tour.planned("saves") == "634.76"

    _ = manager.patch(medium, `{"price":25}`)
    _ = manager.patch(tour.d.path, `{"cut_percent":{"apparel":20}}`)
    tour.change_shirt(`{"print_days":13}`)
    expect tour.order() == (tour.e.id, [0, 20, 7]) and tour.planned("saves") == "540.00"
    expect tour.planned("skus.1.need.missed_anyway") == "10"
    expect tour.last_call() == (tour.e.id, tour.e.id, day_at(3))
  })
}

// ## The last call

test "the last call is the latest deadline at any stop that takes parcels, and the earlier of a tie" {
  with_server(() => {
    tour = short_tour()
    expect tour.last_call() == (tour.d.id, tour.d.id, day_at(9))
    _ = tour.band.manager.patch(tour.d.path, `{"accepts_parcels":false}`)
    expect tour.last_call() == (tour.d.id, tour.c.id, day_at(5, hours: 5))
    expect tour.planned("last_call.venue") == `"C"`
    _ = tour.band.manager.patch(tour.c.path, `{"transit_days":6}`)
    expect tour.last_call() == (tour.d.id, tour.b.id, day_at(1, hours: 5))
    expect tour.order() == (tour.b.id, [0, 30, 7])
  })
}

test "the plan says to wait until the last call is within the item's notice" {
  with_server(() => {
    tour = short_tour()
    tour.change_shirt(`{"notice_days":9}`)
    expect tour.verdict() == "reprint"
    tour.change_shirt(`{"notice_days":8}`)
    expect tour.verdict() == "wait"
      and tour.order() == (tour.b.id, [0, 30, 7])
      and tour.ships_to_b()

    _ = tour.band.load([(tour.sizes[1], -11)])
    expect tour.verdict() == "reprint" and tour.order() == (tour.b.id, [0, 41, 7])
    expect tour.planned("saves") == "960.00"
    expect tour.last_call() == (tour.c.id, tour.c.id, day_at(5))
  })
}

// Once D's last call has passed, the plan gives up on its sales and goes by E's.
test "an order just before the last call saves every sale, and one just after it doesn't" {
  (delay, verdict, next_call, missed) =
    each((-1m, "reprint", day_at(9), [0, 0, 0, 0]), (1m, "wait", day_at(13), [0, 0, 10, 0]))
  with_server(() => {
    tour = short_tour()
    tour.change_shirt(`{"notice_days":1}`)
    expect tour.verdict() == "wait"
    move_clock(day * 9 + delay)
    expect tour.verdict() == verdict and tour.last_call().2 == next_call
    expect tour.band.order(tour.shirt, tour.d, [(tour.sizes[1], 30)]).status() == 201
    expect along_tour(tour.band.forecast(tour.shirt), 1, "missed") == missed
  })
}

// ## Large orders

test "a stadium tour's order is accepted, as is any up to 10,000,000 of a size" {
  with_server(() => {
    band = new_band()
    (Shirt { item, medium }, first) = (band.add_shirt(loaded: 5000), band.add_stop(0))
    move_clock(day)
    band.count(first, medium, went_in: 5000, came_out: 1000)
    _ = [band.set_takings(first, 60_000, 100_000), band.settle(first)]
    shows = List.filled_by(30, at => band.add_stop(11 + at, attendance: 60_000))
    expect band.planned_order() == (shows[0].id, 119_000)

    ordered = band.follow_plan()
    expect ordered.status() == 201 and band.plan().text_at("items.0.verdict") == "enough"
    expect band.receive(ordered.text_at("id")).status() == 204 and band.van() == [120_000]
    expect band.order(item, shows[0], [(medium, 10_000_000)]).status() == 201
    expect band.order(item, shows[0], [(medium, 10_000_001)]).status() == 400

    for reply in [
      band.count_in(shows[0], [(medium, 100_001)]),
      band.count_out(shows[0], [(medium, 100_001)]),
      band.enter(shows[0], "addition", medium, 100_001),
      band.load([(medium, 100_001)]),
    ] {
      expect reply.status() == 400
    }
  })
}

type Crowd = Int where 1 <= it <= 1_000_000

// Each fan wants ten shirts and the van is empty, so the plan orders up to 10,000,000.
test "the plan's order can be placed, received and undone, whatever the crowd" (crowd: Crowd) {
  set_time_limit(5m)
  with_server(() => {
    band = new_band()
    (Shirt { item, medium }, first) = (band.add_shirt(loaded: 10), band.add_stop(0))
    band.count(first, medium, went_in: 10, came_out: 0)
    _ = [band.set_takings(first, 1, 250), band.settle(first)]
    _ = band.add_stop(11, attendance: crowd)

    ordered = band.follow_plan()
    expect ordered.status() == 201
    id = ordered.text_at("id")
    expect band.receive(id).status() == 204 and band.van() == [crowd * 10]
    expect band.plan().text_at("items.0.verdict") == "enough"
    expect band.undo_receipt(id).status() == 204 and band.van() == [0]
    expect along_tour(band.forecast(item), 0, "delivered") == [crowd * 10]
    expect band.seller.get("{band.path}/reprints").int_at("items.0.lines.0.units") == crowd * 10
  })
}
