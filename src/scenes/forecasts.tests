// What each size is forecast to sell, and what that leaves in the van.
import server/scenarios { day, move_clock }
import ../main { with_server }
import ../outflow { Flow }
import ./helpers { ByHand, Few, Merch, Shirt, along_tour, day_at, findings, new_band, times }
import ./sample_tours { MidTour, mid_tour }

with main

// ## Sales per attendee

test "each size's sales per attendee are projected over the stops that aren't settled" {
  with_server(() => {
    band = new_band()
    (merch, first) = (band.add_merch(), band.add_stop(0, attendance: 999))
    last = band.add_stop(4, attendance: 400)
    _ = band.add_stop(2, attendance: 500)
    band.play_usual_night(merch, first)
    _ = band.count_in(first, [(merch.large, 0)])
    expect band.forecast(merch.shirt).json_at("skus.0.learned") == "null"

    // The giveaways and the damage have left the van, but they aren't demand.
    _ = band.settle(first)
    forecast = band.forecast(merch.shirt)
    expect forecast.json_at("skus.0.learned") == `{"per_attendee":0.1,"sold":20,"attendees":200}`
    expect along_tour(forecast, 0, "demand") == [50, 40]
    expect along_tour(forecast, 0, "left") == [27, 0]
    expect along_tour(forecast, 0, "missed") == [0, 13]
    expect forecast.text_at("skus.0.runs_out_at") == last.id
    expect forecast.json_at("skus.1.learned") == "null"
    expect along_tour(band.forecast(merch.record), 0, "left") == [12, 2]

    _ = band.reopen(first)
    expect band.forecast(merch.shirt).json_at("skus.0.learned") == "null"
  })
}

test "a size that was only given away isn't taken for one that doesn't sell" {
  with_server(() => {
    band = new_band()
    (merch, stop) = (band.add_merch(), band.add_stop(0))
    band.play_usual_night(merch, stop)
    _ = band.load([(merch.large, 1)])
    _ = band.count_in(stop, [(merch.large, 1)])
    _ = band.enter(stop, "giveaway", merch.large, 1)
    _ = band.count_out(stop, [(merch.large, 0)])
    expect band.settle(stop).status() == 201
    expect band.forecast(merch.shirt).json_at("skus.1.learned") == "null"
  })
}

test "a night that runs out of a size doesn't lower its rate" {
  with_server(() => {
    band = new_band()
    (merch, first, second) = (band.add_merch(), band.add_stop(0), band.add_stop(1))
    band.play_usual_night(merch, first)
    _ = band.count_in(second, [(merch.medium, 2), (merch.lp, 2)])
    _ = band.count_out(second, [(merch.medium, 0), (merch.lp, 1)])
    _ = band.set_takings(second, 300, 80)
    for stop in [first, second] { _ = band.settle(stop) }
    expect band.forecast(merch.shirt).int_at("skus.0.learned.attendees") == 200
    expect band.forecast(merch.record).int_at("skus.0.learned.attendees") == 500
  })
}

// ## Nights that are counted but not settled

test "the plan believes last night's counts, before and after it's settled" {
  with_server(() => {
    MidTour { band, shirt, last_night, next } = mid_tour()
    band.count(last_night, shirt.medium, went_in: 100, came_out: 5)
    forecast = band.forecast(shirt.item)
    expect forecast.int_at("skus.0.in_van") == 100 and band.van() == [100]
    expect along_tour(forecast, 0, "demand") == [95, 30, 30]
    expect along_tour(forecast, 0, "missed") == [0, 25, 30]
    expect along_tour(forecast, 0, "left") == [5, 0, 0]
    expect band.planned_order() == (next.id, 55)

    _ = band.set_takings(last_night, 950, 2375)
    expect band.settle(last_night).status() == 201 and band.van() == [5]
    expect band.planned_order() == (next.id, 55)
  })
}

test "a size is forecast from the crowd until it has two counts that make sense" {
  with_server(() => {
    MidTour { band, shirt, last_night, next } = mid_tour()
    _ = band.count_out(next, [(shirt.medium, 0)])
    _ = band.count_in(last_night, [(shirt.medium, 100)])
    if each(false, true) { _ = band.count_out(last_night, [(shirt.medium, 101)]) }

    forecast = band.forecast(shirt.item)
    expect along_tour(forecast, 0, "demand") == [10, 30, 30]
    expect along_tour(forecast, 0, "left") == [90, 60, 30]
    expect band.plan().text_at("items.0.verdict") == "enough"
  })
}

test "a counted night's demand is all that left the van, with additions, giveaways and damage" {
  with_server(() => {
    MidTour { band, shirt, last_night, next } = mid_tour()
    band.count(last_night, shirt.medium, went_in: 60, came_out: 30)
    for (entry_type, units) in [("addition", 20), ("giveaway", 4), ("damage", 1)] {
      _ = band.enter(last_night, entry_type, shirt.medium, units)
    }

    forecast = band.forecast(shirt.item)
    expect along_tour(forecast, 0, "demand") == [50, 30, 30]
    expect along_tour(forecast, 0, "missed") == [0, 0, 10]
    expect along_tour(forecast, 0, "left") == [50, 20, 0]
    expect band.planned_order() == (next.id, 10)

    // All that went in may come out again.
    _ = band.count_out(last_night, [(shirt.medium, 80)])
    expect along_tour(band.forecast(shirt.item), 0, "demand") == [0, 30, 30]
  })
}

// With no count to go by, last night's crowd would want 10.
test "the forecast's query takes a night to be counted just when `Flow.once_counted` does" {
  with_server(() => {
    MidTour { band, shirt, last_night, .. } = mid_tour()
    flow = Flow { count_in: each(none, 0, 4), added: each(0, 2), count_out: each(none, 0, 4, 5, 7) }
    if flow.count_in is some(units) { _ = band.count_in(last_night, [(shirt.medium, units)]) }
    if flow.added > 0 {
      _ = band.enter(last_night, "addition", shirt.medium, flow.added)
    }

    if flow.count_out is some(units) { _ = band.count_out(last_night, [(shirt.medium, units)]) }
    _ = band.enter(last_night, "giveaway", shirt.medium, 1)
    expect along_tour(band.forecast(shirt.item), 0, "demand")[0] == (flow.once_counted() else 10)
  })
}

test "a counted night misses nothing, even if more left than the van is known to have had" {
  with_server(() => {
    MidTour { band, shirt, last_night, next } = mid_tour()
    band.count(last_night, shirt.medium, went_in: 130, came_out: 10)
    forecast = band.forecast(shirt.item)
    expect along_tour(forecast, 0, "demand") == [120, 30, 30]
    expect along_tour(forecast, 0, "missed") == [0, 30, 30]
    expect along_tour(forecast, 0, "left") == [0, 0, 0]
    expect forecast.text_at("skus.0.runs_out_at") == next.id
    expect band.plan().json_at("items.0.skus.0.need")
      == `{"short":60,"reprint":60,"missed_anyway":0}`
  })
}

test "the plan's order is enough, even if a show that's still to come has counts that are too high" {
  with_server(() => {
    MidTour { band, shirt, next, .. } = mid_tour()
    band.count(next, shirt.medium, went_in: 130, came_out: 10)
    expect band.planned_order() == (next.id, 30) and band.follow_plan().status() == 201
    expect band.plan().text_at("items.0.verdict") == "enough"
  })
}

test "a counted night's crowd doesn't round the demand at other shows, and other sizes keep it" {
  with_server(() => {
    band = new_band()
    (Merch { shirt, medium, large, .. }, first) = (band.add_merch(), band.add_stop(0))
    _ = band.load([(medium, 50), (large, 50)])
    for sku_id in [medium, large] { band.play(first, sku_id, on_table: 50, crowd: 100) }
    _ = band.settle(first)

    counted = band.add_stop(1, attendance: 15)
    _ = band.add_stop(2, attendance: 15)
    band.count(counted, medium, went_in: 10, came_out: 3)
    expect along_tour(band.forecast(shirt), 0, "demand") == [7, 2]
    expect along_tour(band.forecast(shirt), 1, "demand") == [2, 1]
  })
}

// ## When boxes came

test "a forecast counts a reprint from its stop on, until the band has left without it" {
  with_server(() => {
    band = new_band()
    (merch, first) = (band.add_merch(), band.add_stop(0))
    band.play_usual_night(merch, first)
    _ = band.settle(first)
    ahead = [4, 5, 6, 7].map(on_day => band.add_stop(on_day))
    id = band.order(merch.shirt, ahead[2], [(merch.medium, 30)]).text_at("id")
    _ = band.order(merch.shirt, ahead[2], [(merch.medium, 5), (merch.large, 9)])
    expect along_tour(band.forecast(merch.shirt), 0, "delivered") == [0, 0, 35, 0]

    // The boxes now come an hour after the doors open.
    slower = times(doors_at: day_at(6, hours: -1)).put("transit_days", 3)
    _ = band.manager.patch(ahead[2].path, slower.finish())
    expect along_tour(band.forecast(merch.shirt), 0, "left") == [57, 37, 17, 32]

    move_clock(day * 7)
    expect band.forecast(merch.shirt).text_at("overdue_reprints.0") == id
    expect along_tour(band.forecast(merch.shirt), 0, "left") == [57, 37, 17, 0]
    _ = band.receive(id)
    expect along_tour(band.forecast(merch.shirt), 0, "left") == [57, 37, 17, 27]
  })
}

test "receiving a reprint doesn't make the plan order more, while an earlier night isn't settled" {
  with_server(() => {
    band = new_band()
    (merch, first) = (band.add_merch(), band.add_stop(0))
    band.play_usual_night(merch, first)
    _ = band.settle(first)

    // The van's 77 mediums run out on day 2. The boxes come an hour after the next doors open.
    _ = band.add_stop(2, attendance: 1000)
    reached = band.add_stop(5, attendance: 100)
    band.move(reached, doors_at: day_at(5, hours: -1))
    _ = band.add_stop(19, attendance: 500)
    id = band.follow_plan().text_at("id")
    move_clock(day * 5 + 1h)
    expect along_tour(band.forecast(merch.shirt), 0, "missed") == [23, 10, 0]

    expect band.receive(id).status() == 204
    expect band.plan().json_at("items.0.order") == "null"
    expect along_tour(band.forecast(merch.shirt), 0, "missed") == [23, 10, 0]
    expect band.forecast(merch.shirt).int_at("skus.0.in_van") == 127
  })
}

test "a counted night can have sold boxes that were waiting there, and aren't yet marked received" {
  with_server(() => {
    MidTour { band, shirt, next, .. } = mid_tour()
    _ = band.order(shirt.item, next, [(shirt.medium, 60)])
    move_clock(day * 10 + 14h)
    band.count(next, shirt.medium, went_in: 150, came_out: 25)
    expect along_tour(band.forecast(shirt.item), 0, "left") == [90, 25, 0]
  })
}

test "boxes that come mid-show and are sold there aren't counted on for the next show" {
  with_server(() => {
    MidTour { band, shirt, last_night, next } = mid_tour()
    band.move(last_night, leaves_at: day_at(3, hours: 3))
    band.order_and_receive(shirt.item, next, [(shirt.medium, 55)])
    _ = band.enter(last_night, "addition", shirt.medium, 55)
    band.count(last_night, shirt.medium, went_in: 100, came_out: 15)

    forecast = band.forecast(shirt.item)
    expect along_tour(forecast, 0, "delivered") == [40, 15, 0]
    expect along_tour(forecast, 0, "missed") == [0, 15, 30]
  })
}

test "boxes that were ordered after a night don't make up for a load that it lacks" {
  with_server(() => {
    MidTour { band, shirt, last_night, .. } = mid_tour()
    band.count(last_night, shirt.medium, went_in: 130, came_out: 10)
    expect band.receive(band.follow_plan().text_at("id")).status() == 204
    expect along_tour(band.forecast(shirt.item), 0, "left") == [0, 30, 0]
    expect band.plan().text_at("items.0.verdict") == "enough"
  })
}

test "boxes that were short leave the next show with less, though a change by hand has no date" {
  with_server(() => {
    MidTour { band, shirt, last_night, next } = mid_tour()
    band.count(last_night, shirt.medium, went_in: 100, came_out: 5)
    expect band.receive(band.follow_plan().text_at("id")).status() == 204
    _ = band.load([(shirt.medium, -10)])
    expect band.planned_order() == (next.id, 10)
  })
}

test "the forecast starts from a count, though an earlier night sold a load that wasn't recorded" {
  with_server(() => {
    MidTour { band, shirt, last_night, .. } = mid_tour()
    band.count(last_night, shirt.medium, went_in: 130, came_out: 10)
    _ = band.receive(band.follow_plan().text_at("id"))
    expect findings(band.count_van([(shirt.medium, 40)])) == [(40, 40, 0)]
    expect along_tour(band.forecast(shirt.item), 0, "left") == [0, 10, 0]
  })
}

// ## Any tour, against a model

// Boxes that come `:early` reach the band before the first of the shows below, and those that are
// `:entered_late` are received after the last.
type Receipt = on_time | early | entered_late

data Boxes { units: Few, receipt: Receipt }

data PlayedNight { wanted: Few, boxes: Boxes, is_counted: Bool, is_settled: Bool }

// One fan in ten wants a shirt, just as the forecast expects.
test "the forecast knows what's left after the nights played, whichever of them are settled" (
  stock: Few,
  nights: [PlayedNight; 3],
) {
  set_time_limit(5m)
  with_server(() => {
    band = new_band()
    (Merch { shirt, medium, .. }, first) = (band.add_merch(), band.add_stop(0))
    _ = band.load([(medium, stock + 1)])
    band.play(first, medium, on_table: stock + 1, crowd: 10)
    _ = band.settle(first)

    played = List.filled_by(3, at => band.add_stop(6 + at, attendance: nights[at].wanted * 10))
    _ = band.add_stop(19, attendance: 0)
    var sent = List<(Int, Text)>()
    for at, night in nights {
      if night.boxes.units == 0 { continue }
      sent.push((at, band.order(shirt, played[at], [(medium, night.boxes.units)]).text_at("id")))
    }

    var in_van = stock
    move_clock(day * 6)
    for at, night in nights {
      for (to, id) in sent {
        Boxes { units, receipt } = nights[to].boxes
        if at != (if receipt is :early { 0 } else { to }) { continue }
        in_van += units
        if receipt is not :entered_late { expect band.receive(id).status() == 204 }
      }

      if night.is_counted or night.is_settled {
        band.play(played[at], medium, on_table: in_van, crowd: night.wanted * 10)
      }

      in_van -= min(in_van, night.wanted)
      move_clock(day)
    }

    for (to, id) in sent {
      if nights[to].boxes.receipt is :entered_late { expect band.receive(id).status() == 204 }
    }

    for at, night in nights {
      if night.is_settled { expect band.settle(played[at]).status() == 201 }
    }

    expect along_tour(band.forecast(shirt), 0, "left").last() == in_van
  })
}

// Boxes that aren't sent `:to_that_stop` are sent to a later one, and the printer finishes early.
type Sent = to_that_stop | ahead_of_time | that_morning

data Delivery { units: Few, sent: Sent, comes_mid_show: Bool, is_entered_late: Bool }

data CountedNight { wanted: Few, gifts: Few, delivery: Delivery, by_hand: ByHand, is_settled: Bool }

test "the next show starts with what's really in the van, whichever counted nights are settled" (
  stock: Few,
  nights: [CountedNight; 3],
) {
  set_time_limit(5m)
  with_server(() => {
    band = new_band()
    (Shirt { item, medium }, first) = (band.add_shirt(loaded: stock + 1), band.add_stop(0))
    band.play(first, medium, on_table: stock + 1, crowd: 10)
    _ = band.settle(first)

    played = List.filled_by(3, at => band.add_stop(6 + at))
    next = band.add_stop(19, attendance: 0)
    var reprints = Map<Int, Text>()
    for at, night in nights {
      Delivery { units, sent, .. } = night.delivery
      if units == 0 or sent is :that_morning { continue }
      to = if sent is :to_that_stop { played[at] } else { next }
      reprints[at] = band.order(item, to, [(medium, units)]).text_at("id")
    }

    var in_van = stock, not_entered = List<Text>()
    move_clock(day * 6)
    for at, night in nights {
      Delivery { units, sent, comes_mid_show, is_entered_late } = night.delivery
      if units > 0 and sent is :that_morning {
        reprints[at] = band.order(item, next, [(medium, units)]).text_at("id")
      }

      if comes_mid_show { move_clock(12h) }
      if reprints.get(at) is some(id) {
        if is_entered_late { not_entered.push(id) } else { expect band.receive(id).status() == 204 }
        if comes_mid_show { _ = band.enter(played[at], "addition", medium, units) }
      }

      went_in = if comes_mid_show { in_van } else { in_van + units }
      gifts = min(in_van + units, night.gifts)
      if gifts > 0 { _ = band.enter(played[at], "giveaway", medium, gifts) }
      in_van = max(in_van + units - gifts - night.wanted, 0)
      band.count(played[at], medium, went_in, came_out: in_van)

      // Units can't be taken off the van's list while it lacks the boxes that they came in.
      move_clock(if comes_mid_show { 12h } else { day })
      by_hand = max(night.by_hand, -min(in_van, band.van()[0]))
      expect band.load([(medium, by_hand)]).status() == 204
      in_van += by_hand
    }

    for id in not_entered { expect band.receive(id).status() == 204 }
    for at, night in nights {
      _ = band.set_takings(played[at], 200, 0)
      if night.is_settled { expect band.settle(played[at]).status() == 201 }
    }

    forecast = band.forecast(item)
    expect along_tour(forecast, 0, "left").last() == in_van
    expect along_tour(forecast, 0, "missed").sum() == 0
  })
}
