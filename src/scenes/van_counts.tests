// Counting the van: what a count finds, and when it's refused.
import json
import tasks
import server/db
import server/scenarios { day, move_clock }
import server/test_db
import ../main { with_server }
import ./helpers { Band, ByHand, Few, Merch, Shirt, along_tour, findings, line, new_band }
import ./sample_tours { MidTour, mid_tour, short_tour }

with main

// ## What a count does

test "a count corrects each size that differs, and finds nothing when it's sent again" {
  with_server(() => {
    tour = short_tour()
    (band, (small, medium, large)) = (tour.band, tour.s_m_l())
    (before, count) = (band.changes(), [(large, 55), (small, 28), (medium, 50)])
    reply = band.count_van(count, note: "day off")
    expect findings(reply) == [(53, 55, 2), (30, 28, -2), (50, 50, 0)]
    expect List.filled_by(3, at => reply.text_at("lines.{at}.sku_id")) == [large, small, medium]
    expect band.van() == [28, 50, 55]

    after = band.changes()
    added = after.filter(change => not before.has(change)).sorted_by(change => change.units)
    expect added.map(change => (change.sku_id, change.units)) == [(small, -2), (large, 2)]
    for change in added {
      expect change.note == "day off" and change.stop_id is none and change.reprint_id is none
    }

    expect findings(band.count_van(count, note: "day off"))
      == [(55, 55, 0), (28, 28, 0), (50, 50, 0)]
    expect band.changes() == after
  })
}

test "a count changes the plan, but not other sizes, a settlement or what's been learned" {
  with_server(() => {
    tour = short_tour()
    (band, (_, medium, _)) = (tour.band, tour.s_m_l())
    settlement = band.settlement(tour.a).body
    expect tour.order() == (tour.b.id, [0, 30, 7])

    expect findings(band.count_van([(medium, 39)])) == [(50, 39, -11)]
    expect band.van() == [30, 39, 53] and tour.order() == (tour.b.id, [0, 41, 7])
    expect band.settlement(tour.a).body == settlement
    forecast = band.forecast(tour.shirt)
    for at, sold in [10, 40, 30] {
      expect forecast.int_at("skus.{at}.learned.sold") == sold
      expect forecast.int_at("skus.{at}.learned.attendees") == 1000
    }
  })
}

test "a count may find none of a size, or have no lines" {
  with_server(() => {
    tour = short_tour()
    (band, (_, _, large)) = (tour.band, tour.s_m_l())
    expect findings(band.count_van([(large, 0)])) == [(53, 0, -53)]
    expect band.van() == [30, 50, 0] and tour.order() == (tour.b.id, [0, 30, 60])

    before = band.changes()
    expect findings(band.count_van([])).is_empty() and band.changes() == before
  })
}

test "a count that's refused changes nothing, even for its good lines" {
  with_server(() => {
    (tour, rival) = (short_tour(), new_band("bo"))
    (band, (small, medium, _)) = (tour.band, tour.s_m_l())
    before = band.changes()
    for bad in [(medium, -1), (medium, 100_001), (small, 28), (rival.add_merch().medium, 1)] {
      expect band.count_van([(small, 28), bad]).status() == 400
    }

    fraction = json.object().put("sku_id", medium).put("units", 1.5).finish()
    body = json.object().raw_list("lines", [json.encode(line(small, 28)), fraction])
    expect band.seller.post("{band.path}/van/count", body.finish()).status() == 400
    expect band.count_van([(small, 28)], note: "n".repeat(201)).status() == 400
    expect Band { ..band, seller: rival.manager }.count_van([(small, 28)]).status() == 404
    expect band.van() == [30, 50, 53] and band.changes() == before
  })
}

test "a count that's sent again after a lost reply still says what was missing" {
  with_server(() => {
    band = new_band()
    Shirt { medium, .. } = band.add_shirt(loaded: 50)
    phone = Band { ..band, seller: band.seller.with_header("idempotency-key", "k") }
    _ = simulate(only: [:lost_reply], () => phone.count_van([(medium, 39)]))
    expect findings(phone.count_van([(medium, 39)])) == [(50, 39, -11)] and band.van() == [39]
  })
}

// ## Limits

test "a count's difference may be more than a change by hand may have" {
  with_server(() => {
    tour = short_tour()
    (band, (_, medium, _)) = (tour.band, tour.s_m_l())
    band.order_and_receive(tour.shirt, tour.b, [(medium, 119_000)])
    expect findings(band.count_van([(medium, 100)])) == [(119_050, 100, -118_950)]
    expect band.van() == [30, 100, 53]
    expect findings(band.count_van([(medium, 100_000)])) == [(100, 100_000, 99_900)]
  })
}

test "a difference that's beyond 32 bits is one change" {
  set_time_limit(120s)
  with_server(() => {
    band = new_band()
    (Shirt { item, medium }, stop) = (band.add_shirt(loaded: 0), band.add_stop(8))
    for _ in 0..215 { band.order_and_receive(item, stop, [(medium, 10_000_000)]) }

    expect findings(band.count_van([(medium, 7)])) == [(2_150_000_000, 7, -2_149_999_993)]
    expect band.van() == [7] and band.changes().any(change => change.units == -2_149_999_993)
  })
}

test "only a count's differences use up the tour's lines" {
  with_server(() => {
    band = new_band()
    (Merch { medium, large, lp, .. }, played) = (band.add_merch(), band.add_morning_stop("A", -1))
    with db.Pool = db.new_pool(), db.Db = test_db.of_scene() {
      db.transaction(tx => tx.execute("""
        insert into van_change (tour_id, sku_id, units)
        select tour_id, id, 0 from sku, generate_series(1, 19999) where size = 'LP'
        """))
    }

    band.count(played, lp, went_in: 0, came_out: 0)
    expect band.count_van([(medium, 1), (large, 1)]).text_at("code") == "over_quota"
    expect band.van() == [0, 0, 0]
    expect band.count_van([(medium, 1), (large, 0), (lp, 0)]).status() == 200
    expect band.count_van([(medium, 1), (large, 0), (lp, 0)]).status() == 200
    expect band.count_van([(medium, 2)]).text_at("code") == "over_quota"
    expect band.load([(medium, 1)]).text_at("code") == "over_quota" and band.van() == [1, 0, 0]

    // A correction for a late entry needs none, and uses none.
    band.count(played, medium, went_in: 5, came_out: 1)
    expect findings(band.count_van([(medium, 1)])) == [(1, 1, 0)]
  })
}

// ## Nights that aren't settled

test "a count doesn't find an unsettled night's sales missing, so they leave the van once" {
  with_server(() => {
    MidTour { band, shirt, last_night, next } = mid_tour()
    band.count(last_night, shirt.medium, went_in: 60, came_out: 30)
    for (entry_type, units) in [("addition", 20), ("giveaway", 4), ("damage", 1)] {
      _ = band.enter(last_night, entry_type, shirt.medium, units)
    }

    expect findings(band.count_van([(shirt.medium, 50)])) == [(50, 50, 0)]
    expect findings(band.count_van([(shirt.medium, 47)])) == [(50, 47, -3)]
    expect findings(band.count_van([(shirt.medium, 47)])) == [(47, 47, 0)]
    expect band.van() == [97] and band.planned_order() == (next.id, 13)

    _ = band.set_takings(last_night, 450, 1125)
    expect band.settle(last_night).status() == 201
    expect band.van() == [47] and band.planned_order() == (next.id, 13)
    expect findings(band.count_van([(shirt.medium, 47)])) == [(47, 47, 0)]

    expect band.reopen(last_night).status() == 204
    expect findings(band.count_van([(shirt.medium, 47)])) == [(47, 47, 0)]
  })
}

test "a count makes up a load that an unsettled night sold, and that was never recorded" {
  with_server(() => {
    MidTour { band, shirt, last_night, .. } = mid_tour()
    band.count(last_night, shirt.medium, went_in: 130, came_out: 10)
    expect findings(band.count_van([(shirt.medium, 10)])) == [(-20, 10, 30)]
    expect findings(band.count_van([(shirt.medium, 10)])) == [(10, 10, 0)]
    _ = band.set_takings(last_night, 1200, 3000)
    expect band.settle(last_night).status() == 201 and band.van() == [10]
  })
}

test "what's been carried in for tonight isn't expected in the van" {
  with_server(() => {
    tour = short_tour()
    (band, (small, medium, _)) = (tour.band, tour.s_m_l())
    move_clock(day * 6 - 2h)
    _ = [band.count_in(tour.b, [(medium, 20)]), band.enter(tour.b, "addition", medium, 5)]
    expect findings(band.count_van([(small, 30), (medium, 24)])) == [(30, 30, 0), (25, 24, -1)]
    expect band.van() == [30, 49, 53]
  })
}

test "a size isn't counted in the van while a night's counts of it are missing or impossible" {
  with_server(() => {
    tour = short_tour()
    (band, (small, medium, large)) = (tour.band, tour.s_m_l())
    move_clock(day * 6 + each(1h, day))
    band.count(tour.b, small, went_in: 10, came_out: 4)
    code = each("not_counted_in", "not_counted_out", "more_out_than_in")
    if code != "not_counted_in" { _ = band.count_in(tour.b, [(medium, 20)]) }
    if code != "not_counted_out" { _ = band.count_out(tour.b, [(medium, 21)]) }

    refused = band.count_van([(small, 23), (medium, 35)])
    expect refused.status() == 409 and refused.text_at("code") == code
    expect refused.contains(medium) and refused.contains("2027-03-07T09:00")
    expect band.van() == [30, 50, 53]

    // L is in neither count, so it stayed in the van.
    expect findings(band.count_van([(small, 23), (large, 52)])) == [(24, 23, -1), (53, 52, -1)]
    band.count(tour.b, medium, went_in: 20, came_out: 5)
    expect findings(band.count_van([(medium, 35)])) == [(35, 35, 0)]
  })
}

test "a show that has no counts yet doesn't have its sales taken for losses" {
  with_server(() => {
    MidTour { band, shirt, last_night, .. } = mid_tour()
    refused = band.count_van([(shirt.medium, 90)])
    expect refused.status() == 409 and refused.text_at("code") == "not_counted_in"
    expect refused.contains("2027-03-03T19:00") and band.van() == [100]
    has_agreed = each(false, true)
    if has_agreed {
      expect findings(band.count_van([(shirt.medium, 100)])) == [(100, 100, 0)]
    }

    expect findings(band.count_van([])).is_empty()

    // It's entered, or it was canceled, or it's settled with nothing sold.
    sold = match each(0..3) {
      0 => {
        band.count(last_night, shirt.medium, went_in: 50, came_out: 41)
        9
      }
      1 => {
        _ = band.manager.patch(last_night.path, `{"expected_attendance":0}`)
        0
      }
      else => {
        _ = [band.set_takings(last_night, 100, 0), band.settle(last_night)]
        0
      }
    }

    expected = if has_agreed { 100 } else { 100 - sold }
    expect findings(band.count_van([(shirt.medium, 90)])) == [(expected, 90, 90 - expected)]
  })
}

test "when two people count the van as a night is settled, what's missing is taken off once" {
  set_time_limit(120s)
  with_server(() => {
    MidTour { band, shirt, last_night, .. } = mid_tour()
    band.count(last_night, shirt.medium, went_in: 60, came_out: 30)
    _ = band.set_takings(last_night, 300, 750)
    (first, second, settled) = simulate(
      only: [],
      () => tasks.all(
        () => findings(band.count_van([(shirt.medium, 65)])),
        () => findings(band.count_van([(shirt.medium, 65)])),
        () => band.settle(last_night).status(),
      ),
    )

    expect (first + second).sorted() == [(65, 65, 0), (70, 65, -5)]
    expect settled == 201 and band.van() == [65]
  })
}

// After a show, some units go astray, or turn up if it's negative. The van is then counted.
data AstrayNight { wanted: Few, gifts: Few, boxes: Few, astray: ByHand, is_settled: Bool }

test "a count finds just what went astray, whichever nights are settled before or after it" (
  stock: Few,
  nights: [AstrayNight; 3],
) {
  set_time_limit(5m)
  with_server(() => {
    band = new_band()
    (Shirt { item, medium }, first) = (band.add_shirt(loaded: stock + 1), band.add_stop(0))
    band.play(first, medium, on_table: stock + 1, crowd: 10)
    _ = band.settle(first)
    played = List.filled_by(3, at => band.add_stop(6 + at))
    next = band.add_stop(19, attendance: 0)

    var in_van: Int = stock
    move_clock(day * 6)
    for at, night in nights {
      gifts = min(in_van, night.gifts)
      if gifts > 0 { _ = band.enter(played[at], "giveaway", medium, gifts) }
      came_out = max(in_van - gifts - night.wanted, 0)
      band.count(played[at], medium, went_in: in_van, came_out)
      _ = band.set_takings(played[at], 200, 0)
      move_clock(day)
      if night.is_settled { expect band.settle(played[at]).status() == 201 }
      if night.boxes > 0 { band.order_and_receive(item, next, [(medium, night.boxes)]) }

      should_hold = came_out + night.boxes
      lost = min(night.astray, should_hold)
      in_van = should_hold - lost
      expect findings(band.count_van([(medium, in_van)])) == [(should_hold, in_van, -lost)]
      expect findings(band.count_van([(medium, in_van)])) == [(in_van, in_van, 0)]
    }

    expect along_tour(band.forecast(item), 0, "left").last() == in_van
    for at, night in nights {
      if not night.is_settled { expect band.settle(played[at]).status() == 201 }
    }

    expect band.van() == [in_van]
  })
}

// ## Boxes that aren't marked received

test "a count is refused while its surplus may be a reprint, so the boxes go into the van once" {
  with_server(() => {
    tour = short_tour()
    (band, (small, medium, _)) = (tour.band, tour.s_m_l())
    id = band.order(tour.shirt, tour.b, [(medium, 30)]).text_at("id")
    for units in [80, 65] {
      refused = band.count_van([(small, 28), (medium, units)])
      expect refused.status() == 409 and refused.text_at("code") == "reprint_not_received"
      expect refused.text_at("field") == medium and refused.contains(id)
      expect band.van() == [30, 50, 53]
    }

    expect band.receive(id).status() == 204
    expect findings(band.count_van([(medium, 80)])) == [(80, 80, 0)] and band.van() == [30, 80, 53]
  })
}

test "a surplus that's under half of a reprint, or is of another size, is taken" {
  with_server(() => {
    tour = short_tour()
    (band, (_, medium, large)) = (tour.band, tour.s_m_l())
    _ = band.order(tour.shirt, tour.b, [(medium, 30)])
    expect findings(band.count_van([(medium, 64), (large, 90)])) == [(50, 64, 14), (53, 90, 37)]
  })
}

test "a surplus is put down to the reprint that's nearest to it, and can be loaded by hand" {
  with_server(() => {
    tour = short_tour()
    (band, (_, medium, _)) = (tour.band, tour.s_m_l())
    ids = [10, 30, 50].map(units => band.order(tour.shirt, tour.b, [(medium, units)]).text_at("id"))
    expect band.count_van([(medium, 79)]).contains(ids[1])
    _ = band.load([(medium, 29)])
    expect findings(band.count_van([(medium, 79)])) == [(79, 79, 0)]
  })
}

test "of two reprints that are as near, the first ordered is named, unless a sheet is blank" {
  with_server(() => {
    tour = short_tour()
    (band, (_, medium, _)) = (tour.band, tour.s_m_l())
    (first_units, second_units) = each((40, 20), (20, 40))
    first = band.order(tour.shirt, tour.b, [(medium, first_units)]).text_at("id")
    move_clock(1m)
    second = band.order(tour.shirt, tour.b, [(medium, second_units)]).text_at("id")
    refused = band.count_van([(medium, 80)])
    expect refused.status() == 409 and refused.text_at("code") == "reprint_not_received"
    expect refused.contains(first) and not refused.contains(second)

    _ = band.add_morning_stop("Y", -1)
    blank = band.count_van([(medium, 80)])
    expect blank.status() == 409 and blank.text_at("code") == "not_counted_in"
  })
}

test "a small surplus that was part of a reprint is in the van twice, until the next count" {
  with_server(() => {
    tour = short_tour()
    (band, (_, medium, _)) = (tour.band, tour.s_m_l())
    id = band.order(tour.shirt, tour.b, [(medium, 30)]).text_at("id")
    expect band.count_van([(medium, 64)]).status() == 200
    expect band.receive(id).status() == 204 and band.van() == [30, 94, 53]
    expect findings(band.count_van([(medium, 80)])) == [(94, 80, -14)]
  })
}

type BoxUnits = Int where 1 <= it <= 7

type Whereabouts = on_its_way | overdue | received | undone | canceled

data Shipment { units: [BoxUnits; 2], whereabouts: Whereabouts }

// Each reprint has both sizes, and every count is a few over or under for each.
test "no count takes in half of a reprint that's still to be received, and any other is taken" (
  shipments: [Shipment; 3],
  surpluses: [[ByHand; 2]; 6],
) {
  set_time_limit(5m)
  with_server(() => {
    band = new_band()
    Merch { shirt, medium, large, .. } = band.add_merch()
    (sizes, passed, ahead) = ([medium, large], band.add_stop(5, attendance: 0), band.add_stop(19))
    _ = band.load([(medium, 50), (large, 50)])
    var awaited = Map<Text, [BoxUnits; 2]>()
    for Shipment { units, whereabouts } in shipments {
      to = if whereabouts is :overdue { passed } else { ahead }
      id = band.order(shirt, to, [(medium, units[0]), (large, units[1])]).text_at("id")
      if whereabouts is :received | :undone { _ = band.receive(id) }
      if whereabouts is :undone { _ = band.undo_receipt(id) }
      if whereabouts is :canceled { _ = band.cancel(id) }
      if whereabouts is not :received | :canceled { awaited[id] = units }
    }

    move_clock(day * 7)
    for over in surpluses {
      before = band.van()
      counted = [before[0] + over[0], before[1] + over[1], 0]
      reply = band.count_van([(medium, counted[0]), (large, counted[1])])
      suspects = [0, 1].flat_map(size => awaited.filter_map((id, units) => {
        if over[size] * 2 >= units[size] { (sizes[size], id) } else { none }
      }))

      if suspects.is_empty() {
        expect reply.status() == 200 and band.van() == counted
      } else {
        expect reply.status() == 409 and band.van() == before
        expect suspects.any(((size, id)) => reply.text_at("field") == size and reply.contains(id))
      }
    }
  })
}
