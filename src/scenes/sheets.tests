// What a seller records at a stop.
import json
import ../main { with_server }
import ./helpers { Band, Few, Merch, SentLine, Which, along_tour, day_at, line, new_band }
import ./sample_tours { short_tour }

with main

// ## Counts and entries

test "a sheet adds up its entries, and anything on it can be corrected" {
  with_server(() => {
    band = new_band()
    (Merch { medium, lp, .. }, stop, other) = (band.add_merch(), band.add_stop(0), band.add_stop(1))
    _ = band.count_in(stop, [(medium, 400), (lp, 10)])
    expect band.count_in(stop, [(medium, 40)]).status() == 204
    for units in [1, 2] { _ = band.enter(stop, "giveaway", medium, units) }
    _ = band.enter(other, "giveaway", medium, 7)
    _ = band.enter(stop, "discount", lp, 5)
    mistake = band.enter(stop, "damage", medium, 9).text_at("id")
    expect band.remove_entry(other, mistake).status() == 404
    expect band.remove_entry(stop, mistake).status() == 204
    for cash in [1, 100] { _ = band.set_takings(stop, 200, cash) }

    sheet = band.sheet(stop)
    expect sheet.int_at("lines.0.count_in") == 40 and sheet.json_at("lines.0.count_out") == "null"
    expect sheet.int_at("lines.0.given_away") == 3 and sheet.int_at("lines.0.damaged") == 0
    expect sheet.int_at("lines.1.count_in") == 10 and sheet.json_at("lines.1.discount") == "5.00"
    expect sheet.int_at("entries.size") == 3 and sheet.json_at("takings.cash") == "100.00"

    expect band.count_out(stop, [(medium, -1)]).status() == 400
    expect band.enter(stop, "giveaway", medium, 0).status() == 400
    priced_giveaway = json.object().put("type", "giveaway").put("sku_id", medium).put("amount", 5)
    expect band.seller.post("{stop.path}/entries", priced_giveaway.finish()).status() == 400
  })
}

test "a count may list its SKUs in any order, with a price for just some" {
  with_server(() => {
    band = new_band()
    (Merch { medium, large, lp, .. }, stop) = (band.add_merch(), band.add_stop(0))
    _ = band.send_count(stop, "in", [line(lp, 3), line(large, 2, price: 9.5), line(medium, 1)])
    _ = band.count_out(stop, [(lp, 2), (medium, 0)])
    expect band.count_in(stop, []).status() == 204 and band.count_out(stop, []).status() == 204

    sheet = band.sheet(stop)
    for (field, values) in [
      ("count_in", ["1", "2", "3"]),
      ("price", ["25.00", "9.50", "30.00"]),
      ("count_out", ["0", "null", "2"]),
    ] {
      for at, value in values { expect sheet.json_at("lines.{at}.{field}") == value }
    }
  })
}

test "a giveaway that's sent again after a lost reply is entered once" {
  with_server(() => {
    band = new_band()
    (Merch { medium, .. }, stop) = (band.add_merch(), band.add_stop(0))
    phone = Band { ..band, seller: band.seller.with_header("idempotency-key", "k") }
    _ = simulate(only: [:lost_reply], () => phone.enter(stop, "giveaway", medium, 1))
    expect phone.enter(stop, "giveaway", medium, 1).status() == 201
    expect band.sheet(stop).int_at("lines.0.given_away") == 1
  })
}

// ## A night's prices

test "a night keeps the prices that it began with, unless its count in gives others" {
  with_server(() => {
    band = new_band()
    (Merch { medium, .. }, stop) = (band.add_merch(), band.add_stop(0))
    _ = band.count_in(stop, [(medium, 40)])
    _ = band.manager.patch("{band.path}/skus/{medium}", `{"price":35}`)
    _ = band.count_in(stop, [(medium, 41)])
    expect band.sheet(stop).json_at("lines.0.price") == "25.00"

    _ = band.send_count(stop, "in", [line(medium, 41, price: 20)])
    expect band.sheet(stop).json_at("lines.0.price") == "20.00"
  })
}

test "a night's price lasts until the size has no count left there" {
  with_server(() => {
    tour = short_tour()
    (band, (_, medium, _)) = (tour.band, tour.s_m_l())
    expect band.send_count(tour.c, "in", [line(medium, 50, price: 18)]).status() == 204
    expect band.count_out(tour.c, [(medium, 30)]).status() == 204
    expect band.remove_count(tour.c, "in", medium).status() == 204
    expect band.sheet(tour.c).json_at("lines.0.price") == "18.00"

    expect band.remove_count(tour.c, "out", medium).status() == 204
    expect band.count_in(tour.c, [(medium, 50)]).status() == 204
    expect band.sheet(tour.c).json_at("lines.0.price") == "25.00"
  })
}

// ## Taking back a count

test "counts that were entered at the wrong stop can be removed" {
  with_server(() => {
    tour = short_tour()
    (band, (_, medium, _)) = (tour.band, tour.s_m_l())
    band.count(tour.c, medium, went_in: 50, came_out: 30)
    for _ in 0..2 {
      band.clear(tour.c, medium)
      expect band.sheet(tour.c).int_at("lines.size") == 0
      expect along_tour(band.forecast(tour.shirt), 1, "demand")[1] == 20
      expect tour.order().1 == [0, 30, 7]
    }
  })
}

test "a count isn't removed by leaving out its units, with a price, or from a settled night" {
  with_server(() => {
    tour = short_tour()
    (band, (small, medium, _)) = (tour.band, tour.s_m_l())
    band.count(tour.c, medium, went_in: 50, came_out: 30)
    before = band.sheet(tour.c).body
    for way in ["in", "out"] {
      for bad in [
        SentLine { sku_id: medium, units: none },
        SentLine { sku_id: medium, units: none, price: 20 },
        line(medium, none, price: 20),
        line(medium, none, price: 0),
      ] {
        for stop in [tour.a, tour.c] {
          expect band.send_count(stop, way, [line(small, 1), bad]).status() == 400
        }
      }

      refused = band.remove_count(tour.a, way, medium)
      expect refused.status() == 409 and refused.text_at("code") == "settled"
      expect band.remove_count(tour.c, way, tour.shirt).text_at("code") == "bad_sku"
    }

    expect band.sheet(tour.c).body == before
  })
}

test "a postponed show that's been cleared isn't settled on its old count out" {
  with_server(() => {
    tour = short_tour()
    (band, (_, medium, _)) = (tour.band, tour.s_m_l())
    postponed = band.add_morning_stop("Y", -1)
    band.count(postponed, medium, went_in: 40, came_out: 40)
    band.move(postponed, day_at(20), day_at(20, hours: 5))
    band.clear(postponed, medium)
    expect tour.order().1 == [0, 50, 22]

    _ = [band.count_in(postponed, [(medium, 50)]), band.set_takings(postponed, 500, 500)]
    refused = band.settle(postponed)
    expect refused.status() == 409 and refused.text_at("code") == "not_counted_out"
  })
}

data SetCount { is_in: Bool, units: [Few?; 2] }

type SheetEdit = set(SetCount) | give_away(Which) | remove_entry

// The price list changes before each edit, which shows when a night first mentioned a size.
test "a sheet has just the sizes that still have a count or an entry" (edits: [SheetEdit; 10]) {
  set_time_limit(5m)
  with_server(() => {
    band = new_band()
    (Merch { medium, large, .. }, stop) = (band.add_merch(), band.add_stop(0))
    sizes = [medium, large]
    var went_in: [Few?; 2] = [none, none], came_out: [Few?; 2] = [none, none]
    var entries = List<(Text, Which)>(), prices: [Int?; 2] = [none, none]
    for price, change in edits {
      for size in sizes {
        _ = band.manager.patch(
          "{band.path}/skus/{size}",
          json.object().put("price", price).finish(),
        )
      }

      match change {
        :set(SetCount { is_in, units }) => {
          sent = [0, 1].map(size => line(sizes[size], units[size]))
          expect band.send_count(stop, if is_in { "in" } else { "out" }, sent).status() == 204
          if is_in { went_in = units } else { came_out = units }
        }
        :give_away(size) =>
          entries.push((band.enter(stop, "giveaway", sizes[size], 1).text_at("id"), size))
        :remove_entry => if entries.pop() is some((id, _)) {
          expect band.remove_entry(stop, id).status() == 204
        }
      }

      sheet = band.sheet(stop)
      var listed = 0
      for size in 0..2 {
        if went_in[size] is none
            and came_out[size] is none
            and entries.all(((_, of)) => of != size) {
          prices[size] = none
          continue
        }

        kept = prices[size] else price
        prices[size] = kept
        expect sheet.text_at("lines.{listed}.sku_id") == sizes[size]
        expect sheet.json_at("lines.{listed}.price") == "{kept}.00"
        expect sheet.json_at("lines.{listed}.count_in") == json.encode(went_in[size])
        expect sheet.json_at("lines.{listed}.count_out") == json.encode(came_out[size])
        listed += 1
      }

      expect sheet.int_at("lines.size") == listed and sheet.int_at("entries.size") == entries.size
    }
  })
}
