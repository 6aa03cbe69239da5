import json { Json }
import sql
import tasks
import server/access_test { Customer }
import server/db { Schema }
import server/request_search
import server/scenarios { Reply, TestClient, anonymous, as_user, day, move_clock }
import server/test_db
import ./outflow { Flow }
import ./scenes/helpers {
  Band, ByHand, Few, Merch, SentLine, Shirt, TestStop, Which, add_account, admin, along_tour,
  breaks, day_at, line, findings, invite, join, lines, new_band, stop_json, times,
}
import ./scenes/sample_tours { MidTour, mid_tour, short_tour }

with main

// ## Accounts and tours

test "only staff hand out tokens, and a new token ends the last one" {
  with_server(() => {
    (id, ann) = add_account("ann")
    expect ann.post("/tours", `{"name":"Spring"}`).text_at("name") == "Spring"
    expect anonymous().post("/tours", `{"name":"Spring"}`).status() == 401
    expect ann.post("/accounts/{id}/token", "").status() == 403
    expect ann.post("/accounts", `{"name":"me","role":"staff"}`).status() == 403
    expect admin().post("/accounts/999/token", "").status() == 404
    expect admin().post("/accounts/{id}/token", "").status() == 201
    expect ann.post("/tours", `{"name":"Fall"}`).status() == 401
  })
}

test "ADMIN_TOKEN is the only way to sign in as the admin" {
  with_server(() => {
    (_, clerk) = add_account("clerk", role: "staff")
    for staff in [clerk, admin()] {
      refused = staff.post("/accounts/1/token", "")
      expect refused.status() == 409 and refused.text_at("code") == "admin_account"
    }
  })
}

test "only a manager changes the crew, and someone who's removed loses the tour" {
  with_server(() => {
    band = new_band()
    seat = "{band.path}/crew/{band.seller_id}"
    expect band.seller.get("/tours").text_at("items.0.name") == "ann"
    expect band.seller.get("{band.path}/crew").text_at("items.1.job") == "seller"
    expect band.seller.put(seat, `{"job":"manager"}`).status() == 403
    expect band.manager.put("{band.path}/crew/999", `{"job":"seller"}`).status() == 404

    expect band.manager.delete(seat).status() == 204
    expect band.seller.get("{band.path}/crew").status() == 404
    expect band.seller.get("/tours").int_at("items.size") == 0
  })
}

test "an invitation works once, for a week, and only while its sender manages the tour" {
  with_server(() => {
    band = new_band()
    ((_, bo), (_, cy)) = (add_account("bo"), add_account("cy"))
    used = invite(band.manager, band.path, "manager")
    expect join(band.seller, used).text_at("code") == "already_on_crew"
    expect join(bo, used).status() == 201 and join(cy, used).status() == 404

    (stale, orphaned) = (invite(bo, band.path, "seller"), invite(band.manager, band.path, "seller"))
    expect bo.put("{band.path}/crew/{band.manager_id}", `{"job":"seller"}`).status() == 204
    expect join(cy, orphaned).status() == 404
    move_clock(day * 8)
    expect join(cy, stale).status() == 404
  })
}

test "removing anyone ends all of that tour's unused invitations" {
  with_server(() => {
    (band, other, (_, cy)) = (new_band(), new_band("bo"), add_account("cy"))
    (as_manager, as_seller) =
      (invite(band.manager, band.path, "manager"), invite(band.manager, band.path, "seller"))
    elsewhere = invite(other.manager, other.path, "seller")
    expect band.manager.delete("{band.path}/crew/{band.seller_id}").status() == 204
    expect join(band.seller, as_manager).status() == 404 and join(cy, as_seller).status() == 404
    expect band.seller.get("{band.path}/van").status() == 404
    expect join(band.seller, elsewhere).status() == 201

    // A removal that's refused ends none.
    later = invite(band.manager, band.path, "seller")
    expect band.manager.delete("{band.path}/crew/{band.manager_id}").text_at("code")
      == "last_manager"
    expect join(band.seller, later).status() == 201
    expect band.seller.get("{band.path}/van").status() == 200
  })
}

test "leaving a crew ends its invitations, and a change of job ends nobody else's" {
  with_server(() => {
    band = short_tour().band
    ((bo_id, bo), (_, cy), (_, di)) = (add_account("bo"), add_account("cy"), add_account("di"))
    expect join(bo, invite(band.manager, band.path, "manager")).status() == 201
    invitations = ["seller", "seller"].map(job => invite(band.manager, band.path, job))
    seat = "{band.path}/crew/{bo_id}"
    expect band.manager.put(seat, `{"job":"seller"}`).status() == 204
    expect join(cy, invitations[0]).status() == 201

    expect band.manager.put(seat, `{"job":"manager"}`).status() == 204
    expect bo.delete(seat).status() == 204
    expect join(di, invitations[1]).status() == 404
  })
}

test "unused invitations count toward the crew's limit, until a removal ends them" {
  with_server(() => {
    band = short_tour().band
    (path, body) = ("{band.path}/invitations", `{"job":"seller"}`)
    for _ in 0..98 { expect band.manager.post(path, body).status() == 201 }
    refused = band.manager.post(path, body)
    expect refused.status() == 409 and refused.text_at("code") == "over_quota"

    expect band.manager.delete("{band.path}/crew/{band.seller_id}").status() == 204
    expect band.manager.post(path, body).status() == 201
  })
}

test "someone who joins just as they're removed doesn't get back in" {
  set_time_limit(120s)
  with_server(() => {
    band = new_band()
    spare = invite(band.manager, band.path, "manager")
    (removed, joined) = simulate(
      only: [],
      () => tasks.all(
        () => band.manager.delete("{band.path}/crew/{band.seller_id}").status(),
        () => join(band.seller, spare).status(),
      ),
    )

    expect removed == 204 and (joined == 404 or joined == 409)
    expect band.seller.get("{band.path}/van").status() == 404
  })
}

test "when both managers step down at once, one of them stays" {
  with_server(() => {
    band = new_band()
    _ = band.manager.put("{band.path}/crew/{band.seller_id}", `{"job":"manager"}`)
    (first, second) = tasks.all(
      () => band.manager.delete("{band.path}/crew/{band.manager_id}").status(),
      () => band.seller.put("{band.path}/crew/{band.seller_id}", `{"job":"seller"}`).status(),
    )
    expect [first, second].sorted() == [204, 409]
  })
}

// ## Items

test "a manager keeps the list of items, and each size is on it once" {
  with_server(() => {
    band = new_band()
    merch = band.add_merch()
    (shirt, lp) = ("{band.path}/items/{merch.shirt}", "{band.path}/skus/{merch.lp}")
    expect band.manager.post("{shirt}/skus", `{"size":"XXL","price":27.5}`).status() == 201
    expect band.manager.post("{shirt}/skus", `{"size":"M","price":25}`).status() == 409
    expect band.manager.patch(shirt, `{"print_days":null}`).json_at("print_days") == "null"
    expect band.manager.patch(lp, `{"price":28}`).json_at("price") == "28.00"
    expect band.manager.patch(lp, `{"price":-1}`).status() == 400
    expect band.manager.patch(lp, `{"price":1.005}`).status() == 400

    listed = band.seller.get("{band.path}/items")
    expect listed.int_at("items.size") == 2 and listed.json_at("items.0.skus.2.price") == "27.50"
  })
}

// `at` is the start of the item's path in the reply.
fn terms_in(reply: Reply, at: Str = "") -> List<Text> {
  ["pack", "min_run", "unit_cost", "notice_days"].map(term => reply.json_at("{at}{term}"))
}

test "an item shows its terms, and each can be changed or cleared by itself" {
  with_server(() => {
    band = new_band()
    added = band.manager.post(
      "{band.path}/items",
      `
        {"name":"Cap","kind":"apparel","skus":[{"size":"One","price":15}],
         "pack":1000,"min_run":10000,"unit_cost":1000000,"notice_days":365}
        `,
    )
    expect terms_in(added) == ["1000", "10000", "1000000.00", "365"]

    cap = "{band.path}/items/{added.text_at("id")}"
    expect terms_in(band.manager.patch(cap, `{"pack":1,"notice_days":null}`))
      == ["1", "10000", "1000000.00", "null"]
    _ = band.manager.patch(cap, `{"min_run":1,"unit_cost":0,"notice_days":1}`)
    _ = band.add_merch()
    listed = band.seller.get("{band.path}/items")
    expect terms_in(listed, "items.0.") == ["1", "1", "0.00", "1"]
    expect terms_in(listed, "items.1.") == ["null", "null", "null", "null"]
  })
}

test "a term that's bad, or is a seller's, is refused and changes nothing" {
  with_server(() => {
    band = new_band()
    (list, shirt) = ("{band.path}/items", band.add_merch().shirt)
    before = band.manager.get(list).body
    for term in [
      `"pack":0`,
      `"pack":1001`,
      `"pack":1.5`,
      `"min_run":0`,
      `"min_run":10001`,
      `"unit_cost":-1`,
      `"unit_cost":1.005`,
      `"unit_cost":1000000.01`,
      `"notice_days":0`,
      `"notice_days":366`,
    ] {
      expect band.manager.patch("{list}/{shirt}", `{"name":"Cap",` + term + "}").status() == 400
      cap = `{"name":"Cap","kind":"apparel","skus":[{"size":"One","price":15}],` + term + "}"
      expect band.manager.post(list, cap).status() == 400
    }

    expect band.seller.patch("{list}/{shirt}", `{"pack":12}`).status() == 403
    expect band.manager.get(list).body == before
  })
}

// ## The van

test "the van has what was loaded, and a change that it can't bear is refused whole" {
  with_server(() => {
    band = new_band()
    Merch { medium, lp, .. } = band.add_merch()
    expect band.load([(medium, 40), (lp, 10)]).status() == 204
    expect band.load([(medium, -2)]).status() == 204
    expect band.load([(medium, 5), (lp, -11)]).status() == 409
    expect band.load([(medium, 5), (medium, 5)]).text_at("code") == "bad_sku"
    expect band.van() == [38, 0, 10]
    expect band.seller.get("{band.path}/van/changes").int_at("items.size") == 3
  })
}

test "when two people take the last units at once, only one gets them" {
  with_server(() => {
    band = new_band()
    Merch { lp, .. } = band.add_merch()
    _ = band.load([(lp, 10)])
    expect tasks.map_index(2, _ => band.load([(lp, -7)]).status()).sorted() == [204, 409]
    expect band.van() == [0, 0, 3]
  })
}

// ## Stops

test "stops are listed by date, and the band is only at one at a time" {
  with_server(() => {
    band = new_band()
    (later, earlier) = (band.add_stop(8), band.add_stop(3))
    expect band.seller.get("{band.path}/stops").text_at("items.0.id") == earlier.id
    expect band.manager.post("{band.path}/stops", stop_json(3)).text_at("code") == "stops_overlap"

    // The later one's doors open at 19:00 UTC on March 9, and the earlier one's on March 4.
    change = band.manager.patch(earlier.path, `{"leaves_at":"2027-03-09T14:00:01-05:00"}`)
    expect change.text_at("code") == "stops_overlap"
    expect band.manager.patch(earlier.path, `{"leaves_at":"2027-03-09T19:00:00Z"}`).status() == 200
    expect band.manager.patch(earlier.path, `{"leaves_at":"2027-03-04T19:00:00Z"}`).status() == 400

    rates = band.manager.patch(later.path, `{"cut_percent":{"music":12.5}}`).json_at("cut_percent")
    expect rates == `{"apparel":20.00,"music":12.50,"other":0.00}`
    expect band.manager.patch(later.path, `{"cut_percent":{"music":101}}`).status() == 400
    expect band.manager.delete(later.path).status() == 204
    expect band.seller.get("{band.path}/stops").int_at("items.size") == 1
  })
}

test "a stop's times may be far off, but not beyond what RFC 3339 can say" {
  with_server(() => {
    band = new_band()
    stop = band.add_stop(3)
    expect band.manager.patch(stop.path, `{"doors_at":"0000-01-01T00:00:00+23:00"}`).status() == 400
    expect band.manager.patch(stop.path, `{"leaves_at":"9999-12-31T23:59:59-23:00"}`).status()
      == 400
    expect band.manager.patch(stop.path, `{"leaves_at":"9999-12-31T23:59:59Z"}`).status() == 200
    expect band.seller.get("{band.path}/stops").status() == 200
  })
}

// ## Sheets

test "a sheet adds up its entries, and anything on it can be corrected" {
  with_server(() => {
    band = new_band()
    (Merch { medium, lp, .. }, stop, other) = (band.add_merch(), band.add_stop(0), band.add_stop(1))
    _ = band.count_in(stop, [(medium, 400), (lp, 10)])
    expect band.count_in(stop, [(medium, 40)]).status() == 204
    for units in [1, 2] { _ = band.enter(stop, "giveaway", medium, units) }
    _ = band.enter(other, "giveaway", medium, 7)
    _ = band.enter(stop, "discount", lp, 5)
    mistake = band.enter(stop, "damage", medium, 9).text_at("id")
    expect band.remove_entry(other, mistake).status() == 404
    expect band.remove_entry(stop, mistake).status() == 204
    for cash in [1, 100] { _ = band.set_takings(stop, 200, cash) }

    sheet = band.sheet(stop)
    expect sheet.int_at("lines.0.count_in") == 40 and sheet.json_at("lines.0.count_out") == "null"
    expect sheet.int_at("lines.0.given_away") == 3 and sheet.int_at("lines.0.damaged") == 0
    expect sheet.int_at("lines.1.count_in") == 10 and sheet.json_at("lines.1.discount") == "5.00"
    expect sheet.int_at("entries.size") == 3 and sheet.json_at("takings.cash") == "100.00"

    expect band.count_out(stop, [(medium, -1)]).status() == 400
    expect band.enter(stop, "giveaway", medium, 0).status() == 400
    priced_giveaway = json.object().put("type", "giveaway").put("sku_id", medium).put("amount", 5)
    expect band.seller.post("{stop.path}/entries", priced_giveaway.finish()).status() == 400
  })
}

test "a night keeps the prices that it began with, unless its count in gives others" {
  with_server(() => {
    band = new_band()
    (Merch { medium, .. }, stop) = (band.add_merch(), band.add_stop(0))
    _ = band.count_in(stop, [(medium, 40)])
    _ = band.manager.patch("{band.path}/skus/{medium}", `{"price":35}`)
    _ = band.count_in(stop, [(medium, 41)])
    expect band.sheet(stop).json_at("lines.0.price") == "25.00"

    _ = band.send_count(stop, "in", [line(medium, 41, price: 20)])
    expect band.sheet(stop).json_at("lines.0.price") == "20.00"
  })
}

test "a night's price lasts until the size has no count left there" {
  with_server(() => {
    tour = short_tour()
    (band, (_, medium, _)) = (tour.band, tour.s_m_l())
    expect band.send_count(tour.c, "in", [line(medium, 50, price: 18)]).status() == 204
    expect band.count_out(tour.c, [(medium, 30)]).status() == 204
    expect band.remove_count(tour.c, "in", medium).status() == 204
    expect band.sheet(tour.c).json_at("lines.0.price") == "18.00"

    expect band.remove_count(tour.c, "out", medium).status() == 204
    expect band.count_in(tour.c, [(medium, 50)]).status() == 204
    expect band.sheet(tour.c).json_at("lines.0.price") == "25.00"
  })
}

test "a count may list its SKUs in any order, with a price for just some" {
  with_server(() => {
    band = new_band()
    (Merch { medium, large, lp, .. }, stop) = (band.add_merch(), band.add_stop(0))
    _ = band.send_count(stop, "in", [line(lp, 3), line(large, 2, price: 9.5), line(medium, 1)])
    _ = band.count_out(stop, [(lp, 2), (medium, 0)])
    expect band.count_in(stop, []).status() == 204 and band.count_out(stop, []).status() == 204

    sheet = band.sheet(stop)
    for (field, values) in [
      ("count_in", ["1", "2", "3"]),
      ("price", ["25.00", "9.50", "30.00"]),
      ("count_out", ["0", "null", "2"]),
    ] {
      for at, value in values { expect sheet.json_at("lines.{at}.{field}") == value }
    }
  })
}

test "a giveaway that's sent again after a lost reply is entered once" {
  with_server(() => {
    band = new_band()
    (Merch { medium, .. }, stop) = (band.add_merch(), band.add_stop(0))
    phone = Band { ..band, seller: band.seller.with_header("idempotency-key", "k") }
    _ = simulate(only: [:lost_reply], () => phone.enter(stop, "giveaway", medium, 1))
    expect phone.enter(stop, "giveaway", medium, 1).status() == 201
    expect band.sheet(stop).int_at("lines.0.given_away") == 1
  })
}

// ## Settlements

test "settling saves what the draft showed, and takes what's gone from the van" {
  with_server(() => {
    band = new_band()
    (merch, stop) = (band.add_merch(), band.add_stop(0))
    band.play_usual_night(merch, stop)
    draft = band.settlement(stop)
    expect draft.json_at("settled_at") == "null" and band.van() == [100, 0, 30]

    settled = band.settle(stop)
    expect settled.status() == 201 and band.van() == [77, 0, 25]
    expect band.settlement(stop).body == settled.body
    for reply in [draft, settled] {
      expect reply.int_at("lines.0.sold") == 20 and reply.int_at("lines.1.sold") == 5
      expect reply.json_at("cuts.apparel") == `{"sales":485.00,"percent":20.00,"amount":97.00}`
      expect reply.json_at("cuts.music") == `{"sales":150.00,"percent":10.00,"amount":15.00}`
      expect reply.json_at("venue_cut") == "112.00" and reply.json_at("band_keeps") == "518.00"
      expect reply.json_at("over_or_short") == "-5.00"
    }
  })
}

test "a night isn't settled until its sheet makes sense, and the van had what was sold" {
  with_server(() => {
    band = new_band()
    (Merch { lp, .. }, stop) = (band.add_merch(), band.add_stop(0))
    _ = band.count_in(stop, [(lp, 10)])
    expect band.settle(stop).text_at("code") == "no_takings"
    _ = band.set_takings(stop, 100, 60)
    expect band.settle(stop).text_at("code") == "not_counted_out"
    expect band.settle(stop).text_at("field") == lp
    _ = band.count_out(stop, [(lp, 11)])
    expect band.settle(stop).text_at("code") == "more_out_than_in"
    _ = band.count_out(stop, [(lp, 8)])
    discount = band.enter(stop, "discount", lp, 61).text_at("id")
    expect band.settle(stop).text_at("code") == "discount_over_sales"
    _ = band.remove_entry(stop, discount)
    expect band.settle(stop).contains("more from the van")
    _ = band.load([(lp, 10)])
    expect band.settle(stop).status() == 201 and band.van() == [0, 0, 8]
  })
}

test "a night isn't settled without its count in" {
  with_server(() => {
    band = new_band()
    (Merch { medium, lp, .. }, stop) = (band.add_merch(), band.add_stop(0))
    _ = band.load([(medium, 100), (lp, 10)])
    _ = band.set_takings(stop, 200, 1375)
    nothing_counted = band.settle(stop)
    expect nothing_counted.status() == 409 and nothing_counted.text_at("code") == "not_counted_in"

    // The records sold out and the shirts were topped up, so neither count out looks too high.
    _ = band.enter(stop, "addition", medium, 10)
    _ = band.count_out(stop, [(medium, 7), (lp, 0)])
    for (sku_id, units) in [(medium, 40), (lp, 10)] {
      refused = band.settle(stop)
      expect refused.text_at("code") == "not_counted_in" and refused.text_at("field") == sku_id
      _ = band.count_in(stop, [(sku_id, units)])
    }

    expect band.settle(stop).json_at("venue_cut") == "245.00" and band.van() == [57, 0, 0]
  })
}

test "a settled night stays as it is until a manager reopens it" {
  with_server(() => {
    band = new_band()
    (merch, stop) = (band.add_merch(), band.add_stop(0))
    band.play_usual_night(merch, stop)
    settled = band.settle(stop)
    entry = band.sheet(stop).text_at("entries.0.id")
    for reply in [
      band.count_in(stop, [(merch.lp, 1)]),
      band.count_out(stop, [(merch.lp, 1)]),
      band.enter(stop, "giveaway", merch.lp, 1),
      band.remove_entry(stop, entry),
      band.set_takings(stop, 1, 1),
      band.settle(stop),
      band.manager.delete(stop.path),
    ] {
      expect reply.text_at("code") == "settled"
    }

    _ = band.manager.patch(stop.path, `{"cut_percent":{"music":50}}`)
    expect band.seller.delete("{stop.path}/settlement").status() == 403
    expect band.settlement(stop).body == settled.body

    expect band.reopen(stop).status() == 204 and band.van() == [100, 0, 30]
    _ = band.count_out(stop, [(merch.lp, 16)])
    expect band.settle(stop).json_at("cuts.music.amount") == "60.00" and band.van() == [77, 0, 26]
  })
}

test "an item's new kind changes the plan at once, and a settled night once it's settled again" {
  with_server(() => {
    tour = short_tour()
    tour.change_shirt(`{"kind":"music"}`)
    expect tour.band.settlement(tour.a).json_at("venue_cut") == "390.00"
    expect tour.planned("saves") == "832.50"

    expect tour.band.reopen(tour.a).status() == 204
    expect tour.band.settle(tour.a).json_at("venue_cut") == "195.00"
  })
}

test "a night that two people settle at once is settled once, with any giveaway that was accepted" {
  set_time_limit(120s)
  with_server(() => {
    band = new_band()
    (merch, stop) = (band.add_merch(), band.add_stop(0))
    band.play_usual_night(merch, stop)
    (first, second, giveaway) = simulate(
      only: [],
      () => tasks.all(
        () => band.settle(stop).status(),
        () => band.settle(stop).status(),
        () => band.enter(stop, "giveaway", merch.lp, 1).status(),
      ),
    )

    expect [first, second].sorted() == [201, 409] and band.van() == [77, 0, 25]
    sold = band.settlement(stop).int_at("lines.1.sold")
    expect (giveaway, sold) == (201, 4) or (giveaway, sold) == (409, 5)
  })
}

// ## Forecasts

test "each size's sales per attendee are projected over the stops that aren't settled" {
  with_server(() => {
    band = new_band()
    (merch, first) = (band.add_merch(), band.add_stop(0, attendance: 999))
    last = band.add_stop(4, attendance: 400)
    _ = band.add_stop(2, attendance: 500)
    band.play_usual_night(merch, first)
    _ = band.count_in(first, [(merch.large, 0)])
    expect band.forecast(merch.shirt).json_at("skus.0.learned") == "null"

    // The giveaways and the damage have left the van, but they aren't demand.
    _ = band.settle(first)
    forecast = band.forecast(merch.shirt)
    expect forecast.json_at("skus.0.learned") == `{"per_attendee":0.1,"sold":20,"attendees":200}`
    expect along_tour(forecast, 0, "demand") == [50, 40]
    expect along_tour(forecast, 0, "left") == [27, 0]
    expect along_tour(forecast, 0, "missed") == [0, 13]
    expect forecast.text_at("skus.0.runs_out_at") == last.id
    expect forecast.json_at("skus.1.learned") == "null"
    expect along_tour(band.forecast(merch.record), 0, "left") == [12, 2]

    _ = band.reopen(first)
    expect band.forecast(merch.shirt).json_at("skus.0.learned") == "null"
  })
}

test "a size that was only given away isn't taken for one that doesn't sell" {
  with_server(() => {
    band = new_band()
    (merch, stop) = (band.add_merch(), band.add_stop(0))
    band.play_usual_night(merch, stop)
    _ = band.load([(merch.large, 1)])
    _ = band.count_in(stop, [(merch.large, 1)])
    _ = band.enter(stop, "giveaway", merch.large, 1)
    _ = band.count_out(stop, [(merch.large, 0)])
    expect band.settle(stop).status() == 201
    expect band.forecast(merch.shirt).json_at("skus.1.learned") == "null"
  })
}

test "a night that runs out of a size doesn't lower its rate" {
  with_server(() => {
    band = new_band()
    (merch, first, second) = (band.add_merch(), band.add_stop(0), band.add_stop(1))
    band.play_usual_night(merch, first)
    _ = band.count_in(second, [(merch.medium, 2), (merch.lp, 2)])
    _ = band.count_out(second, [(merch.medium, 0), (merch.lp, 1)])
    _ = band.set_takings(second, 300, 80)
    for stop in [first, second] { _ = band.settle(stop) }
    expect band.forecast(merch.shirt).int_at("skus.0.learned.attendees") == 200
    expect band.forecast(merch.record).int_at("skus.0.learned.attendees") == 500
  })
}

// ## Reprints
// A shirt that's ordered as a scene begins ships as day 3 starts, and arrives as day 5 does.

test "a reprint is only ordered to a stop that takes parcels and that it reaches in time" {
  with_server(() => {
    band = new_band()
    Merch { shirt, medium, record, lp, .. } = band.add_merch()
    (early, good, closed) = (band.add_stop(4), band.add_stop(5), band.add_stop(6, false))
    expect band.order(shirt, early, [(medium, 50)]).text_at("code") == "arrives_too_late"
    expect band.order(shirt, closed, [(medium, 50)]).text_at("code") == "takes_no_parcels"
    expect band.order(record, good, [(lp, 50)]).text_at("code") == "not_reprintable"
    expect band.order(shirt, good, [(lp, 50)]).text_at("code") == "bad_sku"
    expect band.order(shirt, good, [(medium, 50)]).text_at("ships_at").starts_with("2027-03-04T09")

    listed = band.seller.get("{band.path}/reprints")
    expect listed.int_at("items.size") == 1 and listed.int_at("items.0.lines.0.units") == 50
  })
}

test "a stop can't change so that a reprint would miss it, until that has been redirected" {
  with_server(() => {
    band = new_band()
    Merch { shirt, medium, .. } = band.add_merch()
    (first, closed, second) = (band.add_stop(5), band.add_stop(6, false), band.add_stop(7))
    id = band.order(shirt, first, [(medium, 50)]).text_at("id")
    for change in [
      `{"accepts_parcels":false}`,
      `{"transit_days":3}`,
      times(day_at(4, hours: 10), day_at(5, hours: -1)).finish(),
    ] {
      refused = band.manager.patch(first.path, change)
      expect refused.status() == 409 and refused.contains("Redirect or cancel")
    }

    expect band.manager.delete(first.path).status() == 409
    expect band.redirect(id, closed).text_at("code") == "takes_no_parcels"
    expect band.redirect(id, second).status() == 204
    expect band.manager.delete(first.path).status() == 204

    // On day 6, boxes that are sent on can't be anywhere before day 8.
    (too_soon, later) = (band.add_stop(5), band.add_stop(8))
    move_clock(day * 6)
    expect band.redirect(id, too_soon).text_at("code") == "arrives_too_late"
    expect band.redirect(id, later).status() == 204
    expect band.manager.patch(later.path, `{"transit_days":3}`).status() == 409
  })
}

test "when a stop closes to parcels just as a reprint is ordered to it, one of them is refused" {
  set_time_limit(120s)
  with_server(() => {
    band = new_band()
    (Merch { shirt, medium, .. }, stop) = (band.add_merch(), band.add_stop(5))
    statuses = simulate(
      only: [],
      () => tasks.all(
        () => band.order(shirt, stop, [(medium, 50)]).status(),
        () => band.manager.patch(stop.path, `{"accepts_parcels":false}`).status(),
      ),
    )

    expect statuses == (201, 409) or statuses == (409, 200)
  })
}

test "a reprint joins the van once, and a canceled one never does" {
  with_server(() => {
    band = new_band()
    (Merch { shirt, medium, large, .. }, stop) = (band.add_merch(), band.add_stop(5))
    kept = band.order(shirt, stop, [(medium, 50), (large, 20)]).text_at("id")
    canceled = band.order(shirt, stop, [(medium, 7)]).text_at("id")
    expect band.cancel(canceled).status() == 204
    expect band.receive(canceled).status() == 404 and band.van() == [0, 0, 0]

    expect tasks.map_index(2, _ => band.receive(kept).status()).sorted() == [204, 409]
    expect band.van() == [50, 20, 0]
    expect band.cancel(kept).text_at("code") == "received"
    expect band.manager.patch(stop.path, `{"accepts_parcels":false}`).status() == 200
  })
}

test "a forecast counts a reprint from its stop on, until the band has left without it" {
  with_server(() => {
    band = new_band()
    (merch, first) = (band.add_merch(), band.add_stop(0))
    band.play_usual_night(merch, first)
    _ = band.settle(first)
    ahead = [4, 5, 6, 7].map(on_day => band.add_stop(on_day))
    id = band.order(merch.shirt, ahead[2], [(merch.medium, 30)]).text_at("id")
    _ = band.order(merch.shirt, ahead[2], [(merch.medium, 5), (merch.large, 9)])
    expect along_tour(band.forecast(merch.shirt), 0, "delivered") == [0, 0, 35, 0]

    // The boxes now come an hour after the doors open.
    slower = times(doors_at: day_at(6, hours: -1)).put("transit_days", 3)
    _ = band.manager.patch(ahead[2].path, slower.finish())
    expect along_tour(band.forecast(merch.shirt), 0, "left") == [57, 37, 17, 32]

    move_clock(day * 7)
    expect band.forecast(merch.shirt).text_at("overdue_reprints.0") == id
    expect along_tour(band.forecast(merch.shirt), 0, "left") == [57, 37, 17, 0]
    _ = band.receive(id)
    expect along_tour(band.forecast(merch.shirt), 0, "left") == [57, 37, 17, 27]
  })
}

// ## Plans

test "the plan reprints what the tour lacks from the first stop that the boxes can reach" {
  with_server(() => {
    band = new_band()
    (merch, first) = (band.add_merch(), band.add_stop(0))
    band.play_usual_night(merch, first)
    expect band.plan().text_at("items.0.verdict") == "unknown"
    _ = band.settle(first)
    expect band.plan().text_at("items.1.verdict") == "enough"

    // The van has 77 mediums, and each of these wants 50. The boxes are too late for the first, and
    // the second takes no parcels.
    _ = [band.add_stop(4, true, 500), band.add_stop(5, false, 500)]
    expect band.plan().text_at("items.0.verdict") == "out_of_reach"
    expect band.plan().json_at("items.0.order") == "null"
    (reached, _) = (band.add_stop(6, true, 500), band.add_stop(7, true, 500))

    plan = band.plan()
    expect plan.text_at("items.0.verdict") == "reprint"
    expect plan.json_at("items.0.skus.0.need") == `{"short":123,"reprint":100,"missed_anyway":23}`
    expect plan.json_at("items.0.skus.1.need") == "null"
    expect plan.text_at("items.0.ship_to.stop_id") == reached.id
    expect plan.text_at("items.0.ship_to.arrives_at").starts_with("2027-03-06T09")
    expect plan.text_at("items.0.ship_to.order_before") == "2027-03-02T19:00:00.000Z"
    expect plan.text_at("items.1.verdict") == "not_reprintable"
    expect plan.json_at("items.1.skus.0.need") == `{"short":25,"reprint":0,"missed_anyway":25}`

    // Following it leaves nothing more to order.
    expect band.follow_plan().status() == 201
    expect along_tour(band.forecast(merch.shirt), 0, "missed") == [0, 23, 0, 0]
    expect band.plan().json_at("items.0.skus.0.need")
      == `{"short":23,"reprint":0,"missed_anyway":23}`
  })
}

test "boxes can catch up where the band stays on after a show that's been settled" {
  with_server(() => {
    band = new_band()
    (merch, first) = (band.add_merch(), band.add_stop(0))
    band.play_usual_night(merch, first)
    _ = band.settle(first)
    band.move(first, leaves_at: day_at(5, hours: 3))
    _ = band.add_stop(6, false, 1000)

    plan = band.plan()
    expect plan.text_at("items.0.order.stop_id") == first.id
    expect plan.int_at("items.0.order.lines.0.units") == 23
    expect plan.text_at("items.0.ship_to.order_before") == "2027-03-01T12:00:00.000Z"
    expect plan.text_at("items.0.last_call.stop_id") == first.id
    expect plan.text_at("items.0.last_call.order_before") == "2027-03-01T12:00:00.000Z"
    move_clock(3h)
    expect band.plan().text_at("items.0.verdict") == "out_of_reach"
  })
}

test "the plan passes over a canceled show that can't be deleted, once it's closed to parcels" {
  with_server(() => {
    band = new_band()
    (merch, first) = (band.add_merch(), band.add_stop(0))
    band.play_usual_night(merch, first)
    _ = band.settle(first)
    (canceled, next) = (band.add_stop(6), band.add_stop(7, attendance: 1000))
    band.order_and_receive(merch.shirt, canceled, [(merch.medium, 1)])
    expect band.manager.delete(canceled.path).status() == 409

    // With no crowd, it could still be a day off where the band picks up its mail.
    _ = band.manager.patch(canceled.path, `{"expected_attendance":0}`)
    expect band.plan().text_at("items.0.order.stop_id") == canceled.id
    _ = band.manager.patch(canceled.path, `{"accepts_parcels":false}`)
    expect band.plan().text_at("items.0.order.stop_id") == next.id
  })
}

test "receiving a reprint doesn't make the plan order more, while an earlier night isn't settled" {
  with_server(() => {
    band = new_band()
    (merch, first) = (band.add_merch(), band.add_stop(0))
    band.play_usual_night(merch, first)
    _ = band.settle(first)

    // The van's 77 mediums run out on day 2. The boxes come an hour after the next doors open.
    _ = band.add_stop(2, attendance: 1000)
    reached = band.add_stop(5, attendance: 100)
    band.move(reached, doors_at: day_at(5, hours: -1))
    _ = band.add_stop(19, attendance: 500)
    id = band.follow_plan().text_at("id")
    move_clock(day * 5 + 1h)
    expect along_tour(band.forecast(merch.shirt), 0, "missed") == [23, 10, 0]

    expect band.receive(id).status() == 204
    expect band.plan().json_at("items.0.order") == "null"
    expect along_tour(band.forecast(merch.shirt), 0, "missed") == [23, 10, 0]
    expect band.forecast(merch.shirt).int_at("skus.0.in_van") == 127
  })
}

// Boxes that come `:early` reach the band before the first of the shows below, and those that are
// `:entered_late` are received after the last.
type Receipt = on_time | early | entered_late
data Boxes { units: Few, receipt: Receipt }
data PlayedNight { wanted: Few, boxes: Boxes, is_counted: Bool, is_settled: Bool }

// One fan in ten wants a shirt, just as the forecast expects.
test "the forecast knows what's left after the nights played, whichever of them are settled" (
  stock: Few,
  nights: [PlayedNight; 3],
) {
  set_time_limit(5m)
  with_server(() => {
    band = new_band()
    (Merch { shirt, medium, .. }, first) = (band.add_merch(), band.add_stop(0))
    _ = band.load([(medium, stock + 1)])
    band.play(first, medium, on_table: stock + 1, crowd: 10)
    _ = band.settle(first)

    played = List.filled_by(3, at => band.add_stop(6 + at, attendance: nights[at].wanted * 10))
    _ = band.add_stop(19, attendance: 0)
    var sent = List<(Int, Text)>()
    for at, night in nights {
      if night.boxes.units == 0 { continue }
      sent.push((at, band.order(shirt, played[at], [(medium, night.boxes.units)]).text_at("id")))
    }

    var in_van = stock
    move_clock(day * 6)
    for at, night in nights {
      for (to, id) in sent {
        Boxes { units, receipt } = nights[to].boxes
        if at != (if receipt is :early { 0 } else { to }) { continue }
        in_van += units
        if receipt is not :entered_late { expect band.receive(id).status() == 204 }
      }

      if night.is_counted or night.is_settled {
        band.play(played[at], medium, on_table: in_van, crowd: night.wanted * 10)
      }

      in_van -= min(in_van, night.wanted)
      move_clock(day)
    }

    for (to, id) in sent {
      if nights[to].boxes.receipt is :entered_late { expect band.receive(id).status() == 204 }
    }

    for at, night in nights {
      if night.is_settled { expect band.settle(played[at]).status() == 201 }
    }

    expect along_tour(band.forecast(shirt), 0, "left").last() == in_van
  })
}

// ## Nights that are counted but not settled

test "the plan believes last night's counts, before and after it's settled" {
  with_server(() => {
    MidTour { band, shirt, last_night, next } = mid_tour()
    band.count(last_night, shirt.medium, went_in: 100, came_out: 5)
    forecast = band.forecast(shirt.item)
    expect forecast.int_at("skus.0.in_van") == 100 and band.van() == [100]
    expect along_tour(forecast, 0, "demand") == [95, 30, 30]
    expect along_tour(forecast, 0, "missed") == [0, 25, 30]
    expect along_tour(forecast, 0, "left") == [5, 0, 0]
    expect band.planned_order() == (next.id, 55)

    _ = band.set_takings(last_night, 950, 2375)
    expect band.settle(last_night).status() == 201 and band.van() == [5]
    expect band.planned_order() == (next.id, 55)
  })
}

test "a size is forecast from the crowd until it has two counts that make sense" {
  with_server(() => {
    MidTour { band, shirt, last_night, next } = mid_tour()
    _ = band.count_out(next, [(shirt.medium, 0)])
    _ = band.count_in(last_night, [(shirt.medium, 100)])
    if each(false, true) { _ = band.count_out(last_night, [(shirt.medium, 101)]) }

    forecast = band.forecast(shirt.item)
    expect along_tour(forecast, 0, "demand") == [10, 30, 30]
    expect along_tour(forecast, 0, "left") == [90, 60, 30]
    expect band.plan().text_at("items.0.verdict") == "enough"
  })
}

test "a counted night's demand is all that left the van, with additions, giveaways and damage" {
  with_server(() => {
    MidTour { band, shirt, last_night, next } = mid_tour()
    band.count(last_night, shirt.medium, went_in: 60, came_out: 30)
    for (entry_type, units) in [("addition", 20), ("giveaway", 4), ("damage", 1)] {
      _ = band.enter(last_night, entry_type, shirt.medium, units)
    }

    forecast = band.forecast(shirt.item)
    expect along_tour(forecast, 0, "demand") == [50, 30, 30]
    expect along_tour(forecast, 0, "missed") == [0, 0, 10]
    expect along_tour(forecast, 0, "left") == [50, 20, 0]
    expect band.planned_order() == (next.id, 10)

    // All that went in may come out again.
    _ = band.count_out(last_night, [(shirt.medium, 80)])
    expect along_tour(band.forecast(shirt.item), 0, "demand") == [0, 30, 30]
  })
}

// With no count to go by, last night's crowd would want 10.
test "the forecast's query takes a night to be counted just when `Flow.once_counted` does" {
  with_server(() => {
    MidTour { band, shirt, last_night, .. } = mid_tour()
    flow = Flow { count_in: each(none, 0, 4), added: each(0, 2), count_out: each(none, 0, 4, 5, 7) }
    if flow.count_in is some(units) { _ = band.count_in(last_night, [(shirt.medium, units)]) }
    if flow.added > 0 {
      _ = band.enter(last_night, "addition", shirt.medium, flow.added)
    }

    if flow.count_out is some(units) { _ = band.count_out(last_night, [(shirt.medium, units)]) }
    _ = band.enter(last_night, "giveaway", shirt.medium, 1)
    expect along_tour(band.forecast(shirt.item), 0, "demand")[0] == (flow.once_counted() else 10)
  })
}

test "a counted night misses nothing, even if more left than the van is known to have had" {
  with_server(() => {
    MidTour { band, shirt, last_night, next } = mid_tour()
    band.count(last_night, shirt.medium, went_in: 130, came_out: 10)
    forecast = band.forecast(shirt.item)
    expect along_tour(forecast, 0, "demand") == [120, 30, 30]
    expect along_tour(forecast, 0, "missed") == [0, 30, 30]
    expect along_tour(forecast, 0, "left") == [0, 0, 0]
    expect forecast.text_at("skus.0.runs_out_at") == next.id
    expect band.plan().json_at("items.0.skus.0.need")
      == `{"short":60,"reprint":60,"missed_anyway":0}`
  })
}

test "the plan's order is enough, even if a show that's still to come has counts that are too high" {
  with_server(() => {
    MidTour { band, shirt, next, .. } = mid_tour()
    band.count(next, shirt.medium, went_in: 130, came_out: 10)
    expect band.planned_order() == (next.id, 30) and band.follow_plan().status() == 201
    expect band.plan().text_at("items.0.verdict") == "enough"
  })
}

test "a counted night can have sold boxes that were waiting there, and aren't yet marked received" {
  with_server(() => {
    MidTour { band, shirt, next, .. } = mid_tour()
    _ = band.order(shirt.item, next, [(shirt.medium, 60)])
    move_clock(day * 10 + 14h)
    band.count(next, shirt.medium, went_in: 150, came_out: 25)
    expect along_tour(band.forecast(shirt.item), 0, "left") == [90, 25, 0]
  })
}

test "a counted night's crowd doesn't round the demand at other shows, and other sizes keep it" {
  with_server(() => {
    band = new_band()
    (Merch { shirt, medium, large, .. }, first) = (band.add_merch(), band.add_stop(0))
    _ = band.load([(medium, 50), (large, 50)])
    for sku_id in [medium, large] { band.play(first, sku_id, on_table: 50, crowd: 100) }
    _ = band.settle(first)

    counted = band.add_stop(1, attendance: 15)
    _ = band.add_stop(2, attendance: 15)
    band.count(counted, medium, went_in: 10, came_out: 3)
    expect along_tour(band.forecast(shirt), 0, "demand") == [7, 2]
    expect along_tour(band.forecast(shirt), 1, "demand") == [2, 1]
  })
}

test "boxes that come mid-show and are sold there aren't counted on for the next show" {
  with_server(() => {
    MidTour { band, shirt, last_night, next } = mid_tour()
    band.move(last_night, leaves_at: day_at(3, hours: 3))
    band.order_and_receive(shirt.item, next, [(shirt.medium, 55)])
    _ = band.enter(last_night, "addition", shirt.medium, 55)
    band.count(last_night, shirt.medium, went_in: 100, came_out: 15)

    forecast = band.forecast(shirt.item)
    expect along_tour(forecast, 0, "delivered") == [40, 15, 0]
    expect along_tour(forecast, 0, "missed") == [0, 15, 30]
  })
}

test "boxes that were ordered after a night don't make up for a load that it lacks" {
  with_server(() => {
    MidTour { band, shirt, last_night, .. } = mid_tour()
    band.count(last_night, shirt.medium, went_in: 130, came_out: 10)
    expect band.receive(band.follow_plan().text_at("id")).status() == 204
    expect along_tour(band.forecast(shirt.item), 0, "left") == [0, 30, 0]
    expect band.plan().text_at("items.0.verdict") == "enough"
  })
}

test "boxes that were short leave the next show with less, though a change by hand has no date" {
  with_server(() => {
    MidTour { band, shirt, last_night, next } = mid_tour()
    band.count(last_night, shirt.medium, went_in: 100, came_out: 5)
    expect band.receive(band.follow_plan().text_at("id")).status() == 204
    _ = band.load([(shirt.medium, -10)])
    expect band.planned_order() == (next.id, 10)
  })
}

// Boxes that aren't sent `:to_that_stop` are sent to a later one, and the printer finishes early.
type Sent = to_that_stop | ahead_of_time | that_morning
data Delivery { units: Few, sent: Sent, comes_mid_show: Bool, is_entered_late: Bool }

data CountedNight { wanted: Few, gifts: Few, delivery: Delivery, by_hand: ByHand, is_settled: Bool }

test "the next show starts with what's really in the van, whichever counted nights are settled" (
  stock: Few,
  nights: [CountedNight; 3],
) {
  set_time_limit(5m)
  with_server(() => {
    band = new_band()
    (Shirt { item, medium }, first) = (band.add_shirt(loaded: stock + 1), band.add_stop(0))
    band.play(first, medium, on_table: stock + 1, crowd: 10)
    _ = band.settle(first)

    played = List.filled_by(3, at => band.add_stop(6 + at))
    next = band.add_stop(19, attendance: 0)
    var reprints = Map<Int, Text>()
    for at, night in nights {
      Delivery { units, sent, .. } = night.delivery
      if units == 0 or sent is :that_morning { continue }
      to = if sent is :to_that_stop { played[at] } else { next }
      reprints[at] = band.order(item, to, [(medium, units)]).text_at("id")
    }

    var in_van = stock, not_entered = List<Text>()
    move_clock(day * 6)
    for at, night in nights {
      Delivery { units, sent, comes_mid_show, is_entered_late } = night.delivery
      if units > 0 and sent is :that_morning {
        reprints[at] = band.order(item, next, [(medium, units)]).text_at("id")
      }

      if comes_mid_show { move_clock(12h) }
      if reprints.get(at) is some(id) {
        if is_entered_late { not_entered.push(id) } else { expect band.receive(id).status() == 204 }
        if comes_mid_show { _ = band.enter(played[at], "addition", medium, units) }
      }

      went_in = if comes_mid_show { in_van } else { in_van + units }
      gifts = min(in_van + units, night.gifts)
      if gifts > 0 { _ = band.enter(played[at], "giveaway", medium, gifts) }
      in_van = max(in_van + units - gifts - night.wanted, 0)
      band.count(played[at], medium, went_in, came_out: in_van)

      // Units can't be taken off the van's list while it lacks the boxes that they came in.
      move_clock(if comes_mid_show { 12h } else { day })
      by_hand = max(night.by_hand, -min(in_van, band.van()[0]))
      expect band.load([(medium, by_hand)]).status() == 204
      in_van += by_hand
    }

    for id in not_entered { expect band.receive(id).status() == 204 }
    for at, night in nights {
      _ = band.set_takings(played[at], 200, 0)
      if night.is_settled { expect band.settle(played[at]).status() == 201 }
    }

    forecast = band.forecast(item)
    expect along_tour(forecast, 0, "left").last() == in_van
    expect along_tour(forecast, 0, "missed").sum() == 0
  })
}

// ## Undoing a receipt

test "a manager can undo a receipt, and the reprint is on its way as it was" {
  with_server(() => {
    tour = mid_tour()
    (band, id) = (tour.band, tour.sell_and_reorder())
    lists = ["{band.path}/reprints", "{band.path}/van/changes"]
    before = lists.map(path => band.seller.get(path).body)
    expect band.receive(id).status() == 204 and band.van() == [60]
    expect band.seller.delete("{band.path}/reprints/{id}/receipt").status() == 403

    move_clock(day * 4)
    expect band.undo_receipt(id).status() == 204 and band.van() == [5]
    expect band.seller.get(lists[0]).json_at("items.0.received_at") == "null"
    expect lists.map(path => band.seller.get(path).body) == before
    expect along_tour(band.forecast(tour.shirt.item), 0, "delivered") == [55, 0]
    expect band.plan().text_at("items.0.verdict") == "enough"

    again = band.undo_receipt(id)
    expect again.status() == 409 and again.text_at("code") == "not_received"
    expect band.receive(id).status() == 204 and band.van() == [60]
  })
}

test "a receipt isn't undone while the van lacks its boxes, or they couldn't reach their stop" {
  with_server(() => {
    tour = mid_tour()
    (MidTour { band, shirt, next, .. }, id) = (tour, tour.sell_and_reorder())
    _ = band.receive(id)
    _ = band.load([(shirt.medium, -10)])
    lacking = band.undo_receipt(id)
    expect lacking.status() == 409 and lacking.text_at("code") == "not_in_van"
    expect lacking.text_at("field") == shirt.medium and band.van() == [50]
    _ = band.load([(shirt.medium, 10)])

    for (change, code) in [
      (`{"accepts_parcels":false}`, "takes_no_parcels"),
      (`{"accepts_parcels":true,"transit_days":8}`, "arrives_too_late"),
    ] {
      _ = band.manager.patch(next.path, change)
      refused = band.undo_receipt(id)
      expect refused.status() == 409 and refused.text_at("code") == code
      expect refused.contains("Change that stop") and band.van() == [60]
    }

    _ = band.manager.patch(next.path, `{"transit_days":2}`)
    expect band.undo_receipt(id).status() == 204 and band.van() == [5]
  })
}

test "a reprint whose receipt is undone can be overdue, redirected and canceled" {
  with_server(() => {
    tour = mid_tour()
    (band, id) = (tour.band, tour.sell_and_reorder())
    _ = band.receive(id)
    move_clock(day * 11)
    expect band.undo_receipt(id).status() == 204
    expect band.plan().text_at("overdue_reprints.0") == id
    expect band.redirect(id, band.add_stop(19)).status() == 204
    expect band.cancel(id).status() == 204
    expect band.undo_receipt(id).status() == 404 and band.van() == [5]
  })
}

type ReceiptStep = receive(Which) | undo(Which) | load(Which, ByHand) | accept_parcels(Bool)

// There are two reprints, and each has both sizes.
test "however often receipts are made and undone, boxes are in the van just while they're received" (
  steps: [ReceiptStep; 10],
) {
  set_time_limit(5m)
  with_server(() => {
    band = new_band()
    (Merch { shirt, medium, large, .. }, stop) = (band.add_merch(), band.add_stop(5))
    (sizes, boxes) = ([medium, large], [[1, 3], [2, 1]])
    ids = boxes.map(units => {
      band.order(shirt, stop, [(medium, units[0]), (large, units[1])]).text_at("id")
    })

    var received = [false, false], van = [0, 0], accepts_parcels = true
    for step in steps {
      match step {
        :receive(which) => {
          expect band.receive(ids[which]).status() == if received[which] { 409 } else { 204 }
          if not received[which] { van = [van[0] + boxes[which][0], van[1] + boxes[which][1]] }
          received[which] = true
        }
        :undo(which) => {
          without = [van[0] - boxes[which][0], van[1] - boxes[which][1]]
          is_allowed = received[which] and accepts_parcels and without.all(units => units >= 0)
          expect band.undo_receipt(ids[which]).status() == if is_allowed { 204 } else { 409 }
          if is_allowed {
            van = copy without
            received[which] = false
          }
        }
        :load(which, units) => if van[which] + units >= 0 {
          expect band.load([(sizes[which], units)]).status() == 204
          van[which] += units
        }
        :accept_parcels(accepts) => if not received.has(false) {
          change = json.object().put("accepts_parcels", accepts).finish()
          expect band.manager.patch(stop.path, change).status() == 200
          accepts_parcels = accepts
        }
      }

      expect band.van() == [van[0], van[1], 0]
      changes = band.seller.get("{band.path}/van/changes").body
      for which, id in ids {
        expect changes.count(id) == if received[which] { 2 } else { 0 }
      }
    }
  })
}

test "of two undos, a loss and a stop's closing that come at once, only those that fit are done" {
  set_time_limit(120s)
  with_server(() => {
    band = new_band()
    (Shirt { item, medium }, stop) = (band.add_shirt(loaded: 5), band.add_stop(5))
    id = band.order(item, stop, [(medium, 55)]).text_at("id")
    _ = band.receive(id)
    (first, second, loss, closing) = simulate(
      only: [],
      () => tasks.all(
        () => band.undo_receipt(id).status(),
        () => band.undo_receipt(id).status(),
        () => band.load([(medium, -10)]).status(),
        () => band.manager.patch(stop.path, `{"accepts_parcels":false}`).status(),
      ),
    )

    outcome = ([first, second].sorted(), loss, closing, band.van())
    expect outcome == ([204, 409], 409, 409, [5]) or outcome == ([409, 409], 204, 200, [50])
  })
}

// ## Large orders

test "a stadium tour's order is accepted, as is any up to 10,000,000 of a size" {
  with_server(() => {
    band = new_band()
    (Shirt { item, medium }, first) = (band.add_shirt(loaded: 5000), band.add_stop(0))
    move_clock(day)
    band.count(first, medium, went_in: 5000, came_out: 1000)
    _ = [band.set_takings(first, 60_000, 100_000), band.settle(first)]
    shows = List.filled_by(30, at => band.add_stop(11 + at, attendance: 60_000))
    expect band.planned_order() == (shows[0].id, 119_000)

    ordered = band.follow_plan()
    expect ordered.status() == 201 and band.plan().text_at("items.0.verdict") == "enough"
    expect band.receive(ordered.text_at("id")).status() == 204 and band.van() == [120_000]
    expect band.order(item, shows[0], [(medium, 10_000_000)]).status() == 201
    expect band.order(item, shows[0], [(medium, 10_000_001)]).status() == 400

    for reply in [
      band.count_in(shows[0], [(medium, 100_001)]),
      band.count_out(shows[0], [(medium, 100_001)]),
      band.enter(shows[0], "addition", medium, 100_001),
      band.load([(medium, 100_001)]),
    ] {
      expect reply.status() == 400
    }
  })
}

type Crowd = Int where 1 <= it <= 1_000_000

// Each fan wants ten shirts and the van is empty, so the plan orders up to 10,000,000.
test "the plan's order can be placed, received and undone, whatever the crowd" (crowd: Crowd) {
  set_time_limit(5m)
  with_server(() => {
    band = new_band()
    (Shirt { item, medium }, first) = (band.add_shirt(loaded: 10), band.add_stop(0))
    band.count(first, medium, went_in: 10, came_out: 0)
    _ = [band.set_takings(first, 1, 250), band.settle(first)]
    _ = band.add_stop(11, attendance: crowd)

    ordered = band.follow_plan()
    expect ordered.status() == 201
    id = ordered.text_at("id")
    expect band.receive(id).status() == 204 and band.van() == [crowd * 10]
    expect band.plan().text_at("items.0.verdict") == "enough"
    expect band.undo_receipt(id).status() == 204 and band.van() == [0]
    expect along_tour(band.forecast(item), 0, "delivered") == [crowd * 10]
    expect band.seller.get("{band.path}/reprints").int_at("items.0.lines.0.units") == crowd * 10
  })
}

// ## The printer's terms

test "the order is in whole packs, and is made up to the minimum with the least covered sizes" {
  with_server(() => {
    tour = short_tour()
    expect tour.verdict() == "reprint" and tour.order() == (tour.b.id, [0, 30, 7])
    expect tour.planned("cost") == "null" and tour.planned("saves") == "740.00"
    (needs, forecast) = (tour.planned("skus"), tour.band.forecast(tour.shirt).body)
    expect [0, 1, 2].map(at => tour.planned("skus.{at}.need.reprint")).join(" ") == "0 30 7"
    for (terms, units) in [
      (`{"pack":12}`, [0, 36, 12]),
      (`{"min_run":72}`, [0, 48, 24]),
      (`{"min_run":130}`, [12, 72, 48]),
    ] {
      tour.change_shirt(terms)
      expect tour.order() == (tour.b.id, copy units[..]) and tour.planned("saves") == "740.00"
      expect tour.planned("skus") == needs and tour.band.forecast(tour.shirt).body == forecast
    }

    tour.change_shirt(`{"unit_cost":5}`)
    expect tour.band.follow_plan().status() == 201 and tour.verdict() == "enough"
    for field in ["order", "cost", "saves", "last_call"] { expect tour.planned(field) == "null" }
  })
}

test "with no pack, the minimum is made up a unit at a time, and the first size wins a tie" {
  with_server(() => {
    tour = short_tour()
    tour.change_shirt(`{"min_run":38}`)
    expect tour.order().1 == [0, 31, 7]
    tour.change_shirt(`{"min_run":39}`)
    expect tour.order().1 == [0, 31, 8]
    tour.change_shirt(`{"min_run":null}`)
    expect tour.order().1 == [0, 30, 7]
  })
}

test "an order that's off the terms is recorded and counted on, and new terms leave it alone" {
  with_server(() => {
    tour = short_tour()
    tour.change_shirt(`{"pack":12,"min_run":72}`)
    expect tour.band.order(tour.shirt, tour.b, [(tour.sizes[1], 5)]).status() == 201
    expect tour.order() == (tour.b.id, [0, 48, 24]) and tour.planned("saves") == "640.00"

    reprints = tour.band.seller.get("{tour.band.path}/reprints").body
    tour.change_shirt(`{"pack":50,"min_run":500,"unit_cost":9,"notice_days":2}`)
    expect tour.band.seller.get("{tour.band.path}/reprints").body == reprints
  })
}

test "an order isn't worth it once it costs more than it saves, but is still shown" {
  with_server(() => {
    tour = short_tour()
    tour.change_shirt(`{"unit_cost":20}`)
    expect tour.planned("cost") == "740.00" and tour.verdict() == "reprint"
    tour.change_shirt(`{"pack":12,"min_run":72,"unit_cost":10.27}`)
    expect tour.planned("cost") == "739.44" and tour.verdict() == "reprint"
    for terms in [`{"unit_cost":10.28}`, `{"notice_days":8}`] {
      tour.change_shirt(terms)
      expect tour.planned("cost") == "740.16" and tour.verdict() == "not_worth_it"
      expect tour.order() == (tour.b.id, [0, 48, 24]) and tour.ships_to_b()
    }
  })
}

test "each show's saved sales are worth their price less its cut, and those missed anyway nothing" {
  with_server(() => {
    tour = short_tour()
    (manager, medium) = (tour.band.manager, "{tour.band.path}/skus/{tour.sizes[1]}")
    _ = manager.patch(medium, `{"price":19.99}`)
    _ = manager.patch(tour.d.path, `{"cut_percent":{"apparel":12.5}}`)
    expect tour.planned("saves") == "634.76"

    _ = manager.patch(medium, `{"price":25}`)
    _ = manager.patch(tour.d.path, `{"cut_percent":{"apparel":20}}`)
    tour.change_shirt(`{"print_days":13}`)
    expect tour.order() == (tour.e.id, [0, 20, 7]) and tour.planned("saves") == "540.00"
    expect tour.planned("skus.1.need.missed_anyway") == "10"
    expect tour.last_call() == (tour.e.id, tour.e.id, day_at(3))
  })
}

test "the last call is the latest deadline at any stop that takes parcels, and the earlier of a tie" {
  with_server(() => {
    tour = short_tour()
    expect tour.last_call() == (tour.d.id, tour.d.id, day_at(9))
    _ = tour.band.manager.patch(tour.d.path, `{"accepts_parcels":false}`)
    expect tour.last_call() == (tour.d.id, tour.c.id, day_at(5, hours: 5))
    expect tour.planned("last_call.venue") == `"C"`
    _ = tour.band.manager.patch(tour.c.path, `{"transit_days":6}`)
    expect tour.last_call() == (tour.d.id, tour.b.id, day_at(1, hours: 5))
    expect tour.order() == (tour.b.id, [0, 30, 7])
  })
}

test "the plan says to wait until the last call is within the item's notice" {
  with_server(() => {
    tour = short_tour()
    tour.change_shirt(`{"notice_days":9}`)
    expect tour.verdict() == "reprint"
    tour.change_shirt(`{"notice_days":8}`)
    expect tour.verdict() == "wait"
      and tour.order() == (tour.b.id, [0, 30, 7])
      and tour.ships_to_b()

    _ = tour.band.load([(tour.sizes[1], -11)])
    expect tour.verdict() == "reprint" and tour.order() == (tour.b.id, [0, 41, 7])
    expect tour.planned("saves") == "960.00"
    expect tour.last_call() == (tour.c.id, tour.c.id, day_at(5))
  })
}

// Once D's last call has passed, the plan gives up on its sales and goes by E's.
test "an order just before the last call saves every sale, and one just after it doesn't" {
  (delay, verdict, next_call, missed) =
    each((-1m, "reprint", day_at(9), [0, 0, 0, 0]), (1m, "wait", day_at(13), [0, 0, 10, 0]))
  with_server(() => {
    tour = short_tour()
    tour.change_shirt(`{"notice_days":1}`)
    expect tour.verdict() == "wait"
    move_clock(day * 9 + delay)
    expect tour.verdict() == verdict and tour.last_call().2 == next_call
    expect tour.band.order(tour.shirt, tour.d, [(tour.sizes[1], 30)]).status() == 201
    expect along_tour(tour.band.forecast(tour.shirt), 1, "missed") == missed
  })
}

// ## Counting the van

test "a count corrects each size that differs, and finds nothing when it's sent again" {
  with_server(() => {
    tour = short_tour()
    (band, (small, medium, large)) = (tour.band, tour.s_m_l())
    (before, count) = (band.changes(), [(large, 55), (small, 28), (medium, 50)])
    reply = band.count_van(count, note: "day off")
    expect findings(reply) == [(53, 55, 2), (30, 28, -2), (50, 50, 0)]
    expect List.filled_by(3, at => reply.text_at("lines.{at}.sku_id")) == [large, small, medium]
    expect band.van() == [28, 50, 55]

    after = band.changes()
    added = after.filter(change => not before.has(change)).sorted_by(change => change.units)
    expect added.map(change => (change.sku_id, change.units)) == [(small, -2), (large, 2)]
    for change in added {
      expect change.note == "day off" and change.stop_id is none and change.reprint_id is none
    }

    expect findings(band.count_van(count, note: "day off"))
      == [(55, 55, 0), (28, 28, 0), (50, 50, 0)]
    expect band.changes() == after
  })
}

test "a count changes the plan, but not other sizes, a settlement or what's been learned" {
  with_server(() => {
    tour = short_tour()
    (band, (_, medium, _)) = (tour.band, tour.s_m_l())
    settlement = band.settlement(tour.a).body
    expect tour.order() == (tour.b.id, [0, 30, 7])

    expect findings(band.count_van([(medium, 39)])) == [(50, 39, -11)]
    expect band.van() == [30, 39, 53] and tour.order() == (tour.b.id, [0, 41, 7])
    expect band.settlement(tour.a).body == settlement
    forecast = band.forecast(tour.shirt)
    for at, sold in [10, 40, 30] {
      expect forecast.int_at("skus.{at}.learned.sold") == sold
      expect forecast.int_at("skus.{at}.learned.attendees") == 1000
    }
  })
}

test "a count may find none of a size, or have no lines" {
  with_server(() => {
    tour = short_tour()
    (band, (_, _, large)) = (tour.band, tour.s_m_l())
    expect findings(band.count_van([(large, 0)])) == [(53, 0, -53)]
    expect band.van() == [30, 50, 0] and tour.order() == (tour.b.id, [0, 30, 60])

    before = band.changes()
    expect findings(band.count_van([])).is_empty() and band.changes() == before
  })
}

test "a count's difference may be more than a change by hand may have" {
  with_server(() => {
    tour = short_tour()
    (band, (_, medium, _)) = (tour.band, tour.s_m_l())
    band.order_and_receive(tour.shirt, tour.b, [(medium, 119_000)])
    expect findings(band.count_van([(medium, 100)])) == [(119_050, 100, -118_950)]
    expect band.van() == [30, 100, 53]
    expect findings(band.count_van([(medium, 100_000)])) == [(100, 100_000, 99_900)]
  })
}

test "a count that's refused changes nothing, even for its good lines" {
  with_server(() => {
    (tour, rival) = (short_tour(), new_band("bo"))
    (band, (small, medium, _)) = (tour.band, tour.s_m_l())
    before = band.changes()
    for bad in [(medium, -1), (medium, 100_001), (small, 28), (rival.add_merch().medium, 1)] {
      expect band.count_van([(small, 28), bad]).status() == 400
    }

    fraction = json.object().put("sku_id", medium).put("units", 1.5).finish()
    body = json.object().raw_list("lines", [json.encode(line(small, 28)), fraction])
    expect band.seller.post("{band.path}/van/count", body.finish()).status() == 400
    expect band.count_van([(small, 28)], note: "n".repeat(201)).status() == 400
    expect Band { ..band, seller: rival.manager }.count_van([(small, 28)]).status() == 404
    expect band.van() == [30, 50, 53] and band.changes() == before
  })
}

test "only a count's differences use up the tour's lines" {
  with_server(() => {
    band = new_band()
    (Merch { medium, large, lp, .. }, played) = (band.add_merch(), band.add_morning_stop("A", -1))
    with db.Pool = db.new_pool(), db.Db = test_db.of_scene() {
      db.transaction(tx => tx.execute("""
        insert into van_change (tour_id, sku_id, units)
        select tour_id, id, 0 from sku, generate_series(1, 19999) where size = 'LP'
        """))
    }

    band.count(played, lp, went_in: 0, came_out: 0)
    expect band.count_van([(medium, 1), (large, 1)]).text_at("code") == "over_quota"
    expect band.van() == [0, 0, 0]
    expect band.count_van([(medium, 1), (large, 0), (lp, 0)]).status() == 200
    expect band.count_van([(medium, 1), (large, 0), (lp, 0)]).status() == 200
    expect band.count_van([(medium, 2)]).text_at("code") == "over_quota"
    expect band.load([(medium, 1)]).text_at("code") == "over_quota" and band.van() == [1, 0, 0]

    // A correction for a late entry needs none, and uses none.
    band.count(played, medium, went_in: 5, came_out: 1)
    expect findings(band.count_van([(medium, 1)])) == [(1, 1, 0)]
  })
}

test "a count that's sent again after a lost reply still says what was missing" {
  with_server(() => {
    band = new_band()
    Shirt { medium, .. } = band.add_shirt(loaded: 50)
    phone = Band { ..band, seller: band.seller.with_header("idempotency-key", "k") }
    _ = simulate(only: [:lost_reply], () => phone.count_van([(medium, 39)]))
    expect findings(phone.count_van([(medium, 39)])) == [(50, 39, -11)] and band.van() == [39]
  })
}

test "a difference that's beyond 32 bits is one change" {
  set_time_limit(120s)
  with_server(() => {
    band = new_band()
    (Shirt { item, medium }, stop) = (band.add_shirt(loaded: 0), band.add_stop(8))
    for _ in 0..215 { band.order_and_receive(item, stop, [(medium, 10_000_000)]) }

    expect findings(band.count_van([(medium, 7)])) == [(2_150_000_000, 7, -2_149_999_993)]
    expect band.van() == [7] and band.changes().any(change => change.units == -2_149_999_993)
  })
}

test "a count doesn't find an unsettled night's sales missing, so they leave the van once" {
  with_server(() => {
    MidTour { band, shirt, last_night, next } = mid_tour()
    band.count(last_night, shirt.medium, went_in: 60, came_out: 30)
    for (entry_type, units) in [("addition", 20), ("giveaway", 4), ("damage", 1)] {
      _ = band.enter(last_night, entry_type, shirt.medium, units)
    }

    expect findings(band.count_van([(shirt.medium, 50)])) == [(50, 50, 0)]
    expect findings(band.count_van([(shirt.medium, 47)])) == [(50, 47, -3)]
    expect findings(band.count_van([(shirt.medium, 47)])) == [(47, 47, 0)]
    expect band.van() == [97] and band.planned_order() == (next.id, 13)

    _ = band.set_takings(last_night, 450, 1125)
    expect band.settle(last_night).status() == 201
    expect band.van() == [47] and band.planned_order() == (next.id, 13)
    expect findings(band.count_van([(shirt.medium, 47)])) == [(47, 47, 0)]

    expect band.reopen(last_night).status() == 204
    expect findings(band.count_van([(shirt.medium, 47)])) == [(47, 47, 0)]
  })
}

test "a count makes up a load that an unsettled night sold, and that was never recorded" {
  with_server(() => {
    MidTour { band, shirt, last_night, .. } = mid_tour()
    band.count(last_night, shirt.medium, went_in: 130, came_out: 10)
    expect findings(band.count_van([(shirt.medium, 10)])) == [(-20, 10, 30)]
    expect findings(band.count_van([(shirt.medium, 10)])) == [(10, 10, 0)]
    _ = band.set_takings(last_night, 1200, 3000)
    expect band.settle(last_night).status() == 201 and band.van() == [10]
  })
}

test "what's been carried in for tonight isn't expected in the van" {
  with_server(() => {
    tour = short_tour()
    (band, (small, medium, _)) = (tour.band, tour.s_m_l())
    move_clock(day * 6 - 2h)
    _ = [band.count_in(tour.b, [(medium, 20)]), band.enter(tour.b, "addition", medium, 5)]
    expect findings(band.count_van([(small, 30), (medium, 24)])) == [(30, 30, 0), (25, 24, -1)]
    expect band.van() == [30, 49, 53]
  })
}

test "when two people count the van as a night is settled, what's missing is taken off once" {
  set_time_limit(120s)
  with_server(() => {
    MidTour { band, shirt, last_night, .. } = mid_tour()
    band.count(last_night, shirt.medium, went_in: 60, came_out: 30)
    _ = band.set_takings(last_night, 300, 750)
    (first, second, settled) = simulate(
      only: [],
      () => tasks.all(
        () => findings(band.count_van([(shirt.medium, 65)])),
        () => findings(band.count_van([(shirt.medium, 65)])),
        () => band.settle(last_night).status(),
      ),
    )

    expect (first + second).sorted() == [(65, 65, 0), (70, 65, -5)]
    expect settled == 201 and band.van() == [65]
  })
}

// After a show, some units go astray, or turn up if it's negative. The van is then counted.
data AstrayNight { wanted: Few, gifts: Few, boxes: Few, astray: ByHand, is_settled: Bool }

test "a count finds just what went astray, whichever nights are settled before or after it" (
  stock: Few,
  nights: [AstrayNight; 3],
) {
  set_time_limit(5m)
  with_server(() => {
    band = new_band()
    (Shirt { item, medium }, first) = (band.add_shirt(loaded: stock + 1), band.add_stop(0))
    band.play(first, medium, on_table: stock + 1, crowd: 10)
    _ = band.settle(first)
    played = List.filled_by(3, at => band.add_stop(6 + at))
    next = band.add_stop(19, attendance: 0)

    var in_van: Int = stock
    move_clock(day * 6)
    for at, night in nights {
      gifts = min(in_van, night.gifts)
      if gifts > 0 { _ = band.enter(played[at], "giveaway", medium, gifts) }
      came_out = max(in_van - gifts - night.wanted, 0)
      band.count(played[at], medium, went_in: in_van, came_out)
      _ = band.set_takings(played[at], 200, 0)
      move_clock(day)
      if night.is_settled { expect band.settle(played[at]).status() == 201 }
      if night.boxes > 0 { band.order_and_receive(item, next, [(medium, night.boxes)]) }

      should_hold = came_out + night.boxes
      lost = min(night.astray, should_hold)
      in_van = should_hold - lost
      expect findings(band.count_van([(medium, in_van)])) == [(should_hold, in_van, -lost)]
      expect findings(band.count_van([(medium, in_van)])) == [(in_van, in_van, 0)]
    }

    expect along_tour(band.forecast(item), 0, "left").last() == in_van
    for at, night in nights {
      if not night.is_settled { expect band.settle(played[at]).status() == 201 }
    }

    expect band.van() == [in_van]
  })
}

test "a size isn't counted in the van while a night's counts of it are missing or impossible" {
  with_server(() => {
    tour = short_tour()
    (band, (small, medium, large)) = (tour.band, tour.s_m_l())
    move_clock(day * 6 + each(1h, day))
    band.count(tour.b, small, went_in: 10, came_out: 4)
    code = each("not_counted_in", "not_counted_out", "more_out_than_in")
    if code != "not_counted_in" { _ = band.count_in(tour.b, [(medium, 20)]) }
    if code != "not_counted_out" { _ = band.count_out(tour.b, [(medium, 21)]) }

    refused = band.count_van([(small, 23), (medium, 35)])
    expect refused.status() == 409 and refused.text_at("code") == code
    expect refused.contains(medium) and refused.contains("2027-03-07T09:00")
    expect band.van() == [30, 50, 53]

    // L is in neither count, so it stayed in the van.
    expect findings(band.count_van([(small, 23), (large, 52)])) == [(24, 23, -1), (53, 52, -1)]
    band.count(tour.b, medium, went_in: 20, came_out: 5)
    expect findings(band.count_van([(medium, 35)])) == [(35, 35, 0)]
  })
}

test "a show that has no counts yet doesn't have its sales taken for losses" {
  with_server(() => {
    MidTour { band, shirt, last_night, .. } = mid_tour()
    refused = band.count_van([(shirt.medium, 90)])
    expect refused.status() == 409 and refused.text_at("code") == "not_counted_in"
    expect refused.contains("2027-03-03T19:00") and band.van() == [100]
    has_agreed = each(false, true)
    if has_agreed {
      expect findings(band.count_van([(shirt.medium, 100)])) == [(100, 100, 0)]
    }

    expect findings(band.count_van([])).is_empty()

    // It's entered, or it was canceled, or it's settled with nothing sold.
    sold = match each(0..3) {
      0 => {
        band.count(last_night, shirt.medium, went_in: 50, came_out: 41)
        9
      }
      1 => {
        _ = band.manager.patch(last_night.path, `{"expected_attendance":0}`)
        0
      }
      else => {
        _ = [band.set_takings(last_night, 100, 0), band.settle(last_night)]
        0
      }
    }

    expected = if has_agreed { 100 } else { 100 - sold }
    expect findings(band.count_van([(shirt.medium, 90)])) == [(expected, 90, 90 - expected)]
  })
}

// ## What's entered after a count of the van

test "a count stands, even one that agreed, when an earlier night is corrected" {
  with_server(() => {
    tour = short_tour()
    (band, (_, medium, large), counted) = (tour.band, tour.s_m_l(), each(48, 50))
    expect findings(band.count_van([(medium, counted)])) == [(50, counted, counted - 50)]
    for _ in 0..2 {
      _ = [band.reopen(tour.a), band.count_out(tour.a, [(medium, 8), (large, 8)])]
      settled = band.settle(tour.a)
      expect settled.int_at("lines.1.sold") == 42 and settled.int_at("lines.2.sold") == 32
      expect band.van() == [30, counted, 51] and tour.added_up() == band.van()
      expect tour.order().1 == [0, 84 - counted, 13]
    }
  })
}

test "a count stands when a size is put on last night's sheet afterwards" {
  with_server(() => {
    tour = short_tour()
    (band, (small, medium, _)) = (tour.band, tour.s_m_l())
    (last_night, is_blank) = (band.add_morning_stop("Y", -1), each(false, true))
    if is_blank {
      _ = band.manager.patch(last_night.path, `{"expected_attendance":0}`)
    } else {
      band.count(last_night, small, went_in: 10, came_out: 5)
    }

    expect findings(band.count_van([(medium, 30)])) == [(50, 30, -20)]
    band.count(last_night, medium, went_in: 50, came_out: 30)
    expect along_tour(band.forecast(tour.shirt), 1, "left")[1] == 10
    if each(false, true) {
      expect findings(band.count_van([(medium, 30)])) == [(30, 30, 0)]
    }

    _ = band.set_takings(last_night, 500, 600)
    expect band.settle(last_night).int_at("lines.{if is_blank { 0 } else { 1 }}.sold") == 20
    expect band.van() == [if is_blank { 30 } else { 25 }, 30, 53] and tour.added_up() == band.van()
    expect tour.order().1 == [0, 50, 7]
  })
}

test "a show that the band hadn't left when the van was counted still takes its sales" {
  with_server(() => {
    tour = short_tour()
    (band, (_, medium, _)) = (tour.band, tour.s_m_l())
    tonight = band.add_morning_stop("T", 0)
    band.move(tonight, day_at(0, hours: -1), day_at(0, hours: 4))
    expect findings(band.count_van([(medium, 50)])) == [(50, 50, 0)]
    if each(false, true) { move_clock(day) }
    band.count(tonight, medium, went_in: 20, came_out: 5)
    _ = band.set_takings(tonight, 500, 375)
    expect band.settle(tonight).status() == 201 and band.van() == [30, 35, 53]
  })
}

test "a count stands when an earlier show is deleted" {
  with_server(() => {
    tour = short_tour()
    (band, (_, medium, _)) = (tour.band, tour.s_m_l())
    _ = band.count_van([(medium, 50)])
    expect band.reopen(tour.a).status() == 204 and band.manager.delete(tour.a.path).status() == 204
    expect band.van() == [40, 50, 83] and tour.added_up() == band.van()
  })
}

test "the forecast starts from a count, though an earlier night sold a load that wasn't recorded" {
  with_server(() => {
    MidTour { band, shirt, last_night, .. } = mid_tour()
    band.count(last_night, shirt.medium, went_in: 130, came_out: 10)
    _ = band.receive(band.follow_plan().text_at("id"))
    expect findings(band.count_van([(shirt.medium, 40)])) == [(40, 40, 0)]
    expect along_tour(band.forecast(shirt.item), 0, "left") == [0, 10, 0]
  })
}

test "a show's corrections are one line for each size, which is gone once they cancel out" {
  with_server(() => {
    tour = short_tour()
    (band, (_, medium, _)) = (tour.band, tour.s_m_l())
    _ = [band.count_van([(medium, 50)]), band.reopen(tour.a)]
    for (came_out, corrected) in [(8, 2), (13, -3), (51, -40), (10, 0)] {
      _ = band.count_out(tour.a, [(medium, came_out)])
      corrections = band.changes().filter(change => change.corrects_stop_id == tour.a.id)
      expect corrections.map(change => (change.sku_id, change.units, change.stop_id))
        == if corrected == 0 { [] } else { [(medium, corrected, none)] }
    }
  })
}

test "a count stands when a show is postponed and cleared, and its new night takes its sales" {
  with_server(() => {
    tour = short_tour()
    (band, (_, medium, _)) = (tour.band, tour.s_m_l())
    _ = band.count_van([(medium, 48)])
    band.move(tour.a, day_at(20), day_at(20, hours: 5))
    expect band.van()[1] == 48
    _ = band.reopen(tour.a)
    band.clear(tour.a, medium)
    expect band.van()[1] == 48

    move_clock(day * 21)
    band.count(tour.a, medium, went_in: 48, came_out: 3)
    expect band.settle(tour.a).status() == 201 and band.van()[1] == 3
  })
}

test "a show that turns out to have ended after a count moves the stock by just what then changes" {
  with_server(() => {
    tour = short_tour()
    (band, (_, medium, _)) = (tour.band, tour.s_m_l())
    _ = band.count_van([(medium, 48)])
    band.move(tour.a, day_at(-3), day_at(1))
    _ = [band.reopen(tour.a), band.count_out(tour.a, [(medium, 13)])]
    expect band.settle(tour.a).status() == 201 and band.van()[1] == 51
  })
}

test "a show that was dated too early leaves its sales in the van until that's counted again" {
  with_server(() => {
    tour = short_tour()
    (band, (_, medium, _)) = (tour.band, tour.s_m_l())
    expect band.count_van([(medium, 50)]).status() == 200
    misdated = band.add_morning_stop("Y", -1)
    band.count(misdated, medium, went_in: 20, came_out: 5)
    _ = band.set_takings(misdated, 500, 375)
    band.move(misdated, day_at(0, hours: -1), day_at(0, hours: 4))
    expect band.settle(misdated).int_at("lines.0.sold") == 15 and band.van() == [30, 50, 53]
    expect findings(band.count_van([(medium, 35)])) == [(50, 35, -15)]
  })
}

test "a change to an earlier night is refused if its correction would take the van below zero" {
  with_server(() => {
    tour = short_tour()
    (band, (_, medium, _)) = (tour.band, tour.s_m_l())
    expect band.count_van([(medium, 50)]).status() == 200 and band.reopen(tour.a).status() == 204
    band.count(tour.b, medium, went_in: 80, came_out: 0)
    _ = band.set_takings(tour.b, 500, 2000)
    expect band.settle(tour.b).status() == 201 and band.van()[1] == 10

    expect band.count_out(tour.a, [(medium, 21)]).status() == 409 and band.van()[1] == 10
    expect band.sheet(tour.a).int_at("lines.1.count_out") == 10
    expect band.count_out(tour.a, [(medium, 20)]).status() == 204 and band.van()[1] == 0
  })
}

test "a count stands when a show turns out to have been before it" {
  with_server(() => {
    tour = short_tour()
    (band, (_, medium, _)) = (tour.band, tour.s_m_l())
    if each(false, true) { _ = band.count_in(tour.b, [(medium, 20)]) }
    _ = band.count_van([(medium, 30)])
    band.count(tour.b, medium, went_in: 20, came_out: 5)
    _ = band.set_takings(tour.b, 500, 375)
    is_settled_first = each(false, true)
    if is_settled_first { _ = band.settle(tour.b) }
    band.move(tour.b, day_at(-1), day_at(-1, hours: 5))
    if not is_settled_first { _ = band.settle(tour.b) }
    expect band.van() == [30, 30, 53]
  })
}

test "a count stands when an earlier night is corrected and settled at the same time" {
  set_time_limit(120s)
  with_server(() => {
    MidTour { band, shirt, last_night, .. } = mid_tour()
    band.count(last_night, shirt.medium, went_in: 60, came_out: 30)
    _ = band.set_takings(last_night, 300, 750)
    (counted, _, settled) = simulate(
      only: [],
      () => tasks.all(
        () => band.count_van([(shirt.medium, 65)]).status(),
        () => band.count_out(last_night, [(shirt.medium, 25)]).status(),
        () => band.settle(last_night).status(),
      ),
    )

    expect counted == 200 and settled == 201 and band.van() == [65]
  })
}

type WhichShow = Int where 0 <= it <= 2
data Sold { size: Which, gone: Few, came_out: Few, is_out_first: Bool }

type SheetStep =
  | enter(Sold)
  | add(Which, Few)
  | remove_addition
  | clear(Which)
  | settle
  | delete_show

data ShowStep { show: WhichShow, step: SheetStep }

// A day ends with one more show played, and then maybe with a count of each size in the van.
data CountedDay { boxes: Few, astray: [ByHand?; 2], steps: [ShowStep; 4] }

// A show as the model has it. An addition has its id, its size and its units.
data ModelShow {
  stop: TestStop,
  counted: [Int?; 2] = [none, none],
  additions: List<(Text, Which, Int)> = [],
}

fn ModelShow.gone(self, size: Which) -> Int {
  (@counted[size] else 0) + @additions.sum(((_, of, units)) => if of == size { units } else { 0 })
}

fn Band.take_step(self, edit show: ModelShow, on_day: Int, sizes: [Text], step: SheetStep) {
  _ = @reopen(show.stop)
  match step {
    :enter(Sold { size, gone, came_out, is_out_first }) => {
      if is_out_first {
        expect @count_out(show.stop, [(sizes[size], came_out)]).status() == 204
      }

      @count(show.stop, sizes[size], went_in: gone + came_out, came_out)
      show.counted[size] = gone
    }
    :add(size, units) => if units > 0 and show.counted[size] is not none {
      show.additions.push(
        (@enter(show.stop, "addition", sizes[size], units).text_at("id"), size, units)
      )
    }
    :remove_addition => if show.additions.pop() is some((id, _, _)) {
      expect @remove_entry(show.stop, id).status() == 204
    }
    :clear(size) => if show.additions.all(((_, of, _)) => of != size) {
      @clear(show.stop, sizes[size])
      show.counted[size] = none
    }
    :settle => {
      _ = @set_takings(show.stop, 10, 0)
      expect @settle(show.stop).status() == 201
    }
    :delete_show => {
      expect @manager.delete(show.stop.path).status() == 204
      show = ModelShow { stop: @add_stop(on_day, attendance: 0) }
    }
  }
}

test "the van holds what was last counted, less just what later shows took" (
  days: [CountedDay; 3],
) {
  set_time_limit(5m)
  with_server(() => {
    band = new_band()
    (Merch { shirt, medium, large, .. }, first) = (band.add_merch(), band.add_stop(0))
    sizes = [medium, large]
    _ = band.load([(medium, 101), (large, 101)])
    for size in sizes { band.play(first, size, on_table: 5, crowd: 10) }
    _ = band.settle(first)
    var shows = List.filled_by(3, at => ModelShow { stop: band.add_stop(1 + at, attendance: 0) })
    next = band.add_stop(19, attendance: 0)

    // For each size, what the van holds, and how many shows were over when it was last counted.
    var held = [100, 100], played_by_count = [0, 0]
    move_clock(day)
    for today, CountedDay { boxes, astray, steps } in days {
      move_clock(day)
      if boxes > 0 { band.order_and_receive(shirt, next, [(medium, boxes)]) }

      held[0] += boxes
      for size in 0..2 {
        lost = astray[size] else continue
        counted = held[size] - lost
        expect findings(band.count_van([(sizes[size], counted)])) == [(held[size], counted, -lost)]
        held[size] = counted
        played_by_count[size] = today + 1
      }

      for ShowStep { show, step } in steps {
        before = [shows[show].gone(0), shows[show].gone(1)]
        band.take_step(edit shows[show], 1 + show, sizes, step)
        forecast = band.forecast(shirt)
        for size in 0..2 {
          if show >= played_by_count[size] { held[size] -= shows[show].gone(size) - before[size] }
          expect along_tour(forecast, size, "left").last() == held[size]
        }
      }
    }

    for at, edit show in shows { band.take_step(edit show, 1 + at, sizes, :settle) }
    expect band.van() == [held[0], held[1], 0]
  })
}

// ## Counting boxes that aren't marked received

test "a count is refused while its surplus may be a reprint, so the boxes go into the van once" {
  with_server(() => {
    tour = short_tour()
    (band, (small, medium, _)) = (tour.band, tour.s_m_l())
    id = band.order(tour.shirt, tour.b, [(medium, 30)]).text_at("id")
    for units in [80, 65] {
      refused = band.count_van([(small, 28), (medium, units)])
      expect refused.status() == 409 and refused.text_at("code") == "reprint_not_received"
      expect refused.text_at("field") == medium and refused.contains(id)
      expect band.van() == [30, 50, 53]
    }

    expect band.receive(id).status() == 204
    expect findings(band.count_van([(medium, 80)])) == [(80, 80, 0)] and band.van() == [30, 80, 53]
  })
}

test "a surplus that's under half of a reprint, or is of another size, is taken" {
  with_server(() => {
    tour = short_tour()
    (band, (_, medium, large)) = (tour.band, tour.s_m_l())
    _ = band.order(tour.shirt, tour.b, [(medium, 30)])
    expect findings(band.count_van([(medium, 64), (large, 90)])) == [(50, 64, 14), (53, 90, 37)]
  })
}

test "a surplus is put down to the reprint that's nearest to it, and can be loaded by hand" {
  with_server(() => {
    tour = short_tour()
    (band, (_, medium, _)) = (tour.band, tour.s_m_l())
    ids = [10, 30, 50].map(units => band.order(tour.shirt, tour.b, [(medium, units)]).text_at("id"))
    expect band.count_van([(medium, 79)]).contains(ids[1])
    _ = band.load([(medium, 29)])
    expect findings(band.count_van([(medium, 79)])) == [(79, 79, 0)]
  })
}

test "of two reprints that are as near, the first ordered is named, unless a sheet is blank" {
  with_server(() => {
    tour = short_tour()
    (band, (_, medium, _)) = (tour.band, tour.s_m_l())
    (first_units, second_units) = each((40, 20), (20, 40))
    first = band.order(tour.shirt, tour.b, [(medium, first_units)]).text_at("id")
    move_clock(1m)
    second = band.order(tour.shirt, tour.b, [(medium, second_units)]).text_at("id")
    refused = band.count_van([(medium, 80)])
    expect refused.status() == 409 and refused.text_at("code") == "reprint_not_received"
    expect refused.contains(first) and not refused.contains(second)

    _ = band.add_morning_stop("Y", -1)
    blank = band.count_van([(medium, 80)])
    expect blank.status() == 409 and blank.text_at("code") == "not_counted_in"
  })
}

test "a small surplus that was part of a reprint is in the van twice, until the next count" {
  with_server(() => {
    tour = short_tour()
    (band, (_, medium, _)) = (tour.band, tour.s_m_l())
    id = band.order(tour.shirt, tour.b, [(medium, 30)]).text_at("id")
    expect band.count_van([(medium, 64)]).status() == 200
    expect band.receive(id).status() == 204 and band.van() == [30, 94, 53]
    expect findings(band.count_van([(medium, 80)])) == [(94, 80, -14)]
  })
}

type BoxUnits = Int where 1 <= it <= 7
type Whereabouts = on_its_way | overdue | received | undone | canceled
data Shipment { units: [BoxUnits; 2], whereabouts: Whereabouts }

// Each reprint has both sizes, and every count is a few over or under for each.
test "no count takes in half of a reprint that's still to be received, and any other is taken" (
  shipments: [Shipment; 3],
  surpluses: [[ByHand; 2]; 6],
) {
  set_time_limit(5m)
  with_server(() => {
    band = new_band()
    Merch { shirt, medium, large, .. } = band.add_merch()
    (sizes, passed, ahead) = ([medium, large], band.add_stop(5, attendance: 0), band.add_stop(19))
    _ = band.load([(medium, 50), (large, 50)])
    var awaited = Map<Text, [BoxUnits; 2]>()
    for Shipment { units, whereabouts } in shipments {
      to = if whereabouts is :overdue { passed } else { ahead }
      id = band.order(shirt, to, [(medium, units[0]), (large, units[1])]).text_at("id")
      if whereabouts is :received | :undone { _ = band.receive(id) }
      if whereabouts is :undone { _ = band.undo_receipt(id) }
      if whereabouts is :canceled { _ = band.cancel(id) }
      if whereabouts is not :received | :canceled { awaited[id] = units }
    }

    move_clock(day * 7)
    for over in surpluses {
      before = band.van()
      counted = [before[0] + over[0], before[1] + over[1], 0]
      reply = band.count_van([(medium, counted[0]), (large, counted[1])])
      suspects = [0, 1].flat_map(size => awaited.filter_map((id, units) => {
        if over[size] * 2 >= units[size] { (sizes[size], id) } else { none }
      }))

      if suspects.is_empty() {
        expect reply.status() == 200 and band.van() == counted
      } else {
        expect reply.status() == 409 and band.van() == before
        expect suspects.any(((size, id)) => reply.text_at("field") == size and reply.contains(id))
      }
    }
  })
}

// ## Taking back a count on a sheet

test "counts that were entered at the wrong stop can be removed" {
  with_server(() => {
    tour = short_tour()
    (band, (_, medium, _)) = (tour.band, tour.s_m_l())
    band.count(tour.c, medium, went_in: 50, came_out: 30)
    for _ in 0..2 {
      band.clear(tour.c, medium)
      expect band.sheet(tour.c).int_at("lines.size") == 0
      expect along_tour(band.forecast(tour.shirt), 1, "demand")[1] == 20
      expect tour.order().1 == [0, 30, 7]
    }
  })
}

test "a count isn't removed by leaving out its units, with a price, or from a settled night" {
  with_server(() => {
    tour = short_tour()
    (band, (small, medium, _)) = (tour.band, tour.s_m_l())
    band.count(tour.c, medium, went_in: 50, came_out: 30)
    before = band.sheet(tour.c).body
    for way in ["in", "out"] {
      for bad in [
        SentLine { sku_id: medium, units: none },
        SentLine { sku_id: medium, units: none, price: 20 },
        line(medium, none, price: 20),
        line(medium, none, price: 0),
      ] {
        for stop in [tour.a, tour.c] {
          expect band.send_count(stop, way, [line(small, 1), bad]).status() == 400
        }
      }

      refused = band.remove_count(tour.a, way, medium)
      expect refused.status() == 409 and refused.text_at("code") == "settled"
      expect band.remove_count(tour.c, way, tour.shirt).text_at("code") == "bad_sku"
    }

    expect band.sheet(tour.c).body == before
  })
}

test "a postponed show that's been cleared isn't settled on its old count out" {
  with_server(() => {
    tour = short_tour()
    (band, (_, medium, _)) = (tour.band, tour.s_m_l())
    postponed = band.add_morning_stop("Y", -1)
    band.count(postponed, medium, went_in: 40, came_out: 40)
    band.move(postponed, day_at(20), day_at(20, hours: 5))
    band.clear(postponed, medium)
    expect tour.order().1 == [0, 50, 22]

    _ = [band.count_in(postponed, [(medium, 50)]), band.set_takings(postponed, 500, 500)]
    refused = band.settle(postponed)
    expect refused.status() == 409 and refused.text_at("code") == "not_counted_out"
  })
}

data SetCount { is_in: Bool, units: [Few?; 2] }
type SheetEdit = set(SetCount) | give_away(Which) | remove_entry

// The price list changes before each edit, which shows when a night first mentioned a size.
test "a sheet has just the sizes that still have a count or an entry" (edits: [SheetEdit; 10]) {
  set_time_limit(5m)
  with_server(() => {
    band = new_band()
    (Merch { medium, large, .. }, stop) = (band.add_merch(), band.add_stop(0))
    sizes = [medium, large]
    var went_in: [Few?; 2] = [none, none], came_out: [Few?; 2] = [none, none]
    var entries = List<(Text, Which)>(), prices: [Int?; 2] = [none, none]
    for price, change in edits {
      for size in sizes {
        _ = band.manager.patch(
          "{band.path}/skus/{size}",
          json.object().put("price", price).finish(),
        )
      }

      match change {
        :set(SetCount { is_in, units }) => {
          sent = [0, 1].map(size => line(sizes[size], units[size]))
          expect band.send_count(stop, if is_in { "in" } else { "out" }, sent).status() == 204
          if is_in { went_in = units } else { came_out = units }
        }
        :give_away(size) =>
          entries.push((band.enter(stop, "giveaway", sizes[size], 1).text_at("id"), size))
        :remove_entry => if entries.pop() is some((id, _)) {
          expect band.remove_entry(stop, id).status() == 204
        }
      }

      sheet = band.sheet(stop)
      var listed = 0
      for size in 0..2 {
        if went_in[size] is none
            and came_out[size] is none
            and entries.all(((_, of)) => of != size) {
          prices[size] = none
          continue
        }

        kept = prices[size] else price
        prices[size] = kept
        expect sheet.text_at("lines.{listed}.sku_id") == sizes[size]
        expect sheet.json_at("lines.{listed}.price") == "{kept}.00"
        expect sheet.json_at("lines.{listed}.count_in") == json.encode(went_in[size])
        expect sheet.json_at("lines.{listed}.count_out") == json.encode(came_out[size])
        listed += 1
      }

      expect sheet.int_at("lines.size") == listed and sheet.int_at("entries.size") == entries.size
    }
  })
}

// ## Writes that take no body

test "a receipt or a settling that's sent with a field is refused, and changes nothing" {
  with_server(() => {
    tour = short_tour()
    (band, (_, medium, _)) = (tour.band, tour.s_m_l())
    id = band.order(tour.shirt, tour.b, [(medium, 30)]).text_at("id")
    receipt = "{band.path}/reprints/{id}/receipt"
    expect band.seller.post(receipt, lines([(medium, 10)]).finish()).status() == 400
    expect band.seller.get("{band.path}/reprints").json_at("items.0.received_at") == "null"
    expect band.van() == [30, 50, 53]
    expect band.seller.post(receipt, `{}`).status() == 204 and band.van() == [30, 80, 53]

    _ = band.reopen(tour.a)
    expect band.seller.post("{tour.a.path}/settlement", `{"cash": 100}`).status() == 400
    expect band.settlement(tour.a).json_at("settled_at") == "null"
  })
}

test "an empty body or object is taken whatever its content type, and nothing else is" {
  with_server(() => {
    band = new_band()
    (Shirt { item, medium }, stop) = (band.add_shirt(loaded: 0), band.add_stop(5))
    receipt = "{band.path}/reprints/{band.order(item, stop, [(medium, 30)]).text_at("id")}/receipt"
    body_type: scenarios.BodyType = each(:json, :form, :text)
    for body in [`{"lines":null}`, `{"":0}`, `[{"units":10}]`, "units=10", `{}{"units":10}`] {
      expect band.seller.post(receipt, body, body_type).status() == 400 and band.van() == [0]
    }

    for body in ["", "\n", `{}`, " \{ \}\n"] {
      expect band.seller.post(receipt, body, body_type).status() == 204 and band.van() == [30]
      expect band.manager.call("DELETE", receipt, body, body_type).status() == 204
    }
  })
}

// ## What the database refuses
// These send statements that no route does, as a new handler might if it forgot a check.

test "the database keeps a settled night's sheet closed" {
  with_server(() => {
    band = new_band()
    (merch, settled, open) = (band.add_merch(), band.add_stop(0), band.add_stop(1))
    band.play_usual_night(merch, settled)
    _ = band.settle(settled)
    expect breaks("settlement_is_final", "update settlement set attendance = 1")

    expect breaks(
      "line_joins_an_open_night",
      """
        insert into line (tour_id, stop_id, sku_id, price)
        select tour_id, {settled.id}::uuid, id, price from sku where size = 'L'
        """,
    )
    expect breaks("line_changes_on_an_open_night", "update line set price = 1")

    expect breaks(
      "entry_joins_an_open_night",
      """
        insert into entry (tour_id, stop_id, sku_id, type, units, note)
        select tour_id, stop_id, sku_id, 'giveaway', 1, '' from line
        """,
    )
    expect breaks("entry_changes_on_an_open_night", "update entry set note = 'later'")
    expect breaks("entry_leaves_an_open_night", "delete from entry where type = 'giveaway'")

    expect breaks("takings_changes_on_an_open_night", "update takings set cash = 1")
    expect breaks("takings_leaves_an_open_night", "delete from takings")

    // Nor can a row be moved off a settled night, or on to one.
    expect breaks(
      "takings_changes_on_an_open_night",
      "update takings set stop_id = {open.id}::uuid",
    )
    _ = band.enter(open, "giveaway", merch.lp, 1)
    expect breaks(
      "entry_changes_on_an_open_night",
      "update entry set stop_id = {settled.id}::uuid where stop_id = {open.id}::uuid",
    )

    // An open night's sheet goes with its stop.
    _ = band.set_takings(open, 1, 1)
    expect band.manager.delete(open.path).status() == 204
  })
}

test "the database keeps a settled night's empty line" {
  with_server(() => {
    band = new_band()
    (Merch { lp, .. }, stop) = (band.add_merch(), band.add_stop(0))
    _ = [band.count_in(stop, [(lp, 0)]), band.set_takings(stop, 1, 0)]
    expect band.settle(stop).status() == 201
    expect breaks("line_leaves_an_open_night", "delete from line")
  })
}

test "the database makes a settled night take just what's gone from the van" {
  with_server(() => {
    band = new_band()
    (merch, settled, open) = (band.add_merch(), band.add_stop(0), band.add_stop(1))
    for stop in [settled, open] { band.play_usual_night(merch, stop) }
    _ = band.settle(settled)

    rule = "settled_night_leaves_the_van"
    expect breaks(rule, "delete from van_change where stop_id is not null")
    expect breaks(rule, "update van_change set units = units - 1 where stop_id is not null")
    expect breaks(rule, """
      insert into settlement (tour_id, stop_id, settled_at, attendance, statement)
      select tour_id, {open.id}::uuid, settled_at, attendance, statement from settlement
      """)

    expect breaks(rule, """
      insert into van_change (tour_id, stop_id, sku_id, units)
      select tour_id, stop_id, {merch.large}::uuid, 1 from settlement
      """)
  })
}

test "the database puts a reprint in the van when it's received, and not before" {
  with_server(() => {
    band = new_band()
    Merch { shirt, medium, large, .. } = band.add_merch()
    id = band.order(shirt, band.add_stop(5), [(medium, 50)]).text_at("id")

    rule = "received_reprint_joins_the_van"
    expect breaks(rule, "update reprint set received_at = now()")
    expect breaks(rule, """
      insert into van_change (tour_id, reprint_id, sku_id, units)
      select tour_id, reprint_id, sku_id, units from reprint_line
      """)

    expect band.receive(id).status() == 204
    expect breaks(rule, "update van_change set units = 51")
    expect breaks(rule, "update reprint set received_at = null")
    expect breaks(rule, """
      insert into van_change (tour_id, reprint_id, sku_id, units)
      select tour_id, id, {large}::uuid, 1 from reprint
      """)
  })
}

test "the database keeps a tour's stops from overlapping" {
  with_server(() => {
    band = new_band()
    (first, _) = (band.add_stop(0), band.add_stop(1))
    expect breaks(
      "new_stop_overlaps_none",
      """
        insert into stop (tour_id, venue, doors_at, leaves_at, expected_attendance, apparel_cut,
          music_cut, other_cut, accepts_parcels, transit_days)
        select tour_id, venue, doors_at + interval '1 hour', leaves_at - interval '1 hour',
          0, 0, 0, 0, true, 0
        from stop where id = {first.id}::uuid
        """,
    )
    expect breaks(
      "changed_stop_overlaps_none",
      "update stop set leaves_at = '2027-03-02T19:00:00.000001Z' where id = {first.id}::uuid",
    )

    // Another band may play on the same night.
    other = new_band("bo")
    expect other.manager.post("{other.path}/stops", stop_json(0)).status() == 201
  })
}

test "when two stops are added for the same night at once, one of them is refused" {
  with_server(() => {
    band = new_band()
    statuses =
      tasks.map_index(2, _ => band.manager.post("{band.path}/stops", stop_json(0)).status())
    expect statuses.sorted() == [201, 409]
  })
}

test "the database lets nobody leave a crew that has an unused invitation" {
  with_server(() => {
    band = new_band()
    _ = invite(band.manager, band.path, "seller")
    expect breaks("removal_ends_invitations", "delete from st_seat where role = 'seller'")
  })
}

// ## Every route

fn set_up_band(name: Str) -> Customer {
  band = new_band(name)
  (spare_id, spare) = add_account("{name}-spare")
  spare_seat = "{band.path}/crew/{spare_id}"
  _ = join(spare, invite(band.manager, band.path, "manager"))
  merch = band.add_merch()
  _ = band.manager.post(
    "{band.path}/items",
    `{"name":"Poster","kind":"other","skus":[{"size":"A2","price":10}]}`,
  )
  _ = band.manager.post("{band.path}/items/{merch.shirt}/skus", `{"size":"S","price":25}`)
  _ = band.load([(merch.medium, 50), (merch.large, 50), (merch.lp, 50)])
  _ = band.count_van([(merch.medium, 50), (merch.large, 48)])
  changes = "{band.path}/van/changes"
  _ = band.seller.get("{changes}?after={band.seller.get("{changes}?limit=1").text_at("next")}")

  last_night = band.add_stop(0)
  band.play_usual_night(merch, last_night)
  settled_at = band.settle(last_night).text_at("settled_at")

  tonight = band.add_stop(1)
  _ = band.send_count(tonight, "in", [line(merch.medium, 20, price: 25)])
  for entry_type in ["addition", "giveaway", "damage", "discount"] {
    _ = band.enter(tonight, entry_type, merch.medium, 1)
  }

  mistake = band.enter(tonight, "damage", merch.medium, 2).text_at("id")
  _ = band.remove_entry(tonight, mistake)
  _ = band.count_out(tonight, [(merch.medium, 10)])
  _ = band.set_takings(tonight, 100, 224)
  _ = band.manager.delete(band.add_stop(2).path)

  reprint = band.order(merch.shirt, band.add_stop(19), [(merch.medium, 10)]).text_at("id")
  _ = band.redirect(reprint, band.add_stop(20))
  _ = [band.receive(reprint), band.undo_receipt(reprint)]

  tour = band.path.trim_prefix("/tours/")
  Customer {
    people: [band.manager, band.seller],
    // These also cover a route that's added later, and that nobody lists below.
    never_changes: [
      ([band.seller], "select * from item where tour_id = {tour}"),
      ([band.seller], "select * from sku where tour_id = {tour}"),
      ([band.seller], "select * from stop where tour_id = {tour}"),
      ([band.seller], "select id, item_id, stop_id, ships_at from reprint where tour_id = {tour}"),
      ([band.seller], "select * from reprint_line where tour_id = {tour}"),
      ([band.seller], "select * from st_seat where tenant = {tour}"),

      // A seller may settle that night again if a manager has reopened it, so this names the time.
      (
        [band.seller],
        """
          select * from settlement left join sale using (tour_id, stop_id)
          where stop_id = {last_night.id}::uuid and settled_at = {settled_at}::text::timestamptz
          order by sku_id
          """,
      ),
    ],
    refused: [
      (band.seller, "PUT DELETE /tours/:tour/crew/*"),
      (band.seller, "POST /tours/:tour/invitations"),
      (band.seller, "POST PATCH /tours/:tour/items/* /tours/:tour/skus/*"),
      (band.seller, "POST PATCH DELETE /tours/:tour/stops /tours/:tour/stops/:id"),
      (band.seller, "DELETE /tours/:tour/stops/:stop/settlement"),
      (
        band.seller,
        "POST PUT DELETE /tours/:tour/reprints/* except /tours/:tour/reprints/:id/receipt",
      ),
      (band.seller, "DELETE /tours/:tour/reprints/:id/receipt"),
    ],
    leavers: [(spare, band.manager.new_request("DELETE", spare_seat, ""))],
  }
}

// This finds each route by itself, and fails if one band can see or change another's data. If it
// can't make a request work, send that route one in the set-up.
test "each route keeps bands apart" {
  set_time_limit(5m)
  access_test.run(
    with_server,
    set_up_band,
    [
      :shared_input("POST /join", "token"),  // An invitation works for whoever has it.
      :untested("/accounts/*"),              // The next test has these.
    ],
    read_rows: test_db.rows,
  )
}

// This finds each route by itself too. A handler that ignored the body would get as far as a 404,
// or save something.
test "every write refuses a field that it doesn't know" {
  with_server(() => {
    band = new_band()
    (merch, stop) = (band.add_merch(), band.add_stop(0))
    var careless = List<Text>()
    for (method, pattern) in scenarios.served_routes() {
      if method == "GET" { continue }
      path = pattern
        .replace("/tours/:tour", band.path)
        .replace("/accounts/:id", "/accounts/999")
        .replace(":account", "999")
        .replace("/items/:id", "/items/{merch.shirt}")
        .replace("/skus/:id", "/skus/{merch.medium}")
        .replace(":stop", stop.id)
        .replace(":id", stop.id)
      caller = if path.starts_with("/accounts") { admin() } else { band.manager }
      if caller.call(method, path, `{"unheard_of":1}`).status() != 400 {
        careless.push("{method} {pattern}")
      }
    }

    expect careless == []
  })
}

// The test above can't run its queries around these routes.
test "a seller can't add a stop, and entries and settling leave the prices and the deals alone" {
  with_server(() => {
    band = new_band()
    (merch, stop) = (band.add_merch(), band.add_stop(0))
    before = ["items", "stops"].map(list => band.manager.get("{band.path}/{list}").body)
    expect band.seller.post("{band.path}/stops", stop_json(1)).status() == 403
    discount = band.enter(stop, "discount", merch.lp, 5)
    expect discount.status() == 201
    expect ["items", "stops"].map(list => band.manager.get("{band.path}/{list}").body) == before

    expect band.remove_entry(stop, discount.text_at("id")).status() == 204
    band.play_usual_night(merch, stop)
    expect band.settle(stop).status() == 201
    expect ["items", "stops"].map(list => band.manager.get("{band.path}/{list}").body) == before
  })
}

// Staff replace tokens, which would sign a band's crew out partway through the test above. So their
// routes have a set-up of their own.
fn set_up_member(name: Str) -> Customer {
  (_, member) = add_account(name)
  (_, clerk) = add_account("{name}-clerk", role: "staff")
  _ = member.post("/tours", json.object().put("name", name).finish())
  Customer { people: [member], staff: [admin(), clerk], staff_only: ["/accounts/*"] }
}

test "only staff can use the routes for accounts" {
  set_time_limit(5m)
  access_test.run(with_server, set_up_member, [:untested("/tours/:tour/*"), :untested("/join")])
}

test "an outsider, even on the staff, is told the same of a tour as of one that doesn't exist" {
  with_server(() => {
    (band, rival) = (new_band("ann"), new_band("bo"))
    (_, clerk) = add_account("clerk", role: "staff")
    (merch, stop) = (band.add_merch(), band.add_stop(0))
    band.play_usual_night(merch, stop)
    _ = band.settle(stop)

    no_tour = "/tours/tenant:{"0".repeat(32)}"
    for outsider in [rival.manager, clerk, admin()] {
      expect not outsider.get("/tours").contains(band.path.trim_prefix("/tours/"))
      for path in ["crew", "items", "van", "reprint-plan", "stops/{stop.id}/settlement"] {
        (real, made_up) = (outsider.get("{band.path}/{path}"), outsider.get("{no_tour}/{path}"))
        expect real.status() == 404 and made_up.status() == 404 and real.body == made_up.body
      }
    }

    // Nor does a route of their own tour say that the night is settled, or that the SKU exists.
    (own_stop, no_id) = (rival.add_stop(0), "00000000-0000-4000-8000-000000000000")
    settle = [stop.id, no_id].map(id => rival.seller.post("{rival.path}/stops/{id}/settlement", ""))
    expect settle[0].status() == 404 and settle[0].body == settle[1].body
    count = [merch.lp, no_id].map(id => rival.count_in(own_stop, [(id, 1)]))
    expect count[0].status() == 400 and count[0].body == count[1].body
  })
}

// A search takes about a minute on Postgres, so all 128 seeds would hold up a release.
type FewSeeds = request_search.Seed where it < 8

test "no run of requests gets a 500" (seed: FewSeeds) {
  set_time_limit(10m)

  // A band's requests to these are all refused. The next test sends them as staff.
  request_search.run(with_server, seed, set_up_band, except: [
    "POST /accounts",
    "POST /accounts/:id/token",
  ])
}

fn set_up_band_with_staff(name: Str) -> Customer {
  Customer { people: set_up_band(name).people + set_up_member(name).staff }
}

type OneSeed = request_search.Seed where it < 1

test "no run of requests gets a 500 with staff among the callers" (seed: OneSeed) {
  set_time_limit(10m)

  // One seed is too few to reopen a night, which the search above does.
  request_search.run(with_server, seed, set_up_band_with_staff, except: [
    "DELETE /tours/:tour/stops/:stop/settlement",
  ])
}
