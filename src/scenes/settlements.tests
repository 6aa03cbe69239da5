// Settling a night, and reopening it.
import tasks
import ../main { with_server }
import ./helpers { Merch, new_band }
import ./sample_tours { short_tour }

with main

test "settling saves what the draft showed, and takes what's gone from the van" {
  with_server(() => {
    band = new_band()
    (merch, stop) = (band.add_merch(), band.add_stop(0))
    band.play_usual_night(merch, stop)
    draft = band.settlement(stop)
    expect draft.json_at("settled_at") == "null" and band.van() == [100, 0, 30]

    settled = band.settle(stop)
    expect settled.status() == 201 and band.van() == [77, 0, 25]
    expect band.settlement(stop).body == settled.body
    for reply in [draft, settled] {
      expect reply.int_at("lines.0.sold") == 20 and reply.int_at("lines.1.sold") == 5
      expect reply.json_at("cuts.apparel") == `{"sales":485.00,"percent":20.00,"amount":97.00}`
      expect reply.json_at("cuts.music") == `{"sales":150.00,"percent":10.00,"amount":15.00}`
      expect reply.json_at("venue_cut") == "112.00" and reply.json_at("band_keeps") == "518.00"
      expect reply.json_at("over_or_short") == "-5.00"
    }
  })
}

test "a night isn't settled until its sheet makes sense, and the van had what was sold" {
  with_server(() => {
    band = new_band()
    (Merch { lp, .. }, stop) = (band.add_merch(), band.add_stop(0))
    _ = band.count_in(stop, [(lp, 10)])
    expect band.settle(stop).text_at("code") == "no_takings"
    _ = band.set_takings(stop, 100, 60)
    expect band.settle(stop).text_at("code") == "not_counted_out"
    expect band.settle(stop).text_at("field") == lp
    _ = band.count_out(stop, [(lp, 11)])
    expect band.settle(stop).text_at("code") == "more_out_than_in"
    _ = band.count_out(stop, [(lp, 8)])
    discount = band.enter(stop, "discount", lp, 61).text_at("id")
    expect band.settle(stop).text_at("code") == "discount_over_sales"
    _ = band.remove_entry(stop, discount)
    expect band.settle(stop).contains("more from the van")
    _ = band.load([(lp, 10)])
    expect band.settle(stop).status() == 201 and band.van() == [0, 0, 8]
  })
}

test "a night isn't settled without its count in" {
  with_server(() => {
    band = new_band()
    (Merch { medium, lp, .. }, stop) = (band.add_merch(), band.add_stop(0))
    _ = band.load([(medium, 100), (lp, 10)])
    _ = band.set_takings(stop, 200, 1375)
    nothing_counted = band.settle(stop)
    expect nothing_counted.status() == 409 and nothing_counted.text_at("code") == "not_counted_in"

    // The records sold out and the shirts were topped up, so neither count out looks too high.
    _ = band.enter(stop, "addition", medium, 10)
    _ = band.count_out(stop, [(medium, 7), (lp, 0)])
    for (sku_id, units) in [(medium, 40), (lp, 10)] {
      refused = band.settle(stop)
      expect refused.text_at("code") == "not_counted_in" and refused.text_at("field") == sku_id
      _ = band.count_in(stop, [(sku_id, units)])
    }

    expect band.settle(stop).json_at("venue_cut") == "245.00" and band.van() == [57, 0, 0]
  })
}

test "a settled night stays as it is until a manager reopens it" {
  with_server(() => {
    band = new_band()
    (merch, stop) = (band.add_merch(), band.add_stop(0))
    band.play_usual_night(merch, stop)
    settled = band.settle(stop)
    entry = band.sheet(stop).text_at("entries.0.id")
    for reply in [
      band.count_in(stop, [(merch.lp, 1)]),
      band.count_out(stop, [(merch.lp, 1)]),
      band.enter(stop, "giveaway", merch.lp, 1),
      band.remove_entry(stop, entry),
      band.set_takings(stop, 1, 1),
      band.settle(stop),
      band.manager.delete(stop.path),
    ] {
      expect reply.text_at("code") == "settled"
    }

    _ = band.manager.patch(stop.path, `{"cut_percent":{"music":50}}`)
    expect band.seller.delete("{stop.path}/settlement").status() == 403
    expect band.settlement(stop).body == settled.body

    expect band.reopen(stop).status() == 204 and band.van() == [100, 0, 30]
    _ = band.count_out(stop, [(merch.lp, 16)])
    expect band.settle(stop).json_at("cuts.music.amount") == "60.00" and band.van() == [77, 0, 26]
  })
}

test "an item's new kind changes the plan at once, and a settled night once it's settled again" {
  with_server(() => {
    tour = short_tour()
    tour.change_shirt(`{"kind":"music"}`)
    expect tour.band.settlement(tour.a).json_at("venue_cut") == "390.00"
    expect tour.planned("saves") == "832.50"

    expect tour.band.reopen(tour.a).status() == 204
    expect tour.band.settle(tour.a).json_at("venue_cut") == "195.00"
  })
}

test "a night that two people settle at once is settled once, with any giveaway that was accepted" {
  set_time_limit(120s)
  with_server(() => {
    band = new_band()
    (merch, stop) = (band.add_merch(), band.add_stop(0))
    band.play_usual_night(merch, stop)
    (first, second, giveaway) = simulate(
      only: [],
      () => tasks.all(
        () => band.settle(stop).status(),
        () => band.settle(stop).status(),
        () => band.enter(stop, "giveaway", merch.lp, 1).status(),
      ),
    )

    expect [first, second].sorted() == [201, 409] and band.van() == [77, 0, 25]
    sold = band.settlement(stop).int_at("lines.1.sold")
    expect (giveaway, sold) == (201, 4) or (giveaway, sold) == (409, 5)
  })
}
