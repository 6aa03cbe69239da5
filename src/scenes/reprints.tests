// Ordering and receiving reprints. A shirt that's ordered as a scene begins ships as day 3 starts,
// and arrives as day 5 does.
import json
import tasks
import server/scenarios { day, move_clock }
import ../main { with_server }
import ./helpers { ByHand, Merch, Shirt, Which, along_tour, day_at, new_band, times }
import ./sample_tours { MidTour, mid_tour }

with main

// ## Ordering

test "a reprint is only ordered to a stop that takes parcels and that it reaches in time" {
  with_server(() => {
    band = new_band()
    Merch { shirt, medium, record, lp, .. } = band.add_merch()
    (early, good, closed) = (band.add_stop(4), band.add_stop(5), band.add_stop(6, false))
    expect band.order(shirt, early, [(medium, 50)]).text_at("code") == "arrives_too_late"
    expect band.order(shirt, closed, [(medium, 50)]).text_at("code") == "takes_no_parcels"
    expect band.order(record, good, [(lp, 50)]).text_at("code") == "not_reprintable"
    expect band.order(shirt, good, [(lp, 50)]).text_at("code") == "bad_sku"
    expect band.order(shirt, good, [(medium, 50)]).text_at("ships_at").starts_with("2027-03-04T09")

    listed = band.seller.get("{band.path}/reprints")
    expect listed.int_at("items.size") == 1 and listed.int_at("items.0.lines.0.units") == 50
  })
}

test "a stop can't change so that a reprint would miss it, until that has been redirected" {
  with_server(() => {
    band = new_band()
    Merch { shirt, medium, .. } = band.add_merch()
    (first, closed, second) = (band.add_stop(5), band.add_stop(6, false), band.add_stop(7))
    id = band.order(shirt, first, [(medium, 50)]).text_at("id")
    for change in [
      `{"accepts_parcels":false}`,
      `{"transit_days":3}`,
      times(day_at(4, hours: 10), day_at(5, hours: -1)).finish(),
    ] {
      refused = band.manager.patch(first.path, change)
      expect refused.status() == 409 and refused.contains("Redirect or cancel")
    }

    expect band.manager.delete(first.path).status() == 409
    expect band.redirect(id, closed).text_at("code") == "takes_no_parcels"
    expect band.redirect(id, second).status() == 204
    expect band.manager.delete(first.path).status() == 204

    // On day 6, boxes that are sent on can't be anywhere before day 8.
    (too_soon, later) = (band.add_stop(5), band.add_stop(8))
    move_clock(day * 6)
    expect band.redirect(id, too_soon).text_at("code") == "arrives_too_late"
    expect band.redirect(id, later).status() == 204
    expect band.manager.patch(later.path, `{"transit_days":3}`).status() == 409
  })
}

test "when a stop closes to parcels just as a reprint is ordered to it, one of them is refused" {
  set_time_limit(120s)
  with_server(() => {
    band = new_band()
    (Merch { shirt, medium, .. }, stop) = (band.add_merch(), band.add_stop(5))
    statuses = simulate(
      only: [],
      () => tasks.all(
        () => band.order(shirt, stop, [(medium, 50)]).status(),
        () => band.manager.patch(stop.path, `{"accepts_parcels":false}`).status(),
      ),
    )

    expect statuses == (201, 409) or statuses == (409, 200)
  })
}

// ## Receipts

test "a reprint joins the van once, and a canceled one never does" {
  with_server(() => {
    band = new_band()
    (Merch { shirt, medium, large, .. }, stop) = (band.add_merch(), band.add_stop(5))
    kept = band.order(shirt, stop, [(medium, 50), (large, 20)]).text_at("id")
    canceled = band.order(shirt, stop, [(medium, 7)]).text_at("id")
    expect band.cancel(canceled).status() == 204
    expect band.receive(canceled).status() == 404 and band.van() == [0, 0, 0]

    expect tasks.map_index(2, _ => band.receive(kept).status()).sorted() == [204, 409]
    expect band.van() == [50, 20, 0]
    expect band.cancel(kept).text_at("code") == "received"
    expect band.manager.patch(stop.path, `{"accepts_parcels":false}`).status() == 200
  })
}

test "a manager can undo a receipt, and the reprint is on its way as it was" {
  with_server(() => {
    tour = mid_tour()
    (band, id) = (tour.band, tour.sell_and_reorder())
    lists = ["{band.path}/reprints", "{band.path}/van/changes"]
    before = lists.map(path => band.seller.get(path).body)
    expect band.receive(id).status() == 204 and band.van() == [60]
    expect band.seller.delete("{band.path}/reprints/{id}/receipt").status() == 403

    move_clock(day * 4)
    expect band.undo_receipt(id).status() == 204 and band.van() == [5]
    expect band.seller.get(lists[0]).json_at("items.0.received_at") == "null"
    expect lists.map(path => band.seller.get(path).body) == before
    expect along_tour(band.forecast(tour.shirt.item), 0, "delivered") == [55, 0]
    expect band.plan().text_at("items.0.verdict") == "enough"

    again = band.undo_receipt(id)
    expect again.status() == 409 and again.text_at("code") == "not_received"
    expect band.receive(id).status() == 204 and band.van() == [60]
  })
}

test "a receipt isn't undone while the van lacks its boxes, or they couldn't reach their stop" {
  with_server(() => {
    tour = mid_tour()
    (MidTour { band, shirt, next, .. }, id) = (tour, tour.sell_and_reorder())
    _ = band.receive(id)
    _ = band.load([(shirt.medium, -10)])
    lacking = band.undo_receipt(id)
    expect lacking.status() == 409 and lacking.text_at("code") == "not_in_van"
    expect lacking.text_at("field") == shirt.medium and band.van() == [50]
    _ = band.load([(shirt.medium, 10)])

    for (change, code) in [
      (`{"accepts_parcels":false}`, "takes_no_parcels"),
      (`{"accepts_parcels":true,"transit_days":8}`, "arrives_too_late"),
    ] {
      _ = band.manager.patch(next.path, change)
      refused = band.undo_receipt(id)
      expect refused.status() == 409 and refused.text_at("code") == code
      expect refused.contains("Change that stop") and band.van() == [60]
    }

    _ = band.manager.patch(next.path, `{"transit_days":2}`)
    expect band.undo_receipt(id).status() == 204 and band.van() == [5]
  })
}

test "a reprint whose receipt is undone can be overdue, redirected and canceled" {
  with_server(() => {
    tour = mid_tour()
    (band, id) = (tour.band, tour.sell_and_reorder())
    _ = band.receive(id)
    move_clock(day * 11)
    expect band.undo_receipt(id).status() == 204
    expect band.plan().text_at("overdue_reprints.0") == id
    expect band.redirect(id, band.add_stop(19)).status() == 204
    expect band.cancel(id).status() == 204
    expect band.undo_receipt(id).status() == 404 and band.van() == [5]
  })
}

type ReceiptStep = receive(Which) | undo(Which) | load(Which, ByHand) | accept_parcels(Bool)

// There are two reprints, and each has both sizes.
test "however often receipts are made and undone, boxes are in the van just while they're received" (
  steps: [ReceiptStep; 10],
) {
  set_time_limit(5m)
  with_server(() => {
    band = new_band()
    (Merch { shirt, medium, large, .. }, stop) = (band.add_merch(), band.add_stop(5))
    (sizes, boxes) = ([medium, large], [[1, 3], [2, 1]])
    ids = boxes.map(units => {
      band.order(shirt, stop, [(medium, units[0]), (large, units[1])]).text_at("id")
    })

    var received = [false, false], van = [0, 0], accepts_parcels = true
    for step in steps {
      match step {
        :receive(which) => {
          expect band.receive(ids[which]).status() == if received[which] { 409 } else { 204 }
          if not received[which] { van = [van[0] + boxes[which][0], van[1] + boxes[which][1]] }
          received[which] = true
        }
        :undo(which) => {
          without = [van[0] - boxes[which][0], van[1] - boxes[which][1]]
          is_allowed = received[which] and accepts_parcels and without.all(units => units >= 0)
          expect band.undo_receipt(ids[which]).status() == if is_allowed { 204 } else { 409 }
          if is_allowed {
            van = copy without
            received[which] = false
          }
        }
        :load(which, units) => if van[which] + units >= 0 {
          expect band.load([(sizes[which], units)]).status() == 204
          van[which] += units
        }
        :accept_parcels(accepts) => if not received.has(false) {
          change = json.object().put("accepts_parcels", accepts).finish()
          expect band.manager.patch(stop.path, change).status() == 200
          accepts_parcels = accepts
        }
      }

      expect band.van() == [van[0], van[1], 0]
      changes = band.seller.get("{band.path}/van/changes").body
      for which, id in ids {
        expect changes.count(id) == if received[which] { 2 } else { 0 }
      }
    }
  })
}

test "of two undos, a loss and a stop's closing that come at once, only those that fit are done" {
  set_time_limit(120s)
  with_server(() => {
    band = new_band()
    (Shirt { item, medium }, stop) = (band.add_shirt(loaded: 5), band.add_stop(5))
    id = band.order(item, stop, [(medium, 55)]).text_at("id")
    _ = band.receive(id)
    (first, second, loss, closing) = simulate(
      only: [],
      () => tasks.all(
        () => band.undo_receipt(id).status(),
        () => band.undo_receipt(id).status(),
        () => band.load([(medium, -10)]).status(),
        () => band.manager.patch(stop.path, `{"accepts_parcels":false}`).status(),
      ),
    )

    outcome = ([first, second].sorted(), loss, closing, band.van())
    expect outcome == ([204, 409], 409, 409, [5]) or outcome == ([409, 409], 204, 200, [50])
  })
}
