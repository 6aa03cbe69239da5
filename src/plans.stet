// Tells the manager what to reprint now, and which stop to send it to.
import json { Json }
import uuid { Uuid }
import server/db { Tx }
import server/http
import server/verbs { Verbs }
import ./access { Crew }
import ./forecasts { Outlook }
import ./items { Item, Sku }
import ./projection { Shortfall }
import ./shipping
import ./stops { Stop }

pub fn add_routes(edit router: http.Router<Text>) {
  router.query("GET /tours/:tour/reprint-plan", show_plan)
}

type Verdict =
  | enough
  | reprint
  | out_of_reach     // It will run short, but no reprint can catch up in time to help.
  | not_reprintable  // It will run short, and has no print_days.
  | unknown          // No size is known to run short, but some have no sales to go by.

// `short` is the sales that are missed with no new reprint, and `missed_anyway` is those that are
// missed before one can be on sale.
data Need { short: Int, reprint: Int, missed_anyway: Int }
data SkuPlan { sku_id: Uuid, size: Text, need: Need? }

// The plan's stop holds for an order that's placed before `order_before`.
data ShipTo { stop_id: Uuid, venue: Text, arrives_at: Moment, order_before: Moment }

// The body to send to POST /reprints.
data Order { item_id: Uuid, stop_id: Uuid, lines: List<OrderLine> }
data OrderLine { sku_id: Uuid, units: Int }

data ItemPlan {
  item_id: Uuid,
  name: Text,
  verdict: Verdict,
  skus: List<SkuPlan>,
  ship_to: ShipTo? = none,
  order: Order? = none,
}

SkuPlan is Json { writes_null = true }
ItemPlan is Json { writes_null = true }

data Plan is Json { items: List<ItemPlan>, overdue_reprints: List<Uuid> }

fn show_plan(crew: Crew, edit tx: Tx) -> Plan {
  now = Clock.now()
  all_items = items.all(crew, edit tx)
  outlook = Outlook.load(crew, edit tx, all_items, now)

  // These include the settled stops, since the band may stay on at one for some days.
  route = stops.all(crew, edit tx)
  Plan {
    items: all_items.map(item => plan_item(item, outlook, route, now)),
    overdue_reprints: outlook.overdue(),
  }
}

fn plan_item(item: Item, outlook: Outlook, route: [Stop], now: Moment) -> ItemPlan {
  catching_up = catch_up(item, outlook, route, now)
  first_show = catching_up?.first_show else outlook.ahead.size
  skus = item.skus.map(sku => SkuPlan {
    sku_id: sku.id.value,
    size: sku.size,
    need: need_of(sku, outlook, first_show),
  })

  plan = ItemPlan { item_id: item.id.value, name: item.name, verdict: verdict_on(item, skus), skus }
  if plan.verdict is not :reprint { return plan }

  ship_to =
    catching_up?.ship_to else panic("with no stop to send it to, no show can sell a reprint")
  lines = plan.skus.filter_map(sku => {
    units = (try sku.need).reprint
    if units > 0 { OrderLine { sku_id: sku.sku_id, units } } else { none }
  })

  order = Order { item_id: plan.item_id, stop_id: ship_to.stop_id, lines }
  ItemPlan { ..plan, ship_to, order }
}

// `first_show` is the position in the outlook of the first show that can sell the reprint.
data CatchUp { ship_to: ShipTo, first_show: Size }

fn catch_up(item: Item, outlook: Outlook, route: [Stop], now: Moment) -> CatchUp? {
  claim if result is some(found) {
    item.print_days is some(print_days) and any stop in route {
      stop.id == found.ship_to.stop_id
        and shipping.reaches(stop.details, now + shipping.days(print_days))
    }
  }

  ships_at = now + shipping.days(try item.print_days)
  Stop { id, details } = try shipping.catch_up(route, ships_at)
  arrives_at = shipping.arrival(details, ships_at)
  order_before = now + shipping.time_to_spare(details, ships_at)
  CatchUp {
    ship_to: ShipTo { stop_id: id, venue: details.venue, arrives_at, order_before },
    first_show: shipping.shows_before(outlook.ahead, details, ships_at),
  }
}

fn need_of(sku: Sku, outlook: Outlook, first_show: Size) -> Need? {
  Shortfall { missed_anyway, reprint } = try outlook.shortfall(sku, first_show)
  Need { short: missed_anyway + reprint, reprint, missed_anyway }
}

fn verdict_on(item: Item, skus: [SkuPlan]) -> Verdict {
  needs = skus.filter_map(sku => sku.need)
  if needs.any(need => need.reprint > 0) { return :reprint }
  if needs.any(need => need.short > 0) {
    return if item.print_days is none { :not_reprintable } else { :out_of_reach }
  }

  if needs.size < skus.size { :unknown } else { :enough }
}
