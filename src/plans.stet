// Tells the manager what to reprint now, and which stop to send it to. This file has the route and
// its reply. In plans/, rules.stet says what a right plan is, planning.stet works one out, and
// promises.stet proves what comes of following it.
import json { Json }
import uuid { Uuid }
import server/db { Tx }
import server/http
import server/verbs { Verbs }
import ./access { Crew }
import ./demand { Rate }
import ./forecasts { Outlook }
import ./items { Item, Sku }
import ./printing { Want }
import ./projection { Quantity, Shortfall }
import ./reprints { Parcel }
import ./shipping
import ./stops { Stop }
import ./terms { Kind, NoticeDays }
import ./worth { Worth }

part plans/rules, plans/planning, plans/promises, proofs/plans

pub fn add_routes(edit router: http.Router<Text>) {
  router.query("GET /tours/:tour/reprint-plan", show_plan)
}

type Verdict =
  | enough
  | reprint
  | wait             // A reprint is needed, but its last call is more than notice_days away.
  | not_worth_it     // A reprint would cost more than it saves.
  | out_of_reach     // It will run short, but no reprint can catch up in time to help.
  | not_reprintable  // It will run short, and has no print_days.
  | unknown          // No size is known to run short, but some have no sales to go by.

// `short` is the sales that are missed with no new reprint, and `missed_anyway` is those that are
// missed before one can be on sale.
data Need { short: Int, reprint: Int, missed_anyway: Int }
data SkuPlan { sku_id: Uuid, size: Text, need: Need? }

// The plan's stop holds for an order that's placed before `order_before`.
data ShipTo { stop_id: Uuid, venue: Text, arrives_at: Moment, order_before: Moment }

// The latest deadline for ordering, to any stop, and still saving the first sale that the order
// saves, which is at the stop `needed_at`.
data LastCall { needed_at: Uuid, order_before: Moment, stop_id: Uuid, venue: Text }

// The body to send to POST /reprints.
data Order { item_id: Uuid, stop_id: Uuid, lines: List<PlannedLine> }

// A `reprints.OrderLine` has been ordered, so its units are within a reprint's limit. This has no
// limit, since the plan says all that's needed even if that takes several reprints.
data PlannedLine { sku_id: Uuid, units: Int }

data ItemPlan {
  item_id: Uuid,
  name: Text,
  verdict: Verdict,
  skus: List<SkuPlan>,
  ship_to: ShipTo? = none,
  order: Order? = none,
  cost: Worth? = none,
  saves: Worth? = none,
  last_call: LastCall? = none,
}

SkuPlan is Json { writes_null = true }
ItemPlan is Json { writes_null = true }

data Plan is Json { items: List<ItemPlan>, overdue_reprints: List<Uuid> }

fn show_plan(crew: Crew, edit tx: Tx) -> Plan {
  all_items = items.all(crew, edit tx)
  outlook = Outlook.load(crew, edit tx, all_items, Clock.now())

  // These include the settled stops, since the band may stay on at one for some days.
  route = stops.all(crew, edit tx)
  Plan {
    items: all_items.map(item => plan_item(item, outlook, route)),
    overdue_reprints: outlook.overdue(),
  }
}
