// Tells the manager what to reprint now, and which stop to send it to.
import json { Json }
import uuid { Uuid }
import server/db { Tx }
import server/http
import server/verbs { Verbs }
import ./access { Crew }
import ./demand { Rate }
import ./forecasts { Outlook }
import ./items { Item, Sku }
import ./printing { Want }
import ./projection { Quantity, Shortfall }
import ./reprints { Parcel }
import ./shipping
import ./stops { Stop }
import ./terms { Kind, NoticeDays }
import ./worth { Worth }

part proofs/plans

pub fn add_routes(edit router: http.Router<Text>) {
  router.query("GET /tours/:tour/reprint-plan", show_plan)
}

type Verdict =
  | enough
  | reprint
  | wait             // A reprint is needed, but its last call is more than notice_days away.
  | not_worth_it     // A reprint would cost more than it saves.
  | out_of_reach     // It will run short, but no reprint can catch up in time to help.
  | not_reprintable  // It will run short, and has no print_days.
  | unknown          // No size is known to run short, but some have no sales to go by.

// `short` is the sales that are missed with no new reprint, and `missed_anyway` is those that are
// missed before one can be on sale.
data Need { short: Int, reprint: Int, missed_anyway: Int }
data SkuPlan { sku_id: Uuid, size: Text, need: Need? }

// The plan's stop holds for an order that's placed before `order_before`.
data ShipTo { stop_id: Uuid, venue: Text, arrives_at: Moment, order_before: Moment }

// The latest deadline for ordering, to any stop, and still saving the first sale that the order
// saves, which is at the stop `needed_at`.
data LastCall { needed_at: Uuid, order_before: Moment, stop_id: Uuid, venue: Text }

// The body to send to POST /reprints.
data Order { item_id: Uuid, stop_id: Uuid, lines: List<OrderLine> }
data OrderLine { sku_id: Uuid, units: Int }

data ItemPlan {
  item_id: Uuid,
  name: Text,
  verdict: Verdict,
  skus: List<SkuPlan>,
  ship_to: ShipTo? = none,
  order: Order? = none,
  cost: Worth? = none,
  saves: Worth? = none,
  last_call: LastCall? = none,
}

SkuPlan is Json { writes_null = true }
ItemPlan is Json { writes_null = true }

data Plan is Json { items: List<ItemPlan>, overdue_reprints: List<Uuid> }

fn show_plan(crew: Crew, edit tx: Tx) -> Plan {
  all_items = items.all(crew, edit tx)
  outlook = Outlook.load(crew, edit tx, all_items, Clock.now())

  // These include the settled stops, since the band may stay on at one for some days.
  route = stops.all(crew, edit tx)
  Plan {
    items: all_items.map(item => plan_item(item, outlook, route)),
    overdue_reprints: outlook.overdue(),
  }
}

// ## The rules

// When a reprint that's ordered now would leave the printer.
spec fn shipping_time(item: Item, outlook: Outlook) -> Moment {
  outlook.now + 24h * (item.print_days else 0)
}

spec fn can_be_sent(item: Item, outlook: Outlook, stop: Stop) -> Bool {
  item.print_days is not none and shipping.reaches(stop.details, shipping_time(item, outlook))
}

spec fn first_to_sell(item: Item, outlook: Outlook, stop: Stop) -> Int {
  shipping.first_to_sell(outlook.ahead, stop.details, shipping_time(item, outlook))
}

// A reprint can be sent to this stop, and no other would get it on sale at an earlier show.
spec fn is_soonest(stop: Stop, item: Item, outlook: Outlook, route: [Stop]) -> Bool {
  can_be_sent(item, outlook, stop) and every other in route {
    if can_be_sent(item, outlook, other) {
      first_to_sell(item, outlook, stop) <= first_to_sell(item, outlook, other)
    }
  }
}

spec fn is_ship_to(ship_to: ShipTo, stop: Stop, item: Item, outlook: Outlook) -> Bool {
  ship_to.stop_id == stop.id
    and ship_to.venue == stop.details.venue
    and ship_to.arrives_at == shipping_time(item, outlook) + 24h * stop.details.transit_days
    and shipping.is_time_to_spare(
      ship_to.order_before - outlook.now,
      stop.details,
      shipping_time(item, outlook),
    )
}

spec fn is_need_of(need: Need?, sku_id: Uuid, outlook: Outlook, first_show: Int) -> Bool {
  known = need else return not outlook.has_rate(sku_id)
  outlook.has_rate(sku_id)
    and known.short == outlook.missed_over(sku_id, outlook.ahead.size)
    and known.missed_anyway == outlook.missed_over(sku_id, first_show)
    and known.reprint == outlook.missed_from(sku_id, first_show)
}

spec fn are_plans_of(plans: [SkuPlan], item: Item, outlook: Outlook, first_show: Int) -> Bool {
  plans.size == item.skus.size and every at, sku in item.skus {
    plans[at].sku_id == sku.id.value
      and is_need_of(plans[at].need, sku.id.value, outlook, first_show)
  }
}

spec fn units_in(lines: [OrderLine], sku_id: Uuid) -> Int {
  lines.sum(line => if line.sku_id == sku_id { line.units } else { 0 })
}

spec fn total_of(lines: [OrderLine]) -> Int { lines.sum(line => line.units) }

// It's in whole packs, meets the minimum, and has a unit for each sale of this item that would be
// missed from that show on. Take away any one pack, and one of those fails.
spec fn is_order_for(order: Order, item: Item, outlook: Outlook, first_show: Int) -> Bool {
  (pack, min_run) = (item.pack else 1, item.min_run else 0)
  order.item_id == item.id.value
    and total_of(order.lines) >= min_run
    and (every sku in item.skus {
      units_in(order.lines, sku.id.value) >= outlook.missed_from(sku.id.value, first_show)
    })
    and every line in order.lines {
      line.units > 0
        and line.units % pack == 0
        and (any sku in item.skus { sku.id.value == line.sku_id })
        and (line.units - pack < outlook.missed_from(line.sku_id, first_show)
          or total_of(order.lines) - pack < min_run)
    }
}

// The lines have the run's units of each size, and no others.
spec fn are_lines_of(lines: [OrderLine], skus: [Sku], run: [Int]) -> Bool {
  run.size == skus.size and every sku_id: Uuid {
    units_in(lines, sku_id)
      == range_list(0, run.size).sum(at => if skus[at].id.value == sku_id { run[at] } else { 0 })
  }
}

spec fn are_wants_of(wants: [Want], item: Item, outlook: Outlook, first_show: Int) -> Bool {
  wants.size == item.skus.size and every at, sku in item.skus {
    wants[at].need == outlook.missed_from(sku.id.value, first_show) and match outlook.rate(sku) {
      none => wants[at].rate.sold == 0
      some(rate) => wants[at].rate == rate
        and wants[at].left == outlook.left_after(sku.id.value, outlook.ahead.size)
    }
  }
}

// Each size is printed by printing's rules, going by the forecast.
spec fn is_run_for(lines: [OrderLine], item: Item, outlook: Outlook, first_show: Int) -> Bool {
  opaque
  any wants: List<Want> {
    are_wants_of(wants, item, outlook, first_show) and any run: List<Int> {
      are_lines_of(lines, item.skus, run)
        and printing.is_least_run(run, wants, item.pack else 1, item.min_run else 0)
        and printing.has_fair_spares(run, wants, item.pack else 1)
    }
  }
}

// The saved sales at one show, at the price list and in cents.
spec fn sales_saved(item: Item, outlook: Outlook, first_show: Int, show: Int) -> Int {
  item.skus.sum(sku => outlook.saved_at(sku.id.value, first_show, show) * sku.price.units)
}

// What the band keeps of those, over this many shows.
spec fn kept_over(item: Item, outlook: Outlook, first_show: Int, shows: Int) -> Int {
  last = outlook.ahead.get(shows - 1) else return 0
  kept_over(item, outlook, first_show, shows - 1) + worth.after_cut(
    sales_saved(item, outlook, first_show, shows - 1),
    last.details.cut_percent,
    item.kind,
  )
}

spec fn saves_a_sale(item: Item, outlook: Outlook, first_show: Int, show: Int) -> Bool {
  any sku in item.skus { outlook.saved_at(sku.id.value, first_show, show) > 0 }
}

spec fn is_first_saved(show: Int, item: Item, outlook: Outlook, first_show: Int) -> Bool {
  0 <= show < outlook.ahead.size
    and saves_a_sale(item, outlook, first_show, show)
    and every earlier in 0..show { not saves_a_sale(item, outlook, first_show, earlier) }
}

spec fn is_last_call_for(
  call: LastCall,
  show: Stop,
  item: Item,
  outlook: Outlook,
  route: [Stop],
) -> Bool {
  call.needed_at == show.id and call.order_before >= outlook.now and any stop in route {
    shipping.is_last_chance(stop, route, show.details.doors_at, shipping_time(item, outlook))
      and call.stop_id == stop.id
      and call.venue == stop.details.venue
      and call.order_before + 24h * (item.print_days else 0)
        == shipping.ship_by(stop.details, show.details.doors_at)
  }
}

spec fn is_advice_in(
  plan: ItemPlan,
  item: Item,
  outlook: Outlook,
  route: [Stop],
  first_show: Int,
) -> Bool {
  order = plan.order else return false
  saves = plan.saves else return false
  call = plan.last_call else return false
  costs_more = plan.cost is some(cost) and cost.cents > saves.cents
  can_wait = item.notice_days is some(notice) and call.order_before - outlook.now > 24h * notice

  (plan.cost is none) == (item.unit_cost is none)
    and (if plan.cost is some(cost) and item.unit_cost is some(unit_cost) {
      cost.cents == total_of(order.lines) * unit_cost.units
    })
    and saves.cents == kept_over(item, outlook, first_show, outlook.ahead.size)
    and (any at, show in outlook.ahead {
      is_first_saved(at, item, outlook, first_show)
        and is_last_call_for(call, show, item, outlook, route)
    })
    and (plan.verdict is :not_worth_it) == costs_more
    and (plan.verdict is :wait) == (can_wait and not costs_more)
}

spec fn runs_short(item: Item, outlook: Outlook, from_show: Int) -> Bool {
  any sku in item.skus { outlook.missed_from(sku.id.value, from_show) > 0 }
}

spec fn is_verdict_on(verdict: Verdict, item: Item, outlook: Outlook, can_help: Bool) -> Bool {
  is_short = runs_short(item, outlook, 0)
  is_known = every sku in item.skus { outlook.has_rate(sku.id.value) }
  match verdict {
    :reprint | :wait | :not_worth_it => can_help
    :out_of_reach => is_short and not can_help and item.print_days is not none
    :not_reprintable => is_short and not can_help and item.print_days is none
    :unknown => not is_short and not can_help and not is_known
    :enough => not is_short and not can_help and is_known
  }
}

// ## Planning

fn plan_item(item: Item, outlook: Outlook, route: [Stop]) -> ItemPlan {
  // Whether a reprint to any stop at all would save a sale.
  spec can_help = any stop in route {
    can_be_sent(item, outlook, stop)
      and runs_short(item, outlook, first_to_sell(item, outlook, stop))
  }

  claim result.item_id == item.id.value and is_verdict_on(result.verdict, item, outlook, can_help)
  claim (result.order is not none) == can_help and (result.ship_to is not none) == can_help
  claim if result.order is some(order) and result.ship_to is some(ship_to) {
    any stop in route {
      is_soonest(stop, item, outlook, route)
        and order.stop_id == stop.id
        and is_ship_to(ship_to, stop, item, outlook)
        and is_order_for(order, item, outlook, first_to_sell(item, outlook, stop))
        and is_run_for(order.lines, item, outlook, first_to_sell(item, outlook, stop))
        and is_advice_in(result, item, outlook, route, first_to_sell(item, outlook, stop))
        and are_plans_of(result.skus, item, outlook, first_to_sell(item, outlook, stop))
    }
  }

  claim if not can_help { are_plans_of(result.skus, item, outlook, outlook.ahead.size) }
  claim if not can_help {
    result.cost is none and result.saves is none and result.last_call is none
  }

  catching_up = catch_up(item, outlook, route)
  first_show = catching_up?.first_show else outlook.ahead.size
  prospects = item.skus.map(sku => prospect_of(sku, outlook, first_show))
  skus = prospects.map(prospect => prospect.plan())

  prove are_plans_of(skus, item, outlook, first_show)

  plan = ItemPlan { item_id: item.id.value, name: item.name, verdict: verdict_on(item, skus), skus }
  if plan.verdict is not :reprint { return plan }

  // With no stop to send it to, no show can sell a reprint.
  prove catching_up is not none
  CatchUp { stop, ship_to, .. } = catching_up else never
  wants = prospects.map(each => each.want())
  run = printing.run(wants, item.pack else 1, item.min_run else 0)
  order = Order { item_id: plan.item_id, stop_id: stop.id, lines: order_lines(item.skus, run) }
  cost = item.unit_cost.map(unit_cost => worth.cost(run, unit_cost))
  saves = saved_over(outlook.ahead, item.kind, prospects)
  prove any show in 0..outlook.ahead.size { saves_a_sale(item, outlook, first_show, show) } by {
    short_item_has_a_sale_to_save(item, outlook, first_show)
  }

  needed_at = first_saved(outlook.ahead, prospects)
  proof shipping.sells_from_first(
    outlook.ahead,
    stop.details,
    shipping_time(item, outlook),
    needed_at,
  )
  last_call = last_call_for(needed_at, item, outlook, route)
  verdict = advice(cost, saves, item.notice_days, last_call.order_before - outlook.now)

  prove are_wants_of(wants, item, outlook, first_show)
  prove is_order_for(order, item, outlook, first_show)
  prove is_run_for(order.lines, item, outlook, first_show)
  prove is_first_saved(needed_at, item, outlook, first_show)
  prove saves.cents == kept_over(item, outlook, first_show, outlook.ahead.size) by {
    prospects_are_kept(prospects, item, outlook, first_show, outlook.ahead.size)
  }

  ItemPlan { ..plan, verdict, ship_to, order, cost, saves, last_call }
}

// The verdict on an item that has an order.
fn advice(cost: Worth?, saves: Worth, notice_days: NoticeDays?, time_left: Duration) -> Verdict {
  if cost is some(price) and price.cents > saves.cents { return :not_worth_it }
  if notice_days is some(notice) and time_left > shipping.days(notice) { return :wait }
  :reprint
}

// The position of the first show at which a sale is saved.
fn first_saved(shows: [Stop], prospects: [Prospect]) -> Size {
  proved require any at in 0..shows.size {
    any each in prospects { each.saves_on(at) > 0 }
  }

  claim result < shows.size and any each in prospects { each.saves_on(result) > 0 }
  claim every earlier in 0..result {
    every each in prospects { each.saves_on(earlier) == 0 }
  }

  for at in 0..shows.size {
    if prospects.any(each => each.saved_at(at) > 0) { return at }
  }

  never
}

fn last_call_for(show: Size, item: Item, outlook: Outlook, route: [Stop]) -> LastCall {
  proved require show < outlook.ahead.size and item.print_days is not none
  proved require any stop in route {
    shipping.is_in_time(
      outlook.ahead[show].details.doors_at,
      stop.details,
      shipping_time(item, outlook),
    )
  }

  claim is_last_call_for(result, outlook.ahead[show], item, outlook, route)

  (needed_at, doors_at) = (outlook.ahead[show].id, outlook.ahead[show].details.doors_at)
  at_printer = shipping.days(item.print_days else never)
  Stop { id, details } = shipping.last_chance(route, doors_at, outlook.now + at_printer) else never
  order_before = shipping.ship_by(details, doors_at) - at_printer
  LastCall { needed_at, order_before, stop_id: id, venue: details.venue }
}

// The cut is rounded once for each show, as it will be when that night is settled.
fn saved_over(shows: [Stop], kind: Kind, prospects: [Prospect]) -> Worth {
  claim result.cents == kept_from(prospects, kind, shows, shows.size)

  var cents: i128 = 0
  for at, show in shows {
    invariant cents == kept_from(prospects, kind, shows, at)

    sales = Worth { cents: prospects.sum(each => i128(each.saved_at(at)) * each.sku.price.units) }
    cents += worth.kept(sales, show.details.cut_percent, kind).cents
  }

  Worth { cents }
}

fn order_lines(skus: [Sku], run: [Int]) -> List<OrderLine> {
  require run.size == skus.size
  proved require every units in run { units >= 0 }
  claim are_lines_of(result, skus, run) and total_of(result) == run.sum()
  claim every at, sku in skus { units_in(result, sku.id.value) >= run[at] }
  claim every line in result {
    line.units > 0
      and any at in 0..run.size { line.sku_id == skus[at].id.value and line.units == run[at] }
  }

  var lines = List<OrderLine>()
  for at, units in run {
    invariant are_lines_of(lines, skus[..at], run[..at]) and total_of(lines) == run[..at].sum()

    if units > 0 { lines.push(OrderLine { sku_id: skus[at].id.value, units }) }
  }

  lines
}

// `first_show` is the position in the outlook of the first show that can sell the reprint.
data CatchUp { stop: Stop, ship_to: ShipTo, first_show: Size }

fn catch_up(item: Item, outlook: Outlook, route: [Stop]) -> CatchUp? {
  claim (result is none) == every stop in route { not can_be_sent(item, outlook, stop) }
  claim if result is some(found) {
    route.has(found.stop)
      and is_soonest(found.stop, item, outlook, route)
      and is_ship_to(found.ship_to, found.stop, item, outlook)
      and found.first_show == first_to_sell(item, outlook, found.stop)
  }

  now = outlook.now
  ships_at = now + shipping.days(try item.print_days)
  stop = try shipping.catch_up(route, ships_at)
  Stop { id, details } = stop

  arrives_at = shipping.arrival(details, ships_at)
  order_before = now + shipping.time_to_spare(details, ships_at)
  CatchUp {
    stop,
    ship_to: ShipTo { stop_id: id, venue: details.venue, arrives_at, order_before },
    first_show: shipping.shows_before(outlook.ahead, details, ships_at),
  }
}

// How a size fares over the rest of the tour. It has a `lack` if it has a rate.
data Prospect { sku: Sku, rate: Rate?, lack: Shortfall? }

spec fn is_prospect(prospect: Prospect, sku: Sku, outlook: Outlook, first_show: Int) -> Bool {
  prospect.sku == sku and prospect.rate == outlook.rate(sku) and match prospect.lack {
    none => not outlook.has_rate(sku.id.value)
    some(lack) =>
      outlook.has_rate(sku.id.value) and outlook.is_shortfall(lack, sku.id.value, first_show)
  }
}

fn prospect_of(sku: Sku, outlook: Outlook, first_show: Size) -> Prospect {
  require first_show <= outlook.ahead.size
  claim is_prospect(result, sku, outlook, first_show)

  Prospect { sku, rate: outlook.rate(sku), lack: outlook.shortfall(sku, first_show) }
}

fn Prospect.plan(self) -> SkuPlan {
  need = @lack.map(lack => Need {
    short: lack.missed_anyway + lack.reprint,
    reprint: lack.reprint,
    missed_anyway: lack.missed_anyway,
  })

  SkuPlan { sku_id: @sku.id.value, size: @sku.size, need }
}

fn Prospect.saved_at(self, show: Size) -> Quantity {
  claim result == @saves_on(show)

  (@lack else return 0).saved[show]
}

// A size with no rate is printed as one that doesn't sell is, which is not at all.
fn Prospect.want(self) -> Want {
  Want {
    need: @lack?.reprint else 0,
    left: @lack?.left else 0,
    rate: @rate else Rate { sold: 0, attendees: 1 },
  }
}

fn verdict_on(item: Item, skus: [SkuPlan]) -> Verdict {
  spec can_help = any sku in skus { sku.need is some(need) and need.reprint > 0 }
  spec is_short = any sku in skus { sku.need is some(need) and need.short > 0 }
  claim (result is :reprint) == can_help
  claim (result is :out_of_reach) == (is_short and not can_help and item.print_days is not none)
  claim (result is :not_reprintable) == (is_short and not can_help and item.print_days is none)
  claim (result is :enough)
    == (not is_short and not can_help and every sku in skus { sku.need is not none })

  needs = skus.filter_map(sku => sku.need)
  if needs.any(need => need.reprint > 0) { return :reprint }
  if needs.any(need => need.short > 0) {
    return if item.print_days is none { :not_reprintable } else { :out_of_reach }
  }

  if skus.any(sku => sku.need is none) { :unknown } else { :enough }
}

// ## Following the plan

// This is the parcel that comes of placing that order now.
spec fn is_parcel_for(
  parcel: Parcel,
  order: Order,
  item: Item,
  outlook: Outlook,
  route: [Stop],
) -> Bool {
  parcel.ships_at == shipping_time(item, outlook)
    and (every stop in route {
      if stop.id == order.stop_id { stop == parcel.to }
    })
    and every sku_id: Uuid {
      forecasts.units_in(parcel.lines, sku_id) == units_in(order.lines, sku_id)
    }
}

// Once the plan's order is on its way, no size runs short from where it catches up, and the manager
// isn't told to order that item again.
pub proof fn one_order_is_enough(
  item: Item,
  route: [Stop],
  before: Outlook,
  parcel: Parcel,
  after: Outlook,
) {
  require plan_item(item, before, route).order is some(order)
    and is_parcel_for(parcel, order, item, before, route)
  require forecasts.adds_parcel(before, parcel, after)

  spec first = first_to_sell(item, before, parcel.to)
  claim not runs_short(item, after, first)
  claim if plan_item(item, after, route) returns next { next.order is none }

  prove is_soonest(parcel.to, item, before, route)

  prove every sku in item.skus { after.missed_from(sku.id.value, first) == 0 } by {
    forecasts.parcel_saves_sales(before, parcel, after, sku.id.value, first)
    forecasts.parcel_saves_sales(before, parcel, after, sku.id.value, before.ahead.size)
  }
}

// ## Waiting
// Each of these compares the outlook that comes of placing the plan's order now, as the parcel
// `prompt`, with the one that comes of a `delayed` parcel in its place.

// An order that's placed any time before the last call, to its stop, can be sent there, and saves
// the very sales that ordering now would.
pub proof fn order_can_wait_for_last_call(
  item: Item,
  route: [Stop],
  before: Outlook,
  prompt: Parcel,
  after_prompt: Outlook,
  ordered_at: Moment,
  delayed: Parcel,
  after_delayed: Outlook,
) {
  spec plan = plan_item(item, before, route)

  require delayed.ships_at == ordered_at + 24h * (item.print_days else 0)

  require plan.order is some(order) and is_parcel_for(prompt, order, item, before, route)
  require plan.last_call is some(call)
    and before.now <= ordered_at < call.order_before
    and every stop in route {
      if stop.id == call.stop_id { stop == delayed.to }
    }

  require delayed.lines == prompt.lines
  require forecasts.adds_parcel(before, prompt, after_prompt)
  require forecasts.adds_parcel(before, delayed, after_delayed)

  claim shipping.reaches(delayed.to.details, delayed.ships_at)
  claim every sku in item.skus {
    every shows in 0..=before.ahead.size {
      after_delayed.missed_over(sku.id.value, shows)
        == after_prompt.missed_over(sku.id.value, shows)
    }
  }

  spec first = first_to_sell(item, before, prompt.to)
  spec later = shipping.first_to_sell(before.ahead, delayed.to.details, delayed.ships_at)
  prove is_soonest(prompt.to, item, before, route)
  prove route.has(delayed.to) and shipping.reaches(delayed.to.details, delayed.ships_at)
  shipping.later_never_sells_sooner(
    before.ahead,
    delayed.to.details,
    shipping_time(item, before),
    delayed.ships_at,
  )
  prove first <= later
  prove every at, show in before.ahead {
    (at >= later) == shipping.can_sell(show.details.doors_at, delayed.to.details, delayed.ships_at)
  } by {
    shipping.sells_from_first(before.ahead, delayed.to.details, delayed.ships_at, at)
  }

  prove every show in 0..later { not saves_a_sale(item, before, first, show) }
  prove every sku in item.skus {
    before.missed_over(sku.id.value, later) == before.missed_over(sku.id.value, first)
  } by {
    none_missed_between(before, sku.id.value, first, later)
  }

  prove every sku in item.skus {
    every shows in 0..=before.ahead.size {
      after_delayed.missed_over(sku.id.value, shows)
        == after_prompt.missed_over(sku.id.value, shows)
    }
  } by {
    forecasts.parcel_saves_sales(before, prompt, after_prompt, sku.id.value, shows)
    forecasts.parcel_saves_sales(before, delayed, after_delayed, sku.id.value, shows)
  }
}

// One that's placed after the last call misses a sale that ordering now would save, whatever its
// size and wherever it's sent.
pub proof fn order_after_last_call_saves_less(
  item: Item,
  route: [Stop],
  before: Outlook,
  prompt: Parcel,
  after_prompt: Outlook,
  ordered_at: Moment,
  delayed: Parcel,
  after_delayed: Outlook,
) {
  spec plan = plan_item(item, before, route)

  require delayed.ships_at == ordered_at + 24h * (item.print_days else 0)

  require plan.order is some(order) and is_parcel_for(prompt, order, item, before, route)
  require plan.last_call is some(call) and ordered_at > call.order_before
  require route.has(delayed.to) and shipping.reaches(delayed.to.details, delayed.ships_at)
  require forecasts.adds_parcel(before, prompt, after_prompt)
  require forecasts.adds_parcel(before, delayed, after_delayed)

  spec all_shows = before.ahead.size
  claim any sku in item.skus {
    after_delayed.missed_over(sku.id.value, all_shows)
      > after_prompt.missed_over(sku.id.value, all_shows)
  }

  spec first = first_to_sell(item, before, prompt.to)
  spec later = shipping.first_to_sell(before.ahead, delayed.to.details, delayed.ships_at)
  prove every at, show in before.ahead {
    (at >= later) == shipping.can_sell(show.details.doors_at, delayed.to.details, delayed.ships_at)
  } by {
    shipping.sells_from_first(before.ahead, delayed.to.details, delayed.ships_at, at)
  }

  prove any show in 0..later { saves_a_sale(item, before, first, show) }

  prove every sku in item.skus {
    after_prompt.missed_over(sku.id.value, all_shows) == before.missed_over(sku.id.value, first)
      and after_delayed.missed_over(sku.id.value, all_shows)
        >= before.missed_over(sku.id.value, later)
  } by {
    forecasts.parcel_saves_sales(before, prompt, after_prompt, sku.id.value, all_shows)
    forecasts.parcel_saves_sales(before, delayed, after_delayed, sku.id.value, all_shows)
  }
}
