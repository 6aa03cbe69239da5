// Works out one item's plan.
part of plans

fn plan_item(item: Item, outlook: Outlook, route: [Stop]) -> ItemPlan {
  // Whether a reprint to any stop at all would save a sale.
  spec can_help = any stop in route {
    can_be_sent(item, outlook, stop)
      and runs_short(item, outlook, first_to_sell(item, outlook, stop))
  }

  claim result.item_id == item.id.value and is_verdict_on(result.verdict, item, outlook, can_help)
  claim (result.order is not none) == can_help and (result.ship_to is not none) == can_help
  claim if result.order is some(order) and result.ship_to is some(ship_to) {
    any stop in route {
      is_soonest(stop, item, outlook, route)
        and order.stop_id == stop.id
        and is_ship_to(ship_to, stop, item, outlook)
        and is_order_for(order, item, outlook, first_to_sell(item, outlook, stop))
        and is_run_for(order.lines, item, outlook, first_to_sell(item, outlook, stop))
        and is_advice_in(result, item, outlook, route, first_to_sell(item, outlook, stop))
        and are_plans_of(result.skus, item, outlook, first_to_sell(item, outlook, stop))
    }
  }

  claim if not can_help { are_plans_of(result.skus, item, outlook, outlook.ahead.size) }
  claim if not can_help {
    result.cost is none and result.saves is none and result.last_call is none
  }

  catching_up = catch_up(item, outlook, route)
  prospects = Prospects(item, outlook, catching_up?.first_show else outlook.ahead.size)
  if catching_up is some(found) and prospects.can_save_a_sale() {
    return prospects.plan_with_order(found, route)
  }

  skus = prospects.sku_plans()
  ItemPlan {
    item_id: item.id.value,
    name: item.details.name,
    verdict: verdict_without_order(item, skus),
    skus,
  }
}

fn Prospects.plan_with_order(self, found: CatchUp, route: [Stop]) -> ItemPlan {
  proved require runs_short(@item, @outlook, @first_show)
  proved require route.has(found.stop) and can_be_sent(@item, @outlook, found.stop)
  proved require @first_show == first_to_sell(@item, @outlook, found.stop)

  order = @order(found.stop)
  cost = @item.details.unit_cost.map(
    unit_cost => worth.cost(order.lines.map(line => line.units), unit_cost)
  )
  saves = @saves()
  needed_at = @first_saved()
  proof shipping.sells_from_first(
    @outlook.ahead,
    found.stop.details,
    shipping_time(@item, @outlook),
    needed_at,
  )
  last_call = last_call_for(needed_at, @item, @outlook, route)
  time_left = last_call.order_before - @outlook.now
  ItemPlan {
    item_id: @item.id.value,
    name: @item.details.name,
    verdict: verdict_with_order(cost, saves, @item.details.notice_days, time_left),
    skus: @sku_plans(),
    ship_to: found.ship_to,
    order,
    cost,
    saves,
    last_call,
  }
}

// ## Verdicts

fn verdict_with_order(
  cost: Worth?,
  saves: Worth,
  notice_days: NoticeDays?,
  time_left: Duration,
) -> Verdict {
  if cost is some(price) and price.cents > saves.cents { return :not_worth_it }
  if notice_days is some(notice) and time_left > shipping.days(notice) { return :wait }
  :reprint
}

fn verdict_without_order(item: Item, skus: [SkuPlan]) -> Verdict {
  spec is_short = any sku in skus { sku.need is some(need) and need.short > 0 }
  claim result is not :reprint | :wait | :not_worth_it
  claim (result is :out_of_reach) == (is_short and item.details.print_days is not none)
  claim (result is :not_reprintable) == (is_short and item.details.print_days is none)
  claim (result is :enough) == (not is_short and every sku in skus { sku.need is not none })

  if skus.any(sku => sku.need is some(need) and need.short > 0) {
    return if item.details.print_days is none { :not_reprintable } else { :out_of_reach }
  }

  if skus.any(sku => sku.need is none) { :unknown } else { :enough }
}

// ## Where the boxes can catch up

// `first_show` is the position in the outlook of the first show that can sell the reprint.
data CatchUp { stop: Stop, ship_to: ShipTo, first_show: Size }

fn catch_up(item: Item, outlook: Outlook, route: [Stop]) -> CatchUp? {
  claim (result is none) == every stop in route { not can_be_sent(item, outlook, stop) }
  claim if result is some(found) {
    route.has(found.stop)
      and is_soonest(found.stop, item, outlook, route)
      and is_ship_to(found.ship_to, found.stop, item, outlook)
      and found.first_show == first_to_sell(item, outlook, found.stop)
  }

  now = outlook.now
  ships_at = now + shipping.days(try item.details.print_days)
  stop = try shipping.catch_up(route, ships_at)
  Stop { id, details } = stop

  arrives_at = shipping.arrival(details, ships_at)
  order_before = now + shipping.time_to_spare(details, ships_at)
  CatchUp {
    stop,
    ship_to: ShipTo { stop_id: id, venue: details.venue, arrives_at, order_before },
    first_show: shipping.shows_before(outlook.ahead, details, ships_at),
  }
}

// ## What each size needs

// How a size fares over the rest of the tour. It has a `lack` if it has a rate.
data Prospect { sku: Sku, rate: Rate?, lack: Shortfall? }

fn prospect_of(sku: Sku, outlook: Outlook, first_show: Size) -> Prospect {
  require first_show <= outlook.ahead.size
  claim is_prospect(result, sku, outlook, first_show)

  Prospect { sku, rate: outlook.rate(sku), lack: outlook.shortfall(sku, first_show) }
}

fn Prospect.plan(self) -> SkuPlan {
  need = @lack.map(lack => Need {
    short: lack.missed_anyway + lack.reprint,
    reprint: lack.reprint,
    missed_anyway: lack.missed_anyway,
  })

  SkuPlan { sku_id: @sku.id.value, size: @sku.size, need }
}

fn Prospect.saved_at(self, show: Size) -> Quantity {
  claim result == @saves_on(show)

  (@lack else return 0).saved[show]
}

// How all of an item's sizes fare, if a reprint would be on sale from `first_show` on.
type Prospects { item: read Item, outlook: read Outlook, first_show: Size, sizes: List<Prospect> }
  claim @first_show <= @outlook.ahead.size and are_prospects(@sizes, @item, @outlook, @first_show)

fn Prospects.new(item: Item, outlook: Outlook, first_show: Size) -> Prospects {
  require first_show <= outlook.ahead.size

  sizes = item.skus.map(sku => prospect_of(sku, outlook, first_show))
  Prospects { item, outlook, first_show, sizes }
}

fn Prospects.sku_plans(self) -> List<SkuPlan> {
  claim are_plans_of(result, @item, @outlook, @first_show)

  @sizes.map(size => size.plan())
}

fn Prospects.can_save_a_sale(self) -> Bool {
  claim result == runs_short(@item, @outlook, @first_show)

  @sizes.any(size => size.lack is some(lack) and lack.reprint > 0)
}

// ## The order, on the printer's terms

fn Prospects.order(self, to: Stop) -> Order {
  proved require runs_short(@item, @outlook, @first_show)
  claim result.stop_id == to.id and is_order_for(result, @item, @outlook, @first_show)
  claim is_run_for(result.lines, @item, @outlook, @first_show)

  wants = @sizes.map(size => size.want())
  prove are_wants_of(wants, @item, @outlook, @first_show)
  run = printing.run(wants, @item.details.pack else 1, @item.details.min_run else 0)
  Order { item_id: @item.id.value, stop_id: to.id, lines: planned_lines(@item.skus, run) }
}

// A size with no rate is printed as one that doesn't sell is, which is not at all.
fn Prospect.want(self) -> Want {
  Want {
    need: @lack?.reprint else 0,
    left: @lack?.left else 0,
    rate: @rate else Rate { sold: 0, attendees: 1 },
  }
}

fn planned_lines(skus: [Sku], run: [Int]) -> List<PlannedLine> {
  require run.size == skus.size
  proved require every units in run { units >= 0 }
  claim are_lines_of(result, skus, run) and total_of(result) == run.sum()
  claim every at, sku in skus { planned_units(result, sku.id.value) >= run[at] }
  claim every line in result {
    line.units > 0
      and any at in 0..run.size { line.sku_id == skus[at].id.value and line.units == run[at] }
  }

  var lines = List<PlannedLine>()
  for at, units in run {
    invariant are_lines_of(lines, skus[..at], run[..at]) and total_of(lines) == run[..at].sum()

    if units > 0 { lines.push(PlannedLine { sku_id: skus[at].id.value, units }) }
  }

  lines
}

// ## What it saves, and the last call

// The cut is rounded once for each show, as it will be when that night is settled.
fn Prospects.saves(self) -> Worth {
  claim result.cents == kept_over(@item, @outlook, @first_show, @outlook.ahead.size) by {
    prospects_are_kept(@sizes, @item, @outlook, @first_show, @outlook.ahead.size)
  }

  var cents: i128 = 0
  for at, show in @outlook.ahead {
    invariant cents == kept_from(@sizes, @item.details.kind, @outlook.ahead, at)

    sales = Worth { cents: @sizes.sum(size => i128(size.saved_at(at)) * size.sku.price.units) }
    cents += worth.kept(sales, show.details.cut_percent, @item.details.kind).cents
  }

  Worth { cents }
}

// The position of the first show at which a sale is saved.
fn Prospects.first_saved(self) -> Size {
  proved require runs_short(@item, @outlook, @first_show)
  claim is_first_saved(result, @item, @outlook, @first_show)

  proof short_item_has_a_sale_to_save(@item, @outlook, @first_show)
  for at in 0..@outlook.ahead.size {
    if @sizes.any(size => size.saved_at(at) > 0) { return at }
  }

  never
}

fn last_call_for(show: Size, item: Item, outlook: Outlook, route: [Stop]) -> LastCall {
  proved require show < outlook.ahead.size and item.details.print_days is not none
  proved require any stop in route {
    shipping.is_in_time(
      outlook.ahead[show].details.doors_at,
      stop.details,
      shipping_time(item, outlook),
    )
  }

  claim is_last_call_for(result, outlook.ahead[show], item, outlook, route)

  (needed_at, doors_at) = (outlook.ahead[show].id, outlook.ahead[show].details.doors_at)
  at_printer = shipping.days(item.details.print_days else never)
  Stop { id, details } = shipping.last_chance(route, doors_at, outlook.now + at_printer) else never
  order_before = shipping.ship_by(details, doors_at) - at_printer
  LastCall { needed_at, order_before, stop_id: id, venue: details.venue }
}
