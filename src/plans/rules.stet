// What a right plan is. Only claims use these, and they're kept apart from the code that they
// check.
part of plans

// When a reprint that's ordered now would leave the printer.
spec fn shipping_time(item: Item, outlook: Outlook) -> Moment {
  outlook.now + 24h * (item.details.print_days else 0)
}

spec fn can_be_sent(item: Item, outlook: Outlook, stop: Stop) -> Bool {
  item.details.print_days is not none
    and shipping.reaches(stop.details, shipping_time(item, outlook))
}

spec fn first_to_sell(item: Item, outlook: Outlook, stop: Stop) -> Int {
  shipping.first_to_sell(outlook.ahead, stop.details, shipping_time(item, outlook))
}

// A reprint can be sent to this stop, and no other would get it on sale at an earlier show.
spec fn is_soonest(stop: Stop, item: Item, outlook: Outlook, route: [Stop]) -> Bool {
  can_be_sent(item, outlook, stop) and every other in route {
    if can_be_sent(item, outlook, other) {
      first_to_sell(item, outlook, stop) <= first_to_sell(item, outlook, other)
    }
  }
}

spec fn is_ship_to(ship_to: ShipTo, stop: Stop, item: Item, outlook: Outlook) -> Bool {
  ship_to.stop_id == stop.id
    and ship_to.venue == stop.details.venue
    and ship_to.arrives_at == shipping_time(item, outlook) + 24h * stop.details.transit_days
    and shipping.is_time_to_spare(
      ship_to.order_before - outlook.now,
      stop.details,
      shipping_time(item, outlook),
    )
}

spec fn is_need_of(need: Need?, sku_id: Uuid, outlook: Outlook, first_show: Int) -> Bool {
  known = need else return not outlook.has_rate(sku_id)
  outlook.has_rate(sku_id)
    and known.short == outlook.missed_over(sku_id, outlook.ahead.size)
    and known.missed_anyway == outlook.missed_over(sku_id, first_show)
    and known.reprint == outlook.missed_from(sku_id, first_show)
}

spec fn are_plans_of(plans: [SkuPlan], item: Item, outlook: Outlook, first_show: Int) -> Bool {
  plans.size == item.skus.size and every at, sku in item.skus {
    plans[at].sku_id == sku.id.value
      and is_need_of(plans[at].need, sku.id.value, outlook, first_show)
  }
}

// `forecasts.units_in` is the same sum over the lines of a reprint that has been ordered.
spec fn planned_units(lines: [PlannedLine], sku_id: Uuid) -> Int {
  lines.sum(line => if line.sku_id == sku_id { line.units } else { 0 })
}

spec fn total_of(lines: [PlannedLine]) -> Int { lines.sum(line => line.units) }

// It's in whole packs, meets the minimum, and has a unit for each sale of this item that would be
// missed from that show on. Take away any one pack, and one of those fails.
spec fn is_order_for(order: Order, item: Item, outlook: Outlook, first_show: Int) -> Bool {
  (pack, min_run) = (item.details.pack else 1, item.details.min_run else 0)
  order.item_id == item.id.value
    and total_of(order.lines) >= min_run
    and (every sku in item.skus {
      planned_units(order.lines, sku.id.value) >= outlook.missed_from(sku.id.value, first_show)
    })
    and every line in order.lines {
      line.units > 0
        and line.units % pack == 0
        and (any sku in item.skus { sku.id.value == line.sku_id })
        and (line.units - pack < outlook.missed_from(line.sku_id, first_show)
          or total_of(order.lines) - pack < min_run)
    }
}

// The lines have the run's units of each size, and no others.
spec fn are_lines_of(lines: [PlannedLine], skus: [Sku], run: [Int]) -> Bool {
  run.size == skus.size and every sku_id: Uuid {
    planned_units(lines, sku_id)
      == range_list(0, run.size).sum(at => if skus[at].id.value == sku_id { run[at] } else { 0 })
  }
}

spec fn are_wants_of(wants: [Want], item: Item, outlook: Outlook, first_show: Int) -> Bool {
  wants.size == item.skus.size and every at, sku in item.skus {
    wants[at].need == outlook.missed_from(sku.id.value, first_show) and match outlook.rate(sku) {
      none => wants[at].rate.sold == 0
      some(rate) => wants[at].rate == rate
        and wants[at].left == outlook.left_after(sku.id.value, outlook.ahead.size)
    }
  }
}

// Each size is printed by printing's rules, going by the forecast.
spec fn is_run_for(lines: [PlannedLine], item: Item, outlook: Outlook, first_show: Int) -> Bool {
  opaque
  any wants: List<Want> {
    are_wants_of(wants, item, outlook, first_show) and any run: List<Int> {
      are_lines_of(lines, item.skus, run)
        and printing.is_least_run(run, wants, item.details.pack else 1, item.details.min_run else 0)
        and printing.has_fair_spares(run, wants, item.details.pack else 1)
    }
  }
}

// The saved sales at one show, at the price list and in cents.
spec fn sales_saved(item: Item, outlook: Outlook, first_show: Int, show: Int) -> Int {
  item.skus.sum(sku => outlook.saved_at(sku.id.value, first_show, show) * sku.price.units)
}

// What the band keeps of those, over this many shows.
spec fn kept_over(item: Item, outlook: Outlook, first_show: Int, shows: Int) -> Int {
  last = outlook.ahead.get(shows - 1) else return 0
  kept_over(item, outlook, first_show, shows - 1) + worth.after_cut(
    sales_saved(item, outlook, first_show, shows - 1),
    last.details.cut_percent,
    item.details.kind,
  )
}

spec fn saves_a_sale(item: Item, outlook: Outlook, first_show: Int, show: Int) -> Bool {
  any sku in item.skus { outlook.saved_at(sku.id.value, first_show, show) > 0 }
}

spec fn is_first_saved(show: Int, item: Item, outlook: Outlook, first_show: Int) -> Bool {
  0 <= show < outlook.ahead.size
    and saves_a_sale(item, outlook, first_show, show)
    and every earlier in 0..show { not saves_a_sale(item, outlook, first_show, earlier) }
}

spec fn is_last_call_for(
  call: LastCall,
  show: Stop,
  item: Item,
  outlook: Outlook,
  route: [Stop],
) -> Bool {
  call.needed_at == show.id and call.order_before >= outlook.now and any stop in route {
    shipping.is_last_chance(stop, route, show.details.doors_at, shipping_time(item, outlook))
      and call.stop_id == stop.id
      and call.venue == stop.details.venue
      and call.order_before + 24h * (item.details.print_days else 0)
        == shipping.ship_by(stop.details, show.details.doors_at)
  }
}

spec fn is_advice_in(
  plan: ItemPlan,
  item: Item,
  outlook: Outlook,
  route: [Stop],
  first_show: Int,
) -> Bool {
  order = plan.order else return false
  saves = plan.saves else return false
  call = plan.last_call else return false
  costs_more = plan.cost is some(cost) and cost.cents > saves.cents
  can_wait =
    item.details.notice_days is some(notice) and call.order_before - outlook.now > 24h * notice

  (plan.cost is none) == (item.details.unit_cost is none)
    and (if plan.cost is some(cost) and item.details.unit_cost is some(unit_cost) {
      cost.cents == total_of(order.lines) * unit_cost.units
    })
    and saves.cents == kept_over(item, outlook, first_show, outlook.ahead.size)
    and (any at, show in outlook.ahead {
      is_first_saved(at, item, outlook, first_show)
        and is_last_call_for(call, show, item, outlook, route)
    })
    and (plan.verdict is :not_worth_it) == costs_more
    and (plan.verdict is :wait) == (can_wait and not costs_more)
}

spec fn runs_short(item: Item, outlook: Outlook, from_show: Int) -> Bool {
  any sku in item.skus { outlook.missed_from(sku.id.value, from_show) > 0 }
}

spec fn is_verdict_on(verdict: Verdict, item: Item, outlook: Outlook, can_help: Bool) -> Bool {
  is_short = runs_short(item, outlook, 0)
  is_known = every sku in item.skus { outlook.has_rate(sku.id.value) }
  match verdict {
    :reprint | :wait | :not_worth_it => can_help
    :out_of_reach => is_short and not can_help and item.details.print_days is not none
    :not_reprintable => is_short and not can_help and item.details.print_days is none
    :unknown => not is_short and not can_help and not is_known
    :enough => not is_short and not can_help and is_known
  }
}
