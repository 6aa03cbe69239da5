// What comes of placing the plan's order, now or later.
part of plans

// ## Ordering now

// This is the parcel that comes of placing that order now.
spec fn is_parcel_for(
  parcel: Parcel,
  order: Order,
  item: Item,
  outlook: Outlook,
  route: [Stop],
) -> Bool {
  parcel.ships_at == shipping_time(item, outlook)
    and (every stop in route {
      if stop.id == order.stop_id { stop == parcel.to }
    })
    and every sku_id: Uuid {
      forecasts.units_in(parcel.lines, sku_id) == planned_units(order.lines, sku_id)
    }
}

// Once the plan's order is on its way, no size runs short from where it catches up, and the manager
// isn't told to order that item again.
pub proof fn one_order_is_enough(
  item: Item,
  route: [Stop],
  before: Outlook,
  parcel: Parcel,
  after: Outlook,
) {
  require plan_item(item, before, route).order is some(order)
    and is_parcel_for(parcel, order, item, before, route)
  require forecasts.adds_parcel(before, parcel, after)

  spec first = first_to_sell(item, before, parcel.to)
  claim not runs_short(item, after, first)
  claim if plan_item(item, after, route) returns next { next.order is none }

  prove is_soonest(parcel.to, item, before, route)

  prove every sku in item.skus { after.missed_from(sku.id.value, first) == 0 } by {
    forecasts.parcel_saves_sales(before, parcel, after, sku.id.value, first)
    forecasts.parcel_saves_sales(before, parcel, after, sku.id.value, before.ahead.size)
  }
}

// ## Waiting
// Each of these compares the outlook that comes of placing the plan's order now, as the parcel
// `prompt`, with the one that comes of a `delayed` parcel in its place.

// An order that's placed any time before the last call, to its stop, can be sent there, and saves
// the very sales that ordering now would.
pub proof fn order_can_wait_for_last_call(
  item: Item,
  route: [Stop],
  before: Outlook,
  prompt: Parcel,
  after_prompt: Outlook,
  ordered_at: Moment,
  delayed: Parcel,
  after_delayed: Outlook,
) {
  spec plan = plan_item(item, before, route)

  require delayed.ships_at == ordered_at + 24h * (item.details.print_days else 0)

  require plan.order is some(order) and is_parcel_for(prompt, order, item, before, route)
  require plan.last_call is some(call)
    and before.now <= ordered_at < call.order_before
    and every stop in route {
      if stop.id == call.stop_id { stop == delayed.to }
    }

  require delayed.lines == prompt.lines
  require forecasts.adds_parcel(before, prompt, after_prompt)
  require forecasts.adds_parcel(before, delayed, after_delayed)

  claim shipping.reaches(delayed.to.details, delayed.ships_at)
  claim every sku in item.skus {
    every shows in 0..=before.ahead.size {
      after_delayed.missed_over(sku.id.value, shows)
        == after_prompt.missed_over(sku.id.value, shows)
    }
  }

  spec first = first_to_sell(item, before, prompt.to)
  spec later = shipping.first_to_sell(before.ahead, delayed.to.details, delayed.ships_at)
  prove is_soonest(prompt.to, item, before, route)
  prove route.has(delayed.to) and shipping.reaches(delayed.to.details, delayed.ships_at)
  shipping.later_never_sells_sooner(
    before.ahead,
    delayed.to.details,
    shipping_time(item, before),
    delayed.ships_at,
  )
  prove first <= later
  prove every at, show in before.ahead {
    (at >= later) == shipping.can_sell(show.details.doors_at, delayed.to.details, delayed.ships_at)
  } by {
    shipping.sells_from_first(before.ahead, delayed.to.details, delayed.ships_at, at)
  }

  prove every show in 0..later { not saves_a_sale(item, before, first, show) }
  prove every sku in item.skus {
    before.missed_over(sku.id.value, later) == before.missed_over(sku.id.value, first)
  } by {
    none_missed_between(before, sku.id.value, first, later)
  }

  prove every sku in item.skus {
    every shows in 0..=before.ahead.size {
      after_delayed.missed_over(sku.id.value, shows)
        == after_prompt.missed_over(sku.id.value, shows)
    }
  } by {
    forecasts.parcel_saves_sales(before, prompt, after_prompt, sku.id.value, shows)
    forecasts.parcel_saves_sales(before, delayed, after_delayed, sku.id.value, shows)
  }
}

// One that's placed after the last call misses a sale that ordering now would save, whatever its
// size and wherever it's sent.
pub proof fn order_after_last_call_saves_less(
  item: Item,
  route: [Stop],
  before: Outlook,
  prompt: Parcel,
  after_prompt: Outlook,
  ordered_at: Moment,
  delayed: Parcel,
  after_delayed: Outlook,
) {
  spec plan = plan_item(item, before, route)

  require delayed.ships_at == ordered_at + 24h * (item.details.print_days else 0)

  require plan.order is some(order) and is_parcel_for(prompt, order, item, before, route)
  require plan.last_call is some(call) and ordered_at > call.order_before
  require route.has(delayed.to) and shipping.reaches(delayed.to.details, delayed.ships_at)
  require forecasts.adds_parcel(before, prompt, after_prompt)
  require forecasts.adds_parcel(before, delayed, after_delayed)

  spec all_shows = before.ahead.size
  claim any sku in item.skus {
    after_delayed.missed_over(sku.id.value, all_shows)
      > after_prompt.missed_over(sku.id.value, all_shows)
  }

  spec first = first_to_sell(item, before, prompt.to)
  spec later = shipping.first_to_sell(before.ahead, delayed.to.details, delayed.ships_at)
  prove every at, show in before.ahead {
    (at >= later) == shipping.can_sell(show.details.doors_at, delayed.to.details, delayed.ships_at)
  } by {
    shipping.sells_from_first(before.ahead, delayed.to.details, delayed.ships_at, at)
  }

  prove any show in 0..later { saves_a_sale(item, before, first, show) }

  prove every sku in item.skus {
    after_prompt.missed_over(sku.id.value, all_shows) == before.missed_over(sku.id.value, first)
      and after_delayed.missed_over(sku.id.value, all_shows)
        >= before.missed_over(sku.id.value, later)
  } by {
    forecasts.parcel_saves_sales(before, prompt, after_prompt, sku.id.value, all_shows)
    forecasts.parcel_saves_sales(before, delayed, after_delayed, sku.id.value, all_shows)
  }
}
