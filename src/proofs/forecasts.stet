// The terms and lemmas that only the forecasts' proofs use.
part of forecasts

spec fn is_night_of(night: Night, outlook: Outlook, sku_id: Uuid, show: Int) -> Bool {
  night.delivered == outlook.delivered(sku_id, show) and night.demand == outlook.asked(sku_id, show)
}

spec fn are_nights_of(nights: [Night], outlook: Outlook, sku_id: Uuid) -> Bool {
  nights.size == outlook.ahead.size
    and every at, night in nights { is_night_of(night, outlook, sku_id, at) }
}

proof fn held_never_falls(outlook: Outlook, sku_id: Uuid, show: Int) {
  claim if show > 0 {
    outlook.held_by(sku_id, show - 1) <= outlook.held_by(sku_id, show)
  }

  if 0 < show < outlook.ahead.size and outlook.likely_moves.get(sku_id) is some(moves) {
    timeline.least_held_never_falls(
      outlook.stock.get(sku_id) else 0,
      moves,
      outlook.ahead[show - 1].details.doors_at,
      outlook.ahead[show].details.doors_at,
    )
  }
}

proof fn counts_come_from_stock(outlook: Outlook, sku_id: Uuid, shows: Int) {
  require shows >= 0 and are_counted_from_stock(outlook, sku_id, shows)

  spec gone = outlook.gone_over(sku_id, shows)
  claim outlook.used_over(sku_id, shows) == gone
  claim outlook.known_after(sku_id, shows) == outlook.come_over(sku_id, shows) - gone
  claim outlook.left_after(sku_id, shows) == outlook.known_after(sku_id, shows)

  if shows > 0 { counts_come_from_stock(outlook, sku_id, shows - 1) }
}

// A sale that's been missed stays missed.
pub proof fn misses_add_up(outlook: Outlook, sku_id: Uuid, fewer: Int, more: Int) {
  require fewer <= more

  about outlook.missed_over(sku_id, fewer), outlook.missed_over(sku_id, more)
  claim outlook.missed_over(sku_id, fewer) <= outlook.missed_over(sku_id, more)

  decreases more - fewer

  if fewer < more { misses_add_up(outlook, sku_id, fewer, more - 1) }
}

// The two outlooks are the same, except that `after` has one more parcel.
pub spec fn adds_parcel(before: Outlook, parcel: Parcel, after: Outlook) -> Bool {
  after.parcels == before.parcels + [parcel]
    and after.ahead == before.ahead
    and after.now == before.now
    and identical(after.stock, before.stock)
    and identical(after.likely_moves, before.likely_moves)
    and identical(after.counted_nights, before.counted_nights)
    and identical(after.rates, before.rates)
}

// A parcel that hasn't shipped yet changes nothing that's known of the van.
proof fn parcel_is_unknown(
  before: Outlook,
  parcel: Parcel,
  after: Outlook,
  sku_id: Uuid,
  shows: Int,
) {
  require adds_parcel(before, parcel, after) and before.now <= parcel.ships_at and shows >= 0
  claim after.used_over(sku_id, shows) == before.used_over(sku_id, shows)
  claim after.known_after(sku_id, shows) == before.known_after(sku_id, shows)
  claim if shows > 0 {
    after.received(sku_id, shows - 1) == before.received(sku_id, shows - 1)
      and after.asked(sku_id, shows - 1) == before.asked(sku_id, shows - 1)
  }

  if shows > 0 {
    parcel_is_unknown(before, parcel, after, sku_id, shows - 1)
    prove after.received(sku_id, shows - 1) == before.received(sku_id, shows - 1)
    shipping.sells_after_shipping(before.ahead, parcel.to.details, parcel.ships_at, shows - 1)
    prove after.known_to_come(sku_id, shows - 1) == before.known_to_come(sku_id, shows - 1)
  }
}

// From the first show that can sell a new parcel, each of its units saves one missed sale, until
// none are missed.
pub proof fn parcel_saves_sales(
  before: Outlook,
  parcel: Parcel,
  after: Outlook,
  sku_id: Uuid,
  shows: Int,
) {
  require adds_parcel(before, parcel, after)
  require before.now <= parcel.ships_at and before.now < parcel.to.details.leaves_at

  spec first = shipping.first_to_sell(before.ahead, parcel.to.details, parcel.ships_at)
  spec extra = if shows > first { units_in(parcel.lines, sku_id) } else { 0 }
  spec lacking = max(before.missed_over(sku_id, shows) - before.missed_over(sku_id, first), 0)
  claim after.missed_over(sku_id, shows) == before.missed_over(sku_id, shows) - min(extra, lacking)
  claim after.left_after(sku_id, shows)
    == before.left_after(sku_id, shows) + max(extra - lacking, 0)

  if shows > 0 {
    parcel_saves_sales(before, parcel, after, sku_id, shows - 1)
    parcel_is_unknown(before, parcel, after, sku_id, shows)
    prove after.delivered(sku_id, shows - 1)
      == before.delivered(sku_id, shows - 1)
        + if shows - 1 == first { units_in(parcel.lines, sku_id) } else { 0 }
  }
}
