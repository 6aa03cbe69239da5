// The terms and lemmas that only the forecasts' proofs use.
part of forecasts

spec fn are_nights_of(nights: [Night], outlook: Outlook, sku_id: Uuid) -> Bool {
  nights.size == outlook.ahead.size and every at, night in nights {
    night.delivered == outlook.delivered(sku_id, at) and night.demand == outlook.asked(sku_id, at)
  }
}

proof fn held_never_falls(outlook: Outlook, sku_id: Uuid, show: Int) {
  claim if show > 0 {
    outlook.held_by(sku_id, show - 1) <= outlook.held_by(sku_id, show)
  }

  if 0 < show < outlook.ahead.size and outlook.moves.get(sku_id) is some(moves) {
    van.least_held_never_falls(
      outlook.stock.get(sku_id) else 0,
      moves,
      outlook.ahead[show - 1].details.doors_at,
      outlook.ahead[show].details.doors_at,
    )
  }
}

proof fn follows_projection(outlook: Outlook, sku_id: Uuid, nights: [Night], shows: Int) {
  require are_nights_of(nights, outlook, sku_id) and 0 <= shows <= nights.size

  spec stock = outlook.left_after(sku_id, 0)
  claim projection.left_after(stock, nights[..shows]) == outlook.left_after(sku_id, shows)
  claim projection.missed_over(stock, nights[..shows]) == outlook.missed_over(sku_id, shows)

  if shows > 0 { follows_projection(outlook, sku_id, nights, shows - 1) }
}

// A sale that's been missed stays missed.
pub proof fn misses_add_up(outlook: Outlook, sku_id: Uuid, fewer: Int, more: Int) {
  require fewer <= more

  about outlook.missed_over(sku_id, fewer), outlook.missed_over(sku_id, more)
  claim outlook.missed_over(sku_id, fewer) <= outlook.missed_over(sku_id, more)

  decreases more - fewer

  if fewer < more { misses_add_up(outlook, sku_id, fewer, more - 1) }
}

// The two outlooks are the same, except that `after` has one more parcel.
pub spec fn adds_parcel(before: Outlook, parcel: Parcel, after: Outlook) -> Bool {
  after.parcels == before.parcels + [parcel]
    and after.ahead == before.ahead
    and after.now == before.now
    and identical(after.stock, before.stock)
    and identical(after.moves, before.moves)
    and identical(after.counts, before.counts)
    and identical(after.rates, before.rates)
}

// From the first show that can sell a new parcel, each of its units saves one missed sale, until
// none are missed.
pub proof fn parcel_saves_sales(
  before: Outlook,
  parcel: Parcel,
  after: Outlook,
  sku_id: Uuid,
  shows: Int,
) {
  require adds_parcel(before, parcel, after) and before.now < parcel.to.details.leaves_at

  spec first = shipping.first_to_sell(before.ahead, parcel.to.details, parcel.ships_at)
  spec extra = if shows > first { units_in(parcel.lines, sku_id) } else { 0 }
  spec lacking = max(before.missed_over(sku_id, shows) - before.missed_over(sku_id, first), 0)
  claim after.missed_over(sku_id, shows) == before.missed_over(sku_id, shows) - min(extra, lacking)
  claim after.left_after(sku_id, shows)
    == before.left_after(sku_id, shows) + max(extra - lacking, 0)

  if shows > 0 {
    parcel_saves_sales(before, parcel, after, sku_id, shows - 1)
    prove after.delivered(sku_id, shows - 1)
      == before.delivered(sku_id, shows - 1)
        + if shows - 1 == first { units_in(parcel.lines, sku_id) } else { 0 }
  }
}
