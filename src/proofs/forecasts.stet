// The terms and lemmas that only the forecasts' proofs use.
part of forecasts

spec fn are_nights_of(nights: [Night], outlook: Outlook, sku_id: Uuid) -> Bool {
  nights.size == outlook.ahead.size and every at, night in nights {
    night.delivered == outlook.delivered(sku_id, at) and night.demand == outlook.wanted(sku_id, at)
  }
}

proof fn follows_projection(outlook: Outlook, sku_id: Uuid, nights: [Night], shows: Int) {
  require are_nights_of(nights, outlook, sku_id) and 0 <= shows <= nights.size

  spec stock = outlook.left_after(sku_id, 0)
  claim projection.left_after(stock, nights[..shows]) == outlook.left_after(sku_id, shows)
  claim projection.missed_over(stock, nights[..shows]) == outlook.missed_over(sku_id, shows)

  if shows > 0 { follows_projection(outlook, sku_id, nights, shows - 1) }
}

// A sale that's been missed stays missed.
pub proof fn misses_add_up(outlook: Outlook, sku_id: Uuid, fewer: Int, more: Int) {
  require fewer <= more

  about outlook.missed_over(sku_id, fewer), outlook.missed_over(sku_id, more)
  claim outlook.missed_over(sku_id, fewer) <= outlook.missed_over(sku_id, more)

  decreases more - fewer

  if fewer < more { misses_add_up(outlook, sku_id, fewer, more - 1) }
}
