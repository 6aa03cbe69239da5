// The terms and lemmas that only the plans' proofs use.
part of plans

spec fn is_prospect(prospect: Prospect, sku: Sku, outlook: Outlook, first_show: Int) -> Bool {
  prospect.sku == sku and prospect.rate == outlook.rate(sku) and match prospect.lack {
    none => not outlook.has_rate(sku.id.value)
    some(lack) =>
      outlook.has_rate(sku.id.value) and outlook.is_shortfall(lack, sku.id.value, first_show)
  }
}

spec fn are_prospects(sizes: [Prospect], item: Item, outlook: Outlook, first_show: Int) -> Bool {
  sizes.size == item.skus.size
    and every at, sku in item.skus { is_prospect(sizes[at], sku, outlook, first_show) }
}

spec fn Prospect.saves_on(self, show: Int) -> Int {
  lack = @lack else return 0
  lack.saved.get(show) else 0
}

spec fn kept_from(prospects: [Prospect], kind: Kind, ahead: [Stop], shows: Int) -> Int {
  last = ahead.get(shows - 1) else return 0
  sales = prospects.sum(each => each.saves_on(shows - 1) * each.sku.price.units)
  kept_from(prospects, kind, ahead, shows - 1)
    + worth.after_cut(sales, last.details.cut_percent, kind)
}

proof fn prospects_are_kept(
  prospects: [Prospect],
  item: Item,
  outlook: Outlook,
  first_show: Int,
  shows: Int,
) {
  require are_prospects(prospects, item, outlook, first_show) and 0 <= shows <= outlook.ahead.size
  claim kept_from(prospects, item.details.kind, outlook.ahead, shows)
    == kept_over(item, outlook, first_show, shows)

  if shows > 0 {
    prospects_are_kept(prospects, item, outlook, first_show, shows - 1)
  }
}

proof fn none_missed_between(outlook: Outlook, sku_id: Uuid, first_show: Int, shows: Int) {
  require 0 <= first_show <= shows
  require every show in 0..shows { outlook.saved_at(sku_id, first_show, show) == 0 }
  claim outlook.missed_over(sku_id, shows) == outlook.missed_over(sku_id, first_show)

  if shows > first_show { none_missed_between(outlook, sku_id, first_show, shows - 1) }
}

proof fn short_item_has_a_sale_to_save(item: Item, outlook: Outlook, first_show: Int) {
  spec all_shows = outlook.ahead.size

  require 0 <= first_show <= all_shows and runs_short(item, outlook, first_show)

  claim any show in 0..all_shows { saves_a_sale(item, outlook, first_show, show) }

  if every show in 0..all_shows { not saves_a_sale(item, outlook, first_show, show) } {
    prove every sku in item.skus { outlook.missed_from(sku.id.value, first_show) == 0 } by {
      none_missed_between(outlook, sku.id.value, first_show, all_shows)
    }
  }
}
