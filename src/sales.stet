// Works out what was sold in one night, and the venue's cut of it.
import json { Json }
import sql { Row }
import uuid { Uuid }
import ./terms { CutRate, CutRates, Kind, Money, Percent, Price, Units, max_entries, max_units }

// All that was recorded about one SKU in one night. Damaged units aren't part of the count out.
pub data Line {
  sku_id: Uuid,
  kind: Kind,
  price: Price,
  count_in: Units?,
  added: Total,
  count_out: Units?,
  given_away: Total,
  damaged: Total,
  discount: Discount,
}

pub Line is Row
pub Line is Json { writes_null = true }

// The sum of a night's entries of one type.
pub type Total = Int where 0 <= it <= max_units * max_entries
pub type Discount = Money where it >= 0

pub data Sale { sku_id: Uuid, sold: Size, gross: Money, discount: Money, net: Money }
pub data Cut { sales: Money, percent: Percent, amount: Money }
pub data Cuts { apparel: Cut, music: Cut, other: Cut }

pub data Statement {
  lines: List<Sale>,
  cuts: Cuts,
  sales: Money,
  venue_cut: Money,
  takings: Money,
  over_or_short: Money,  // negative if the till is short
  band_keeps: Money,
}

pub Statement is Json { is_saved = true }

pub type Fault = not_counted_in | not_counted_out | more_out_than_in | discount_over_sales
pub data BadLine { sku_id: Uuid, fault: Fault }

// There are takings, but nothing at all was counted in.
pub data NothingCountedIn {}

// ## The rules
// Amounts here are in cents, and rates in hundredths of a percent.

pub spec fn brought_in(line: Line) -> Int { (line.count_in else 0) + line.added }

pub spec fn units_sold(line: Line) -> Int {
  brought_in(line) - (line.count_out else 0) - line.given_away - line.damaged
}

spec fn paid(line: Line) -> Int { units_sold(line) * line.price.units - line.discount.units }

// A line needs a count in if it was added to or counted out, and a count out if it had anything in
// the venue.
pub spec fn is_sound(line: Line) -> Bool {
  (line.count_in is not none or (line.added == 0 and line.count_out is none))
    and (line.count_out is not none or brought_in(line) == 0)
    and units_sold(line) >= 0
    and paid(line) >= 0
}

spec fn has_uncounted_takings(lines: [Line], takings: Money) -> Bool {
  takings > 0 and every line in lines { line.count_in is none }
}

spec fn paid_for(lines: [Line], kind: Kind) -> Int {
  lines.sum(line => if line.kind == kind { paid(line) } else { 0 })
}

spec fn owed_to_venue(lines: [Line], rates: CutRates) -> Int {
  paid_for(lines, :apparel) * rates.apparel.units / 10_000
    + paid_for(lines, :music) * rates.music.units / 10_000
    + paid_for(lines, :other) * rates.other.units / 10_000
}

pub spec fn is_sale_of(sale: Sale, line: Line) -> Bool {
  sale.sku_id == line.sku_id
    and sale.sold == units_sold(line)
    and sale.gross.units == units_sold(line) * line.price.units
    and sale.discount == line.discount
    and sale.net.units == paid(line)
}

spec fn is_cut_of(cut: Cut, lines: [Line], kind: Kind, rate: CutRate) -> Bool {
  cut.sales.units == paid_for(lines, kind)
    and cut.percent == rate
    and cut.amount.units == paid_for(lines, kind) * rate.units / 10_000
}

spec fn is_within_rate(cut: Cut) -> Bool {
  0 <= cut.amount.units * 10_000 <= cut.sales.units * cut.percent.units
}

spec fn adds_up(statement: Statement) -> Bool {
  Cuts { apparel, music, other } = statement.cuts
  every sale in statement.lines { sale.gross - sale.discount == sale.net }
    and statement.lines.sum(sale => sale.net.units) == statement.sales.units
    and apparel.sales + music.sales + other.sales == statement.sales
    and apparel.amount + music.amount + other.amount == statement.venue_cut
    and is_within_rate(apparel)
    and is_within_rate(music)
    and is_within_rate(other)
}

spec fn has_fault(line: Line, fault: Fault) -> Bool {
  match fault {
    :not_counted_in => line.count_in is none and (line.added > 0 or line.count_out is not none)
    :not_counted_out => line.count_out is none and brought_in(line) > 0
    :more_out_than_in => units_sold(line) < 0
    :discount_over_sales => units_sold(line) >= 0 and paid(line) < 0
  }
}

// ## Settling

pub fn settle(lines: [Line], rates: CutRates, takings: Money) -> Statement {
  claim succeeds
    == (not has_uncounted_takings(lines, takings) and every line in lines { is_sound(line) })
  claim if fails NothingCountedIn(_) { has_uncounted_takings(lines, takings) }
  claim if fails BadLine(bad) {
    any line in lines { line.sku_id == bad.sku_id and has_fault(line, bad.fault) }
  }

  claim if succeeds {
    result.lines.size == lines.size
      and every at, line in lines { is_sale_of(result.lines[at], line) }
  }

  claim if succeeds {
    is_cut_of(result.cuts.apparel, lines, :apparel, rates.apparel)
      and is_cut_of(result.cuts.music, lines, :music, rates.music)
      and is_cut_of(result.cuts.other, lines, :other, rates.other)
  }

  claim if succeeds { result.sales.units == lines.sum(line => paid(line)) }
  claim if succeeds { result.venue_cut.units == owed_to_venue(lines, rates) }
  claim if succeeds { result.takings == takings }

  // Nobody is paid on a count that was never made.
  claim if succeeds {
    every at, line in lines {
      if result.lines[at].sold > 0 { line.count_in is not none and line.count_out is not none }
    }
  }

  // A venue that checks the statement by hand finds that it adds up.
  claim if succeeds { adds_up(result) }

  // The venue never pays, and never takes more than was sold. No takings go missing in the split.
  claim if succeeds { 0 <= result.venue_cut <= result.sales }
  claim if succeeds { result.band_keeps + result.venue_cut == takings }
  claim if succeeds { result.sales + result.over_or_short == takings }

  var sold = List<Sale>(), apparel: Money = 0, music: Money = 0, other: Money = 0
  for line in lines {
    sale = sale_of(line)
    match line.kind {
      :apparel => apparel += sale.net
      :music => music += sale.net
      :other => other += sale.net
    }

    sold.push(sale)
  }

  if takings > 0 and lines.all(line => line.count_in is none) { fail NothingCountedIn {} }

  cuts = Cuts {
    apparel: cut_of(apparel, rates.apparel),
    music: cut_of(music, rates.music),
    other: cut_of(other, rates.other),
  }

  sales = apparel + music + other
  venue_cut = cuts.apparel.amount + cuts.music.amount + cuts.other.amount
  Statement {
    lines: sold,
    cuts,
    sales,
    venue_cut,
    takings,
    over_or_short: takings - sales,
    band_keeps: takings - venue_cut,
  }
}

fn sale_of(line: Line) -> Sale {
  Line { sku_id, discount, .. } = line
  sold = sold_by_counts(line)
  gross = line.price * sold
  if discount > gross { fail BadLine { sku_id, fault: :discount_over_sales } }
  Sale { sku_id, sold, gross, discount, net: gross - discount }
}

// Fails if the line's counts are missing or impossible.
pub fn sold_by_counts(line: Line) -> Size {
  sku_id = line.sku_id
  brought = (line.count_in else 0) + line.added

  // Taking a missing count for 0 would hide sales, or charge the band for all that it carried out.
  if line.count_in is none and (line.added > 0 or line.count_out is not none) {
    fail BadLine { sku_id, fault: :not_counted_in }
  }

  if line.count_out is none and brought > 0 { fail BadLine { sku_id, fault: :not_counted_out } }

  Size.of(brought - (line.count_out else 0) - line.given_away - line.damaged)
    else fail BadLine { sku_id, fault: :more_out_than_in }
}

// Rounds down, so that the venue never gets more than its rate.
fn cut_of(sales: Money, percent: CutRate) -> Cut {
  require sales >= 0
  claim result.amount.units == sales.units * percent.units / 10_000
  claim 0 <= result.amount <= sales

  amount = sales.mul_div(percent.units, 10_000, :down) else never
  Cut { sales, percent, amount }
}

// Take two nights that differ only in that one gave away more, out of what it would have carried
// back out. The venue gets the same from both.
pub proof fn giveaways_are_never_cut(
  plain: [Line],
  generous: [Line],
  rates: CutRates,
  takings: Money,
) {
  require plain.size == generous.size
  require every at, line in plain { differs_by_giveaways(line, generous[at]) }
  require every line in plain { is_sound(line) }
  require every line in generous { is_sound(line) }
  require not has_uncounted_takings(plain, takings)
  claim settle(generous, rates, takings).venue_cut == settle(plain, rates, takings).venue_cut
  claim settle(generous, rates, takings).cuts == settle(plain, rates, takings).cuts
}

spec fn differs_by_giveaways(plain: Line, generous: Line) -> Bool {
  generous == Line { ..plain, count_out: generous.count_out, given_away: generous.given_away }
    and plain.count_out is some(kept)
    and generous.count_out is some(left)
    and generous.given_away - plain.given_away == kept - left
}
