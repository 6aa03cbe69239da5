// Projects the van's stock along the dates that haven't been settled.
import json { Json }
import sql { Row }
import uuid { Uuid }
import server/db { Tx }
import server/http
import server/verbs { Verbs }
import ./access { Crew }
import ./counted_nights { CountedNight, CountedNights }
import ./demand { Rate, Showing }
import ./items { Item, Sku }
import ./projection { Night, Shortfall }
import ./reprints { OrderLine, Parcel }
import ./shipping
import ./stops { InOrder, Stop }
import ./terms { Attendance }
import ./timeline { LikelyMove }
import ./van

part proofs/forecasts

pub fn add_routes(edit router: http.Router<Text>) {
  router.query("GET /tours/:tour/items/:id/forecast", show_forecast)
}

// ## What's known about the rest of the tour

pub type Outlook {
  // A show that's been played but not settled is here, since its sales are still counted in
  // the van's stock.
  pub readonly ahead: InOrder,
  stock: Map<Uuid, Size>,
  // What has joined or left the stock since the first of those shows.
  likely_moves: Map<Uuid, List<LikelyMove>>,
  counted_nights: CountedNights,
  rates: Map<Uuid, Rate>,
  // The reprints that haven't been received.
  pub readonly parcels: List<Parcel>,
  pub readonly now: Moment,
  // What they bring, by SKU and by the position in `ahead` of the first show that can sell it.
  deliveries: Map<(Uuid, Size), Int>,
}
  claim every sku_id: Uuid {
    every show: Size {
      (@deliveries.get((sku_id, show)) else 0) == due(@parcels, @ahead, @now, sku_id, show)
    }
  }

// ## The rules
// The shows ahead are numbered from 0.

pub spec fn units_in(lines: [OrderLine], sku_id: Uuid) -> Int {
  claim result >= 0

  lines.sum(line => if line.sku_id == sku_id { line.units } else { 0 })
}

// Each parcel is counted once, at the first show that can sell it, unless the band has left its
// stop.
spec fn due(parcels: [Parcel], ahead: [Stop], now: Moment, sku_id: Uuid, show: Int) -> Int {
  claim result >= 0

  parcels.sum(parcel => {
    is_due = now < parcel.to.details.leaves_at
      and shipping.first_to_sell(ahead, parcel.to.details, parcel.ships_at) == show
    if is_due { units_in(parcel.lines, sku_id) } else { 0 }
  })
}

spec fn Outlook.held_by(self, sku_id: Uuid, show: Int) -> Int {
  claim result >= 0

  stock = @stock.get(sku_id) else 0
  stop = @ahead.get(show) else return stock
  moves = @likely_moves.get(sku_id) else return stock
  timeline.least_held(stock, moves, stop.details.doors_at)
}

spec fn Outlook.counted_night_at(self, sku_id: Uuid, show: Int) -> CountedNight? {
  @counted_nights.get((sku_id, (try @ahead.get(show)).id))
}

// What the counts at this many shows took from the van's stock. None took what's held back from it.
spec fn Outlook.used_over(self, sku_id: Uuid, shows: Int) -> Int {
  claim result >= 0

  if shows <= 0 { return 0 }
  before = @used_over(sku_id, shows - 1)
  counted = @counted_night_at(sku_id, shows - 1) else return before
  ((@stock.get(sku_id) else 0) - counted.held_back).clamp(before, before + counted.gone)
}

// How much of the stock had come by the end of this many shows. If their counts took more than the
// likely dating allows, some boxes came sooner.
spec fn Outlook.come_over(self, sku_id: Uuid, shows: Int) -> Int {
  max(@held_by(sku_id, max(shows - 1, 0)), @used_over(sku_id, shows))
}

// A reprint that has been received is in the van's stock, but still only sells from when it came.
spec fn Outlook.received(self, sku_id: Uuid, show: Int) -> Int {
  claim result >= 0 by { held_never_falls(self, sku_id, show) }

  @come_over(sku_id, show + 1) - @come_over(sku_id, show)
}

spec fn Outlook.delivered(self, sku_id: Uuid, show: Int) -> Int {
  claim result >= 0

  due(@parcels, @ahead, @now, sku_id, show) + @received(sku_id, show)
}

pub spec fn Outlook.has_rate(self, sku_id: Uuid) -> Bool { @rates.has(sku_id) }

// The crowd at each show, unless the SKU is counted there.
spec fn Outlook.crowds(self, sku_id: Uuid) -> [Int] {
  @ahead.map(stop => {
    if @counted_nights.has((sku_id, stop.id)) { 0 } else { stop.details.expected_attendance }
  })
}

// All that those crowds want over this many shows.
spec fn Outlook.expected_over(self, sku_id: Uuid, shows: Int) -> Int {
  rate = @rates.get(sku_id) else return 0
  crowds = @crowds(sku_id)
  (rate.sold * crowds[..shows.clamp(0, crowds.size)].sum()).ceil_div(rate.attendees)
}

spec fn Outlook.wanted(self, sku_id: Uuid, show: Int) -> Int {
  @counted_night_at(sku_id, show)?.gone
    else (@expected_over(sku_id, show + 1) - @expected_over(sku_id, show))
}

// What's known to come for this show. That leaves out parcels, until its doors have opened.
spec fn Outlook.known_to_come(self, sku_id: Uuid, show: Int) -> Int {
  claim 0 <= result <= @delivered(sku_id, show)

  has_begun = @ahead.get(show) is some(stop) and stop.details.doors_at < @now
  if has_begun { @delivered(sku_id, show) } else { @received(sku_id, show) }
}

spec fn Outlook.known_after(self, sku_id: Uuid, shows: Int) -> Int {
  claim result >= 0

  if shows <= 0 { return @held_by(sku_id, 0) }
  last = shows - 1
  max(@known_after(sku_id, last) + @known_to_come(sku_id, last) - @wanted(sku_id, last), 0)
}

// What a show asks of the van. If its counts say that more left than the van is known to have had,
// the rest came from a load that wasn't recorded.
spec fn Outlook.asked(self, sku_id: Uuid, show: Int) -> Int {
  counted = @counted_night_at(sku_id, show) else return @wanted(sku_id, show)
  min(counted.gone, @known_after(sku_id, show) + @known_to_come(sku_id, show))
}

pub spec fn Outlook.left_after(self, sku_id: Uuid, shows: Int) -> Int {
  claim result >= @known_after(sku_id, shows)

  if shows <= 0 { return @held_by(sku_id, 0) }
  last = shows - 1
  max(@left_after(sku_id, last) + @delivered(sku_id, last) - @asked(sku_id, last), 0)
}

// The sales that are missed over this many shows.
pub spec fn Outlook.missed_over(self, sku_id: Uuid, shows: Int) -> Int {
  claim result >= 0
  claim if (@rates.get(sku_id)?.sold else 0) == 0 { result == 0 }

  if shows <= 0 { return 0 }
  last = shows - 1
  available = @left_after(sku_id, last) + @delivered(sku_id, last)
  @missed_over(sku_id, last) + max(@asked(sku_id, last) - available, 0)
}

// The sales that are missed at this show and all that follow it.
pub spec fn Outlook.missed_from(self, sku_id: Uuid, show: Int) -> Int {
  @missed_over(sku_id, @ahead.size) - @missed_over(sku_id, show)
}

// The sales at one show that are saved by a reprint that's on sale from `first_show` on.
pub spec fn Outlook.saved_at(self, sku_id: Uuid, first_show: Int, show: Int) -> Int {
  claim result >= 0

  if show < first_show { 0 } else { @missed_over(sku_id, show + 1) - @missed_over(sku_id, show) }
}

pub spec fn Outlook.is_shortfall(self, lack: Shortfall, sku_id: Uuid, first_show: Int) -> Bool {
  lack.missed_anyway == @missed_over(sku_id, first_show)
    and lack.reprint == @missed_from(sku_id, first_show)
    and lack.reprint >= 0
    and lack.left == @left_after(sku_id, @ahead.size)
    and lack.saved.size == @ahead.size
    and every show, saved in lack.saved { saved == @saved_at(sku_id, first_show, show) }
}

// All that the counts at this many shows say is gone.
spec fn Outlook.gone_over(self, sku_id: Uuid, shows: Int) -> Int {
  claim result >= 0

  if shows <= 0 { return 0 }
  @gone_over(sku_id, shows - 1) + (@counted_night_at(sku_id, shows - 1)?.gone else 0)
}

// Once a SKU is counted at each night that's been played, the next show starts with the van's stock
// less all that's gone, just as it would if they were settled. It makes no difference when the
// stock is dated, so long as the van can have had what's gone, and no parcel is waiting at them.
pub proof fn next_show_starts_with_whats_left(outlook: Outlook, sku_id: Uuid, played: Int) {
  spec stock = outlook.stock.get(sku_id) else 0

  require played >= 0 and are_counted_from_stock(outlook, sku_id, played)
  require outlook.held_by(sku_id, played) == stock
    and outlook.counted_night_at(sku_id, played) is none

  claim outlook.left_after(sku_id, played) + outlook.received(sku_id, played)
    == stock - outlook.gone_over(sku_id, played)

  counts_come_from_stock(outlook, sku_id, played)
}

spec fn are_counted_from_stock(outlook: Outlook, sku_id: Uuid, shows: Int) -> Bool {
  every show in 0..shows {
    outlook.counted_night_at(sku_id, show) is some(counted)
      and outlook.gone_over(sku_id, show + 1) + counted.held_back
        <= (outlook.stock.get(sku_id) else 0)
      and due(outlook.parcels, outlook.ahead, outlook.now, sku_id, show) == 0
  }
}

// ## Working it out

pub fn Outlook.new(
  take ahead: InOrder,
  take stock: Map<Uuid, Size>,
  take likely_moves: Map<Uuid, List<LikelyMove>>,
  take counted: CountedNights,
  take rates: Map<Uuid, Rate>,
  take parcels: List<Parcel>,
  now: Moment,
) -> Outlook {
  claim result.ahead == old ahead and result.parcels == old parcels and result.now == now
  claim identical(result.stock, old stock) and identical(result.likely_moves, old likely_moves)
  claim identical(result.counted_nights, old counted) and identical(result.rates, old rates)

  var deliveries = Map<(Uuid, Size), Int>()
  for at, parcel in parcels {
    invariant every sku_id: Uuid {
      every show: Size {
        (deliveries.get((sku_id, show)) else 0) == due(parcels[..at], ahead, now, sku_id, show)
      }
    }

    if parcel.to.details.leaves_at <= now { continue }
    unpack(
      edit deliveries,
      parcel,
      shipping.shows_before(ahead, parcel.to.details, parcel.ships_at),
    )
  }

  Outlook { ahead, stock, likely_moves, counted_nights: counted, rates, parcels, now, deliveries }
}

fn unpack(edit deliveries: Map<(Uuid, Size), Int>, parcel: Parcel, first_show: Size) {
  claim every sku_id: Uuid {
    every show: Size {
      (deliveries.get((sku_id, show)) else 0) - ((old deliveries).get((sku_id, show)) else 0)
        == if show == first_show { units_in(parcel.lines, sku_id) } else { 0 }
    }
  }

  for at, line in parcel.lines {
    invariant every sku_id: Uuid {
      every show: Size {
        (deliveries.get((sku_id, show)) else 0) - ((old deliveries).get((sku_id, show)) else 0)
          == if show == first_show { units_in(parcel.lines[..at], sku_id) } else { 0 }
      }
    }

    deliveries.get_or_insert((line.sku_id, first_show), 0) += line.units
  }
}

// Reprints whose stop the band has left without receiving them. They aren't counted on.
pub fn Outlook.overdue(self) -> List<Uuid> {
  claim every id: Uuid {
    result.has(id) == any parcel in @parcels {
      parcel.reprint_id == id and @now >= parcel.to.details.leaves_at
    }
  }

  @parcels.filter_map(parcel => if parcel.to.details.leaves_at <= @now {
    parcel.reprint_id
  } else {
    none
  })
}

data History is Row {
  sku_id: Uuid,
  sold: List<Size>,
  attendance: List<Attendance>,
  sold_out: List<Bool>,
}

// It only knows the SKUs of these items.
pub fn Outlook.load(crew: Crew, edit tx: Tx, wanted: [Item], now: Moment) -> Outlook {
  ahead = stops.unsettled(crew, edit tx)
  parcels = reprints.on_their_way(crew, edit tx, wanted.map(item => item.id.value))
  skus = wanted.flat_map(item => item.skus.map(sku => sku.id.value))
  moves = timeline.likely_moves(crew, edit tx, skus, ahead.first()?.details.doors_at else now)
  counted = counted_nights.at_stops(crew, edit tx, ahead, skus)
  rates = learn_rates(crew, edit tx, skus)
  Outlook(ahead, van.stock(crew, edit tx), moves, counted, rates, parcels, now)
}

fn learn_rates(crew: Crew, edit tx: Tx, skus: [Uuid]) -> Map<Uuid, Rate> {
  histories = tx.all<History>("""
    select sale.sku_id, array_agg(sale.sold) as sold, array_agg(sale.attendance) as attendance,
      array_agg(sale.sold_out) as sold_out
    from {crew.sales()} where sale.sku_id = any({skus}) group by sale.sku_id
    """)

  var rates = Map<Uuid, Rate>()
  for history in histories {
    showings = List.filled_by(history.sold.size, at => Showing {
      sold: history.sold[at],
      attendance: history.attendance[at],
      sold_out: history.sold_out[at],
    })

    if demand.learn(showings) is some(rate) { rates[history.sku_id] = rate }
  }

  rates
}

fn Outlook.in_van(self, sku: Sku) -> Size { van.units_of(@stock, sku.id.value) }

// How much of the van's stock the shows up to this one can sell.
fn Outlook.on_hand(self, sku: Sku, show: Size) -> Size {
  claim result == @held_by(sku.id.value, show)

  stock = @in_van(sku)
  stop = @ahead.get(show) else return stock
  moves = @likely_moves.get(sku.id.value) else return stock
  timeline.on_hand(stock, moves, stop.details.doors_at)
}

// None until the SKU has been on sale on a settled night.
pub fn Outlook.rate(self, sku: Sku) -> Rate? { @rates.get(sku.id.value) }

fn Outlook.counted_night(self, sku: Sku, stop: Stop) -> CountedNight? {
  @counted_nights.get((sku.id.value, stop.id))
}

// The units that each show wants: what's gone if it's been counted, or else its crowd's share.
fn Outlook.demands(self, sku: Sku, rate: Rate) -> List<Int> {
  proved require @rates.get(sku.id.value) == some(rate)
  claim result.size == @ahead.size
  claim every at, units in result { units == @wanted(sku.id.value, at) and units >= 0 }

  crowds: List<Attendance> = @ahead.map(stop => {
    if @counted_night(sku, stop) is none { stop.details.expected_attendance } else { 0 }
  })

  expected = rate.demand(crowds)
  prove crowds == @crowds(sku.id.value)
  prove every shows in 0..=crowds.size {
    expected[..shows].sum() == @expected_over(sku.id.value, shows)
  }

  prove every at, units in expected {
    units == @expected_over(sku.id.value, at + 1) - @expected_over(sku.id.value, at)
  }

  List.filled_by(@ahead.size, at => @counted_night(sku, @ahead[at])?.gone else expected[at])
}

// How much of the van's stock first goes on sale at each show, besides what it starts with. By each
// show, as much has come as the likely dating says, or as the counts have used if that's more.
// timeline.stet says why, with an example.
fn Outlook.receipts(self, sku: Sku) -> List<Int> {
  claim result.size == @ahead.size
  claim every at, units in result { units == @received(sku.id.value, at) }

  var receipts = List<Int>(), used = 0, come: Int = @on_hand(sku, 0)
  for at, stop in @ahead {
    invariant used == @used_over(sku.id.value, at) and come == @come_over(sku.id.value, at)
    invariant receipts.size == at
    invariant every show, units in receipts { units == @received(sku.id.value, show) }

    if @counted_night(sku, stop) is some(counted) {
      used = (@in_van(sku) - counted.held_back).clamp(used, used + counted.gone)
    }

    by_now = max(@on_hand(sku, at), used)
    receipts.push(by_now - come)
    come = by_now
  }

  receipts
}

// A night for each stop that's ahead.
fn Outlook.nights(self, sku: Sku, rate: Rate) -> List<Night> {
  proved require @rates.get(sku.id.value) == some(rate)
  claim are_nights_of(result, self, sku.id.value)

  (wanted, received) = (@demands(sku, rate), @receipts(sku))
  var nights = List<Night>(), known: Int = @on_hand(sku, 0)
  for at, stop in @ahead {
    invariant nights.size == at and known == @known_after(sku.id.value, at)
    invariant every show, night in nights { is_night_of(night, self, sku.id.value, show) }

    delivered = (@deliveries.get((sku.id.value, at)) else 0) + received[at]
    known += if stop.details.doors_at < @now { delivered } else { received[at] }
    asked = if @counted_night(sku, stop) is none { wanted[at] } else { min(wanted[at], known) }
    nights.push(Night { delivered, demand: asked })
    known = max(known - wanted[at], 0)
  }

  nights
}

// What a SKU lacks, if a reprint would be on sale from `first_show` on.
pub fn Outlook.shortfall(self, sku: Sku, first_show: Size) -> Shortfall? {
  require first_show <= @ahead.size
  claim (result is not none) == @has_rate(sku.id.value)
  claim if result is some(lack) { @is_shortfall(lack, sku.id.value, first_show) }

  nights = @nights(sku, try @rate(sku))
  spec stock = @held_by(sku.id.value, 0)
  prove every shows in 0..=nights.size {
    projection.left_after(stock, nights[..shows]) == @left_after(sku.id.value, shows)
      and projection.missed_over(stock, nights[..shows]) == @missed_over(sku.id.value, shows)
  }

  projection.shortfall(@on_hand(sku, 0), nights, first_show)
}

// ## The route

data Learned is Json { per_attendee: F64, sold: Size, attendees: Size }
data NightView is Json { stop_id: Uuid, delivered: Int, demand: Int, missed: Int, left: Int }

data SkuForecast {
  sku_id: Uuid,
  size: Text,
  in_van: Size,
  learned: Learned? = none,
  runs_out_at: Uuid? = none,  // the first stop at which a sale is missed
  stops: List<NightView> = [],
}

SkuForecast is Json { writes_null = true }

data Forecast is Json { skus: List<SkuForecast>, overdue_reprints: List<Uuid> }

fn show_forecast(crew: Crew, edit tx: Tx, id: Uuid) -> Forecast {
  item = items.find(crew, edit tx, id)
  outlook = Outlook.load(crew, edit tx, [item], Clock.now())
  Forecast {
    skus: item.skus.map(sku => outlook.forecast(sku)),
    overdue_reprints: outlook.overdue(),
  }
}

fn Outlook.forecast(self, sku: Sku) -> SkuForecast {
  spec sku_id = sku.id.value
  claim result.sku_id == sku_id and result.in_van == @stock.get(sku_id)
  claim result.stops.size == if @has_rate(sku_id) { @ahead.size } else { 0 }
  claim every at, view in result.stops {
    view.stop_id == @ahead[at].id
      and view.delivered == @delivered(sku_id, at)
      and view.demand == @wanted(sku_id, at)
      and view.missed == @missed_over(sku_id, at + 1) - @missed_over(sku_id, at)
      and view.left == @left_after(sku_id, at + 1)
  }

  // A show that's been counted wanted what's gone, and is never said to have turned a fan away.
  claim every view in result.stops {
    if @counted_nights.get((sku_id, view.stop_id)) is some(counted) {
      view.demand == counted.gone and view.missed == 0
    }
  }

  claim match result.runs_out_at {
    none => every view in result.stops { view.missed == 0 }
    some(stop_id) => any at in 0..result.stops.size {
      result.stops[at].stop_id == stop_id
        and result.stops[at].missed > 0
        and every earlier in 0..at { result.stops[earlier].missed == 0 }
    }
  }

  known = SkuForecast { sku_id: sku.id.value, size: sku.size, in_van: @in_van(sku) }
  rate = @rate(sku) else return known
  nights = @nights(sku, rate)
  stock = @on_hand(sku, 0)
  outcomes = projection.project(stock, nights)
  prove every shows in 0..=nights.size {
    projection.left_after(stock, nights[..shows]) == @left_after(sku_id, shows)
      and projection.missed_over(stock, nights[..shows]) == @missed_over(sku_id, shows)
  }

  views = List.filled_by(nights.size, at => NightView {
    stop_id: @ahead[at].id,
    delivered: nights[at].delivered,
    demand: @counted_night(sku, @ahead[at])?.gone else nights[at].demand,
    missed: outcomes[at].missed,
    left: outcomes[at].left,
  })

  Rate { sold, attendees } = rate
  SkuForecast {
    ..known,
    learned: Learned { per_attendee: F64(sold) / F64(attendees), sold, attendees },
    runs_out_at: views.first_where(view => view.missed > 0)?.stop_id,
    stops: views,
  }
}
