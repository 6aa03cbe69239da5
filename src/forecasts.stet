// Projects the van's stock along the dates that haven't been settled.
import json { Json }
import sql { Row }
import uuid { Uuid }
import server/db { Tx }
import server/http
import server/verbs { Verbs }
import ./access { Crew }
import ./demand { Rate, Showing }
import ./items { Item, Sku }
import ./projection { Count, Night }
import ./reprints
import ./shipping
import ./stops { InOrder }
import ./terms { Attendance }
import ./van

pub fn add_routes(edit router: http.Router<Text>) {
  router.query("GET /tours/:tour/items/:id/forecast", show_forecast)
}

// ## What's known about the rest of the tour

pub type Outlook {
  // A show that's been played but not settled is here, since its sales are still counted in
  // the van's stock.
  pub readonly ahead: InOrder,
  stock: Map<Uuid, Size>,
  rates: Map<Uuid, Rate>,
  // What reprints bring, by SKU and by the position in `ahead` of the first show that can sell it.
  deliveries: Map<(Uuid, Size), Int>,
  // Reprints whose stop the band has left without receiving them. They aren't counted on.
  pub readonly overdue: List<Uuid>,
}

data History is Row {
  sku_id: Uuid,
  sold: List<Size>,
  attendance: List<Attendance>,
  sold_out: List<Bool>,
}

// It only knows the SKUs of these items.
pub fn Outlook.load(crew: Crew, edit tx: Tx, wanted: [Item], now: Moment) -> Outlook {
  ahead = stops.unsettled(crew, edit tx)
  var deliveries = Map<(Uuid, Size), Int>(), overdue = List<Uuid>()
  for parcel in reprints.on_their_way(crew, edit tx, wanted.map(item => item.id.value)) {
    if parcel.to.details.leaves_at <= now {
      overdue.push(parcel.reprint_id)
      continue
    }

    show = shipping.shows_before(ahead, parcel.to.details, parcel.ships_at)
    for line in parcel.lines {
      deliveries.get_or_insert((line.sku_id, show), 0) += line.units
    }
  }

  rates = learn_rates(crew, edit tx, wanted)
  Outlook { ahead, stock: van.stock(crew, edit tx), rates, deliveries, overdue }
}

fn learn_rates(crew: Crew, edit tx: Tx, wanted: [Item]) -> Map<Uuid, Rate> {
  skus = wanted.flat_map(item => item.skus.map(sku => sku.id.value))
  histories = tx.all<History>("""
    select sale.sku_id, array_agg(sale.sold) as sold, array_agg(sale.attendance) as attendance,
      array_agg(sale.sold_out) as sold_out
    from {crew.sales()} where sale.sku_id = any({skus}) group by sale.sku_id
    """)

  var rates = Map<Uuid, Rate>()
  for history in histories {
    showings = List.filled_by(history.sold.size, at => Showing {
      sold: history.sold[at],
      attendance: history.attendance[at],
      sold_out: history.sold_out[at],
    })

    if demand.learn(showings) is some(rate) { rates[history.sku_id] = rate }
  }

  rates
}

pub fn Outlook.in_van(self, sku: Sku) -> Size {
  @stock.get(sku.id.value) else panic("the van's list has every SKU")
}

// None until the SKU has been on sale on a settled night.
pub fn Outlook.rate(self, sku: Sku) -> Rate? { @rates.get(sku.id.value) }

// A night for each stop that's ahead.
pub fn Outlook.nights(self, sku: Sku, rate: Rate) -> List<Night> {
  wanted = rate.demand(@ahead.map(stop => stop.details.expected_attendance))
  List.filled_by(wanted.size, at => Night {
    delivered: @deliveries.get((sku.id.value, at)) else 0,
    demand: wanted[at],
  })
}

// ## The route

data Learned is Json { per_attendee: F64, sold: Size, attendees: Size }
data NightView is Json { stop_id: Uuid, delivered: Int, demand: Int, missed: Int, left: Int }

data SkuForecast {
  sku_id: Uuid,
  size: Text,
  in_van: Size,
  learned: Learned? = none,
  runs_out_at: Uuid? = none,  // the first stop at which a sale is missed
  stops: List<NightView> = [],
}

SkuForecast is Json { writes_null = true }

data Forecast is Json { skus: List<SkuForecast>, overdue_reprints: List<Uuid> }

fn show_forecast(crew: Crew, edit tx: Tx, id: Uuid) -> Forecast {
  item = items.find(crew, edit tx, id)
  outlook = Outlook.load(crew, edit tx, [item], Clock.now())
  Forecast { skus: item.skus.map(sku => outlook.forecast(sku)), overdue_reprints: outlook.overdue }
}

fn Outlook.forecast(self, sku: Sku) -> SkuForecast {
  known = SkuForecast { sku_id: sku.id.value, size: sku.size, in_van: @in_van(sku) }
  rate = @rate(sku) else return known
  nights = @nights(sku, rate)
  outcomes = projection.project(known.in_van, nights)
  views = List.filled_by(nights.size, at => NightView {
    stop_id: @ahead[at].id,
    delivered: nights[at].delivered,
    demand: nights[at].demand,
    missed: outcomes[at].missed,
    left: outcomes[at].left,
  })

  Rate { sold, attendees } = rate
  SkuForecast {
    ..known,
    learned: Learned { per_attendee: F64(sold) / F64(attendees), sold, attendees },
    runs_out_at: views.first_where(view => view.missed > 0)?.stop_id,
    stops: views,
  }
}
