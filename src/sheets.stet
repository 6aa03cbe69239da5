// What the seller records at a stop: the counts in and out, entries for whatever else happened to
// the stock or the prices, and the takings. They may come in any order, and can be corrected until
// the night is settled.
import error
import json { Json }
import sql { Row }
import uuid { Uuid }
import server/db { Tx }
import server/http { Created }
import server/row
import server/row_ids { Id }
import server/verbs { Verbs }
import ./access { Crew, Entries }
import ./bodies { NoBody }
import ./items
import ./quota { Quota }
import ./sales { Line }
import ./standing
import ./stops
import ./terms { Amount, Attendance, Note, Price, SomeUnits, Units }

pub fn add_routes(edit router: http.Router<Text>) {
  router.query("GET /tours/:tour/stops/:stop/sheet", show_sheet)
  router.change("PATCH /tours/:tour/stops/:stop/count-in", count_in)
  router.change("PATCH /tours/:tour/stops/:stop/count-out", count_out)
  router.change("POST /tours/:tour/stops/:stop/entries", add_entry)
  router.change("DELETE /tours/:tour/stops/:stop/entries/:id", remove_entry)
  router.change("PUT /tours/:tour/stops/:stop/takings", set_takings)
}

// ## Reading

// A line for each SKU that the night has mentioned, with the totals of its entries.
pub fn lines(crew: Crew, edit tx: Tx, stop: Uuid) -> List<Line> {
  tx.all<Line>("""
    select line.sku_id, item.kind, line.price, line.count_in, line.count_out,
      coalesce(sum(entry.units) filter (where entry.type = 'addition'), 0) as added,
      coalesce(sum(entry.units) filter (where entry.type = 'giveaway'), 0) as given_away,
      coalesce(sum(entry.units) filter (where entry.type = 'damage'), 0) as damaged,
      coalesce(sum(entry.amount), 0) as discount
    from {crew.lines()}
    join {crew.skus()} on sku.id = line.sku_id
    join {crew.items()} on item.id = sku.item_id
    left join {crew.entries()} on entry.stop_id = line.stop_id and entry.sku_id = line.sku_id
    where line.stop_id = {stop}
    group by line.sku_id, item.kind, line.price, line.count_in, line.count_out, item.n, sku.n
    order by item.n, sku.n
    """)
}

pub data Takings is Json, Row { attendance: Attendance, cash: Amount, card: Amount }

pub fn takings(crew: Crew, edit tx: Tx, stop: Uuid) -> Takings? {
  tx.one<Takings>("select * from {crew.takings()} where stop_id = {stop}")
}

data Sheet { lines: List<Line>, entries: List<Entry>, takings: Takings? }
Sheet is Json { writes_null = true }

fn show_sheet(crew: Crew, edit tx: Tx, stop: Uuid) -> Sheet {
  _ = stops.find(crew, edit tx, stop)
  Sheet {
    lines: lines(crew, edit tx, stop),
    entries: tx.all<Entry>("select * from {crew.entries()} where stop_id = {stop} order by n"),
    takings: takings(crew, edit tx, stop),
  }
}

// ## Counts
// A count sets the SKUs that it lists and leaves the others, so two people can each count a box.
// Null units remove one. It's one statement, since the database's rules have work to do after each.

// Changes an open night's counts or entries, once each of these SKUs has a line. A line keeps the
// price that it began with, so a change to the price list doesn't reach back to a night that's
// waiting to be settled. It ends when it has no counts or entries left.
fn change_sheet<R: Owned, E>(
  crew: Crew,
  edit tx: Tx,
  stop: Uuid,
  skus: [Uuid],
  change: fn(edit Tx) -> R fails E,
) -> R {
  _ = stops.find_open(crew, edit tx, stop)
  items.check_skus(crew, edit tx, skus)
  tx.execute("""
    insert into {crew.lines()} (stop_id, sku_id, price)
    select {stop}::uuid, id, price from {crew.skus()} where id = any({skus})
    on conflict (tour_id, stop_id, sku_id) do nothing
    """)

  changed = standing.keep_van_counts(crew, edit tx, stop, change)
  tx.execute("""
    delete from {crew.lines()} where stop_id = {stop} and count_in is null and count_out is null
      and sku_id not in (select entry.sku_id from {crew.entries()} where entry.stop_id = {stop})
    """)

  changed
}

// Units that are left out aren't taken for null.
fn units_given(sent: [Units??]) -> List<Units?> {
  var given = List<Units?>()
  for at, units in sent {
    given.push(error.check_field("lines[{at}].units", units, "is needed"))
  }

  given
}

data CountedIn is Json { sku_id: Uuid, units: Units??, price: Price? }
data CountIn is Json { lines: List<CountedIn> }

fn count_in(crew: Crew, edit tx: Tx, stop: Uuid, count: CountIn) {
  skus = count.lines.map(line => line.sku_id)
  units = units_given(count.lines.map(line => line.units))
  prices = count.lines.map(line => line.price)
  error.check(
    every at, price in prices { price is none or units[at] is not none },
    "a line whose units are null can't have a price",
  )

  change_sheet(crew, edit tx, stop, skus, same => same.execute("""
    update {crew.lines()}
    set count_in = ({units}::int[])[array_position({skus}::uuid[], sku_id)],
      price = coalesce(({prices}::numeric[])[array_position({skus}::uuid[], sku_id)], price)
    where stop_id = {stop} and sku_id = any({skus})
    """))
}

data CountedOut is Json { sku_id: Uuid, units: Units?? }
data CountOut is Json { lines: List<CountedOut> }

fn count_out(crew: Crew, edit tx: Tx, stop: Uuid, count: CountOut) {
  skus = count.lines.map(line => line.sku_id)
  units = units_given(count.lines.map(line => line.units))
  change_sheet(crew, edit tx, stop, skus, same => same.execute("""
    update {crew.lines()} set count_out = ({units}::int[])[array_position({skus}::uuid[], sku_id)]
    where stop_id = {stop} and sku_id = any({skus})
    """))
}

// ## Entries and takings

type EntryType = addition | giveaway | damage | discount
EntryType is Row

// A discount has an `amount`, which is all the money that was taken off. The others have `units`.
data NewEntry is Json {
  type: EntryType,
  sku_id: Uuid,
  units: SomeUnits?,
  amount: Amount?,
  note: Note = "",
}

data Entry is Json, Row {
  id: Id<Entries>,
  type: EntryType,
  sku_id: Uuid,
  units: Int?,
  amount: Amount?,
  note: Text,
}

fn add_entry(crew: Crew, edit tx: Tx, stop: Uuid, new: NewEntry) -> Created<Entry> {
  is_discount = new.type is :discount
  error.check(
    (new.amount is not none) == is_discount and (new.units is none) == is_discount,
    "a discount has only an amount, and any other entry has only units",
  )

  added = change_sheet(crew, edit tx, stop, [new.sku_id], same => {
    count =
      row.required(same.one<Int>("select count(*) from {crew.entries()} where stop_id = {stop}"))
    Quota.entries.check(count + 1)
    same.execute_one<Entry>("""
      insert into {crew.entries()} (stop_id, sku_id, type, units, amount, note)
      values ({stop}, {new.sku_id}, {new.type}, {new.units}, {new.amount}, {new.note}) returning *
      """)
  })

  Created(row.required(added))
}

fn remove_entry(crew: Crew, edit tx: Tx, stop: Uuid, id: Uuid, _: NoBody) {
  change_sheet(crew, edit tx, stop, [], same => {
    same.must_change("delete from {crew.entries()} where stop_id = {stop} and id = {id}")
  })
}

fn set_takings(crew: Crew, edit tx: Tx, stop: Uuid, new: Takings) {
  _ = stops.find_open(crew, edit tx, stop)
  tx.execute("""
    insert into {crew.takings()} (stop_id, attendance, cash, card)
    values ({stop}, {new.attendance}, {new.cash}, {new.card})
    on conflict (tour_id, stop_id) do update
    set attendance = excluded.attendance, cash = excluded.cash, card = excluded.card
    """)
}
