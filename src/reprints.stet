// Reprints that have been ordered. One is on its way until the crew says that it has come.
import error
import format
import json { Json }
import sql { Row }
import uuid { Uuid }
import server/db { Page, Tx }
import server/http { Created }
import server/owned
import server/row
import server/verbs { Verbs }
import ./access { Crew, Manager }
import ./bodies { NoBody }
import ./items
import ./quota { Quota }
import ./shipping
import ./stops { Stop }
import ./terms { OrderedUnits }
import ./van

pub fn add_routes(edit router: http.Router<Text>) {
  router.change("POST /tours/:tour/reprints", order)
  router.query("GET /tours/:tour/reprints", list)
  router.change("PUT /tours/:tour/reprints/:id/stop", redirect)
  router.change("POST /tours/:tour/reprints/:id/receipt", receive)
  router.change("DELETE /tours/:tour/reprints/:id/receipt", undo_receipt)
  router.change("DELETE /tours/:tour/reprints/:id", cancel)
}

pub data OrderLine is Json, Row { sku_id: Uuid, units: OrderedUnits }
type OrderLines = List<OrderLine> where not it.is_empty(), "needs at least one line"
data NewReprint is Json { item_id: Uuid, stop_id: Uuid, lines: OrderLines }

data ReprintRow is Row {
  id: Uuid,
  item_id: Uuid,
  stop_id: Uuid,
  ordered_at: Moment,
  ships_at: Moment,
  received_at: Moment?,
}

ReprintRow is Json { writes_null = true }

data LineRow is Row { reprint_id: Uuid, line: OrderLine }

data Reprint is Json { row: format.Flat<ReprintRow>, lines: List<OrderLine> }

fn with_lines(crew: Crew, edit tx: Tx, rows: [ReprintRow]) -> List<Reprint> {
  ids = rows.map(reprint => reprint.id)
  lines =
    tx.all<LineRow>("select * from {crew.reprint_lines()} where reprint_id = any({ids}) order by n")
  rows.map(reprint => Reprint {
    row: format.Flat(reprint),
    lines: lines.filter(each => each.reprint_id == reprint.id).map(each => each.line),
  })
}

fn list(crew: Crew, edit tx: Tx, paging: owned.Wanted<50>) -> Page<Reprint> {
  page = tx.page<ReprintRow>(crew.reprints(), "ordered_at desc, id desc", paging.page())
  Page { items: with_lines(crew, edit tx, page.items), next: page.next }
}

pub data Parcel { reprint_id: Uuid, to: Stop, ships_at: Moment, lines: List<OrderLine> }

data ParcelRow is Row { reprint_id: Uuid, to: Stop, ships_at: Moment }
data PackedRow is Row { reprint_id: Uuid, skus: List<Uuid>, units: List<OrderedUnits> }

// The reprints of these items that haven't been received. Their lines are read apart, since with a
// join, Postgres may gather all of a new tour's lines again for each reprint.
pub fn on_their_way(crew: Crew, edit tx: Tx, item_ids: [Uuid]) -> List<Parcel> {
  rows = tx.all<ParcelRow>("""
    select stop.*, reprint.id as reprint_id, reprint.ships_at
    from {crew.reprints()} join {crew.stops()} on stop.id = reprint.stop_id
    where reprint.received_at is null and reprint.item_id = any({item_ids})
    order by reprint.ordered_at, reprint.id
    """)

  if rows.is_empty() { return [] }
  ids = rows.map(found => found.reprint_id)
  packed = tx.all<PackedRow>("""
    select reprint_id, array_agg(sku_id) as skus, array_agg(units) as units
    from {crew.reprint_lines()} where reprint_id = any({ids}) group by reprint_id
    """)

  var lines = Map.of(packed, found => (found.reprint_id, found.lines()))
  rows.map(found => Parcel {
    reprint_id: found.reprint_id,
    to: found.to,
    ships_at: found.ships_at,
    lines: lines.swap_remove(found.reprint_id) else panic("every reprint has a line"),
  })
}

fn PackedRow.lines(self) -> List<OrderLine> {
  List.filled_by(@skus.size, at => OrderLine { sku_id: @skus[at], units: @units[at] })
}

// The database has the same rule, which also keeps a stop from changing under a reprint.
fn check_destination(stop: Stop, ships_at: Moment) {
  match shipping.refusal(stop.details, ships_at) else return {
    :takes_no_parcels => fail error.conflict("that stop takes no parcels", code: "takes_no_parcels")
    :arrives_too_late => fail error.conflict(
      "it would arrive at {shipping.arrival(stop.details, ships_at)}, after the band has left",
      code: "arrives_too_late",
    )
  }
}

fn order(manager: Manager, edit tx: Tx, new: NewReprint) -> Created<Reprint> {
  item = items.find(manager.crew, edit tx, new.item_id)
  items.check_skus(manager.crew, edit tx, new.lines.map(line => line.sku_id))
  error.check(
    new.lines.all(line => item.skus.any(sku => sku.id.value == line.sku_id)),
    "a sku_id is of another item",
    code: "bad_sku",
  )

  print_days = item.details.print_days
    else fail error.conflict("that item has no print_days", code: "not_reprintable")
  ordered_at = Clock.now()
  ships_at = ordered_at + shipping.days(print_days)
  check_destination(stops.find(manager.crew, edit tx, new.stop_id), ships_at)
  Quota.reprints.check(1 + row.required(tx.one<Int>("select count(*) from {manager.reprints()}")))

  id = uuid.v4(Random.bytes(16))
  NewReprint { item_id, stop_id, lines } = new
  reprint = ReprintRow { id, item_id, stop_id, ordered_at, ships_at, received_at: none }
  tx.insert(manager.reprints(), reprint)
  _ = tx.insert_all(manager.reprint_lines(), lines.map(line => LineRow { reprint_id: id, line }))
  Created(Reprint { row: format.Flat(reprint), lines })
}

fn find_on_its_way(crew: Crew, edit tx: Tx, id: Uuid) -> ReprintRow {
  reprint = error.found(tx.find<ReprintRow>(crew.reprints(), id))
  if reprint.received_at is not none {
    fail error.conflict("that reprint has been received", code: "received")
  }

  reprint
}

data Destination is Json { stop_id: Uuid }

// Boxes that have left the printer are given the new stop's whole transit time, from now.
fn redirect(manager: Manager, edit tx: Tx, id: Uuid, to: Destination) {
  reprint = find_on_its_way(manager.crew, edit tx, id)
  if to.stop_id == reprint.stop_id { return }
  ships_at = max(reprint.ships_at, Clock.now())
  check_destination(stops.find(manager.crew, edit tx, to.stop_id), ships_at)
  tx.save(manager.reprints(), reprint, ReprintRow { ..reprint, stop_id: to.stop_id, ships_at })
}

fn receive(crew: Crew, edit tx: Tx, id: Uuid, _: NoBody) {
  _ = find_on_its_way(crew, edit tx, id)
  tx.must_change(crew.mark_received(id))
  _ = tx.insert_all(crew.van_changes(), lines_of(crew, edit tx, id))
}

fn lines_of(crew: Crew, edit tx: Tx, id: Uuid) -> List<LineRow> {
  tx.all<LineRow>("select * from {crew.reprint_lines()} where reprint_id = {id}")
}

// The database would refuse the same things, but its advice is for a reprint that's on its way.
fn undo_receipt(manager: Manager, edit tx: Tx, id: Uuid, _: NoBody) {
  reprint = error.found(tx.find<ReprintRow>(manager.reprints(), id))
  if reprint.received_at is none {
    fail error.conflict(
      "that reprint hasn't been received. If it isn't coming, cancel it",
      code: "not_received",
    )
  }

  check_van_has_boxes(manager.crew, edit tx, id)
  check_still_reached(stops.find(manager.crew, edit tx, reprint.stop_id), reprint.ships_at)
  tx.execute("delete from {manager.crew.van_changes()} where reprint_id = {id}")
  tx.save(manager.reprints(), reprint, ReprintRow { ..reprint, received_at: none })
}

fn check_van_has_boxes(crew: Crew, edit tx: Tx, id: Uuid) {
  stock = van.stock(crew, edit tx)
  for packed in lines_of(crew, edit tx, id) {
    OrderLine { sku_id, units } = packed.line
    in_van = van.units_of(stock, sku_id)
    if in_van < units {
      refusal = error.conflict(
        "has {in_van} in the van, and that reprint brought {units}. Correct the van's stock first",
        code: "not_in_van",
      )

      fail error.with_field(refusal, "{sku_id}")
    }
  }
}

fn check_still_reached(stop: Stop, ships_at: Moment) {
  match shipping.refusal(stop.details, ships_at) else return {
    :takes_no_parcels => fail error.conflict(
      "its stop now takes no parcels. Change that stop back, undo the receipt, and then redirect it",
      code: "takes_no_parcels",
    )
    :arrives_too_late => fail error.conflict(
      "it would now miss the band. Change that stop back, undo the receipt, and then redirect it",
      code: "arrives_too_late",
    )
  }
}

fn cancel(manager: Manager, edit tx: Tx, id: Uuid, _: NoBody) {
  tx.delete(manager.reprints(), find_on_its_way(manager.crew, edit tx, id))
}
