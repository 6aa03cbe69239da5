// The van's stock, which is the sum of a list of changes.
import json { Json }
import sql { Row }
import uuid { Uuid }
import server/db { Page, Tx }
import server/http
import server/owned
import server/row
import server/verbs { Verbs }
import ./access { Crew }
import ./items
import ./quota { Quota }
import ./terms { Note, max_units }

pub fn add_routes(edit router: http.Router<Text>) {
  router.query("GET /tours/:tour/van", show_van)
  router.change("POST /tours/:tour/van/changes", add_changes)
  router.query("GET /tours/:tour/van/changes", list_changes)
}

data Stock is Json, Row { sku_id: Uuid, item: Text, size: Text, units: Size }

fn stock_list(crew: Crew, edit tx: Tx) -> List<Stock> {
  tx.all<Stock>("""
    select sku.id as sku_id, item.name as item, sku.size, coalesce(total.units, 0)::bigint as units
    from {crew.skus()}
    join {crew.items()} on item.id = sku.item_id
    left join (select sku_id, sum(units) as units from {crew.van_changes()} group by sku_id) total
      on total.sku_id = sku.id
    order by item.n, sku.n
    """)
}

// The units of every SKU.
pub fn stock(crew: Crew, edit tx: Tx) -> Map<Uuid, Size> {
  Map.of(stock_list(crew, edit tx), line => (line.sku_id, line.units))
}

// A change to a SKU's stock, and when it's taken to have been made.
pub data Move { at: Moment, units: Int }

data MovesRow is Row { sku_id: Uuid, times: List<Moment>, units: List<Int> }

// Each SKU's moves after that time, latest first. A reprint came when it was due to go on sale, or
// when it was received if that was sooner, and before a show whose doors opened at the same moment.
// Changes by hand are left out, since they may be recorded long after they were made.
pub fn moves_after(crew: Crew, edit tx: Tx, skus: [Uuid], from: Moment) -> Map<Uuid, List<Move>> {
  rows = tx.all<MovesRow>("""
    select moved.sku_id, array_agg(moved.at order by moved.at desc, moved.units) as times,
      array_agg(moved.units order by moved.at desc, moved.units) as units
    from (
      select van_change.sku_id, van_change.units, stop.doors_at as at
      from {crew.van_changes()} join {crew.stops()} on stop.id = van_change.stop_id
      union all
      select van_change.sku_id, van_change.units, least(reprint.received_at,
        greatest(stop.doors_at, reprint.ships_at + stop.transit_days * interval '24 hours'))
      from {crew.van_changes()}
      join {crew.reprints()} on reprint.id = van_change.reprint_id
      join {crew.stops()} on stop.id = reprint.stop_id
    ) moved
    where moved.at > {from} and moved.sku_id = any({skus}) group by moved.sku_id
    """)

  by_sku(rows)
}

// Each SKU's moves, dated so that the van is as full as it can have been. A reprint came as soon as
// it was ordered, and units were taken off by hand only when that was recorded. Loads by hand are
// left out, since they may always have been there, and so are corrections, which move nothing.
pub fn moves_at_fullest(crew: Crew, edit tx: Tx, skus: [Uuid]) -> Map<Uuid, List<Move>> {
  by_sku(tx.all<MovesRow>("""
    select moved.sku_id, array_agg(moved.at) as times, array_agg(moved.units) as units
    from (
      select van_change.sku_id, van_change.units, stop.leaves_at as at
      from {crew.van_changes()} join {crew.stops()} on stop.id = van_change.stop_id
      union all
      select van_change.sku_id, van_change.units, reprint.ordered_at
      from {crew.van_changes()} join {crew.reprints()} on reprint.id = van_change.reprint_id
      union all
      select sku_id, units, at from {crew.van_changes()}
      where stop_id is null and corrects_stop_id is null and units < 0
    ) moved
    where moved.sku_id = any({skus}) group by moved.sku_id
    """))
}

fn by_sku(rows: [MovesRow]) -> Map<Uuid, List<Move>> {
  Map.of(
    rows,
    found => (
      found.sku_id,
      List.filled_by(found.times.size, n => Move { at: found.times[n], units: found.units[n] }),
    ),
  )
}

// The least that the van has held since that time, found by undoing its moves, latest first.
// Undoing a reprint can take it below 0, if the boxes were short and that was corrected by hand.
pub spec fn least_held(stock: Int, moves: [Move], from: Moment) -> Int {
  claim 0 <= result <= max(stock, 0)

  if moves.first() is some(latest) and latest.at > from {
    min(max(stock, 0), least_held(stock - latest.units, moves[1..], from))
  } else {
    max(stock, 0)
  }
}

pub proof fn least_held_never_falls(stock: Int, moves: [Move], earlier: Moment, later: Moment) {
  require earlier <= later
  claim least_held(stock, moves, earlier) <= least_held(stock, moves, later)

  if moves.first() is some(latest) {
    least_held_never_falls(stock - latest.units, moves[1..], earlier, later)
  }
}

// The most that the unsettled shows up to that time can have sold. The rest of the stock hadn't
// come yet, or was sold on a later night.
pub fn on_hand(stock: Size, moves: [Move], from: Moment) -> Size {
  claim result == least_held(stock, moves, from)

  // No show sells what came after it.
  claim if every move in moves { move.at > from } {
    result <= max(stock - moves.sum(move => move.units), 0)
  }

  var held: Int = stock, least = stock
  for done, move in moves {
    invariant held == stock - moves[..done].sum(each => each.units) and least <= max(held, 0)
    invariant min(least, least_held(held, moves[done..], from)) == least_held(stock, moves, from)

    if move.at <= from { break }
    held -= move.units
    least = min(least, max(held, 0))
  }

  least
}

data Van is Json { items: List<Stock> }

fn show_van(crew: Crew, edit tx: Tx) -> Van { Van { items: stock_list(crew, edit tx) } }

// Units that are loaded, or taken off if it's negative. It's a difference and not a new total, so
// it means the same whether or not last night has been settled yet.
type Difference = Int where -max_units <= it <= max_units

data ChangeLine is Json { sku_id: Uuid, units: Difference }
data NewChanges is Json { lines: List<ChangeLine>, note: Note = "" }

fn add_changes(crew: Crew, edit tx: Tx, new: NewChanges) {
  items.check_skus(crew, edit tx, new.lines.map(line => line.sku_id))
  lines = new.lines.map(line => Adjustment { sku_id: line.sku_id, units: line.units })
  change_by_hand(crew, edit tx, lines, new.note)
}

pub data Adjustment { sku_id: Uuid, units: Int }
data ChangeByHand is Row { line: Adjustment, note: Text }

// The database refuses a change that would leave less than none.
pub fn change_by_hand(crew: Crew, edit tx: Tx, lines: [Adjustment], note: Note) {
  by_hand = row.required(tx.one<Int>("""
    select count(*) from {crew.van_changes()}
    where stop_id is null and reprint_id is null and corrects_stop_id is null
    """))
  Quota.van_changes.check(by_hand + lines.size)
  _ = tx.insert_all(crew.van_changes(), lines.map(line => ChangeByHand { line, note }))
}

// A show has at most one correction for each SKU, however often its sheet changes.
pub fn correct_for_show(crew: Crew, edit tx: Tx, stop: Uuid, lines: [Adjustment]) {
  if lines.is_empty() { return }
  (skus, units) = (lines.map(line => line.sku_id), lines.map(line => line.units))
  tx.execute("""
    insert into {crew.van_changes()} (corrects_stop_id, sku_id, units, note)
    select {stop}::uuid, unnest({skus}::uuid[]), unnest({units}::bigint[]),
      'a show changed after the van was counted'
    on conflict (tour_id, corrects_stop_id, sku_id) where corrects_stop_id is not null do update
    set units = van_change.units + excluded.units, at = excluded.at
    """)

  tx.execute("delete from {crew.van_changes()} where corrects_stop_id = {stop} and units = 0")
}

// One that came of settling a night has that `stop_id`, and one that came of a reprint has its id.
// One that keeps a count true has the show that changed as its `corrects_stop_id`.
data Change is Json, Row {
  id: Uuid,
  at: Moment,
  sku_id: Uuid,
  units: Int,
  note: Text,
  stop_id: Uuid?,
  reprint_id: Uuid?,
  corrects_stop_id: Uuid?,
}

fn list_changes(crew: Crew, edit tx: Tx, paging: owned.Wanted<500>) -> Page<Change> {
  tx.page<Change>(crew.van_changes(), "at desc, id desc", paging.page())
}
