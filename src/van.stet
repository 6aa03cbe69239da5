// The van's stock, which is the sum of a list of changes.
import json { Json }
import sql { Row }
import uuid { Uuid }
import server/db { Page, Tx }
import server/http
import server/owned
import server/row
import server/verbs { Verbs }
import ./access { Crew }
import ./items
import ./quota { Quota }
import ./terms { Note, max_units }

pub fn add_routes(edit router: http.Router<Text>) {
  router.query("GET /tours/:tour/van", show_van)
  router.change("POST /tours/:tour/van/changes", add_changes)
  router.query("GET /tours/:tour/van/changes", list_changes)
}

data Stock is Json, Row { sku_id: Uuid, item: Text, size: Text, units: Size }

fn stock_list(crew: Crew, edit tx: Tx) -> List<Stock> {
  tx.all<Stock>("""
    select sku.id as sku_id, item.name as item, sku.size, coalesce(total.units, 0)::bigint as units
    from {crew.skus()}
    join {crew.items()} on item.id = sku.item_id
    left join (select sku_id, sum(units) as units from {crew.van_changes()} group by sku_id) total
      on total.sku_id = sku.id
    order by item.n, sku.n
    """)
}

// The units of every SKU.
pub fn stock(crew: Crew, edit tx: Tx) -> Map<Uuid, Size> {
  Map.of(stock_list(crew, edit tx), line => (line.sku_id, line.units))
}

// One SKU's units, from what `stock` gave for that SKU's tour.
pub fn units_of(listed: Map<Uuid, Size>, sku_id: Uuid) -> Size {
  listed.get(sku_id) else panic("the van's list has every SKU")
}

data Van is Json { items: List<Stock> }

fn show_van(crew: Crew, edit tx: Tx) -> Van { Van { items: stock_list(crew, edit tx) } }

// Units that are loaded, or taken off if it's negative. It's a difference and not a new total, so
// it means the same whether or not last night has been settled yet.
type Difference = Int where -max_units <= it <= max_units

data ChangeLine is Json { sku_id: Uuid, units: Difference }
data NewChanges is Json { lines: List<ChangeLine>, note: Note = "" }

fn add_changes(crew: Crew, edit tx: Tx, new: NewChanges) {
  items.check_skus(crew, edit tx, new.lines.map(line => line.sku_id))
  lines = new.lines.map(line => Adjustment { sku_id: line.sku_id, units: line.units })
  change_by_hand(crew, edit tx, lines, new.note)
}

pub data Adjustment { sku_id: Uuid, units: Int }
data ChangeByHand is Row { line: Adjustment, note: Text }

// The database refuses a change that would leave less than none.
pub fn change_by_hand(crew: Crew, edit tx: Tx, lines: [Adjustment], note: Note) {
  by_hand = row.required(tx.one<Int>("""
    select count(*) from {crew.van_changes()}
    where stop_id is null and reprint_id is null and corrects_stop_id is null
    """))
  Quota.van_changes.check(by_hand + lines.size)
  _ = tx.insert_all(crew.van_changes(), lines.map(line => ChangeByHand { line, note }))
}

// A show has at most one correction for each SKU, however often its sheet changes.
pub fn correct_for_show(crew: Crew, edit tx: Tx, stop: Uuid, lines: [Adjustment]) {
  if lines.is_empty() { return }
  (skus, units) = (lines.map(line => line.sku_id), lines.map(line => line.units))
  tx.execute("""
    insert into {crew.van_changes()} (corrects_stop_id, sku_id, units, note)
    select {stop}::uuid, unnest({skus}::uuid[]), unnest({units}::bigint[]),
      'a show changed after the van was counted'
    on conflict (tour_id, corrects_stop_id, sku_id) where corrects_stop_id is not null do update
    set units = van_change.units + excluded.units, at = excluded.at
    """)

  tx.execute("delete from {crew.van_changes()} where corrects_stop_id = {stop} and units = 0")
}

// One that came of settling a night has that `stop_id`, and one that came of a reprint has its id.
// One that keeps a count true has the show that changed as its `corrects_stop_id`.
data Change is Json, Row {
  id: Uuid,
  at: Moment,
  sku_id: Uuid,
  units: Int,
  note: Text,
  stop_id: Uuid?,
  reprint_id: Uuid?,
  corrects_stop_id: Uuid?,
}

fn list_changes(crew: Crew, edit tx: Tx, paging: owned.Wanted<500>) -> Page<Change> {
  tx.page<Change>(crew.van_changes(), "at desc, id desc", paging.page())
}
