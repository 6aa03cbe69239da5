// What the band sells. An item has a SKU for each of its sizes, and a record has just one. Counts,
// stock and sales all go by SKU.
import error
import format
import json { Json }
import sql { Row }
import uuid { Uuid }
import server/db { Tx }
import server/http { Created }
import server/row
import server/row_ids { Id }
import server/verbs { Verbs }
import ./access { Crew, Items, Manager, Skus }
import ./quota { Quota }
import ./terms { Days, Kind, MinRun, Name, NoticeDays, Pack, Price }

pub fn add_routes(edit router: http.Router<Text>) {
  router.change("POST /tours/:tour/items", add_item)
  router.query("GET /tours/:tour/items", list_items)
  router.change("PATCH /tours/:tour/items/:id", change_item)
  router.change("POST /tours/:tour/items/:id/skus", add_sku)
  router.change("PATCH /tours/:tour/skus/:id", change_sku)
}

// An item with no `print_days` can't be reprinted. It needn't have any of the terms after that.
pub data ItemDetails {
  name: Name,
  kind: Kind,
  print_days: Days?,
  pack: Pack?,       // Each size is printed in multiples of this.
  min_run: MinRun?,  // the fewest units in an order, over all its sizes
  unit_cost: Price?,
  notice_days: NoticeDays?,
}

pub ItemDetails is Json { writes_null = true }

data SkuDetails is Json { size: Name, price: Price }

data ItemRow is Row { id: Uuid, details: ItemDetails }
data SkuRow is Row { id: Uuid, details: SkuDetails }
data SkuOfItem is Row { item_id: Uuid, sku: Sku }

pub data Sku is Json, Row { id: Id<Skus>, size: Text, price: Price }

pub data Item { id: Id<Items>, details: ItemDetails, skus: List<Sku> }

pub fn all(crew: Crew, edit tx: Tx) -> List<Item> {
  skus = tx.all<SkuOfItem>("select * from {crew.skus()} order by n")
  tx.all<ItemRow>("select * from {crew.items()} order by n").map(item => {
    item.with_skus(skus.filter(each => each.item_id == item.id).map(each => each.sku))
  })
}

// Fails with 404 if the tour has no such item.
pub fn find(crew: Crew, edit tx: Tx, id: Uuid) -> Item {
  item = error.found(tx.find<ItemRow>(crew.items(), id))
  item.with_skus(tx.all<Sku>("select * from {crew.skus()} where item_id = {id} order by n"))
}

// Refuses a request's lines unless each names a different SKU of this tour.
pub fn check_skus(crew: Crew, edit tx: Tx, ids: [Uuid]) {
  found = row.required(tx.one<Int>("select count(*) from {crew.skus()} where id = any({ids})"))
  error.check(found == ids.size, "a sku_id is unknown, or is there twice", code: "bad_sku")
}

fn ItemRow.with_skus(self, take skus: List<Sku>) -> Item {
  Item { id: Id<Items>(@id), details: @details, skus }
}

data ItemView is Json { id: Id<Items>, details: format.Flat<ItemDetails>, skus: List<Sku> }
ItemView is row_ids.Searchable { skip details }

fn Item.view(self) -> ItemView {
  ItemView { id: @id, details: format.Flat(@details), skus: @skus }
}

// This repeats ItemDetails on purpose. A `format.Flat` field is read after the others, so a body
// with several faults wouldn't be refused for the first of them.
data NewItem is Json {
  name: Name,
  kind: Kind,
  print_days: Days?,
  pack: Pack?,
  min_run: MinRun?,
  unit_cost: Price?,
  notice_days: NoticeDays?,
  skus: NewSkus,
}

fn NewItem.details(self) -> ItemDetails {
  NewItem { name, kind, print_days, pack, min_run, unit_cost, notice_days, .. } = self
  ItemDetails { name, kind, print_days, pack, min_run, unit_cost, notice_days }
}

type NewSkus = List<SkuDetails> where not it.is_empty(), "needs at least one size"

fn add_item(manager: Manager, edit tx: Tx, new: NewItem) -> Created<ItemView> {
  id = uuid.v4(Random.bytes(16))
  tx.insert(manager.items(), ItemRow { id, details: new.details() })
  insert_skus(manager, edit tx, id, new.skus)
  Created(find(manager.crew, edit tx, id).view())
}

data NewSku is Row { item_id: Uuid, details: SkuDetails }

fn insert_skus(manager: Manager, edit tx: Tx, item_id: Uuid, skus: [SkuDetails]) {
  Quota.skus.check(skus.size + row.required(tx.one<Int>("select count(*) from {manager.skus()}")))
  _ = tx.insert_all(manager.skus(), skus.map(details => NewSku { item_id, details }))
}

data ItemList is Json { items: List<ItemView> }

fn list_items(crew: Crew, edit tx: Tx) -> ItemList {
  ItemList { items: all(crew, edit tx).map(item => item.view()) }
}

fn change_item(
  manager: Manager,
  edit tx: Tx,
  id: Uuid,
  patch: http.Patch<ItemDetails>,
) -> ItemView {
  item = error.found(tx.find<ItemRow>(manager.items(), id))
  tx.save(manager.items(), item, ItemRow { id, details: patch.applied_to(item.details) })
  find(manager.crew, edit tx, id).view()
}

fn add_sku(manager: Manager, edit tx: Tx, id: Uuid, new: SkuDetails) -> Created<ItemView> {
  _ = error.found(tx.find<ItemRow>(manager.items(), id))
  insert_skus(manager, edit tx, id, [new])
  Created(find(manager.crew, edit tx, id).view())
}

fn change_sku(manager: Manager, edit tx: Tx, id: Uuid, patch: http.Patch<SkuDetails>) -> Sku {
  sku = error.found(tx.find<SkuRow>(manager.skus(), id))
  tx.save(manager.skus(), sku, SkuRow { id, details: patch.applied_to(sku.details) })
  row.required(tx.find<Sku>(manager.skus(), Id<Skus>(id)))
}
