// What the scenes share: a helper for each thing that a band does.
import json { Json }
import sql
import time
import server/db
import server/scenarios { Reply, TestClient, as_user, day }
import server/test_db
import ../main { admin_token }
import ../terms { Money }

// ## Accounts and crews

pub fn with_token(name: Str, token: Str) -> TestClient {
  as_user(name).with_header("authorization", "Bearer {token}")
}

pub fn admin() -> TestClient { with_token("admin", admin_token) }

pub fn add_account(name: Str, role: Str = "member") -> (Int, TestClient) {
  body = json.object().put("name", name).put("role", role).finish()
  id = admin().post("/accounts", body).int_at("id")
  (id, with_token(name, admin().post("/accounts/{id}/token", "").text_at("token")))
}

// A tour with its crew. `path` is the start of each of its routes.
pub data Band {
  path: Text,
  manager: TestClient,
  manager_id: Int,
  seller: TestClient,
  seller_id: Int,
}

pub fn new_band(name: Str = "ann") -> Band {
  (manager_id, manager) = add_account(name)
  (seller_id, seller) = add_account("{name}-seller")
  id = manager.post("/tours", json.object().put("name", name).finish()).text_at("id")
  expect join(seller, invite(manager, "/tours/{id}", "seller")).text_at("id") == id
  Band { path: "/tours/{id}", manager, manager_id, seller, seller_id }
}

pub fn invite(manager: TestClient, tour_path: Str, job: Str) -> Text {
  manager.post("{tour_path}/invitations", json.object().put("job", job).finish()).text_at("token")
}

pub fn join(client: TestClient, token: Str) -> Reply {
  client.post("/join", json.object().put("token", token).finish())
}

// ## Items

// A shirt at 25.00 that takes 3 days to print, and a record at 30.00 that can't be reprinted.
pub data Merch { shirt: Text, medium: Text, large: Text, record: Text, lp: Text }

pub fn Band.add_merch(self) -> Merch {
  shirt = @manager.post(
    "{@path}/items",
    `
      {"name":"Moth shirt","kind":"apparel","print_days":3,
       "skus":[{"size":"M","price":25},{"size":"L","price":25}]}
      `,
  )
  record = @manager.post(
    "{@path}/items",
    `{"name":"Debut","kind":"music","skus":[{"size":"LP","price":30}]}`,
  )

  Merch {
    shirt: shirt.text_at("id"),
    medium: shirt.text_at("skus.0.id"),
    large: shirt.text_at("skus.1.id"),
    record: record.text_at("id"),
    lp: record.text_at("skus.0.id"),
  }
}

pub data Shirt { item: Text, medium: Text }

// An item with one size, which takes 3 days to print.
pub fn Band.add_shirt(self, loaded: Int) -> Shirt {
  added = @manager.post(
    "{@path}/items",
    `{"name":"Shirt","kind":"apparel","print_days":3,"skus":[{"size":"M","price":25}]}`,
  )

  medium = added.text_at("skus.0.id")
  _ = @load([(medium, loaded)])
  Shirt { item: added.text_at("id"), medium }
}

// ## Lines

// `units` is left out if it's none, and is null if it's `some(none)`.
pub data SentLine is Json { sku_id: Text, units: Int??, price: Money? = none }

// A line whose units are null if they're none.
pub fn line(sku_id: Text, units: Int?, price: Money? = none) -> SentLine {
  SentLine { sku_id, units: some(units), price }
}

fn lines_of(pairs: [(Text, Int)]) -> List<SentLine> {
  pairs.map(((sku_id, units)) => line(sku_id, units))
}

// The JSON of a request's lines, to which a test may add other fields.
pub fn lines(pairs: [(Text, Int)]) -> json.Writer { json.object().put("lines", lines_of(pairs)) }

// ## The van

pub fn Band.load(self, pairs: [(Text, Int)]) -> Reply {
  @seller.post("{@path}/van/changes", lines(pairs).finish())
}

// The units of each SKU, in the order that they were added.
pub fn Band.van(self) -> List<Int> {
  van = @seller.get("{@path}/van")
  List.filled_by(van.int_at("items.size"), at => van.int_at("items.{at}.units"))
}

pub data ListedChange is Json {
  id: Text,
  sku_id: Text,
  units: Int,
  note: Text,
  stop_id: Text?,
  reprint_id: Text?,
  corrects_stop_id: Text?,
}

pub fn Band.changes(self) -> List<ListedChange> {
  json.decode<List<ListedChange>>(@seller.get("{@path}/van/changes").json_at("items"))
}

pub fn Band.count_van(self, pairs: [(Text, Int)], note: Str? = none) -> Reply {
  body = if note is some(text) { lines(pairs).put("note", text) } else { lines(pairs) }
  @seller.post("{@path}/van/count", body.finish())
}

// Each line's expected, counted and difference.
pub fn findings(reply: Reply) -> List<(Int, Int, Int)> {
  expect reply.status() == 200
  List.filled_by(
    reply.int_at("lines.size"),
    at => (
      reply.int_at("lines.{at}.expected"),
      reply.int_at("lines.{at}.counted"),
      reply.int_at("lines.{at}.difference"),
    ),
  )
}

// ## Stops
// Days are counted from when a scene begins, so day 0 starts at 09:00 UTC on March 1, and day 5 at
// 09:00 on March 6.

// The start of a day, or some hours into it.
pub fn day_at(days: Int, hours: Int = 0) -> Moment {
  (time.parse("2027-03-01T09:00:00Z") else panic("that's a time")) + day * days + 1h * hours
}

// How far into its day a show's doors open, and the band leaves.
pub table Slot | doors: Duration | leaves: Duration {
  morning      | 0h              | 5h
  evening      | 10h             | 14.5h  // from 19:00 until 23:30
}

// Its venue takes 20% on apparel and 10% on music, and parcels take 2 days to get there.
pub fn stop_json(
  on_day: Int,
  accepts_parcels: Bool = true,
  attendance: Int = 200,
  slot: Slot = :evening,
  venue: Str = "Hall",
) -> Text {
  times(day_at(on_day) + slot.doors, day_at(on_day) + slot.leaves)
    .put("venue", venue)
    .put("expected_attendance", attendance)
    .object("cut_percent", json.object().put("apparel", 20).put("music", 10).put("other", 0))
    .put("accepts_parcels", accepts_parcels)
    .put("transit_days", 2)
    .finish()
}

// The JSON of just the times that are given, to which a test may add other fields.
pub fn times(doors_at: Moment? = none, leaves_at: Moment? = none) -> json.Writer {
  var fields = json.object()
  if doors_at is some(at) { fields = fields.put("doors_at", at) }
  if leaves_at is some(at) { fields = fields.put("leaves_at", at) }
  fields
}

pub data TestStop { id: Text, path: Text }

pub fn Band.add_stop(
  self,
  on_day: Int,
  accepts_parcels: Bool = true,
  attendance: Int = 200,
  slot: Slot = :evening,
  venue: Str = "Hall",
) -> TestStop {
  body = stop_json(on_day, accepts_parcels, attendance, slot, venue)
  id = @manager.post("{@path}/stops", body).text_at("id")
  TestStop { id, path: "{@path}/stops/{id}" }
}

// A stop like those of `short_tour`, whose deadlines fall on whole days.
pub fn Band.add_morning_stop(self, venue: Str, on_day: Int) -> TestStop {
  @add_stop(on_day, attendance: 500, slot: :morning, venue: venue)
}

pub fn Band.move(self, stop: TestStop, doors_at: Moment? = none, leaves_at: Moment? = none) {
  expect @manager.patch(stop.path, times(doors_at, leaves_at).finish()).status() == 200
}

// ## Sheets

pub fn Band.sheet(self, stop: TestStop) -> Reply { @seller.get("{stop.path}/sheet") }

// `way` is "in" or "out".
pub fn Band.send_count(self, stop: TestStop, way: Str, sent: List<SentLine>) -> Reply {
  @seller.patch("{stop.path}/count-{way}", json.object().put("lines", sent).finish())
}

pub fn Band.count_in(self, stop: TestStop, pairs: [(Text, Int)]) -> Reply {
  @send_count(stop, "in", lines_of(pairs))
}

pub fn Band.count_out(self, stop: TestStop, pairs: [(Text, Int)]) -> Reply {
  @send_count(stop, "out", lines_of(pairs))
}

pub fn Band.count(self, stop: TestStop, sku_id: Text, went_in: Int, came_out: Int) {
  expect @count_in(stop, [(sku_id, went_in)]).status() == 204
  expect @count_out(stop, [(sku_id, came_out)]).status() == 204
}

pub fn Band.remove_count(self, stop: TestStop, way: Str, sku_id: Text) -> Reply {
  @send_count(stop, way, [line(sku_id, none)])
}

pub fn Band.clear(self, stop: TestStop, sku_id: Text) {
  for way in ["in", "out"] { expect @remove_count(stop, way, sku_id).status() == 204 }
}

// `number` is a discount's amount, or another entry's units.
pub fn Band.enter(self, stop: TestStop, entry_type: Str, sku_id: Str, number: Int) -> Reply {
  field = if entry_type == "discount" { "amount" } else { "units" }
  body = json.object().put("type", entry_type).put("sku_id", sku_id).put(field, number)
  @seller.post("{stop.path}/entries", body.finish())
}

pub fn Band.remove_entry(self, stop: TestStop, id: Str) -> Reply {
  @seller.delete("{stop.path}/entries/{id}")
}

pub fn Band.set_takings(self, stop: TestStop, attendance: Int, cash: Int, card: Int = 0) -> Reply {
  body = json.object().put("attendance", attendance).put("cash", cash).put("card", card)
  @seller.put("{stop.path}/takings", body.finish())
}

// Fills in a night's sheet, on which one fan in ten buys a shirt for as long as there are any.
pub fn Band.play(self, stop: TestStop, sku_id: Text, on_table: Int, crowd: Int) {
  sold = min(on_table, crowd / 10)
  _ = @count_in(stop, [(sku_id, on_table)])
  _ = @count_out(stop, [(sku_id, on_table - sold)])
  _ = @set_takings(stop, crowd, sold * 25)
}

// Fills in a sheet on which 20 medium shirts and 5 records were sold, and 3 more shirts are gone.
pub fn Band.play_usual_night(self, merch: Merch, stop: TestStop) {
  _ = @load([(merch.medium, 100), (merch.lp, 30)])
  _ = @count_in(stop, [(merch.medium, 40), (merch.lp, 20)])
  for (entry_type, number) in [("addition", 10), ("giveaway", 2), ("damage", 1), ("discount", 15)] {
    _ = @enter(stop, entry_type, merch.medium, number)
  }

  _ = @count_out(stop, [(merch.medium, 27), (merch.lp, 15)])
  _ = @set_takings(stop, 200, 230, 400)
}

// ## Settlements

pub fn Band.settlement(self, stop: TestStop) -> Reply { @seller.get("{stop.path}/settlement") }

pub fn Band.settle(self, stop: TestStop) -> Reply { @seller.post("{stop.path}/settlement", "") }

pub fn Band.reopen(self, stop: TestStop) -> Reply { @manager.delete("{stop.path}/settlement") }

// ## Reprints

pub fn Band.order(self, item: Str, stop: TestStop, pairs: [(Text, Int)]) -> Reply {
  @manager.post(
    "{@path}/reprints",
    lines(pairs).put("item_id", item).put("stop_id", stop.id).finish(),
  )
}

pub fn Band.redirect(self, reprint: Str, stop: TestStop) -> Reply {
  @manager.put("{@path}/reprints/{reprint}/stop", json.object().put("stop_id", stop.id).finish())
}

pub fn Band.cancel(self, reprint: Str) -> Reply { @manager.delete("{@path}/reprints/{reprint}") }

pub fn Band.receive(self, reprint: Str) -> Reply {
  @seller.post("{@path}/reprints/{reprint}/receipt", "")
}

// Orders a reprint, and marks it received straight away.
pub fn Band.order_and_receive(self, item: Str, stop: TestStop, pairs: [(Text, Int)]) {
  expect @receive(@order(item, stop, pairs).text_at("id")).status() == 204
}

pub fn Band.undo_receipt(self, reprint: Str) -> Reply {
  @manager.delete("{@path}/reprints/{reprint}/receipt")
}

// ## Forecasts and plans

pub fn Band.forecast(self, item: Str) -> Reply { @seller.get("{@path}/items/{item}/forecast") }

// One field of a SKU's forecast, at each stop.
pub fn along_tour(forecast: Reply, sku: Int, field: Str) -> List<Int> {
  path = "skus.{sku}.stops"
  List.filled_by(forecast.int_at("{path}.size"), at => forecast.int_at("{path}.{at}.{field}"))
}

pub fn Band.plan(self) -> Reply { @manager.get("{@path}/reprint-plan") }

// The stop and the units of the plan's first order.
pub fn Band.planned_order(self) -> (Text, Int) {
  plan = @plan()
  (plan.text_at("items.0.order.stop_id"), plan.int_at("items.0.order.lines.0.units"))
}

pub fn Band.follow_plan(self) -> Reply {
  @manager.post("{@path}/reprints", @plan().json_at("items.0.order"))
}

// ## The database

// Sends a statement, and tells whether it was rolled back because of that rule.
pub fn breaks(rule: Str, statement: sql.Statement) -> Bool {
  with db.Pool = db.new_pool(), db.Db = test_db.of_scene() {
    db.transaction(tx => tx.execute(statement)) catch e { return "{e}".contains(rule) }
  }

  false
}

// ## Generated inputs

pub type Few = Int where 0 <= it <= 3

pub type Which = Int where 0 <= it <= 1

// What's loaded after a show, or lost if it's negative.
pub type ByHand = Int where -3 <= it <= 3
