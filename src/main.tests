// What has to hold of every route. The scenes for each subject are in src/scenes.
import json
import server/access_test { Customer }
import server/request_search
import server/scenarios
import server/test_db
import ./scenes/helpers {
  Shirt, add_account, admin, invite, join, line, lines, new_band, stop_json,
}
import ./scenes/sample_tours { short_tour }

with main

// ## Bodies

// This finds each route by itself. A handler that ignored the body would get as far as a 404,
// or save something.
test "every write refuses a field that it doesn't know" {
  with_server(() => {
    band = new_band()
    (merch, stop) = (band.add_merch(), band.add_stop(0))
    var careless = List<Text>()
    for (method, pattern) in scenarios.served_routes() {
      if method == "GET" { continue }
      path = pattern
        .replace("/tours/:tour", band.path)
        .replace("/accounts/:id", "/accounts/999")
        .replace(":account", "999")
        .replace("/items/:id", "/items/{merch.shirt}")
        .replace("/skus/:id", "/skus/{merch.medium}")
        .replace(":stop", stop.id)
        .replace(":id", stop.id)
      caller = if path.starts_with("/accounts") { admin() } else { band.manager }
      if caller.call(method, path, `{"unheard_of":1}`).status() != 400 {
        careless.push("{method} {pattern}")
      }
    }

    expect careless == []
  })
}

test "a receipt or a settling that's sent with a field is refused, and changes nothing" {
  with_server(() => {
    tour = short_tour()
    (band, (_, medium, _)) = (tour.band, tour.s_m_l())
    id = band.order(tour.shirt, tour.b, [(medium, 30)]).text_at("id")
    receipt = "{band.path}/reprints/{id}/receipt"
    expect band.seller.post(receipt, lines([(medium, 10)]).finish()).status() == 400
    expect band.seller.get("{band.path}/reprints").json_at("items.0.received_at") == "null"
    expect band.van() == [30, 50, 53]
    expect band.seller.post(receipt, `{}`).status() == 204 and band.van() == [30, 80, 53]

    _ = band.reopen(tour.a)
    expect band.seller.post("{tour.a.path}/settlement", `{"cash": 100}`).status() == 400
    expect band.settlement(tour.a).json_at("settled_at") == "null"
  })
}

test "an empty body or object is taken whatever its content type, and nothing else is" {
  with_server(() => {
    band = new_band()
    (Shirt { item, medium }, stop) = (band.add_shirt(loaded: 0), band.add_stop(5))
    receipt = "{band.path}/reprints/{band.order(item, stop, [(medium, 30)]).text_at("id")}/receipt"
    body_type: scenarios.BodyType = each(:json, :form, :text)
    for body in [`{"lines":null}`, `{"":0}`, `[{"units":10}]`, "units=10", `{}{"units":10}`] {
      expect band.seller.post(receipt, body, body_type).status() == 400 and band.van() == [0]
    }

    for body in ["", "\n", `{}`, " \{ \}\n"] {
      expect band.seller.post(receipt, body, body_type).status() == 204 and band.van() == [30]
      expect band.manager.call("DELETE", receipt, body, body_type).status() == 204
    }
  })
}

// ## Who may do what

fn set_up_band(name: Str) -> Customer {
  band = new_band(name)
  (spare_id, spare) = add_account("{name}-spare")
  spare_seat = "{band.path}/crew/{spare_id}"
  _ = join(spare, invite(band.manager, band.path, "manager"))
  merch = band.add_merch()
  _ = band.manager.post(
    "{band.path}/items",
    `{"name":"Poster","kind":"other","skus":[{"size":"A2","price":10}]}`,
  )
  _ = band.manager.post("{band.path}/items/{merch.shirt}/skus", `{"size":"S","price":25}`)
  _ = band.load([(merch.medium, 50), (merch.large, 50), (merch.lp, 50)])
  _ = band.count_van([(merch.medium, 50), (merch.large, 48)])
  changes = "{band.path}/van/changes"
  _ = band.seller.get("{changes}?after={band.seller.get("{changes}?limit=1").text_at("next")}")

  last_night = band.add_stop(0)
  band.play_usual_night(merch, last_night)
  settled_at = band.settle(last_night).text_at("settled_at")

  tonight = band.add_stop(1)
  _ = band.send_count(tonight, "in", [line(merch.medium, 20, price: 25)])
  for entry_type in ["addition", "giveaway", "damage", "discount"] {
    _ = band.enter(tonight, entry_type, merch.medium, 1)
  }

  mistake = band.enter(tonight, "damage", merch.medium, 2).text_at("id")
  _ = band.remove_entry(tonight, mistake)
  _ = band.count_out(tonight, [(merch.medium, 10)])
  _ = band.set_takings(tonight, 100, 224)
  _ = band.manager.delete(band.add_stop(2).path)

  reprint = band.order(merch.shirt, band.add_stop(19), [(merch.medium, 10)]).text_at("id")
  _ = band.redirect(reprint, band.add_stop(20))
  _ = [band.receive(reprint), band.undo_receipt(reprint)]

  tour = band.path.trim_prefix("/tours/")
  Customer {
    people: [band.manager, band.seller],
    // These also cover a route that's added later, and that nobody lists below.
    never_changes: [
      ([band.seller], "select * from item where tour_id = {tour}"),
      ([band.seller], "select * from sku where tour_id = {tour}"),
      ([band.seller], "select * from stop where tour_id = {tour}"),
      ([band.seller], "select id, item_id, stop_id, ships_at from reprint where tour_id = {tour}"),
      ([band.seller], "select * from reprint_line where tour_id = {tour}"),
      ([band.seller], "select * from st_seat where tenant = {tour}"),

      // A seller may settle that night again if a manager has reopened it, so this names the time.
      (
        [band.seller],
        """
          select * from settlement left join sale using (tour_id, stop_id)
          where stop_id = {last_night.id}::uuid and settled_at = {settled_at}::text::timestamptz
          order by sku_id
          """,
      ),
    ],
    refused: [
      (band.seller, "PUT DELETE /tours/:tour/crew/*"),
      (band.seller, "POST /tours/:tour/invitations"),
      (band.seller, "POST PATCH /tours/:tour/items/* /tours/:tour/skus/*"),
      (band.seller, "POST PATCH DELETE /tours/:tour/stops /tours/:tour/stops/:id"),
      (band.seller, "DELETE /tours/:tour/stops/:stop/settlement"),
      (
        band.seller,
        "POST PUT DELETE /tours/:tour/reprints/* except /tours/:tour/reprints/:id/receipt",
      ),
      (band.seller, "DELETE /tours/:tour/reprints/:id/receipt"),
    ],
    leavers: [(spare, band.manager.new_request("DELETE", spare_seat, ""))],
  }
}

// This finds each route by itself, and fails if one band can see or change another's data. If it
// can't make a request work, send that route one in the set-up.
test "each route keeps bands apart" {
  set_time_limit(5m)
  access_test.run(
    with_server,
    set_up_band,
    [
      :shared_input("POST /join", "token"),  // An invitation works for whoever has it.
      :untested("/accounts/*"),              // `set_up_member` is for these.
    ],
    read_rows: test_db.rows,
  )
}

// "each route keeps bands apart" can't run its queries around these routes, which only work once.
test "a seller can't add a stop, and entries and settling leave the prices and the deals alone" {
  with_server(() => {
    band = new_band()
    (merch, stop) = (band.add_merch(), band.add_stop(0))
    before = ["items", "stops"].map(list => band.manager.get("{band.path}/{list}").body)
    expect band.seller.post("{band.path}/stops", stop_json(1)).status() == 403
    discount = band.enter(stop, "discount", merch.lp, 5)
    expect discount.status() == 201
    expect ["items", "stops"].map(list => band.manager.get("{band.path}/{list}").body) == before

    expect band.remove_entry(stop, discount.text_at("id")).status() == 204
    band.play_usual_night(merch, stop)
    expect band.settle(stop).status() == 201
    expect ["items", "stops"].map(list => band.manager.get("{band.path}/{list}").body) == before
  })
}

// Staff replace tokens, which would sign a band's crew out partway through a test that uses
// `set_up_band`. So their routes have a set-up of their own.
fn set_up_member(name: Str) -> Customer {
  (_, member) = add_account(name)
  (_, clerk) = add_account("{name}-clerk", role: "staff")
  _ = member.post("/tours", json.object().put("name", name).finish())
  Customer { people: [member], staff: [admin(), clerk], staff_only: ["/accounts/*"] }
}

test "only staff can use the routes for accounts" {
  set_time_limit(5m)
  access_test.run(with_server, set_up_member, [:untested("/tours/:tour/*"), :untested("/join")])
}

test "an outsider, even on the staff, is told the same of a tour as of one that doesn't exist" {
  with_server(() => {
    (band, rival) = (new_band("ann"), new_band("bo"))
    (_, clerk) = add_account("clerk", role: "staff")
    (merch, stop) = (band.add_merch(), band.add_stop(0))
    band.play_usual_night(merch, stop)
    _ = band.settle(stop)

    no_tour = "/tours/tenant:{"0".repeat(32)}"
    for outsider in [rival.manager, clerk, admin()] {
      expect not outsider.get("/tours").contains(band.path.trim_prefix("/tours/"))
      for path in ["crew", "items", "van", "reprint-plan", "stops/{stop.id}/settlement"] {
        (real, made_up) = (outsider.get("{band.path}/{path}"), outsider.get("{no_tour}/{path}"))
        expect real.status() == 404 and made_up.status() == 404 and real.body == made_up.body
      }
    }

    // Nor does a route of their own tour say that the night is settled, or that the SKU exists.
    (own_stop, no_id) = (rival.add_stop(0), "00000000-0000-4000-8000-000000000000")
    settle = [stop.id, no_id].map(id => rival.seller.post("{rival.path}/stops/{id}/settlement", ""))
    expect settle[0].status() == 404 and settle[0].body == settle[1].body
    count = [merch.lp, no_id].map(id => rival.count_in(own_stop, [(id, 1)]))
    expect count[0].status() == 400 and count[0].body == count[1].body
  })
}

// ## Any run of requests

// A search takes about a minute on Postgres, so all 128 seeds would hold up a release.
type FewSeeds = request_search.Seed where it < 8

test "no run of requests gets a 500" (seed: FewSeeds) {
  set_time_limit(10m)

  // A band's requests to these are all refused. The search with staff among the callers sends them.
  request_search.run(with_server, seed, set_up_band, except: [
    "POST /accounts",
    "POST /accounts/:id/token",
  ])
}

fn set_up_band_with_staff(name: Str) -> Customer {
  Customer { people: set_up_band(name).people + set_up_member(name).staff }
}

type OneSeed = request_search.Seed where it < 1

test "no run of requests gets a 500 with staff among the callers" (seed: OneSeed) {
  set_time_limit(10m)

  // One seed is too few to reopen a night, which the search without staff does.
  request_search.run(with_server, seed, set_up_band_with_staff, except: [
    "DELETE /tours/:tour/stops/:stop/settlement",
  ])
}
