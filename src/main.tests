// These tests run the real server beside an empty database, on a simulated network and clock. The
// clock starts on 2027-03-01, just after 09:00 UTC.
import json
import keys { FakeKeys }
import server/access_test { Customer }
import server/db { Schema }
import server/scenarios { TestClient, anonymous, as_user }
import server/test_db

with scenarios

const admin_token: Str = "the admin's token for tests"

// The test database accepts any client, so its password is empty.
with Keys, KeyChecks =
  FakeKeys.with_keys([("DATABASE_URL", "".bytes), ("ADMIN_TOKEN", admin_token.bytes)])

fn with_server(scene: fn()) { test_db.run(main, database.Migrations.steps, scene) }

// ## Accounts and tours

fn with_token(name: Str, token: Str) -> TestClient {
  as_user(name).with_header("authorization", "Bearer {token}")
}

fn admin() -> TestClient { with_token("admin", admin_token) }

fn add_account(name: Str) -> (Int, TestClient) {
  body = json.object().put("name", name).put("role", "member").finish()
  id = admin().post("/accounts", body).int_at("id")
  (id, with_token(name, admin().post("/accounts/{id}/token", "").text_at("token")))
}

test "only staff hand out tokens, and a new token ends the last one" {
  with_server(() => {
    (id, ann) = add_account("ann")
    expect ann.post("/tours", `{"name":"Spring"}`).text_at("name") == "Spring"
    expect anonymous().post("/tours", `{"name":"Spring"}`).status() == 401
    expect ann.post("/accounts/{id}/token", "").status() == 403
    expect admin().post("/accounts/{id}/token", "").status() == 201
    expect ann.post("/tours", `{"name":"Fall"}`).status() == 401
  })
}

// ## Every route

fn set_up_band(name: Str) -> Customer {
  (_, manager) = add_account(name)
  _ = manager.post("/tours", json.object().put("name", name).finish())
  Customer { people: [manager] }
}

// This finds each route by itself, and fails if one band can see or change another's data. If it
// can't make a request work, send that route one in the set-up.
test "each route keeps bands apart" {
  set_time_limit(5m)
  access_test.run(with_server, set_up_band, [
    :untested("/accounts/*"),  // Only staff can call these.
  ])
}
