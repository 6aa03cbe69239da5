// Runs the real server beside a database of its own, on a simulated network and clock. The clock
// starts on 2027-03-01, just after 09:00 UTC. A file of scenes says `with main` to get these fakes.
import keys { FakeKeys }
import sql
import server/scenarios
import server/test_db

pub const admin_token: Str = "the admin's token for tests"

with scenarios

// The test database accepts any client, so its password is empty.
with Keys, KeyChecks =
  FakeKeys.with_keys([("DATABASE_URL", "".bytes), ("ADMIN_TOKEN", admin_token.bytes)])

pub fn with_server(scene: fn()) { test_db.run(main, database.Migrations.steps, scene) }

// How many migrations each older build had. Steps are only added at the end, so these never change.
pub table OlderBuild        | migrations: Size {
  before_admin_token_rule   | 30  // The next step is end_stored_admin_token.
  before_item_terms         | 32  // The next is add_item_terms.
  before_64_bit_changes     | 33  // The next ones lead up to widen_van_change_units.
  before_lasting_van_counts | 40  // The next is removal_ends_invitations.
}

// Starts the server on that build's database, with these rows in it.
pub fn upgrading_from(build: OlderBuild, inserts: [Sql], scene: fn()) {
  test_db.run(main, database.Migrations.steps[..build.migrations], inserts: inserts, scene)
}
