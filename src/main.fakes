// Runs the real server beside an empty database, on a simulated network and clock. The files in
// tests/ get these providers by `with main`.
import keys { FakeKeys }
import sql { Sql }
import server/scenarios
import server/test_db

with scenarios

// The test database accepts any client, so its password is empty.
with Keys, KeyChecks = FakeKeys.with_keys([("DATABASE_URL", "".bytes)])

pub fn password_of(name: Str) -> Text { "{name} mixes loud" }

pub fn with_server(scene: fn()) { with_migrations(database.Migrations.steps, scene) }

// The database starts with these steps run, and then these rows added.
pub fn with_migrations(steps: [db.Step], inserts: [Sql] = [], scene: fn()) {
  test_db.run(
    main,
    steps,
    settings: ["ADMIN_NAME=admin", "ADMIN_PASSWORD={password_of("admin")}"],
    inserts: inserts,
    scene,
  )
}
