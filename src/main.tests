// These tests run the real server beside an empty database, on a simulated network and clock.
import json
import keys { FakeKeys }
import server/db { Schema }
import server/scenarios { Reply, TestClient, anonymous, as_user }
import server/test_db

with scenarios

// The test database accepts any client, so its password is empty.
with Keys, KeyChecks = FakeKeys.with_keys([("DATABASE_URL", "".bytes)])

fn with_server(scene: fn()) {
  test_db.run(
    main,
    database.Migrations.steps,
    settings: ["ADMIN_NAME=admin", "ADMIN_PASSWORD={password_of("admin")}"],
    scene,
  )
}

// ## Engineers

fn password_of(name: Str) -> Text { "{name} mixes loud" }

fn login_body(name: Str, password: Str) -> Text {
  json.object().put("name", name).put("password", password).finish()
}

test "the admin logs in with the password from the settings" {
  with_server(() => {
    expect anonymous().post("/login", login_body("admin", password_of("admin"))).status() == 200
    expect anonymous().post("/login", login_body("admin", "a wrong guess")).status() == 401
  })
}
