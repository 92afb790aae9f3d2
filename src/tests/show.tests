// What the server's tests share: a show, the requests that are sent in it, and what to expect of
// the replies. Bodies are written out here, and not by the server's types, so that a slip in those
// fails a test.
import json
import server/scenarios { Reply, TestClient, anonymous, as_user }
import /src/main { password_of }

// ## Engineers and sessions

pub fn login_body(name: Str, password: Str) -> Text {
  json.object().put("name", name).put("password", password).finish()
}

pub fn log_in(name: Str) -> TestClient {
  as_user(name).with_login(anonymous().post("/login", login_body(name, password_of(name))))
}

pub fn add_engineer(name: Str) -> TestClient {
  expect log_in("admin").post("/engineers", login_body(name, password_of(name))).status() == 201
  log_in(name)
}

pub fn named(name: Str) -> Text { json.object().put("name", name).finish() }

// Returns the session's path.
pub fn add_session(engineer: TestClient, name: Str = "Spring tour") -> Text {
  "/sessions/{engineer.post("/sessions", named(name)).text_at("id")}"
}
