// A session's writes take turns, so a show that's held up delays no other.
import json
import tasks
import server/db
import server/scenarios { Call, Reply, TestClient, anonymous, connect_to, set_peer, wait, write }
import server/test_db
import /src/main { password_of, with_server }
import ./show {
  Show, channels, console_body, cue, cue_named, named, numbered, order_body, recall_body,
  refusal_in, register, safes_body, show_with_every_group, state_body,
}

with main

// Locks a show's row, as a copy of the server that has frozen might. A transaction
// can't sleep, so this passes the time in round trips.
fn hold_up(show: Show, span: Duration = 10s) {
  (id, started_at) = (show.path.trim_prefix("/sessions/"), Clock.monotonic())
  set_peer("sql", :slow(20ms))
  with db.Pool = db.new_pool(), db.Db = test_db.of_scene() {
    db.transaction(tx => {
      while Clock.monotonic() - started_at < span {
        _ = tx.execute_one<Int>("update mix_session set name = name where id = {id} returning 1")
      }
    })
  }
}

fn expect_prompt_cue(show: Show) {
  asked_at = Clock.monotonic()
  expect show.recall(show.foh, "Opening").status() == 201
  expect Clock.monotonic() - asked_at < 2s
}

test "cues that pile up in one show don't delay another show's" {
  with_server(() => {
    (stuck, other) = (show_with_every_group(), show_with_every_group("bo"))
    _ = tasks.all(
      () => hold_up(stuck),
      () => {
        wait(1s)
        statuses = tasks.map_index(20, _ => stuck.recall(stuck.foh, "Opening").status())
        expect statuses.all(status => status == 201)
      },
      () => {
        wait(3s)
        expect_prompt_cue(other)
      },
    )
  })
}

// Each kind of write under a session, with the status that it gets when its turn comes.
fn writes_to(show: Show, console_path: Str, i: Int) -> List<(Call, Int)> {
  (ann, path, state) = (show.engineer, show.path, state_body(channels(1, 3)))
  console = if i % 2 == 0 { show.foh } else { show.spare }
  password = json.object().put("password", password_of("ann")).finish()
  [
    (console.new_request("PUT", "{path}/state", state), 204),
    (console.new_request("PUT", "{path}/snapshots/{i}", state), 204),
    (console.new_request("POST", "{path}/snapshots/{i}/capture", ""), 204),
    (console.new_request("DELETE", "{path}/snapshots/{i}", ""), 404),
    (ann.new_request("POST", "{path}/recalls", recall_body("Opening")), 201),
    (ann.new_request("POST", "{path}/consoles", console_body("{i}")), 201),
    (ann.new_request("POST", "{console_path}/key", password), 201),
    (ann.new_request("DELETE", "{console_path}/key", ""), 204),
    (ann.new_request("POST", "{path}/crew", named("bo")), 204),
    (ann.new_request("DELETE", "{path}/crew/{i}", ""), 404),
    (console.new_request("PUT", "{path}/safes", safes_body(["mic"])), 204),
    (console.new_request("PUT", "{path}/cues", order_body([cue("{i}", "Opening")])), 204),
    (console.new_request("PUT", "{path}/standby", cue_named(none)), 204),
    (console.new_request("POST", "{path}/go", cue_named("1")), 409),
    (console.new_request("POST", "{path}/undo", numbered(0)), 409),
  ]
}

test "whatever writes pile up in one show, they all get their turn, and another show goes on" {
  set_time_limit(2m)
  with_server(() => {
    (stuck, other) = (show_with_every_group(), show_with_every_group("bo"))
    (truck, kind) = (register(stuck.engineer, stuck.path, "truck"), each(0..15))

    // An engineer's cue takes all of the session's locks before it's held up.
    _ = tasks.all(
      () => hold_up(stuck),
      () => {
        wait(1s)
        expect stuck.recall(stuck.engineer, "Opening").status() == 201
      },
      () => {
        wait(2s)
        _ = tasks.map_index(16, i => {
          (call, status) = writes_to(stuck, truck, i)[kind]
          expect call.send().status() == status
        })
      },
      () => {
        wait(4s)
        expect_prompt_cue(other)
      },
    )
  })
}

// Starts a request whose body never comes, and returns any reply that it gets at once.
fn stall(client: TestClient, connection: Str, route: Str, framing: Str) -> List<Reply> {
  headers = client.headers.map(((name, value)) => "{name}: {value}\r\n").join("")
  head = "{route} HTTP/1.1\r\nhost: 127.0.0.1\r\n{headers}{framing}\r\n\r\n"
  connect_to(connection, scenarios.port)
  write(connection, head, 100ms)
}

test "a request whose body has stalled doesn't hold a show's turn" {
  with_server(() => {
    show = show_with_every_group()
    client = each(copy show.foh, Show("bo").foh)
    route = each("PUT {show.path}/state", "POST {show.path}/recalls")
    framing = each("content-length: 99", "content-length: 1000000", "transfer-encoding: chunked")
    for i in 0..4 { _ = stall(client, "stalled {i}", route, framing) }
    expect_prompt_cue(show)
  })
}

test "a push that takes 50 seconds to arrive is still kept" {
  with_server(() => {
    show = show_with_every_group()
    padded = state_body(channels(9, 5)) + " ".repeat(100_000)
    expect show.foh.with_slow_body(50s).put("{show.path}/state", padded).status() == 204
    expect show.live() == channels(9, 5)
  })
}

test "a stranger's large body is refused before it's read" {
  with_server(() => {
    path = Show().path
    for (route, status) in [("PUT {path}/state", 401), ("POST /login", 413)] {
      expect stall(anonymous(), route, route, "content-length: 1000000")[0].status() == status
    }
  })
}

test "a write that gets no turn in 25 seconds is refused, and changes nothing" {
  with_server(() => {
    show = show_with_every_group()
    _ = tasks.all(
      () => hold_up(show, 28s),
      () => {
        wait(1s)
        _ = tasks.map_index(2, _ => { expect show.recall(show.foh, "Opening").status() == 201 })
      },
      () => {
        wait(2s)
        refused = show.push(show.foh, channels(9, 5))
        expect refusal_in(refused) == "503 busy" and refused.header("retry-after") == "1"
        expect refused.body == `{"error":"it can't be done now","code":"busy"}`
      },
    )

    expect show.live() == channels(2, 4)
  })
}
