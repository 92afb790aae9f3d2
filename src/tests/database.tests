// What the database refuses by itself, and how an older build's database is upgraded.
import error
import sql { Sql, Statement }
import server/scenarios { TestClient, anonymous }
import /src/database { Migrations }
import /src/main { with_migrations, with_server }
import ./show {
  add_session, cue, cue_refusal_in, log_in, order_body, register, run_sql, show_with_every_group,
  show_with_standing_safe,
}

with main

// Commits a count of recalls, and an entry that has this number if there's one, as a faulty route
// might.
fn write_history(count: Int, number: Int?, undoes: Int? = none) {
  var statements: List<Statement> = ["update mix_session set recalls = {count}"]
  if number is some(n) {
    statements.push("""
      insert into recall
      select session_id, {n}, scene, scope, safe, by_kind, by_name, applied_at, console_id,
        before, after, null, null, {undoes}
      from recall where number = 1
      """)
  }

  run_sql(statements)
}

test "the database refuses to rewrite the history" {
  with_server(() => {
    show = show_with_every_group()
    _ = show.recall(show.foh, "Opening")
    expect run_sql(["update recall set scene = 'Encore'"]) fails error.Error { status: 500, .. }
    expect run_sql(["delete from recall"]) fails error.Error { status: 500, .. }
    expect show.entry(1).text_at("recall.scene") == "Opening"
  })
}

test "the database keeps one history entry for each number up to the count, and no others" {
  with_server(() => {
    show = show_with_every_group()
    _ = show.recall(show.foh, "Opening")
    for n in [0, 2] {
      expect write_history(count: n, number: none) fails error.Error { status: 500, .. }
      expect write_history(count: 1, number: n) fails error.Error { status: 500, .. }
    }

    expect write_history(count: 3, number: 3) fails error.Error { status: 500, .. }
    expect write_history(count: 1, number: 1) fails error.Error { status: 409, .. }

    write_history(count: 2, number: 2)
    expect show.recall(show.foh, "Opening").int_at("number") == 3
  })
}

test "the database refuses an entry that leaves out a standing safe" {
  with_server(() => {
    show = show_with_every_group()
    _ = show.recall(show.foh, "Opening", safe: ["band"])
    _ = show.set_safes(show.foh, ["mic"])
    expect write_history(count: 2, number: 2) fails error.Error { status: 500, .. }

    _ = show.set_safes(show.foh, ["band"], release: ["mic"])
    write_history(count: 2, number: 2)
  })
}

test "the database refuses a second undo of a recall" {
  with_server(() => {
    show = show_with_every_group()
    _ = show.recall(show.foh, "Opening")
    write_history(count: 2, number: 2, undoes: 1)
    expect write_history(count: 3, number: 3, undoes: 1) fails error.Error {
      cause: :constraint("undo_follows_its_recall"),
      ..,
    }

    expect show.entry(2).int_at("recall.undoes") == 1
  })
}

test "the database holds the live state to the range that was declared for its console" {
  with_server(() => {
    show = show_with_every_group()
    _ = register(show.engineer, show.path, "truck", max_fader: 3)
    expect run_sql([
      "update live_state set range = (select range from console where name = 'truck')",
    ]) fails error.Error { status: 409, .. }

    expect run_sql([
      "update live_state set console_id = (select id from console where name = 'truck')",
    ]) fails error.Error { status: 409, .. }

    expect run_sql([
      "update console set range = (select range from live_state) where name = 'truck'",
    ]) fails error.Error { status: 500, .. }

    expect show.state().int_at("range.fader.max") == 100
  })
}

test "the database refuses a standby that isn't a cue" {
  with_server(() => {
    show = show_with_standing_safe()
    expect run_sql(["update mix_session set standby = '7'"]) fails error.Error { status: 409, .. }
    expect run_sql(["delete from cue"]) fails error.Error { status: 409, .. }
    expect show.standby() == "1"
  })
}

// ## Upgrades

const old_path: Str = "/sessions/tenant:old"

// How many migrations each older build had. These never change, since a new step goes at the end.
const before_history_rules = 14   // The next is history_ends_at_count.
const before_standing_safes = 20  // The next is add_standing_safes, and the running order follows.
const before_cue_checks = 26      // The next is add_push_sequence, and add_snapshot_labels follows.

// Starts the server on the database of an older build, which has one session with one console, and
// then `rows`. The scene is given an engineer on that session's crew.
fn with_older_database(migrations: Size, rows: [Sql], scene: fn(TestClient)) {
  var inserts: List<Sql> = [
    "insert into mix_session (id, name) values ('tenant:old', 'Last tour')",
    "insert into console (session_id, name, range) values ('tenant:old', 'main', '1')",
  ]

  inserts.extend(rows)
  with_migrations(Migrations.steps[..migrations], inserts, () => {
    // The admin's id isn't known until the server starts, so they get a new session's seat.
    admin = log_in("admin")
    _ = add_session(admin)
    run_sql([
      "update st_seat set tenant = 'tenant:old'",
      "delete from mix_session where id <> 'tenant:old'",
    ])

    scene(admin)
  })
}

const first_recall: Sql = """
  with counted as (update mix_session set recalls = 1)
  insert into recall
  select session_id, 1, 'Opening', '\{"channels": [], "groups": []}', array['mic'], 'console',
    name, now(), id, '', ''
  from console
  """

test "a database that was in use before the history's and the range's rules takes them" {
  rows: List<Sql> = [
    "insert into live_state select session_id, id, range, '' from console",
    first_recall,
  ]
  with_older_database(before_history_rules, rows, _ => {
    expect anonymous().get("/healthz").status() == 200
    expect write_history(count: 2, number: none) fails error.Error { status: 500, .. }
  })
}

test "a session from before the running order has none, and its entries have no cue or undoes" {
  with_older_database(before_standing_safes, [first_recall], admin => {
    expect admin.get("{old_path}/safes").body == `{"channels":[]}`
    expect admin.get("{old_path}/cues").body == `{"cues":[],"standby":null}`
    listed = admin.get("{old_path}/recalls")
    expect listed.json_at("items.0.cue") == "null" and listed.json_at("items.0.safe") == `["mic"]`
    expect listed.json_at("items.0.undoes") == "null"
  })
}

test "an older session keeps its mistyped cue, and a new order is checked against its snapshots" {
  rows: List<Sql> = [
    """
      insert into snapshot
      select 'tenant:old', n, now(), format('\{"mic %s": \{}}', n) from generate_series(1, 50) n
      """,
    """
      insert into cue
      values ('tenant:old', '1', 0, '1', '\{"channels": "all", "groups": ["fader"]}', '["mci"]')
      """,
  ]

  with_older_database(before_cue_checks, rows, admin => {
    (path, mistyped) = ("{old_path}/cues", cue("1", "1", safe: ["mci"]))
    expect admin.get(path).json_at("cues") == "[{mistyped}]"
    expect cue_refusal_in(admin.put(path, order_body([mistyped]))) == "422 unknown_channel mci 1"

    cues = List.filled_by(50, at => cue("{at}", "{at + 1}", safe: ["mic {at + 1}"]))
    expect admin.put(path, order_body(cues)).status() == 204
  })
}
