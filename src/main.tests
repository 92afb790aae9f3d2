// These tests run the real server. They're being moved to tests/, a feature at a time.
import json
import tasks
import server/access_test { Customer }
import server/db { Schema }
import server/scenarios {
  Call, Reply, TestClient, anonymous, as_user, connect_to, move_clock, set_peer, wait, write,
}
import server/test_db
import server/two_worlds
import ./mix { Band, Channel, Channels, Label, Level, Send }
import ./desk { Request }
import ./recall { Group, Labels, Wanted }
import ./tests/show { add_engineer, add_session, log_in, named }

with main

// ## Consoles

fn console_body(name: Str, max_fader: Int = 100) -> Text {
  range = json
    .object()
    .object("fader", json.object().put("min", -900).put("max", max_fader))
    .object("gain", json.object().put("min", 0).put("max", 600))
  json.object().put("name", name).object("range", range).finish()
}

// Returns the console's path.
fn register(engineer: TestClient, path: Str, name: Str, max_fader: Int = 100) -> Text {
  added = engineer.post("{path}/consoles", console_body(name, max_fader))
  "{path}/consoles/{added.int_at("id")}"
}

fn ask_for_key(engineer: TestClient, console_path: Str) -> Reply {
  engineer.post(
    "{console_path}/key",
    json.object().put("password", password_of(engineer.name)).finish(),
  )
}

fn with_key(name: Str, reply: Reply) -> TestClient {
  as_user(name).with_header("authorization", "Bearer {reply.text_at("key")}")
}

fn add_console(engineer: TestClient, path: Str, name: Str, max_fader: Int = 100) -> TestClient {
  with_key(name, ask_for_key(engineer, register(engineer, path, name, max_fader)))
}

// ## The live state

// Two of these differ in every group if one level is odd and the other even.
fn channel(level: Level) -> Channel {
  Channel {
    fader: level,
    mute: level % 2 == 1,
    gain: level,
    eq: [Band { shape: :bell, hz: 1_000, gain: level, q: 71, on: true }],
    sends: Map.of_pairs([("wedge", Send { level, on: true })]),
  }
}

fn channels(mic: Level, band: Level) -> Channels {
  Map.of_pairs([("mic", channel(mic)), ("band", channel(band))])
}

fn state_body(pushed: Channels) -> Text { json.object().put("channels", pushed).finish() }

fn channels_in(reply: Reply, field: Str = "channels") -> Channels {
  json.decode<Channels>(reply.json_at(field))
}

// A session with one engineer and one console, whose faders go up to 100.
data Show { ann: TestClient, desk: TestClient, path: Text }

fn Show.new(name: Str = "ann") -> Show {
  ann = add_engineer(name)
  path = add_session(ann, "{name}'s tour")
  Show { desk: add_console(ann, path, "{name}'s desk"), ann, path }
}

fn Show.push(self, pushed: Channels) -> Reply { @desk.put("{@path}/state", state_body(pushed)) }

// ## Snapshots

fn Show.scene_path(self, scene: Str) -> Text { "{@path}/snapshots/{scene.percent_encode()}" }

fn Show.save(self, scene: Str, saved: Channels) -> Reply {
  @desk.put(@scene_path(scene), state_body(saved))
}

// ## Recalls

// Recalls every group of both channels.
fn cue_body(scene: Str, safe: Labels = []) -> Text {
  json.encode(Request {
    scene,
    scope: Wanted { channels: :named(["mic", "band"]), groups: copy Group.all },
    safe,
  })
}

fn Show.recall(self, client: TestClient, scene: Str, safe: Labels = []) -> Reply {
  client.post("{@path}/recalls", cue_body(scene, safe))
}

// The live state is `channels(1, 3)`, and the scene "Opening" is `channels(2, 4)`.
fn ready_show(name: Str = "ann") -> Show {
  show = Show(name)
  expect show.push(channels(1, 3)).status() == 204
  expect show.save("Opening", channels(2, 4)).status() == 204
  show
}

// ## Limits

// Returns a JSON object with `count` members. The first is called `name`, and the rest are
// numbered.
fn object_of(count: Size, name: Str, value: Str) -> Text {
  members =
    List.filled_by(count, i => "{json.quote(if i == 0 { Text(name) } else { "{i}" })}:{value}")
  "\{{members.join(",")}}"
}

// ## Late retries

// A session whose two consoles have keys that the admin made. FOH has pushed `faders(-35, -600)`.
data Gig { admin: TestClient, foh: TestClient, spare: TestClient, path: Text }

fn faders(mic: Level, keyboard: Level) -> Channels {
  Map.of_pairs([
    ("mic", Channel { ..channel(0), fader: mic }),
    ("keys", Channel { ..channel(0), fader: keyboard }),
  ])
}

fn Gig.new(spare_min: Level = -1440) -> Gig {
  admin = log_in("admin")
  path = add_session(admin)
  consoles = [("FOH", -1440), ("Spare", Int(spare_min))].map(((name, lowest)) => {
    added = admin.post("{path}/consoles", console_body(name).replace("-900", "{lowest}"))
    with_key(name, ask_for_key(admin, "{path}/consoles/{added.int_at("id")}"))
  })

  gig = Gig { admin, foh: consoles[0], spare: consoles[1], path }
  expect gig.foh.put("{path}/snapshots/A", state_body(faders(-900, 0))).status() == 204
  expect gig.foh.put("{path}/snapshots/B", state_body(faders(-900, -200))).status() == 204
  expect gig.push(gig.foh, faders(-35, -600)).status() == 204
  gig
}

fn Gig.push(self, console: TestClient, pushed: Channels) -> Reply {
  console.put("{@path}/state", state_body(pushed))
}

// ## Standing safes

fn safes_body(labels: [Text], release: [Text] = []) -> Text {
  body = json.object().put("channels", copy labels)
  if release.is_empty() { body.finish() } else { body.put("release", copy release).finish() }
}

fn Show.set_safes(self, labels: [Text], release: [Text] = []) -> Reply {
  @desk.put("{@path}/safes", safes_body(labels, release))
}

// ## The running order

// Each cue is a label and a scene, and recalls every channel's fader.
fn cues_json(cues: [(Text, Text)]) -> Text {
  rest = `"scope":{"channels":"all","groups":["fader"]},"safe":[]`
  listed = cues.map(
    ((label, scene)) => "\{\"label\":{json.quote(label)},\"scene\":{json.quote(scene)},{rest}}"
  )

  "[{listed.join(",")}]"
}

fn cues_body(cues: [(Text, Text)]) -> Text { object_of(1, "cues", cues_json(cues)) }

fn Gig.set_cues(self, cues: [(Text, Text)]) -> Reply { @admin.put("{@path}/cues", cues_body(cues)) }

fn Gig.set_safes(self, labels: [Text], release: [Text] = []) -> Reply {
  @admin.put("{@path}/safes", safes_body(labels, release))
}

fn Gig.save(self, scene: Str, saved: Channels) {
  expect @foh.put("{@path}/snapshots/{scene}", state_body(saved)).status() == 204
}

const tonights_cues: List<(Text, Text)> = [("1", "A"), ("10", "B"), ("2.5", "C")]

// A gig with three cues, whose first is on standby, and whose mic is a standing safe.
fn tonight() -> Gig {
  gig = Gig(spare_min: -900)
  gig.save("B", faders(-800, -200))
  gig.save("C", faders(-700, -1200))
  expect gig.set_safes(["mic"]).status() == 204 and gig.set_cues(tonights_cues).status() == 204
  expect gig.set_standby("1").status() == 204
  gig
}

// ## The standby

fn naming(cue: Text?) -> Text { json.object().opt_text("cue", cue).finish() }
fn standby_in(reply: Reply) -> Text? { json.decode<Text?>(reply.json_at("standby")) }

fn Gig.set_standby(self, cue: Text?) -> Reply { @admin.put("{@path}/standby", naming(cue)) }

// ## GO

fn Gig.go(self, client: TestClient, cue: Str) -> Reply { client.post("{@path}/go", naming(cue)) }

fn expect_fired(reply: Reply, number: Int, loaded: Channels, standby: Text?) {
  expect reply.status() == 201 and reply.int_at("number") == number
  expect channels_in(reply) == loaded and standby_in(reply) == standby
}

test "another session's console gets 404 from the safes, the running order and GO" {
  with_server(() => {
    (gig, other) = (tonight(), Gig().foh)
    for reply in [
      other.get("{gig.path}/safes"),
      other.put("{gig.path}/safes", safes_body([])),
      other.get("{gig.path}/cues"),
      other.put("{gig.path}/cues", cues_body([])),
      other.put("{gig.path}/standby", naming(none)),
      gig.go(other, "1"),
    ] {
      expect reply.status() == 404
    }

    expect_fired(gig.go(gig.foh, "1"), 1, faders(-35, 0), "10")
  })
}

// ## Undo

fn numbered(number: Int) -> Text { json.object().put("number", number).finish() }

// ## A cue's channels

// A cue that recalls the faders of these channels, or of all if there's no list.
fn fader_cue(label: desk.CueLabel, scene: Str, scope: Labels?, safe: Labels) -> desk.Cue {
  selection: recall.Selection = if scope is some(labels) { :named(labels) } else { :shared(:all) }
  wanted = Wanted { channels: selection, groups: [:fader] }
  desk.Cue { label, scene, scope: json.AsText(wanted), safe: json.AsText(safe) }
}

fn order_body(cues: [desk.Cue]) -> Text { json.object().put("cues", copy cues).finish() }

// ## Who may do what

test "an admin is kept out of a session unless its crew lets them in" {
  with_server(() => {
    (show, admin) = (ready_show(), log_in("admin"))
    _ = show.recall(show.desk, "Opening", safe: ["mic"])
    (console, ann_id) = (
      "consoles/{show.desk.get("{show.path}/console").int_at("id")}",
      show.ann.get("{show.path}/crew").text_at("items.0.id"),
    )

    _ = show.ann.put("{show.path}/cues", cues_body([("1", "Opening")]))
    _ = show.ann.put("{show.path}/standby", naming("1"))
    reads = [
      "crew", "consoles", "state", "snapshots", "snapshots/Opening", "safes", "cues", "recalls",
      "recalls/1",
    ]

    before = reads.map(read => show.ann.get("{show.path}/{read}").body)
    for read in reads { expect admin.get("{show.path}/{read}").status() == 404 }
    expect admin.get("/sessions").int_at("items.size") == 0

    for write in [
      admin.post("{show.path}/crew", named("admin")),
      admin.delete("{show.path}/crew/{ann_id}"),
      admin.post("{show.path}/consoles", console_body("spare")),
      ask_for_key(admin, "{show.path}/{console}"),
      admin.delete("{show.path}/{console}/key"),
      admin.post("{show.scene_path("Opening")}/capture", ""),
      admin.delete(show.scene_path("Opening")),
      show.recall(admin, "Opening"),
      admin.put("{show.path}/safes", safes_body(["mic"])),
      admin.put("{show.path}/cues", cues_body([])),
      admin.put("{show.path}/standby", naming(none)),
      admin.post("{show.path}/go", naming("1")),
      admin.post("{show.path}/undo", numbered(1)),
    ] {
      expect write.status() == 404
    }

    for path in ["{show.path}/state", show.scene_path("Opening")] {
      expect admin.put(path, state_body(channels(6, 8))).status() == 401
    }

    expect reads.map(read => show.ann.get("{show.path}/{read}").body) == before
    expect show.desk.get("{show.path}/console").status() == 200

    _ = show.ann.post("{show.path}/crew", named("admin"))
    for read in reads { expect admin.get("{show.path}/{read}").status() == 200 }
  })
}

// This compares every reply to an outsider, on a server where the show did this and one where it
// didn't. So it also notices a leak through a count, an id or a refusal.
test "an admin with a show of their own can't tell what another show has done" {
  set_time_limit(10m)
  two_worlds.run(with_server, worlds => {
    (show, admin) = (Show(), log_in("admin"))
    (own, ann_id) = (add_session(admin), show.ann.get("{show.path}/crew").text_at("items.0.id"))
    _ = worlds.secretly(owner: show.ann, outsiders: [admin], () => {
      _ = register(show.ann, show.path, "spare")
      _ = show.push(channels(9, 5))
      _ = show.save("Encore", channels(6, 8))
      _ = show.set_safes(["mic"])
      _ = show.desk.put("{show.path}/cues", cues_body([("1", "Encore")]))
      _ = show.desk.put("{show.path}/standby", naming("1"))
      show.recall(show.desk, "Encore")
    })

    for path in [show.path, own] {
      _ = admin.put("{path}/cues", cues_body([("1", "Encore")]))
      _ = admin.put("{path}/standby", naming("1"))
      _ = admin.post("{path}/go", naming("1"))
      _ = admin.post("{path}/undo", numbered(1))
      _ = admin.delete("{path}/snapshots/Encore")
    }

    _ = register(admin, own, "spare")
    _ = admin.delete("{show.path}/crew/{ann_id}")

    // The right password would end the login that the test goes on to use.
    _ = admin.post("/password", `{"password":"ann mixes loud","new_password":"a newer secret"}`)
  })
}

fn set_up_show(name: Str) -> Customer {
  show = ready_show(name)
  for scene in ["{name}'s first", "{name}'s second"] {
    _ = show.save(scene, Map.of_pairs([
      ("mic", channel(2)),
      ("band", channel(4)),
      ("{name}", channel(6)),
    ]))
    _ = show.recall(show.desk, scene)
  }

  _ = show.ann.post("{show.scene_path("Opening")}/capture", "")
  _ = show.set_safes(["mic"])
  order = order_body([fader_cue("{name}'s cue", "Opening", ["mic", "band"], ["mic", "band"])])
  _ = show.desk.put("{show.path}/cues", order.replace(`"fader"`, `"fader","mute"`))
  _ = show.desk.put("{show.path}/cues", cues_body([("{name}'s cue", "Opening")]))
  _ = show.desk.put("{show.path}/standby", naming("{name}'s cue"))
  _ = show.desk.post("{show.path}/go", naming("{name}'s cue"))
  _ = show.desk.post("{show.path}/undo", numbered(3))
  _ = show.desk.put("{show.path}/standby", naming("{name}'s cue"))
  joined = add_engineer("{name}-spare")
  same = password_of(joined.name)
  renewal = json.object().put("password", same).put("new_password", same).finish()
  spare = as_user(joined.name).with_login(joined.post("/password", renewal))
  _ = show.ann.post("{show.path}/crew", named(spare.name))
  spare_id = show.ann.get("{show.path}/crew").text_at("items.1.id")
  Customer {
    people: [show.ann, show.desk],
    leavers: [(spare, show.ann.new_request("DELETE", "{show.path}/crew/{spare_id}", ""))],
  }
}

// This finds each route by itself, and fails if one show can see or change another's data.
test "each route keeps shows apart" {
  set_time_limit(10m)

  access_test.run(with_server, set_up_show, [
    :shared_input("POST /sessions/:session/crew", "name"),  // An engineer may be on several crews.
    :untested("/engineers"),                                // Only an admin can call it.
  ])
}
