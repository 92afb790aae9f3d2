// What the server's tests share: a show, the requests that are sent in it, and what to expect of
// the replies. Bodies are written out here, and not by the server's types, so that a slip in those
// fails a test.
import json
import sql { Statement }
import tasks
import server/db
import server/scenarios { Reply, TestClient, anonymous, as_user, set_peer, wait }
import server/test_db
import /src/main { password_of }
import /src/mix { Band, Channel, Channels, Label, Level, Send }

// ## Engineers and sessions

pub fn login_body(name: Str, password: Str) -> Text {
  json.object().put("name", name).put("password", password).finish()
}

pub fn log_in(name: Str) -> TestClient {
  as_user(name).with_login(anonymous().post("/login", login_body(name, password_of(name))))
}

pub fn add_engineer(name: Str) -> TestClient {
  expect log_in("admin").post("/engineers", login_body(name, password_of(name))).status() == 201
  log_in(name)
}

pub fn named(name: Str) -> Text { json.object().put("name", name).finish() }

// Returns the session's path.
pub fn add_session(engineer: TestClient, name: Str = "Spring tour") -> Text {
  "/sessions/{engineer.post("/sessions", named(name)).text_at("id")}"
}

// ## Consoles and their keys

pub fn console_body(name: Str, min_fader: Int = -900, max_fader: Int = 100) -> Text {
  range = json
    .object()
    .object("fader", json.object().put("min", min_fader).put("max", max_fader))
    .object("gain", json.object().put("min", 0).put("max", 600))
  json.object().put("name", name).object("range", range).finish()
}

// Declares a console in the session at `path`, and returns the console's path.
pub fn register(
  engineer: TestClient,
  path: Str,
  name: Str,
  min_fader: Int = -900,
  max_fader: Int = 100,
) -> Text {
  added = engineer.post("{path}/consoles", console_body(name, min_fader, max_fader))
  "{path}/consoles/{added.int_at("id")}"
}

pub fn ask_for_key(engineer: TestClient, console_path: Str) -> Reply {
  engineer.post(
    "{console_path}/key",
    json.object().put("password", password_of(engineer.name)).finish(),
  )
}

pub fn with_key(name: Str, reply: Reply) -> TestClient {
  as_user(name).with_header("authorization", "Bearer {reply.text_at("key")}")
}

// ## Mixes

// Two of these differ in every group if one level is odd and the other even.
pub fn channel(level: Level) -> Channel {
  Channel {
    fader: level,
    mute: level % 2 == 1,
    gain: level,
    eq: [Band { shape: :bell, hz: 1_000, gain: level, q: 71, on: true }],
    sends: Map.of_pairs([("wedge", Send { level, on: true })]),
  }
}

pub fn channels(mic: Level, band: Level) -> Channels {
  Map.of_pairs([("mic", channel(mic)), ("band", channel(band))])
}

pub fn only(label: Label, level: Level) -> Channels { Map.of_pairs([(copy label, channel(level))]) }

pub fn lineup(labels: [Label], level: Level) -> Channels {
  Map.of(labels, label => (copy label, channel(level)))
}

// Two of these differ only in their faders.
pub fn faders(mic: Level, keyboard: Level) -> Channels {
  Map.of_pairs([
    ("mic", Channel { ..channel(0), fader: mic }),
    ("keys", Channel { ..channel(0), fader: keyboard }),
  ])
}

pub fn trio(mic: Level, keyboard: Level, bass: Level) -> Channels {
  var mixed = faders(mic, keyboard)
  mixed["bass"] = Channel { ..channel(0), fader: bass }
  mixed
}

// ## A show

// A session with one engineer and two consoles. A method that writes takes its sender first, and
// returns the reply. A method that reads does so as the engineer.
pub data Show { engineer: TestClient, foh: TestClient, spare: TestClient, path: Text }

// Starts a show for a new engineer. Nothing has been pushed or saved. FOH's faders go from -1440 to
// 100, and the spare's from -900 to `spare_max`. If that's none, there's no spare, which leaves a
// simulation room for more faults.
pub fn Show.new(name: Str = "ann", spare_max: Int? = 100) -> Show {
  Show.run_by(add_engineer(name), spare_max)
}

pub fn Show.run_by(engineer: TestClient, spare_max: Int? = 100) -> Show {
  path = add_session(engineer, "{engineer.name}'s tour")
  foh = add_console(engineer, path, "FOH", -1440, 100)
  spare = spare_max.map(highest => add_console(engineer, path, "spare", -900, highest))
  Show { engineer, foh, spare: spare else anonymous(), path }
}

fn add_console(
  engineer: TestClient,
  path: Str,
  role: Str,
  lowest: Int,
  highest: Int,
) -> TestClient {
  name = "{engineer.name}'s {role}"
  with_key(name, ask_for_key(engineer, register(engineer, path, name, lowest, highest)))
}

pub fn Show.add_to_crew(self, name: Str) -> Reply { @engineer.post("{@path}/crew", named(name)) }

// Returns the path of the crew's member who is at this position, in the order of their names.
pub fn Show.crew_path(self, at: Int) -> Text {
  "{@path}/crew/{@engineer.get("{@path}/crew").text_at("items.{at}.id")}"
}

pub fn Show.console_id(self, console: TestClient) -> Int {
  console.get("{@path}/console").int_at("id")
}

pub fn Show.console_path(self, console: TestClient) -> Text {
  "{@path}/consoles/{@console_id(console)}"
}

// Returns a client that sends this idempotency key.
pub fn under(client: TestClient, key: Str) -> TestClient {
  client.with_header("idempotency-key", key)
}

// Adds a field to a request's body. The value is JSON, so that it can be malformed.
pub fn with_field(body: Str, name: Str, value: Str) -> Text {
  "\{{json.quote(name)}:{value},{body.trim_prefix("\{")}"
}

fn with_number(body: Str, name: Str, number: Int?) -> Text {
  if number is some(sent) { with_field(body, name, "{sent}") } else { body }
}

// ## The live state and the snapshots

pub fn state_body(pushed: Channels) -> Text { json.object().put("channels", pushed).finish() }

pub fn Show.push(
  self,
  by: TestClient,
  pushed: Channels,
  last_recall: Int? = none,
  sequence: Int? = none,
) -> Reply {
  body = with_number(state_body(pushed), "last_recall", last_recall)
  by.put("{@path}/state", with_number(body, "sequence", sequence))
}

pub fn Show.state(self) -> Reply { @engineer.get("{@path}/state") }
pub fn Show.live(self) -> Channels { channels_in(@state()) }

pub fn Show.is_live(self, console: TestClient) -> Bool {
  @state().int_at("console_id") == @console_id(console)
}

pub fn Show.scene_path(self, scene: Str) -> Text { "{@path}/snapshots/{scene.percent_encode()}" }

pub fn Show.save(self, by: TestClient, scene: Str, saved: Channels) -> Reply {
  by.put(@scene_path(scene), state_body(saved))
}

pub fn Show.capture(self, by: TestClient, scene: Str) -> Reply {
  by.post("{@scene_path(scene)}/capture", "")
}

pub fn Show.snapshot(self, scene: Str) -> Channels {
  channels_in(@engineer.get(@scene_path(scene)))
}

// ## Recalls and the history

// With no `channels`, it's sent as "all".
pub data Scope { channels: List<Text>?, groups: List<Text> }

pub const every_group: List<Text> = ["fader", "mute", "gain", "eq", "sends"]
pub const mic_and_band = Scope { channels: ["mic", "band"], groups: every_group }
pub const all_channels = Scope { channels: none, groups: every_group }
pub const all_faders = Scope { channels: none, groups: ["fader"] }

pub fn faders_of(labels: [Text]) -> Scope { Scope { channels: copy labels, groups: ["fader"] } }

fn Scope.writer(self) -> json.Writer {
  written = if @channels is some(labels) {
    json.object().put("channels", labels)
  } else {
    json.object().put("channels", "all")
  }

  written.put("groups", @groups)
}

// Adds the fields that a plain recall and a cue both have.
fn with_recall(take body: json.Writer, scene: Str, safe: [Text], scope: Scope) -> json.Writer {
  body.put("scene", scene).object("scope", scope.writer()).texts("safe", safe)
}

pub fn recall_body(scene: Str, safe: [Text] = [], scope: Scope = mic_and_band) -> Text {
  with_recall(json.object(), scene, safe, scope).finish()
}

pub fn Show.recall(
  self,
  by: TestClient,
  scene: Str,
  safe: [Text] = [],
  scope: Scope = mic_and_band,
) -> Reply {
  by.post("{@path}/recalls", recall_body(scene, safe, scope))
}

// Recalls the faders of the mic and the keys, with the mic safe.
pub fn Show.recall_faders(self, by: TestClient, scene: Str) -> Reply {
  @recall(by, scene, safe: ["mic"], scope: faders_of(["mic", "keys"]))
}

pub fn Show.history(self) -> Reply { @engineer.get("{@path}/recalls") }
pub fn Show.history_size(self) -> Int { @history().int_at("items.size") }
pub fn Show.entry(self, number: Int) -> Reply { @engineer.get("{@path}/recalls/{number}") }

// ## The standing safes

pub fn safes_body(labels: [Text], release: [Text] = []) -> Text {
  body = json.object().put("channels", copy labels)
  if release.is_empty() { body.finish() } else { body.put("release", copy release).finish() }
}

pub fn Show.set_safes(self, by: TestClient, labels: [Text], release: [Text] = []) -> Reply {
  by.put("{@path}/safes", safes_body(labels, release))
}

pub fn Show.safes(self) -> List<Text> {
  json.decode<List<Text>>(@engineer.get("{@path}/safes").json_at("channels"))
}

// ## The running order, GO and undo

// Returns a cue as JSON. By default it recalls every channel's fader.
pub fn cue(label: Str, scene: Str, safe: [Text] = [], scope: Scope = all_faders) -> Text {
  with_recall(json.object().put("label", label), scene, safe, scope).finish()
}

pub fn order_body(cues: [Text]) -> Text { json.object().raw_list("cues", cues).finish() }

pub fn Show.set_cues(self, by: TestClient, cues: [Text]) -> Reply {
  by.put("{@path}/cues", order_body(cues))
}

// Returns each cue of the running order as JSON.
pub fn Show.cues(self) -> List<Text> {
  listed = @engineer.get("{@path}/cues").json_at("cues")
  json.decode<List<json.RawJson>>(listed).map(sent => Text(sent.text()))
}

pub fn cue_named(label: Text?) -> Text { json.object().opt_text("cue", label).finish() }

pub fn Show.set_standby(self, by: TestClient, label: Text?) -> Reply {
  by.put("{@path}/standby", cue_named(label))
}

pub fn Show.standby(self) -> Text? { standby_in(@engineer.get("{@path}/cues")) }

pub fn Show.go(self, by: TestClient, label: Str, last_recall: Int? = none) -> Reply {
  by.post("{@path}/go", with_number(cue_named(label), "last_recall", last_recall))
}

pub fn numbered(number: Int) -> Text { json.object().put("number", number).finish() }

pub fn Show.undo(self, by: TestClient, number: Int) -> Reply {
  by.post("{@path}/undo", numbered(number))
}

// ## Shows that are under way

// The live state is `channels(1, 3)`, and the scene "Opening" is `channels(2, 4)`. So a recall
// changes every group that it reaches.
pub fn show_with_every_group(name: Str = "ann", spare_max: Int? = 100) -> Show {
  show = Show(name, spare_max)
  expect show.push(show.foh, channels(1, 3)).status() == 204
  expect show.save(show.foh, "Opening", channels(2, 4)).status() == 204
  show
}

// The live state is `faders(-35, -600)`, and the scenes "A" and "B" have other faders.
pub fn show_with_faders(spare_max: Int? = 100) -> Show {
  show = Show(spare_max: spare_max)
  expect show.save(show.foh, "A", faders(-900, 0)).status() == 204
  expect show.save(show.foh, "B", faders(-900, -200)).status() == 204
  expect show.push(show.foh, faders(-35, -600)).status() == 204
  show
}

// Their labels are in neither the order of text nor that of numbers.
pub fn three_cues() -> List<Text> { [cue("1", "A"), cue("10", "B"), cue("2.5", "C")] }

// The mic is a standing safe, and no cue has a safe channel of its own. The live state is
// `faders(-35, -600)`, the running order is `three_cues()`, and the standby is "1". The last cue is
// too low for the spare.
pub fn show_with_standing_safe(spare_max: Int? = 100) -> Show {
  show = show_with_faders(spare_max)
  expect show.save(show.foh, "B", faders(-800, -200)).status() == 204
  expect show.save(show.foh, "C", faders(-700, -1200)).status() == 204
  expect show.set_safes(show.engineer, ["mic"]).status() == 204
  expect show.set_cues(show.engineer, three_cues()).status() == 204
  expect show.set_standby(show.engineer, "1").status() == 204
  show
}

// There are no standing safes, and each cue has the mic as its own safe channel. The live state is
// `trio(-35, -600, -500)`, the running order is "1" (A) and "2" (B), and the standby is "1".
pub fn show_with_cue_safes() -> Show {
  show = Show()
  expect show.save(show.foh, "A", trio(-900, 0, -100)).status() == 204
  expect show.save(show.foh, "B", trio(-800, -200, -300)).status() == 204
  expect show.push(show.foh, trio(-35, -600, -500)).status() == 204
  cues = [cue("1", "A", safe: ["mic"]), cue("2", "B", safe: ["mic"])]
  expect show.set_cues(show.engineer, cues).status() == 204
  expect show.set_standby(show.engineer, "1").status() == 204
  show
}

// The same, after GO on "1".
pub fn show_after_go() -> Show {
  show = show_with_cue_safes()
  expect_fired(show.go(show.engineer, "1"), 1, trio(-35, 0, -100), "2")
  show
}

// ## Replies

pub fn channels_in(reply: Reply, field: Str = "channels") -> Channels {
  json.decode<Channels>(reply.json_at(field))
}

pub fn standby_in(reply: Reply) -> Text? { json.decode<Text?>(reply.json_at("standby")) }

// Returns a refusal's status and code, and the channel that it names, if any.
pub fn refusal_in(reply: Reply) -> Text {
  refusal = "{reply.status()} {reply.text_at("code")}"
  if reply.contains(`"channel":`) { "{refusal} {reply.text_at("channel")}" } else { refusal }
}

// The same, and then the cue that it names.
pub fn cue_refusal_in(reply: Reply) -> Text { "{refusal_in(reply)} {reply.text_at("cue")}" }

// The reply names that recall, and has nothing to load.
pub fn expect_conflict(reply: Reply, code: Str, number: Int) {
  expect reply.status() == 409 and reply.text_at("code") == code
  expect reply.json_at("number") == "{number}" and not reply.contains(`"channels"`)
}

pub fn expect_fired(reply: Reply, number: Int, loaded: Channels, standby: Text?) {
  expect reply.status() == 201 and reply.int_at("number") == number
  expect channels_in(reply) == loaded and standby_in(reply) == standby
}

pub fn expect_not_on_standby(reply: Reply, standby: Text?) {
  expect refusal_in(reply) == "409 not_on_standby" and standby_in(reply) == standby
}

// ## Races, and the database

// Runs both on a slow database, once for each of several head starts.
pub fn race<A: Owned, B: Owned>(first: fn() -> A, second: fn() -> B) -> (A, B) {
  lead = each(-4..=4) * 60ms
  set_peer("sql", :slow(20ms))
  tasks.all(
    () => {
      wait(max(lead, 0s))
      first()
    },
    () => {
      wait(max(0s - lead, 0s))
      second()
    },
  )
}

// Sends statements straight to the server's database, in one transaction.
pub fn run_sql(statements: [Statement]) {
  with db.Pool = db.new_pool(), db.Db = test_db.of_scene() {
    db.transaction(tx => {
      for statement in statements { _ = tx.execute(statement) }
    })
  }
}

// Returns the history's size, the fader of the keys and the standby. One statement reads them,
// since a request whose connection was cut may still commit between two calls.
pub fn at_one_moment() -> Text? {
  with db.Pool = db.new_pool(), db.Db = test_db.of_scene() {
    db.one<Text>("""
      select concat_ws(' ', (select count(*) from recall), channels::json -> 'keys' ->> 'fader', standby)
      from mix_session cross join live_state
      """)
  }
}
