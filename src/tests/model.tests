// A plain model of a show, and the test that compares the server with it.
import json
import server/scenarios { Reply, TestClient }
import /src/mix { Channels }
import /src/main { with_server }
import ./show {
  Scope, Show, all_channels, channels, channels_in, cue, every_group, mic_and_band, standby_in,
}

with main

// ## What can happen

// The spare's faders only go up to 50.
type Sender = foh | spare | engineer
type SceneName = opening | encore
type Loudness = quiet | loud | too_loud

// There are only a few, so that pushes often tie.
type Sequence = Int where 0 <= it <= 7

// The `last_recall` of a push or a GO, or an undo's `number`, beside the session's last. An undo
// has to say, so it takes `unsaid` for the last.
type Loaded = unsaid | behind | up_to_date | ahead

type Action =
  | push(is_spare: Bool, loudness: Loudness, loaded: Loaded, sequence: Sequence?)
  | save(is_spare: Bool, scene: SceneName, loudness: Loudness)
  | capture(SceneName)
  | delete(SceneName)
  | recall(sender: Sender, scene: SceneName, has_faders: Bool, is_band_safe: Bool)
  | set_safes(is_mic: Bool, is_band: Bool, releases_mic: Bool, releases_band: Bool)
  | set_cues(Planned)
  | set_standby(Mark?)
  | go(sender: Sender, other_than_standby: Mark?, loaded: Loaded)
  | undo(sender: Sender, named: Loaded)

// A cue's label, and the rest of it. Its scope is every group of all channels.
type Mark = one | two | three
data Plan { mark: Mark, scene: SceneName, is_band_safe: Bool }
type Planned = List<Plan> where it.size <= 3

type Actions = List<Action> where it.size <= 24

fn safes_named(is_mic: Bool, is_band: Bool) -> List<Text> {
  [("mic", is_mic), ("band", is_band)].filter(pair => pair.1).map(pair => Text(pair.0))
}

// No two steps send the same state, and only the band is ever out of range.
fn sent_at(step: Int, loudness: Loudness) -> Channels {
  channels(
    step,
    step + match loudness {
      :quiet => 10
      :loud => 60
      :too_loud => 110
    },
  )
}

fn Loaded.number(self, recalls: Int) -> Int? {
  match self {
    :unsaid => none
    :behind => max(recalls - 1, 0)
    :up_to_date => recalls
    :ahead => recalls + 1
  }
}

// ## The model

// What a recall can reach: every group or all but the faders, on the channels that aren't safe.
data Reach { has_faders: Bool, safe: List<Text> }

// One recall in the history. Its `reach` counts the standing safes that it had.
data Entry { before: Channels, after: Channels, reach: Reach, cue: Mark?, undoes: Int? }

// It's written from the spec, README.md and NOTES.md, and calls none of the server's code.
data Model {
  live: Channels = Map(),
  is_spare_live: Bool = false,
  sequences: List<Int> = [],  // All that have been accepted since that console became live.
  snapshots: Map<SceneName, Channels> = Map(),
  history: List<Entry> = [],
  safes: List<Text> = [],
  cues: List<Plan> = [],
  standby: Mark? = none,
}

// Returns the status that the server should answer with, as does each method that it calls.
fn Model.apply(edit self, step: Int, action: Action) -> Int {
  match action {
    :push(is_spare, loudness, loaded, sequence) =>
      @push(is_spare, sent_at(step, loudness), loaded, sequence)
    :save(is_spare, scene, loudness) => @save(is_spare, scene, sent_at(step, loudness))
    :capture(scene) => @capture(scene)
    :delete(scene) => @delete(scene)
    :recall(sender, scene, has_faders, is_band_safe) =>
      @recall(sender, scene, Reach { has_faders, safe: safes_named(false, is_band_safe) })
    :set_safes(is_mic, is_band, releases_mic, releases_band) =>
      @set_safes(safes_named(is_mic, is_band), safes_named(releases_mic, releases_band))
    :set_cues(cues) => @set_cues(cues)
    :set_standby(mark) => @set_standby(mark)
    :go(sender, other, loaded) => @go(sender, @pressed(other), loaded)
    :undo(sender, named) => @undo(sender, @to_undo(named))
  }
}

fn Model.push(
  edit self,
  is_spare: Bool,
  pushed: Channels,
  loaded: Loaded,
  sequence: Sequence?,
) -> Int {
  if loaded != :unsaid and is_spare != @is_spare_live { return 409 }
  var seen: List<Int> = if is_spare == @is_spare_live { copy @sequences } else { [] }
  if sequence is some(sent) {
    if seen.any(earlier => earlier >= sent) { return 409 }
    seen.push(sent)
  }

  if @is_out_of_step(loaded) { return 409 }
  if not fits(pushed, is_spare) { return 422 }
  @live = pushed
  @is_spare_live = is_spare
  @sequences = seen
  204
}

fn Model.save(edit self, is_spare: Bool, scene: SceneName, saved: Channels) -> Int {
  if not fits(saved, is_spare) { return 422 }
  @snapshots[scene] = saved
  204
}

fn Model.capture(edit self, scene: SceneName) -> Int {
  @snapshots[scene] = @live
  204
}

fn Model.delete(edit self, scene: SceneName) -> Int {
  if @cues.any(plan => plan.scene == scene) { return 409 }
  if @snapshots.swap_remove(scene) is none { 404 } else { 204 }
}

fn Model.set_safes(edit self, labels: List<Text>, released: List<Text>) -> Int {
  if @safes.any(label => not labels.has(label) and not released.has(label)) { return 409 }
  @safes = labels
  204
}

fn Model.set_cues(edit self, cues: List<Plan>) -> Int {
  if cues.any(plan => cues.count(other => other.mark == plan.mark) > 1) { return 400 }
  if cues.any(plan => not @snapshots.has(plan.scene)) { return 422 }
  @cues = cues
  if not @is_listed(@standby) { @standby = none }
  204
}

fn Model.set_standby(edit self, mark: Mark?) -> Int {
  if mark is not none and not @is_listed(mark) { return 422 }
  @standby = mark
  204
}

fn Model.recall(
  edit self,
  sender: Sender,
  scene: SceneName,
  reach: Reach,
  fired: Mark? = none,
) -> Int {
  snapshot = @snapshots.get(scene) else return 422
  @load(sender, snapshot, reach, fired, undoes: none)
}

fn Model.go(edit self, sender: Sender, mark: Mark, loaded: Loaded) -> Int {
  if mark != @standby or @is_out_of_step(loaded) { return 409 }
  at = @cues.find_where(plan => plan.mark == mark) else panic("the standby is a cue")
  reach = Reach { has_faders: true, safe: safes_named(false, @cues[at].is_band_safe) }
  status = @recall(sender, @cues[at].scene, reach, fired: mark)
  if status == 201 { @standby = @cues.get(at + 1)?.mark }
  status
}

fn Model.undo(edit self, sender: Sender, number: Int) -> Int {
  last = @history.last() else return 409
  if number != @history.size or last.undoes is not none { return 409 }
  status = @load(sender, last.before, last.reach, fired: none, undoes: number)
  if status == 201 and @is_listed(last.cue) { @standby = last.cue }
  status
}

// Makes `source` live as far as the recall can reach, and lists that in the history.
fn Model.load(
  edit self,
  sender: Sender,
  source: Channels,
  own: Reach,
  fired: Mark?,
  undoes: Int?,
) -> Int {
  if sender != :engineer and (sender == :spare) != @is_spare_live { return 409 }
  reach = Reach { ..own, safe: own.safe + @safes }
  var next = copy source
  for label in reach.safe { next[label] = @live[label] }
  if not reach.has_faders {
    for label, strip in @live { next[label].fader = strip.fader }
  }

  if not fits(next, @is_spare_live) { return 422 }
  @history.push(Entry { before: @live, after: next, reach, cue: fired, undoes })
  @live = next
  201
}

fn Model.is_listed(self, mark: Mark?) -> Bool { @cues.any(plan => plan.mark == mark) }

fn Model.is_out_of_step(self, loaded: Loaded) -> Bool {
  loaded.number(@history.size) is some(number) and number != @history.size
}

fn Model.pressed(self, other_than_standby: Mark?) -> Mark {
  other_than_standby else @standby else :one
}

fn Model.to_undo(self, named: Loaded) -> Int { named.number(@history.size) else @history.size }

fn fits(state: Channels, is_spare: Bool) -> Bool {
  state.all((_, strip) => strip.fader <= if is_spare { 50 } else { 100 })
}

// ## The server beside it

fn label_of(mark: Mark?) -> Text? { mark.map(named => Text(named.name)) }

fn as_cues(plans: [Plan]) -> List<Text> {
  plans.map(plan => {
    cue(plan.mark.name, plan.scene.name, safes_named(false, plan.is_band_safe), all_channels)
  })
}

fn Show.client(self, sender: Sender) -> TestClient {
  match sender {
    :foh => @foh
    :spare => @spare
    :engineer => @engineer
  }
}

fn Show.console(self, is_spare: Bool) -> TestClient {
  if is_spare { @spare } else { @foh }
}

fn send(show: Show, step: Int, model: Model, action: Action) -> Reply {
  recalls = model.history.size
  match action {
    :push(is_spare, loudness, loaded, sequence) => {
      pushed = sent_at(step, loudness)
      show.push(
        show.console(is_spare),
        pushed,
        loaded.number(recalls),
        sequence.map(sent => Int(sent)),
      )
    }
    :save(is_spare, scene, loudness) =>
      show.save(show.console(is_spare), scene.name, sent_at(step, loudness))
    :capture(scene) => show.capture(show.engineer, scene.name)
    :delete(scene) => show.engineer.delete(show.scene_path(scene.name))
    :recall(sender, scene, has_faders, is_band_safe) => {
      groups = every_group.filter(group => has_faders or group != "fader")
      scope = Scope { ..mic_and_band, groups }
      show.recall(show.client(sender), scene.name, safes_named(false, is_band_safe), scope)
    }
    :set_safes(is_mic, is_band, releases_mic, releases_band) => show.set_safes(
      show.foh,
      safes_named(is_mic, is_band),
      safes_named(releases_mic, releases_band),
    )
    :set_cues(plans) => show.set_cues(show.spare, as_cues(plans))
    :set_standby(mark) => show.set_standby(show.engineer, label_of(mark))
    :go(sender, other, loaded) =>
      show.go(show.client(sender), model.pressed(other).name, loaded.number(recalls))
    :undo(sender, named) => show.undo(show.client(sender), model.to_undo(named))
  }
}

test "a main and a spare console agree with a plain model, refusals included" (
  actions: Actions,
  has_cues: Bool,
) {
  set_time_limit(5m)
  with_server(() => {
    show = Show(spare_max: 50)
    var model = Model {}
    var opening: List<Action> = [:push(false, :quiet, :unsaid, none), :save(false, :opening, :loud)]
    if has_cues {
      cues = Mark.all.map(mark => Plan { mark, scene: :opening, is_band_safe: mark == :two })
      opening += [:set_cues(cues), :set_standby(:one)]
    }

    // Few runs would undo a recall by chance, so each ends by trying to.
    for step, action in opening + actions + [Action.undo(:engineer, :up_to_date)] {
      reply = send(show, step, model, action)
      expect reply.status() == model.apply(step, action)
      state = show.state()
      expect channels_in(state) == model.live and state.int_at("last_recall") == model.history.size
      if reply.status() == 201 {
        expect reply.int_at("number") == model.history.size and channels_in(reply) == model.live
      }

      expect show.cues() == as_cues(model.cues) and show.standby() == label_of(model.standby)
      if action is :go(_, _, _) | :undo(_, _) and reply.status() == 201 {
        expect standby_in(reply) == label_of(model.standby)
      }
    }

    expect show.safes() == model.safes

    for scene in SceneName.all {
      saved = show.engineer.get(show.scene_path(scene.name))
      expect model.snapshots.get(scene)
        == if saved.status() == 404 { none } else { channels_in(saved) }
    }

    expect show.history_size() == model.history.size
    for at, entry in model.history {
      traced = show.entry(at + 1)
      expect channels_in(traced, "before") == entry.before
      expect channels_in(traced, "after") == entry.after
      expect traced.json_at("recall.cue") == json.encode(label_of(entry.cue))
      expect traced.json_at("recall.undoes") == json.encode(entry.undoes)
    }
  })
}
