// The routes for a session's running order and its standby, and the statements on its cues. A
// running order is too long to load with the desk, so a write calls `store.lock_session` before it
// reads a cue.
import error
import json { Json }
import sql { Row }
import server/db { Tx }
import server/http
import server/row
import server/verbs { Verbs }
import ./access { Operator }
import ./desk { CueLabel }
import ./mix { Label }
import ./refusals { Refusal }
import ./running_order { Cue }
import ./store

pub fn add_routes(edit router: http.Router<Text>) {
  router.with(access.for_operators, group => {
    group.change("PUT /sessions/:session/cues", replace_all)
    group.query("GET /sessions/:session/cues", show)
    group.change("PUT /sessions/:session/standby", set_standby)
  })
}

type Cues = List<Cue>
  where it.size <= 1_000 and has_unique_labels(it), "must be up to 1,000, each with its own label"

fn has_unique_labels(cues: [Cue]) -> Bool { Set.of(cues.map(cue => cue.label)).size == cues.size }

data NewOrder is Json { cues: Cues }

fn replace_all(operator: Operator, edit tx: Tx, sent: NewOrder) {
  cues = sent.cues
  _ = store.lock_session(edit tx, operator)
  saved = saved_channels(edit tx, operator, cues)
  if cues.first_where(cue => not saved.has(cue.scene)) is some(cue) {
    fail refusals.to_error(:unknown_scene_in_cue(cue.label))
  }

  store.update_desk(edit tx, operator, (loaded, _) => {
    for cue in cues {
      if cue.unknown_channel(loaded.live, saved[cue.scene]) is some(channel) {
        fail Refusal.unknown_channel_in_cue(cue.label, channel)
      }
    }

    running_order.keep_standby_within(edit loaded.session, cues)
  })

  replace_rows(edit tx, operator, cues)
}

data Lineup is Row { scene: Text, labels: List<Label> }

// Returns the names of the channels in each of these cues' snapshots, by scene.
fn saved_channels(edit tx: Tx, operator: Operator, cues: [Cue]) -> Map<Text, Set<Label>> {
  named = cues.map(cue => Text(cue.scene))
  lineups = tx.all<Lineup>(
    "select scene, labels from {access.snapshots(operator)} where scene = any({named})"
  )
  Map.of(lineups, lineup => (copy lineup.scene, Set.of(lineup.labels)))
}

data CueRow is Row { position: Int, cue: Cue }

fn replace_rows(edit tx: Tx, operator: Operator, cues: [Cue]) {
  table = access.cues_to_replace(operator)
  _ = tx.execute("delete from {table}")
  _ = tx.insert_all(table, List.filled_by(cues.size, at => CueRow { position: at, cue: cues[at] }))
}

data Standby is Row { standby: CueLabel? }
data RunningOrder { cues: List<Cue>, standby: CueLabel? }
RunningOrder is Json { writes_null = true }

fn show(operator: Operator, edit tx: Tx) -> RunningOrder {
  RunningOrder {
    cues: tx.all<Cue>("select * from {access.cues(operator)} order by position"),
    standby: error.found(tx.one<Standby>("select standby from {access.session(operator)}")).standby,
  }
}

// `cue` may be null, but has to be sent.
data NewStandby is Json { cue: CueLabel?? }

fn set_standby(operator: Operator, edit tx: Tx, sent: NewStandby) {
  standby = error.check_field("cue", sent.cue, "is needed")
  _ = store.lock_session(edit tx, operator)
  if standby is some(label) and not is_listed(edit tx, operator, label) {
    fail refusals.to_error(:unknown_cue)
  }

  store.update_desk(edit tx, operator, (loaded, _) => loaded.session.standby = standby)
}

// ## Looking a cue up

fn is_listed(edit tx: Tx, operator: Operator, label: CueLabel) -> Bool {
  tx.one<Int>("select position from {access.cues(operator)} where label = {label}") is not none
}

// Returns the label of the first cue that recalls this scene.
pub fn first_to_use(edit tx: Tx, operator: Operator, scene: Str) -> Text? {
  tx.one<Text>(
    "select label from {access.cues(operator)} where scene = {scene} order by position limit 1"
  )
}

// A cue, and the label of the one after it.
pub data Placed is Row { cue: Cue, next: CueLabel? }

// There has to be such a cue, as there is for the standby.
pub fn find(edit tx: Tx, operator: Operator, label: CueLabel) -> Placed {
  cues = access.cues(operator)
  row.required(tx.one<Placed>("""
    select found.*, (select label from {cues} later where later.position = found.position + 1) as next
    from {cues} found where found.label = {label}
    """))
}
