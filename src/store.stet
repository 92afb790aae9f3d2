// Every change to a session's live state, snapshots and history. Each locks the session, loads its
// rows, edits them as plain values and saves the difference.
import error
import json { AsText }
import sql { Row }
import server/db { Tx }
import server/db_group
import ./access { Device, Operator }
import ./desk { Applied, Cue, Desk, Live, Snapshot }
import ./mix { Channels }
import ./recall { Scope }
import ./scenes { Scene }

fn desk_tables(edit loaded: Desk, edit tables: db_group.Tables) {
  tables.required_row("mix_session (id)", edit loaded.counter)
  tables.row("live_state (session_id)", edit loaded.live)
}

fn snapshot_tables(edit snapshot: Snapshot?, edit tables: db_group.Tables) {
  tables.lock_by(["session_id"])
  tables.row("snapshot (session_id, scene)", edit snapshot)
}

fn update_scene<T: Owned, E>(
  edit tx: Tx,
  operator: Operator,
  name: Str,
  change: pure fn(edit Scene) -> T fails E | error.Error,
) -> T {
  (desk_key, snapshot_key) = (access.desk_key(operator), access.snapshot_key(operator, name))
  (outcome, _) = db_group.update_several(edit tx, Scene {}, (scene, groups) => {
    groups.add(desk_key, edit scene.desk, desk_tables, Desk.is_in_range)
    groups.add(snapshot_key, edit scene.snapshot, snapshot_tables, _ => true)
  }, change)

  outcome
}

pub fn push_state(edit tx: Tx, device: Device, channels: Channels) {
  pushed = Live {
    console_id: device.console.id,
    range: device.console.range,
    channels: AsText(channels),
  }

  key = access.desk_key(device.operator)
  _ = db_group.update(
    edit tx,
    key,
    Desk {},
    desk_tables,
    Desk.is_in_range,
    loaded => loaded.push(pushed),
  )
}

pub fn push_snapshot(edit tx: Tx, device: Device, name: Str, channels: Channels) {
  pushed = Snapshot { saved_at: Clock.now(), channels: AsText(channels) }
  update_scene(edit tx, device.operator, name, scene => {
    scene.push_snapshot(pushed, device.console.range.value)
  })
}

// Saves the live state as a scene's snapshot.
pub fn capture_snapshot(edit tx: Tx, operator: Operator, name: Str) {
  saved_at = Clock.now()
  update_scene(edit tx, operator, name, scene => scene.capture(saved_at))
}

pub fn remove_snapshot(edit tx: Tx, operator: Operator, name: Str) {
  update_scene(edit tx, operator, name, scene => { _ = error.found(scene.snapshot.take()) })
}

data NewEntry is Row {
  scene: Text,
  scope: AsText<Scope>,
  safe: List<Text>,
  by_kind: access.Kind,
  by_name: Text,
  applied_at: Moment,
  applied: Applied,
}

// Applies a recall, and returns its number in the history. The session stays locked until the
// commit, so recalls are committed in the order of their numbers.
pub fn apply_cue(edit tx: Tx, operator: Operator, cue: Cue) -> Int {
  asker: Int? = if operator.who is :console(console) { console.id } else { none }
  applied = update_scene(edit tx, operator, cue.scene, scene => scene.recall(cue, asker))
  number = applied.number
  (by_kind, by_name) = access.signature(edit tx, operator)
  entry = NewEntry {
    scene: cue.scene,
    scope: AsText(cue.scope),
    safe: cue.safe.map(label => Text(label)),
    by_kind,
    by_name,
    applied_at: Clock.now(),
    applied,
  }

  tx.insert(access.history_to_add(operator), entry)
  number
}
