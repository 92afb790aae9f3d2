// Every change to a session's live state, snapshots, running order and history. Each locks the
// session, loads its rows, edits them as plain values and saves the difference. A running order is
// too long to load for that, so statements read and write it under the same lock.
import error
import json { AsText, Json }
import sql { Row }
import server/db { Tx }
import server/db_group
import server/row
import ./access { Attempt, ConsoleRow, Device, Operator }
import ./desk { Applied, CueLabel, Desk, Live, Past, Session }
import ./mix { Channels, Label }
import ./recall
import ./refusals { Refusal }
import ./running_order { Cue }
import ./scenes { Request, Scene, Snapshot }

fn session_tables(edit session: Session, edit tables: db_group.Tables) {
  tables.required_row("mix_session (id)", edit session)
}

fn desk_tables(edit loaded: Desk, edit tables: db_group.Tables) {
  session_tables(edit loaded.session, edit tables)
  tables.row("live_state (session_id)", edit loaded.live)
}

fn snapshot_tables(edit snapshot: Snapshot?, edit tables: db_group.Tables) {
  tables.lock_by(["session_id"])
  tables.row("snapshot (session_id, scene)", edit snapshot)
}

// Every change is made through this, so its claims are proved for each one, including any that's
// added later. `caller` is the console that asked for the change, or none if an engineer did, and
// `released` has the channels that they said needn't stay safe. `change` is handed both, since
// the prover can't tell that a value which it captures is the same one.
fn keep_rules<T: Owned>(
  edit scene: Scene,
  caller: ConsoleRow?,
  change: pure fn(edit Scene, ConsoleRow?, [Label]) -> T fails Refusal | error.Error,
  released: [Label],
) -> T {
  claim if succeeds and (old scene).desk.is_in_range() { scene.desk.is_in_range() }

  // A channel stays a standing safe until someone releases it by name.
  claim if succeeds {
    every label in (old scene).desk.session.safes.value {
      scene.desk.session.safes.value.has(label) or released.has(label)
    }
  }

  // The live state only changes by the caller's own push, or by a recall that takes the next
  // number.
  claim if succeeds {
    (identical(scene.desk.live, old scene.desk.live)
        and scene.desk.session.recalls == old scene.desk.session.recalls)
      or is_push(old scene.desk, scene.desk, caller)
      or is_numbered(old scene.desk, scene.desk, caller)
  }

  // While a console stays live, its highest sequence is never lowered or forgotten.
  claim if succeeds and old scene.desk.live is some(was) and was.sequence is some(highest) {
    scene.desk.live is some(live)
      and (live.console_id != was.console_id or (live.sequence is some(now) and now >= highest))
  }

  // A new snapshot is a copy of the live state, or is in the range of the console that pushed it.
  claim if succeeds and scene.snapshot is some(saved) {
    identical(scene.snapshot, old scene.snapshot)
      or (old scene.desk.live is some(live) and identical(saved.channels, live.channels))
      or (caller is some(console) and mix.is_within(saved.channels.value, console.range.value))
  }

  // So a recall can't rewrite the snapshot that it's judged by, and saving one can't move a fader.
  claim if succeeds {
    identical(scene.desk, old scene.desk) or identical(scene.snapshot, old scene.snapshot)
  }

  // A new table won't compile until it's listed here. Decide what its rules are then.
  Scene { desk: Desk { session: _, live: _ }, snapshot: _ } = scene
  change(edit scene, caller, released)
}

// The caller is now the live console, with the range that was declared for it.
spec fn is_push(before: Desk, after: Desk, caller: ConsoleRow?) -> Bool {
  after.session == before.session
    and caller is some(console)
    and after.live is some(live)
    and live.console_id == console.id
    and live.range == console.range
}

// The count is up by one, the same console is live, and the standing safes are as they were. No
// other console asked for it.
spec fn is_numbered(before: Desk, after: Desk, caller: ConsoleRow?) -> Bool {
  after.session.recalls == before.session.recalls + 1
    and before.live is some(was)
    and after.live is some(live)
    and live.console_id == was.console_id
    and live.range == was.range
    and after.session.safes == before.session.safes
    and recall.keeps_safe(was.channels.value, live.channels.value, before.session.safes.value)
    and if caller is some(console) { console.id == was.console_id } else { true }
}

// With no `name`, no snapshot is loaded, and none can be saved.
fn update_scene<T: Owned>(
  edit tx: Tx,
  operator: Operator,
  name: Str?,
  change: pure fn(edit Scene, ConsoleRow?, [Label]) -> T fails Refusal | error.Error,
  released: [Label] = [],
) -> T {
  // The rules are told who really asked, and the snapshot is the one that was named.
  claim before keep_rules<T>(_, by, _) {
    match operator.who {
      :console(console) => by == console
      :engineer(_) => by is none
    }
  }

  claim before access.snapshot_key(_, loaded) { name == loaded }

  caller: ConsoleRow? = if operator.who is :console(console) { console } else { none }
  desk_key = access.desk_key(operator)
  snapshot_key = name.map(scene => access.snapshot_key(operator, scene))
  (outcome, _) = db_group.update_several(
    edit tx,
    Scene {},
    (scene, groups) => {
      groups.add(desk_key, edit scene.desk, desk_tables, Desk.is_in_range)
      if snapshot_key is some(key) {
        groups.add(key, edit scene.snapshot, snapshot_tables, _ => true)
      }
    },
    scene => keep_rules(edit scene, caller, change, released),
  ) catch Refusal(refusal) {
    fail refusals.to_error(refusal)
  }

  outcome
}

// Takes the lock that `update_scene` does, so that what's read next stays true until the commit.
fn lock_session(edit tx: Tx, operator: Operator) -> Session {
  key = access.desk_key(operator)
  (_, session) = db_group.update(edit tx, key, Session {}, session_tables, _ => true, _ => ())
  session
}

pub fn push_state(
  edit tx: Tx,
  device: Device,
  channels: Channels,
  last_recall: Int?,
  sequence: Int?,
) {
  claim if succeeds {
    any keep_rules<()>(saved, _, _) returned _ {
      saved.desk.live is some(live) and identical(live.channels.value, channels)
    }
  }

  // It never overwrites a recall that's later than the one that the console has loaded.
  claim if succeeds and last_recall is some(loaded) {
    any keep_rules<()>(saved, _, _) returned _ { saved.desk.session.recalls <= loaded }
  }

  update_scene(edit tx, device.operator, none, (scene, caller, _) => {
    // One that says what it has loaded never takes the show from another console.
    claim if last_recall is not none and old scene.desk.live is some(was) {
      scene.desk.live is some(live) and live.console_id == was.console_id
    }

    // One that has a sequence becomes the highest, and never overwrites a later push of its
    // console.
    claim if succeeds and sequence is some(sent) {
      scene.desk.live is some(live)
        and live.sequence == sent
        and if old scene.desk.live is some(was) and was.sequence is some(highest) {
          was.console_id != live.console_id or sent > highest
        } else {
          true
        }
    }

    console = caller else fail error.forbidden()
    pushed = Live {
      console_id: console.id,
      range: console.range,
      channels: AsText(channels),
      sequence,
    }

    scene.desk.push(pushed, last_recall)
  })
}

pub fn push_snapshot(edit tx: Tx, device: Device, name: Str, channels: Channels) {
  claim before update_scene(_, _, changed, _) { changed == name }
  claim if succeeds {
    any keep_rules<()>(saved, _, _) returned _ {
      saved.snapshot is some(snapshot) and identical(snapshot.channels.value, channels)
    }
  }

  pushed = Snapshot { saved_at: Clock.now(), channels: AsText(channels) }
  update_scene(edit tx, device.operator, name, (scene, caller, _) => {
    console = caller else fail error.forbidden()
    scene.push_snapshot(pushed, console.range.value)
  })
}

// Saves the live state as a scene's snapshot.
pub fn capture_snapshot(edit tx: Tx, operator: Operator, name: Str) {
  claim before update_scene(_, _, changed, _) { changed == name }

  saved_at = Clock.now()
  update_scene(edit tx, operator, name, (scene, _, _) => scene.capture(saved_at))
}

pub fn remove_snapshot(edit tx: Tx, operator: Operator, name: Str) {
  claim before update_scene(_, _, changed, _) { changed == name }

  _ = lock_session(edit tx, operator)
  first_use = tx.one<Text>(
    "select label from {access.cues(operator)} where scene = {name} order by position limit 1"
  )

  if first_use is some(label) { fail refusals.to_error(:scene_in_use(label)) }
  update_scene(edit tx, operator, name, (scene, _, _) => { _ = error.found(scene.snapshot.take()) })
}

pub fn set_safes(edit tx: Tx, operator: Operator, labels: [Label], released: [Label]) {
  update_scene(
    edit tx,
    operator,
    none,
    (scene, _, named) => scene.desk.set_safes(labels, named),
    released,
  )
}

data Lineup is Row { scene: Text, labels: List<Label> }

// Returns the names of the channels in each of these cues' snapshots, by scene.
fn saved_channels(edit tx: Tx, operator: Operator, cues: [Cue]) -> Map<Text, Set<Label>> {
  named = cues.map(cue => Text(cue.scene))
  lineups = tx.all<Lineup>(
    "select scene, labels from {access.snapshots(operator)} where scene = any({named})"
  )
  Map.of(lineups, lineup => (copy lineup.scene, Set.of(lineup.labels)))
}

// Replaces the running order.
pub fn set_cues(edit tx: Tx, operator: Operator, cues: [Cue]) {
  _ = lock_session(edit tx, operator)
  saved = saved_channels(edit tx, operator, cues)
  if cues.first_where(cue => not saved.has(cue.scene)) is some(cue) {
    fail refusals.to_error(:unknown_scene_in_cue(cue.label))
  }

  update_scene(edit tx, operator, none, (scene, _, _) => {
    for cue in cues {
      if cue.unknown_channel(scene.desk.live, saved[cue.scene]) is some(channel) {
        fail Refusal.unknown_channel_in_cue(cue.label, channel)
      }
    }

    running_order.keep_standby_within(edit scene.desk.session, cues)
  })

  replace_cues(edit tx, operator, cues)
}

data CueRow is Row { position: Int, cue: Cue }

fn replace_cues(edit tx: Tx, operator: Operator, cues: [Cue]) {
  table = access.cues_to_replace(operator)
  _ = tx.execute("delete from {table}")
  _ = tx.insert_all(table, List.filled_by(cues.size, at => CueRow { position: at, cue: cues[at] }))
}

pub fn set_standby(edit tx: Tx, operator: Operator, label: CueLabel?) {
  _ = lock_session(edit tx, operator)
  if label is some(named)
      and tx.one<Int>("select position from {access.cues(operator)} where label = {named}")
        is none {
    fail refusals.to_error(:unknown_cue)
  }

  update_scene(edit tx, operator, none, (scene, _, _) => scene.desk.session.standby = label)
}

// A cue, and the label of the one after it.
data Placed is Row { cue: Cue, next: CueLabel? }

fn find_cue(edit tx: Tx, operator: Operator, label: CueLabel) -> Placed {
  cues = access.cues(operator)
  row.required(tx.one<Placed>("""
    select found.*, (select label from {cues} later where later.position = found.position + 1) as next
    from {cues} found where found.label = {label}
    """))
}

// The number of a GO or an undo in the history, and the standby that it left.
pub data Fired is Json { number: Int, standby: CueLabel? }

// Recalls the cue on standby, if it has this label and any `last_recall` is the session's last.
pub fn go(edit tx: Tx, attempt: Attempt, label: CueLabel, last_recall: Int?) -> Fired {
  // Only the cue on standby is fired, just as it's listed, and only once.
  claim before find_cue(_, _, sought) {
    sought == label and last lock_session returned session and session.standby == label
  }

  claim before apply_recall(_, _, request, step) {
    last find_cue returned placed
      and request == placed.cue.request()
      and step == Step { label, next: placed.next }
  }

  // It never fires after a later recall than the one that it was pressed after.
  claim before apply_recall(_, _, _, _) {
    last lock_session returned session and (last_recall is none or last_recall == session.recalls)
  }

  claim apply_recall.calls.size <= 1
  claim if succeeds {
    last apply_recall returned number
      and last find_cue returned placed
      and result == Fired { number, standby: placed.next }
  }

  session = lock_session(edit tx, attempt.operator)
  if session.standby != label {
    fail refusals.to_error(:not_on_standby(session.standby.map(on => Text(on))))
  }

  if last_recall is some(loaded) and loaded != session.recalls {
    fail refusals.to_error(:recall_not_loaded(session.recalls))
  }

  Placed { cue, next } = find_cue(edit tx, attempt.operator, label)
  number = apply_recall(edit tx, attempt, cue.request(), Step { label, next })
  Fired { number, standby: next }
}

// What makes a recall a GO: the cue's label, and where the standby moves to.
pub type Step { label: CueLabel, next: CueLabel? }

data NewEntry is Row {
  cue: Text? = none,
  undoes: Int? = none,
  scene: Text,
  by_kind: access.Kind,
  by_name: Text,
  applied_at: Moment,
  attempt_id: Text,
  applied: Applied,
}

fn new_entry(edit tx: Tx, attempt: Attempt, scene: Str, take applied: Applied) -> NewEntry {
  (by_kind, by_name) = access.signature(edit tx, attempt.operator)
  NewEntry { scene, by_kind, by_name, applied_at: Clock.now(), attempt_id: attempt.id, applied }
}

// Applies a recall, and returns its number in the history. The session stays locked until the
// commit, so recalls are committed in the order of their numbers.
pub fn apply_recall(edit tx: Tx, attempt: Attempt, request: Request, step: Step?) -> Int {
  // The history's entry has what was asked for, and what the recall did.
  claim before add_to_history(_, _, entry) {
    entry.scene == request.scene
      and entry.cue == step?.label
      and entry.attempt_id == attempt.id
      and last Scene.recall returned applied
      and identical(entry.applied, applied)
  }

  // It agrees with the rows that were handed back to be saved, and it keeps a recall's rules.
  claim before add_to_history(_, _, entry) {
    any keep_rules<Applied>(saved, _, _) returned _ { is_recall_in(saved, entry.applied, request) }
  }

  // The same change moves the standby for a GO.
  claim before add_to_history(_, _, _) {
    any keep_rules<Applied>(saved, _, _) returned _ {
      if step is some(taken) { saved.desk.session.standby == taken.next }
    }
  }

  // Those rows are of the scene that was asked for.
  claim before update_scene(_, _, name, _) { name == request.scene }

  // There's one entry, and the caller is told its number.
  claim add_to_history.calls.size <= 1
  claim if succeeds {
    any add_to_history(_, _, entry) returned _ { entry.applied.number == result }
  }

  operator = attempt.operator
  applied = update_scene(edit tx, operator, request.scene, (scene, caller, _) => {
    // A safe channel's "before" is the live state as it was loaded.
    claim if succeeds {
      old scene.desk.live is some(was) and identical(result.before, was.channels)
    }

    // A plain recall leaves the standby alone.
    claim if step is none { scene.desk.session.standby == old scene.desk.session.standby }

    recalled = scene.recall(request, caller?.id)
    if step is some(taken) { scene.desk.session.standby = taken.next }
    recalled
  })

  number = applied.number
  var entry = new_entry(edit tx, attempt, request.scene, applied)
  entry.cue = step.map(taken => Text(taken.label))
  add_to_history(edit tx, operator, entry)
  number
}

fn find_recall(edit tx: Tx, operator: Operator, number: Int) -> Past {
  row.required(tx.one<Past>("""
    select scene, undoes, scope, safe, before,
      (select label from {access.cues(operator)} listed where listed.label = past.cue) as listed_cue
    from {access.history(operator)} past where past.number = {number}
    """))
}

// Takes back the session's last recall, if it has this number and isn't itself an undo.
pub fn undo(edit tx: Tx, attempt: Attempt, number: Int) -> Fired {
  // Only the last recall is taken back, just as the history has it, and only once.
  claim before find_recall(_, _, sought) {
    sought == number and last lock_session returned session and session.recalls == number
  }

  claim before Desk.undo(_, taken_back, _) {
    last find_recall returned past and identical(taken_back, past) and past.undoes is none
  }

  claim update_scene.calls.size <= 1 and add_to_history.calls.size <= 1

  // The history's entry names that recall, and agrees with the rows that were handed back to be
  // saved.
  claim before add_to_history(_, _, entry) {
    entry.undoes == number
      and entry.cue is none
      and entry.attempt_id == attempt.id
      and last find_recall returned past
      and entry.scene == past.scene
      and last Desk.undo returned applied
      and identical(entry.applied, applied)
  }

  claim before add_to_history(_, _, entry) {
    last find_recall returned past
      and any keep_rules<(Applied, CueLabel?)>(saved, _, _) returned _ {
        is_undo_in(saved.desk, entry.applied, past)
      }
  }

  // The caller is told that entry's number, and the standby that was saved with it.
  claim if succeeds {
    (any add_to_history(_, _, entry) returned _ { entry.applied.number == result.number })
      and any keep_rules<(Applied, CueLabel?)>(saved, _, _) returned _ {
        saved.desk.session.standby == result.standby
      }
  }

  operator = attempt.operator
  session = lock_session(edit tx, operator)
  if session.recalls == 0 or number != session.recalls {
    fail refusals.to_error(:not_last_recall(session.recalls))
  }

  past = find_recall(edit tx, operator, number)
  if past.undoes is not none { fail refusals.to_error(:is_undo) }

  (applied, standby) = update_scene(edit tx, operator, none, (scene, caller, _) => {
    // What it keeps is the live state and the standby as they were loaded.
    claim if succeeds {
      old scene.desk.live is some(was)
        and identical(result.0.before, was.channels)
        and (past.listed_cue is not none or result.1 == old scene.desk.session.standby)
    }

    undone = scene.desk.undo(past, caller?.id)
    (undone, scene.desk.session.standby)
  })

  fired = Fired { number: applied.number, standby }
  var entry = new_entry(edit tx, attempt, past.scene, applied)
  entry.undoes = number
  add_to_history(edit tx, operator, entry)
  fired
}

fn add_to_history(edit tx: Tx, operator: Operator, entry: NewEntry) {
  tx.insert(access.history_to_add(operator), entry)
}

spec fn is_undo_in(saved: Desk, applied: Applied, past: Past) -> Bool {
  (before, after) = (applied.before.value, applied.after.value)
  saved.session.recalls == applied.number
    and saved.live is some(live)
    and live.console_id == applied.console_id
    and identical(live.channels.value, after)
    and mix.is_within(after, live.range.value)
    and applied.scope.value == past.scope.value
    and applied.safe == recall.all_safes(past.safe, saved.session.safes.value)
    and recall.keeps_safe(before, after, past.safe)
    and recall.keeps_safe(before, after, saved.session.safes.value)
    and recall.is_recalled(before, after, past.before.value, past.scope.value, applied.safe)
    and (past.listed_cue is none or saved.session.standby == past.listed_cue)
}

spec fn is_recall_in(saved: Scene, applied: Applied, request: Request) -> Bool {
  (before, after) = (applied.before.value, applied.after.value)
  saved.desk.session.recalls == applied.number
    and saved.desk.live is some(live)
    and live.console_id == applied.console_id
    and identical(live.channels.value, after)
    and mix.is_within(after, live.range.value)
    and applied.safe == recall.all_safes(request.safe, saved.desk.session.safes.value)
    and recall.keeps_safe(before, after, request.safe)
    and recall.keeps_safe(before, after, saved.desk.session.safes.value)
    and saved.snapshot is some(snapshot)
    and applied.scope.value == request.scope.resolve(before, snapshot.channels.value)
    and recall.is_recalled(
      before, after, snapshot.channels.value, applied.scope.value, applied.safe,
    )
}
