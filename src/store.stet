// Every change to a session's live state, snapshots, running order and history. Each locks the
// session, loads its rows, edits them as plain values and saves the difference. A running order is
// too long to load for that, so statements read and write it under the same lock.
import error
import json { AsText, Json }
import sql { Row }
import server/db { Tx }
import server/db_group
import server/row
import ./access { Attempt, ConsoleRow, Device, Operator }
import ./cues
import ./desk { Applied, CueLabel, Desk, Live, Past, Session }
import ./mix { Channels, Label }
import ./recall
import ./refusals { Refusal }
import ./rules
import ./running_order { Cue }
import ./scenes { Request, Scene, Snapshot }

fn session_tables(edit session: Session, edit tables: db_group.Tables) {
  tables.required_row("mix_session (id)", edit session)
}

fn desk_tables(edit loaded: Desk, edit tables: db_group.Tables) {
  session_tables(edit loaded.session, edit tables)
  tables.row("live_state (session_id)", edit loaded.live)
}

fn snapshot_tables(edit snapshot: Snapshot?, edit tables: db_group.Tables) {
  tables.lock_by(["session_id"])
  tables.row("snapshot (session_id, scene)", edit snapshot)
}

// `change` is handed the console that asked for it, or none if an engineer did.
pub fn update_desk<T: Owned>(
  edit tx: Tx,
  operator: Operator,
  change: pure fn(edit Desk, ConsoleRow?) -> T fails Refusal | error.Error,
) -> T {
  claim before rules.change_desk<T>(_, caller, _) { is_caller(caller, operator) }

  with_desk(
    edit tx,
    operator,
    loaded => rules.change_desk(edit loaded, console_of(operator), change),
  )
}

pub fn update_safes(edit tx: Tx, operator: Operator, labels: [Label], released: [Label]) {
  with_desk(edit tx, operator, loaded => rules.change_safes(edit loaded, labels, released))
}

fn with_desk<T: Owned>(
  edit tx: Tx,
  operator: Operator,
  change: pure fn(edit Desk) -> T fails Refusal | error.Error,
) -> T {
  key = access.desk_key(operator)
  (outcome, _) = db_group.update(
    edit tx,
    key,
    Desk {},
    desk_tables,
    Desk.is_in_range,
    change,
  ) catch Refusal(refusal) {
    fail refusals.to_error(refusal)
  }

  outcome
}

// Like `update_desk`, with the snapshot of the scene that has this name.
pub fn update_scene<T: Owned>(
  edit tx: Tx,
  operator: Operator,
  name: Str,
  change: pure fn(edit Scene, ConsoleRow?) -> T fails Refusal | error.Error,
) -> T {
  claim before rules.change_scene<T>(_, caller, _) { is_caller(caller, operator) }
  claim before access.snapshot_key(_, loaded) { name == loaded }

  (desk_key, snapshot_key) = (access.desk_key(operator), access.snapshot_key(operator, name))
  (outcome, _) = db_group.update_several(
    edit tx,
    Scene {},
    (scene, groups) => {
      groups.add(desk_key, edit scene.desk, desk_tables, Desk.is_in_range)
      groups.add(snapshot_key, edit scene.snapshot, snapshot_tables, _ => true)
    },
    scene => rules.change_scene(edit scene, console_of(operator), change),
  ) catch Refusal(refusal) {
    fail refusals.to_error(refusal)
  }

  outcome
}

fn console_of(operator: Operator) -> ConsoleRow? {
  if operator.who is :console(console) { console } else { none }
}

// The rules are told who really asked.
spec fn is_caller(caller: ConsoleRow?, operator: Operator) -> Bool {
  match operator.who {
    :console(console) => caller == console
    :engineer(_) => caller is none
  }
}

// Takes the lock that an update does, so that what's read next stays true until the commit.
pub fn lock_session(edit tx: Tx, operator: Operator) -> Session {
  key = access.desk_key(operator)
  (_, session) = db_group.update(edit tx, key, Session {}, session_tables, _ => true, _ => ())
  session
}

// The number of a GO or an undo in the history, and the standby that it left.
pub data Fired is Json { number: Int, standby: CueLabel? }

// Recalls the cue on standby, if it has this label and any `last_recall` is the session's last.
pub fn go(edit tx: Tx, attempt: Attempt, label: CueLabel, last_recall: Int?) -> Fired {
  // Only the cue on standby is fired, just as it's listed, and only once.
  claim before cues.find(_, _, sought) {
    sought == label and last lock_session returned session and session.standby == label
  }

  claim before apply_recall(_, _, request, step) {
    last cues.find returned placed
      and request == placed.cue.request()
      and step == Step { label, next: placed.next }
  }

  // It never fires after a later recall than the one that it was pressed after.
  claim before apply_recall(_, _, _, _) {
    last lock_session returned session and (last_recall is none or last_recall == session.recalls)
  }

  claim apply_recall.calls.size <= 1
  claim if succeeds {
    last apply_recall returned number
      and last cues.find returned placed
      and result == Fired { number, standby: placed.next }
  }

  session = lock_session(edit tx, attempt.operator)
  if session.standby != label {
    fail refusals.to_error(:not_on_standby(session.standby.map(on => Text(on))))
  }

  if last_recall is some(loaded) and loaded != session.recalls {
    fail refusals.to_error(:recall_not_loaded(session.recalls))
  }

  cues.Placed { cue, next } = cues.find(edit tx, attempt.operator, label)
  number = apply_recall(edit tx, attempt, cue.request(), Step { label, next })
  Fired { number, standby: next }
}

// What makes a recall a GO: the cue's label, and where the standby moves to.
pub type Step { label: CueLabel, next: CueLabel? }

data NewEntry is Row {
  cue: Text? = none,
  undoes: Int? = none,
  scene: Text,
  by_kind: access.Kind,
  by_name: Text,
  applied_at: Moment,
  attempt_id: Text,
  applied: Applied,
}

fn new_entry(edit tx: Tx, attempt: Attempt, scene: Str, take applied: Applied) -> NewEntry {
  (by_kind, by_name) = access.signature(edit tx, attempt.operator)
  NewEntry { scene, by_kind, by_name, applied_at: Clock.now(), attempt_id: attempt.id, applied }
}

// Applies a recall, and returns its number in the history. The session stays locked until the
// commit, so recalls are committed in the order of their numbers.
pub fn apply_recall(edit tx: Tx, attempt: Attempt, request: Request, step: Step?) -> Int {
  // The history's entry has what was asked for, and what the recall did.
  claim before add_to_history(_, _, entry) {
    entry.scene == request.scene
      and entry.cue == step?.label
      and entry.attempt_id == attempt.id
      and last Scene.recall returned applied
      and identical(entry.applied, applied)
  }

  // It agrees with the rows that were handed back to be saved, and it keeps a recall's rules.
  claim before add_to_history(_, _, entry) {
    any rules.change_scene<Applied>(saved, _, _) returned _ {
      is_recall_in(saved, entry.applied, request)
    }
  }

  // The same change moves the standby for a GO.
  claim before add_to_history(_, _, _) {
    any rules.change_scene<Applied>(saved, _, _) returned _ {
      if step is some(taken) { saved.desk.session.standby == taken.next }
    }
  }

  // Those rows are of the scene that was asked for.
  claim before update_scene(_, _, name, _) { name == request.scene }

  // There's one entry, and the caller is told its number.
  claim add_to_history.calls.size <= 1
  claim if succeeds {
    any add_to_history(_, _, entry) returned _ { entry.applied.number == result }
  }

  operator = attempt.operator
  applied = update_scene(edit tx, operator, request.scene, (scene, caller) => {
    // A safe channel's "before" is the live state as it was loaded.
    claim if succeeds {
      old scene.desk.live is some(was) and identical(result.before, was.channels)
    }

    // A plain recall leaves the standby alone.
    claim if step is none { scene.desk.session.standby == old scene.desk.session.standby }

    recalled = scene.recall(request, caller?.id)
    if step is some(taken) { scene.desk.session.standby = taken.next }
    recalled
  })

  number = applied.number
  var entry = new_entry(edit tx, attempt, request.scene, applied)
  entry.cue = step.map(taken => Text(taken.label))
  add_to_history(edit tx, operator, entry)
  number
}

fn find_recall(edit tx: Tx, operator: Operator, number: Int) -> Past {
  row.required(tx.one<Past>("""
    select scene, undoes, scope, safe, before,
      (select label from {access.cues(operator)} listed where listed.label = past.cue) as listed_cue
    from {access.history(operator)} past where past.number = {number}
    """))
}

// Takes back the session's last recall, if it has this number and isn't itself an undo.
pub fn undo(edit tx: Tx, attempt: Attempt, number: Int) -> Fired {
  // Only the last recall is taken back, just as the history has it, and only once.
  claim before find_recall(_, _, sought) {
    sought == number and last lock_session returned session and session.recalls == number
  }

  claim before Desk.undo(_, taken_back, _) {
    last find_recall returned past and identical(taken_back, past) and past.undoes is none
  }

  claim update_desk.calls.size <= 1 and add_to_history.calls.size <= 1

  // The history's entry names that recall, and agrees with the rows that were handed back to be
  // saved.
  claim before add_to_history(_, _, entry) {
    entry.undoes == number
      and entry.cue is none
      and entry.attempt_id == attempt.id
      and last find_recall returned past
      and entry.scene == past.scene
      and last Desk.undo returned applied
      and identical(entry.applied, applied)
  }

  claim before add_to_history(_, _, entry) {
    last find_recall returned past
      and any rules.change_desk<(Applied, CueLabel?)>(saved, _, _) returned _ {
        is_undo_in(saved, entry.applied, past)
      }
  }

  // The caller is told that entry's number, and the standby that was saved with it.
  claim if succeeds {
    (any add_to_history(_, _, entry) returned _ { entry.applied.number == result.number })
      and any rules.change_desk<(Applied, CueLabel?)>(saved, _, _) returned _ {
        saved.session.standby == result.standby
      }
  }

  operator = attempt.operator
  session = lock_session(edit tx, operator)
  if session.recalls == 0 or number != session.recalls {
    fail refusals.to_error(:not_last_recall(session.recalls))
  }

  past = find_recall(edit tx, operator, number)
  if past.undoes is not none { fail refusals.to_error(:is_undo) }

  (applied, standby) = update_desk(edit tx, operator, (loaded, caller) => {
    // What it keeps is the live state and the standby as they were loaded.
    claim if succeeds {
      old loaded.live is some(was)
        and identical(result.0.before, was.channels)
        and (past.listed_cue is not none or result.1 == old loaded.session.standby)
    }

    undone = loaded.undo(past, caller?.id)
    (undone, loaded.session.standby)
  })

  fired = Fired { number: applied.number, standby }
  var entry = new_entry(edit tx, attempt, past.scene, applied)
  entry.undoes = number
  add_to_history(edit tx, operator, entry)
  fired
}

fn add_to_history(edit tx: Tx, operator: Operator, entry: NewEntry) {
  tx.insert(access.history_to_add(operator), entry)
}

spec fn is_undo_in(saved: Desk, applied: Applied, past: Past) -> Bool {
  (before, after) = (applied.before.value, applied.after.value)
  saved.session.recalls == applied.number
    and saved.live is some(live)
    and live.console_id == applied.console_id
    and identical(live.channels.value, after)
    and mix.is_within(after, live.range.value)
    and applied.scope.value == past.scope.value
    and applied.safe == recall.all_safes(past.safe, saved.session.safes.value)
    and recall.keeps_safe(before, after, past.safe)
    and recall.keeps_safe(before, after, saved.session.safes.value)
    and recall.is_recalled(before, after, past.before.value, past.scope.value, applied.safe)
    and (past.listed_cue is none or saved.session.standby == past.listed_cue)
}

spec fn is_recall_in(saved: Scene, applied: Applied, request: Request) -> Bool {
  (before, after) = (applied.before.value, applied.after.value)
  saved.desk.session.recalls == applied.number
    and saved.desk.live is some(live)
    and live.console_id == applied.console_id
    and identical(live.channels.value, after)
    and mix.is_within(after, live.range.value)
    and applied.safe == recall.all_safes(request.safe, saved.desk.session.safes.value)
    and recall.keeps_safe(before, after, request.safe)
    and recall.keeps_safe(before, after, saved.desk.session.safes.value)
    and saved.snapshot is some(snapshot)
    and applied.scope.value == request.scope.resolve(before, snapshot.channels.value)
    and recall.is_recalled(
      before, after, snapshot.channels.value, applied.scope.value, applied.safe,
    )
}
