// Loads and saves a session's desk and its snapshots. An update locks the session, loads its rows,
// edits them as plain values by way of rules.stet, and saves the difference.
import error
import server/db { Tx }
import server/db_group
import ./access { ConsoleRow, Operator }
import ./desk { Desk, Session }
import ./mix { Label }
import ./refusals { Refusal }
import ./rules
import ./scenes { Scene, Snapshot }

fn session_tables(edit session: Session, edit tables: db_group.Tables) {
  tables.required_row("mix_session (id)", edit session)
}

fn desk_tables(edit loaded: Desk, edit tables: db_group.Tables) {
  session_tables(edit loaded.session, edit tables)
  tables.row("live_state (session_id)", edit loaded.live)
}

fn snapshot_tables(edit snapshot: Snapshot?, edit tables: db_group.Tables) {
  tables.lock_by(["session_id"])
  tables.row("snapshot (session_id, scene)", edit snapshot)
}

// `change` is handed the console that asked for it, or none if an engineer did.
pub fn update_desk<T: Owned>(
  edit tx: Tx,
  operator: Operator,
  change: pure fn(edit Desk, ConsoleRow?) -> T fails Refusal | error.Error,
) -> T {
  claim before rules.change_desk<T>(_, caller, _) { is_caller(caller, operator) }

  with_desk(
    edit tx,
    operator,
    loaded => rules.change_desk(edit loaded, console_of(operator), change),
  )
}

pub fn update_safes(edit tx: Tx, operator: Operator, labels: [Label], released: [Label]) {
  with_desk(edit tx, operator, loaded => rules.change_safes(edit loaded, labels, released))
}

fn with_desk<T: Owned>(
  edit tx: Tx,
  operator: Operator,
  change: pure fn(edit Desk) -> T fails Refusal | error.Error,
) -> T {
  key = access.desk_key(operator)
  (outcome, _) = db_group.update(
    edit tx,
    key,
    Desk {},
    desk_tables,
    Desk.is_in_range,
    change,
  ) catch Refusal(refusal) {
    fail refusals.to_error(refusal)
  }

  outcome
}

// Like `update_desk`, with the snapshot of the scene that has this name.
pub fn update_scene<T: Owned>(
  edit tx: Tx,
  operator: Operator,
  name: Str,
  change: pure fn(edit Scene, ConsoleRow?) -> T fails Refusal | error.Error,
) -> T {
  claim before rules.change_scene<T>(_, caller, _) { is_caller(caller, operator) }
  claim before access.snapshot_key(_, loaded) { name == loaded }

  (desk_key, snapshot_key) = (access.desk_key(operator), access.snapshot_key(operator, name))
  (outcome, _) = db_group.update_several(
    edit tx,
    Scene {},
    (scene, groups) => {
      groups.add(desk_key, edit scene.desk, desk_tables, Desk.is_in_range)
      groups.add(snapshot_key, edit scene.snapshot, snapshot_tables, _ => true)
    },
    scene => rules.change_scene(edit scene, console_of(operator), change),
  ) catch Refusal(refusal) {
    fail refusals.to_error(refusal)
  }

  outcome
}

fn console_of(operator: Operator) -> ConsoleRow? {
  if operator.who is :console(console) { console } else { none }
}

// The rules are told who really asked.
spec fn is_caller(caller: ConsoleRow?, operator: Operator) -> Bool {
  match operator.who {
    :console(console) => caller == console
    :engineer(_) => caller is none
  }
}

// Takes the lock that an update does, so that what's read next stays true until the commit.
pub fn lock_session(edit tx: Tx, operator: Operator) -> Session {
  key = access.desk_key(operator)
  (_, session) = db_group.update(edit tx, key, Session {}, session_tables, _ => true, _ => ())
  session
}
