// Stores a mixing console's snapshots, and recalls them with a scope and safe channels. Any number
// of copies can share the database. NOTES.md lists the rules that must always hold.

import cores
import settings
import system
import server/account
import server/config
import server/db { Db }
import server/http
import server/members
import server/session
import server/session_sql
import server/slots
import ./access
import ./consoles
import ./cues
import ./database
import ./desk
import ./engineers
import ./go
import ./history
import ./recalls
import ./refusals
import ./safes
import ./sessions
import ./snapshots
import ./state
import ./store
import ./turns
import ./undo

// Only these write the app's tables. The claims in rules.stet would be no use if another wrote
// the live state or a snapshot, so check that before you add one.
claim never uses Db.write except [
  store.update_desk,
  store.update_safes,
  store.update_scene,
  store.lock_session,
  cues.replace_rows,
  history.insert,
  sessions.add_session,
  access.add_to_crew,
  access.remove_from_crew,
  consoles.add_console,
  access.replace_key,
]

// So the claims of these three handlers cover every recall, and every entry of the history.
claim never uses desk.Desk.recall except [recalls.apply, go.fire, undo.take_back]
claim never uses history.insert except [recalls.apply, go.fire, undo.take_back]

fn add_routes(edit router: http.Router<Text>) {
  router.with(http.Options { max_body: 65_536 }, group => {
    engineers.add_routes(edit group)
    sessions.add_routes(edit group)
    consoles.add_routes(edit group)
    state.add_routes(edit group)
    snapshots.add_routes(edit group)
    safes.add_routes(edit group)
    cues.add_routes(edit group)
    recalls.add_routes(edit group)
    go.add_routes(edit group)
    undo.add_routes(edit group)
    history.add_routes(edit group)
  })

  router.health("/healthz", () => true)
}

// HOSTS lists the names that the server answers to, and DATABASE_URL names the database.
fn main() {
  system.private_file_modes()
  host = settings.host("HOST") else "127.0.0.1"
  port = settings.port("PORT") else 8080

  // turns.stet can only read a body ahead of its route if it's within this limit. `add_routes`
  // lowers it again.
  http_config = http.Config { max_body: access.max_body, staff_role: engineers.admin_role }

  // Check the settings first, since a migration can't be undone.
  http_config.validate(host)
  session.bearer_only()
  account.reserve_hash_memory()

  // A session's writes all touch the same rows, so they take turns under a lock. If they were
  // serializable, a burst of cues would conflict and be run again.
  var opened = db.open_from_settings(db.all_read_committed())
  opened.migrate<database.Migrations>()

  with Db = opened, session.Sessions = session_sql.in_db() {
    members.add_admin_from_env(
      "ADMIN_NAME",
      "ADMIN_PASSWORD",
      engineers.accounts,
      role: engineers.admin_role,
    )
  }

  // The cores share the database's connections, so they share the sessions' queues too.
  with slots.Slots = slots.SlotTable.new() {
    cores.each(config.core_count(port), _ => {
      with Db = opened, session.Sessions = session_sql.in_db() {
        order = turns.BySession {}
        http.serve(
          host,
          port,
          http_config,
          access.sign_in,
          refusals.respond,
          add_routes,
          order: order,
        )
      }
    })
  }
}
