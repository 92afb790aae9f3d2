// A session's consoles. Each has a declared range, which never changes, and at most one key.
import error
import json { AsText, Json }
import sql { Row }
import server/account
import server/auth
import server/db { Page, Tx }
import server/http { Created, Request, Response }
import server/idempotency_sql
import server/members
import server/row_ids { Id }
import server/verbs { Verbs }
import ./access { Consoles, Device, Engineer }
import ./engineers
import ./mix { Range }
import ./refusals
import ./sessions { Name, Paging }

pub fn add_routes(edit router: http.Router<Text>) {
  router.change("POST /sessions/:session/consoles", add_console)
  router.read_with_access("GET /sessions/:session/consoles", list_consoles)
  router.with(
    members.slow,
    group => group.write("POST /sessions/:session/consoles/:id/key", replace_key),
  )
  router.change("DELETE /sessions/:session/consoles/:id/key", revoke_key)
  router.with(
    access.for_consoles,
    group => group.query("GET /sessions/:session/console", show_self),
  )
}

data NewConsole is Json { name: Name, range: Range }
data Listed is Json, Row { id: Id<Consoles>, name: Text, range: AsText<Range> }

fn add_console(engineer: Engineer, edit tx: Tx, new: NewConsole) -> Created<Listed> {
  // A serial id would count other shows' consoles. Any JSON reader keeps 15 digits exactly.
  id = 1 + Random.below(999_999_999_999_999)
  added = tx.execute_one<Listed>("""
    insert into {access.consoles(engineer)} (id, name, range)
    values ({id}, {new.name}, {AsText(new.range)})
    on conflict (session_id, name) do nothing returning *
    """)
  Created(added else fail refusals.to_error(:console_name_taken))
}

data WithKey { id: Int, name: Text, range: Range, key: access.KeyMaker? }
WithKey is Json { writes_null = true }

// This isn't a `query`, because the library only lists keys outside a transaction.
fn list_consoles(engineer: Engineer, paging: Paging) -> Page<WithKey> {
  page = db.page<access.ConsoleRow>(access.consoles(engineer), "name", paging.page())
  items = page.items.map(console => WithKey {
    id: console.id,
    name: console.name,
    range: console.range.value,
    key: access.key_maker(engineer, console),
  })

  Page { items, next: page.next }
}

data KeyRequest is Json { password: account.Password }

// A key outlasts the login that makes it, so this asks for the engineer's password again.
fn replace_key(engineer: Engineer, request: Request, id: Int, sent: KeyRequest) -> Response {
  members.confirm_caller(request, engineer.caller, sent.password, engineers.accounts)
  idempotency_sql.write(request, engineer.caller, tx => {
    token = auth.new_prefixed_token("console_")
    access.replace_key(edit tx, engineer, id, token)
    http.json_with_token(201, "key", token)
  })
}

fn revoke_key(engineer: Engineer, edit tx: Tx, id: Int) { access.revoke_key(edit tx, engineer, id) }

// Tells a console which one its key is for, and what range was declared for it.
fn show_self(device: Device, edit tx: Tx) -> Listed {
  error.found(tx.find<Listed>(access.consoles_beside(device), device.console.id))
}
