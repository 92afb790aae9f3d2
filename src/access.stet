// Who is calling, and which rows they may reach. Each mixing session is a tenant. A statement takes
// each table from one of these functions, so it only reaches the rows of the caller's session.

import error
import json { AsText, Json }
import sql { Row }
import client/new_token
import server/api_keys_sql
import server/auth
import server/db { Tx }
import server/db_group
import server/http { SignedIn }
import server/members_sql
import server/owned
import server/row
import server/row_ids
import server/tables { Admits, OfTenant }
import server/verbs
import ./engineers
import ./mix { Range }

// ## Callers

// Both kinds of caller send a bearer token: an engineer's from a login, or a console's key.
pub fn sign_in(request: http.SignInRequest) -> auth.SignIn<Text> {
  engineer = members_sql.identify_caller(request, engineers.accounts)
  if engineer is not :unknown { return engineer }
  api_keys_sql.by_api_key(request.bearer(), members_sql.account_of)
}

// The largest state that mix.stet allows is 5 MB of JSON, or 16 MB if its names are all escapes.
pub const max_body = 16 << 20

// A console's key gets 401 from any route that isn't under one of these. Their routes carry whole
// states.
pub const for_consoles = http.Options {
  caller_kinds: ["device"],
  max_body,
  memory: 512 << 20,
  cpu: 5s,
}

pub const for_operators = http.Options { ..for_consoles, caller_kinds: ["_", "device"] }

data InSession { session: Text }

// An engineer on the crew of the session in the path. Anyone else gets 404.
pub check Engineer { session: owned.Tenant, pub readonly caller: SignedIn<Text> }

pub Engineer is verbs.Caller<Text> {
  checks = ["crew"]
  fn admit(take by: SignedIn<Text>, given: InSession, edit tx: Tx) -> Engineer {
    (session, _) = Crew.admit_in(edit tx, by.owner(), given.session)
    Engineer { session, caller: by }
  }
}

pub data ConsoleRow is Row { id: Int, name: Text, range: AsText<Range> }

pub type Who = engineer(id: Text) | console(ConsoleRow)

// One of the crew or the consoles of the session in the path. Anyone else gets 404.
pub check Operator { session: owned.Tenant, pub readonly who: Who }

pub Operator is verbs.Caller<Text> {
  checks = ["crew or console"]
  fn admit(take by: SignedIn<Text>, given: InSession, edit tx: Tx) -> Operator {
    admit_operator(edit tx, by, given.session)
  }
}

// An Operator that's a console.
pub check Device { pub readonly operator: Operator, pub readonly console: ConsoleRow }

pub Device is verbs.Caller<Text> {
  checks = ["console"]
  fn admit(take by: SignedIn<Text>, given: InSession, edit tx: Tx) -> Device {
    operator = admit_operator(edit tx, by, given.session)
    :console(console) = operator.who else fail error.forbidden()
    Device { operator, console }
  }
}

// An Operator in one request. A retry is another request, so it has another `id`.
pub check Attempt { pub readonly operator: Operator, pub readonly id: Text }

data InRequest { session: Text, request: http.Request }

pub Attempt is verbs.Caller<Text> {
  checks = ["crew or console"]
  fn admit(take by: SignedIn<Text>, given: InRequest, edit tx: Tx) -> Attempt {
    Attempt { operator: admit_operator(edit tx, by, given.session), id: given.request.audit_id() }
  }
}

fn admit_operator(edit tx: Tx, by: SignedIn<Text>, session_id: Str) -> Operator {
  key_id = api_keys_sql.caller_key_id(by) else {
    (joined, _) = Crew.admit_in(edit tx, by.owner(), session_id)
    return Operator { session: joined, who: :engineer(by.id) }
  }

  session = error.found(owned.owner_by_row_in(edit tx, Consoles.whole(), "key_id", key_id))
  if session.id != session_id { fail error.not_found() }

  console = tx.one<ConsoleRow>("select * from {Consoles.readable(session)} where key_id = {key_id}")
  Operator { session, who: :console(error.found(console)) }
}

pub type Kind = engineer | console
pub Kind is Json
pub Kind is Row

// Returns what the history calls this operator.
pub fn signature(edit tx: Tx, operator: Operator) -> (Kind, Text) {
  match operator.who {
    :console(console) => (:console, console.name)
    :engineer(id) => (
      :engineer,
      row.required(
        tx.one<Text>("select name from {members_sql.member_names()} named where id = {id}")
      ),
    )
  }
}

// ## Sessions and their crews

pub type Sessions {}

Sessions is tables.OfTenant {
  name = "mix_session"
  tenant_column = "id"
}

pub Sessions is row_ids.Table {
  fn column() -> row_ids.Column { Sessions.whole().ids_in("id") }
}

type Crew = tables.Seats<tables.NoColumns>

// Everyone on a crew has the same rights.
const crew_role: Str = "engineer"

// Starts a session whose crew is the caller, and returns the table to add its row to.
pub fn new_session(edit tx: Tx, caller: SignedIn<Text>) -> sql.Writable<Sessions> {
  Sessions.writable(owned.create_tenant(edit tx, caller.owner(), crew_role))
}

pub fn sessions_of(caller: SignedIn<Text>) -> sql.Rows<Sessions> {
  Sessions.readable_in(Crew.tenants_of(caller.owner()))
}

pub fn crew(engineer: Engineer) -> sql.Rows<members_sql.MemberName> {
  """
    select id, name from {members_sql.member_names()} named
    where id in (select who from {Crew.readable(engineer.session)})
    """
}

// Returns false if no engineer has that name.
pub fn add_to_crew(edit tx: Tx, engineer: Engineer, name: Str) -> Bool {
  id = tx.one<Text>("select id from {members_sql.member_names()} named where name = {name}")
    else return false
  tx.execute("""
    insert into {Crew.writable(engineer.session)} (who, role) values ({id}, {crew_role})
    on conflict (tenant, who) do nothing
    """)
  true
}

pub fn remove_from_crew(edit tx: Tx, engineer: Engineer, id: Str) {
  tx.must_change("delete from {Crew.writable(engineer.session)} where who = {id}")
}

// ## Consoles and their keys

pub type Consoles {}

Consoles is tables.OfTenant {
  name = "console"
  tenant_column = "session_id"
  fixed = ["range"]
}

pub Consoles is row_ids.Table {
  Key = Int
  fn column() -> row_ids.Column { Consoles.whole().ids_in("id") }
}

pub fn consoles(engineer: Engineer) -> sql.Writable<Consoles> {
  Consoles.writable(engineer.session)
}

pub fn consoles_beside(device: Device) -> sql.Rows<Consoles> {
  Consoles.readable(device.operator.session)
}

pub data KeyMaker is Json, Row { made_by: Text, maker_on_crew: Bool }

// Returns who made the key of one of the session's consoles, or none if no key of its works.
pub fn key_maker(engineer: Engineer, console: ConsoleRow) -> KeyMaker? {
  keys = api_keys_sql.list_device_keys("{console.id}")
  maker_id = (try keys.first_where(key => key.active)).creator
  row.required(db.one<KeyMaker>("""
    select name as made_by,
      id in (select who from {Crew.readable(engineer.session)}) as maker_on_crew
    from {members_sql.member_names()} named where id = {maker_id}
    """))
}

data LastKey is Row { key_id: Text? }

// Returns the id of the console's last key, which may have been revoked. Fails with 404 unless the
// console is in the engineer's session.
fn lock_key(edit tx: Tx, engineer: Engineer, console_id: Int) -> Text? {
  // Without the lock, two replacements at once could each leave a key.
  tx.lock(engineer.session)
  error.found(
    tx.one<LastKey>("select key_id from {consoles(engineer)} where id = {console_id}")
  ).key_id
}

// The library forgets a key that it revokes, but not one that was replaced. So this replaces the
// key with one that nobody sees, and revokes that. The console's next key can then still follow it.
pub fn revoke_key(edit tx: Tx, engineer: Engineer, console_id: Int) {
  unseen = add_next_key(edit tx, engineer, console_id, auth.new_token())
  api_keys_sql.revoke_device_keys(edit tx, "{console_id}", unseen.id)
}

pub fn replace_key(edit tx: Tx, engineer: Engineer, console_id: Int, token: new_token.NewToken) {
  key = add_next_key(edit tx, engineer, console_id, token)
  tx.must_change("update {consoles(engineer)} set key_id = {key.id} where id = {console_id}")
}

// Ends the console's last key. The new one takes over its idempotency keys, so a retry under it
// isn't applied again.
fn add_next_key(
  edit tx: Tx,
  engineer: Engineer,
  console_id: Int,
  token: new_token.NewToken,
) -> api_keys_sql.Key {
  replaces = lock_key(edit tx, engineer, console_id).map(id => auth.Replaces { id })
  tx.savepoint(
    same => add_key(edit same, engineer, console_id, token, replaces)
  ) catch error.Error { status: 404, .. } {
    add_key(edit tx, engineer, console_id, token, none)  // An older build revoked and forgot it.
  }
}

fn add_key(
  edit tx: Tx,
  engineer: Engineer,
  console_id: Int,
  token: new_token.NewToken,
  replaces: auth.Replaces?,
) -> api_keys_sql.Key {
  options = api_keys_sql.Options { sessions: engineers.accounts.sessions() }
  rights = api_keys_sql.device_key_rights("{console_id}")
  api_keys_sql.add(edit tx, engineer.caller, "console", token, options, rights, replaces: replaces)
}

// ## The live state, the snapshots, the running order and the history
// Any module can read these. package.stet says which one may write each.

pub type LiveStates {}

LiveStates is tables.OfTenant {
  name = "live_state"
  tenant_column = "session_id"
}

pub fn live_state(operator: Operator) -> sql.Rows<LiveStates> {
  LiveStates.readable(operator.session)
}

pub fn session(operator: Operator) -> sql.Rows<Sessions> { Sessions.readable(operator.session) }

pub fn desk_key(operator: Operator) -> db_group.Key {
  db_group.owned_tables(Sessions.writable(operator.session))
    .with_table(LiveStates.writable(operator.session))
    .key([])
}

pub type Snapshots {}

Snapshots is tables.OfTenant {
  name = "snapshot"
  tenant_column = "session_id"
}

pub fn snapshots(operator: Operator) -> sql.Rows<Snapshots> { Snapshots.readable(operator.session) }

pub fn snapshot_key(operator: Operator, scene: Str) -> db_group.Key {
  db_group.owned_tables(Snapshots.writable(operator.session)).key([scene])
}

pub type Cues {}

Cues is tables.OfTenant {
  name = "cue"
  tenant_column = "session_id"
}

pub fn cues(operator: Operator) -> sql.Rows<Cues> { Cues.readable(operator.session) }

pub fn cues_to_replace(operator: Operator) -> sql.Writable<Cues> { Cues.writable(operator.session) }

pub type History {}

History is tables.OfTenant {
  name = "recall"
  tenant_column = "session_id"
}

pub fn history(operator: Operator) -> sql.Rows<History> { History.readable(operator.session) }

pub fn history_to_add(operator: Operator) -> sql.Writable<History> {
  History.writable(operator.session)
}
