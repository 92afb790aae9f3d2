// A session's history of recalls: the routes that trace it, and the statements that add an entry
// and find one to undo.
import error
import json { AsText, Json }
import sql { Row }
import server/db { Page, Tx }
import server/http
import server/row
import server/verbs { Verbs }
import ./access { Attempt, Operator }
import ./desk { Applied, Past }
import ./mix { Channels }
import ./recall { Scope }
import ./sessions { Paging }

pub fn add_routes(edit router: http.Router<Text>) {
  router.with(access.for_operators, group => {
    group.query("GET /sessions/:session/recalls", list)
    group.query("GET /sessions/:session/recalls/:number", trace_one)
  })
}

data Entry is Row {
  number: Int,
  cue: Text?,
  undoes: Int?,
  scene: Text,
  scope: AsText<Scope>,
  safe: List<Text>,
  by_kind: access.Kind,
  by_name: Text,
  applied_at: Moment,
  console_id: Int,
}

Entry is Json { writes_null = true }

fn list(operator: Operator, edit tx: Tx, paging: Paging) -> Page<Entry> {
  tx.page<Entry>(access.history(operator), "number", paging.page())
}

data Trace is Json, Row { recall: Entry, before: AsText<Channels>, after: AsText<Channels> }

fn trace_one(operator: Operator, edit tx: Tx, number: Int) -> Trace {
  error.found(tx.one<Trace>("select * from {access.history(operator)} where number = {number}"))
}

// `cue` is a GO's label, and `undoes` is the number of the recall that an undo took back.
pub data NewEntry is Row { scene: Text, applied: Applied, cue: Text? = none, undoes: Int? = none }

data Signed is Row {
  entry: NewEntry,
  by_kind: access.Kind,
  by_name: Text,
  applied_at: Moment,
  attempt_id: Text,
}

// The session stays locked from its change until the commit, so entries are committed in the order
// of their numbers.
pub fn add(edit tx: Tx, attempt: Attempt, take entry: NewEntry) {
  claim before insert(_, _, signed) {
    identical(signed.entry, entry) and signed.attempt_id == attempt.id
  }

  claim insert.calls.size <= 1
  claim if succeeds { insert returned _ }

  (by_kind, by_name) = access.signature(edit tx, attempt.operator)
  signed = Signed { entry, by_kind, by_name, applied_at: Clock.now(), attempt_id: attempt.id }
  insert(edit tx, attempt.operator, signed)
}

fn insert(edit tx: Tx, operator: Operator, signed: Signed) {
  tx.insert(access.history_to_add(operator), signed)
}

// There has to be such an entry, as there is for the session's last recall.
pub fn find(edit tx: Tx, operator: Operator, number: Int) -> Past {
  row.required(tx.one<Past>("""
    select scene, undoes, scope, safe, before,
      (select label from {access.cues(operator)} listed where listed.label = past.cue) as listed_cue
    from {access.history(operator)} past where past.number = {number}
    """))
}
