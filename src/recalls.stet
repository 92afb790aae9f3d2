// The routes that recall a snapshot, and trace the recalls afterward.
import error
import json { AsText, Json }
import sql { Row }
import server/db { Page, Tx }
import server/http { Created, Noted }
import server/verbs { Verbs }
import ./access { Operator }
import ./desk { Cue }
import ./mix { Channels }
import ./recall { Scope }
import ./refusals
import ./sessions { Paging }
import ./store

pub fn add_routes(edit router: http.Router<Text>) {
  router.with(access.for_operators, group => {
    // The reply is read from the history, so a retry gets the same state however large it is.
    group.change_then("POST /sessions/:session/recalls", apply, to_load)
    group.query("GET /sessions/:session/recalls", list)
    group.query("GET /sessions/:session/recalls/:number", trace_one)
  })
}

fn apply(operator: Operator, edit tx: Tx, cue: Cue) -> Noted<db.NoNote, Int> {
  number = store.apply_cue(edit tx, operator, cue) catch recall.Refusal(refusal) {
    fail refusals.to_error(refusal)
  }

  Noted { note: (), reply: number }
}

data ToLoad is Json, Row { number: Int, channels: AsText<Channels> }

fn to_load(operator: Operator, edit tx: Tx, number: Int) -> Created<ToLoad>? {
  Created(
    try tx.one<ToLoad>(
      "select number, after as channels from {access.history(operator)} where number = {number}"
    )
  )
}

data Entry is Json, Row {
  number: Int,
  scene: Text,
  scope: AsText<Scope>,
  safe: List<Text>,
  by_kind: access.Kind,
  by_name: Text,
  applied_at: Moment,
  console_id: Int,
}

fn list(operator: Operator, edit tx: Tx, paging: Paging) -> Page<Entry> {
  tx.page<Entry>(access.history(operator), "number", paging.page())
}

data Trace is Json, Row { recall: Entry, before: AsText<Channels>, after: AsText<Channels> }

fn trace_one(operator: Operator, edit tx: Tx, number: Int) -> Trace {
  error.found(tx.one<Trace>("select * from {access.history(operator)} where number = {number}"))
}
