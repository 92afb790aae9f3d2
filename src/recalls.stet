// The routes that recall a snapshot, and trace the recalls afterward.
import json { AsText, Json }
import sql { Row }
import server/db { Tx }
import server/http { Created, Noted }
import server/verbs { Verbs }
import ./access { Operator }
import ./desk { Cue }
import ./mix { Channels }
import ./recall
import ./refusals
import ./store

pub fn add_routes(edit router: http.Router<Text>) {
  router.with(access.for_operators, group => {
    // The reply is read from the history, so a retry gets the same state however large it is.
    group.change_then("POST /sessions/:session/recalls", apply, to_load)
  })
}

fn apply(operator: Operator, edit tx: Tx, cue: Cue) -> Noted<db.NoNote, Int> {
  number = store.apply_cue(edit tx, operator, cue) catch recall.Refusal(refusal) {
    fail refusals.to_error(refusal)
  }

  Noted { note: (), reply: number }
}

data ToLoad is Json, Row { number: Int, channels: AsText<Channels> }

fn to_load(operator: Operator, edit tx: Tx, number: Int) -> Created<ToLoad>? {
  Created(
    try tx.one<ToLoad>(
      "select number, after as channels from {access.history(operator)} where number = {number}"
    )
  )
}
