// The routes for a session's live state.
import error
import json { AsText, Json }
import sql { Row }
import server/db { Tx }
import server/http
import server/verbs { Verbs }
import ./access { Device, Operator }
import ./desk { RecallNumber }
import ./mix { Channels, FullState, Range }
import ./store

pub fn add_routes(edit router: http.Router<Text>) {
  router.with(access.for_consoles, group => group.change("PUT /sessions/:session/state", push))
  router.with(access.for_operators, group => group.query("GET /sessions/:session/state", show))
}

type Sequence = Int where it >= 0

data Push { channels: FullState, last_recall: RecallNumber?, sequence: Sequence? }
Push is Json { null_is_none = false }

fn push(device: Device, edit tx: Tx, sent: Push) {
  store.push_state(edit tx, device, sent.channels, sent.last_recall, sent.sequence)
}

pub data Current is Json, Row {
  console_id: Int,
  range: AsText<Range>,
  channels: AsText<Channels>,
  last_recall: Int,
}

// One statement reads both tables, so the number belongs with the channels.
pub fn current(edit tx: Tx, operator: Operator) -> Current? {
  tx.one<Current>("""
    select console_id, range, channels, recalls as last_recall
    from {access.live_state(operator)} cross join {access.session(operator)}
    """)
}

fn show(operator: Operator, edit tx: Tx) -> Current { error.found(current(edit tx, operator)) }
