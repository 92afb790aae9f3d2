// The routes for a session's running order and its standby.
import error
import json { Json }
import sql { Row }
import server/db { Tx }
import server/http
import server/verbs { Verbs }
import ./access { Operator }
import ./desk { CueLabel }
import ./running_order { Cue }
import ./store

pub fn add_routes(edit router: http.Router<Text>) {
  router.with(access.for_operators, group => {
    group.change("PUT /sessions/:session/cues", replace_all)
    group.query("GET /sessions/:session/cues", show)
    group.change("PUT /sessions/:session/standby", set_standby)
  })
}

type Cues = List<Cue>
  where it.size <= 1_000 and has_unique_labels(it), "must be up to 1,000, each with its own label"

fn has_unique_labels(cues: [Cue]) -> Bool { Set.of(cues.map(cue => cue.label)).size == cues.size }

data NewOrder is Json { cues: Cues }

fn replace_all(operator: Operator, edit tx: Tx, sent: NewOrder) {
  store.set_cues(edit tx, operator, sent.cues)
}

data Standby is Row { standby: CueLabel? }
data RunningOrder { cues: List<Cue>, standby: CueLabel? }
RunningOrder is Json { writes_null = true }

fn show(operator: Operator, edit tx: Tx) -> RunningOrder {
  RunningOrder {
    cues: tx.all<Cue>("select * from {access.cues(operator)} order by position"),
    standby: error.found(tx.one<Standby>("select standby from {access.session(operator)}")).standby,
  }
}

// `cue` may be null, but has to be sent.
data NewStandby is Json { cue: CueLabel?? }

fn set_standby(operator: Operator, edit tx: Tx, sent: NewStandby) {
  store.set_standby(edit tx, operator, error.check_field("cue", sent.cue, "is needed"))
}
