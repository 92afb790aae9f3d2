// The routes for a session's running order.
import json { Json }
import server/db { Tx }
import server/http
import server/verbs { Verbs }
import ./access { Operator }
import ./desk { Cue }
import ./store

pub fn add_routes(edit router: http.Router<Text>) {
  router.with(access.for_operators, group => {
    group.change("PUT /sessions/:session/cues", replace_all)
    group.query("GET /sessions/:session/cues", show)
  })
}

type Cues = List<Cue>
  where it.size <= 1_000 and has_unique_labels(it), "must be up to 1,000, each with its own label"

fn has_unique_labels(cues: [Cue]) -> Bool { Set.of(cues.map(cue => cue.label)).size == cues.size }

data NewOrder is Json { cues: Cues }

fn replace_all(operator: Operator, edit tx: Tx, sent: NewOrder) {
  store.set_cues(edit tx, operator, sent.cues)
}

data RunningOrder is Json { cues: List<Cue> }

fn show(operator: Operator, edit tx: Tx) -> RunningOrder {
  RunningOrder { cues: tx.all<Cue>("select * from {access.cues(operator)} order by position") }
}
