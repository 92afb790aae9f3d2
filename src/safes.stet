// The routes for a session's standing safes, which every recall leaves alone.
import error
import json { AsText, Json }
import sql { Row }
import server/db { Tx }
import server/http
import server/verbs { Verbs }
import ./access { Operator }
import ./mix { Label }
import ./store

pub fn add_routes(edit router: http.Router<Text>) {
  router.with(access.for_operators, group => {
    group.change("PUT /sessions/:session/safes", replace_all)
    group.query("GET /sessions/:session/safes", show)
  })
}

data NewSafes is Json { channels: List<Label>, release: List<Label> = [] }

fn replace_all(operator: Operator, edit tx: Tx, sent: NewSafes) {
  store.update_safes(edit tx, operator, sent.channels, sent.release)
}

data Safes is Json, Row { channels: AsText<List<Label>> }

fn show(operator: Operator, edit tx: Tx) -> Safes {
  error.found(tx.one<Safes>("select safes as channels from {access.session(operator)}"))
}
