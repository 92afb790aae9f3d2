// The routes for a session's snapshots. A scene has one, and saving it again replaces that.
import error
import json { Json }
import sql { Row }
import server/db { Page, Tx }
import server/http { WithSlashes }
import server/verbs { Verbs }
import ./access { Device, Operator }
import ./mix { FullState }
import ./scenes { Snapshot }
import ./sessions { Name, Paging }
import ./store

pub fn add_routes(edit router: http.Router<Text>) {
  router.with(access.for_consoles, group => {
    group.change("PUT /sessions/:session/snapshots/:scene*", push)
  })

  router.with(access.for_operators, group => {
    group.change("POST /sessions/:session/snapshots/:scene*/capture", capture)
    group.query("GET /sessions/:session/snapshots", list)
    group.query("GET /sessions/:session/snapshots/:scene*", show)
    group.change("DELETE /sessions/:session/snapshots/:scene*", remove)
  })
}

fn name_of(scene: WithSlashes) -> Name {
  error.check_field("scene", Name.of(scene.text), "must have 1 to 200 characters")
}

data Push is Json { channels: FullState }

fn push(device: Device, edit tx: Tx, scene: WithSlashes, sent: Push) {
  store.push_snapshot(edit tx, device, name_of(scene), sent.channels)
}

fn capture(operator: Operator, edit tx: Tx, scene: WithSlashes) {
  store.capture_snapshot(edit tx, operator, name_of(scene))
}

fn remove(operator: Operator, edit tx: Tx, scene: WithSlashes) {
  store.remove_snapshot(edit tx, operator, name_of(scene))
}

data Listed is Json, Row { scene: Text, saved_at: Moment }

fn list(operator: Operator, edit tx: Tx, paging: Paging) -> Page<Listed> {
  tx.page<Listed>(access.snapshots(operator), "scene", paging.page())
}

fn show(operator: Operator, edit tx: Tx, scene: WithSlashes) -> Snapshot {
  error.found(
    tx.one<Snapshot>("select * from {access.snapshots(operator)} where scene = {name_of(scene)}")
  )
}
