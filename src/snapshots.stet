// The routes for a session's snapshots. A scene has one, and saving it again replaces that.
import error
import json { AsText, Json }
import sql { Row }
import server/db { Page, Tx }
import server/http { WithSlashes }
import server/verbs { Verbs }
import ./access { Device, Operator }
import ./cues
import ./mix { FullState }
import ./refusals
import ./rules
import ./scenes { Snapshot }
import ./sessions { Name, Paging }
import ./store

pub fn add_routes(edit router: http.Router<Text>) {
  router.with(access.for_consoles, group => {
    group.change("PUT /sessions/:session/snapshots/:scene*", push)
  })

  router.with(access.for_operators, group => {
    group.change("POST /sessions/:session/snapshots/:scene*/capture", capture)
    group.query("GET /sessions/:session/snapshots", list)
    group.query("GET /sessions/:session/snapshots/:scene*", show)
    group.change("DELETE /sessions/:session/snapshots/:scene*", remove)
  })
}

fn name_of(scene: WithSlashes) -> Name {
  error.check_field("scene", Name.of(scene.text), "must have 1 to 200 characters")
}

data Push is Json { channels: FullState }

fn push(device: Device, edit tx: Tx, scene: WithSlashes, sent: Push) {
  claim before store.update_scene(_, _, changed, _) { changed == scene.text }
  claim if succeeds {
    any rules.change_scene<()>(saved, _, _) returned _ {
      saved.snapshot is some(snapshot) and identical(snapshot.channels.value, sent.channels)
    }
  }

  name = name_of(scene)
  pushed = Snapshot { saved_at: Clock.now(), channels: AsText(sent.channels) }
  store.update_scene(edit tx, device.operator, name, (loaded, caller) => {
    console = caller else fail error.forbidden()
    loaded.push_snapshot(pushed, console.range.value)
  })
}

// Saves the live state as a scene's snapshot.
fn capture(operator: Operator, edit tx: Tx, scene: WithSlashes) {
  claim before store.update_scene(_, _, changed, _) { changed == scene.text }

  (name, saved_at) = (name_of(scene), Clock.now())
  store.update_scene(edit tx, operator, name, (loaded, _) => loaded.capture(saved_at))
}

fn remove(operator: Operator, edit tx: Tx, scene: WithSlashes) {
  claim before store.update_scene(_, _, changed, _) { changed == scene.text }

  name = name_of(scene)
  _ = store.lock_session(edit tx, operator)
  if cues.first_to_use(edit tx, operator, name) is some(label) {
    fail refusals.to_error(:scene_in_use(label))
  }

  store.update_scene(edit tx, operator, name, (loaded, _) => {
    _ = error.found(loaded.snapshot.take())
  })
}

data Listed is Json, Row { scene: Text, saved_at: Moment }

fn list(operator: Operator, edit tx: Tx, paging: Paging) -> Page<Listed> {
  tx.page<Listed>(access.snapshots(operator), "scene", paging.page())
}

fn show(operator: Operator, edit tx: Tx, scene: WithSlashes) -> Snapshot {
  error.found(
    tx.one<Snapshot>("select * from {access.snapshots(operator)} where scene = {name_of(scene)}")
  )
}
