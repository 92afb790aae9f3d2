// The route that fires the cue on standby.
import json { Json }
import server/db { Tx }
import server/http { Noted }
import server/verbs { Verbs }
import ./access { Attempt }
import ./cues { Placed }
import ./desk { Applied, CueLabel, RecallNumber }
import ./history { NewEntry }
import ./recalls { Fired }
import ./refusals
import ./rules
import ./store

pub fn add_routes(edit router: http.Router<Text>) {
  router.with(access.for_operators, group => {
    group.change_then("POST /sessions/:session/go", fire, recalls.answer_fired)
  })
}

// It names the cue, so that a double press can't fire the following one. `last_recall` stops a late
// press from firing a cue that has come onto standby since.
data Press { cue: CueLabel, last_recall: RecallNumber? }
Press is Json { null_is_none = false }

// Recalls the cue on standby, if the press names it and any `last_recall` is the session's last.
fn fire(attempt: Attempt, edit tx: Tx, press: Press) -> Noted<db.NoNote, Fired> {
  // Only the cue on standby is fired, and only once.
  claim before cues.find(_, _, sought) {
    sought == press.cue
      and last store.lock_session returned session
      and session.standby == press.cue
  }

  claim before store.update_scene(_, _, name, _) {
    last cues.find returned placed and name == placed.cue.scene
  }

  claim store.update_scene.calls.size <= 1 and history.add.calls.size <= 1

  // It never fires after a later recall than the one that it was pressed after.
  claim before store.update_scene(_, _, _, _) {
    last store.lock_session returned session
      and (press.last_recall is none or press.last_recall == session.recalls)
  }

  // The cue is recalled just as it's listed, and the history's entry has its label.
  claim before history.add(_, by, entry) {
    by.id == attempt.id
      and entry.cue == press.cue
      and last cues.find returned placed
      and recalls.is_entry_for(entry, placed.cue.request())
  }

  // The same change moves the standby to the next cue.
  claim before history.add(_, _, _) {
    last cues.find returned placed and any rules.change_scene<Applied>(saved, _, _) returned _ {
      saved.desk.session.standby == placed.next
    }
  }

  // The caller is told that entry's number, and the new standby.
  claim if succeeds {
    (any history.add(_, _, entry) returned _ { entry.applied.number == result.reply.number })
      and last cues.find returned placed
      and result.reply.standby == placed.next
  }

  session = store.lock_session(edit tx, attempt.operator)
  if session.standby != press.cue {
    fail refusals.to_error(:not_on_standby(session.standby.map(label => Text(label))))
  }

  if press.last_recall is some(loaded) and loaded != session.recalls {
    fail refusals.to_error(:recall_not_loaded(session.recalls))
  }

  Placed { cue, next } = cues.find(edit tx, attempt.operator, press.cue)
  request = cue.request()
  applied = store.update_scene(edit tx, attempt.operator, request.scene, (scene, caller) => {
    claim if succeeds { recalls.starts_from(result, old scene.desk) }

    recalled = scene.recall(request, caller?.id)
    scene.desk.session.standby = next
    recalled
  })

  fired = Fired { number: applied.number, standby: next }
  history.add(edit tx, attempt, NewEntry { scene: request.scene, applied, cue: Text(press.cue) })
  Noted { note: (), reply: fired }
}
