// The route that takes back the last recall.
import json { Json }
import server/db { Tx }
import server/http { Noted }
import server/verbs { Verbs }
import ./access { Attempt }
import ./desk { Applied, CueLabel, Desk, Past }
import ./history { NewEntry }
import ./mix
import ./recall
import ./recalls { Fired }
import ./refusals
import ./rules
import ./store

pub fn add_routes(edit router: http.Router<Text>) {
  router.with(access.for_operators, group => {
    group.change_then("POST /sessions/:session/undo", take_back, recalls.answer_fired)
  })
}

// It names the recall, so that a late press can't take back the following one.
data Undo is Json { number: Int }

// Takes back the session's last recall, if it has the number that's named and isn't itself an undo.
fn take_back(attempt: Attempt, edit tx: Tx, asked: Undo) -> Noted<db.NoNote, Fired> {
  // Only the last recall is taken back, just as the history has it, and only once.
  claim before history.find(_, _, sought) {
    sought == asked.number
      and last store.lock_session returned session
      and session.recalls == asked.number
  }

  claim before Desk.undo(_, taken_back, _) {
    last history.find returned past and identical(taken_back, past) and past.undoes is none
  }

  claim store.update_desk.calls.size <= 1 and history.add.calls.size <= 1

  // The history's entry names that recall, and agrees with the rows that were handed back to be
  // saved.
  claim before history.add(_, by, entry) {
    entry.undoes == asked.number
      and entry.cue is none
      and by.id == attempt.id
      and last history.find returned past
      and entry.scene == past.scene
      and last Desk.undo returned applied
      and identical(entry.applied, applied)
  }

  claim before history.add(_, _, entry) {
    last history.find returned past
      and any rules.change_desk<(Applied, CueLabel?)>(saved, _, _) returned _ {
        is_undo_in(saved, entry.applied, past)
      }
  }

  // The caller is told that entry's number, and the standby that was saved with it.
  claim if succeeds {
    (any history.add(_, _, entry) returned _ { entry.applied.number == result.reply.number })
      and any rules.change_desk<(Applied, CueLabel?)>(saved, _, _) returned _ {
        saved.session.standby == result.reply.standby
      }
  }

  operator = attempt.operator
  session = store.lock_session(edit tx, operator)
  if session.recalls == 0 or asked.number != session.recalls {
    fail refusals.to_error(:not_last_recall(session.recalls))
  }

  past = history.find(edit tx, operator, asked.number)
  if past.undoes is not none { fail refusals.to_error(:is_undo) }

  (applied, standby) = store.update_desk(edit tx, operator, (loaded, caller) => {
    // What it keeps is the live state and the standby as they were loaded.
    claim if succeeds {
      recalls.starts_from(result.0, old loaded)
        and (past.listed_cue is not none or result.1 == old loaded.session.standby)
    }

    undone = loaded.undo(past, caller?.id)
    (undone, loaded.session.standby)
  })

  fired = Fired { number: applied.number, standby }
  history.add(edit tx, attempt, NewEntry { scene: past.scene, applied, undoes: asked.number })
  Noted { note: (), reply: fired }
}

spec fn is_undo_in(saved: Desk, applied: Applied, past: Past) -> Bool {
  (before, after) = (applied.before.value, applied.after.value)
  saved.session.recalls == applied.number
    and saved.live is some(live)
    and live.console_id == applied.console_id
    and identical(live.channels.value, after)
    and mix.is_within(after, live.range.value)
    and applied.scope.value == past.scope.value
    and applied.safe == recall.all_safes(past.safe, saved.session.safes.value)
    and recall.keeps_safe(before, after, past.safe)
    and recall.keeps_safe(before, after, saved.session.safes.value)
    and recall.is_recalled(before, after, past.before.value, past.scope.value, applied.safe)
    and (past.listed_cue is none or saved.session.standby == past.listed_cue)
}
