// The route for a plain recall, and what it shares with GO and undo: the reply, and the claims'
// terms.
import json { AsText, Json }
import sql { Row }
import server/db { Tx }
import server/http { Noted }
import server/verbs { Verbs }
import ./access { Attempt, Operator }
import ./desk { Applied, CueLabel, Desk }
import ./history { NewEntry }
import ./mix { Channels }
import ./recall
import ./refusals
import ./rules
import ./scenes { Request, Scene }
import ./state
import ./store

pub fn add_routes(edit router: http.Router<Text>) {
  router.with(access.for_operators, group => {
    group.change_then("POST /sessions/:session/recalls", apply, answer)
  })
}

// Applies a recall, and returns its number in the history.
fn apply(attempt: Attempt, edit tx: Tx, request: Request) -> Noted<db.NoNote, Int> {
  claim before store.update_scene(_, _, name, _) { name == request.scene }
  claim before history.add(_, by, entry) {
    by.id == attempt.id and entry.cue is none and is_entry_for(entry, request)
  }

  // There's one entry, and the caller is told its number.
  claim history.add.calls.size <= 1
  claim if succeeds {
    any history.add(_, _, entry) returned _ { entry.applied.number == result.reply }
  }

  applied = store.update_scene(edit tx, attempt.operator, request.scene, (scene, caller) => {
    claim if succeeds { starts_from(result, old scene.desk) }
    claim scene.desk.session.standby == old scene.desk.session.standby

    scene.recall(request, caller?.id)
  })

  number = applied.number
  history.add(edit tx, attempt, NewEntry { scene: request.scene, applied })
  Noted { note: (), reply: number }
}

// ## The reply
// It's read from the history, so a retry gets the same state however large it is.

data ToLoad is Json, Row { number: Int, channels: AsText<Channels> }
type Answer = load(ToLoad) | superseded(number: Int)

Answer is http.Reply {
  fn respond(take self) -> http.Response {
    match self {
      :load(to_load) => http.json(201, json.encode(to_load))
      :superseded(number) => refusals.to_response(:superseded(number))
    }
  }
}

data Outcome is Row { to_load: ToLoad, console_id: Int, attempt_id: Text? }

fn outcome_of(edit tx: Tx, operator: Operator, number: Int) -> Outcome? {
  tx.one<Outcome>("""
    select number, after as channels, console_id, attempt_id
    from {access.history(operator)} where number = {number}
    """)
}

// This runs after the commit, so the live state may have moved on even for a first attempt.
fn answer(attempt: Attempt, edit tx: Tx, number: Int) -> Answer? {
  // The request that applied a recall is told what it did.
  claim if succeeds and (last outcome_of returned some(made)) and made.attempt_id == attempt.id {
    result is some(:load(sent)) and identical(sent, made.to_load)
  }

  // Any other is only handed the live settings, of the console that the recall was for.
  claim if succeeds and result is some(:load(sent)) {
    last outcome_of returned some(made)
      and (made.attempt_id == attempt.id
        or (last state.current returned some(live)
          and live.channels.value == sent.channels.value
          and live.console_id == made.console_id
          and live.last_recall == sent.number))
  }

  Outcome { to_load, console_id, attempt_id } = try outcome_of(edit tx, attempt.operator, number)
  if attempt_id == attempt.id { return :load(to_load) }

  live = try state.current(edit tx, attempt.operator)
  is_still_live = live.last_recall == to_load.number
    and live.console_id == console_id
    and live.channels.value == to_load.channels.value
  if is_still_live { :load(to_load) } else { :superseded(number) }
}

// The number of a GO or an undo in the history, and the standby that it left.
pub data Fired is Json { number: Int, standby: CueLabel? }

pub data FiredAnswer { answer: Answer, standby: CueLabel? }

pub FiredAnswer is http.Reply {
  fn respond(take self) -> http.Response {
    :load(to_load) = @answer else return @answer.respond()
    body = json.object().put("number", to_load.number).put("channels", to_load.channels)
    http.json(201, body.opt_text("standby", @standby.map(label => Text(label))).finish())
  }
}

pub fn answer_fired(attempt: Attempt, edit tx: Tx, fired: Fired) -> FiredAnswer? {
  FiredAnswer { answer: try answer(attempt, edit tx, fired.number), standby: fired.standby }
}

// ## What the claims mean

// A safe channel's "before" is the live state as it was loaded.
pub spec fn starts_from(applied: Applied, loaded: Desk) -> Bool {
  loaded.live is some(was) and identical(applied.before, was.channels)
}

// The entry has what was asked for, and what the recall did. It agrees with the rows that were
// handed back to be saved, and it keeps a recall's rules.
pub spec fn is_entry_for(entry: NewEntry, request: Request) -> Bool {
  entry.scene == request.scene
    and entry.undoes is none
    and last Scene.recall returned applied
    and identical(entry.applied, applied)
    and any rules.change_scene<Applied>(saved, _, _) returned _ {
      is_recall_in(saved, entry.applied, request)
    }
}

spec fn is_recall_in(saved: Scene, applied: Applied, request: Request) -> Bool {
  (before, after) = (applied.before.value, applied.after.value)
  saved.desk.session.recalls == applied.number
    and saved.desk.live is some(live)
    and live.console_id == applied.console_id
    and identical(live.channels.value, after)
    and mix.is_within(after, live.range.value)
    and applied.safe == recall.all_safes(request.safe, saved.desk.session.safes.value)
    and recall.keeps_safe(before, after, request.safe)
    and recall.keeps_safe(before, after, saved.desk.session.safes.value)
    and saved.snapshot is some(snapshot)
    and applied.scope.value == request.scope.resolve(before, snapshot.channels.value)
    and recall.is_recalled(
      before, after, snapshot.channels.value, applied.scope.value, applied.safe,
    )
}
