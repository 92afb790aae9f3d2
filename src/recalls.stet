// The routes that recall a snapshot or undo a recall, and trace the recalls afterward.
import error
import json { AsText, Json }
import sql { Row }
import server/db { Page, Tx }
import server/http { Noted }
import server/verbs { Verbs }
import ./access { Attempt, Operator }
import ./desk { CueLabel, RecallNumber }
import ./mix { Channels }
import ./recall { Scope }
import ./refusals
import ./scenes { Request }
import ./sessions { Paging }
import ./state
import ./store { Fired }

pub fn add_routes(edit router: http.Router<Text>) {
  router.with(access.for_operators, group => {
    // The reply is read from the history, so a retry gets the same state however large it is.
    group.change_then("POST /sessions/:session/recalls", apply, answer)
    group.change_then("POST /sessions/:session/go", go, answer_fired)
    group.change_then("POST /sessions/:session/undo", undo, answer_fired)
    group.query("GET /sessions/:session/recalls", list)
    group.query("GET /sessions/:session/recalls/:number", trace_one)
  })
}

fn apply(attempt: Attempt, edit tx: Tx, request: Request) -> Noted<db.NoNote, Int> {
  number = store.apply_recall(edit tx, attempt, request, none)
  Noted { note: (), reply: number }
}

data ToLoad is Json, Row { number: Int, channels: AsText<Channels> }
type Answer = load(ToLoad) | superseded(number: Int)

Answer is http.Reply {
  fn respond(take self) -> http.Response {
    match self {
      :load(to_load) => http.json(201, json.encode(to_load))
      :superseded(number) => refusals.to_response(:superseded(number))
    }
  }
}

data Outcome is Row { to_load: ToLoad, console_id: Int, attempt_id: Text? }

fn outcome_of(edit tx: Tx, operator: Operator, number: Int) -> Outcome? {
  tx.one<Outcome>("""
    select number, after as channels, console_id, attempt_id
    from {access.history(operator)} where number = {number}
    """)
}

// This runs after the commit, so the live state may have moved on even for a first attempt.
fn answer(attempt: Attempt, edit tx: Tx, number: Int) -> Answer? {
  // The request that applied a recall is told what it did.
  claim if succeeds and (last outcome_of returned some(made)) and made.attempt_id == attempt.id {
    result is some(:load(sent)) and identical(sent, made.to_load)
  }

  // Any other is only handed the live settings, of the console that the recall was for.
  claim if succeeds and result is some(:load(sent)) {
    last outcome_of returned some(made)
      and (made.attempt_id == attempt.id
        or (last state.current returned some(live)
          and live.channels.value == sent.channels.value
          and live.console_id == made.console_id
          and live.last_recall == sent.number))
  }

  Outcome { to_load, console_id, attempt_id } = try outcome_of(edit tx, attempt.operator, number)
  if attempt_id == attempt.id { return :load(to_load) }

  live = try state.current(edit tx, attempt.operator)
  is_still_live = live.last_recall == to_load.number
    and live.console_id == console_id
    and live.channels.value == to_load.channels.value
  if is_still_live { :load(to_load) } else { :superseded(number) }
}

// It names the cue, so that a double press can't fire the following one. `last_recall` stops a late
// press from firing a cue that has come onto standby since.
data Press { cue: CueLabel, last_recall: RecallNumber? }
Press is Json { null_is_none = false }

fn go(attempt: Attempt, edit tx: Tx, press: Press) -> Noted<db.NoNote, Fired> {
  fired = store.go(edit tx, attempt, press.cue, press.last_recall)
  Noted { note: (), reply: fired }
}

// It names the recall, so that a late press can't take back the following one.
data Undo is Json { number: Int }

fn undo(attempt: Attempt, edit tx: Tx, asked: Undo) -> Noted<db.NoNote, Fired> {
  fired = store.undo(edit tx, attempt, asked.number)
  Noted { note: (), reply: fired }
}

data FiredAnswer { answer: Answer, standby: CueLabel? }

FiredAnswer is http.Reply {
  fn respond(take self) -> http.Response {
    :load(to_load) = @answer else return @answer.respond()
    body = json.object().put("number", to_load.number).put("channels", to_load.channels)
    http.json(201, body.opt_text("standby", @standby.map(label => Text(label))).finish())
  }
}

fn answer_fired(attempt: Attempt, edit tx: Tx, fired: Fired) -> FiredAnswer? {
  FiredAnswer { answer: try answer(attempt, edit tx, fired.number), standby: fired.standby }
}

data Entry is Row {
  number: Int,
  cue: Text?,
  undoes: Int?,
  scene: Text,
  scope: AsText<Scope>,
  safe: List<Text>,
  by_kind: access.Kind,
  by_name: Text,
  applied_at: Moment,
  console_id: Int,
}

Entry is Json { writes_null = true }

fn list(operator: Operator, edit tx: Tx, paging: Paging) -> Page<Entry> {
  tx.page<Entry>(access.history(operator), "number", paging.page())
}

data Trace is Json, Row { recall: Entry, before: AsText<Channels>, after: AsText<Channels> }

fn trace_one(operator: Operator, edit tx: Tx, number: Int) -> Trace {
  error.found(tx.one<Trace>("select * from {access.history(operator)} where number = {number}"))
}
