// Every refusal that has a code of this program's own, and what the caller is told. The server
// library makes the others, such as 400, 401, 404, `key_reused` and `already_done`.
import error
import json { Json }
import server/http
import ./mix { Label }

// A rule on plain values fails with one of these, and store.stet passes that to `to_error`. Other
// code calls `to_error` itself.
pub type Refusal =
  | no_live_state
  | not_live_console
  | taken_over
  | stale_push(highest: Int)
  | recall_not_loaded(last: Int)
  | out_of_range(channel: Label)
  | unknown_scene
  | unknown_channel(channel: Label)
  | not_in_snapshot(channel: Label)
  | superseded(number: Int)
  | safe_not_released(channel: Label)
  | unknown_scene_in_cue(cue: Text)
  | unknown_channel_in_cue(cue: Text, channel: Label)
  | scene_in_use(cue: Text)
  | unknown_cue
  | not_on_standby(standby: Text?)
  | not_last_recall(last: Int)
  | is_undo
  | console_name_taken
  | unknown_engineer
  | last_engineer
  | busy

// Gives each refusal its status, its code, its fields and its sentence. README.md lists them too.
pub fn to_error(refusal: Refusal) -> error.Error {
  claim if refusal is :no_live_state { result.status == 409 and result.code == "no_live_state" }
  claim if refusal is :not_live_console | :taken_over {
    result.status == 409 and result.code == "not_live_console"
  }

  claim if refusal is :unknown_scene { result.status == 422 and result.code == "unknown_scene" }

  match refusal {
    :no_live_state => Draft(409, "no_live_state").saying("No console has pushed its state yet.")
    :not_live_console =>
      Draft(409, "not_live_console").saying("Another console is live. Push your state first.")
    :taken_over => Draft(409, "not_live_console").saying("Another console has taken over.")
    :stale_push(highest) => Draft(409, "stale_push")
      .naming("sequence", highest)
      .saying("A push that's as new has been accepted.")
    :recall_not_loaded(last) =>
      Draft(409, "recall_not_loaded").naming("number", last).saying("Load the last recall first.")
    :out_of_range(channel) => Draft(422, "out_of_range")
      .naming("channel", channel)
      .saying("A fader or a gain is outside the console's range.")
    :unknown_scene => Draft(422, "unknown_scene").saying("That scene has no snapshot.")
    :unknown_channel(channel) => Draft(422, "unknown_channel")
      .naming("channel", channel)
      .saying("The live state has no such channel.")
    :not_in_snapshot(channel) => Draft(422, "not_in_snapshot")
      .naming("channel", channel)
      .saying("The snapshot has no such channel.")
    :superseded(number) => Draft(409, "superseded")
      .naming("number", number)
      .saying("The live state has changed since that recall.")
    :safe_not_released(channel) => Draft(409, "safe_not_released")
      .naming("channel", channel)
      .saying("Keep that standing safe, or release it.")
    :unknown_scene_in_cue(cue) =>
      Draft(422, "unknown_scene").naming("cue", cue).saying("A cue's scene has no snapshot.")
    :unknown_channel_in_cue(cue, channel) => Draft(422, "unknown_channel")
      .naming("cue", cue)
      .naming("channel", channel)
      .saying("Neither the live state nor the cue's snapshot has that channel.")
    :scene_in_use(cue) => Draft(409, "scene_in_use")
      .naming("cue", cue)
      .saying("A cue in the running order uses that scene.")
    :unknown_cue => Draft(422, "unknown_cue").saying("The running order has no such cue.")
    :not_on_standby(standby) =>
      Draft(409, "not_on_standby").naming("standby", standby).saying("That cue isn't on standby.")
    :not_last_recall(last) => Draft(409, "not_last_recall")
      .naming("number", last)
      .saying("Only the last recall can be undone.")
    :is_undo => Draft(409, "is_undo").saying("An undo can't be undone.")
    :console_name_taken => Draft(409, "taken").saying("The session has a console of that name.")
    :unknown_engineer => Draft(409, "unknown_engineer").saying("No engineer has that name.")
    :last_engineer => Draft(409, "last_engineer").saying("A session needs at least one engineer.")

    // This is a 503, so its sentence is only logged.
    :busy => error.with_retry_after(error.unavailable("The session is busy.", code: "busy"), 1s)
  }
}

// A refusal that doesn't have its sentence yet. Each field has a name, and a value as JSON.
type Draft { status: u16, code: error.Sentence, fields: List<(Text, Text)> = [] }

fn Draft.new(status: u16, take code: error.Sentence) -> Draft { Draft { status, code } }

fn Draft.naming<T: Json>(take self, field: Text, value: T) -> Draft {
  Draft { ..self, fields: @fields + [(copy field, json.encode(value))] }
}

// The error carries each field as an attachment, for `respond` to write.
fn Draft.saying(take self, take why: error.Sentence) -> error.Error {
  var refused = error.new(@status, why, @code)
  for (field, value) in @fields {
    refused = error.with_attachment(refused, field, copy value.bytes)
  }

  refused
}

// For a refusal that has to be a reply and not a failure.
pub fn to_response(refusal: Refusal) -> http.Response { with_fields(to_error(refusal)) }

// Makes the response to every failure, whether it's a refusal or the library's.
pub fn respond(request: http.Request, failure: error.Error) -> http.Response {
  if failure.attachments().is_empty() {
    http.json_errors(request, failure)
  } else {
    with_fields(failure)
  }
}

fn with_fields(refused: error.Error) -> http.Response {
  var body = json.object().put("error", refused.public_message()).put("code", refused.client_code())
  for (name, value) in refused.attachments() { body = body.raw(name, value.utf8_lossy()) }
  http.json(refused.status, body.finish())
}
