// How a refusal is told to the caller.
import error
import json
import server/http
import ./recall { Reason, Refusal }

table explain(reason: Reason) -> Literal {
  :unknown_channel => "The live state has no such channel."
  :not_in_snapshot => "The snapshot has no such channel."
  :out_of_range    => "A fader or a gain is outside the console's range."
}

pub fn to_error(refusal: Refusal) -> error.Error {
  refused = error.new(422, code: "{refusal.reason}")
  error.with_sentence(refused, explain(refusal.reason), [("channel", refusal.channel)])
}

pub fn safe_not_released(channel: Str) -> error.Error {
  refused = error.new(409, code: "safe_not_released")
  error.with_sentence(refused, "Keep that standing safe, or release it.", [("channel", channel)])
}

pub fn unknown_scene(cue: Str) -> error.Error {
  refused = error.new(422, code: "unknown_scene")
  error.with_sentence(refused, "A cue's scene has no snapshot.", [("cue", cue)])
}

pub fn unknown_channel(cue: Str, channel: Str) -> error.Error {
  refused = error.new(422, code: "unknown_channel")
  why: Literal = "Neither the live state nor the cue's snapshot has that channel."
  error.with_sentence(refused, why, [("cue", cue), ("channel", channel)])
}

pub fn scene_in_use(cue: Str) -> error.Error {
  refused = error.new(409, code: "scene_in_use")
  error.with_sentence(refused, "A cue in the running order uses that scene.", [("cue", cue)])
}

pub fn not_on_standby(standby: Text?) -> error.Error {
  refused = error.new(409, code: "not_on_standby")
  values: List<(Text, Text)> = if standby is some(label) { [("standby", label)] } else { [] }
  error.with_sentence(refused, "That cue isn't on standby.", values)
}

pub fn not_last_recall(last: Int) -> error.Error {
  refused = error.new(409, code: "not_last_recall")
  error.with_sentence(refused, "Only the last recall can be undone.", [("number", "{last}")])
}

pub fn recall_not_loaded(last: Int) -> error.Error {
  refused = error.new(409, code: "recall_not_loaded")
  error.with_sentence(refused, "Load the last recall first.", [("number", "{last}")])
}

pub fn stale_push(highest: Int) -> error.Error {
  refused = error.new(409, code: "stale_push")
  error.with_sentence(refused, "A push that's as new has been accepted.", [
    ("sequence", "{highest}"),
  ])
}

// A 409 that names a recall.
pub fn conflict(why: Literal, code: Literal, number: Int) -> http.Response {
  http.json(409, json.object().put("error", why).put("code", code).put("number", number).finish())
}

// Like `http.json_errors`, but also names the channel, the cue, the recall or the push in question.
pub fn respond(request: http.Request, failure: error.Error) -> http.Response {
  (sentence, values) = failure.sentence() else return http.json_errors(request, failure)
  var body = json.object().put("error", sentence).put("code", failure.client_code())

  // An error's values are all text, so they can't be numbers or null.
  for (name, value) in values {
    body = if name is "number" | "sequence" and value.to_int() is some(number) {
      body.put(name, number)
    } else {
      body.put(name, value)
    }
  }

  if failure.code == "not_on_standby" and values.is_empty() {
    body = body.opt_text("standby", none)
  }

  http.json(failure.status, body.finish())
}
