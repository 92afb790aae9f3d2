// Each refusal's status and whole body, which consoles depend on. turns.tests has `busy`.
import server/scenarios { Reply }
import /src/main { with_server }
import ./show {
  Show, ask_for_key, channels, console_body, cue, lineup, only, refusal_in, show_with_cue_safes,
  trio, under, with_key,
}

with main

fn whole(reply: Reply) -> Text { "{reply.status()} {reply.body}" }

test "a refusal has a name as a string, a number as a number, and an empty standby as null" {
  with_server(() => {
    (show, pushed) = (show_with_cue_safes(), lineup(["7", "mic"], 0))
    expect show.push(show.foh, pushed, sequence: 7).status() == 204
    expect show.set_safes(show.engineer, ["7"]).status() == 204
    expect whole(show.set_safes(show.engineer, []))
      == `409 {"error":"Keep that standing safe, or release it.","code":"safe_not_released","channel":"7"}`
    expect whole(show.push(show.foh, pushed, sequence: 7))
      == `409 {"error":"A push that's as new has been accepted.","code":"stale_push","sequence":7}`
    expect whole(show.go(show.engineer, "2"))
      == `409 {"error":"That cue isn't on standby.","code":"not_on_standby","standby":"1"}`

    _ = show.set_standby(show.engineer, none)
    expect whole(show.go(show.engineer, "1"))
      == `409 {"error":"That cue isn't on standby.","code":"not_on_standby","standby":null}`
  })
}

test "a console that isn't live is told one thing of a push, and another of a GO" {
  with_server(() => {
    (show, pushed) = (show_with_cue_safes(), trio(-35, -600, -500))
    expect show.push(show.spare, pushed).status() == 204
    expect whole(show.push(show.foh, pushed, last_recall: 0))
      == `409 {"error":"Another console has taken over.","code":"not_live_console"}`
    expect whole(show.go(show.foh, "1"))
      == `409 {"error":"Another console is live. Push your state first.","code":"not_live_console"}`
  })
}

test "a refusal says what's missing or out of range" {
  with_server(() => {
    show = Show()
    _ = show.save(show.foh, "Solo", only("mic", 2))
    expect whole(show.recall(show.foh, "Solo"))
      == `409 {"error":"No console has pushed its state yet.","code":"no_live_state"}`
    expect whole(show.push(show.foh, only("mic", 101)))
      == `422 {"error":"A fader or a gain is outside the console's range.","code":"out_of_range","channel":"mic"}`

    _ = show.push(show.foh, channels(1, 3))
    expect whole(show.recall(show.foh, "Duet"))
      == `422 {"error":"That scene has no snapshot.","code":"unknown_scene"}`
    expect whole(show.recall(show.foh, "Solo", safe: ["mci"]))
      == `422 {"error":"The live state has no such channel.","code":"unknown_channel","channel":"mci"}`
    expect whole(show.recall(show.foh, "Solo"))
      == `422 {"error":"The snapshot has no such channel.","code":"not_in_snapshot","channel":"band"}`
  })
}

test "a refusal says what a later recall has ruled out" {
  with_server(() => {
    show = show_with_cue_safes()
    _ = show.go(under(show.foh, "g1"), "1")
    _ = show.undo(show.foh, 1)
    expect whole(show.go(under(show.foh, "g1"), "1"))
      == `409 {"error":"The live state has changed since that recall.","code":"superseded","number":1}`
    expect whole(show.go(show.foh, "1", last_recall: 0))
      == `409 {"error":"Load the last recall first.","code":"recall_not_loaded","number":2}`
    expect whole(show.undo(show.foh, 1))
      == `409 {"error":"Only the last recall can be undone.","code":"not_last_recall","number":2}`
    expect whole(show.undo(show.foh, 2))
      == `409 {"error":"An undo can't be undone.","code":"is_undo"}`
  })
}

test "a refusal says what's wrong with the running order" {
  with_server(() => {
    show = show_with_cue_safes()
    expect whole(show.set_cues(show.foh, [cue("3", "C")]))
      == `422 {"error":"A cue's scene has no snapshot.","code":"unknown_scene","cue":"3"}`
    expect whole(show.set_cues(show.foh, [cue("3", "A", safe: ["mci"])]))
      == `422 {"error":"Neither the live state nor the cue's snapshot has that channel.","code":"unknown_channel","cue":"3","channel":"mci"}`
    expect whole(show.foh.delete(show.scene_path("B")))
      == `409 {"error":"A cue in the running order uses that scene.","code":"scene_in_use","cue":"2"}`
    expect whole(show.set_standby(show.foh, "3"))
      == `422 {"error":"The running order has no such cue.","code":"unknown_cue"}`
  })
}

test "a refusal says what's wrong with a change to the crew or the consoles" {
  with_server(() => {
    show = Show()
    expect whole(show.add_to_crew("nobody"))
      == `409 {"error":"No engineer has that name.","code":"unknown_engineer"}`
    expect whole(show.engineer.delete(show.crew_path(0)))
      == `409 {"error":"A session needs at least one engineer.","code":"last_engineer"}`
    expect whole(show.engineer.post("{show.path}/consoles", console_body(show.foh.name)))
      == `409 {"error":"The session has a console of that name.","code":"taken"}`
  })
}

test "a retry of making a key is told that it was made, and isn't shown it" {
  with_server(() => {
    show = Show()
    (retrying, console_path) = (under(show.engineer, "k1"), show.console_path(show.foh))
    renewed = with_key("renewed", ask_for_key(retrying, console_path))
    expect refusal_in(ask_for_key(retrying, console_path)) == "409 already_done"
    expect renewed.get("{show.path}/console").status() == 200
  })
}
