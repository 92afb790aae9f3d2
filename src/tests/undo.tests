import tasks
import server/scenarios { set_peer }
import /src/mix { Channel }
import /src/main { with_server }
import ./show {
  Show, ask_for_key, at_one_moment, channel, channels, channels_in, cue, expect_conflict,
  expect_fired, expect_not_on_standby, faders, faders_of, lineup, race, refusal_in, show_after_go,
  show_with_cue_safes, show_with_every_group, standby_in, trio, under, with_key,
}

with main

test "an undo restores the mix and the standby, and is listed in the history" {
  with_server(() => {
    show = show_after_go()
    expect_fired(show.undo(show.engineer, 1), 2, trio(-35, -600, -500), "1")
    expect show.live() == trio(-35, -600, -500)
    expect show.state().int_at("last_recall") == 2 and show.standby() == "1"

    (first, second) = (show.entry(1), show.entry(2))
    expect first.text_at("recall.cue") == "1" and first.json_at("recall.undoes") == "null"
    expect second.json_at("recall.undoes") == "1" and second.json_at("recall.cue") == "null"
    expect second.text_at("recall.scene") == "A" and second.json_at("recall.safe") == `["mic"]`
    expect second.json_at("recall.scope") == `{"channels":["mic","keys","bass"],"groups":["fader"]}`
    expect channels_in(second, "before") == trio(-35, 0, -100)
    expect channels_in(second, "after") == trio(-35, -600, -500)
    expect show.history().json_at("items.1") == second.json_at("recall")

    expect_fired(show.go(show.engineer, "1"), 3, trio(-35, 0, -100), "2")
  })
}

test "an undo takes back what was pushed in its scope, and keeps the rest" {
  with_server(() => {
    show = show_after_go()
    var mixed = trio(-20, -50, -100)
    mixed["keys"].mute = true
    mixed["guest"] = Channel { ..channel(0), fader: -70 }
    expect show.push(show.foh, mixed).status() == 204

    mixed["keys"].fader = -600
    mixed["bass"].fader = -500
    expect_fired(show.undo(show.foh, 1), 2, mixed, "1")
    expect show.entry(2).text_at("recall.by_name") == "ann's FOH"
  })
}

test "undoing a plain recall leaves the standby, and the channels that were out of scope" {
  with_server(() => {
    show = show_with_cue_safes()
    _ = show.set_standby(show.engineer, "2")
    recalled = show.recall(show.engineer, "A", scope: faders_of(["keys"]))
    expect channels_in(recalled) == trio(-35, 0, -500)
    _ = show.push(show.foh, trio(-35, 0, -450))
    expect_fired(show.undo(show.engineer, 1), 2, trio(-35, -600, -450), "2")
    expect show.standby() == "2"
  })
}

test "an undo works after its cue and its snapshot have gone" {
  with_server(() => {
    show = show_after_go()
    expect show.set_cues(show.engineer, [cue("2", "B", safe: ["mic"])]).status() == 204
    expect show.engineer.delete(show.scene_path("A")).status() == 204
    expect_fired(show.undo(show.engineer, 1), 2, trio(-35, -600, -500), "2")
    expect show.entry(2).text_at("recall.scene") == "A" and show.standby() == "2"
  })
}

test "a channel is safe in an undo if it was in the recall, or is a standing safe now" {
  with_server(() => {
    show = show_with_cue_safes()
    _ = show.set_safes(show.engineer, ["bass"])
    expect_fired(show.go(show.foh, "1"), 1, trio(-35, 0, -500), "2")
    _ = show.push(show.foh, trio(-20, -50, -450))
    is_keys_safe = each(false, true)
    standing: List<Text> = if is_keys_safe { ["keys", "mic"] } else { [] }
    _ = show.set_safes(show.engineer, standing, release: ["bass"])
    restored = trio(-20, if is_keys_safe { -50 } else { -600 }, -450)
    expect_fired(show.undo(show.foh, 1), 2, restored, "1")
    expect show.entry(2).json_at("recall.safe")
      == if is_keys_safe { `["mic","bass","keys"]` } else { `["mic","bass"]` }
  })
}

test "an undo restores every group, after a replaced snapshot and with a full safe list" {
  with_server(() => {
    show = show_with_every_group()
    _ = show.push(show.foh, lineup(["mic", "band", "horn"], 1))
    _ = show.set_safes(show.foh, ["horn"])
    _ = show.recall(show.foh, "Opening", safe: List.filled(512, "mic"))
    _ = show.save(show.foh, "Opening", channels(6, 8))
    _ = show.push(show.foh, lineup(["horn", "band", "mic"], 10))

    undone = show.undo(show.foh, 1)
    var expected = lineup(["horn", "band", "mic"], 10)
    expected["band"] = channel(1)
    expect_fired(undone, 2, expected, none)
    expect channels_in(undone).keys() == ["horn", "band", "mic"]

    listed = show.history()
    expect listed.int_at("items.1.safe.size") == 513
    expect listed.json_at("items.1.safe") == listed.json_at("items.0.safe")
  })
}

test "undoing a GO puts its label on standby, wherever the standby and the cue have moved" {
  with_server(() => {
    show = show_after_go()
    reordered = [cue("0.5", "A"), cue("2", "A"), cue("1", "B")]
    expect show.set_cues(show.engineer, reordered).status() == 204
    _ = show.set_standby(show.engineer, each(some(Text("0.5")), none))
    first = show.undo(under(show.foh, "u1"), 1)
    expect_fired(first, 2, trio(-35, -600, -500), "1")
    expect show.standby() == "1" and show.entry(2).text_at("recall.scene") == "A"

    _ = show.set_standby(show.engineer, "2")
    expect show.undo(under(show.foh, "u1"), 1).body == first.body and show.standby() == "2"
  })
}

// ## Refusals

test "only the last recall can be undone, and not if it's an undo" {
  with_server(() => {
    show = show_with_cue_safes()
    for number in [0, 1] {
      expect_conflict(show.undo(show.engineer, number), "not_last_recall", 0)
    }

    _ = show.go(show.engineer, "1")
    expect_fired(show.go(show.engineer, "2"), 2, trio(-35, -200, -300), none)
    for number in [1, 0, -1, 3, Int.max_value()] {
      expect_conflict(show.undo(show.engineer, number), "not_last_recall", 2)
    }

    expect_fired(show.undo(show.engineer, 2), 3, trio(-35, 0, -100), "2")
    for client in [show.engineer, show.spare] {
      expect_conflict(show.undo(client, 2), "not_last_recall", 3)
      expect refusal_in(show.undo(client, 3)) == "409 is_undo"
    }

    expect show.history_size() == 3

    // That comes before `no_live_state` too.
    empty = Show("bo")
    expect_conflict(empty.undo(empty.foh, 0), "not_last_recall", 0)
  })
}

test "a refused undo changes nothing" {
  with_server(() => {
    show = show_after_go()
    expect show.push(show.foh, faders(-35, 0)).status() == 204
    expect refusal_in(show.undo(show.engineer, 1)) == "422 unknown_channel bass"
    for bad in [
      "\{}",
      `{"number":null}`,
      `{"number":"1"}`,
      `{"number":1.5}`,
      `{"number":9223372036854775808}`,
    ] {
      expect show.engineer.post("{show.path}/undo", bad).status() == 400
    }

    expect show.undo(Show.run_by(show.engineer).foh, 1).status() == 404
    expect show.live() == faders(-35, 0)
    expect show.standby() == "2" and show.history_size() == 1
  })
}

test "an undo is held to the range of a spare that has taken over" {
  with_server(() => {
    show = show_with_cue_safes()
    _ = show.push(show.foh, trio(-35, -1200, -500))
    _ = show.go(show.foh, "1")
    _ = show.push(show.spare, trio(-20, 0, -100))
    for client in [show.spare, show.engineer] {
      expect refusal_in(show.undo(client, 1)) == "422 out_of_range keys"
    }

    expect show.standby() == "2" and show.history_size() == 1
    _ = show.set_safes(show.engineer, ["keys"])
    expect_fired(show.undo(show.spare, 1), 2, trio(-20, 0, -500), "1")
    expect show.is_live(show.spare)
  })
}

test "an undo is refused once a channel that was only safe in the recall has gone" {
  with_server(() => {
    show = show_with_every_group()
    _ = show.push(show.foh, lineup(["mic", "band", "horn"], 1))
    _ = show.recall(show.foh, "Opening", safe: ["horn"])
    _ = show.push(show.foh, channels(2, 4))
    expect refusal_in(show.undo(show.foh, 1)) == "422 unknown_channel horn"
  })
}

// ## Retries and failures

test "an undo is sent, retried and superseded as GO is" {
  with_server(() => {
    show = show_after_go()
    expect_conflict(show.undo(show.spare, 5), "not_last_recall", 1)
    expect refusal_in(show.undo(show.spare, 1)) == "409 not_live_console"

    first = show.undo(under(show.foh, "u1"), 1)
    expect_fired(first, 2, trio(-35, -600, -500), "1")
    again = show.undo(under(show.foh, "u1"), 1)
    expect again.status() == 201 and again.body == first.body
    expect_conflict(show.push(show.foh, trio(-35, 0, -100), last_recall: 1), "recall_not_loaded", 2)

    expect show.go(show.engineer, "1").status() == 201
    expect_conflict(show.undo(under(show.foh, "u1"), 1), "superseded", 2)
    expect show.standby() == "2" and show.history_size() == 3
  })
}

test "a GO's retry isn't fired again after an undo, nor is the undo's under a later key" {
  with_server(() => {
    show = show_with_cue_safes()
    console_path = show.console_path(show.foh)
    _ = show.go(under(show.foh, "g1"), "1")
    first = show.undo(under(show.foh, "u1"), 1)
    if each(false, true) { _ = show.engineer.delete("{console_path}/key") }
    renewed = with_key("renewed", ask_for_key(show.engineer, console_path))
    expect_conflict(show.go(under(renewed, "g1"), "1"), "superseded", 1)
    expect show.undo(under(renewed, "u1"), 1).body == first.body
    expect standby_in(renewed.get("{show.path}/cues")) == "1" and show.history_size() == 2
  })
}

test "whatever fails, an undo restores both the mix and the standby, or neither" {
  set_time_limit(5m)
  with_server(() => {
    show = show_after_go()
    _ = simulate(() => show.undo(under(show.foh, "u1"), 1))
    expect at_one_moment() is some("1 0 2" | "2 -600 1")
    expect_fired(show.undo(under(show.foh, "u1"), 1), 2, trio(-35, -600, -500), "1")
    expect show.history_size() == 2 and show.standby() == "1"
  })
}

test "an undo that outlives its connection is applied whole, and once" {
  with_server(() => {
    show = show_after_go()
    reset = "random_fault(step, 1), random_fault(step, 3), order(3279641472), dice(14604)"
    _ = simulate(replay: reset, () => show.undo(under(show.foh, "u1"), 1))
    var seen = List<Text?>()
    for _ in 0..20 { seen.push(at_one_moment()) }
    expect seen.all(moment => moment is some("1 0 2" | "2 -600 1"))
    expect_fired(show.undo(under(show.foh, "u1"), 1), 2, trio(-35, -600, -500), "1")
    expect show.history_size() == 2
  })
}

// Any edit can make that replay miss the undo, so this one hangs up by the clock.
test "an undo whose sender hangs up is applied whole, and once" {
  with_server(() => {
    show = show_after_go()
    set_peer("sql", :slow(20ms))
    expect show.undo(under(show.foh, "u1").with_timeout(50ms), 1).end is not :status(_)
    var seen = List<Text?>()
    for _ in 0..20 { seen.push(at_one_moment()) }
    seen.dedup()
    expect seen == [some("1 0 2"), some("2 -600 1")]
    expect_fired(show.undo(under(show.foh, "u1"), 1), 2, trio(-35, -600, -500), "1")
    expect show.history_size() == 2
  })
}

// ## Races

test "of ten undos at once, one is applied" {
  with_server(() => {
    show = show_after_go()
    clients = each([copy show.engineer, copy show.engineer], [copy show.foh, copy show.engineer])
    set_peer("sql", :slow(20ms))
    replies = tasks.map_index(10, i => show.undo(clients[i % 2], 1))
    expect replies.count(reply => reply.status() == 201) == 1
    for reply in replies {
      if reply.status() != 201 { expect_conflict(reply, "not_last_recall", 2) }
    }

    expect show.history_size() == 2 and show.standby() == "1"
  })
}

test "when an undo races the next GO, one of them is refused" {
  with_server(() => {
    show = show_after_go()
    (undone, fired) = race(() => show.undo(show.foh, 1), () => show.go(show.foh, "2"))
    if undone.status() == 201 {
      expect_not_on_standby(fired, "1")
      expect show.live() == trio(-35, -600, -500) and show.standby() == "1"
    } else {
      expect_conflict(undone, "not_last_recall", 2)
      expect show.live() == trio(-35, -200, -300) and show.standby() is none
    }

    expect show.history_size() == 2
  })
}

test "an undo that races the removal of its cue doesn't leave that on standby" {
  with_server(() => {
    show = show_after_go()
    (undone, listed) =
      race(() => show.undo(show.foh, 1), () => show.set_cues(show.spare, [cue("2", "B")]))
    expect listed.status() == 204 and channels_in(undone) == trio(-35, -600, -500)
    expect (standby_in(undone) else "", show.standby() else "") is ("1", "") | ("2", "2")
  })
}

test "an undo that races new standing safes either keeps them, or comes before them" {
  with_server(() => {
    show = show_after_go()
    (undone, once_safe) = race(
      () => show.undo(show.foh, 1),
      () => {
        expect show.set_safes(show.spare, ["keys"]).status() == 204
        show.state()
      },
    )

    was_safe = show.entry(2).json_at("recall.safe") == `["mic","keys"]`
    expect channels_in(undone) == trio(-35, if was_safe { 0 } else { -600 }, -500)
    expect show.live()["keys"] == channels_in(once_safe)["keys"]
  })
}

test "a push that says what it has loaded never overwrites an undo that it races" {
  with_server(() => {
    show = show_after_go()
    (undone, pushed) = race(
      () => show.undo(show.engineer, 1),
      () => show.push(show.foh, trio(-20, 0, -100), last_recall: 1),
    )
    if pushed.status() != 204 { expect_conflict(pushed, "recall_not_loaded", 2) }
    expect channels_in(undone) == trio(if pushed.status() == 204 { -20 } else { -35 }, -600, -500)
    expect show.live() == channels_in(undone)
  })
}
