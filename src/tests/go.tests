import tasks
import server/scenarios { set_peer, wait }
import /src/mix { Channel }
import /src/main { with_server }
import ./show {
  at_one_moment, channel, channels_in, cue, cue_named, cue_refusal_in, expect_conflict,
  expect_fired, expect_not_on_standby, faders, faders_of, race, refusal_in, show_after_go,
  show_with_cue_safes, show_with_standing_safe, standby_in, three_cues, trio, under, with_field,
}

with main

test "GO runs the show from its first cue to its last" {
  with_server(() => {
    show = show_with_standing_safe()
    expect show.cues() == three_cues() and show.standby() == "1"
    expect_fired(show.go(show.foh, "1"), 1, faders(-35, 0), "10")
    expect_fired(show.go(show.engineer, "10"), 2, faders(-35, -200), "2.5")
    expect_fired(show.go(show.engineer, "2.5"), 3, faders(-35, -1200), none)
    expect_not_on_standby(show.go(show.engineer, "2.5"), none)
    expect show.live() == faders(-35, -1200) and show.state().int_at("last_recall") == 3

    first = show.history()
    expect first.text_at("items.0.cue") == "1" and first.text_at("items.0.scene") == "A"
    expect first.json_at("items.0.scope.channels") == `["mic","keys"]`
    expect first.json_at("items.0.safe") == `["mic"]`
  })
}

test "a plain recall keeps the standing safes, has no cue, and leaves the standby" {
  with_server(() => {
    show = show_with_standing_safe()
    plain = show.recall(show.engineer, "B", scope: faders_of(["mic", "keys"]))
    expect plain.status() == 201 and channels_in(plain) == faders(-35, -200)
    expect not plain.contains(`"standby"`) and show.standby() == "1"
    expect show.entry(1).json_at("recall.cue") == "null"

    _ = show.set_safes(show.engineer, [], release: ["mic"])
    expect_fired(show.go(show.foh, "1"), 2, faders(-900, 0), "10")
    expect [1, 2].map(number => show.entry(number).json_at("recall.safe")) == [`["mic"]`, "[]"]
  })
}

test "a refused GO leaves the standby, and the wrong cue is its first refusal" {
  with_server(() => {
    show = show_with_standing_safe()
    expect refusal_in(show.set_standby(show.engineer, "7")) == "422 unknown_cue"
    expect show.set_standby(show.engineer, "2.5").status() == 204
    for label in ["1", "7", "2.5\u{0}"] { expect_not_on_standby(show.go(show.spare, label), "2.5") }
    expect refusal_in(show.go(show.spare, "2.5")) == "409 not_live_console"

    _ = show.push(show.spare, faders(-35, -600))
    expect refusal_in(show.go(show.spare, "2.5")) == "422 out_of_range keys"
    for bad in ["\{}", cue_named(none), cue_named(""), cue_named("x".repeat(33))] {
      expect show.spare.post("{show.path}/go", bad).status() == 400
    }

    expect show.standby() == "2.5" and show.history_size() == 0
  })
}

test "GO leaves a guest's mic alone, and is refused once a standing safe has gone" {
  with_server(() => {
    show = show_with_standing_safe()
    var pushed = faders(-35, -600), loaded = faders(-35, 0)
    pushed["guest"] = Channel { ..channel(0), fader: -50 }
    loaded["guest"] = pushed["guest"]
    _ = show.push(show.foh, pushed)
    expect_fired(show.go(show.foh, "1"), 1, loaded, "10")
    expect show.entry(1).json_at("recall.scope.channels") == `["mic","keys"]`

    expect refusal_in(show.set_safes(show.engineer, ["mic", "Guest"]))
      == "422 unknown_channel Guest"
    expect show.foh.get("{show.path}/safes").json_at("channels") == `["mic"]`
    pushed.retain((label, _) => label != "mic")
    expect show.push(show.foh, pushed).status() == 204
    expect refusal_in(show.go(show.foh, "10")) == "422 unknown_channel mic"
  })
}

test "the running order is edited in mid-show" {
  with_server(() => {
    show = show_with_standing_safe()
    _ = show.go(show.foh, "1")
    edited = [cue("0.5", "C"), cue("1", "A"), cue("10", "B")]
    expect show.set_cues(show.engineer, edited).status() == 204 and show.standby() == "10"
    expect show.set_cues(show.engineer, [cue("1", "A"), cue("1", "B")]).status() == 400
    unsaved = [cue("1", "A"), cue("4", "D"), cue("5", "E")]
    expect cue_refusal_in(show.set_cues(show.engineer, unsaved)) == "422 unknown_scene 4"
    expect show.cues() == edited and show.standby() == "10"
    expect show.set_cues(show.engineer, edited[..2]).status() == 204 and show.standby() is none
  })
}

test "the standby follows its label, so renumbering the cues can repeat a scene" {
  with_server(() => {
    show = show_after_go()
    renumbered = [cue("1", "B", ["mic"]), cue("2", "A", ["mic"]), cue("3", "B", ["mic"])]
    expect show.set_cues(show.engineer, renumbered).status() == 204
    expect_fired(show.go(show.engineer, "2"), 2, trio(-35, 0, -100), "3")
    expect [1, 2].all(number => show.entry(number).text_at("recall.scene") == "A")
  })
}

test "GO uses the snapshot as it is then, and its entry outlasts the cue and the scene" {
  with_server(() => {
    show = show_with_standing_safe()
    scene = show.scene_path("B")
    expect cue_refusal_in(show.engineer.delete(scene)) == "409 scene_in_use 10"
    expect show.save(show.foh, "B", faders(-800, -300)).status() == 204
    _ = show.set_standby(show.engineer, "10")
    expect_fired(show.go(show.foh, "10"), 1, faders(-35, -300), "2.5")

    entry = show.entry(1)
    expect entry.text_at("recall.cue") == "10" and entry.text_at("recall.scene") == "B"
    expect show.set_cues(show.engineer, [cue("1", "A"), cue("2.5", "C")]).status() == 204
    expect show.engineer.delete(scene).status() == 204 and show.entry(1).body == entry.body
  })
}

// ## Retries and failures

test "GO is retried and superseded as a recall is" {
  with_server(() => {
    show = show_with_standing_safe()
    first = show.go(under(show.foh, "g1"), "1")
    expect_fired(first, 1, faders(-35, 0), "10")
    again = show.go(under(show.foh, "g1"), "1")
    expect again.status() == 201 and again.body == first.body and show.standby() == "10"
    expect_conflict(show.push(show.foh, faders(-35, -600), last_recall: 0), "recall_not_loaded", 1)

    expect show.go(show.engineer, "10").status() == 201
    expect_conflict(show.go(under(show.foh, "g1"), "1"), "superseded", 1)
    expect show.standby() == "2.5" and show.history_size() == 2
  })
}

test "a GO's retry has its first reply, and leaves a standby that has been moved since" {
  with_server(() => {
    (show, moved_to) = (show_with_standing_safe(), each(some(Text("1")), none))
    first = show.go(under(show.foh, "g1"), "1")
    _ = show.set_standby(show.engineer, moved_to)
    if moved_to is none { _ = show.set_cues(show.engineer, []) }
    expect show.go(under(show.foh, "g1"), "1").body == first.body
    expect show.standby() == moved_to and show.history_size() == 1
  })
}

test "a GO under the key of another GO fires nothing" {
  with_server(() => {
    show = show_with_cue_safes()
    expect show.go(under(show.foh, "k"), "1").status() == 201
    expect refusal_in(show.go(under(show.foh, "k"), "2")) == "409 key_reused"
    expect show.standby() == "2" and show.history_size() == 1
  })
}

test "a GO that its sender gave up on still fires" {
  with_server(() => {
    show = show_with_cue_safes()
    set_peer("sql", :slow(20ms))
    expect show.go(show.foh.with_timeout(50ms), "1").end is not :status(_)
    wait(5s)
    expect show.live() == trio(-35, 0, -100) and show.standby() == "2"
  })
}

test "whatever fails, GO both recalls and moves the standby, or does neither" {
  set_time_limit(5m)
  with_server(() => {
    show = show_with_standing_safe(spare_max: none)
    _ = simulate(() => show.go(under(show.foh, "g1"), "1"))
    expect at_one_moment() is some("0 -600 1" | "1 0 10")
    expect_fired(show.go(under(show.foh, "g1"), "1"), 1, faders(-35, 0), "10")
    expect show.history_size() == 1 and show.standby() == "10"
  })
}

// ## Races

test "of ten GOs at once, one fires" {
  with_server(() => {
    show = show_with_standing_safe()
    clients = each([copy show.foh, copy show.foh], [copy show.foh, copy show.engineer])
    set_peer("sql", :slow(20ms))
    replies = tasks.map_index(10, i => show.go(clients[i % 2], "1"))
    expect replies.count(reply => reply.status() == 201) == 1
    for reply in replies {
      if reply.status() != 201 { expect_not_on_standby(reply, "10") }
    }

    expect show.history_size() == 1 and show.standby() == "10"
  })
}

test "a GO that races a new running order takes its cue and the next from the same one" {
  with_server(() => {
    (show, cues) = (show_with_standing_safe(), [cue("1", "C"), cue("2", "B"), cue("10", "A")])
    (fired, listed) = race(() => show.go(show.foh, "1"), () => show.set_cues(show.spare, cues))
    expect listed.status() == 204 and show.standby() == standby_in(fired)
    if show.entry(1).text_at("recall.scene") == "A" {
      expect_fired(fired, 1, faders(-35, 0), "10")
    } else {
      expect_fired(fired, 1, faders(-35, -1200), "2")
    }
  })
}

test "a GO that races a skip doesn't undo it" {
  with_server(() => {
    show = show_with_standing_safe()
    (fired, skipped) = race(() => show.go(show.foh, "1"), () => show.set_standby(show.spare, "2.5"))
    if fired.status() != 201 { expect_not_on_standby(fired, "2.5") }
    expect skipped.status() == 204 and show.standby() == "2.5"
    expect show.history_size() == Int(fired.status() == 201)
  })
}

// ## Presses that arrive late

test "a delayed second press of GO doesn't fire a cue that was just undone" {
  with_server(() => {
    show = show_with_cue_safes()
    expect show.go(show.engineer, "1", last_recall: 0).status() == 201
    expect_not_on_standby(show.go(show.engineer, "1", last_recall: 0), "2")
    expect show.undo(show.engineer, 1).status() == 201
    expect_conflict(show.go(show.engineer, "1", last_recall: 0), "recall_not_loaded", 2)
    expect show.live() == trio(-35, -600, -500) and show.standby() == "1"

    for _ in 0..2 {
      expect_fired(show.go(under(show.foh, "g3"), "1", last_recall: 2), 3, trio(-35, 0, -100), "2")
    }
  })
}

test "a GO that was refused as early doesn't fire when its retry is delayed" {
  with_server(() => {
    show = show_with_cue_safes()
    expect_not_on_standby(show.go(under(show.foh, "g2"), "2", last_recall: 0), "1")
    expect show.go(show.engineer, "1").status() == 201
    expect_conflict(show.go(under(show.foh, "g2"), "2", last_recall: 0), "recall_not_loaded", 1)
    expect_conflict(show.go(show.spare, "2", last_recall: 0), "recall_not_loaded", 1)
    expect refusal_in(show.go(show.spare, "2", last_recall: 1)) == "409 not_live_console"
    for bad in ["-1", "null", `"1"`, "1.5", "9223372036854775808"] {
      body = with_field(cue_named("2"), "last_recall", bad)
      expect show.engineer.post("{show.path}/go", body).status() == 400
    }

    expect show.history_size() == 1
  })
}

test "a GO that was refused as early fires if it's sent again after a skip to its cue" {
  with_server(() => {
    show = show_with_cue_safes()
    expect_not_on_standby(show.go(show.engineer, "2", last_recall: 0), "1")
    _ = show.set_standby(show.engineer, "2")
    expect_fired(show.go(show.engineer, "2", last_recall: 0), 1, trio(-35, -200, -300), none)
  })
}

test "a GO that says what it has loaded fires before a recall that it races, or not at all" {
  with_server(() => {
    show = show_with_cue_safes()
    (fired, recalled) = race(
      () => show.go(show.foh, "1", last_recall: 0),
      () => show.recall_faders(show.engineer, "B"),
    )
    if recalled.int_at("number") == 2 {
      expect_fired(fired, 1, trio(-35, 0, -100), "2")
    } else {
      expect_conflict(fired, "recall_not_loaded", 1)
      expect show.standby() == "1"
    }

    expect show.live() == channels_in(recalled)
  })
}

// Each is a recall of some kind, and can leave either cue on standby.
type Interruption = cue | plain_recall | undo
type Interruptions = List<(Interruption, Bool)> where it.size <= 5

test "whatever has been recalled since, no earlier press of GO fires, and a new one does" (
  interruptions: Interruptions,
) {
  set_time_limit(5m)
  with_server(() => {
    show = show_after_go()
    for (interruption, is_first_cue) in interruptions {
      _ = match interruption {
        :cue => show.go(show.engineer, show.standby() else "1")
        :plain_recall => show.recall_faders(show.engineer, "B")
        :undo => show.undo(show.engineer, show.history_size())
      }

      (label, state) = (if is_first_cue { "1" } else { "2" }, show.state())
      _ = show.set_standby(show.engineer, label)
      last = state.int_at("last_recall")
      for earlier in 0..last {
        expect_conflict(show.go(show.foh, label, last_recall: earlier), "recall_not_loaded", last)
      }

      expect show.state().body == state.body and show.standby() == label
    }

    expect show.go(show.foh, show.standby() else "1", last_recall: show.history_size()).status()
      == 201
  })
}
