import tasks
import server/scenarios { Reply, TestClient, set_peer, wait }
import /src/mix { Channels, Level }
import /src/main { with_server }
import ./show {
  Show, ask_for_key, channel, channels, channels_in, cue, expect_conflict, expect_fired, faders,
  only, race, refusal_in, show_after_go, show_with_cue_safes, show_with_every_group,
  show_with_faders, state_body, trio, under, with_field, with_key,
}

with main

test "a console's push replaces the live state, which only a console can push" {
  with_server(() => {
    show = Show()
    expect show.foh.get("{show.path}/state").status() == 404
    expect show.push(show.foh, channels(1, 3)).status() == 204 and show.live() == channels(1, 3)

    fewer = only("band", 100)
    expect show.push(show.foh, fewer).status() == 204
    expect show.push(show.engineer, channels(2, 4)).status() == 401
    expect channels_in(show.foh.get("{show.path}/state")) == fewer
  })
}

test "a push that's out of range or malformed changes nothing" {
  with_server(() => {
    show = Show()
    _ = show.push(show.foh, channels(1, 3))
    for level in [101, -1] {
      refused = show.push(show.foh, channels(2, level))
      expect refused.status() == 422 and refused.text_at("code") == "out_of_range"
      expect refused.text_at("channel") == "band"
    }

    good = state_body(channels(2, 4))
    for bad in [
      state_body(Map()),
      good.replace(`"band"`, `"mic"`),
      good.replace(`"band"`, `""`),
      good.replace(`"mute":false,`, ""),
      good.replace(`"mute"`, `"pan":0,"mute"`),
      good.replace(`"fader":2`, `"fader":2.5`),
    ] {
      expect show.foh.put("{show.path}/state", bad).status() == 400
    }

    expect show.live() == channels(1, 3)
  })
}

test "a push that only reorders the channels is kept" {
  with_server(() => {
    show = show_with_every_group()
    reordered: Channels = Map.of_pairs([("band", channel(3)), ("mic", channel(1))])
    expect show.push(show.foh, reordered).status() == 204
    expect show.live().keys() == ["band", "mic"]
  })
}

// ## Retries

test "whatever fails, a push that's retried under its key doesn't undo the cue after it" {
  set_time_limit(5m)
  with_server(() => {
    show = show_with_every_group(spare_max: none)
    retrying = under(show.foh, "push-1")
    _ = simulate(() => show.push(retrying, channels(9, 5)))
    expect show.push(retrying, channels(9, 5)).status() == 204
    expect channels_in(show.recall(show.engineer, "Opening", safe: ["mic"])) == channels(9, 4)

    expect show.push(retrying, channels(9, 5)).status() == 204
    expect show.live() == channels(9, 4)
  })
}

test "for a day, a retry doesn't take the live state back from a spare, or restore a snapshot" {
  with_server(() => {
    show = show_with_every_group()
    (path, body) =
      (each("{show.path}/state", show.scene_path("Opening")), state_body(channels(9, 5)))
    retrying = under(show.foh, "push-1")
    expect retrying.put(path, body).status() == 204

    // The same engineer made both consoles' keys, but each console has its own idempotency keys.
    from_spare = under(show.spare, "push-1")
    expect from_spare.put(path, state_body(channels(6, 8))).status() == 204
    saved = show.spare.get(path)
    expect channels_in(saved) == channels(6, 8)

    wait(23h + 59m)
    expect retrying.put(path, body).status() == 204
    expect retrying.put(path, state_body(channels(7, 7))).text_at("code") == "key_reused"
    expect show.spare.get(path).body == saved.body
  })
}

// ## Pushes that say which recall they have loaded

test "a push is refused until its console has loaded an engineer's cue" {
  with_server(() => {
    show = show_with_faders()
    expect show.state().int_at("last_recall") == 0
    _ = show.recall_faders(show.engineer, "A")
    expect_conflict(show.push(show.foh, faders(-40, -600), last_recall: 0), "recall_not_loaded", 1)
    expect show.live() == faders(-35, 0) and show.state().int_at("last_recall") == 1

    expect show.push(show.foh, faders(-40, 0), last_recall: 1).status() == 204
    expect show.live() == faders(-40, 0) and show.state().int_at("last_recall") == 1
  })
}

test "a push is held to the last recall, and a spare's is refused unless it leaves the field out" {
  with_server(() => {
    (show, pushed) = (show_with_faders(), faders(-35, -600))
    _ = show.recall_faders(show.engineer, "A")
    for number in [0, 2, Int.max_value()] {
      expect_conflict(show.push(show.foh, pushed, last_recall: number), "recall_not_loaded", 1)
      expect refusal_in(show.push(show.spare, pushed, last_recall: number))
        == "409 not_live_console"
    }

    for bad in ["-1", `"1"`, "null", "1.5", "true", "[1]"] {
      body = with_field(state_body(pushed), "last_recall", bad)
      expect show.spare.put("{show.path}/state", body).status() == 400
    }

    expect show.is_live(show.foh) and show.live() == faders(-35, 0)
    expect show.push(show.spare, pushed).status() == 204 and show.is_live(show.spare)
    snapshot = with_field(state_body(pushed), "last_recall", "1")
    expect show.spare.put(show.scene_path("A"), snapshot).status() == 400
  })
}

test "a session's first push has loaded recall 0" {
  with_server(() => {
    show = Show()
    expect_conflict(show.push(show.foh, channels(1, 3), last_recall: 1), "recall_not_loaded", 0)
    expect show.foh.get("{show.path}/state").status() == 404
    expect show.push(show.foh, channels(1, 3), last_recall: 0).status() == 204
  })
}

test "a push that was kept can be retried after a cue, and one that was refused can be mended" {
  with_server(() => {
    show = show_with_faders()
    expect show.push(under(show.foh, "p1"), faders(-40, -600), last_recall: 0).status() == 204
    _ = show.recall_faders(show.engineer, "A")
    expect show.push(under(show.foh, "p1"), faders(-40, -600), last_recall: 0).status() == 204
    expect show.live() == faders(-40, 0)

    for _ in 0..2 {
      refused = show.push(under(show.foh, "p2"), faders(-45, -600), last_recall: 0)
      expect_conflict(refused, "recall_not_loaded", 1)
    }

    expect show.push(under(show.foh, "p2"), faders(-45, 0), last_recall: 1).status() == 204
    expect show.live() == faders(-45, 0)
  })
}

test "a push that says what it has loaded never undoes a cue that it races" {
  with_server(() => {
    show = show_with_faders()
    console = each(copy show.foh, copy show.spare)
    (recalled, pushed) = race(
      () => show.recall_faders(show.engineer, "A"),
      () => show.push(console, faders(-40, -600), last_recall: 0),
    )

    if console.name == show.spare.name {
      expect refusal_in(pushed) == "409 not_live_console"
    } else if pushed.status() != 204 {
      expect_conflict(pushed, "recall_not_loaded", 1)
    }

    expect channels_in(recalled) == faders(if pushed.status() == 204 { -40 } else { -35 }, 0)
    expect show.live() == channels_in(recalled)
  })
}

// ## Taking over

test "the main console's usual push doesn't take the show back from the spare" {
  with_server(() => {
    show = show_after_go()
    expect show.push(show.spare, trio(-1, -600, -500)).status() == 204
    refused = [1, 0].map(loaded => show.push(show.foh, trio(-35, -600, -500), last_recall: loaded))
    expect show.is_live(show.spare)
    expect refused.all(reply => refusal_in(reply) == "409 not_live_console")
    expect_fired(show.go(show.spare, "2"), 2, trio(-1, -200, -300), none)
    expect show.push(show.foh, trio(-35, -600, -500)).status() == 204 and show.is_live(show.foh)
  })
}

test "a takeover stands, even if it races the main console's usual push" {
  with_server(() => {
    show = show_with_cue_safes()
    (taken, usual) = race(
      () => show.push(show.spare, trio(-1, -600, -500)),
      () => show.push(show.foh, trio(-40, -600, -500), last_recall: 0),
    )

    expect taken.status() == 204 and show.is_live(show.spare)
    expect show.live() == trio(-1, -600, -500)
    expect usual.status() == 204 or refusal_in(usual) == "409 not_live_console"
  })
}

// ## Pushes that arrive late

// Pushes the mix that `show_with_cue_safes` starts with, but with the mic moved.
fn Show.push_mic(
  self,
  by: TestClient,
  mic: Level,
  sequence: Int?,
  last_recall: Int? = none,
) -> Reply {
  @push(by, trio(mic, -600, -500), last_recall, sequence)
}

fn Show.mic(self) -> Level { @live()["mic"].fader }

fn expect_stale(reply: Reply, highest: Int) {
  expect refusal_in(reply) == "409 stale_push" and reply.json_at("sequence") == "{highest}"
}

test "a push that arrives late doesn't move a safe mic" {
  with_server(() => {
    show = show_with_cue_safes()
    expect show.push_mic(show.foh, -20, sequence: 8, last_recall: 0).status() == 204
    for sequence in [7, 8] { expect_stale(show.push_mic(show.foh, -900, sequence), 8) }
    expect_fired(show.go(show.engineer, "1"), 1, trio(-20, 0, -100), "2")

    expect_stale(show.push_mic(show.foh, -35, sequence: 7, last_recall: 0), 8)
    expect_conflict(
      show.push_mic(show.foh, -35, sequence: 9, last_recall: 0),
      "recall_not_loaded",
      1,
    )
    for _ in 0..2 {
      expect show.push_mic(under(show.foh, "p9"), -35, sequence: 9, last_recall: 1).status() == 204
    }
  })
}

test "a push is only late beside those since its console became live, and the newest of a race wins" {
  with_server(() => {
    show = show_with_cue_safes()
    expect show.push_mic(show.foh, -35, sequence: 8).status() == 204
    expect show.push_mic(show.foh, -35, sequence: none).status() == 204
    expect_stale(show.push_mic(show.foh, -35, sequence: 8), 8)

    expect show.push_mic(show.spare, -35, sequence: 1).status() == 204
    expect refusal_in(show.push_mic(show.foh, -35, sequence: 2, last_recall: 0))
      == "409 not_live_console"
    expect show.push_mic(show.foh, -35, sequence: 2).status() == 204

    // Each stride sends all twenty, in another order.
    stride = each(1, 7, 19)
    set_peer("sql", :slow(20ms))
    replies = tasks.map_index(20, i => {
      sequence = 11 + i * stride % 20
      show.push_mic(show.foh, -sequence, sequence)
    })

    expect replies.all(reply => reply.status() == 204 or refusal_in(reply) == "409 stale_push")
    expect show.mic() == -30

    body = state_body(trio(-35, -600, -500))
    for bad in ["-1", "null", `"31"`, "31.5", "9223372036854775808"] {
      expect show.foh.put("{show.path}/state", with_field(body, "sequence", bad)).status() == 400
    }

    expect show.foh.put(show.scene_path("A"), with_field(body, "sequence", "31")).status() == 400
  })
}

test "a push's refusals come in order, and none of them raises the highest sequence" {
  with_server(() => {
    show = show_after_go()
    _ = show.push_mic(show.foh, -20, sequence: 8)
    expect refusal_in(show.push_mic(show.spare, 101, sequence: 7, last_recall: 0))
      == "409 not_live_console"
    expect_stale(show.push_mic(show.foh, 101, sequence: 7, last_recall: 0), 8)
    expect_conflict(
      show.push_mic(show.foh, 101, sequence: 99, last_recall: 0),
      "recall_not_loaded",
      1,
    )
    for console in [show.foh, show.spare] {
      expect refusal_in(show.push_mic(console, 101, sequence: 99)) == "422 out_of_range mic"
    }

    expect_stale(show.push_mic(show.foh, -900, sequence: 8), 8)
    expect show.mic() == -20 and not show.state().contains(`"sequence"`)
    expect show.push_mic(show.foh, -21, sequence: 9).status() == 204
  })
}

test "a takeover without a sequence forgets the highest, even the largest that there can be" {
  with_server(() => {
    (show, largest) = (show_with_cue_safes(), Int.max_value())
    expect show.push_mic(show.foh, -20, largest).status() == 204
    expect_stale(show.push_mic(show.foh, -900, largest), largest)
    expect show.push_mic(show.spare, -1, sequence: none).status() == 204
    expect show.push_mic(show.spare, -2, sequence: 0).status() == 204
    expect_stale(show.push_mic(show.spare, -3, sequence: 0), 0)
  })
}

// A console's nth push has the mic at -nth. The network may drop, repeat or reorder them.
type Nth = Int where 0 <= it <= 7
type Arrival = push(nth: Nth, says_loaded: Bool) | cue | undo | new_safes | new_cues | new_key
type Arrivals = List<Arrival> where it.size <= 10

test "however pushes are reordered, and whatever comes between, a safe mic is as in the newest" (
  arrivals: Arrivals,
) {
  set_time_limit(5m)
  with_server(() => {
    show = show_with_cue_safes()
    var console = copy show.foh, mic = -35, newest = -1
    for arrival in arrivals + [Arrival.cue] {
      last_recall = show.state().int_at("last_recall")
      match arrival {
        :push(nth, says_loaded) => {
          _ = show.push_mic(console, -nth, nth, if says_loaded { last_recall } else { none })
          newest = max(newest, nth)
          mic = -newest
        }
        :cue => expect channels_in(show.recall_faders(console, "A"))["mic"].fader == mic
        :undo => _ = show.undo(show.engineer, last_recall)
        :new_safes => _ = show.set_safes(show.engineer, ["bass"])
        :new_cues => {
          expect show.set_cues(show.engineer, [cue("1", "B", safe: ["mic"])]).status() == 204
        }
        :new_key =>
          console = with_key("FOH", ask_for_key(show.engineer, show.console_path(console)))
      }

      expect show.mic() == mic
    }
  })
}
