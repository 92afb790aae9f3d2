import json
import /src/main { with_server }
import ./show {
  Show, channels, channels_in, expect_fired, faders, faders_of, only, race, refusal_in, safes_body,
  show_with_cue_safes, show_with_every_group, show_with_standing_safe, trio, under,
}

with main

test "the standing safes start empty, have no repeats, and only name live channels" {
  with_server(() => {
    show = Show()
    expect show.foh.get("{show.path}/safes").body == `{"channels":[]}`
    expect refusal_in(show.set_safes(show.foh, ["mic"])) == "409 no_live_state"
    expect show.set_safes(show.foh, []).status() == 204

    _ = show.push(show.foh, channels(1, 3))
    expect show.set_safes(show.engineer, ["band", "mic", "band"]).status() == 204
    expect refusal_in(show.set_safes(show.foh, ["mic", "Band", "horn"]))
      == "422 unknown_channel Band"
    for bad in ["\{}", `{"channels":null}`, `{"channels":"all"}`, safes_body([""])] {
      expect show.foh.put("{show.path}/safes", bad).status() == 400
    }

    expect show.safes() == ["band", "mic"]
    expect show.set_safes(show.foh, List.filled(600, "mic"), release: ["band"]).status() == 204
    expect show.safes() == ["mic"] and show.live() == channels(1, 3)
  })
}

test "a recall's entry has its own safe channels, and then the other standing safes" {
  with_server(() => {
    show = show_with_every_group()
    _ = show.set_safes(show.foh, ["mic", "band"])
    own: List<List<Text>> = [[], ["band", "band"], List.filled(512, "band")]
    for at, safe in own {
      expect channels_in(show.recall(show.foh, "Opening", safe)) == channels(1, 3)
      expect show.entry(at + 1).json_at("recall.safe")
        == if at == 0 { `["mic","band"]` } else { json.encode(safe).replace("]", `,"mic"]`) }
    }
  })
}

test "a standing safe is refused as a recall's own is, and doesn't affect a push" {
  with_server(() => {
    show = show_with_every_group()
    _ = show.save(show.foh, "Solo", only("band", 8))
    _ = show.set_safes(show.foh, ["mic"])
    expect show.push(show.foh, channels(9, 5)).status() == 204
    expect channels_in(show.recall(show.foh, "Solo")) == channels(9, 8)

    expect show.push(show.foh, only("band", 5)).status() == 204 and show.safes() == ["mic"]
    scope = faders_of(["band"])
    expect refusal_in(show.recall(show.foh, "Solo", scope: scope)) == "422 unknown_channel mic"
    expect show.set_safes(show.foh, [], release: ["mic"]).status() == 204
    expect show.recall(show.foh, "Solo", scope: scope).status() == 201
  })
}

test "a recall that races new standing safes either keeps them, or comes before them" {
  with_server(() => {
    (show, is_go) = (show_with_standing_safe(), each(false, true))
    (recalled, once_safe) = race(
      () => if is_go { show.go(show.foh, "1") } else { show.recall_faders(show.foh, "A") },
      () => {
        expect show.set_safes(show.spare, ["mic", "keys"]).status() == 204
        show.state()
      },
    )

    was_safe = show.entry(1).json_at("recall.safe") == `["mic","keys"]`
    expect channels_in(recalled) == faders(-35, if was_safe { -600 } else { 0 })
    expect show.live() == channels_in(once_safe)
  })
}

// ## Releasing a standing safe

test "a list of safes can only leave out a standing safe that it releases" {
  with_server(() => {
    show = show_with_cue_safes()
    expect show.set_safes(show.engineer, ["keys"]).status() == 204
    refused = show.set_safes(show.engineer, ["bass"])
    expect_fired(show.go(show.engineer, "1"), 1, trio(-35, -600, -100), "2")
    expect refusal_in(refused) == "409 safe_not_released keys"

    expect show.set_safes(show.engineer, ["keys", "bass"]).status() == 204
    expect refusal_in(show.set_safes(show.engineer, [])) == "409 safe_not_released keys"
    expect refusal_in(show.set_safes(show.engineer, ["bas"])) == "422 unknown_channel bas"
    expect show.set_safes(show.engineer, ["bass"], release: ["keys", "bass", "nobody"]).status()
      == 204
    expect show.engineer.get("{show.path}/safes").body == `{"channels":["bass"]}`
    expect_fired(show.go(show.engineer, "2"), 2, trio(-35, -200, -100), none)
  })
}

test "of two lists of safes at once, one stands until it's released, even once its channel has gone" {
  with_server(() => {
    show = show_with_cue_safes()
    other = each(copy show.engineer, copy show.spare)
    (first, second) =
      race(() => show.set_safes(show.engineer, ["keys"]), () => show.set_safes(other, ["bass"]))

    (winner, won, lost) = if first.status() == 204 {
      ("keys", first, second)
    } else {
      ("bass", second, first)
    }

    expect won.status() == 204 and show.safes() == [winner]
    expect refusal_in(lost) == "409 safe_not_released {winner}"

    expect show.push(show.foh, only("mic", 1)).status() == 204
    expect refusal_in(show.set_safes(show.engineer, [])) == "409 safe_not_released {winner}"
    expect show.set_safes(show.engineer, [], release: ["keys", "bass"]).status() == 204
    expect show.safes().is_empty()
  })
}

test "a refusal names the first standing safe that wasn't released, and releases none" {
  with_server(() => {
    show = show_with_cue_safes()
    _ = show.set_safes(show.engineer, ["keys", "mic", "bass"])
    expect refusal_in(show.set_safes(show.engineer, [], release: ["keys", "Mic"]))
      == "409 safe_not_released mic"
    expect refusal_in(show.set_safes(show.engineer, ["mci"], release: ["keys"]))
      == "422 unknown_channel mci"
    for bad in ["null", `"all"`, `[""]`] {
      body = safes_body([], release: ["x"]).replace(`["x"]`, bad)
      expect show.engineer.put("{show.path}/safes", body).status() == 400
    }

    expect show.safes() == ["keys", "mic", "bass"]
  })
}

test "a release that's retried doesn't end a standing safe that has been set again" {
  with_server(() => {
    show = show_with_cue_safes()
    for _ in 0..2 {
      expect show.set_safes(show.engineer, ["keys"]).status() == 204
      expect show.set_safes(under(show.foh, "s1"), [], release: ["keys"]).status() == 204
    }

    expect show.safes() == ["keys"]
  })
}
