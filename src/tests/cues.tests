import error
import /src/mix { Label }
import /src/main { with_server }
import ./show {
  Scope, Show, all_faders, cue, cue_named, cue_refusal_in, faders_of, lineup, only, order_body,
  race, refusal_in, run_sql, show_with_cue_safes, show_with_faders, show_with_standing_safe,
  three_cues,
}

with main

test "the running order starts empty, and is returned as it was sent" {
  with_server(() => {
    show = show_with_faders()
    expect show.engineer.get("{show.path}/cues").body == `{"cues":[],"standby":null}`

    expect show.save(show.foh, "A", lineup(["a", "y", "z"], 0)).status() == 204
    repeats = Scope { channels: ["z", "a", "z"], groups: [] }
    sent = [
      cue("b", "B"),
      cue("NULL", "A"),
      cue("B", "B"),
      cue("a\n\"🎤", "A", ["y", "y"], repeats),
    ]
    expect show.set_cues(show.spare, sent).status() == 204
    expect show.foh.get("{show.path}/cues").body
      == "\{\"cues\":[{sent.join(",")}],\"standby\":null}"
    expect show.set_cues(show.engineer, []).status() == 204 and show.cues().is_empty()
  })
}

test "a running order that's malformed, or has a scene with no snapshot, changes nothing" {
  with_server(() => {
    (show, good) = (show_with_standing_safe(), order_body([cue("1", "A")]))
    for bad in [
      order_body([cue("1", "A"), cue("2", "D"), cue("1", "B")]),
      order_body([cue("", "A")]),
      order_body([cue("é".repeat(16) + "x", "A")]),
      order_body([cue("a\u{0}b", "A")]),
      order_body([cue("1", "")]),
      good.replace(`,"safe":[]`, ""),
      good.replace(`"safe"`, `"note":"","safe"`),
      good.replace(`"groups"`, `"note":"","groups"`),
      good.replace(`"all"`, `"none"`),
      "\{}",
    ] {
      expect show.foh.put("{show.path}/cues", bad).status() == 400
    }

    unsaved = [cue("1", "A"), cue("4", "D"), cue("5", "E")]
    expect cue_refusal_in(show.set_cues(show.engineer, unsaved)) == "422 unknown_scene 4"
    expect cue_refusal_in(show.set_cues(show.engineer, [cue("5", "E"), cue("4", "D")]))
      == "422 unknown_scene 5"
    expect show.cues() == three_cues() and show.standby() == "1"
  })
}

test "a running order has up to 1,000 cues" {
  with_server(() => {
    show = show_with_faders()
    cues = List.filled_by(1_001, i => cue(i.zero_pad(32), "A"))
    expect show.set_cues(show.engineer, cues[1..]).status() == 204
    expect show.set_cues(show.engineer, cues).status() == 400
    expect show.cues() == cues[1..]
  })
}

test "a snapshot can't be deleted until no cue uses it" {
  with_server(() => {
    show = show_with_faders()
    scene = show.scene_path("B")
    _ = show.set_cues(show.engineer, [cue("1", "A"), cue("9", "B"), cue("10", "B")])
    expect cue_refusal_in(show.foh.delete(scene)) == "409 scene_in_use 9"
    expect show.capture(show.foh, "B").status() == 204
    expect run_sql(["delete from snapshot"]) fails error.Error { status: 409, .. }

    _ = show.set_cues(show.engineer, [cue("1", "A")])
    expect show.foh.delete(scene).status() == 204
  })
}

test "when a new cue races the deletion of its snapshot, one of them is refused" {
  with_server(() => {
    show = show_with_faders()
    scene = show.scene_path("B")
    (listed, deleted) =
      race(() => show.set_cues(show.foh, [cue("1", "B")]), () => show.spare.delete(scene))
    if listed.status() == 204 {
      expect cue_refusal_in(deleted) == "409 scene_in_use 1" and show.foh.get(scene).status() == 200
    } else {
      expect cue_refusal_in(listed) == "422 unknown_scene 1"
      expect deleted.status() == 204 and show.cues().is_empty()
    }
  })
}

// ## A cue's channels

test "a cue with a mistyped channel is refused when it's saved, unless its snapshot has that one" {
  with_server(() => {
    show = show_with_cue_safes()
    order = show.cues()
    (first, second) = (cue("1", "A", safe: ["mic"]), cue("2", "B", safe: ["mci"]))
    refused = show.set_cues(show.engineer, [first, second])
    expect refused.status() == 422 and cue_refusal_in(refused) == "422 unknown_channel mci 2"

    mistyped = cue("1", "A", safe: ["mic"], scope: faders_of(["keys", "Bass"]))
    expect cue_refusal_in(show.set_cues(show.engineer, [mistyped, second]))
      == "422 unknown_channel Bass 1"
    expect cue_refusal_in(show.set_cues(show.engineer, [mistyped, cue("2", "Z", safe: ["mci"])]))
      == "422 unknown_scene 2"
    expect cue_refusal_in(show.set_cues(show.engineer, [second])) == "422 unknown_channel mci 2"
    expect show.cues() == order and show.standby() == "1"

    expect show.save(show.foh, "C", only("guest", 0)).status() == 204
    guest = faders_of(["guest"])
    (from_a, from_c) = (cue("1", "A", ["mic"], guest), cue("1", "C", ["mic"], guest))
    expect cue_refusal_in(show.set_cues(show.engineer, [from_a])) == "422 unknown_channel guest 1"
    expect show.set_cues(show.engineer, [from_c]).status() == 204
    expect refusal_in(show.go(show.engineer, "1")) == "422 unknown_channel guest"
  })
}

test "a cue's channel may have an odd name, and a saved cue stays when that channel goes" {
  with_server(() => {
    show = show_with_cue_safes()
    odd: List<Label> = ["NULL", `a,"b"\{c}`, " ", "🎤", "a\nb", "\u{10}"]
    expect show.save(show.foh, "C", lineup(odd, 0)).status() == 204
    cues = [cue("1", "C", safe: ["bass"], scope: faders_of(odd))]
    expect show.set_cues(show.engineer, cues).status() == 204
    of_a_bus = cue("1", "C", scope: faders_of(["wedge"]))
    expect cue_refusal_in(show.set_cues(show.engineer, [of_a_bus])) == "422 unknown_channel wedge 1"

    expect show.push(show.foh, only("mic", 0)).status() == 204
    expect show.capture(show.foh, "C").status() == 204
    expect show.cues() == cues and show.standby() == "1"
    expect refusal_in(show.go(show.foh, "1")) == "422 unknown_channel bass"
    expect cue_refusal_in(show.set_cues(show.engineer, [cue("1", "C", scope: faders_of([" "]))]))
      == "422 unknown_channel   1"
  })
}

// Each channel is named for the places that have it.
const places: List<Label> = ["live", "A", "B", "A once", "another show", "nowhere"]

test "wherever a cue names a channel, it's saved only if that's live or in the cue's own snapshot" {
  with_server(() => {
    (show, other, is_pushed) = (Show(), Show("bo"), each(false, true))
    if is_pushed { _ = show.push(show.foh, lineup(["mic", "live"], 1)) }
    _ = other.push(other.foh, lineup(["mic", "another show"], 1))
    _ = show.save(show.foh, "A", lineup(["mic", "A once"], 2))
    for scene in ["A", "B"] {
      _ = other.save(other.foh, scene, lineup(["mic", "another show"], 2))
      _ = show.save(show.foh, scene, lineup(["mic", scene], 2))
    }

    var saved = List<Text>()
    for scene in ["A", "B"] {
      for name in places {
        for (scope, safe) in ways_to_name(name) {
          // The cue comes second, and has the lower label.
          cues = [
            cue("9", "B", safe: ["mic"], scope: faders_of(["B"])),
            cue("1", scene, safe, scope),
          ]
          reply = show.set_cues(show.engineer, cues)
          if name == scene or (name == "live" and is_pushed) {
            expect reply.status() == 204
            saved = copy cues
          } else {
            expect reply.status() == 422 and cue_refusal_in(reply) == "422 unknown_channel {name} 1"
          }

          expect show.cues() == saved
        }
      }
    }
  })
}

// Returns scopes and safe lists that have this channel.
fn ways_to_name(name: Label) -> List<(Scope, List<Text>)> {
  listed: List<Text> = ["mic", copy name]
  [
    (faders_of(listed), []),
    (all_faders, copy listed),
    (faders_of(["mic"]), copy listed),
    (faders_of(listed), copy listed),
  ]
}

// ## The standby

test "the standby is set to a cue or to null, and that moves no fader" {
  with_server(() => {
    show = show_with_standing_safe()
    (path, state) = ("{show.path}/standby", show.state().body)
    expect show.set_standby(show.spare, "2.5").status() == 204
    expect refusal_in(show.set_standby(show.engineer, "2.50")) == "422 unknown_cue"
    for bad in [
      "\{}",
      `{"cue":1}`,
      cue_named(""),
      cue_named("x".repeat(33)),
      cue_named("a\u{0}b"),
    ] {
      expect show.foh.put(path, bad).status() == 400
    }

    expect show.standby() == "2.5"
    expect show.set_standby(show.engineer, none).status() == 204 and show.standby() is none
    expect show.state().body == state
  })
}

test "the standby keeps its label in a new running order, or becomes null for good" {
  with_server(() => {
    show = show_with_standing_safe()
    reordered = [cue("0.5", "C"), cue("10", "A"), cue("1", "B")]
    expect show.set_cues(show.engineer, reordered).status() == 204 and show.standby() == "1"
    expect show.set_cues(show.engineer, [cue("10", "A")]).status() == 204 and show.standby() is none
    expect show.set_cues(show.engineer, three_cues()).status() == 204 and show.standby() is none
  })
}

test "a standby that races the removal of its cue ends up null" {
  with_server(() => {
    show = show_with_standing_safe()
    (set, listed) = race(
      () => show.set_standby(show.foh, "10"),
      () => show.set_cues(show.spare, [cue("2.5", "C")]),
    )

    expect set.status() == 204 or refusal_in(set) == "422 unknown_cue"
    expect listed.status() == 204 and show.standby() is none
  })
}
