// Only a session's own crew and consoles can see or change it.
import json
import server/access_test { Customer }
import server/scenarios { as_user }
import server/two_worlds
import /src/main { password_of, with_server }
import ./show {
  Scope, Show, add_engineer, add_session, ask_for_key, channel, channels, console_body, cue,
  cue_named, expect_fired, faders, log_in, named, numbered, order_body, register,
  show_with_every_group, show_with_standing_safe, state_body,
}

with main

test "another session's console gets 404 from the safes, the running order and GO" {
  with_server(() => {
    show = show_with_standing_safe()
    other = Show.run_by(show.engineer).foh
    for reply in [
      other.get("{show.path}/safes"),
      show.set_safes(other, []),
      other.get("{show.path}/cues"),
      show.set_cues(other, []),
      show.set_standby(other, none),
      show.go(other, "1"),
    ] {
      expect reply.status() == 404
    }

    expect_fired(show.go(show.foh, "1"), 1, faders(-35, 0), "10")
  })
}

test "an admin is kept out of a session unless its crew lets them in" {
  with_server(() => {
    (show, admin) = (show_with_every_group(), log_in("admin"))
    _ = show.recall(show.foh, "Opening", safe: ["mic"])
    (console_path, ann_path) = (show.console_path(show.foh), show.crew_path(0))

    _ = show.set_cues(show.engineer, [cue("1", "Opening")])
    _ = show.set_standby(show.engineer, "1")
    reads = [
      "crew", "consoles", "state", "snapshots", "snapshots/Opening", "safes", "cues", "recalls",
      "recalls/1",
    ]

    before = reads.map(read => show.engineer.get("{show.path}/{read}").body)
    for read in reads { expect admin.get("{show.path}/{read}").status() == 404 }
    expect admin.get("/sessions").int_at("items.size") == 0

    for write in [
      admin.post("{show.path}/crew", named("admin")),
      admin.delete(ann_path),
      admin.post("{show.path}/consoles", console_body("spare")),
      ask_for_key(admin, console_path),
      admin.delete("{console_path}/key"),
      show.capture(admin, "Opening"),
      admin.delete(show.scene_path("Opening")),
      show.recall(admin, "Opening"),
      show.set_safes(admin, ["mic"]),
      show.set_cues(admin, []),
      show.set_standby(admin, none),
      show.go(admin, "1"),
      show.undo(admin, 1),
    ] {
      expect write.status() == 404
    }

    for path in ["{show.path}/state", show.scene_path("Opening")] {
      expect admin.put(path, state_body(channels(6, 8))).status() == 401
    }

    expect reads.map(read => show.engineer.get("{show.path}/{read}").body) == before
    expect show.foh.get("{show.path}/console").status() == 200

    _ = show.add_to_crew("admin")
    for read in reads { expect admin.get("{show.path}/{read}").status() == 200 }
  })
}

// This compares every reply to an outsider, on a server where the show did this and one where it
// didn't. So it also notices a leak through a count, an id or a refusal.
test "an admin with a show of their own can't tell what another show has done" {
  set_time_limit(10m)
  two_worlds.run(with_server, worlds => {
    (show, admin) = (Show(), log_in("admin"))
    (own, ann_path) = (add_session(admin), show.crew_path(0))
    _ = worlds.secretly(owner: show.engineer, outsiders: [admin], () => {
      _ = register(show.engineer, show.path, "truck")
      _ = show.push(show.foh, channels(9, 5))
      _ = show.save(show.foh, "Encore", channels(6, 8))
      _ = show.set_safes(show.foh, ["mic"])
      _ = show.set_cues(show.foh, [cue("1", "Encore")])
      _ = show.set_standby(show.foh, "1")
      show.recall(show.foh, "Encore")
    })

    for path in [show.path, own] {
      _ = admin.put("{path}/cues", order_body([cue("1", "Encore")]))
      _ = admin.put("{path}/standby", cue_named("1"))
      _ = admin.post("{path}/go", cue_named("1"))
      _ = admin.post("{path}/undo", numbered(1))
      _ = admin.delete("{path}/snapshots/Encore")
    }

    _ = register(admin, own, "truck")
    _ = admin.delete(ann_path)

    // The right password would end the login that the test goes on to use.
    _ = admin.post("/password", `{"password":"ann mixes loud","new_password":"a newer secret"}`)
  })
}

fn set_up_show(name: Str) -> Customer {
  show = show_with_every_group(name)
  for scene in ["{name}'s first", "{name}'s second"] {
    _ = show.save(show.foh, scene, Map.of_pairs([
      ("mic", channel(2)),
      ("band", channel(4)),
      ("{name}", channel(6)),
    ]))
    _ = show.recall(show.foh, scene)
  }

  _ = show.capture(show.engineer, "Opening")
  _ = show.set_safes(show.foh, ["mic"])

  // The search starts from these requests, so one cue has two items in each of its lists.
  scope = Scope { channels: ["mic", "band"], groups: ["fader", "mute"] }
  _ = show.set_cues(show.foh, [cue("{name}'s cue", "Opening", ["mic", "band"], scope)])
  _ = show.set_cues(show.foh, [cue("{name}'s cue", "Opening")])
  _ = show.set_standby(show.foh, "{name}'s cue")
  _ = show.go(show.foh, "{name}'s cue")
  _ = show.undo(show.foh, 3)
  _ = show.set_standby(show.foh, "{name}'s cue")
  joined = add_engineer("{name}-leaver")
  same = password_of(joined.name)
  renewal = json.object().put("password", same).put("new_password", same).finish()
  leaver = as_user(joined.name).with_login(joined.post("/password", renewal))
  _ = show.add_to_crew(leaver.name)
  Customer {
    people: [show.engineer, show.foh],
    leavers: [(leaver, show.engineer.new_request("DELETE", show.crew_path(1), ""))],
  }
}

// This finds each route by itself, and fails if one show can see or change another's data.
test "each route keeps shows apart" {
  set_time_limit(10m)

  access_test.run(with_server, set_up_show, [
    :shared_input("POST /sessions/:session/crew", "name"),  // An engineer may be on several crews.
    :untested("/engineers"),                                // Only an admin can call it.
  ])
}
