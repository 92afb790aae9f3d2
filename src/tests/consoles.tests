import json
import tasks
import server/scenarios { TestClient, move_clock, wait }
import /src/main { password_of, with_server }
import ./show {
  Show, add_engineer, add_session, ask_for_key, channels, channels_in, console_body, cue, cue_named,
  faders, named, order_body, race, register, run_sql, safes_body, show_with_every_group,
  show_with_faders, standby_in, state_body, under, with_key,
}

with main

fn made_by(name: Str, is_on_crew: Bool) -> Text {
  json.object().put("made_by", name).put("maker_on_crew", is_on_crew).finish()
}

// Returns each console's `key`, as JSON.
fn Show.listed_keys(self) -> List<Text> {
  listed = @engineer.get("{@path}/consoles")
  List.filled_by(listed.int_at("items.size"), i => listed.json_at("items.{i}.key"))
}

test "a console's key works in its own session, and gives it no engineer's rights" {
  with_server(() => {
    show = Show()
    (itself, other) = (show.foh.get("{show.path}/console"), add_session(show.engineer))
    expect itself.int_at("range.fader.max") == 100

    listed = show.engineer.get("{show.path}/consoles").json_at("items.0")
    expect listed.replace(",\"key\":{made_by("ann", true)}", "") == itself.body
    expect show.foh.get("{other}/console").status() == 404
    expect show.foh.get("{show.path}/consoles").status() == 401
    expect show.foh.post("/sessions", named("Its own")).status() == 401
  })
}

test "a session's consoles are listed by name, and no two have the same one" {
  with_server(() => {
    ann = add_engineer("ann")
    path = add_session(ann)
    for name in ["spare", "main", "truck"] { _ = register(ann, path, name) }
    expect ann.post("{path}/consoles", console_body("main", max_fader: 0)).text_at("code")
      == "taken"

    listed = ann.get("{path}/consoles")
    expect [0, 1, 2].map(i => listed.text_at("items.{i}.name")) == ["main", "spare", "truck"]
    expect listed.int_at("items.0.range.fader.max") == 100

    next = ann.get("{path}/consoles?limit=2").text_at("next")
    expect ann.get("{path}/consoles?after={next}").text_at("items.0.name") == "truck"
  })
}

// ## Keys

test "a key takes the engineer's password, and ends when it's replaced or revoked" {
  with_server(() => {
    ann = add_engineer("ann")
    path = add_session(ann)
    console_path = register(ann, path, "main")
    first = with_key("first", ask_for_key(ann, console_path))
    expect ann.post("{console_path}/key", `{"password":"a wrong guess"}`).status() == 403
    expect ask_for_key(ann, console_path.replace(path, add_session(ann))).status() == 404
    expect first.get("{path}/console").status() == 200

    newer = tasks.map_index(2, _ => with_key("newer", ask_for_key(ann, console_path)))
    expect first.get("{path}/console").status() == 401
    expect newer.map(desk => desk.get("{path}/console").status()).sorted() == [200, 401]

    expect ann.delete("{console_path}/key").status() == 204
    expect newer.all(desk => desk.get("{path}/console").status() == 401)

    expect with_key("last", ask_for_key(ann, console_path)).get("{path}/console").status() == 200
    expect newer.all(desk => desk.get("{path}/console").status() == 401)
  })
}

test "a console's key outlasts its maker's login, password and place on the crew" {
  with_server(() => {
    (show, bo) = (show_with_every_group(), add_engineer("bo"))
    _ = show.add_to_crew("bo")
    ann_path = show.crew_path(0)
    retrying = under(show.foh, "cue-1")
    expect show.recall(retrying, "Opening").int_at("number") == 1

    renewal =
      json.object().put("password", password_of("ann")).put("new_password", "a newer secret")
    match each(0..3) {
      0 => expect show.engineer.post("/logout", "").status() == 204
      1 => expect show.engineer.post("/password", renewal.finish()).status() == 200
      else => expect bo.delete(ann_path).status() == 204
    }

    expect show.recall(retrying, "Opening").int_at("number") == 1
    wait(24h * 400)
    expect show.push(show.foh, channels(9, 5)).status() == 204
    expect show.save(show.foh, "Encore", channels(6, 8)).status() == 204
    expect channels_in(show.recall(show.foh, "Encore", safe: ["mic"])) == channels(9, 8)
  })
}

test "the list of consoles shows which keys a leaver made" {
  with_server(() => {
    (show, bo, anns) = (show_with_faders(), add_engineer("bo"), made_by("ann", true))
    console_path = show.console_path(show.spare)
    _ = add_session(bo, "A crew that bo stays on")
    _ = show.add_to_crew("bo")
    spare = with_key("Spare", ask_for_key(bo, console_path))
    expect show.listed_keys() == [anns, made_by("bo", true)]

    _ = show.engineer.delete(show.crew_path(1))
    expect show.listed_keys() == [anns, made_by("bo", false)]
    expect show.push(spare, faders(-35, 0)).status() == 204

    _ = show.engineer.delete("{console_path}/key")
    expect show.listed_keys() == [anns, "null"]

    _ = ask_for_key(show.engineer, console_path)
    expect show.listed_keys() == [anns, anns]

    added = show.engineer.post("{show.path}/consoles", console_body("truck"))
    expect show.listed_keys() == [anns, anns, "null"] and not added.contains(`"key"`)
  })
}

test "a console whose key an older build revoked can be revoked again, and given a new one" {
  with_server(() => {
    show = show_with_faders()
    console_path = show.console_path(show.foh)
    run_sql(["delete from st_key"])

    if each(false, true) {
      expect show.engineer.delete("{console_path}/key").status() == 204
    }

    expect show.recall_faders(show.foh, "A").status() == 401
    renewed = with_key("renewed", ask_for_key(show.engineer, console_path))
    expect show.recall_faders(renewed, "A").status() == 201
  })
}

test "a retried revocation doesn't end the key that was made after it" {
  with_server(() => {
    show = show_with_faders()
    (console_path, retrying) = (show.console_path(show.foh), under(show.engineer, "r1"))
    expect retrying.delete("{console_path}/key").status() == 204
    renewed = with_key("renewed", ask_for_key(show.engineer, console_path))
    expect retrying.delete("{console_path}/key").status() == 204
    expect show.recall_faders(renewed, "A").status() == 201
  })
}

// ## Retries under a later key

test "a recall that's retried after its console's key was replaced is applied once" {
  with_server(() => {
    show = show_with_every_group()
    first = show.recall(under(show.foh, "cue-1"), "Opening")
    renewed = with_key("renewed", ask_for_key(show.engineer, show.console_path(show.foh)))
    expect show.recall(under(renewed, "cue-1"), "Opening").body == first.body
    expect show.history_size() == 1
  })
}

test "whoever replaces a key, and however often, a retried push doesn't undo the cue after it" {
  with_server(() => {
    (show, bo) = (show_with_every_group(), add_engineer("bo"))
    _ = show.add_to_crew("bo")
    (path, console_path) = ("{show.path}/state", show.console_path(show.foh))
    body = state_body(channels(9, 5))
    expect under(show.foh, "push-1").put(path, body).status() == 204
    _ = show.recall(show.engineer, "Opening")

    var desk = copy show.foh
    for engineer in [bo, show.engineer, show.engineer] {
      renewed = with_key("renewed", ask_for_key(engineer, console_path))
      expect desk.get(path).status() == 401
      expect under(renewed, "push-1").put(path, body).status() == 204
      expect show.live() == channels(2, 4)
      desk = renewed
    }
  })
}

test "a recall that's retried after its console's key was revoked is applied once" {
  with_server(() => {
    show = show_with_faders()
    (console_path, first) =
      (show.console_path(show.foh), show.recall_faders(under(show.foh, "k1"), "A"))
    expect show.engineer.delete("{console_path}/key").status() == 204
    expect show.recall_faders(under(show.foh, "k1"), "A").status() == 401

    renewed = with_key("renewed", ask_for_key(show.engineer, console_path))
    again = show.recall_faders(under(renewed, "k1"), "A")
    expect again.status() == 201 and again.int_at("number") == 1 and again.body == first.body
    expect show.history_size() == 1

    _ = show.push(show.spare, faders(-35, 0))
    own = show.recall_faders(under(show.spare, "k1"), "A")
    expect own.status() == 201 and own.int_at("number") == 2
  })
}

test "setting up a show and GO aren't applied again, when they're retried under a later key" {
  with_server(() => {
    show = show_with_faders()
    (console_path, is_revoked) = (show.console_path(show.foh), each(false, true))
    writes = [
      ("PUT", "safes", safes_body(["mic"])),
      ("PUT", "cues", order_body([cue("1", "A")])),
      ("PUT", "standby", cue_named("1")),
      ("POST", "go", cue_named("1")),
    ]

    var console = copy show.foh
    for _ in 0..2 {
      statuses = writes.map(((method, route, body)) => {
        under(console, route).new_request(method, "{show.path}/{route}", body).send().status()
      })

      expect statuses == [204, 204, 204, 201] and show.history_size() == 1
      expect standby_in(console.get("{show.path}/cues")) is none
      if is_revoked { _ = show.engineer.delete("{console_path}/key") }
      console = with_key("renewed", ask_for_key(show.engineer, console_path))
    }
  })
}

test "a recall that races the end of its key is applied once, when it's retried under the next" {
  with_server(() => {
    show = show_with_faders()
    console_path = show.console_path(show.foh)
    _ = race(
      () => show.recall_faders(under(show.foh, "k1"), "A"),
      () => {
        expect show.engineer.delete("{console_path}/key").status() == 204
        expect show.foh.get("{show.path}/state").status() == 401
      },
    )

    renewed = with_key("renewed", ask_for_key(show.engineer, console_path))
    expect channels_in(show.recall_faders(under(renewed, "k1"), "A")) == faders(-35, 0)
    expect show.history_size() == 1
  })
}

type KeyEvent = make(by_bo: Bool) | revoke(by_bo: Bool) | bo_leaves_or_joins | hour_passes
type KeyEvents = List<KeyEvent> where it.size <= 10

// Each kind of write that a console can make, under idempotency keys of this round's. Returns the
// statuses.
fn Show.write_each(self, console: TestClient, round: Int) -> List<Int> {
  scene = "{round}"
  [
    @push(under(console, "push-{round}"), faders(round, -600)),
    @save(under(console, "save-{round}"), scene, faders(-900, round)),
    @recall_faders(under(console, "recall-{round}"), scene),
    @capture(under(console, "capture-{round}"), scene),
    under(console, "delete-{round}").delete(@scene_path(scene)),
  ].map(reply => reply.status())
}

test "whatever happens to a key, the list shows it, and no retry is applied again" (
  events: KeyEvents,
) {
  set_time_limit(5m)
  with_server(() => {
    (show, bo) = (show_with_faders(), add_engineer("bo"))
    _ = show.add_to_crew("bo")
    bo_path = show.crew_path(1)
    console_path = show.console_path(show.foh)

    // Each key that the console has had makes one round of writes.
    var keys: List<TestClient> = [copy show.foh]
    var maker: Text? = "ann"
    var is_bo_on_crew = true
    expect show.write_each(show.foh, 0) == [204, 204, 201, 204, 204]
    for event in events + [KeyEvent.make(false)] {
      match event {
        :make(by_bo) => {
          engineer = if by_bo and is_bo_on_crew { bo } else { show.engineer }
          keys.push(with_key("FOH", ask_for_key(engineer, console_path)))
          maker = engineer.name

          (newest, rounds, state) = (keys[keys.size - 1], keys.size - 1, show.state().body)
          for round in 0..rounds {
            expect show.write_each(newest, round)
              == [204, 204, if round == rounds - 1 { 201 } else { 409 }, 204, 204]
          }

          expect show.state().body == state and show.history_size() == rounds
          expect show.write_each(newest, rounds) == [204, 204, 201, 204, 204]
        }
        :revoke(by_bo) => {
          engineer = if by_bo and is_bo_on_crew { bo } else { show.engineer }
          expect engineer.delete("{console_path}/key").status() == 204
          maker = none
        }
        :bo_leaves_or_joins => {
          changed = if is_bo_on_crew {
            show.engineer.delete(bo_path)
          } else {
            show.add_to_crew("bo")
          }

          expect changed.status() == 204
          is_bo_on_crew = not is_bo_on_crew
        }
        :hour_passes => move_clock(1h)
      }

      listed = maker.map(name => made_by(name, name == "ann" or is_bo_on_crew)) else "null"
      expect show.listed_keys() == [listed, made_by("ann", true)]
      for at, key in keys {
        expect key.get("{show.path}/console").status()
          == if maker is not none and at == keys.size - 1 { 200 } else { 401 }
      }
    }
  })
}
