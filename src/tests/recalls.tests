import tasks
import server/db
import server/scenarios { Reply, TestClient }
import /src/database
import /src/mix { Channel, Channels, Label, Level, Send }
import /src/recall { Group }
import /src/main { with_migrations, with_server }
import ./show {
  Scope, Show, all_channels, channel, channels, channels_in, every_group, expect_conflict, faders,
  lineup, mic_and_band, only, recall_body, refusal_in, show_with_cue_safes, show_with_every_group,
  show_with_faders, trio, under,
}

with main

test "a recall returns the state to load, and a safe channel keeps what was last pushed" {
  with_server(() => {
    show = show_with_every_group()
    first = show.recall(show.foh, "Opening", safe: ["mic"])
    expect first.status() == 201 and first.int_at("number") == 1
    expect channels_in(first) == channels(1, 4) and show.live() == channels(1, 4)

    _ = show.push(show.foh, channels(9, 5))
    mutes = Scope { ..mic_and_band, groups: ["mute"] }
    second = show.recall(show.engineer, "Opening", safe: ["mic"], scope: mutes)
    expect second.int_at("number") == 2 and channels_in(second) == show.live()
    expect show.live()["mic"] == channel(9)
    expect show.live()["band"] == Channel { ..channel(5), mute: false }
    expect show.snapshot("Opening") == channels(2, 4)
  })
}

test "a refused recall changes nothing, and takes no number" {
  with_server(() => {
    show = Show()
    _ = show.save(show.foh, "Opening", channels(2, 4))
    expect show.recall(show.foh, "Opening").text_at("code") == "no_live_state"

    _ = show.push(show.foh, channels(1, 3))
    _ = show.save(show.foh, "Solo", only("mic", 2))
    expect show.recall(show.foh, "opening").text_at("code") == "unknown_scene"
    expect show.recall(show.foh, "Solo").text_at("code") == "not_in_snapshot"

    mistyped = show.recall(show.foh, "Opening", safe: ["mci"])
    expect mistyped.text_at("code") == "unknown_channel" and mistyped.text_at("channel") == "mci"

    without_safe = recall_body("Opening").replace(`,"safe":[]`, "")
    expect show.foh.post("{show.path}/recalls", without_safe).status() == 400
    expect show.live() == channels(1, 3)
    expect show.recall(show.foh, "Opening").int_at("number") == 1
  })
}

test "a spare console has to push before it recalls, and is held to its own range" {
  with_server(() => {
    show = show_with_every_group(spare_max: 3)
    expect show.recall(show.spare, "Opening").text_at("code") == "not_live_console"
    expect show.push(show.spare, channels(0, 0)).status() == 204
    expect show.recall(show.foh, "Opening").text_at("code") == "not_live_console"

    for client in [show.spare, show.engineer] {
      refused = show.recall(client, "Opening")
      expect refused.text_at("code") == "out_of_range" and refused.text_at("channel") == "band"
    }

    expect channels_in(show.recall(show.spare, "Opening", safe: ["band"])) == channels(2, 0)
  })
}

test "a refusal has its status and its code, and names the channel at fault if there's one" {
  with_server(() => {
    show = Show(spare_max: 200)
    _ = show.save(show.spare, "Loud", channels(2, 200))
    _ = show.save(show.foh, "Solo", only("mic", 2))
    expect refusal_in(show.save(show.foh, "Loud", channels(2, 200))) == "422 out_of_range band"
    expect refusal_in(show.push(show.foh, channels(2, 200))) == "422 out_of_range band"
    expect refusal_in(show.recall(show.foh, "Loud")) == "409 no_live_state"

    _ = show.push(show.foh, only("mic", 1))
    expect refusal_in(show.recall(show.foh, "Loud")) == "422 unknown_channel band"

    _ = show.push(show.foh, channels(1, 3))
    expect refusal_in(show.recall(show.foh, "Missing")) == "422 unknown_scene"
    expect refusal_in(show.recall(show.spare, "Loud")) == "409 not_live_console"
    expect refusal_in(show.recall(show.foh, "Solo")) == "422 not_in_snapshot band"
    expect refusal_in(show.recall(show.foh, "Loud")) == "422 out_of_range band"
    expect show.live() == channels(1, 3)
    expect show.history_size() == 0
  })
}

test "a channel that the snapshot lacks is refused even in a scope with no groups, unless it's safe" {
  with_server(() => {
    (show, scope) = (show_with_cue_safes(), Scope { channels: ["bass"], groups: [] })
    _ = show.save(show.foh, "C", only("keys", 0))
    expect refusal_in(show.recall(show.engineer, "C", scope: scope)) == "422 not_in_snapshot bass"

    kept = show.recall(show.engineer, "C", safe: ["bass"], scope: scope)
    expect kept.status() == 201 and kept.int_at("number") == 1
    expect channels_in(kept) == trio(-35, -600, -500)
  })
}

fn with_sends(take mixed: Channels, levels: [(Label, Level)]) -> Channels {
  sends = Map.of(levels, ((bus, level)) => (copy bus, Send { level, on: true }))
  for label in mixed.keys() { mixed[label].sends = sends }
  mixed
}

test "recalling sends drops a bus that was added after the snapshot, and an undo brings it back" {
  with_server(() => {
    show = show_with_cue_safes()
    saved = with_sends(faders(-35, -600), [("wedge", -60)])
    pushed = with_sends(trio(-35, -600, -500), [("wedge", -200), ("iem", -30)])
    _ = show.save(show.foh, "C", saved)
    _ = show.push(show.foh, pushed)

    var expected = copy pushed
    expected["keys"] = saved["keys"]
    sends = Scope { channels: none, groups: ["sends"] }
    recalled = show.recall(show.engineer, "C", safe: ["mic"], scope: sends)
    expect recalled.status() == 201 and channels_in(recalled) == expected
    expect channels_in(show.undo(show.engineer, 1)) == pushed
  })
}

// ## The scope "all"

test "all is each live channel that the snapshot has too, listed in the live state's order" {
  with_server(() => {
    show = Show()
    _ = show.save(show.foh, "Opening", lineup(["band", "gone", "all", "mic"], 2))
    _ = show.push(show.foh, lineup(["mic", "guest", "band", "all"], 1))
    recalled = show.recall(show.foh, "Opening", safe: ["mic", "guest"], scope: all_channels)
    expect channels_in(recalled).map((_, strip) => Int(strip.fader)) == [1, 1, 2, 2]
    expect show.history().json_at("items.0.scope.channels") == `["mic","band","all"]`

    _ = show.push(show.foh, lineup(["all", "band", "guest", "mic"], 1))
    _ = show.recall(show.foh, "Opening", scope: all_channels)
    expect show.live().map((_, strip) => Int(strip.fader)) == [2, 2, 1, 2]
    expect show.history().json_at("items.1.scope.channels") == `["all","band","mic"]`
  })
}

test "all may be no channels, and is the only word that a scope takes" {
  with_server(() => {
    show = show_with_every_group()
    _ = show.save(show.foh, "Horns", only("horn", 2))
    expect channels_in(show.recall(show.foh, "Horns", scope: all_channels)) == channels(1, 3)
    expect show.history().json_at("items.0.scope.channels") == "[]"

    for bad in [
      `"All"`,
      `"mic"`,
      `""`,
      "null",
      "true",
      `{"all":[]}`,
      `[""]`,
      `{"channels":["mic"]}`,
    ] {
      body = recall_body("Opening", scope: all_channels).replace(`"all"`, bad)
      expect show.foh.post("{show.path}/recalls", body).status() == 400
    }

    for (count, status) in [(512, 201), (513, 400)] {
      scope = Scope { channels: List.filled(count, Text("mic")), groups: every_group }
      expect show.recall(show.foh, "Opening", scope: scope).status() == status
    }
  })
}

// ## Races

test "a recall that races a push and a new snapshot loses neither" {
  with_server(() => {
    (show, first) = (show_with_every_group(), each(0..3))
    replies = tasks.map_index(3, i => match (first + i) % 3 {
      0 => show.recall(show.engineer, "Opening", safe: ["mic"])
      1 => show.push(show.foh, channels(9, 5))
      else => show.save(show.foh, "Opening", channels(6, 8))
    })

    expect replies.map(reply => reply.status()).sorted() == [201, 204, 204]
    expect show.snapshot("Opening") == channels(6, 8)

    traced = show.entry(1)
    (before, after) = (channels_in(traced, "before"), channels_in(traced, "after"))
    expect after["mic"] == before["mic"] and [channel(4), channel(8)].has(after["band"])
    expect show.live() == if before == channels(9, 5) { after } else { channels(9, 5) }
  })
}

test "a recall that races a spare's push is never sent past the spare's range" {
  with_server(() => {
    (show, first) = (show_with_every_group(spare_max: 3), each(0..2))
    asker = each(copy show.foh, copy show.engineer)
    replies = tasks.map_index(2, i => if i == first {
      show.recall(asker, "Opening")
    } else {
      show.push(show.spare, channels(0, 0))
    })

    // Either the recall came first, and was for the main console, or it was refused.
    expect replies[1 - first].status() == 204 and show.live() == channels(0, 0)
    traced = show.entry(1)
    if replies[first].status() == 201 {
      expect channels_in(traced, "before") == channels(1, 3)
      expect traced.int_at("recall.console_id") == show.console_id(show.foh)
    } else {
      expect traced.status() == 404
      expect refusal_in(replies[first])
        == if asker.name == "ann" { "422 out_of_range band" } else { "409 not_live_console" }
    }
  })
}

// ## Retries

test "whatever fails, a recall that's retried under its key is applied once" {
  set_time_limit(5m)
  with_server(() => {
    show = show_with_every_group(spare_max: none)
    retrying = under(show.foh, "cue-1")
    _ = simulate(() => show.recall(retrying, "Opening", safe: ["mic"]))
    expect channels_in(show.recall(retrying, "Opening", safe: ["mic"])) == channels(1, 4)
    expect show.live() == channels(1, 4)

    // A late retry doesn't undo what has happened since.
    _ = show.push(show.foh, channels(9, 5))
    expect_conflict(show.recall(retrying, "Opening", safe: ["mic"]), "superseded", 1)
    expect show.live() == channels(9, 5)
    expect show.history_size() == 1
  })
}

test "a recall that races its own retries is applied once" {
  with_server(() => {
    show = show_with_every_group()
    retrying = under(show.foh, "cue-1")
    replies = tasks.map_index(3, _ => show.recall(retrying, "Opening", safe: ["mic"]))
    expect replies.all(
      reply => reply.int_at("number") == 1 and channels_in(reply) == channels(1, 4)
    )
    expect show.history_size() == 1
  })
}

test "a recall's retry is superseded once a safe channel has moved" {
  with_server(() => {
    show = show_with_faders()
    first = show.recall_faders(under(show.foh, "k1"), "A")
    expect first.status() == 201 and first.int_at("number") == 1
    expect channels_in(first) == faders(-35, 0)

    _ = show.push(show.foh, faders(-35, 0))
    again = show.recall_faders(under(show.foh, "k1"), "A")
    expect again.status() == 201 and again.body == first.body

    _ = show.push(show.foh, faders(-100, 0))
    expect_conflict(show.recall_faders(under(show.foh, "k1"), "A"), "superseded", 1)
    expect show.live() == faders(-100, 0) and show.history_size() == 1
  })
}

test "a recall's retry is superseded by a later recall" {
  with_server(() => {
    show = show_with_faders()
    _ = show.recall_faders(under(show.foh, "k1"), "A")
    expect show.recall_faders(show.engineer, "B").int_at("number") == 2
    expect_conflict(show.recall_faders(under(show.foh, "k1"), "A"), "superseded", 1)
    expect show.live() == faders(-35, -200) and show.history_size() == 2
  })
}

test "a recall's retry is superseded once a spare is live, even with the same channels" {
  with_server(() => {
    show = show_with_faders()
    _ = show.recall_faders(under(show.foh, "k1"), "A")
    _ = show.push(show.spare, faders(-35, 0))
    expect_conflict(show.recall_faders(under(show.foh, "k1"), "A"), "superseded", 1)
    expect show.is_live(show.spare)
  })
}

// How a push differs from what the last recall left.
type Edit = nothing | reordered | group(Group) | new_channel

type Move =
  | recall(by_engineer: Bool, has_scope: Bool)
  | push(is_spare: Bool, edit_made: Edit)
  | delete_and_save_snapshot

type Moves = List<Move> where it.size <= 10

fn edited(left: Channels, edit_made: Edit) -> Channels {
  var next = copy left
  match edit_made {
    :nothing => {}
    :reordered => next = Map.of(left.keys().reversed(), label => (copy label, copy left[label]))
    :group(:fader) => next["mic"].fader += 1
    :group(:mute) => next["mic"].mute = not left["mic"].mute
    :group(:gain) => next["mic"].gain += 1
    :group(:eq) => next["mic"].eq[0].hz += 1
    :group(:sends) => next["mic"].sends["wedge"].level += 1
    :new_channel => next["{left.size}"] = channel(0)
  }

  next
}

data SentRecall { client: TestClient, body: Text, first: Reply, console_id: Int }

test "whatever came since, a retry gets its first reply only if that's what is live" (
  moves: Moves,
) {
  set_time_limit(5m)
  with_server(() => {
    show = show_with_faders()
    var sent = List<SentRecall>(), left = faders(-35, -600)
    opening: List<Move> = [:recall(false, true)]
    for step, move in opening + moves {
      match move {
        :recall(by_engineer, has_scope) => {
          console = if show.is_live(show.foh) { show.foh } else { show.spare }
          client = under(if by_engineer { show.engineer } else { console }, "{step}")
          scope = Scope {
            channels: ["mic", "keys"],
            groups: if has_scope { ["fader"] } else { [] },
          }

          body = recall_body("A", safe: ["mic"], scope: scope)
          first = client.post("{show.path}/recalls", body)
          left = channels_in(first)
          sent.push(SentRecall {
            client,
            body,
            first,
            console_id: show.state().int_at("console_id"),
          })
        }
        :push(is_spare, edit_made) => {
          console = if is_spare { show.spare } else { show.foh }
          expect show.push(console, edited(left, edit_made)).status() == 204
        }
        :delete_and_save_snapshot => {
          expect show.foh.delete(show.scene_path("A")).status() == 204
          expect show.save(show.foh, "A", faders(-900, step)).status() == 204
        }
      }

      state = show.state()
      for at, earlier in sent {
        retried = earlier.client.post("{show.path}/recalls", earlier.body)
        if at == sent.size - 1
            and state.int_at("console_id") == earlier.console_id
            and channels_in(state) == channels_in(earlier.first) {
          expect retried.status() == 201 and retried.body == earlier.first.body
        } else {
          expect_conflict(retried, "superseded", at + 1)
        }
      }

      expect show.state().body == state.body and show.history_size() == sent.size
    }
  })
}

// Undoes each recall as it commits, like a push that gets in before the reply is made. A scene's
// own requests are never that quick, so test/races_on_two_servers.py has the real race.
const overtake = db.step(
  "overtake",
  """
    create function overtake() returns trigger language plpgsql
      as 'begin update live_state set channels = new.before; return null; end';
    create constraint trigger overtake after insert on recall deferrable initially deferred
      for each row execute function overtake()
    """,
)

test "a recall's first attempt gets its result, even if that's overtaken before the reply" {
  with_migrations(database.Migrations.steps + [overtake], () => {
    show = show_with_faders()
    for client in [show.foh, show.engineer, under(show.foh, "k1"), under(show.engineer, "k1")] {
      first = show.recall_faders(client, "A")
      expect first.status() == 201 and channels_in(first) == faders(-35, 0)
      expect show.live() == faders(-35, -600)
    }

    expect_conflict(show.recall_faders(under(show.engineer, "k1"), "A"), "superseded", 4)
  })
}
