// The limits on a state and on names, from both sides.
import json
import /src/main { with_server }
import ./show {
  Scope, Show, channels, channels_in, console_body, every_group, named, only, show_with_cue_safes,
  show_with_every_group, state_body,
}

with main

// Describes a push without mix.stet's types, so that it can be past their limits.
data RawPush {
  channels: Size = 1,
  bands: Size = 1,
  sends: Size = 1,
  channel_name: Text = "mic",
  bus_name: Text = "wedge",
  band_gain: Int = 0,
  hz: Int = 1_000,
  q: Int = 71,
  send_level: Int = 0,
}

// Returns a JSON object with `count` members. The first is called `name`, and the rest are
// numbered.
fn object_of(count: Size, name: Str, value: Str) -> Text {
  members =
    List.filled_by(count, i => "{json.quote(if i == 0 { Text(name) } else { "{i}" })}:{value}")
  "\{{members.join(",")}}"
}

fn RawPush.body(self) -> Text {
  band = json.object().put("shape", "bell").put("hz", @hz).put("gain", @band_gain).put("q", @q)
  eq = List.filled(@bands, band.put("on", true).finish()).join(",")
  send = json.object().put("level", @send_level).put("on", true).finish()
  sends = object_of(@sends, @bus_name, send)
  strip = `{"fader":0,"mute":false,"gain":0,"eq":[EQ],"sends":SENDS}`
    .replace("EQ", eq)
    .replace("SENDS", sends)
  object_of(1, "channels", object_of(@channels, @channel_name, strip))
}

test "a state or a snapshot is kept at each limit, and refused just past it" {
  with_server(() => {
    (show, bytes_32) = (Show(), "é".repeat(16))
    path = each("{show.path}/state", show.scene_path("Opening"))
    for (at, past) in [
      (RawPush { channels: 1 }, RawPush { channels: 0 }),
      (RawPush { channels: 512 }, RawPush { channels: 513 }),
      (RawPush { bands: 16 }, RawPush { bands: 17 }),
      (RawPush { sends: 128 }, RawPush { sends: 129 }),
      (RawPush { channel_name: "x" }, RawPush { channel_name: "" }),
      (RawPush { channel_name: bytes_32 }, RawPush { channel_name: bytes_32 + "x" }),
      (RawPush { bus_name: "x" }, RawPush { bus_name: "" }),
      (RawPush { bus_name: bytes_32 }, RawPush { bus_name: bytes_32 + "x" }),
      (RawPush { band_gain: -10_000 }, RawPush { band_gain: -10_001 }),
      (RawPush { band_gain: 10_000 }, RawPush { band_gain: 10_001 }),
      (RawPush { hz: 1 }, RawPush { hz: 0 }),
      (RawPush { hz: 200_000 }, RawPush { hz: 200_001 }),
      (RawPush { q: 1 }, RawPush { q: 0 }),
      (RawPush { q: 100_000 }, RawPush { q: 100_001 }),
      (RawPush { send_level: -10_000 }, RawPush { send_level: -10_001 }),
      (RawPush { send_level: 10_000 }, RawPush { send_level: 10_001 }),
    ] {
      expect show.foh.put(path, at.body()).status() == 204
      expect show.foh.put(path, past.body()).status() == 400
      expect state_body(channels_in(show.engineer.get(path))) == at.body()
    }
  })
}

test "the name of a session, a console or a scene has 1 to 200 characters" {
  with_server(() => {
    (show, longest) = (show_with_every_group(), "é".repeat(200))
    expect show.save(show.foh, longest, channels(2, 4)).status() == 204
    expect show.save(show.foh, longest + "x", channels(2, 4)).status() == 400
    for (name, status) in [("", 400), (longest + "x", 400), (copy longest, 201)] {
      expect show.engineer.post("/sessions", named(name)).status() == status
      expect show.engineer.post("{show.path}/consoles", console_body(name)).status() == status
      expect show.recall(show.engineer, name).status() == status
    }
  })
}

test "a scene's name can't have two dots as a part, even beside a backslash or a semicolon" {
  with_server(() => {
    show = show_with_cue_safes()
    for (name, status) in [(`..\a`, 400), ("..;x", 400), (`a\b`, 204), ("a..b", 204)] {
      expect show.save(show.foh, name, channels(2, 4)).status() == status
    }
  })
}

test "a channel with an odd name can be recalled, or kept safe" {
  with_server(() => {
    show = Show()
    for name in ["NULL", `a,"b"\{c}`, " ", "🎤", "a\nb"] {
      (live, saved) = (only(name, 1), only(name, 2))
      expect show.push(show.foh, live).status() == 204
        and show.save(show.foh, "Odd", saved).status() == 204

      scope = Scope { channels: [name], groups: every_group }
      kept = show.recall(show.foh, "Odd", safe: [name], scope: scope)
      expect kept.status() == 201 and channels_in(kept) == live
      expect show.set_safes(show.foh, [name]).status() == 204 and show.safes() == [name]
      expect channels_in(show.recall(show.foh, "Odd", scope: scope)) == live
      expect show.set_safes(show.foh, [], release: [name]).status() == 204
      expect channels_in(show.recall(show.foh, "Odd", scope: scope)) == saved
      expect show.entry(kept.int_at("number")).text_at("recall.safe.0") == name
    }

    // Postgres can't hold a NUL, so such a name is refused when it's pushed, and not at its cue.
    expect show.push(show.foh, only("a\u{0}b", 1)).status() == 400
    expect show.save(show.foh, "Odd", only("a\u{0}b", 1)).status() == 400
  })
}
