import ./mix { Band, Bounds, Level, Send }

const range = Range { fader: Bounds { min: -900, max: 100 }, gain: Bounds { min: 0, max: 600 } }

// Two of these differ in every group if one level is odd and the other even.
fn channel(level: Level) -> Channel {
  Channel {
    fader: level,
    mute: level % 2 == 1,
    gain: level,
    eq: [Band { shape: :bell, hz: 1_000, gain: level, q: 71, on: true }],
    sends: Map.of_pairs([("wedge", Send { level, on: true })]),
  }
}

fn channels(mic: Level, band: Level) -> Channels {
  Map.of_pairs([("mic", channel(mic)), ("band", channel(band))])
}

fn everything() -> Scope { Scope { channels: ["mic", "band"], groups: copy Group.all } }

test "a safe channel is left alone, even in scope" {
  expect apply(channels(1, 3), range, channels(2, 4), everything(), ["mic"]) == channels(1, 4)
}

test "a group recalls just its own parameters, on just the channels in scope" {
  (group, was, saved) = (each(Group.all), channel(3), channel(4))
  scope = Scope { channels: ["band"], groups: [group] }
  next = apply(channels(1, 3), range, channels(2, 4), scope, [])
  expect next["mic"] == channel(1)
  expect next["band"] == match group {
    :fader => Channel { ..was, fader: saved.fader }
    :mute => Channel { ..was, mute: saved.mute }
    :gain => Channel { ..was, gain: saved.gain }
    :eq => Channel { ..was, eq: saved.eq }
    :sends => Channel { ..was, sends: saved.sends }
  }
}

test "an empty scope changes nothing, and a repeated name counts once" {
  (live, snapshot) = (channels(1, 3), channels(2, 4))
  expect apply(live, range, snapshot, Scope { ..everything(), channels: [] }, []) == live
  expect apply(live, range, snapshot, Scope { ..everything(), groups: [] }, []) == live

  twice = Scope { ..everything(), channels: ["band", "mic", "band"] }
  expect apply(live, range, snapshot, twice, ["mic", "mic"]) == channels(1, 4)
}

test "a mistyped channel is refused" {
  expect apply(channels(1, 3), range, channels(2, 4), everything(), [
    "Mic",
  ]) fails Refusal.unknown_channel("Mic")

  expect apply(
    channels(1, 3),
    range,
    channels(2, 4),
    Scope { channels: ["bnad"], groups: [:eq] },
    [],
  ) fails Refusal.unknown_channel("bnad")
}

test "a channel that the snapshot lacks has to be safe or out of scope" {
  snapshot: Channels = Map.of_pairs([("band", channel(4)), ("gone", channel(6))])
  expect apply(channels(1, 3), range, snapshot, everything(), []) fails Refusal.not_in_snapshot(
    "mic"
  )

  expect apply(channels(1, 3), range, snapshot, everything(), ["mic"]) == channels(1, 4)
}

test "a value that's out of range is refused only if it would be loaded" {
  (live, too_loud) = (channels(1, 3), channels(101, 4))
  expect apply(live, range, too_loud, everything(), []) fails Refusal.out_of_range("mic")

  expect apply(live, range, too_loud, everything(), ["mic"]) == channels(1, 4)
  expect apply(live, range, too_loud, Scope { ..everything(), groups: [:gain] }, [])["mic"].gain
    == 101
}
