const range = Range { fader: Bounds { min: -900, max: 100 }, gain: Bounds { min: 0, max: 600 } }

fn one_channel(fader: Level, gain: Level) -> Channels {
  Map.of_pairs([("1", Channel { fader, mute: false, gain, eq: [], sends: Map() })])
}

test "a range includes both of its ends" {
  expect range.first_outside(one_channel(each(-900, 100), each(0, 600))) is none
}

test "a tenth of a decibel past either end is outside" {
  expect range.first_outside(one_channel(each(-901, 101), 0)) == "1"
  expect range.first_outside(one_channel(0, each(-1, 601))) == "1"
}

test "a range can't be upside down" {
  text = `{"fader":{"min":1,"max":0},"gain":{"min":0,"max":0}}`
  expect json.decode<Range>(text) fails json.Error { path: "fader", .. }
}

test "a channel reads back as it was written" (channel: Channel) {
  expect json.decode<Channel>(json.encode(channel)) == channel
}
