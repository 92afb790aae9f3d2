// A console's settings, and the range that it declares for them.
import json { Json }

// Tenths of a decibel, so -35 is -3.5 dB.
pub type Level = Int where -10_000 <= it <= 10_000

// The console's own name for a channel or an aux bus, such as "12" or "ST-L".
pub type Label = Text where 1 <= it.size <= 32

pub type Hertz = Int where 1 <= it <= 200_000

// A filter's Q in hundredths, so 71 is 0.71.
pub type Q = Int where 1 <= it <= 100_000

pub type Shape = bell | low_shelf | high_shelf | high_pass | low_pass | notch
pub data Band { shape: Shape, hz: Hertz, gain: Level, q: Q, on: Bool }
pub data Send { level: Level, on: Bool }

pub const max_channels = 512
pub type Bands = List<Band> where it.size <= 16
pub type Sends = Map<Label, Send> where it.size <= 128

// No field has a default, since a recall would load a value that nobody chose.
pub data Channel { fader: Level, mute: Bool, gain: Level, eq: Bands, sends: Sends }
pub Channel is Json { is_saved = true }

pub type Channels = Map<Label, Channel>

// What a console may push, as its live state or as a snapshot.
pub type FullState = Channels where 1 <= it.size <= max_channels, "must have 1 to 512 channels"

// Both ends are included.
pub data Bounds { min: Level, max: Level } where min <= max, "min can't be above max"
pub data Range { fader: Bounds, gain: Bounds }
pub Range is Json { is_saved = true }

pub fn Range.admits(self, channel: Channel) -> Bool {
  @fader.min <= channel.fader <= @fader.max and @gain.min <= channel.gain <= @gain.max
}

// Returns a channel whose fader or gain is outside the range, if there is one.
pub fn Range.first_outside(self, channels: Channels) -> Label? {
  claim (result is none) == is_within(channels, self)
  claim if result is some(label) { is_outside(channels, label, self) }

  for label, channel in channels {
    if not @admits(channel) { return label }
  }

  none
}

// What the claims mean by "within the declared range". It doesn't call `admits`, so that a slip
// there can't change both.
pub spec fn is_within(channels: Channels, range: Range) -> Bool {
  every _, channel in channels {
    channel.fader >= range.fader.min
      and channel.fader <= range.fader.max
      and channel.gain >= range.gain.min
      and channel.gain <= range.gain.max
  }
}

// There's a channel of that name, and its fader or its gain is past an end of the range.
pub spec fn is_outside(channels: Channels, label: Label, range: Range) -> Bool {
  channels.get(label) is some(channel)
    and (is_past(channel.fader, range.fader) or is_past(channel.gain, range.gain))
}

pub spec fn is_past(level: Level, bounds: Bounds) -> Bool {
  level < bounds.min or level > bounds.max
}
