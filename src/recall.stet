// What a recall does to a console's channels.
import json { Json }
import ./mix { Channel, Channels, Label, Range }
import ./refusals { Refusal }

pub type Group = fader | mute | gain | eq | sends

pub type Labels = List<Label> where it.size <= mix.max_channels
pub type Groups = List<Group> where it.size <= 64

pub data Scope { channels: Labels, groups: Groups }
pub Scope is Json { is_saved = true }

// In JSON, this is the word "all" or a list of names.
pub type Selection = all(All) | named(Labels)
pub type All = all

// The `as` is only for the record in saved/, since no case's name is ever written.
pub Selection is Json {
  tag = :untagged
  all as "shared"
}

// A scope as it's asked for.
pub data Wanted { channels: Selection, groups: Groups }
pub Wanted is Json { is_saved = true }

// Returns the scope with its channels named. "all" is each live one that the snapshot has too.
pub fn Wanted.resolve(self, live: Channels, snapshot: Channels) -> Scope {
  claim result.groups == @groups
  claim match @channels {
    :named(labels) => result.channels == labels
    :all(_) => every label: Label {
      result.channels.has(label) == (live.has(label) and snapshot.has(label))
    }
  }

  channels: Labels = match @channels {
    :named(labels) => labels
    :all(_) => live.keys().filter(label => snapshot.has(label))
  }

  Scope { channels, groups: @groups }
}

// Returns a recall's own safe channels, and then the standing safes that aren't among them.
pub fn all_safes(own: [Label], standing: [Label]) -> List<Label> {
  claim every label: Label { result.has(label) == (own.has(label) or standing.has(label)) }
  claim result.size >= own.size and result[..own.size] == own

  var safe = copy own
  safe.append(standing.filter(label => not own.has(label)))
  safe
}

// Returns the channels that the console should load. The recall is made exactly or not at all.
pub fn apply(
  live: Channels,
  range: Range,
  snapshot: Channels,
  scope: Scope,
  safe: [Label],
) -> Channels {
  claim if succeeds { is_recalled(live, result, snapshot, scope, safe) }
  claim if succeeds { keeps_safe(live, result, safe) }
  claim if succeeds { mix.is_within(result, range) }
  claim if mix.is_within(live, range) {
    succeeds == is_possible(live, range, snapshot, scope, safe)
  }

  claim if mix.is_within(live, range) and fails Refusal(refusal) {
    is_at_fault(refusal, live, range, snapshot, scope, safe)
  }

  // A mistyped safe channel would leave the one that was meant unprotected.
  for label in safe {
    if not live.has(label) { fail Refusal.unknown_channel(label) }
  }

  var next = copy live
  for at, label in scope.channels {
    invariant every done in scope.channels[..at] {
      safe.has(done) or (live.has(done) and snapshot.has(done))
    }

    if safe.has(label) { continue }
    current = live.get(label) else fail Refusal.unknown_channel(label)
    saved = snapshot.get(label) else fail Refusal.not_in_snapshot(label)
    next[label] = merge(current, saved, scope.groups)
  }

  // The snapshot may come from a console that has a wider range.
  if range.first_outside(next) is some(channel) { fail Refusal.out_of_range(channel) }

  next
}

fn merge(current: Channel, saved: Channel, groups: Groups) -> Channel {
  Channel {
    fader: if groups.has(:fader) { saved.fader } else { current.fader },
    mute: if groups.has(:mute) { saved.mute } else { current.mute },
    gain: if groups.has(:gain) { saved.gain } else { current.gain },
    eq: if groups.has(:eq) { saved.eq } else { current.eq },
    sends: if groups.has(:sends) { saved.sends } else { current.sends },
  }
}

// An undo that follows straight on from its recall, with the same safe channels, loses nothing that
// was set by hand: the whole mix is as it was.
pub proof fn undo_restores_the_mix(
  by_hand: Channels,
  cued: Channels,
  undone: Channels,
  snapshot: Channels,
  scope: Scope,
  safe: [Label],
) {
  require is_recalled(by_hand, cued, snapshot, scope, safe)
  require is_recalled(cued, undone, by_hand, scope, safe)
  claim every label: Label { identical(undone.get(label), by_hand.get(label)) }
}

// ## What the claims mean

// Every safe channel is there, and nothing on it has changed.
pub spec fn keeps_safe(before: Channels, after: Channels, safe: [Label]) -> Bool {
  every label in safe {
    before.has(label) and identical(after.get(label), before.get(label))
  }
}

// No channel comes or goes. A parameter is the snapshot's if it's in scope and its channel isn't
// safe, and is otherwise unchanged.
pub spec fn is_recalled(
  before: Channels,
  after: Channels,
  snapshot: Channels,
  scope: Scope,
  safe: [Label],
) -> Bool {
  (every label, _ in after { before.has(label) }) and every label, was in before {
    after.get(label) is some(now) and every group: Group {
      if scope.channels.has(label) and scope.groups.has(group) and not safe.has(label) {
        snapshot.get(label) is some(saved) and agree_on(group, now, saved)
      } else {
        agree_on(group, now, was)
      }
    }
  }
}

spec fn agree_on(group: Group, a: Channel, b: Channel) -> Bool {
  // A new parameter won't compile until it's listed here. Give it a group then.
  Channel { fader: _, mute: _, gain: _, eq: _, sends: _ } = a
  match group {
    :fader => a.fader == b.fader
    :mute => a.mute == b.mute
    :gain => a.gain == b.gain
    :eq => identical(a.eq, b.eq)
    :sends => identical(a.sends, b.sends)
  }
}

// The console has every channel that's named, and the snapshot has values for it that fit.
pub spec fn is_possible(
  live: Channels,
  range: Range,
  snapshot: Channels,
  scope: Scope,
  safe: [Label],
) -> Bool {
  (every label in safe { live.has(label) }) and every label in scope.channels {
    safe.has(label)
      or (live.has(label)
        and snapshot.get(label) is some(saved)
        and (not scope.groups.has(:fader) or range.fader.min <= saved.fader <= range.fader.max)
        and (not scope.groups.has(:gain) or range.gain.min <= saved.gain <= range.gain.max))
  }
}

// The request depends on the channel that the refusal names, and its reason is true of that
// channel.
pub spec fn is_at_fault(
  refusal: Refusal,
  live: Channels,
  range: Range,
  snapshot: Channels,
  scope: Scope,
  safe: [Label],
) -> Bool {
  match refusal {
    :unknown_channel(label) =>
      not live.has(label) and (scope.channels.has(label) or safe.has(label))
    :not_in_snapshot(label) => is_to_load(label, live, scope, safe) and not snapshot.has(label)
    :out_of_range(label) => is_to_load(label, live, scope, safe)
      and snapshot.get(label) is some(saved)
      and ((scope.groups.has(:fader) and mix.is_past(saved.fader, range.fader))
        or (scope.groups.has(:gain) and mix.is_past(saved.gain, range.gain)))
    else => false
  }
}

spec fn is_to_load(label: Label, live: Channels, scope: Scope, safe: [Label]) -> Bool {
  live.has(label) and scope.channels.has(label) and not safe.has(label)
}
