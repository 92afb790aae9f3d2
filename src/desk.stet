// A session's live state, with its standing safes and its standby, and the ways that they change.
// store.stet loads and saves them.
import json { AsText }
import sql { Row }
import ./mix { Channels, Label, Range }
import ./recall { Scope, Wanted }
import ./refusals { Refusal }

// What the console that pushed last should have loaded now. `range` is that console's, and
// `sequence` is the highest that has been accepted from it since it became live.
pub data Live is Row {
  console_id: Int,
  range: AsText<Range>,
  channels: AsText<Channels>,
  sequence: Int?,
}

// The label that people know a cue by, such as "2.5". No two cues in a running order have the same.
pub type CueLabel = Text where 1 <= it.size <= 32

// A recall's place in the history, counting from 1. It's 0 for none yet.
pub type RecallNumber = Int where it >= 0

// `recalls` counts those that have been applied, `safes` are the standing safes, and `standby` is
// the cue that GO fires next.
pub data Session is Row {
  recalls: Int = 0,
  safes: AsText<List<Label>> = AsText([]),
  standby: CueLabel? = none,
}

pub data Desk { session: Session = Session {}, live: Live? = none }

pub fn Desk.is_in_range(self) -> Bool {
  claim result
    == if @live is some(live) { mix.is_within(live.channels.value, live.range.value) } else { true }

  live = @live else return true
  live.range.value.first_outside(live.channels.value) is none
}

// Takes a console's full state in place of the live one. `last_recall` is the last one that the
// console has loaded, which it leaves out to take over from another.
pub fn Desk.push(edit self, pushed: Live, last_recall: Int?) {
  spec is_takeover = old @live is some(was) and was.console_id != pushed.console_id
  spec is_displaced = is_takeover and last_recall is not none
  spec to_beat = if is_takeover { none } else { (old @live)?.sequence }
  spec is_stale = pushed.sequence is some(sent) and to_beat is some(beaten) and sent <= beaten
  spec is_behind = last_recall is not none and last_recall != old @session.recalls
  claim succeeds
    == (not is_displaced
      and not is_stale
      and not is_behind
      and mix.is_within(pushed.channels.value, pushed.range.value))
  claim identical(
    self,
    if succeeds {
      Desk { ..old self, live: Live { ..pushed, sequence: pushed.sequence else to_beat } }
    } else {
      old self
    },
  )

  // It's refused for the first of its faults.
  claim is_displaced == (fails Refusal.taken_over)
  claim is_stale == (fails Refusal.stale_push(named) and named == to_beat)
  claim (is_behind and not is_displaced and not is_stale)
    == (fails Refusal.recall_not_loaded(last) and last == @session.recalls)
  claim (fails and not is_displaced and not is_stale and not is_behind)
    == (fails Refusal.out_of_range(channel)
      and mix.is_outside(pushed.channels.value, channel, pushed.range.value))

  var highest: Int? = none
  if @live is some(live) {
    if live.console_id == pushed.console_id {
      highest = live.sequence
    } else if last_recall is not none {
      fail Refusal.taken_over
    }
  }

  if pushed.sequence is some(sent) and highest is some(accepted) and sent <= accepted {
    fail Refusal.stale_push(accepted)
  }

  if last_recall is some(loaded) and loaded != @session.recalls {
    fail Refusal.recall_not_loaded(@session.recalls)
  }

  check_range(pushed.channels.value, pushed.range.value)
  @live = Live { ..pushed, sequence: pushed.sequence else highest }
}

// Replaces the standing safes. The sender may not have seen them all, so it has to name each one
// that it drops in `released`.
pub fn Desk.set_safes(edit self, labels: [Label], released: [Label]) {
  spec are_live = every label in labels {
    old @live is some(live) and live.channels.value.has(label)
  }

  claim succeeds
    == (are_live
      and every label in (old @session).safes.value { labels.has(label) or released.has(label) })

  claim if fails Refusal.safe_not_released(left_out) {
    are_live
      and @session.safes.value.has(left_out)
      and not labels.has(left_out)
      and not released.has(left_out)
  }

  claim if fails { identical(self, old self) }
  claim identical(self, Desk {
    ..old self,
    session: Session { ..old @session, safes: @session.safes },
  })

  claim if succeeds {
    every label: Label { @session.safes.value.has(label) == labels.has(label) }
  }

  for label in labels {
    live = @live else fail Refusal.no_live_state
    if not live.channels.value.has(label) { fail Refusal.unknown_channel(label) }
  }

  (kept, let_go) = (Set.of(labels), Set.of(released))
  for channel in @session.safes.value {
    if not kept.has(channel) and not let_go.has(channel) { fail Refusal.safe_not_released(channel) }
  }

  @session.safes = AsText(kept.keys())
}

// What the history keeps of a recall's effect. `scope` names each channel, and `safe` includes the
// standing safes.
pub data Applied is Row {
  number: Int,
  scope: AsText<Scope>,
  safe: List<Label>,
  console_id: Int,
  before: AsText<Channels>,
  after: AsText<Channels>,
}

// `asker` is the console that wants the recall, or none if an engineer does.
pub fn Desk.recall(
  edit self,
  snapshot: Channels,
  wanted: Wanted,
  own_safe: [Label],
  asker: Int?,
) -> Applied {
  claim if fails { identical(self, old self) }
  spec treated_as_safe = recall.all_safes(own_safe, (old @session).safes.value)
  claim if (old self).is_in_range() {
    succeeds
      == (old @live is some(was)
        and (asker is none or asker == was.console_id)
        and recall.is_possible(
          was.channels.value,
          was.range.value,
          snapshot,
          wanted.resolve(was.channels.value, snapshot),
          treated_as_safe,
        ))
  }

  // A refusal says what's really wrong.
  spec is_displaced = old @live is some(was) and asker is some(id) and id != was.console_id
  claim (old @live is none) == (fails Refusal.no_live_state)
  claim is_displaced == (fails Refusal.not_live_console)
  claim if (old self).is_in_range() and not is_displaced and old @live is some(was) and fails {
    fails Refusal(refusal)
      and recall.is_at_fault(
        refusal,
        was.channels.value,
        was.range.value,
        snapshot,
        wanted.resolve(was.channels.value, snapshot),
        treated_as_safe,
      )
  }

  // The history's entry has the next number, and the live state on each side of the recall.
  claim if succeeds {
    result.number == old @session.recalls + 1
      and @session == Session { ..old @session, recalls: result.number }
  }

  claim if succeeds {
    old @live is some(was)
      and identical(result.before, was.channels)
      and identical(@live, some(Live { ..was, channels: result.after }))
      and result.console_id == was.console_id
  }

  claim if succeeds {
    recall.keeps_safe(result.before.value, result.after.value, own_safe)
      and recall.keeps_safe(result.before.value, result.after.value, old @session.safes.value)
  }

  claim if succeeds {
    result.scope.value == wanted.resolve(result.before.value, snapshot)
      and result.safe == treated_as_safe
  }

  claim if succeeds {
    recall.is_recalled(
      result.before.value, result.after.value, snapshot, result.scope.value, result.safe,
    )
  }

  claim if succeeds { @is_in_range() }

  edit live = @live else fail Refusal.no_live_state

  // Another console would be sent this one's settings for its safe channels, and in this one's
  // range.
  if asker is some(id) and id != live.console_id { fail Refusal.not_live_console }

  scope = wanted.resolve(live.channels.value, snapshot)
  safe = recall.all_safes(own_safe, @session.safes.value)
  after = recall.apply(live.channels.value, live.range.value, snapshot, scope, safe)
  before = replace(edit live.channels, AsText(after))
  @session.recalls += 1
  Applied {
    number: @session.recalls,
    scope: AsText(scope),
    safe,
    console_id: live.console_id,
    before,
    after: live.channels,
  }
}

// What an undo needs of a history entry. `listed_cue` is a GO's label, if that's still in the
// running order.
pub data Past is Row {
  scene: Text,
  undoes: Int?,
  listed_cue: CueLabel?,
  scope: AsText<Scope>,
  safe: List<Label>,
  before: AsText<Channels>,
}

// Takes a recall back, by recalling what was there before it. So a channel that has become a
// standing safe since is left alone.
pub fn Desk.undo(edit self, past: Past, asker: Int?) -> Applied {
  claim if fails { identical(self, old self) }
  spec treated_as_safe = recall.all_safes(past.safe, (old @session).safes.value)
  claim if (old self).is_in_range() {
    succeeds
      == (old @live is some(was)
        and (asker is none or asker == was.console_id)
        and recall.is_possible(
          was.channels.value, was.range.value, past.before.value, past.scope.value, treated_as_safe,
        ))
  }

  // It takes the next number and moves the standby in the same change.
  claim if succeeds {
    result.number == old @session.recalls + 1
      and @session == Session {
        ..old @session,
        recalls: result.number,
        standby: if past.listed_cue is none { old @session.standby } else { past.listed_cue },
      }
  }

  claim if succeeds {
    old @live is some(was)
      and identical(result.before, was.channels)
      and identical(@live, some(Live { ..was, channels: result.after }))
  }

  claim if succeeds {
    result.scope.value == past.scope.value
      and result.safe == treated_as_safe
      and recall.is_recalled(
        result.before.value, result.after.value, past.before.value, past.scope.value, result.safe,
      )
  }

  scope = past.scope.value
  wanted = Wanted { channels: :named(scope.channels), groups: scope.groups }
  applied = @recall(past.before.value, wanted, past.safe, asker)
  if past.listed_cue is some(label) { @session.standby = label }
  applied
}

pub fn check_range(channels: Channels, range: Range) {
  if range.first_outside(channels) is some(channel) { fail Refusal.out_of_range(channel) }
}
