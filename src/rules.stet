// The rules of every change to a desk or a snapshot. store.stet makes each change through one of
// these functions, so their claims are proved of each one, including any that's added later.
import error
import ./access { ConsoleRow }
import ./desk { Desk }
import ./mix { Label }
import ./recall
import ./refusals { Refusal }
import ./scenes { Scene }

// `caller` is the console that asked for the change, or none if an engineer did. `change` is handed
// that, since the prover can't tell that a value which it captures is the same one.
pub fn change_desk<T: Owned>(
  edit changed: Desk,
  caller: ConsoleRow?,
  change: pure fn(edit Desk, ConsoleRow?) -> T fails Refusal | error.Error,
) -> T {
  claim if succeeds { is_allowed(old changed, changed, caller, released: []) }

  // A new table won't compile until it's listed here. Decide what its rules are then.
  Desk { session: _, live: _ } = changed
  change(edit changed, caller)
}

// This is the only change that may drop a standing safe.
pub fn change_safes(edit changed: Desk, labels: [Label], released: [Label]) {
  claim if succeeds { is_allowed(old changed, changed, caller: none, released) }

  changed.set_safes(labels, released)
}

// Like `change_desk`, for a change that also has a snapshot.
pub fn change_scene<T: Owned>(
  edit scene: Scene,
  caller: ConsoleRow?,
  change: pure fn(edit Scene, ConsoleRow?) -> T fails Refusal | error.Error,
) -> T {
  claim if succeeds { is_allowed(old scene.desk, scene.desk, caller, released: []) }

  // A new snapshot is a copy of the live state, or is in the range of the console that pushed it.
  claim if succeeds and scene.snapshot is some(saved) {
    identical(scene.snapshot, old scene.snapshot)
      or (old scene.desk.live is some(live) and identical(saved.channels, live.channels))
      or (caller is some(console) and mix.is_within(saved.channels.value, console.range.value))
  }

  // So a recall can't rewrite the snapshot that it's judged by, and saving one can't move a fader.
  claim if succeeds {
    identical(scene.desk, old scene.desk) or identical(scene.snapshot, old scene.snapshot)
  }

  // A new table has to be listed here too.
  Scene { desk: _, snapshot: _ } = scene
  change(edit scene, caller)
}

// ## The rules of a desk

// The live state only changes by the caller's own push, or by a recall that takes the next number.
spec fn is_allowed(before: Desk, after: Desk, caller: ConsoleRow?, released: [Label]) -> Bool {
  (not is_in_range(before) or is_in_range(after))
    and keeps_standing_safes(before, after, released)
    and keeps_sequence(before, after)
    and (is_same_mix(before, after)
      or is_push(before, after, caller)
      or is_numbered(before, after, caller))
}

spec fn is_in_range(checked: Desk) -> Bool {
  if checked.live is some(live) {
    mix.is_within(live.channels.value, live.range.value)
  } else {
    true
  }
}

// A channel stays a standing safe until someone releases it by name.
spec fn keeps_standing_safes(before: Desk, after: Desk, released: [Label]) -> Bool {
  every label in before.session.safes.value {
    after.session.safes.value.has(label) or released.has(label)
  }
}

// While a console stays live, its highest sequence is never lowered or forgotten.
spec fn keeps_sequence(before: Desk, after: Desk) -> Bool {
  if before.live is some(was) and was.sequence is some(highest) {
    after.live is some(live)
      and (live.console_id != was.console_id or (live.sequence is some(now) and now >= highest))
  } else {
    true
  }
}

spec fn is_same_mix(before: Desk, after: Desk) -> Bool {
  identical(after.live, before.live) and after.session.recalls == before.session.recalls
}

// The caller is now the live console, with the range that was declared for it.
spec fn is_push(before: Desk, after: Desk, caller: ConsoleRow?) -> Bool {
  after.session == before.session
    and caller is some(console)
    and after.live is some(live)
    and live.console_id == console.id
    and live.range == console.range
}

// The count is up by one, the same console is live, and the standing safes are as they were. No
// other console asked for it.
spec fn is_numbered(before: Desk, after: Desk, caller: ConsoleRow?) -> Bool {
  after.session.recalls == before.session.recalls + 1
    and before.live is some(was)
    and after.live is some(live)
    and live.console_id == was.console_id
    and live.range == was.range
    and after.session.safes == before.session.safes
    and recall.keeps_safe(was.channels.value, live.channels.value, before.session.safes.value)
    and if caller is some(console) { console.id == was.console_id } else { true }
}
