# Notes

## Open questions
None.

## Rules that must always hold
A GO is a recall, and so is an undo. An undo has the scope of the recall that it takes back, and its
snapshot is the live state from just before that one. Each rule also holds when requests race.

1. A recall changes nothing on a safe channel, whether that's its own or a standing safe.
2. A recall changes nothing outside its scope.
3. After a recall, whatever is in scope and not safe is exactly as the snapshot has it.
4. No console is told to load a fader or a gain outside the range that was declared for it.
5. The history has every recall that was applied, once, in the order that they were applied.
6. A recall is applied whole, with any move of the standby, or is refused and changes nothing.
7. Only a session's own crew and consoles can see or change it.
8. A console's retry within a day is never applied twice, whatever happened to its key.
9. A retry never hands a console settings that are no longer the live ones.
10. A push or a GO with `last_recall` is never applied after a later recall, and such a push never
    takes the show from another console.
11. A push with `sequence` never overwrites a higher one while its console stays live.
12. A channel stays a standing safe until someone releases it by name.
13. GO fires only the cue on standby, and moves the standby on by exactly one.
14. Every cue in the running order has a snapshot.
15. A recall is undone once at most.

## Other rules
### Sessions, crews and consoles
- Everyone on a crew has the same rights, and can add any engineer or remove any other.
- A console's `key` is listed as null if it has none that works, and otherwise with its `made_by` and
  `maker_on_crew`.
- An engineer's account can't be disabled, and a lost password can't be reset.
- A console's range never changes. For another range, add another console. Consoles and sessions
  can't be deleted, since the history refers to them.
- The range is for a channel's fader and gain, and not for its sends or its equalizer. A fader that's
  fully down is sent as the range's `min`.
- A console's id is a random number of up to 15 digits, so that it says nothing about other shows.
  Consoles are listed by name.
- A session has one live state. Desks that mix at the same time, such as front of house and monitors,
  need a session each.
- Any of a session's consoles can read its live state and its snapshots, even outside its own range,
  so that a spare can follow the show. It needn't be the live one to save a snapshot, or to set the
  standing safes, the running order or the standby. A snapshot that's replaced is gone for good, even
  if a cue uses it.

### Pushes
- A console's highest `sequence` outlasts its key. Only another console's takeover clears it. A push
  without one is never stale, and leaves the highest as it is.
- A push's refusals come in this order: `not_live_console`, `stale_push`, `recall_not_loaded`,
  `out_of_range`.
- A snapshot and a plain recall take neither `last_recall` nor `sequence`, so a late one is still
  applied.

### Recalls
- An engineer's recall is for whichever console is live, and that console gets the result by reading
  the live state.
- A recall replaces a channel's `eq` as a whole, as it does its `sends`. A snapshot's channels that are
  out of scope are ignored.
- A scope may be empty, as `"all"` is if the live state and the snapshot have no channel in common.
  That recall changes nothing, and is still listed.
- A scope with no groups still has its channels checked, in a recall and in a cue.
- A history entry has GO's label as `cue`, or else null. Its `scope` names each channel, in the live
  state's order for `"all"`, and its `safe` has the recall's own and then the other standing safes. A
  refused recall has no entry.
- The history has no limit, and is kept for good. There's no quota on snapshots either. An entry has
  two whole states, about 1.6 MB of disk for a show with the most channels and sends.

### Standing safes and the running order
- A standing safe has to be a live channel when it's set. `safe_not_released` names the first that was
  left out, and a name in `release` that isn't a standing safe is ignored.
- A push may drop a channel that's a standing safe. Every recall is then refused, until the channel
  is back or is released.
- Standing safes keep the order in which they were first listed. A list may repeat a name any number
  of times, and so may `release`.
- Every cue in a new running order is checked, including one that hasn't changed. A refusal names the
  first cue at fault, as `scene_in_use` does, and `unknown_scene` for any cue comes before
  `unknown_channel`.
- GO's first two refusals are `not_on_standby` and then `recall_not_loaded`.
- Moving the standby isn't a recall, so it doesn't stop a late press of GO. A GO without `last_recall`
  fires whenever its cue is on standby.

### Undo
- An undo's first two refusals are `not_last_recall` and then `is_undo`.
- An undo works even if what it restores has been pushed since, or the snapshot has gone.
- Its entry has the `scene` and the `scope` of the recall that it took back, and that one's number as
  `undoes`, which is otherwise null. Its `safe` has that recall's, and then the other standing safes.
- An undo is for whichever console is live, even if the recall was for another. So a spare that has
  taken over is given the main console's values, or `out_of_range` if one doesn't fit it.
- An undo gets `unknown_channel` for a missing channel that was only safe in the recall, too.
- Undoing a GO puts its label back on standby even if the standby has been moved since, or the cue
  with that label has been edited. If the label has gone, the standby stays.

### Retries and turns
- A recall's retry is superseded, whoever sends it, unless that recall is the last, the same console is
  live, and the live channels equal its result. A first attempt never is.
- The retry of a GO or an undo has the `standby` of its first reply, and doesn't move it.
- A retry isn't superseded by a new order of the channels or the sends, by a change that has been
  pushed back since, or by an edit to the standby, the running order or the standing safes.
- Rule 8 can't cover a key that an older build revoked, since that deleted the record of it. For a
  day, a retry of what such a key sent would count as a new request.
- A session's writes take turns. An outsider who knows the session's id waits too, and so can tell
  that it's busy.

### Names and limits
- Channel, scene and crew names, and cues' labels, are matched exactly, including their case.
- A cue's label, or a channel's or a bus's name, has 1 to 32 bytes. The name of a session, a console or
  a scene has 1 to 200 characters. No name can hold a NUL.
- A scene's name goes in a path, so it can't hold a control character. Nor can it be `.` or `..`, or
  have one of those as a part when it's split at slashes, backslashes and semicolons. So `..\a` and
  `..;x` get 400, while `a\b` and `a..b` are accepted.
- A state has 1 to 512 channels, each with up to 16 bands and 128 sends. A level is within ±1,000 dB,
  `hz` is 1 to 200,000, and `q` is 1 to 100,000. A push has up to 16 MiB of JSON, which is enough for
  the largest state unless it's indented or padded, and so has a running order.
- A `last_recall`, a `sequence` or an undo's `number` gets 400 unless it's an integer that fits in 64
  signed bits. So does a negative one, except that an undo's gets `not_last_recall`.
- A null gets 400 in every field but the standby's `cue`, and that one can't be left out.
- A name or a label that's empty or too long gets 400, even in `release`. So does a running order with
  a repeated label, before any scene is looked up.
