# Notes

## Open questions
None.

## Rules that must always hold
An undo is a recall, whose snapshot is the live state from just before the one that it takes back.

1. A recall never changes anything on a safe channel.
2. A recall never changes anything outside its scope.
3. After a recall, whatever is in scope and not safe is exactly as the snapshot has it.
4. No console is told to load a fader or a gain outside the range that was declared for it.
5. The history has every recall that was applied, once, in the order that they were applied.
6. A recall that's refused changes nothing.
7. Only a session's own crew and consoles can see or change it.
8. A retry never hands a console settings that are no longer the live ones.
9. A push that carries `last_recall` never overwrites a recall with a later number, even when they
   race.
10. A console's retry within a day is never applied twice, whatever happened to its key.
11. No recall changes a channel that's a standing safe when it's applied, even if it races the
    change to the safes.
12. GO fires only the cue on standby, and moves the standby on by exactly one: both or neither,
    however many people press it at once.
13. Every cue in the running order has a snapshot, even when an edit races a delete.
14. An undo changes nothing outside the scope of the recall that it takes back.
15. A recall is undone once at most, however many people press at once.
16. An undo restores the mix and the standby together, or is refused and changes nothing.
17. A channel stays a standing safe until someone releases it by name, even when edits race.
18. A push with `last_recall` never takes the show from another console, even when they race.
19. A push with `sequence` never overwrites a higher one while its console stays live, even when they
    race.
20. A GO with `last_recall` never fires after a later recall.

## Other rules
- A recall that would load a value outside the live console's range is refused, and nothing is
  clamped. Leaving that channel or group out of the scope lets it through.
- A recall is refused if the live state lacks a channel that's in scope or safe, since a mistyped
  safe channel would leave the real one unprotected. It's also refused if the snapshot lacks a
  channel that's in scope and not safe.
- A push may drop a channel that's a standing safe. Every recall is then refused, until the channel
  is back or is released.
- Standing safes keep the order in which they were first listed. A list may repeat a name any number
  of times, and so may `release`. That gets 400 if it's null, or has a name that's empty or too long.
- A scope of `"all"` is empty if the live state and the snapshot have no channel in common.
- A console needn't be the live one to set the standing safes, the running order or the standby.
- The retry of a GO or an undo has the `standby` of its first reply, even if someone has moved the
  standby since. Moving it, or editing the running order or the standing safes, doesn't supersede a
  retry.
- An undo is for whichever console is live, even if the recall was for another. So after a spare has
  taken over, it gets `out_of_range` if a value that it would restore doesn't fit the spare.
- A channel that an undo leaves alone, because it has become a standing safe since the recall, is in
  the undo's `safe`. To restore it too, release it before the undo.
- An undo gets `unknown_channel` for a missing channel that was only safe in the recall, too.
- Undoing a GO puts its label back on standby even if the standby has been moved since, or the cue
  with that label has been edited.
- An undo's `number` gets 400 unless it's an integer that fits in 64 signed bits. A negative one gets
  `not_last_recall`.
- A label that's empty or too long gets 400 from every route, and so does leaving `cue` out. A
  running order with a repeated label gets 400 before any scene is looked up.
- A cue's channels are checked even if its scope has no groups. Every cue in a new running order is
  checked, including one that hasn't changed.
- A safe channel's "before" is the live state: the last push, with the recalls since.
- A session has one live state, which belongs to the console whose push was last accepted. Its
  consoles share its snapshots. Desks that mix at the same time, such as front of house and monitors,
  need a session each.
- Any of a session's consoles can read its live state and its snapshots, even outside its own range,
  so that a spare can follow the show. It should only load a live state that has its own
  `console_id`.
- The history has no limit, and is kept for good. There's no quota on snapshots either. An entry has
  two whole states, about 1.6 MB of disk for a show with the most channels and sends.
- An engineer's account can't be disabled, and a lost password can't be reset.
- A console's range is declared when it's added, and never changes. For another range, add another
  console. Consoles and sessions can't be deleted, since the history refers to them.
- A console's id is a random number of up to 15 digits, so that it says nothing about other shows.
  Consoles are listed by name.
- The range is for a channel's fader and gain, and not for its sends or its equalizer. A fader that's
  fully down is sent as the range's `min`.
- A console can only recall while it's the live one, or it would be sent another console's settings
  for its safe channels. An engineer's recall is for whichever console is live, and that console gets
  the result by reading the live state.
- A recall replaces a channel's `eq` or `sends` as a whole. A snapshot's channels that are out of
  scope are ignored.
- A recall with an empty scope changes nothing, and is still listed. A refused one isn't listed.
- Channel, scene and crew names, and cues' labels, are matched exactly, including their case.
- A scene's name goes in a path, so it can't hold a control character, or be `.` or `..` or have one
  of those as a part between slashes.
- Everyone on a crew has the same rights, and can add any engineer, but the last can't leave. An
  admin has no special access to a session.
- A `last_recall` or a `sequence` gets 400 if it's null or negative, or doesn't fit a signed 64-bit
  integer.
- A console's highest `sequence` outlasts its key. Only another console's takeover clears it.
- An engineer's retry of a recall is superseded just as a console's is. The order of the channels or
  the sends doesn't count as a change, and nor does a change that has been pushed back since.
- Rule 10 can't cover a key that an older build revoked, since that deleted the record of it. For a
  day, a retry of what such a key sent would count as a new request.
- A state has 1 to 512 channels, each with up to 16 bands and 128 sends. A channel's or a bus's name
  has up to 32 bytes, and that of a session, a console or a scene up to 200 characters. A level is
  within ±1,000 dB, `hz` is 1 to 200,000, and `q` is 1 to 100,000. No name can hold a NUL. A push
  has up to 16 MiB of JSON, which is enough for the largest state unless it's indented or padded.
- A session's writes take turns, so that a show that's busy or held up doesn't delay the others. One
  that gets no turn in 25 seconds is refused with 503 `busy`, and changes nothing. An outsider
  who knows the session's id waits too, and so can tell that it's busy.
