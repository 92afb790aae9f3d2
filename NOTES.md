# Notes

## Open questions
- **What if a snapshot's value is outside the range of the console that's live now,** as when the
  tour reaches a smaller desk? It can't both equal the snapshot and stay in range. The recall is
  refused, and nothing is clamped. Leaving that channel or group out of the scope lets it through.
- **What if a recall names a channel that isn't there?** It's refused if the live state lacks a
  channel that's in scope or safe, since a mistyped safe channel would leave the real one
  unprotected. It's also refused if the snapshot lacks a channel that's in scope and not safe.
- **What is a safe channel's "before"?** It's the live state: the last push, with the recalls since.
  The service can't see a fader that has moved since then, so a console should push before a recall.
- **Can several consoles share a session?** They share its snapshots, as a main and a spare do, but
  there's one live state, which belongs to the console that pushed last. Desks that mix at the same
  time, such as front of house and monitors, need a session each.

## Rules that must always hold
1. A recall never changes anything on a safe channel.
2. A recall never changes anything outside its scope.
3. After a recall, whatever is in scope and not safe is exactly as the snapshot has it.
4. No console is told to load a fader or a gain outside the range that was declared for it.
5. The history has every recall that was applied, once, in the order that they were applied.
6. A recall that's refused changes nothing.
7. Only a session's own crew and consoles can see or change it.
