# Reviews

## 2027-01-07, of 02f23ce (undo)
**No bug found.**

### What I tried
All of it was against the built server, with two copies on one database.
- README.md's two walk-throughs, and an undo after a push, a lost channel, a deleted cue and snapshot,
  and a spare's takeover.
- Odd names for channels, buses, cues and scenes (`NULL`, `all`, quotes, braces, slashes, control
  characters, emoji), through safes, GO, undo, refusals and paging. Missing, null, repeated and
  unknown fields, and numbers at the ends of 64 bits.
- Strangers on 17 routes. Requests that were half sent when their key, login or place on the crew
  ended: none was applied. Retries after a new login, a new password and rejoining the crew.
- Sixteen callers sending every write to the mix, the snapshots, the safes and the running order for
  40 s, while one copy was killed four times and lost requests were retried. Each of the 2,137 history
  entries was applied once, and agreed with a plain model.
- The largest state (a recall took 1.2 s, and an undo 1.0 s), twelve such writes at once, 1,000 full
  cues, four million safes, and a page of the largest entries. The server peaked at 520 MB.
- Floods from an outsider, stalled uploads, a locked show and dropped database connections. A cue in
  the meantime took 0.1 s at most, or 0.8 s beside 60 requests for the largest state.

### For the owner to decide
These follow from README.md or NOTES.md, so they aren't bugs. I saw each, and each could hurt a show.
1. **An undo skips a channel that was made a standing safe after the recall.** GO takes `mic` from
   -35 to -900. The engineer makes `mic` safe, and then undoes: 201, with `mic` still -900. The reply
   doesn't say that it was skipped, and a second undo is refused. This is NOTES.md's open question.
2. **A push without `last_recall` wipes out a cue.** It gets 204 and the mix goes back, while the
   history and the standby still say that the cue ran.
3. **The main console can take the show back by accident.** After a spare has taken over, and until
   the next recall, the main's usual push with the right `last_recall` gets 204. The spare's state is
   lost, and its next recall gets 409 `not_live_console`.
4. **A safe channel is kept as it was last pushed.** If a push of `mic` -900 arrives after a newer one
   of -20, both with the right `last_recall`, the next recall tells the console to load -900.
5. **An undo after a takeover gives the spare the main's values.** The spare pushed `mic` -1, and
   undoing the main's cue gave it -35.
6. **One wrong name stops the show at GO.** A cue with `"safe": ["mci"]` is accepted, and only gets
   422 when it's fired. A push that drops a standing safe gets 204, and then GO gets 422.
7. **`"all"` can match nothing, without a word.** With `Mic` and `Keys` live, and `mic` and `keys` in
   the snapshot, GO gets 201 and moves the standby, but no fader.
8. **Someone who has left the crew can still push,** with a console key that they made, until it's
   replaced. The list of consoles does flag that key.
9. **Sends aren't held to the console's range.** A send at +1,000 dB is accepted.
10. **Many held-up shows delay the rest.** With eight shows locked in the database for 8 s, another's
    cue took 6.6 s. With one, it took 0.02 s.

Too small to count: a scene's name also gets 400 if it has `..` beside a backslash or before a
semicolon, as in `..\a` or `..;x`. NOTES.md only mentions slashes.
