# Reviews

## 2027-01-07, of 02f23ce (undo)
**No bug found.**

### What I tried
All of it was against the built server, with two copies on one database.
- README.md's two walk-throughs, and an undo after a push, a lost channel, a deleted cue and snapshot,
  and a spare's takeover.
- Odd names for channels, buses, cues and scenes (`NULL`, `all`, quotes, braces, slashes, control
  characters, emoji), through safes, GO, undo, refusals and paging. Missing, null, repeated and
  unknown fields, and numbers at the ends of 64 bits.
- Strangers on 17 routes. Requests that were half sent when their key, login or place on the crew
  ended: none was applied. Retries after a new login, a new password and rejoining the crew.
- Sixteen callers sending every write to the mix, the snapshots, the safes and the running order for
  40 s, while one copy was killed four times and lost requests were retried. Each of the 2,137 history
  entries was applied once, and agreed with a plain model.
- The largest state (a recall took 1.2 s, and an undo 1.0 s), twelve such writes at once, 1,000 full
  cues, four million safes, and a page of the largest entries. The server peaked at 520 MB.
- Floods from an outsider, stalled uploads, a locked show and dropped database connections. A cue in
  the meantime took 0.1 s at most, or 0.8 s beside 60 requests for the largest state.

### For the owner to decide
These follow from README.md or NOTES.md, so they aren't bugs. I saw each, and each could hurt a show.
1. **An undo skips a channel that was made a standing safe after the recall.** GO takes `mic` from
   -35 to -900. The engineer makes `mic` safe, and then undoes: 201, with `mic` still -900. The reply
   doesn't say that it was skipped, and a second undo is refused. This is NOTES.md's open question.
2. **A push without `last_recall` wipes out a cue.** It gets 204 and the mix goes back, while the
   history and the standby still say that the cue ran.
3. **The main console can take the show back by accident.** After a spare has taken over, and until
   the next recall, the main's usual push with the right `last_recall` gets 204. The spare's state is
   lost, and its next recall gets 409 `not_live_console`.
4. **A safe channel is kept as it was last pushed.** If a push of `mic` -900 arrives after a newer one
   of -20, both with the right `last_recall`, the next recall tells the console to load -900.
5. **An undo after a takeover gives the spare the main's values.** The spare pushed `mic` -1, and
   undoing the main's cue gave it -35.
6. **One wrong name stops the show at GO.** A cue with `"safe": ["mci"]` is accepted, and only gets
   422 when it's fired. A push that drops a standing safe gets 204, and then GO gets 422.
7. **`"all"` can match nothing, without a word.** With `Mic` and `Keys` live, and `mic` and `keys` in
   the snapshot, GO gets 201 and moves the standby, but no fader.
8. **Someone who has left the crew can still push,** with a console key that they made, until it's
   replaced. The list of consoles does flag that key.
9. **Sends aren't held to the console's range.** A send at +1,000 dB is accepted.
10. **Many held-up shows delay the rest.** With eight shows locked in the database for 8 s, another's
    cue took 6.6 s. With one, it took 0.02 s.

Too small to count: a scene's name also gets 400 if it has `..` beside a backslash or before a
semicolon, as in `..\a` or `..;x`. NOTES.md only mentions slashes.

## 2027-01-07, of 108fa61 (the same code, where the first review didn't look)
**No bug found.**

### What I tried
All of it was against the built server.
- Upgrades from three older builds (d6baa92, 3eed393 and 0226cfb), with two new copies starting at
  once beside the old one. Then a retry and an undo of the old build's recall, 600 recalls across the
  three copies, and starting the old build again.
- Keys: every order of three revocations or replacements by two engineers, 1,000 replacements on one
  console, and 4,073 recalls retried while their key kept changing. No retry was applied twice.
- Changes to the crew, the consoles and their keys, racing GO, undo and the running order. In 26,000
  reads of the running order, the standby was always one of its cues.
- A console that follows README.md's steps for catching up, against an engineer's GOs and undos. It
  stayed in step for 621 entries, and never lost a move of its safe mic.
- A copy that was frozen or stopped while busy. The other took the show's next cue within 3 s, and
  each recall was applied once.
- `SQL_POOL` of 1 and 2, the largest state in 512 MB, 80 stalled downloads, 2,500 writes queued in a
  locked show, a flood of logins, and a history of 200,000 entries, where GO took 0.01 s.
- Pages that alternate between copies, with tied and longest names. Scenes named like routes or
  escapes, engineers' names in other cases and forms, and odd numbers, encodings and idempotency keys.

### For the owner to decide
These go on from the ten above. None breaks README.md or NOTES.md, but I saw each, and each could
hurt a show.

11. **One engineer's safes silently remove another's.** Both read an empty list. One puts `["keys"]`
    and the other `["bass"]`, and both get 204. GO then takes `keys` from -600 to 0. There's nothing
    like `last_recall` for the standing safes, or for the running order.
12. **A GO that its sender gave up on still fires, late.** With the show locked for 10 s, the client
    hung up after 1 s. The cue ran when the lock ended. A write can wait 25 s for its turn.
13. **A late GO can fire a cue that was just undone.** GO on "1", undo, and then a delayed second
    press of "1" gets 201, since that's on standby again. Likewise, a GO that was refused with
    `not_on_standby` fires if it's retried under the same key once the standby has reached it.
14. **Renumbering cues can repeat or skip one.** After "1" (A) has run, a new first cue makes A "2"
    and B "3". The standby is still "2", so GO fires A again. A cue "1.5" that's added just before the
    standby is skipped, and renaming the cue on standby leaves none. Each edit gets a plain 204.
15. **A snapshot that a cue uses can be overwritten for good.** A capture under its name gets 204, and
    there's no earlier version to get back. A spare that isn't live can replace it too, with a fader
    of -2000 that only fits the spare, and the main's GO then gets 422 `out_of_range`.
16. **Recalling `sends` drops a bus that was added after the snapshot.** `keys` had a send to `iem`,
    and the reply had `"sends": {}`. So `"all"` spares a later channel, but not a later monitor mix.
17. **A session can be lost with one engineer.** Someone who was just added removed the engineer who
    made it, who then got 404, as did an admin who tried to add them back. With no way to reset a
    password, the last engineer's lost password would leave nobody able to replace a console's key.

Too small to count: an engineer who is taken off the crew in mid-recall can get 409 `already_done`,
and a key that's used for a different request gets 409 `key_reused`. README.md lists neither code.
