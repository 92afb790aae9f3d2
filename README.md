# Mixing Scene Recall Store

This is an HTTP service on Postgres that stores a mixing console's scenes for a touring show, and
recalls them during the performance without touching a channel that's marked safe, such as a
presenter's radio mic.

Each show has a *session*. A console pushes its *live state* there, and saves a *snapshot* for each
scene. A *recall* names a scene, a *scope* of channels and parameter groups, and the *safe* channels,
and returns the state that the console should load. A *cue* is a recall that's listed in the *running
order*, and *GO* fires the one that's on *standby*. The last recall can be undone, and a history keeps
each one so that a cue that went wrong can be traced.

## Running a show
You need Postgres 14 or later. Build the server, and start it on an empty database:

    stet build
    DATABASE_URL=postgres://… ADMIN_NAME=admin ADMIN_PASSWORD='choose a long one' tmp/main

Then paste this into another shell. It needs curl and python3, and each `#=>` shows what's printed.
```sh
# api TOKEN METHOD PATH [BODY] sends a request. field and faders read its reply.
api() {
  curl -s -X "$2" "127.0.0.1:8080$3" ${1:+-H} ${1:+"Authorization: Bearer $1"} \
    -H "Content-Type: application/json" -d "$4"
}
field() { python3 -c "import json, sys; print(json.load(sys.stdin)['$1'])"; }
faders() { python3 -c "import json, sys
print(*(f'{name}={strip[\"fader\"]}' for name, strip in json.load(sys.stdin)['channels'].items()))"; }

# An engineer logs in, starts a session, declares a console and makes its key.
me=$(api "" POST /login '{"name": "admin", "password": "choose a long one"}' | field token)
show=/sessions/$(api $me POST /sessions '{"name": "Spring tour"}' | field id)
console=$(api $me POST $show/consoles '{"name": "FOH",
  "range": {"fader": {"min": -1440, "max": 100}, "gain": {"min": 0, "max": 600}}}' | field id)
key=$(api $me POST $show/consoles/$console/key '{"password": "choose a long one"}' | field key)

# The console saves two scenes, and pushes its live state.
api $key PUT $show/snapshots/Opening '{"channels": {
  "mic": {"fader": -1440, "mute": true, "gain": 300, "eq": [], "sends": {}},
  "keys": {"fader": 0, "mute": false, "gain": 200, "sends": {"wedge": {"level": -60, "on": true}},
    "eq": [{"shape": "bell", "hz": 400, "gain": -30, "q": 140, "on": true}]}}}'
api $key PUT $show/snapshots/Speech '{"channels": {
  "mic": {"fader": 0, "mute": false, "gain": 300, "eq": [], "sends": {}},
  "keys": {"fader": -600, "mute": false, "gain": 200, "eq": [], "sends": {}}}}'
api $key PUT $show/state '{"last_recall": 0, "sequence": 1, "channels": {
  "mic": {"fader": -35, "mute": false, "gain": 320, "eq": [], "sends": {}},
  "keys": {"fader": -1440, "mute": true, "gain": 180, "eq": [], "sends": {}}}}'

# The engineer makes the mic safe for the whole show, and sets the running order.
api $me PUT $show/safes '{"channels": ["mic"]}'
api $me PUT $show/cues '{"cues": [
  {"label": "1", "scene": "Opening", "scope": {"channels": "all", "groups": ["fader", "mute"]}, "safe": []},
  {"label": "2", "scene": "Speech", "scope": {"channels": "all", "groups": ["fader"]}, "safe": []}]}'
api $me PUT $show/standby '{"cue": "1"}'

# GO brings the keys up, and a double press is refused.
api $key POST $show/go '{"cue": "1", "last_recall": 0}' | faders      #=> mic=-35 keys=0
api $key POST $show/go '{"cue": "1", "last_recall": 0}' | field code  #=> not_on_standby

# The next cue comes too early, so it's undone and then fired again.
api $key POST $show/go '{"cue": "2", "last_recall": 1}' | faders      #=> mic=-35 keys=-600
api $key POST $show/undo '{"number": 2}' | faders                     #=> mic=-35 keys=0
api $key POST $show/go '{"cue": "2", "last_recall": 3}' | faders      #=> mic=-35 keys=-600

# A plain recall needs no cue.
api $me POST $show/recalls '{"scene": "Opening", "safe": [],
  "scope": {"channels": ["keys"], "groups": ["fader", "eq"]}}' | faders  #=> mic=-35 keys=0
```
Levels are in tenths of a decibel, and `q` is in hundredths. The groups are `fader`, `mute`, `gain`,
`eq` and `sends`. A band's shape is `bell`, `low_shelf`, `high_shelf`, `high_pass`, `low_pass` or
`notch`. Every field but `last_recall`, `sequence` and `release` is required, and an unknown one is
refused.

- **The scope `"all"`** is each live channel that the snapshot has too, so a guest's mic that was added
  later is left alone.
- **Standing safes** are safe in every recall. To drop one, leave it out of the list and also release
  it, as in `{"channels": ["bass"], "release": ["mic"]}`.
- **The running order** has up to 1,000 cues, each with its own label. Set the standby to start, to
  skip or to go back. A cue that was accepted can still be refused at GO, which uses the snapshot and
  the live state as they are then.
- **An undo** puts what was in the last recall's scope back as it was, and puts a GO's cue back on
  standby. It leaves that recall's safe channels alone, and any that's a standing safe now.

### Three things to watch for
- **Recalling `sends` drops a bus that was added after the snapshot,** because a channel's sends are
  replaced as a whole. After you add a monitor mix, save the scenes again or leave `sends` out of scope.
- **Renumbering cues in mid-show can repeat or skip one.** The standby keeps its label, and not its
  scene or its place, and becomes null if that label has gone. Check it after each edit.
- **A GO that its sender gave up on can still fire,** since a write can wait 25 seconds for its turn.
  Retry it under the same `Idempotency-Key`, or read the state, before you assume that it didn't.

## Keeping a console in step
The service only knows a safe channel as it was last pushed, so a console should push its state just
before a recall. It should also send these, which protect it from a request that's repeated or late.
- **An `Idempotency-Key` header** on each write means that a retry within a day isn't applied again. A
  recall's retry gets its first reply while that's still what is live, and otherwise `superseded`.
- **`last_recall`** on each push of the state and each GO is the `number` of the last recall that the
  console has loaded, or 0. The request is refused unless that's the session's last. A spare takes
  over by pushing without it. Leave it out only for that, since such a push can undo a cue.
- **`sequence`** on each push of the state is an integer from 0 that the console raises each time, so
  that an older push can't replace a newer one. A takeover starts the count afresh.

After `superseded` or `recall_not_loaded`, don't load the whole live state, since that lacks your own
latest moves. Catch up like this, and leave it to the operator to press GO again:
1. Read `GET …/state`. If its `console_id` is another console's, that one has taken over, so stop.
2. Read `GET …/recalls/:number` for each recall that you missed, up to that state's `last_recall`. In
   order, load from its `after` only the groups in its scope, on the channels that are in its scope and
   not in its `safe`.
3. Push the result with the new `last_recall` and the next `sequence`. If that's refused because of
   another cue or a takeover, go round again.

## Routes
An engineer sends the token from a login, and a console sends its key. `…` is `/sessions/:session`. A
list has up to 100 `items`, and a `next` to pass as `?after=`.

| Route | Who | What it does |
|-|-|-|
| `POST /login` | Anyone | Takes `name` and `password`, and returns a `token` |
| `POST /logout`, `POST /password` | Engineer | The second takes `password` and `new_password` |
| `POST /engineers` | Admin | Adds an engineer, by `name` and `password` |
| `POST`, `GET /sessions` | Engineer | Starts a session, or lists those that they're on |
| `POST`, `GET …/crew`, `DELETE …/crew/:id` | Crew | Adds an engineer by `name`, lists them, or removes one |
| `POST`, `GET …/consoles` | Crew | Declares a console and its range, or lists them with who made each `key` |
| `POST`, `DELETE …/consoles/:id/key` | Crew | Replaces or revokes its key, which is shown once |
| `GET …/console` | Console | Returns its own id, name and range |
| `PUT …/state` | Console | Pushes its full state, and makes it the live console |
| `GET …/state` | Both | Returns the live state, and the `last_recall` that belongs with it |
| `PUT …/snapshots/:scene` | Console | Saves or replaces a scene's snapshot |
| `POST …/snapshots/:scene/capture` | Both | Does that with the live state |
| `GET …/snapshots`, `GET`, `DELETE …/snapshots/:scene` | Both | Lists them, or reads or deletes one |
| `PUT`, `GET …/safes` | Both | Replaces or reads the standing safes |
| `PUT`, `GET …/cues` | Both | Replaces the running order, or reads it with the `standby` |
| `PUT …/standby` | Both | Sets the `cue` that GO fires next, or null |
| `POST …/recalls` | Both | Applies a recall, and returns its `number` and the `channels` to load |
| `POST …/go`, `POST …/undo` | Both | Each replies as a recall does, with the new `standby` too |
| `GET …/recalls` | Both | Lists the history, oldest first |
| `GET …/recalls/:number` | Both | Returns one recall, with the state `before` and `after` it |

## Refusals
A malformed request gets 400, one without a good token gets 401, and one for someone else's session
gets 404. The refusals below have an `error` in words, a `code` and the fields that are listed.
`superseded` and `already_done` mean that the write has been made, and the others change nothing.

| Code | Status | Fields | What it means |
|-|-|-|-|
| `already_done` | 409 | | The write was made, but its reply can't be given, as when you retry making a key |
| `busy` | 503 | | The write got no turn in 25 seconds, so send it again |
| `is_undo` | 409 | | An undo can't be undone |
| `key_reused` | 409 | | That `Idempotency-Key` was used for a different request |
| `last_engineer` | 409 | | A crew's last engineer can't be removed |
| `no_live_state` | 409 | | No console has pushed its state yet |
| `not_in_snapshot` | 422 | `channel` | The snapshot lacks a channel that's in scope and not safe |
| `not_last_recall` | 409 | `number` | An undo didn't name the last recall, which has this number, or 0 |
| `not_live_console` | 409 | | Another console is live, so this one can't recall, or push with `last_recall` |
| `not_on_standby` | 409 | `standby` | GO named another cue than this one, which may be null |
| `out_of_range` | 422 | `channel` | A fader or a gain is outside the console's range, and nothing is clamped |
| `recall_not_loaded` | 409 | `number` | `last_recall` isn't the session's last, which has this number |
| `safe_not_released` | 409 | `channel` | A list of safes left out this one without releasing it. Someone may have just added it |
| `scene_in_use` | 409 | `cue` | A snapshot can't be deleted while a cue uses it |
| `stale_push` | 409 | `sequence` | This console has had a push accepted with this number, so go on from there |
| `superseded` | 409 | `number` | The retried recall did run, but it's no longer what is live |
| `taken` | 409 | | The session already has a console of that name |
| `unknown_channel` | 422 | `channel` | The live state lacks a channel that's in scope or safe |
| `unknown_channel` | 422 | `cue`, `channel` | A new cue names a channel that's neither live nor in its snapshot |
| `unknown_cue` | 422 | | The running order has no such cue to put on standby |
| `unknown_engineer` | 409 | | No engineer has that name |
| `unknown_scene` | 422 | `cue`, for a new cue | The scene has no snapshot |

## Running it on tour
The server listens on 127.0.0.1:8080 unless HOST and PORT say otherwise, and HOSTS lists the names that
it answers to. Any number of copies can share the database. A show that's held up doesn't delay the
others, but seven at once can, since each holds two of a copy's 16 connections. SQL_POOL sets how many
it has.

**When someone leaves,** the keys that they made keep working, so that a desk doesn't stop in mid-show.
Remove them from each crew. Then list the consoles, and replace each key whose `maker_on_crew` is
false, and any other that they were shown. The old key stops at once.

**When you upgrade,** replace every copy before a show sets standing safes or a console sends
`sequence`, since a build from before those refuses or mishandles them. The first start may have to
note each snapshot's channels, which takes about five minutes for 1,000 of the largest. An older copy
can serve meanwhile.

## What's proved, and what's only tested
`stet prove` checks the proofs, and `stet test --scripts` runs the tests. The proofs are about the
rules. They take what was read from the database as given, and stop at what's handed back to be saved.

**These are proved:**
- A recall or a GO leaves each safe channel exactly as the live state had it. On the other channels,
  what's in scope becomes the snapshot's and the rest doesn't change. No channel is added or lost, and
  `"all"` is exactly those that the live state and the snapshot both have.
- An undo does the same with the state from before the last recall, and only if it names that recall
  and that isn't an undo. The same change puts a GO's cue back on standby, if that's still listed.
- GO fires only the cue on standby, and only if any `last_recall` is the session's last. The same
  change moves the standby to the next cue. A plain recall leaves the standby alone.
- Each of the three takes the next number and makes one history entry, with its scene, its scope, its
  safe channels and the state before and after.
- Working out the new mix is only refused for a missing snapshot, live state or channel, a value that's
  out of range, or a console that isn't live. For a recall or a GO, the reason and the channel that it
  gives are true.
- A push that's accepted is kept as it was sent. With `last_recall`, it never overwrites a later recall
  or takes the show from another console. With `sequence`, it never overwrites a higher one while its
  console stays live. Its check passes exactly when those hold, any `last_recall` is the session's
  last, and its values are in range.
- The check of new standing safes passes exactly when each is live, and each old one is kept or
  released. The check of a cue's channels passes exactly when each is live or in its snapshot.
- A plain recall's retry is only given channels that equal the live ones, while that recall is the last
  and its console is live.
- Every change keeps the live state in range, drops no standing safe that it doesn't release, and
  doesn't lower the live console's highest `sequence`. The live state only changes by a console's own
  push or by a numbered recall, which leaves the standing safes' channels alone. A new snapshot is in
  its console's range or is a copy of the live state, and saving one moves no fader.

**These are checked as it runs.** The range is checked on every push and recall, and it's that check
which is proved. The database refuses a commit that would change, delete or leave a gap in the history,
leave a standing safe out of an entry, undo a recall twice, change a console's range or give the live
state another one, or leave a cue without its snapshot or the standby without its cue.

**These are only tested:**
- Signing in, reading a request, loading and saving the right rows, and replying. That includes finding
  the cue on standby, the next cue and the recall to undo, and checking each cue of a new running
  order. A plain model checks a main and a spare console, refusals included.
- Everything that depends on two requests at once, such as the history's order, and that only one of
  many GOs or undos is applied. Some of these races also run on two real servers.
- That a retry is recognized and isn't applied again, even under a later key of the same console, and
  that a GO or an undo is answered as a plain recall is.
- That a GO or an undo happens whole or not at all, whatever fails.
- That each refusal reaches the caller as the table above has it.
- That only a session's crew and consoles can see or change it, which keeps out an admin too, and that
  a key ends when it's replaced or revoked.
- That a show that's held up doesn't delay another, that the largest state and running order get
  through, and that the example above prints what it shows.

NOTES.md has the rules that must always hold and the finer points, and AGENTS.md is a guide to the code.
