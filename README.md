# Mixing Scene Recall Store

An HTTP service on Postgres for a touring show. Consoles push their state and their snapshots into
the show's session. A recall names a snapshot, a scope and the safe channels, and gets back the state
that the console should load. Each recall is kept in a history, with the state before and after it.
A session also holds the show's running order, which GO steps through, and its standing safes. The
last recall can be undone.

## Running it
Build it with `stet build`, which writes tmp/main. It needs Postgres 14 or later.

    export DATABASE_URL=postgres://…
    ADMIN_NAME=admin ADMIN_PASSWORD='choose a long one' tmp/main

It listens on 127.0.0.1:8080, unless HOST and PORT say otherwise, and HOSTS lists the names that it
answers to. Any number of copies can share the database.

A show that's held up, as by a lock in the database, doesn't delay the others. But seven shows that
are held up at once can delay the rest, since each holds two of a copy's 16 database connections.
SQL_POOL sets how many it has.

Upgrade every copy before a show sets standing safes. An older build doesn't know them, so the
database refuses its recalls that leave one out, and they get 500. Do so before a console sends
`sequence` too, since an older build refuses that, and doesn't clear the highest at a takeover.

The first start on an older build's database reads every snapshot, to note its channels' names. That
takes about five minutes for 1,000 of the largest, and an older copy can serve meanwhile.

## A first recall
```sh
api() { curl -s -X "$2" "127.0.0.1:8080$3" -H "Authorization: Bearer $1" ${4:+--json "$4"}; echo; }
field() { python3 -c "import json, sys; print(json.load(sys.stdin)['$1'])"; }

me=$(curl -s 127.0.0.1:8080/login --json '{"name": "admin", "password": "choose a long one"}' | field token)
show=/sessions/$(api $me POST /sessions '{"name": "Spring tour"}' | field id)
console=$(api $me POST $show/consoles '{"name": "FOH",
  "range": {"fader": {"min": -1440, "max": 100}, "gain": {"min": 0, "max": 600}}}' | field id)
key=$(api $me POST $show/consoles/$console/key '{"password": "choose a long one"}' | field key)

api $key PUT $show/snapshots/Opening '{"channels": {
  "mic": {"fader": -1440, "mute": true, "gain": 300, "eq": [], "sends": {}},
  "keys": {"fader": 0, "mute": false, "gain": 200, "sends": {"wedge": {"level": -60, "on": true}},
    "eq": [{"shape": "bell", "hz": 400, "gain": -30, "q": 140, "on": true}]}}}'
api $key PUT $show/state '{"last_recall": 0, "sequence": 1, "channels": {
  "mic": {"fader": -35, "mute": false, "gain": 320, "eq": [], "sends": {}},
  "keys": {"fader": -1440, "mute": true, "gain": 180, "eq": [], "sends": {}}}}'

# The keys come up, and the presenter's mic stays as it is.
api $key POST $show/recalls '{"scene": "Opening", "safe": ["mic"],
  "scope": {"channels": ["mic", "keys"], "groups": ["fader", "mute", "eq"]}}'
api $me GET $show/recalls
```
Levels are in tenths of a decibel, and `q` is in hundredths. The groups are `fader`, `mute`, `gain`,
`eq` and `sends`. A band's shape is `bell`, `low_shelf`, `high_shelf`, `high_pass`, `low_pass` or
`notch`. Every field but `last_recall` and `sequence` is required, and an unknown one is refused.

## A short show
This goes on from the first recall.
```sh
# Set up: a second scene, the channels that no recall may touch, and the running order.
api $key PUT $show/snapshots/Speech '{"channels": {
  "mic": {"fader": 0, "mute": false, "gain": 300, "eq": [], "sends": {}},
  "keys": {"fader": -600, "mute": false, "gain": 200, "eq": [], "sends": {}}}}'
api $me PUT $show/safes '{"channels": ["mic"]}'
api $me PUT $show/cues '{"cues": [
  {"label": "1", "scene": "Opening", "scope": {"channels": "all", "groups": ["fader", "mute"]}, "safe": []},
  {"label": "2", "scene": "Speech", "scope": {"channels": "all", "groups": ["fader"]}, "safe": []},
  {"label": "2.5", "scene": "Opening", "scope": {"channels": ["keys"], "groups": ["fader"]}, "safe": []}]}'
api $me PUT $show/standby '{"cue": "1"}'

# Run it. The mic stays at -35 throughout.
api $key POST $show/go '{"cue": "1", "last_recall": 1}'    # keys 0, and the standby is "2"
api $key POST $show/go '{"cue": "1", "last_recall": 1}'    # A double press: 409 not_on_standby
api $key POST $show/go '{"cue": "2", "last_recall": 2}'    # Too early! It's recall 3: keys -600
api $key POST $show/undo '{"number": 3}'                   # keys 0 again, and "2" is back on standby
api $key POST $show/go '{"cue": "2", "last_recall": 2}'    # A late press: 409 recall_not_loaded
api $key POST $show/go '{"cue": "2", "last_recall": 4}'    # keys -600, and the standby is "2.5"
api $key POST $show/go '{"cue": "2.5", "last_recall": 5}'  # keys 0, and the standby is null
```
**Standing safes** count as listed in every recall's `safe`, GO included. Each has to be a live
channel when it's set, and at each recall. They don't affect a push. `channels` is the whole new
list, but it may only leave out a standing safe that's named in `release`, as in
`{"channels": ["bass"], "release": ["mic"]}`. Otherwise it gets 409 `safe_not_released`, with the
first such `channel`, and changes nothing. Someone else may have just made that one safe, so read the
list again, and only release what you mean to. Other names in `release` are ignored.

**`"all"`** is each live channel that the snapshot has too, when the recall is applied. So a guest's
mic that was added later is left alone. Any scope may use it.

**The running order** has up to 1,000 cues, in 16 MiB. Each has its own label, of 1 to 32 bytes, and
a scene that has a snapshot. That snapshot can be replaced but not deleted, and GO uses it as it is
then. When the list is replaced, the standby keeps its label if that's still there, and otherwise
becomes null. Set the standby to start, to skip or to go back.

**A cue's channels** are checked when the running order is saved. Each one in its scope or its `safe`
has to be in the live state, if there is one, or in that cue's snapshot. Otherwise the reply is 422
`unknown_channel`, with the first such `cue` and one such `channel`. `unknown_scene`, for any cue,
comes first. **A cue that was accepted can still be refused at GO,** which needs each channel to be
live, and to be in the snapshot too unless it's safe. Either may also have changed since, and a value
may be out of range.

**GO** names the cue on standby, recalls it and moves the standby on by one. It's a recall in every
way, so all of the next section applies to it. A refusal or a retry doesn't move the standby, and a
retry has the `standby` of its first reply. `GET …/cues` has the current one.

**An undo** names the session's last recall, and puts what was in its scope back as it was just
before, even if that has been pushed since or the snapshot has gone. The recall's safe channels are
left alone, and so is one that has become a standing safe since. A GO's cue goes back on standby, if
its label is still in the running order. An undo is itself a recall, and is sent, answered and
retried as GO is, but it can't be undone.

**A history entry** has GO's label as `cue`, or else null. Its `scope` names each channel, in the
live state's order for `"all"`, and its `safe` has the recall's own and then the other standing
safes. An undo's has the `scene`, the `scope` and the safe channels of the recall that it took back,
and that one's number as `undoes`, which is otherwise null.

## Keeping a console in step
**A console should push its state just before a recall,** since the service only knows a safe
channel as it was last pushed. Send an `Idempotency-Key` header with a recall or a push, and a retry
within a day isn't applied again, even under a later key of the same console.

**A recall's retry only gets the first reply while that's still what is live:** the recall is the
session's last, the same console is live, and the live channels equal its result. Otherwise it gets
409 `superseded`, with the recall's `number` and no channels. That cue did run, so don't send it
under a new key: catch up with it, as below. A first attempt is never answered `superseded`.

**Send `last_recall` with every push of the state.** It's the `number` of the last recall that the
console has loaded, or 0, and `GET …/state` gives it beside the channels. If it isn't the session's
last, the push gets 409 `recall_not_loaded` with the `number` that is, and changes nothing. While
another console is live, it gets 409 `not_live_console`, so leaving `last_recall` out is the only way
to take over, as a spare does. Leave it out only for that, since such a push can undo a cue without a
word.

**Send `sequence` with every push of the state too.** It's an integer from 0 that the console raises
each time. If it isn't above the highest that has been accepted from that console since it became
live, the push gets 409 `stale_push` with that highest `sequence`, and changes nothing. Drop such a
push, since a newer one got there first. A console that has lost count, as after a restart, goes on
from that number. A takeover starts afresh, from its own `sequence` if it has one. A push's refusals
come in this order: `not_live_console`, `stale_push`, `recall_not_loaded`, `out_of_range`.

**Send `last_recall` with every GO,** as it was when the button was pressed. If it isn't the
session's last, the GO gets 409 `recall_not_loaded` with the `number` that is, and fires nothing. So
a press that's delayed or retried can't fire after an undo or another cue. Catch up, and leave it to
the operator to press again. Moving the standby isn't a recall, so that doesn't stop a late press.

**A request without these numbers isn't protected from being late.** A push without `sequence` is
never stale, so it can replace a newer one, and it leaves the highest as it is. One without
`last_recall` takes over however late it comes. A GO without `last_recall` fires whenever its cue is
on standby. A snapshot and a plain recall take neither number.

**To catch up** after `superseded` or `recall_not_loaded`, don't load the whole live state. That has a
safe channel as it was last pushed, without the console's moves since.
1. Read `GET …/state`. If its `console_id` is another console's, that one has taken over. Load
   nothing, and don't push unless you mean to take the show back.
2. For each recall after the last that you loaded, up to that state's `last_recall`, read
   `GET …/recalls/:number`. In order, load from its `after` only the groups in its scope, on the
   channels that are in its scope and not in its `safe`. Keep your own values for all the rest.
3. Push the result with the new `last_recall` and the next `sequence`. If that's refused because
   another cue has run or another console has taken over, go round again.

## When someone leaves
A console's key outlasts the engineer who made it, so that a desk doesn't stop in mid-show. They saw
the key, so they can act as that console until it's replaced.
1. Remove them with `DELETE …/crew/:id`, in each of their sessions, so that they can't make another.
2. Read every page of `GET …/consoles`. A console's `key` is null if it has none that works, and
   otherwise like `{"made_by": "bo", "maker_on_crew": false}`.
3. Replace each key whose `maker_on_crew` is false, and any other that they were shown, with
   `POST …/consoles/:id/key`. The old one stops at once, so pick a moment when you can put the new
   one in the desk. For a console that isn't in use, revoke the key.

## Routes
An engineer sends the token from a login, and a console sends its key. `…` is `/sessions/:session`.

| Route | Who | What it does |
|-|-|-|
| `POST /login` | Anyone | Takes `name` and `password`, and returns a `token` |
| `POST /logout`, `POST /password` | Engineer | The second takes `password` and `new_password` |
| `POST /engineers` | Admin | Adds an engineer, by `name` and `password` |
| `POST`, `GET /sessions` | Engineer | Starts a session, or lists those that they're on |
| `POST`, `GET …/crew`, `DELETE …/crew/:id` | Crew | Adds an engineer by `name`, lists them, or removes one |
| `POST`, `GET …/consoles` | Crew | Declares a console and its range, or lists them with who made each `key` |
| `POST`, `DELETE …/consoles/:id/key` | Crew | Replaces or revokes its key, which is shown once |
| `GET …/console` | Console | Its own id, name and range |
| `PUT …/state` | Console | Pushes its full state, with `last_recall` and `sequence`, and makes it the live console |
| `GET …/state` | Both | The live state, and the `last_recall` that belongs with it |
| `PUT …/snapshots/:scene` | Console | Saves or replaces a scene's snapshot |
| `POST …/snapshots/:scene/capture` | Both | Does that with the live state |
| `GET …/snapshots`, `GET`, `DELETE …/snapshots/:scene` | Both | Lists them, or reads or deletes one |
| `PUT`, `GET …/safes` | Both | Replaces or reads the standing safes, as `channels`. A `PUT` may `release` some |
| `PUT`, `GET …/cues` | Both | Replaces the running order's `cues`, or reads them with the `standby` |
| `PUT …/standby` | Both | Sets the `cue` that GO fires next, or null |
| `POST …/go` | Both | Fires the `cue` on standby, with `last_recall`, and returns its `number`, the `channels` and the new `standby` |
| `POST …/undo` | Both | Takes back the last recall, by its `number`, and replies as GO does |
| `POST …/recalls` | Both | Applies a recall, and returns its `number` and the `channels` to load |
| `GET …/recalls` | Both | The history, oldest first |
| `GET …/recalls/:number` | Both | One recall, with the state `before` and `after` it |

A list has up to 100 `items`, and a `next` to pass as `?after=`. A malformed request gets 400. A
refused push or recall has a `code`, and the `channel` at fault if there is one: `unknown_scene`,
`unknown_channel`, `not_in_snapshot` and `out_of_range` are 422, and `no_live_state`,
`not_live_console`, `superseded`, `stale_push` and `recall_not_loaded` are 409. NOTES.md has the
reasons. The running order adds 422 `unknown_scene` and 409 `scene_in_use`, which name the first
such `cue`, 422 `unknown_cue`, and 409 `not_on_standby`, which has the `standby` and comes before
GO's other refusals. `recall_not_loaded` is next. An undo's first two are 409 `not_last_recall`,
which has the last one's `number` or 0, and 409 `is_undo`.

## What's proved, and what's tested
**The proofs are about the rules, and not the whole request.** They take what was read from the
database as given, and stop at what's handed back to be saved. Signing in, reading the request,
passing it to the right rule, locking, saving and replying are only tested, and a request can fail
there too. So whatever depends on two requests at once, or on a retry being recognized, isn't proved.

**Proved of a plain recall or a GO:**
- A safe channel stays exactly as the live state had it, whether it's the recall's own or a standing
  one. No channel is added or lost.
- On the other channels, a parameter that's in scope becomes the snapshot's, and the rest don't
  change.
- `"all"` is exactly the channels that both the live state and the snapshot have.
- It takes the next number, and makes one history entry. That has the scene, the scope with its
  channels named, all the safe channels, and the live state before and after.
- A plain recall leaves the standby alone, and its entry has no `cue`.

**Proved of GO:** it fires nothing unless it names the cue on standby, and any `last_recall` is the
session's last. It then makes one recall, of that cue, and the same change moves the standby to the
next. The entry has the cue's label. Finding that cue and the next in the running order is only
tested.

**Proved of an undo:**
- It changes nothing unless it names the last recall, and that isn't itself an undo.
- A parameter that was in the recall's scope goes back to what it was before, unless its channel was
  safe in the recall or is a standing safe now. Nothing else in the mix changes. So if the mix and the
  safes haven't changed in between, every channel is as it was before the recall.
- The same change puts a GO's cue back on standby, if it's still in the running order. Otherwise the
  standby stays.
- It takes the next number, and makes one history entry. That has the recall's scene and scope, its
  number as `undoes`, and no `cue`.

Finding the recall in the history, and its cue in the running order, is only tested.

**Proved of refusals.** Working out the new mix for a recall, a GO or an undo changes nothing if it's
refused. From a live state that's in range, it's refused only for one of these reasons:
- The scene has no snapshot. An undo needs none.
- Nothing has been pushed, or the console that asks isn't the live one.
- A channel that it needs is missing, which may be a standing safe.
- It would load a fader or a gain that's out of range.

For a plain recall or a GO, the reason that it gives is true, and so is the channel that it blames.
For an undo, that's only tested. So are `not_on_standby`, GO's `recall_not_loaded`, `not_last_recall`
and `is_undo`, which come first, and that each refusal reaches the caller.

**Proved of a push,** of a state or a snapshot:
- If it's accepted, it's kept as it was sent.
- A state that's pushed with `last_recall` never overwrites a later recall, and never takes the show
  from another console. One without it can do both.
- A state that's pushed with `sequence` never overwrites a higher one from the same console, while
  that stays live, and its own becomes the highest. One without it leaves the highest as it is, unless
  it takes over.
- Its check passes exactly when each fader and gain is in range, any `sequence` isn't stale, and any
  `last_recall` is the session's last and is sent while no other console is live. Otherwise nothing
  changes. It gives the first reason in the order above, and the channel or the number that it names
  is right.

**Proved of new standing safes:** their check passes exactly when the live state has each name, and
each standing safe is kept or released. It then gives just those names, and otherwise changes nothing.
A `safe_not_released` names a standing safe that was neither kept nor released. That it's the first,
and that `PUT …/safes` saves the list, is only tested.

**Proved of a cue's channels:** their check passes exactly when each is live or in the snapshot, and
otherwise names one that's neither. Reading the snapshot's names, and checking each cue of a running
order in turn, is only tested.

**Proved of a plain recall's answer:** the request that applied it is given its result. A retry is
only given channels that equal the live ones, while that recall is the last and its console is live.
GO and an undo use the same code for their answers, but that they do is only tested.

**Proved of every change** to the live state, the standing safes or a snapshot:
- The live state's faders and gains stay in range.
- A standing safe stays one, unless the change releases it by name.
- While a console stays live, its highest `sequence` never goes down and isn't forgotten.
- The live state only changes in two ways. Either the console that called becomes the live one, with
  its own range, or the count of recalls goes up by one. In the second case the live console, its
  range and every channel that's a standing safe stay the same.
- A new snapshot is in the range of the console that sent it, or is a copy of the live state.
- No change touches both a snapshot and the rest, so a recall leaves its snapshot alone, and saving
  one moves no fader.

Those also hold for a route that's added later, if it saves through `update_scene` in src/store.stet.
The compiler refuses a write from a function that isn't listed in src/main.stet, but doesn't check
which tables the listed ones write.

**Checked at run time.** A value stays in range because that's checked on every push and recall, and
it's the check that's proved. The database refuses any commit that would break one of these:
- A session's history has one entry for each number from 1 to its count of recalls, and no others.
- A history entry is never changed or deleted.
- The live state's range is the one declared for the live console, and a declared range never
  changes.
- A new history entry lists every standing safe.
- An entry can only undo the one just before it, so no recall is undone twice.
- Every cue's scene has a snapshot, and the standby is null or one of the cues.

**Only tested:**
- Loading the right rows, saving them and replying. A main and a spare console are checked against a
  plain model, refusals included. Another model checks the recalls of two real servers at once.
- That the history is in the order applied when recalls race, and that a retried push or recall
  isn't applied again, even after a failure or under a later key, however the first one ended.
- That a push with `last_recall` doesn't undo a cue or a takeover that it races, and that the live
  state's `last_recall` belongs with its channels.
- That the newest of a console's pushes wins, however they race or are reordered, also on two real
  servers.
- That a recall keeps the standing safes that it races, that one of many GOs fires, and that GO both
  recalls and moves the standby or does neither, whatever fails. Eight people run a show of 300 cues
  on two real servers.
- That two lists of standing safes that race don't remove each other's channels.
- That a GO with `last_recall` doesn't fire after a recall that it races.
- That one of many undos is applied, also on two real servers, and that it restores both the mix and
  the standby or neither, whatever fails. Its races with GO, a push, the safes and the running order.
- Saving and reading the running order and the standby, their refusals, and their races with GO and
  with a snapshot's deletion. The order of an entry's channels and standing safes.
- That a retry gets its first reply whenever that's still live, and is told from a first attempt.
- That only a session's crew and consoles can see or change it, which keeps out an admin too. One
  test compares an outsider's replies with and without another show's data, but not how long they
  take.
- That writes which pile up in one show don't delay another show's cues.
- When a console's key ends, that it outlasts the engineer who made it, and what's listed of it.
- The limits on a state, a running order and names, from both sides, and that the largest state and
  running order get through.
