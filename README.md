# Mixing Scene Recall Store

An HTTP service on Postgres for a touring show. Consoles push their state and their snapshots into
the show's session. A recall names a snapshot, a scope and the safe channels, and gets back the state
that the console should load. Each recall is kept in a history, with the state before and after it.

## Running it
Build it with `stet build`, which writes tmp/main. It needs Postgres 14 or later.

    export DATABASE_URL=postgres://…
    ADMIN_NAME=admin ADMIN_PASSWORD='choose a long one' tmp/main

It listens on 127.0.0.1:8080, unless HOST and PORT say otherwise, and HOSTS lists the names that it
answers to. Any number of copies can share the database.

## A first recall
```sh
api() { curl -s -X "$2" "127.0.0.1:8080$3" -H "Authorization: Bearer $1" ${4:+--json "$4"}; echo; }
field() { python3 -c "import json, sys; print(json.load(sys.stdin)['$1'])"; }

me=$(curl -s 127.0.0.1:8080/login --json '{"name": "admin", "password": "choose a long one"}' | field token)
show=/sessions/$(api $me POST /sessions '{"name": "Spring tour"}' | field id)
console=$(api $me POST $show/consoles '{"name": "FOH",
  "range": {"fader": {"min": -1440, "max": 100}, "gain": {"min": 0, "max": 600}}}' | field id)
key=$(api $me POST $show/consoles/$console/key '{"password": "choose a long one"}' | field key)

api $key PUT $show/snapshots/Opening '{"channels": {
  "mic": {"fader": -1440, "mute": true, "gain": 300, "eq": [], "sends": {}},
  "keys": {"fader": 0, "mute": false, "gain": 200, "sends": {"wedge": {"level": -60, "on": true}},
    "eq": [{"shape": "bell", "hz": 400, "gain": -30, "q": 140, "on": true}]}}}'
api $key PUT $show/state '{"channels": {
  "mic": {"fader": -35, "mute": false, "gain": 320, "eq": [], "sends": {}},
  "keys": {"fader": -1440, "mute": true, "gain": 180, "eq": [], "sends": {}}}}'

# The keys come up, and the presenter's mic stays as it is.
api $key POST $show/recalls '{"scene": "Opening", "safe": ["mic"],
  "scope": {"channels": ["mic", "keys"], "groups": ["fader", "mute", "eq"]}}'
api $me GET $show/recalls
```
Levels are in tenths of a decibel, and `q` is in hundredths. The groups are `fader`, `mute`, `gain`,
`eq` and `sends`. A band's shape is `bell`, `low_shelf`, `high_shelf`, `high_pass`, `low_pass` or
`notch`. Every field is required, and an unknown one is refused.

**A console should push its state just before a recall,** since the service only knows a safe
channel as it was last pushed. Send an `Idempotency-Key` header with a recall or a push, and a retry
within a day isn't applied again.

## Routes
An engineer sends the token from a login, and a console sends its key. `…` is `/sessions/:session`.

| Route | Who | What it does |
|-|-|-|
| `POST /login` | Anyone | Takes `name` and `password`, and returns a `token` |
| `POST /logout`, `POST /password` | Engineer | The second takes `password` and `new_password` |
| `POST /engineers` | Admin | Adds an engineer, by `name` and `password` |
| `POST`, `GET /sessions` | Engineer | Starts a session, or lists those that they're on |
| `POST`, `GET …/crew`, `DELETE …/crew/:id` | Crew | Adds an engineer by `name`, lists them, or removes one |
| `POST`, `GET …/consoles` | Crew | Declares a console and its range, or lists them |
| `POST`, `DELETE …/consoles/:id/key` | Crew | Replaces or revokes its key, which is shown once |
| `GET …/console` | Console | Its own id, name and range |
| `PUT …/state` | Console | Pushes its full state, and makes it the live console |
| `GET …/state` | Both | The live state |
| `PUT …/snapshots/:scene` | Console | Saves or replaces a scene's snapshot |
| `POST …/snapshots/:scene/capture` | Both | Does that with the live state |
| `GET …/snapshots`, `GET`, `DELETE …/snapshots/:scene` | Both | Lists them, or reads or deletes one |
| `POST …/recalls` | Both | Applies a recall, and returns its `number` and the `channels` to load |
| `GET …/recalls` | Both | The history, oldest first |
| `GET …/recalls/:number` | Both | One recall, with the state `before` and `after` it |

A list has up to 100 `items`, and a `next` to pass as `?after=`. A malformed request gets 400. A
refused push or recall has a `code`, and the `channel` at fault if there is one: `unknown_scene`,
`unknown_channel`, `not_in_snapshot` and `out_of_range` are 422, and `no_live_state` and
`not_live_console` are 409. NOTES.md has the reasons.

## What's proved, and what's tested
These are proved of the code that works out a recall, for any live state, snapshot and request:
- A safe channel is identical afterward, and no channel is added or lost.
- A parameter that's in scope on a channel that isn't safe equals the snapshot's, and every other
  parameter is unchanged.
- From a live state that's in range, a recall is refused only if it comes from another console, names
  a channel that's missing, or would load a value that's out of range. A refusal changes nothing.
- A recall takes the next number, and its history entry has the live state from before and after it.

The range is checked on every push and recall. For the live state, it's proved that the check passes
exactly when each fader and gain is in range. A pushed snapshot goes through the same check.

Loading the right rows, saving them and writing the reply are only tested. So are the history's
order when recalls race or are retried, and keeping each show's data from the others. One test checks
two real servers against a plain model. The database refuses to change or delete a history entry.
