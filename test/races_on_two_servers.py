#!/usr/bin/env python3
# Races requests on two copies of the built server that share a database, and compares their answers
# with a plain model of the spec.
import time
from concurrent.futures import ThreadPoolExecutor

from helpers import ADMIN, GROUPS, PORTS, call, new_console, new_show, random_state, recalled, rng, start, stop_all


def start_both():
    for port in PORTS:
        start(port)


def some(items):
    return rng.sample(items, rng.randint(0, len(items)))


def check_racing_recalls_outlast_a_kill(engineer):
    """Sends 240 random cues, 24 at a time, and replays the history on the model after a kill."""
    path, key = new_show(engineer)
    labels = [str(n) for n in range(1, 9)]
    live = random_state(labels, 4, ["1", "2"])
    scenes = {f"cue-{n}": random_state(labels, n, some(["1", "2", "3"])) for n in range(5)}
    call(key, "PUT", f"{path}/state", {"channels": live}, 204)
    for scene, channels in scenes.items():
        call(key, "PUT", f"{path}/snapshots/{scene}", {"channels": channels}, 204)

    def send(job):
        n, (token, port, cue) = job
        reply = call(token, "POST", f"{path}/recalls", cue, 201, port, f"cue-{n}" if n % 2 else None)
        return reply["number"], (cue, reply["channels"])

    def random_cue():
        scope = {"channels": some(labels), "groups": some(GROUPS)}
        return {"scene": rng.choice(list(scenes)), "scope": scope, "safe": some(labels)}

    jobs = [(rng.choice([key, engineer]), rng.choice(PORTS), random_cue()) for _ in range(240)]
    with ThreadPoolExecutor(24) as pool:
        answered = dict(pool.map(send, enumerate(jobs)))

    # Both are started again, so the checks can run in any order.
    stop_all()
    start_both()
    pages = [call(engineer, "GET", f"{path}/recalls")]
    while pages[-1].get("next"):
        pages.append(call(engineer, "GET", f"{path}/recalls?after={pages[-1]['next']}"))

    history = [entry for page in pages for entry in page["items"]]
    assert [entry["number"] for entry in history] == list(range(1, len(jobs) + 1))
    for entry in history:
        cue, answer = answered[entry["number"]]
        assert cue == {field: entry[field] for field in cue}, entry
        live = recalled(live, scenes[cue["scene"]], cue)
        assert answer == live, entry
    assert call(key, "GET", f"{path}/state")["channels"] == live


def check_pushes_never_undo_racing_cues(engineer):
    """Has a console read, move its mic and push, over and over, while an engineer sends cues."""
    path, key = new_show(engineer)
    call(key, "PUT", f"{path}/state", {"channels": random_state(["mic", "keys"], 1, [])}, 204)
    cued = [call(key, "GET", f"{path}/state")["channels"]["keys"]]
    for n in range(1, 61):
        scene = random_state(["keys"], 1, [])
        call(key, "PUT", f"{path}/snapshots/{n}", {"channels": scene}, 204)
        cued.append(scene["keys"])

    def send_cues():
        scope = {"channels": ["keys"], "groups": GROUPS}
        for n in range(1, len(cued)):
            cue = {"scene": str(n), "scope": scope, "safe": ["mic"]}
            call(engineer, "POST", f"{path}/recalls", cue, 201, PORTS[n % 2])

    def follow(port):
        while True:
            is_over = cues.done()
            state = call(key, "GET", f"{path}/state", port=port)
            assert state["channels"]["keys"] == cued[state["last_recall"]], state
            if is_over:
                return
            state["channels"]["mic"]["mute"] ^= True
            push = {field: state[field] for field in ["channels", "last_recall"]}
            refused = call(key, "PUT", f"{path}/state", push, 204, port, or_code="recall_not_loaded")
            assert refused is None or refused["number"] > state["last_recall"], refused

    with ThreadPoolExecutor(5) as pool:
        cues = pool.submit(send_cues)
        list(pool.map(follow, PORTS * 2))
        cues.result()


def check_each_cue_fires_once(engineer):
    """Has eight people press GO through 300 cues, while the standing safes keep changing."""
    path, key = new_show(engineer)
    labels = [str(n) for n in range(1, 9)]
    live = random_state(labels, 1, [])
    scenes = {str(n): random_state(some(labels) + ["gone"], 1, []) for n in range(5)}
    call(key, "PUT", f"{path}/state", {"channels": live}, 204)
    for scene, channels in scenes.items():
        call(key, "PUT", f"{path}/snapshots/{scene}", {"channels": channels}, 204)

    def random_cue(n):
        scope = {"channels": "all", "groups": some(GROUPS)}
        safe = rng.sample(labels, rng.randint(0, 2))
        return {"label": str(n), "scene": rng.choice(list(scenes)), "scope": scope, "safe": safe}

    cues = [random_cue(n) for n in rng.sample(range(300), 300)]
    call(key, "PUT", f"{path}/cues", {"cues": cues}, 204)
    call(key, "PUT", f"{path}/standby", {"cue": cues[0]["label"]}, 204)

    def press(token, port):
        fired, standby = {}, cues[0]["label"]
        while standby is not None:
            reply = call(token, "POST", f"{path}/go", {"cue": standby}, 201, port, None, "not_on_standby")
            if "number" in reply:
                fired[reply["number"]] = reply
            standby = reply["standby"]
        return fired

    # Each item is the standing safes, with the recalls that were certainly applied under them.
    spans = []
    with ThreadPoolExecutor(8) as pool:
        people = [pool.submit(press, token, port) for token in [key, engineer] for port in PORTS * 2]
        while not all(person.done() for person in people):
            safes = some(labels)
            call(key, "PUT", f"{path}/safes", {"channels": safes, "release": labels}, 204, rng.choice(PORTS))
            first = call(key, "GET", f"{path}/state")["last_recall"] + 1
            time.sleep(0.05)
            spans.append((safes, range(first, call(key, "GET", f"{path}/state")["last_recall"] + 1)))
        answered = {n: reply for person in people for n, reply in person.result().items()}

    standing = {number: safes for safes, numbers in spans for number in numbers}
    assert sorted(answered) == list(range(1, len(cues) + 1))
    for number, (cue, following) in enumerate(zip(cues, cues[1:] + [{"label": None}]), 1):
        entry, snapshot = call(key, "GET", f"{path}/recalls/{number}")["recall"], scenes[cue["scene"]]
        assert entry["cue"] == cue["label"] and entry["scene"] == cue["scene"], entry
        assert entry["scope"] == {**cue["scope"], "channels": [c for c in live if c in snapshot]}, entry
        possible = [standing[number]] if number in standing else [[]] + [safes for safes, _ in spans]
        own = cue["safe"]
        assert entry["safe"] in [own + [c for c in safes if c not in own] for safes in possible], entry
        live = recalled(live, snapshot, entry)
        assert answered[number] == {"number": number, "channels": live, "standby": following["label"]}


def check_one_undo_of_many_is_applied(engineer):
    """Has eight people press undo at once after each of 40 GOs, each followed by a push."""
    path, key = new_show(engineer)
    labels = [str(n) for n in range(1, 9)]
    live = random_state(labels, 1, ["1"])
    call(key, "PUT", f"{path}/state", {"channels": live}, 204)
    call(key, "PUT", f"{path}/snapshots/A", {"channels": random_state(labels, 2, [])}, 204)

    def random_cue(n):
        scope = {"channels": some(labels), "groups": some(GROUPS)}
        return {"label": str(n), "scene": "A", "scope": scope, "safe": rng.sample(labels, 2)}

    def press(token, port, number):
        return call(token, "POST", f"{path}/undo", {"number": number}, 201, port, None, "not_last_recall")

    cues = [random_cue(n) for n in range(40)]
    call(key, "PUT", f"{path}/cues", {"cues": cues}, 204)
    for cue in cues:
        call(key, "PUT", f"{path}/standby", {"cue": cue["label"]}, 204)
        number = call(key, "POST", f"{path}/go", {"cue": cue["label"]}, 201)["number"]
        pushed = random_state(labels, 3, ["2"])
        call(key, "PUT", f"{path}/state", {"channels": pushed, "last_recall": number}, 204)
        with ThreadPoolExecutor(8) as pool:
            people = [pool.submit(press, token, port, number) for token in [key, engineer] for port in PORTS * 2]
        replies = [person.result() for person in people]

        live = recalled(pushed, live, cue)
        undone = {"number": number + 1, "channels": live, "standby": cue["label"]}
        assert [reply for reply in replies if "code" not in reply] == [undone], replies
        assert all(reply["number"] == number + 1 for reply in replies), replies
        assert call(key, "GET", f"{path}/state")["channels"] == live
        assert call(key, "GET", f"{path}/cues")["standby"] == cue["label"]


def check_newest_push_and_one_list_of_safes_win(engineer):
    """Has pushes and lists of safes race on both servers, while the main and a spare take turns."""
    path, main = new_show(engineer)
    spare = new_console(engineer, path, "Spare")
    labels = [str(n) for n in range(1, 9)]

    def push(key, sequence, or_code, **said):
        body = {"channels": states[sequence], "sequence": sequence, **said}
        return call(key, "PUT", f"{path}/state", body, 204, rng.choice(PORTS), None, or_code)

    def make_safe(label):
        body = {"channels": [label]}
        return call(engineer, "PUT", f"{path}/safes", body, 204, rng.choice(PORTS), None, "safe_not_released")

    for live, displaced in [(main, spare), (spare, main)] * 10:
        states = [random_state(labels, 1, []) for _ in range(21)]
        assert push(live, 0, None) is None
        with ThreadPoolExecutor(24) as pool:
            late = {n: pool.submit(push, live, n, "stale_push", last_recall=0) for n in rng.sample(range(1, 21), 20)}
            usual = [pool.submit(push, displaced, 20, "not_live_console", last_recall=0) for _ in range(4)]
            safes = dict(zip(labels, pool.map(make_safe, labels)))

        assert all(reply.result() is None or reply.result()["sequence"] > n for n, reply in late.items())
        assert all(reply.result() is not None for reply in usual)
        assert call(engineer, "GET", f"{path}/state")["channels"] == states[20]

        [winner] = [label for label, refused in safes.items() if refused is None]
        assert all(refused["channel"] == winner for refused in safes.values() if refused), safes
        assert call(engineer, "GET", f"{path}/safes") == {"channels": [winner]}
        call(engineer, "PUT", f"{path}/safes", {"channels": [], "release": [winner]}, 204)


try:
    start_both()
    engineer = call(None, "POST", "/login", ADMIN)["token"]
    check_pushes_never_undo_racing_cues(engineer)
    check_each_cue_fires_once(engineer)
    check_one_undo_of_many_is_applied(engineer)
    check_newest_push_and_one_list_of_safes_win(engineer)
    check_racing_recalls_outlast_a_kill(engineer)
finally:
    stop_all()
