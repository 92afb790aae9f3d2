#!/usr/bin/env python3
# Sends the built server the longest running orders and lists of safes that are allowed.
import json

from helpers import ADMIN, GROUPS, PORTS, call, escaped_label, new_show, random_state, start, stop_all


def check_longest_order_and_safes(engineer):
    """Sends 1,000 cues in 16 MiB, and as many safes as fit, and fires and undoes a cue on the largest state."""
    path, key = new_show(engineer)
    labels = [f"{n:012}" for n in range(512)]
    buses = [escaped_label(n) for n in range(128)]
    live, snapshot = (random_state(labels, 16, buses) for _ in range(2))
    call(key, "PUT", f"{path}/state", {"channels": live}, 204)
    call(key, "PUT", f"{path}/snapshots/big", {"channels": snapshot}, 204)

    scope = {"channels": labels, "groups": GROUPS}
    cues = [
        {"label": escaped_label(n), "scene": "big", "scope": scope, "safe": labels[:1] * 512}
        for n in range(1000)
    ]
    assert 15 << 20 < len(json.dumps({"cues": cues})) <= 16 << 20
    for retry_key in "cues", "cues", None:
        call(key, "PUT", f"{path}/cues", {"cues": cues}, 204, retry_key=retry_key)
    assert call(key, "GET", f"{path}/cues") == {"cues": cues, "standby": None}

    call(key, "PUT", f"{path}/safes", {"channels": labels[:-1] * 2000}, 204)
    call(key, "PUT", f"{path}/standby", {"cue": cues[-2]["label"]}, 204)
    after = {**live, labels[-1]: snapshot[labels[-1]]}
    for _ in range(2):
        fired = call(key, "POST", f"{path}/go", {"cue": cues[-2]["label"], "last_recall": 0}, 201, retry_key="go")
        assert fired == {"number": 1, "channels": after, "standby": cues[-1]["label"]}
    entry = call(key, "GET", f"{path}/recalls")["items"][0]
    assert entry["safe"] == labels[:1] * 512 + labels[1:-1]

    undone = call(key, "POST", f"{path}/undo", {"number": 1}, 201)
    assert undone == {"number": 2, "channels": live, "standby": cues[-2]["label"]}
    assert call(key, "GET", f"{path}/recalls")["items"][1]["safe"] == entry["safe"]

    others = [f"{n:x}" for n in range(1_700_000)]
    assert call(key, "PUT", f"{path}/safes", {"channels": [], "release": others}, 409)["channel"] == labels[0]
    call(key, "PUT", f"{path}/safes", {"channels": [], "release": others + labels}, 204)


def check_order_with_a_snapshot_for_each_cue(engineer):
    """Checks 1,000 cues in 16 MiB, each against its own snapshot of 512 channels."""
    path, key = new_show(engineer)
    strip = random_state(["1"], 0, [])["1"]
    cues = []
    for n in range(1000):
        labels = [f"{n:06}{channel:06}" for channel in range(512)]
        call(key, "PUT", f"{path}/snapshots/{n}", {"channels": dict.fromkeys(labels, strip)}, 204)
        cues.append({"label": str(n), "scene": str(n), "scope": {"channels": labels, "groups": []}, "safe": labels})

    call(key, "PUT", f"{path}/cues", {"cues": cues}, 204)
    cues[-1]["safe"] = cues[0]["safe"][:1]
    refused = call(key, "PUT", f"{path}/cues", {"cues": cues}, 422)
    assert (refused["cue"], refused["channel"]) == ("999", cues[0]["safe"][0]), refused


try:
    start(PORTS[0])
    engineer = call(None, "POST", "/login", ADMIN)["token"]
    check_longest_order_and_safes(engineer)
    check_order_with_a_snapshot_for_each_cue(engineer)
finally:
    stop_all()
