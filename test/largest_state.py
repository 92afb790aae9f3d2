#!/usr/bin/env python3
# Sends the built server the largest states that are allowed.
from helpers import ADMIN, GROUPS, PORTS, call, escaped_label, new_show, random_state, recalled, start, stop_all


def check_largest_state_on_each_route(engineer):
    """Sends the largest state that's allowed through each route that carries one."""
    path, key = new_show(engineer)
    labels = [escaped_label(n) for n in range(512)]
    live, snapshot = (random_state(labels, 16, labels[:128]) for _ in range(2))
    call(key, "PUT", f"{path}/state", {"channels": live}, 204, retry_key="push")
    for channels in live, snapshot:
        call(key, "PUT", f"{path}/snapshots/big", {"channels": channels}, 204)

    cue = {"scene": "big", "scope": {"channels": labels, "groups": GROUPS}, "safe": labels[:1] * 512}
    after = recalled(live, snapshot, cue)
    recall = call(key, "POST", f"{path}/recalls", cue, 201, retry_key="cue")
    assert recall == {"number": 1, "channels": after}

    # Neither is applied again, though both are larger than a reply that's kept for a retry.
    assert call(key, "POST", f"{path}/recalls", cue, 201, retry_key="cue") == recall
    call(key, "PUT", f"{path}/state", {"channels": live}, 204, retry_key="push")
    assert call(key, "GET", f"{path}/state")["channels"] == after
    traced = call(key, "GET", f"{path}/recalls/1")
    assert traced["before"] == live and traced["after"] == after

    call(engineer, "POST", f"{path}/snapshots/big/capture", None, 204)
    assert call(key, "GET", f"{path}/snapshots/big")["channels"] == after
    call(engineer, "DELETE", f"{path}/snapshots/big", None, 204)
    call(key, "PUT", f"{path}/state", {"channels": snapshot, "last_recall": 0}, 409)
    call(key, "PUT", f"{path}/state", {"channels": snapshot, "last_recall": 1, "sequence": 2**63 - 1}, 204)
    assert call(key, "PUT", f"{path}/state", {"channels": live, "sequence": 0}, 409)["sequence"] == 2**63 - 1
    assert call(key, "POST", f"{path}/recalls", cue, 409, retry_key="cue")["code"] == "superseded"
    call(key, "PUT", f"{path}/state", {"channels": random_state(labels + ["513"], 0, [])}, 400)

    undone = {"number": 2, "channels": recalled(snapshot, live, cue), "standby": None}
    for _ in range(2):
        assert call(key, "POST", f"{path}/undo", {"number": 1}, 201, retry_key="undo") == undone


def check_state_merged_from_two_snapshots(engineer):
    """Recalls two halves into a live state that's twice the size of any push, and captures it."""
    path, key = new_show(engineer)
    labels, buses = [str(n) for n in range(512)], [escaped_label(n) for n in range(128)]
    call(key, "PUT", f"{path}/state", {"channels": random_state(labels, 16, [])}, 204)
    for half in labels[:256], labels[256:]:
        call(key, "PUT", f"{path}/snapshots/half", {"channels": random_state(half, 16, buses)}, 204)
        cue = {"scene": "half", "scope": {"channels": half, "groups": GROUPS}, "safe": []}
        live = call(key, "POST", f"{path}/recalls", cue, 201)["channels"]

    call(engineer, "POST", f"{path}/snapshots/half/capture", None, 204)
    call(key, "PUT", f"{path}/state", {"channels": live}, 204)


try:
    start(PORTS[0])
    engineer = call(None, "POST", "/login", ADMIN)["token"]
    check_largest_state_on_each_route(engineer)
    check_state_merged_from_two_snapshots(engineer)
finally:
    stop_all()
