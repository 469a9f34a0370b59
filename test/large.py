#!/usr/bin/env python3
"""Freezes and thaws a large rig, of 500 drivers or as many as the argument says, and times it.

With `ready` as a second argument, every driver has a ready command."""
import random
import sys
import time
from harness import Rig, driver, replay, state

count = int(sys.argv[1]) if len(sys.argv) > 1 else 500
rng = random.Random(1)
drivers = [driver(f"d{i}", [f"d{j}" for j in rng.sample(range(i), min(i, 3))]) for i in range(count)]
rng.shuffle(drivers)
if "ready" in sys.argv[2:]:
    drivers = [{**each, "ready": ["true"]} for each in drivers]


def timed(name, action):
    began = time.monotonic()
    result = action()
    print(f"{name}: {time.monotonic() - began:.2f} s", flush=True)
    return result


with timed("start", lambda: Rig(drivers)) as rig:
    pids = rig.pids().values()
    assert len(pids) == count
    timed("freeze", rig.freeze)
    assert all(state(pid) == "T" for pid in pids)
    timed("thaw", rig.thaw)
    assert all(state(pid) not in ("T", None) for pid in pids)
    rig.freeze()
    timed("thaw each", lambda: [rig.thaw(f"d{i}") for i in range(count)])
    assert all(state(pid) not in ("T", None) for pid in pids)
    timed("quit", rig.quit)
    assert all(state(pid) is None for pid in pids)
    timed("replay", replay)
