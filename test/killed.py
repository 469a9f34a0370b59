#!/usr/bin/env python3
"""Signals real providers, and checks that no consumer meets one that's dead."""
import os
import signal
from harness import Rig, driver, logged, replay, run_tests

PAIR = [driver("bus"), driver("disk", ["bus"])]


def latest_lines():
    """Returns what the log says of the drivers since the latest command that wasn't `status`."""
    entries = logged()
    began = max(at for at, each in enumerate(entries) if each["msg"] == "command" and each["detail"] != "status")
    return [f"{each['msg']} {each['driver']}" for each in entries[began:] if "driver" in each]


def test_a_thaw_starts_a_frozen_provider_after_a_plain_kill():
    with Rig(PAIR) as rig:
        bus = rig.pids()["bus"]
        rig.ask("freeze", "ok: frozen")
        os.kill(bus, signal.SIGTERM)
        rig.ask("thaw", "ok: running")
        assert latest_lines() == [
            "resuming bus", "found_dead bus", "starting bus", "exited bus", "started bus", "resuming disk", "resumed disk",
        ], latest_lines()
        assert replay()[-1] == "state: bus running, disk running"


run_tests(globals())
