#!/usr/bin/env python3
"""Freezes real processes, and asks the kernel what became of them."""
import os
import signal
import time
from datetime import datetime
from harness import (
    STUCK, Rig, chain, children, driver, has_pending_signal, logged, python, replay, run_tests, sh, state, wait_for,
    witness,
)


def test_the_kernel_never_shows_a_consumer_running_on_a_stopped_provider():
    with Rig(chain(30)) as rig:
        pids = list(rig.pids().values())
        pairs = list(zip(pids, pids[1:]))
        # States only move one way during a command, so reading them in these orders has no race.
        for _ in range(20):
            rig.send("freeze")
            while not rig.has_reply():
                for provider, consumer in pairs:
                    assert state(provider) != "T" or state(consumer) == "T"
            rig.expect_reply("ok: frozen")
            assert all(state(pid) == "T" for pid in pids)
            rig.send("thaw")
            while not rig.has_reply():
                for provider, consumer in pairs:
                    assert state(consumer) == "T" or state(provider) != "T"
            rig.expect_reply("ok: running")
            assert all(state(pid) != "T" for pid in pids)


def test_a_driver_that_is_blocked_in_the_kernel_rolls_the_freeze_back():
    os.mkfifo("gate")
    drivers = [witness("bus"), driver("disk", ["bus"], STUCK), driver("fs", ["disk"])]
    with Rig(drivers, timeout="2s") as rig:
        pids = rig.pids()
        wait_for(lambda: children(pids["disk"]))
        began = time.monotonic()
        rig.send("freeze")
        wait_for(lambda: state(pids["fs"]) == "T")
        rig.expect_reply("failed: disk didn't stop in time, so the freeze was undone")
        assert 2 <= time.monotonic() - began < 10
        times = {entry["msg"]: datetime.fromisoformat(entry["time"].rstrip("Z")) for entry in logged()}
        assert (times["timed_out"] - times["stopping"]).total_seconds() < 3.5
        assert all(state(pid) != "T" for pid in pids.values())
        assert replay()[-9:] == [
            "stopping fs", "stopped fs", "stopping disk", "timed_out disk", "stop_canceled disk",
            "resuming fs", "resumed fs",
            "reply (failed: disk didn't stop in time, so the freeze was undone)",
            "state: bus running, disk running, fs running",
        ]
        assert not has_pending_signal(pids["bus"])

        # The stop that timed out doesn't take effect once the driver is free.
        open("gate", "w").close()
        wait_for(lambda: os.path.exists("passed"))
        rig.freeze()


def test_a_rig_is_running_after_a_rollback_and_the_next_freeze_is_undone_too():
    os.mkfifo("gate")
    undone = "failed: disk didn't stop in time, so the freeze was undone"
    with Rig([driver("fs", ["disk"]), driver("disk", ["bus"], STUCK), driver("bus")], timeout="500ms") as rig:
        disk = rig.pids()["disk"]
        wait_for(lambda: children(disk))
        rig.ask("freeze", undone)
        for name in ["fs", "bus"]:
            rig.refuse_swap(name)
        rig.thaw()
        rig.ask("freeze", undone)
        rig.quit()
        assert rig.process.wait(30) == 0


def test_one_thread_that_cannot_stop_fails_the_freeze():
    os.mkfifo("gate")
    code = f"import threading, time; threading.Thread(target=exec, args=[{STUCK[-1]!r}]).start(); time.sleep(600)"
    with Rig([driver("bus"), driver("disk", ["bus"], python(code))], timeout="1s") as rig:
        pids = rig.pids()
        disk = pids["disk"]
        wait_for(lambda: any(children(thread) for thread in os.listdir(f"/proc/{disk}/task")))
        rig.ask("freeze", "failed: disk didn't stop in time, so the freeze was undone")
        assert "T" not in [state(pid) for pid in [pids["bus"], *os.listdir(f"/proc/{disk}/task")]]


def test_a_driver_that_cannot_be_signaled_fails_the_freeze():
    with Rig(chain(2)) as rig:
        pids = rig.pids()
        reason = f"/proc/{pids['d1']}: too many files are open"
        with rig.out_of_descriptors(rig.first_free_descriptor()):
            rig.ask("freeze", f"failed: d1 can't be stopped: {reason}, so the freeze was undone")
        assert all(state(pid) != "T" for pid in pids.values())
        assert [entry["msg"] for entry in logged()[-4:]] == ["stopping", "stop_failed", "stop_canceled", "reply"]
        rig.freeze()


def test_running_out_of_descriptors_does_not_spoil_a_rollback_or_a_swap():
    os.mkfifo("gate")
    fs = driver("fs", ["disk"], sh("trap ': > woke' TERM; setsid sleep 600 & wait"))
    with Rig([driver("disk", run=STUCK), fs]) as rig:
        pids = rig.pids()
        wait_for(lambda: children(pids["disk"]) and children(pids["fs"]))
        fs_pids = [pids["fs"], *children(pids["fs"])]
        first_free = rig.first_free_descriptor()
        rig.send("freeze")
        wait_for(lambda: '"stopping","driver":"disk"' in open("log").read())
        with rig.out_of_descriptors(first_free):
            assert rig.reply().endswith("too many files are open, so the freeze was undone")
        assert all(state(pid) not in ("T", None) for pid in fs_pids)

        open("gate", "w").close()
        wait_for(lambda: os.path.exists("passed"))
        rig.freeze()
        with rig.out_of_descriptors(first_free):
            rig.swap("fs")
        assert all(state(pid) is None for pid in fs_pids) and not os.path.exists("woke")


def test_nothing_that_a_driver_started_runs_while_it_is_frozen():
    def forker(name):
        return f"while :; do /bin/echo >> {name}; done"

    threads = python("""
import ctypes, os, threading
def tick():
    while True:
        os.system("echo >> threads")
for _ in range(3):
    threading.Thread(target=tick).start()
ctypes.CDLL(None).pthread_exit(None)  # The process now shows as a zombie, though it's running.""")
    drivers = [
        driver("script", run=sh(f"timeout 600 sh -c '{forker('script')}'; exit")),
        driver("daemon", run=sh(f"(setsid sh -c '{forker('daemon')}' &); sleep 600")),
        driver("orphans", run=sh("while :; do (/bin/echo >> orphans &); done")),
        driver("threads", run=threads),
    ]

    def sizes():
        names = [each["name"] for each in drivers]
        return [os.path.getsize(name) if os.path.exists(name) else 0 for name in names]

    with Rig(drivers) as rig:
        pids = rig.pids()
        frozen = sizes()
        for _ in range(100):
            wait_for(lambda: all(now > then for now, then in zip(sizes(), frozen)))
            rig.freeze()
            frozen = sizes()
            time.sleep(0.01)
            assert sizes() == frozen
            rig.thaw()
        assert rig.pids() == pids


def test_a_freeze_is_undone_if_a_driver_is_woken_in_the_middle_of_it():
    os.mkfifo("gate")
    with Rig([driver("disk", run=STUCK), driver("fs", ["disk"])], timeout="3s") as rig:
        pids = rig.pids()
        wait_for(lambda: children(pids["disk"]))
        rig.send("freeze")
        wait_for(lambda: '"stopping","driver":"disk"' in open("log").read())
        os.kill(pids["fs"], signal.SIGCONT)  # The disk driver could do this, since it's still running.
        open("gate", "w").close()
        rig.expect_reply("failed: fs was resumed by something else, so the freeze was undone")
        assert all(state(pid) != "T" for pid in pids.values())
        assert [(entry["msg"], entry["driver"]) for entry in logged()[-7:-1]] == [
            ("stopped", "disk"), ("found_running", "fs"),
            ("resuming", "disk"), ("resumed", "disk"), ("resuming", "fs"), ("resumed", "fs"),
        ]
        rig.freeze()


def test_a_second_freeze_does_not_vouch_for_a_driver_that_has_been_woken():
    with Rig([driver("disk"), driver("fs", ["disk"], sh("sleep 600 & wait"))], timeout="1s") as rig:
        pids = rig.pids()
        wait_for(lambda: children(pids["fs"]))
        for woken in [pids["fs"], int(children(pids["fs"])[0])]:
            rig.freeze()
            rig.freeze()
            os.kill(woken, signal.SIGCONT)
            rig.ask("freeze", "failed: fs was resumed by something else, so thaw the rig first")
            assert state(pids["disk"]) == "T"
            rig.thaw()


run_tests(globals())
