#!/usr/bin/env python3
"""Thaws real drivers one at a time."""
import os
import signal
from harness import (
    Rig, actions, driver, has_pending_signal, noted, replay, run_tests, sh, slow_to_go, state, wait_for, watcher_of,
    witness,
)

STACK = [driver("fs", ["disk"]), driver("disk", ["bus"]), driver("bus")]
BAD_COMMAND = "failed: the commands are freeze, thaw, thaw DRIVER, swap DRIVER, status and quit"


def finish(rig):
    rig.quit()
    assert rig.process.wait(30) == 0
    replay()


def test_a_new_build_runs_by_itself_until_a_thaw_brings_up_the_rest():
    with Rig(STACK) as rig:
        rig.freeze()
        rig.swap("bus")
        rig.thaw("bus")
        assert actions() == ["starting bus", "started bus"]
        pids = rig.pids()
        rig.ask("status", f"ok: bus running {pids['bus']}, disk frozen {pids['disk']}, fs frozen {pids['fs']}")
        assert state(pids["bus"]) not in ("T", None) and state(pids["disk"]) == state(pids["fs"]) == "T"
        assert replay()[-1] == "state: bus running, disk frozen, fs frozen"
        rig.refuse_swap("bus")
        rig.swap("disk")
        rig.thaw()
        assert actions() == ["starting disk", "started disk", "resuming fs", "resumed fs"]
        rig.refuse_swap("disk")
        rig.refuse_swap("fs")
        finish(rig)


def test_a_freeze_stops_just_the_drivers_that_were_thawed():
    with Rig(STACK) as rig:
        rig.freeze()
        rig.thaw("bus")
        rig.thaw("disk")
        assert actions() == ["resuming disk", "resumed disk"]
        rig.refuse_swap("disk")
        rig.swap("fs")
        rig.freeze()
        assert actions() == ["stopping disk", "stopped disk", "stopping bus", "stopped bus"]
        rig.swap("disk")
        rig.thaw("bus")
        finish(rig)


def test_unrelated_drivers_are_thawed_in_either_order():
    with Rig([driver("audio"), driver("net")]) as rig:
        rig.freeze()
        rig.thaw("net")
        rig.refuse_swap("net")
        rig.freeze()
        rig.thaw("audio")
        rig.refuse_swap("audio")
        rig.swap("net")
        rig.freeze()
        rig.swap("audio")
        rig.thaw("net")
        rig.refuse_swap("net")
        rig.swap("audio")
        finish(rig)


def test_a_driver_is_started_while_an_earlier_one_that_it_does_not_need_stays_frozen():
    # The first try passes. Later ones pass only if bus runs and disk is stopped.
    look = """mkdir first && exit 0
state() { cut -d' ' -f3 "/proc/$(cat $1.pid)/stat"; }
[ "$(state bus)" = S ] && [ "$(state disk)" = T ]"""
    with Rig([noted("bus"), noted("disk", ["bus"]), driver("meter", ["bus"], ready=sh(look))]) as rig:
        rig.freeze()
        rig.swap("meter")
        rig.thaw("bus")
        rig.thaw("meter")
        assert actions() == ["starting meter", "started meter", "awaiting meter", "ready meter"]
        rig.thaw()
        rig.refuse_swap("disk")
        finish(rig)


def test_a_build_that_does_not_get_ready_is_down_until_one_does():
    # The second build exits, and the third is never ready.
    bus = sh("""echo x >> starts
case $(wc -l < starts) in 2) exit 0 ;; 3) exec sleep 600 ;; esac
sleep 0.2; touch bus.up; exec sleep 600""")
    with Rig([driver("bus", run=bus, ready=["rm", "bus.up"], ready_within="2s"), driver("disk", ["bus"])]) as rig:
        disk = rig.pids()["disk"]
        rig.freeze()
        rig.swap("bus")
        for reason in ["exited before it was ready", "wasn't ready in time"]:
            rig.ask("thaw bus", f"failed: bus {reason}")
            rig.ask("thaw disk", "failed: disk needs bus, which is down")
            rig.ask("status", f"ok: bus down, disk frozen {disk}")
        rig.thaw("bus")
        rig.thaw("bus")
        assert actions() == []
        rig.freeze()
        rig.thaw("bus")
        rig.swap("disk")
        finish(rig)


def test_a_thaw_takes_just_one_name_that_is_in_the_rig():
    with Rig(STACK) as rig:
        rig.thaw("disk")
        rig.freeze()
        rig.ask("thaw ghost", "failed: there's no driver named ghost")
        rig.ask("thaw bus disk", BAD_COMMAND)
        rig.ask("freeze bus", BAD_COMMAND)
        rig.swap("bus")
        finish(rig)


def test_a_consumer_is_not_resumed_or_started_ahead_of_its_provider():
    with Rig(STACK) as rig:
        pids = rig.pids()
        rig.freeze()
        rig.swap("fs")
        rig.ask("thaw disk", "failed: disk needs bus, which is frozen")
        rig.swap("bus")
        rig.ask("thaw disk", "failed: disk needs bus, which is down")
        rig.thaw("bus")
        rig.ask("thaw fs", "failed: fs needs disk, which is frozen")
        assert actions() == [] and state(pids["disk"]) == "T"
        rig.thaw("disk")
        rig.thaw("fs")
        finish(rig)


def test_a_consumer_is_not_resumed_on_a_provider_that_has_just_been_killed():
    for victim in [lambda pid: pid, watcher_of]:
        with Rig(STACK) as rig:
            pids = rig.pids()
            rig.freeze()
            rig.thaw("bus")
            with slow_to_go(pids["bus"]):
                os.kill(victim(pids["bus"]), signal.SIGKILL)
                rig.ask("thaw disk", "failed: disk needs bus, which is down")
                assert actions() == ["found_dead bus"] and state(pids["disk"]) == "T"
            rig.thaw("bus")
            assert state(pids["bus"]) in ("Z", None)
            rig.thaw("disk")
            finish(rig)


def test_a_killed_driver_is_started_and_no_other_is_signaled():
    with Rig([witness("bus"), driver("disk", ["bus"]), witness("fs", ["disk"])]) as rig:
        before = rig.pids()
        os.kill(before["disk"], signal.SIGKILL)
        rig.thaw("fs")
        rig.thaw("disk")
        rig.thaw("bus")
        after = rig.pids()
        assert after == {**before, "disk": after["disk"]} and after["disk"] != before["disk"]
        for name in ["bus", "fs"]:
            assert not has_pending_signal(after[name])
        finish(rig)


def test_a_driver_that_cannot_be_started_is_down():
    os.symlink("/bin/sh", "bus")
    with Rig([driver("bus", run=["./bus", "-c", "exec sleep 600"]), driver("disk", ["bus"])]) as rig:
        disk = rig.pids()["disk"]
        rig.freeze()
        rig.swap("bus")
        os.remove("bus")
        rig.ask("thaw bus", "failed: bus can't be started: ./bus: no such file or folder")
        rig.ask("status", f"ok: bus down, disk frozen {disk}")
        finish(rig)


def test_a_signal_cuts_the_wait_short():
    ready = sh("mkdir first || { touch tried; exec sleep 600; }")
    with Rig([driver("bus", ready=ready, ready_within="1h"), driver("disk", ["bus"])]) as rig:
        rig.freeze()
        rig.swap("bus")
        rig.send("thaw bus\nthaw disk")  # The second isn't begun after the signal.
        wait_for(lambda: os.path.exists("tried"))
        rig.process.terminate()
        assert rig.process.wait(30) == -signal.SIGTERM and rig.reply() == ""
    assert replay()[-7:] == [
        "reply (failed: bus wasn't ready when a signal came)",
        "ending disk", "exited disk (signal 9)", "ending bus", "exited bus (signal 15)",
        "run_ended (signal 15)", "state: bus down, disk down",
    ]


run_tests(globals())
