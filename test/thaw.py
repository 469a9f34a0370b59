#!/usr/bin/env python3
"""Swaps in new builds of real drivers, and thaws drivers one at a time."""
import os
from harness import STACK, Rig, actions, driver, noted, replay, run_tests, sh, state, wait_for

BAD_COMMAND = "failed: the commands are freeze, thaw, thaw DRIVER, swap DRIVER, status and quit"


def test_a_new_build_is_swapped_in_while_the_rig_is_frozen():
    def install(version):
        with open("new", "w") as file:
            file.write(f"#!/bin/sh\ntrap 'echo woke >> ran' TERM CONT\necho {version} >> ran\nsleep 600 & wait\n")
        os.chmod("new", 0o755)
        os.rename("new", "disk")

    install("v1")
    open("ran", "w").close()
    with Rig([driver("bus"), driver("disk", ["bus"], ["./disk"]), driver("fs", ["disk"])]) as rig:
        wait_for(lambda: open("ran").read() == "v1\n")
        before = rig.pids()
        rig.refuse_swap("disk")
        rig.freeze()
        rig.ask("swap ghost", "failed: there's no driver named ghost")
        rig.swap("disk")
        assert state(before["disk"]) is None

        os.remove("disk")
        rig.ask("thaw", "failed: disk can't be started: ./disk: no such file or folder")
        rig.ask("status", f"ok: bus running {before['bus']}, disk down, fs frozen {before['fs']}")
        assert state(before["fs"]) == "T"
        assert replay()[-1] == "state: bus running, disk down, fs frozen"

        install("v2")
        rig.thaw()
        wait_for(lambda: open("ran").read() == "v1\nv2\n")
        assert state(before["fs"]) not in ("T", None)


def test_a_new_build_runs_by_itself_until_a_thaw_brings_up_the_rest():
    with Rig(STACK) as rig:
        rig.freeze()
        rig.swap("bus")
        rig.thaw("bus")
        assert actions() == ["starting bus", "started bus"]
        pids = rig.pids()
        rig.ask("status", f"ok: bus running {pids['bus']}, disk frozen {pids['disk']}, fs frozen {pids['fs']}")
        assert state(pids["bus"]) not in ("T", None) and state(pids["disk"]) == state(pids["fs"]) == "T"
        assert replay()[-1] == "state: bus running, disk frozen, fs frozen"
        rig.refuse_swap("bus")
        rig.swap("disk")
        rig.thaw()
        assert actions() == ["starting disk", "started disk", "resuming fs", "resumed fs"]
        rig.refuse_swap("disk")
        rig.refuse_swap("fs")
        rig.quit_and_replay()


def test_a_freeze_stops_just_the_drivers_that_were_thawed():
    with Rig(STACK) as rig:
        rig.freeze()
        rig.thaw("bus")
        rig.thaw("disk")
        assert actions() == ["resuming disk", "resumed disk"]
        rig.refuse_swap("disk")
        rig.swap("fs")
        rig.freeze()
        assert actions() == ["stopping disk", "stopped disk", "stopping bus", "stopped bus"]
        rig.swap("disk")
        rig.thaw("bus")
        rig.quit_and_replay()


def test_unrelated_drivers_are_thawed_in_either_order():
    with Rig([driver("audio"), driver("net")]) as rig:
        rig.freeze()
        rig.thaw("net")
        rig.refuse_swap("net")
        rig.freeze()
        rig.thaw("audio")
        rig.refuse_swap("audio")
        rig.swap("net")
        rig.freeze()
        rig.swap("audio")
        rig.thaw("net")
        rig.refuse_swap("net")
        rig.swap("audio")
        rig.quit_and_replay()


def test_a_driver_is_started_while_an_earlier_one_that_it_does_not_need_stays_frozen():
    # The first try passes. Later ones pass only if bus runs and disk is stopped.
    look = """mkdir first && exit 0
state() { cut -d' ' -f3 "/proc/$(cat $1.pid)/stat"; }
[ "$(state bus)" = S ] && [ "$(state disk)" = T ]"""
    with Rig([noted("bus"), noted("disk", ["bus"]), driver("meter", ["bus"], ready=sh(look))]) as rig:
        rig.freeze()
        rig.swap("meter")
        rig.thaw("bus")
        rig.thaw("meter")
        assert actions() == ["starting meter", "started meter", "awaiting meter", "ready meter"]
        rig.thaw()
        rig.refuse_swap("disk")
        rig.quit_and_replay()


def test_a_build_that_does_not_get_ready_is_down_until_one_does():
    # The second build exits, and the third is never ready.
    bus = sh("""echo x >> starts
case $(wc -l < starts) in 2) exit 0 ;; 3) exec sleep 600 ;; esac
sleep 0.2; touch bus.up; exec sleep 600""")
    with Rig([driver("bus", run=bus, ready=["rm", "bus.up"], ready_within="2s"), driver("disk", ["bus"])]) as rig:
        disk = rig.pids()["disk"]
        rig.freeze()
        rig.swap("bus")
        for reason in ["exited before it was ready", "wasn't ready in time"]:
            rig.ask("thaw bus", f"failed: bus {reason}")
            rig.ask("thaw disk", "failed: disk needs bus, which is down")
            rig.ask("status", f"ok: bus down, disk frozen {disk}")
        rig.thaw("bus")
        rig.thaw("bus")
        assert actions() == []
        rig.freeze()
        rig.thaw("bus")
        rig.swap("disk")
        rig.quit_and_replay()


def test_a_thaw_takes_just_one_name_that_is_in_the_rig():
    with Rig(STACK) as rig:
        rig.thaw("disk")
        rig.freeze()
        rig.ask("thaw ghost", "failed: there's no driver named ghost")
        rig.ask("thaw bus disk", BAD_COMMAND)
        rig.ask("freeze bus", BAD_COMMAND)
        rig.swap("bus")
        rig.quit_and_replay()


def test_a_consumer_is_not_resumed_or_started_ahead_of_its_provider():
    with Rig(STACK) as rig:
        pids = rig.pids()
        rig.freeze()
        rig.swap("fs")
        rig.ask("thaw disk", "failed: disk needs bus, which is frozen")
        rig.swap("bus")
        rig.ask("thaw disk", "failed: disk needs bus, which is down")
        rig.thaw("bus")
        rig.ask("thaw fs", "failed: fs needs disk, which is frozen")
        assert actions() == [] and state(pids["disk"]) == "T"
        rig.thaw("disk")
        rig.thaw("fs")
        rig.quit_and_replay()


def test_a_driver_that_cannot_be_started_is_down():
    os.symlink("/bin/sh", "bus")
    with Rig([driver("bus", run=["./bus", "-c", "exec sleep 600"]), driver("disk", ["bus"])]) as rig:
        disk = rig.pids()["disk"]
        rig.freeze()
        rig.swap("bus")
        os.remove("bus")
        rig.ask("thaw bus", "failed: bus can't be started: ./bus: no such file or folder")
        rig.ask("status", f"ok: bus down, disk frozen {disk}")
        rig.quit_and_replay()


run_tests(globals())
