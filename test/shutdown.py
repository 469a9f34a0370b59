#!/usr/bin/env python3
"""Ends a run in every way, including by a signal in the middle of a command."""
import os
import signal
import time
from harness import (
    HANGS, STUCK, Rig, chain, children, driver, logged, pids_in, replay, run_tests, said_of, sh, slow_to_go, state,
    wait_for, why_not_ready,
)


def test_every_way_to_leave_ends_consumers_first_and_never_wakes_a_frozen_driver():
    def polite(name, needs, delay):
        script = f"trap 'sleep {delay}; echo {name} >> ended; exit' TERM; : > {name}; sleep 600 & wait"
        return driver(name, needs, sh(script))

    # The freezer would inherit it if these were ignored, as they are in the background.
    signal.signal(signal.SIGINT, signal.default_int_handler)
    signal.signal(signal.SIGHUP, signal.SIG_DFL)
    ways = [
        (lambda rig: rig.quit(), 0),
        (lambda rig: rig.process.stdin.close(), 0),
        (lambda rig: rig.process.terminate(), -signal.SIGTERM),
        (lambda rig: rig.process.send_signal(signal.SIGINT), -signal.SIGINT),
        (lambda rig: rig.process.send_signal(signal.SIGHUP), -signal.SIGHUP),
        (lambda rig: (rig.process.stdout.close(), rig.send("status")), 1),
    ]
    for leave, code in ways:
        for is_frozen in [False, True]:
            open("ended", "w").close()
            with Rig([polite("bus", [], 0), polite("disk", ["bus"], 0.2)]) as rig:
                wait_for(lambda: os.path.exists("bus") and os.path.exists("disk"))
                pids = rig.pids()
                if is_frozen:
                    rig.freeze()
                leave(rig)
                assert rig.process.wait(30) == code
                assert open("ended").read() == ("" if is_frozen else "disk\nbus\n")
                assert all(state(pid) is None for pid in pids.values())
                assert logged()[-1]["msg"] == "run_ended"
            os.remove("bus")
            os.remove("disk")


def test_a_driver_that_ignores_sigterm_is_killed():
    deaf = driver("deaf", run=sh("trap '' TERM; : > ready; sleep 600"))
    with Rig([deaf], timeout="200ms") as rig:
        wait_for(lambda: os.path.exists("ready"))
        pid = rig.pids()["deaf"]
        rig.quit()
        assert state(pid) is None


def test_killing_the_freezer_leaves_no_frozen_driver_behind():
    with Rig(chain(2)) as rig:
        pids = rig.pids()
        rig.freeze()
    wait_for(lambda: all(state(pid) in (None, "Z") for pid in pids.values()))


def test_a_signal_lets_a_freeze_finish_its_rollback():
    os.mkfifo("gate")
    with Rig([driver("disk", run=STUCK), driver("fs", ["disk"])], timeout="2s") as rig:
        pids = rig.pids()
        wait_for(lambda: children(pids["disk"]))
        rig.send("freeze\nfreeze")  # The second isn't begun after the signal.
        wait_for(lambda: state(pids["fs"]) == "T")
        rig.process.terminate()
        assert rig.process.wait(30) == -signal.SIGTERM
        assert replay()[-11:-2] == [
            "timed_out disk", "stop_canceled disk", "resuming fs", "resumed fs",
            "reply (failed: disk didn't stop in time, so the freeze was undone)",
            "ending fs", "exited fs (signal 15)", "ending disk", "exited disk (signal 9)",
        ]
        assert [entry["detail"] for entry in logged() if entry["msg"] == "command"] == ["status", "freeze"]


def test_a_signal_cuts_a_wait_short_and_the_run_ends_as_after_any_signal():
    # The freezer would inherit it if these were ignored, as they are in the background.
    signal.signal(signal.SIGINT, signal.default_int_handler)
    signal.signal(signal.SIGHUP, signal.SIG_DFL)
    bus = driver("bus", ready=sh(f"[ ! -e good ] || exit 0; {HANGS}"), ready_within="1h")
    for number in [signal.SIGINT, signal.SIGTERM, signal.SIGHUP]:
        for is_thaw in [False, True]:
            if is_thaw:
                open("good", "w").close()
            with Rig([bus, driver("disk", ["bus"])], first_reply="ok: running" if is_thaw else None) as rig:
                if is_thaw:
                    os.remove("good")
                    rig.freeze()
                    rig.swap("bus")
                    rig.send("thaw")
                processes = pids_in("try", 3)
                rig.process.send_signal(number)
                assert rig.process.wait(30) == -number and rig.reply() == ""
            assert [state(pid) for pid in processes] == [None] * 3
            expected = [
                "awaiting bus", "not_ready bus (it wasn't ready when a signal came, and the last try was cut short)",
                "reply (failed: bus wasn't ready when a signal came)",
                *["ending disk", "exited disk (signal 9)"] * is_thaw,
                "ending bus", "exited bus (signal 15)", f"run_ended (signal {int(number)})",
                "state: bus down, disk down",
            ]
            assert replay()[-len(expected):] == expected, replay()
            os.remove("try")


def test_a_signal_cuts_short_the_wait_for_a_driver_that_is_thawed_by_itself():
    ready = sh("mkdir first || { touch tried; exec sleep 600; }")
    with Rig([driver("bus", ready=ready, ready_within="1h"), driver("disk", ["bus"])]) as rig:
        rig.freeze()
        rig.swap("bus")
        rig.send("thaw bus\nthaw disk")  # The second isn't begun after the signal.
        wait_for(lambda: os.path.exists("tried"))
        rig.process.terminate()
        assert rig.process.wait(30) == -signal.SIGTERM and rig.reply() == ""
    assert replay()[-7:] == [
        "reply (failed: bus wasn't ready when a signal came)",
        "ending disk", "exited disk (signal 9)", "ending bus", "exited bus (signal 15)",
        "run_ended (signal 15)", "state: bus down, disk down",
    ]


def test_a_signal_from_earlier_in_a_thaw_only_cuts_it_short_at_a_wait():
    for fields in [{}, {"ready": ["touch", "tried"]}]:
        with Rig([driver("power"), driver("bus", ["power"], **fields), driver("disk", ["bus"])]) as rig:
            power = rig.pids()["power"]
            rig.freeze()
            rig.swap("bus")
            if fields:
                os.remove("tried")
            with slow_to_go(power):
                os.kill(power, signal.SIGKILL)
                rig.send("thaw")
                wait_for(lambda: '"found_dead"' in open("log").read())
                rig.process.terminate()
                time.sleep(0.2)
            assert rig.process.wait(30) == -signal.SIGTERM
        assert ("resumed" in said_of("disk")) == (not fields) and not os.path.exists("tried")
        assert why_not_ready() == ["it wasn't ready when a signal came, and no try was made"] * len(fields)
        os.remove("log")


def test_a_pass_does_not_count_if_a_signal_came_just_before_it():
    ready = sh("read _ _ _ freezer _ < /proc/$PPID/stat; kill $freezer")
    for _ in range(20):
        with Rig([driver("bus", ready=ready), driver("disk", ["bus"])], first_reply="") as rig:
            assert rig.process.wait(30) == -signal.SIGTERM
    assert said_of("disk") == []


def test_no_command_is_begun_after_a_signal_has_cut_a_wait_short():
    ready = sh("mkdir first || { read _ _ _ freezer _ < /proc/$PPID/stat; kill $freezer; }")
    for _ in range(20):
        with Rig([driver("bus", ready=ready), driver("disk", ["bus"])]) as rig:
            rig.send("freeze\nswap bus\nthaw\nthaw")
            assert rig.process.wait(30) == -signal.SIGTERM
            assert rig.process.stdout.read() == "ok: frozen\nok: the next thaw starts bus again\n"
        os.rmdir("first")
    assert [each["detail"] for each in logged() if each["msg"] == "command"] == ["freeze", "swap bus", "thaw"] * 20


run_tests(globals())
