#!/usr/bin/env python3
"""Waits for real drivers to be ready."""
import json
import os
import signal
import time
from harness import (
    HANGS, Rig, driver, has_gone, pids_in, replay, run_tests, said_of, sh, slow_to_go, state, watcher_of, why_not_ready,
)

EXAMPLES = os.path.abspath(f"{__file__}/../../examples")

# A development build prints this when a try leaves a helper. A claim in src/attempt.stet keeps it out of other builds.
LEFTOVERS_WARNING = (
    "Exec: a child started with group: :tree exited, and the processes that it left running were killed. "
    "They may have had more output to write. (said once an hour)\n")


def test_each_driver_waits_for_the_one_before_and_a_resumed_one_is_not_tried():
    def slow(name, delay, provider=None):
        check = f"[ -e {provider}.up ] || exit 9" if provider else ":"
        run = sh(f"{check}; sleep {delay}; [ ! -e leaked ] || exit 8; touch {name}.up; exec sleep 600")
        # It passes only once, and leaves a helper behind.
        ready = sh(f"echo noise; echo noise >&2; test -e {name}.up && mkdir {name}.passed || exit 1\n"
                   "(sleep 1; touch leaked) &")
        return driver(name, [provider] if provider else [], run, ready=ready)

    with Rig([slow("fs", 1.2, "disk"), slow("disk", 0.3, "bus"), slow("bus", 0.3)]) as rig:
        rig.freeze()
        rig.thaw()
        assert said_of("disk") == [
            "starting", "started", "awaiting", "ready", "stopping", "stopped", "resuming", "resumed",
        ]
        assert replay()[-1] == "state: bus running, disk running, fs running"
        rig.quit()
    assert open("errors").read() in ("", LEFTOVERS_WARNING) and not os.path.exists("leaked")


def test_consumers_stay_frozen_until_a_new_build_is_ready():
    # The second build exits, and the third is never ready.
    bus = sh("""echo $$ >> starts
case $(wc -l < starts) in 2) exit 0 ;; 3) exec sleep 600 ;; esac
sleep 0.2; touch bus.up; exec sleep 600""")
    drivers = [
        driver("bus", run=bus, ready=["rm", "bus.up"], ready_within="2s"),
        driver("disk", ["bus"]),
        driver("fs", ["disk"]),
    ]
    with Rig(drivers) as rig:
        disk = rig.pids()["disk"]
        rig.freeze()
        rig.swap("bus")
        rig.ask("thaw", "failed: bus exited before it was ready")
        rig.swap("fs")
        began = time.monotonic()
        rig.ask("thaw", "failed: bus wasn't ready in time")
        assert 2 <= time.monotonic() - began < 10
        assert state(pids_in("starts", 3)[2]) is None and state(disk) == "T"
        assert said_of("bus")[-4:] == ["awaiting", "not_ready", "ending", "exited"]
        assert why_not_ready()[1].startswith("it wasn't ready in time, and the last try ")
        assert why_not_ready()[1].endswith("ended with exit code 1")
        rig.ask("status", f"ok: bus down, disk frozen {disk}, fs down")
        rig.swap("bus")
        rig.thaw()
        rig.refuse_swap("disk")
        assert replay()[-1] == "state: bus running, disk running, fs running"


def test_a_try_that_outlasts_the_wait_is_gone_before_the_reply():
    drivers = [
        driver("power", run=sh("trap '' TERM; touch up; exec sleep 600"), ready=["test", "-e", "up"]),
        driver("bus", ["power"], ready=sh(HANGS), ready_within="1s"),
        driver("disk", ["bus"]),
    ]
    with Rig(drivers, timeout="1s", first_reply="failed: bus wasn't ready in time") as rig:
        assert [state(pid) for pid in pids_in("try", 3)] == [None] * 3
        assert rig.process.wait(30) == 1
    assert why_not_ready() == ["it wasn't ready in time, and the last try was cut short"] and said_of("disk") == []


def test_a_ready_command_that_cannot_be_started_takes_the_rig_down():
    reply = "failed: bus has a ready command that can't be started: ./ping-bus: no such file or folder"
    with Rig([driver("bus", ready=["./ping-bus"]), driver("disk", ["bus"])], first_reply=reply) as rig:
        assert rig.process.wait(30) == 1
    assert said_of("bus") == ["starting", "started", "awaiting", "not_ready", "ending", "exited"]
    assert said_of("disk") == []


def test_nothing_goes_on_until_the_helper_of_a_try_has_gone_even_if_its_watcher_is_killed():
    # The first try passes once it's told to, and any later one passes at once.
    script = "[ ! -e try ] || exit 0; echo $$ >> try; sleep 600 & echo $! >> try; until [ -e go ]; do sleep 0.01; done"
    for end_try in [lambda _: open("go", "w").close(), lambda pid: os.kill(watcher_of(pid), signal.SIGKILL)]:
        with Rig([driver("bus", ready=sh(script)), driver("disk", ["bus"])], first_reply=None) as rig:
            leader, helper = pids_in("try", 2)
            time.sleep(0.5)  # A watcher that's killed in the instant that it starts is a stated limit.
            with slow_to_go(helper):
                end_try(leader)
                time.sleep(0.5)
                assert not rig.has_reply() and said_of("disk") == []
            rig.expect_reply("ok: running")
            assert has_gone(leader) and has_gone(helper)
        for name in {"try", "go", "log"} & set(os.listdir()):
            os.remove(name)


def test_tries_come_one_at_a_time_and_leave_no_descriptor_open():
    script = "mkdir lock || touch overlapped; echo >> tries; sleep 0.03; rmdir lock; [ $(wc -l < tries) -ge 3 ]"
    with Rig([driver("bus", ready=sh(script))]) as rig:
        counts = []
        for _ in range(5):
            rig.freeze()
            rig.swap("bus")
            counts.append(len(os.listdir(f"/proc/{rig.process.pid}/fd")))
            os.remove("tries")
            rig.thaw()
        assert len(set(counts)) == 1 and open("tries").read() == "\n" * 3 and not os.path.exists("overlapped")


def test_the_example_is_not_fooled_by_the_socket_of_an_old_build():
    os.symlink(EXAMPLES, "examples")
    with Rig(json.load(open("examples/ready.json"))["drivers"]) as rig:
        rig.freeze()
        rig.swap("bus")
        rig.swap("disk")
        assert os.path.exists("bus.sock")
        rig.thaw()
        time.sleep(0.5)
        assert replay()[-1] == "state: bus running, disk running" and open("errors").read() == ""


run_tests(globals())
