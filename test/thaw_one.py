#!/usr/bin/env python3
"""Thaws real drivers one at a time."""
import os
import signal
from harness import Rig, driver, logged, replay, run_tests, slow_to_go, state, wait_for, watcher_of

STACK = [driver("fs", ["disk"]), driver("disk", ["bus"]), driver("bus")]
BAD_COMMAND = "failed: the commands are freeze, thaw, thaw DRIVER, swap DRIVER, status and quit"


def freeze(rig):
    rig.ask("freeze", "ok: frozen")


def thaw(rig, name):
    rig.ask(f"thaw {name}", f"ok: {name} is running")


def swap(rig, name):
    rig.ask(f"swap {name}", f"ok: the next thaw starts {name} again")


def refuse_swap(rig, name):
    rig.ask(f"swap {name}", f"failed: {name} is running, so freeze the rig first")


def finish(rig):
    rig.ask("quit", "ok: ended")
    assert rig.process.wait(30) == 0
    replay()


def latest_lines():
    """Returns what the log says of the drivers since the latest command."""
    entries = logged()
    began = max(at for at, entry in enumerate(entries) if entry["msg"] == "command")
    return [f"{each['msg']} {each['driver']}" for each in entries[began:] if "driver" in each]


def test_a_new_build_runs_by_itself_until_a_thaw_brings_up_the_rest():
    with Rig(STACK) as rig:
        freeze(rig)
        swap(rig, "bus")
        thaw(rig, "bus")
        assert latest_lines() == ["starting bus", "started bus"]
        pids = rig.pids()
        rig.ask("status", f"ok: bus running {pids['bus']}, disk frozen {pids['disk']}, fs frozen {pids['fs']}")
        assert state(pids["bus"]) not in ("T", None) and state(pids["disk"]) == state(pids["fs"]) == "T"
        assert replay()[-1] == "state: bus running, disk frozen, fs frozen"
        refuse_swap(rig, "bus")
        swap(rig, "disk")
        rig.ask("thaw", "ok: running")
        assert latest_lines() == ["starting disk", "started disk", "resuming fs", "resumed fs"]
        refuse_swap(rig, "disk")
        refuse_swap(rig, "fs")
        finish(rig)


def test_a_freeze_stops_just_the_drivers_that_were_thawed():
    with Rig(STACK) as rig:
        freeze(rig)
        thaw(rig, "bus")
        thaw(rig, "disk")
        assert latest_lines() == ["resuming disk", "resumed disk"]
        refuse_swap(rig, "disk")
        swap(rig, "fs")
        freeze(rig)
        assert latest_lines() == ["stopping disk", "stopped disk", "stopping bus", "stopped bus"]
        swap(rig, "disk")
        thaw(rig, "bus")
        finish(rig)


def test_unrelated_drivers_are_thawed_in_either_order():
    with Rig([driver("audio"), driver("net")]) as rig:
        freeze(rig)
        thaw(rig, "net")
        refuse_swap(rig, "net")
        freeze(rig)
        thaw(rig, "audio")
        refuse_swap(rig, "audio")
        swap(rig, "net")
        freeze(rig)
        swap(rig, "audio")
        thaw(rig, "net")
        refuse_swap(rig, "net")
        swap(rig, "audio")
        finish(rig)


def test_a_driver_is_started_while_an_earlier_one_that_it_does_not_need_stays_frozen():
    def noted(name, needs=()):
        run = ["sh", "-c", f"echo $$ > {name}.pid; exec sleep 600"]
        return driver(name, needs, run, ready=["test", "-s", f"{name}.pid"])

    # The first try passes. Later ones pass only if bus runs and disk is stopped.
    look = """mkdir first && exit 0
state() { cut -d' ' -f3 "/proc/$(cat $1.pid)/stat"; }
[ "$(state bus)" = S ] && [ "$(state disk)" = T ]"""
    with Rig([noted("bus"), noted("disk", ["bus"]), driver("meter", ["bus"], ready=["sh", "-c", look])]) as rig:
        freeze(rig)
        swap(rig, "meter")
        thaw(rig, "bus")
        thaw(rig, "meter")
        assert latest_lines() == ["starting meter", "started meter", "awaiting meter", "ready meter"]
        rig.ask("thaw", "ok: running")
        refuse_swap(rig, "disk")
        finish(rig)


def test_a_build_that_does_not_get_ready_is_down_until_one_does():
    # The second build exits, and the third is never ready.
    bus = ["sh", "-c", """echo x >> starts
case $(wc -l < starts) in 2) exit 0 ;; 3) exec sleep 600 ;; esac
sleep 0.2; touch bus.up; exec sleep 600"""]
    with Rig([driver("bus", run=bus, ready=["rm", "bus.up"], ready_within="2s"), driver("disk", ["bus"])]) as rig:
        disk = rig.pids()["disk"]
        freeze(rig)
        swap(rig, "bus")
        for reason in ["exited before it was ready", "wasn't ready in time"]:
            rig.ask("thaw bus", f"failed: bus {reason}")
            rig.ask("thaw disk", "failed: disk needs bus, which is down")
            rig.ask("status", f"ok: bus down, disk frozen {disk}")
        thaw(rig, "bus")
        thaw(rig, "bus")
        assert latest_lines() == []
        freeze(rig)
        thaw(rig, "bus")
        swap(rig, "disk")
        finish(rig)


def test_a_thaw_takes_just_one_name_that_is_in_the_rig():
    with Rig(STACK) as rig:
        thaw(rig, "disk")
        freeze(rig)
        rig.ask("thaw ghost", "failed: there's no driver named ghost")
        rig.ask("thaw bus disk", BAD_COMMAND)
        rig.ask("freeze bus", BAD_COMMAND)
        swap(rig, "bus")
        finish(rig)


def test_a_consumer_is_not_resumed_or_started_ahead_of_its_provider():
    with Rig(STACK) as rig:
        pids = rig.pids()
        freeze(rig)
        swap(rig, "fs")
        rig.ask("thaw disk", "failed: disk needs bus, which is frozen")
        swap(rig, "bus")
        rig.ask("thaw disk", "failed: disk needs bus, which is down")
        thaw(rig, "bus")
        rig.ask("thaw fs", "failed: fs needs disk, which is frozen")
        assert latest_lines() == [] and state(pids["disk"]) == "T"
        thaw(rig, "disk")
        thaw(rig, "fs")
        finish(rig)


def test_a_consumer_is_not_resumed_on_a_provider_that_has_just_been_killed():
    for victim in [lambda pid: pid, watcher_of]:
        with Rig(STACK) as rig:
            pids = rig.pids()
            freeze(rig)
            thaw(rig, "bus")
            with slow_to_go(pids["bus"]):
                os.kill(victim(pids["bus"]), signal.SIGKILL)
                rig.ask("thaw disk", "failed: disk needs bus, which is down")
                assert latest_lines() == ["found_dead bus"] and state(pids["disk"]) == "T"
            thaw(rig, "bus")
            assert state(pids["bus"]) in ("Z", None)
            thaw(rig, "disk")
            finish(rig)


def test_a_killed_driver_is_started_and_no_other_is_signaled():
    # These block SIGCONT, so that any that's sent to them stays pending.
    def witness(name, needs=()):
        code = "import signal, time; signal.pthread_sigmask(signal.SIG_BLOCK, [signal.SIGCONT])"
        run = ["python3", "-c", f"{code}; open('{name}.up', 'w'); time.sleep(600)"]
        return driver(name, needs, run, ready=["rm", f"{name}.up"])

    with Rig([witness("bus"), driver("disk", ["bus"]), witness("fs", ["disk"])]) as rig:
        before = rig.pids()
        os.kill(before["disk"], signal.SIGKILL)
        thaw(rig, "fs")
        thaw(rig, "disk")
        thaw(rig, "bus")
        after = rig.pids()
        assert after == {**before, "disk": after["disk"]} and after["disk"] != before["disk"]
        for name in ["bus", "fs"]:
            assert "ShdPnd:\t0000000000000000" in open(f"/proc/{after[name]}/status").read()
        finish(rig)


def test_a_driver_that_cannot_be_started_is_down():
    os.symlink("/bin/sh", "bus")
    with Rig([driver("bus", run=["./bus", "-c", "exec sleep 600"]), driver("disk", ["bus"])]) as rig:
        disk = rig.pids()["disk"]
        freeze(rig)
        swap(rig, "bus")
        os.remove("bus")
        rig.ask("thaw bus", "failed: bus can't be started: ./bus: no such file or folder")
        rig.ask("status", f"ok: bus down, disk frozen {disk}")
        finish(rig)


def test_a_signal_cuts_the_wait_short():
    ready = ["sh", "-c", "mkdir first || { touch tried; exec sleep 600; }"]
    with Rig([driver("bus", ready=ready, ready_within="1h"), driver("disk", ["bus"])]) as rig:
        freeze(rig)
        swap(rig, "bus")
        rig.send("thaw bus\nthaw disk")  # The second isn't begun after the signal.
        wait_for(lambda: os.path.exists("tried"))
        rig.process.terminate()
        assert rig.process.wait(30) == -signal.SIGTERM and rig.reply() == ""
    assert [line.split(" ", 1)[1] for line in replay()[-7:]] == [
        "reply (failed: bus wasn't ready when a signal came)",
        "ending disk", "exited disk (signal 9)", "ending bus", "exited bus (signal 15)",
        "run_ended (signal 15)", "bus down, disk down",
    ]


run_tests(globals())
