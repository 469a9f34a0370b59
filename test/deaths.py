#!/usr/bin/env python3
"""Has real drivers die during a freeze, before their turn in a thaw, and while a thaw is waiting.

fatal_signals.py tries which signals count as a death, and watchers.py kills the watchers."""
import os
import signal
import time
from harness import (
    HANGS, STACK, STUCK, Rig, actions, chain, children, driver, has_gone, has_pending_signal, logged, noted, pids_in,
    python, replay, run_tests, said_of, sh, slow_to_go, state, wait_for, watcher_of, witness,
)

BUS_IS_DOWN = "failed: disk needs bus, which is down"


def started():
    return [each["driver"] for each in logged() if each["msg"] == "started"]


# Deaths during a freeze.

def test_a_driver_that_dies_instead_of_stopping_does_not_fail_the_freeze():
    os.mkfifo("gate")
    with Rig([driver("bus"), driver("disk", ["bus"], STUCK)]) as rig:
        pids = rig.pids()
        wait_for(lambda: children(pids["disk"]))
        [helper] = children(pids["disk"])
        rig.send("freeze")
        wait_for(lambda: '"stopping"' in open("log").read())
        os.kill(pids["disk"], signal.SIGKILL)
        rig.expect_reply("ok: frozen")
        assert state(helper) is None
        rig.ask("status", f"ok: bus frozen {pids['bus']}, disk down")


def test_a_rollback_does_not_say_that_it_resumed_a_killed_driver():
    os.mkfifo("gate")
    with Rig([driver("disk", run=STUCK), driver("fs", ["disk"])], timeout="2s") as rig:
        pids = rig.pids()
        wait_for(lambda: children(pids["disk"]))
        rig.send("freeze")
        wait_for(lambda: '"stopping","driver":"disk"' in open("log").read())
        with slow_to_go(pids["fs"]):
            os.kill(pids["fs"], signal.SIGKILL)
            rig.expect_reply("failed: disk didn't stop in time, so the freeze was undone")
        assert actions(exits=False)[-3:] == ["stop_canceled disk", "resuming fs", "found_dead fs"], actions()
        replay()


# Deaths before a thaw.

def test_a_thaw_starts_a_driver_that_died():
    with Rig(chain(2)) as rig:
        before = rig.pids()
        rig.freeze()
        os.kill(before["d0"], signal.SIGKILL)
        wait_for(lambda: state(before["d0"]) is None)
        rig.thaw()
        after = rig.pids()
        assert after["d0"] != before["d0"] and after["d1"] == before["d1"]


def test_a_thaw_starts_a_running_driver_that_has_only_just_died():
    with Rig(chain(2)) as rig:
        before = rig.pids()

        # The driver's parent is what reports its exit, so this stretches the moment until it does.
        watcher = watcher_of(before["d0"])
        os.kill(watcher, signal.SIGSTOP)
        try:
            wait_for(lambda: state(watcher) == "T")
            os.kill(before["d0"], signal.SIGKILL)
            wait_for(lambda: state(before["d0"]) == "Z")
            rig.send("thaw")
            wait_for(lambda: '"found_dead"' in open("log").read() or rig.has_reply())
        finally:
            os.kill(watcher, signal.SIGCONT)
        rig.expect_reply("ok: running")
        assert [entry["driver"] for entry in logged() if entry["msg"] == "started"] == ["d0", "d1", "d0"]
        assert state(rig.pids()["d0"]) not in ("T", "Z", None) and rig.pids()["d1"] == before["d1"]


def test_a_provider_that_died_during_the_last_command_is_started_by_a_thaw():
    os.mkfifo("gate")
    with Rig([driver("bus"), driver("disk", ["bus"], STUCK)], timeout="2s") as rig:
        pids = rig.pids()
        wait_for(lambda: children(pids["disk"]))
        rig.send("freeze\nthaw")  # These are read together, so nothing waits for exits between them.
        wait_for(lambda: '"stopping"' in open("log").read())
        os.kill(pids["bus"], signal.SIGKILL)
        rig.expect_reply("failed: disk didn't stop in time, so the freeze was undone")
        rig.expect_reply("ok: running")
        assert [entry["driver"] for entry in logged() if entry["msg"] == "started"] == ["bus", "disk", "bus"]


def test_consumers_wait_for_a_provider_whose_death_has_not_been_reported():
    with Rig(chain(2)) as rig:
        pids = rig.pids()
        rig.freeze()

        # The provider's parent is what reports its exit.
        watcher = watcher_of(pids["d0"])
        os.kill(watcher, signal.SIGSTOP)
        try:
            wait_for(lambda: state(watcher) == "T")
            os.kill(pids["d0"], signal.SIGKILL)
            wait_for(lambda: state(pids["d0"]) == "Z")
            rig.send("thaw")
            wait_for(lambda: '"found_dead"' in open("log").read() or rig.has_reply())
            assert state(pids["d1"]) == "T"
        finally:
            os.kill(watcher, signal.SIGCONT)
        rig.expect_reply("ok: running")
        assert state(rig.pids()["d0"]) not in ("T", "Z", None) and state(pids["d1"]) != "T"


def test_a_thaw_starts_a_provider_that_was_killed_just_before_it():
    large = python("import time; held = b'x' * (256 << 20); open('ready', 'w'); time.sleep(600)")
    with Rig([driver("bus", run=large), driver("disk", ["bus"])]) as rig:
        for is_frozen in [True, False] * 3:
            wait_for(lambda: os.path.exists("ready"))
            os.remove("ready")
            bus = rig.pids()["bus"]
            if is_frozen:
                rig.freeze()
            os.kill(bus, signal.SIGKILL)
            rig.thaw()
            assert [action for action in actions(exits=False) if action not in ("resuming bus", "found_dead bus")] == [
                "starting bus", "started bus", *["resuming disk", "resumed disk"] * is_frozen,
            ], actions()
            assert state(bus) is None
        replay()


def test_a_thaw_waits_for_a_killed_provider_however_long_it_takes_to_go():
    with Rig(chain(2), timeout="500ms") as rig:
        pids = rig.pids()
        rig.freeze()
        with slow_to_go(pids["d0"]):
            os.kill(pids["d0"], signal.SIGKILL)
            rig.send("thaw")
            wait_for(lambda: '"found_dead"' in open("log").read() or rig.has_reply())
            time.sleep(1.5)
            assert actions(exits=False) == ["resuming d0", "found_dead d0", "starting d0"] and state(pids["d1"]) == "T"
        rig.expect_reply("ok: running")
        assert actions(exits=False)[3:] == ["started d0", "resuming d1", "resumed d1"]


def test_a_consumer_is_not_resumed_on_a_provider_that_has_just_been_killed():
    for victim in [lambda pid: pid, watcher_of]:
        with Rig(STACK) as rig:
            pids = rig.pids()
            rig.freeze()
            rig.thaw("bus")
            with slow_to_go(pids["bus"]):
                os.kill(victim(pids["bus"]), signal.SIGKILL)
                rig.ask("thaw disk", "failed: disk needs bus, which is down")
                assert actions() == ["found_dead bus"] and state(pids["disk"]) == "T"
            rig.thaw("bus")
            assert state(pids["bus"]) in ("Z", None)
            rig.thaw("disk")
            rig.quit_and_replay()


def test_a_killed_driver_is_started_and_no_other_is_signaled():
    with Rig([witness("bus"), driver("disk", ["bus"]), witness("fs", ["disk"])]) as rig:
        before = rig.pids()
        os.kill(before["disk"], signal.SIGKILL)
        rig.thaw("fs")
        rig.thaw("disk")
        rig.thaw("bus")
        after = rig.pids()
        assert after == {**before, "disk": after["disk"]} and after["disk"] != before["disk"]
        for name in ["bus", "fs"]:
            assert not has_pending_signal(after[name])
        rig.quit_and_replay()


# Deaths while a thaw is waiting.

def test_a_wait_fails_as_soon_as_the_driver_or_its_watcher_is_killed():
    for victim in [lambda pid: pid, watcher_of]:
        bus = driver("bus", run=sh("echo $$ > bus; exec sleep 600"), ready=sh(HANGS), ready_within="1h")
        with Rig([bus, driver("disk", ["bus"])], first_reply=None) as rig:
            [pid], processes = pids_in("bus", 1), pids_in("try", 3)
            assert replay()[-1] == "state: bus starting, disk down"
            os.kill(victim(pid), signal.SIGKILL)
            rig.expect_reply("failed: bus exited before it was ready")
            assert all(has_gone(each) for each in [pid, *processes]) and said_of("disk") == []
        os.remove("bus")
        os.remove("try")


def test_a_pass_does_not_count_if_it_killed_the_driver():
    run = sh("echo $$ > new.pid; mv new.pid bus.pid; exec sleep 600")
    drivers = [driver("bus", run=run, ready=sh("pid=$(cat bus.pid) && kill -9 $pid")), driver("disk", ["bus"])]
    for _ in range(20):
        with Rig(drivers, first_reply="failed: bus exited before it was ready") as rig:
            assert rig.process.wait(30) == 1
        os.remove("bus.pid")
    assert said_of("disk") == []


def test_a_driver_that_dies_once_it_is_ready_is_logged_and_does_not_fail_a_later_wait():
    drivers = [driver("bus", run=sh("echo $$ > bus; exec sleep 600"), ready=["true"]),
               driver("disk", ["bus"], ready=["test", "-e", "go"]), driver("fs", ["disk"])]
    with Rig(drivers, first_reply=None) as rig:
        [bus] = pids_in("bus", 1)
        wait_for(lambda: '"awaiting","driver":"disk"' in open("log").read())
        os.kill(bus, signal.SIGKILL)
        wait_for(lambda: '"exited"' in open("log").read())
        open("go", "w").close()
        rig.expect_reply("ok: running")
        assert replay()[-1] == "state: bus down, disk running, fs running"


def test_a_consumer_stays_frozen_if_its_provider_is_killed_while_another_is_awaited():
    net = noted("net", script="echo x >> starts; [ $(wc -l < starts) -ne 2 ] || kill -9 $(cat bus.pid); sleep 0.3")
    with Rig([noted("bus"), net, driver("disk", ["net", "bus"]), driver("fs", ["disk"])]) as rig:
        disk = rig.pids()["disk"]
        rig.freeze()
        rig.swap("net")
        rig.ask("thaw", BUS_IS_DOWN)
        assert state(disk) == "T"
        rig.refuse_swap("net")
        rig.ask("thaw fs", "failed: fs needs disk, which is frozen")
        rig.thaw()
        assert started()[4:] == ["net", "bus"]
        assert replay()[-1] == "state: bus running, disk running, fs running, net running"


def test_a_run_does_not_begin_if_a_provider_exits_while_another_is_awaited():
    drivers = [
        driver("bus", run=["sleep", "0.3"]), driver("clock", run=["sleep", "0.2"]),
        driver("net", ready=["sleep", "1.5"]), driver("lamp", ["net"]), driver("disk", ["lamp", "clock", "bus"]),
    ]
    with Rig(drivers, first_reply=BUS_IS_DOWN) as rig:
        assert rig.process.wait(30) == 1 and started() == ["bus", "clock", "net", "lamp"]
    replay()


def test_a_consumer_is_not_started_if_its_provider_is_killed_while_its_old_process_goes():
    for command, reply in [("thaw", "ok: running"), ("thaw disk", BUS_IS_DOWN)]:
        with Rig([driver("bus"), driver("disk", ["bus"])]) as rig:
            pids = rig.pids()
            with slow_to_go(pids["disk"]):
                os.kill(pids["disk"], signal.SIGKILL)
                rig.send(command)
                wait_for(lambda: open("log").read().count('"starting"') == 3)
                os.kill(pids["bus"], signal.SIGKILL)
            rig.expect_reply(BUS_IS_DOWN)
            assert started() == ["bus", "disk"] and replay()[-1] == "state: bus down, disk down"
            rig.ask(command, reply)
        os.remove("log")


def test_a_death_that_holds_nothing_back_fails_nothing():
    drivers = [
        driver("bus", run=["sleep", "0.3"]), driver("disk", ["bus"]),
        driver("net", ["disk"], ready=["sleep", "1.5"]), driver("fs", ["disk", "net"]),
    ]
    with Rig(drivers) as rig:
        rig.thaw("fs")
        rig.freeze()
        rig.ask("thaw disk", BUS_IS_DOWN)


run_tests(globals())
