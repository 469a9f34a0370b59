#!/usr/bin/env python3
"""Kills providers while a thaw is waiting."""
import os
import signal
from harness import Rig, driver, logged, noted, replay, run_tests, slow_to_go, state, wait_for

BUS_IS_DOWN = "failed: disk needs bus, which is down"


def started():
    return [each["driver"] for each in logged() if each["msg"] == "started"]


def test_a_consumer_stays_frozen_if_its_provider_is_killed_while_another_is_awaited():
    net = noted("net", script="echo x >> starts; [ $(wc -l < starts) -ne 2 ] || kill -9 $(cat bus.pid); sleep 0.3")
    with Rig([noted("bus"), net, driver("disk", ["net", "bus"]), driver("fs", ["disk"])]) as rig:
        disk = rig.pids()["disk"]
        rig.freeze()
        rig.swap("net")
        rig.ask("thaw", BUS_IS_DOWN)
        assert state(disk) == "T"
        rig.refuse_swap("net")
        rig.ask("thaw fs", "failed: fs needs disk, which is frozen")
        rig.thaw()
        assert started()[4:] == ["net", "bus"]
        assert replay()[-1] == "state: bus running, disk running, fs running, net running"


def test_a_run_does_not_begin_if_a_provider_exits_while_another_is_awaited():
    drivers = [
        driver("bus", run=["sleep", "0.3"]), driver("clock", run=["sleep", "0.2"]),
        driver("net", ready=["sleep", "1.5"]), driver("lamp", ["net"]), driver("disk", ["lamp", "clock", "bus"]),
    ]
    with Rig(drivers, first_reply=BUS_IS_DOWN) as rig:
        assert rig.process.wait(30) == 1 and started() == ["bus", "clock", "net", "lamp"]
    replay()


def test_a_consumer_is_not_started_if_its_provider_is_killed_while_its_old_process_goes():
    for command, reply in [("thaw", "ok: running"), ("thaw disk", BUS_IS_DOWN)]:
        with Rig([driver("bus"), driver("disk", ["bus"])]) as rig:
            pids = rig.pids()
            with slow_to_go(pids["disk"]):
                os.kill(pids["disk"], signal.SIGKILL)
                rig.send(command)
                wait_for(lambda: open("log").read().count('"starting"') == 3)
                os.kill(pids["bus"], signal.SIGKILL)
            rig.expect_reply(BUS_IS_DOWN)
            assert started() == ["bus", "disk"] and replay()[-1] == "state: bus down, disk down"
            rig.ask(command, reply)
        os.remove("log")


def test_a_death_that_holds_nothing_back_fails_nothing():
    drivers = [
        driver("bus", run=["sleep", "0.3"]), driver("disk", ["bus"]),
        driver("net", ["disk"], ready=["sleep", "1.5"]), driver("fs", ["disk", "net"]),
    ]
    with Rig(drivers) as rig:
        rig.thaw("fs")
        rig.freeze()
        rig.ask("thaw disk", BUS_IS_DOWN)


run_tests(globals())
