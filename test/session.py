#!/usr/bin/env python3
"""Checks how a run begins, and how it reads commands and writes replies."""
import os
from harness import Rig, driver, run_tests, sh, wait_for


def test_a_bad_dependency_file_starts_nothing():
    for needs in ["disk", "ghost"]:
        with Rig([driver("bus", run=["touch", "bus"]), driver("disk", [needs])], first_reply="") as rig:
            assert rig.process.wait(30) == 2 and not os.path.exists("bus")


def test_a_cycle_keeps_even_an_unrelated_driver_from_starting():
    open("witness", "w").close()
    drivers = [driver("clock", run=["rm", "witness"]), driver("disk", ["bus"]), driver("bus", ["disk"])]
    with Rig(drivers, first_reply="") as rig:
        assert rig.process.wait(30) == 2 and "there's a cycle" in open("errors").read()
    assert os.path.exists("witness")


def test_a_rig_that_cannot_start_is_taken_down():
    drivers = [driver("bus"), driver("disk", ["bus"], ["./absent"]), driver("fs", ["disk"], ["touch", "fs"])]
    reply = "failed: disk can't be started: ./absent: no such file or folder"
    with Rig(drivers, first_reply=reply) as rig:
        assert rig.process.wait(30) == 1 and not os.path.exists("fs")


def test_a_reply_is_always_one_line():
    reply = "failed: disk can't be started: ./a ok: frozen: no such file or folder"
    with Rig([driver("disk", run=["./a\nok: frozen"])], first_reply=reply) as rig:
        assert rig.reply() == ""


def test_commands_can_be_repeated_and_the_last_needs_no_newline():
    with Rig([driver("disk", ["bus"]), driver("bus")]) as rig:
        rig.process.stdin.write("\n  freeze \r\nfreeze\nswap disk\nswap disk\nswap bus\nstatus\nswap ghost\nthaw")
        rig.process.stdin.close()
        assert rig.process.stdout.read().splitlines() == [
            "ok: frozen", "ok: frozen",
            "ok: the next thaw starts disk again", "ok: the next thaw starts disk again",
            "ok: the next thaw starts bus again",
            "ok: bus down, disk down", "failed: there's no driver named ghost", "ok: running",
        ]
        assert rig.process.wait(30) == 0


def test_drivers_share_neither_the_commands_nor_the_replies():
    noisy = driver("noisy", run=sh("cat; echo one; echo two >&2; echo three; : > ready; sleep 600"))
    with Rig([noisy]) as rig:
        wait_for(lambda: os.path.exists("ready"))
        rig.ask("\n  freeze \r", "ok: frozen")
        rig.ask("melt", "failed: the commands are freeze, thaw, thaw DRIVER, swap DRIVER, status and quit")
        assert open("errors").read() == "one\ntwo\nthree\n"


run_tests(globals())
