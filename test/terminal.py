#!/usr/bin/env python3
"""Runs drivers that use the terminal, from the background where the freezer keeps them."""
import contextlib
import os
import pty
import select
import termios
from harness import Rig, driver, logged, replay, run_tests, wait_for

DETAIL = "ended because it used the terminal"
MESSAGE = f"freezer: bus was {DETAIL}"


def sh(script):
    return ["sh", "-c", script]


def exits(name):
    return [each["detail"] for each in logged() if each["msg"] == "exited" and each["driver"] == name]


@contextlib.contextmanager
def rig_at_terminal(drivers):
    """Gives the freezer a terminal, with tostop set, as its standard error. Also yields the other end."""
    screen, terminal = pty.openpty()
    modes = termios.tcgetattr(terminal)
    modes[3] |= termios.TOSTOP
    termios.tcsetattr(terminal, termios.TCSANOW, modes)
    launcher = ["setsid", "sh", "-c", f'exec "$@" 2<>{os.ttyname(terminal)}', "sh"]
    with Rig(drivers, timeout="500ms", launcher=launcher) as rig:
        yield rig, screen
    os.close(screen)
    os.close(terminal)


def lines_on(screen):
    shown = b""
    while select.select([screen], [], [], 0.1)[0]:
        shown += os.read(screen, 4096)
    return shown.decode().splitlines()


def test_a_driver_that_runs_stty_is_said_to_have_used_the_terminal():
    drivers = [driver("bus", run=sh("stty sane <&2; sleep 600")), driver("disk", ["bus"])]
    with rig_at_terminal(drivers) as (rig, screen):
        wait_for(lambda: "bus" not in rig.pids())
        assert exits("bus") == [DETAIL] and MESSAGE in lines_on(screen), exits("bus")
        assert replay()[-1] == "state: bus down, disk running"


run_tests(globals())
