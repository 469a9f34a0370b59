#!/usr/bin/env python3
"""Runs drivers that use the terminal, from the background where the freezer keeps them."""
import contextlib
import itertools
import os
import pty
import select
import signal
import termios
import time
from harness import STUCK, Rig, children, driver, has_gone, logged, replay, run_tests, sh, slow_to_go, state, wait_for

DETAIL = "ended because it used the terminal"
MESSAGE = f"freezer: bus was {DETAIL}"


def exits(name):
    return [each["detail"] for each in logged() if each["msg"] == "exited" and each["driver"] == name]


@contextlib.contextmanager
def rig_at_terminal(drivers):
    """Gives the freezer a terminal, with tostop set, as its standard error. Also yields the other end."""
    screen, terminal = pty.openpty()
    modes = termios.tcgetattr(terminal)
    modes[3] |= termios.TOSTOP
    termios.tcsetattr(terminal, termios.TCSANOW, modes)
    launcher = ["setsid", "sh", "-c", f'exec "$@" 2<>{os.ttyname(terminal)}', "sh"]
    with Rig(drivers, timeout="500ms", launcher=launcher) as rig:
        yield rig, screen
    os.close(screen)
    os.close(terminal)


def lines_on(screen):
    shown = b""
    while select.select([screen], [], [], 0.1)[0]:
        shown += os.read(screen, 4096)
    return shown.decode().splitlines()


def test_a_driver_that_runs_stty_is_said_to_have_used_the_terminal():
    drivers = [driver("bus", run=sh("stty sane <&2; sleep 600")), driver("disk", ["bus"])]
    with rig_at_terminal(drivers) as (rig, screen):
        wait_for(lambda: "bus" not in rig.pids())
        assert exits("bus") == [DETAIL] and MESSAGE in lines_on(screen), exits("bus")
        assert replay()[-1] == "state: bus down, disk running"


USES = ["stty sane <&2", "read password < /dev/tty", "echo hi", "kill -s TTOU $$", "kill -s TTIN $$"]

ATTITUDES = [":", "trap ': > woke; exit 0' TERM", "trap '' TERM"]


def test_however_a_driver_uses_the_terminal_it_never_runs_again_and_the_reason_is_given_each_time():
    for use, attitude in itertools.product(USES, ATTITUDES):
        bus = driver("bus", run=sh(f"{attitude}; while :; do {use}; : > woke; done"))
        with rig_at_terminal([bus, driver("disk", ["bus"])]) as (rig, screen):
            wait_for(lambda: "bus" not in rig.pids())
            rig.thaw("bus")
            wait_for(lambda: "bus" not in rig.pids())
            assert exits("bus") == [DETAIL] * 2, (use, attitude, exits("bus"))
            assert lines_on(screen).count(MESSAGE) == 2 and not os.path.exists("woke"), (use, attitude)
            assert not any(each["msg"] == "ending" for each in logged())
            assert replay()[-1] == "state: bus down, disk running"
        os.remove("log")


def test_the_reason_is_given_whichever_command_meets_the_driver_on_its_way_out():
    replies = {"freeze": "ok: frozen", "thaw": "ok: running", "quit": "ok: ended"}
    for command, reply in replies.items():
        with Rig([driver("bus", run=sh("sleep 600 & wait")), driver("disk", ["bus"])]) as rig:
            bus = rig.pids()["bus"]
            wait_for(lambda: children(bus))
            with slow_to_go(int(children(bus)[0])):
                os.kill(bus, signal.SIGTTOU)
                wait_for(lambda: has_gone(bus))
                rig.send(command)
                time.sleep(0.2)
                assert not rig.has_reply()
            rig.expect_reply(reply)
            assert exits("bus") == [DETAIL] and open("errors").read().splitlines().count(MESSAGE) == 1, command
        os.remove("log")


def test_a_driver_that_uses_the_terminal_while_it_is_awaited_has_exited():
    bus = driver("bus", run=sh("kill -s TTOU $$; exec sleep 20"), ready=["false"], ready_within="6s")
    for _ in range(10):
        with Rig([bus, driver("disk", ["bus"])], first_reply="failed: bus exited before it was ready") as rig:
            assert rig.process.wait(30) == 1 and open("errors").read().splitlines().count(MESSAGE) == 1
    assert exits("bus") == [DETAIL] * 10


def test_the_terminal_is_not_blamed_for_any_other_pause_or_exit():
    with Rig([driver("bus")]) as rig:
        bus = rig.pids()["bus"]
        for pause in [signal.SIGTSTP, signal.SIGSTOP]:
            os.kill(bus, pause)
            time.sleep(0.2)
            os.kill(bus, signal.SIGCONT)
        assert rig.pids() == {"bus": bus}
        os.kill(bus, signal.SIGTERM)
        wait_for(lambda: exits("bus"))
        assert exits("bus") == ["signal 15"] and open("errors").read() == ""


def test_a_driver_that_uses_the_terminal_during_a_freeze_does_not_run_after_it():
    bus = driver("bus", run=sh("trap ': > woke' TERM; : > up; sleep 600 & wait"), ready=["test", "-e", "up"])
    os.mkfifo("gate")
    with Rig([bus, driver("disk", ["bus"], STUCK)]) as rig:
        pids = rig.pids()
        wait_for(lambda: children(pids["disk"]))
        rig.send("freeze")
        wait_for(lambda: '"stopping"' in open("log").read())
        os.kill(pids["bus"], signal.SIGTTOU)
        wait_for(lambda: state(pids["bus"]) == "T")
        open("gate", "w").close()
        rig.expect_reply("ok: frozen")
        wait_for(lambda: exits("bus"))
        assert exits("bus") == [DETAIL] and not os.path.exists("woke")


run_tests(globals())
