#!/usr/bin/env python3
"""Kills the watchers of real drivers, and checks that nothing is left in their groups."""
import os
import signal
import time
from harness import (
    STUCK, Rig, actions, children, driver, has_gone, replay, run_tests, sh, slow_to_go, state, wait_for, watcher_of,
)


# If its group is orphaned while it's stopped, the kernel sends it SIGHUP and SIGCONT.
HELPED = sh("trap '' HUP TERM; sleep 60 & wait")


def helper_of(pid):
    wait_for(lambda: children(pid))
    return int(children(pid)[0])


def test_a_killed_watcher_leaves_no_helper_after_any_command():
    for is_frozen in [False, True]:
        for command, reply in [("freeze", "ok: frozen"), ("thaw", "ok: running"), ("quit", "ok: ended")] * 5:
            with Rig([driver("bus"), driver("disk", ["bus"], HELPED)]) as rig:
                disk = rig.pids()["disk"]
                helper = helper_of(disk)
                if is_frozen:
                    rig.freeze()
                os.kill(watcher_of(disk), signal.SIGKILL)
                rig.ask(command, reply)
                assert has_gone(disk) and has_gone(helper), (is_frozen, command)
                assert ("started disk" in actions()) == (command == "thaw")
    replay()


def test_every_command_waits_for_a_helper_that_is_slow_to_go():
    for command, reply in [("freeze", "ok: frozen"), ("thaw", "ok: running"), ("quit", "ok: ended")]:
        with Rig([driver("bus"), driver("disk", ["bus"], HELPED)]) as rig:
            pids = rig.pids()
            with slow_to_go(helper_of(pids["disk"])):
                os.kill(watcher_of(pids["disk"]), signal.SIGKILL)
                rig.send(command)
                time.sleep(0.5)
                assert not rig.has_reply() and state(pids["bus"]) == "S" and "started disk" not in actions()
            rig.expect_reply(reply)
    replay()


def test_a_freeze_gives_a_helper_just_the_timeout_to_go():
    with Rig([driver("bus"), driver("disk", ["bus"], HELPED)], timeout="1s") as rig:
        pids = rig.pids()
        with slow_to_go(helper_of(pids["disk"])):
            os.kill(watcher_of(pids["disk"]), signal.SIGKILL)
            rig.ask("freeze", "failed: disk didn't stop in time, so the freeze was undone")
        rig.freeze()
        assert replay()[-1] == "state: bus frozen, disk down"


def test_a_watcher_that_is_killed_during_a_freeze_holds_up_the_providers():
    os.mkfifo("gate")
    with Rig([driver("bus"), driver("slow", ["bus"], STUCK), driver("disk", ["bus"], HELPED)]) as rig:
        pids = rig.pids()
        wait_for(lambda: children(pids["slow"]))
        helper = helper_of(pids["disk"])
        rig.send("freeze")
        wait_for(lambda: '"stopping","driver":"slow"' in open("log").read())
        with slow_to_go(helper):
            os.kill(watcher_of(pids["disk"]), signal.SIGKILL)
            wait_for(lambda: has_gone(pids["disk"]))
            open("gate", "w").close()
            time.sleep(0.5)
            assert state(pids["bus"]) == "S"
        rig.expect_reply("ok: frozen")
        assert has_gone(helper) and replay()[-1] == "state: bus frozen, disk down, slow frozen"


def test_a_freeze_waits_for_what_is_left_of_a_driver_that_a_rollback_found_dead():
    os.mkfifo("gate")
    with Rig([driver("disk", run=STUCK), driver("fs", ["disk"], HELPED)], timeout="2s") as rig:
        pids = rig.pids()
        wait_for(lambda: children(pids["disk"]))
        helper = helper_of(pids["fs"])
        rig.send("freeze")
        wait_for(lambda: '"stopping","driver":"disk"' in open("log").read())
        with slow_to_go(helper):
            os.kill(watcher_of(pids["fs"]), signal.SIGKILL)
            rig.expect_reply("failed: disk didn't stop in time, so the freeze was undone")
            open("gate", "w").close()
            rig.ask("freeze", "failed: fs can't be checked: it has yet to go, so the freeze was undone")
            assert actions(exits=False) == ["stop_failed fs"]
        rig.freeze()
        assert has_gone(helper) and replay()[-1] == "state: disk frozen, fs down"


def test_a_killed_watcher_costs_no_process_outside_its_group():
    script = "setsid sleep 60 & echo $! > escaped; sleep 60 & echo $! > helper; wait"
    with Rig([driver("disk", run=sh(script)), driver("other", run=HELPED)]) as rig:
        pids = rig.pids()
        wait_for(lambda: os.path.exists("helper") and os.path.getsize("helper"))
        escaped, helper = (int(open(name).read()) for name in ["escaped", "helper"])
        wait_for(lambda: os.getpgid(escaped) == escaped)
        other_helper = helper_of(pids["other"])
        try:
            os.kill(watcher_of(pids["disk"]), signal.SIGKILL)
            rig.freeze()
            assert has_gone(helper) and state(other_helper) == "T"
            rig.quit()
            assert rig.process.wait(30) == 0 and state(escaped) in ("S", "R")
        finally:
            os.kill(escaped, signal.SIGKILL)


def test_a_driver_that_kills_its_watcher_while_the_rig_starts_leaves_no_helper():
    # The helper removes the witness if it's still running once the rig is said to be frozen.
    script = """
(for n in $(seq 300); do if grep -q 'ok: frozen' log; then rm witness; exit; fi; sleep 0.01; done) &
until grep -q '"started","driver":"disk"' log; do sleep 0.01; done
kill -9 $PPID
wait"""
    open("witness", "w").close()
    drivers = [driver("bus"), driver("disk", ["bus"], sh(script))]
    with Rig(drivers + [driver(f"i{i}", ["disk"]) for i in range(150)]) as rig:
        wait_for(lambda: "disk" not in rig.pids())
        rig.freeze()
        rig.quit()
        assert rig.process.wait(30) == 0
    time.sleep(0.2)
    assert os.path.exists("witness")


run_tests(globals())
