#!/usr/bin/env python3
"""Freezes real processes, and asks the kernel what became of them."""
import os
import signal
import time
from datetime import datetime
from harness import (
    STUCK, Rig, actions, chain, children, driver, has_gone, has_pending_signal, logged, python, replay, run_tests, sh,
    slow_to_go, state, wait_for, watcher_of, witness,
)


def test_the_kernel_never_shows_a_consumer_running_on_a_stopped_provider():
    with Rig(chain(30)) as rig:
        pids = list(rig.pids().values())
        pairs = list(zip(pids, pids[1:]))
        # States only move one way during a command, so reading them in these orders has no race.
        for _ in range(20):
            rig.send("freeze")
            while not rig.has_reply():
                for provider, consumer in pairs:
                    assert state(provider) != "T" or state(consumer) == "T"
            rig.expect_reply("ok: frozen")
            assert all(state(pid) == "T" for pid in pids)
            rig.send("thaw")
            while not rig.has_reply():
                for provider, consumer in pairs:
                    assert state(consumer) == "T" or state(provider) != "T"
            rig.expect_reply("ok: running")
            assert all(state(pid) != "T" for pid in pids)


def test_a_driver_that_is_blocked_in_the_kernel_rolls_the_freeze_back():
    os.mkfifo("gate")
    drivers = [witness("bus"), driver("disk", ["bus"], STUCK), driver("fs", ["disk"])]
    with Rig(drivers, timeout="2s") as rig:
        pids = rig.pids()
        wait_for(lambda: children(pids["disk"]))
        began = time.monotonic()
        rig.send("freeze")
        wait_for(lambda: state(pids["fs"]) == "T")
        rig.expect_reply("failed: disk didn't stop in time, so the freeze was undone")
        assert 2 <= time.monotonic() - began < 10
        times = {entry["msg"]: datetime.fromisoformat(entry["time"].rstrip("Z")) for entry in logged()}
        assert (times["timed_out"] - times["stopping"]).total_seconds() < 3.5
        assert all(state(pid) != "T" for pid in pids.values())
        assert replay()[-9:] == [
            "stopping fs", "stopped fs", "stopping disk", "timed_out disk", "stop_canceled disk",
            "resuming fs", "resumed fs",
            "reply (failed: disk didn't stop in time, so the freeze was undone)",
            "state: bus running, disk running, fs running",
        ]
        assert not has_pending_signal(pids["bus"])

        # The stop that timed out doesn't take effect once the driver is free.
        open("gate", "w").close()
        wait_for(lambda: os.path.exists("passed"))
        rig.freeze()


def test_a_rig_is_running_after_a_rollback_and_the_next_freeze_is_undone_too():
    os.mkfifo("gate")
    undone = "failed: disk didn't stop in time, so the freeze was undone"
    with Rig([driver("fs", ["disk"]), driver("disk", ["bus"], STUCK), driver("bus")], timeout="500ms") as rig:
        disk = rig.pids()["disk"]
        wait_for(lambda: children(disk))
        rig.ask("freeze", undone)
        for name in ["fs", "bus"]:
            rig.refuse_swap(name)
        rig.thaw()
        rig.ask("freeze", undone)
        rig.quit()
        assert rig.process.wait(30) == 0


def test_one_thread_that_cannot_stop_fails_the_freeze():
    os.mkfifo("gate")
    code = f"import threading, time; threading.Thread(target=exec, args=[{STUCK[-1]!r}]).start(); time.sleep(600)"
    with Rig([driver("bus"), driver("disk", ["bus"], python(code))], timeout="1s") as rig:
        pids = rig.pids()
        disk = pids["disk"]
        wait_for(lambda: any(children(thread) for thread in os.listdir(f"/proc/{disk}/task")))
        rig.ask("freeze", "failed: disk didn't stop in time, so the freeze was undone")
        assert "T" not in [state(pid) for pid in [pids["bus"], *os.listdir(f"/proc/{disk}/task")]]


def test_a_driver_that_cannot_be_signaled_fails_the_freeze():
    with Rig(chain(2)) as rig:
        pids = rig.pids()
        reason = f"/proc/{pids['d1']}: too many files are open"
        with rig.out_of_descriptors(rig.first_free_descriptor()):
            rig.ask("freeze", f"failed: d1 can't be stopped: {reason}, so the freeze was undone")
        assert all(state(pid) != "T" for pid in pids.values())
        assert [entry["msg"] for entry in logged()[-4:]] == ["stopping", "stop_failed", "stop_canceled", "reply"]
        rig.freeze()


def test_running_out_of_descriptors_does_not_spoil_a_rollback_or_a_swap():
    os.mkfifo("gate")
    fs = driver("fs", ["disk"], sh("trap ': > woke' TERM; setsid sleep 600 & wait"))
    with Rig([driver("disk", run=STUCK), fs]) as rig:
        pids = rig.pids()
        wait_for(lambda: children(pids["disk"]) and children(pids["fs"]))
        fs_pids = [pids["fs"], *children(pids["fs"])]
        first_free = rig.first_free_descriptor()
        rig.send("freeze")
        wait_for(lambda: '"stopping","driver":"disk"' in open("log").read())
        with rig.out_of_descriptors(first_free):
            assert rig.reply().endswith("too many files are open, so the freeze was undone")
        assert all(state(pid) not in ("T", None) for pid in fs_pids)

        open("gate", "w").close()
        wait_for(lambda: os.path.exists("passed"))
        rig.freeze()
        with rig.out_of_descriptors(first_free):
            rig.swap("fs")
        assert all(state(pid) is None for pid in fs_pids) and not os.path.exists("woke")


def test_nothing_that_a_driver_started_runs_while_it_is_frozen():
    def forker(name):
        return f"while :; do /bin/echo >> {name}; done"

    threads = python("""
import ctypes, os, threading
def tick():
    while True:
        os.system("echo >> threads")
for _ in range(3):
    threading.Thread(target=tick).start()
ctypes.CDLL(None).pthread_exit(None)  # The process now shows as a zombie, though it's running.""")
    drivers = [
        driver("script", run=sh(f"timeout 600 sh -c '{forker('script')}'; exit")),
        driver("daemon", run=sh(f"(setsid sh -c '{forker('daemon')}' &); sleep 600")),
        driver("orphans", run=sh("while :; do (/bin/echo >> orphans &); done")),
        driver("threads", run=threads),
    ]

    def sizes():
        names = [each["name"] for each in drivers]
        return [os.path.getsize(name) if os.path.exists(name) else 0 for name in names]

    with Rig(drivers) as rig:
        pids = rig.pids()
        frozen = sizes()
        for _ in range(100):
            wait_for(lambda: all(now > then for now, then in zip(sizes(), frozen)))
            rig.freeze()
            frozen = sizes()
            time.sleep(0.01)
            assert sizes() == frozen
            rig.thaw()
        assert rig.pids() == pids


def test_a_freeze_is_undone_if_a_driver_is_woken_in_the_middle_of_it():
    os.mkfifo("gate")
    with Rig([driver("disk", run=STUCK), driver("fs", ["disk"])], timeout="3s") as rig:
        pids = rig.pids()
        wait_for(lambda: children(pids["disk"]))
        rig.send("freeze")
        wait_for(lambda: '"stopping","driver":"disk"' in open("log").read())
        os.kill(pids["fs"], signal.SIGCONT)  # The disk driver could do this, since it's still running.
        open("gate", "w").close()
        rig.expect_reply("failed: fs was resumed by something else, so the freeze was undone")
        assert all(state(pid) != "T" for pid in pids.values())
        assert [(entry["msg"], entry["driver"]) for entry in logged()[-7:-1]] == [
            ("stopped", "disk"), ("found_running", "fs"),
            ("resuming", "disk"), ("resumed", "disk"), ("resuming", "fs"), ("resumed", "fs"),
        ]
        rig.freeze()


def test_a_second_freeze_does_not_vouch_for_a_driver_that_has_been_woken():
    with Rig([driver("disk"), driver("fs", ["disk"], sh("sleep 600 & wait"))], timeout="1s") as rig:
        pids = rig.pids()
        wait_for(lambda: children(pids["fs"]))
        for woken in [pids["fs"], int(children(pids["fs"])[0])]:
            rig.freeze()
            rig.freeze()
            os.kill(woken, signal.SIGCONT)
            rig.ask("freeze", "failed: fs was resumed by something else, so thaw the rig first")
            assert state(pids["disk"]) == "T"
            rig.thaw()


def test_a_thaw_starts_a_driver_that_died():
    with Rig(chain(2)) as rig:
        before = rig.pids()
        rig.freeze()
        os.kill(before["d0"], signal.SIGKILL)
        wait_for(lambda: state(before["d0"]) is None)
        rig.thaw()
        after = rig.pids()
        assert after["d0"] != before["d0"] and after["d1"] == before["d1"]


def test_a_thaw_starts_a_running_driver_that_has_only_just_died():
    with Rig(chain(2)) as rig:
        before = rig.pids()

        # The driver's parent is what reports its exit, so this stretches the moment until it does.
        watcher = watcher_of(before["d0"])
        os.kill(watcher, signal.SIGSTOP)
        try:
            wait_for(lambda: state(watcher) == "T")
            os.kill(before["d0"], signal.SIGKILL)
            wait_for(lambda: state(before["d0"]) == "Z")
            rig.send("thaw")
            wait_for(lambda: '"found_dead"' in open("log").read() or rig.has_reply())
        finally:
            os.kill(watcher, signal.SIGCONT)
        rig.expect_reply("ok: running")
        assert [entry["driver"] for entry in logged() if entry["msg"] == "started"] == ["d0", "d1", "d0"]
        assert state(rig.pids()["d0"]) not in ("T", "Z", None) and rig.pids()["d1"] == before["d1"]


def test_a_provider_that_died_during_the_last_command_is_started_by_a_thaw():
    os.mkfifo("gate")
    with Rig([driver("bus"), driver("disk", ["bus"], STUCK)], timeout="2s") as rig:
        pids = rig.pids()
        wait_for(lambda: children(pids["disk"]))
        rig.send("freeze\nthaw")  # These are read together, so nothing waits for exits between them.
        wait_for(lambda: '"stopping"' in open("log").read())
        os.kill(pids["bus"], signal.SIGKILL)
        rig.expect_reply("failed: disk didn't stop in time, so the freeze was undone")
        rig.expect_reply("ok: running")
        assert [entry["driver"] for entry in logged() if entry["msg"] == "started"] == ["bus", "disk", "bus"]


def test_consumers_wait_for_a_provider_whose_death_has_not_been_reported():
    with Rig(chain(2)) as rig:
        pids = rig.pids()
        rig.freeze()

        # The provider's parent is what reports its exit.
        watcher = watcher_of(pids["d0"])
        os.kill(watcher, signal.SIGSTOP)
        try:
            wait_for(lambda: state(watcher) == "T")
            os.kill(pids["d0"], signal.SIGKILL)
            wait_for(lambda: state(pids["d0"]) == "Z")
            rig.send("thaw")
            wait_for(lambda: '"found_dead"' in open("log").read() or rig.has_reply())
            assert state(pids["d1"]) == "T"
        finally:
            os.kill(watcher, signal.SIGCONT)
        rig.expect_reply("ok: running")
        assert state(rig.pids()["d0"]) not in ("T", "Z", None) and state(pids["d1"]) != "T"


def test_a_thaw_starts_a_provider_that_was_killed_just_before_it():
    large = python("import time; held = b'x' * (256 << 20); open('ready', 'w'); time.sleep(600)")
    with Rig([driver("bus", run=large), driver("disk", ["bus"])]) as rig:
        for is_frozen in [True, False] * 3:
            wait_for(lambda: os.path.exists("ready"))
            os.remove("ready")
            bus = rig.pids()["bus"]
            if is_frozen:
                rig.freeze()
            os.kill(bus, signal.SIGKILL)
            rig.thaw()
            assert [action for action in actions(exits=False) if action not in ("resuming bus", "found_dead bus")] == [
                "starting bus", "started bus", *["resuming disk", "resumed disk"] * is_frozen,
            ], actions()
            assert state(bus) is None
        replay()


def test_a_thaw_waits_for_a_killed_provider_however_long_it_takes_to_go():
    with Rig(chain(2), timeout="500ms") as rig:
        pids = rig.pids()
        rig.freeze()
        with slow_to_go(pids["d0"]):
            os.kill(pids["d0"], signal.SIGKILL)
            rig.send("thaw")
            wait_for(lambda: '"found_dead"' in open("log").read() or rig.has_reply())
            time.sleep(1.5)
            assert actions(exits=False) == ["resuming d0", "found_dead d0", "starting d0"] and state(pids["d1"]) == "T"
        rig.expect_reply("ok: running")
        assert actions(exits=False)[3:] == ["started d0", "resuming d1", "resumed d1"]


def test_a_rollback_does_not_say_that_it_resumed_a_killed_driver():
    os.mkfifo("gate")
    with Rig([driver("disk", run=STUCK), driver("fs", ["disk"])], timeout="2s") as rig:
        pids = rig.pids()
        wait_for(lambda: children(pids["disk"]))
        rig.send("freeze")
        wait_for(lambda: '"stopping","driver":"disk"' in open("log").read())
        with slow_to_go(pids["fs"]):
            os.kill(pids["fs"], signal.SIGKILL)
            rig.expect_reply("failed: disk didn't stop in time, so the freeze was undone")
        assert actions(exits=False)[-3:] == ["stop_canceled disk", "resuming fs", "found_dead fs"], actions()
        replay()


def test_a_driver_that_dies_instead_of_stopping_does_not_fail_the_freeze():
    os.mkfifo("gate")
    with Rig([driver("bus"), driver("disk", ["bus"], STUCK)]) as rig:
        pids = rig.pids()
        wait_for(lambda: children(pids["disk"]))
        [helper] = children(pids["disk"])
        rig.send("freeze")
        wait_for(lambda: '"stopping"' in open("log").read())
        os.kill(pids["disk"], signal.SIGKILL)
        rig.expect_reply("ok: frozen")
        assert state(helper) is None
        rig.ask("status", f"ok: bus frozen {pids['bus']}, disk down")


# If its group is orphaned while it's stopped, the kernel sends it SIGHUP and SIGCONT.
HELPED = sh("trap '' HUP TERM; sleep 60 & wait")


def helper_of(pid):
    wait_for(lambda: children(pid))
    return int(children(pid)[0])


def test_a_killed_watcher_leaves_no_helper_after_any_command():
    for is_frozen in [False, True]:
        for command, reply in [("freeze", "ok: frozen"), ("thaw", "ok: running"), ("quit", "ok: ended")] * 5:
            with Rig([driver("bus"), driver("disk", ["bus"], HELPED)]) as rig:
                disk = rig.pids()["disk"]
                helper = helper_of(disk)
                if is_frozen:
                    rig.freeze()
                os.kill(watcher_of(disk), signal.SIGKILL)
                rig.ask(command, reply)
                assert has_gone(disk) and has_gone(helper), (is_frozen, command)
                assert ("started disk" in actions()) == (command == "thaw")
    replay()


def test_every_command_waits_for_a_helper_that_is_slow_to_go():
    for command, reply in [("freeze", "ok: frozen"), ("thaw", "ok: running"), ("quit", "ok: ended")]:
        with Rig([driver("bus"), driver("disk", ["bus"], HELPED)]) as rig:
            pids = rig.pids()
            with slow_to_go(helper_of(pids["disk"])):
                os.kill(watcher_of(pids["disk"]), signal.SIGKILL)
                rig.send(command)
                time.sleep(0.5)
                assert not rig.has_reply() and state(pids["bus"]) == "S" and "started disk" not in actions()
            rig.expect_reply(reply)
    replay()


def test_a_freeze_gives_a_helper_just_the_timeout_to_go():
    with Rig([driver("bus"), driver("disk", ["bus"], HELPED)], timeout="1s") as rig:
        pids = rig.pids()
        with slow_to_go(helper_of(pids["disk"])):
            os.kill(watcher_of(pids["disk"]), signal.SIGKILL)
            rig.ask("freeze", "failed: disk didn't stop in time, so the freeze was undone")
        rig.freeze()
        assert replay()[-1] == "state: bus frozen, disk down"


def test_a_watcher_that_is_killed_during_a_freeze_holds_up_the_providers():
    os.mkfifo("gate")
    with Rig([driver("bus"), driver("slow", ["bus"], STUCK), driver("disk", ["bus"], HELPED)]) as rig:
        pids = rig.pids()
        wait_for(lambda: children(pids["slow"]))
        helper = helper_of(pids["disk"])
        rig.send("freeze")
        wait_for(lambda: '"stopping","driver":"slow"' in open("log").read())
        with slow_to_go(helper):
            os.kill(watcher_of(pids["disk"]), signal.SIGKILL)
            wait_for(lambda: has_gone(pids["disk"]))
            open("gate", "w").close()
            time.sleep(0.5)
            assert state(pids["bus"]) == "S"
        rig.expect_reply("ok: frozen")
        assert has_gone(helper) and replay()[-1] == "state: bus frozen, disk down, slow frozen"


def test_a_freeze_waits_for_what_is_left_of_a_driver_that_a_rollback_found_dead():
    os.mkfifo("gate")
    with Rig([driver("disk", run=STUCK), driver("fs", ["disk"], HELPED)], timeout="2s") as rig:
        pids = rig.pids()
        wait_for(lambda: children(pids["disk"]))
        helper = helper_of(pids["fs"])
        rig.send("freeze")
        wait_for(lambda: '"stopping","driver":"disk"' in open("log").read())
        with slow_to_go(helper):
            os.kill(watcher_of(pids["fs"]), signal.SIGKILL)
            rig.expect_reply("failed: disk didn't stop in time, so the freeze was undone")
            open("gate", "w").close()
            rig.ask("freeze", "failed: fs can't be checked: it has yet to go, so the freeze was undone")
            assert actions(exits=False) == ["stop_failed fs"]
        rig.freeze()
        assert has_gone(helper) and replay()[-1] == "state: disk frozen, fs down"


def test_a_killed_watcher_costs_no_process_outside_its_group():
    script = "setsid sleep 60 & echo $! > escaped; sleep 60 & echo $! > helper; wait"
    with Rig([driver("disk", run=sh(script)), driver("other", run=HELPED)]) as rig:
        pids = rig.pids()
        wait_for(lambda: os.path.exists("helper") and os.path.getsize("helper"))
        escaped, helper = (int(open(name).read()) for name in ["escaped", "helper"])
        wait_for(lambda: os.getpgid(escaped) == escaped)
        other_helper = helper_of(pids["other"])
        try:
            os.kill(watcher_of(pids["disk"]), signal.SIGKILL)
            rig.freeze()
            assert has_gone(helper) and state(other_helper) == "T"
            rig.quit()
            assert rig.process.wait(30) == 0 and state(escaped) in ("S", "R")
        finally:
            os.kill(escaped, signal.SIGKILL)


def test_a_driver_that_kills_its_watcher_while_the_rig_starts_leaves_no_helper():
    # The helper removes the witness if it's still running once the rig is said to be frozen.
    script = """
(for n in $(seq 300); do if grep -q 'ok: frozen' log; then rm witness; exit; fi; sleep 0.01; done) &
until grep -q '"started","driver":"disk"' log; do sleep 0.01; done
kill -9 $PPID
wait"""
    open("witness", "w").close()
    drivers = [driver("bus"), driver("disk", ["bus"], sh(script))]
    with Rig(drivers + [driver(f"i{i}", ["disk"]) for i in range(150)]) as rig:
        wait_for(lambda: "disk" not in rig.pids())
        rig.freeze()
        rig.quit()
        assert rig.process.wait(30) == 0
    time.sleep(0.2)
    assert os.path.exists("witness")


def test_a_signal_lets_a_freeze_finish_its_rollback():
    os.mkfifo("gate")
    with Rig([driver("disk", run=STUCK), driver("fs", ["disk"])], timeout="2s") as rig:
        pids = rig.pids()
        wait_for(lambda: children(pids["disk"]))
        rig.send("freeze\nfreeze")  # The second isn't begun after the signal.
        wait_for(lambda: state(pids["fs"]) == "T")
        rig.process.terminate()
        assert rig.process.wait(30) == -signal.SIGTERM
        assert replay()[-11:-2] == [
            "timed_out disk", "stop_canceled disk", "resuming fs", "resumed fs",
            "reply (failed: disk didn't stop in time, so the freeze was undone)",
            "ending fs", "exited fs (signal 15)", "ending disk", "exited disk (signal 9)",
        ]
        assert [entry["detail"] for entry in logged() if entry["msg"] == "command"] == ["status", "freeze"]


def test_a_new_build_is_swapped_in_while_the_rig_is_frozen():
    def install(version):
        with open("new", "w") as file:
            file.write(f"#!/bin/sh\ntrap 'echo woke >> ran' TERM CONT\necho {version} >> ran\nsleep 600 & wait\n")
        os.chmod("new", 0o755)
        os.rename("new", "disk")

    install("v1")
    open("ran", "w").close()
    with Rig([driver("bus"), driver("disk", ["bus"], ["./disk"]), driver("fs", ["disk"])]) as rig:
        wait_for(lambda: open("ran").read() == "v1\n")
        before = rig.pids()
        rig.refuse_swap("disk")
        rig.freeze()
        rig.ask("swap ghost", "failed: there's no driver named ghost")
        rig.swap("disk")
        assert state(before["disk"]) is None

        os.remove("disk")
        rig.ask("thaw", "failed: disk can't be started: ./disk: no such file or folder")
        rig.ask("status", f"ok: bus running {before['bus']}, disk down, fs frozen {before['fs']}")
        assert state(before["fs"]) == "T"
        assert replay()[-1] == "state: bus running, disk down, fs frozen"

        install("v2")
        rig.thaw()
        wait_for(lambda: open("ran").read() == "v1\nv2\n")
        assert state(before["fs"]) not in ("T", None)


def test_a_bad_dependency_file_starts_nothing():
    for needs in ["disk", "ghost"]:
        with Rig([driver("bus", run=["touch", "bus"]), driver("disk", [needs])], first_reply="") as rig:
            assert rig.process.wait(30) == 2 and not os.path.exists("bus")


def test_a_cycle_keeps_even_an_unrelated_driver_from_starting():
    open("witness", "w").close()
    drivers = [driver("clock", run=["rm", "witness"]), driver("disk", ["bus"]), driver("bus", ["disk"])]
    with Rig(drivers, first_reply="") as rig:
        assert rig.process.wait(30) == 2 and "there's a cycle" in open("errors").read()
    assert os.path.exists("witness")


def test_a_rig_that_cannot_start_is_taken_down():
    drivers = [driver("bus"), driver("disk", ["bus"], ["./absent"]), driver("fs", ["disk"], ["touch", "fs"])]
    reply = "failed: disk can't be started: ./absent: no such file or folder"
    with Rig(drivers, first_reply=reply) as rig:
        assert rig.process.wait(30) == 1 and not os.path.exists("fs")


def test_a_reply_is_always_one_line():
    reply = "failed: disk can't be started: ./a ok: frozen: no such file or folder"
    with Rig([driver("disk", run=["./a\nok: frozen"])], first_reply=reply) as rig:
        assert rig.reply() == ""


def test_every_way_to_leave_ends_consumers_first_and_never_wakes_a_frozen_driver():
    def polite(name, needs, delay):
        script = f"trap 'sleep {delay}; echo {name} >> ended; exit' TERM; : > {name}; sleep 600 & wait"
        return driver(name, needs, sh(script))

    # The freezer would inherit it if these were ignored, as they are in the background.
    signal.signal(signal.SIGINT, signal.default_int_handler)
    signal.signal(signal.SIGHUP, signal.SIG_DFL)
    ways = [
        (lambda rig: rig.quit(), 0),
        (lambda rig: rig.process.stdin.close(), 0),
        (lambda rig: rig.process.terminate(), -signal.SIGTERM),
        (lambda rig: rig.process.send_signal(signal.SIGINT), -signal.SIGINT),
        (lambda rig: rig.process.send_signal(signal.SIGHUP), -signal.SIGHUP),
        (lambda rig: (rig.process.stdout.close(), rig.send("status")), 1),
    ]
    for leave, code in ways:
        for is_frozen in [False, True]:
            open("ended", "w").close()
            with Rig([polite("bus", [], 0), polite("disk", ["bus"], 0.2)]) as rig:
                wait_for(lambda: os.path.exists("bus") and os.path.exists("disk"))
                pids = rig.pids()
                if is_frozen:
                    rig.freeze()
                leave(rig)
                assert rig.process.wait(30) == code
                assert open("ended").read() == ("" if is_frozen else "disk\nbus\n")
                assert all(state(pid) is None for pid in pids.values())
                assert logged()[-1]["msg"] == "run_ended"
            os.remove("bus")
            os.remove("disk")


def test_a_driver_that_ignores_sigterm_is_killed():
    deaf = driver("deaf", run=sh("trap '' TERM; : > ready; sleep 600"))
    with Rig([deaf], timeout="200ms") as rig:
        wait_for(lambda: os.path.exists("ready"))
        pid = rig.pids()["deaf"]
        rig.quit()
        assert state(pid) is None


def test_killing_the_freezer_leaves_no_frozen_driver_behind():
    with Rig(chain(2)) as rig:
        pids = rig.pids()
        rig.freeze()
    wait_for(lambda: all(state(pid) in (None, "Z") for pid in pids.values()))


def test_commands_can_be_repeated_and_the_last_needs_no_newline():
    with Rig([driver("disk", ["bus"]), driver("bus")]) as rig:
        rig.process.stdin.write("\n  freeze \r\nfreeze\nswap disk\nswap disk\nswap bus\nstatus\nswap ghost\nthaw")
        rig.process.stdin.close()
        assert rig.process.stdout.read().splitlines() == [
            "ok: frozen", "ok: frozen",
            "ok: the next thaw starts disk again", "ok: the next thaw starts disk again",
            "ok: the next thaw starts bus again",
            "ok: bus down, disk down", "failed: there's no driver named ghost", "ok: running",
        ]
        assert rig.process.wait(30) == 0


def test_drivers_share_neither_the_commands_nor_the_replies():
    noisy = driver("noisy", run=sh("cat; echo one; echo two >&2; echo three; : > ready; sleep 600"))
    with Rig([noisy]) as rig:
        wait_for(lambda: os.path.exists("ready"))
        rig.ask("\n  freeze \r", "ok: frozen")
        rig.ask("melt", "failed: the commands are freeze, thaw, thaw DRIVER, swap DRIVER, status and quit")
        assert open("errors").read() == "one\ntwo\nthree\n"


run_tests(globals())
