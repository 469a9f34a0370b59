#!/usr/bin/env python3
"""Sends real providers every signal, and checks that a thaw takes them for dead just if they are."""
import ctypes
import itertools
import os
import signal
import socket
import sys
from harness import Rig, actions, driver, logged, noted, replay, run_tests, sh, state, wait_for

PAIR = [driver("bus"), driver("disk", ["bus"])]


def test_a_thaw_starts_a_frozen_provider_after_a_plain_kill():
    with Rig(PAIR) as rig:
        bus = rig.pids()["bus"]
        rig.freeze()
        os.kill(bus, signal.SIGTERM)
        rig.thaw()
        assert actions() == [
            "resuming bus", "found_dead bus", "starting bus", "exited bus", "started bus",
            "resuming disk", "resumed disk",
        ], actions()
        assert replay()[-1] == "state: bus running, disk running"


# It treats every signal as its argument says, and answers on a socket for as long as it lives.
SERVER = """
import ctypes, os, resource, signal, socket, sys, threading, time
resource.setrlimit(resource.RLIMIT_CORE, (0, 0))
way, signals = sys.argv[1], signal.valid_signals() - {signal.SIGKILL, signal.SIGSTOP}
for number in signals:
    signal.signal(number, {"handle": lambda *_: None, "ignore": signal.SIG_IGN}.get(way, signal.SIG_DFL))
def serve():
    signal.pthread_sigmask(signal.SIG_SETMASK, [] if way in ("default", "first_blocks") else signals)
    server = socket.socket(socket.AF_UNIX)
    # Unlike a file, this name isn't left behind for a later process with the same pid.
    server.bind(f"\\0freezer-test-{os.getpid()}")
    server.listen()
    while True:
        server.accept()[0].send(b"!")
signal.pthread_sigmask(signal.SIG_SETMASK, signals if way in ("block", "first_blocks", "wait") else [])
threading.Thread(target=serve).start()
if way == "first_exits":
    ctypes.CDLL(None).pthread_exit(None)
while way == "wait":
    signal.sigwait(signals)
time.sleep(600)"""


def server(way):
    return [driver("bus", run=[sys.executable, "-Ic", SERVER, way]), driver("disk", ["bus"])]


def answers(pid):
    with socket.socket(socket.AF_UNIX) as client:
        try:
            client.connect(f"\0freezer-test-{pid}")
            return client.recv(1) == b"!"
        except OSError:
            return False


def threads(pid):
    return sorted(map(int, os.listdir(f"/proc/{pid}/task")), key=lambda thread: thread != pid)


def pause(pid):
    os.kill(pid, signal.SIGSTOP)
    wait_for(lambda: all(state(thread) in "TZ" for thread in threads(pid)))


def check_signal(rig, how, number, send=os.kill):
    """The kernel says what's right: the provider either lives on, or has died of this signal and been replaced."""
    bus = rig.pids()["bus"]
    wait_for(lambda: answers(bus))
    if how == "frozen":
        rig.freeze()
    else:
        pause(bus)
    send(bus, number)
    rig.thaw()
    lines, case = actions(), (how, number)
    if "started bus" in lines:
        exit = [each for each in logged() if each["msg"] == "exited"][-1]
        assert exit["detail"] == f"signal {int(number)}" and "resumed bus" not in lines, (case, exit, lines)
        assert how != "frozen" or lines[-2:] == ["resuming disk", "resumed disk"], (case, lines)
    else:
        os.kill(bus, signal.SIGCONT)
        assert answers(bus) and rig.pids().get("bus") == bus, case


def test_after_any_signal_a_thaw_starts_the_provider_again_just_if_it_dies():
    for how in ["frozen", "paused"]:
        with Rig(server("default")) as rig:
            for number in signal.valid_signals():
                check_signal(rig, how, number)
        replay()
        os.remove("log")


SOME = [signal.SIGHUP, signal.SIGABRT, signal.SIGTERM, signal.SIGWINCH, signal.SIGRTMAX]


def send_to_last_thread(pid, number):
    assert ctypes.CDLL(None).tgkill(pid, threads(pid)[-1], number) == 0


def test_however_a_provider_treats_a_signal_it_is_started_again_just_if_it_dies():
    for way in ["default", "handle", "ignore", "block", "first_blocks", "first_exits", "wait"]:
        with Rig(server(way)) as rig:
            for how, number, send in itertools.product(["frozen", "paused"], SOME, [os.kill, send_to_last_thread]):
                check_signal(rig, how, number, send)
        os.remove("log")


def test_a_provider_is_started_again_after_a_sigkill_to_one_of_its_threads():
    with Rig(server("default")) as rig:
        for how in ["frozen", "paused"] * 20:
            check_signal(rig, how, signal.SIGKILL, send_to_last_thread)


def test_a_running_provider_that_waits_for_a_signal_is_not_taken_for_dead():
    with Rig(server("wait")) as rig:
        bus = rig.pids()["bus"]
        wait_for(lambda: answers(bus))
        for number in SOME * 400:
            os.kill(bus, number)
            rig.thaw()
        assert answers(bus) and not any(each["msg"] == "found_dead" for each in logged())


def test_a_killed_provider_is_down_for_a_consumer_that_is_thawed_by_itself():
    helped = driver("bus", run=sh("sleep 600 & exec sleep 600"))
    for is_paused, then in itertools.product([False, True], ["freeze", "thaw bus", "quit"]):
        with Rig([helped, driver("disk", ["bus"])]) as rig:
            bus = rig.pids()["bus"]
            wait_for(lambda: open(f"/proc/{bus}/comm").read() == "sleep\n")
            rig.freeze()
            if is_paused:
                rig.thaw("bus")
                pause(bus)
            os.kill(bus, signal.SIGTERM)
            rig.ask("thaw disk", "failed: disk needs bus, which is down")
            assert actions() == ["found_dead bus"] and state(bus) == "T"
            if then == "freeze":
                rig.freeze()
            if then != "quit":
                rig.thaw("bus")
                rig.thaw("disk")
            rig.quit()
            assert state(bus) is None
    replay()


def test_a_killed_provider_that_shakes_the_signal_off_is_ended_and_the_log_says_so():
    # The handler of SIGHUP is libc's pause, which never returns, and it blocks every other signal.
    code = """
import ctypes, struct, time
libc = ctypes.CDLL(None)
action = struct.pack("P128s16x", ctypes.cast(libc.pause, ctypes.c_void_p).value, b"\\xff" * 128)
assert libc.sigaction(1, action, None) == 0
open("up", "w")
time.sleep(600)"""
    bus = driver("bus", run=[sys.executable, "-c", code], ready=["rm", "up"])
    with Rig([bus, driver("disk", ["bus"])], timeout="200ms") as rig:
        pid = rig.pids()["bus"]
        rig.freeze()
        os.kill(pid, signal.SIGHUP)
        os.kill(pid, signal.SIGTERM)
        rig.thaw()
        assert actions()[:6] == [
            "resuming bus", "found_dead bus", "starting bus", "ending bus", "exited bus", "started bus",
        ], actions()


def signaled_rig(signals, bus=None):
    """The second start of bus exits, and the second start of hand signals bus."""
    bus = bus or noted("bus", script="echo x >> starts; [ $(wc -l < starts) -ne 2 ] || exit 1")
    hand = noted("hand", script=f"mkdir first || for s in {signals}; do kill -s $s $(cat bus.pid); done")
    rig = Rig([bus, driver("disk", ["bus"]), hand])
    rig.freeze()
    rig.swap("hand")
    rig.thaw("hand")
    return rig


def test_a_thaw_fails_if_a_killed_provider_does_not_get_ready_again():
    with signaled_rig("TERM") as rig:
        rig.ask("thaw", "failed: bus exited before it was ready")
        rig.swap("disk")
        rig.thaw()


def test_a_killed_provider_is_started_when_it_is_thawed_by_itself():
    with signaled_rig("USR1") as rig:
        rig.ask("thaw bus", "failed: bus exited before it was ready")
        rig.ask("thaw disk", "failed: disk needs bus, which is down")
        rig.thaw("bus")
        rig.thaw("disk")


def test_a_provider_that_survives_several_signals_is_only_resumed():
    code = """
import os, signal, time
os.mkdir("once")
signal.signal(signal.SIGTERM, lambda *_: None)
signal.signal(signal.SIGHUP, signal.SIG_IGN)
signal.pthread_sigmask(signal.SIG_BLOCK, [signal.SIGUSR1])
print(os.getpid(), file=open("bus.pid", "w"), flush=True)
time.sleep(600)"""
    bus = driver("bus", run=[sys.executable, "-c", code], ready=["test", "-s", "bus.pid"])
    with signaled_rig("TERM HUP USR1 WINCH", bus) as rig:
        rig.thaw()
        rig.thaw("bus")
        rig.refuse_swap("bus")


run_tests(globals())
